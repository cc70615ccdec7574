// The edits that a node's notices cover at one moment, whether or not it holds them.
import fnv
import ./edits { EditId }
import ./spans { Span }

type Shard = Map<Text, List<Span>>  // By contributor.

// Each approval keeps a copy, and a moderator may issue a notice between any two of thousands. So
// the contributors are split into shards, and copies share those that haven't changed.
pub type Coverage { shards: Map<u8, Frozen<Shard>> }

fn shard_for(contributor: Str) -> u8 { u8.wrap(fnv.hash_32(contributor)) }

pub fn Coverage.new() -> Coverage {
  claim every id: EditId { not result.has(id) }

  Coverage { shards: Map() }
}

pub fn Coverage.has(self, id: EditId) -> Bool {
  shard = @shards.get(shard_for(id.author)) else return false
  spans = shard.get(id.author) else return false
  spans.any(span => span.has(id.number))
}

pub fn Coverage.set(edit self, contributor: Text, spans: List<Span>) {
  claim every id: EditId {
    @has(id)
      == if id.author == contributor {
        any span in spans { span.has(id.number) }
      } else {
        (old self).has(id)
      }
  }

  edit shard = @shards.get_or_insert(shard_for(contributor), Frozen.of(Shard()))
  shard.edit_value(by_contributor => { by_contributor[contributor] = spans })
}
