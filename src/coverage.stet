// The edits that a node's notices cover at one moment, whether or not it holds them.
import fnv
import ./edits { EditId }
import ./spans { Span }

data Covered { contributor: Text, span: Span }
type Shard = List<Covered>

// Each approval keeps a copy, and a moderator may issue a notice between any two of thousands. So
// the contributors are split into shards, and copies share those that haven't changed. It holds
// no Map, so that a proof can use one journal in place of an equal one.
pub type Coverage { shards: [Frozen<Shard>; 256] }

fn shard_for(contributor: Str) -> u8 { u8.wrap(fnv.hash_32(contributor)) }

pub fn Coverage.new() -> Coverage {
  claim every id: EditId { not result.has(id) }

  Coverage { shards: [Frozen.of(Shard()); 256] }
}

pub fn Coverage.has(self, id: EditId) -> Bool {
  @shards[shard_for(id.author)].any(
    each => each.contributor == id.author and each.span.has(id.number)
  )
}

pub fn Coverage.set(edit self, contributor: Text, spans: List<Span>) {
  claim every id: EditId {
    @has(id)
      == if id.author == contributor {
        any span in spans { span.has(id.number) }
      } else {
        (old self).has(id)
      }
  }

  @shards[shard_for(contributor)].edit_value(shard => {
    shard.retain(each => each.contributor != contributor)
    for span in spans { shard.push(Covered { contributor, span }) }
  })
}
