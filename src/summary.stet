// Says which entries a node has heard, in a form that's cheap to send at every tick.
import ./entries { Entry, Topic }
import ./numbers { Numbers }

const few_lines = 8

data Line { numbers: Numbers, added_at: Size, changed_at: Size }  // Both are versions.
type Lines = Map<Topic, Line>

// Copies share their lines, and a change only has to copy the few recent ones.
pub type Summary {
  older: Frozen<Lines>,
  recent: Frozen<Lines>,       // These take the place of any older ones.
  pub readonly version: Size,  // How many entries have been recorded.
  merged_at: Size = 0,
}
  claim @merged_at <= @version
  claim every _, line in @older.value { 1 <= line.changed_at <= @merged_at }
  claim every _, line in @recent.value { 1 <= line.changed_at <= @version }

pub fn Summary.new() -> Summary {
  claim every topic: Topic, number: Int { result.has(topic, number) == (number < 1) }

  Summary { older: Frozen.of(Lines()), recent: Frozen.of(Lines()), version: 0 }
}

fn Summary.line(self, topic: Topic) -> read Line? { @recent.get(topic) else @older.get(topic) }

// Entries count from 1, so a topic that's new has all the numbers up to 0.
pub fn Summary.numbers(self, topic: Topic) -> Numbers {
  @line(topic)?.numbers else Numbers.up_to(0)
}

pub spec fn Summary.has(self, topic: Topic, number: Int) -> Bool { @numbers(topic).has(number) }

// It has the entry, in a topic that hasn't changed since that version.
pub spec fn Summary.had(self, topic: Topic, number: Int, version: Size) -> Bool {
  @line(topic) is some(line) and line.changed_at <= version and line.numbers.has(number)
}

// All that's new is this entry. A notice stands for its earlier revisions too.
pub spec fn Summary.follows(self, before: Summary, entry: Entry) -> Bool {
  every topic: Topic, number: Int {
    @has(topic, number)
      == (before.has(topic, number)
        or (topic == entry.topic()
          and (number == entry.number() or (entry is :notice(_) and number < entry.number()))))
  }
}

pub fn Summary.record(edit self, entry: Entry) {
  proved require not @has(entry.topic(), entry.number())
  claim @follows(old self, entry) and @version == old @version + 1
  claim every topic: Topic, number: Int, version: Size {
    if version < @version and @had(topic, number, version) {
      (old self).had(topic, number, version)
    }
  }

  topic = entry.topic()
  @version += 1
  @recent.edit_value(recent => {
    edit line = recent.get_or_insert_by(topic, () => {
      @older.get(topic) else Line { numbers: Numbers.up_to(0), added_at: @version, changed_at: 0 }
    })

    line.changed_at = @version
    if entry is :notice(notice) {
      line.numbers = Numbers.up_to(notice.revision)
    } else {
      line.numbers.add(entry.number())
    }
  })

  // At the square root, copying the recent lines and merging them cost about the same.
  if @recent.size > few_lines and @recent.size > @older.size / @recent.size { @merge() }
}

fn Summary.merge(edit self) {
  claim @version == old @version and every topic: Topic { @line(topic) == (old self).line(topic) }

  @older.edit_value(older => {
    for topic, line in @recent.value { older[topic] = line }
  })

  @recent = Frozen.of(Lines())
  @merged_at = @version
}

// What one summary has and another lacks.
pub data Lead {
  topics: List<Topic>,  // The oldest comes first.
  level_through: Size,  // Each of them has changed since this version.
}

// Only compares the topics that have changed since that version.
pub fn Summary.lead_over(self, other: Summary, since: Size) -> Lead {
  claim result.level_through <= @version
  claim every topic: Topic, number: Int {
    if @has(topic, number) and not other.has(topic, number) and not @had(topic, number, since) {
      number < 1 or (result.topics.has(topic) and not @had(topic, number, result.level_through))
    }
  }

  var ahead = lines_ahead(@recent, other, since)
  if since < @merged_at {
    ahead.append(lines_ahead(@older, other, since).filter(each => not @recent.has(each.topic)))
  }

  ahead.sort_by_int(each => each.added_at)
  first_change = ahead.map(each => each.changed_at).min() else @version + 1
  Lead { topics: ahead.map(each => each.topic), level_through: first_change - 1 }
}

data Ahead { topic: read Topic, added_at: Size, changed_at: Size }

fn lines_ahead(lines: Lines, other: Summary, since: Size) -> List<Ahead> {
  var ahead = List<Ahead>()
  for topic, line in lines {
    if line.changed_at > since and not other.numbers(topic).includes(line.numbers) {
      ahead.push(Ahead { topic, added_at: line.added_at, changed_at: line.changed_at })
    }
  }

  ahead
}
