// Says which entries a node has heard, in a form that's cheap to send at every tick.
import ./entries { Entry, Topic }
import ./numbers { Numbers }

const few_lines = 8

data Line { numbers: Numbers, added_at: Size, changed_at: Size }  // Both are versions.
type Lines = Map<Topic, Line>

// Copies share their lines, and a change only has to copy the few recent ones.
pub type Summary {
  older: Frozen<Lines>,
  recent: Frozen<Lines>,       // These take the place of any older ones.
  pub readonly version: Size,  // How many entries have been recorded.
  merged_at: Size = 0,
}
  claim @merged_at <= @version
  claim every _, line in @older.value { line.is_sound(@merged_at) }
  claim every _, line in @recent.value { line.is_sound(@version) }

spec fn Line.is_sound(self, version: Size) -> Bool {
  1 <= @changed_at <= version and every number: Int { number >= 1 or @numbers.has(number) }
}

pub fn Summary.new() -> Summary {
  claim every topic: Topic, number: Int { result.has(topic, number) == (number < 1) }

  Summary { older: Frozen.of(Lines()), recent: Frozen.of(Lines()), version: 0 }
}

fn Summary.line(self, topic: Topic) -> read Line? { @recent.get(topic) else @older.get(topic) }

// Entries count from 1, so a topic that's new has all the numbers up to 0.
pub fn Summary.numbers(self, topic: Topic) -> Numbers {
  @line(topic)?.numbers else Numbers.up_to(0)
}

pub spec fn Summary.has(self, topic: Topic, number: Int) -> Bool {
  opaque

  claim number >= 1 or result

  @numbers(topic).has(number)
}

// It has the entry, in a topic that hasn't changed since that version.
pub spec fn Summary.had(self, topic: Topic, number: Int, version: Size) -> Bool {
  opaque

  claim if result { version >= 1 and @has(topic, number) }

  @line(topic) is some(line) and line.changed_at <= version and line.numbers.has(number)
}

// It has no later revision of the notice, if that's what the entry is.
pub spec fn Summary.can_take(self, entry: Entry) -> Bool {
  entry is not :notice(_) or every number: Int {
    if @has(entry.topic(), number) { number <= entry.number() }
  }
}

// All that's new is this entry. A notice stands for its earlier revisions too.
pub spec fn Summary.follows(self, before: Summary, entry: Entry) -> Bool {
  every topic: Topic, number: Int {
    @has(topic, number)
      == (before.has(topic, number)
        or (topic == entry.topic()
          and (number == entry.number() or (entry is :notice(_) and number < entry.number()))))
  }
}

pub fn Summary.record(edit self, entry: Entry) {
  proved require @can_take(entry)
  claim @follows(old self, entry) and @version == old @version + 1
  claim every topic: Topic, number: Int, version: Size {
    if version < @version and @had(topic, number, version) {
      (old self).had(topic, number, version)
    }
  }

  topic = entry.topic()
  @version += 1
  @recent.edit_value(recent => {
    edit line = recent.get_or_insert_by(topic, () => {
      @older.get(topic) else Line { numbers: Numbers.up_to(0), added_at: @version, changed_at: 0 }
    })

    line.changed_at = @version
    if entry is :notice(notice) {
      line.numbers = Numbers.up_to(notice.revision)
    } else {
      line.numbers.add(entry.number())
    }
  })

  // At the square root, copying the recent lines and merging them cost about the same.
  if @recent.size > few_lines and @recent.size > @older.size / @recent.size { @merge() }
}

fn Summary.merge(edit self) {
  claim @version == old @version and every topic: Topic { @line(topic) == (old self).line(topic) }

  @older.edit_value(older => {
    for topic, line in @recent.value { older[topic] = line }
  })

  @recent = Frozen.of(Lines())
  @merged_at = @version
}

// What one summary has and another lacks.
pub data Lead {
  topics: List<Topic>,  // The oldest comes first.
  level_through: Size,  // Each of them has changed since this version.
}

// Only compares the topics that have changed since that version.
pub fn Summary.lead_over(self, other: Summary, since: Size) -> Lead {
  claim result.level_through <= @version
  claim every topic: Topic, number: Int {
    if @has(topic, number) and not other.has(topic, number) and not @had(topic, number, since) {
      result.topics.has(topic) and not @had(topic, number, result.level_through)
    }
  }

  var ahead = lines_ahead(@recent, other, since)
  if since < @merged_at {
    ahead.append(lines_ahead(@older, other, since).filter(each => not @recent.has(each.topic)))
  }

  ahead.sort_by_int(each => each.added_at)
  prove every each in ahead { @line(each.topic)?.changed_at == each.changed_at }

  prove every topic: Topic {
    if @line(topic) is some(line)
        and line.changed_at > since
        and not other.numbers(topic).includes(line.numbers) {
      any each in ahead { each.topic == topic }
    }
  }

  first_change = ahead.map(each => each.changed_at).min() else @version + 1
  Lead { topics: ahead.map(each => each.topic), level_through: first_change - 1 }
}

data Ahead { topic: read Topic, added_at: Size, changed_at: Size }

fn lines_ahead(lines: Lines, other: Summary, since: Size) -> List<Ahead> {
  claim every each in result { lines.get(each.topic)?.changed_at == each.changed_at }
  claim every topic, line in lines {
    line.changed_at <= since
      or other.numbers(topic).includes(line.numbers)
      or any each in result { each.topic == topic }
  }

  var ahead = List<Ahead>()
  for topic, line in lines {
    if line.changed_at > since and not other.numbers(topic).includes(line.numbers) {
      ahead.push(Ahead { topic, added_at: line.added_at, changed_at: line.changed_at })
    }
  }

  ahead
}
