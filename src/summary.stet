// Says which entries a node has heard, in a form that's cheap to send at every tick.
import ./entries { Entry, Topic }
import ./numbers { Numbers }

const few_lines = 8

data Line { numbers: Numbers, added_at: Size }
type Lines = Map<Topic, Line>

// Copies share their lines, and a change only has to copy the few recent ones.
pub type Summary {
  older: Frozen<Lines>,
  recent: Frozen<Lines>,       // These take the place of any older ones.
  pub readonly version: Size,  // How many entries have been recorded.
}

pub fn Summary.new() -> Summary {
  claim every topic: Topic, number: Int { result.has(topic, number) == (number < 1) }

  Summary { older: Frozen.of(Lines()), recent: Frozen.of(Lines()), version: 0 }
}

fn Summary.line(self, topic: Topic) -> read Line? { @recent.get(topic) else @older.get(topic) }

// Entries count from 1, so a topic that's new has all the numbers up to 0.
pub fn Summary.numbers(self, topic: Topic) -> Numbers {
  @line(topic)?.numbers else Numbers.up_to(0)
}

pub spec fn Summary.has(self, topic: Topic, number: Int) -> Bool { @numbers(topic).has(number) }

pub fn Summary.record(edit self, entry: Entry) {
  proved require not @has(entry.topic(), entry.number())

  // A notice stands for its earlier revisions too.
  claim every topic: Topic, number: Int {
    @has(topic, number)
      == ((old self).has(topic, number)
        or (topic == entry.topic()
          and (number == entry.number() or (entry is :notice(_) and number < entry.number()))))
  }

  topic = entry.topic()
  @version += 1
  @recent.edit_value(recent => {
    edit line = recent.get_or_insert_by(topic, () => {
      @older.get(topic) else Line { numbers: Numbers.up_to(0), added_at: @version }
    })

    if entry is :notice(notice) {
      line.numbers = Numbers.up_to(notice.revision)
    } else {
      line.numbers.add(entry.number())
    }
  })

  // At the square root, copying the recent lines and merging them cost about the same.
  if @recent.size > few_lines and @recent.size > @older.size / @recent.size { @merge() }
}

fn Summary.merge(edit self) {
  claim @version == old @version and every topic: Topic { @line(topic) == (old self).line(topic) }

  @older.edit_value(older => {
    for topic, line in @recent.value { older[topic] = line }
  })

  @recent = Frozen.of(Lines())
}

// Returns the topics in which this has something that the other lacks, oldest first.
pub fn Summary.ahead_of(self, other: Summary) -> List<Topic> {
  claim every topic: Topic, number: Int {
    if @has(topic, number) and not other.has(topic, number) { result.has(topic) }
  }

  var ahead = List<(Size, Topic)>()
  for topic, line in @older.value {
    if not @recent.has(topic) and not other.numbers(topic).includes(line.numbers) {
      ahead.push((line.added_at, topic))
    }
  }

  for topic, line in @recent.value {
    if not other.numbers(topic).includes(line.numbers) { ahead.push((line.added_at, topic)) }
  }

  ahead.sort_by_int(each => each.0)
  ahead.map(each => each.1)
}
