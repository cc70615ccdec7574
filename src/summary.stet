// Says which entries a node has heard, in a form that's cheap to send at every tick. gossip.stet
// follows one exchange from ask to answer.
import ./entries { Entry, Topic }
import ./numbers { Numbers }

// With no more recent topics than this, they aren't worth merging.
const few_topics = 8

// What has been heard on one topic.
data TopicState {
  numbers: Numbers,
  added_at: Size,    // The summary's version once the topic's first entry was recorded.
  changed_at: Size,  // The same for its latest entry.
}

type TopicStates = Map<Topic, TopicState>

// Copies share their states, and a change only has to copy the few recent ones.
pub type Summary {
  older: Frozen<TopicStates>,
  recent: Frozen<TopicStates>,  // These take the place of any older ones.
  pub readonly version: Size,   // How many entries have been recorded.
  merged_at: Size = 0,
}
  claim @merged_at <= @version
  claim every _, state in @older.value { state.is_sound(@merged_at) }
  claim every _, state in @recent.value { state.is_sound(@version) }

spec fn TopicState.is_sound(self, version: Size) -> Bool {
  1 <= @changed_at <= version and every number: Int { number >= 1 or @numbers.has(number) }
}

pub fn Summary.new() -> Summary {
  claim every topic: Topic, number: Int { result.has(topic, number) == (number < 1) }

  Summary { older: Frozen.of(TopicStates()), recent: Frozen.of(TopicStates()), version: 0 }
}

fn Summary.state(self, topic: Topic) -> read TopicState? {
  @recent.get(topic) else @older.get(topic)
}

// Entries count from 1, so a topic that's new has all the numbers up to 0.
pub fn Summary.numbers(self, topic: Topic) -> Numbers {
  @state(topic)?.numbers else Numbers.up_to(0)
}

pub spec fn Summary.has(self, topic: Topic, number: Int) -> Bool {
  opaque

  claim number >= 1 or result

  @numbers(topic).has(number)
}

// It has the entry, in a topic that hasn't changed since that version. Once the topic does change,
// this is false even of the entries that it had then.
pub spec fn Summary.has_unchanged_since(self, topic: Topic, number: Int, version: Size) -> Bool {
  opaque

  claim if result { version >= 1 and @has(topic, number) }

  @state(topic) is some(state) and state.changed_at <= version and state.numbers.has(number)
}

// It has no later revision of the notice, if that's what the entry is.
pub spec fn Summary.can_take(self, entry: Entry) -> Bool {
  entry is not :notice(_) or every number: Int {
    if @has(entry.topic(), number) { number <= entry.number() }
  }
}

// All that's new is this entry. A notice stands for its earlier revisions too.
pub spec fn Summary.follows(self, before: Summary, entry: Entry) -> Bool {
  every topic: Topic, number: Int {
    @has(topic, number)
      == (before.has(topic, number)
        or (topic == entry.topic()
          and (number == entry.number() or (entry is :notice(_) and number < entry.number()))))
  }
}

pub fn Summary.record(edit self, entry: Entry) {
  proved require @can_take(entry)
  claim @follows(old self, entry) and @version == old @version + 1
  claim every topic: Topic, number: Int, version: Size {
    if version < @version and @has_unchanged_since(topic, number, version) {
      (old self).has_unchanged_since(topic, number, version)
    }
  }

  topic = entry.topic()
  @version += 1
  @recent.edit_value(recent => {
    edit state = recent.get_or_insert_by(topic, () => {
      @older.get(topic)
        else TopicState { numbers: Numbers.up_to(0), added_at: @version, changed_at: 0 }
    })

    state.changed_at = @version
    if entry is :notice(notice) {
      state.numbers = Numbers.up_to(notice.revision)
    } else {
      state.numbers.add(entry.number())
    }
  })

  // At the square root, copying the recent states and merging them cost about the same.
  if @recent.size > few_topics and @recent.size > @older.size / @recent.size { @merge() }
}

fn Summary.merge(edit self) {
  claim @version == old @version and every topic: Topic { @state(topic) == (old self).state(topic) }

  @older.edit_value(older => {
    for topic, state in @recent.value { older[topic] = state }
  })

  @recent = Frozen.of(TopicStates())
  @merged_at = @version
}

// Where another summary falls short of this one.
pub data Comparison {
  lacking: List<Topic>,     // It lacks something in each. They're in the order they were added.
  caught_up_through: Size,  // It lacks nothing in a topic that's unchanged since this version.
}

// Only compares the topics that have changed since that version, and supposes that theirs lacks
// nothing in the others.
pub fn Summary.compare(self, theirs: Summary, since: Size) -> Comparison {
  claim result.caught_up_through <= @version
  claim every topic: Topic, number: Int {
    if @has(topic, number)
        and not theirs.has(topic, number)
        and not @has_unchanged_since(topic, number, since) {
      result.lacking.has(topic)
        and not @has_unchanged_since(topic, number, result.caught_up_through)
    }
  }

  var lacking = lacking_topics(@recent, theirs, since)
  if since < @merged_at {
    lacking.append(
      lacking_topics(@older, theirs, since).filter(each => not @recent.has(each.topic))
    )
  }

  lacking.sort_by_int(each => each.added_at)
  prove every each in lacking { @state(each.topic)?.changed_at == each.changed_at }

  prove every topic: Topic {
    if @state(topic) is some(state)
        and state.changed_at > since
        and not theirs.numbers(topic).includes(state.numbers) {
      any each in lacking { each.topic == topic }
    }
  }

  first_change = lacking.map(each => each.changed_at).min() else @version + 1
  Comparison { lacking: lacking.map(each => each.topic), caught_up_through: first_change - 1 }
}

// A topic in which the other summary lacks something, with the versions from its state here.
data LackingTopic { topic: read Topic, added_at: Size, changed_at: Size }

fn lacking_topics(states: TopicStates, theirs: Summary, since: Size) -> List<LackingTopic> {
  claim every each in result { states.get(each.topic)?.changed_at == each.changed_at }
  claim every topic, state in states {
    state.changed_at <= since
      or theirs.numbers(topic).includes(state.numbers)
      or any each in result { each.topic == topic }
  }

  var lacking = List<LackingTopic>()
  for topic, state in states {
    if state.changed_at > since and not theirs.numbers(topic).includes(state.numbers) {
      lacking.push(LackingTopic { topic, added_at: state.added_at, changed_at: state.changed_at })
    }
  }

  lacking
}
