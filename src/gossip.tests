// These tests play the network by hand: any batch that was ever sent may arrive anywhere, at any
// time, whole or cut short. The nodes' clocks disagree.
import ./approvals { Decision }
import ./edits { Edit }
import ./moderation
import ./replica { Proposal }
import ./report
import ./review
import ./spans { Span }
import ./trust { Notice }

// Each person has a node of their own, and is both a contributor and a moderator.
type Person = ann | bo | bot
type Place = library | park
type Field = hours | phone
type Few = Int where 0 <= it <= 3
type Length = Int where 1 <= it <= 3

type Step =
  | write(Person, Place, Field, clears: Bool, now: Few)
  | distrust(Person, about: Person, after: Few, length: Length?)
  | narrow(Person, about: Person, after: Few, length: Length?)
  | lift(Person, about: Person)
  | approve(Person, author: Person, number: Length)
  | reopen(Person, author: Person, number: Length)
  | pull(Person, from: Person)
  | ask(Person, from: Person)  // The answer stays on the wire.
  | deliver(Person, batch: u8, cut: Few?)
  | reboot(Person)

type World { nodes: List<Node>, wire: List<Batch> = [], step_count: Int = 0 }

fn World.new() -> World { World { nodes: Person.all.map(_ => Node()) } }

fn World.answer_for(edit self, asker: Person, peer: Person) -> List<Batch> {
  theirs = copy @nodes[Int(asker)].ledger.summary
  answer(edit @nodes[Int(peer)], Int(asker), theirs)
}

fn World.moderate(edit self, who: Person, about: Person, action: moderation.Action) {
  @nodes[Int(who)].moderate(who.name, about.name, action) catch moderation.Refusal(_) {}
}

fn World.decide(edit self, who: Person, author: Person, number: Int, verdict: moderation.Verdict) {
  about = EditId { author: author.name, number }
  @nodes[Int(who)].decide(who.name, about, verdict) catch moderation.Refusal(_) {}
}

fn World.write(edit self, who: Person, place: Place, field: Field, clears: Bool, now: Int) {
  new_value: Text? = if clears { none } else { "{@step_count}" }
  proposal = Proposal { facility: place.name, field: field.name, new_value }
  @nodes[Int(who)].write(who.name, proposal, now)
}

fn span_of(after: Few, length: Length?) -> Span { Span(after, length.map(count => after + count)) }

fn World.run(edit self, step: Step) {
  @step_count += 1
  match step {
    :write(who, place, field, clears, now) => @write(who, place, field, clears, now)
    :distrust(who, about, after, length) => @moderate(who, about, :distrust(span_of(after, length)))
    :narrow(who, about, after, length) => @moderate(who, about, :narrow(span_of(after, length)))
    :lift(who, about) => @moderate(who, about, :lift)
    :approve(who, author, number) => @decide(who, author, number, :approve)
    :reopen(who, author, number) => @decide(who, author, number, :reopen)
    :pull(who, from) => for batch in @answer_for(who, from) {
      for entry in batch { @nodes[Int(who)].store(entry) }
    }
    :ask(who, from) => @wire.append(@answer_for(who, from))
    :deliver(who, which, cut) => if not @wire.is_empty() {
      batch = @wire[Int(which) % @wire.size]
      for entry in batch.first_items(cut else batch.size) { @nodes[Int(who)].store(entry) }
    }
    :reboot(who) => {
      @nodes[Int(who)].crash()
      @nodes[Int(who)].restart()
    }
  }
}

fn World.pull_everything(edit self) {
  for who in Person.all {
    for from in Person.all { @run(:pull(who, from)) }
  }
}

// A slow model of the rules, which works from a journal alone.
type Model { changes: List<Edit>, notices: List<Notice>, decisions: List<Decision> }

fn Model.new(journal: [Entry]) -> Model {
  var model = Model { changes: [], notices: [], decisions: [] }
  for entry in journal {
    match entry {
      :change(change) => model.changes.push(change)
      :notice(notice) => model.notices.push(notice)
      :decision(decision) => model.decisions.push(decision)
    }
  }

  model
}

fn Model.distrusts(self, id: EditId) -> Bool {
  Person.all.any(moderator => {
    own = @notices.filter(
      each => each.moderator == moderator.name and each.contributor == id.author
    )
    own.max_by(notice => notice.revision)?.span is some(span)
      and span.after < id.number <= (span.through else id.number)
  })
}

fn Model.standing(self) -> List<Decision> {
  @decisions.filter(
    made => made.answers_for is not none and not @decisions.any(other => {
      other.about == made.about
        and other.id.moderator == made.id.moderator
        and other.id.number > made.id.number
    })
  )
}

fn Model.value(self, place: Place, field: Field) -> Text? {
  @changes
    .filter(change => change.facility == place.name and change.field == field.name)
    .filter(change => not @distrusts(change.stamp.id))
    .max_by(change => (change.stamp.time, change.stamp.id.author[..]))?.new_value
}

// Spreads doubt from each distrusted edit through these ones, as far as the approvals let it go.
fn Model.with_unanswered_chains(self, changes: [Edit]) -> Set<EditId> {
  seen_ids = Set.of(changes.flat_map(change => change.basis.stamps().map(seen => seen.id)))
  var found = Set<EditId>()
  for bad in seen_ids.filter(id => @distrusts(id)) {
    answering = @standing().filter(made => made.answers_for is some(covered) and covered.has(bad))
    var leading = Set.of([bad])
    for change in changes.sorted_by(change => change.stamp.time) {
      if answering.any(made => made.about == change.stamp.id) { continue }
      if change.basis.stamps().any(seen => leading.has(seen.id)) { leading.add(change.stamp.id) }
    }

    found.add_all(leading)
  }

  found.filter(id => not @distrusts(id))
}

fn Model.to_review(self) -> Set<EditId> { @with_unanswered_chains(@changes) }

fn expect_matches(replica: Replica, model: Model) {
  for place in Place.all {
    for field in Field.all {
      expect replica.dataset.value(place.name, field.name) == model.value(place, field)
    }
  }

  expect Set.of(review.edits_to_review(replica.dataset).map(listing => listing.change.stamp.id))
    == model.to_review()
}

fn expect_approvals(replica: Replica, model: Model) {
  expect Set.of(replica.dataset.approvals.all_standing().map(approval => approval.id))
    == Set.of(model.standing().map(approval => approval.id))
}

// Few drawn runs would get as far as an approval by themselves, so they may start with some on the
// wire.
const approved_chain: List<Step> = chain + [
  :distrust(:ann, about: :bot, after: 0, length: 1),
  :approve(:ann, author: :bo, number: 1),
  :ask(:bo, from: :ann),
  :approve(:ann, author: :ann, number: 1),
  :reopen(:ann, author: :bo, number: 1),
  :ask(:bo, from: :ann),
]

test "each node follows the model at every step, and they end up agreeing" (
  drawn: List<Step>,
  has_approvals: Bool,
) {
  steps = if has_approvals { approved_chain + drawn } else { drawn }
  var world = World()
  for step in steps {
    world.run(step)
    for node in world.nodes {
      expect_matches(node.replica, Model(node.journal))
      expect_approvals(node.replica, Model(node.journal))
    }
  }

  everything = Model(world.nodes.flat_map(node => node.journal))
  world.pull_everything()
  for node in world.nodes {
    expect node.replica.dataset.edits.size == steps.count(step => step is :write(..))
    expect_matches(node.replica, everything)
    expect_approvals(node.replica, everything)
    expect report.describe(node.replica.dataset) == report.describe(world.nodes[0].replica.dataset)
  }

  expect world.answer_for(:ann, :bo).is_empty()
}

test "lifting every notice gives the data of a world that never had any" (steps: List<Step>) {
  var moderated = World(), untouched = World()
  for step in steps {
    // A delivery picks its batch by position, which the notices on the wire would shift.
    if step is :deliver(..) { continue }
    moderated.run(step)
    is_notice = step is :distrust(..) | :narrow(..) | :lift(..)
    if is_notice { untouched.step_count += 1 } else { untouched.run(step) }
  }

  for who in Person.all {
    for about in Person.all { moderated.run(:lift(who, about)) }
  }

  moderated.pull_everything()
  untouched.pull_everything()
  for node in moderated.nodes {
    expect_matches(node.replica, Model(untouched.nodes[0].journal))
  }
}

test "with one clock, however coarse, no field shows an edit older than another trusted one" (
  steps: List<(Step, Few)>,
) {
  var world = World(), clock = 0, made_at = Map<EditId, Int>()
  for (step, repeats) in steps {
    :write(who, place, field, clears, elapsed) = step else {
      world.run(step)
      continue
    }

    clock += elapsed
    for _ in 0..=repeats {
      made_at[world.nodes[Int(who)].replica.next_id(who.name)] = clock
      world.write(who, place, field, clears, now: clock)
    }
  }

  world.pull_everything()
  model = Model(world.nodes[0].journal)
  for change in model.changes.filter(change => not model.distrusts(change.stamp.id)) {
    for node in world.nodes {
      latest = node.replica.dataset.records[change.facility][change.field]
      expect made_at[latest.stamp.id] >= made_at[change.stamp.id]
    }
  }
}

// Returns the edits that have an unanswered chain, by the node's notices and approvals.
// This follows every edit that was made, whether or not it has reached the node.
fn World.built_on_distrusted(self, heard: Model) -> List<Text> {
  made = Model(@nodes.flat_map(node => node.journal)).changes
  found = heard.with_unanswered_chains(made)
  heard.changes
    .filter(change => found.has(change.stamp.id) and not heard.distrusts(change.stamp.id))
    .map(change => change.stamp.id.label())
}

// Returns the first word of each row below this title.
fn printed_under(title: Str, node: Node) -> List<Text> {
  var labels = List<Text>(), is_below = false
  for line in report.describe(node.replica.dataset).lines() {
    if not line.starts_with(" ") { is_below = line == "{title}:" }
    if is_below and line.contains("#") { labels.push(line.trim().cut(' ').0) }
  }

  labels
}

// Few drawn runs would get a chain of edits onto the wire by themselves, so they may start from
// one.
const chain: List<Step> = [
  :write(:bot, :library, :hours, clears: false, now: 0),
  :pull(:bo, from: :bot),
  :write(:bo, :library, :hours, clears: false, now: 0),
  :pull(:ann, from: :bo),
  :write(:ann, :library, :phone, clears: false, now: 0),
  :ask(:bot, from: :ann),
  :distrust(:bot, about: :bot, after: 0, length: none),
]

test "whatever a node has heard so far, it vouches for no edit that was built on a bad one" (
  steps: List<Step>,
  is_under_way: Bool,
  has_approvals: Bool,
) {
  var world = World()
  opening = if has_approvals { approved_chain } else { chain }
  for step in if is_under_way { opening + steps } else { steps } {
    world.run(step)
    for node in world.nodes {
      suspect = Set.of(world.built_on_distrusted(Model(node.journal)))
      to_review = printed_under("Edits to review", node)
      listed = to_review + printed_under("Not yet known", node)
      expect Set.of(listed).has_all(suspect)
      expect suspect.has_all(Set.of(to_review))
      expect Set.of(listed).size == listed.size
    }
  }

  world.pull_everything()
  for node in world.nodes { expect printed_under("Not yet known", node) == [] }
}

test "neither a batch that's cut short nor a late copy brings back a withdrawn approval" {
  var world = World()
  for step in approved_chain { world.run(step) }
  [early, late] =
    world.wire.filter(batch => batch[0] is :decision(_)) else panic("the decisions were sent twice")

  var node = Node()
  for entry in late.first_items(each(1, 2, 3)) + early + late {
    node.store(entry)
    node.crash()
    node.restart()
    expect node.replica.dataset.approvals.standing("ann", EditId { author: "bo", number: 1 })
      is none
  }

  expect node.replica.dataset.approvals.all_standing().map(made => made.about.label()) == ["ann#1"]
}

// Returns what the asker would write down, of all that's in its peer's journal.
fn news_for(asker: Node, peer: Node) -> List<Entry> {
  var trial = copy asker
  for entry in peer.journal {
    is_revised = entry is :notice(notice)
      and peer.replica.dataset.trust.notice(notice.moderator, notice.contributor) != notice
    if not is_revised { trial.store(entry) }
  }

  copy trial.journal[asker.journal.size..]
}

fn World.expect_exact_answers(edit self) {
  for asker in Person.all {
    for peer in Person.all {
      sent = @answer_for(asker, peer)
      news = news_for(@nodes[Int(asker)], @nodes[Int(peer)])
      expect sent.all(batch => not batch.is_empty())
      expect sent.sum(batch => batch.size) == news.size
      expect news.all(entry => sent.any(batch => batch.has(entry)))
    }
  }
}

test "a node answers with just what it holds and its peer lacks" (steps: List<Step>) {
  set_time_limit(120s)
  var world = World()
  for step in approved_chain + steps {
    world.run(step)
    world.expect_exact_answers()
  }
}

// Drawn runs seldom leave two nodes with different gaps.
test "whichever of a moderator's decisions two nodes have missed, they pass on the rest" (
  heard: List<(Bool, u8)>,
) {
  var world = World()
  for step in approved_chain { world.run(step) }
  for _ in 0..3 {
    world.run(:approve(:ann, author: :bo, number: 1))
    world.run(:reopen(:ann, author: :bo, number: 1))
  }

  made = world.nodes[Int(Person.ann)].journal.filter(entry => entry is :decision(_))
  for (is_bo, which) in heard {
    who: Person = if is_bo { :bo } else { :bot }
    world.nodes[Int(who)].store(made[Int(which) % made.size])
    world.expect_exact_answers()
  }
}

test "a summary that arrives late or twice gets the answer that a stranger's would" (
  steps: List<(Step, Person, Person, u8)>,
) {
  var world = World(), sent = List<(Person, Summary)>()
  for step in approved_chain { world.run(step) }
  for (step, sender, peer, which) in steps {
    world.run(step)
    sent.push((sender, world.nodes[Int(sender)].ledger.summary))
    (asker, theirs) = sent[Int(which) % sent.size]
    edit node = world.nodes[Int(peer)]
    stranger = Person.all.size + sent.size
    expect answer(edit node, Int(asker), theirs) == answer(edit node, stranger, theirs)
  }
}
