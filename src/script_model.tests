// Writes a script from drawn steps, and works out what it should print. This is a slow model of the
// rules in SPEC.md and NOTES.md, and it shares no code with the program.

pub type NodeName = north | south | east | west

pub table Author | home: NodeName {
  ann            | :north
  bo             | :south
  bot            | :east
}

pub table Moderator | home: NodeName {
  lin               | :south
  wu                | :west
}

pub const cast = """
  nodes north south east west
  contributor ann at north
  contributor bo at south
  contributor bot at east
  moderator lin at south
  moderator wu at west

  """

pub type Facility = library | park
pub type Field = hours | phone
pub type Value = open | shut
pub type Few = Int where 0 <= it <= 3
pub type Length = Int where 1 <= it <= 3

pub type Step =
  | set(Author, Facility, Field)  // Sets a value that no other edit does.
  | set_to(Author, Facility, Field, Value)
  | clear(Author, Facility, Field)
  | notice(Moderator, about: Author, after: Few, length: Length?)
  | lift(Moderator, about: Author)
  | approve(Moderator, age: Few)  // Counts back through the edits that they could approve.
  | reopen(Moderator, age: Few)
  | partition(NodeName, NodeName?)
  | heal
  | crash(NodeName)
  | restart(NodeName)
  | wait(Few)
  | settle
  | show(NodeName)

pub data Change {
  author: Author,
  number: Int,
  facility: Facility,
  field: Field,
  value: Text?,
  saw: List<Text>,  // The labels of what its author's node showed for the facility.
}

fn Change.label(self) -> Text { "{@author.name}#{@number}" }

pub data Numbers { after: Int, length: Int? }

fn Numbers.has(self, number: Int) -> Bool { 1 <= number - @after <= (@length else number) }

fn Numbers.words(self) -> Text {
  if @length is some(length) { "{@after} through {@after + length}" } else { "{@after}" }
}

// No drawn notice ends as late as 7, so that stands for all the higher numbers too.
fn Numbers.sample(self) -> Set<Int> { Set.of([1, 2, 3, 4, 5, 6, 7].filter(number => @has(number))) }

pub data Ruling { moderator: Moderator, about: Author, revision: Int, numbers: Numbers? }

pub data Check {
  moderator: Moderator,
  number: Int,  // Counts the moderator's `approve` and `reopen` lines.
  about: Change,
  under: List<Ruling>?,  // What the moderator's node had heard. This is none for `reopen`.
}

// What a node has heard, in the script's order.
pub data View { changes: List<Change> = [], rulings: List<Ruling> = [], checks: List<Check> = [] }

pub fn View.covered(self, moderator: Moderator, about: Author) -> Numbers? {
  @rulings.last_where(ruling => ruling.moderator == moderator and ruling.about == about)?.numbers
}

fn View.trusts(self, change: Change) -> Bool {
  not Moderator.all.any(moderator => {
    @covered(moderator, change.author) is some(numbers) and numbers.has(change.number)
  })
}

fn View.latest(self, facility: Facility, field: Field) -> Change? {
  @changes.last_where(each => each.facility == facility and each.field == field and @trusts(each))
}

// Returns the field's trusted edits from the last one that isn't a repeat.
fn View.current(self, facility: Facility, field: Field) -> List<Change> {
  in_field =
    @changes.filter(each => each.facility == facility and each.field == field and @trusts(each))
  var run = List<Change>()
  for change in in_field {
    is_repeat = run.last() is some(before) and before.value == change.value
    if not is_repeat { run.clear() }
    run.push(change)
  }

  run
}

fn View.data_rows(self) -> List<Text> {
  Facility.all.flat_map(facility => Field.all.filter_map(field => {
    change = try @latest(facility, field)
    "{facility.name} {field.name} {@current(facility, field)[0].label()} {try change.value}"
  }))
}

fn View.notice_rows(self) -> List<Text> {
  rows = Author.all.flat_map(about => Moderator.all.filter_map(moderator => {
    (about.name, (try @covered(moderator, about)).words(), moderator.name)
  }))

  rows.sorted().map(((about, numbers, moderator)) => "{about} {numbers} {moderator}")
}

fn View.standing(self) -> List<Check> {
  @checks.filter(check => {
    last =
      @checks.last_where(each => each.moderator == check.moderator and each.about == check.about)
    check.under is not none and last?.number == check.number
  })
}

fn View.approval_rows(self) -> List<Text> {
  if @notice_rows().is_empty() { return [] }

  @standing()
    .sorted_by(check => (check.about.author.name, check.about.number, check.moderator.name))
    .map(check => "{check.about.label()} {check.moderator.name}")
}

// An edit in one of the two lists, beside the edits that put it there.
data Listing { change: Change, reasons: List<Change> }

// Returns the labels of the first two edits of each unanswered chain that ends at this edit.
fn View.chains_to(self, last: Change) -> List<(Text, Text)> {
  answering = @standing()
    .filter(check => check.under is some(rulings) and not View { rulings }.trusts(last))
    .map(check => check.about)
  var leading = Set.of([last.label()]), links = List<(Text, Text)>()
  for change in @changes {
    if answering.has(change) { continue }
    for second in change.saw.filter(label => leading.has(label)) {
      leading.add(change.label())
      links.push((change.label(), second))
    }
  }

  links
}

// A notice can cover an edit that the node has only heard of in another's basis, so this goes
// through all that was made.
fn View.to_review(self, made: [Change]) -> List<Listing> {
  links = Set.of(made.filter(last => not @trusts(last)).flat_map(last => @chains_to(last)))
  var listings = List<Listing>()
  for change in @changes.filter(each => @trusts(each)) {
    relied_on = made.filter(each => links.has((change.label(), each.label())))
    if not relied_on.is_empty() { listings.push(Listing { change, reasons: relied_on }) }
  }

  listings
}

fn View.not_yet_known(self, made: [Change]) -> List<Listing> {
  if @notice_rows().is_empty() { return [] }

  to_review = @to_review(made).map(listing => listing.change)
  var awaited = made.filter(each => not @changes.has(each)).map(each => each.label())
  var listings = List<Listing>()
  for change in @changes {
    waiting_for = made.filter(each => change.saw.has(each.label()) and awaited.has(each.label()))
    if waiting_for.is_empty() { continue }
    awaited.push(change.label())
    if @trusts(change) and not to_review.has(change) {
      listings.push(Listing { change, reasons: waiting_for })
    }
  }

  listings
}

fn View.rows_for(self, listings: [Listing]) -> List<Text> {
  listings.sorted_by(listing => listing.change.author.name).map(listing => {
    change = listing.change
    labels = listing.reasons.sorted_by(each => each.author.name).map(each => each.label()).join(" ")
    is_current = @current(change.facility, change.field).has(change)
    status = if is_current { "current" } else { "replaced" }
    what = "{change.facility.name} {change.field.name} {change.value else "(cleared)"}"
    "{change.label()} {labels} {status} {what}"
  })
}

fn section(title: Str, heading: Str, rows: List<Text>) -> Text {
  if rows.is_empty() { "{title}: none\n" } else { "{title}:\n{heading}\n{rows.join("\n")}\n" }
}

pub type Model {
  ticks_per_wait: Int,
  pub script: Text = cast,
  pub made: View = View {},
  // By node. This supposes that any wait is long enough for all the gossip that's possible.
  pub heard: List<View> = List.filled(4, View {}),
  cut_off: List<NodeName> = [],
  down: Set<NodeName> = Set(),
  shown: Text = "",
}

pub fn Model.new(ticks_per_wait: Int) -> Model { Model { ticks_per_wait } }

pub fn Model.of(steps: [Step], ticks_per_wait: Int) -> Model {
  var model = Model(ticks_per_wait)
  for step in steps {
    if model.node_for(step) is some(node) { model.wake(node) }
    model.take_step(step)
  }

  model
}

// Returns the node that has to be running for this step's line.
pub fn Model.node_for(self, step: Step) -> NodeName? {
  match step {
    :set(author, ..) | :set_to(author, ..) | :clear(author, ..) => author.home
    :notice(moderator, ..) | :approve(moderator, _) | :reopen(moderator, _) => moderator.home
    :lift(moderator, about) if @made.covered(moderator, about) is not none => moderator.home
    :show(node) => node
    else => none
  }
}

pub fn Model.wake(edit self, node: NodeName) {
  if @down.has(node) { @take_step(:restart(node)) }
}

pub fn Model.take_step(edit self, step: Step) {
  line = @line_for(step)
  @script.add("{line}\n")
}

fn Model.line_for(edit self, step: Step) -> Text {
  match step {
    :set(author, facility, field) => {
      value = "v{@made.changes.size}"
      @write(author, facility, field, value)
      "set {author.name} {facility.name} {field.name} {value}"
    }
    :set_to(author, facility, field, value) => {
      @write(author, facility, field, value.name)
      "set {author.name} {facility.name} {field.name} {value.name}"
    }
    :clear(author, facility, field) => {
      @write(author, facility, field, none)
      "clear {author.name} {facility.name} {field.name}"
    }
    :notice(moderator, about, after, length) =>
      @replace_notice(moderator, about, Numbers { after, length })
    :lift(moderator, about) => {
      if @made.covered(moderator, about) is none { return "# There's nothing to lift." }
      @rule(moderator, about, none)
      "lift {moderator.name} {about.name}"
    }
    :approve(moderator, age) => {
      home = @heard[Int(moderator.home)]
      allowed =
        home.changes.filter(change => home.trusts(change) and not home.notice_rows().is_empty())
      about = allowed.last_items(age + 1).first() else return @line_for(:show(moderator.home))
      @check(moderator, about, home.rulings)
      "approve {moderator.name} {about.label()}"
    }
    :reopen(moderator, age) => {
      allowed = @made.standing().filter(check => check.moderator == moderator)
      check = allowed.last_items(age + 1).first() else return @line_for(:show(moderator.home))
      @check(moderator, check.about, none)
      "reopen {moderator.name} {check.about.label()}"
    }
    :partition(first, second) => {
      @cut_off = if second is some(other) { [first, other] } else { [first] }
      "partition {@cut_off.map(node => node.name).join(" ")}"
    }
    :heal => {
      @cut_off.clear()
      "heal"
    }
    :crash(node) => {
      @down.add(node)
      "crash {node.name}"
    }
    :restart(node) => {
      @down.swap_remove(node)
      "restart {node.name}"
    }
    :wait(count) => {
      if count > 0 { @gossip() }
      "wait {count * @ticks_per_wait}"
    }
    :settle => {
      @cut_off.clear()
      @down.clear()
      @gossip()
      "settle"
    }
    :show(node) => {
      @shown.add("== {node.name} ==\n{@describe(@heard[Int(node)])}\n")
      "show {node.name}"
    }
  }
}

fn Model.write(edit self, author: Author, facility: Facility, field: Field, value: Text?) {
  edit home = @heard[Int(author.home)]
  saw = Field.all.filter_map(each => (try home.latest(facility, each)).label())
  number = @made.changes.count(change => change.author == author) + 1
  change = Change { author, number, facility, field, value, saw }
  home.changes.push(change)
  @made.changes.push(change)
}

// A notice that would both gain and lose numbers has to be lifted first, which takes another line.
fn Model.replace_notice(edit self, moderator: Moderator, about: Author, numbers: Numbers) -> Text {
  before = @made.covered(moderator, about).map(earlier => earlier.sample()) else Set<Int>()
  names = "{moderator.name} {about.name}"
  command: Text = if numbers.sample().has_all(before) {
    "distrust"
  } else if before.has_all(numbers.sample()) {
    "narrow"
  } else {
    @rule(moderator, about, none)
    "lift {names}\ndistrust"
  }

  @rule(moderator, about, numbers)
  "{command} {names} after {numbers.words()}"
}

fn Model.rule(edit self, moderator: Moderator, about: Author, numbers: Numbers?) {
  revision = @made.rulings.count(each => each.moderator == moderator and each.about == about) + 1
  ruling = Ruling { moderator, about, revision, numbers }
  @heard[Int(moderator.home)].rulings.push(ruling)
  @made.rulings.push(ruling)
}

fn Model.check(edit self, moderator: Moderator, about: Change, under: List<Ruling>?) {
  number = @made.checks.count(each => each.moderator == moderator) + 1
  check = Check { moderator, number, about, under }
  @heard[Int(moderator.home)].checks.push(check)
  @made.checks.push(check)
}

// The running nodes on each side of the partition pool what they've heard.
fn Model.gossip(edit self) {
  for is_cut_off in [false, true] {
    side = NodeName.all.filter(node => @cut_off.has(node) == is_cut_off and not @down.has(node))
    views = side.map(node => copy @heard[Int(node)])
    pooled = View {
      changes: @made.changes.filter(change => views.any(view => view.changes.has(change))),
      rulings: @made.rulings.filter(ruling => views.any(view => view.rulings.has(ruling))),
      checks: @made.checks.filter(check => views.any(view => view.checks.has(check))),
    }

    for node in side { @heard[Int(node)] = pooled }
  }
}

fn Model.describe(self, view: View) -> Text {
  review_rows = view.rows_for(view.to_review(@made.changes))
  unknown_rows = view.rows_for(view.not_yet_known(@made.changes))
  unknown = section("Not yet known", "edit waiting for status facility field value", unknown_rows)
  approvals = section("Approvals", "edit moderator", view.approval_rows())
  section("Data", "facility field edit value", view.data_rows())
    + section("Notices in force", "contributor distrusted after moderator", view.notice_rows())
    + section("Edits to review", "edit relied on status facility field value", review_rows)
    + (if unknown_rows.is_empty() { "" } else { unknown })
    + (if view.approval_rows().is_empty() { "" } else { approvals })
}

// Returns the script's whole output, with one space between words.
pub fn Model.output(self) -> Text { "{@shown}== Every node, once settled ==\n{@describe(@made)}" }
