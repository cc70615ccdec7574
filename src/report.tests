import ./edits { EditId }
import ./node { Node }
import ./replica { Proposal }
import ./spans { Span }

fn Node.set(edit self, author: Str, facility: Str, field: Str, new_value: Text?) {
  @write(author, Proposal { facility, field, new_value }, now: 0)
}

test "an empty node says so" {
  expect describe(Dataset()) == "Data: none\nNotices in force: none\nEdits to review: none\n"
}

test "the cleaned data, the notices and the edits to review line up" {
  var node = Node()
  node.set("bot", "公園", "toilets", "2")
  node.set("bot", "library", "hours", "never")
  node.set("ann", "library", "phone", "02-1234")
  node.set("ann", "library", "phone", none)
  node.set("bo", "library", "address", "大安路 1 號")
  node.moderate("lin", "bot", :distrust(Span(1)))
  node.moderate("wu", "ann", :distrust(Span(0)))
  node.moderate("wu", "ann", :lift)
  expect describe(node.replica.dataset) == """
    Data:
      facility  field    edit   value
      library   address  bo#1   大安路 1 號
      公園      toilets  bot#1  2
    Notices in force:
      contributor  distrusted after  moderator
      bot          1                 lin
    Edits to review:
      edit   relied on    status    facility  field    value
      ann#1  bot#2        replaced  library   phone    02-1234
      ann#2  ann#1 bot#2  current   library   phone    (cleared)
      bo#1   ann#2 bot#2  current   library   address  大安路 1 號

    """
}

fn statuses(node: Node) -> List<Text> {
  words = describe(node.replica.dataset).words().map(word => copy word)
  words.filter(word => word is "current" | "replaced")
}

test "an edit stays replaced when its value is put back, unless the change is distrusted" {
  var node = Node()
  node.set("bot", "park", "toilets", "400")
  node.set("ann", "park", "hours", "9-5")
  node.set("bot", "park", "hours", each<Text?>("9-6", none))
  node.set("ann", "park", "hours", "9-5")
  node.moderate("lin", "bot", :distrust(Span(0, 1)))
  expect statuses(node) == ["replaced", "current", "replaced"]

  node.moderate("lin", "bot", :distrust(Span(0)))
  expect statuses(node) == ["current", "current"]
}

test "a value can't send commands to the terminal" {
  var node = Node()
  node.set("bot", "library", "hours", "{Char(u8(27))}[2J")
  expect not describe(node.replica.dataset).has(27)
}

test "approvals are sorted by author, number and moderator, and only shown under a notice" {
  var node = Node()
  for i in 0..10 { node.set("ann", "park {i}", "hours", "9") }
  node.set("美玲", "library", "hours", "9")
  node.moderate("lin", "bot", :distrust(Span(0)))
  node.decide("lin", EditId { author: "美玲", number: 1 }, :approve)
  node.decide("lin", EditId { author: "ann", number: 10 }, :approve)
  node.decide("wu", EditId { author: "ann", number: 2 }, :approve)
  node.decide("lin", EditId { author: "ann", number: 2 }, :approve)
  expect describe(node.replica.dataset).ends_with("""
    Edits to review: none
    Approvals:
      edit    moderator
      ann#2   lin
      ann#2   wu
      ann#10  lin
      美玲#1  lin

    """)

  node.moderate("lin", "bot", :lift)
  expect describe(node.replica.dataset).ends_with("Edits to review: none\n")
}
