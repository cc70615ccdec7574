import ./node { Node }
import ./replica { Proposal }
import ./spans { Span }

fn Node.set(edit self, author: Str, facility: Str, field: Str, new_value: Text?) {
  @write(author, Proposal { facility, field, new_value }, now: 0)
}

test "an empty node says so" {
  expect describe(Dataset()) == "Data: none\nNotices in force: none\nEdits to review: none\n"
}

test "the cleaned data, the notices and the flagged edits line up" {
  var node = Node()
  node.set("bot", "公園", "toilets", "2")
  node.set("bot", "library", "hours", "never")
  node.set("ann", "library", "phone", "02-1234")
  node.set("ann", "library", "phone", none)
  node.set("bo", "library", "address", "大安路 1 號")
  node.moderate("lin", "bot", :distrust(Span(1)))
  node.moderate("wu", "ann", :distrust(Span(0)))
  node.moderate("wu", "ann", :lift)
  expect describe(node.running().dataset) == """
    Data:
      facility  field    edit   value
      library   address  bo#1   大安路 1 號
      公園      toilets  bot#1  2
    Notices in force:
      contributor  distrusted after  moderator
      bot          1                 lin
    Edits to review:
      edit   relied on    status    facility  field    value
      ann#1  bot#2        replaced  library   phone    02-1234
      ann#2  ann#1 bot#2  current   library   phone    (cleared)
      bo#1   ann#2 bot#2  current   library   address  大安路 1 號

    """
}

test "a value can't send commands to the terminal" {
  var node = Node()
  node.set("bot", "library", "hours", "{Char(u8(27))}[2J")
  expect not describe(node.running().dataset).has(27)
}
