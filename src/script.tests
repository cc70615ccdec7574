test "blank lines and comments are skipped" {
  expect parse(each("", " \t", "# set a b c d", "  #note")) is none
}

test "a value is the rest of its line, and a full-width space separates words too" {
  expect parse(" set　美玲 圖書館  地址 大安路  1 號 #2 ")
    == :write("美玲", Proposal { facility: "圖書館", field: "地址", new_value: "大安路  1 號 #2" })
  expect parse("clear ann library hours")
    == :write("ann", Proposal { facility: "library", field: "hours", new_value: none })
}

test "notices" {
  expect parse("distrust lin bot after 0") == :moderate("lin", "bot", :distrust(Span(0)))
  expect parse("narrow lin bot after 12") == :moderate("lin", "bot", :narrow(Span(12)))
  expect parse("lift lin bot") == :moderate("lin", "bot", :lift)
}

test "a notice may end, at a higher number" {
  expect parse("distrust lin bot after 2 through 4")
    == :moderate("lin", "bot", :distrust(Span(2, through: 4)))
  expect parse("narrow lin bot after 0 through 1")
    == :moderate("lin", "bot", :narrow(Span(0, through: 1)))

  keyword = each("distrust", "narrow")
  expect parse("{keyword} lin bot after 2 through {each("2", "1", "-1", "x")}") fails Mistake { .. }
  usage = "expected: {keyword} MODERATOR CONTRIBUTOR after NUMBER"
  expect misuse([keyword, "lin", "through", "2"]).message == usage
  expect misuse([keyword, "lin", "bot", "through", "2"]).message == "{usage} through NUMBER"
}

test "an edit's number follows the last #" {
  expect parse("approve lin ann#1") == :decide("lin", EditId { author: "ann", number: 1 }, :approve)
  expect parse("reopen lin team#2#10")
    == :decide("lin", EditId { author: "team#2", number: 10 }, :reopen)
  expect parse("approve lin {each("ann", "ann#", "ann#x", "ann#-1", "ann 1")}") fails Mistake { .. }
}

test "each usage is a line that parses" {
  usage = usages[each(0..usages.size)]
  line = usage.replace("through NUMBER", "through 2").replace("NUMBER", "1").replace("TICKS", "1")
  expect parse(line.replace("EDIT", "ann#1")) is not none
}

test "a mistake says what was expected" {
  expect parse("set ann library hours") fails Mistake {
    message: "expected: set CONTRIBUTOR FACILITY FIELD VALUE",
  }

  expect parse("heal now") fails Mistake { message: "expected: heal" }
  expect misuse(["lift", "lin", "bot", "through", "2"]).message
    == "expected: lift MODERATOR CONTRIBUTOR"
  expect parse("undo") fails Mistake { message: "there's no command called undo" }
  expect parse("wait {each("-1", "1.5", "9223372036854775808")}") fails Mistake { .. }
}

test "no line makes the parser panic" (before: Text, after: Text) {
  _ = parse("{before}{after}") catch Mistake(_) { none }
  _ = parse("set {before} a b c {after}") catch Mistake(_) { none }
}
