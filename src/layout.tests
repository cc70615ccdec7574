table Piece | text: Str {
  letter    | "a"
  word      | "library"
  space     | " "
  chinese   | "館"
  escape    | "\u{1b}"
  next_line | "\u{85}"
  mark      | "\u{200e}"
  override  | "\u{202e}"
  accent    | "\u{301}"
  woman     | "\u{1f469}"
  joiner    | "\u{200d}"
  heart     | "\u{2764}"
  selector  | "\u{fe0f}"
}

test "a table with no cell wider than 120 is laid out as the library does it" (
  drawn: List<List<List<Piece>>>,
) {
  rows = drawn.map(row => row.map(cell => cell.first_items(17).map(piece => piece.text).join("")))
  expect lines(rows).map(each => "{each}\n").join("") == unicode.format_table(rows, [])
}

test "a cell counts toward its column up to 120 columns, as it's printed" {
  widest =
    each<Text>("x".repeat(120), "館".repeat(60), "\u{1b}".repeat(120), "x".repeat(120) + "\u{200e}")
  expect lines([["a", "b"], [widest, "c"]])[0] == "a{" ".repeat(121)}b"
  expect lines([["a", "b"], ["x{widest}", "c"]])[0] == "a  b"
}

type Extra = Int where 0 <= it <= 3

test "any cell is printed whole, and a wide one only moves the rest of its own row" (
  drawn: List<[(Bool, Extra); 3]>,
) {
  // The long cells are 119 to 122 columns wide.
  rows = drawn.map(row => {
    row.map(((is_long, extra)) => "館".repeat(if is_long { 59 } else { 0 }) + "x".repeat(extra + 1))
  })

  widths = [0, 1].map(column => {
    rows.map(row => unicode.display_width(row[column])).filter(width => width <= 120).max() else 0
  })

  expect lines(rows) == rows.map(row => {
    "{unicode.pad_end(row[0], widths[0])}  {unicode.pad_end(row[1], widths[1])}  {row[2]}"
  })
}
