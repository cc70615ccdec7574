// Lines up a table's columns. One very wide cell doesn't make every other row as wide.
import unicode

pub type Row = List<Text>

// A wider cell is still printed whole, but doesn't count toward its column's width.
const max_column_width = 120

const printable_ascii = ascii_set_where(c => c is ' '..='~')

// Returns a line for each row, with two spaces between columns, and no padding at its end.
pub fn lines(take rows: List<Row>) -> List<Text> {
  var widths = List<Int>()
  for edit row in rows {
    widths.grow_to(row.size, 0)
    for column, edit cell in row {
      if not is_plain(cell) { cell = as_printed(cell) }
      width = width_of(cell)
      if width <= max_column_width { widths[column] = max(widths[column], width) }
    }
  }

  rows.map(row => line(row, widths))
}

fn is_plain(cell: Str) -> Bool { cell.bytes.skip(0, printable_ascii) == cell.size }

// The library's tables replace control characters, and leave out direction marks.
fn as_printed(cell: Str) -> Text { unicode.format_table([[cell]], []).trim_suffix("\n") }

fn width_of(printed: Str) -> Int {
  if printed.is_ascii() { printed.size } else { unicode.display_width(printed) }
}

fn line(row: Row, widths: [Int]) -> Text {
  var text = "", spaces = 0
  for column, cell in row {
    if not cell.is_empty() {
      for _ in 0..spaces { text.push(' ') }
      text.add(cell)
      spaces = 0
    }

    spaces += max(widths[column] - width_of(cell), 0) + 2
  }

  text
}
