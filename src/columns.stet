// Lines up a table. unicode.format_table would leave out the left-to-right marks in its cells.
import unicode

pub type Alignment = left | right

// Each column is as wide as its widest cell, and two spaces part it from the next. A row may stop
// short of the last column, and no line ends with a space.
pub fn line_up(rows: [List<Text>], alignments: [Alignment]) -> Text {
  var widths = List.filled(alignments.size, 0)
  for row in rows {
    for n, cell in row { widths[n] = max(widths[n], unicode.display_width(cell)) }
  }

  blank = " ".repeat(widths.sum(width => width + 2))
  var text = ""
  text.reserve(rows.size * blank.size)
  for row in rows {
    var owed = 0  // These spaces are only written if a cell follows them.
    for n, cell in row {
      spare = widths[n] - unicode.display_width(cell)
      before = if alignments[n] is :right { spare } else { 0 }
      text.add(blank[..owed + before])
      text.add(cell)
      owed = spare - before + 2
    }

    text.push('\n')
  }

  text
}
