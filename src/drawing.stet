// Draws a pattern in text. It's to scale, except that small pieces are stretched to hold their
// labels.
import unicode
import ./basket { Basket }
import ./pattern { Pattern }
import ./right_to_left { marked }

// A square is drawn up to 4 characters wide, or fewer if that keeps the quilt to about a screen. A
// character is about twice as tall as it's wide.
const max_scale = 4.0
const screen_columns = 76.0
const screen_lines = 60.0

// The bits say which ways a seam leaves a cell, and together they're a position in `seam_symbols`.
const up: u8 = 1
const down: u8 = 2
const left: u8 = 4
const right: u8 = 8
const seam_symbols: List<Char> = " ╵╷│╴┘┐┤╶└┌├─┴┬┼".char_list()
const filler_symbol: Char = '░'

// A drawing can have tens of millions of cells, so they're small, and don't hold its words.
type Cell = seams(u8) | shaded

// It's printed in place of the cells from `from` up to `to`.
type Word { from: Size, to: Size, text: Text }

type Line { cells: List<Cell>, words: List<Word> = [] }
type Canvas { lines: List<Line> }

// The cells that a piece's outline runs through.
type Outline { left: Size, top: Size, right: Size, bottom: Size }

pub fn draw(basket: Basket, pattern: Pattern, labels: [Text]) -> Text {
  (width, height) = (pattern.quilt.width(), pattern.quilt.height())
  scale = min(max_scale, min(screen_columns / F64(width), 2.0 * screen_lines / F64(height)))
  var across = List<Span>(), downward = List<Span>()
  for n, piece in pattern.pieces {
    across.push(Span { from: piece.left, to: piece.right, needs: labels[n].size })
    downward.push(Span { from: piece.top, to: piece.bottom, needs: 1 })
  }

  columns = positions(width, scale, across)
  lines = positions(height, scale / 2.0, downward)
  blank = Line { cells: List.filled(columns[width] + 1, Cell.seams(0)) }
  var canvas = Canvas { lines: List.filled(lines[height] + 1, blank) }

  for n, piece in pattern.pieces {
    outline = Outline {
      left: columns[piece.left],
      top: lines[piece.top],
      right: columns[piece.right],
      bottom: lines[piece.bottom],
    }

    canvas.trace_seams(outline)
    if basket.patches.get(n) is some(patch) {
      canvas.caption(outline, [labels[n], patch.name, patch.color])
    } else {
      canvas.shade(outline)
      canvas.caption(outline, [labels[n]])
    }
  }

  canvas.text()
}

// A piece along one axis, and how many cells it needs between its seams.
type Span { from: Size, to: Size, needs: Size }

// Returns the cell that each grid line from 0 to `length` is drawn in. Different seams never share
// one.
fn positions(length: Size, scale: F64, spans: [Span]) -> List<Int> {
  claim result.size == length + 1 and every span in spans { span.to <= length }
  claim every span in spans {
    if span.from < span.to { result[span.from] + span.needs < result[span.to] }
  }

  claim every span in spans {
    every later in spans {
      if span.to < later.to { result[span.to] < result[later.to] }
    }
  }

  var ending_at = List.filled(length + 1, List<Span>())
  for n, span in spans {
    invariant every done in spans[..n] { done.to <= length and ending_at[done.to].has(done) }

    ending_at[span.to].push(span)
  }

  var cells = List.filled(length + 1, 0), last_seam = 0
  for at in 1..length + 1 {
    invariant every span in spans {
      if span.to < at { cells[span.to] <= last_seam }
    }

    invariant every span in spans {
      if span.from < span.to < at { cells[span.from] + span.needs < cells[span.to] }
    }

    invariant every span in spans {
      every later in spans {
        if span.to < later.to < at { cells[span.to] < cells[later.to] }
      }
    }

    var cell = (F64(at) * scale).round().to_int() else panic("the scale is finite")
    if not ending_at[at].is_empty() {
      cell = max(cell, last_seam + 1)
      for n, span in ending_at[at] {
        invariant every k in 0..n { cells[ending_at[at][k].from] + ending_at[at][k].needs < cell }

        cell = max(cell, cells[span.from] + span.needs + 1)
      }

      last_seam = cell
    }

    cells[at] = cell
  }

  cells
}

fn Canvas.trace_seams(edit self, outline: Outline) {
  for y in [outline.top, outline.bottom] {
    for x in outline.left..outline.right {
      @add_seam(x, y, right)
      @add_seam(x + 1, y, left)
    }
  }

  for x in [outline.left, outline.right] {
    for y in outline.top..outline.bottom {
      @add_seam(x, y, down)
      @add_seam(x, y + 1, up)
    }
  }
}

fn Canvas.add_seam(edit self, x: Size, y: Size, way: u8) {
  :seams(ways) = @lines[y].cells[x] else panic("a seam runs through a piece")
  @lines[y].cells[x] = :seams(ways | way)
}

fn Canvas.shade(edit self, outline: Outline) {
  for y in outline.top + 1..outline.bottom {
    @lines[y].cells[outline.left + 1..outline.right].fill(:shaded)
  }
}

// Centers as many of the words as fit, one to a line. A word whose characters aren't each one cell
// wide would push the seams out of line, so it's left to the table of pieces.
fn Canvas.caption(edit self, outline: Outline, words: [Text]) {
  (width, height) = (outline.right - outline.left - 1, outline.bottom - outline.top - 1)
  fitting = words.filter(
    word => word.char_count() <= width and word.chars.all(c => unicode.char_width(c) == 1)
  )

  shown = fitting.first_items(height)
  for i, word in shown {
    length = word.char_count()
    from = outline.left + 1 + (width - length) / 2
    edit line = @lines[outline.top + 1 + (height - shown.size) / 2 + i]
    line.words.push(Word { from, to: from + length, text: marked(word) })
  }
}

fn Canvas.text(take self) -> Text {
  var text = ""
  for edit line in @lines {
    var reached = 0
    line.words.sort_by_int(word => word.from)
    for word in line.words {
      add_cells(edit text, line.cells[reached..word.from])
      text.add(word.text)
      reached = word.to
    }

    add_cells(edit text, line.cells[reached..])
    text.push('\n')
  }

  text
}

fn add_cells(edit text: Text, cells: [Cell]) {
  for cell in cells {
    match cell {
      :seams(ways) => text.push_char(seam_symbols[ways])
      :shaded => text.push_char(filler_symbol)
    }
  }
}
