// Reads the printed text back as a quilter would, and expects its parts to agree with the list and
// with each other. It shares no code with what wrote the text.
import ./basket { Basket }

// A piece's edges, as grid lines in the table or as cells in the drawing.
data Edges { left: Int, top: Int, right: Int, bottom: Int }
data Piece { label: Text, name: Text, color: Text, edges: Edges, notes: List<Text> }

pub data Quilt { width: Int, height: Int, filler: Int, verdict: Text }

// The names and colors mustn't look like labels. The last `strip_count` pieces are a border's.
pub fn read_back(printed: Str, wanted: Basket, strip_count: Int = 0) -> Quilt {
  [summary, drawing, table, order] =
    printed.split_text("\n\n").list() else panic("it has four parts")
  quilt = read_summary(summary)
  pieces = table.lines()[1..].map(line => read_piece(line))
  expect quilt.filler
    == quilt.width * quilt.height - wanted.patches.sum(patch => patch.width * patch.height)
  expect_patches(pieces, wanted, strip_count)
  expect_drawn(pieces, drawing.lines().map(line => line.char_list()))
  expect sew(pieces, order) == Edges { left: 0, top: 0, right: quilt.width, bottom: quilt.height }
  quilt
}

fn number(word: Str) -> Int {
  word.replace(",", "").to_int() else panic("it isn't a number")
}

fn read_size(word: Str) -> (Int, Int) {
  (width, some(height)) = word.cut('x') else panic("it isn't a size")
  (number(width), number(height))
}

fn Edges.size(self) -> (Int, Int) { (@right - @left, @bottom - @top) }

fn read_summary(summary: Str) -> Quilt {
  ["The", "quilt", "is", width, "wide", "and", height, "tall,", "and", "needs", filler, ..] =
    summary.words().list() else panic("it isn't a summary")
  Quilt {
    width: number(width),
    height: number(height),
    filler: if filler == "no" { 0 } else { number(filler) },
    verdict: if filler == "no" { "" } else { summary.lines()[1] },
  }
}

fn read_piece(line: Str) -> Piece {
  words = line.words().list()
  (width, height) = read_size(words[3])
  (left, top) = (number(words[4]) - 1, number(words[5]) - 1)
  edges = Edges { left, top, right: left + width, bottom: top + height }
  Piece {
    label: words[0],
    name: words[1],
    color: words[2],
    edges,
    notes: words[6..].map(note => "{note}"),
  }
}

fn expect_patches(pieces: [Piece], wanted: Basket, strip_count: Int) {
  for n, patch in wanted.patches {
    piece = pieces[n]
    is_turned = piece.notes == ["turned"]
    expect (piece.name, piece.color) == (patch.name, patch.color)
    expect (piece.notes == ["upright"]) == patch.is_upright
    expect piece.edges.size()
      == if is_turned { (patch.height, patch.width) } else { (patch.width, patch.height) }
  }

  first_strip = pieces.size - strip_count
  expect pieces[wanted.patches.size..first_strip].all(piece => piece.name == "filler")
  expect pieces[first_strip..].all(piece => piece.name == "border")
}

// Follows the sewing order, and returns the one part that's left.
fn sew(pieces: [Piece], order: Str) -> Edges {
  var loose = Map.of(pieces, piece => (piece.label, piece.edges))
  expect loose.size == pieces.size
  for line in order.lines()[1..] {
    var step =
      line.replace("block ", "#").replace("to the right of", "beside").replace("the quilt", "#0")
    for piece in pieces {
      step = step.replace(" {piece.label} ({piece.name})", " {piece.label}")
    }

    [_, "Sew", second, place, first, "with", "a", "seam", "of", seam, "to", "make", made, size] =
      step.words().list() else panic("it isn't a step")

    a = loose.swap_remove(first) else panic("the first part isn't ready")
    b = loose.swap_remove(second) else panic("the second part isn't ready")
    if place == "beside" {
      expect (a.right, a.top, a.bottom) == (b.left, b.top, b.bottom) and number(seam) == a.size().1
    } else {
      expect (a.bottom, a.left, a.right) == (b.top, b.left, b.right) and number(seam) == a.size().0
    }

    whole = Edges { ..a, right: b.right, bottom: b.bottom }
    expect whole.size() == read_size(size.trim_chars(ascii_set("().")))
    loose[made] = whole
  }

  expect loose.size == 1
  loose.values()[0]
}

// The drawing stretches small pieces, so it isn't quite to scale. But each label has to be alone
// in a box, and the boxes' edges have to line up and follow each other just as the table's do.
fn expect_drawn(pieces: [Piece], cells: [List<Char>]) {
  words = words_in(cells)
  var columns = Set<(Int, Int)>(), lines = Set<(Int, Int)>(), seams = Set<(Int, Int, Int, Int)>()
  for piece in pieces {
    [(_, x, y)] = words.filter(word => word.0 == piece.label) else panic("a label is drawn once")
    box = box_around(cells, x, y)
    columns.extend([(piece.edges.left, box.left), (piece.edges.right, box.right)])
    lines.extend([(piece.edges.top, box.top), (piece.edges.bottom, box.bottom)])
    for at in box.left..box.right { seams.extend([(at, box.top, 1, 0), (at, box.bottom, 1, 0)]) }
    for at in box.top..box.bottom { seams.extend([(box.left, at, 0, 1), (box.right, at, 0, 1)]) }

    for (word, column, line) in words {
      if box.left < column < box.right and box.top < line < box.bottom {
        expect word == piece.label or word == piece.name or word == piece.color
      }
    }

    background = if piece.name is "filler" | "border" { '░' } else { ' ' }
    for line in cells[box.top + 1..box.bottom] {
      expect line[box.left + 1..box.right].all(c => c == background or is_in_word(c))
    }
  }

  expect_in_step(columns, cells[0].size - 1)
  expect_in_step(lines, cells.size - 1)
  for y, line in cells {
    expect line.size == cells[0].size
    for x, c in line {
      expect goes(c, rightward) == seams.has((x, y, 1, 0))
        and goes(c, leftward) == seams.has((x - 1, y, 1, 0))
      expect goes(c, downward) == seams.has((x, y, 0, 1))
        and goes(c, upward) == seams.has((x, y - 1, 0, 1))
    }
  }
}

// Each pair is a grid line and the cell that it's drawn in.
fn expect_in_step(pairs: Set<(Int, Int)>, last_cell: Int) {
  sorted = pairs.keys().sorted()
  expect sorted[0] == (0, 0) and sorted[sorted.size - 1].1 == last_cell
  for i in 1..sorted.size {
    expect sorted[i - 1].0 < sorted[i].0 and sorted[i - 1].1 < sorted[i].1
  }
}

const rightward = "─┌└├┬┴┼"
const leftward = "─┐┘┤┬┴┼"
const downward = "│┌┐├┤┬┼"
const upward = "│└┘├┤┴┼"

fn goes(c: Char, symbols: Str) -> Bool { symbols.chars.has(c) }

fn is_in_word(c: Char) -> Bool { c is 'A'..='Z' | 'a'..='z' | '0'..='9' }

// Returns each word, with the column and the line where it starts.
fn words_in(cells: [List<Char>]) -> List<(Text, Int, Int)> {
  var words = List<(Text, Int, Int)>()
  for y, line in cells {
    for x, c in line {
      if not is_in_word(c) { continue }
      if not is_in_word(line[x - 1]) { words.push(("", x, y)) }
      words[words.size - 1].0.push_char(c)
    }
  }

  words
}

fn box_around(cells: [List<Char>], x: Int, y: Int) -> Edges {
  var box = Edges { left: x, top: y, right: x, bottom: y }
  while not goes(cells[y][box.left], downward) { box.left -= 1 }
  while not goes(cells[y][box.right], downward) { box.right += 1 }
  while not goes(cells[box.top][x], rightward) { box.top -= 1 }
  while not goes(cells[box.bottom][x], rightward) { box.bottom += 1 }
  box
}
