import random
import ./right_to_left { marked }

// Some are wide, some take no room, and some join with others into one picture.
const chars: List<Char> = "a4é浴אب❤👩💻🏽🇮🇱\u{301}\u{200d}\u{fe0f}\u{20e3}".char_list()

fn any_cell(edit rng: random.Rng) -> Text {
  var cell = ""
  for _ in 0..1 + rng.below(5) { cell.push_char(chars[rng.below(chars.size)]) }
  cell
}

test "cells with marks line up as the library lines them up without" (seed: u32) {
  var rng = random.new(seed)
  rows = List.filled_by(4, _ => List.filled_by(1 + rng.below(3), _ => any_cell(edit rng)))
  marked_rows = rows.map(row => row.map(cell => marked(cell)))
  printed = line_up(marked_rows, [:left, :right, :left])
  expect printed.replace("\u{200e}", "") == unicode.format_table(rows, [:left, :right, :left])
  expect printed.lines().map(line => line.words().map(word => "{word}")) == marked_rows
}
