import random
import ./goal { Goal }
import ./packer
import ./parser
import ./rect { Rect }
import ./samples
import ./sewing

test "a name that's too long, or has wide characters, is left out" {
  wanted = parser.parse("patch 浴衣 2x2 rosé\npatch christening 1x2 red")
  pattern = sewing.plan(Rect.at(0, 0, 4, 2), [Rect.at(0, 0, 2, 2), Rect.at(2, 0, 1, 2)])
  expect draw(wanted, pattern, ["A", "B", "f1"]).lines() == [
    "┌───────┬───┬───┐",
    "│   A   │ B │░░░│",
    "│ rosé  │red│f1░│",
    "│       │   │░░░│",
    "└───────┴───┴───┘",
  ]
}

test "every piece's label is drawn once, at any scale" (seed: u32) {
  var rng = random.new(seed)
  max_side = [2, 9, 300][rng.below(3)]
  wanted = samples.random_basket(edit rng, 9, max_side)
  pattern = packer.pack(wanted, Goal { effort: 0 }).pattern
  labels = List.filled_by(pattern.pieces.size, n => "<{n}>")
  drawn = draw(wanted, pattern, labels)
  expect labels.all(label => drawn.count(label) == 1)
  expect drawn.lines().all(line => line.char_count() == drawn.lines()[0].char_count())
}
