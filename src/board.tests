import random

fn random_rect(edit rng: random.Rng, width: Int, height: Int) -> Rect {
  left = rng.below(width)
  top = rng.below(height)
  Rect.at(left, top, 1 + rng.below(width - left), 1 + rng.below(height - top))
}

test "a board agrees with a plain set of squares" (seed: u32) {
  var rng = random.new(seed)
  width = [3, 63, 64, 65, 130][rng.below(5)]
  var board = Board.new(width, 5), squares = Set<(Int, Int)>()
  for _ in 0..3 {
    flipped = random_rect(edit rng, width, 5)
    board.flip(flipped)
    for y in flipped.top..flipped.bottom {
      for x in flipped.left..flipped.right {
        if not squares.add((x, y)) { _ = squares.swap_remove((x, y)) }
      }
    }

    probe = random_rect(edit rng, width, 5)
    expect board.touches(probe) == squares.any(((x, y)) => probe.touches(Rect.at(x, y, 1, 1)))
  }
}

test "an edge is noticed across two words, and a corner isn't" {
  var board = Board.new(128, 3)
  board.flip(Rect.at(60, 1, 4, 1))
  expect board.touches(Rect.at(64, 1, 64, 1))
  expect not board.touches(Rect.at(64, 0, 64, 1)) and not board.touches(Rect.at(65, 1, 1, 1))
}
