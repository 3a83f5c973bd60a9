import random

test "a board agrees with a plain set of squares" (seed: u32) {
  var rng = random.new(seed)
  width = [3, 63, 64, 65, 130, 300][rng.below(6)]
  var board = Board.new(), squares = Set<(Int, Int)>()
  board.resize(u32(width), 3)
  for _ in 0..30 {
    (y, x) = (rng.below(3), rng.below(width))
    length = 1 + rng.below(1 + rng.below(width - x))
    run = List.filled_by(length, i => (y, x + i))
    expect (board.overlap(y, x, length) != 0) == run.any(square => squares.has(square))
    if rng.below(2) == 0 {
      board.add(y, x, length)
      squares.extend(run)
    } else {
      board.remove(y, x, length)
      squares.retain(square => not run.has(square))
    }
  }
}
