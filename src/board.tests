import random

test "a board agrees with a plain set of squares" (seed: u32) {
  var rng = random.new(seed)
  width = [3, 63, 64, 65, 130, 300][rng.below(6)]
  var board = Board.new(), squares = Set<(Int, Int)>()
  board.resize(u16(width), 3)
  for _ in 0..30 {
    (y, x) = (rng.below(3), rng.below(width))
    length = 1 + rng.below(1 + rng.below(min(width - x, max_run)))
    run = List.filled_by(length, i => (y, x + i))
    expect (board.overlap(y, u16(x), u16(length)) != 0) == run.any(square => squares.has(square))
    if rng.below(2) == 0 {
      board.set(y, u16(x), u16(length), true)
      squares.extend(run)
    } else {
      board.set(y, u16(x), u16(length), false)
      squares.retain(square => not run.has(square))
    }
  }
}
