import random

fn plain_lengths(piles: [Pile], is_across: Bool) -> Lengths {
  var bits: u64 = 1
  for pile in piles {
    (along, turned) = if is_across { (pile.width, pile.height) } else { (pile.height, pile.width) }
    for _ in 0..pile.count {
      before = bits
      if along < 64 { bits |= before <<% along }
      if turned < 64 and pile.can_turn { bits |= before <<% turned }
    }
  }

  Lengths { bits }
}

test "the lengths are those of every patch that's left" (seed: u32) {
  var rng = random.new(seed)
  (longest, step) = ([2, 16, 40, 100][rng.below(4)], 1 + rng.below(2))
  var piles = List.filled_by(1 + rng.below(40), _ => Pile {
    width: step * (1 + rng.below(longest)),
    height: step * (1 + rng.below(longest)),
    can_turn: rng.below(2) == 0,
    count: 1 + rng.below(1 + rng.below(2) * rng.below(70)),
  })

  (built, runs) = Sums.new(piles)
  var sums = built
  for _ in 0..60 {
    expect sums.lengths() == (plain_lengths(piles, true), plain_lengths(piles, false))
    number = rng.below(piles.size)
    for _ in 0..rng.below(piles[number].count + 1) {
      piles[number].count -= 1
      sums.flip(runs[number], u32(piles[number].count))
    }
  }
}
