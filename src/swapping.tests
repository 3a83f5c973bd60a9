import random
import ./basket { Basket, Patch }
import ./bounds { Bounds }
import ./framing { Framing }
import ./packer { Goal }

// The patches have just two sizes, which are listed either way round.
fn like_patches(edit rng: random.Rng) -> Basket {
  sizes = List.filled_by(2, _ => (1 + rng.below(4), 1 + rng.below(4)))
  patches = List.filled_by(3 + rng.below(7), n => {
    (a, b) = sizes[rng.below(2)]
    (width, height) = if rng.below(2) == 0 { (a, b) } else { (b, a) }
    Patch { name: "p{n}", width, height, color: "red" }
  })

  Basket { patches }
}

fn random_swaps(edit rng: random.Rng, patches: [Patch]) -> List<Swap> {
  var swaps = List<Swap>()
  for line in 1..=rng.below(16) {
    (first, second) = (rng.below(patches.size), rng.below(patches.size))
    (a, b) = (patches[first], patches[second])
    if first != second and [a.width, a.height].sorted() == [b.width, b.height].sorted() {
      swaps.push(Swap { first, second, line })
    }
  }

  swaps
}

fn random_goal(edit rng: random.Rng) -> Goal {
  framing = Framing { sashing: rng.below(2) * rng.below(3), border: rng.below(2) }
  Goal { effort: 0, width: Bounds { low: 1 + rng.below(12) }, framing }
}

// Corrects the pattern for one swap at a time, as a quilter would her printout.
fn corrected(pattern: Pattern, swaps: [Swap]) -> Pattern {
  var sheet = copy pattern
  for swap in swaps {
    (a, b) = (swap.first, swap.second)
    (sheet.pieces[a], sheet.pieces[b]) = (sheet.pieces[b], sheet.pieces[a])
    for edit step in sheet.steps {
      if step.first == a { step.first = b } else if step.first == b { step.first = a }
      if step.second == a { step.second = b } else if step.second == b { step.second = a }
    }
  }

  sheet
}

test "swaps give the layout that's found without them, corrected by hand" (seed: u32) {
  var rng = random.new(seed)
  wanted = like_patches(edit rng)
  (swaps, goal) = (random_swaps(edit rng, wanted.patches), random_goal(edit rng))
  plain = packer.pack(wanted, goal)
  swapped = packer.pack(Basket { ..wanted, swaps }, goal)
  expect swapped.pattern == corrected(plain.pattern, swaps) and swapped.is_best == plain.is_best
}
