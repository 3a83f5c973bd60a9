import random
import ./basket { Apart, Patch }
import ./bounds { Bounds }
import ./framing { Framing }
import ./goal { Goal }
import ./packer
import ./rect { Rect }
import ./samples
import ./sewing

// The patches have just two sizes, which are listed either way round.
fn like_patches(edit rng: random.Rng) -> Basket {
  sizes = List.filled_by(2, _ => (1 + rng.below(4), 1 + rng.below(4)))
  patches = List.filled_by(3 + rng.below(7), n => {
    (a, b) = sizes[rng.below(2)]
    (width, height) = if rng.below(2) == 0 { (a, b) } else { (b, a) }
    Patch { name: "p{n}", width, height, color: "red" }
  })

  Basket { patches }
}

fn random_swaps(edit rng: random.Rng, patches: [Patch]) -> List<Swap> {
  var swaps = List<Swap>()
  for line in 1..=rng.below(16) {
    (first, second) = (rng.below(patches.size), rng.below(patches.size))
    (a, b) = (patches[first], patches[second])
    if first != second and [a.width, a.height].sorted() == [b.width, b.height].sorted() {
      swaps.push(Swap { first, second, line })
    }
  }

  swaps
}

fn random_goal(edit rng: random.Rng) -> Goal {
  framing = Framing { sashing: rng.below(2) * rng.below(3), border: rng.below(2) }
  Goal { effort: 0, width: Bounds { low: 1 + rng.below(12) }, framing }
}

// Corrects the pattern for one swap at a time, as a quilter would her printout.
fn corrected(pattern: Pattern, swaps: [Swap]) -> Pattern {
  var sheet = copy pattern
  for swap in swaps {
    (a, b) = (swap.first, swap.second)
    (sheet.pieces[a], sheet.pieces[b]) = (sheet.pieces[b], sheet.pieces[a])
    for edit step in sheet.steps {
      if step.first == a { step.first = b } else if step.first == b { step.first = a }
      if step.second == a { step.second = b } else if step.second == b { step.second = a }
    }
  }

  sheet
}

test "swaps give the layout that's found without them, corrected by hand" (seed: u32) {
  var rng = random.new(seed)
  wanted = like_patches(edit rng)
  (swaps, goal) = (random_swaps(edit rng, wanted.patches), random_goal(edit rng))
  unswapped = packer.pack(wanted, goal)
  swapped = packer.pack(Basket { ..wanted, swaps }, goal)
  expect swapped.pattern == corrected(unswapped.pattern, swaps)
    and swapped.is_best == unswapped.is_best
}

// Says whether a step from a square of one lands on a square of the other.
fn are_neighbors(a: Rect, b: Rect) -> Bool {
  for x in a.left..a.right {
    for y in a.top..a.bottom {
      for (column, row) in [(x - 1, y), (x + 1, y), (x, y - 1), (x, y + 1)] {
        if b.left <= column < b.right and b.top <= row < b.bottom { return true }
      }
    }
  }

  false
}

// Returns each rule that the pattern breaks, with the last line to name one of its patches.
fn faults(wanted: Basket, pattern: Pattern) -> List<BadSwap> {
  var found = List<BadSwap>()
  for a, patch in wanted.patches {
    if patch.is_upright and pattern.pieces[a].height() != patch.height {
      found.push(BadSwap { line: last_line_with(wanted.swaps, [a]), harm: :turned(patch.name) })
    }

    for b, other in wanted.patches {
      is_kept_apart = a != b and wanted.apart.any(rule => rule.these.has(a) and rule.those.has(b))
      if is_kept_apart and are_neighbors(pattern.pieces[a], pattern.pieces[b]) {
        line = last_line_with(wanted.swaps, [a, b])
        found.push(BadSwap { line, harm: :together(patch.name, other.name) })
      }
    }
  }

  found
}

fn last_line_with(swaps: [Swap], patches: [Int]) -> Int {
  last = swaps.last_where(swap => patches.has(swap.first) or patches.has(swap.second))
  last?.line else panic("only a swap breaks a rule")
}

test "swaps are refused just when they leave a rule broken, at the first line that does" (
  seed: u32,
) {
  var rng = random.new(seed), wanted = like_patches(edit rng)
  for edit patch in wanted.patches { patch.is_upright = rng.below(3) == 0 }
  samples.add_random_rules(edit rng, edit wanted)
  goal = random_goal(edit rng)
  unswapped = packer.pack(wanted, goal)

  wanted.swaps = random_swaps(edit rng, wanted.patches)
  expected = corrected(unswapped.pattern, wanted.swaps)
  broken = faults(wanted, expected)
  swapped = packer.pack(wanted, goal) catch BadSwap(blamed) {
    expect broken.has(blamed) and broken.all(fault => blamed.line <= fault.line)
    return
  }

  expect broken.is_empty() and swapped.pattern == expected
}

test "no swap is blamed for a rule that was broken without it" {
  patches = List.filled_by(4, n => Patch { name: "p{n}", width: 1, height: 1, color: "red" })
  row = sewing.plan(Rect.at(0, 0, 4, 1), List.filled_by(4, n => Rect.at(n, 0, 1, 1)))
  apart = Apart { these: [0, 2], those: [1] }
  swap = Swap { first: 2, second: 3, line: 6 }
  expect find_fault(Basket { patches, apart: [apart], swaps: [swap] }, row) is none
}
