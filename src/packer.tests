import random
import ./bounds { Bounds, exactly }
import ./by_hand
import ./goal { size_of, thorough }
import ./grid { max_side }
import ./model
import ./parser
import ./samples
import ./sliding

fn squares(count: Int, side: Int) -> Basket {
  parser.parse(List.filled_by(count, i => "patch p{i} {side}x{side} red\n").join(""))
}

test "the least filler wins, and then the squarest quilt" {
  expect size_of(pack(squares(36, 2), thorough)) == (12, 12)
  expect size_of(pack(squares(7, 2), thorough)) is (2, 14) | (14, 2)
}

test "the quilt stays within its bounds, and is padded to reach them" {
  three_wide = Goal { ..thorough, width: exactly(6) }
  expect size_of(pack(squares(7, 2), three_wide)) == (6, 6)
  expect size_of(pack(squares(1, 2), Goal { ..three_wide, height: Bounds { low: 9 } })) == (6, 9)
}

test "patches that can't fit are told from those that it gave up on" {
  tight = Goal { effort: 0, width: Bounds { high: 5 }, height: Bounds { high: 5 } }
  expect pack(squares(5, 2), tight) fails :impossible
  expect pack(squares(2, max_side), thorough) fails :impossible

  many = parser.parse(List.filled_by(21, i => "patch p{i} {i + 60}x{i + 60} red\n").join(""))
  expect pack(many, Goal {
    effort: 0,
    width: Bounds { high: 324 },
    height: Bounds { high: 324 },
  }) fails :gave_up
}

test "a layout that's called the best is as small as any that joining sets finds" (seed: u32) {
  var rng = random.new(seed)
  wanted = samples.random_basket(edit rng, 6, 8)
  least = Bounds { low: 1 + rng.below(3) * rng.below(8) }
  expected = model.smallest_quilts(wanted.patches)
    .map(((width, height)) => (max(width, least.low), height))
    .map(((width, height)) => (width * height, (width - height).abs()))
    .min()

  packing = pack(wanted, Goal { ..thorough, width: least })
  (width, height) = size_of(packing)
  expect packing.is_best and (width * height, (width - height).abs()) == expected
}

test "under a low height, the best layout is the one that joining sets finds" (seed: u32) {
  var rng = random.new(seed)
  wanted = samples.random_basket(edit rng, 6, 8)
  tallest = 4 + rng.below(8)
  limit = Bounds { low: 1 + rng.below(tallest), high: tallest }
  least = model.smallest_quilts(wanted.patches)
    .filter(((_, height)) => height <= tallest)
    .map(((width, height)) => width * max(height, limit.low))
    .min()

  goal = Goal { ..thorough, height: limit }
  if least is some(area) {
    packing = pack(wanted, goal)
    expect packing.is_best and packing.pattern.quilt.area() == area
  } else {
    expect pack(wanted, goal) fails :impossible
  }
}

test "with patches to keep apart, trying every square finds no smaller quilt" (seed: u32) {
  var rng = random.new(seed)
  var wanted = samples.random_basket(edit rng, 4, 3)
  samples.add_random_rules(edit rng, edit wanted)
  var areas = List<Int>()
  for width in 1..=5 {
    for height in 1..=5 {
      if model.fits_somehow(wanted, width, height) { areas.push(width * height) }
    }
  }

  goal = Goal { ..thorough, width: Bounds { high: 5 }, height: Bounds { high: 5 } }
  if areas.min() is some(least) {
    packing = pack(wanted, goal)
    expect packing.is_best and packing.pattern.quilt.area() == least
  } else {
    expect pack(wanted, goal) fails :impossible
  }
}

// Returns the area of the best quilt that sliding finds, and how far from square it is.
fn best_by_sliding(wanted: Basket) -> (Int, Int) {
  sliding.smallest_quilts(wanted)
      .map(((width, height)) => (width * height, (width - height).abs()))
      .min()
    else panic("a few patches always fit")
}

// Only a list that needs little filler can be searched to the end.
test "with long sides to keep apart, the best layout is the one that sliding finds" (seed: u32) {
  var rng = random.new(seed), wanted = samples.random_long_basket(edit rng)
  while wanted.patches.size < 3 or best_by_sliding(wanted).0 > wanted.area() + 12 {
    wanted = samples.random_long_basket(edit rng)
  }

  packing = pack(wanted, thorough)
  (width, height) = size_of(packing)
  expect packing.is_best and (width * height, (width - height).abs()) == best_by_sliding(wanted)
}

test "with no effort to spare, it still finds a layout when one side is fixed" {
  list = List.filled_by(40, i => "patch p{i} {20 + i * 7 % 31}x{20 + i * 11 % 37} red\n").join("")
  fixed = exactly(100)
  goal = each(Goal { effort: 0, width: fixed }, Goal { effort: 0, height: fixed })
  wanted = parser.parse(list)
  expect pack(wanted, goal).pattern.quilt.area() < wanted.area() * 5 / 4
}

test "a unit of effort finds a layout for a few patches that were measured on a fine grid" {
  lines = List.filled_by(16, i => "patch p{i} {100 + i * 37 % 150}x{100 + i * 53 % 170} red\n")
  side = exactly(795)
  expect pack(parser.parse(lines.join("")), Goal { effort: 1, width: side, height: side }) succeeds
}

test "a layout that needs filler in an unlikely place is still found" {
  wanted = parser.parse("patch a 2x2 red\npatch b 2x2 red\napart a b")
  goal = Goal { effort: 1, width: Bounds { high: 4 }, height: Bounds { high: 4 } }
  expect size_of(pack(wanted, goal)) == (4, 4)  // They meet only at a corner.
}

test "three patches that simply stack get a layout" {
  wanted = parser.parse(
    "patch bib 60x55 red upright\npatch denim 68x55 blue\npatch jersey 58x67 red upright\n"
      + "apart red red"
  )

  goal = Goal { effort: 0, width: Bounds { high: 68 }, height: Bounds { high: 177 } }
  packing = pack(wanted, goal)
  expect size_of(packing) == (68, 177) and not packing.is_best

  (width, height) = (exactly(68), exactly(177))
  expect pack(wanted, Goal { effort: 0, width, height }).is_best  // No other size is allowed.
}

test "it never does worse than plain rows or columns of an allowed size" (seed: u32) {
  (wanted, goal) = samples.random_request(seed, is_framed: false)
  least = by_hand.quilts(wanted, goal.width, goal.height).map(size => size.0 * size.1).min()
  if least is some(area) { expect pack(wanted, goal).pattern.quilt.area() <= area }
}
