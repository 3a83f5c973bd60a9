import random
import ./bounds { Bounds, exactly }
import ./goal { size_of }
import ./grid { max_side }
import ./packer { pack }
import ./parser
import ./samples

test "with patches to keep apart, no sashing is never worse than sashing of 1" (seed: u32) {
  var rng = random.new(seed)
  side = [3, 15, 60, 60][rng.below(4)]
  wanted = samples.like_colors_apart(edit rng, 24, side)
  var sashed = Goal { effort: 0, framing: Framing { sashing: 1, border: rng.below(3) } }
  if rng.below(2) == 0 { sashed.width = samples.random_bounds(edit rng, side) }
  if rng.below(2) == 0 { sashed.height = samples.random_bounds(edit rng, side) }

  // The bounds often leave just enough room for the sashed quilt.
  roomy = size_of(pack(wanted, sashed) catch _ { return })
  if rng.below(3) == 0 { sashed.width = exactly(roomy.0) }
  if rng.below(3) == 0 { sashed.height = exactly(roomy.1) }

  (width, height) = size_of(pack(wanted, sashed) catch _ { return })
  goal = Goal { ..sashed, framing: Framing { ..sashed.framing, sashing: 0 } }
  expect pack(wanted, goal).pattern.quilt.area()
    <= max(width - 2, goal.width.low) * max(height - 2, goal.height.low)
}

test "a sashed layout is called the best only in the smallest size that's allowed" {
  lines = List.filled_by(24, i => "patch p{i} {20 + i * 7 % 31}x{20 + i * 11 % 37} red\n")
  wanted = parser.parse(lines.join("") + "apart red red")
  (width, height) = size_of(pack(wanted, Goal { effort: 0, framing: Framing { sashing: 1 } }))
  loose = pack(wanted, Goal { effort: 0 })
  expect size_of(loose) == (width - 2, height - 2) and not loose.is_best

  spots = loose.pattern.pieces[..24]
  expect adopt(spots, Goal { effort: 0, width: exactly(width), height: exactly(height) }).is_best
}

// The bounds have up to a coarse square to spare, which is rounded off.
fn on_finer_grid(edit rng: random.Rng, bounds: Bounds, scale: Int) -> Bounds {
  spare = rng.below(2) * rng.below(scale)
  Bounds { low: bounds.low * scale + spare, high: bounds.high * scale + spare }
}

test "a list that gets a layout on its coarsest grid gets one on any finer grid" (seed: u32) {
  var rng = random.new(seed)
  (count, side) = [(6, 1), (6, 2), (8, 4), (20, 30)][rng.below(4)]
  var wanted = samples.like_colors_apart(edit rng, count, side)
  if rng.below(4) == 0 { wanted.apart = [] }
  wanted.patches[0].width = 1  // So there's no coarser grid.

  // The bounds are about as tight as the coarse grid allows.
  near = Bounds { low: 1 + rng.below(wanted.area().isqrt() + 2) }
  (width, height) = size_of(pack(wanted, Goal { effort: 0, width: near, height: near }))
  var goal = Goal { effort: 0, width: exactly(width), height: exactly(height) }
  if rng.below(3) == 0 { goal.width.low = 1 + rng.below(width) }
  if rng.below(3) == 0 { goal.height.low = 1 + rng.below(height) }
  _ = pack(wanted, goal) catch _ { return }

  scale = 1 + rng.below(min(48, max_side / (max(width, height) + 1)))
  for edit patch in wanted.patches {
    (patch.width, patch.height) = (patch.width * scale, patch.height * scale)
  }

  goal.width = on_finer_grid(edit rng, goal.width, scale)
  goal.height = on_finer_grid(edit rng, goal.height, scale)
  expect pack(wanted, goal) succeeds
}

// Five fit corner to corner, and two more fit under a strip that no coarser grid has room for.
test "a stricter request that has no layout doesn't rule one out" {
  wanted = parser.parse(List.filled_by(7, i => "patch p{i} 12x12 red\n").join("") + "apart red red")
  goal = Goal { effort: 0, width: exactly(36), height: exactly(49) }
  coarse = Goal { effort: 0, width: exactly(3), height: exactly(4) }
  expect pack(wanted.coarser(12), coarse) fails :impossible
  expect pack(wanted, Goal { ..goal, framing: Framing { sashing: 1 } }) fails :impossible
  expect pack(wanted, goal) fails :gave_up
}
