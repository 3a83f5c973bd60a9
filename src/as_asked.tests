import random
import ./by_hand
import ./goal { size_of, thorough }
import ./model
import ./packer { pack }
import ./samples

test "a framed quilt that's called the best is as small as any that joining sets finds" (
  seed: u32,
) {
  var rng = random.new(seed), wanted = samples.random_basket(edit rng, 6, 8)
  framing = samples.random_framing(edit rng)
  (side, margin) = (8 + framing.sashing, framing.sashing + framing.border)
  (across, down) = (samples.random_bounds(edit rng, side), samples.random_bounds(edit rng, side))
  if framing.sashing > 0 { samples.add_random_rules(edit rng, edit wanted) }
  expected = model.smallest_quilts(wanted.patches, framing.sashing)
    .map(
      ((width, height)) => (max(width + 2 * margin, across.low), max(height + 2 * margin, down.low))
    )
    .filter(((width, height)) => width <= across.high and height <= down.high)
    .map(((width, height)) => (width * height, (width - height).abs()))
    .min()

  goal = Goal { ..thorough, width: across, height: down, framing }
  if expected is none {
    expect pack(wanted, goal) fails :impossible
  } else {
    packing = pack(wanted, goal)
    (width, height) = size_of(packing)
    expect packing.is_best and (width * height, (width - height).abs()) == expected
  }
}

test "a framed quilt never does worse than plain rows or columns inside its margins" (seed: u32) {
  (wanted, goal) = samples.random_request(seed, is_framed: true)
  quilts = by_hand.whole_quilts(wanted, goal.width, goal.height, goal.framing)
  if quilts.map(size => size.0 * size.1).min() is some(area) {
    expect pack(wanted, goal).pattern.quilt.area() <= area
  }
}
