import random
import ./bounds { exactly }
import ./by_hand
import ./framing { Framing }
import ./goal { Goal, Packing, thorough }
import ./model
import ./packer { pack }
import ./samples

fn narrowest_margin(packing: Packing, wanted: Basket) -> Int {
  quilt = packing.pattern.quilt
  packing.pattern.pieces[..wanted.patches.size]
      .flat_map(patch => [
        patch.left,
        patch.top,
        quilt.right - patch.right,
        quilt.bottom - patch.bottom,
      ])
      .min()
    else panic("there's a patch")
}

// Returns the widest narrowest margin that a layout of one of these sizes leaves in the quilt.
fn widest_margin(sizes: [(Int, Int)], quilt: Rect) -> Int? {
  sizes
    .map(((width, height)) => min(quilt.width() - width, quilt.height() - height).floor_div(2))
    .max()
}

test "the narrowest margin is as wide as any that joining sets finds" (seed: u32) {
  var rng = random.new(seed)
  (wanted, framing) = (samples.random_basket(edit rng, 6, 12), samples.random_framing(edit rng))
  sizes = model.smallest_quilts(wanted.patches, framing.sashing)
  size = rng.choice(sizes) else panic("a few patches always fit")
  margins = 2 * (framing.sashing + framing.border)
  width = exactly(size.0 + margins + rng.below(30))
  height = Bounds { low: size.1 + margins + rng.below(30) }

  packing = pack(wanted, Goal { ..thorough, width, height, framing })
  expect narrowest_margin(packing, wanted) == widest_margin(sizes, packing.pattern.quilt)
}

test "with patches to keep apart, trying every square finds no wider margin" (seed: u32) {
  var rng = random.new(seed), wanted = samples.random_basket(edit rng, 4, 3)
  samples.add_random_rules(edit rng, edit wanted)
  (width, height) = (8 + rng.below(2), 8 + rng.below(2))
  margin = [4, 3, 2].first_where(
    each => model.fits_somehow(wanted, width - 2 * each, height - 2 * each)
  ) else return

  goal = Goal {
    ..thorough,
    width: exactly(width),
    height: exactly(height),
    framing: Framing { border: 1 },
  }

  expect narrowest_margin(pack(wanted, goal), wanted) == margin
}

test "the narrowest margin is never less than plain rows or columns would leave" (seed: u32) {
  (wanted, goal) = samples.random_request(seed, is_framed: true)
  packing = pack(wanted, goal) catch _ { return }
  quilt = packing.pattern.quilt
  sizes = by_hand.quilts(
    wanted,
    Bounds { high: quilt.width() },
    Bounds { high: quilt.height() },
    goal.framing.sashing,
  )
  if widest_margin(sizes, quilt) is some(margin) {
    expect narrowest_margin(packing, wanted) >= margin
  }
}
