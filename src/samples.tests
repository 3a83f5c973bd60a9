// Random lists and requests for the tests.
import random
import ./basket { Apart, Basket, Patch }
import ./bounds { Bounds, exactly }
import ./by_hand
import ./framing { Framing }
import ./goal { Goal }
import ./model { Spot, are_neighbors }

pub fn random_basket(edit rng: random.Rng, max_count: Int, max_side: Int) -> Basket {
  var patches = List<Patch>()
  for number in 0..=max(rng.below(max_count), rng.below(max_count)) {
    patches.push(Patch {
      name: "p{number}",
      width: 1 + rng.below(max_side),
      height: 1 + rng.below(max_side),
      color: "red",
      is_upright: rng.below(3) == 0,
    })
  }

  Basket { patches }
}

pub fn add_random_rules(edit rng: random.Rng, edit basket: Basket) {
  everyone = List.filled_by(basket.patches.size, i => Size(i))
  for _ in 0..rng.below(4) {
    these = rng.sample(everyone, 1 + rng.below(everyone.size))
    those = rng.sample(everyone, 1 + rng.below(everyone.size))
    basket.apart.push(Apart { these, those })
  }
}

// Returns bounds that suit patches with sides of up to `side`.
pub fn random_bounds(edit rng: random.Rng, side: Int) -> Bounds {
  low = 1 + rng.below(2) * rng.below(3 * side)
  Bounds { low, high: low + rng.below(8 * side) }
}

// The masks change their ways past these lengths: one run of a board and then two, the longest gap
// that has a bit, and the longest side that's ranked in a byte.
const awkward_lengths = [57, 114, 63, 191]

// Returns up to four patches with rules, most of which have a side of about an awkward length.
pub fn random_long_basket(edit rng: random.Rng) -> Basket {
  var basket = random_basket(edit rng, 4, 3)
  stretch = awkward_lengths[rng.below(4)] - 1
  for edit patch in basket.patches {
    if rng.below(4) > 0 { patch.width += stretch }
    if rng.below(4) == 0 { patch.height += stretch }
    if rng.below(2) == 0 { (patch.width, patch.height) = (patch.height, patch.width) }
  }

  while basket.apart.is_empty() { add_random_rules(edit rng, edit basket) }
  basket
}

// Returns a basket, and a width and a height that it's sure to fit. It cuts up a quilt of that
// size, trims a few squares of filler off the thin pieces, and keeps apart patches that don't
// touch.
pub fn planted_basket(edit rng: random.Rng, max_count: Int) -> (Basket, Int, Int) {
  (width, height) = (random_length(edit rng, 400), random_length(edit rng, 400))
  var spots: List<Spot> = [Spot { x: 0, y: 0, width, height }]
  for _ in 1..max_count {
    spot = spots.swap_remove(rng.below(spots.size))
    spots.extend(cut_in_two(edit rng, spot))
  }

  var filler = 0
  for edit spot in spots {
    is_at_start = rng.below(2) == 0
    if spot.width > 1 and filler + spot.height <= 6 {
      (spot.x, spot.width) = (spot.x + Int(is_at_start), spot.width - 1)
      filler += spot.height
    } else if spot.height > 1 and filler + spot.width <= 6 {
      (spot.y, spot.height) = (spot.y + Int(is_at_start), spot.height - 1)
      filler += spot.width
    }
  }

  var basket = Basket { patches: [] }
  for number, spot in spots {
    is_upright = rng.below(3) == 0
    (w, h) = if is_upright or rng.below(2) == 0 {
      (spot.width, spot.height)
    } else {
      (spot.height, spot.width)
    }

    basket.patches.push(Patch { name: "p{number}", width: w, height: h, color: "red", is_upright })
  }

  everyone = List.filled_by(spots.size, i => Size(i))
  for _ in 0..1 + rng.below(2 * spots.size) {
    these = rng.sample(everyone, 1 + rng.below(min(spots.size, 2)))
    those = everyone.filter(b => these.all(a => a == b or not are_neighbors(spots[a], spots[b])))
    if not those.is_empty() { basket.apart.push(Apart { these, those }) }
  }

  (basket, width, height)
}

// Returns one from 1 to `most`, which is often very short or about an awkward length.
fn random_length(edit rng: random.Rng, most: Int) -> Int {
  length = match rng.below(4) {
    0 => 1 + rng.below(4)
    1 => 1 + rng.below(most)
    else => awkward_lengths[rng.below(4)] - 1 + rng.below(4)
  }

  if length <= most { length } else { 1 + rng.below(most) }
}

fn cut_in_two(edit rng: random.Rng, spot: Spot) -> List<Spot> {
  if spot.width > 1 and (spot.height == 1 or rng.below(2) == 0) {
    width = random_length(edit rng, spot.width - 1)
    [Spot { ..spot, width }, Spot { ..spot, x: spot.x + width, width: spot.width - width }]
  } else if spot.height > 1 {
    height = random_length(edit rng, spot.height - 1)
    [Spot { ..spot, height }, Spot { ..spot, y: spot.y + height, height: spot.height - height }]
  } else {
    [spot]
  }
}

// The shirts come in up to three colors, and like colors are kept apart.
pub fn like_colors_apart(edit rng: random.Rng, max_count: Int, side: Int) -> Basket {
  var wanted = random_basket(edit rng, max_count, side)
  (everyone, colors) = (List.filled_by(wanted.patches.size, i => Size(i)), 1 + rng.below(3))
  for color in 0..colors {
    alike = everyone.filter(i => i % colors == color)
    wanted.apart.push(Apart { these: alike, those: alike })
  }

  wanted
}

pub fn random_framing(edit rng: random.Rng) -> Framing {
  sashing = [0, 1, 3, 70][rng.below(4)]
  Framing { sashing, border: rng.below(4) + Int(sashing == 0) }
}

// The bounds often leave just enough room for plain rows or columns. With a frame, they're often a
// bed's size instead, which has room to spare for the margins.
pub fn random_request(seed: u32, is_framed: Bool) -> (Basket, Goal) {
  var rng = random.new(seed)
  side = [3, 9, 60][rng.below(3)]
  framing = if is_framed { random_framing(edit rng) } else { Framing {} }
  var wanted = random_basket(edit rng, [4, 30][rng.below(2)], side)
  add_random_rules(edit rng, edit wanted)
  var width = random_bounds(edit rng, side + framing.sashing)
  var height = random_bounds(edit rng, side + framing.sashing)
  if rng.below(3) > 0
      and rng.choice(by_hand.whole_quilts(wanted, width, height, framing)) is some(size) {
    (width, height) = (Bounds { ..width, high: size.0 }, Bounds { ..height, high: size.1 })
    if is_framed and rng.below(2) == 0 { width = exactly(size.0 + rng.below(2 * side)) }
    if is_framed and rng.below(2) == 0 { height = exactly(size.1 + rng.below(2 * side)) }
  }

  (wanted, Goal { effort: 0, width, height, framing })
}
