// Slow, plain answers to "can these patches be sewn into a quilt of this size?". They're written
// from SPEC.md, and share no code with the search.
import random
import ./basket { Apart, Basket, Patch }
import ./bounds { Bounds }

type Spot { x: Int, y: Int, width: Int, height: Int }

fn sizes(patch: Patch) -> List<(Int, Int)> {
  if patch.is_upright or patch.width == patch.height { return [(patch.width, patch.height)] }
  [(patch.width, patch.height), (patch.height, patch.width)]
}

// Tries every patch on every square.
pub fn fits_somehow(basket: Basket, width: Int, height: Int) -> Bool {
  var spots = List<Spot>()
  basket.area() <= width * height and place_rest(basket, width, height, edit spots)
}

fn place_rest(basket: Basket, width: Int, height: Int, edit spots: List<Spot>) -> Bool {
  patch = basket.patches.get(spots.size) else return can_be_divided(spots)
  for (w, h) in sizes(patch) {
    for x in 0..=width - w {
      for y in 0..=height - h {
        spot = Spot { x, y, width: w, height: h }
        if spots.any(other => overlap(spot, other)) { continue }
        if has_bad_neighbor(basket, spot, spots) { continue }
        spots.push(spot)
        if place_rest(basket, width, height, edit spots) { return true }
        _ = spots.pop()
      }
    }
  }

  false
}

fn overlap(a: Spot, b: Spot) -> Bool {
  a.x < b.x + b.width and b.x < a.x + a.width and a.y < b.y + b.height and b.y < a.y + a.height
}

// `spot` is for the patch that comes after those in `spots`.
fn has_bad_neighbor(basket: Basket, spot: Spot, spots: [Spot]) -> Bool {
  for i, other in spots {
    is_kept_apart = basket.apart.any(rule => {
      (rule.these.has(i) and rule.those.has(spots.size))
        or (rule.those.has(i) and rule.these.has(spots.size))
    })

    if is_kept_apart and are_neighbors(spot, other) { return true }
  }

  false
}

fn are_neighbors(a: Spot, b: Spot) -> Bool {
  [(1, 0), (-1, 0), (0, 1), (0, -1)].any(
    ((dx, dy)) => overlap(Spot { ..a, x: a.x + dx, y: a.y + dy }, b)
  )
}

fn can_be_divided(spots: [Spot]) -> Bool {
  spots.size <= 1 or spots.any(seam => {
    divides(spots, spot => spot.x + spot.width <= seam.x, spot => spot.x >= seam.x)
      or divides(spots, spot => spot.y + spot.height <= seam.y, spot => spot.y >= seam.y)
  })
}

fn divides(spots: [Spot], is_before: fn(Spot) -> Bool, is_after: fn(Spot) -> Bool) -> Bool {
  spots.any(is_before)
    and spots.all(spot => is_before(spot) or is_after(spot))
    and can_be_divided(spots.filter(is_before))
    and can_be_divided(spots.filter(is_after))
}

// Returns the smallest rectangles that hold all of the patches, by joining every two sets of them
// in both directions. It manages more patches than `fits_somehow`, but keeps none apart. Each
// seam has a band of `sashing` squares.
pub fn smallest_quilts(patches: [Patch], sashing: Int = 0) -> List<(Int, Int)> {
  var by_set = List.filled(1 << patches.size, List<(Int, Int)>())
  for set in 1..by_set.size {
    var found = if set.is_power_of_two() { sizes(patches[set.trailing_zeros()]) } else { [] }
    for half in 1..=set / 2 {
      if half & set != half { continue }
      for (w1, h1) in by_set[half] {
        for (w2, h2) in by_set[set - half] {
          found.extend([(w1 + sashing + w2, max(h1, h2)), (max(w1, w2), h1 + sashing + h2)])
        }
      }
    }

    for size in found.sorted() {
      if by_set[set].all(kept => size.1 < kept.1) { by_set[set].push(size) }
    }
  }

  by_set[by_set.size - 1]
}

pub fn random_basket(edit rng: random.Rng, max_count: Int, max_side: Int) -> Basket {
  var patches = List<Patch>()
  for number in 0..=max(rng.below(max_count), rng.below(max_count)) {
    patches.push(Patch {
      name: "p{number}",
      width: 1 + rng.below(max_side),
      height: 1 + rng.below(max_side),
      color: "red",
      is_upright: rng.below(3) == 0,
    })
  }

  Basket { patches }
}

pub fn add_random_rules(edit rng: random.Rng, edit basket: Basket) {
  everyone = List.filled_by(basket.patches.size, i => Size(i))
  for _ in 0..rng.below(4) {
    these = rng.sample(everyone, 1 + rng.below(everyone.size))
    those = rng.sample(everyone, 1 + rng.below(everyone.size))
    basket.apart.push(Apart { these, those })
  }
}

// Returns bounds that suit patches with sides of up to `side`.
pub fn random_bounds(edit rng: random.Rng, side: Int) -> Bounds {
  low = 1 + rng.below(2) * rng.below(3 * side)
  Bounds { low, high: low + rng.below(8 * side) }
}

// The masks change their ways past these lengths: one run of a board and then two, the longest gap
// that has a bit, and the longest side that's ranked in a byte.
const awkward_lengths = [57, 114, 63, 191]

// Returns up to four patches with rules, most of which have a side of about an awkward length.
pub fn random_long_basket(edit rng: random.Rng) -> Basket {
  var basket = random_basket(edit rng, 4, 3)
  stretch = awkward_lengths[rng.below(4)] - 1
  for edit patch in basket.patches {
    if rng.below(4) > 0 { patch.width += stretch }
    if rng.below(4) == 0 { patch.height += stretch }
    if rng.below(2) == 0 { (patch.width, patch.height) = (patch.height, patch.width) }
  }

  while basket.apart.is_empty() { add_random_rules(edit rng, edit basket) }
  basket
}

// Returns a basket, and a width and a height that it's sure to fit. It cuts up a quilt of that
// size, trims a few squares of filler off the thin pieces, and keeps apart patches that don't
// touch.
pub fn planted_basket(edit rng: random.Rng, max_count: Int) -> (Basket, Int, Int) {
  (width, height) = (random_length(edit rng, 400), random_length(edit rng, 400))
  var spots: List<Spot> = [Spot { x: 0, y: 0, width, height }]
  for _ in 1..max_count {
    spot = spots.swap_remove(rng.below(spots.size))
    spots.extend(cut_in_two(edit rng, spot))
  }

  var filler = 0
  for edit spot in spots {
    is_at_start = rng.below(2) == 0
    if spot.width > 1 and filler + spot.height <= 6 {
      (spot.x, spot.width) = (spot.x + Int(is_at_start), spot.width - 1)
      filler += spot.height
    } else if spot.height > 1 and filler + spot.width <= 6 {
      (spot.y, spot.height) = (spot.y + Int(is_at_start), spot.height - 1)
      filler += spot.width
    }
  }

  var basket = Basket { patches: [] }
  for number, spot in spots {
    is_upright = rng.below(3) == 0
    (w, h) = if is_upright or rng.below(2) == 0 {
      (spot.width, spot.height)
    } else {
      (spot.height, spot.width)
    }

    basket.patches.push(Patch { name: "p{number}", width: w, height: h, color: "red", is_upright })
  }

  everyone = List.filled_by(spots.size, i => Size(i))
  for _ in 0..1 + rng.below(2 * spots.size) {
    these = rng.sample(everyone, 1 + rng.below(min(spots.size, 2)))
    those = everyone.filter(b => these.all(a => a == b or not are_neighbors(spots[a], spots[b])))
    if not those.is_empty() { basket.apart.push(Apart { these, those }) }
  }

  (basket, width, height)
}

// Returns one from 1 to `most`, which is often very short or about an awkward length.
fn random_length(edit rng: random.Rng, most: Int) -> Int {
  length = match rng.below(4) {
    0 => 1 + rng.below(4)
    1 => 1 + rng.below(most)
    else => awkward_lengths[rng.below(4)] - 1 + rng.below(4)
  }

  if length <= most { length } else { 1 + rng.below(most) }
}

fn cut_in_two(edit rng: random.Rng, spot: Spot) -> List<Spot> {
  if spot.width > 1 and (spot.height == 1 or rng.below(2) == 0) {
    width = random_length(edit rng, spot.width - 1)
    [Spot { ..spot, width }, Spot { ..spot, x: spot.x + width, width: spot.width - width }]
  } else if spot.height > 1 {
    height = random_length(edit rng, spot.height - 1)
    [Spot { ..spot, height }, Spot { ..spot, y: spot.y + height, height: spot.height - height }]
  } else {
    [spot]
  }
}
