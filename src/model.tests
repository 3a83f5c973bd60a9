// Slow, plain answers to "can these patches be sewn into a quilt of this size?". They're written
// from SPEC.md, and share no code with the search.
import ./basket { Basket, Patch }

pub data Spot { x: Int, y: Int, width: Int, height: Int }

fn sizes(patch: Patch) -> List<(Int, Int)> {
  if patch.is_upright or patch.width == patch.height { return [(patch.width, patch.height)] }
  [(patch.width, patch.height), (patch.height, patch.width)]
}

// Tries every patch on every square.
pub fn fits_somehow(basket: Basket, width: Int, height: Int) -> Bool {
  var spots = List<Spot>()
  basket.area() <= width * height and place_rest(basket, width, height, edit spots)
}

fn place_rest(basket: Basket, width: Int, height: Int, edit spots: List<Spot>) -> Bool {
  patch = basket.patches.get(spots.size) else return can_be_divided(spots)
  for (w, h) in sizes(patch) {
    for x in 0..=width - w {
      for y in 0..=height - h {
        spot = Spot { x, y, width: w, height: h }
        if spots.any(other => overlap(spot, other)) { continue }
        if has_bad_neighbor(basket, spot, spots) { continue }
        spots.push(spot)
        if place_rest(basket, width, height, edit spots) { return true }
        _ = spots.pop()
      }
    }
  }

  false
}

fn overlap(a: Spot, b: Spot) -> Bool {
  a.x < b.x + b.width and b.x < a.x + a.width and a.y < b.y + b.height and b.y < a.y + a.height
}

// `spot` is for the patch that comes after those in `spots`.
fn has_bad_neighbor(basket: Basket, spot: Spot, spots: [Spot]) -> Bool {
  for i, other in spots {
    is_kept_apart = basket.apart.any(rule => {
      (rule.these.has(i) and rule.those.has(spots.size))
        or (rule.those.has(i) and rule.these.has(spots.size))
    })

    if is_kept_apart and are_neighbors(spot, other) { return true }
  }

  false
}

pub fn are_neighbors(a: Spot, b: Spot) -> Bool {
  [(1, 0), (-1, 0), (0, 1), (0, -1)].any(
    ((dx, dy)) => overlap(Spot { ..a, x: a.x + dx, y: a.y + dy }, b)
  )
}

fn can_be_divided(spots: [Spot]) -> Bool {
  spots.size <= 1 or spots.any(seam => {
    divides(spots, spot => spot.x + spot.width <= seam.x, spot => spot.x >= seam.x)
      or divides(spots, spot => spot.y + spot.height <= seam.y, spot => spot.y >= seam.y)
  })
}

fn divides(spots: [Spot], is_before: fn(Spot) -> Bool, is_after: fn(Spot) -> Bool) -> Bool {
  spots.any(is_before)
    and spots.all(spot => is_before(spot) or is_after(spot))
    and can_be_divided(spots.filter(is_before))
    and can_be_divided(spots.filter(is_after))
}

// Returns the smallest rectangles that hold all of the patches, by joining every two sets of them
// in both directions. It manages more patches than `fits_somehow`, but keeps none apart. Each
// seam has a band of `sashing` squares.
pub fn smallest_quilts(patches: [Patch], sashing: Int = 0) -> List<(Int, Int)> {
  var by_set = List.filled(1 << patches.size, List<(Int, Int)>())
  for set in 1..by_set.size {
    var found = if set.is_power_of_two() { sizes(patches[set.trailing_zeros()]) } else { [] }
    for half in 1..=set / 2 {
      if half & set != half { continue }
      for (w1, h1) in by_set[half] {
        for (w2, h2) in by_set[set - half] {
          found.extend([(w1 + sashing + w2, max(h1, h2)), (max(w1, w2), h1 + sashing + h2)])
        }
      }
    }

    for size in found.sorted() {
      if by_set[set].all(kept => size.1 < kept.1) { by_set[set].push(size) }
    }
  }

  by_set[by_set.size - 1]
}
