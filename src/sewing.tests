import random
import ./basket { Basket, Patch }

test "one patch that fills the quilt needs no sewing" {
  quilt = Rect.at(0, 0, 3, 2)
  expect plan(quilt, [quilt]) == Pattern { quilt, pieces: [quilt], steps: [] }
}

test "rows are sewn first, and then joined" {
  spots = [Rect.at(0, 0, 1, 1), Rect.at(1, 0, 1, 1), Rect.at(0, 1, 1, 1), Rect.at(1, 1, 1, 1)]
  steps = plan(Rect.at(0, 0, 2, 2), spots).steps
  expect steps.map(step => (step.first, step.second, step.direction))
    == [(0, 1, :beside), (2, 3, :beside), (4, 5, :below)]
}

test "a margin is one piece of filler" {
  spots = [Rect.at(0, 0, 2, 1), Rect.at(0, 1, 2, 1)]
  expect plan(Rect.at(0, 0, 3, 2), spots).pieces[2..] == [Rect.at(2, 0, 1, 2)]
}

test "a pinwheel can't be sewn" {
  spots = [Rect.at(0, 0, 2, 1), Rect.at(2, 0, 1, 2), Rect.at(1, 2, 2, 1), Rect.at(0, 1, 1, 2)]
  expect plan(Rect.at(0, 0, 3, 3), spots) fails NoSeam {}
}

// Cuts a region up at random, and keeps most of the pieces.
fn scatter(region: Rect, edit rng: random.Rng, edit spots: List<Rect>) {
  if region.area() == 1 or rng.below(region.area()) < 2 {
    if rng.below(4) > 0 { spots.push(region) }
  } else if rng.below(region.width() + region.height() - 2) < region.width() - 1 {
    x = region.left + 1 + rng.below(region.width() - 1)
    scatter(Rect { ..region, right: x }, edit rng, edit spots)
    scatter(Rect { ..region, left: x }, edit rng, edit spots)
  } else {
    y = region.top + 1 + rng.below(region.height() - 1)
    scatter(Rect { ..region, bottom: y }, edit rng, edit spots)
    scatter(Rect { ..region, top: y }, edit rng, edit spots)
  }
}

test "whatever straight cuts made can be sewn back together" (seed: u32) {
  var rng = random.new(seed), spots = List<Rect>()
  quilt = Rect.at(0, 0, 1 + rng.below(12), 1 + rng.below(12))
  scatter(quilt, edit rng, edit spots)
  rng.shuffle(edit spots)

  pattern = plan(quilt, spots)
  expect pattern.pieces[..spots.size] == spots
  pattern.check(basket_of(spots))
}

fn basket_of(spots: [Rect]) -> Basket {
  Basket {
    patches: spots.map(spot => Patch {
      name: "",
      width: spot.width(),
      height: spot.height(),
      color: "",
      is_upright: true,
    }),
  }
}

test "a border is four strips round the centered patches, with any odd square at the far side" {
  pattern = plan_framed(Rect.at(0, 0, 7, 1), [Rect.at(3, 5, 2, 4)], Framing { border: 1 })
  expect pattern.quilt == Rect.at(0, 0, 7, 6)
  expect pattern.pieces == [
    Rect.at(2, 1, 2, 4),
    Rect.at(0, 1, 2, 4),
    Rect.at(4, 1, 3, 4),
    Rect.at(0, 0, 7, 1),
    Rect.at(0, 5, 7, 1),
  ]
}

test "whatever straight cuts made can be framed" (seed: u32) {
  var rng = random.new(seed), spots = List<Rect>()
  while spots.is_empty() {
    scatter(Rect.at(0, 0, 1 + rng.below(12), 1 + rng.below(12)), edit rng, edit spots)
  }

  rng.shuffle(edit spots)
  sashing = rng.below(4)
  wanted = Framing { sashing, border: rng.below(3) + Int(sashing == 0) }

  // Each spot has to hold the sashing. Some are then cut short, to leave gaps of every width.
  scale = sashing + 1
  enlarged = spots.map(spot => {
    (width, height) = (scale * spot.width(), scale * spot.height())
    (across, down) =
      (rng.below(2) * rng.below(width - sashing), rng.below(2) * rng.below(height - sashing))
    Rect.at(
      scale * spot.left + rng.below(across + 1),
      scale * spot.top + rng.below(down + 1),
      width - across,
      height - down,
    )
  })

  pattern = plan_framed(Rect.at(0, 0, 1 + rng.below(60), 1 + rng.below(60)), enlarged, wanted)
  pattern.check(
    basket_of(enlarged.map(spot => Rect.at(0, 0, spot.width() - sashing, spot.height() - sashing)))
  )
  wanted.check(pattern, spots.size)
}

test "patches that are as tall share the sashing below them" {
  spots = [Rect.at(0, 0, 3, 3), Rect.at(3, 0, 4, 3)]
  expect plan_framed(Rect.at(0, 0, 1, 1), spots, Framing { sashing: 1 }).pieces == [
    Rect.at(1, 1, 2, 2),
    Rect.at(4, 1, 3, 2),
    Rect.at(3, 1, 1, 2),
    Rect.at(7, 1, 1, 2),
    Rect.at(1, 3, 7, 1),
    Rect.at(0, 1, 1, 3),
    Rect.at(0, 0, 8, 1),
  ]
}
