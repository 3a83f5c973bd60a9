import ./sewing

const patch = Rect.at(2, 2, 4, 3)
const border = Framing { border: 2 }

fn bordered() -> Pattern { sewing.plan_framed(Rect.at(0, 0, 1, 1), [patch], border) }

test "a margin that's too narrow is caught" {
  border.check(bordered(), 1)
  expect Framing { border: 3 }.check(bordered(), 1) fails :narrow_margin
}

test "patches that are off center are caught" {
  (width, height) = each((10, 7), (8, 9), (7, 7), (8, 6))
  expect border.check(sewing.plan(Rect.at(0, 0, width, height), [patch]), 1) fails :off_center
}

test "a border with the wrong strips, or in the wrong order, is caught" {
  var pattern = bordered()
  match each(0..3) {
    0 => pattern = sewing.plan(pattern.quilt, [patch])
    1 => pattern.pieces.swap(1, 2)
    else => pattern.steps.swap(2, 3)
  }

  expect border.check(pattern, 1) fails :bad_border
}

const sashing = Framing { sashing: 2 }

// The patches are 3 squares apart, and are sewn as they would be with no frame.
const pair = [Rect.at(4, 4, 4, 4), Rect.at(11, 4, 4, 4)]

test "patches that are too close are caught" {
  pattern = if each(true, false) {
    sewing.plan(Rect.at(0, 0, 19, 12), pair)
  } else {
    sewing.plan(Rect.at(0, 0, 12, 19), pair.map(spot => spot.transposed()))
  }

  Framing { sashing: 3 }.check(pattern, 2)
  expect Framing { sashing: 4 }.check(pattern, 2) fails :too_close
}

test "patches that no step joins are caught" {
  var pattern = sewing.plan(Rect.at(0, 0, 19, 12), pair)
  pattern.steps.clear()
  expect sashing.check(pattern, 2) fails :loose_part
}

test "filler may only be thin to match the one patch that it's sewn to" {
  sashing.check(sewing.plan_framed(Rect.at(0, 0, 1, 1), [Rect.at(0, 0, 3, 3)], sashing), 1)

  spots = each(
    [Rect.at(2, 2, 4, 4), Rect.at(8, 2, 4, 3)],  // The second is made up to the first's height.
    [Rect.at(2, 2, 4, 1), Rect.at(8, 2, 4, 1)],  // The margins are sewn to the whole row.
  )

  quilt = Rect.at(0, 0, 14, spots[0].bottom + 2)
  expect sashing.check(sewing.plan(quilt, spots), 2) fails :sliver
}

test "too many pieces of filler are caught" {
  spots = [Rect.at(2, 2, 2, 2), Rect.at(6, 6, 2, 2)]
  expect sashing.check(sewing.plan(Rect.at(0, 0, 10, 10), spots), 2) fails :too_many_pieces
}
