import ./sewing

const patch = Rect.at(2, 2, 4, 3)
const border = Framing { border: 2 }

fn bordered() -> Pattern { sewing.plan_framed(Rect.at(0, 0, 1, 1), [patch], border) }

test "a margin that's too narrow is caught" {
  border.check(bordered(), 1)
  expect Framing { border: 3 }.check(bordered(), 1) fails :narrow_margin
}

test "patches that are off center are caught" {
  (width, height) = each((10, 7), (8, 9), (7, 7), (8, 6))
  expect border.check(sewing.plan(Rect.at(0, 0, width, height), [patch]), 1) fails :off_center
}

test "a border with the wrong strips, or in the wrong order, is caught" {
  var pattern = bordered()
  match each(0..3) {
    0 => pattern = sewing.plan(pattern.quilt, [patch])
    1 => pattern.pieces.swap(1, 2)
    else => pattern.steps.swap(2, 3)
  }

  expect border.check(pattern, 1) fails :bad_border
}
