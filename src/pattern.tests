import ./bounds { exactly }
import ./parser

const list = "patch a 2x1 red\npatch b 1x1 blue\npatch c 1x2 red\n"

// a a b
// c c .
fn sample() -> Pattern {
  Pattern {
    quilt: Rect.at(0, 0, 3, 2),
    pieces: [Rect.at(0, 0, 2, 1), Rect.at(2, 0, 1, 1), Rect.at(0, 1, 2, 1), Rect.at(2, 1, 1, 1)],
    steps: [
      Step { first: 0, second: 1, direction: :beside, whole: Rect.at(0, 0, 3, 1) },
      Step { first: 2, second: 3, direction: :beside, whole: Rect.at(0, 1, 3, 1) },
      Step { first: 4, second: 5, direction: :below, whole: Rect.at(0, 0, 3, 2) },
    ],
  }
}

test "a sound pattern passes, and patches kept apart may meet at a corner" {
  sample().check(parser.parse(list + "apart b c\napart b b"))
}

test "a quilt that's a square outside its bounds is caught" {
  (wanted, three, two) = (parser.parse(list), exactly(3), exactly(2))
  sample().check(wanted, three, two)
  expect sample().check(wanted, each(Bounds { low: 4 }, Bounds { high: 2 }), two) fails :wrong_size
  expect sample()
    .check(wanted, three, each(Bounds { low: 3 }, Bounds { high: 1 })) fails :wrong_size
}

test "a patch that's missing, cut down or wrongly turned is caught" {
  changed = each(
    list + "patch d 1x1 red\npatch e 1x1 red",
    list.replace("2x1", "3x1"),
    list.replace("1x2 red", "1x2 red upright"),
  )

  expect sample().check(parser.parse(changed)) fails :wrong_patch
}

test "neighbors that should be apart are caught" {
  expect sample().check(parser.parse(list + each("apart b a", "apart red red"))) fails :neighbors
}

test "a seam of unequal sides, or with a part that's used or unfinished, is caught" {
  var pattern = sample()
  match each(0..3) {
    0 => pattern.steps[1] = Step { ..pattern.steps[2], second: 2 }
    1 => pattern.steps[1] = pattern.steps[0]
    else => pattern.steps.swap(1, 2)
  }

  expect pattern.check(parser.parse(list)) fails :bad_seam
}

test "a hole or a piece that's left over is caught" {
  var pattern = sample()
  if each(true, false) { pattern.quilt.right += 1 } else { _ = pattern.steps.pop() }
  expect pattern.check(parser.parse(list)) fails :unfinished
}
