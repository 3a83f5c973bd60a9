import random
import ./basket { Apart }
import ./bounds { exactly }
import ./by_hand
import ./parser
import ./samples
import ./sewing

const any_area = max_side * max_side

fn rows_of(list: Str, width: Side) -> List<Rect> {
  wanted = parser.parse(list)
  spots_in(Rect.at(0, 0, width, max_side), poses_of(wanted.patches), Foes.new(wanted))
}

test "a patch lies with its longer side across, unless it's upright or that's too wide" {
  expect rows_of("patch a 1x4 red\npatch b 1x3 red upright\npatch c 5x2 red", 4)
    == [Rect.at(0, 5, 4, 1), Rect.at(2, 0, 1, 3), Rect.at(0, 0, 2, 5)]
}

test "filler only parts patches that would share an edge" {
  list = "patch a 2x3 red upright\npatch b 2x2 red\npatch c 2x1 red\npatch d 2x1 red\n"
  (rule, corners) = each(
    ("apart a b", [(0, 0), (3, 0), (0, 3), (2, 3)]),
    ("apart a c", [(0, 0), (2, 0), (0, 4), (2, 4)]),
    ("apart a d", [(0, 0), (2, 0), (0, 3), (2, 3)]),  // They only meet at a corner.
    ("apart b d", [(0, 0), (2, 0), (0, 3), (2, 3)]),  // b is shorter than its row.
    ("apart b c", [(0, 0), (2, 0), (0, 3), (2, 3)]),  // c begins a new row.
  )

  expect rows_of(list + rule, 5).map(spot => (Int(spot.left), Int(spot.top))) == corners
}

// Returns the quilt's area and how far from square it is, having checked it against every rule.
fn measure(spots: [Rect], wanted: Basket, across: Bounds, down: Bounds) -> (Int, Int) {
  var width: Int = across.low, height: Int = down.low
  for spot in spots {
    (width, height) = (max(width, spot.right), max(height, spot.bottom))
  }

  sewing.plan(Rect.at(0, 0, width, height), spots).check(wanted, across, down)
  (width * height, (width - height).abs())
}

fn expect_as_by_hand(wanted: Basket, across: Bounds, down: Bounds) {
  best = by_hand.quilts(wanted, across, down)
    .map(((width, height)) => (width * height, (width - height).abs()))
    .min()

  (area, _) = best else {
    expect lay(wanted, across, down, any_area) is none
    return
  }

  spots = lay(wanted, across, down, any_area) else panic("they fit by hand")
  expect measure(spots, wanted, across, down) == best
  expect lay(wanted, across, down, area) == spots and lay(wanted, across, down, area - 1) is none
}

test "the quilt keeps every rule, and is the best of those that are laid by hand" (seed: u32) {
  var rng = random.new(seed)
  side = [2, 4, 9, 30][rng.below(4)]
  var wanted = samples.random_basket(edit rng, [4, 30][rng.below(2)], side)
  if rng.below(2) == 0 { samples.add_random_rules(edit rng, edit wanted) }

  // With only a few pairs to keep apart, a strip depends on just where each of them lies.
  count = wanted.patches.size
  for _ in 0..rng.below(count) {
    wanted.apart.push(Apart { these: [rng.below(count)], those: [rng.below(count)] })
  }

  expect_as_by_hand(
    wanted,
    samples.random_bounds(edit rng, side),
    samples.random_bounds(edit rng, side),
  )
  for _ in 0..4 {
    width = 1 + rng.below(4 * side)
    expect_as_by_hand(wanted, exactly(width), Bounds { high: 8 * side })
  }
}

test "rows can fill the largest quilt, but a strip can't make it any larger" {
  list = "patch a 4096x2048 red\npatch b 2048x4096 red\n"
  expect lay(parser.parse(list), Bounds {}, Bounds {}, any_area)
    == [Rect.at(0, 0, 4096, 2048), Rect.at(0, 2048, 4096, 2048)]
  expect lay(parser.parse(list + "apart a b"), Bounds {}, Bounds {}, any_area) is none
}

// At a width of 5, b lies across and needs a row of its own. At 4, it stands beside a.
test "only inside a frame are rows laid to less than the least width" {
  wanted = parser.parse("patch a 1x5 red upright\npatch b 5x3 red\npatch c 3x2 red")
  (across, down) = (exactly(5), Bounds { high: 7 })
  expect lay(wanted, across, down, any_area) is none
  expect lay(wanted, across, down, any_area, :least_filler(2))
    == [Rect.at(3, 0, 1, 5), Rect.at(0, 0, 3, 5), Rect.at(0, 5, 3, 2)]
}
