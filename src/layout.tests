import random
import ./basket { Apart, Patch }
import ./bounds { Bounds, exactly }
import ./by_hand
import ./goal { Goal }
import ./packer { pack }
import ./parser
import ./plain
import ./samples

const attic: [u8] = embed "../attic.txt"

test "a low quilt with strips all through it isn't mostly filler" {
  set_time_limit(120s)
  lines = List.filled_by(40, i => "patch p{i} {4 + i * 5 % 13}x{4 + i * 7 % 11} red\n")
  wanted = parser.parse(lines.join("") + "apart red red")
  quilt = pack(wanted, Goal { effort: 1, height: exactly(20) }).pattern.quilt
  expect quilt.area() < wanted.area() * 4 / 3
}

test "a quilt that has to be low needs no more filler than its mirror image" (seed: u32) {
  var rng = random.new(seed), wanted = samples.random_basket(edit rng, 40, 8)
  samples.add_random_rules(edit rng, edit wanted)
  limit = Bounds { high: 8 + rng.below(8) }
  if limit.high * limit.high >= wanted.area() { return }

  var mirrored = copy wanted
  for edit patch in mirrored.patches { (patch.width, patch.height) = (patch.height, patch.width) }
  expect pack(wanted, Goal { effort: 0, height: limit }).pattern.quilt.area()
    <= pack(mirrored, Goal { effort: 0, width: limit }).pattern.quilt.area()
}

// The lists are too long for a search to finish, so each run spends all of its work.
test "an effort buys about as many searches however fine the grid is" (seed: u32) {
  var rng = random.new(seed)
  sizes = List.filled_by(20 + rng.below(20), _ => (4 + rng.below(13), 4 + rng.below(13)))
  [coarse, fine] = [2, 4 + rng.below(37)].map(scale => {
    patches = List.filled_by(sizes.size, i => Patch {
      name: "p{i}",
      width: scale * sizes[i].0 + rng.below(scale),
      height: scale * sizes[i].1 + rng.below(scale),
      color: "red",
    })

    apart = List.filled(seed % 3, Apart { these: [0, 1, 2], those: [2, 3] })
    search_sizes(Basket { patches, apart }, Target { max_work: 10_000_000 }).1.sizes.attempts
  }) else panic("there are two")

  expect coarse / 2 <= fine <= coarse * 2
}

test "the search's layout is kept unless plain rows or columns need less filler" (seed: u32) {
  (wanted, goal) = samples.random_request(seed, is_framed: false)
  target = Target { width: goal.width, height: goal.height, max_work: 0 }
  (_, searched) = search_sizes(wanted, target)
  quilt = searched.sizes.best else return
  if by_hand.quilts(wanted, goal.width, goal.height).all(size => size.0 * size.1 >= quilt.area()) {
    expect search_then_try_rows(wanted, target)
      == Layout { quilt, spots: searched.spots, is_best: searched.sizes.is_finished() }
  }
}

// The patches fit in 4x4 if they meet at a corner, but only a widened search finds that.
test "rows aren't called the best because a search failed before it was widened" {
  wanted = parser.parse("patch a 2x2 red\npatch b 2x2 red\napart a b")
  target = Target { width: exactly(4), height: Bounds { low: 4, high: 5 }, max_work: 0 }
  var search = Search.new(wanted)
  var progress = Progress.new(wanted, search, target)
  attempt = progress.sizes.next() else panic("a size is open")
  expect attempt.height == 4 and search.fill(attempt, progress.order.shapes).outcome is :impossible
  progress.sizes.rule_out(attempt)

  try_plain_rows(wanted, target, search, edit progress)
  expect progress.sizes.best == Rect.at(0, 0, 4, 5) and not progress.sizes.is_finished()
}

fn expect_plain_run(wanted: Basket, target: Target) {
  (_, progress) = search_sizes(wanted, target)
  least = Rect.at(0, 0, target.width.low, target.height.low)
  most = Rect.at(0, 0, target.width.high, target.height.high)
  expect plain.pack(wanted, least, most, target.max_work) == plain.Run {
    spots: progress.sizes.best.map(_ => progress.spots),
    is_finished: progress.sizes.is_finished(),
    attempts: progress.sizes.attempts,
    work: progress.sizes.work_done,
  }
}

test "it makes the same attempts as the plain packer" (seed: u32) {
  var rng = random.new(seed)
  side = [3, 9, 70][rng.below(3)]
  var wanted = samples.random_basket(edit rng, 12, side)
  samples.add_random_rules(edit rng, edit wanted)
  (width, height) = (samples.random_bounds(edit rng, side), samples.random_bounds(edit rng, side))
  expect_plain_run(wanted, Target { width, height, max_work: 2_000_000 })
}

test "it packs the sample list as the plain packer does" {
  wanted = parser.parse(attic)
  least = Bounds { low: each(1, 9) }
  expect_plain_run(wanted, Target { width: least, height: least, max_work: 5_000_000 })
}

test "with no effort to spare, a short list gets a layout though its first searches all give up" {
  wanted = parser.parse(
    each(
      "patch a 18x16 red\npatch b 17x3 red upright\npatch c 1x14 red upright\n"
        + "patch d 20x2 red upright\npatch e 16x2 red upright\npatch f 18x13 red",
      "patch a 18x11 red\npatch b 15x44 red upright\npatch c 9x1 red upright\n"
        + "patch d 39x17 red upright\npatch e 6x4 red\napart red red",
    )
  )

  expect pack(wanted, Goal { effort: 0 }) succeeds
  expect_plain_run(wanted, Target { max_work: 0 })
}
