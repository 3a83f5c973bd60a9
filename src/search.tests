import random
import ./model
import ./order { Order }
import ./parser
import ./plain
import ./samples
import ./sewing
import ./sizes { Counts }
import ./sliding
import ./trail { Scout }

// A search, with what a packer would keep for it.
type Rig { search: Search, order: Order, counts: Counts }

fn Rig.new(wanted: Basket) -> Rig {
  search = Search.new(wanted)
  shapes = search.walk.stock.rack.shapes
  Rig { order: Order.new(shapes), counts: Counts.new(wanted, shapes), search }
}

fn Rig.fill(edit self, width: Int, height: Int, patience: Int) -> Report {
  @order.shuffle()
  attempt = Attempt { position: 0, width, height, max_moves: @counts.max_moves(patience) }
  @search.fill(attempt, @order.shapes)
}

// Searches to the end, and checks any layout that it finds.
fn Rig.fits(edit self, wanted: Basket, width: Int, height: Int) -> Bool {
  if not @search.is_complete() { @search.widen() }
  match @fill(width, height, 1 << 40).outcome {
    :found(spots) => {
      sewing.plan(Rect.at(0, 0, width, height), spots).check(wanted)
      true
    }
    :impossible => false
    :gave_up => panic("it had no limit")
  }
}

test "patches that only fit as a pinwheel don't fit" {
  wanted = parser.parse("patch a 3x2 red\npatch b 3x2 red\npatch c 3x2 red\npatch d 3x2 red")
  var rig = Rig.new(wanted)
  expect not rig.fits(wanted, 5, 5) and rig.fits(wanted, 6, 4)
}

test "patches that are kept apart need filler between them, or meet at a corner" {
  wanted = parser.parse("patch a 2x2 red\npatch b 2x2 red\napart red red")
  var rig = Rig.new(wanted)
  expect not rig.fits(wanted, 4, 3) and rig.fits(wanted, 5, 2) and rig.fits(wanted, 4, 4)
}

test "a search that runs out of moves says so, and can be run again" {
  wanted = parser.parse(List.filled_by(12, i => "patch p{i} {i + 1}x{i + 1} red\n").join(""))
  var rig = Rig.new(wanted)
  expect rig.fill(25, 27, 1).outcome is :gave_up
  expect rig.fits(wanted, 12, 78)
}

test "a size that was ruled out is ruled out again from memory" {
  wanted = parser.parse(List.filled_by(8, i => "patch p{i} {i + 1}x{i + 1} red\n").join(""))
  var rig = Rig.new(wanted)
  first = rig.fill(14, 15, 1 << 40)
  second = rig.fill(14, 15, 1 << 40)
  expect first.outcome is :impossible and second.outcome is :impossible
  expect second.move_count == 0 and first.move_count > 500
}

// Blocks of one size are then often built from the same patches, with different ones at their
// edges.
test "remembering dead ends loses no layout of many small patches that are kept apart" (seed: u32) {
  var rng = random.new(seed)
  var wanted = samples.random_basket(edit rng, 6, 2)
  samples.add_random_rules(edit rng, edit wanted)
  var rig = Rig.new(wanted)
  for width in 1..=7 {
    for height in 1..=14 / width {
      expect rig.fits(wanted, width, height) == model.fits_somehow(wanted, width, height)
    }
  }
}

test "it finds a layout just when trying every square does" (seed: u32) {
  var rng = random.new(seed)
  var wanted = samples.random_basket(edit rng, 4, 3)
  samples.add_random_rules(edit rng, edit wanted)
  var rig = Rig.new(wanted)
  for width in 1..=5 {
    for height in 1..=5 {
      expect rig.fits(wanted, width, height) == model.fits_somehow(wanted, width, height)
    }
  }
}

test "it fits the smallest quilts that joining sets finds, and no smaller" (seed: u32) {
  var rng = random.new(seed)
  max_side = [4, 9, 50][rng.below(3)]
  wanted = samples.random_basket(edit rng, 6, max_side)
  var rig = Rig.new(wanted)
  for (width, height) in model.smallest_quilts(wanted.patches) {
    expect rig.fits(wanted, width, height)
    expect width == 1 or not rig.fits(wanted, width - 1, height)
    expect height == 1 or not rig.fits(wanted, width, height - 1)
  }
}

test "it finds a layout for any quilt that was cut up, with long sides kept apart" (seed: u32) {
  set_time_limit(120s)
  var rng = random.new(seed)
  for _ in 0..20 {
    (wanted, width, height) = samples.planted_basket(edit rng, 2 + rng.below(7))
    var rig = Rig.new(wanted)
    expect rig.fits(wanted, width, height)
  }
}

// With much filler to place, the wide search can't be run to its end. It still mustn't say no.
test "with long sides kept apart, it rules out no size that sliding finds" (seed: u32) {
  var rng = random.new(seed)
  wanted = samples.random_long_basket(edit rng)
  var rig = Rig.new(wanted)
  rig.search.widen()
  for (width, height) in sliding.smallest_quilts(wanted) {
    filler = width * height - wanted.area()
    if filler <= 12 {
      expect rig.fits(wanted, width, height)
    } else if filler <= 200 {
      expect rig.fill(width, height, 50).outcome is not :impossible
    }
  }
}

fn expect_plain_moves(wanted: Basket, side: Int, edit rng: random.Rng) {
  var rig = Rig.new(wanted), slow = plain.Search.new(wanted)
  width = 1 + wanted.area().isqrt() + rng.below(side)
  for attempt in 0..6 {
    if attempt == 4 {
      rig.search.widen()
      slow.widen()
    }

    height = wanted.area().ceil_div(width) + rng.below(2) * rng.below(side)
    report = rig.fill(width, height, 2)
    expect slow.fill(width, height, 2) == match report.outcome {
      :found(spots) => plain.Outcome.found(spots)
      :impossible => :impossible
      :gave_up => :gave_up
    }

    expect rig.counts.work(report.move_count) == slow.work()
  }
}

test "it makes the same moves as the plain search" (seed: u32) {
  var rng = random.new(seed)
  (count, side) = [(5, 3), (12, 8), (80, 12), (12, 70), (25, 150), (12, 400)][rng.below(6)]
  var wanted = samples.random_basket(edit rng, count, side)
  samples.add_random_rules(edit rng, edit wanted)
  expect_plain_moves(wanted, side, edit rng)
}

test "it makes the plain moves with more shapes than are ranked at once" {
  var rng = random.new(1)
  list = List.filled_by(200, i => "patch p{i} {1 + i % 20}x{21 + i / 20} c{i % 3}\n").join("")
  expect_plain_moves(parser.parse(list + each("", "apart c0 c0")), 30, edit rng)
}

// The scout forgets what it knew, is told of dead ends that aren't, and has the wrong patience.
test "following a trail does just what searching does, however wrong the scout was" (seed: u32) {
  var rng = random.new(seed)
  (count, side) = [(5, 3), (9, 6), (30, 8)][rng.below(3)]
  var wanted = samples.random_basket(edit rng, count, side)
  samples.add_random_rules(edit rng, edit wanted)
  var rig = Rig.new(wanted)
  if rng.below(4) == 0 { rig.search.widen() }
  var follower = copy rig.search, scout = Scout.new(rig.search.walk, rig.search.filler)
  width = 1 + wanted.area().isqrt() + rng.below(side)
  least_height = wanted.area().ceil_div(width)

  for _ in 0..20 {
    rig.order.shuffle()
    (order, height) = (rig.order.shapes, least_height + rng.below(3))
    attempt = Attempt { position: 0, width, height, max_moves: 1 + rng.below(200) }
    if rng.below(4) == 0 { scout = Scout.new(rig.search.walk, rig.search.filler) }
    if rng.below(2) == 0 {
      var liar = Scout.new(rig.search.walk, rig.search.filler)
      var lies = Paged<Hint>.new()
      liar.survey(attempt, order).marks.each_page(marks => {
        for mark in marks {
          if rng.below(20) == 0 { lies.push(Hint.of(mark.remainder())) }
        }
      })

      scout.hear(lies)
    }

    max_moves = if rng.below(2) == 0 { attempt.max_moves } else { 1 + rng.below(300) }
    trail = scout.survey(Attempt { ..attempt, max_moves }, order)
    expect follower.follow(attempt, order, trail) == rig.search.fill(attempt, order)
  }

  _ = (follower.take_news(), rig.search.take_news())
  expect follower.dead_ends == rig.search.dead_ends
}
