// Chooses the quilt's size for each search. It's one that would beat the best layout so far, until
// every such size is ruled out or the effort is spent.
import random
import ./aim { Aim, unframed }
import ./basket { Basket }
import ./bounds { Bounds }
import ./grid { Side }
import ./rack { Shape }
import ./rect { Rect }
import ./stock { Stock }

// However long the list is, it gets enough searches to find a fair layout.
const min_attempts = 24

// A short list's searches are so brief that all of those can give up. So until it has a layout, it
// gets a hundredth of a unit of effort. Any list gets as much for its margins.
const min_work = 10_000_000

// A width that might still give a better layout, at a height from `lowest` to `tallest`.
type OpenWidth { width: u16, lowest: u16, tallest: u16, attempts: Int = 0 }

// One search, in the width at `position` in the open ones.
pub data Attempt { position: Size, width: Side, height: Side, max_moves: Int }

// How large the list is.
pub data Counts { patches: Size, shapes: Size, rules: Size }

pub fn Counts.new(basket: Basket, shapes: [Shape]) -> Counts {
  Counts { patches: basket.patches.size, shapes: shapes.size, rules: basket.apart.size }
}

// For each unit of patience, a search gets enough moves to lay all of the patches a few times over.
pub fn Counts.max_moves(self, patience: Int) -> Int { patience * (50 + 2 * @patches) }

// The weights decide how many searches an effort buys, so changing one changes the layouts.
pub fn Counts.work(self, move_count: Int) -> Int {
  setup = 1000 + 50 * @shapes + 100 * @rules
  setup + move_count * (200 + 2 * @shapes + 10 * @rules)
}

pub type Sizes {
  width: Bounds,
  height: Bounds,
  pub readonly aim: Aim,
  pub readonly counts: Counts,
  max_work: Int,
  widths: List<OpenWidth>,  // The squarest come first.
  pub readonly best: Rect? = none,
  pub readonly attempts: Int = 0,
  pub readonly work_done: Int = 0,
  rng: random.Rng = random.new(1),  // The seed is fixed, so a list always gets the same quilt.
  basket: ProofOnly<Basket>,
  failures: ProofOnly<List<Attempt>> = proof_only([]),  // Since the widths were last opened.
}
  // No size that would beat the best is dropped without a reason.
  claim every width: Side, height: Side {
    if @is_wanted(width, height) {
      is_open(@widths, width, height) or @is_ruled_out(width, height)
    }
  }

// A quilt of this size is allowed, and would be better than any so far.
spec fn Sizes.is_wanted(self, width: Int, height: Int) -> Bool {
  @width.low <= width <= @width.high
    and @height.low <= height <= @height.high
    and beats(width, height, @best, @aim)
}

// A better quilt is smaller, with its frame, or else it's the same size and squarer. Once the size
// is settled, a better layout has a wider narrowest margin.
spec fn beats(width: Int, height: Int, best: Rect?, aim: Aim) -> Bool {
  quilt = best else return true
  match aim {
    :least_filler(rim) => {
      (area, best_area) =
        ((width + rim) * (height + rim), (quilt.width() + rim) * (quilt.height() + rim))
      area < best_area
        or (area == best_area and (width - height).abs() < (quilt.width() - quilt.height()).abs())
    }
    :widest_margin(room) =>
      margin(room, width, height) > margin(room, quilt.width(), quilt.height())
  }
}

spec fn margin(room: Rect, width: Int, height: Int) -> Int {
  min((room.width() - width).floor_div(2), (room.height() - height).floor_div(2))
}

spec fn is_open(widths: [OpenWidth], width: Int, height: Int) -> Bool {
  any open in widths {
    open.width == width and open.lowest <= height <= open.tallest
  }
}

// It's plainly too small, or a search found no layout in a quilt as wide and at least as tall.
spec fn Sizes.is_ruled_out(self, width: Int, height: Int) -> Bool {
  @basket.outgrows(width, height)
    or any failure in @failures { failure.width == width and height <= failure.height }
}

pub spec fn Sizes.has_failures(self) -> Bool { @failures != [] }

pub fn Sizes.new(
  stock: Stock,
  width: Bounds,
  height: Bounds,
  counts: Counts,
  max_work: Int,
  aim: Aim = unframed,
) -> Sizes {
  claim result.basket == stock.basket and result.width == width and result.height == height
  claim result.aim == aim and result.best is none and result.failures == []

  widths = every_width(stock, width, height)
  Sizes { width, height, aim, counts, max_work, widths, basket: proof_only(stock.basket) }
}

// Says whether every size that would beat the best has been ruled out.
pub fn Sizes.is_finished(self) -> Bool {
  claim if result {
    every width: Side, height: Side {
      if @is_wanted(width, height) { @is_ruled_out(width, height) }
    }
  }

  @widths.is_empty()
}

// Forgets which sizes the searches have ruled out, so that a wider search can try them again.
pub fn Sizes.reopen(edit self, stock: Stock) {
  claim @failures == [] and @basket == stock.basket and @best == old @best

  (@basket, @failures) = (proof_only(stock.basket), proof_only([]))
  @widths = every_width(stock, @width, @height)
  close_widths(edit @widths, @best, @aim)
}

fn every_width(stock: Stock, across: Bounds, down: Bounds) -> List<OpenWidth> {
  claim every width in across.low..=across.high {
    every height in down.low..=down.high {
      is_open(result, width, height) or stock.basket.outgrows(width, height)
    }
  }

  var widths = List<OpenWidth>()
  for width in across.low..=across.high {
    lowest = max(stock.least_height(width) else continue, down.low)
    if lowest > down.high { continue }
    widths.push(OpenWidth { width: u16(width), lowest: u16(lowest), tallest: u16(down.high) })
  }

  widths.sort_by_int(open => (Int(open.width) - open.lowest).abs())
  widths
}

// Drops the sizes that can no longer give a better quilt than the best.
fn close_widths(edit widths: List<OpenWidth>, best: Rect?, aim: Aim) {
  claim every width: Side, height: Side {
    is_open(widths, width, height)
      == (is_open(old widths, width, height) and beats(width, height, best, aim))
  }

  if best is some(quilt) {
    for edit open in widths {
      open.tallest = u16(min(Int(open.tallest), tallest_to_beat(quilt, open.width, aim)))
    }
  }

  widths.retain(open => open.lowest <= open.tallest)
}

pub fn Sizes.has_next(self) -> Bool {
  is_owed_more = match @aim {
    :least_filler(_) => @attempts < min_attempts or (@best is none and @work_done < min_work)
    :widest_margin(_) => @work_done < min_work
  }

  not @is_finished() and (@work_done < @max_work or is_owed_more)
}

// Returns the next search to make, once the last one has been charged for.
pub fn Sizes.next(edit self) -> Attempt? {
  if not @has_next() { return none }
  (position, height) = if @aim is :widest_margin(_) {
    @largest_size()  // It holds every layout that would beat the best.
  } else if @best is none and @attempts < min_attempts {
    @roomy_size()
  } else {
    @random_size()
  }

  @attempts += 1
  edit open = @widths[position]
  open.attempts += 1
  Attempt {
    position,
    width: open.width,
    height,
    max_moves: @counts.max_moves(patience(open.attempts)),
  }
}

// Until there's a layout to beat, each attempt gets more room than the last, in the squarest quilt
// that has that much. A size is a position in `widths`, and a height.
fn Sizes.roomy_size(self) -> (Size, Side) {
  for position, open in @widths {
    height = open.lowest + Int(open.lowest) * @attempts * @attempts / 16
    if height <= open.tallest { return (position, height) }
  }

  @largest_size()
}

fn Sizes.largest_size(self) -> (Size, Side) {
  largest =
    @widths.find_max_by(open => Int(open.width) * open.tallest) else panic("no width is open")
  (largest, @widths[largest].tallest)
}

// Any size may be chosen, but most are squarish and only a little smaller than the best. Some are
// much smaller, since a tight quilt prunes sooner.
fn Sizes.random_size(edit self) -> (Size, Side) {
  position = favor_small(edit @rng, @widths.size)
  open = @widths[position]
  (position, open.tallest - favor_small(edit @rng, Int(open.tallest) - open.lowest + 1))
}

fn favor_small(edit rng: random.Rng, count: Int) -> Size { rng.below(1 + rng.below(count)) }

// Luby's sequence, 1 1 2 1 1 2 4 1 1 2 …, which mixes many short searches with a few long ones.
fn patience(attempt: Int) -> Int {
  var n = attempt
  while not (n + 1).is_power_of_two() { n -= (1 << (n.bit_width() - 1)) - 1 }
  (n + 1) / 2
}

expect List.filled_by(10, i => patience(i + 1)) == [1, 1, 2, 1, 1, 2, 4, 1, 1, 2]

pub fn Sizes.charge(edit self, move_count: Int) { @work_done += @counts.work(move_count) }

// Notes that the last attempt's size has no layout.
pub fn Sizes.rule_out(edit self, attempt: Attempt) {
  require @widths[attempt.position].width == attempt.width
  claim @failures == old @failures + [attempt]

  @failures = proof_only(@failures + [attempt])
  @widths[attempt.position].lowest = u16(attempt.height + 1)
  close_widths(edit @widths, @best, @aim)
}

// Notes a layout that beats the best, and trims the quilt to its patches.
pub fn Sizes.improve(edit self, spots: [Rect]) {
  claim @best is some(quilt) and beats(quilt.width(), quilt.height(), old @best, @aim)

  var quilt = Rect.at(0, 0, @width.low, @height.low)
  for spot in spots {
    quilt.right = max(quilt.right, spot.right)
    quilt.bottom = max(quilt.bottom, spot.bottom)
  }

  // The sizes between the two would already have been dropped.
  if @best is some(best) and quilt.height() > tallest_to_beat(best, quilt.width(), @aim) {
    panic("the layout is no better than the last")
  }

  @best = quilt
  close_widths(edit @widths, @best, @aim)
}

fn tallest_to_beat(quilt: Rect, width: Side, aim: Aim) -> Int {
  claim every height: Side { (height <= result) == beats(width, height, quilt, aim) }

  cost = aim.cost(quilt.width(), quilt.height())
  height = aim.tallest(width, cost)
  is_squarer = (width - height).abs() < (quilt.width() - quilt.height()).abs()
  if is_squarer and aim is :least_filler(_) { height } else { aim.tallest(width, cost - 1) }
}
