// Chooses the quilt's size. It runs many short searches, each in a size that would beat the best
// layout so far, until every such size is ruled out or its effort is spent.
import random
import ./basket { Basket, Side, max_side, parse_side }
import ./pattern { Pattern }
import ./rect { Rect }
import ./search { Search }
import ./sewing

// The lengths that one side of the quilt may have.
pub data Bounds { low: Side = 1, high: Side = max_side } where low <= high

pub Bounds is Shown {
  fn text(self) -> Text {
    if @low == @high { "{@low}" } else { "{@low}-{@high}" }
  }
}

pub Bounds is FromText {
  misfit = "must be a number from 1 to 4096, or a range of them such as 30-40 or 30-"

  fn read(text: Str) -> Bounds? {
    (first, second) = text.cut('-')
    low = try parse_side(first)
    high = if second is some("") { max_side } else { try parse_side(second else first) }
    if low <= high { Bounds { low, high } } else { none }
  }
}

// Effort is counted in work and not in time, so that the answer is the same on every machine.
pub type Effort = Int where it >= 0

const work_per_effort = 1_000_000_000

pub data Goal { width: Bounds = Bounds {}, height: Bounds = Bounds {}, effort: Effort }

pub fn Goal.has_bounds(self) -> Bool { @width != Bounds {} or @height != Bounds {} }

// `is_best` is true if every layout with less filler has been ruled out.
pub data Packing { pattern: Pattern, is_best: Bool }

pub type NoLayout = impossible | gave_up

// However long the list is, it gets enough searches to find a fair layout.
const min_attempts = 24

pub fn pack(basket: Basket, goal: Goal) -> Packing {
  claim if succeeds { result.pattern.keeps_every_rule(basket) }

  max_work = goal.effort.checked_mul(work_per_effort) else Int.max_value()
  var packer = Packer.new(basket, goal, max_work)
  packer.run()

  is_finished = packer.widths.is_empty()
  best = packer.best else fail if is_finished { NoLayout.impossible } else { NoLayout.gave_up }
  pattern = sewing.plan(best.quilt, best.spots) catch _ { panic("the layout can't be sewn") }
  pattern.check(basket) catch flaw { panic("the layout breaks a rule: {flaw.name}") }
  Packing { pattern, is_best: is_finished }
}

type Layout { quilt: Rect, spots: List<Rect> }

// A width that might still give a better layout, at a height from `lowest` to `tallest`.
type OpenWidth { width: Side, lowest: Int, tallest: Int, attempts: Int = 0 }

type Packer {
  goal: Goal,
  max_work: Int,
  search: Search,
  widths: List<OpenWidth> = [],  // The squarest come first.
  best: Layout? = none,
  attempts: Int = 0,
  work_done: Int = 0,
  rng: random.Rng = random.new(1),  // The seed is fixed, so a list always gets the same quilt.
}

fn Packer.new(basket: Basket, goal: Goal, max_work: Int) -> Packer {
  Packer { goal, max_work, search: Search.new(basket) }
}

fn Packer.run(edit self) {
  @try_every_width()
  if @widths.is_empty() and not @search.is_complete() {
    @search.widen()
    @try_every_width()
  }
}

fn Packer.try_every_width(edit self) {
  for width in @goal.width.low..=@goal.width.high {
    needed = @search.walk.stock.least_height(width) else continue
    @widths.push(OpenWidth {
      width,
      lowest: max(needed, @goal.height.low),
      tallest: @goal.height.high,
    })
  }

  @widths.sort_by_int(open => (open.width - open.lowest).abs())
  @close_widths()
  while not @widths.is_empty() and (@work_done < @max_work or @attempts < min_attempts) {
    (chosen, height) = if @best is none and @attempts < min_attempts {
      @roomy_size()
    } else {
      @random_size()
    }

    @attempt(chosen, height)
    @attempts += 1
  }
}

// Drops the widths that can no longer give a better quilt than the best.
fn Packer.close_widths(edit self) {
  if @best is some(best) {
    for edit open in @widths {
      open.tallest = min(open.tallest, tallest_to_beat(best.quilt, open.width))
    }
  }

  @widths.retain(open => open.lowest <= open.tallest)
}

// Until there's a layout to beat, each attempt gets more room than the last, in the squarest quilt
// that has that much. A size is a position in `widths`, and a height.
fn Packer.roomy_size(self) -> (Size, Side) {
  for position, open in @widths {
    height = open.lowest + open.lowest * @attempts * @attempts / 16
    if height <= open.tallest { return (position, height) }
  }

  largest = @widths.find_max_by(open => open.width * open.tallest) else panic("no width is open")
  (largest, @widths[largest].tallest)
}

// Any size may be chosen, but most are squarish and only a little smaller than the best. Some are
// much smaller, since a tight quilt prunes sooner.
fn Packer.random_size(edit self) -> (Size, Side) {
  position = favor_small(edit @rng, @widths.size)
  open = @widths[position]
  (position, open.tallest - favor_small(edit @rng, open.tallest - open.lowest + 1))
}

fn favor_small(edit rng: random.Rng, count: Int) -> Size { rng.below(1 + rng.below(count)) }

fn Packer.attempt(edit self, chosen: Size, height: Side) {
  edit open = @widths[chosen]
  open.attempts += 1
  report = @search.fill(open.width, height, patience(open.attempts))
  @work_done += report.work
  match report.outcome {
    :found(spots) => @keep(spots)
    :impossible => open.lowest = height + 1
    :gave_up => return
  }

  @close_widths()
}

// Luby's sequence, 1 1 2 1 1 2 4 1 1 2 …, which mixes many short searches with a few long ones.
fn patience(attempt: Int) -> Int {
  var n = attempt
  while not (n + 1).is_power_of_two() { n -= (1 << (n.bit_width() - 1)) - 1 }
  (n + 1) / 2
}

// Trims the quilt to the patches.
fn Packer.keep(edit self, take spots: List<Rect>) {
  var quilt = Rect.at(0, 0, @goal.width.low, @goal.height.low)
  for spot in spots {
    quilt.right = max(quilt.right, spot.right)
    quilt.bottom = max(quilt.bottom, spot.bottom)
  }

  @best = Layout { quilt, spots }
}

// A better quilt is smaller, or else it's the same size and squarer.
fn tallest_to_beat(quilt: Rect, width: Side) -> Int {
  height = quilt.area() / width
  is_squarer = (width - height).abs() < (quilt.width() - quilt.height()).abs()
  if width * height < quilt.area() or is_squarer { height } else { height - 1 }
}
