// Packs a basket, by many short searches in the sizes that would beat the best layout so far. If
// plain rows or columns do better than all of those, it takes them instead, and likewise the layout
// for a stricter request. Swaps come last.
import ./basket { Basket }
import ./bounds { Bounds }
import ./crew { Progress }
import ./framing { Framing }
import ./pattern { Pattern }
import ./plain_rows
import ./rect { Offset, Rect }
import ./search { Search }
import ./sewing
import ./sizes { Sizes }
import ./swapping
import ./target { Target }

// Effort is counted in work and not in time, so that the answer is the same on every machine.
pub type Effort = Int where it >= 0

const work_per_effort = 1_000_000_000

pub data Goal {
  width: Bounds = Bounds {},
  height: Bounds = Bounds {},
  effort: Effort,
  framing: Framing = Framing {},
}

pub fn Goal.has_bounds(self) -> Bool { @width != Bounds {} or @height != Bounds {} }

fn Goal.max_work(self) -> Int { @effort.checked_mul(work_per_effort) else Int.max_value() }

// The smallest quilt that's allowed.
fn Goal.least(self) -> Rect {
  claim result == Rect { left: 0, top: 0, right: @width.low, bottom: @height.low }

  Rect.at(0, 0, @width.low, @height.low)
}

// `is_best` is true if every layout with less filler has been ruled out.
pub data Packing { pattern: Pattern, is_best: Bool }

pub type NoLayout = impossible | gave_up

pub fn pack(basket: Basket, goal: Goal) -> Packing {
  claim if succeeds { result.pattern.keeps_every_rule(basket) }
  claim if succeeds { result.pattern.is_within(goal.width, goal.height) }
  claim if succeeds { goal.framing.is_kept_by(result.pattern, basket.patches.size) }

  var packing = find_packing(basket, goal) catch sewing.NoSeam(_) {
    panic("the layout can't be sewn")
  }

  swapping.carry_out(basket.swaps, edit packing.pattern)
  packing.pattern.check(basket, goal.width, goal.height) catch flaw {
    fail swapping.find_fault(basket, packing.pattern)
      else panic("the layout breaks a rule: {flaw.name}")
  }

  goal.framing.check(packing.pattern, basket.patches.size) catch flaw {
    panic("the frame breaks a rule: {flaw.name}")
  }

  packing
}

// The search can miss a layout that it finds at once for a stricter request, with sashing or on a
// coarser grid. That one suits this request too, but if there's none, it shows nothing about this.
fn find_packing(basket: Basket, goal: Goal) -> Packing {
  // The coarse grid never replaces a layout, and gives no firm verdict.
  claim before lay_coarsely(_, _) { pack_on_grid failed NoLayout.gave_up }
  claim if fails NoLayout.impossible {
    lay_coarsely never called and pack_on_grid failed NoLayout.impossible
  }

  claim if succeeds and lay_coarsely never called {
    any pack_on_grid(_, _) returned own { result == own }
  }

  claim if succeeds and lay_coarsely called and result.is_best {
    result.pattern.quilt == goal.least()
  }

  pack_on_grid(basket, goal) catch NoLayout.gave_up {
    adopt(lay_coarsely(basket, goal) else fail NoLayout.gave_up, goal)
  }
}

// Packs the patches on the grid that they're measured in.
fn pack_on_grid(basket: Basket, goal: Goal) -> Packing {
  // The request's own layout is never lost, and only gives way to a smaller quilt.
  claim if fails NoLayout.gave_up { pack_directly failed NoLayout.gave_up }
  claim if succeeds {
    every pack_directly(_, _) returned own {
      result == own or result.pattern.quilt.area() < own.pattern.quilt.area()
    }
  }

  // Sashing gives no firm verdict.
  claim if fails NoLayout.impossible { pack_directly failed NoLayout.impossible }
  claim if succeeds and result.is_best {
    result.pattern.quilt == goal.least() or any pack_directly(_, _) returned own { result == own }
  }

  direct: Packing? = pack_directly(basket, goal) catch NoLayout.gave_up { none }
  if direct is some(packing) and packing.is_best { return packing }

  max_area = direct.map(packing => packing.pattern.quilt.area() - 1) else Int.max_value()
  if lay_sashed(basket, goal) is some(spots) {
    packing = adopt(spots, goal)
    if packing.pattern.quilt.area() <= max_area { return packing }
  }

  direct else fail NoLayout.gave_up
}

fn pack_directly(basket: Basket, goal: Goal) -> Packing {
  if goal.framing.is_wanted() { pack_framed(basket, goal) } else { pack_unframed(basket, goal) }
}

// Returns where the patches lie with sashing of 1, which keeps every two of them apart. The request
// has to be the same in all else, since other bounds would send the search another way.
fn lay_sashed(basket: Basket, goal: Goal) -> List<Rect>? {
  if basket.apart.is_empty() or goal.framing.sashing > 0 { return none }
  sashed = Goal { ..goal, framing: Framing { ..goal.framing, sashing: 1 } }

  // With no border, `adopt` trims the margins off, so effort that went into them would be wasted.
  keeps_margins = goal.framing.is_wanted()
  packing = pack_framed(basket, sashed, keeps_margins) catch NoLayout(_) { return none }
  packing.pattern.pieces[..basket.patches.size]
}

// Returns where the patches lie if they're packed on the coarsest grid that they can be measured
// in, which has far fewer places to try filler.
fn lay_coarsely(basket: Basket, goal: Goal) -> List<Rect>? {
  scale = basket.common_factor()
  if scale == 1 or goal.framing.is_wanted() { return none }
  coarse = Goal {
    ..goal,
    width: try goal.width.coarser(scale),
    height: try goal.height.coarser(scale),
  }

  packing = pack_on_grid(basket.coarser(scale), coarse) catch NoLayout(_) { return none }
  packing.pattern.pieces[..basket.patches.size].map(spot => spot.scaled(scale))
}

// Makes the smallest allowed quilt round patches that were laid for another request. The goal has
// no sashing.
fn adopt(spots: [Rect], goal: Goal) -> Packing {
  pattern = if goal.framing.is_wanted() {
    sewing.plan_framed(goal.least(), spots, goal.framing)
  } else {
    hull = rect.around(spots)
    quilt = goal.least().union(Rect.at(0, 0, hull.width(), hull.height()))
    sewing.plan(quilt, spots.map(spot => spot.moved(-hull.left, -hull.top)))
  }

  Packing { pattern, is_best: pattern.quilt == goal.least() }
}

fn pack_unframed(basket: Basket, goal: Goal) -> Packing {
  layout = find_layout(basket, Target {
    width: goal.width,
    height: goal.height,
    max_work: goal.max_work(),
  })

  Packing { pattern: sewing.plan(layout.quilt, layout.spots), is_best: layout.is_best }
}

// Finds a layout to go inside the frame, and centers it. Unless it `keeps_margins`, it spends none
// of the goal's effort on making them wider.
fn pack_framed(basket: Basket, goal: Goal, keeps_margins: Bool = true) -> Packing {
  framing = goal.framing
  width = framing.inside(goal.width) else fail NoLayout.impossible
  height = framing.inside(goal.height) else fail NoLayout.impossible
  enlarged = framing.enlarge(basket) else fail NoLayout.impossible
  target = Target { width, height, max_work: goal.max_work(), aim: :least_filler(framing.rim()) }

  // Only the smallest size that's allowed can have room to spare both ways, since any other would
  // be trimmed. So that's the only one whose narrowest margin can be widened.
  room = Rect.at(0, 0, width.low, height.low)
  var layout = lay_rows_in(room, enlarged) else find_layout(enlarged, target)
  if layout.quilt == room {
    layout.spots = widen_margins(enlarged, layout, if keeps_margins { target.max_work } else { 0 })
  }

  Packing {
    pattern: sewing.plan_framed(goal.least(), layout.spots, framing),
    is_best: layout.is_best,
  }
}

// Returns the plain rows or columns that leave the widest margin in the smallest room that's
// allowed, if any fit. No search could then save filler.
fn lay_rows_in(room: Rect, basket: Basket) -> Layout? {
  (across, down) = (Bounds { high: room.width() }, Bounds { high: room.height() })
  spots = try plain_rows.lay(basket, across, down, 0, :widest_margin(room))
  Layout { quilt: room, spots, is_best: true }
}

// Returns the spots that leave the widest margin that it finds in the layout's quilt.
fn widen_margins(basket: Basket, layout: Layout, max_work: Int) -> List<Rect> {
  room = layout.quilt
  target = Target {
    width: Bounds { high: room.width() },
    height: Bounds { high: room.height() },
    max_work,
    aim: :widest_margin(room),
    to_beat: layout.spots,
  }

  find_layout(basket, target).spots
}

// `is_best` is true if every size that would better meet the target's aim has been ruled out.
data Layout { quilt: Rect, spots: List<Rect>, is_best: Bool }

fn Layout.transposed(self) -> Layout {
  Layout { ..self, quilt: @quilt.transposed(), spots: @spots.map(spot => spot.transposed()) }
}

// The search is much worse at wide quilts than at tall ones, since it finishes each row first. So
// if the quilt has to be wider than it's tall, it's found transposed.
fn find_layout(basket: Basket, target: Target) -> Layout {
  is_wide = match target.aim {
    :least_filler(_) => target.height.high * target.height.high < basket.area()
    :widest_margin(room) => room.width() > room.height()
  }

  if is_wide {
    search_then_try_rows(basket.transposed(), target.transposed()).transposed()
  } else {
    search_then_try_rows(basket, target)
  }
}

fn search_then_try_rows(basket: Basket, target: Target) -> Layout {
  (search, searched) = search_sizes(basket, target)
  var progress = searched

  // For wider margins, the rows were tried before the search.
  if target.aim is :least_filler(_) { try_plain_rows(basket, target, search, edit progress) }

  is_finished = progress.sizes.is_finished()
  quilt = progress.sizes.best
    else fail if is_finished { NoLayout.impossible } else { NoLayout.gave_up }
  Layout { quilt, spots: progress.spots, is_best: is_finished }
}

// Until the search is widened, its failures don't show that a size has no layout. So the sizes
// mustn't finish because of them.
spec fn is_trustworthy(sizes: Sizes, search: Search) -> Bool {
  not sizes.is_finished() or search.is_complete() or not sizes.has_failures()
}

// The rows come after the search, and lose a tie, so they never change a layout that's as good.
fn try_plain_rows(basket: Basket, target: Target, search: Search, edit progress: Progress) {
  proved require is_trustworthy(progress.sizes, search)
  claim is_trustworthy(progress.sizes, search)

  aim = target.aim
  max_cost = progress.sizes.best.map(best => aim.cost(best.width(), best.height()) - 1)
  spots = plain_rows.lay(basket, target.width, target.height, max_cost else Int.max_value(), aim)
    else return
  progress.sizes.improve(spots)
  progress.spots = spots
  if not search.is_complete() { progress.sizes.reopen(search.walk.stock) }
}

// Makes searches until every better size is ruled out, or the target's work has been done.
fn search_sizes(basket: Basket, target: Target) -> (Search, Progress) {
  claim is_trustworthy(result.1.sizes, result.0)

  var search = Search.new(basket)
  var progress = Progress.new(basket, search, target)
  loop {
    (search, progress) = crew.run(search, progress)
    if search.is_complete() or not progress.sizes.is_finished() { return (search, progress) }
    search.widen()
    progress.sizes.reopen(search.walk.stock)
  }
}
