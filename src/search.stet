// Searches for a layout in one size of quilt after another, and remembers the dead ends.
//
// This misses no layout that can be sewn. The strips between parallel seams can be put in any
// order, so there's always a version in which the longest comes first, and the others are padded to
// match. Keeping patches apart can forbid that order, so then it takes `widen` to miss none.
import ./basket { Basket }
import ./dead_ends { DeadEnds, Hint }
import ./moves { Filler, Move }
import ./paged { Paged }
import ./rack { Shape }
import ./rect { Rect }
import ./sizes { Attempt }
import ./trail { Trail, entered, left }
import ./walk { Blank, Ending, Walk }

pub type Outcome =
  | found(List<Rect>)  // Where each of the basket's patches lies.
  | impossible
  | gave_up

pub data Report { outcome: Outcome, move_count: Int }

pub type Search {
  pub readonly walk: Walk,
  has_rules: Bool,
  pub readonly filler: Filler = :where_needed,
  pub readonly dead_ends: DeadEnds = DeadEnds.new(),  // It's kept from one search to the next.
}

pub fn Search.new(basket: Basket) -> Search {
  Search { walk: Walk.new(basket), has_rules: not basket.apart.is_empty() }
}

// Says whether `impossible` rules out every layout, and not just those with filler in likely
// places.
pub fn Search.is_complete(self) -> Bool { not @has_rules or @filler is :everywhere }

pub fn Search.widen(edit self) {
  claim @is_complete() and @dead_ends.is_blank()

  @filler = :everywhere
  @dead_ends.clear()  // They may not be dead ends any more.
}

pub fn Search.take_news(edit self) -> Paged<Hint> { @dead_ends.take_news() }

pub fn Search.fill(edit self, attempt: Attempt, order: [Shape]) -> Report {
  @report(@walk.run(edit @dead_ends, attempt, order, @filler))
}

fn Search.report(self, ending: Ending) -> Report {
  outcome: Outcome = match ending {
    :found => :found(@walk.spots())
    :impossible => :impossible
    :gave_up => :gave_up
  }

  Report { outcome, move_count: @walk.move_count }
}

// Does just what `fill` would, given a scout's trail for the same size and order. It only walks
// where the scout was wrong about a dead end, and past the end of the trail.
pub fn Search.follow(edit self, attempt: Attempt, order: [Shape], trail: Trail) -> Report {
  last_lookup = trail.last_lookup()
  if last_lookup == 0 or @dead_ends.has(trail.marks.at(0).remainder()) {
    return @fill(attempt, order)
  }

  // `extra` is how many more moves the real search has made than the scout had.
  var at: u32 = 1, extra = 0, route = Route {}
  loop {
    allowed = attempt.max_moves - extra
    is_long_enough = trail.ending is :gave_up and trail.move_count >= allowed
    end = if is_long_enough { trail.marks.size } else { last_lookup }
    at = trail.confirm(edit @dead_ends, at, end, allowed)
    if at == trail.marks.size or trail.marks.at(at).moves_before() >= allowed {
      trail.retract(edit @dead_ends, at, trail.marks.size)
      return Report { outcome: :gave_up, move_count: attempt.max_moves }
    }

    moves_made = trail.marks.at(at).moves_before() + 1
    is_dead_end = @dead_ends.has(trail.marks.at(at).remainder())
    if is_dead_end and at < last_lookup and trail.exit_of(at) is some(exit) and exit < last_lookup {
      extra -= trail.marks.at(exit).moves_before() - moves_made
      trail.retract(edit @dead_ends, at, exit + 1)
      at = exit + 1
      continue
    }

    @catch_up(edit route, trail, at, attempt, order)
    level = @walk.level
    @walk.retrace(trail.marks.at(at).move())
    @walk.move_count = moves_made + extra
    if is_dead_end { @walk.back_down(level) }

    is_off_trail = is_dead_end or at == last_lookup
    ending = @walk.explore(edit @dead_ends, if is_off_trail { 0 } else { level }, attempt.max_moves)
    if is_off_trail or ending is not :impossible {
      trail.retract(edit @dead_ends, at, trail.marks.size)
      return @report(ending)
    }

    (at, extra) = (at + 1, @walk.move_count - moves_made)
  }
}

// The moves that a scout had made and not taken back, as it came to the mark at `reached`.
type Route { moves: List<Move> = [], reached: u32 = 0 }

// Moves the route and the walk along the trail, to just before the mark at `to`.
fn Search.catch_up(
  edit self,
  edit route: Route,
  trail: Trail,
  to: u32,
  attempt: Attempt,
  order: [Shape],
) {
  if route.reached == 0 {
    var blank = Blank {}
    _ = @walk.begin(edit blank, attempt, order, @filler)
    route.reached = 1
  }

  var kept = route.moves.size
  for at in route.reached..to {
    mark = trail.marks.at(at)
    if mark.action() == entered { route.moves.push(mark.move()) }
    if mark.action() == left { _ = route.moves.pop() }
    kept = min(kept, route.moves.size)
  }

  route.reached = to
  @walk.back_down(u32(1 + kept))
  for move in route.moves[kept..] { @walk.retrace(move) }
}
