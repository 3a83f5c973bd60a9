// Searches for a layout in one size of quilt after another, and remembers the dead ends.
//
// This misses no layout that can be sewn. The strips between parallel seams can be put in any
// order, so there's always a version in which the longest comes first, and the others are padded to
// match. Keeping patches apart can forbid that order, so then it takes `widen` to miss none.
import ./basket { Basket }
import ./dead_ends { DeadEnds }
import ./moves { Filler }
import ./rack { Shape }
import ./rect { Rect }
import ./sizes { Attempt }
import ./walk { Walk }

pub type Outcome =
  | found(List<Rect>)  // Where each of the basket's patches lies.
  | impossible
  | gave_up

pub data Report { outcome: Outcome, move_count: Int }

pub type Search {
  pub readonly walk: Walk,
  has_rules: Bool,
  filler: Filler = :where_needed,
  dead_ends: DeadEnds = DeadEnds.new(),  // It's kept from one search to the next.
}

pub fn Search.new(basket: Basket) -> Search {
  Search { walk: Walk.new(basket), has_rules: not basket.apart.is_empty() }
}

// Says whether `impossible` rules out every layout, and not just those with filler in likely
// places.
pub fn Search.is_complete(self) -> Bool { not @has_rules or @filler is :everywhere }

pub fn Search.widen(edit self) {
  claim @is_complete()

  @filler = :everywhere
  @dead_ends.clear()  // They may not be dead ends any more.
}

pub fn Search.fill(edit self, attempt: Attempt, order: [Shape]) -> Report {
  ending = if @walk.begin(edit @dead_ends, attempt.width, attempt.height, order, @filler) {
    @walk.explore(edit @dead_ends, 0, attempt.max_moves)
  } else {
    :impossible
  }

  outcome: Outcome = match ending {
    :found => :found(@walk.spots())
    :impossible => :impossible
    :gave_up => :gave_up
  }

  Report { outcome, move_count: @walk.move_count }
}
