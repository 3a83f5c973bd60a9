// Searches for a layout in one size of quilt after another, and remembers the dead ends.
//
// This misses no layout that can be sewn. The strips between parallel seams can be put in any
// order, so there's always a version in which the longest comes first, and the others are padded to
// match. Keeping patches apart can forbid that order, so then it takes `widen` to miss none.
import random
import ./basket { Basket, Side }
import ./dead_ends { DeadEnds }
import ./moves { Filler }
import ./rack { Shape }
import ./rect { Rect }
import ./walk { Walk }

pub type Outcome =
  | found(List<Rect>)  // Where each of the basket's patches lies.
  | impossible
  | gave_up

pub data Report { outcome: Outcome, work: Int }

pub type Search {
  pub readonly walk: Walk,
  patch_count: Size,
  rule_count: Size,
  filler: Filler = :where_needed,
  dead_ends: DeadEnds = DeadEnds.new(),  // It's kept from one search to the next.
  order: List<Shape>,
  rng: random.Rng = random.new(2),
}

pub fn Search.new(basket: Basket) -> Search {
  walk = Walk.new(basket)
  Search {
    order: walk.stock.rack.shapes,
    walk,
    patch_count: basket.patches.size,
    rule_count: basket.apart.size,
  }
}

// Says whether `impossible` rules out every layout, and not just those with filler in likely
// places.
pub fn Search.is_complete(self) -> Bool { @rule_count == 0 or @filler is :everywhere }

pub fn Search.widen(edit self) {
  claim @is_complete()

  @filler = :everywhere
  @dead_ends.clear()  // They may not be dead ends any more.
}

// For each unit of patience, it makes enough moves to lay all of the patches a few times over.
pub fn Search.fill(edit self, width: Side, height: Side, patience: Int) -> Report {
  shuffle(edit @order, edit @rng)
  ending = if @walk.begin(edit @dead_ends, width, height, @order, @filler) {
    @walk.explore(edit @dead_ends, 0, patience * (50 + 2 * @patch_count))
  } else {
    :impossible
  }

  outcome: Outcome = match ending {
    :found => :found(@walk.spots())
    :impossible => :impossible
    :gave_up => :gave_up
  }

  Report { outcome, work: @work(width, height) }
}

// Puts the shapes in a new order, so that each search takes a different path. Large ones tend to go
// first, since small ones are easier to fit in at the end.
fn shuffle(edit order: List<Shape>, edit rng: random.Rng) {
  spread = 16 << rng.below(6)
  var ranked =
    order.map(shape => (Int(shape.width) * shape.height * (32 + rng.below(spread)), shape))
  ranked.sort_by_int(((rank, _)) => -rank)
  order = ranked.map(((_, shape)) => shape)
}

// The weights decide how many searches an effort buys, so changing one changes the layouts.
fn Search.work(self, width: Side, height: Side) -> Int {
  board_words = height * width.ceil_div(64)
  shapes = @order.size
  setup = 1000 + 50 * shapes + 2 * @rule_count * (50 + board_words)
  setup + @walk.move_count * (200 + 2 * shapes + 10 * @rule_count + board_words)
}
