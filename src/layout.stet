// Finds where the patches lie, by many short searches in the sizes that would beat the best layout
// so far. If plain rows or columns do better than all of those, it takes them instead.
import ./basket { Basket }
import ./crew { Progress }
import ./goal { NoLayout }
import ./plain_rows
import ./rect { Rect }
import ./search { Search }
import ./sizes { Sizes }
import ./target { Target }

// `is_best` is true if every size that would better meet the target's aim has been ruled out.
pub data Layout { quilt: Rect, spots: List<Rect>, is_best: Bool }

fn Layout.transposed(self) -> Layout {
  Layout { ..self, quilt: @quilt.transposed(), spots: @spots.map(spot => spot.transposed()) }
}

// The search is much worse at wide quilts than at tall ones, since it finishes each row first. So
// if the quilt has to be wider than it's tall, it's found transposed.
pub fn find_layout(basket: Basket, target: Target) -> Layout {
  is_wide = match target.aim {
    :least_filler(_) => target.height.high * target.height.high < basket.area()
    :widest_margin(room) => room.width() > room.height()
  }

  if is_wide {
    search_then_try_rows(basket.transposed(), target.transposed()).transposed()
  } else {
    search_then_try_rows(basket, target)
  }
}

fn search_then_try_rows(basket: Basket, target: Target) -> Layout {
  (search, searched) = search_sizes(basket, target)
  var progress = searched

  // For wider margins, the rows were tried before the search.
  if target.aim is :least_filler(_) { try_plain_rows(basket, target, search, edit progress) }

  is_finished = progress.sizes.is_finished()
  quilt = progress.sizes.best
    else fail if is_finished { NoLayout.impossible } else { NoLayout.gave_up }
  Layout { quilt, spots: progress.spots, is_best: is_finished }
}

// Until the search is widened, its failures don't show that a size has no layout. So the sizes
// mustn't finish because of them.
spec fn is_trustworthy(sizes: Sizes, search: Search) -> Bool {
  not sizes.is_finished() or search.is_complete() or not sizes.has_failures()
}

// The rows come after the search, and lose a tie, so they never change a layout that's as good.
fn try_plain_rows(basket: Basket, target: Target, search: Search, edit progress: Progress) {
  proved require is_trustworthy(progress.sizes, search)
  claim is_trustworthy(progress.sizes, search)

  aim = target.aim
  max_cost = progress.sizes.best.map(best => aim.cost(best.width(), best.height()) - 1)
  spots = plain_rows.lay(basket, target.width, target.height, max_cost else Int.max_value(), aim)
    else return
  progress.sizes.improve(spots)
  progress.spots = spots
  if not search.is_complete() { progress.sizes.reopen(search.walk.stock) }
}

// Makes searches until every better size is ruled out, or the target's work has been done.
fn search_sizes(basket: Basket, target: Target) -> (Search, Progress) {
  claim is_trustworthy(result.1.sizes, result.0)

  var search = Search.new(basket)
  var progress = Progress.new(basket, search, target)
  loop {
    (search, progress) = crew.run(search, progress)
    if search.is_complete() or not progress.sizes.is_finished() { return (search, progress) }
    search.widen()
    progress.sizes.reopen(search.walk.stock)
  }
}
