// What can be laid against a block, and in which order to try it.
import ./block { Block }
import ./neighbors { Neighbors }
import ./rack { Shape }
import ./rect { Direction, Rect }
import ./rows { Lengths }
import ./stock { Stock }

// A move starts a block in `spot`, against the top one. It's filler if it has no shape.
pub data Move { direction: Direction, spot: Rect, shape: Shape? = none }

// The moves are tried in this order. Those with sashing or a spacer are only needed to keep patches
// apart.
type Stage =
  | patches
  | needed_sashing  // A strip of filler along a side of the block where a patch wasn't allowed.
  | padding         // Filler that makes the block as long as its neighbor.
  | other_sashing
  | spacer  // One square of filler, which later moves can grow.

// Trying filler everywhere makes a search much slower. It only adds layouts if patches have to be
// kept apart, and seldom better ones.
pub type Filler = where_needed | everywhere

const best_rank = 5

// The moves that are left to try. It holds a position and not a list, since there's one of these
// for every patch that has been laid.
pub type Choices {
  pub readonly spare: Int,  // How many more squares may be filler.
  across: Lengths,
  down: Lengths,
  stage: Stage = :patches,
  tried: Size = 0,
  rank: Int = best_rank,                    // Each pass over the shapes offers those of one rank.
  next_rank: Int = -1,                      // The best of the lower ranks that this pass has seen.
  was_refused: [Bool; 2] = [false, false],  // By direction.
}

pub fn Choices.new(spare: Int, across: Lengths, down: Lengths) -> Choices {
  Choices { spare, across, down }
}

pub fn Choices.next(
  edit self,
  block: Block,
  rooms: [Rect; 2],
  stock: Stock,
  neighbors: Neighbors,
  filler: Filler,
) -> Move? {
  loop {
    move = if @stage is :patches {
      @next_patch(rooms, stock, neighbors)
    } else {
      @next_filler(block, rooms)
    }

    if move is not none { return move }

    @tried = 0
    @stage = match @stage {
      :patches if @next_rank >= 0 => {
        @rank = replace(edit @next_rank, -1)
        :patches
      }
      :patches => :needed_sashing
      :needed_sashing => :padding
      :padding if filler is :everywhere => :other_sashing
      :other_sashing => :spacer
      :padding | :spacer => return none
    }
  }
}

// Whatever is laid is tried in both directions, so `tried` goes up by two for each shape.
const directions = [Direction.beside, Direction.below]

fn Choices.next_patch(edit self, rooms: [Rect; 2], stock: Stock, neighbors: Neighbors) -> Move? {
  var found: Move? = none
  stock.rack.scan(@tried / 2, rooms[0], rooms[1], position => {
    shape = stock.rack.shapes[position]
    for side, room in rooms {
      rank = @rank_of(shape, room) else continue
      if rank < @rank { @next_rank = max(@next_rank, rank) }
      if rank != @rank or 2 * position + side < @tried { continue }

      spot = Rect.at(room.left, room.top, shape.width, shape.height)
      if neighbors.allow(stock.rules(shape), spot) {
        @tried = 2 * position + side + 1
        found = Move { direction: directions[side], spot, shape }
        return true
      }

      @was_refused[side] = true
    }

    false
  })

  found
}

// A patch ranks higher for each way that it spans the room, and then for leaving gaps that other
// patches could fill exactly. It has no rank if it doesn't fit, or would need too much filler.
inline fn Choices.rank_of(self, shape: Shape, room: Rect) -> Int? {
  gap_beside = room.width() - shape.width
  gap_below = room.height() - shape.height
  if gap_beside < 0 or gap_below < 0 { return none }

  filler = @across.shortfall(gap_beside) * shape.height + @down.shortfall(gap_below) * shape.width
  if filler > @spare { return none }
  2 * Int(gap_beside == 0) + 2 * Int(gap_below == 0) + Int(filler == 0)
}

fn Choices.next_filler(edit self, block: Block, rooms: [Rect; 2]) -> Move? {
  while @tried < 2 {
    side = @tried
    @tried += 1
    direction = directions[side]
    room = rooms[side]
    if room.is_empty() { continue }

    was_refused = @was_refused[side]
    spot = match @stage {
      :needed_sashing if was_refused => sashing(room, direction)
      :padding if direction != block.direction() and not block.is_first() => room
      :other_sashing if not was_refused => sashing(room, direction)
      :spacer => Rect.at(room.left, room.top, 1, 1)
      else => continue
    }

    if spot.area() <= @spare { return Move { direction, spot } }
  }

  none
}

fn sashing(room: Rect, direction: Direction) -> Rect {
  match direction {
    :beside => Rect { ..room, right: room.left + 1 }
    :below => Rect { ..room, bottom: room.top + 1 }
  }
}
