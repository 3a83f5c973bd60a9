// What can be laid against a block, and in which order to try it.
import hint
import ./block { Block, Rooms }
import ./rack { Rack, Ranks, Shape, Space, rank_count }
import ./rect { Direction, Offset, Rect }
import ./rows { Lengths }

// Trying filler everywhere makes a search much slower. It only adds layouts if patches have to be
// kept apart, and seldom better ones.
pub type Filler = where_needed | everywhere

// A move starts a block in one of the top block's rooms, whose direction is its lowest bit. The
// first eight are filler, and the rest are the rack's picks.
pub type Move = u32

// The filler, in the order that it's tried. Sashing and spacers only serve to keep patches apart.
const needed_sashing = 0  // A strip along a side of the block where a patch wasn't allowed.
const padding = 2         // It makes the block as long as its neighbor.
const other_sashing = 4
const spacer = 6  // One square, which later moves can grow.
const first_pick = 8

pub inline fn direction_of(move: Move) -> Direction {
  if move & 1 == 0 { :beside } else { :below }
}

pub inline fn is_patch(move: Move) -> Bool { move >= first_pick }

pub inline fn shape_of(move: Move, rack: Rack) -> Shape { rack.shapes[(move - first_pick) >> 1] }

pub inline fn filler_spot(move: Move, room: Rect) -> Rect {
  match move & ~1 {
    moves.padding => room
    moves.spacer => Rect { ..room, right: room.left + 1, bottom: room.top + 1 }
    _ if move & 1 == 0 => Rect { ..room, right: room.left + 1 }
    else => Rect { ..room, bottom: room.top + 1 }
  }
}

// Patches are tried by rank, and then in the rack's order. A rack of up to this many shelves is
// ranked all at once. A larger one is ranked this many at a time, in a pass for each rank.
const shelves_at_once = 8

// The low bits of a queue say which ranks of which shelves have picks, as `Rack.rank` returns them.
// The next says that there are more shelves to rank, and the rest are the filler.
const more_bit = 8 * rank_count
const first_filler_bit = more_bit + 1

// The moves that are left to try against one block.
type Queue {
  bits: u64 = 0,
  first_shelf: Size = 0,
  // These are only for a large rack.
  rank: Size = 0,
  across: Lengths = Lengths { bits: 1 },
  down: Lengths = Lengths { bits: 1 },
}

// The moves that are left to try at each level of the search.
pub type Choices {
  queues: List<Queue> = [],
  ranks: List<Ranks> = [],
  ranks_per_level: ShelfCount,
  is_large: Bool,
}

type ShelfCount = Int where 0 <= it <= shelves_at_once

pub fn Choices.new(rack: Rack) -> Choices {
  Choices {
    ranks_per_level: min(rack.shelf_count(), shelves_at_once),
    is_large: rack.shelf_count() > shelves_at_once,
  }
}

pub fn Choices.reserve(edit self, levels: Size) {
  @queues.grow_to(levels, Queue {})
  @ranks.grow_to(levels * @ranks_per_level, [0; rank_count])
}

// Replaces a level's moves with those against a new block.
pub inline fn Choices.gather(
  edit self,
  level: Size,
  block: Block,
  space: Space,
  rack: Rack,
  filler: Filler,
) {
  bits = filler_moves(block, space, filler) <<% first_filler_bit
  if @is_large {
    @queues[level] = Queue { bits, across: space.across, down: space.down }
    return @rank_more(level, space, rack)
  }

  start = level * @ranks_per_level
  @queues[level].bits = bits | rack.rank(space, 0, edit @ranks[start..start + @ranks_per_level])
}

// Queues a large rack's picks of one rank, from the next shelves that have any.
simd fn Choices.rank_more(edit self, level: Size, space: Space, rack: Rack) {
  hint.no_inline()
  edit queue = @queues[level]
  start = level * @ranks_per_level
  while queue.rank < rank_count {
    count = min(rack.shelf_count() - queue.first_shelf, shelves_at_once)
    found = rack.rank(space, queue.first_shelf, edit @ranks[start..start + count])
    wanted = found & (0xff <<% (8 * queue.rank))
    if wanted != 0 {
      queue.bits |= wanted | (1 << more_bit)
      return
    }

    queue.pass_shelves(rack)
  }
}

fn Queue.pass_shelves(edit self, rack: Rack) {
  @first_shelf += shelves_at_once
  if @first_shelf >= rack.shelf_count() { (@rank, @first_shelf) = (@rank + 1, 0) }
}

// Returns a bit for each move with filler that's worth trying, if no patch is refused.
inline fn filler_moves(block: Block, space: Space, filler: Filler) -> u64 {
  side = 1 - Int(block.direction())
  area = space.widths[side] * space.heights[side]
  var bits = u64((area > 0) & (area <= space.spare) & (not block.is_first())) <<% (padding + side)
  if filler is :everywhere {
    for direction in 0..2 {
      if space.widths[direction] == 0 or space.heights[direction] == 0 { continue }
      sashing = if direction == 0 { space.heights[0] } else { space.widths[1] }
      bits |= u64(sashing <= space.spare) <<% (other_sashing + direction)
      bits |= u64(space.spare >= 1) <<% (spacer + direction)
    }
  }

  bits
}

// Returns the next move against the block at this level.
pub inline fn Choices.next(edit self, level: Size, spare: Size, rack: Rack, rooms: Rooms) -> Move? {
  loop {
    edit queue = @queues[level]
    if queue.bits == 0 { return none }
    bit = queue.bits.trailing_zeros()
    if bit < more_bit {
      edit picks = @ranks[level * @ranks_per_level + bit % 8][bit / 8]
      move = u32(first_pick + 64 * (queue.first_shelf + bit % 8) + picks.trailing_zeros())
      picks &= picks -% 1
      queue.bits ^= u64(picks == 0) <<% bit
      return move
    }

    queue.bits &= queue.bits - 1
    if bit != more_bit { return u32(bit - first_filler_bit) }

    queue.pass_shelves(rack)
    (beside, below) = (rooms.at(level, :beside), rooms.at(level, :below))
    @rank_more(level, space_of(beside, below, (queue.across, queue.down), spare), rack)
  }
}

pub inline fn space_of(
  beside: Rect,
  below: Rect,
  lengths: (Lengths, Lengths),
  spare: Size,
) -> Space {
  Space {
    widths: [beside.width(), below.width()],
    heights: [beside.height(), below.height()],
    across: lengths.0,
    down: lengths.1,
    spare,
  }
}

// Notes that a patch wasn't allowed in a room, which makes sashing there more promising.
pub inline fn Choices.refuse(edit self, level: Size, move: Move, room: Rect, spare: Size) {
  side = Int(move & 1)
  sashing = if side == 0 { room.height() } else { room.width() }
  edit bits = @queues[level].bits
  bits |= u64(sashing <= spare) <<% (first_filler_bit + needed_sashing + side)
  bits &= ~(u64(1) <<% (first_filler_bit + other_sashing + side))
}
