// What can be laid against a block, and in which order to try it.
import ./block { Rooms, Spot, Way }
import ./rack { Rack, Ranks, Shape, Space, rank_count }
import ./rows { Lengths }

// Trying filler everywhere makes a search much slower. It only adds layouts if patches have to be
// kept apart, and seldom better ones.
pub type Filler = where_needed | everywhere

// A move starts a block in one of the top block's rooms, whose way is its lowest bit. The
// first eight are filler, and the rest are the rack's picks.
pub type Move = u32

// The filler, in the order that it's tried. Strips, which are one square thick, and spacers only
// serve to keep patches apart.
const needed_strip = 0  // It runs along a side of the block where a patch wasn't allowed.
const padding = 2       // It makes the block as long as its neighbor.
const other_strip = 4
const spacer = 6  // One square, which later moves can grow.
const first_pick = 8

pub inline fn way_of(move: Move) -> Way { move & 1 }

pub inline fn is_patch(move: Move) -> Bool { move >= first_pick }

pub inline fn shape_of(move: Move, rack: Rack) -> Shape { rack.shapes[(move - first_pick) >> 1] }

pub inline fn filler_spot(move: Move, room: Spot) -> Spot {
  match move & ~1 {
    moves.padding => room
    moves.spacer => Spot { ..room, width: 1, height: 1 }
    else => strip(room, way_of(move))
  }
}

inline fn strip(room: Spot, way: Way) -> Spot {
  if way == 0 { Spot { ..room, width: 1 } } else { Spot { ..room, height: 1 } }
}

// Patches are tried by rank, and then in the rack's order. A rack of up to this many shelves is
// ranked all at once. A larger one is ranked this many at a time, in a pass for each rank.
const shelves_at_once = 8

// The low bits of a queue say which ranks of which shelves have picks, as `Rack.rank` returns them.
// The next says that there are more shelves to rank, and the rest are the filler.
const more_bit = 8 * rank_count
const first_filler_bit = more_bit + 1

// The moves that are left to try against one block.
type Queue {
  bits: u64 = 0,
  // These are only for a large rack.
  first_shelf: u32 = 0,
  rank: u8 = 0,
  across: Lengths = Lengths { bits: 1 },
  down: Lengths = Lengths { bits: 1 },
}

// The moves that are left to try at each level of the search.
pub type Choices {
  queues: List<Queue> = [],
  ranks: List<Ranks> = [],
  ranks_per_level: ShelfCount,
  is_large: Bool,
}

type ShelfCount = Int where 0 <= it <= shelves_at_once

pub fn Choices.new(rack: Rack) -> Choices {
  Choices {
    ranks_per_level: min(rack.shelf_count(), shelves_at_once),
    is_large: rack.shelf_count() > shelves_at_once,
  }
}

pub fn Choices.reserve(edit self, levels: Size) {
  @queues.grow_to(levels, Queue {})
  @ranks.grow_to(levels * @ranks_per_level, [0; rank_count])
}

// Replaces a level's moves with those against a new block, which lies that way from its neighbor.
// Returns whether there are any. Inlined in the walk, this would get no version for AVX-512.
pub simd fn Choices.gather(
  edit self,
  level: u32,
  way: Way,
  space: Space,
  rack: Rack,
  filler: Filler,
) -> Bool {
  var bits = filler_moves(way, space, filler) <<% first_filler_bit
  if @is_large {
    @queues[level] = Queue { bits, across: space.across, down: space.down }
    @rank_more(level, space, rack)
    return @queues[level].bits != 0
  }

  start = @ranks_per_level * level
  bits |= rack.rank(space, 0, edit @ranks[start..start + @ranks_per_level])
  @queues[level].bits = bits
  bits != 0
}

// Queues a large rack's picks of one rank, from the next shelves that have any.
simd fn Choices.rank_more(edit self, level: u32, space: Space, rack: Rack) {
  edit queue = @queues[level]
  start = @ranks_per_level * level
  while queue.rank < rank_count {
    count = min(rack.shelf_count() - queue.first_shelf, shelves_at_once)
    found = rack.rank(space, queue.first_shelf, edit @ranks[start..start + count])
    wanted = found & (0xff <<% (8 * Int(queue.rank)))
    if wanted != 0 {
      queue.bits |= wanted | (1 << more_bit)
      return
    }

    queue.pass_shelves(rack)
  }
}

fn Queue.pass_shelves(edit self, rack: Rack) {
  @first_shelf += shelves_at_once
  if @first_shelf >= rack.shelf_count() { (@rank, @first_shelf) = (@rank + 1, 0) }
}

// Returns a bit for each move with filler that's worth trying, if no patch is refused.
inline fn filler_moves(way: Way, space: Space, filler: Filler) -> u64 {
  area = if way == 0 { space.below.area() } else { space.beside.area() }
  var bits = u64((area > 0) & (area <= space.spare)) <<% (padding + (way ^ 1))
  if filler is :everywhere {
    bits |= unlikely_moves(space.beside, 0, space.spare)
      | unlikely_moves(space.below, 1, space.spare)
  }

  bits
}

inline fn unlikely_moves(room: Spot, way: Way, spare: u32) -> u64 {
  if room.area() == 0 { return 0 }
  (u64(strip(room, way).area() <= spare) <<% (other_strip + way))
    | (u64(spare >= 1) <<% (spacer + way))
}

// Returns the next move against the block at this level.
pub inline fn Choices.next(edit self, level: u32, spare: u32, rack: Rack, rooms: Rooms) -> Move? {
  loop {
    edit queue = @queues[level]
    if queue.bits == 0 { return none }
    bit = queue.bits.trailing_zeros()
    if bit < more_bit {
      edit picks = @ranks[@ranks_per_level * level + bit % 8][bit / 8]
      move = u32(first_pick + 64 * (queue.first_shelf + bit % 8) + picks.trailing_zeros())
      picks &= picks -% 1
      queue.bits ^= u64(picks == 0) <<% bit
      return move
    }

    queue.bits &= queue.bits - 1
    if bit != more_bit { return u32(bit - first_filler_bit) }

    @go_on(level, spare, rack, rooms)
  }
}

fn Choices.go_on(edit self, level: u32, spare: u32, rack: Rack, rooms: Rooms) {
  edit queue = @queues[level]
  queue.pass_shelves(rack)
  (beside, below) = (rooms.at(level, 0), rooms.at(level, 1))
  @rank_more(level, Space { beside, below, across: queue.across, down: queue.down, spare }, rack)
}

// Notes that a patch wasn't allowed in a room, which makes a strip there more promising.
pub inline fn Choices.refuse(edit self, level: u32, way: Way, room: Spot, spare: u32) {
  length = if way == 0 { room.height } else { room.width }
  edit bits = @queues[level].bits
  bits |= u64(length <= spare) <<% (first_filler_bit + needed_strip + way)
  bits &= ~(u64(1) <<% (first_filler_bit + other_strip + way))
}
