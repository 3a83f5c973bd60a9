// What can be laid against a block, and in which order to try it.
import ./block { Block, Rooms }
import ./rack { Rack, Shape }
import ./rect { Direction, Offset, Rect }
import ./rows { Lengths }

// Trying filler everywhere makes a search much slower. It only adds layouts if patches have to be
// kept apart, and seldom better ones.
pub type Filler = where_needed | everywhere

// A move starts a block in one of the top block's rooms, whose direction is its lowest bit. The
// first eight are filler, and the rest are the rack's picks.
pub type Move = u32

// The filler, in the order that it's tried. Sashing and spacers only serve to keep patches apart.
const needed_sashing = 0  // A strip along a side of the block where a patch wasn't allowed.
const padding = 2         // It makes the block as long as its neighbor.
const other_sashing = 4
const spacer = 6  // One square, which later moves can grow.
const first_pick = 8

pub inline fn direction_of(move: Move) -> Direction {
  if move & 1 == 0 { :beside } else { :below }
}

pub inline fn is_patch(move: Move) -> Bool { move >= first_pick }

pub inline fn shape_of(move: Move, rack: Rack) -> Shape { rack.shapes[(move - first_pick) >> 1] }

pub inline fn filler_spot(move: Move, room: Rect) -> Rect {
  match move & ~1 {
    moves.padding => room
    moves.spacer => Rect { ..room, right: room.left + 1, bottom: room.top + 1 }
    _ if move & 1 == 0 => Rect { ..room, right: room.left + 1 }
    else => Rect { ..room, bottom: room.top + 1 }
  }
}

// Patches are tried by rank, and then in the rack's order. There are five ranks:
//   0     It spans its room both ways.
//   1, 2  It spans its room one way.
//   3, 4  It doesn't.
// It gets the first of a pair if it leaves gaps that other patches could fill exactly.
const rank_count = 5

// If no more picks than this fit, they're all ranked at once, and queued. If more do, it's likely
// that the first is all that will be needed, so the rack is scanned for one at a time.
const max_queued = 11

// The queue's bit 0 says that a scan is under way. Then come the bits for each rank, which stand
// for positions in `picks`, and last is the filler.
const first_filler_bit = 1 + rank_count * max_queued

// The moves that are left to try.
pub type Choices {
  pub readonly spare: Int = 0,  // How many more squares may be filler.
  across: Lengths = Lengths { bits: 1 },
  down: Lengths = Lengths { bits: 1 },
  queue: u64 = 0,
  picks: [u32; max_queued] = [0; max_queued],
  scan_rank: u16 = 0,
  scan_from: u32 = 0,
}

pub fn Choices.new() -> Choices { Choices {} }

pub inline fn Choices.is_empty(self) -> Bool { @queue == 0 }

// The sizes of a block's rooms, by direction.
pub data Sizes { widths: [Offset; 2], heights: [Offset; 2] }

pub inline fn Sizes.of(beside: Rect, below: Rect) -> Sizes {
  Sizes { widths: [beside.width(), below.width()], heights: [beside.height(), below.height()] }
}

// Replaces the moves with those against a new block.
pub inline fn Choices.gather(
  edit self,
  block: Block,
  sizes: Sizes,
  rack: Rack,
  filler: Filler,
  spare: Int,
  lengths: (Lengths, Lengths),
) {
  (@spare, @across, @down) = (spare, lengths.0, lengths.1)
  var queue = filler_moves(block, sizes, filler, spare) <<% first_filler_bit

  // The words that have any picks are listed first, so that one loop can visit all of those.
  gauge = rack.gauge(sizes.widths, sizes.heights)
  var masks = [u64(0); 16], starts = [u32(0); 16], listed = 0, count = 0
  for word in 0..rack.word_count() {
    mask = rack.fitting(gauge, word)
    (masks[listed], starts[listed]) = (mask, u32(64 * word))
    listed += Int(mask != 0)
    count += mask.count_ones()
    if count > max_queued {
      (@queue, @scan_rank, @scan_from) = (queue | 1, 0, 0)
      return
    }
  }

  var at = 0
  for i in 0..count {
    mask = masks[at]
    pick = starts[at] + u32(mask.trailing_zeros())
    masks[at] = mask & (mask -% 1)
    at += Int(mask & (mask -% 1) == 0)

    @picks[i] = pick
    (rank, is_affordable) = @rank(rack, pick, sizes)
    queue |= u64(is_affordable) <<% (1 + rank * max_queued + i)
  }

  @queue = queue
}

// Returns the rank of a pick that fits, and whether there's enough filler to spare for it.
inline fn Choices.rank(self, rack: Rack, pick: u32, sizes: Sizes) -> (Int, Bool) {
  shape = rack.shapes[pick >> 1]
  gap_beside = sizes.widths[pick & 1] - shape.width
  gap_below = sizes.heights[pick & 1] - shape.height
  filler = @across.shortfall(gap_beside) * shape.height + @down.shortfall(gap_below) * shape.width
  open_sides = Int(gap_beside != 0) + Int(gap_below != 0)
  (2 * open_sides - Int(open_sides != 0) + Int(filler != 0), filler <= @spare)
}

// Returns a bit for each move with filler that's worth trying, if no patch is refused.
inline fn filler_moves(block: Block, sizes: Sizes, filler: Filler, spare: Int) -> u64 {
  side = 1 - Int(block.direction())
  area = sizes.widths[side] * sizes.heights[side]
  var bits = u64((area > 0) & (area <= spare) & (not block.is_first())) <<% (padding + side)
  if filler is :everywhere {
    for direction in 0..2 {
      if sizes.widths[direction] == 0 or sizes.heights[direction] == 0 { continue }
      sashing = if direction == 0 { sizes.heights[0] } else { sizes.widths[1] }
      bits |= u64(sashing <= spare) <<% (other_sashing + direction)
      bits |= u64(spare >= 1) <<% (spacer + direction)
    }
  }

  bits
}

// Returns the next move against the block at this level.
pub inline fn Choices.next(edit self, rack: Rack, rooms: Rooms, level: Size) -> Move? {
  if @queue & 1 != 0 {
    sizes = Sizes.of(rooms.at(level, :beside), rooms.at(level, :below))
    if @scan(rack, sizes) is some(pick) { return first_pick + pick }
    @queue ^= 1
  }

  if @queue == 0 { return none }
  bit = @queue.trailing_zeros()
  @queue &= @queue - 1
  if bit >= first_filler_bit { return u32(bit - first_filler_bit) }
  first_pick + @picks[(bit - 1) % max_queued]
}

fn Choices.scan(edit self, rack: Rack, sizes: Sizes) -> u32? {
  gauge = rack.gauge(sizes.widths, sizes.heights)
  smaller = rack.gauge(one_less(sizes.widths), one_less(sizes.heights))
  while @scan_rank < rank_count {
    var wanted = u64.max_value() <<% (@scan_from % 64)
    for word in Int(@scan_from / 64)..rack.word_count() {
      (narrower, shorter) = (rack.narrow_enough(smaller, word), rack.short_enough(smaller, word))
      var found = wanted & rack.fitting(gauge, word) & match @scan_rank {
        0 => ~(narrower | shorter)
        1 | 2 => narrower ^ shorter
        else => narrower & shorter
      }

      while found != 0 {
        pick = u32(64 * word + found.trailing_zeros())
        if @rank(rack, pick, sizes) == (Int(@scan_rank), true) {
          @scan_from = pick + 1
          return pick
        }

        found &= found - 1
      }

      wanted = u64.max_value()
    }

    (@scan_rank, @scan_from) = (@scan_rank + 1, 0)
  }

  none
}

inline fn one_less(lengths: [Offset; 2]) -> [Offset; 2] {
  [max(lengths[0] - 1, 0), max(lengths[1] - 1, 0)]
}

// Notes that a patch wasn't allowed in a room, which makes sashing there more promising.
pub inline fn Choices.refuse(edit self, move: Move, room: Rect) {
  side = Int(move & 1)
  sashing = if side == 0 { room.height() } else { room.width() }
  @queue |= u64(sashing <= @spare) <<% (first_filler_bit + needed_sashing + side)
  @queue &= ~(u64(1) <<% (first_filler_bit + other_sashing + side))
}
