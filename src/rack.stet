// The shapes in the order that they're to be tried, on shelves that are ranked 32 shapes at a time.
// A pick is a shape and a direction to lay it in, numbered 2 * position + direction. In a shelf's
// masks and rows, bit or lane i stands for its ith pick.
import masks { bitmask_x64 }
import ./block { Spot }
import ./grid { max_side }
import ./rows { Lengths }

pub type Length = u16 where it <= max_side

// One way to lay a patch of some kind.
pub data Shape { kind: u32, width: Length, height: Length }

const shapes_per_shelf = 32

type Shelf { widths: [u8; 64] = [0; 64], heights: [u8; 64] = [0; 64], available: u64 }

pub type Rack {
  pub readonly shapes: List<Shape>,
  shelves: List<Shelf>,
  // The shelves only have the shapes' sizes if bytes are enough for all of them.
  is_in_bytes: Bool,
  by_kind: List<Places>,
}
  claim @shapes.size <= shapes_per_shelf * @shelves.size
  claim if @is_in_bytes {
    every i, shape in @shapes { is_on_shelf(@shelves, i, shape) }
  }

spec fn is_on_shelf(shelves: [Shelf], position: Int, shape: Shape) -> Bool {
  shelf = shelves.get(position / shapes_per_shelf) else return false
  lane = 2 * position.floor_mod(shapes_per_shelf)
  shelf.widths[lane] == shelf.widths[lane + 1] == shape.width
    and shelf.heights[lane] == shelf.heights[lane + 1] == shape.height
    and max(shape.width, shape.height) <= max_byte_side
}

// Where a kind's shapes are. One that's taller than it's wide goes second, and a kind has at most
// one of each. Where it has none, there are no picks.
type Places { shelves: [u32; 2] = [0, 0], picks: [u64; 2] = [0, 0] }

// In a room of 255 squares, a side of up to this leaves a gap that's too long to need filler. So
// it ranks just as it would in any larger room.
const max_byte_side = 255 - 64

type ByteSide = Int where 0 <= it <= max_byte_side

// All of the shapes start out available.
pub fn Rack.new(shapes: [Shape], kind_count: Size) -> Rack {
  var rack = Rack {
    shapes: List.filled(shapes.size, Shape { kind: 0, width: 0, height: 0 }),
    shelves: List.filled_by(shapes.size.ceil_div(shapes_per_shelf), shelf => Shelf {
      available: u64.max_value() >> max(64 * (shelf + 1) - 2 * shapes.size, 0),
    }),
    is_in_bytes: shapes.all(shape => max(shape.width, shape.height) <= max_byte_side),
    by_kind: List.filled(kind_count, Places {}),
  }

  rack.arrange(shapes)
  rack
}

// Puts the same shapes in another order, while they're all available.
pub fn Rack.arrange(edit self, order: [Shape]) {
  @shapes.copy_from(order)
  for i, shape in order {
    (number, lane) = (i / shapes_per_shelf, 2 * (i % shapes_per_shelf))
    edit places = @by_kind[shape.kind]
    which = Int(shape.width < shape.height)
    (places.shelves[which], places.picks[which]) = (u32(number), u64(3) << lane)
    if not @is_in_bytes { continue }

    edit shelf = @shelves[number]
    (width, height) = (u8(ByteSide(shape.width)), u8(ByteSide(shape.height)))
    (shelf.widths[lane], shelf.widths[lane + 1]) = (width, width)
    (shelf.heights[lane], shelf.heights[lane + 1]) = (height, height)
  }
}

// Makes a kind's shapes unavailable, or available again.
pub inline fn Rack.flip_if(edit self, kind: u32, is_wanted: Bool) {
  places = @by_kind[kind]
  wanted = 0 -% u64(is_wanted)
  @shelves[places.shelves[0]].available ^= places.picks[0] & wanted
  @shelves[places.shelves[1]].available ^= places.picks[1] & wanted
}

pub inline fn Rack.shelf_count(self) -> Size { @shelves.size }

// What a pick is judged by: the room in each direction, the lengths that could fill the
// gaps that it leaves, and how many more squares may be filler.
pub data Space { beside: Spot, below: Spot, across: Lengths, down: Lengths, spare: u32 }

// The shape fits the room in that direction, and the gaps that it leaves there may be filled.
spec fn Space.admits(self, shape: Shape, direction: Int) -> Bool {
  opaque

  room = if direction == 0 { @beside } else { @below }
  shape.width <= room.width
    and shape.height <= room.height
    and @across.shortfall(room.width - shape.width) * shape.height
        + @down.shortfall(room.height - shape.height) * shape.width
      <= @spare
}

// The kth pick of this shelf is available, and could be part of a layout.
spec fn Rack.is_worth_trying(self, space: Space, number: Int, k: Int) -> Bool {
  shelf = @shelves.get(number) else return false
  shape = @shapes.get(number * shapes_per_shelf + k / 2) else return false
  has_bit(shelf.available, k) and space.admits(shape, k % 2)
}

// Each pick of the ith shelf from `first` that's worth trying has a rank, which the summary shows.
spec fn Rack.has_ranked(
  self,
  space: Space,
  first: Int,
  i: Int,
  ranks: Ranks,
  summary: u64,
) -> Bool {
  every k in 0..64 {
    if @is_worth_trying(space, first + i, k) {
      any rank in 0..rank_count { has_bit(ranks[rank], k) and has_bit(summary, 8 * rank + i) }
    }
  }
}

// A shelf's picks that fit their room and don't need too much filler, by rank:
//   0     It spans its room both ways.
//   1, 2  It spans its room one way.
//   3, 4  It doesn't.
// It gets the first of a pair if it leaves gaps that other patches could fill exactly.
pub type Ranks = [u64; rank_count]

pub const rank_count = 5

// Ranks as many shelves as `out` has room for, from `first` on, and at most eight. Bit
// 8 * rank + i of the result says whether out[i] has any picks of that rank. If it has none at all,
// it may be left as it was.
pub inline fn Rack.rank(self, space: Space, first: Size, edit out: [Ranks]) -> u64 {
  require out.size <= 8
  claim every i, ranks in out { @has_ranked(space, first, i, ranks, result) }

  if not @is_in_bytes { return @rank_singly(space, first, edit out) }
  shelves = @shelves[first..first + out.size]
  (across, down) = (space.across.shortfalls(), space.down.shortfalls())
  (widths, heights) = (
    lanes_of(space.beside.width, space.below.width),
    lanes_of(space.beside.height, space.below.height),
  )
  spare = u16(min(space.spare, u16.max_value()))

  var summary: u64 = 0
  for i, shelf in shelves {
    invariant every done in 0..i { @has_ranked(space, first, done, out[done], summary) }

    // Cutting the rooms down to bytes loses no pick.
    prove every k in 0..64 {
      if @is_worth_trying(space, first + i, k) {
        has_bit(shelf.available, k)
          and shelf.widths[k] <= widths[k]
          and shelf.heights[k] <= heights[k]
          and shortfall(across, widths[k] -% shelf.widths[k]) * shelf.heights[k]
              + shortfall(down, heights[k] -% shelf.heights[k]) * shelf.widths[k]
            <= spare
      }
    } by {
      spec shape = @shapes[(first + i) * shapes_per_shelf + k / 2]
      prove shelf.widths[k] == shape.width and shelf.heights[k] == shape.height
    }

    if shelf.available == 0 { continue }
    fitting = bitmask_x64(k => (shelf.widths[k] <= widths[k]) & (shelf.heights[k] <= heights[k]))
    if shelf.available & fitting == 0 { continue }

    var beside = [u8(0); 64], below = [u8(0); 64], filler = [u16(0); 64]
    for k in 0..64 { beside[k] = shortfall(across, widths[k] -% shelf.widths[k]) }
    for k in 0..64 { below[k] = shortfall(down, heights[k] -% shelf.heights[k]) }
    for k in 0..64 {
      // Each is under 64 * 256, so the sum can't wrap.
      filler[k] = (u16(beside[k]) * u16(shelf.heights[k])) +% (u16(below[k]) * u16(shelf.widths[k]))
    }

    usable = shelf.available & fitting & bitmask_x64(k => filler[k] <= spare)
    prove every k in 0..64 {
      if @is_worth_trying(space, first + i, k) { has_bit(usable, k) }
    }

    found = sort_picks(
      usable: usable,
      exact: bitmask_x64(k => beside[k] | below[k] == 0),
      as_wide: bitmask_x64(k => shelf.widths[k] == widths[k]),
      as_tall: bitmask_x64(k => shelf.heights[k] == heights[k]),
      ranks: edit out[i],
    )
    summary = add_shelf(summary, found, i)
  }

  summary
}

inline fn lanes_of(beside: u16, below: u16) -> [u8; 64] {
  claim every k in 0..64 {
    result[k] == min(if k % 2 == 0 { beside } else { below }, 255)
  }

  pair = [u8(min(beside, 255)), u8(min(below, 255))]
  var lanes = [u8(0); 64]
  for k in 0..64 {
    lanes[k] = if k % 2 == 0 { pair[0] } else { pair[1] }
  }

  lanes
}

// A pick that doesn't fit has a gap that has wrapped around, and its answer isn't used.
inline fn shortfall(shortfalls: [u8; 64], gap: u8) -> u8 {
  if gap < 64 { shortfalls[gap & 63] } else { 0 }
}

// Does the same for shapes of any size, one pick at a time.
fn Rack.rank_singly(self, space: Space, first: Size, edit out: [Ranks]) -> u64 {
  proved require out.size <= 8
  claim every i, ranks in out { @has_ranked(space, first, i, ranks, result) }

  var summary: u64 = 0
  for i in 0..out.size {
    invariant every done in 0..i { @has_ranked(space, first, done, out[done], summary) }

    var usable: u64 = 0, exact: u64 = 0, as_wide: u64 = 0, as_tall: u64 = 0
    var left = @shelves[first + i].available
    while left != 0 {
      invariant every pick in 0..64 {
        if @is_worth_trying(space, first + i, pick) { has_bit(left, pick) or has_bit(usable, pick) }
      }

      k = left.trailing_zeros()
      prove every pick in 0..64 {
        has_bit(left & (left - 1), pick) == (has_bit(left, pick) and pick != k)
      } by bits

      left &= left - 1
      shape = @shapes[(first + i) * shapes_per_shelf + k / 2]
      room = if k % 2 == 0 { space.beside } else { space.below }
      (beside, below) = (Int(room.width) - shape.width, Int(room.height) - shape.height)
      if beside < 0 or below < 0 { continue }

      filler =
        space.across.shortfall(beside) * shape.height + space.down.shortfall(below) * shape.width
      usable |= u64(filler <= space.spare) <<% k
      exact |= u64(filler == 0) <<% k
      as_wide |= u64(beside == 0) <<% k
      as_tall |= u64(below == 0) <<% k
    }

    found = sort_picks(usable, exact, as_wide, as_tall, edit out[i])
    summary = add_shelf(summary, found, i)
  }

  summary
}

// Puts what `sort_picks` found for the ith shelf in a summary.
inline fn add_shelf(summary: u64, found: u64, i: Int) -> u64 {
  claim every bit in 0..64 {
    if has_bit(summary, bit) { has_bit(result, bit) }
  }

  claim every rank in 0..rank_count {
    if 0 <= i < 8 and has_bit(found, 8 * rank) { has_bit(result, 8 * rank + i) }
  }

  summary | (found <<% i)
}

// Returns a byte for each rank, which is 1 if it has any picks.
inline fn sort_picks(
  usable: u64,
  exact: u64,
  as_wide: u64,
  as_tall: u64,
  edit ranks: Ranks,
) -> u64 {
  claim every k in 0..64 {
    if has_bit(usable, k) {
      any rank in 0..rank_count { has_bit(ranks[rank], k) and has_bit(result, 8 * rank) }
    }
  }

  one_way = usable & (as_wide ^ as_tall)
  neither = usable & ~(as_wide | as_tall)
  ranks[0] = usable & as_wide & as_tall
  (ranks[1], ranks[2]) = (one_way & exact, one_way & ~exact)
  (ranks[3], ranks[4]) = (neither & exact, neither & ~exact)
  var found = 0
  for rank in reverse 0..rank_count { found = 2 * found + Int(ranks[rank] != 0) }
  bits_as_bytes[found]
}

const bits_as_bytes = spread_bits()

fn spread_bits() -> [u64; 1 << rank_count] {
  var bytes = [u64(0); 1 << rank_count]
  for bits in 0..bytes.size {
    for i in 0..rank_count { bytes[bits] |= u64((bits >> i) & 1) << (8 * i) }
  }

  bytes
}
