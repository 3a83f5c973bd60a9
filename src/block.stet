// The finished rectangles of the layout that the search is building, and the rooms around them.
//
// A new block starts beside or below another, and may grow until it's as tall or as wide as that
// neighbor, when the two are joined. A block that overhung its neighbor would cross the seam that
// has to run past them both, so it's given no room for that.
import ./dead_ends { mix }
import ./rect { Rect }
import ./rows { Lengths, Row }

// A rectangle in the search, which keeps its numbers small.
pub data Spot { left: u16 = 0, top: u16 = 0, width: u16 = 0, height: u16 = 0 }

pub inline fn Spot.area(self) -> u32 { u32(@width) * u32(@height) }

pub fn Spot.rect(self) -> Rect { Rect.at(@left, @top, @width, @height) }

// Packs a point into half of a word.
inline fn point(x: u16, y: u16) -> u64 { u64(x) | (u64(y) << 16) }

const x_bits: u32 = 0xffff
const y_bits: u32 = 0xffff_0000

// The squares that a new block could grow into, without crossing a seam or the quilt's edge.
type Room {
  spot: Spot = Spot {},
  // What's free in each of its rows and columns, from its corner to the quilt's edge.
  row: Row = Row.new(0),
  column: Row = Row.new(0),
  // A block here can be sewn to its neighbor once these bits of its far corner are `seam`.
  seam_bits: u32 = 0,
  seam: u32 = 1,
  // The room that the neighbor is in, and what the neighbor adds to a joined block's edges.
  outer: u32 = 0,
  right_edge: u64 = 0,
  bottom_edge: u64 = 0,
  // A fingerprint of the quilt's size and of the blocks that are waiting for one here.
  context: u64 = 0,
}

// It reaches from the top left corner of its room to `right` and `bottom`.
pub type Block {
  room: u32,
  right: u16,
  bottom: u16,
  // Sums of the fingerprints of the patches along each open side that have to be kept apart.
  right_edge: u64 = 0,
  bottom_edge: u64 = 0,
}

// Which way something lies from its neighbor. It's 0 for beside it, and 1 for below it.
pub type Way = u32 where it < 2

pub inline fn Block.way(self) -> Way { @room & 1 }

// The two rooms of the block at each level of the search, from level 1. Room 0 is the whole quilt.
pub type Rooms { width: u16, height: u16, list: List<Room> }

pub fn Rooms.new() -> Rooms { Rooms { width: 0, height: 0, list: [] } }

pub fn Rooms.reserve(edit self, levels: Size) { @list.grow_to(2 * levels, Room {}) }

// Starts on an empty quilt. It returns the left edge as a block with no width, so that every other
// block has a neighbor.
pub fn Rooms.clear(edit self, width: u16, height: u16) -> Block {
  (@width, @height) = (width, height)
  @list[0] = Room {
    spot: Spot { width, height },
    row: Row.new(width),
    column: Row.new(height),
    context: mix(0, point(width, height) << 32),
  }

  Block { room: 0, right: 0, bottom: height }
}

pub inline fn Rooms.at(self, level: u32, way: Way) -> Spot { @list[2 * Int(level) + way].spot }

// Starts a block in a room, and sews it to each neighbor that it completes. `camps` is a
// fingerprint of the apart rules that its piece is under, or 0 if there are none.
pub inline fn Rooms.start(self, level: u32, way: Way, spot: Spot, camps: u64) -> Block {
  var block = Block {
    room: 2 * level + way,
    right: spot.left + spot.width,
    bottom: spot.top + spot.height,
  }

  corner = point(block.right, block.bottom)
  if camps != 0 {
    block.right_edge = mix(camps, point(0, spot.top) | (corner << 32))
    block.bottom_edge = mix(camps, point(spot.left, 0) | (corner << 32))
  }

  loop {
    room = @list[block.room]
    if corner & room.seam_bits != room.seam { return block }
    block.right_edge = block.right_edge +% room.right_edge
    block.bottom_edge = block.bottom_edge +% room.bottom_edge
    block.room = room.outer
  }
}

// It covers all that decides what can be laid next, and leaves out what's inside the blocks, so
// that the many ways to build the same ones are searched only once. A block's corner tells which
// way it lies, and so its room.
pub inline fn Rooms.fingerprint(self, block: Block) -> u64 {
  room = @list[block.room]
  corners = point(room.spot.left, room.spot.top) | (point(block.right, block.bottom) << 32)
  mix(room.context +% block.right_edge +% block.bottom_edge.rotate_left(32), corners)
}

// Returns the rooms that a block leaves beside it and below it.
pub inline fn Rooms.around(self, block: Block) -> (Spot, Spot) {
  own = @list[block.room].spot
  (width, height) = (block.right - own.left, block.bottom - own.top)
  (
    Spot { left: block.right, top: own.top, width: own.width - width, height },
    Spot { left: own.left, top: block.bottom, width, height: own.height - height },
  )
}

// Returns how much of the rest of the quilt is sure to be filler. What's covered is a staircase,
// with a room in each step: the two by this block, and the one left over by each waiting block.
pub inline fn Rooms.least_filler(self, block: Block, across: Lengths, down: Lengths) -> Int {
  own = @list[block.room]
  (beside, below) = @around(block)
  var in_rows = Row.new(@width - block.right).shortfall(across) * beside.height
    + own.row.shortfall(across) * below.height
  var in_columns = Row.new(@height - block.bottom).shortfall(down) * below.width
    + own.column.shortfall(down) * beside.width

  // The first block leaves no room below it.
  var at = block.room
  while at > first_room {
    room = @list[at ^ 1]
    in_rows += room.row.shortfall(across) * room.spot.height
    in_columns += room.column.shortfall(down) * room.spot.width
    at = room.outer
  }

  max(in_rows, in_columns)
}

// The one beside the first block.
const first_room = 2

// Makes the rooms of a level, in place of any that it had.
pub inline fn Rooms.open(edit self, level: u32, block: Block, fingerprint: u64) {
  (row, column) = (@list[block.room].row, @list[block.room].column)
  (beside, below) = @around(block)
  @list[2 * Int(level) + 1] = Room {
    spot: below,
    row,
    column: Row.new(@height - block.bottom),
    seam_bits: x_bits,
    seam: block.right,
    outer: block.room,
    right_edge: block.right_edge,
    context: fingerprint,
  }

  @list[2 * Int(level)] = Room {
    spot: beside,
    row: Row.new(@width - block.right),
    column,
    seam_bits: y_bits,
    seam: u32(block.bottom) << 16,
    outer: block.room,
    bottom_edge: block.bottom_edge,
    context: fingerprint,
  }
}
