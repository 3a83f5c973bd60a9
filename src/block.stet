// The finished rectangles of the layout that the search is building, and the rooms around them.
//
// A new block starts beside or below another, and may grow until it's as tall or as wide as that
// neighbor, when the two are joined. A block that overhung its neighbor would cross the seam that
// has to run past them both, so it's given no room for that.
import ./basket { Side }
import ./dead_ends { mix }
import ./rect { Direction, Offset, Rect }
import ./rows { Lengths, Row }

// The squares that a new block could grow into, without crossing a seam or the quilt's edge.
pub type Room {
  pub readonly rect: Rect,
  // What's free in each of its rows and columns, from its corner to the quilt's edge.
  row: Row,
  column: Row,
  // A block here can be sewn to its neighbor once it reaches one of these. The other is -1.
  seam_right: Int = -1,
  seam_bottom: Int = -1,
  // The room that the neighbor is in, and what the neighbor adds to a joined block's edges.
  outer: Size = 0,
  right_edge: u64 = 0,
  bottom_edge: u64 = 0,
  // A fingerprint of the quilt's size and of the blocks that are waiting for one here.
  context: u64 = 0,
}

// It begins at the top left corner of its room.
pub type Block {
  room: Size,
  right: Offset,
  bottom: Offset,
  // Sums of the fingerprints of the patches along each open side that have to be kept apart.
  right_edge: u64 = 0,
  bottom_edge: u64 = 0,
}

// The quilt's left edge is a block with no width, so that every other block has a neighbor.
pub inline fn Block.is_first(self) -> Bool { @room == 0 }

// Returns which way it lies from its neighbor.
pub inline fn Block.direction(self) -> Direction {
  if @room % 2 == 0 { :beside } else { :below }
}

// The two rooms of the block at each level of the search, from level 1. Room 0 is the whole quilt,
// and room 1 is empty.
pub type Rooms { width: Side, height: Side, list: List<Room> }

pub fn Rooms.new() -> Rooms { Rooms { width: 1, height: 1, list: [] } }

pub fn Rooms.reserve(edit self, levels: Size) {
  @list.grow_to(2 * levels, Room { rect: Rect.at(0, 0, 0, 0), row: Row.new(0), column: Row.new(0) })
}

// Starts on an empty quilt, and returns its first block.
pub fn Rooms.clear(edit self, width: Side, height: Side) -> Block {
  (@width, @height) = (width, height)
  quilt = Rect.at(0, 0, width, height)
  @list[0] = Room {
    rect: quilt,
    row: Row.new(width),
    column: Row.new(height),
    context: mix(0, bits_of(quilt)),
  }

  Block { room: 0, right: 0, bottom: height }
}

pub inline fn Rooms.at(self, level: Size, direction: Direction) -> Rect {
  @list[2 * level + Int(direction)].rect
}

// Starts a block in a room, and sews it to each neighbor that it completes. `camps` is a
// fingerprint of the apart rules that its piece is under, or 0 if there are none.
pub inline fn Rooms.start(
  self,
  level: Size,
  direction: Direction,
  spot: Rect,
  camps: u64,
) -> Block {
  var block = Block { room: 2 * level + Int(direction), right: spot.right, bottom: spot.bottom }
  if camps != 0 {
    block.right_edge = mix(camps, bits_of(Rect { ..spot, left: 0 }))
    block.bottom_edge = mix(camps, bits_of(Rect { ..spot, top: 0 }))
  }

  loop {
    room = @list[block.room]
    if (block.right != room.seam_right) & (block.bottom != room.seam_bottom) { return block }
    block.right_edge = block.right_edge +% room.right_edge
    block.bottom_edge = block.bottom_edge +% room.bottom_edge
    block.room = room.outer
  }
}

// It covers all that decides what can be laid next, and leaves out what's inside the blocks, so
// that the many ways to build the same ones are searched only once. A block's corner tells its
// direction and so its room.
pub inline fn Rooms.fingerprint(self, block: Block) -> u64 {
  room = @list[block.room]
  rect = Rect { ..room.rect, right: block.right, bottom: block.bottom }
  mix(room.context +% block.right_edge +% block.bottom_edge.rotate_left(32), bits_of(rect))
}

// Returns how much of the rest of the quilt is sure to be filler. What's covered is a staircase,
// with a room in each step: the two by this block, and the one left over by each waiting block.
pub inline fn Rooms.least_filler(self, block: Block, across: Lengths, down: Lengths) -> Int {
  own = @list[block.room]
  var in_rows = (block.bottom - own.rect.top) * Row.new(@width - block.right).shortfall(across)
    + (own.rect.bottom - block.bottom) * own.row.shortfall(across)
  var in_columns = (block.right - own.rect.left) * Row.new(@height - block.bottom).shortfall(down)
    + (own.rect.right - block.right) * own.column.shortfall(down)

  var at = block.room
  while at != 0 {
    room = @list[at ^ 1]
    in_rows += room.rect.height() * room.row.shortfall(across)
    in_columns += room.rect.width() * room.column.shortfall(down)
    at = room.outer
  }

  max(in_rows, in_columns)
}

// Makes the rooms of a level, in place of any that it had.
pub inline fn Rooms.open(edit self, level: Size, block: Block, fingerprint: u64) {
  own = @list[block.room]
  beside = Room {
    rect: Rect { ..own.rect, left: block.right, bottom: block.bottom },
    row: Row.new(@width - block.right),
    column: own.column,
    seam_bottom: block.bottom,
    outer: block.room,
    bottom_edge: block.bottom_edge,
    context: fingerprint,
  }

  below = Room {
    rect: Rect { ..own.rect, top: block.bottom, right: block.right },
    row: own.row,
    column: Row.new(@height - block.bottom),
    seam_right: block.right,
    outer: block.room,
    right_edge: block.right_edge,
    context: fingerprint,
  }

  (@list[2 * level], @list[2 * level + 1]) = (beside, below)
}

inline fn bits_of(rect: Rect) -> u64 {
  u64(rect.left | (rect.top << 16) | (rect.right << 32) | (rect.bottom << 48))
}
