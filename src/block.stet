// A finished rectangle of the layout that the search is building.
//
// A new block starts beside or below another, and may grow until it's as tall or as wide as that
// neighbor, when the two are joined. A block that overhung its neighbor would cross the seam that
// has to run past them both, so it's given no room for that.
import ./basket { Side }
import ./rect { Direction, Offset, Rect }

pub type Block {
  pub readonly rect: Rect,
  // How far it can grow without crossing a seam or the quilt's edge.
  right_limit: Offset,
  bottom_limit: Offset,
  // Where the search keeps the block that it will be joined to, and which way it lies from that.
  pub readonly neighbor: Size,
  pub readonly direction: Direction,
}

// The quilt's left edge is a block with no width, so that every other block has a neighbor.
pub fn Block.first(width: Side, height: Side) -> Block {
  rect = Rect.at(0, 0, 0, height)
  Block { rect, right_limit: width, bottom_limit: height, neighbor: 0, direction: :below }
}

pub fn Block.is_first(self) -> Bool { @direction is :below and @rect.top == 0 }

// Returns the squares that a new block could grow into.
pub inline fn Block.room(self, direction: Direction) -> Rect {
  match direction {
    :beside => Rect { ..@rect, left: @rect.right, right: @right_limit }
    :below => Rect { ..@rect, top: @rect.bottom, bottom: @bottom_limit }
  }
}

// Starts a new block against this one, which the search keeps at `position`.
pub fn Block.start(self, position: Size, direction: Direction, rect: Rect) -> Block {
  room = @room(direction)
  Block { rect, right_limit: room.right, bottom_limit: room.bottom, neighbor: position, direction }
}

// Says whether it can be sewn to its neighbor.
pub fn Block.is_ready(self) -> Bool {
  match @direction {
    :beside => @rect.bottom == @bottom_limit
    :below => @rect.right == @right_limit and not @is_first()
  }
}

// Sews on a block that was started against this one.
pub fn Block.joined(self, other: Block) -> Block {
  Block { ..self, rect: Rect { ..@rect, right: other.rect.right, bottom: other.rect.bottom } }
}
