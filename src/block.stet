// A finished rectangle of the layout that the search is building.
//
// A new block starts beside or below another, and may grow until it's as tall or as wide as that
// neighbor, when the two are joined. A block that overhung its neighbor would cross the seam that
// has to run past them both, so it's given no room for that.
import ./basket { Side }
import ./dead_ends { mix }
import ./rect { Direction, Offset, Rect }

pub type Block {
  pub readonly rect: Rect,
  // How far it can grow without crossing a seam or the quilt's edge.
  right_limit: Offset,
  bottom_limit: Offset,
  // Where the search keeps the block that it will be joined to, and which way it lies from that.
  pub readonly neighbor: Size,
  pub readonly direction: Direction,
  // A fingerprint of the quilt's size and of the blocks that are waiting for this one.
  context: u64,
  // Sums of the fingerprints of the patches along each open side that have to be kept apart.
  right_edge: u64 = 0,
  bottom_edge: u64 = 0,
}

// The quilt's left edge is a block with no width, so that every other block has a neighbor.
pub fn Block.first(width: Side, height: Side) -> Block {
  rect = Rect.at(0, 0, 0, height)
  Block {
    rect,
    right_limit: width,
    bottom_limit: height,
    neighbor: 0,
    direction: :below,
    context: mix(0, bits_of(Rect.at(0, 0, width, height))),
  }
}

pub fn Block.is_first(self) -> Bool { @direction is :below and @rect.top == 0 }

// Returns the squares that a new block could grow into.
pub inline fn Block.room(self, direction: Direction) -> Rect {
  match direction {
    :beside => Rect { ..@rect, left: @rect.right, right: @right_limit }
    :below => Rect { ..@rect, top: @rect.bottom, bottom: @bottom_limit }
  }
}

// Starts a new block against this one, which the search keeps at `position`. `camps` is a
// fingerprint of the apart rules that its piece is under, or 0 if there are none.
pub inline fn Block.start(
  self,
  position: Size,
  direction: Direction,
  rect: Rect,
  camps: u64,
) -> Block {
  room = @room(direction)
  Block {
    rect,
    right_limit: room.right,
    bottom_limit: room.bottom,
    neighbor: position,
    direction,
    context: @fingerprint(),
    right_edge: if camps == 0 { 0 } else { mix(camps, bits_of(Rect { ..rect, left: 0 })) },
    bottom_edge: if camps == 0 { 0 } else { mix(camps, bits_of(Rect { ..rect, top: 0 })) },
  }
}

// Says whether it can be sewn to its neighbor.
pub fn Block.is_ready(self) -> Bool {
  match @direction {
    :beside => @rect.bottom == @bottom_limit
    :below => @rect.right == @right_limit and not @is_first()
  }
}

// Sews on a block that was started against this one.
pub inline fn Block.joined(self, other: Block) -> Block {
  rect = Rect { ..@rect, right: other.rect.right, bottom: other.rect.bottom }
  (right_edge, bottom_edge) = match other.direction {
    :beside => (other.right_edge, @bottom_edge +% other.bottom_edge)
    :below => (@right_edge +% other.right_edge, other.bottom_edge)
  }

  Block { ..self, rect, right_edge, bottom_edge }
}

// It covers all that decides what can be laid next, and leaves out what's inside the blocks, so
// that the many ways to build the same ones are searched only once. The corner of `rect` tells its
// direction and so its limits.
pub inline fn Block.fingerprint(self) -> u64 {
  mix(@context +% @right_edge +% @bottom_edge.rotate_left(32), bits_of(@rect))
}

inline fn bits_of(rect: Rect) -> u64 {
  u64(rect.left | (rect.top << 16) | (rect.right << 32) | (rect.bottom << 48))
}
