// A depth-first search for a layout in a quilt of one size.
//
// The quilt is covered from its top left corner by a stack of blocks, each a finished rectangle. A
// new block starts beside or below the one on top, and may grow until it's as tall or as wide as
// that neighbor, when the two are joined. A block that overhung its neighbor would cross the seam
// that has to run past them both, so that's pruned, along with all that could follow from it.
//
// This misses no layout that can be sewn. The strips between parallel seams can be put in any
// order, so there's always a version in which the longest comes first, and the others are padded to
// match.
import ./board { Board }
import ./rect { Direction, Offset, Rect }
import ./basket { Side }
import ./stock { Shape, Stock }

type Block {
  rect: Rect,
  // How far it can grow without crossing a seam or the quilt's edge.
  right_limit: Offset,
  bottom_limit: Offset,
  // The frame of the block that it will be joined to, and where it lies from there.
  neighbor: Size,
  direction: Direction,
}

type Move =
  | lay(Shape, Direction)  // Starts a block with a patch.
  | pad(Direction)         // Adds filler to one side of the top block.

// The search after a move. It keeps its own stack of these, since a list can be very long.
type Frame {
  block: Block,
  covered: Rect,          // The squares that the move covered.
  patch: (Shape, Size)?,  // What covered them, unless it was filler.
  spare: Int,             // How many more squares may be filler.
  stage: Stage = :flush,  // With `next_shape`, the next move to try from here.
  next_shape: Size = 0,
}

// The moves from a frame are tried in this order. A patch is flush if it finishes a seam at once.
type Stage = flush | loose | padding | done

pub type Outcome =
  | found(List<Rect>)  // Where each of the basket's patches lies.
  | impossible
  | gave_up

// `work` is in units that take about the same time, whatever the patches and the quilt.
pub data Report { outcome: Outcome, work: Int }

pub type Search {
  stock: Stock,
  board: Board,
  frames: List<Frame> = [],
  patch_count: Size,
  moves: Int = 0,
}

pub fn Search.new(take stock: Stock, patch_count: Size) -> Search {
  Search { stock, board: Board.new(1, 1), patch_count }
}

// For each unit of patience, it makes enough moves to lay all of the patches a few times over.
pub fn Search.fill(edit self, width: Side, height: Side, patience: Int) -> Report {
  @board = Board.new(width, height)

  // The quilt's left edge is a block with no width, so that every other block has a neighbor.
  edge = Rect.at(0, 0, 0, height)
  @frames.push(Frame {
    block: Block {
      rect: edge,
      right_limit: width,
      bottom_limit: height,
      neighbor: 0,
      direction: :below,
    },
    covered: edge,
    patch: none,
    spare: width * height - @stock.area,
  })

  @moves = 0
  outcome = @explore(patience * (100 + 4 * @patch_count))
  while not @frames.is_empty() { @undo() }
  Report { outcome, work: @moves * (32 + @stock.shapes.size + height * width.ceil_div(64)) }
}

fn Search.explore(edit self, max_moves: Int) -> Outcome {
  while not @frames.is_empty() {
    if @stock.area == 0 { return :found(@spots()) }
    if @moves == max_moves { return :gave_up }
    if @next_move() is some(move) {
      @moves += 1
      @make(move)
      if @stock.area > 0 and @is_hopeless() { @undo() }
    } else {
      @undo()
    }
  }

  :impossible
}

fn Search.next_move(edit self) -> Move? {
  edit frame = @frames[@frames.size - 1]
  block = frame.block
  while frame.stage is :flush | :loose {
    // Each shape is offered twice, once in each direction.
    while frame.next_shape < 2 * @stock.shapes.size {
      shape = @stock.shapes[frame.next_shape / 2]
      direction: Direction = if frame.next_shape % 2 == 0 { :beside } else { :below }
      frame.next_shape += 1
      if not @stock.has(shape) or not block.has_room(shape, direction) { continue }
      if block.is_flush(shape, direction) == (frame.stage is :flush) {
        return :lay(shape, direction)
      }
    }

    frame.stage = if frame.stage is :flush { :loose } else { :padding }
    frame.next_shape = 0
  }

  if frame.stage is :done or block.is_first() { return none }
  frame.stage = :done
  :pad(if block.direction is :beside { :below } else { :beside })
}

// The first block has grown from the quilt's left edge, and has no neighbor.
fn Block.is_first(self) -> Bool { @direction is :below and @rect.top == 0 }

// The squares in which a new block could grow.
inline fn Block.room(self, direction: Direction) -> Rect {
  match direction {
    :beside => Rect { ..@rect, left: @rect.right, right: @right_limit }
    :below => Rect { ..@rect, top: @rect.bottom, bottom: @bottom_limit }
  }
}

inline fn Block.has_room(self, shape: Shape, direction: Direction) -> Bool {
  room = @room(direction)
  shape.width <= room.width() and shape.height <= room.height()
}

inline fn Block.is_flush(self, shape: Shape, direction: Direction) -> Bool {
  match direction {
    :beside => shape.height == @rect.height()
    :below => shape.width == @rect.width()
  }
}

// Says whether its side is as long as its neighbor's.
fn Block.is_ready(self) -> Bool {
  match @direction {
    :beside => @rect.bottom == @bottom_limit
    :below => @rect.right == @right_limit and not @is_first()
  }
}

fn Search.make(edit self, move: Move) {
  top = @frames.size - 1
  var block = @frames[top].block, spare = @frames[top].spare, patch: (Shape, Size)? = none
  covered = match move {
    :lay(shape, direction) => {
      room = block.room(direction)
      rect = Rect.at(room.left, room.top, shape.width, shape.height)
      block = Block {
        rect,
        right_limit: room.right,
        bottom_limit: room.bottom,
        neighbor: top,
        direction,
      }

      patch = (shape, @stock.take_out(shape))
      rect
    }
    :pad(direction) => {
      room = block.room(direction)
      block.rect = Rect { ..block.rect, right: room.right, bottom: room.bottom }
      spare -= room.area()
      room
    }
  }

  while block.is_ready() {
    neighbor = @frames[block.neighbor].block
    block = Block {
      ..neighbor,
      rect: Rect { ..block.rect, left: neighbor.rect.left, top: neighbor.rect.top },
    }
  }

  @board.flip(covered)
  @frames.push(Frame { block, covered, patch, spare })
}

fn Search.undo(edit self) {
  frame = @frames.pop() else panic("there's no move to undo")
  @board.flip(frame.covered)
  if frame.patch is some((shape, _)) { @stock.put_back(shape) }
}

// Says whether the rest of the quilt is sure to need more filler than can be spared. What's covered
// is always a staircase, so the bitboard's rows give the gap in each column too.
fn Search.is_hopeless(self) -> Bool {
  (across, down) = @stock.lengths()
  height = @frames[0].block.bottom_limit
  var in_rows = 0, in_columns = 0, free_above = 0
  for y in 0..height {
    free = @board.free_in_row(y)
    in_rows += across.shortfall(free)
    in_columns += (free - free_above) * down.shortfall(height - y)
    free_above = free
  }

  max(in_rows, in_columns) > @frames[@frames.size - 1].spare
}

fn Search.spots(self) -> List<Rect> {
  var spots = List.filled(@patch_count, Rect.at(0, 0, 0, 0))
  for frame in @frames {
    if frame.patch is some((_, position)) { spots[position] = frame.covered }
  }

  spots
}
