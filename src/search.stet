// A depth-first search for a layout in a quilt of one size.
//
// The quilt is covered from its top left corner by a stack of blocks, each started against the one
// before it. Every arrangement that straight seams couldn't divide has a block that overhangs its
// neighbor, and is pruned at the patch that would make it do so.
//
// This misses no layout that can be sewn. The strips between parallel seams can be put in any
// order, so there's always a version in which the longest comes first, and the others are padded to
// match. Keeping patches apart can forbid that order, so then filler is tried everywhere else too.
import random
import ./basket { Basket, Side }
import ./block { Block }
import ./board { Board }
import ./dead_ends { DeadEnds }
import ./neighbors { Neighbors }
import ./rect { Direction, Rect }
import ./stock { Shape, Stock }

// A move starts a block in `spot`, against the top one. It's filler if it has no shape.
type Move { direction: Direction, spot: Rect, shape: Shape? = none }

// The search after a move. It keeps its own stack of these, since a list can be very long.
type Frame {
  move: Move,
  block: Block,
  spare: Int,             // How many more squares may be filler.
  stage: Stage = :flush,  // With `tried`, the next move to try from here.
  tried: Size = 0,
}

// The moves from a frame are tried in this order.
type Stage =
  | flush    // A patch that finishes a seam at once.
  | loose    // Any other patch.
  | padding  // Filler that makes the top block as long as its neighbor.
  | sashing  // A strip of filler along one side of the top block.
  | spacer   // One square of filler, which later moves can grow.

pub type Outcome =
  | found(List<Rect>)  // Where each of the basket's patches lies.
  | impossible
  | gave_up

// `work` is in units that take about the same time, whatever the patches and the quilt.
pub data Report { outcome: Outcome, work: Int }

pub type Search {
  pub readonly stock: Stock,
  patch_count: Size,
  rule_count: Size,
  board: Board = Board.new(1, 1),
  neighbors: Neighbors = Neighbors.new(0, 1, 1),
  dead_ends: DeadEnds = DeadEnds.new(),  // It's kept from one search to the next.
  frames: List<Frame> = [],
  moves: Int = 0,
  rng: random.Rng = random.new(2),
}

pub fn Search.new(basket: Basket) -> Search {
  Search {
    stock: Stock.new(basket),
    patch_count: basket.patches.size,
    rule_count: basket.apart.size,
  }
}

// For each unit of patience, it makes enough moves to lay all of the patches a few times over.
pub fn Search.fill(edit self, width: Side, height: Side, patience: Int) -> Report {
  @board = Board.new(width, height)
  @neighbors = Neighbors.new(@rule_count, width, height)
  @moves = 0
  @stock.shuffle(edit @rng)

  block = Block.first(width, height)
  move = Move { direction: :below, spot: block.rect }
  @frames.push(Frame { move, block, spare: width * height - @stock.area })

  outcome = @explore(patience * (100 + 4 * @patch_count))
  while not @frames.is_empty() { @undo() }
  Report { outcome, work: @moves * (32 + @stock.shapes.size + height * width.ceil_div(64)) }
}

fn Search.explore(edit self, max_moves: Int) -> Outcome {
  while not @frames.is_empty() {
    if @stock.area == 0 { return :found(@spots()) }
    if @moves == max_moves { return :gave_up }
    if @next_move() is some(move) {
      @moves += 1
      @make(move)
      if @stock.area > 0 and (@dead_ends.has(@remainder()) or @is_hopeless()) { @undo() }
    } else {
      @dead_ends.add(@remainder())
      @undo()
    }
  }

  :impossible
}

// Returns a fingerprint of what's left to do: the room to fill, and the patches to fill it with.
inline fn Search.remainder(self) -> u64 {
  @frames[@frames.size - 1].block.fingerprint() ^ @stock.fingerprint
}

fn Search.next_move(edit self) -> Move? {
  edit frame = @frames[@frames.size - 1]
  loop {
    move = if frame.stage is :flush | :loose {
      frame.next_patch(@stock, @neighbors)
    } else {
      frame.next_filler()
    }

    if move is not none { return move }
    frame.tried = 0
    frame.stage = match frame.stage {
      :flush => :loose
      :loose => :padding
      :padding if @rule_count > 0 => :sashing
      :sashing => :spacer
      :padding | :spacer => return none
    }
  }
}

// Whatever is laid is tried in both directions, one after the other.
inline fn Frame.next_direction(edit self) -> Direction {
  @tried += 1
  if @tried % 2 == 1 { :beside } else { :below }
}

fn Frame.next_patch(edit self, stock: Stock, laid: Neighbors) -> Move? {
  while @tried < 2 * stock.shapes.size {
    shape = stock.shapes[@tried / 2]
    direction = @next_direction()
    room = @block.room(direction)
    if not stock.has(shape) or shape.width > room.width() or shape.height > room.height() {
      continue
    }

    is_flush = match direction {
      :beside => shape.height == room.height()
      :below => shape.width == room.width()
    }

    if is_flush != (@stage is :flush) { continue }
    spot = Rect.at(room.left, room.top, shape.width, shape.height)
    if laid.allow(stock.camps(shape), spot) { return Move { direction, spot, shape } }
  }

  none
}

fn Frame.next_filler(edit self) -> Move? {
  while @tried < 2 {
    direction = @next_direction()
    room = @block.room(direction)
    if room.is_empty() { continue }

    spot = match (@stage, direction) {
      (:padding, _) if direction == @block.direction or @block.is_first() => continue
      (:padding, _) => room
      (:sashing, :beside) => Rect { ..room, right: room.left + 1 }
      (:sashing, :below) => Rect { ..room, bottom: room.top + 1 }
      else => Rect.at(room.left, room.top, 1, 1)
    }

    if spot.area() <= @spare { return Move { direction, spot } }
  }

  none
}

fn Search.make(edit self, move: Move) {
  top = @frames.size - 1
  var spare = @frames[top].spare, camps: u64 = 0
  @board.flip(move.spot)
  if move.shape is some(shape) {
    @stock.take_out(shape)
    @neighbors.flip(@stock.camps(shape), move.spot)
    camps = neighbors.fingerprint(@stock.camps(shape))
  } else {
    spare -= move.spot.area()
  }

  var block = @frames[top].block.start(top, move.direction, move.spot, camps)
  while block.is_ready() { block = @frames[block.neighbor].block.joined(block) }
  @frames.push(Frame { move, block, spare })
}

fn Search.undo(edit self) {
  Frame { move, .. } = @frames.pop() else panic("there's no move to undo")
  @board.flip(move.spot)
  if move.shape is some(shape) {
    @stock.put_back(shape)
    @neighbors.flip(@stock.camps(shape), move.spot)
  }
}

// Says whether the rest of the quilt is sure to need more filler than can be spared. What's covered
// is always a staircase, so the bitboard's rows give the gap in each column too.
fn Search.is_hopeless(self) -> Bool {
  (across, down) = @stock.lengths()
  height = @board.height
  var in_rows = 0, in_columns = 0, free_above = 0
  for y in 0..height {
    free = @board.free_in_row(y)
    in_rows += across.shortfall(free)
    in_columns += (free - free_above) * down.shortfall(height - y)
    free_above = free
  }

  max(in_rows, in_columns) > @frames[@frames.size - 1].spare
}

fn Search.spots(self) -> List<Rect> {
  @stock.assign(
    @frames.filter_map(frame => frame.move.shape.map(shape => (shape, frame.move.spot)))
  )
}
