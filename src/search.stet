// A depth-first search for a layout in a quilt of one size.
//
// The quilt is covered from its top left corner by a stack of blocks, each started against the one
// before it. Every arrangement that straight seams couldn't divide has a block that overhangs its
// neighbor, and is pruned at the patch that would make it do so.
//
// This misses no layout that can be sewn. The strips between parallel seams can be put in any
// order, so there's always a version in which the longest comes first, and the others are padded to
// match. Keeping patches apart can forbid that order, so then it takes `widen` to miss none.
import random
import ./basket { Basket, Side }
import ./block { Block, Rooms }
import ./dead_ends { DeadEnds }
import ./moves { Choices, Filler, Move }
import ./neighbors { Neighbors }
import ./rack { Shape }
import ./rect { Rect }
import ./stock { Stock }

// The search after a move. It keeps its own stack of these, since a list can be very long.
type Frame { shape: Shape?, spot: Rect, remainder: u64, spare: Size }

pub type Outcome =
  | found(List<Rect>)  // Where each of the basket's patches lies.
  | impossible
  | gave_up

// `work` is in units that take about the same time, whatever the patches and the quilt.
pub data Report { outcome: Outcome, work: Int }

pub type Search {
  pub readonly stock: Stock,
  neighbors: Neighbors,
  choices: Choices,
  patch_count: Size,
  rule_count: Size,
  filler: Filler = :where_needed,
  rooms: Rooms = Rooms.new(),
  dead_ends: DeadEnds = DeadEnds.new(),  // It's kept from one search to the next.
  frames: List<Frame> = [],
  move_count: Int = 0,
  rng: random.Rng = random.new(2),
}

pub fn Search.new(basket: Basket) -> Search {
  var neighbors = Neighbors.new(basket)
  stock = Stock.new(basket, edit neighbors)
  Search {
    choices: Choices.new(stock.rack),
    stock,
    neighbors,
    patch_count: basket.patches.size,
    rule_count: basket.apart.size,
  }
}

// Says whether `impossible` rules out every layout, and not just those with filler in likely
// places.
pub fn Search.is_complete(self) -> Bool { @rule_count == 0 or @filler is :everywhere }

pub fn Search.widen(edit self) {
  claim @is_complete()

  @filler = :everywhere
  @dead_ends = DeadEnds.new()  // They may not be dead ends any more.
}

// For each unit of patience, it makes enough moves to lay all of the patches a few times over.
pub fn Search.fill(edit self, width: Side, height: Side, patience: Int) -> Report {
  @neighbors.resize(width, height)
  @move_count = 0
  @stock.shuffle(edit @rng)

  block = @rooms.clear(width, height)
  @enter(none, Rect.at(0, 0, 0, height), block, width * height - @stock.area)
  outcome = @explore(patience * (50 + 2 * @patch_count))
  while @frames.pop() is some(frame) { @undo(frame.shape, frame.spot) }

  Report { outcome, work: @work(width, height) }
}

// The weights were fitted to timings, and make a unit about a nanosecond.
fn Search.work(self, width: Side, height: Side) -> Int {
  board_words = height * width.ceil_div(64)
  shapes = @stock.rack.shapes.size
  setup = 1000 + 50 * shapes + 2 * @rule_count * (50 + board_words)
  setup + @move_count * (200 + 2 * shapes + 10 * @rule_count + board_words)
}

simd fn Search.explore(edit self, max_moves: Int) -> Outcome {
  while not @frames.is_empty() {
    if @stock.area == 0 { return :found(@spots()) }
    if @move_count == max_moves { return :gave_up }

    level = @frames.size
    if @choices.next(level, @frames[level - 1].spare, @stock.rack, @rooms) is some(move) {
      @make(move)
    } else if @frames.pop() is some(spent) {
      @dead_ends.add(spent.remainder)
      @undo(spent.shape, spent.spot)
    }
  }

  :impossible
}

inline fn Search.make(edit self, move: Move) {
  level = @frames.size
  direction = moves.direction_of(move)
  room = @rooms.at(level, direction)
  var spare = @frames[level - 1].spare, camps: u64 = 0, shape: Shape? = none, spot = room
  if moves.is_patch(move) {
    laid = moves.shape_of(move, @stock.rack)
    rules = @stock.rules(laid)
    spot = Rect.at(room.left, room.top, laid.width, laid.height)
    if not @neighbors.allow(rules, spot) { return @choices.refuse(level, move, room, spare) }

    @stock.take_out(laid)
    @neighbors.add(rules, spot)
    (shape, camps) = (laid, rules.fingerprint)
  } else {
    spot = moves.filler_spot(move, room)
    spare -= spot.area()
  }

  @move_count += 1
  @enter(shape, spot, @rooms.start(level, direction, spot, camps), spare)
}

// Goes on from a move that has been made, or undoes it if the remainder is sure to fail. The
// remainder is the room that's left and the patches to fill it with.
inline fn Search.enter(edit self, shape: Shape?, spot: Rect, block: Block, spare: Int) {
  fingerprint = @rooms.fingerprint(block)
  remainder = fingerprint ^ @stock.fingerprint
  @dead_ends.prefetch(remainder)
  lengths = @stock.lengths()
  if @rooms.least_filler(block, lengths.0, lengths.1) > spare or @dead_ends.has(remainder) {
    return @undo(shape, spot)
  }

  @frames.push(Frame { shape, spot, remainder, spare })
  level = @frames.size
  @rooms.open(level, block, fingerprint)
  @choices.reserve(level + 1)
  space = moves.space_of(@rooms.at(level, :beside), @rooms.at(level, :below), lengths, spare)
  @choices.gather(level, block, space, @stock.rack, @filler)
}

inline fn Search.undo(edit self, shape: Shape?, spot: Rect) {
  if shape is some(laid) {
    @stock.put_back(laid)
    @neighbors.remove(@stock.rules(laid), spot)
  }
}

fn Search.spots(self) -> List<Rect> {
  @stock.assign(@frames.filter_map(frame => frame.shape.map(shape => (shape, frame.spot))))
}
