// A depth-first walk through the layouts of a quilt of one size.
//
// The quilt is covered from its top left corner by a stack of blocks, each started against the one
// before it. Every arrangement that straight seams couldn't divide has a block that overhangs its
// neighbor, and is pruned at the patch that would make it do so.
import ./basket { Basket }
import ./block { Block, Rooms, Spot }
import ./dead_ends { Memory }
import ./moves { Choices, Filler, Move }
import ./neighbors { Neighbors }
import ./rack { Shape, Space }
import ./rect { Rect }
import ./sizes { Attempt }
import ./stock { Stock }

// The walk after a move. It keeps its own stack of these, since a list can be very long.
type Frame {
  move: Move = 0,
  kind: u32 = 0,  // This is only set for a patch.
  spot: Spot = Spot {},
  taken: u64 = 0,           // The sum of the fingerprints of the patches that have been laid.
  spare: u32 = 0,           // How many more squares may be filler.
  has_moves: Bool = false,  // If it never had any, its rooms and its edges weren't recorded.
  remainder: u64 = 0,
}

pub type Ending = found | impossible | gave_up

pub type Walk {
  pub readonly stock: Stock,
  neighbors: Neighbors,
  choices: Choices,
  rooms: Rooms = Rooms.new(),
  filler: Filler = :where_needed,
  // The empty quilt is at level 1, and each move adds a level. Frames above the top one are unused.
  frames: List<Frame> = [],
  pub readonly level: u32 = 0,
  pub move_count: Int = 0,
}

pub fn Walk.new(basket: Basket) -> Walk {
  var neighbors = Neighbors.new(basket)
  stock = Stock.new(basket, edit neighbors)
  Walk { choices: Choices.new(stock.rack), stock, neighbors }
}

// Makes a whole search.
pub fn Walk.run<M: Memory>(
  edit self,
  edit memory: M,
  attempt: Attempt,
  order: [Shape],
  filler: Filler,
) -> Ending {
  if not @begin(edit memory, attempt, order, filler) { return :impossible }
  @explore(edit memory, 0, attempt.max_moves)
}

// Starts over on an empty quilt. Returns false if that's already a dead end.
pub fn Walk.begin<M: Memory>(
  edit self,
  edit memory: M,
  attempt: Attempt,
  order: [Shape],
  filler: Filler,
) -> Bool {
  (width, height) = (u16(attempt.width), u16(attempt.height))
  @back_down(0)
  (@filler, @move_count) = (filler, 0)
  @stock.arrange(order)
  @neighbors.resize(width, height)
  @make_room()
  block = @rooms.clear(width, height)
  spare = u32.of(attempt.width * attempt.height - @stock.area) else return false
  @frames[1] = Frame { spare }
  @enter(edit memory, block)
}

// Walks on until it has backed down to the level `floor`, or has made `max_moves` in all.
pub simd fn Walk.explore<M: Memory>(
  edit self,
  edit memory: M,
  floor: u32,
  max_moves: Int,
) -> Ending {
  if @stock.unplaced == 0 { return :found }
  while @level > floor {
    if @move_count >= max_moves { return :gave_up }

    if @choices.next(@level, @frames[@level].spare, @stock.rack, @rooms) is some(move) {
      block = @prepare(move) else continue
      is_entered = @enter(edit memory, block)
      @move_count += 1
      if is_entered and @stock.unplaced == 0 { return :found }
    } else {
      memory.remember(@frames[@level].remainder, @move_count)
      @leave()
    }
  }

  :impossible
}

// It rules out nothing, and keeps nothing.
pub data Blank {}

pub Blank is Memory {
  fn prefetch(self, _remainder: u64) {}
  fn rules_out(edit self, _remainder: u64, _move: Move, _moves_before: Int) -> Bool { false }
  fn remember(edit self, _remainder: u64, _moves_before: Int) {}
}

// Makes a move that another walk made from here, and drops those that come before it.
pub simd fn Walk.retrace(edit self, wanted: Move) {
  while @choices.next(@level, @frames[@level].spare, @stock.rack, @rooms) is some(move) {
    block = @prepare(move) else continue
    var blank = Blank {}
    if move == wanted and @enter(edit blank, block) { return }
  }

  panic("another walk made a move that this one can't")
}

pub fn Walk.back_down(edit self, level: u32) {
  while @level > level { @leave() }
}

// Describes a move in the frame above the top one, and returns the block that it would make. It
// returns none if the move would put two patches together that have to be kept apart.
inline fn Walk.prepare(edit self, move: Move) -> Block? {
  level = @level
  way = moves.way_of(move)
  room = @rooms.at(level, way)
  (taken, spare) = (@frames[level].taken, @frames[level].spare)
  edit frame = @frames[Int(level) + 1]
  frame.move = move
  if not moves.is_patch(move) {
    frame.spot = moves.filler_spot(move, room)
    (frame.taken, frame.spare) = (taken, spare - frame.spot.area())
    return @rooms.start(level, way, frame.spot, 0)
  }

  shape = moves.shape_of(move, @stock.rack)
  rules = @stock.rules(shape.kind)
  frame.spot = Spot { ..room, width: shape.width, height: shape.height }
  (frame.kind, frame.taken, frame.spare) =
    (shape.kind, taken +% @stock.fingerprint(shape.kind), spare)
  if not @neighbors.allow(rules, frame.spot) {
    @choices.refuse(level, way, room, spare)
    return none
  }

  @rooms.start(level, way, frame.spot, rules.fingerprint)
}

// Makes the move that was prepared, unless its remainder is sure to fail.
inline fn Walk.enter<M: Memory>(edit self, edit memory: M, block: Block) -> Bool {
  level = @level + 1
  edit frame = @frames[level]
  fingerprint = @rooms.fingerprint(block)
  frame.remainder = fingerprint ^ frame.taken
  memory.prefetch(frame.remainder)

  is_patch = moves.is_patch(frame.move)
  lengths = @stock.lengths(frame.taken, frame.kind, is_patch)
  if @rooms.least_filler(block, lengths.0, lengths.1) > frame.spare { return false }
  if memory.rules_out(frame.remainder, frame.move, @move_count) { return false }

  @level = level
  if is_patch { @stock.take_out(frame.kind) }
  (beside, below) = @rooms.around(block)
  space = Space { beside, below, across: lengths.0, down: lengths.1, spare: frame.spare }
  frame.has_moves = @choices.gather(level, block.way(), space, @stock.rack, @filler)
  if not frame.has_moves { return true }

  @rooms.open(level, block, fingerprint)
  if is_patch { @neighbors.set(@stock.rules(frame.kind), frame.spot, true) }
  if Int(level) + 1 == @frames.size { @make_room() }
  true
}

// Takes back the last move.
inline fn Walk.leave(edit self) {
  frame = @frames[@level]
  @level -= 1
  if moves.is_patch(frame.move) {
    @stock.put_back(frame.kind)
    if frame.has_moves { @neighbors.set(@stock.rules(frame.kind), frame.spot, false) }
  }
}

// Sees that there's a frame above the top one.
fn Walk.make_room(edit self) {
  levels = Int(@level) + 2
  @frames.grow_to(levels, Frame {})
  @rooms.reserve(levels)
  @choices.reserve(levels)
}

// Returns where each of the basket's patches lies, once they've all been laid.
pub fn Walk.spots(self) -> List<Rect> {
  laid = @frames[1..@level + 1].filter(frame => moves.is_patch(frame.move))
  @stock.assign(laid.map(frame => (frame.kind, frame.spot.rect())))
}
