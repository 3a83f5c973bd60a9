// The order in which a search tries the shapes.
import random
import sorted/numbers
import ./rack { Shape }

pub type Order { pub readonly shapes: List<Shape>, rng: random.Rng }

// The seed is fixed, so a list always gets the same quilt.
pub fn Order.new(take shapes: List<Shape>) -> Order { Order { shapes, rng: random.new(2) } }

// A rank is at most 4096 * 4096 * 544, which is under 2^34, and that leaves this many bits of a key
// for a position. Each patch takes a square, so a quilt has too few shapes to need more.
const position_bits = 30
const max_rank = (1 << 34) - 1

// Puts the shapes in a new order, so that each search takes a different path. Large ones tend to go
// first, since small ones are easier to fit in at the end. A tie keeps the order that it had.
pub fn Order.shuffle(edit self) {
  require @shapes.size <= 1 << position_bits

  spread = 16 << @rng.below(6)
  var keys = List.filled(@shapes.size, u64(0))
  for position, shape in @shapes {
    rank = Int(shape.width) * shape.height * (32 + @rng.below(spread))
    keys[position] = (u64(max_rank - rank) << position_bits) | u64(position)
  }

  numbers.sort_u64s(edit keys)
  @shapes = keys.map(key => @shapes[Int(key % (1 << position_bits))])
}

test "shuffling changes the order of the shapes, and loses none" {
  var order =
    Order.new(List.filled_by(40, i => Shape { kind: u32(i), width: u16(i + 20), height: 9 }))
  order.shuffle()
  before = order.shapes
  order.shuffle()
  expect order.shapes != before and order.shapes.size == 40
  expect before.all(shape => order.shapes.has(shape))
}
