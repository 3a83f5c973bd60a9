// A set of squares, as a bitmask for each row. The rows lie end to end, so that column x of row y
// is bit y * width + x, and a short run of squares can be read as one word wherever it starts.
import ./rack { Length }

pub type Board { width: Length, bytes: List<u8> }

// A run can start at any bit of a byte, and this many squares are sure to be in the word there.
pub const max_run = 57

pub type RunLength = u16 where it <= max_run

// Many boards can be stacked as one, so it may have far more rows than a quilt.
pub type RowNumber = Int where 0 <= it < 1 << 49

pub fn Board.new() -> Board { Board { width: 0, bytes: [] } }

// Gives an empty board a new size.
pub fn Board.resize(edit self, width: Length, height: RowNumber) {
  @width = width
  needed = height * width / 8 + 8
  if needed > @bytes.size { @bytes = List.filled(needed, u8(0)) }
}

// Adds some squares of a row from column x on, or removes them.
pub inline fn Board.set(edit self, y: RowNumber, x: u16, length: RunLength, is_in: Bool) {
  bit = y * @width + x
  (word, squares) = (@bytes.load_le64(bit >> 3), run(bit & 7, length))
  @bytes.store_le64(bit >> 3, if is_in { word | squares } else { word & ~squares })
}

// Returns a word that's 0 only if none of the squares is in the set.
pub inline fn Board.overlap(self, y: RowNumber, x: u16, length: RunLength) -> u64 {
  bit = y * @width + x
  @bytes.load_le64(bit >> 3) & run(bit & 7, length)
}

// Returns a word in which `count` bits are set, from bit `from` on.
inline fn run(from: Int, count: RunLength) -> u64 {
  require 0 <= from < 8
  claim every i in 0..64 { ((result >> i) & 1 == 1) == (from <= i < from + count) } by bits

  ((u64(1) <<% count) - 1) <<% from
}
