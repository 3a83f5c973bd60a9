// A set of a quilt's squares, as a bitmask for each row. Column x is bit x % 64 of the row's word
// x / 64, so a quilt of up to 64 columns has one word to a row.
import ./basket { Side }
import ./rect { Rect }

pub type Board {
  pub readonly width: Side,
  pub readonly height: Side,
  words_per_row: Side,
  words: List<u64>,
}

pub fn Board.new(width: Side, height: Side) -> Board {
  words_per_row = width.ceil_div(64)
  Board { width, height, words_per_row, words: List.filled(words_per_row * height, u64(0)) }
}

// Adds a rectangle that's free, or removes one that was added.
pub fn Board.flip(edit self, rect: Rect) {
  for word in rect.left / 64..rect.right.ceil_div(64) {
    mask = columns(rect.left - 64 * word, rect.right - 64 * word)
    for y in rect.top..rect.bottom { @words[y * @words_per_row + word] ^= mask }
  }
}

// Says whether any of the set's squares is in the rectangle or shares an edge with it.
pub fn Board.touches(self, rect: Rect) -> Bool {
  @overlaps(Rect { ..rect, left: max(rect.left - 1, 0), right: min(rect.right + 1, @width) })
    or @overlaps(Rect { ..rect, top: max(rect.top - 1, 0), bottom: min(rect.bottom + 1, @height) })
}

fn Board.overlaps(self, rect: Rect) -> Bool {
  for word in rect.left / 64..rect.right.ceil_div(64) {
    var merged: u64 = 0
    for y in rect.top..rect.bottom { merged |= @words[y * @words_per_row + word] }
    if merged & columns(rect.left - 64 * word, rect.right - 64 * word) != 0 { return true }
  }

  false
}

// Returns the bits of one word that lie in from..to, which may reach past either end of it.
inline fn columns(from: Int, to: Int) -> u64 {
  require from < 64, to > 0
  claim every i in 0..64 { ((result >> i) & 1 == 1) == (from <= i < to) } by bits

  (u64.max_value() <<% max(from, 0)) & (u64.max_value() >> (64 - min(to, 64)))
}
