// A set of squares, as a bitmask for each row. The rows lie end to end, so that column x of row y
// is bit y * width + x, and up to 64 squares of a row are always in two neighboring words.

import hint

pub type Board { width: u32, words: List<u64> }

pub fn Board.new() -> Board { Board { width: 0, words: [] } }

// Gives an empty board a new size.
pub fn Board.resize(edit self, width: u32, height: Size) {
  @width = width
  needed = Int(width) * height / 64 + 2
  if needed > @words.size { @words = List.filled(needed, u64(0)) }
}

// Adds some squares of a row, from column x on.
pub inline fn Board.add(edit self, y: Size, x: Size, length: Size) {
  each_window(y * @width + x, length, (word, low, high) => {
    @words[word] |= low
    @words[word + 1] |= high
  })
}

pub inline fn Board.remove(edit self, y: Size, x: Size, length: Size) {
  each_window(y * @width + x, length, (word, low, high) => {
    @words[word] &= ~low
    @words[word + 1] &= ~high
  })
}

// Returns a word that's 0 only if none of the squares is in the set.
pub inline fn Board.overlap(self, y: Size, x: Size, length: Size) -> u64 {
  var found: u64 = 0
  each_window(y * @width + x, length, (word, low, high) => {
    found |= (@words[word] & low) | (@words[word + 1] & high)
  })

  found
}

// Calls `visit` for each 64 bits of a run, with a word's position and masks for it and the next.
inline fn each_window(start: Size, length: Size, visit: fn(Int, u64, u64)) {
  var word = start >> 6, left = length
  while left > 64 {
    hint.cold_path()
    (low, high) = window(start & 63, 64)
    visit(word, low, high)
    (word, left) = (word + 1, left - 64)
  }

  (low, high) = window(start & 63, left)
  visit(word, low, high)
}

// Returns two words, in which `count` bits are set from bit `from` of the first.
inline fn window(from: Int, count: Int) -> (u64, u64) {
  require 0 <= from < 64, 1 <= count <= 64
  claim every i in 0..64 { ((result.0 >> i) & 1 == 1) == (from <= i < from + count) } by bits
  claim every i in 0..64 { ((result.1 >> i) & 1 == 1) == (64 + i < from + count) } by bits

  ones = u64.max_value() >> (64 - count)
  (ones <<% from, (ones >> 1) >> (63 - from))
}
