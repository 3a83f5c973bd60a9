// A small table of the remainders that couldn't be filled. It keeps only a 64-bit fingerprint of
// each, and a new one replaces whatever was in its slot, which at worst repeats some work.
import ./moves { Move }

// What a walk knows of the remainders that can't be filled. A remainder is the room that's left and
// the patches to fill it with, and is known by its fingerprint.
pub trait Memory {
  prefetch(self, remainder: u64)

  // `move` leads to the remainder, and is the last of `move_count` moves.
  rules_out(edit self, remainder: u64, move: Move, move_count: Int) -> Bool
  remember(edit self, remainder: u64, move_count: Int)
}

const slot_bits = 18

pub type DeadEnds { slots: List<u64> } where slots.size == 1 << slot_bits

pub fn DeadEnds.new() -> DeadEnds { DeadEnds { slots: List.filled(1 << slot_bits, u64(0)) } }

pub fn DeadEnds.clear(edit self) { @slots.fill(0) }

pub inline fn DeadEnds.add(edit self, fingerprint: u64) {
  @slots[slot(fingerprint)] = entry(fingerprint)
}

pub inline fn DeadEnds.has(self, fingerprint: u64) -> Bool {
  @slots[slot(fingerprint)] == entry(fingerprint)
}

pub DeadEnds is Memory {
  inline fn prefetch(self, remainder: u64) { @slots.prefetch(slot(remainder)) }

  inline fn rules_out(edit self, remainder: u64, _move: Move, _move_count: Int) -> Bool {
    @has(remainder)
  }

  inline fn remember(edit self, remainder: u64, _move_count: Int) { @add(remainder) }
}

inline fn slot(fingerprint: u64) -> Int { Int(fingerprint >> (64 - slot_bits)) }

// The slot already tells the top bit, so setting it loses nothing, and 0 can mean an empty slot.
inline fn entry(fingerprint: u64) -> u64 { fingerprint | (1 << 63) }

// Folds a word into a fingerprint. The factor is 2^64 over the golden ratio.
pub inline fn mix(fingerprint: u64, word: u64) -> u64 {
  factor = u64(0x9e37_79b9_7f4a_7c15)
  first = ((fingerprint ^ word) +% factor) *% factor
  second = (first ^ (first >> 32)) *% factor
  second ^ (second >> 29)
}

test "it has what was added, until its slot is needed" {
  var dead_ends = DeadEnds.new()
  expect not dead_ends.has(0)
  dead_ends.add(0)
  dead_ends.add(1 << 63)
  expect dead_ends.has(0) and dead_ends.has(1 << 63) and not dead_ends.has(1)
  dead_ends.add(1)
  expect dead_ends.has(1) and not dead_ends.has(0)
}
