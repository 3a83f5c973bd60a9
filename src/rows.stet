// A bitmask for each row of the quilt, which says how much of the row has to be filler. The rows
// of a room are all alike, so they share one mask. A column is a row that runs downward.

// The lengths that patches can add up to when they're laid end to end. Bit n stands for length n.
pub data Lengths { bits: u64 } where bits & 1 == 1

// Returns how much of a gap has to be filler. A gap that's too long for the bits is taken to need
// none, which can only cost time.
pub inline fn Lengths.shortfall(self, gap: Int) -> Int {
  // However the gap is filled, at least this much of it is left.
  claim every length in 0..64 {
    if has_bit(@bits, length) and length <= gap { result <= gap - length }
  }

  claim if gap >= 64 { result == 0 }
  claim if 0 <= gap < 64 { has_bit(@bits, gap - result) }

  if gap >= 64 { 0 } else { (@bits <<% (63 - gap)).leading_zeros() }
}

// Returns the shortfall of every gap from 0 to 63.
pub inline fn Lengths.shortfalls(self) -> [u8; 64] {
  claim every gap in 0..64 { result[gap] == @shortfall(gap) }

  var longest = [u8(0); 64]
  for gap in 0..64 {
    longest[gap] = if (@bits >> gap) & 1 == 1 { u8(gap) } else { 0 }
  }

  longest = @spread(@spread(@spread(@spread(@spread(@spread(longest, 1), 2), 4), 8), 16), 32)
  for gap in 0..64 { longest[gap] = u8(gap) -% longest[gap] }

  longest
}

// Each gap has a length that fits in it, and none that leaves less than `reach` of it is longer.
spec fn Lengths.has_longest(self, longest: [u8; 64], reach: Int) -> Bool {
  opaque

  every gap in 0..64 {
    longest[gap] <= gap and has_bit(@bits, longest[gap]) and every length in 0..64 {
      if has_bit(@bits, length) and gap - reach < length <= gap { length <= longest[gap] }
    }
  }
}

// Gives each gap the longest length that fits in it or in the gap that's `step` shorter.
inline fn Lengths.spread(self, longest: [u8; 64], step: Int) -> [u8; 64] {
  proved require step > 0 and @has_longest(longest, step)
  claim @has_longest(result, 2 * step)

  var spread_out = [u8(0); 64]
  for gap in 0..64 {
    spread_out[gap] = max(longest[gap], longest[max(gap - step, 0)])
  }

  spread_out
}

// Bit n is set if the row's nth square from the end is free, and bit 0 always is. A row with too
// many for the bits is treated as full, so that it too needs no filler.
pub type Row { free: u64 }

pub spec fn Row.has_gap(self, gap: Int) -> Bool {
  @free == if 0 <= gap < 64 { u64.max_value() >> (63 - gap) } else { 1 }
}

const free_masks = masks_by_count()

fn masks_by_count() -> [u64; 65] {
  var by_count = [u64(1); 65]
  for count in 0..64 { by_count[count] = u64.max_value() >> (63 - count) }
  by_count
}

pub inline fn Row.new(free_squares: u16) -> Row {
  claim result.has_gap(free_squares)

  Row { free: free_masks[min(free_squares, 64)] }
}

// Returns how many of its free squares the longest length that fits would leave.
pub inline fn Row.shortfall(self, lengths: Lengths) -> Int {
  claim every gap: u16 {
    if @has_gap(gap) { result == lengths.shortfall(gap) }
  }

  prove every gap in 0..64 {
    if @free == u64.max_value() >> (63 - gap) {
      (@free & lengths.bits).leading_zeros() - @free.leading_zeros()
        == (lengths.bits <<% (63 - gap)).leading_zeros()
    }
  } by bits

  (@free & lengths.bits).leading_zeros() - @free.leading_zeros()
}

test "a row's mask gives the shortfall of its gap" (bits: u64, gap: u8) {
  lengths = Lengths { bits: bits | 1 }
  expect Row.new(gap).shortfall(lengths) == lengths.shortfall(gap)
  expect lengths.shortfalls()[gap % 64] == lengths.shortfall(gap % 64)
}
