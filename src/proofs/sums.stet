// Why Sums.lengths misses no length. A slot is the place of an addend, numbered 64 * bank + bit.
part of sums

spec fn is_present(banks: [Bank], slot: Int) -> Bool {
  opaque

  0 <= slot < 64 * banks.size and has_bit(banks[slot / 64].present, slot % 64)
}

spec fn addend_at(banks: [Bank], slot: Int) -> Addend {
  opaque

  if 0 <= slot < 64 * banks.size { banks[slot / 64].addends[slot % 64] } else { Addend {} }
}

spec fn too_short_at(banks: [Bank], slot: Int) -> u64 {
  opaque

  if 0 <= slot < 64 * banks.size { banks[slot / 64].too_short[slot % 64] } else { 0 }
}

spec fn is_too_short(banks: [Bank], slot: Int, length: Int) -> Bool {
  has_bit(too_short_at(banks, slot), length)
}

spec fn Addend.is_too_long_for(self, length: Int) -> Bool {
  (@plain[0] == 0 or @plain[0] > length)
    and (@plain[1] == 0 or @plain[1] > length)
    and (@turned[0] == 0 or @turned[0] > length)
    and (@turned[1] == 0 or @turned[1] > length)
}

// A length that's too short for one slot is too short for all that follow.
spec fn is_in_order(banks: [Bank]) -> Bool {
  opaque

  every slot in 0..64 * banks.size {
    every later in slot..64 * banks.size {
      every length in 0..64 {
        if is_too_short(banks, slot, length) { addend_at(banks, later).is_too_long_for(length) }
      }
    }
  }
}

// `first` is one bit, and `all` is that many bits from there on.
spec fn is_stretch(first: u64, all: u64, size: Int) -> Bool {
  opaque

  start = first.trailing_zeros()
  start < 64 and start + size <= 64 and every bit in 0..64 {
    has_bit(first, bit) == (bit == start) and has_bit(all, bit) == (start <= bit < start + size)
  }
}

spec fn is_run_of(banks: [Bank], run: Run, pile: Pile, left: Int) -> Bool {
  opaque

  run.bank < banks.size
    and run.end() <= 64 * banks.size
    and run.size >= min(pile.count, 63 / pile.shortest())
    and every slot in run.start()..run.end() {
      addend_at(banks, slot) == Addend.new(pile)
        and is_present(banks, slot) == (slot - run.start() < left)
    }
}

spec fn is_same_at(banks: [Bank], others: [Bank], slot: Int) -> Bool {
  is_present(banks, slot) == is_present(others, slot)
    and addend_at(banks, slot) == addend_at(others, slot)
    and too_short_at(banks, slot) == too_short_at(others, slot)
}

// While the banks are being filled, this is the first slot after those that are in use.
spec fn slots_used(banks: [Bank]) -> Int {
  last = banks.last() else return 0
  64 * banks.size - last.present.leading_zeros()
}

// The piles so far had sides of up to `shortest`, and the slots after theirs are blank.
spec fn is_filled_to(banks: [Bank], shortest: Int) -> Bool {
  (banks.size == 0 or is_low_mask(banks[banks.size - 1].present))
    and (every slot in slots_used(banks)..64 * banks.size { addend_at(banks, slot) == Addend {} })
    and every slot in 0..64 * banks.size {
      every length in 0..64 {
        if is_too_short(banks, slot, length) { length < shortest and slot < slots_used(banks) }
      }
    }
}

spec fn is_low_mask(mask: u64) -> Bool { mask & (mask +% 1) == 0 }

spec fn stretch(start: Shift, size: Shift) -> u64 { ((u64(1) <<% size) -% 1) <<% start }

proof fn extend_mask(present: u64, start: Shift, size: Shift) {
  require is_low_mask(present), start == present.count_ones(), size <= present.leading_zeros()
  claim start == 64 - present.leading_zeros() by bits
  claim (u64(1) <<% start).trailing_zeros() == start by bits
  claim is_stretch(u64(1) <<% start, stretch(start, size), size) by bits
  claim is_low_mask(present | stretch(start, size)) by bits
  claim (present | stretch(start, size)).leading_zeros() == 64 - start - size by bits
  claim every bit in 0..64 {
    has_bit(present, bit) == (bit < start)
      and has_bit(present | stretch(start, size), bit) == (bit < start + size)
  } by bits
}

// Some of the addends that are present before the slot `end` add up to this length.
spec fn makes(banks: [Bank], end: Int, axis: Axis, length: Int) -> Bool {
  decreases end
  claim if result { length >= 0 }

  if end <= 0 { return length == 0 }
  addend = addend_at(banks, end - 1)
  makes(banks, end - 1, axis, length)
    or (is_present(banks, end - 1)
      and (makes(banks, end - 1, axis, length - addend.plain[axis])
        or makes(banks, end - 1, axis, length - addend.turned[axis])))
}

spec fn has_sums(sums: [u64; 2], banks: [Bank], end: Int) -> Bool {
  every axis in 0..2 {
    every length in 0..64 {
      if makes(banks, end, axis, length) { has_bit(sums[axis], length) }
    }
  }
}

// The sums have taken in every addend before those that are `left` in this bank.
spec fn has_reached(sums: [u64; 2], banks: [Bank], number: Int, left: u64) -> Bool {
  0 <= number < banks.size
    and is_rest_of(left, banks[number].present)
    and has_sums(sums, banks, 64 * number + left.trailing_zeros())
}

spec fn is_rest_of(left: u64, present: u64) -> Bool {
  left == 0 or left == (present >> left.trailing_zeros()) <<% left.trailing_zeros()
}

proof fn pass_over(banks: [Bank], from: Int, to: Int, axis: Axis, length: Int) {
  require 0 <= from <= to
  require every slot in from..to {
    not is_present(banks, slot) or addend_at(banks, slot).is_too_long_for(length)
  }

  decreases to
  claim makes(banks, to, axis, length) == makes(banks, from, axis, length)

  if from < to { pass_over(banks, from, to - 1, axis, length) }
}

proof fn pass_absent(sums: [u64; 2], banks: [Bank], number: Int, from: Int, to: Int) {
  require 0 <= number < banks.size, 0 <= from <= to <= 64
  require every bit in from..to { not has_bit(banks[number].present, bit) }
  require has_sums(sums, banks, 64 * number + from)
  claim has_sums(sums, banks, 64 * number + to)

  prove every axis in 0..2 {
    every length in 0..64 {
      makes(banks, 64 * number + to, axis, length) == makes(banks, 64 * number + from, axis, length)
    }
  } by {
    pass_over(banks, 64 * number + from, 64 * number + to, axis, length)
  }
}

proof fn start_bank(sums: [u64; 2], banks: [Bank], number: Int) {
  require 0 <= number < banks.size, has_sums(sums, banks, 64 * number)
  claim has_reached(sums, banks, number, banks[number].present)

  pass_absent(sums, banks, number, 0, banks[number].present.trailing_zeros())
}

spec fn with_addend(sums: u64, plain: Shift, turned: Shift) -> u64 {
  claim every length in 0..64 {
    has_bit(result, length)
      == (has_bit(sums, length) or has_bit(sums, length - plain) or has_bit(sums, length - turned))
  } by bits

  sums | ((sums <<% plain) | (sums <<% turned))
}

spec fn both_with(sums: [u64; 2], addend: Addend) -> [u64; 2] {
  [
    with_addend(sums[0], addend.plain[0], addend.turned[0]),
    with_addend(sums[1], addend.plain[1], addend.turned[1]),
  ]
}

proof fn drop_lowest(left: u64, present: u64) {
  require left != 0, is_rest_of(left, present)
  claim is_rest_of(left & (left -% 1), present) by bits
  claim left.trailing_zeros() < (left & (left -% 1)).trailing_zeros() by bits
  claim every bit in 0..64 {
    if left.trailing_zeros() < bit < (left & (left -% 1)).trailing_zeros() {
      not has_bit(present, bit)
    }
  } by bits
}

proof fn take_addend(sums: [u64; 2], banks: [Bank], number: Int, left: u64) {
  require has_reached(sums, banks, number, left)
  claim has_reached(
    both_with(sums, banks[number].addends[left.trailing_zeros()]),
    banks,
    number,
    left & (left -% 1),
  )

  if left != 0 {
    bit = left.trailing_zeros()
    grown = both_with(sums, banks[number].addends[bit])
    drop_lowest(left, banks[number].present)
    prove addend_at(banks, 64 * number + bit) == banks[number].addends[bit]
    prove has_sums(grown, banks, 64 * number + bit + 1)
    pass_absent(grown, banks, number, bit + 1, (left & (left -% 1)).trailing_zeros())
  }
}

proof fn stop_early(sums: [u64; 2], banks: [Bank], number: Int, left: u64) {
  require is_in_order(banks), has_reached(sums, banks, number, left), left != 0
  require (sums[0] & sums[1]) | banks[number].too_short[left.trailing_zeros()] == u64.max_value()
  claim has_sums(sums, banks, 64 * banks.size)

  slot = 64 * number + left.trailing_zeros()
  too_short = banks[number].too_short[left.trailing_zeros()]

  prove every axis in 0..2 {
    every length in 0..64 {
      if has_bit(too_short, length) {
        makes(banks, 64 * banks.size, axis, length) == makes(banks, slot, axis, length)
      }
    }
  } by {
    prove is_too_short(banks, slot, length)
    pass_over(banks, slot, 64 * banks.size, axis, length)
  }
}

spec fn span(line: [Laid], piles: [Pile], axis: Axis) -> Int {
  line.sum(laid => laid.extent(piles, axis))
}

spec fn taken_from(line: [Laid], pile: Int) -> Int { line.count(laid => laid.pile == pile) }

proof fn few_fit(line: [Laid], piles: [Pile], axis: Axis, pile: Int) {
  require 0 <= pile < piles.size
  claim taken_from(line, pile) * piles[pile].shortest() <= span(line, piles, axis)

  if line.size > 0 { few_fit(line[..line.size - 1], piles, axis, pile) }
}

// Going down from the last slot, it gives each one to a patch of the line that's from its pile.
proof fn line_is_made(
  banks: [Bank],
  runs: [Run],
  piles: [Pile],
  left: [Int],
  line: [Laid],
  axis: Axis,
  end: Int,
) {
  require runs.size == piles.size == left.size, are_clear(runs), end >= 0
  require every number, pile in piles { is_run_of(banks, runs[number], pile, left[number]) }
  require every laid in line {
    0 <= laid.pile < piles.size
      and (piles[laid.pile].can_turn or not laid.is_turned)
      and laid.extent(piles, axis) < 64
      and taken_from(line, laid.pile) <= min(runs[laid.pile].size, left[laid.pile])
      and runs[laid.pile].start() + taken_from(line, laid.pile) <= end
  }

  decreases end
  claim makes(banks, end, axis, span(line, piles, axis))

  needy = line.find_where(laid => runs[laid.pile].start() + taken_from(line, laid.pile) == end)
  if needy is some(at) {
    (laid, rest) = (line[at], line.without(at))
    prove taken_from(line, laid.pile) > 0
    prove is_present(banks, end - 1) and addend_at(banks, end - 1) == Addend.new(piles[laid.pile])
    prove span(rest, piles, axis) == span(line, piles, axis) - laid.extent(piles, axis)
    prove every pile in 0..piles.size {
      taken_from(rest, pile) == taken_from(line, pile) - Int(pile == laid.pile)
    }

    prove every other in rest { line.has(other) and taken_from(line, other.pile) > 0 }
    line_is_made(banks, runs, piles, left, rest, axis, end - 1)
  } else if end > 0 {
    line_is_made(banks, runs, piles, left, line, axis, end - 1)
  }
}
