// Works out which lengths a changing set of patches can add up to.
part proofs/sums

import ./grid { Side }
import ./rows { Lengths }

// Some patches of one size.
pub data Pile { width: Side, height: Side, can_turn: Bool, count: Size }

fn Pile.shortest(self) -> Side { min(@width, @height) }

// What one patch can add along a row and down a column, as it is and turned. A side that's too long
// for the bits adds 0.
type Addend { plain: [Shift; 2] = [0, 0], turned: [Shift; 2] = [0, 0] }

// It's 0 for along a row, and 1 for down a column.
pub type Axis = Int where 0 <= it < 2

type Shift = Int where 0 <= it < 64

fn Addend.new(pile: Pile) -> Addend {
  width: Shift = if pile.width < 64 { pile.width } else { 0 }
  height: Shift = if pile.height < 64 { pile.height } else { 0 }
  Addend { plain: [width, height], turned: if pile.can_turn { [height, width] } else { [0, 0] } }
}

// Bit i of `present` stands for the ith addend. The last addend is always 0, and is what an empty
// mask finds.
type Bank {
  present: u64 = 0,
  addends: [Addend; 65] = [Addend {}; 65],
  too_short: [u64; 64] = [0; 64],  // The lengths that are less than either side of each.
}

// Where a pile's addends are. It has no more of them than can add up to a length under 64.
pub type Run { bank: u32, first: u64, all: u64, size: ProofOnly<Int> }
  claim 0 <= @size < 64 and is_stretch(@first, @all, @size)

// The slots of the banks are numbered 64 * bank + bit.
spec fn Run.start(self) -> Int { 64 * @bank + @first.trailing_zeros() }
spec fn Run.end(self) -> Int { @start() + @size }

pub spec fn Run.is_clear_of(self, other: Run) -> Bool {
  @end() <= other.start() or other.end() <= @start()
}

pub type Sums { banks: List<Bank> }  // The shortest addends come first.
  claim is_in_order(@banks)

// This is the pile's run, and it shows that so many of the pile's patches are left.
pub spec fn Sums.holds(self, run: Run, pile: Pile, left: Int) -> Bool {
  is_run_of(@banks, run, pile, left)
}

// Returns the sums of all the piles, and each pile's run.
pub fn Sums.new(piles: [Pile]) -> (Sums, List<Run>) {
  claim result.1.size == piles.size and are_clear(result.1)
  claim every number, pile in piles { result.0.holds(result.1[number], pile, pile.count) }

  var order = List.filled_by(piles.size, number => number)
  order.sort_by_int(number => piles[number].shortest())

  var banks = List<Bank>()
  var runs = List.filled(piles.size, Run { bank: 0, first: 1, all: 0, size: proof_only(0) })
  for done, number in order {
    // This is why the piles are sorted.
    invariant is_filled_to(banks, if done == 0 { 0 } else { piles[order[done - 1]].shortest() })
    invariant every run in runs { run.end() <= slots_used(banks) }
    invariant every k in 0..done {
      is_run_of(banks, runs[order[k]], piles[order[k]], piles[order[k]].count)
    }

    runs[number] = add_pile(edit banks, piles[number])
  }

  (Sums { banks }, runs)
}

pub spec fn are_clear(runs: [Run]) -> Bool {
  every i, run in runs {
    every j, other in runs { i == j or run.is_clear_of(other) }
  }
}

// Gives a pile the next free slots, in a new bank if the last has too few.
fn add_pile(edit banks: List<Bank>, pile: Pile) -> Run {
  proved require is_in_order(banks) and is_filled_to(banks, pile.shortest())
  claim is_in_order(banks) and is_filled_to(banks, pile.shortest())
  claim slots_used(old banks) <= result.start() and result.end() == slots_used(banks)
  claim is_run_of(banks, result, pile, pile.count)
  claim every run: Run, other: Pile {
    if run.end() <= slots_used(old banks) and is_run_of(old banks, run, other, other.count) {
      is_run_of(banks, run, other, other.count)
    }
  }

  size = min(pile.count, max(63 / pile.shortest(), 1))
  if banks.is_empty() or banks[banks.size - 1].present.leading_zeros() < size {
    banks.push(Bank {})
  }

  last = banks.size - 1
  spec before = banks
  prove is_filled_to(before, pile.shortest()) and is_in_order(before)
  edit bank = banks[last]
  first: Shift = bank.present.count_ones()
  proof extend_mask(bank.present, first, size)
  run = Run {
    bank: u32(last),
    first: 1 << first,
    all: ((u64(1) << size) - 1) << first,
    size: proof_only(size),
  }

  bank.present |= run.all
  bank.addends[first..first + size].fill(Addend.new(pile))
  too_short = u64.max_value() >> (64 - min(pile.shortest(), 64))
  bank.too_short[first..first + size].fill(too_short)

  prove run.start() == slots_used(before) and run.end() == slots_used(banks)
  prove every length in 0..64 {
    if has_bit(too_short, length) { length < pile.shortest() }
  }

  prove every slot in 0..64 * banks.size {
    if run.start() <= slot < run.end() {
      is_present(banks, slot)
        and addend_at(banks, slot) == Addend.new(pile)
        and too_short_at(banks, slot) == too_short
    } else {
      is_same_at(banks, before, slot)
    }
  }

  run
}

// Removes the patch that has `others` of its pile left under it, or puts it back.
pub inline fn Sums.flip(edit self, run: Run, others: u32) {
  claim every pile: Pile, left: Int {
    if (old self).holds(run, pile, left) {
      (left != others + 1 or @holds(run, pile, others))
        and (left != others or @holds(run, pile, others + 1))
        and (others < 63 or @holds(run, pile, left))
    }
  }

  claim every other: Run, pile: Pile, left: Int {
    if other.is_clear_of(run) and (old self).holds(other, pile, left) { @holds(other, pile, left) }
  }

  @banks[run.bank].present ^= run.all & (run.first <<% min(others, 63))
  prove every slot in 0..64 * @banks.size {
    addend_at(@banks, slot) == addend_at(old @banks, slot)
      and too_short_at(@banks, slot) == too_short_at(old @banks, slot)
      and is_present(@banks, slot)
        == (is_present(old @banks, slot) != (slot == run.start() + others and slot < run.end()))
  }
}

// The lengths include every sum of the addends that are present. `misses_no_line` says what
// follows.
pub spec fn Sums.is_covered_by(self, lengths: (Lengths, Lengths)) -> Bool {
  has_sums([lengths.0.bits, lengths.1.bits], @banks, 64 * @banks.size)
}

// Returns the lengths that the patches can make along a row, and down a column.
pub inline fn Sums.lengths(self) -> (Lengths, Lengths) {
  claim @is_covered_by(result)

  var sums = [u64(1); 2]
  for number, bank in @banks {
    var left = bank.present
    proof start_bank(sums, @banks, number)
    while left != 0 {
      invariant has_reached(sums, @banks, number, left)

      // No later patch is shorter, so they could only add lengths that are there already.
      if (sums[0] & sums[1]) | bank.too_short[left.trailing_zeros()] == u64.max_value() {
        proof stop_early(sums, @banks, number, left)
        return (Lengths { bits: sums[0] }, Lengths { bits: sums[1] })
      }

      for _ in 0..4 {
        proof take_addend(sums, @banks, number, left)
        addend = bank.addends[left.trailing_zeros()]
        left &= left -% 1
        for k in 0..2 {
          sums[k] |= (sums[k] <<% addend.plain[k]) | (sums[k] <<% addend.turned[k])
        }
      }
    }
  }

  (Lengths { bits: sums[0] }, Lengths { bits: sums[1] })
}

// Patches that lie end to end, along a row or down a column.
pub spec data Line { axis: Axis, patches: List<Laid> }
pub spec data Laid { pile: Int, is_turned: Bool }

spec fn Laid.extent(self, piles: [Pile], axis: Axis) -> Int {
  claim result >= 0

  pile = piles.get(@pile) else return 0
  if (axis == 0) != @is_turned { pile.width } else { pile.height }
}

// It turns only patches that can turn, and takes no more from a pile than it had, or has left.
spec fn Line.can_be_laid(self, piles: [Pile], left: [Int]) -> Bool {
  every laid in @patches {
    0 <= laid.pile < min(piles.size, left.size)
      and (piles[laid.pile].can_turn or not laid.is_turned)
      and @patches.count(other => other.pile == laid.pile)
        <= min(piles[laid.pile].count, left[laid.pile])
  }
}

// Every line of under 64 squares that can be laid with what's left has its length here.
pub spec fn has_every_line(lengths: (Lengths, Lengths), piles: [Pile], left: [Int]) -> Bool {
  opaque

  every line: Line {
    length = line.patches.sum(laid => laid.extent(piles, line.axis))
    bits = if line.axis == 0 { lengths.0.bits } else { lengths.1.bits }
    if line.can_be_laid(piles, left) and length < 64 { has_bit(bits, length) }
  }
}

pub proof fn misses_no_line(
  sums: Sums,
  runs: [Run],
  piles: [Pile],
  left: [Int],
  lengths: (Lengths, Lengths),
) {
  require runs.size == piles.size == left.size, are_clear(runs), sums.is_covered_by(lengths)
  require every number, pile in piles { sums.holds(runs[number], pile, left[number]) }
  claim has_every_line(lengths, piles, left)

  prove every line: Line {
    if line.can_be_laid(piles, left) and span(line.patches, piles, line.axis) < 64 {
      makes(sums.banks, 64 * sums.banks.size, line.axis, span(line.patches, piles, line.axis))
    }
  } by {
    prove every laid in line.patches {
      taken_from(line.patches, laid.pile) <= 63 / piles[laid.pile].shortest()
    } by {
      few_fit(line.patches, piles, line.axis, laid.pile)
    }

    line_is_made(sums.banks, runs, piles, left, line.patches, line.axis, 64 * sums.banks.size)
  }
}
