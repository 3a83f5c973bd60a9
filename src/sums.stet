// Works out which lengths a changing set of patches can add up to.
import ./basket { Side }
import ./rows { Lengths }

// Some patches of one size.
pub data Pile { width: Side, height: Side, can_turn: Bool, count: Size }

fn Pile.shortest(self) -> Side { min(@width, @height) }

// What one patch can add along a row and down a column, as it is and turned. A side that's too long
// for the bits adds 0.
type Addend { plain: [Shift; 2] = [0, 0], turned: [Shift; 2] = [0, 0] }

type Shift = Int where 0 <= it < 64

fn Addend.new(pile: Pile) -> Addend {
  width: Shift = if pile.width < 64 { pile.width } else { 0 }
  height: Shift = if pile.height < 64 { pile.height } else { 0 }
  Addend { plain: [width, height], turned: if pile.can_turn { [height, width] } else { [0, 0] } }
}

// Bit i of `present` stands for the ith addend. The last addend is always 0, and is what an empty
// mask finds.
type Bank {
  present: u64 = 0,
  addends: [Addend; 65] = [Addend {}; 65],
  too_short: [u64; 64] = [0; 64],  // The lengths that are less than either side of each.
}

// Where a pile's addends are. It has no more of them than can add up to a length under 64.
pub type Run { bank: u32, first: u64, all: u64 }

pub type Sums { banks: List<Bank> }  // The shortest addends come first.

// Returns the sums of all the piles, and each pile's run.
pub fn Sums.new(piles: [Pile]) -> (Sums, List<Run>) {
  var order = List.filled_by(piles.size, number => number)
  order.sort_by_int(number => piles[number].shortest())

  var banks = List<Bank>(), runs = List.filled(piles.size, Run { bank: 0, first: 0, all: 0 })
  for number in order {
    pile = piles[number]
    size = min(pile.count, max(63 / pile.shortest(), 1))
    if banks.is_empty() or banks[banks.size - 1].present.leading_zeros() < size {
      banks.push(Bank {})
    }

    last = banks.size - 1
    edit bank = banks[last]
    first = bank.present.count_ones()
    runs[number] = Run { bank: u32(last), first: 1 << first, all: ((u64(1) << size) - 1) << first }
    bank.present |= runs[number].all
    bank.addends[first..first + size].fill(Addend.new(pile))
    bank.too_short[first..first + size].fill(u64.max_value() >> (64 - min(pile.shortest(), 64)))
  }

  (Sums { banks }, runs)
}

// Removes the patch that has `others` of its pile left under it, or puts it back.
pub inline fn Sums.flip(edit self, run: Run, others: u32) {
  @banks[run.bank].present ^= run.all & (run.first <<% min(others, 63))
}

// Returns the lengths that the patches can make along a row, and down a column.
pub inline fn Sums.lengths(self) -> (Lengths, Lengths) {
  var sums = [u64(1); 2]
  for bank in @banks {
    var left = bank.present
    while left != 0 {
      // No later patch is shorter, so they could only add lengths that are there already.
      if (sums[0] & sums[1]) | bank.too_short[left.trailing_zeros()] == u64.max_value() {
        return (Lengths { bits: sums[0] }, Lengths { bits: sums[1] })
      }

      for _ in 0..4 {
        addend = bank.addends[left.trailing_zeros()]
        left &= left -% 1
        for k in 0..2 {
          sums[k] |= (sums[k] <<% addend.plain[k]) | (sums[k] <<% addend.turned[k])
        }
      }
    }
  }

  (Lengths { bits: sums[0] }, Lengths { bits: sums[1] })
}
