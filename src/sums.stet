// Works out which lengths a changing set of patches can add up to.
import ./basket { Side }
import ./rows { Lengths }

// Some patches of one size.
pub data Pile { width: Side, height: Side, can_turn: Bool, count: Size }

fn Pile.shortest(self) -> Side { min(@width, @height) }

// What one patch can add along a row and down a column, laid each way. A side that's too long for
// the bits adds 0.
type Addend {
  across: [Shift; 2],
  down: [Shift; 2],
  too_short: u64,  // The lengths that are less than either side.
}

type Shift = u8 where it < 64

fn Addend.new(pile: Pile) -> Addend {
  width = if pile.width < 64 { u8(pile.width) } else { 0 }
  height = if pile.height < 64 { u8(pile.height) } else { 0 }
  Addend {
    across: [width, if pile.can_turn { height } else { width }],
    down: [height, if pile.can_turn { width } else { height }],
    too_short: u64.max_value() >> (64 - min(pile.shortest(), 64)),
  }
}

// Where a pile's addends are. It has no more of them than can add up to a length under 64.
type Run { first: Size, size: Size }

pub type Sums {
  addends: List<Addend>,  // The shortest come first.
  present: List<u64>,     // Bit i stands for the addend at position i.
  runs: List<Run>,        // By pile.
}

pub fn Sums.new(piles: [Pile]) -> Sums {
  var order = List.filled_by(piles.size, number => number)
  order.sort_by_int(number => piles[number].shortest())

  var addends = List<Addend>(), runs = List.filled(piles.size, Run { first: 0, size: 0 })
  for number in order {
    pile = piles[number]
    runs[number] = Run { first: addends.size, size: min(pile.count, max(63 / pile.shortest(), 1)) }
    addends.grow_by(runs[number].size, Addend.new(pile))
  }

  present = List.filled_by(addends.size.ceil_div(64), word => {
    u64.max_value() >> max(64 * (word + 1) - addends.size, 0)
  })

  Sums { addends, present, runs }
}

// Removes the patch that has `others` of its pile left under it, or puts it back.
pub inline fn Sums.flip(edit self, pile: Size, others: Size) {
  run = @runs[pile]
  position = u64(run.first + min(others, run.size - 1))
  @present[Int(position / 64)] ^= u64(others < run.size) <<% Int(position % 64)
}

pub inline fn Sums.lengths_without(edit self, pile: Size, others: Size) -> (Lengths, Lengths) {
  @flip(pile, others)
  lengths = @lengths()
  @flip(pile, others)
  lengths
}

// Returns the lengths that the patches can make along a row, and down a column.
pub inline fn Sums.lengths(self) -> (Lengths, Lengths) {
  var across: u64 = 1, down: u64 = 1
  for word, present in @present {
    var left = present
    while left != 0 {
      addend = @addends[64 * word + left.trailing_zeros()]
      left &= left - 1

      // No later patch is shorter, so they could only add lengths that are there already.
      if (across & down) | addend.too_short == u64.max_value() {
        return (Lengths { bits: across }, Lengths { bits: down })
      }

      across |= (across <<% addend.across[0]) | (across <<% addend.across[1])
      down |= (down <<% addend.down[0]) | (down <<% addend.down[1])
    }
  }

  (Lengths { bits: across }, Lengths { bits: down })
}
