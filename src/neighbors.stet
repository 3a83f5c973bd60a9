// Where the patches that have to be kept apart lie so far. Each apart rule has two camps, numbered
// 2 * rule and 2 * rule + 1, and each camp has a bitboard of its patches' squares.
import ./basket { Basket, Side }
import ./board { Board }
import ./dead_ends { mix }
import ./rect { Rect }

// Returns the camps that each patch is in.
pub fn camps_by_patch(basket: Basket) -> List<List<Size>> {
  var camps = List.filled(basket.patches.size, List<Size>())
  for number, rule in basket.apart {
    for patch in rule.these { camps[patch].push(2 * number) }
    for patch in rule.those { camps[patch].push(2 * number + 1) }
  }

  camps
}

// It's 0 for a patch that's in no camp.
pub inline fn fingerprint(camps: [Size]) -> u64 {
  var mixed: u64 = 0
  for camp in camps { mixed = mix(mixed, u64(camp)) }
  mixed
}

pub type Neighbors { boards: List<Board> }

pub fn Neighbors.new(rule_count: Size, width: Side, height: Side) -> Neighbors {
  Neighbors { boards: List.filled_by(2 * rule_count, _ => Board.new(width, height)) }
}

// Says whether a patch that's in these camps may lie here.
pub inline fn Neighbors.allow(self, camps: [Size], spot: Rect) -> Bool {
  not camps.any(camp => @boards[camp ^ 1].touches(spot))
}

// Records a patch that's been laid, or forgets one that was.
pub inline fn Neighbors.flip(edit self, camps: [Size], spot: Rect) {
  for camp in camps { @boards[camp].flip(spot) }
}
