// The patches that haven't been placed yet. Those that could trade places in any layout are counted
// as one kind, so the search never tries them in each other's places.
import ./basket { Basket, Patch, Side, max_side }
import ./dead_ends { mix }
import ./neighbors { Neighbors, Rules, camps_by_patch }
import ./rack { Rack, Shape }
import ./rect { Rect }
import ./rows { Lengths }
import ./sums { Pile, Run, Sums }

type Kind { width: Side, height: Side, can_turn: Bool, camps: List<Size>, patches: List<Size> = [] }

// A kind that can turn is kept with its longer side as its width.
spec fn Kind.has_shape_of(self, patch: Patch) -> Bool {
  if @can_turn {
    not patch.is_upright
      and @width == max(patch.width, patch.height)
      and @height == min(patch.width, patch.height)
  } else {
    (patch.is_upright or patch.width == patch.height)
      and @width == patch.width
      and @height == patch.height
  }
}

// What a move needs to know of a kind.
type Supply { unplaced: u32, fingerprint: u64, rules: Rules, run: Run }

// The same patches are often left over again, so their lengths are kept in a small table.
type Known { taken: u64, lengths: (Lengths, Lengths) }

const known_bits = 9

pub type Stock {
  pub readonly basket: ProofOnly<Basket>,
  kinds: List<Kind>,
  supplies: List<Supply>,
  pub readonly rack: Rack,
  pub readonly area: Int,  // That of all the patches, placed or not.
  pub readonly unplaced: Int,
  sums: Sums,
  known: [Known; 1 << known_bits],
}
  claim @area == @basket.patches.sum(patch => patch.width * patch.height)
  claim every kind in @kinds {
    any patch in @basket.patches { kind.has_shape_of(patch) }
  }

pub fn Stock.new(basket: Basket, edit neighbors: Neighbors) -> Stock {
  claim result.basket == basket

  kinds = kinds_of(basket)
  var shapes = List<Shape>()
  for number, kind in kinds {
    (width, height) = (u16(kind.width), u16(kind.height))
    shapes.push(Shape { kind: u32(number), width, height })
    if kind.can_turn {
      shapes.push(Shape { kind: u32(number), width: height, height: width })
    }
  }

  (sums, runs) = Sums.new(kinds.map(kind => {
    Pile {
      width: kind.width,
      height: kind.height,
      can_turn: kind.can_turn,
      count: kind.patches.size,
    }
  }))

  supplies = List.filled_by(kinds.size, number => Supply {
    unplaced: u32(kinds[number].patches.size),
    fingerprint: mix(0, u64(number)),
    rules: neighbors.enroll(kinds[number].camps),
    run: runs[number],
  })

  known = [Known { taken: 0, lengths: sums.lengths() }; 1 << known_bits]
  Stock {
    basket: proof_only(basket),
    rack: Rack.new(shapes, kinds.size),
    kinds,
    supplies,
    area: basket.area(),
    unplaced: basket.patches.size,
    sums,
    known,
  }
}

fn kinds_of(basket: Basket) -> List<Kind> {
  claim every kind in result {
    any patch in basket.patches { kind.has_shape_of(patch) }
  }

  all_camps = camps_by_patch(basket)
  var by_traits = Map<(Int, Int, Bool, List<Size>), Kind>()
  for position, patch in basket.patches {
    invariant every _, kind in by_traits {
      any known in basket.patches { kind.has_shape_of(known) }
    }

    can_turn = not patch.is_upright and patch.width != patch.height
    is_turned = can_turn and patch.height > patch.width
    (width, height) = if is_turned {
      (patch.height, patch.width)
    } else {
      (patch.width, patch.height)
    }

    camps = all_camps[position]
    traits = (width, height, can_turn, camps)
    by_traits.get_or_insert(traits, Kind { width, height, can_turn, camps }).patches.push(position)
  }

  by_traits.values()
}

// Puts the shapes in another order.
pub fn Stock.arrange(edit self, order: [Shape]) { @rack.arrange(order) }

// Returns a height that a quilt of this width is sure to need, or none if a patch is too wide for
// it.
pub fn Stock.least_height(self, width: Side) -> Int? {
  claim every height in 1..(result else max_side + 1) { @basket.outgrows(width, height) }

  var least = @area.ceil_div(width)
  for kind in @kinds {
    invariant every height in 1..least { @basket.outgrows(width, height) }

    if kind.width <= width {
      least = max(least, kind.height)
    } else if kind.can_turn and kind.height <= width {
      least = max(least, kind.width)
    } else {
      return none
    }
  }

  least
}

pub inline fn Stock.rules(self, kind: u32) -> Rules { @supplies[kind].rules }

// A set of patches is known by the sum of these.
pub inline fn Stock.fingerprint(self, kind: u32) -> u64 { @supplies[kind].fingerprint }

pub inline fn Stock.take_out(edit self, kind: u32) {
  @supplies[kind].unplaced -= 1
  @flip(kind)
  @unplaced -= 1
}

pub inline fn Stock.put_back(edit self, kind: u32) {
  @flip(kind)
  @supplies[kind].unplaced += 1
  @unplaced += 1
}

// Removes or restores the one patch of a kind that isn't counted as unplaced.
inline fn Stock.flip(edit self, kind: u32) {
  supply = @supplies[kind]
  @sums.flip(supply.run, supply.unplaced)
  @rack.flip_if(kind, supply.unplaced == 0)
}

// Given where a patch of each kind was laid, for all of them, returns each patch's spot.
pub fn Stock.assign(self, laid: [(u32, Rect)]) -> List<Rect> {
  var spots = List.filled(laid.size, Rect.at(0, 0, 0, 0)), assigned = List.filled(@kinds.size, 0)
  for (kind, spot) in laid {
    spots[@kinds[kind].patches[assigned[kind]]] = spot
    assigned[kind] += 1
  }

  spots
}

// Returns the lengths that the unplaced patches can make along a row and down a column, leaving out
// one of `kind` if `is_laying`. `taken` is the fingerprint of all those that are left out.
pub inline fn Stock.lengths(
  edit self,
  taken: u64,
  kind: u32,
  is_laying: Bool,
) -> (Lengths, Lengths) {
  edit known = @known[Int(taken >> (64 - known_bits))]
  if known.taken != taken {
    supply = @supplies[kind]
    others = if is_laying { supply.unplaced - 1 } else { u32.max_value() }
    @sums.flip(supply.run, others)
    known = Known { taken, lengths: @sums.lengths() }
    @sums.flip(supply.run, others)
  }

  known.lengths
}
