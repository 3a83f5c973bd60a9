// The patches that haven't been placed yet. Those that could trade places in any layout are counted
// as one kind, so the search never tries them in each other's places.
import ./basket { Basket, Patch }
import ./dead_ends { mix }
import ./feuds { camps_by_patch }
import ./grid { Side, max_side }
import ./neighbors { Neighbors, Rules }
import ./rack { Rack, Shape }
import ./rect { Rect }
import ./rows { Lengths }
import ./sums { Pile, Run, Sums, are_clear, has_every_line, misses_no_line }

type Kind { width: Side, height: Side, can_turn: Bool, camps: List<Size>, patches: List<Size> = [] }

fn Kind.pile(self) -> Pile {
  Pile { width: @width, height: @height, can_turn: @can_turn, count: @patches.size }
}

// A kind that can turn is kept with its longer side as its width.
spec fn Kind.has_shape_of(self, patch: Patch) -> Bool {
  if @can_turn {
    not patch.is_upright
      and @width == max(patch.width, patch.height)
      and @height == min(patch.width, patch.height)
  } else {
    (patch.is_upright or patch.width == patch.height)
      and @width == patch.width
      and @height == patch.height
  }
}

// It has some of the patches, and each of them can lie in just the ways that the kind can.
spec fn Kind.is_drawn_from(self, patches: [Patch]) -> Bool {
  @patches.size > 0
    and every position in @patches { position < patches.size and @has_shape_of(patches[position]) }
}

// What a move needs to know of a kind.
type Supply { unplaced: u32, fingerprint: u64, rules: Rules, run: Run }

// The same patches are often left over again, so their lengths are kept in a small table.
type Known { taken: u64, lengths: (Lengths, Lengths) }

const known_bits = 9

pub type Stock {
  pub readonly basket: ProofOnly<Basket>,
  kinds: List<Kind>,
  supplies: List<Supply>,
  pub readonly rack: Rack,
  pub readonly area: Int,  // That of all the patches, placed or not.
  pub readonly unplaced: Int,
  sums: Sums,
  known: [Known; 1 << known_bits],
}
  claim @area == @basket.patches.sum(patch => patch.width * patch.height)
  claim every kind in @kinds { kind.is_drawn_from(@basket.patches) }
  // The sums are always those of the patches that are unplaced.
  claim @supplies.size == @kinds.size and are_clear(@supplies.map(supply => supply.run))
  claim every k, kind in @kinds {
    @sums.holds(@supplies[k].run, kind.pile(), @supplies[k].unplaced)
  }

pub fn Stock.new(basket: Basket, edit neighbors: Neighbors) -> Stock {
  claim result.basket == basket

  kinds = kinds_of(basket)
  var shapes = List<Shape>()
  for number, kind in kinds {
    (width, height) = (u16(kind.width), u16(kind.height))
    shapes.push(Shape { kind: u32(number), width, height })
    if kind.can_turn {
      shapes.push(Shape { kind: u32(number), width: height, height: width })
    }
  }

  (sums, runs) = Sums.new(kinds.map(kind => kind.pile()))
  rules = kinds.map(kind => neighbors.enroll(kind.camps))
  supplies = List.filled_by(kinds.size, number => Supply {
    unplaced: u32(kinds[number].patches.size),
    fingerprint: mix(0, u64(number)),
    rules: rules[number],
    run: runs[number],
  })

  prove supplies.map(supply => supply.run) == runs
  known = [Known { taken: 0, lengths: sums.lengths() }; 1 << known_bits]
  Stock {
    basket: proof_only(basket),
    rack: Rack.new(shapes, kinds.size),
    kinds,
    supplies,
    area: basket.area(),
    unplaced: basket.patches.size,
    sums,
    known,
  }
}

fn kinds_of(basket: Basket) -> List<Kind> {
  claim every kind in result { kind.is_drawn_from(basket.patches) }
  claim result.sum(kind => kind.patches.size) == basket.patches.size

  all_camps = camps_by_patch(basket)
  var by_traits = Map<(Int, Int, Bool, List<Size>), Kind>()
  for position, patch in basket.patches {
    invariant by_traits.values().sum(kind => kind.patches.size) == position
    invariant every traits, kind in by_traits {
      kind.is_drawn_from(basket.patches[..position])
        and (traits.0, traits.1, traits.2) == (kind.width, kind.height, kind.can_turn)
    }

    can_turn = not patch.is_upright and patch.width != patch.height
    is_turned = can_turn and patch.height > patch.width
    (width, height) = if is_turned {
      (patch.height, patch.width)
    } else {
      (patch.width, patch.height)
    }

    camps = all_camps[position]
    traits = (width, height, can_turn, camps)
    by_traits.get_or_insert(traits, Kind { width, height, can_turn, camps }).patches.push(position)
  }

  by_traits.values()
}

// Puts the shapes in another order.
pub fn Stock.arrange(edit self, order: [Shape]) { @rack.arrange(order) }

// Returns a height that a quilt of this width is sure to need, or none if a patch is too wide for
// it.
pub fn Stock.least_height(self, width: Side) -> Int? {
  claim every height in 1..(result else max_side + 1) { @basket.outgrows(width, height) }

  var least = @area.ceil_div(width)
  for kind in @kinds {
    prove kind.has_shape_of(@basket.patches[kind.patches[0]])
    if kind.width <= width {
      least = max(least, kind.height)
    } else if kind.can_turn and kind.height <= width {
      least = max(least, kind.width)
    } else {
      return none
    }
  }

  least
}

pub inline fn Stock.rules(self, kind: u32) -> Rules { @supplies[kind].rules }

// A set of patches is known by the sum of these.
pub inline fn Stock.fingerprint(self, kind: u32) -> u64 { @supplies[kind].fingerprint }

pub inline fn Stock.take_out(edit self, kind: u32) {
  @supplies[kind].unplaced -= 1
  flip(kind, @supplies[kind], edit @sums, edit @rack)
  @unplaced -= 1
}

pub inline fn Stock.put_back(edit self, kind: u32) {
  flip(kind, @supplies[kind], edit @sums, edit @rack)
  @supplies[kind].unplaced += 1
  @unplaced += 1
}

// Removes or restores the one patch of a kind that isn't counted as unplaced.
inline fn flip(kind: u32, supply: Supply, edit sums: Sums, edit rack: Rack) {
  sums.flip(supply.run, supply.unplaced)
  rack.flip_if(kind, supply.unplaced == 0)
}

// Given where a patch of each kind was laid, for all of them, returns each patch's spot.
pub fn Stock.assign(self, laid: [(u32, Rect)]) -> List<Rect> {
  var spots = List.filled(laid.size, Rect.at(0, 0, 0, 0)), assigned = List.filled(@kinds.size, 0)
  for (kind, spot) in laid {
    spots[@kinds[kind].patches[assigned[kind]]] = spot
    assigned[kind] += 1
  }

  spots
}

// Returns the lengths that the unplaced patches can make along a row and down a column, leaving out
// one of `kind` if `is_laying`. `taken` is the fingerprint of all those that are left out.
pub inline fn Stock.lengths(
  edit self,
  taken: u64,
  kind: u32,
  is_laying: Bool,
) -> (Lengths, Lengths) {
  slot = Int(taken >> (64 - known_bits))
  if @known[slot].taken != taken {
    @known[slot] = Known { taken, lengths: @work_out_lengths(kind, is_laying) }
  }

  @known[slot].lengths
}

inline fn Stock.work_out_lengths(edit self, kind: u32, is_laying: Bool) -> (Lengths, Lengths) {
  claim @supplies == old @supplies
  claim has_every_line(
    result,
    @kinds.map(each_kind => each_kind.pile()),
    @left_after(kind, is_laying),
  )

  supply = @supplies[kind]
  others = if is_laying { supply.unplaced - 1 } else { u32.max_value() }
  spec left = @left_after(kind, is_laying)
  @sums.flip(supply.run, others)
  lengths = @sums.lengths()
  proof misses_no_line(
    @sums,
    @supplies.map(each => each.run),
    @kinds.map(each_kind => each_kind.pile()),
    left,
    lengths,
  )
  @sums.flip(supply.run, others)
  lengths
}

// How many patches of each kind are unplaced, leaving out one of `kind` if `is_laying`.
spec fn Stock.left_after(self, kind: Int, is_laying: Bool) -> [Int] {
  range_list(0, @supplies.size).map(k => @supplies[k].unplaced - Int(is_laying and k == kind))
}
