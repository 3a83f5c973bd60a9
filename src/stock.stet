// The patches that haven't been placed yet. Those that could trade places in any layout are counted
// as one kind, so the search never tries them in each other's places.
import random
import ./basket { Basket, Side }
import ./dead_ends { mix }
import ./neighbors { Neighbors, Rules, camps_by_patch }
import ./rack { Rack, Shape }
import ./rect { Rect }
import ./rows { Lengths }
import ./sums { Pile, Sums }

type Kind {
  width: Side,
  height: Side,
  can_turn: Bool,
  rules: Rules,
  patches: List<Size> = [],
  unplaced: Size = 0,
}

// The same patches are often left over again, so their lengths are kept in a small table.
type Known { fingerprint: u64, lengths: (Lengths, Lengths) }

const known_bits = 10

pub type Stock {
  kinds: List<Kind>,
  pub readonly rack: Rack,
  pub readonly area: Int,
  // It adds up a fingerprint of the kind of each patch that has been taken out.
  pub readonly fingerprint: u64 = 0,
  sums: Sums,
  known: [Known; 1 << known_bits],
}

pub fn Stock.new(basket: Basket, edit neighbors: Neighbors) -> Stock {
  all_camps = camps_by_patch(basket)
  var by_traits = Map<(Int, Int, Bool, List<Size>), Kind>()
  for position, patch in basket.patches {
    can_turn = not patch.is_upright and patch.width != patch.height
    is_turned = can_turn and patch.height > patch.width
    (width, height) = if is_turned {
      (patch.height, patch.width)
    } else {
      (patch.width, patch.height)
    }

    camps = all_camps[position]
    traits = (width, height, can_turn, camps)
    edit kind = by_traits.get_or_insert_by(traits, () => {
      Kind { width, height, can_turn, rules: neighbors.enroll(camps) }
    })

    kind.patches.push(position)
    kind.unplaced += 1
  }

  kinds = by_traits.values()
  var shapes = List<Shape>()
  for number, kind in kinds {
    (width, height) = (u16(kind.width), u16(kind.height))
    shapes.push(Shape { kind: u32(number), width, height })
    if kind.can_turn {
      shapes.push(Shape { kind: u32(number), width: height, height: width })
    }
  }

  sums = Sums.new(kinds.map(kind => {
    Pile { width: kind.width, height: kind.height, can_turn: kind.can_turn, count: kind.unplaced }
  }))

  known = [Known { fingerprint: 0, lengths: sums.lengths() }; 1 << known_bits]
  Stock { rack: Rack.new(shapes, kinds.size), kinds, area: basket.area(), sums, known }
}

// Puts the shapes in a new order, so that each search takes a different path. Large ones tend to go
// first, since small ones are easier to fit in at the end.
pub fn Stock.shuffle(edit self, edit rng: random.Rng) {
  require @fingerprint == 0  // No patch is out.

  spread = 16 << rng.below(6)
  var ranked =
    @rack.shapes.map(shape => (Int(shape.width) * shape.height * (32 + rng.below(spread)), shape))
  ranked.sort_by_int(((rank, _)) => -rank)
  @rack.arrange(ranked.map(((_, shape)) => shape))
}

// Returns a height that a quilt of this width is sure to need, or none if a patch is too wide for
// it.
pub fn Stock.least_height(self, width: Side) -> Int? {
  var least = @area.ceil_div(width)
  for kind in @kinds {
    // A kind that can turn is kept with its longer side as its width.
    if kind.width <= width {
      least = max(least, kind.height)
    } else if kind.can_turn and kind.height <= width {
      least = max(least, kind.width)
    } else {
      return none
    }
  }

  least
}

pub inline fn Stock.rules(self, shape: Shape) -> Rules { @kinds[shape.kind].rules }

pub inline fn Stock.take_out(edit self, shape: Shape) {
  @kinds[shape.kind].unplaced -= 1
  @sums.flip(shape.kind, @kinds[shape.kind].unplaced)
  @rack.hide_if(shape.kind, @kinds[shape.kind].unplaced == 0)
  @area -= Int(shape.width) * shape.height
  @fingerprint = @fingerprint +% mix(0, u64(shape.kind))
}

pub inline fn Stock.put_back(edit self, shape: Shape) {
  @sums.flip(shape.kind, @kinds[shape.kind].unplaced)
  @kinds[shape.kind].unplaced += 1
  @rack.show(shape.kind)
  @area += Int(shape.width) * shape.height
  @fingerprint = @fingerprint -% mix(0, u64(shape.kind))
}

// Given where shapes were laid for all of the patches, returns each patch's spot.
pub fn Stock.assign(self, laid: [(Shape, Rect)]) -> List<Rect> {
  var spots = List.filled(laid.size, Rect.at(0, 0, 0, 0)), assigned = List.filled(@kinds.size, 0)
  for (shape, spot) in laid {
    spots[@kinds[shape.kind].patches[assigned[shape.kind]]] = spot
    assigned[shape.kind] += 1
  }

  spots
}

// Returns the lengths that the unplaced patches can make along a row, and down a column.
pub inline fn Stock.lengths(edit self) -> (Lengths, Lengths) {
  edit known = @known[Int(@fingerprint >> (64 - known_bits))]
  if known.fingerprint != @fingerprint {
    known = Known { fingerprint: @fingerprint, lengths: @sums.lengths() }
  }

  known.lengths
}
