// The shapes in the order that they're to be tried, with bitmasks that find the ones that are
// available and fit a room, 64 at a time. Bit i stands for the shape at position i.
import ./basket { Side }
import ./rect { Rect }

// One way to lay a patch of some kind.
pub data Shape { kind: Size, width: Side, height: Side }

pub type Rack {
  pub readonly shapes: List<Shape>,
  longest: Side,
  available: List<u64>,
  // These have a mask for each length from 0 to `longest`.
  no_wider: List<u64>,
  no_taller: List<u64>,
  // The positions of a kind's shapes, which are the same if it has only one.
  by_kind: List<(Size, Size)>,
}

// All of the shapes start out available.
pub fn Rack.new(take shapes: List<Shape>, kind_count: Size) -> Rack {
  var longest: Side = 1, by_kind = List.filled(kind_count, (Size(0), Size(0)))
  for i, shape in shapes {
    longest = max(longest, max(shape.width, shape.height))
    by_kind[shape.kind].0 = i
  }

  for i, shape in reverse shapes { by_kind[shape.kind].1 = i }
  Rack {
    longest,
    available: List.filled(shapes.size.ceil_div(64), u64.max_value()),
    no_wider: masks_up_to(longest, shapes, shape => shape.width),
    no_taller: masks_up_to(longest, shapes, shape => shape.height),
    by_kind,
    shapes,
  }
}

fn masks_up_to(longest: Side, shapes: [Shape], length: fn(Shape) -> Side) -> List<u64> {
  words = shapes.size.ceil_div(64)
  var masks = List.filled((longest + 1) * words, u64(0))
  for i, shape in shapes { masks[length(shape) * words + i / 64] |= bit(i) }
  for at in words..masks.size { masks[at] |= masks[at - words] }
  masks
}

pub inline fn Rack.hide(edit self, kind: Size) {
  (first, second) = @by_kind[kind]
  @available[first / 64] &= ~bit(first)
  @available[second / 64] &= ~bit(second)
}

pub inline fn Rack.show(edit self, kind: Size) {
  (first, second) = @by_kind[kind]
  @available[first / 64] |= bit(first)
  @available[second / 64] |= bit(second)
}

// Calls `accepts` with the position of each available shape from `start` on that fits one of the
// rooms, and stops when it returns true.
pub inline fn Rack.scan(self, start: Size, one: Rect, other: Rect, accepts: fn(Size) -> Bool) {
  var wanted = u64.max_value() <<% (start % 64)
  for word in start / 64..@available.size {
    var found = wanted & @available[word] & (@fitting(one, word) | @fitting(other, word))
    while found != 0 {
      if accepts(64 * word + found.trailing_zeros()) { return }
      found &= found - 1
    }

    wanted = u64.max_value()
  }
}

inline fn Rack.fitting(self, room: Rect, word: Size) -> u64 {
  @no_wider[min(room.width(), @longest) * @available.size + word]
    & @no_taller[min(room.height(), @longest) * @available.size + word]
}

inline fn bit(position: Size) -> u64 { u64(1) << (position % 64) }
