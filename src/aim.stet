// What makes one size of layout better than another.
import ./grid { Side }
import ./rect { Offset, Rect }

pub type Aim =
  // A frame makes the whole quilt `rim` squares wider and taller than the layout inside it.
  | least_filler(rim: Offset)
  // The quilt's size is settled, and the layout will be centered in `room`.
  | widest_margin(room: Rect)

pub const unframed = Aim.least_filler(0)

// A lower cost is better.
pub fn Aim.cost(self, width: Int, height: Int) -> Int {
  match self {
    :least_filler(rim) => (width + rim) * (height + rim)
    :widest_margin(room) => -min(room.width() - width, room.height() - height).floor_div(2)
  }
}

// Returns how tall a layout of this width can be, for no more than `max_cost`.
pub fn Aim.tallest(self, width: Side, max_cost: Int) -> Int {
  claim every height: Side { (height <= result) == (@cost(width, height) <= max_cost) }

  match self {
    :least_filler(rim) => max(max_cost / (width + rim) - rim, 0)
    :widest_margin(room) if width <= room.width() + 2 * max_cost =>
      max(room.height() + 2 * max_cost, 0)
    :widest_margin(_) => 0
  }
}

// Returns it for the transposed layout.
pub fn Aim.transposed(self) -> Aim {
  if self is :widest_margin(room) { :widest_margin(room.transposed()) } else { self }
}
