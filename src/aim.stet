// What makes one size of layout better than another.
import ./basket { Side }
import ./rect { Offset }

// A frame makes the whole quilt `rim` squares wider and taller than the layout inside it.
pub data Aim { rim: Offset = 0 }

pub fn Aim.is_framed(self) -> Bool { @rim > 0 }

// A lower cost is better.
pub fn Aim.cost(self, width: Int, height: Int) -> Int { (width + @rim) * (height + @rim) }

// Returns how tall a layout of this width can be, for no more than `max_cost`.
pub fn Aim.tallest(self, width: Side, max_cost: Int) -> Int {
  claim every height: Side { (height <= result) == (@cost(width, height) <= max_cost) }

  max(max_cost / (width + @rim) - @rim, 0)
}
