// Makes a frame's narrowest margin as wide as it can, once the quilt's size is settled.
import ./basket { Basket }
import ./bounds { Bounds }
import ./layout { Layout, find_layout }
import ./plain_rows
import ./rect { Rect }
import ./target { Target }

// Returns the plain rows or columns that leave the widest margin in the smallest room that's
// allowed, if any fit. No search could then save filler.
pub fn lay_rows(basket: Basket, room: Rect) -> Layout? {
  (across, down) = (Bounds { high: room.width() }, Bounds { high: room.height() })
  spots = try plain_rows.lay(basket, across, down, 0, :widest_margin(room))
  Layout { quilt: room, spots, is_best: true }
}

// Returns the spots that leave the widest margin that it finds in the layout's quilt.
pub fn widen(basket: Basket, layout: Layout, max_work: Int) -> List<Rect> {
  room = layout.quilt
  target = Target {
    width: Bounds { high: room.width() },
    height: Bounds { high: room.height() },
    max_work,
    aim: :widest_margin(room),
    to_beat: layout.spots,
  }

  find_layout(basket, target).spots
}
