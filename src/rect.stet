// Rectangles on the quilt's grid. Its top left square is (0, 0), and y grows downward.
import ./grid { max_side }

pub type Offset = Int where 0 <= it <= max_side

// It covers the columns left..right of the rows top..bottom.
pub data Rect { left: Offset, top: Offset, right: Offset, bottom: Offset }

pub fn Rect.at(left: Int, top: Int, width: Int, height: Int) -> Rect {
  Rect { left, top, right: left + width, bottom: top + height }
}

pub fn Rect.width(self) -> Int { @right - @left }
pub fn Rect.height(self) -> Int { @bottom - @top }
pub fn Rect.area(self) -> Int { @width() * @height() }
pub fn Rect.is_empty(self) -> Bool { @right <= @left or @bottom <= @top }

// Returns it with its rows as columns, and its columns as rows.
pub fn Rect.transposed(self) -> Rect {
  Rect { left: @top, top: @left, right: @bottom, bottom: @right }
}

pub fn Rect.moved(self, across: Int, down: Int) -> Rect {
  Rect.at(@left + across, @top + down, @width(), @height())
}

// Returns it as measured on a grid that's `scale` times as fine.
pub fn Rect.scaled(self, scale: Int) -> Rect {
  Rect { left: @left * scale, top: @top * scale, right: @right * scale, bottom: @bottom * scale }
}

// Returns it with `length` more squares all round.
pub fn Rect.grown(self, length: Int) -> Rect {
  Rect.at(@left - length, @top - length, @width() + 2 * length, @height() + 2 * length)
}

// Returns the smallest rectangle that holds them both.
pub fn Rect.union(self, other: Rect) -> Rect {
  Rect {
    left: min(@left, other.left),
    top: min(@top, other.top),
    right: max(@right, other.right),
    bottom: max(@bottom, other.bottom),
  }
}

// Returns the smallest rectangle that holds them all, which is called their hull.
pub fn around(rects: [Rect]) -> Rect {
  require not rects.is_empty()
  claim result.is_around(rects)

  var hull = rects[0]
  for n in 1..rects.size { hull = hull.union(rects[n]) }

  hull
}

// It holds them all, and one of them reaches each of its sides.
pub spec fn Rect.is_around(self, rects: [Rect]) -> Bool {
  (every rect in rects { @holds(rect) })
    and (any rect in rects { rect.left == @left })
    and (any rect in rects { rect.top == @top })
    and (any rect in rects { rect.right == @right })
    and any rect in rects { rect.bottom == @bottom }
}

pub spec fn Rect.holds(self, other: Rect) -> Bool {
  @left <= other.left and @top <= other.top and other.right <= @right and other.bottom <= @bottom
}

pub spec fn Rect.covers(self, x: Int, y: Int) -> Bool {
  @left <= x < @right and @top <= y < @bottom
}

// Where a rectangle lies, seen from the one that it's sewn to.
pub type Direction = beside | below

// Returns the rectangle that one straight seam makes of the two, or none if it doesn't run the
// whole length of a side of each.
pub fn Rect.sewn_to(self, other: Rect, direction: Direction) -> Rect? {
  claim if result is some(whole) {
    every x: Int, y: Int {
      Int(whole.covers(x, y)) == Int(@covers(x, y)) + Int(other.covers(x, y))
    }
  }

  meets = match direction {
    :beside => @right == other.left and @top == other.top and @bottom == other.bottom
    :below => @bottom == other.top and @left == other.left and @right == other.right
  }

  if not meets or @is_empty() or other.is_empty() { return none }
  Rect { ..self, right: other.right, bottom: other.bottom }
}

// Says whether the two overlap or share some of an edge. Meeting at a corner doesn't count.
pub fn Rect.touches(self, other: Rect) -> Bool {
  // If it says no, then a step from a square of one never lands on a square of the other.
  claim if not result {
    every x: Int, y: Int {
      not @covers(x, y)
        or not (other.covers(x - 1, y)
          or other.covers(x + 1, y)
          or other.covers(x, y - 1)
          or other.covers(x, y + 1))
    }
  }

  shared_columns = min(@right, other.right) - max(@left, other.left)
  shared_rows = min(@bottom, other.bottom) - max(@top, other.top)
  shared_columns >= 0 and shared_rows >= 0 and shared_columns + shared_rows > 0
}

test "rectangles touch along an edge, but not at a corner or across a gap" {
  middle = Rect.at(2, 2, 2, 2)
  expect middle.touches(Rect.at(4, 3, 1, 5)) and middle.touches(Rect.at(0, 0, 3, 2))
  expect not middle.touches(Rect.at(4, 4, 1, 1)) and not middle.touches(Rect.at(5, 2, 1, 2))
}

test "a seam needs two whole sides that meet" {
  square = Rect.at(0, 0, 2, 2)
  expect square.sewn_to(Rect.at(2, 0, 1, 2), :beside) == Rect.at(0, 0, 3, 2)
  expect square.sewn_to(Rect.at(0, 2, 2, 1), :below) == Rect.at(0, 0, 2, 3)
  expect square.sewn_to(Rect.at(2, 0, 1, 1), :beside) is none
  expect square.sewn_to(Rect.at(0, 3, 2, 1), :below) is none
  expect square.sewn_to(Rect.at(2, 0, 1, 2), :below) is none
}
