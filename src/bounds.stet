// What --width and --height ask for.
import ./grid { Side, max_side, parse_side }

// The lengths that one side of the quilt may have.
pub data Bounds { low: Side = 1, high: Side = max_side } where low <= high

pub fn Bounds.has(self, length: Int) -> Bool { @low <= length <= @high }

// Rounds them down to squares that are `scale` times as long. It's none if not even one fits.
pub fn Bounds.coarser(self, scale: Side) -> Bounds? {
  Bounds { low: max(@low / scale, 1), high: try Side.of(@high / scale) }
}

pub Bounds is Shown {
  fn text(self) -> Text {
    if @low == @high { "{@low}" } else { "{@low}-{@high}" }
  }
}

pub Bounds is FromText {
  misfit = "must be a number from 1 to 4096, or a range of them such as 30-40 or 30-"

  fn read(text: Str) -> Bounds? {
    (first, second) = text.cut('-')
    low = try parse_side(first)
    high = if second is some("") { max_side } else { try parse_side(second else first) }
    if low <= high { Bounds { low, high } } else { none }
  }
}

test "bounds are a number, a range, or a range with no end" {
  expect Bounds.read("40") == Bounds { low: 40, high: 40 }
  expect Bounds.read("30-40") == Bounds { low: 30, high: 40 }
  expect Bounds.read("30-") == Bounds { low: 30, high: 4096 }
  expect ["40-30", "-30", "1-2-3"].all(text => Bounds.read(text) is none)
}
