// What the quilter asks for, and the answers that she can get.
import ./bounds { Bounds }
import ./framing { Framing }
import ./pattern { Pattern }
import ./rect { Rect }

// Effort is counted in work and not in time, so that the answer is the same on every machine.
pub type Effort = Int where it >= 0

const work_per_effort = 1_000_000_000

pub data Goal {
  width: Bounds = Bounds {},
  height: Bounds = Bounds {},
  effort: Effort,
  framing: Framing = Framing {},
}

pub fn Goal.has_bounds(self) -> Bool { @width != Bounds {} or @height != Bounds {} }

pub fn Goal.max_work(self) -> Int { @effort.checked_mul(work_per_effort) else Int.max_value() }

// The smallest quilt that's allowed.
pub fn Goal.least(self) -> Rect {
  claim result == Rect { left: 0, top: 0, right: @width.low, bottom: @height.low }

  Rect.at(0, 0, @width.low, @height.low)
}

// `is_best` is true if every layout with less filler has been ruled out.
pub data Packing { pattern: Pattern, is_best: Bool }

pub type NoLayout = impossible | gave_up
