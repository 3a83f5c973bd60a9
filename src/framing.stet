// The frame that the quilter asked for, and the rules that it adds to a pattern's. As with those,
// `check` decides whether a pattern is shown, and is proved to accept none that breaks a rule.
import ./basket { Side }
import ./bounds { Bounds }
import ./pattern { Pattern }
import ./rect { Offset, Rect }

// The width is in squares.
pub data Framing { border: Offset = 0 }

pub fn Framing.is_wanted(self) -> Bool { @border > 0 }

// How much wider and taller the whole quilt is than the layout that's searched for.
pub fn Framing.rim(self) -> Int { 2 * @border }

// Returns the lengths that the layout may have along one side, or none if the frame leaves no room.
pub fn Framing.inside(self, whole: Bounds) -> Bounds? {
  claim every length in 1..=whole.high {
    (result is some(bounds) and bounds.has(length)) == whole.has(length + @rim())
  }

  Bounds { low: max(whole.low - @rim(), 1), high: try Side.of(whole.high - @rim()) }
}

// How many of a pattern's last pieces and steps are the border's.
pub fn Framing.strip_count(self) -> Size {
  if @border > 0 { 4 } else { 0 }
}

pub type Flaw = narrow_margin | off_center | bad_border

// The first `patch_count` pieces are the patches.
pub fn Framing.check(self, pattern: Pattern, patch_count: Size) {
  claim if succeeds { @is_kept_by(pattern, patch_count) }

  if not @is_wanted() { return }
  hull = rect.around(pattern.pieces[..patch_count])
  @check_margins(hull.left - pattern.quilt.left, pattern.quilt.right - hull.right)
  @check_margins(hull.top - pattern.quilt.top, pattern.quilt.bottom - hull.bottom)
  if @border > 0 { @check_border(pattern, patch_count, hull) }
}

pub spec fn Framing.is_kept_by(self, pattern: Pattern, patch_count: Size) -> Bool {
  if @border == 0 { return true }
  if not (0 < patch_count <= pattern.pieces.size) { return false }
  every hull: Rect {
    if hull.is_around(pattern.pieces[..patch_count]) {
      @are_centered(hull.left - pattern.quilt.left, pattern.quilt.right - hull.right)
        and @are_centered(hull.top - pattern.quilt.top, pattern.quilt.bottom - hull.bottom)
        and @has_border(pattern, patch_count, hull)
    }
  }
}

// `near` is the left or the top margin, and `far` is the one opposite.
spec fn Framing.are_centered(self, near: Int, far: Int) -> Bool {
  near >= @border and (far == near or far == near + 1)
}

// The last four pieces are filler that covers all that's outside the middle, and the last four
// steps sew them on in their order.
spec fn Framing.has_border(self, pattern: Pattern, patch_count: Size, hull: Rect) -> Bool {
  (piece, step) = (pattern.pieces.size - 4, pattern.steps.size - 4)
  if piece < patch_count or step < 0 { return false }
  (left, right) = (pattern.pieces[piece], pattern.pieces[piece + 1])
  (top, bottom) = (pattern.pieces[piece + 2], pattern.pieces[piece + 3])
  left.left == top.left == bottom.left == pattern.quilt.left
    and right.right == top.right == bottom.right == pattern.quilt.right
    and top.top == pattern.quilt.top
    and bottom.bottom == pattern.quilt.bottom
    and left.right == hull.left
    and right.left == hull.right
    and top.bottom == left.top == right.top == hull.top
    and bottom.top == left.bottom == right.bottom == hull.bottom
    and min(min(left.width(), right.width()), min(top.height(), bottom.height())) >= @border
    and every k in 0..4 { pattern.steps[step + k].takes(piece + k) }
}

fn Framing.check_margins(self, near: Int, far: Int) {
  if near < @border { fail Flaw.narrow_margin }
  if far < near or far > near + 1 { fail Flaw.off_center }
}

fn Framing.check_border(self, pattern: Pattern, patch_count: Size, hull: Rect) {
  (piece, step) = (pattern.pieces.size - 4, pattern.steps.size - 4)
  if piece < patch_count or step < 0 { fail Flaw.bad_border }

  (quilt, middle) = (pattern.quilt, hull)
  if pattern.pieces[piece] != (Rect { ..middle, left: quilt.left, right: middle.left })
      or pattern.pieces[piece + 1] != (Rect { ..middle, left: middle.right, right: quilt.right })
      or pattern.pieces[piece + 2] != (Rect { ..quilt, bottom: middle.top })
      or pattern.pieces[piece + 3] != (Rect { ..quilt, top: middle.bottom })
      or pattern.steps[step].first != piece
      or pattern.steps[step + 1].second != piece + 1
      or pattern.steps[step + 2].first != piece + 2
      or pattern.steps[step + 3].second != piece + 3 {
    fail Flaw.bad_border
  }
}
