// The frame that the quilter asked for, and the rules that it adds to a pattern's. As with those,
// `check` decides whether a pattern is shown, and is proved to accept none that breaks a rule.
import ./basket { Basket, Patch }
import ./bounds { Bounds }
import ./grid { Side }
import ./pattern { Pattern, Step }
import ./rect { Direction, Offset, Rect }

// The widths are in squares.
pub data Framing { sashing: Offset = 0, border: Offset = 0 }

pub fn Framing.is_wanted(self) -> Bool { @sashing > 0 or @border > 0 }

// How much wider and taller the whole quilt is than the layout that's searched for.
pub fn Framing.rim(self) -> Int { @sashing + 2 * @border }

// Returns the patches to search with, each enlarged by the sashing along its right and bottom
// sides, or none if one is then too large for any quilt. Sashing keeps every two patches apart.
pub fn Framing.enlarge(self, basket: Basket) -> Basket? {
  if @sashing == 0 { return basket }
  var patches = List<Patch>()
  for patch in basket.patches {
    (width, height) = (try Side.of(patch.width + @sashing), try Side.of(patch.height + @sashing))
    patches.push(Patch { ..patch, width, height })
  }

  Basket { patches }
}

// Returns the lengths that the layout may have along one side, or none if the frame leaves no room.
pub fn Framing.inside(self, whole: Bounds) -> Bounds? {
  claim every length in 1..=whole.high {
    (result is some(bounds) and bounds.has(length)) == whole.has(length + @rim())
  }

  Bounds { low: max(whole.low - @rim(), 1), high: try Side.of(whole.high - @rim()) }
}

// How many of a pattern's last pieces and steps are the border's.
pub fn Framing.strip_count(self) -> Size {
  if @border > 0 { 4 } else { 0 }
}

pub type Flaw =
  | narrow_margin
  | off_center
  | bad_border
  | too_close
  | loose_part
  | sliver
  | too_many_pieces

// The first `patch_count` pieces are the patches.
pub fn Framing.check(self, pattern: Pattern, patch_count: Size) {
  claim if succeeds { @is_kept_by(pattern, patch_count) }

  if not @is_wanted() { return }
  hull = rect.around(pattern.pieces[..patch_count])
  @check_margins(hull.left - pattern.quilt.left, pattern.quilt.right - hull.right)
  @check_margins(hull.top - pattern.quilt.top, pattern.quilt.bottom - hull.bottom)
  if @border > 0 { @check_border(pattern, patch_count, hull) }
  if @sashing > 0 {
    @check_bands(pattern, patch_count)
    @check_filler(pattern, patch_count)
  }
}

pub spec fn Framing.is_kept_by(self, pattern: Pattern, patch_count: Size) -> Bool {
  if @sashing == 0 and @border == 0 { return true }
  if not (0 < patch_count <= pattern.pieces.size) { return false }
  if @sashing > 0
      and not (@has_bands(pattern, patch_count)
        and @spaces_out(pattern, patch_count)
        and @has_no_slivers(pattern, patch_count)) {
    return false
  }

  every hull: Rect {
    if hull.is_around(pattern.pieces[..patch_count]) {
      @are_centered(hull.left - pattern.quilt.left, pattern.quilt.right - hull.right)
        and @are_centered(hull.top - pattern.quilt.top, pattern.quilt.bottom - hull.bottom)
        and (@border == 0 or @has_border(pattern, patch_count, hull))
    }
  }
}

// `near` is the left or the top margin, and `far` is the one opposite.
spec fn Framing.are_centered(self, near: Int, far: Int) -> Bool {
  near >= @sashing + @border and (far == near or far == near + 1)
}

// The last four pieces are filler that covers all that's outside the middle, and the last four
// steps sew them on in their order.
spec fn Framing.has_border(self, pattern: Pattern, patch_count: Size, hull: Rect) -> Bool {
  (piece, step) = (pattern.pieces.size - 4, pattern.steps.size - 4)
  if piece < patch_count or step < 0 { return false }
  (left, right) = (pattern.pieces[piece], pattern.pieces[piece + 1])
  (top, bottom) = (pattern.pieces[piece + 2], pattern.pieces[piece + 3])
  left.left == top.left == bottom.left == pattern.quilt.left
    and right.right == top.right == bottom.right == pattern.quilt.right
    and top.top == pattern.quilt.top
    and bottom.bottom == pattern.quilt.bottom
    and left.right == hull.left - @sashing
    and right.left == hull.right + @sashing
    and top.bottom == left.top == right.top == hull.top - @sashing
    and bottom.top == left.bottom == right.bottom == hull.bottom + @sashing
    and min(min(left.width(), right.width()), min(top.height(), bottom.height())) >= @border
    and every k in 0..4 { pattern.steps[step + k].takes(piece + k) }
}

// At each seam, every patch on one side is the sashing's width clear of every patch on the other.
spec fn Framing.has_bands(self, pattern: Pattern, patch_count: Size) -> Bool {
  every step in pattern.steps { @has_band(pattern, patch_count, step) }
}

spec fn Framing.has_band(self, pattern: Pattern, patch_count: Size, step: Step) -> Bool {
  patch_count <= pattern.pieces.size and every a in 0..patch_count {
    every b in 0..patch_count {
      if is_in(pattern, a, step.first) and is_in(pattern, b, step.second) {
        match step.direction {
          :beside => pattern.pieces[a].right + @sashing <= pattern.pieces[b].left
          :below => pattern.pieces[a].bottom + @sashing <= pattern.pieces[b].top
        }
      }
    }
  }
}

// No two patches are closer than the sashing, even at a corner.
spec fn Framing.spaces_out(self, pattern: Pattern, patch_count: Size) -> Bool {
  patch_count <= pattern.pieces.size and every a in 0..patch_count {
    every b in 0..patch_count { a == b or @parts(pattern.pieces[a], pattern.pieces[b]) }
  }
}

spec fn Framing.parts(self, a: Rect, b: Rect) -> Bool {
  a.right + @sashing <= b.left
    or b.right + @sashing <= a.left
    or a.bottom + @sashing <= b.top
    or b.bottom + @sashing <= a.top
}

// The part is this piece, or was sewn from a part that has it.
spec fn is_in(pattern: Pattern, piece: Int, part: Size) -> Bool {
  decreases part

  step = pattern.steps.get(part - pattern.pieces.size) else return part == piece
  step.first < part
    and step.second < part
    and (is_in(pattern, piece, step.first) or is_in(pattern, piece, step.second))
}

// Leaving out the border, there's not too much filler, and no step sews on a sliver.
spec fn Framing.has_no_slivers(self, pattern: Pattern, patch_count: Size) -> Bool {
  end = if @border > 0 { pattern.pieces.size - 4 } else { pattern.pieces.size }
  end - patch_count <= 2 * patch_count + 2 and every step in pattern.steps {
    every n in patch_count..end {
      is_on_patch = step.first < patch_count or step.second < patch_count
      if step.takes(n) {
        (pattern.pieces[n].width() >= @sashing or (is_on_patch and step.direction is :below))
          and (pattern.pieces[n].height() >= @sashing
            or (is_on_patch and step.direction is :beside))
      }
    }
  }
}

fn Framing.check_margins(self, near: Int, far: Int) {
  if near < @sashing + @border { fail Flaw.narrow_margin }
  if far < near or far > near + 1 { fail Flaw.off_center }
}

fn Framing.check_border(self, pattern: Pattern, patch_count: Size, hull: Rect) {
  (piece, step) = (pattern.pieces.size - 4, pattern.steps.size - 4)
  if piece < patch_count or step < 0 { fail Flaw.bad_border }

  (quilt, middle) = (pattern.quilt, hull.grown(@sashing))
  if pattern.pieces[piece] != (Rect { ..middle, left: quilt.left, right: middle.left })
      or pattern.pieces[piece + 1] != (Rect { ..middle, left: middle.right, right: quilt.right })
      or pattern.pieces[piece + 2] != (Rect { ..quilt, bottom: middle.top })
      or pattern.pieces[piece + 3] != (Rect { ..quilt, top: middle.bottom })
      or pattern.steps[step].first != piece
      or pattern.steps[step + 1].second != piece + 1
      or pattern.steps[step + 2].first != piece + 2
      or pattern.steps[step + 3].second != piece + 3 {
    fail Flaw.bad_border
  }
}

// Follows the steps, with the hull of each part's patches, if it has any.
fn Framing.check_bands(self, pattern: Pattern, patch_count: Size) {
  require patch_count <= pattern.pieces.size
  claim if succeeds { @has_bands(pattern, patch_count) }
  claim if succeeds { @spaces_out(pattern, patch_count) }

  var hulls = List<Rect?>()
  for n, piece in pattern.pieces {
    invariant every m in 0..min(n, patch_count) { hulls[m] == pattern.pieces[m] }

    hulls.push(if n < patch_count { piece } else { none })
  }

  for k, step in pattern.steps {
    invariant hulls.size == pattern.pieces.size + k
    invariant every part in 0..hulls.size {
      every a in 0..patch_count {
        if is_in(pattern, a, part) { hulls[part] is some(hull) and hull.holds(pattern.pieces[a]) }
      }
    }

    invariant every part in 0..hulls.size {
      every a in 0..patch_count {
        every b in 0..patch_count {
          if a != b and is_in(pattern, a, part) and is_in(pattern, b, part) {
            @parts(pattern.pieces[a], pattern.pieces[b])
          }
        }
      }
    }

    (first, second) = (hulls[step.first], hulls[step.second])
    if first is some(a) and second is some(b) {
      gap = if step.direction is :beside { b.left - a.right } else { b.top - a.bottom }
      if gap < @sashing { fail Flaw.too_close }
      hulls.push(a.union(b))
    } else {
      hulls.push(first else second)
    }
  }

  check_all_joined(pattern)
}

// A patch that was left loose would never have come to a seam.
fn check_all_joined(pattern: Pattern) {
  claim if succeeds {
    every piece in 0..pattern.pieces.size {
      is_in(pattern, piece, pattern.pieces.size + pattern.steps.size - 1)
    }
  }

  last = pattern.pieces.size + pattern.steps.size - 1
  var is_joined = List.filled(last + 1, false)
  is_joined[last] = true
  for k, step in reverse pattern.steps {
    invariant every part in 0..=last {
      every piece in 0..pattern.pieces.size {
        if is_joined[part] and is_in(pattern, piece, part) { is_in(pattern, piece, last) }
      }
    }

    made = pattern.pieces.size + k
    if not is_joined[made] or max(step.first, step.second) >= made { fail Flaw.loose_part }
    (is_joined[step.first], is_joined[step.second]) = (true, true)
  }

  if is_joined.has(false) { fail Flaw.loose_part }
}

fn Framing.check_filler(self, pattern: Pattern, patch_count: Size) {
  claim if succeeds { @has_no_slivers(pattern, patch_count) }

  end = pattern.pieces.size - @strip_count()
  if end - patch_count > 2 * patch_count + 2 { fail Flaw.too_many_pieces }
  for step in pattern.steps {
    for (own, other) in [(step.first, step.second), (step.second, step.first)] {
      if not (patch_count <= own < end) { continue }
      (along, across) = sides(pattern.pieces[own], step.direction)
      if across < @sashing or (along < @sashing and other >= patch_count) { fail Flaw.sliver }
    }
  }
}

// Returns a piece's lengths along a seam and across it.
fn sides(piece: Rect, direction: Direction) -> (Int, Int) {
  match direction {
    :beside => (piece.height(), piece.width())
    :below => (piece.width(), piece.height())
  }
}
