// A finished design for a quilt, and the rules that it has to keep. The search only proposes a
// pattern. `check` decides whether it's shown, and is proved to accept none that breaks a rule.
import ./basket { Basket, Patch }
import ./bounds { Bounds }
import ./rect { Direction, Rect }

// One seam, which joins two parts into `whole`.
pub data Step { first: Size, second: Size, direction: Direction, whole: Rect }

// The first pieces are the basket's patches, in its order, and the rest are filler. A part is a
// piece or what a step makes. Parts are numbered with the pieces first, and then the steps.
pub data Pattern { quilt: Rect, pieces: List<Rect>, steps: List<Step> }

pub fn Pattern.part(self, number: Size) -> Rect {
  if number < @pieces.size { @pieces[number] } else { @steps[number - @pieces.size].whole }
}

pub type Flaw = wrong_size | wrong_patch | bad_seam | unfinished | neighbors

pub fn Pattern.check(self, basket: Basket, width: Bounds = Bounds {}, height: Bounds = Bounds {}) {
  claim if succeeds { @keeps_every_rule(basket) }
  claim if succeeds { @is_within(width, height) }

  if @quilt.left != 0 or @quilt.top != 0 { fail Flaw.wrong_size }
  if not width.has(@quilt.width()) or not height.has(@quilt.height()) { fail Flaw.wrong_size }
  @check_patches(basket)
  @check_sewing()
  @check_neighbors(basket)
}

pub spec fn Pattern.keeps_every_rule(self, basket: Basket) -> Bool {
  @has_every_patch(basket) and @covers_quilt_once() and @can_be_sewn() and @keeps_apart(basket)
}

// The quilt starts at the square that columns and rows are counted from, and has a size that's
// allowed.
pub spec fn Pattern.is_within(self, width: Bounds, height: Bounds) -> Bool {
  @quilt.left == @quilt.top == 0
    and width.low <= @quilt.right <= width.high
    and height.low <= @quilt.bottom <= height.high
}

// Each patch has a piece of its own, of its size, and an upright one isn't turned.
spec fn Pattern.has_every_patch(self, basket: Basket) -> Bool {
  basket.patches.size <= @pieces.size and every i, patch in basket.patches {
    (@pieces[i].width() == patch.width and @pieces[i].height() == patch.height)
      or (not patch.is_upright
        and @pieces[i].width() == patch.height
        and @pieces[i].height() == patch.width)
  }
}

// Each square of the quilt is under exactly one piece, and no piece sticks out.
spec fn Pattern.covers_quilt_once(self) -> Bool {
  every x: Int, y: Int {
    @pieces.count(piece => piece.covers(x, y)) == Int(@quilt.covers(x, y))
  }
}

// Each step is a full seam between parts that are finished, and that no earlier step has used. The
// last part is the quilt.
spec fn Pattern.can_be_sewn(self) -> Bool {
  @pieces.size > 0
    and @part(@pieces.size + @steps.size - 1) == @quilt
    and (every k in 0..@steps.size { @is_full_seam(k) })
    and every k, step in @steps {
      every j in 0..k {
        not @steps[j].takes(step.first) and not @steps[j].takes(step.second)
      }
    }
}

pub spec fn Step.takes(self, number: Int) -> Bool { @first == number or @second == number }

spec fn Pattern.is_full_seam(self, k: Int) -> Bool {
  step = @steps[k]
  if step.first >= @pieces.size + k or step.second >= @pieces.size + k { return false }
  a = @part(step.first)
  b = @part(step.second)
  step.whole == Rect { left: a.left, top: a.top, right: b.right, bottom: b.bottom }
    and match step.direction {
      :beside => a.height() == b.height() > 0 and a.top == b.top and a.right == b.left
      :below => a.width() == b.width() > 0 and a.left == b.left and a.bottom == b.top
    }
}

spec fn Pattern.keeps_apart(self, basket: Basket) -> Bool {
  every rule in basket.apart {
    every a in rule.these {
      every b in rule.those {
        a < @pieces.size and b < @pieces.size and (a == b or not @pieces[a].touches(@pieces[b]))
      }
    }
  }
}

fn Pattern.check_patches(self, basket: Basket) {
  claim if succeeds { @has_every_patch(basket) }

  if @pieces.size < basket.patches.size { fail Flaw.wrong_patch }
  for i, patch in basket.patches {
    if not is_shape_of(@pieces[i], patch) { fail Flaw.wrong_patch }
  }
}

fn is_shape_of(piece: Rect, patch: Patch) -> Bool {
  size = (piece.width(), piece.height())
  size == (patch.width, patch.height)
    or (size == (patch.height, patch.width) and not patch.is_upright)
}

// What's left in a part's place once it has been sewn into a larger one.
const gone = Rect { left: 0, top: 0, right: 0, bottom: 0 }

// Follows the steps, as a quilter would with the pieces laid out on a table.
fn Pattern.check_sewing(self) {
  claim if succeeds { @covers_quilt_once() }
  claim if succeeds { @can_be_sewn() }

  var loose = copy @pieces
  for k, step in @steps {
    invariant loose.size == @pieces.size + k
    invariant every n, part in loose { part == gone or part == @part(n) }
    invariant every j in 0..k { @is_full_seam(j) }
    invariant every j in 0..k {
      loose[@steps[j].first] == gone and loose[@steps[j].second] == gone
    }

    invariant every i in 0..k {
      every j in 0..i {
        not @steps[j].takes(@steps[i].first) and not @steps[j].takes(@steps[i].second)
      }
    }

    invariant every x: Int, y: Int {
      loose.count(part => part.covers(x, y)) == @pieces.count(piece => piece.covers(x, y))
    }

    if step.first >= loose.size or step.second >= loose.size { fail Flaw.bad_seam }
    whole = loose[step.first].sewn_to(loose[step.second], step.direction) else fail Flaw.bad_seam
    if whole != step.whole { fail Flaw.bad_seam }
    loose[step.first] = gone
    loose[step.second] = gone
    loose.push(whole)
  }

  last = loose.pop() else fail Flaw.unfinished
  if last != @quilt or last.is_empty() or loose.any(part => part != gone) { fail Flaw.unfinished }
}

fn Pattern.check_neighbors(self, basket: Basket) {
  claim if succeeds { @keeps_apart(basket) }

  for rule in basket.apart {
    for a in rule.these {
      piece = @pieces.get(a) else fail Flaw.wrong_patch
      for b in rule.those {
        other = @pieces.get(b) else fail Flaw.wrong_patch
        if piece.touches(other) and a != b { fail Flaw.neighbors }
      }
    }
  }
}
