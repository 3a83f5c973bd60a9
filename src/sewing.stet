// Works out the filler and the sewing order for patches that have been placed. It cuts the quilt
// along edge-to-edge seams until only pieces are left, and sewing is the same in reverse.
part sashing

import ./framing { Framing }
import ./pattern { Pattern, Step }
import ./rect { Direction, Offset, Rect }

// The patches are in a pinwheel, or some other arrangement that no straight seam crosses.
pub type NoSeam {}

// `spots` says where each patch lies. They have to be inside the quilt.
pub fn plan(quilt: Rect, spots: [Rect]) -> Pattern {
  var planner = Planner { pieces: copy spots }
  _ = planner.assemble(Strip { region: quilt, patches: List.filled_by(spots.size, i => i) })
  planner.pattern(quilt)
}

// Centers the patches in the smallest quilt that has room for their frame, and is at least as wide
// and as tall as `least`. Each spot includes the sashing along the right and bottom of its patch.
pub fn plan_framed(least: Rect, spots: [Rect], framing: Framing) -> Pattern {
  layout = Strip { region: rect.around(spots), patches: List.filled_by(spots.size, i => i) }
  if framing.sashing == 0 { return plan_bordered(least, layout, spots, framing) }

  (group, sashing) = (Group.of(layout, spots), framing.sashing)
  (quilt, hull) = center(least, group.width - sashing, group.height - sashing, framing)
  middle = if framing.border > 0 { hull.grown(sashing) } else { quilt }
  var planner = Planner { pieces: copy spots }
  cells = planner.sash(group, Rect { ..middle, left: hull.left, top: hull.top }, sashing)
  _ = planner.surround(planner.surround(cells, middle), quilt)
  planner.pattern(quilt)
}

// With no sashing, the middle is sewn as a quilt with no frame is.
fn plan_bordered(least: Rect, layout: Strip, spots: [Rect], framing: Framing) -> Pattern {
  (quilt, hull) = center(least, layout.region.width(), layout.region.height(), framing)
  (across, down) = (hull.left - layout.region.left, hull.top - layout.region.top)
  var planner = Planner { pieces: spots.map(spot => spot.moved(across, down)) }
  _ = planner.surround(planner.assemble(Strip { ..layout, region: hull }), quilt)
  planner.pattern(quilt)
}

// Returns the quilt, and where a hull of this size lies in it.
fn center(least: Rect, width: Int, height: Int, framing: Framing) -> (Rect, Rect) {
  margins = 2 * (framing.sashing + framing.border)
  quilt = least.union(Rect.at(0, 0, width + margins, height + margins))
  (quilt, Rect.at((quilt.width() - width) / 2, (quilt.height() - height) / 2, width, height))
}

fn Planner.pattern(take self, quilt: Rect) -> Pattern {
  piece_count = @pieces.size
  steps = @seams.map(seam => Step {
    first: seam.first.number(piece_count),
    second: seam.second.number(piece_count),
    direction: seam.direction,
    whole: seam.whole,
  })

  Pattern { quilt, pieces: @pieces, steps }
}

// A step's part can't be numbered until all of the filler has been counted.
type Part = piece(Size) | seam(Size)

fn Part.number(self, piece_count: Size) -> Size {
  match self {
    :piece(n) => n
    :seam(k) => piece_count + k
  }
}

type Seam { first: Part, second: Part, direction: Direction, whole: Rect }
type Strip { region: Rect, patches: List<Size> }
type Planner { pieces: List<Rect>, seams: List<Seam> = [] }

// Adds the filler and the seams that make up a strip, and returns the finished part.
fn Planner.assemble(edit self, strip: Strip) -> Part {
  if strip.patches.is_empty() { return @add_filler(strip.region) }
  if strip.patches is [only] and @pieces[only] == strip.region { return :piece(only) }

  (direction, strips) = divide(strip, @pieces) else fail NoSeam {}
  parts = strips.map(each_strip => @assemble(each_strip))
  @join_all(parts, direction)
}

fn Planner.join_all(edit self, parts: [Part], direction: Direction) -> Part {
  var sewn = parts[0]
  for part in parts[1..] { sewn = @join(sewn, part, direction) }
  sewn
}

// Makes a part fill a region, with a strip on each side that falls short: left, right, top, bottom.
fn Planner.surround(edit self, part: Part, region: Rect) -> Part {
  middle = @region_of(part)
  left = Rect { ..middle, left: region.left, right: middle.left }
  right = Rect { ..middle, left: middle.right, right: region.right }
  (top, bottom) = (Rect { ..region, bottom: middle.top }, Rect { ..region, top: middle.bottom })

  var sewn = part
  if not left.is_empty() { sewn = @join(@add_filler(left), sewn, :beside) }
  if not right.is_empty() { sewn = @join(sewn, @add_filler(right), :beside) }
  if not top.is_empty() { sewn = @join(@add_filler(top), sewn, :below) }
  if not bottom.is_empty() { sewn = @join(sewn, @add_filler(bottom), :below) }
  sewn
}

fn Planner.add_filler(edit self, region: Rect) -> Part {
  @pieces.push(region)
  :piece(@pieces.size - 1)
}

fn Planner.join(edit self, first: Part, second: Part, direction: Direction) -> Part {
  @seams.push(Seam { first, second, direction, whole: @region_of(first).union(@region_of(second)) })
  :seam(@seams.size - 1)
}

fn Planner.region_of(self, part: Part) -> Rect {
  match part {
    :piece(n) => @pieces[n]
    :seam(k) => @seams[k].whole
  }
}

// Cuts off empty margins first, so that each is one piece of filler. Otherwise it prefers rows,
// which is how quilts are usually sewn.
fn divide(strip: Strip, spots: [Rect]) -> (Direction, List<Strip>)? {
  for is_margins_only in [true, false] {
    for direction in [Direction.below, Direction.beside] {
      strips = cut(strip, spots, direction, is_margins_only)
      if strips.size > 1 { return (direction, strips) }
    }
  }

  none
}

// Cuts a strip wherever no patch is in the way, into strips that follow one another in `direction`.
fn cut(strip: Strip, spots: [Rect], direction: Direction, is_margins_only: Bool) -> List<Strip> {
  var patches = copy strip.patches
  patches.sort_by_int(patch => span(spots[patch], direction).0)

  (start, end) = span(strip.region, direction)
  var strips = List<Strip>(), reached = start, next = 0
  while next < patches.size {
    first = next
    from = span(spots[patches[first]], direction).0
    if from > reached { strips.push(strip.between(reached, from, direction, [])) }

    while next < patches.size {
      (near, far) = span(spots[patches[next]], direction)
      if next > first and near >= reached and not is_margins_only { break }
      reached = max(reached, far)
      next += 1
    }

    strips.push(strip.between(from, reached, direction, patches[first..next]))
  }

  if reached < end { strips.push(strip.between(reached, end, direction, [])) }
  strips
}

fn span(rect: Rect, direction: Direction) -> (Int, Int) {
  match direction {
    :beside => (rect.left, rect.right)
    :below => (rect.top, rect.bottom)
  }
}

fn Strip.between(self, from: Int, to: Int, direction: Direction, patches: [Size]) -> Strip {
  region = match direction {
    :beside => Rect { ..@region, left: from, right: to }
    :below => Rect { ..@region, top: from, bottom: to }
  }

  Strip { region, patches }
}
