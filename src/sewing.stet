// Works out the filler and the sewing order for patches that have been placed. It cuts the quilt
// along edge-to-edge seams until only pieces are left, and sewing is the same in reverse.
import ./pattern { Pattern, Step }
import ./rect { Direction, Rect }

// The patches are in a pinwheel, or some other arrangement that no straight seam crosses.
pub type NoSeam {}

// `spots` says where each patch lies. They have to be inside the quilt.
pub fn plan(quilt: Rect, spots: [Rect]) -> Pattern {
  var planner = Planner { pieces: copy spots }
  _ = planner.assemble(Strip { region: quilt, patches: List.filled_by(spots.size, i => i) })

  piece_count = planner.pieces.size
  steps = planner.seams.map(seam => Step {
    first: seam.first.number(piece_count),
    second: seam.second.number(piece_count),
    direction: seam.direction,
    whole: seam.whole,
  })

  Pattern { quilt, pieces: planner.pieces, steps }
}

// A step's part can't be numbered until all of the filler has been counted.
type Part = piece(Size) | seam(Size)

fn Part.number(self, piece_count: Size) -> Size {
  match self {
    :piece(n) => n
    :seam(k) => piece_count + k
  }
}

type Seam { first: Part, second: Part, direction: Direction, whole: Rect }
type Strip { region: Rect, patches: List<Size> }
type Planner { pieces: List<Rect>, seams: List<Seam> = [] }

// Adds the filler and the seams that make up a strip, and returns the finished part.
fn Planner.assemble(edit self, strip: Strip) -> Part {
  if strip.patches.is_empty() {
    @pieces.push(strip.region)
    return :piece(@pieces.size - 1)
  }

  if strip.patches is [only] and @pieces[only] == strip.region { return :piece(only) }

  (direction, strips) = divide(strip, @pieces) else fail NoSeam {}
  parts = strips.map(each_strip => @assemble(each_strip))
  var sewn = parts[0]
  for i in 1..parts.size {
    whole = Rect { ..strip.region, right: strips[i].region.right, bottom: strips[i].region.bottom }
    @seams.push(Seam { first: sewn, second: parts[i], direction, whole })
    sewn = :seam(@seams.size - 1)
  }

  sewn
}

// Cuts off empty margins first, so that each is one piece of filler. Otherwise it prefers rows,
// which is how quilts are usually sewn.
fn divide(strip: Strip, spots: [Rect]) -> (Direction, List<Strip>)? {
  for is_margins_only in [true, false] {
    for direction in [Direction.below, Direction.beside] {
      strips = cut(strip, spots, direction, is_margins_only)
      if strips.size > 1 { return (direction, strips) }
    }
  }

  none
}

// Cuts a strip wherever no patch is in the way, into strips that follow one another in `direction`.
fn cut(strip: Strip, spots: [Rect], direction: Direction, is_margins_only: Bool) -> List<Strip> {
  var patches = copy strip.patches
  patches.sort_by_int(patch => span(spots[patch], direction).0)

  (start, end) = span(strip.region, direction)
  var strips = List<Strip>(), reached = start, next = 0
  while next < patches.size {
    first = next
    from = span(spots[patches[first]], direction).0
    if from > reached { strips.push(strip.between(reached, from, direction, [])) }

    while next < patches.size {
      (near, far) = span(spots[patches[next]], direction)
      if next > first and near >= reached and not is_margins_only { break }
      reached = max(reached, far)
      next += 1
    }

    strips.push(strip.between(from, reached, direction, patches[first..next]))
  }

  if reached < end { strips.push(strip.between(reached, end, direction, [])) }
  strips
}

fn span(rect: Rect, direction: Direction) -> (Int, Int) {
  match direction {
    :beside => (rect.left, rect.right)
    :below => (rect.top, rect.bottom)
  }
}

fn Strip.between(self, from: Int, to: Int, direction: Direction, patches: [Size]) -> Strip {
  region = match direction {
    :beside => Rect { ..@region, left: from, right: to }
    :below => Rect { ..@region, top: from, bottom: to }
  }

  Strip { region, patches }
}
