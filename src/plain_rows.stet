// Lays the patches in plain rows or columns, which NOTES.md defines.
//
// There can be thousands of widths to try, so the patches aren't laid one by one for each. They're
// put in one endless line, which is cut into rows.
import ./aim { Aim, unframed }
import ./basket { Basket, Patch }
import ./bounds { Bounds }
import ./foes { Foes }
import ./grid { Side, max_side }
import ./rect { Rect }

// Returns each patch's spot in the best allowed quilt that plain rows or columns make, or in the
// squarest on a tie. It's none if they make no quilt that costs up to `max_cost`.
pub fn lay(
  basket: Basket,
  across: Bounds,
  down: Bounds,
  max_cost: Int,
  aim: Aim = unframed,
) -> List<Rect>? {
  foes = Foes.new(basket)
  (poses, transposed) = (poses_of(basket.patches), poses_of(basket.transposed().patches))
  in_rows = best_fit(poses, foes, across, down, max_cost, aim)
  in_columns =
    best_fit(transposed, foes, down, across, in_rows?.cost else max_cost, aim.transposed())
  if in_columns is some(fit) and is_better(fit, than: in_rows) {
    return spots_in(fit.rows, transposed, foes).map(spot => spot.transposed())
  }

  spots_in(try in_rows?.rows, poses, foes)
}

// Rows that were laid in `rows`, with their quilt's cost and how far from square it is.
type Fit { rows: Rect, cost: Int, skew: Int }

fn is_better(fit: Fit, than: Fit?) -> Bool {
  other = than else return true
  (fit.cost, fit.skew) < (other.cost, other.skew)
}

// How a patch lies in a quilt that has one of these widths.
type Pose { patch: Size, width: Side, height: Side, quilt_widths: Bounds = Bounds {} }

// Returns them in the order that they're laid in. Each patch has just one for a width of quilt.
fn poses_of(patches: [Patch]) -> List<Pose> {
  var poses = List<Pose>()
  for patch, given in patches {
    (long, short) = (max(given.width, given.height), min(given.width, given.height))
    if given.is_upright or long == short {
      poses.push(Pose { patch, width: given.width, height: given.height })
    } else {
      poses.push(Pose { patch, width: long, height: short, quilt_widths: Bounds { low: long } })
      poses.push(Pose {
        patch,
        width: short,
        height: long,
        quilt_widths: Bounds { high: long - 1 },
      })
    }
  }

  poses.sort_by(pose => (-pose.height, -pose.width))
  poses
}

fn best_fit(
  poses: [Pose],
  foes: Foes,
  across: Bounds,
  down: Bounds,
  max_cost: Int,
  aim: Aim,
) -> Fit? {
  // Narrower rows are sometimes shorter too, and would then leave a frame a wider margin.
  narrowest = if aim == unframed { across.low } else { 1 }
  turning_widths = Set.of(poses.map(pose => pose.quilt_widths.low))
  var line = Line.new(poses, foes, narrowest), best: Fit? = none
  for width in narrowest..=across.high {
    quilt_width = max(width, across.low)
    tallest = min(down.high, aim.tallest(quilt_width, best?.cost else max_cost))
    if tallest < down.low { break }
    if width > narrowest and turning_widths.has(width) { line = Line.new(poses, foes, width) }

    rows = line.cut(foes, width, tallest) else continue
    height = max(rows[rows.size - 1].bottom, down.low)
    fit = Fit {
      rows: Rect.at(0, 0, width, height),
      cost: aim.cost(quilt_width, height),
      skew: (quilt_width - height).abs(),
    }

    if is_better(fit, than: best) { best = fit }
  }

  best
}

fn spots_in(quilt: Rect, poses: [Pose], foes: Foes) -> List<Rect> {
  line = Line.new(poses, foes, quilt.width())
  rows = line.cut(foes, quilt.width(), quilt.height()) else panic("the rows fitted before")
  var spots = List.filled(line.places.size, Rect.at(0, 0, 0, 0))
  for row in rows {
    edge = line.places[row.start].left
    for place in line.places[row.start..row.end] {
      spots[place.patch] =
        Rect.at(place.left - edge, row.top, place.right - place.left, place.height)
    }
  }

  spots
}

// Where a patch is in the line, and how many squares the patches before it cover.
type Place { patch: Size, left: Int, right: Int, height: Side, area_before: Int }

// Every patch from left to right, with a square between neighbors that are kept apart.
type Line { places: List<Place> = [], area: Int = 0 }

// It has the line's places from `start` up to `end`.
type Row { start: Size, end: Size, top: Int, bottom: Int }

fn Line.new(poses: [Pose], foes: Foes, quilt_width: Side) -> Line {
  var line = Line {}
  for pose in poses {
    if not pose.quilt_widths.has(quilt_width) { continue }
    left = line.places.last().map(last => last.right + Int(foes.has(last.patch, pose.patch))) else 0
    line.places.push(Place {
      patch: pose.patch,
      left,
      right: left + pose.width,
      height: pose.height,
      area_before: line.area,
    })

    line.area += pose.width * pose.height
  }

  line
}

// Returns none if the rows don't fit a quilt of this size.
fn Line.cut(self, foes: Foes, width: Side, height: Side) -> List<Row>? {
  var rows = List<Row>(), start = 0, top = 0
  while @places.get(start) is some(first) {
    // Most widths are dropped here, after only a few rows.
    if @area - first.area_before > width * (height - top) { return none }

    end = @places.partition_point(place => place.right <= first.left + width)
    if end == start { return none }
    if rows.last() is some(above) {
      top += Int(needs_strip(@places[above.start..start], @places[start..end], foes))
    }

    bottom = top + first.height
    if bottom > height { return none }
    rows.push(Row { start, end, top, bottom })
    (start, top) = (end, bottom)
  }

  rows
}

// Says whether patches that are kept apart would share an edge if the two rows were sewn together.
fn needs_strip(upper: [Place], lower: [Place], foes: Foes) -> Bool {
  if foes.is_empty() { return false }

  // Only the patches that are as tall as the upper row reach the lower one.
  shift = lower[0].left - upper[0].left
  var i = 0, j = 0
  while upper.get(i) is some(a) and a.height == upper[0].height and lower.get(j) is some(b) {
    shared_columns = min(a.right + shift, b.right) - max(a.left + shift, b.left)
    if shared_columns > 0 and foes.has(a.patch, b.patch) { return true }
    if a.right + shift < b.right { i += 1 } else { j += 1 }
  }

  false
}
