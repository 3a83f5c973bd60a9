// Plain rows and columns, laid a patch at a time as NOTES.md words them. It shares no code with the
// program.
import ./basket { Basket, Patch }
import ./bounds { Bounds }
import ./framing { Framing }

type Laid { number: Size, width: Int, height: Int, left: Int = 0 }

// Returns the width and the height of each allowed quilt that plain rows or columns make.
pub fn quilts(basket: Basket, across: Bounds, down: Bounds, sashing: Int = 0) -> List<(Int, Int)> {
  transposed =
    basket.patches.map(patch => Patch { ..patch, width: patch.height, height: patch.width })
  columns = row_quilts(Basket { ..basket, patches: transposed }, down, across, sashing)
  row_quilts(basket, across, down, sashing) + columns.map(((height, width)) => (width, height))
}

// The same, with any frame. Inside its margins, the rows or columns are laid to any width.
pub fn whole_quilts(
  basket: Basket,
  across: Bounds,
  down: Bounds,
  framing: Framing,
) -> List<(Int, Int)> {
  margins = 2 * (framing.sashing + framing.border)
  if margins == 0 { return quilts(basket, across, down) }
  if min(across.high, down.high) <= margins { return [] }
  quilts(
    basket,
    Bounds { high: across.high - margins },
    Bounds { high: down.high - margins },
    framing.sashing,
  ).map(((width, height)) => (max(width + margins, across.low), max(height + margins, down.low)))
}

fn row_quilts(basket: Basket, across: Bounds, down: Bounds, sashing: Int) -> List<(Int, Int)> {
  var sizes = List<(Int, Int)>()
  for width in across.low..=across.high {
    height = height_of_rows(basket, width, sashing) else continue
    if height <= down.high { sizes.push((width, max(height, down.low))) }
  }

  sizes
}

fn height_of_rows(basket: Basket, width: Int, sashing: Int) -> Int? {
  var patches = List<Laid>()
  for number, patch in basket.patches {
    (long, short) = (max(patch.width, patch.height), min(patch.width, patch.height))
    patches.push(
      if patch.is_upright {
        Laid { number, width: patch.width, height: patch.height }
      } else if long <= width {
        Laid { number, width: long, height: short }
      } else {
        Laid { number, width: short, height: long }
      }
    )
  }

  if patches.any(patch => patch.width > width) { return none }

  var rows = List<List<Laid>>()
  for patch in patches.sorted_by(each => (-each.height, -each.width, each.number)) {
    if rows.last() is some(row) and row.last() is some(before) {
      left = before.left + before.width + max(sashing, Int(are_kept_apart(basket, before, patch)))
      if left + patch.width <= width {
        rows[rows.size - 1].push(Laid { ..patch, left })
        continue
      }
    }

    rows.push([patch])
  }

  var height = rows.sum(row => row[0].height)
  for i in 1..rows.size {
    height += max(sashing, Int(needs_strip(basket, rows[i - 1], rows[i])))
  }

  height
}

fn needs_strip(basket: Basket, upper: [Laid], lower: [Laid]) -> Bool {
  upper.any(a => lower.any(b => {
    a.height == upper[0].height
      and a.left < b.left + b.width
      and b.left < a.left + a.width
      and are_kept_apart(basket, a, b)
  }))
}

fn are_kept_apart(basket: Basket, a: Laid, b: Laid) -> Bool {
  basket.apart.any(rule => {
    (rule.these.has(a.number) and rule.those.has(b.number))
      or (rule.these.has(b.number) and rule.those.has(a.number))
  })
}
