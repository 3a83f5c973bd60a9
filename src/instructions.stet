// Writes a pattern out for the person who will sew it.
import ./basket { Basket }
import ./columns
import ./drawing
import ./framing { Framing }
import ./goal { Goal, Packing }
import ./pattern { Pattern }
import ./rect { Rect }
import ./right_to_left { marked }

pub fn write(basket: Basket, goal: Goal, packing: Packing) -> Text {
  // So nothing is written of a pattern that hasn't been checked against this basket and goal.
  proved require packing.pattern.keeps_every_rule(basket)
  proved require packing.pattern.is_within(goal.width, goal.height)
  proved require goal.framing.is_kept_by(packing.pattern, basket.patches.size)

  pattern = packing.pattern
  labels = List.filled_by(pattern.pieces.size, n => label(n, basket.patches.size))
  [
    summary(basket, goal, packing) + shape_advice(basket, goal, pattern.quilt),
    drawing.draw(basket, pattern, labels),
    piece_table(basket, pattern, labels, goal.framing),
    sewing_order(basket, pattern, labels),
  ].join("\n")
}

// Patches are A to Z and then AA and so on, in the order of the list. Filler is f1, f2 and so on.
fn label(piece: Size, patch_count: Size) -> Text {
  if piece >= patch_count { return "f{piece - patch_count + 1}" }
  letter = "{Char(u8('A' + piece % 26))}"
  if piece < 26 { letter } else { label(piece / 26 - 1, patch_count) + letter }
}

fn size_text(rect: Rect) -> Text { "{rect.width()}x{rect.height()}" }

fn summary(basket: Basket, goal: Goal, packing: Packing) -> Text {
  quilt = packing.pattern.quilt
  filler = quilt.area() - basket.area()
  size = "The quilt is {quilt.width()} wide and {quilt.height()} tall"
  if filler == 0 { return "{size}, and needs no filler.\n" }

  verdict = if packing.is_best and goal.has_bounds() {
    "No layout of a size that you allowed needs less."
  } else if packing.is_best {
    "No layout needs less."
  } else {
    "That's the least that was found, and a higher --effort may find less."
  }

  "{size}, and needs {filler.with_noun("square", "squares")} of filler.\n{verdict}\n"
}

// The least filler often comes in a long strip, which may not be what was wanted.
fn shape_advice(basket: Basket, goal: Goal, quilt: Rect) -> Text {
  shorter = min(quilt.width(), quilt.height())
  is_strip = max(quilt.width(), quilt.height()) > 2 * shorter

  // This is the shorter side of a quilt that's half as long again as it's wide, inside its frame.
  sashing = goal.framing.sashing
  area = basket.patches.sum(patch => (patch.width + sashing) * (patch.height + sashing))
  side = (area * 2 / 3).isqrt() + goal.framing.rim()
  if goal.has_bounds() or not is_strip or side <= shorter { return "" }
  "For a squarer quilt, try --width {side}- --height {side}-\n"
}

fn piece_table(basket: Basket, pattern: Pattern, labels: [Text], framing: Framing) -> Text {
  first_strip = pattern.pieces.size - framing.strip_count()
  var rows: List<List<Text>> = [["Piece", "Name", "Color", "Size", "Column", "Row"]]
  for n, piece in pattern.pieces {
    var row: List<Text> = [
      labels[n],
      if n < first_strip { "filler" } else { "border" },
      "plain",
      size_text(piece),
      "{piece.left + 1}",
      "{piece.top + 1}",
    ]
    if basket.patches.get(n) is some(patch) {
      row[1] = marked(patch.name)
      row[2] = marked(patch.color)
      if patch.is_upright { row.push("upright") }
      if piece.width() != patch.width { row.push("turned") }
    }

    rows.push(row)
  }

  columns.line_up(rows, [:left, :left, :left, :left, :right, :right, :left])
}

fn sewing_order(basket: Basket, pattern: Pattern, labels: [Text]) -> Text {
  if pattern.steps.is_empty() { return "There's nothing to sew.\n" }

  var text = "Sewing order\n"
  for k, step in pattern.steps {
    first = part_name(step.first, basket, labels)
    second = part_name(step.second, basket, labels)
    (place, length) = match step.direction {
      :beside => ("to the right of", step.whole.height())
      :below => ("below", step.whole.width())
    }

    made = if k == pattern.steps.size - 1 { "the quilt" } else { "block {k + 1}" }
    number = "{k + 1}".pad_start("{pattern.steps.size}".size)
    text.add("{number}. Sew {second} {place} {first} with a seam of {length}, ")
    text.add("to make {made} ({size_text(step.whole)}).\n")
  }

  text
}

// What a step makes is a block with the step's number.
fn part_name(part: Size, basket: Basket, labels: [Text]) -> Text {
  if basket.patches.get(part) is some(patch) { return "{labels[part]} ({marked(patch.name)})" }
  if part < labels.size { labels[part] } else { "block {part - labels.size + 1}" }
}

expect [0, 25, 26, 701, 702, 1000].map(n => label(n, 1000)) == ["A", "Z", "AA", "ZZ", "AAA", "f1"]
