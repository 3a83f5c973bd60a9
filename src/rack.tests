import random

test "the masks hold the same picks as a plain filter" (seed: u32) {
  var rng = random.new(seed)
  var shapes = List.filled_by(1 + rng.below(200), i => {
    Shape { kind: u32(i / 2), width: u16(1 + rng.below(9)), height: u16(1 + rng.below(9)) }
  })

  kind_count = shapes.size.ceil_div(2)
  var rack = Rack.new(shapes, kind_count), is_hidden = List.filled(kind_count, false)
  rng.shuffle(edit shapes)
  rack.arrange(shapes)
  for _ in 0..kind_count {
    kind = u32(rng.below(kind_count))
    is_hidden[kind] = not is_hidden[kind]
    rack.show(kind)
    rack.hide_if(kind, is_hidden[kind])
  }

  widths: [Offset; 2] = [rng.below(12), rng.below(12)]
  heights: [Offset; 2] = [rng.below(12), rng.below(12)]
  gauge = rack.gauge(widths, heights)
  for pick in 0..64 * rack.word_count() {
    fits = shapes.get(pick / 2) is some(shape)
      and shape.width <= widths[pick % 2]
      and shape.height <= heights[pick % 2]
      and not is_hidden[shape.kind]
    expect (rack.fitting(gauge, pick / 64) >> (pick % 64)) & 1 == u64(fits)
  }
}
