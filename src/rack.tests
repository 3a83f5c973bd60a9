import random

test "a scan visits the same shapes as a plain filter" (seed: u32) {
  var rng = random.new(seed)
  shapes = List.filled_by(1 + rng.below(200), i => {
    Shape { kind: i / 2, width: 1 + rng.below(9), height: 1 + rng.below(9) }
  })

  kind_count = shapes.size.ceil_div(2)
  var rack = Rack.new(shapes, kind_count), is_hidden = List.filled(kind_count, false)
  for _ in 0..kind_count {
    kind = rng.below(kind_count)
    is_hidden[kind] = not is_hidden[kind]
    if is_hidden[kind] { rack.hide(kind) } else { rack.show(kind) }
  }

  rooms = List.filled_by(2, _ => Rect.at(3, 4, rng.below(12), rng.below(12)))
  start = rng.below(shapes.size + 1)
  var visited = List<Int>()
  rack.scan(start, rooms[0], rooms[1], i => {
    visited.push(i)
    false
  })

  expect visited == List.filled_by(shapes.size, i => Int(i)).filter(i => {
    fits = rooms.any(room => shapes[i].width <= room.width() and shapes[i].height <= room.height())
    i >= start and fits and not is_hidden[shapes[i].kind]
  })
}
