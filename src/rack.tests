import random

test "picks get the ranks that a plain loop gives them" (seed: u32) {
  var rng = random.new(seed)
  longest = [9, 60, max_byte_side, max_byte_side + 1, 3000][rng.below(5)]
  var shapes = List<Shape>()
  kind_count = 1 + rng.below(128)
  for kind in 0..u32(kind_count) {
    (width, height) = (u16(1 + rng.below(longest)), u16(1 + rng.below(longest)))
    shapes.push(Shape { kind, width, height })
    if width != height and rng.below(3) > 0 {
      shapes.push(Shape { kind, width: height, height: width })
    }
  }

  var rack = Rack.new(shapes, kind_count), is_hidden = List.filled(kind_count, false)
  rng.shuffle(edit shapes)
  rack.arrange(shapes)
  for _ in 0..kind_count {
    kind = u32(rng.below(kind_count))
    is_flipped = rng.below(4) > 0
    if is_flipped { is_hidden[kind] = not is_hidden[kind] }
    rack.flip_if(kind, is_flipped)
  }

  (one, other) = (shapes[0], shapes[shapes.size - 1])
  gaps = List.filled_by(4, _ => rng.below([1, 4, 70, 1000][rng.below(4)]))
  space = Space {
    beside: Spot { width: u16(one.width + gaps[0]), height: u16(one.height + gaps[1]) },
    below: Spot { width: u16(other.width + gaps[2]), height: u16(other.height + gaps[3]) },
    across: Lengths { bits: (rng.next() & rng.next()) | 1 },
    down: Lengths { bits: (rng.next() >> rng.below(64)) | 1 },
    spare: u32(rng.below(1 << rng.below(20))),
  }

  var expected = List.filled(rack.shelf_count(), [u64(0); rank_count]), summary: u64 = 0
  for pick in 0..2 * shapes.size {
    shape = shapes[pick / 2]
    if not is_hidden[shape.kind] and plain_rank(shape, space, pick % 2) is some(rank) {
      expected[pick / 64][rank] |= 1 << (pick % 64)
      summary |= 1 << (8 * rank + pick / 64)
    }
  }

  var ranks = List.filled(rack.shelf_count(), [u64(0); rank_count])
  expect rack.rank(space, 0, edit ranks) == summary
  expect ranks == expected
}

fn plain_rank(shape: Shape, space: Space, side: Int) -> Int? {
  room = [space.beside, space.below][side]
  (beside, below) = (Int(room.width) - shape.width, Int(room.height) - shape.height)
  if beside < 0 or below < 0 { return none }
  filler = space.across.shortfall(beside) * shape.height + space.down.shortfall(below) * shape.width
  if filler > space.spare { return none }
  [0, 1, 3][Int(beside > 0) + Int(below > 0)] + Int(filler > 0)
}
