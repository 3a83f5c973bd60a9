import random
import ./feuds { camps_by_patch }
import ./parser
import ./samples

fn spot_at(left: Int, top: Int, width: Int, height: Int) -> Spot {
  Spot { left: u16(left), top: u16(top), width: u16(width), height: u16(height) }
}

test "a patch is refused just where it would touch an earlier foe" {
  wanted = parser.parse("patch a 4x2 red\npatch b 70x3 blue\npatch c 1x1 gold\napart red blue")
  var neighbors = Neighbors.new(wanted)
  rules = camps_by_patch(wanted).map(camps => neighbors.enroll(camps))
  neighbors.resize(140, 9)
  laid = spot_at(each(60, 62, 69), 3, 4, 2)
  neighbors.set(rules[0], laid, true)

  under = List.filled_by(71, x => spot_at(x, 5, 70, 3))
  beside = List.filled_by(7, y => spot_at(laid.left + 4, y, 1, 3))
  for spot in under + beside {
    expect neighbors.allow(rules[1], spot) == not spot.rect().touches(laid.rect())
    expect neighbors.allow(rules[0], spot) and neighbors.allow(rules[2], spot)
  }

  neighbors.set(rules[0], laid, false)
  expect (under + beside).all(spot => neighbors.allow(rules[1], spot))
}

// The first patch starts anywhere in a byte, and the second slides along its bottom or its side.
test "a patch of any length is refused just where it would share an edge with a foe" (seed: u32) {
  var rng = random.new(seed), wanted = samples.random_long_basket(edit rng)
  var neighbors = Neighbors.new(wanted)
  rules = camps_by_patch(wanted).map(camps => neighbors.enroll(camps))
  neighbors.resize(u16(600 + rng.below(8)), u16(600 + rng.below(8)))
  for a, first in wanted.patches {
    laid = spot_at(200 + rng.below(8), 200 + rng.below(8), first.width, first.height)
    neighbors.set(rules[a], laid, true)
    for b, second in wanted.patches {
      are_foes = wanted.apart.any(rule => {
        (rule.these.has(a) and rule.those.has(b)) or (rule.these.has(b) and rule.those.has(a))
      })

      for at in 0..=402 {
        under = spot_at(at, laid.rect().bottom, second.width, second.height)
        beside = spot_at(laid.rect().right, at, second.width, second.height)
        for spot in [under, beside] {
          expect neighbors.allow(rules[b], spot) != (are_foes and spot.rect().touches(laid.rect()))
        }
      }
    }

    neighbors.set(rules[a], laid, false)
  }
}
