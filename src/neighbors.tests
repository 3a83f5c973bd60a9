import ./basket

test "a patch is refused just where it would touch an earlier foe" {
  wanted = basket.parse("patch a 4x2 red\npatch b 70x3 blue\npatch c 1x1 gold\napart red blue")
  var neighbors = Neighbors.new(wanted)
  rules = camps_by_patch(wanted).map(camps => neighbors.enroll(camps))
  neighbors.resize(140, 9)
  laid = Rect.at(each(60, 62, 69), 3, 4, 2)
  neighbors.add(rules[0], laid)

  under = List.filled_by(71, x => Rect.at(x, laid.bottom, 70, 3))
  beside = List.filled_by(7, y => Rect.at(laid.right, y, 1, 3))
  for spot in under + beside {
    expect neighbors.allow(rules[1], spot) == not spot.touches(laid)
    expect neighbors.allow(rules[0], spot) and neighbors.allow(rules[2], spot)
  }

  neighbors.remove(rules[0], laid)
  expect (under + beside).all(spot => neighbors.allow(rules[1], spot))
}
