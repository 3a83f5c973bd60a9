import ./basket

fn stock_of(list: Str) -> Stock {
  wanted = basket.parse(list)
  var neighbors = Neighbors.new(wanted)
  Stock.new(wanted, edit neighbors)
}

test "patches that can trade places are one kind" {
  stock = stock_of("patch a 2x3 red\npatch b 3x2 blue\npatch c 2x3 red upright")
  expect stock.kinds.map(kind => kind.patches) == [[0, 1], [2]]
  expect stock.rack.shapes.size == 3
}

test "patches under different apart rules are different kinds" {
  stock = stock_of("patch a 2x3 red\npatch b 2x3 blue\npatch c 2x3 red\napart red b")
  expect stock.kinds.map(kind => kind.patches) == [[0, 2], [1]]
}

test "a gap's shortfall is what the unplaced patches can't make up" {
  var stock = stock_of("patch a 3x70 red upright\npatch b 5x4 red")
  (across, down) = stock.lengths(0, 0, false)
  expect [0, 2, 3, 6, 7, 8, 63, 64].map(gap => across.shortfall(gap)) == [0, 2, 0, 1, 0, 0, 55, 0]
  expect [3, 4, 9].map(gap => down.shortfall(gap)) == [3, 0, 4]

  expect stock.lengths(stock.fingerprint(0), 0, true).0.shortfall(3) == 3
  stock.take_out(1)
  expect stock.lengths(stock.fingerprint(1), 0, false).0.shortfall(5) == 2 and stock.unplaced == 1
}
