import random
import ./parser
import ./samples

fn stock_of(list: Str) -> Stock {
  wanted = parser.parse(list)
  var neighbors = Neighbors.new(wanted)
  Stock.new(wanted, edit neighbors)
}

test "patches that can trade places are one kind" {
  stock = stock_of("patch a 2x3 red\npatch b 3x2 blue\npatch c 2x3 red upright")
  expect stock.kinds.map(kind => kind.patches) == [[0, 1], [2]]
  expect stock.rack.shapes.size == 3
}

test "patches under different apart rules are different kinds" {
  stock = stock_of("patch a 2x3 red\npatch b 2x3 blue\npatch c 2x3 red\napart red b")
  expect stock.kinds.map(kind => kind.patches) == [[0, 2], [1]]
}

test "a gap's shortfall is what the unplaced patches can't make up" {
  var stock = stock_of("patch a 3x70 red upright\npatch b 5x4 red")
  (across, down) = stock.lengths(0, 0, false)
  expect [0, 2, 3, 6, 7, 8, 63, 64].map(gap => across.shortfall(gap)) == [0, 2, 0, 1, 0, 0, 55, 0]
  expect [3, 4, 9].map(gap => down.shortfall(gap)) == [3, 0, 4]

  expect stock.lengths(stock.fingerprint(0), 0, true).0.shortfall(3) == 3
  stock.take_out(1)
  expect stock.lengths(stock.fingerprint(1), 0, false).0.shortfall(5) == 2 and stock.unplaced == 1
}

// It goes back and forth over more sets of patches than the table of lengths has slots.
test "remembered lengths are the ones that would be worked out" (seed: u32) {
  var rng = random.new(seed)
  wanted = samples.random_basket(edit rng, 16, 40)
  var neighbors = Neighbors.new(wanted)
  var stock = Stock.new(wanted, edit neighbors), laid = List<u32>(), taken: u64 = 0
  for _ in 0..2 << known_bits {
    kind = u32(rng.below(stock.kinds.size))
    expect stock.lengths(taken, kind, false) == stock.work_out_lengths(kind, false)
    if laid.find(kind) is some(at) and (stock.supplies[kind].unplaced == 0 or rng.below(2) == 0) {
      stock.put_back(laid.remove(at))
      taken = taken -% stock.fingerprint(kind)
    } else {
      taken = taken +% stock.fingerprint(kind)
      expect stock.lengths(taken, kind, true) == stock.work_out_lengths(kind, true)
      stock.take_out(kind)
      laid.push(kind)
    }
  }
}
