import ./basket
import ./block { Rooms }

// Lists the moves against a 4x3 block in the corner of a 7x8 quilt.
fn moves_for(list: Str, spare: Int) -> List<Move> {
  wanted = basket.parse(list)
  var neighbors = Neighbors.new(wanted)
  var stock = Stock.new(wanted, edit neighbors)
  (across, down) = stock.lengths()
  var rooms = Rooms.new()
  first = rooms.clear(7, 8)
  rooms.open(1, first, 0)
  block = rooms.start(1, :beside, Rect.at(0, 0, 4, 3), 0)
  rooms.open(2, block, 0)
  own = [rooms.at(2, :beside), rooms.at(2, :below)]
  var choices = Choices.new(spare, across, down), moves = List<Move>()
  while choices.next(block, own, stock, neighbors, :where_needed) is some(move) { moves.push(move) }

  moves
}

test "a patch that spans its room comes first, padding comes last, and nothing overhangs" {
  list = "patch a 2x2 red\npatch b 4x1 red upright\npatch c 3x3 red\npatch d 5x1 red upright"
  expect moves_for(list, 99).map(move => move.spot) == [
    Rect.at(4, 0, 3, 3),
    Rect.at(0, 3, 4, 1),
    Rect.at(0, 3, 2, 2),
    Rect.at(4, 0, 2, 2),
    Rect.at(0, 3, 3, 3),
    Rect.at(0, 3, 4, 5),
  ]
}

test "a move that would need more filler than is spare isn't offered" {
  expect moves_for("patch a 2x2 red\npatch c 3x3 red", 0).map(move => move.spot)
    == [Rect.at(4, 0, 3, 3), Rect.at(0, 3, 2, 2)]
}
