import ./neighbors { Neighbors }
import ./parser
import ./rect { Rect }
import ./stock { Stock }

// Lists the spots of the moves against a 4x3 block in the corner of a 7x8 quilt.
fn moves_for(list: Str, spare: u32) -> List<Rect> {
  wanted = parser.parse(list)
  var neighbors = Neighbors.new(wanted), rooms = Rooms.new()
  var stock = Stock.new(wanted, edit neighbors)
  rooms.reserve(3)
  first = rooms.clear(7, 8)
  rooms.open(1, first, 0)
  block = rooms.start(1, 0, Spot { width: 4, height: 3 }, 0)
  rooms.open(2, block, 0)

  var choices = Choices.new(stock.rack), spots = List<Rect>()
  (across, down) = stock.lengths(0, 0, false)
  space = Space { beside: rooms.at(2, 0), below: rooms.at(2, 1), across, down, spare }
  choices.reserve(3)
  _ = choices.gather(2, block.way(), space, stock.rack, :where_needed)
  while choices.next(2, spare, stock.rack, rooms) is some(move) {
    room = rooms.at(2, way_of(move))
    if is_patch(move) {
      shape = shape_of(move, stock.rack)
      spots.push(Rect.at(room.left, room.top, shape.width, shape.height))
    } else {
      spots.push(filler_spot(move, room).rect())
    }
  }

  spots
}

test "a patch that spans its room comes first, padding comes last, and nothing overhangs" {
  list = "patch a 2x2 red\npatch b 4x1 red upright\npatch c 3x3 red\npatch d 5x1 red upright"
  expect moves_for(list, 99) == [
    Rect.at(4, 0, 3, 3),
    Rect.at(0, 3, 4, 1),
    Rect.at(0, 3, 2, 2),
    Rect.at(4, 0, 2, 2),
    Rect.at(0, 3, 3, 3),
    Rect.at(0, 3, 4, 5),
  ]
}

test "a move that would need more filler than is spare isn't offered" {
  expect moves_for("patch a 2x2 red\npatch c 3x3 red", 0)
    == [Rect.at(4, 0, 3, 3), Rect.at(0, 3, 2, 2)]
}
