// The search and the packer, written plainly. The real ones have to make just the same moves, since
// a layout depends on every one of them. This shares no code with those.
import random
import ./basket { Basket, Patch }
import ./rect { Direction, Rect }

fn mix(fingerprint: u64, word: u64) -> u64 {
  factor = u64(0x9e37_79b9_7f4a_7c15)
  first = ((fingerprint ^ word) +% factor) *% factor
  second = (first ^ (first >> 32)) *% factor
  second ^ (second >> 29)
}

fn bits_of(rect: Rect) -> u64 {
  u64(rect.left | (rect.top << 16) | (rect.right << 32) | (rect.bottom << 48))
}

type Block {
  rect: Rect,
  limits: (Int, Int),
  neighbor: Size = 0,
  direction: Direction = :below,
  context: u64,
  right_edge: u64 = 0,
  bottom_edge: u64 = 0,
}

fn Block.is_first(self) -> Bool { @direction is :below and @rect.top == 0 }

fn Block.room(self, direction: Direction) -> Rect {
  match direction {
    :beside => Rect { ..@rect, left: @rect.right, right: @limits.0 }
    :below => Rect { ..@rect, top: @rect.bottom, bottom: @limits.1 }
  }
}

fn Block.is_ready(self) -> Bool {
  match @direction {
    :beside => @rect.bottom == @limits.1
    :below => @rect.right == @limits.0 and not @is_first()
  }
}

fn Block.joined(self, other: Block) -> Block {
  rect = Rect { ..@rect, right: other.rect.right, bottom: other.rect.bottom }
  (right_edge, bottom_edge) = match other.direction {
    :beside => (other.right_edge, @bottom_edge +% other.bottom_edge)
    :below => (@right_edge +% other.right_edge, other.bottom_edge)
  }

  Block { ..self, rect, right_edge, bottom_edge }
}

fn Block.fingerprint(self) -> u64 {
  mix(@context +% @right_edge +% @bottom_edge.rotate_left(32), bits_of(@rect))
}

type Traits { width: Int, height: Int, can_turn: Bool, camps: List<Size> }
type Kind { traits: Traits, patches: List<Size> = [], spots: List<Rect> = [] }
type Shape { kind: Size, width: Int, height: Int }

fn Kind.unplaced(self) -> Int { @patches.size - @spots.size }

fn Kind.sizes(self) -> List<(Int, Int)> {
  (width, height) = (@traits.width, @traits.height)
  if @traits.can_turn { [(width, height), (height, width)] } else { [(width, height)] }
}

fn traits_of(basket: Basket, position: Size, patch: Patch) -> Traits {
  var camps = List<Size>()
  for number, rule in basket.apart {
    if rule.these.has(position) { camps.push(2 * number) }
    if rule.those.has(position) { camps.push(2 * number + 1) }
  }

  can_turn = not patch.is_upright and patch.width != patch.height
  if can_turn and patch.height > patch.width {
    return Traits { width: patch.height, height: patch.width, can_turn, camps }
  }

  Traits { width: patch.width, height: patch.height, can_turn, camps }
}

pub type Outcome = found(List<Rect>) | impossible | gave_up

pub type Search {
  basket: Basket,
  kinds: List<Kind>,
  shapes: List<Shape>,
  pub is_wide: Bool = false,
  dead_ends: Map<u64, u64> = Map(),  // By slot.
  rng: random.Rng = random.new(2),
  free: List<Int> = [],  // How many squares are free in each row.
  blocks: List<Block> = [],
  pub move_count: Int = 0,
  max_moves: Int = 0,
}

pub fn Search.new(basket: Basket) -> Search {
  var kinds = List<Kind>(), shapes = List<Shape>()
  for position, patch in basket.patches {
    traits = traits_of(basket, position, patch)
    if kinds.all(kind => kind.traits != traits) { kinds.push(Kind { traits }) }
    for edit kind in kinds {
      if kind.traits == traits { kind.patches.push(position) }
    }
  }

  for number, kind in kinds {
    for (width, height) in kind.sizes() { shapes.push(Shape { kind: number, width, height }) }
  }

  Search { basket, kinds, shapes }
}

pub fn Search.widen(edit self) { (@is_wide, @dead_ends) = (true, Map()) }

pub fn Search.fill(edit self, width: Int, height: Int, patience: Int) -> Outcome {
  spread = 16 << @rng.below(6)
  var ranked = List<(Int, Shape)>()
  for shape in @shapes {
    ranked.push((shape.width * shape.height * (32 + @rng.below(spread)), shape))
  }

  @shapes = ranked.sorted_by(pair => -pair.0).map(pair => pair.1)
  @free = List.filled(height, width)
  (@move_count, @max_moves) = (0, patience * (50 + 2 * @basket.patches.size))
  context = mix(0, bits_of(Rect.at(0, 0, width, height)))
  first = Block { rect: Rect.at(0, 0, 0, height), limits: (width, height), context }
  @explore(first, width * height - @basket.area())
}

pub fn Search.work(self) -> Int {
  (shapes, rules) = (@shapes.size, @basket.apart.size)
  1000 + 50 * shapes + 100 * rules + @move_count * (200 + 2 * shapes + 10 * rules)
}

// Bit n is set if unplaced patches can add up to n, along a row or down a column.
fn Search.lengths(self, is_across: Bool) -> u64 {
  var lengths: u64 = 1
  for kind in @kinds {
    for _ in 0..kind.unplaced() {
      before = lengths
      for (width, height) in kind.sizes() {
        length = if is_across { width } else { height }
        if length < 64 { lengths |= before <<% length }
      }
    }
  }

  lengths
}

fn shortfall(lengths: u64, gap: Int) -> Int {
  var filled = gap
  while gap < 64 and (lengths >> filled) & 1 == 0 { filled -= 1 }
  gap - filled
}

fn Search.explore(edit self, block: Block, spare: Int) -> Outcome {
  var taken_out: u64 = 0
  for number, kind in @kinds {
    taken_out = taken_out +% (mix(0, u64(number)) *% u64(kind.spots.size))
  }

  remainder = block.fingerprint() ^ taken_out
  if @dead_ends.get(remainder >> 46) == remainder { return :impossible }

  (across, down) = (@lengths(true), @lengths(false))
  var in_rows = 0, in_columns = 0
  for y, free in @free {
    in_rows += shortfall(across, free)
    in_columns += (free - (@free.get(y - 1) else 0)) * shortfall(down, @free.size - y)
  }

  if max(in_rows, in_columns) > spare { return :impossible }
  if @kinds.all(kind => kind.unplaced() == 0) { return :found(@spots()) }

  for move in @moves(block, spare, across, down) {
    if @move_count == @max_moves { break }
    outcome = @make(block, move, spare)
    if outcome is not :impossible { return outcome }
  }

  if @move_count == @max_moves { return :gave_up }
  @dead_ends[remainder >> 46] = remainder
  :impossible
}

type Move { direction: Direction, spot: Rect, kind: Size? = none }

fn Search.moves(self, block: Block, spare: Int, across: u64, down: u64) -> List<Move> {
  var ranked = List<(Int, Move)>(), refused = List<Direction>()
  for shape in @shapes {
    if @kinds[shape.kind].unplaced() == 0 { continue }
    for direction in Direction.all {
      room = block.room(direction)
      (beside, below) = (room.width() - shape.width, room.height() - shape.height)
      if beside < 0 or below < 0 { continue }
      filler = shortfall(across, beside) * shape.height + shortfall(down, below) * shape.width
      if filler > spare { continue }

      spot = Rect.at(room.left, room.top, shape.width, shape.height)
      if @has_bad_neighbor(shape.kind, spot) {
        refused.push(direction)
      } else {
        rank = 2 * Int(beside == 0) + 2 * Int(below == 0) + Int(filler == 0)
        ranked.push((rank, Move { direction, spot, kind: shape.kind }))
      }
    }
  }

  for direction in Direction.all {
    room = block.room(direction)
    if room.is_empty() { continue }
    strip = match direction {
      :beside => Rect { ..room, right: room.left + 1 }
      :below => Rect { ..room, bottom: room.top + 1 }
    }

    for (rank, is_wanted, spot) in [
      (-1, refused.has(direction), strip),
      (-2, direction != block.direction and not block.is_first(), room),
      (-3, @is_wide and not refused.has(direction), strip),
      (-4, @is_wide, Rect.at(room.left, room.top, 1, 1)),
    ] {
      if is_wanted and spot.area() <= spare { ranked.push((rank, Move { direction, spot })) }
    }
  }

  ranked.sorted_by(pair => -pair.0).map(pair => pair.1)
}

fn Search.has_bad_neighbor(self, kind: Size, spot: Rect) -> Bool {
  @kinds[kind].traits.camps.any(camp => {
    @kinds.any(foe => foe.traits.camps.has(camp ^ 1) and foe.spots.any(laid => laid.touches(spot)))
  })
}

fn Search.make(edit self, against: Block, move: Move, spare: Int) -> Outcome {
  spot = move.spot
  @move_count += 1
  @blocks.push(against)
  for y in spot.top..spot.bottom { @free[y] -= spot.width() }

  var camps: u64 = 0
  if move.kind is some(kind) {
    @kinds[kind].spots.push(spot)
    for camp in @kinds[kind].traits.camps { camps = mix(camps, u64(camp)) }
  }

  room = against.room(move.direction)
  var block = Block {
    rect: spot,
    limits: (room.right, room.bottom),
    neighbor: @blocks.size - 1,
    direction: move.direction,
    context: against.fingerprint(),
    right_edge: if camps == 0 { 0 } else { mix(camps, bits_of(Rect { ..spot, left: 0 })) },
    bottom_edge: if camps == 0 { 0 } else { mix(camps, bits_of(Rect { ..spot, top: 0 })) },
  }

  while block.is_ready() { block = @blocks[block.neighbor].joined(block) }
  outcome = @explore(block, if move.kind is none { spare - spot.area() } else { spare })

  if move.kind is some(kind) { _ = @kinds[kind].spots.pop() }
  for y in spot.top..spot.bottom { @free[y] += spot.width() }
  _ = @blocks.pop()
  outcome
}

fn Search.spots(self) -> List<Rect> {
  var spots = List.filled(@basket.patches.size, Rect.at(0, 0, 0, 0))
  for kind in @kinds {
    for i, patch in kind.patches { spots[patch] = kind.spots[i] }
  }

  spots
}

type OpenWidth { width: Int, lowest: Int, tallest: Int, attempts: Int = 0 }

// What became of a run of the packer.
pub data Run {
  spots: List<Rect>? = none,
  is_finished: Bool = false,
  attempts: Int = 0,
  work: Int = 0,
}

// The quilt has to hold `least`, and fit in `most`.
pub fn pack(basket: Basket, least: Rect, most: Rect, max_work: Int) -> Run {
  var search = Search.new(basket), rng = random.new(1), run = Run {}, best: Rect? = none
  loop {
    var widths = open_widths(search, least, most)
    loop {
      if best is some(quilt) {
        for edit open in widths {
          open.tallest = min(open.tallest, tallest_to_beat(quilt, open))
        }
      }

      widths.retain(open => open.lowest <= open.tallest)
      if widths.is_empty() { break }
      allowed = if best is none { max(max_work, 10_000_000) } else { max_work }
      if run.work >= allowed and run.attempts >= 24 { return run }

      (chosen, height) = if best is none and run.attempts < 24 {
        roomy_size(widths, run.attempts)
      } else {
        position = rng.below(1 + rng.below(widths.size))
        heights = widths[position].tallest - widths[position].lowest + 1
        (position, widths[position].tallest - rng.below(1 + rng.below(heights)))
      }

      edit open = widths[chosen]
      open.attempts += 1
      match search.fill(open.width, height, luby(open.attempts)) {
        :found(spots) => {
          right = max(least.right, spots.map(spot => spot.right).max() else 0)
          bottom = max(least.bottom, spots.map(spot => spot.bottom).max() else 0)
          (best, run.spots) = (Rect.at(0, 0, right, bottom), spots)
        }
        :impossible => open.lowest = height + 1
        :gave_up => {}
      }

      run.attempts += 1
      run.work += search.work()
    }

    if basket.apart.is_empty() or search.is_wide { return Run { ..run, is_finished: true } }
    search.widen()
  }
}

fn open_widths(search: Search, least: Rect, most: Rect) -> List<OpenWidth> {
  var widths = List<OpenWidth>()
  for width in least.right..=most.right {
    var lowest = max(least.bottom, search.basket.area().ceil_div(width))
    for kind in search.kinds {
      heights = kind.sizes().filter(size => size.0 <= width).map(size => size.1)
      lowest = max(lowest, heights.min() else most.bottom + 1)
    }

    widths.push(OpenWidth { width, lowest, tallest: most.bottom })
  }

  widths.sorted_by(open => (open.width - open.lowest).abs())
}

fn roomy_size(widths: [OpenWidth], attempts: Int) -> (Int, Int) {
  for position, open in widths {
    height = open.lowest + open.lowest * attempts * attempts / 16
    if height <= open.tallest { return (position, height) }
  }

  largest = widths.find_max_by(open => open.width * open.tallest) else panic("no width is open")
  (largest, widths[largest].tallest)
}

fn tallest_to_beat(quilt: Rect, open: OpenWidth) -> Int {
  height = quilt.area() / open.width
  is_squarer = (open.width - height).abs() < (quilt.width() - quilt.height()).abs()
  if open.width * height < quilt.area() or is_squarer { height } else { height - 1 }
}

fn luby(attempt: Int) -> Int {
  half = 1 << (attempt.bit_width() - 1)
  if attempt == 2 * half - 1 { half } else { luby(attempt - half + 1) }
}
