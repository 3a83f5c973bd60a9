// The shapes in the order that they're to be tried, with bitmasks that find the ones that are
// available and fit a room. A pick is a shape and a direction to lay it in, numbered
// 2 * position + direction, and bit i stands for pick i.
import ./basket { max_side }
import ./rect { Offset, Rect }

pub type Length = u16 where it <= max_side

// One way to lay a patch of some kind.
pub data Shape { kind: u32, width: Length, height: Length }

pub type Rack {
  pub readonly shapes: List<Shape>,
  available: List<u64>,
  // These have a mask for each length that a shape has, after an empty one. `tiers` says which of
  // them goes with a room's length.
  no_wider: List<u64>,
  no_taller: List<u64>,
  tiers: [u16; max_side + 1],
  // The positions of a kind's shapes, which are the same if it has only one.
  by_kind: List<(u32, u32)>,
}

const shapes_per_word = 32
const beside_picks: u64 = 0x5555_5555_5555_5555

// All of the shapes start out available.
pub fn Rack.new(shapes: [Shape], kind_count: Size) -> Rack {
  var tiers = [u16(0); max_side + 1]
  for shape in shapes {
    tiers[shape.width] = 1
    tiers[shape.height] = 1
  }

  for length in 1..=max_side { tiers[length] += tiers[length - 1] }
  words = shapes.size.ceil_div(shapes_per_word)
  var rack = Rack {
    shapes: copy shapes,
    available: List.filled(words, u64.max_value()),
    no_wider: List.filled((Int(tiers[max_side]) + 1) * words, u64(0)),
    no_taller: List.filled((Int(tiers[max_side]) + 1) * words, u64(0)),
    tiers,
    by_kind: List.filled(kind_count, (u32(0), u32(0))),
  }

  rack.arrange(shapes)
  rack
}

// Puts the same shapes in another order, while they're all available.
pub fn Rack.arrange(edit self, order: [Shape]) {
  words = @available.size
  @shapes.copy_from(order)
  @no_wider.fill(0)
  @no_taller.fill(0)
  for i, shape in order {
    @no_wider[@tiers[shape.width] * words + i / shapes_per_word] |= picks_of(u32(i))
    @no_taller[@tiers[shape.height] * words + i / shapes_per_word] |= picks_of(u32(i))
    @by_kind[shape.kind].0 = u32(i)
  }

  for i, shape in reverse order { @by_kind[shape.kind].1 = u32(i) }
  for at in words..@no_wider.size {
    @no_wider[at] |= @no_wider[at - words]
    @no_taller[at] |= @no_taller[at - words]
  }
}

pub inline fn Rack.hide_if(edit self, kind: u32, is_hidden: Bool) {
  (first, second) = @by_kind[kind]
  wanted = 0 -% u64(is_hidden)
  @available[first / shapes_per_word] &= ~(picks_of(first) & wanted)
  @available[second / shapes_per_word] &= ~(picks_of(second) & wanted)
}

pub inline fn Rack.show(edit self, kind: u32) {
  (first, second) = @by_kind[kind]
  @available[first / shapes_per_word] |= picks_of(first)
  @available[second / shapes_per_word] |= picks_of(second)
}

inline fn picks_of(position: u32) -> u64 { u64(3) <<% (2 * (position % shapes_per_word)) }

pub inline fn Rack.word_count(self) -> Size { @available.size }

// Where the masks are for a width and a height in each direction.
pub type Gauge { widths: [u32; 2], heights: [u32; 2] }

pub inline fn Rack.gauge(self, widths: [Offset; 2], heights: [Offset; 2]) -> Gauge {
  Gauge {
    widths: [@masks_for(widths[0]), @masks_for(widths[1])],
    heights: [@masks_for(heights[0]), @masks_for(heights[1])],
  }
}

inline fn Rack.masks_for(self, length: Offset) -> u32 { u32(@tiers[length] * @available.size) }

// Returns one word of the available picks that are no wider and no taller than the gauge.
pub inline fn Rack.fitting(self, gauge: Gauge, word: Size) -> u64 {
  @available[word] & @narrow_enough(gauge, word) & @short_enough(gauge, word)
}

pub inline fn Rack.narrow_enough(self, gauge: Gauge, word: Size) -> u64 {
  interleave(@no_wider[gauge.widths[0] + word], @no_wider[gauge.widths[1] + word])
}

pub inline fn Rack.short_enough(self, gauge: Gauge, word: Size) -> u64 {
  interleave(@no_taller[gauge.heights[0] + word], @no_taller[gauge.heights[1] + word])
}

inline fn interleave(beside: u64, below: u64) -> u64 { below ^ ((beside ^ below) & beside_picks) }
