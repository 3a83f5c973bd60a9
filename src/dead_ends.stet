// A small table of the remainders that couldn't be filled. It knows each only by a 64-bit
// fingerprint, and a new one replaces whatever was in its slot, which at worst repeats some work.
import ./moves { Move }
import ./paged { Paged }

// What a walk knows of the remainders that can't be filled. A remainder is the room that's left and
// the patches to fill it with, and is known by its fingerprint.
pub trait Memory {
  prefetch(self, remainder: u64)

  // `move` leads to the remainder, after `moves_before` others.
  rules_out(edit self, remainder: u64, move: Move, moves_before: Int) -> Bool
  remember(edit self, remainder: u64, moves_before: Int)
}

const slot_bits = 18

// A slot's position tells the top bits of its fingerprint, so it holds only the rest, and a bit
// that says that it's in use.
const kept_bits = 64 - slot_bits
const slot_bytes = 6

pub type DeadEnds { pub readonly slots: List<[u8; slot_bytes]>, news: Paged<Hint> = Paged.new() }
  where slots.size == 1 << slot_bits

pub fn DeadEnds.new() -> DeadEnds {
  claim result.is_blank()

  DeadEnds { slots: List.filled(1 << slot_bits, empty) }
}

pub spec fn DeadEnds.is_blank(self) -> Bool {
  every fingerprint: u64 { not @has(fingerprint) }
}

const empty = [u8(0); slot_bytes]

pub fn DeadEnds.clear(edit self) {
  claim @is_blank()

  @slots.fill(empty)
}

pub inline fn DeadEnds.add(edit self, fingerprint: u64) { @add_if(fingerprint, true) }

// This takes no branch.
pub inline fn DeadEnds.add_if(edit self, fingerprint: u64, is_wanted: Bool) {
  // It never comes to have a fingerprint that wasn't added, though it keeps only a part of each.
  claim every other: u64 {
    if @has(other) {
      (old self).has(other) or (is_wanted and other == fingerprint)
    }
  }

  claim if is_wanted { @has(fingerprint) }

  held = if is_wanted { entry(fingerprint) } else { @held(fingerprint) }
  edit bytes = @slots[slot(fingerprint)]
  bytes.store_le32(0, u32(held % (1 << 32)))
  bytes.store_le16(4, u16(held >> 32))
}

pub inline fn DeadEnds.has(self, fingerprint: u64) -> Bool {
  @held(fingerprint) == entry(fingerprint)
}

// Returns what's in this fingerprint's slot.
inline fn DeadEnds.held(self, fingerprint: u64) -> u64 {
  bytes = @slots[slot(fingerprint)]
  u64(bytes.load_le32(0)) | (u64(bytes.load_le16(4)) << 32)
}

pub DeadEnds is Memory {
  inline fn prefetch(self, remainder: u64) { @slots.prefetch(slot(remainder)) }

  inline fn rules_out(edit self, remainder: u64, _move: Move, _moves_before: Int) -> Bool {
    @has(remainder)
  }

  inline fn remember(edit self, remainder: u64, _moves_before: Int) {
    @add(remainder)
    @tell(remainder)
  }
}

// Adds what's really in this fingerprint's slot to the news.
pub inline fn DeadEnds.tell(edit self, fingerprint: u64) {
  slot_mask = u64.max_value() <<% kept_bits
  held = (fingerprint & slot_mask) | (@held(fingerprint) & ~slot_mask)
  if @news.size < max_news { @news.push(Hint.of(held)) }
}

// A very long search tells of only this many of its dead ends.
const max_news = 1 << 16

// Returns what scouts should be told, since it was last asked.
pub fn DeadEnds.take_news(edit self) -> Paged<Hint> { replace(edit @news, Paged.new()) }

inline fn slot(fingerprint: u64) -> Int { Int(fingerprint >> kept_bits) }

inline fn entry(fingerprint: u64) -> u64 { (fingerprint % (1 << kept_bits)) | (1 << kept_bits) }

// Enough of a fingerprint to tell its slot, and to tell it from most others there.
pub type Hint { bits: u32 }

pub inline fn Hint.of(fingerprint: u64) -> Hint { Hint { bits: u32(fingerprint >> 32) } }

inline fn Hint.slot(self) -> Int { @bits >> (32 - slot_bits) }
inline fn Hint.tag(self) -> u16 { u16(@bits % (1 << 16)) }

// A rough copy of the table, in a third of the room. It's wrong about once in 16,000 lookups.
pub type Hints { tags: List<u16> } where tags.size == 1 << slot_bits

pub fn Hints.new() -> Hints { Hints { tags: List.filled(1 << slot_bits, u16(0)) } }

pub inline fn Hints.add(edit self, hint: Hint) { @tags[hint.slot()] = hint.tag() }

pub fn Hints.add_all(edit self, news: Paged<Hint>) {
  news.each_page(page => {
    for hint in page { @tags.prefetch(hint.slot()) }
    for hint in page { @add(hint) }
  })
}

pub inline fn Hints.has(self, fingerprint: u64) -> Bool {
  @tags[slot(fingerprint)] == Hint.of(fingerprint).tag()
}

pub inline fn Hints.prefetch(self, fingerprint: u64) { @tags.prefetch(slot(fingerprint)) }

// Folds a word into a fingerprint. The factor is 2^64 over the golden ratio.
pub inline fn mix(fingerprint: u64, word: u64) -> u64 {
  factor = u64(0x9e37_79b9_7f4a_7c15)
  first = ((fingerprint ^ word) +% factor) *% factor
  second = (first ^ (first >> 32)) *% factor
  second ^ (second >> 29)
}

test "it has what was added, until its slot is needed" {
  var dead_ends = DeadEnds.new()
  expect not dead_ends.has(0)
  dead_ends.add(0)
  dead_ends.add(1 << 63)
  expect dead_ends.has(0) and dead_ends.has(1 << 63) and not dead_ends.has(1)
  dead_ends.add(1)
  expect dead_ends.has(1) and not dead_ends.has(0)
}
