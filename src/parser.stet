// Reads the quilter's list into a basket, and is proved to lose no line that it has read.
import unicode
import ./basket { Apart, Basket, Patch, Swap }
import ./grid { Side, parse_side }
import ./mistakes { ListError, Mistake }

// Reads lines such as `patch plaid 4x6 red upright`, `apart plaid blue` and `swap plaid denim`.
pub fn parse(list: [u8]) -> Basket {
  claim if succeeds {
    is_described_by(result, without_byte_order_mark(list).parts('\n'))
  }

  claim if succeeds {
    has_swaps_for(result, swaps_on(without_byte_order_mark(list).parts('\n')))
  }

  var draft = Draft {}, number = 0
  spec lines = without_byte_order_mark(list).parts('\n')
  for line in without_byte_order_mark(list).split('\n') {
    invariant 0 <= number <= lines.size and _rest.remaining() == lines[number..]
    invariant draft.patches == patches_on(lines[..number])
    invariant draft.apart_lines.map(apart => apart.words) == pairs_on(lines[..number])
    invariant draft.swap_lines.map(swap => swap.words) == swaps_on(lines[..number])

    number += 1
    draft.add(number, read_line(line)) catch mistake { fail ListError.on_line(number, mistake) }
  }

  draft.finish()
}

// The basket has just the patches that the lines give, and a rule for each apart line, in their
// order.
spec fn is_described_by(basket: Basket, lines: [[u8]]) -> Bool {
  basket.patches == patches_on(lines) and has_rules_for(basket, pairs_on(lines))
}

spec fn patches_on(lines: [[u8]]) -> [Patch] {
  line = lines.last() else return []
  before = patches_on(lines[..lines.size - 1])
  if read_line(line) returns :patch(patch) { before + [patch] } else { before }
}

spec fn pairs_on(lines: [[u8]]) -> [Pair] {
  line = lines.last() else return []
  before = pairs_on(lines[..lines.size - 1])
  if read_line(line) returns :apart(pair) { before + [pair] } else { before }
}

spec fn swaps_on(lines: [[u8]]) -> [Pair] {
  line = lines.last() else return []
  before = swaps_on(lines[..lines.size - 1])
  if read_line(line) returns :swap(pair) { before + [pair] } else { before }
}

spec fn has_swaps_for(basket: Basket, pairs: [Pair]) -> Bool {
  basket.swaps.size == pairs.size
    and every n, pair in pairs { is_swap_of(basket.swaps[n], pair, basket.patches) }
}

// The swap is of the patches with these names, which are two different ones of the same size.
spec fn is_swap_of(swap: Swap, names: Pair, patches: [Patch]) -> Bool {
  if swap.first >= patches.size or swap.second >= patches.size or swap.first == swap.second {
    return false
  }

  (a, b) = (patches[swap.first], patches[swap.second])
  key_of(a.name) == key_of(names.first)
    and key_of(b.name) == key_of(names.second)
    and min(a.width, a.height) == min(b.width, b.height)
    and max(a.width, a.height) == max(b.width, b.height)
}

spec fn has_rules_for(basket: Basket, pairs: [Pair]) -> Bool {
  basket.apart.size == pairs.size and every n, pair in pairs {
    are_all_with(key_of(pair.first), basket.apart[n].these, basket.patches)
      and are_all_with(key_of(pair.second), basket.apart[n].those, basket.patches)
  }
}

// The positions are those of every patch whose name or color has this key, and of no other.
spec fn are_all_with(key: Str, positions: [Size], patches: [Patch]) -> Bool {
  opaque

  (every position in positions { position < patches.size })
    and every position, patch in patches { positions.has(position) == answers_to(patch, key) }
}

spec fn answers_to(patch: Patch, key: Str) -> Bool {
  key_of(patch.name) == key or key_of(patch.color) == key
}

// Two spellings are one word if they have the same key. Pasted text often has characters that can't
// be seen, such as a zero-width space, so those don't count.
fn key_of(word: Str) -> Text {
  var seen = ""
  for c in word.chars {
    if not unicode.is_default_ignorable(c) { seen.push_char(c) }
  }

  unicode.name_key(seen)
}

const byte_order_mark = "\u{feff}"

fn without_byte_order_mark(list: [u8]) -> [u8] { list.strip_prefix(byte_order_mark) else list }

// The two words of an apart line or a swap line.
type Pair { first: Text, second: Text }
type Line = blank | patch(Patch) | apart(Pair) | swap(Pair)

// An editor may show a new line after any of these, but a comment would run on past them.
const odd_line_breaks: List<Char> = "\r\u{b}\u{c}\u{85}\u{2028}\u{2029}".char_list()

fn read_line(line: [u8]) -> Line {
  text = unicode.trim(line.utf8() else fail Mistake.not_utf8)
  if text.chars.any(c => odd_line_breaks.has(c)) { fail Mistake.odd_line_break }

  all_words = unicode.words(text)
  end = all_words.find_where(word => word.starts_with("#")) else all_words.size
  (words, comment) = (all_words[..end], all_words[end..])
  if words.any(word => word.chars.any(c => c.is_unsafe_to_print())) {
    fail Mistake.control_character
  }

  match words {
    [] => :blank
    ["patch", name, size, color] => {
      patch = read_patch(name, size, color, false)

      // The # may have been meant as part of the line, as in `blue #12 upright`.
      if comment.any(word => mentions_upright(word)) { fail Mistake.upright_in_comment }
      :patch(patch)
    }
    ["patch", name, size, color, "upright"] => :patch(read_patch(name, size, color, true))
    ["patch", ..] => fail Mistake.bad_patch
    ["apart", first, second] => :apart(Pair { first, second })
    ["apart", ..] => fail Mistake.bad_apart
    ["swap", first, second] => :swap(Pair { first, second })
    ["swap", ..] => fail Mistake.bad_swap
    else => fail Mistake.unknown_line
  }
}

fn read_patch(name: Str, size: Str, color: Str, is_upright: Bool) -> Patch {
  (width, height) = parse_size(size) else fail Mistake.bad_size(size)

  // The color was left out, or run together with upright, and the patch would be free to turn.
  if mentions_upright(color) { fail Mistake.upright_in_color(color) }

  // A comment was run together with the color, and the patch would escape that color's rules.
  if color.contains("#") { fail Mistake.hash_in_color(color) }
  Patch { name, width, height, color, is_upright }
}

fn mentions_upright(word: Str) -> Bool { key_of(word).contains("upright") }

// An apart or swap line may come before its patches, so its words are looked up at the end.
type PairLine { number: Int, words: Pair }

type Draft {
  patches: List<Patch> = [],
  patch_by_name: Map<Text, Size> = Map(),
  patches_by_word: Map<Text, List<Size>> = Map(),
  apart_lines: List<PairLine> = [],
  swap_lines: List<PairLine> = [],
}
  claim every key: Text {
    are_all_with(key, @patches_by_word.get(key) else [], @patches)
  }

  claim every key, position in @patch_by_name {
    position < @patches.size and key_of(@patches[position].name) == key
  }

fn Draft.add(edit self, number: Int, take line: Line) {
  match take line {
    :blank => {}
    :patch(patch) => @add_patch(patch)
    :apart(words) => @apart_lines.push(PairLine { number, words })
    :swap(words) => @swap_lines.push(PairLine { number, words })
  }
}

fn Draft.add_patch(edit self, take patch: Patch) {
  claim if succeeds { @patches == old @patches + [patch] }
  claim @apart_lines == old @apart_lines and @swap_lines == old @swap_lines

  name_key = key_of(patch.name)
  color_key = key_of(patch.color)
  if @patch_by_name.has(name_key) { fail Mistake.repeated_name(patch.name) }

  position = @patches.size
  @patches.push(patch)
  @patch_by_name[name_key] = position
  @patches_by_word.get_or_insert(name_key, []).push(position)
  if color_key != name_key { @patches_by_word.get_or_insert(color_key, []).push(position) }

  prove every key: Text {
    are_all_with(key, @patches_by_word.get(key) else [], @patches)
  } by {
    spec before = (old @patches_by_word).get(key) else []
    spec after = @patches_by_word.get(key) else []
    prove after == if answers_to(@patches[position], key) { before + [position] } else { before }
  }
}

fn Draft.finish(take self) -> Basket {
  claim if succeeds { result.patches == @patches }
  claim if succeeds {
    has_rules_for(result, @apart_lines.map(apart => apart.words))
  }

  claim if succeeds { has_swaps_for(result, @swap_lines.map(swap => swap.words)) }

  if @patches.is_empty() { fail ListError.no_patches }
  apart = @apart_lines.map(line => Apart {
    these: @look_up(line.words.first, line.number),
    those: @look_up(line.words.second, line.number),
  })

  prove every n, line in @apart_lines {
    are_all_with(key_of(line.words.first), apart[n].these, @patches)
      and are_all_with(key_of(line.words.second), apart[n].those, @patches)
  }

  swaps = @swap_lines.map(line => {
    @read_swap(line) catch mistake { fail ListError.on_line(line.number, mistake) }
  })

  Basket { patches: @patches, apart, swaps }
}

fn Draft.look_up(self, word: Str, line_number: Int) -> List<Size> {
  claim if succeeds { are_all_with(key_of(word), result, @patches) }

  @patches_by_word.get(key_of(word)) else fail ListError.on_line(line_number, :unknown_word(word))
}

fn Draft.read_swap(self, line: PairLine) -> Swap {
  claim if succeeds { is_swap_of(result, line.words, @patches) }

  (first, second) = (@find_name(line.words.first), @find_name(line.words.second))
  (a, b) = (@patches[first], @patches[second])
  if first == second { fail Mistake.same_patch(a.name) }
  if (a.width, a.height) != (b.width, b.height) and (a.width, a.height) != (b.height, b.width) {
    fail Mistake.different_sizes(a.name, b.name)
  }

  Swap { first, second, line: line.number }
}

fn Draft.find_name(self, word: Str) -> Size {
  @patch_by_name.get(key_of(word)) else fail Mistake.unknown_name(word)
}

fn parse_size(word: Str) -> (Side, Side)? {
  (width, height) = word.cut('x')
  (try parse_side(width), try parse_side(try height))
}
