// The patches that are to go in the quilt, and the list that they're read from.
import unicode

pub const max_side = 4096

// The length of a side of a patch or a quilt, in grid squares.
pub type Side = Int where 1 <= it <= max_side

pub data Patch { name: Text, width: Side, height: Side, color: Text, is_upright: Bool = false }

// None of `these` may share an edge with one of `those`. Both hold positions in the list of
// patches, and a patch may be in both.
pub data Apart { these: List<Size>, those: List<Size> }

pub data Basket { patches: List<Patch>, apart: List<Apart> = [] }

// Returns how many squares the patches cover.
pub fn Basket.area(self) -> Int { @patches.sum(patch => patch.width * patch.height) }

pub type Mistake =
  | not_utf8
  | control_character
  | unknown_line
  | bad_patch
  | bad_size(Text)
  | repeated_name(Text)
  | bad_apart
  | unknown_word(Text)

pub type ListError = no_patches | on_line(Int, Mistake)

pub fn ListError.message(self) -> Text {
  match self {
    :no_patches => "the list has no patches"
    :on_line(number, mistake) => "line {number}: {mistake.message()}"
  }
}

fn Mistake.message(self) -> Text {
  match self {
    :not_utf8 => "this isn't UTF-8 text"
    :control_character => "this has a control character"
    :unknown_line => "a line has to begin with patch or apart"
    :bad_patch => "expected patch NAME WIDTHxHEIGHT COLOR, and then upright or nothing"
    :bad_size(word) => "{word} isn't a size such as 4x6, with sides from 1 to {max_side}"
    :repeated_name(name) => "there's already a patch called {name}"
    :bad_apart => "expected apart and then two words, each a name or a color"
    :unknown_word(word) => "no patch has the name or color {word}"
  }
}

// An apart line may come before its patches, so its words are looked up once all have been read.
type ApartLine { number: Int, first: Text, second: Text }

type Draft {
  patches: List<Patch> = [],
  names: Set<Text> = Set(),
  patches_by_word: Map<Text, List<Size>> = Map(),
  apart_lines: List<ApartLine> = [],
}

const byte_order_mark = "\u{feff}"

// Reads lines such as `patch plaid 4x6 red upright` and `apart plaid blue`.
pub fn parse(list: [u8]) -> Basket {
  var draft = Draft {}, number = 0
  for line in (list.strip_prefix(byte_order_mark) else list).split('\n') {
    number += 1
    draft.add_line(number, line) catch mistake { fail ListError.on_line(number, mistake) }
  }

  if draft.patches.is_empty() { fail ListError.no_patches }
  apart = draft.apart_lines.map(line => Apart {
    these: draft.look_up(line.first, line.number),
    those: draft.look_up(line.second, line.number),
  })

  Basket { patches: draft.patches, apart }
}

fn Draft.add_line(edit self, number: Int, line: [u8]) {
  text = line.utf8() else fail Mistake.not_utf8
  all_words = text.words().list()
  words = all_words[..all_words.find_where(word => word.starts_with("#")) else all_words.size]
  if words.any(word => word.chars.any(c => c.is_unsafe_to_print())) {
    fail Mistake.control_character
  }

  match words {
    [] => {}
    ["patch", name, size, color] => @add_patch(name, size, color, false)
    ["patch", name, size, color, "upright"] => @add_patch(name, size, color, true)
    ["patch", ..] => fail Mistake.bad_patch
    ["apart", first, second] => @apart_lines.push(ApartLine { number, first, second })
    ["apart", ..] => fail Mistake.bad_apart
    else => fail Mistake.unknown_line
  }
}

fn Draft.add_patch(edit self, name: Str, size: Str, color: Str, is_upright: Bool) {
  (width, height) = parse_size(size) else fail Mistake.bad_size(size)
  name_key = unicode.name_key(name)
  color_key = unicode.name_key(color)
  if not @names.add(name_key) { fail Mistake.repeated_name(name) }

  position = @patches.size
  @patches.push(Patch { name, width, height, color, is_upright })
  @patches_by_word.get_or_insert(name_key, []).push(position)
  if color_key != name_key { @patches_by_word.get_or_insert(color_key, []).push(position) }
}

fn Draft.look_up(self, word: Str, line_number: Int) -> List<Size> {
  @patches_by_word.get(unicode.name_key(word))
    else fail ListError.on_line(line_number, :unknown_word(word))
}

fn parse_size(word: Str) -> (Side, Side)? {
  (width, height) = word.cut('x')
  (try parse_side(width), try parse_side(try height))
}

pub fn parse_side(digits: Str) -> Side? { Side.of(try digits.parse_digits(10)) }
