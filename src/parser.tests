import random
import tasks
import ./grid { max_side }

fn complaint(list: [u8]) -> Text {
  _ = parse(list) catch e { return e.message() }
  "none"
}

test "a list has patches, comments and blank lines" {
  list = "\u{feff}# Shirts\r\n\r\npatch no#1 4x6 red upright # Dad's\r\n\tpatch dots  4096x1 blue"
  expect parse(list).patches == [
    Patch { name: "no#1", width: 4, height: 6, color: "red", is_upright: true },
    Patch { name: "dots", width: 4096, height: 1, color: "blue" },
  ]
}

test "a word in an apart line means every patch with that name or color, in any case" {
  list = "apart ROSÉ b\npatch rosé 1x1 white\npatch b 1x1 Rosé\npatch c 1x1 rosé\napart c c"
  expect parse(list).apart
    == [Apart { these: [0, 1, 2], those: [1] }, Apart { these: [2], those: [2] }]
}

test "a color that was pasted with a character that can't be seen is still kept apart" {
  color = each("red\u{200b}", "r\u{ad}ed", "red\u{a0}#faded")
  expect parse("patch a 2x2 {color}\npatch b 2x2 red\napart red red").apart
    == [Apart { these: [0, 1], those: [0, 1] }]
}

test "a word in a swap line means the patch with that name, in any case, and never a color" {
  list = "swap RED b\u{200b}\npatch a 4x6 red\npatch b 6x4 red\npatch red 4x6 a\n\nswap a b # last"
  expect parse(list).swaps
    == [Swap { first: 2, second: 1, line: 1 }, Swap { first: 0, second: 1, line: 6 }]
}

test "a swap that can't be made is reported with its line" {
  list = "patch a 4x6 red\npatch b 3x8 blue\npatch c 4x4 red\n"
  expect complaint(list + "swap a blue") == "line 4: no patch has the name blue"
  expect complaint("swap d a\n" + list) == "line 1: no patch has the name d"
  expect complaint(list + "swap a A") == "line 4: a can't be swapped with itself"
  other = each("b", "c")
  expect complaint(list + "swap a {other}")
    == "line 4: a and {other} can't be swapped, since they aren't the same size"
}

test "a swap line has exactly two names" {
  line = each("swap", "swap a", "swap a #b", "swap a b a")
  expect complaint("patch a 1x1 red\npatch b 1x1 red\n{line}")
    == "line 3: expected swap and then the names of two patches"
}

// The spellings in a row are one word. Two of them have accents as separate characters.
const spellings: List<List<Text>> = [
  ["upright", "Upright"],  // This can be a name, but not a color.
  ["red", "RED", "Red"],
  ["apart", "APART"],
  ["rose", "Rose"],
  ["rosé", "ROSÉ", "rose\u{301}", "ROSE\u{301}"],
  ["no#1", "NO#1"],  // Nor can this be a color.
]

fn any_of(edit rng: random.Rng, choices: [Text]) -> Text { choices[rng.below(choices.size)] }

// A soft hyphen, a zero-width space, two joiners, a variation selector and a byte order mark.
const unseen: List<Char> = "\u{ad}\u{200b}\u{200d}\u{2060}\u{fe0f}\u{feff}".char_list()

fn any_spelling(edit rng: random.Rng, word: Int) -> Text {
  var spelling = ""
  for c in any_of(edit rng, spellings[word]).chars {
    if rng.below(10) == 0 { spelling.push_char(unseen[rng.below(unseen.size)]) }
    spelling.push_char(c)
  }

  spelling
}

fn any_line(edit rng: random.Rng, words: [Text]) -> Text {
  space = any_of(edit rng, [" ", "\t", "  ", "\u{a0}", " \u{2003}", "\u{202f}", "\u{3000}"])
  note = if words is ["patch", _, _, _] { " # up right\n" } else { " # upright\n" }
  any_of(edit rng, ["", space, "\n", "# apart red red\n"])
    + words.join(space)
    + any_of(edit rng, ["\n", "\r\n", "{space}\n", note, "{space}#patch a 1x1 red\n"])
}

// Names and colors are drawn from the same few words, so that one is often both.
test "a list reads as it was meant, however it's spelled and spaced" (seed: u32) {
  var rng = random.new(seed), meant = Basket { patches: [] }, lines = List<Text>()
  count = 1 + rng.below(spellings.size)
  names = rng.sample(List.filled_by(spellings.size, word => word), count)
  colors = List.filled_by(count, _ => 1 + rng.below(spellings.size - 2))
  for i in 0..count {
    patch = Patch {
      name: any_spelling(edit rng, names[i]),
      width: 1 + rng.below(max_side),
      height: 1 + rng.below(9),
      color: any_spelling(edit rng, colors[i]),
      is_upright: rng.below(2) == 0,
    }

    var words: List<Text> = ["patch", patch.name, "{patch.width}x{patch.height}", patch.color]
    if patch.is_upright { words.push("upright") }
    lines.push(any_line(edit rng, words))
    meant.patches.push(patch)

    if rng.below(2) == 0 { continue }
    (first, second) =
      ((names + colors)[rng.below(2 * count)], (names + colors)[rng.below(2 * count)])
    words = ["apart", any_spelling(edit rng, first), any_spelling(edit rng, second)]
    lines.push(any_line(edit rng, words))
    everyone = List.filled_by(count, n => Size(n))
    meant.apart.push(Apart {
      these: everyone.filter(n => names[n] == first or colors[n] == first),
      those: everyone.filter(n => names[n] == second or colors[n] == second),
    })
  }

  expect parse(lines.join("")) == meant
}

test "the word upright isn't taken for a color, or for part of one" {
  ending = each("upright", "Upright", "blue,upright", "blue(upright)")
  expect parse("patch jersey 2x5 {ending}") fails :on_line(1, :upright_in_color(_))
}

test "a patch that may turn can't have upright anywhere in its comment" {
  comment =
    each("#upright", "#12 UPRIGHT", "# not Upright!", "# a # b (uprightly)", "#\u{1b}upright")
  expect parse("\npatch jersey 2x5 blue {comment}") fails :on_line(2, :upright_in_comment)
  expect parse("patch jersey 2x5 blue upright {comment}") succeeds
}

test "a color can't have a # in it, even on an upright patch" {
  ending = each("red#old", "red#", "red#1 upright")
  expect parse("patch plaid 2x2 {ending}") fails :on_line(1, :hash_in_color(_))
}

// Any of the words before it may be left out, and any two may be run together.
test "a line that ends in upright never gives a patch that can turn" (seed: u32) {
  var rng = random.new(seed), line = ""
  for word in ["patch", "jersey", "2x5", "blue"] {
    if rng.below(5) == 0 { continue }
    line += word
    line += if rng.below(4) > 0 { " " } else { any_of(edit rng, ["", ",", "-", "/", "\u{a0}"]) }
  }

  line += any_of(edit rng, ["upright", "Upright", "UPRIGHT", "upright.", "(upright)"])
  wanted = parse(line) catch _ { return }
  expect wanted.patches.all(patch => patch.is_upright)
}

// A # with anything round it, which the quilter may or may not have meant as a comment.
fn any_note(edit rng: random.Rng) -> Text {
  any_of(edit rng, ["", " ", "\u{a0}", "\u{200b}", " \u{200b}"])
    + any_of(edit rng, ["#", "# ", "#12", "#old", "##", "# from Dad #2"])
}

test "wherever a # falls, upright after the size never gives a patch that can turn" (seed: u32) {
  var rng = random.new(seed), line = "patch jersey 2x5"
  for word in ["blue", any_spelling(edit rng, 0), any_of(edit rng, ["", "please", "!"])] {
    if rng.below(2) == 0 { line += any_note(edit rng) }
    line += any_of(edit rng, [" ", " ", " ", "", "-"]) + word
  }

  wanted = parse(line) catch _ { return }
  expect wanted.patches.all(patch => patch.is_upright)
}

test "wherever a # falls, a patch never escapes the rule for its color" (seed: u32) {
  var rng = random.new(seed)
  (color, note) = (any_spelling(edit rng, 1), any_note(edit rng))
  words = if rng.below(4) == 0 { note + color } else { color + note }
  wanted = parse("patch a 2x2 {words}\npatch b 2x2 red\napart red red") catch _ { return }
  expect wanted.apart == [Apart { these: [0, 1], those: [0, 1] }]
}

test "a comment doesn't swallow the patches after a carriage return" {
  list = "patch a 2x2 red # Dad's\rpatch b 2x2 red\rpatch c 2x2 red\r"
  expect parse(list) fails :on_line(1, :odd_line_break)
}

test "however a line ends, the list is read whole or is refused" {
  lines = ["patch a 2x2 red", "", "patch b 1x3 red upright", "apart a b"]
  ending = each("", " # Dad's") + each("\r", "\u{b}", "\u{c}", "\u{85}", "\u{2028}", "\u{2029}")
  at = each(0..=lines.size)
  wanted = parse(lines[..at].join("\n") + ending + lines[at..].join("\n")) catch _ { return }
  expect wanted == parse(lines.join("\n"))
}

test "a size is two whole numbers in range" {
  size = each("0x1", "1x4097", "-1x2", "+1x2", "2.5x2", "3", "3x", "x3", "1x2x3")
  expect parse("patch a {size} red") fails :on_line(1, :bad_size(_))
  expect parse("patch a 99999999999999999999x1 red") fails :on_line(1, :bad_size(_))
}

test "a mistake is reported with its line" {
  expect complaint("# nothing\n") == "the list has no patches"
  expect complaint("\nplaid 4x6 red") == "line 2: a line has to begin with patch, apart or swap"
  expect complaint("patch a 1x1 red\npatch A 2x2 red") == "line 2: there's already a patch called A"
  expect complaint("apart a b\npatch a 1x1 red") == "line 1: no patch has the name or color b"
  expect parse("patch a 1x1 light blue") fails :on_line(1, :bad_patch)
  expect parse("patch a 1x1") fails :on_line(1, :bad_patch)
  expect parse("patch a 1x1 red\napart a") fails :on_line(2, :bad_apart)
  expect parse("patch a\u{1b}[2J 1x1 red") fails :on_line(1, :control_character)
  expect parse([0xff]) fails :on_line(1, :not_utf8)
}

test "a damaged list is read or refused, and never hangs" (position: u16, new_byte: u8?) {
  var list = copy "patch a 2x3 red upright # old\npatch b 10x1 blue\napart a blue\n".bytes
  index = Int(position) % list.size
  if new_byte is some(byte) { list[index] = byte } else { list.truncate(index) }
  _ = tasks.isolated(limits: tasks.Limits { cpu: :total(1s) }, () => complaint(list))
}
