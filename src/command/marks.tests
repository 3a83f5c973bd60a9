// The left-to-right marks that the command prints round Hebrew and Arabic words.
import random
import server/scenarios { CommandResult, run_command }
import ../main { list_of, with_tool }
import ../samples

const hebrew_pattern = """
  The quilt is 8 wide and 4 tall, and needs no filler.

  ┌───────────────┬───────────────┐
  │               │               │
  │               │               │
  │       A       │       B       │
  │      \u{200e}אבא\u{200e}      │     \u{200e}סבתא\u{200e}      │
  │     \u{200e}אדום\u{200e}      │     \u{200e}כחול\u{200e}      │
  │               │               │
  │               │               │
  └───────────────┴───────────────┘

  Piece  Name  Color  Size  Column  Row
  A      \u{200e}אבא\u{200e}   \u{200e}אדום\u{200e}   4x4        1    1
  B      \u{200e}סבתא\u{200e}  \u{200e}כחול\u{200e}   4x4        5    1

  Sewing order
  1. Sew B (\u{200e}סבתא\u{200e}) to the right of A (\u{200e}אבא\u{200e}) with a seam of 4, to make the quilt (8x4).

  """

test "Hebrew names and colors are printed between left-to-right marks" with scenarios {
  list = """
    patch אבא 4x4 אדום
    patch סבתא 4x4 כחול
    """

  with_tool(() => {
    expect run_command("--width 8", input: list) == CommandResult { stdout: hebrew_pattern }
  })
}

const arabic_pattern = """
  The quilt is 3 wide and 3 tall, and needs no filler.

  ┌───────────┐
  │           │
  │     A     │
  │     \u{200e}ب\u{200e}     │
  │   blue    │
  │           │
  └───────────┘

  Piece  Name  Color  Size  Column  Row
  A      \u{200e}ب\u{200e}     blue   3x3        1    1

  There's nothing to sew.

  """

test "a name of one Arabic letter gets both marks" with scenarios {
  with_tool(() => {
    expect run_command("-", input: "patch ب 3x3 blue\n") == CommandResult { stdout: arabic_pattern }
  })
}

// Hebrew and Arabic letters, with a Persian one and a presentation form of each script. The Greek
// ones stand in for them.
const right_to_left: List<Char> = "\u{5d0}\u{5ea}\u{fb2a}\u{628}\u{67e}\u{fefb}".char_list()
const stand_ins: List<Char> = "αβγδεζ".char_list()

// These end with a geresh, a vowel point and an Arabic digit, none of which is a letter.
const other_chars: List<Char> = "az4-(яé浴\u{5f3}\u{5b8}\u{663}".char_list()

fn any_word(edit rng: random.Rng) -> Text {
  var word = ""
  for _ in 0..1 + rng.below(5) {
    chars = if rng.below(2) == 0 { right_to_left } else { other_chars }
    word.push_char(chars[rng.below(chars.size)])
  }

  word
}

fn runs_right_to_left(text: Str) -> Bool { text.chars.any(c => right_to_left.has(c)) }

fn with_stand_ins(text: Str) -> Text {
  var replaced = ""
  for c in text.chars {
    replaced.push_char(right_to_left.find(c).map(at => stand_ins[at]) else c)
  }

  replaced
}

test "marks go round just the right-to-left words, wherever they're printed, and take no room" (
  seed: u32,
) with scenarios {
  var rng = random.new(seed), wanted = samples.random_basket(edit rng, 8, 5), words = Set<Text>()
  for edit patch in wanted.patches {
    (patch.name, patch.color) = (any_word(edit rng), any_word(edit rng))
    while words.has(patch.name) { patch.name += "a" }
    words.extend([patch.name, patch.color])
  }

  with_tool(() => {
    ran = run_command("--effort 0", input: list_of(wanted))
    parts = ran.stdout.split_text("\u{200e}").list()
    expect ran.exit_code == 0 and parts.size % 2 == 1
    for n, part in parts {
      is_marked = n % 2 == 1
      expect runs_right_to_left(part) == is_marked and (words.has(part) or not is_marked)
    }

    expect with_stand_ins(parts.join(""))
      == run_command("--effort 0", input: with_stand_ins(list_of(wanted))).stdout
  })
}
