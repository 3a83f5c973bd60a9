// These tests run the real main on a simulated machine.
import random
import server/scenarios { CommandResult, run_command, start_command, write_file }
import ./basket { Basket }
import ./model
import ./parser
import ./reader
import ./samples

const shirts = "patch plaid 4x3 red upright\npatch denim 3x2 blue\npatch linen 5x1 white\n"

fn with_tool(scene: fn()) {
  scenarios.run(main, autostart: false, files: [("shirts", shirts)], scene)
}

const shirts_pattern = """
  The quilt is 6 wide and 4 tall, and needs 1 square of filler.
  No layout needs less.

  ┌───────────────┬───────┐
  │               │       │
  │       A       │   B   │
  │     plaid     │ denim │
  │      red      │ blue  │
  │               │       │
  ├───────────────┴───┬───┤
  │         C         │f1░│
  └───────────────────┴───┘

  Piece  Name    Color  Size  Column  Row
  A      plaid   red    4x3        1    1  upright
  B      denim   blue   2x3        5    1  turned
  C      linen   white  5x1        1    4
  f1     filler  plain  1x1        6    4

  Sewing order
  1. Sew B (denim) to the right of A (plaid) with a seam of 3, to make block 1 (6x3).
  2. Sew f1 to the right of C (linen) with a seam of 1, to make block 2 (6x1).
  3. Sew block 2 below block 1 with a seam of 6, to make the quilt (6x4).

  """

test "the list comes from a file or from standard input" with scenarios {
  with_tool(() => {
    from_file = run_command("shirts")
    expect from_file == CommandResult { stdout: shirts_pattern }
    expect run_command("", input: shirts) == from_file
    expect run_command("-", input: shirts) == from_file
  })
}

const padded_pattern = """
  The quilt is 6 wide and 3 tall, and needs 6 squares of filler.
  No layout of a size that you allowed needs less.

  ┌───────────────┬───────┐
  │               │░░░░░░░│
  │       A       │░░░░░░░│
  │     plaid     │░░f1░░░│
  │      red      │░░░░░░░│
  │               │░░░░░░░│
  └───────────────┴───────┘

  Piece  Name    Color  Size  Column  Row
  A      plaid   red    4x3        1    1  upright
  f1     filler  plain  2x3        5    1

  Sewing order
  1. Sew f1 to the right of A (plaid) with a seam of 3, to make the quilt (6x3).

  """

test "a file may have a byte order mark and CR LF endings" with scenarios {
  with_tool(() => {
    write_file("shirts.txt", "\u{feff}# the attic\r\n\r\npatch plaid 4x3 red upright\r\n")
    expect run_command("shirts.txt --width 6-9") == CommandResult { stdout: padded_pattern }
  })
}

test "one patch needs no sewing" with scenarios {
  with_tool(() => {
    printed = run_command("", input: "patch a 2x3 red upright").stdout
    expect printed.starts_with("The quilt is 2 wide and 3 tall, and needs no filler.\n")
    expect printed.ends_with("\nThere's nothing to sew.\n")
  })
}

test "the quilt's size can be set, and one that's too small exits with 1" with scenarios {
  with_tool(() => {
    expect run_command("shirts --width 7 --height 9-20").stdout
      .starts_with("The quilt is 7 wide and 9 tall")
    expect run_command("shirts --width 1-3") == CommandResult {
      exit_code: 1,
      stderr: "quilt: these patches can't be sewn into a quilt that's 1-3 wide and 1-4096 tall\n",
    }
  })
}

const strip_pattern = """
  The quilt is 3 wide and 5 tall, and needs 3 squares of filler.
  No layout of a size that you allowed needs less.

  ┌───────────┐
  │     A     │
  │   plaid   │
  │    red    │
  ├───────────┤
  │░░░░f1░░░░░│
  ├───────────┤
  │     B     │
  │  gingham  │
  │    red    │
  └───────────┘

  Piece  Name     Color  Size  Column  Row
  A      plaid    red    3x2        1    1  upright
  B      gingham  red    3x2        1    4  upright
  f1     filler   plain  3x1        1    3

  Sewing order
  1. Sew f1 below A (plaid) with a seam of 3, to make block 1 (3x3).
  2. Sew B (gingham) below block 1 with a seam of 3, to make the quilt (3x5).

  """

test "two rows that are kept apart need room for a strip between them" with scenarios {
  list = "patch plaid 3x2 red upright\npatch gingham 3x2 red upright\napart red red\n"
  with_tool(() => {
    expect run_command("--width 3 --height 5", input: list)
      == CommandResult { stdout: strip_pattern }
    expect run_command("--width 3 --height 4", input: list) == CommandResult {
      exit_code: 1,
      stderr: "quilt: these patches can't be sewn into a quilt that's 3 wide and 4 tall\n",
    }
  })
}

test "patches that only fit corner to corner get a layout on a fine grid" with scenarios {
  (count, side, length) = each((5, 12, 36), (2, 48, 96))
  list = List.filled_by(count, i => "patch p{i} {side}x{side} red\n").join("") + "apart red red\n"
  with_tool(() => {
    ran = run_command("--width {length} --height {length} --effort 0", input: list)
    expect ran.exit_code == 0
    quilt = reader.read_back(ran.stdout, parser.parse(list))
    expect (quilt.width, quilt.height) == (length, length)
    expect quilt.verdict == "No layout of a size that you allowed needs less."
  })
}

test "a list that has no layout on its coarsest grid isn't said to have none" with scenarios {
  list = List.filled_by(7, i => "patch p{i} 12x12 red\n").join("") + "apart red red\n"
  with_tool(() => {
    expect run_command("--width 37 --height 49 --effort 0", input: list) == CommandResult {
      exit_code: 1,
      stderr: "quilt: no layout was found for a quilt that's 37 wide and 49 tall, but a higher --effort may find one\n",
    }
  })
}

const bordered_pattern = """
  The quilt is 8 wide and 7 tall, and needs 44 squares of filler.
  No layout needs less.

  ┌───────────────────────────────┐
  │░░░░░░░░░░░░░░░░░░░░░░░░░░░░░░░│
  │░░░░░░░░░░░░░░f3░░░░░░░░░░░░░░░│
  │░░░░░░░░░░░░░░░░░░░░░░░░░░░░░░░│
  ├───────┬───────────────┬───────┤
  │░░░░░░░│               │░░░░░░░│
  │░░░░░░░│       A       │░░░░░░░│
  │░░f1░░░│     plaid     │░░f2░░░│
  │░░░░░░░│      red      │░░░░░░░│
  │░░░░░░░│               │░░░░░░░│
  ├───────┴───────────────┴───────┤
  │░░░░░░░░░░░░░░░░░░░░░░░░░░░░░░░│
  │░░░░░░░░░░░░░░f4░░░░░░░░░░░░░░░│
  │░░░░░░░░░░░░░░░░░░░░░░░░░░░░░░░│
  └───────────────────────────────┘

  Piece  Name    Color  Size  Column  Row
  A      plaid   red    4x3        3    3  upright
  f1     border  plain  2x3        1    3
  f2     border  plain  2x3        7    3
  f3     border  plain  8x2        1    1
  f4     border  plain  8x2        1    6

  Sewing order
  1. Sew A (plaid) to the right of f1 with a seam of 3, to make block 1 (6x3).
  2. Sew f2 to the right of block 1 with a seam of 3, to make block 2 (8x3).
  3. Sew block 2 below f3 with a seam of 8, to make block 3 (8x5).
  4. Sew f4 below block 3 with a seam of 8, to make the quilt (8x7).

  """

test "a border is four strips, which are listed and sewn last" with scenarios {
  with_tool(() => {
    expect run_command("--border 2", input: "patch plaid 4x3 red upright\n")
      == CommandResult { stdout: bordered_pattern }
    expect run_command("shirts --sashing 0 --border 0") == CommandResult { stdout: shirts_pattern }
  })
}

const centered_pattern = """
  The quilt is 7 wide and 9 tall, and needs 55 squares of filler.
  No layout of a size that you allowed needs less.

  ┌───────────────────────────┐
  │░░░░░░░░░░░░░░░░░░░░░░░░░░░│
  │░░░░░░░░░░░░f3░░░░░░░░░░░░░│
  │░░░░░░░░░░░░░░░░░░░░░░░░░░░│
  ├───────┬───────┬───────────┤
  │░░░░░░░│       │░░░░░░░░░░░│
  │░░░░░░░│       │░░░░░░░░░░░│
  │░░░░░░░│   A   │░░░░░░░░░░░│
  │░░f1░░░│ denim │░░░░f2░░░░░│
  │░░░░░░░│ blue  │░░░░░░░░░░░│
  │░░░░░░░│       │░░░░░░░░░░░│
  │░░░░░░░│       │░░░░░░░░░░░│
  ├───────┴───────┴───────────┤
  │░░░░░░░░░░░░░░░░░░░░░░░░░░░│
  │░░░░░░░░░░░░░░░░░░░░░░░░░░░│
  │░░░░░░░░░░░░f4░░░░░░░░░░░░░│
  │░░░░░░░░░░░░░░░░░░░░░░░░░░░│
  │░░░░░░░░░░░░░░░░░░░░░░░░░░░│
  └───────────────────────────┘

  Piece  Name    Color  Size  Column  Row
  A      denim   blue   2x4        3    3  turned
  f1     border  plain  2x4        1    3
  f2     border  plain  3x4        5    3
  f3     border  plain  7x2        1    1
  f4     border  plain  7x3        1    7

  Sewing order
  1. Sew A (denim) to the right of f1 with a seam of 4, to make block 1 (4x4).
  2. Sew f2 to the right of block 1 with a seam of 4, to make block 2 (7x4).
  3. Sew block 2 below f3 with a seam of 7, to make block 3 (7x6).
  4. Sew f4 below block 3 with a seam of 7, to make the quilt (7x9).

  """

test "a patch is turned and centered to leave the widest narrowest margin" with scenarios {
  with_tool(() => {
    expect run_command("--border 1 --width 7 --height 9", input: "patch denim 4x2 blue\n")
      == CommandResult { stdout: centered_pattern }
  })
}

test "the least filler in the whole quilt wins, and not the smallest middle" with scenarios {
  list = ["bib", "cuff", "collar", "pocket", "yoke"].map(name => "patch {name} 2x2 red\n").join("")
  with_tool(() => {
    quilt = reader.read_back(run_command("--border 3", input: list).stdout, parser.parse(list), 4)
    expect (quilt.filler, quilt.verdict) == (100, "No layout needs less.")
  })
}

test "a message that there's no layout names the frame" with scenarios {
  with_tool(() => {
    expect run_command("shirts --border 2 --width 7") == CommandResult {
      exit_code: 1,
      stderr: "quilt: these patches can't be sewn into a quilt that's 7 wide and 1-4096 tall, with a border of 2\n",
    }

    expect run_command("shirts --border 4096").stderr.contains("can't be sewn")
    expect run_command("shirts --sashing 4095").stderr.ends_with("tall, with sashing of 4095\n")
    expect run_command("shirts --sashing 2000 --border 1").stderr
      .ends_with("tall, with sashing of 2000 and a border of 1\n")
  })
}

test "sashing needs room between the patches and all round them" with scenarios {
  list = "patch plaid 5x3 red upright\npatch gingham 4x1 red upright\napart red red\n"
  with_tool(() => {
    printed = run_command("--sashing 2 --width 9 --height 10", input: list).stdout
    expect reader.read_back(printed, parser.parse(list)).filler == 71
    expect run_command("--sashing 2 --width 9 --height 9", input: list) == CommandResult {
      exit_code: 1,
      stderr: "quilt: these patches can't be sewn into a quilt that's 9 wide and 9 tall, with sashing of 2\n",
    }
  })
}

test "the limit of 4,096 squares is on the whole quilt" with scenarios {
  with_tool(() => {
    options = "--sashing 1000 --border 1047"
    expect run_command(options, input: "patch a 2x2 red").stdout
      .starts_with("The quilt is 4096 wide and 4096 tall")
    expect run_command(options, input: "patch a 2x3 red").stderr.contains("can't be sewn")
  })
}

test "a framed quilt's drawing, table and sewing order all show one quilt" (seed: u32)
    with scenarios {
  var rng = random.new(seed)
  wanted = samples.random_basket(edit rng, 12, [3, 9, 300][rng.below(3)])
  (sashing, border) = (rng.below(5), rng.below(3))
  with_tool(() => {
    options = "--effort 0 --sashing {sashing} --border {border} --width {1 + rng.below(60)}-"
    printed = run_command(options, input: list_of(wanted)).stdout
    _ = reader.read_back(printed, wanted, if border > 0 { 4 } else { 0 })
  })
}

test "a long strip comes with advice, which gives a squarer quilt" with scenarios {
  list = List.filled_by(7, i => "patch p{i} 3x2 red upright\n").join("")
  with_tool(() => {
    expect run_command("", input: list).stdout.lines()[..2] == [
      "The quilt is 3 wide and 14 tall, and needs no filler.",
      "For a squarer quilt, try --width 5- --height 5-",
    ]

    expect run_command("--width 5- --height 5-", input: list).stdout.lines()[..3] == [
      "The quilt is 6 wide and 8 tall, and needs 6 squares of filler.",
      "No layout of a size that you allowed needs less.",
      "",
    ]
  })
}

const advised_pattern = """
  The quilt is 9 wide and 2 tall, and needs no filler.
  For a squarer quilt, try --width 3- --height 3-

  ┌───────────────────────────┬───────┐
  │             A             │   B   │
  │          scouts           │  bib  │
  │           green           │ white │
  └───────────────────────────┴───────┘

  Piece  Name    Color  Size  Column  Row
  A      scouts  green  7x2        1    1  upright
  B      bib     white  2x2        8    1

  Sewing order
  1. Sew B (bib) to the right of A (scouts) with a seam of 2, to make the quilt (9x2).

  """

test "a strip that's long across comes with advice too" with scenarios {
  with_tool(() => {
    expect run_command("", input: "patch scouts 7x2 green upright\npatch bib 2x2 white\n")
      == CommandResult { stdout: advised_pattern }
  })
}

test "the advice for a squarer quilt allows for sashing and a border" with scenarios {
  list = List.filled_by(7, i => "patch p{i} 30x20 red upright\n").join("")
  with_tool(() => {
    expect run_command("--sashing 2 --border 1", input: list).stdout.lines()[..3] == [
      "The quilt is 36 wide and 158 tall, and needs 1,488 squares of filler.",
      "No layout needs less.",
      "For a squarer quilt, try --width 61- --height 61-",
    ]

    expect run_command("--sashing 2 --border 1 --width 61- --height 61-", input: list).stdout
      .starts_with("The quilt is 68 wide and 92 tall")
  })
}

fn list_of(wanted: Basket) -> Text {
  wanted.patches
    .map(patch => {
      note = if patch.is_upright { "upright" } else { "" }
      "patch {patch.name} {patch.width}x{patch.height} {patch.color} {note}\n"
    })
    .join("")
}

test "the drawing, the table and the sewing order all show one quilt" (seed: u32) with scenarios {
  var rng = random.new(seed)
  (count, side) = [(4, 3), (12, 9), (35, 4), (12, 300)][rng.below(4)]
  var wanted = samples.random_basket(edit rng, count, side)
  for edit patch in wanted.patches { patch.color = ["red", "blue", "aquamarine"][rng.below(3)] }
  rule = if rng.below(2) == 0 { "apart p0 {wanted.patches[0].color}" } else { "" }
  (narrowest, shortest) = (1 + rng.below(2 * side), 1 + rng.below(2 * side))
  widest = narrowest + side + rng.below(4 * side)

  with_tool(() => {
    options = "--effort 0 --width {narrowest}-{widest} --height {shortest}-"
    quilt = reader.read_back(run_command(options, input: list_of(wanted) + rule).stdout, wanted)
    expect narrowest <= quilt.width <= widest and shortest <= quilt.height
  })
}

// With no effort, it's often stopped before it has found the best.
test "it only prints that no layout needs less when none does" (seed: u32) with scenarios {
  var rng = random.new(seed)
  wanted = samples.random_basket(edit rng, 6, 20)
  with_tool(() => {
    quilt = reader.read_back(run_command("--effort 0", input: list_of(wanted)).stdout, wanted)
    if not quilt.verdict.starts_with("That's the least that was found") {
      expect model.smallest_quilts(wanted.patches).map(size => size.0 * size.1).min()
        == quilt.width * quilt.height
    }
  })
}

test "a search that was cut short doesn't pass for one that finished" with scenarios {
  list = List.filled_by(21, i => "patch p{i} {i + 60}x{i + 60} red\n").join("")
  with_tool(() => {
    for options in ["--effort 0", "--effort 0 --width 300-"] {
      expect run_command(options, input: list).stdout.lines()[1]
        == "That's the least that was found, and a higher --effort may find less."
    }

    expect run_command("--effort 0 --width 324 --height 324", input: list) == CommandResult {
      exit_code: 1,
      stderr: "quilt: no layout was found for a quilt that's 324 wide and 324 tall, but a higher --effort may find one\n",
    }
  })
}

const swapped_pattern = """
  The quilt is 9 wide and 3 tall, and needs no filler.

  ┌───────────┬───────────┬───────────┐
  │           │           │           │
  │     B     │     A     │     C     │
  │   denim   │  wedding  │   plaid   │
  │   blue    │   white   │    red    │
  │           │           │           │
  └───────────┴───────────┴───────────┘

  Piece  Name     Color  Size  Column  Row
  A      wedding  white  3x3        4    1
  B      denim    blue   3x3        1    1
  C      plaid    red    3x3        7    1

  Sewing order
  1. Sew A (wedding) to the right of B (denim) with a seam of 3, to make block 1 (6x3).
  2. Sew C (plaid) to the right of block 1 with a seam of 3, to make the quilt (9x3).

  """

test "two patches trade places, and keep their letters and rows" with scenarios {
  list = """
    patch wedding 3x3 white
    patch denim 3x3 blue
    patch plaid 3x3 red
    swap wedding denim
    """

  with_tool(() => {
    expect run_command("--width 9", input: list) == CommandResult { stdout: swapped_pattern }
  })
}

const swapped_and_turned_pattern = """
  The quilt is 6 wide and 5 tall, and needs 2 squares of filler.
  No layout of a size that you allowed needs less.

  ┌───────────────┬───────┐
  │               │       │
  │       C       │       │
  │     apron     │   A   │
  │     green     │ plaid │
  │               │  red  │
  ├───────────────┤       │
  │       B       │       │
  │     denim     ├───────┤
  │     blue      │░░f1░░░│
  └───────────────┴───────┘

  Piece  Name    Color  Size  Column  Row
  A      plaid   red    2x4        5    1  turned
  B      denim   blue   4x2        1    4  turned
  C      apron   green  4x3        1    1
  f1     filler  plain  2x1        5    5

  Sewing order
  1. Sew B (denim) below C (apron) with a seam of 4, to make block 1 (4x5).
  2. Sew f1 below A (plaid) with a seam of 2, to make block 2 (2x5).
  3. Sew block 2 to the right of block 1 with a seam of 5, to make the quilt (6x5).

  """

test "a 4x2 and a 2x4 can be swapped" with scenarios {
  list = "patch plaid 4x2 red\npatch denim 2x4 blue\npatch apron 4x3 green\nswap plaid denim\n"
  with_tool(() => {
    expect run_command("--width 6 --height 5", input: list)
      == CommandResult { stdout: swapped_and_turned_pattern }
  })
}

const swapped_twice_pattern = """
  The quilt is 6 wide and 6 tall, and needs no filler.

  ┌───────────┬───────────┐
  │           │           │
  │     C     │     A     │
  │   plaid   │  wedding  │
  │    red    │   white   │
  │           │           │
  ├───────────┼───────────┤
  │           │           │
  │     B     │     D     │
  │   denim   │   apron   │
  │   blue    │   green   │
  │           │           │
  └───────────┴───────────┘

  Piece  Name     Color  Size  Column  Row
  A      wedding  white  3x3        4    1
  B      denim    blue   3x3        1    4
  C      plaid    red    3x3        1    1
  D      apron    green  3x3        4    4

  Sewing order
  1. Sew A (wedding) to the right of C (plaid) with a seam of 3, to make block 1 (6x3).
  2. Sew D (apron) to the right of B (denim) with a seam of 3, to make block 2 (6x3).
  3. Sew block 2 below block 1 with a seam of 6, to make the quilt (6x6).

  """

test "swaps are carried out from top to bottom, even before their patches" with scenarios {
  list = """
    swap Wedding DENIM  # first
    patch wedding 3x3 white
    patch denim 3x3 blue
    patch plaid 3x3 red
    patch apron 3x3 green
    swap denim plaid
    """

  with_tool(() => {
    expect run_command("--width 6", input: list) == CommandResult { stdout: swapped_twice_pattern }
  })
}

const swapped_in_frame_pattern = """
  The quilt is 14 wide and 7 tall, and needs 74 squares of filler.
  No layout of a size that you allowed needs less.

  ┌───────────────────────────────────────────────────────┐
  │░░░░░░░░░░░░░░░░░░░░░░░░░░f9░░░░░░░░░░░░░░░░░░░░░░░░░░░│
  ├───┬───────────────────────────────────────────────┬───┤
  │░░░│░░░░░░░░░░░░░░░░░░░░░░f6░░░░░░░░░░░░░░░░░░░░░░░│░░░│
  │░░░├───┬───────────┬───┬───────────┬───┬───────┬───┤░░░│
  │░░░│░░░│           │░░░│           │░░░│       │░░░│░░░│
  │░░░│░░░│     C     │░░░│     A     │░░░│   B   │░░░│░░░│
  │f7░│░░░│  scouts   │f1░│  jersey   │f2░│  bib  │f3░│f8░│
  │░░░│f5░│   green   │░░░│   blue    │░░░│ white │░░░│░░░│
  │░░░│░░░│           │░░░│           │░░░│       │░░░│░░░│
  │░░░│░░░├───────────┴───┴───────────┴───┴───────┴───┤░░░│
  │░░░│░░░│░░░░░░░░░░░░░░░░░░░░f4░░░░░░░░░░░░░░░░░░░░░│░░░│
  ├───┴───┴───────────────────────────────────────────┴───┤
  │░░░░░░░░░░░░░░░░░░░░░░░░░░f10░░░░░░░░░░░░░░░░░░░░░░░░░░│
  └───────────────────────────────────────────────────────┘

  Piece  Name    Color  Size  Column  Row
  A      jersey  blue   3x3        7    3
  B      bib     white  2x3       11    3
  C      scouts  green  3x3        3    3
  f1     filler  plain  1x3        6    3
  f2     filler  plain  1x3       10    3
  f3     filler  plain  1x3       13    3
  f4     filler  plain  11x1       3    6
  f5     filler  plain  1x4        2    3
  f6     filler  plain  12x1       2    2
  f7     border  plain  1x5        1    2
  f8     border  plain  1x5       14    2
  f9     border  plain  14x1       1    1
  f10    border  plain  14x1       1    7

  Sewing order
   1. Sew f1 to the right of C (scouts) with a seam of 3, to make block 1 (4x3).
   2. Sew f2 to the right of A (jersey) with a seam of 3, to make block 2 (4x3).
   3. Sew f3 to the right of B (bib) with a seam of 3, to make block 3 (3x3).
   4. Sew block 2 to the right of block 1 with a seam of 3, to make block 4 (8x3).
   5. Sew block 3 to the right of block 4 with a seam of 3, to make block 5 (11x3).
   6. Sew f4 below block 5 with a seam of 11, to make block 6 (11x4).
   7. Sew block 6 to the right of f5 with a seam of 4, to make block 7 (12x4).
   8. Sew block 7 below f6 with a seam of 12, to make block 8 (12x5).
   9. Sew block 8 to the right of f7 with a seam of 5, to make block 9 (13x5).
  10. Sew f8 to the right of block 9 with a seam of 5, to make block 10 (14x5).
  11. Sew block 10 below f9 with a seam of 14, to make block 11 (14x6).
  12. Sew f10 below block 11 with a seam of 14, to make the quilt (14x7).

  """

test "a swap leaves the sashing and the border where they were" with scenarios {
  list = """
    patch jersey 3x3 blue
    patch bib 2x3 white
    patch scouts 3x3 green
    swap jersey scouts
    """

  with_tool(() => {
    expect run_command("--sashing 1 --border 1 --height 7", input: list)
      == CommandResult { stdout: swapped_in_frame_pattern }
  })
}

fn refusal(message: Str) -> CommandResult {
  CommandResult { exit_code: 2, stderr: "quilt: {message}\n" }
}

test "a swap that can't be made exits with 2, and prints no quilt" with scenarios {
  with_tool(() => {
    expect run_command("", input: "patch plaid 4x6 red\npatch denim 3x8 blue\nswap plaid denim\n")
      == refusal("line 3: plaid and denim can't be swapped, since they aren't the same size")
    expect run_command("", input: "patch plaid 3x3 red\nswap plaid blue\npatch denim 3x3 blue\n")
      == refusal("line 2: no patch has the name blue")

    list = "patch plaid 3x3 red\npatch denim 3x3 blue\nswap plaid denim\n"
    expect run_command("", input: list + "swap plaid PLAID\n")
      == refusal("line 4: plaid can't be swapped with itself")
  })
}

test "a list with a swap and no layout exits with 1" with scenarios {
  list = "patch plaid 3x3 red\npatch denim 3x3 blue\nswap plaid denim\n"
  with_tool(() => {
    expect run_command("--width 5 --height 5", input: list) == CommandResult {
      exit_code: 1,
      stderr: "quilt: these patches can't be sewn into a quilt that's 5 wide and 5 tall\n",
    }
  })
}

test "an upright patch can be swapped, but not into a place that would turn it" with scenarios {
  list = "patch plaid 4x2 red upright\npatch denim 2x4 blue\nswap denim plaid\n"
  with_tool(() => {
    printed = run_command("--width 4", input: list).stdout
    expect reader.read_back(printed, parser.parse(list)).filler == 0
    expect run_command("--width 6 --height 4", input: list)
      == refusal("line 3: this swap would leave plaid turned, but it has to stay upright")
  })
}

test "swaps can't leave patches together that are kept apart" with scenarios {
  list = "patch plaid 3x3 red\npatch denim 3x3 blue\npatch gingham 3x3 red\napart red red\n"
  with_tool(() => {
    expect run_command("--width 9", input: list + "swap plaid denim\n") == refusal(
      "line 5: this swap would put plaid next to gingham, but they have to be kept apart"
    )

    // A later line may part them again, and sashing keeps every two patches apart.
    mended = run_command("--width 9", input: list + "swap plaid denim\nswap denim plaid\n")
    expect mended == run_command("--width 9", input: list) and mended.exit_code == 0
    expect run_command("--sashing 1", input: list + "swap plaid denim\n").exit_code == 0
  })
}

test "a swap is refused for the patch that it names second, too" with scenarios {
  upright = "patch jersey 4x2 blue upright\npatch apron 2x4 green\n"
  apart = "patch plaid 3x3 red\npatch denim 3x3 blue\npatch gingham 3x3 RED\napart red red\n"
  with_tool(() => {
    expect run_command("--width 6 --height 4", input: upright + "swap apron jersey\n")
      == refusal("line 3: this swap would leave jersey turned, but it has to stay upright")
    expect run_command("--width 9", input: apart + "swap denim gingham\n") == refusal(
      "line 5: this swap would put plaid next to gingham, but they have to be kept apart"
    )
  })
}

test "a misspelled word in an apart line exits with 2" with scenarios {
  with_tool(() => {
    expect run_command("", input: "apart rde red\npatch plaid 3x3 red\n")
      == refusal("line 1: no patch has the name or color rde")
  })
}

test "a # can't hide upright, or take a patch out of its color" with scenarios {
  with_tool(() => {
    expect run_command(
      "--width 6",
      input: "patch bib 2x2 white\npatch jersey 4x6 blue #12 upright\n",
    ) == refusal("line 2: upright is in the comment, so put it before the # or take it out")
    expect run_command("", input: "patch plaid 2x2 red#old\npatch gingham 2x2 red\napart red red\n")
      == refusal(
        "line 1: the color red#old has a # in it, and a comment needs a space before its #"
      )
  })
}

const jersey_pattern = """
  The quilt is 4 wide and 6 tall, and needs no filler.

  ┌───────────────┐
  │               │
  │               │
  │               │
  │               │
  │       A       │
  │   jersey#12   │
  │     blue      │
  │               │
  │               │
  │               │
  │               │
  └───────────────┘

  Piece  Name       Color  Size  Column  Row
  A      jersey#12  blue   4x6        1    1  upright

  There's nothing to sew.

  """

test "a name may hold a #, and other comments may say upright" with scenarios {
  list = "# keep the jersey upright\npatch jersey#12 4x6 blue upright  #12 must stay upright\n"
  with_tool(() => {
    expect run_command("", input: list) == CommandResult { stdout: jersey_pattern }
  })
}

const hebrew_pattern = """
  The quilt is 8 wide and 4 tall, and needs no filler.

  ┌───────────────┬───────────────┐
  │               │               │
  │               │               │
  │       A       │       B       │
  │      \u{200e}אבא\u{200e}      │     \u{200e}סבתא\u{200e}      │
  │     \u{200e}אדום\u{200e}      │     \u{200e}כחול\u{200e}      │
  │               │               │
  │               │               │
  └───────────────┴───────────────┘

  Piece  Name  Color  Size  Column  Row
  A      \u{200e}אבא\u{200e}   \u{200e}אדום\u{200e}   4x4        1    1
  B      \u{200e}סבתא\u{200e}  \u{200e}כחול\u{200e}   4x4        5    1

  Sewing order
  1. Sew B (\u{200e}סבתא\u{200e}) to the right of A (\u{200e}אבא\u{200e}) with a seam of 4, to make the quilt (8x4).

  """

test "Hebrew names and colors are printed between left-to-right marks" with scenarios {
  list = """
    patch אבא 4x4 אדום
    patch סבתא 4x4 כחול
    """

  with_tool(() => {
    expect run_command("--width 8", input: list) == CommandResult { stdout: hebrew_pattern }
  })
}

const arabic_pattern = """
  The quilt is 3 wide and 3 tall, and needs no filler.

  ┌───────────┐
  │           │
  │     A     │
  │     \u{200e}ب\u{200e}     │
  │   blue    │
  │           │
  └───────────┘

  Piece  Name  Color  Size  Column  Row
  A      \u{200e}ب\u{200e}     blue   3x3        1    1

  There's nothing to sew.

  """

test "a name of one Arabic letter gets both marks" with scenarios {
  with_tool(() => {
    expect run_command("-", input: "patch ب 3x3 blue\n") == CommandResult { stdout: arabic_pattern }
  })
}

// Hebrew and Arabic letters, with a Persian one and a presentation form of each script. The Greek
// ones stand in for them.
const right_to_left: List<Char> = "\u{5d0}\u{5ea}\u{fb2a}\u{628}\u{67e}\u{fefb}".char_list()
const stand_ins: List<Char> = "αβγδεζ".char_list()

// These end with a geresh, a vowel point and an Arabic digit, none of which is a letter.
const other_chars: List<Char> = "az4-(яé浴\u{5f3}\u{5b8}\u{663}".char_list()

fn any_word(edit rng: random.Rng) -> Text {
  var word = ""
  for _ in 0..1 + rng.below(5) {
    chars = if rng.below(2) == 0 { right_to_left } else { other_chars }
    word.push_char(chars[rng.below(chars.size)])
  }

  word
}

fn runs_right_to_left(text: Str) -> Bool { text.chars.any(c => right_to_left.has(c)) }

fn with_stand_ins(text: Str) -> Text {
  var replaced = ""
  for c in text.chars {
    replaced.push_char(right_to_left.find(c).map(at => stand_ins[at]) else c)
  }

  replaced
}

test "marks go round just the right-to-left words, wherever they're printed, and take no room" (
  seed: u32,
) with scenarios {
  var rng = random.new(seed), wanted = samples.random_basket(edit rng, 8, 5), words = Set<Text>()
  for edit patch in wanted.patches {
    (patch.name, patch.color) = (any_word(edit rng), any_word(edit rng))
    while words.has(patch.name) { patch.name += "a" }
    words.extend([patch.name, patch.color])
  }

  with_tool(() => {
    ran = run_command("--effort 0", input: list_of(wanted))
    parts = ran.stdout.split_text("\u{200e}").list()
    expect ran.exit_code == 0 and parts.size % 2 == 1
    for n, part in parts {
      is_marked = n % 2 == 1
      expect runs_right_to_left(part) == is_marked and (words.has(part) or not is_marked)
    }

    expect with_stand_ins(parts.join(""))
      == run_command("--effort 0", input: with_stand_ins(list_of(wanted))).stdout
  })
}

test "a bad option exits with 2" with scenarios {
  option = each("--width 0", "--width 9-3", "--height 4097", "--height 3-x", "--effort -1")
  with_tool(() => { expect run_command("shirts {option}").exit_code == 2 })
}

test "an option that's given twice exits with 2, and is named" with scenarios {
  option = each("--width", "--height", "--sashing", "--border", "--effort")
  (first, second) = (each(" 6", "=6"), each(" 9", "=9", " 6"))
  with_tool(() => {
    ran = run_command(
      "{option}{first} {option}{second}",
      input: "patch plaid 3x3 red\npatch denim 3x3 blue\n",
    )
    expect ran.exit_code == 2 and ran.stdout == ""
    expect ran.stderr.contains("{option} was given twice")
  })
}

test "a frame's width has to be a whole number from 0 to 4096" with scenarios {
  (option, width) = (each("--sashing", "--border"), each("4097", "-1", "1.5", "2-3", "wide", ""))
  with_tool(() => {
    ran = run_command("shirts {option} {width}")
    expect ran.exit_code == 2 and ran.stdout == "" and ran.stderr.contains(option)
  })
}

test "input that can't be used exits with 2" with scenarios {
  with_tool(() => {
    expect run_command("x")
      == CommandResult { exit_code: 2, stderr: "quilt: \"x\": no such file or folder\n" }
    expect run_command("", input: "")
      == CommandResult { exit_code: 2, stderr: "quilt: the list has no patches\n" }
  })
}

test "a reader that goes away ends the tool with 141" with scenarios {
  with_tool(() => {
    process = start_command("shirts")
    process.close_output()
    expect process.wait_for_exit(1m) == 141
  })
}
