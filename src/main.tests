// These tests run the real main on a simulated machine.
import random
import server/scenarios { CommandResult, run_command, start_command }
import ./basket { Basket }
import ./model
import ./reader

const shirts = "patch plaid 4x3 red upright\npatch denim 3x2 blue\npatch linen 5x1 white\n"

fn with_tool(scene: fn()) {
  scenarios.run(main, autostart: false, files: [("shirts", shirts)], scene)
}

const shirts_pattern = """
  The quilt is 6 wide and 4 tall, and needs 1 square of filler.
  No layout needs less.

  ┌───────────────┬───────┐
  │               │       │
  │       A       │   B   │
  │     plaid     │ denim │
  │      red      │ blue  │
  │               │       │
  ├───────────────┴───┬───┤
  │         C         │f1░│
  └───────────────────┴───┘

  Piece  Name    Color  Size  Column  Row
  A      plaid   red    4x3        1    1  upright
  B      denim   blue   2x3        5    1  turned
  C      linen   white  5x1        1    4
  f1     filler  plain  1x1        6    4

  Sewing order
  1. Sew B (denim) to the right of A (plaid) with a seam of 3, to make block 1 (6x3).
  2. Sew f1 to the right of C (linen) with a seam of 1, to make block 2 (6x1).
  3. Sew block 2 below block 1 with a seam of 6, to make the quilt (6x4).

  """

test "the list comes from a file or from standard input" with scenarios {
  with_tool(() => {
    from_file = run_command("shirts")
    expect from_file == CommandResult { stdout: shirts_pattern }
    expect run_command("", input: shirts) == from_file
    expect run_command("-", input: shirts) == from_file
  })
}

test "one patch needs no sewing" with scenarios {
  with_tool(() => {
    printed = run_command("", input: "patch a 2x3 red upright").stdout
    expect printed.starts_with("The quilt is 2 wide and 3 tall, and needs no filler.\n")
    expect printed.ends_with("\nThere's nothing to sew.\n")
  })
}

test "the quilt's size can be set, and one that's too small exits with 1" with scenarios {
  with_tool(() => {
    expect run_command("shirts --width 7 --height 9-20").stdout
      .starts_with("The quilt is 7 wide and 9 tall")
    expect run_command("shirts --width 1-3") == CommandResult {
      exit_code: 1,
      stderr: "quilt: these patches can't be sewn into a quilt that's 1-3 wide and 1-4096 tall\n",
    }
  })
}

const sashed_pattern = """
  The quilt is 3 wide and 5 tall, and needs 3 squares of filler.
  No layout of a size that you allowed needs less.

  ┌───────────┐
  │     A     │
  │   plaid   │
  │    red    │
  ├───────────┤
  │░░░░f1░░░░░│
  ├───────────┤
  │     B     │
  │  gingham  │
  │    red    │
  └───────────┘

  Piece  Name     Color  Size  Column  Row
  A      plaid    red    3x2        1    1  upright
  B      gingham  red    3x2        1    4  upright
  f1     filler   plain  3x1        1    3

  Sewing order
  1. Sew f1 below A (plaid) with a seam of 3, to make block 1 (3x3).
  2. Sew B (gingham) below block 1 with a seam of 3, to make the quilt (3x5).

  """

test "two rows that are kept apart need room for a strip between them" with scenarios {
  list = "patch plaid 3x2 red upright\npatch gingham 3x2 red upright\napart red red\n"
  with_tool(() => {
    expect run_command("--width 3 --height 5", input: list)
      == CommandResult { stdout: sashed_pattern }
    expect run_command("--width 3 --height 4", input: list) == CommandResult {
      exit_code: 1,
      stderr: "quilt: these patches can't be sewn into a quilt that's 3 wide and 4 tall\n",
    }
  })
}

const bordered_pattern = """
  The quilt is 8 wide and 7 tall, and needs 44 squares of filler.
  No layout needs less.

  ┌───────────────────────────────┐
  │░░░░░░░░░░░░░░░░░░░░░░░░░░░░░░░│
  │░░░░░░░░░░░░░░f3░░░░░░░░░░░░░░░│
  │░░░░░░░░░░░░░░░░░░░░░░░░░░░░░░░│
  ├───────┬───────────────┬───────┤
  │░░░░░░░│               │░░░░░░░│
  │░░░░░░░│       A       │░░░░░░░│
  │░░f1░░░│     plaid     │░░f2░░░│
  │░░░░░░░│      red      │░░░░░░░│
  │░░░░░░░│               │░░░░░░░│
  ├───────┴───────────────┴───────┤
  │░░░░░░░░░░░░░░░░░░░░░░░░░░░░░░░│
  │░░░░░░░░░░░░░░f4░░░░░░░░░░░░░░░│
  │░░░░░░░░░░░░░░░░░░░░░░░░░░░░░░░│
  └───────────────────────────────┘

  Piece  Name    Color  Size  Column  Row
  A      plaid   red    4x3        3    3  upright
  f1     border  plain  2x3        1    3
  f2     border  plain  2x3        7    3
  f3     border  plain  8x2        1    1
  f4     border  plain  8x2        1    6

  Sewing order
  1. Sew A (plaid) to the right of f1 with a seam of 3, to make block 1 (6x3).
  2. Sew f2 to the right of block 1 with a seam of 3, to make block 2 (8x3).
  3. Sew block 2 below f3 with a seam of 8, to make block 3 (8x5).
  4. Sew f4 below block 3 with a seam of 8, to make the quilt (8x7).

  """

test "a border is four strips, which are listed and sewn last" with scenarios {
  with_tool(() => {
    expect run_command("--border 2", input: "patch plaid 4x3 red upright\n")
      == CommandResult { stdout: bordered_pattern }
    expect run_command("shirts --sashing 0 --border 0") == CommandResult { stdout: shirts_pattern }
  })
}

const centered_pattern = """
  The quilt is 7 wide and 9 tall, and needs 55 squares of filler.
  No layout of a size that you allowed needs less.

  ┌───────────────────────────┐
  │░░░░░░░░░░░░░░░░░░░░░░░░░░░│
  │░░░░░░░░░░░░f3░░░░░░░░░░░░░│
  │░░░░░░░░░░░░░░░░░░░░░░░░░░░│
  ├───────┬───────┬───────────┤
  │░░░░░░░│       │░░░░░░░░░░░│
  │░░░░░░░│       │░░░░░░░░░░░│
  │░░░░░░░│   A   │░░░░░░░░░░░│
  │░░f1░░░│ denim │░░░░f2░░░░░│
  │░░░░░░░│ blue  │░░░░░░░░░░░│
  │░░░░░░░│       │░░░░░░░░░░░│
  │░░░░░░░│       │░░░░░░░░░░░│
  ├───────┴───────┴───────────┤
  │░░░░░░░░░░░░░░░░░░░░░░░░░░░│
  │░░░░░░░░░░░░░░░░░░░░░░░░░░░│
  │░░░░░░░░░░░░f4░░░░░░░░░░░░░│
  │░░░░░░░░░░░░░░░░░░░░░░░░░░░│
  │░░░░░░░░░░░░░░░░░░░░░░░░░░░│
  └───────────────────────────┘

  Piece  Name    Color  Size  Column  Row
  A      denim   blue   2x4        3    3  turned
  f1     border  plain  2x4        1    3
  f2     border  plain  3x4        5    3
  f3     border  plain  7x2        1    1
  f4     border  plain  7x3        1    7

  Sewing order
  1. Sew A (denim) to the right of f1 with a seam of 4, to make block 1 (4x4).
  2. Sew f2 to the right of block 1 with a seam of 4, to make block 2 (7x4).
  3. Sew block 2 below f3 with a seam of 7, to make block 3 (7x6).
  4. Sew f4 below block 3 with a seam of 7, to make the quilt (7x9).

  """

test "a patch is turned and centered to leave the widest narrowest margin" with scenarios {
  with_tool(() => {
    expect run_command("--border 1 --width 7 --height 9", input: "patch denim 4x2 blue\n")
      == CommandResult { stdout: centered_pattern }
  })
}

test "the least filler in the whole quilt wins, and not the smallest middle" with scenarios {
  list = ["bib", "cuff", "collar", "pocket", "yoke"].map(name => "patch {name} 2x2 red\n").join("")
  with_tool(() => {
    quilt = reader.read_back(run_command("--border 3", input: list).stdout, basket.parse(list), 4)
    expect (quilt.filler, quilt.verdict) == (100, "No layout needs less.")
  })
}

test "a message that there's no layout names the frame" with scenarios {
  with_tool(() => {
    expect run_command("shirts --border 2 --width 7") == CommandResult {
      exit_code: 1,
      stderr: "quilt: these patches can't be sewn into a quilt that's 7 wide and 1-4096 tall, with a border of 2\n",
    }

    expect run_command("shirts --border 4096").stderr.contains("can't be sewn")
    expect run_command("shirts --sashing 4095").stderr.ends_with("tall, with sashing of 4095\n")
    expect run_command("shirts --sashing 2000 --border 1").stderr
      .ends_with("tall, with sashing of 2000 and a border of 1\n")
  })
}

test "sashing needs room between the patches and all round them" with scenarios {
  list = "patch plaid 5x3 red upright\npatch gingham 4x1 red upright\napart red red\n"
  with_tool(() => {
    printed = run_command("--sashing 2 --width 9 --height 10", input: list).stdout
    expect reader.read_back(printed, basket.parse(list)).filler == 71
    expect run_command("--sashing 2 --width 9 --height 9", input: list) == CommandResult {
      exit_code: 1,
      stderr: "quilt: these patches can't be sewn into a quilt that's 9 wide and 9 tall, with sashing of 2\n",
    }
  })
}

test "the limit of 4,096 squares is on the whole quilt" with scenarios {
  with_tool(() => {
    options = "--sashing 1000 --border 1047"
    expect run_command(options, input: "patch a 2x2 red").stdout
      .starts_with("The quilt is 4096 wide and 4096 tall")
    expect run_command(options, input: "patch a 2x3 red").stderr.contains("can't be sewn")
  })
}

test "a framed quilt's drawing, table and sewing order all show one quilt" (seed: u32)
    with scenarios {
  var rng = random.new(seed)
  wanted = model.random_basket(edit rng, 12, [3, 9, 300][rng.below(3)])
  (sashing, border) = (rng.below(5), rng.below(3))
  with_tool(() => {
    options = "--effort 0 --sashing {sashing} --border {border} --width {1 + rng.below(60)}-"
    printed = run_command(options, input: list_of(wanted)).stdout
    _ = reader.read_back(printed, wanted, if border > 0 { 4 } else { 0 })
  })
}

test "a long strip comes with advice, which gives a squarer quilt" with scenarios {
  list = List.filled_by(7, i => "patch p{i} 3x2 red upright\n").join("")
  with_tool(() => {
    expect run_command("", input: list).stdout.lines()[..2] == [
      "The quilt is 3 wide and 14 tall, and needs no filler.",
      "For a squarer quilt, try --width 5- --height 5-",
    ]

    expect run_command("--width 5- --height 5-", input: list).stdout.lines()[..3] == [
      "The quilt is 6 wide and 8 tall, and needs 6 squares of filler.",
      "No layout of a size that you allowed needs less.",
      "",
    ]
  })
}

test "the advice for a squarer quilt allows for sashing and a border" with scenarios {
  list = List.filled_by(7, i => "patch p{i} 30x20 red upright\n").join("")
  with_tool(() => {
    expect run_command("--sashing 2 --border 1", input: list).stdout.lines()[..3] == [
      "The quilt is 36 wide and 158 tall, and needs 1,488 squares of filler.",
      "No layout needs less.",
      "For a squarer quilt, try --width 61- --height 61-",
    ]

    expect run_command("--sashing 2 --border 1 --width 61- --height 61-", input: list).stdout
      .starts_with("The quilt is 68 wide and 92 tall")
  })
}

fn list_of(wanted: Basket) -> Text {
  wanted.patches
    .map(patch => {
      note = if patch.is_upright { "upright" } else { "" }
      "patch {patch.name} {patch.width}x{patch.height} {patch.color} {note}\n"
    })
    .join("")
}

test "the drawing, the table and the sewing order all show one quilt" (seed: u32) with scenarios {
  var rng = random.new(seed)
  (count, side) = [(4, 3), (12, 9), (35, 4), (12, 300)][rng.below(4)]
  var wanted = model.random_basket(edit rng, count, side)
  for edit patch in wanted.patches { patch.color = ["red", "blue", "aquamarine"][rng.below(3)] }
  rule = if rng.below(2) == 0 { "apart p0 {wanted.patches[0].color}" } else { "" }
  (narrowest, shortest) = (1 + rng.below(2 * side), 1 + rng.below(2 * side))
  widest = narrowest + side + rng.below(4 * side)

  with_tool(() => {
    options = "--effort 0 --width {narrowest}-{widest} --height {shortest}-"
    quilt = reader.read_back(run_command(options, input: list_of(wanted) + rule).stdout, wanted)
    expect narrowest <= quilt.width <= widest and shortest <= quilt.height
  })
}

// With no effort, it's often stopped before it has found the best.
test "it only prints that no layout needs less when none does" (seed: u32) with scenarios {
  var rng = random.new(seed)
  wanted = model.random_basket(edit rng, 6, 20)
  with_tool(() => {
    quilt = reader.read_back(run_command("--effort 0", input: list_of(wanted)).stdout, wanted)
    if not quilt.verdict.starts_with("That's the least that was found") {
      expect model.smallest_quilts(wanted.patches).map(size => size.0 * size.1).min()
        == quilt.width * quilt.height
    }
  })
}

test "a search that was cut short doesn't pass for one that finished" with scenarios {
  list = List.filled_by(21, i => "patch p{i} {i + 60}x{i + 60} red\n").join("")
  with_tool(() => {
    for options in ["--effort 0", "--effort 0 --width 300-"] {
      expect run_command(options, input: list).stdout.lines()[1]
        == "That's the least that was found, and a higher --effort may find less."
    }

    expect run_command("--effort 0 --width 324 --height 324", input: list) == CommandResult {
      exit_code: 1,
      stderr: "quilt: no layout was found for a quilt that's 324 wide and 324 tall, but a higher --effort may find one\n",
    }
  })
}

test "a bad option exits with 2" with scenarios {
  option = each("--width 0", "--width 9-3", "--height 4097", "--height 3-x", "--effort -1")
  with_tool(() => { expect run_command("shirts {option}").exit_code == 2 })
}

test "a frame's width has to be a whole number from 0 to 4096" with scenarios {
  (option, width) = (each("--sashing", "--border"), each("4097", "-1", "1.5", "2-3", "wide", ""))
  with_tool(() => {
    ran = run_command("shirts {option} {width}")
    expect ran.exit_code == 2 and ran.stdout == "" and ran.stderr.contains(option)
  })
}

test "input that can't be used exits with 2" with scenarios {
  with_tool(() => {
    expect run_command("x")
      == CommandResult { exit_code: 2, stderr: "quilt: \"x\": no such file or folder\n" }
    expect run_command("", input: "")
      == CommandResult { exit_code: 2, stderr: "quilt: the list has no patches\n" }
  })
}

test "a reader that goes away ends the tool with 141" with scenarios {
  with_tool(() => {
    process = start_command("shirts")
    process.close_output()
    expect process.wait_for_exit(1m) == 141
  })
}
