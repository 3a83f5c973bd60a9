// The command, with --sashing and --border.
import random
import server/scenarios { CommandResult, run_command }
import ../main { list_of, shirts_pattern, with_tool }
import ../parser
import ../reader
import ../samples

const bordered_pattern = """
  The quilt is 8 wide and 7 tall, and needs 44 squares of filler.
  No layout needs less.

  ┌───────────────────────────────┐
  │░░░░░░░░░░░░░░░░░░░░░░░░░░░░░░░│
  │░░░░░░░░░░░░░░f3░░░░░░░░░░░░░░░│
  │░░░░░░░░░░░░░░░░░░░░░░░░░░░░░░░│
  ├───────┬───────────────┬───────┤
  │░░░░░░░│               │░░░░░░░│
  │░░░░░░░│       A       │░░░░░░░│
  │░░f1░░░│     plaid     │░░f2░░░│
  │░░░░░░░│      red      │░░░░░░░│
  │░░░░░░░│               │░░░░░░░│
  ├───────┴───────────────┴───────┤
  │░░░░░░░░░░░░░░░░░░░░░░░░░░░░░░░│
  │░░░░░░░░░░░░░░f4░░░░░░░░░░░░░░░│
  │░░░░░░░░░░░░░░░░░░░░░░░░░░░░░░░│
  └───────────────────────────────┘

  Piece  Name    Color  Size  Column  Row
  A      plaid   red    4x3        3    3  upright
  f1     border  plain  2x3        1    3
  f2     border  plain  2x3        7    3
  f3     border  plain  8x2        1    1
  f4     border  plain  8x2        1    6

  Sewing order
  1. Sew A (plaid) to the right of f1 with a seam of 3, to make block 1 (6x3).
  2. Sew f2 to the right of block 1 with a seam of 3, to make block 2 (8x3).
  3. Sew block 2 below f3 with a seam of 8, to make block 3 (8x5).
  4. Sew f4 below block 3 with a seam of 8, to make the quilt (8x7).

  """

test "a border is four strips, which are listed and sewn last" with scenarios {
  with_tool(() => {
    expect run_command("--border 2", input: "patch plaid 4x3 red upright\n")
      == CommandResult { stdout: bordered_pattern }
    expect run_command("shirts --sashing 0 --border 0") == CommandResult { stdout: shirts_pattern }
  })
}

const centered_pattern = """
  The quilt is 7 wide and 9 tall, and needs 55 squares of filler.
  No layout of a size that you allowed needs less.

  ┌───────────────────────────┐
  │░░░░░░░░░░░░░░░░░░░░░░░░░░░│
  │░░░░░░░░░░░░f3░░░░░░░░░░░░░│
  │░░░░░░░░░░░░░░░░░░░░░░░░░░░│
  ├───────┬───────┬───────────┤
  │░░░░░░░│       │░░░░░░░░░░░│
  │░░░░░░░│       │░░░░░░░░░░░│
  │░░░░░░░│   A   │░░░░░░░░░░░│
  │░░f1░░░│ denim │░░░░f2░░░░░│
  │░░░░░░░│ blue  │░░░░░░░░░░░│
  │░░░░░░░│       │░░░░░░░░░░░│
  │░░░░░░░│       │░░░░░░░░░░░│
  ├───────┴───────┴───────────┤
  │░░░░░░░░░░░░░░░░░░░░░░░░░░░│
  │░░░░░░░░░░░░░░░░░░░░░░░░░░░│
  │░░░░░░░░░░░░f4░░░░░░░░░░░░░│
  │░░░░░░░░░░░░░░░░░░░░░░░░░░░│
  │░░░░░░░░░░░░░░░░░░░░░░░░░░░│
  └───────────────────────────┘

  Piece  Name    Color  Size  Column  Row
  A      denim   blue   2x4        3    3  turned
  f1     border  plain  2x4        1    3
  f2     border  plain  3x4        5    3
  f3     border  plain  7x2        1    1
  f4     border  plain  7x3        1    7

  Sewing order
  1. Sew A (denim) to the right of f1 with a seam of 4, to make block 1 (4x4).
  2. Sew f2 to the right of block 1 with a seam of 4, to make block 2 (7x4).
  3. Sew block 2 below f3 with a seam of 7, to make block 3 (7x6).
  4. Sew f4 below block 3 with a seam of 7, to make the quilt (7x9).

  """

test "a patch is turned and centered to leave the widest narrowest margin" with scenarios {
  with_tool(() => {
    expect run_command("--border 1 --width 7 --height 9", input: "patch denim 4x2 blue\n")
      == CommandResult { stdout: centered_pattern }
  })
}

test "the least filler in the whole quilt wins, and not the smallest middle" with scenarios {
  list = ["bib", "cuff", "collar", "pocket", "yoke"].map(name => "patch {name} 2x2 red\n").join("")
  with_tool(() => {
    quilt = reader.read_back(run_command("--border 3", input: list).stdout, parser.parse(list), 4)
    expect (quilt.filler, quilt.verdict) == (100, "No layout needs less.")
  })
}

test "a message that there's no layout names the frame" with scenarios {
  with_tool(() => {
    expect run_command("shirts --border 2 --width 7") == CommandResult {
      exit_code: 1,
      stderr: "quilt: these patches can't be sewn into a quilt that's 7 wide and 1-4096 tall, with a border of 2\n",
    }

    expect run_command("shirts --border 4096").stderr.contains("can't be sewn")
    expect run_command("shirts --sashing 4095").stderr.ends_with("tall, with sashing of 4095\n")
    expect run_command("shirts --sashing 2000 --border 1").stderr
      .ends_with("tall, with sashing of 2000 and a border of 1\n")
  })
}

test "sashing needs room between the patches and all round them" with scenarios {
  list = "patch plaid 5x3 red upright\npatch gingham 4x1 red upright\napart red red\n"
  with_tool(() => {
    printed = run_command("--sashing 2 --width 9 --height 10", input: list).stdout
    expect reader.read_back(printed, parser.parse(list)).filler == 71
    expect run_command("--sashing 2 --width 9 --height 9", input: list) == CommandResult {
      exit_code: 1,
      stderr: "quilt: these patches can't be sewn into a quilt that's 9 wide and 9 tall, with sashing of 2\n",
    }
  })
}

test "the limit of 4,096 squares is on the whole quilt" with scenarios {
  with_tool(() => {
    options = "--sashing 1000 --border 1047"
    expect run_command(options, input: "patch a 2x2 red").stdout
      .starts_with("The quilt is 4096 wide and 4096 tall")
    expect run_command(options, input: "patch a 2x3 red").stderr.contains("can't be sewn")
  })
}

test "a framed quilt's drawing, table and sewing order all show one quilt" (seed: u32)
    with scenarios {
  var rng = random.new(seed)
  wanted = samples.random_basket(edit rng, 12, [3, 9, 300][rng.below(3)])
  (sashing, border) = (rng.below(5), rng.below(3))
  with_tool(() => {
    options = "--effort 0 --sashing {sashing} --border {border} --width {1 + rng.below(60)}-"
    printed = run_command(options, input: list_of(wanted)).stdout
    _ = reader.read_back(printed, wanted, if border > 0 { 4 } else { 0 })
  })
}
