// The command, on lists with apart lines.
import server/scenarios { CommandResult, run_command }
import ../main { refusal, with_tool }
import ../parser
import ../reader

const strip_pattern = """
  The quilt is 3 wide and 5 tall, and needs 3 squares of filler.
  No layout of a size that you allowed needs less.

  ┌───────────┐
  │     A     │
  │   plaid   │
  │    red    │
  ├───────────┤
  │░░░░f1░░░░░│
  ├───────────┤
  │     B     │
  │  gingham  │
  │    red    │
  └───────────┘

  Piece  Name     Color  Size  Column  Row
  A      plaid    red    3x2        1    1  upright
  B      gingham  red    3x2        1    4  upright
  f1     filler   plain  3x1        1    3

  Sewing order
  1. Sew f1 below A (plaid) with a seam of 3, to make block 1 (3x3).
  2. Sew B (gingham) below block 1 with a seam of 3, to make the quilt (3x5).

  """

test "two rows that are kept apart need room for a strip between them" with scenarios {
  list = "patch plaid 3x2 red upright\npatch gingham 3x2 red upright\napart red red\n"
  with_tool(() => {
    expect run_command("--width 3 --height 5", input: list)
      == CommandResult { stdout: strip_pattern }
    expect run_command("--width 3 --height 4", input: list) == CommandResult {
      exit_code: 1,
      stderr: "quilt: these patches can't be sewn into a quilt that's 3 wide and 4 tall\n",
    }
  })
}

test "patches that only fit corner to corner get a layout on a fine grid" with scenarios {
  (count, side, length) = each((5, 12, 36), (2, 48, 96))
  list = List.filled_by(count, i => "patch p{i} {side}x{side} red\n").join("") + "apart red red\n"
  with_tool(() => {
    ran = run_command("--width {length} --height {length} --effort 0", input: list)
    expect ran.exit_code == 0
    quilt = reader.read_back(ran.stdout, parser.parse(list))
    expect (quilt.width, quilt.height) == (length, length)
    expect quilt.verdict == "No layout of a size that you allowed needs less."
  })
}

test "a list that has no layout on its coarsest grid isn't said to have none" with scenarios {
  list = List.filled_by(7, i => "patch p{i} 12x12 red\n").join("") + "apart red red\n"
  with_tool(() => {
    expect run_command("--width 37 --height 49 --effort 0", input: list) == CommandResult {
      exit_code: 1,
      stderr: "quilt: no layout was found for a quilt that's 37 wide and 49 tall, but a higher --effort may find one\n",
    }
  })
}

test "a misspelled word in an apart line exits with 2" with scenarios {
  with_tool(() => {
    expect run_command("", input: "apart rde red\npatch plaid 3x3 red\n")
      == refusal("line 1: no patch has the name or color rde")
  })
}
