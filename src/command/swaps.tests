// The command, on lists with swap lines.
import server/scenarios { CommandResult, run_command }
import ../main { refusal, with_tool }
import ../parser
import ../reader

const swapped_pattern = """
  The quilt is 9 wide and 3 tall, and needs no filler.

  ┌───────────┬───────────┬───────────┐
  │           │           │           │
  │     B     │     A     │     C     │
  │   denim   │  wedding  │   plaid   │
  │   blue    │   white   │    red    │
  │           │           │           │
  └───────────┴───────────┴───────────┘

  Piece  Name     Color  Size  Column  Row
  A      wedding  white  3x3        4    1
  B      denim    blue   3x3        1    1
  C      plaid    red    3x3        7    1

  Sewing order
  1. Sew A (wedding) to the right of B (denim) with a seam of 3, to make block 1 (6x3).
  2. Sew C (plaid) to the right of block 1 with a seam of 3, to make the quilt (9x3).

  """

test "two patches trade places, and keep their letters and rows" with scenarios {
  list = """
    patch wedding 3x3 white
    patch denim 3x3 blue
    patch plaid 3x3 red
    swap wedding denim
    """

  with_tool(() => {
    expect run_command("--width 9", input: list) == CommandResult { stdout: swapped_pattern }
  })
}

const swapped_and_turned_pattern = """
  The quilt is 6 wide and 5 tall, and needs 2 squares of filler.
  No layout of a size that you allowed needs less.

  ┌───────────────┬───────┐
  │               │       │
  │       C       │       │
  │     apron     │   A   │
  │     green     │ plaid │
  │               │  red  │
  ├───────────────┤       │
  │       B       │       │
  │     denim     ├───────┤
  │     blue      │░░f1░░░│
  └───────────────┴───────┘

  Piece  Name    Color  Size  Column  Row
  A      plaid   red    2x4        5    1  turned
  B      denim   blue   4x2        1    4  turned
  C      apron   green  4x3        1    1
  f1     filler  plain  2x1        5    5

  Sewing order
  1. Sew B (denim) below C (apron) with a seam of 4, to make block 1 (4x5).
  2. Sew f1 below A (plaid) with a seam of 2, to make block 2 (2x5).
  3. Sew block 2 to the right of block 1 with a seam of 5, to make the quilt (6x5).

  """

test "a 4x2 and a 2x4 can be swapped" with scenarios {
  list = "patch plaid 4x2 red\npatch denim 2x4 blue\npatch apron 4x3 green\nswap plaid denim\n"
  with_tool(() => {
    expect run_command("--width 6 --height 5", input: list)
      == CommandResult { stdout: swapped_and_turned_pattern }
  })
}

const swapped_twice_pattern = """
  The quilt is 6 wide and 6 tall, and needs no filler.

  ┌───────────┬───────────┐
  │           │           │
  │     C     │     A     │
  │   plaid   │  wedding  │
  │    red    │   white   │
  │           │           │
  ├───────────┼───────────┤
  │           │           │
  │     B     │     D     │
  │   denim   │   apron   │
  │   blue    │   green   │
  │           │           │
  └───────────┴───────────┘

  Piece  Name     Color  Size  Column  Row
  A      wedding  white  3x3        4    1
  B      denim    blue   3x3        1    4
  C      plaid    red    3x3        1    1
  D      apron    green  3x3        4    4

  Sewing order
  1. Sew A (wedding) to the right of C (plaid) with a seam of 3, to make block 1 (6x3).
  2. Sew D (apron) to the right of B (denim) with a seam of 3, to make block 2 (6x3).
  3. Sew block 2 below block 1 with a seam of 6, to make the quilt (6x6).

  """

test "swaps are carried out from top to bottom, even before their patches" with scenarios {
  list = """
    swap Wedding DENIM  # first
    patch wedding 3x3 white
    patch denim 3x3 blue
    patch plaid 3x3 red
    patch apron 3x3 green
    swap denim plaid
    """

  with_tool(() => {
    expect run_command("--width 6", input: list) == CommandResult { stdout: swapped_twice_pattern }
  })
}

const swapped_in_frame_pattern = """
  The quilt is 14 wide and 7 tall, and needs 74 squares of filler.
  No layout of a size that you allowed needs less.

  ┌───────────────────────────────────────────────────────┐
  │░░░░░░░░░░░░░░░░░░░░░░░░░░f9░░░░░░░░░░░░░░░░░░░░░░░░░░░│
  ├───┬───────────────────────────────────────────────┬───┤
  │░░░│░░░░░░░░░░░░░░░░░░░░░░f6░░░░░░░░░░░░░░░░░░░░░░░│░░░│
  │░░░├───┬───────────┬───┬───────────┬───┬───────┬───┤░░░│
  │░░░│░░░│           │░░░│           │░░░│       │░░░│░░░│
  │░░░│░░░│     C     │░░░│     A     │░░░│   B   │░░░│░░░│
  │f7░│░░░│  scouts   │f1░│  jersey   │f2░│  bib  │f3░│f8░│
  │░░░│f5░│   green   │░░░│   blue    │░░░│ white │░░░│░░░│
  │░░░│░░░│           │░░░│           │░░░│       │░░░│░░░│
  │░░░│░░░├───────────┴───┴───────────┴───┴───────┴───┤░░░│
  │░░░│░░░│░░░░░░░░░░░░░░░░░░░░f4░░░░░░░░░░░░░░░░░░░░░│░░░│
  ├───┴───┴───────────────────────────────────────────┴───┤
  │░░░░░░░░░░░░░░░░░░░░░░░░░░f10░░░░░░░░░░░░░░░░░░░░░░░░░░│
  └───────────────────────────────────────────────────────┘

  Piece  Name    Color  Size  Column  Row
  A      jersey  blue   3x3        7    3
  B      bib     white  2x3       11    3
  C      scouts  green  3x3        3    3
  f1     filler  plain  1x3        6    3
  f2     filler  plain  1x3       10    3
  f3     filler  plain  1x3       13    3
  f4     filler  plain  11x1       3    6
  f5     filler  plain  1x4        2    3
  f6     filler  plain  12x1       2    2
  f7     border  plain  1x5        1    2
  f8     border  plain  1x5       14    2
  f9     border  plain  14x1       1    1
  f10    border  plain  14x1       1    7

  Sewing order
   1. Sew f1 to the right of C (scouts) with a seam of 3, to make block 1 (4x3).
   2. Sew f2 to the right of A (jersey) with a seam of 3, to make block 2 (4x3).
   3. Sew f3 to the right of B (bib) with a seam of 3, to make block 3 (3x3).
   4. Sew block 2 to the right of block 1 with a seam of 3, to make block 4 (8x3).
   5. Sew block 3 to the right of block 4 with a seam of 3, to make block 5 (11x3).
   6. Sew f4 below block 5 with a seam of 11, to make block 6 (11x4).
   7. Sew block 6 to the right of f5 with a seam of 4, to make block 7 (12x4).
   8. Sew block 7 below f6 with a seam of 12, to make block 8 (12x5).
   9. Sew block 8 to the right of f7 with a seam of 5, to make block 9 (13x5).
  10. Sew f8 to the right of block 9 with a seam of 5, to make block 10 (14x5).
  11. Sew block 10 below f9 with a seam of 14, to make block 11 (14x6).
  12. Sew f10 below block 11 with a seam of 14, to make the quilt (14x7).

  """

test "a swap leaves the sashing and the border where they were" with scenarios {
  list = """
    patch jersey 3x3 blue
    patch bib 2x3 white
    patch scouts 3x3 green
    swap jersey scouts
    """

  with_tool(() => {
    expect run_command("--sashing 1 --border 1 --height 7", input: list)
      == CommandResult { stdout: swapped_in_frame_pattern }
  })
}

test "a swap that can't be made exits with 2, and prints no quilt" with scenarios {
  with_tool(() => {
    expect run_command("", input: "patch plaid 4x6 red\npatch denim 3x8 blue\nswap plaid denim\n")
      == refusal("line 3: plaid and denim can't be swapped, since they aren't the same size")
    expect run_command("", input: "patch plaid 3x3 red\nswap plaid blue\npatch denim 3x3 blue\n")
      == refusal("line 2: no patch has the name blue")

    list = "patch plaid 3x3 red\npatch denim 3x3 blue\nswap plaid denim\n"
    expect run_command("", input: list + "swap plaid PLAID\n")
      == refusal("line 4: plaid can't be swapped with itself")
  })
}

test "a list with a swap and no layout exits with 1" with scenarios {
  list = "patch plaid 3x3 red\npatch denim 3x3 blue\nswap plaid denim\n"
  with_tool(() => {
    expect run_command("--width 5 --height 5", input: list) == CommandResult {
      exit_code: 1,
      stderr: "quilt: these patches can't be sewn into a quilt that's 5 wide and 5 tall\n",
    }
  })
}

test "an upright patch can be swapped, but not into a place that would turn it" with scenarios {
  list = "patch plaid 4x2 red upright\npatch denim 2x4 blue\nswap denim plaid\n"
  with_tool(() => {
    printed = run_command("--width 4", input: list).stdout
    expect reader.read_back(printed, parser.parse(list)).filler == 0
    expect run_command("--width 6 --height 4", input: list)
      == refusal("line 3: this swap would leave plaid turned, but it has to stay upright")
  })
}

test "swaps can't leave patches together that are kept apart" with scenarios {
  list = "patch plaid 3x3 red\npatch denim 3x3 blue\npatch gingham 3x3 red\napart red red\n"
  with_tool(() => {
    expect run_command("--width 9", input: list + "swap plaid denim\n") == refusal(
      "line 5: this swap would put plaid next to gingham, but they have to be kept apart"
    )

    // A later line may part them again, and sashing keeps every two patches apart.
    mended = run_command("--width 9", input: list + "swap plaid denim\nswap denim plaid\n")
    expect mended == run_command("--width 9", input: list) and mended.exit_code == 0
    expect run_command("--sashing 1", input: list + "swap plaid denim\n").exit_code == 0
  })
}

test "a swap is refused for the patch that it names second, too" with scenarios {
  upright = "patch jersey 4x2 blue upright\npatch apron 2x4 green\n"
  apart = "patch plaid 3x3 red\npatch denim 3x3 blue\npatch gingham 3x3 RED\napart red red\n"
  with_tool(() => {
    expect run_command("--width 6 --height 4", input: upright + "swap apron jersey\n")
      == refusal("line 3: this swap would leave jersey turned, but it has to stay upright")
    expect run_command("--width 9", input: apart + "swap denim gingham\n") == refusal(
      "line 5: this swap would put plaid next to gingham, but they have to be kept apart"
    )
  })
}
