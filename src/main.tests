// These tests run the real main on a simulated machine, and cover its input and its output streams.
// Those in command/ use the same helpers, and each covers one feature.
import server/scenarios { CommandResult, run_command, start_command, write_file }
import ./basket { Basket }

const shirts = "patch plaid 4x3 red upright\npatch denim 3x2 blue\npatch linen 5x1 white\n"

pub fn with_tool(scene: fn()) {
  scenarios.run(main, autostart: false, files: [("shirts", shirts)], scene)
}

// Writes out the lines for its patches.
pub fn list_of(wanted: Basket) -> Text {
  wanted.patches
    .map(patch => {
      note = if patch.is_upright { "upright" } else { "" }
      "patch {patch.name} {patch.width}x{patch.height} {patch.color} {note}\n"
    })
    .join("")
}

pub fn refusal(message: Str) -> CommandResult {
  CommandResult { exit_code: 2, stderr: "quilt: {message}\n" }
}

pub const shirts_pattern = """
  The quilt is 6 wide and 4 tall, and needs 1 square of filler.
  No layout needs less.

  ┌───────────────┬───────┐
  │               │       │
  │       A       │   B   │
  │     plaid     │ denim │
  │      red      │ blue  │
  │               │       │
  ├───────────────┴───┬───┤
  │         C         │f1░│
  └───────────────────┴───┘

  Piece  Name    Color  Size  Column  Row
  A      plaid   red    4x3        1    1  upright
  B      denim   blue   2x3        5    1  turned
  C      linen   white  5x1        1    4
  f1     filler  plain  1x1        6    4

  Sewing order
  1. Sew B (denim) to the right of A (plaid) with a seam of 3, to make block 1 (6x3).
  2. Sew f1 to the right of C (linen) with a seam of 1, to make block 2 (6x1).
  3. Sew block 2 below block 1 with a seam of 6, to make the quilt (6x4).

  """

test "the list comes from a file or from standard input" with scenarios {
  with_tool(() => {
    from_file = run_command("shirts")
    expect from_file == CommandResult { stdout: shirts_pattern }
    expect run_command("", input: shirts) == from_file
    expect run_command("-", input: shirts) == from_file
  })
}

const padded_pattern = """
  The quilt is 6 wide and 3 tall, and needs 6 squares of filler.
  No layout of a size that you allowed needs less.

  ┌───────────────┬───────┐
  │               │░░░░░░░│
  │       A       │░░░░░░░│
  │     plaid     │░░f1░░░│
  │      red      │░░░░░░░│
  │               │░░░░░░░│
  └───────────────┴───────┘

  Piece  Name    Color  Size  Column  Row
  A      plaid   red    4x3        1    1  upright
  f1     filler  plain  2x3        5    1

  Sewing order
  1. Sew f1 to the right of A (plaid) with a seam of 3, to make the quilt (6x3).

  """

test "a file may have a byte order mark and CR LF endings" with scenarios {
  with_tool(() => {
    write_file("shirts.txt", "\u{feff}# the attic\r\n\r\npatch plaid 4x3 red upright\r\n")
    expect run_command("shirts.txt --width 6-9") == CommandResult { stdout: padded_pattern }
  })
}

test "input that can't be used exits with 2" with scenarios {
  with_tool(() => {
    expect run_command("x")
      == CommandResult { exit_code: 2, stderr: "quilt: \"x\": no such file or folder\n" }
    expect run_command("", input: "")
      == CommandResult { exit_code: 2, stderr: "quilt: the list has no patches\n" }
  })
}

test "a reader that goes away ends the tool with 141" with scenarios {
  with_tool(() => {
    process = start_command("shirts")
    process.close_output()
    expect process.wait_for_exit(1m) == 141
  })
}
