// The command, on lists with a # in them.
import server/scenarios { CommandResult, run_command }
import ../main { refusal, with_tool }

test "a # can't hide upright, or take a patch out of its color" with scenarios {
  with_tool(() => {
    expect run_command(
      "--width 6",
      input: "patch bib 2x2 white\npatch jersey 4x6 blue #12 upright\n",
    ) == refusal("line 2: upright is in the comment, so put it before the # or take it out")
    expect run_command("", input: "patch plaid 2x2 red#old\npatch gingham 2x2 red\napart red red\n")
      == refusal(
        "line 1: the color red#old has a # in it, and a comment needs a space before its #"
      )
  })
}

const jersey_pattern = """
  The quilt is 4 wide and 6 tall, and needs no filler.

  ┌───────────────┐
  │               │
  │               │
  │               │
  │               │
  │       A       │
  │   jersey#12   │
  │     blue      │
  │               │
  │               │
  │               │
  │               │
  └───────────────┘

  Piece  Name       Color  Size  Column  Row
  A      jersey#12  blue   4x6        1    1  upright

  There's nothing to sew.

  """

test "a name may hold a #, and other comments may say upright" with scenarios {
  list = "# keep the jersey upright\npatch jersey#12 4x6 blue upright  #12 must stay upright\n"
  with_tool(() => {
    expect run_command("", input: list) == CommandResult { stdout: jersey_pattern }
  })
}
