// What the command prints of a quilt: its parts, its verdict and its advice.
import random
import server/scenarios { CommandResult, run_command }
import ../main { list_of, with_tool }
import ../model
import ../reader
import ../samples

test "one patch needs no sewing" with scenarios {
  with_tool(() => {
    printed = run_command("", input: "patch a 2x3 red upright").stdout
    expect printed.starts_with("The quilt is 2 wide and 3 tall, and needs no filler.\n")
    expect printed.ends_with("\nThere's nothing to sew.\n")
  })
}

test "the drawing, the table and the sewing order all show one quilt" (seed: u32) with scenarios {
  var rng = random.new(seed)
  (count, side) = [(4, 3), (12, 9), (35, 4), (12, 300)][rng.below(4)]
  var wanted = samples.random_basket(edit rng, count, side)
  for edit patch in wanted.patches { patch.color = ["red", "blue", "aquamarine"][rng.below(3)] }
  rule = if rng.below(2) == 0 { "apart p0 {wanted.patches[0].color}" } else { "" }
  (narrowest, shortest) = (1 + rng.below(2 * side), 1 + rng.below(2 * side))
  widest = narrowest + side + rng.below(4 * side)

  with_tool(() => {
    options = "--effort 0 --width {narrowest}-{widest} --height {shortest}-"
    quilt = reader.read_back(run_command(options, input: list_of(wanted) + rule).stdout, wanted)
    expect narrowest <= quilt.width <= widest and shortest <= quilt.height
  })
}

// With no effort, it's often stopped before it has found the best.
test "it only prints that no layout needs less when none does" (seed: u32) with scenarios {
  var rng = random.new(seed)
  wanted = samples.random_basket(edit rng, 6, 20)
  with_tool(() => {
    quilt = reader.read_back(run_command("--effort 0", input: list_of(wanted)).stdout, wanted)
    if not quilt.verdict.starts_with("That's the least that was found") {
      expect model.smallest_quilts(wanted.patches).map(size => size.0 * size.1).min()
        == quilt.width * quilt.height
    }
  })
}

test "a search that was cut short doesn't pass for one that finished" with scenarios {
  list = List.filled_by(21, i => "patch p{i} {i + 60}x{i + 60} red\n").join("")
  with_tool(() => {
    for options in ["--effort 0", "--effort 0 --width 300-"] {
      expect run_command(options, input: list).stdout.lines()[1]
        == "That's the least that was found, and a higher --effort may find less."
    }

    expect run_command("--effort 0 --width 324 --height 324", input: list) == CommandResult {
      exit_code: 1,
      stderr: "quilt: no layout was found for a quilt that's 324 wide and 324 tall, but a higher --effort may find one\n",
    }
  })
}

test "a long strip comes with advice, which gives a squarer quilt" with scenarios {
  list = List.filled_by(7, i => "patch p{i} 3x2 red upright\n").join("")
  with_tool(() => {
    expect run_command("", input: list).stdout.lines()[..2] == [
      "The quilt is 3 wide and 14 tall, and needs no filler.",
      "For a squarer quilt, try --width 5- --height 5-",
    ]

    expect run_command("--width 5- --height 5-", input: list).stdout.lines()[..3] == [
      "The quilt is 6 wide and 8 tall, and needs 6 squares of filler.",
      "No layout of a size that you allowed needs less.",
      "",
    ]
  })
}

const advised_pattern = """
  The quilt is 9 wide and 2 tall, and needs no filler.
  For a squarer quilt, try --width 3- --height 3-

  ┌───────────────────────────┬───────┐
  │             A             │   B   │
  │          scouts           │  bib  │
  │           green           │ white │
  └───────────────────────────┴───────┘

  Piece  Name    Color  Size  Column  Row
  A      scouts  green  7x2        1    1  upright
  B      bib     white  2x2        8    1

  Sewing order
  1. Sew B (bib) to the right of A (scouts) with a seam of 2, to make the quilt (9x2).

  """

test "a strip that's long across comes with advice too" with scenarios {
  with_tool(() => {
    expect run_command("", input: "patch scouts 7x2 green upright\npatch bib 2x2 white\n")
      == CommandResult { stdout: advised_pattern }
  })
}

test "the advice for a squarer quilt allows for sashing and a border" with scenarios {
  list = List.filled_by(7, i => "patch p{i} 30x20 red upright\n").join("")
  with_tool(() => {
    expect run_command("--sashing 2 --border 1", input: list).stdout.lines()[..3] == [
      "The quilt is 36 wide and 158 tall, and needs 1,488 squares of filler.",
      "No layout needs less.",
      "For a squarer quilt, try --width 61- --height 61-",
    ]

    expect run_command("--sashing 2 --border 1 --width 61- --height 61-", input: list).stdout
      .starts_with("The quilt is 68 wide and 92 tall")
  })
}
