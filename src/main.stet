// quilt [FILE] [--width N] [--height N] [--sashing N] [--border N] [--effort N]
//
// Reads a list of patches, and prints a layout for them and the order in which to sew it.
import cli
import io
import system
import ./bounds { Bounds }
import ./framing { Framing }
import ./goal { Effort, Goal, NoLayout }
import ./instructions
import ./packer
import ./parser
import ./rect { Offset }
import ./swapping

// Packs patches into a quilt that can be sewn with straight seams.
// Each line of the list is one of these:
//   patch NAME WIDTHxHEIGHT COLOR
//   patch NAME WIDTHxHEIGHT COLOR upright
//   apart NAME-OR-COLOR NAME-OR-COLOR
//   swap NAME NAME
data Options {
  file: cli.FileOrDash?,  // the list of patches, which is otherwise read from standard input
  width: Bounds?,  // the quilt's width in squares, such as 40, 30-40, or 30- for at least 30
  height: Bounds?,  // the quilt's height in squares, such as 40, 30-40, or 30- for at least 30
  sashing: Offset = 0,  // the least width of plain strips between and round the patches, in squares
  border: Offset = 0,  // the least width of a border round the outside, in squares
  effort: Effort = 2,  // how hard to search, where 10 takes about a second on four cores
}

Options is cli.Cli {
  file as "FILE",
  width as "--width SQUARES",
  height as "--height SQUARES",
  sashing as "--sashing SQUARES",
  border as "--border SQUARES"
}

table Failure | exit_code: u8 {
  no_layout   | 1
  bad_input   | 2
  lost_output | 3
}

fn report(failure: Failure, message: Str) -> u8 {
  io.report(failure.exit_code, "quilt: {system.unquoted_line(message)}")
}

fn describe(goal: Goal) -> Text {
  size = "a quilt that's {goal.width} wide and {goal.height} tall"
  match (goal.framing.sashing, goal.framing.border) {
    (0, 0) => size
    (sashing, 0) => "{size}, with sashing of {sashing}"
    (0, border) => "{size}, with a border of {border}"
    (sashing, border) => "{size}, with sashing of {sashing} and a border of {border}"
  }
}

fn explain(reason: NoLayout, goal: Goal) -> Text {
  match reason {
    :impossible => "these patches can't be sewn into {describe(goal)}"
    :gave_up => "no layout was found for {describe(goal)}, but a higher --effort may find one"
  }
}

fn main() -> u8 {
  options = cli.read<Options>("quilt", reject_repeats: true) catch e { return cli.report(e) }
  list = io.reader_or_stdin(options.file?.path()).read_all() catch e {
    return report(:bad_input, "{e}")
  }

  wanted = parser.parse(list) catch e { return report(:bad_input, e.message()) }
  goal = Goal {
    width: options.width else Bounds {},
    height: options.height else Bounds {},
    effort: options.effort,
    framing: Framing { sashing: options.sashing, border: options.border },
  }

  packing = packer.pack(wanted, goal) catch e {
    return match e {
      NoLayout(reason) => report(:no_layout, explain(reason, goal))
      swapping.BadSwap(swap) => report(:bad_input, swap.message())
    }
  }

  output = instructions.write(wanted, goal, packing)
  io.with_stdout(add => add(output)) catch e {
    return report(:lost_output, "the output is incomplete: {e.text()}")
  }

  0
}
