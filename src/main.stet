// quilt [FILE]
//
// Reads a list of patches, and says how much they cover.
import cli
import io
import system
import ./basket

// Packs patches into a quilt that can be sewn with straight seams.
data Options {
  file: cli.FileOrDash?,  // the list of patches, which is otherwise read from standard input
}

Options is cli.Cli { file as "FILE" }

table Failure | exit_code: u8 {
  bad_input   | 2
  lost_output | 3
}

fn report(failure: Failure, message: Str) -> u8 {
  io.report(failure.exit_code, "quilt: {system.unquoted_line(message)}")
}

fn main() -> u8 {
  options = cli.read<Options>("quilt") catch e { return cli.report(e) }
  list = io.reader_or_stdin(options.file?.path()).read_all() catch e {
    return report(:bad_input, "{e}")
  }

  wanted = basket.parse(list) catch e { return report(:bad_input, e.message()) }
  output = "The patches cover {wanted.area()} squares.\n"
  io.with_stdout(add => add(output)) catch e {
    return report(:lost_output, "the output is incomplete: {e.text()}")
  }

  0
}
