// The command's options, and the mistakes that can be made in them.
import server/scenarios { CommandResult, run_command }
import ../main { with_tool }

test "the quilt's size can be set, and one that's too small exits with 1" with scenarios {
  with_tool(() => {
    expect run_command("shirts --width 7 --height 9-20").stdout
      .starts_with("The quilt is 7 wide and 9 tall")
    expect run_command("shirts --width 1-3") == CommandResult {
      exit_code: 1,
      stderr: "quilt: these patches can't be sewn into a quilt that's 1-3 wide and 1-4096 tall\n",
    }
  })
}

test "a bad option exits with 2" with scenarios {
  option = each("--width 0", "--width 9-3", "--height 4097", "--height 3-x", "--effort -1")
  with_tool(() => { expect run_command("shirts {option}").exit_code == 2 })
}

test "an option that's given twice exits with 2, and is named" with scenarios {
  option = each("--width", "--height", "--sashing", "--border", "--effort")
  (first, second) = (each(" 6", "=6"), each(" 9", "=9", " 6"))
  with_tool(() => {
    ran = run_command(
      "{option}{first} {option}{second}",
      input: "patch plaid 3x3 red\npatch denim 3x3 blue\n",
    )
    expect ran.exit_code == 2 and ran.stdout == ""
    expect ran.stderr.contains("{option} was given twice")
  })
}

test "a frame's width has to be a whole number from 0 to 4096" with scenarios {
  (option, width) = (each("--sashing", "--border"), each("4097", "-1", "1.5", "2-3", "wide", ""))
  with_tool(() => {
    ran = run_command("shirts {option} {width}")
    expect ran.exit_code == 2 and ran.stdout == "" and ran.stderr.contains(option)
  })
}
