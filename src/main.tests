// These tests run the real main on a simulated machine.
import server/scenarios { CommandResult, run_command, start_command }

const shirts = "patch plaid 4x3 red upright\npatch denim 3x2 blue\npatch linen 6x1 white\n"

fn with_tool(scene: fn()) {
  scenarios.run(main, autostart: false, files: [("shirts", shirts)], scene)
}

test "the list comes from a file or from standard input" with scenarios {
  with_tool(() => {
    from_file = run_command("shirts")
    expect from_file == CommandResult { stdout: "The patches cover 24 squares.\n" }
    expect run_command("", input: shirts) == from_file
    expect run_command("-", input: shirts) == from_file
  })
}

test "input that can't be used exits with 2" with scenarios {
  with_tool(() => {
    expect run_command("x")
      == CommandResult { exit_code: 2, stderr: "quilt: \"x\": no such file or folder\n" }
    expect run_command("", input: "")
      == CommandResult { exit_code: 2, stderr: "quilt: the list has no patches\n" }
  })
}

test "a reader that goes away ends the tool with 141" with scenarios {
  with_tool(() => {
    process = start_command("shirts")
    process.close_output()
    expect process.wait_for_exit(1m) == 141
  })
}
