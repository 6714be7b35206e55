// These tests run the real main on a simulated machine.
import server/scenarios { CommandResult, run_command, write_file }
import ./samples { addition, first }

fn with_tool(scene: fn()) { scenarios.run(main, autostart: false, files: [], scene) }

test "code prints the functions of a file, or of standard input" with scenarios {
  with_tool(() => {
    write_file("add.rules", addition)
    printed = run_command("code add.rules")
    expect printed.exit_code == 0 and printed.stdout.contains("def add_iio(in1, in2):")
    expect run_command("code -", input: "\u{feff}" + addition) == printed
  })
}

test "a refused rule is explained, and no code is printed" with scenarios {
  with_tool(() => {
    write_file("first.rules", first + "example first(P, a)")
    expect run_command("code first.rules") == CommandResult {
      exit_code: 2,
      stderr: "first.rules:6:9: this example has no workable order: nothing can supply P\n"
        + "  first(P, a) can't run as first(out, in), where nothing can supply B in rule First\n",
    }
  })
}

test "a file that can't be read or parsed is reported" with scenarios {
  with_tool(() => {
    expect run_command("code x")
      == CommandResult { exit_code: 2, stderr: "rulefn: \"x\": no such file or folder\n" }
    write_file("x", [u8(0xff)])
    expect run_command("code x")
      == CommandResult { exit_code: 2, stderr: "x: this file isn't UTF-8\n" }
    write_file("x", "relation p(up)")
    expect run_command("code x")
      == CommandResult { exit_code: 2, stderr: "x:1:12: expected in or out\n" }
  })
}
