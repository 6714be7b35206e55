// The command line. Only this module reads files and prints.
import cli
import io
import ./compiler { Program, Rejected }
import ./python
import ./report { Options, Verdict }

// Turns inference rules into functions.
type Command =
  | code(file: cli.FileOrDash)          // print the functions, in Python
  | run(file: cli.FileOrDash, Options)  // run the examples, and show how each answer was derived

Command is cli.Cli

const exit_failed: u8 = 1
const exit_rejected: u8 = 2
const exit_undecided: u8 = 3
const exit_output_lost: u8 = 4

// Prints what's wrong, and returns none, if the file can't be read or compiled.
fn load(file: cli.FileOrDash) -> Program? {
  contents = io.reader_or_stdin(file.path()).read_all() catch e {
    io.print_error("rulefn: {e}")
    return none
  }

  text = contents.utf8() else {
    io.print_error("{file.text()}: this file isn't UTF-8")
    return none
  }

  compiler.compile(text.trim_prefix("\u{feff}")) catch Rejected { complaints } {
    for each in complaints {
      io.print_error("{file.text()}:{each.position.line}:{each.position.column}: {each.message}")
      for detail in each.details { io.print_error("  {detail}") }
    }

    return none
  }
}

fn exit_code(verdicts: [Verdict]) -> u8 {
  // A script can't take an undecided example for one that passed, or for one that failed.
  claim (result == 0) == every verdict in verdicts { verdict == :passed }
  claim (result == exit_failed) == any verdict in verdicts { verdict == :failed }

  if verdicts.has(:failed) {
    exit_failed
  } else if verdicts.has(:undecided) {
    exit_undecided
  } else {
    0
  }
}

fn obey(command: Command) -> u8 {
  match command {
    :code(file) => {
      program = load(file) else return exit_rejected
      io.with_stdout(add => add(python.print(program)))
      0
    }
    :run(file, options) => {
      program = load(file) else return exit_rejected
      var verdicts = List<Verdict>()
      io.with_stdout(add => {
        verdicts = report.run_examples(program, options, line => add("{line}\n"))
      })

      exit_code(verdicts)
    }
  }
}

fn main() -> u8 {
  command = cli.read<Command>("rulefn") catch e { return cli.report(e) }
  obey(command) catch e { io.report(exit_output_lost, "rulefn: output was lost: {e}") }
}
