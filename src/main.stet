// The command line. Only this module reads files and prints.
import cli
import io
import ./compiler { Program, Rejected }
import ./python

// Turns inference rules into functions.
type Command =
  | code(file: cli.FileOrDash)  // print the functions, in Python

Command is cli.Cli

const exit_rejected: u8 = 2
const exit_output_lost: u8 = 4

// Prints what's wrong, and returns none, if the file can't be read or compiled.
fn load(file: cli.FileOrDash) -> Program? {
  contents = io.reader_or_stdin(file.path()).read_all() catch e {
    io.print_error("rulefn: {e}")
    return none
  }

  text = contents.utf8() else {
    io.print_error("{file.text()}: this file isn't UTF-8")
    return none
  }

  compiler.compile(text.trim_prefix("\u{feff}")) catch Rejected { complaints } {
    for each in complaints {
      io.print_error("{file.text()}:{each.position.line}:{each.position.column}: {each.message}")
      for detail in each.details { io.print_error("  {detail}") }
    }

    return none
  }
}

fn obey(command: Command) -> u8 {
  match command {
    :code(file) => {
      program = load(file) else return exit_rejected
      io.with_stdout(add => add(python.print(program)))
      0
    }
  }
}

fn main() -> u8 {
  command = cli.read<Command>("rulefn") catch e { return cli.report(e) }
  obey(command) catch e { io.report(exit_output_lost, "rulefn: output was lost: {e}") }
}
