// The command line. Only this module reads files and prints.
import cli

// Turns inference rules into functions.
data Options {}

Options is cli.Cli

fn main() -> u8 {
  _ = cli.read<Options>("rulefn") catch e { return cli.report(e) }
  0
}
