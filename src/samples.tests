// Rules that the tests of several modules use, and a way to run them. Each sample ends with a blank
// line, so more can follow it.
import ./compiler
import ./report { Options }

pub fn report_on(rules: Str, options: Options) -> Text {
  var lines = List<Text>()
  _ = report.run_examples(compiler.compile(rules), options, line => lines.push(line))
  lines.join("\n")
}

pub const addition = """
  relation add(in, in, out)

  --- Zero
  add(z, N, N)

  add(M, N, P)
  --- Succ
  add(s(M), N, s(P))
  """
  + "\n\n"

// A pair can't be recovered from its first part, so this can't run backward.
pub const first = """
  relation first(in, out)

  --- First
  first(pair(A, B), A)
  """
  + "\n\n"
