// Rules that the tests of several modules use, and ways to run them. Each sample ends with a blank
// line, so more can follow it.
import ./compiler { Rejected }
import ./refusals { Complaint }
import ./report { Options }

// Returns what the command says against the file, which is nothing if it's accepted.
pub fn complaints_about(rules: Str) -> List<Complaint> {
  _ = compiler.compile(rules) catch Rejected { complaints } { return complaints }
  []
}

// Returns each complaint after its line number, and then its details.
pub fn complaint_lines(rules: Str) -> List<Text> {
  complaints_about(rules).flat_map(each => ["{each.position.line}: {each.message}"] + each.details)
}

pub fn report_on(rules: Str, options: Options) -> Text {
  var lines = List<Text>()
  _ = report.run_examples(compiler.compile(rules), options, line => lines.push(line))
  lines.join("\n")
}

pub const addition = """
  relation add(in, in, out)

  --- Zero
  add(z, N, N)

  add(M, N, P)
  --- Succ
  add(s(M), N, s(P))
  """
  + "\n\n"

// A pair can't be recovered from its first part, so this can't run backward.
pub const first = """
  relation first(in, out)

  --- First
  first(pair(A, B), A)
  """
  + "\n\n"
