import ./code { Statement }
import ./drafts { new_draft }
import ./python
import ./report { Options }

const sample: Str = embed "../examples/lambda.rules"
const likely_bytes = "()[]|,_-=<+*#' \n0aXG"

// Whatever the file holds, it's either rejected with a reason, or can be printed and run.
test "a damaged file never makes the program panic" (edits: [(u16, u8?); 2]) {
  var damaged = copy sample.bytes
  for (position, choice) in edits {
    at = Int(position) % damaged.size
    if choice is some(byte) {
      damaged[at] = likely_bytes.bytes[Int(byte) % likely_bytes.size]
    } else {
      _ = damaged.remove(at)
    }
  }

  program = compile(damaged.utf8_lossy()) catch Rejected { complaints } {
    expect complaints.size > 0
    return
  }

  expect python.print(program).contains("def ")
  expect report.run_examples(program, Options { steps: 500 }, _ => {}).size == program.entries.size
}

// Returns each rule's code, or else why the file was rejected.
fn outcome(text: Str) -> (List<List<Statement>>, List<Complaint>) {
  program = compile(text) catch Rejected { complaints } { return ([], complaints) }
  (program.functions.flat_map(function => function.cases.map(case => case.body.statements)), [])
}

test "the word covers every direction, and changes neither the code nor what's refused" {
  for seed in 0..500 {
    text = new_draft(seed, is_bounded: false).text()
    (first_line, rest) = text.cut('\n')
    marked = "{first_line} remembered\n{rest else ""}"
    expect outcome(marked) == outcome(text)

    program = compile(marked) catch Rejected(_) { continue }
    for function in program.functions {
      expect function.is_remembered
        == (function.target is :direction(direction)
          and first_line.starts_with("relation {direction.relation}("))
    }
  }
}
