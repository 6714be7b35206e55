import ./python
import ./report { Options }

const sample: Str = embed "../examples/lambda.rules"
const likely_bytes = "()[]|,_-=<+*#' \n0aXG"

// Whatever the file holds, it's either rejected with a reason, or can be printed and run.
test "a damaged file never makes the program panic" (edits: [(u16, u8?); 2]) {
  var damaged = copy sample.bytes
  for (position, choice) in edits {
    at = Int(position) % damaged.size
    if choice is some(byte) {
      damaged[at] = likely_bytes.bytes[Int(byte) % likely_bytes.size]
    } else {
      _ = damaged.remove(at)
    }
  }

  program = compile(damaged.utf8_lossy()) catch Rejected { complaints } {
    expect complaints.size > 0
    return
  }

  expect python.print(program).contains("def ")
  expect report.run_examples(program, Options { steps: 500 }, _ => {}).size == program.entries.size
}
