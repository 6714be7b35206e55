import ./code { Statement }
import ./drafts { new_draft }
import ./python
import ./report { Options }
import ./samples { complaints_about }

const sample: Str = embed "../examples/lambda.rules"
const likely_bytes = "()[]|,_-=<+*#' \n0aXG"

// Whatever the file holds, it's either rejected with a reason, or can be printed and run.
test "a damaged file never makes the program panic" (edits: [(u16, u8?); 2]) {
  var damaged = copy sample.bytes
  for (position, choice) in edits {
    at = Int(position) % damaged.size
    if choice is some(byte) {
      damaged[at] = likely_bytes.bytes[Int(byte) % likely_bytes.size]
    } else {
      _ = damaged.remove(at)
    }
  }

  program = compile(damaged.utf8_lossy()) catch Rejected { complaints } {
    expect complaints.size > 0
    return
  }

  expect python.print(program).contains("def ")
  expect report.run_examples(program, Options { steps: 500 }, _ => {}).size == program.entries.size
}

fn code_of_each_rule(program: Program) -> List<List<Statement>> {
  program.functions.flat_map(function => function.cases.map(case => case.body.statements))
}

// Returns the premises that each rule of the function calls, in the order that it calls them.
fn order_of_calls(function: Function) -> List<List<Size>> {
  function.cases.map(case => case.body.statements.filter_map(statement => {
    if statement.operation is :call(_, premise) { premise } else { none }
  }))
}

test "the word covers every direction, and only changes what's passed round a loop" {
  for seed in 0..500 {
    draft = new_draft(seed, is_bounded: false)
    text = draft.text()
    (first_line, rest) = text.cut('\n')
    marked = "{first_line} remembered\n{rest else ""}"
    name = draft.marks[0].0
    is_in_loop = draft.rules.any(rule => {
      rule.conclusion.name == name and rule.premises.any(each => draft.leads_to(each.name, name))
    })

    expect complaints_about(marked) == complaints_about(text)
    program = compile(marked) catch Rejected(_) { continue }
    plain = compile(text)
    if not is_in_loop {
      expect code_of_each_rule(program) == code_of_each_rule(plain)
    }

    for function in program.functions {
      if plain.functions.first_where(each => each.target == function.target) is some(before) {
        expect order_of_calls(function) == order_of_calls(before)
      }

      expect function.is_remembered
        == (function.target is :direction(direction)
          and first_line.starts_with("relation {direction.relation}("))
    }
  }
}
