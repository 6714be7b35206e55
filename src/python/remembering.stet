// Prints a rule of a program that remembers. Its search may come back to a premise after the rule
// has moved on, which a loop can't do. So what follows each call is a function of its outputs.
import ./outline { Call, Outline, add_line }

// Defines `call`, the decorators and `search`.
pub const runtime: Str = embed "remembering.py"

pub fn add_body(edit text: Text, function: Outline) {
  var depth = 0
  for line in function.lines {
    match line {
      :code(code) => add_line(edit text, depth, code)
      :give_up_if(condition) => add_line(edit text, depth, "if {condition}: return")
      :for_each_answer(call, outputs) => nest(call, outputs.join(", "), edit depth, edit text)
      :yield_each_answer(call) => {
        nest(call, "*outputs", edit depth, edit text)
        add_line(edit text, depth, "yield outputs")
      }
    }
  }

  // Each nested function is yielded to the search once it's been defined.
  for outer in reverse 0..depth { add_line(edit text, outer, "yield premise{outer + 1}") }
}

// Starts the function that's run on each of the call's answers.
fn nest(call: Call, parameters: Str, edit depth: Int, edit text: Text) {
  add_line(edit text, depth, "@call({call.arguments})  # {call.comment}")
  add_line(edit text, depth, "def premise{depth + 1}({parameters}):")
  depth += 1
}
