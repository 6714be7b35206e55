// Prints a rule of a program that remembers nothing. Each call is a loop over its answers.
import ./outline { Call, Outline, add_line, tuple }

// Defines `call`, the decorators and `search`.
pub const runtime: Str = embed "plain.py"

pub fn add_body(edit text: Text, function: Outline) {
  var loops = 0
  for line in function.lines {
    match line {
      :code(code) => add_line(edit text, loops, code)
      :give_up_if(condition) => {
        leave = if loops == 0 { "return" } else { "continue" }
        add_line(edit text, loops, "if {condition}: {leave}")
      }
      :for_each_answer(call, outputs) => {
        answer = start_loop(call, edit loops, edit text)
        if not outputs.is_empty() { add_line(edit text, loops, "{tuple(outputs)} = {answer}") }
      }
      :yield_each_answer(call) => {
        answer = start_loop(call, edit loops, edit text)
        add_line(edit text, loops, "yield {answer}")
      }
    }
  }
}

// Returns the expression that has each answer's values.
fn start_loop(call: Call, edit loops: Int, edit text: Text) -> Text {
  premise = "premise{loops + 1}"
  add_line(edit text, loops, "{premise} = call({call.arguments})  # {call.comment}")
  add_line(edit text, loops, "while (yield {premise}):")
  loops += 1
  "{premise}.outputs"
}
