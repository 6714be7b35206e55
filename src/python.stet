// Prints the generated code as Python. Each function is a generator, and each statement of the code
// is a few lines of it. No function runs a premise on Python's stack: it yields the call to
// `search`, which keeps a stack of its own.
//
// There are two ways to write a call, each with its own `search`. A program that remembers is
// printed by python/remembering.stet, and any other by python/plain.stet.
import ./compiler { Function, Program }
import ./python/names { Namer }
import ./python/outline { Outline, outlines_of }
import ./python/plain
import ./python/remembering
import ./syntax { Direction }
import ./terms { show_call }

// Describes terms, and has all that both ways of printing need.
const opening: Str = embed "python/opening.py"

pub fn print(program: Program) -> Text {
  var namer = Namer.new(), text = prelude_of(program)
  function_names = program.functions.map(function => namer.name(wanted_name(function)))
  for at, function in program.functions {
    name = function_names[at]
    match function.target {
      :direction(direction) => {
        case_names = function.cases.map(case => namer.name("{name}_{case.rule.name}"))
        text.add(dispatcher(name, direction, function.is_remembered, case_names))
        for index, case in function.cases {
          conclusion = show_call(direction.relation, case.rule.show_terms(case.rule.conclusion))
          title = "Rule {case.rule.name}, on line {case.rule.position.line}: {conclusion}"
          outlines = outlines_of(case, case_names[index], title, function_names, edit namer)
          add_functions(edit text, outlines, program)
        }
      }
      :example(index) => {
        title = program.entries[index].example.show()
        outlines = outlines_of(function.cases[0], name, title, function_names, edit namer)
        add_functions(edit text, outlines, program)
      }
    }
  }

  text
}

fn prelude_of(program: Program) -> Text {
  "{opening}\n\n{if program.is_remembering { remembering.runtime } else { plain.runtime }}"
}

// The function for typeof(in, in, out) is typeof_iio.
fn wanted_name(function: Function) -> Text {
  match function.target {
    :direction(direction) => {
      letters = direction.is_input.map(is_input => if is_input { "i" } else { "o" })
      "{direction.relation}_{letters.join("")}"
    }
    :example(at) => "example_{at + 1}"
  }
}

fn dispatcher(name: Str, direction: Direction, is_remembered: Bool, case_names: [Text]) -> Text {
  inputs = List.filled_by(direction.is_input.count(each => each), at => "in{at + 1}").join(", ")
  decorator = if is_remembered { "remembered" } else { "searched" }
  var text = "\n\n# {direction.show()}\n@{decorator}\ndef {name}({inputs}):\n"
  for case_name in case_names { text.add("    yield from {case_name}.body({inputs})\n") }
  if case_names.is_empty() { text.add("    yield from ()\n") }
  text
}

fn add_functions(edit text: Text, outlines: [Outline], program: Program) {
  for each in outlines {
    text.add("\n\n# {each.title}\n@searched\ndef {each.name}({each.parameters.join(", ")}):\n")
    if program.is_remembering {
      remembering.add_body(edit text, each)
    } else {
      plain.add_body(edit text, each)
    }
  }
}
