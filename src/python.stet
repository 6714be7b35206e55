// Prints the generated code as Python. Each function is a generator, and each statement of the code
// is a few lines of it. No function runs a premise on Python's stack: it yields the call to
// `search` in prelude.py, which keeps a stack of its own.
//
// A program that remembers has the `search` of remembering.py. That may come back to a premise
// after its rule has moved on, which a loop can't do, so there a nested function takes each loop's
// place.
import ./code { Expression }
import ./compiler { Case, Function, Program }
import ./syntax { Comparison, Direction }
import ./terms { Shape, show_call }

const prelude: Str = embed "prelude.py"
const remembering_prelude: Str = embed "remembering.py"
const term_helpers: Str = embed "terms.py"

// Python refuses more than 20 loops, or 200 brackets, inside one another.
const max_loops = 16
const max_brackets = 50

// Gives out names that Python accepts, and none of them twice.
type Namer { taken: Set<Text> = Set.of(["True", "False", "None"]) }

fn Namer.name(edit self, wanted: Str) -> Text {
  var base = ""
  for c in wanted.chars {
    base.push_char(if c is 'a'..='z' | 'A'..='Z' | '0'..='9' { c } else { '_' })
  }

  var name = copy base, number = 1
  while not @taken.add(name) {
    number += 1
    name = "{base}_{number}"
  }

  name
}

pub fn print(program: Program) -> Text {
  var namer = Namer {}, text = prelude_of(program)
  function_names = program.functions.map(function => namer.name(wanted_name(function)))
  for at, function in program.functions {
    name = function_names[at]
    match function.target {
      :direction(direction) => {
        case_names = function.cases.map(case => namer.name("{name}_{case.rule.name}"))
        text.add(dispatcher(name, direction, function.is_remembered, case_names))
        for index, case in function.cases {
          conclusion = show_call(direction.relation, case.rule.show_terms(case.rule.conclusion))
          title = "Rule {case.rule.name}, on line {case.rule.position.line}: {conclusion}"
          text.add(print_case(case_names[index], title, case, function_names, program, edit namer))
        }
      }
      :example(index) => {
        title = program.entries[index].example.show()
        text.add(print_case(name, title, function.cases[0], function_names, program, edit namer))
      }
    }
  }

  text
}

fn prelude_of(program: Program) -> Text {
  "{if program.is_remembering { remembering_prelude } else { prelude }}\n\n{term_helpers}"
}

// The function for typeof(in, in, out) is typeof_iio.
fn wanted_name(function: Function) -> Text {
  match function.target {
    :direction(direction) => {
      letters = direction.is_input.map(is_input => if is_input { "i" } else { "o" })
      "{direction.relation}_{letters.join("")}"
    }
    :example(at) => "example_{at + 1}"
  }
}

fn dispatcher(name: Str, direction: Direction, is_remembered: Bool, case_names: [Text]) -> Text {
  inputs = List.filled_by(direction.is_input.count(each => each), at => "in{at + 1}").join(", ")
  decorator = if is_remembered { "remembered" } else { "searched" }
  var text = "\n\n# {direction.show()}\n@{decorator}\ndef {name}({inputs}):\n"
  for case_name in case_names { text.add("    yield from {case_name}.body({inputs})\n") }
  if case_names.is_empty() { text.add("    yield from ()\n") }
  text
}

// Writes the Python for one rule.
type Writer {
  slot_names: List<Text>,
  is_remembering: Bool,
  text: Text = "",
  loops: Size = 0,  // How many loops the next line is in.
  hoisted_count: Size = 0,
}

fn print_case(
  name: Str,
  title: Str,
  case: Case,
  function_names: [Text],
  program: Program,
  edit namer: Namer,
) -> Text {
  var writer = Writer { slot_names: slot_names(case), is_remembering: program.is_remembering }
  var filled = case.body.parameter_count
  writer.start_function(name, title, filled)
  for statement in case.body.statements {
    if writer.loops == max_loops {
      rest = namer.name("{name}_rest")
      known = copy writer.slot_names[..filled]
      writer.pass_on(rest, known, "The remaining premises")
      writer.start_function(rest, "The rest of {name}", filled)
    }

    inputs = statement.inputs.map(input => writer.expression(input))
    outputs = copy writer.slot_names[filled..filled + statement.output_count]
    filled += statement.output_count
    match statement.operation {
      :split(shape) => writer.split(inputs[0], shape, outputs)
      :compare(comparison) => {
        has_atom = statement.inputs.any(input => input is :number(_) | :compound(_, []))
        writer.give_up_if(violation(comparison, inputs[0], inputs[1], has_atom))
      }
      :bind => writer.line("{outputs[0]} = {inputs[0]}")
      :calculate(operator) => {
        writer.give_up_if("not are_numbers({inputs[0]}, {inputs[1]})")
        writer.line("{outputs[0]} = {inputs[0]} {operator.symbol} {inputs[1]}")
      }
      :call(function, premise) => {
        comment = case.rule.show_premise(case.rule.premises[premise])
        writer.start_loop(function_names[function], inputs, outputs, comment)
      }
    }
  }

  results = case.body.results.map(each => writer.expression(each))
  writer.end_function(tuple(results))
  take writer.text
}

// A slot is named after the variable that it holds. Those begin with a capital or with _, so they
// can't hide a function or be mistaken for the other slots.
fn slot_names(case: Case) -> List<Text> {
  count = case.body.parameter_count + case.body.statements.sum(each => each.output_count)
  var names = List.filled_by(count, slot => "t{slot}"), namer = Namer {}
  for variable, slot in case.body.slot_of {
    name = case.rule.variable_names[variable]
    names[slot] = if name.starts_with("_") { "_{slot}" } else { namer.name(name) }
  }

  names
}

fn tuple(items: [Text]) -> Text {
  if items is [only] { "({only},)" } else { "({items.join(", ")})" }
}

// Returns the condition under which the comparison doesn't hold. Python's == and != recurse, so
// they're only used where one side is an atom: a number, a bare name or [].
fn violation(comparison: Comparison, left: Str, right: Str, has_atom: Bool) -> Text {
  match comparison {
    :equal if has_atom => "{left} != {right}"
    :equal => "not are_equal({left}, {right})"
    :different if has_atom => "{left} == {right}"
    :different => "are_equal({left}, {right})"
    :at_most | :less | :at_least | :greater =>
      "not (are_numbers({left}, {right}) and {left} {comparison.symbol} {right})"
  }
}

fn Writer.start_function(edit self, name: Str, title: Str, parameter_count: Size) {
  parameters = @slot_names[..parameter_count].join(", ")
  @text.add("\n\n# {title}\n@searched\ndef {name}({parameters}):\n")
}

// Yields the answer, and closes each loop.
fn Writer.end_function(edit self, answer: Str) {
  @line("yield {answer}")
  while @loops > 0 {
    @loops -= 1
    if @is_remembering { @line("yield premise{@loops + 1}") }
  }
}

// Starts a loop over the function's answers, which names each one's values `outputs`.
fn Writer.start_loop(edit self, function: Str, inputs: [Text], outputs: [Text], comment: Str) {
  premise = "premise{@loops + 1}"
  arguments = inputs.map(input => ", {input}").join("")
  if @is_remembering {
    @line("@call({function}{arguments})  # {comment}")
    @line("def {premise}({outputs.join(", ")}):")
    @loops += 1
  } else {
    @line("{premise} = call({function}{arguments})  # {comment}")
    @line("while (yield {premise}):")
    @loops += 1
    if not outputs.is_empty() { @line("{tuple(outputs)} = {premise}.outputs") }
  }
}

// Yields each of the function's answers as it is.
fn Writer.pass_on(edit self, function: Str, inputs: [Text], comment: Str) {
  @start_loop(function, inputs, if @is_remembering { ["*outputs"] } else { [] }, comment)
  @end_function(if @is_remembering { "outputs" } else { "premise{@loops}.outputs" })
}

fn Writer.line(edit self, line: Str) { @text.add("{"    ".repeat(@loops + 1)}{line}\n") }

fn Writer.give_up_if(edit self, condition: Str) {
  @line("if {condition}: {if @loops == 0 or @is_remembering { "return" } else { "continue" }}")
}

fn Writer.split(edit self, value: Str, shape: Shape, parts: [Text]) {
  match shape {
    :named(name) => {
      @give_up_if("not is_a({value}, \"{name}\", {parts.size})")
      @line("_, {parts.join(", ")} = {value}")
    }
    :list => {
      @give_up_if("not (parts := uncons({value}, {parts.size - 1}))")
      @line("{parts.join(", ")} = parts")
    }
    :empty_list => panic("a pattern with no variables is compared, and not split")
  }
}

// Returns the expression's text. A part that's too deep for one line gets a line of its own first.
fn Writer.expression(edit self, expression: Expression, depth: Size = 0) -> Text {
  match expression {
    :slot(slot) => @slot_names[slot]
    :number(number) => "{number}"
    :compound(:empty_list, _) => "\"[]\""
    :compound(:named(name), []) => "\"{name}\""
    :compound(_, _) if depth == max_brackets => {
      value = @expression(expression)
      @hoisted_count += 1
      name = "deep{@hoisted_count}"
      @line("{name} = {value}")
      name
    }
    :compound(shape, parts) => {
      texts = parts.map(part => @expression(part, depth + 1)).join(", ")
      if shape is :named(name) { "(\"{name}\", {texts})" } else { "cons({texts})" }
    }
  }
}
