// Turns a rule's statements into lines of Python, as far as the two ways of printing agree. They
// differ in how a call is written, and so in how the lines after it are run and are given up.
import ../code { Expression, Statement }
import ../compiler { Case }
import ../syntax { Comparison, Rule }
import ../terms { Shape }
import ./names { Namer }

// Each call nests the lines after it, and Python refuses more than 20 loops inside one another.
const max_calls = 16

// It also refuses more than 200 brackets inside one another.
const max_brackets = 50

// `arguments` has the function, and then its inputs.
pub data Call { arguments: Text, comment: Text }

pub type Line =
  | code(Text)
  | give_up_if(condition: Text)
  | for_each_answer(Call, outputs: List<Text>)  // Runs all of the lines after it on each.
  | yield_each_answer(Call)                     // This is always the last line.

// One Python function.
pub data Outline { name: Text, title: Text, parameters: List<Text>, lines: List<Line> }

// Adds a line of a function's body that's nested `depth` levels in it.
pub fn add_line(edit text: Text, depth: Int, line: Str) {
  for _ in 0..=depth { text.add("    ") }
  text.add(line)
  text.push('\n')
}

type Outliner {
  slot_names: List<Text>,
  filled: Size,  // How many slots have values so far.
  lines: List<Line> = [],
  hoisted_count: Size = 0,
}

// Returns the function for a rule, and then any that a long rule goes on in.
pub fn outlines_of(
  case: Case,
  name: Str,
  title: Str,
  function_names: [Text],
  edit namer: Namer,
) -> List<Outline> {
  var outliner = Outliner { slot_names: slot_names(case), filled: case.body.parameter_count }
  var current = outliner.start(name, title), outlines = List<Outline>(), call_count = 0
  for statement in case.body.statements {
    if call_count == max_calls {
      rest = outliner.start(namer.name("{name}_rest"), "The rest of {name}")
      call = Call.of(rest.name, rest.parameters, "The remaining premises")
      outlines.push(outliner.finish(replace(edit current, rest), :yield_each_answer(call)))
      call_count = 0
    }

    outliner.statement(statement, case.rule, function_names)
    if statement.operation is :call(_, _) { call_count += 1 }
  }

  results = case.body.results.map(each => outliner.expression(each))
  outlines.push(outliner.finish(current, :code("yield {tuple(results)}")))
  outlines
}

// Starts a function that's given each slot that has a value.
fn Outliner.start(self, name: Str, title: Str) -> Outline {
  Outline { name, title, parameters: @slot_names[..@filled], lines: [] }
}

// Gives the function the lines so far, and its last one.
fn Outliner.finish(edit self, take outline: Outline, take last: Line) -> Outline {
  @lines.push(last)
  Outline { ..outline, lines: replace(edit @lines, []) }
}

fn Outliner.statement(edit self, statement: Statement, rule: Rule, function_names: [Text]) {
  inputs = statement.inputs.map(input => @expression(input))
  outputs = copy @slot_names[@filled..@filled + statement.output_count]
  @filled += statement.output_count
  match statement.operation {
    :split(shape) => @split(inputs[0], shape, outputs)
    :compare(comparison) => {
      has_atom = statement.inputs.any(input => input is :number(_) | :compound(_, []))
      @lines.push(:give_up_if(violation(comparison, inputs[0], inputs[1], has_atom)))
    }
    :bind => @lines.push(:code("{outputs[0]} = {inputs[0]}"))
    :calculate(operator) => {
      @lines.push(:give_up_if("not are_numbers({inputs[0]}, {inputs[1]})"))
      @lines.push(:code("{outputs[0]} = {inputs[0]} {operator.symbol} {inputs[1]}"))
    }
    :call(function, premise) => {
      call = Call.of(function_names[function], inputs, rule.show_premise(rule.premises[premise]))
      @lines.push(:for_each_answer(call, outputs))
    }
  }
}

fn Call.of(function: Str, inputs: [Text], take comment: Text) -> Call {
  var arguments: Text = function
  for input in inputs { arguments.add(", {input}") }
  Call { arguments, comment }
}

fn Outliner.split(edit self, value: Str, shape: Shape, parts: [Text]) {
  match shape {
    :named(name) => {
      @lines.push(:give_up_if("not is_a({value}, \"{name}\", {parts.size})"))
      @lines.push(:code("_, {parts.join(", ")} = {value}"))
    }
    :list => {
      @lines.push(:give_up_if("not (parts := uncons({value}, {parts.size - 1}))"))
      @lines.push(:code("{parts.join(", ")} = parts"))
    }
    :empty_list => panic("a pattern with no variables is compared, and not split")
  }
}

// Returns the expression's text. A part that's too deep for one line gets a line of its own first.
fn Outliner.expression(edit self, expression: Expression, depth: Size = 0) -> Text {
  match expression {
    :slot(slot) => @slot_names[slot]
    :number(number) => "{number}"
    :compound(:empty_list, _) => "\"[]\""
    :compound(:named(name), []) => "\"{name}\""
    :compound(_, _) if depth == max_brackets => {
      value = @expression(expression)
      @hoisted_count += 1
      name = "deep{@hoisted_count}"
      @lines.push(:code("{name} = {value}"))
      name
    }
    :compound(shape, parts) => {
      texts = parts.map(part => @expression(part, depth + 1)).join(", ")
      if shape is :named(name) { "(\"{name}\", {texts})" } else { "cons({texts})" }
    }
  }
}

// A slot is named after the variable that it holds. Those begin with a capital or with _, so they
// can't hide a function or be mistaken for the other slots.
fn slot_names(case: Case) -> List<Text> {
  count = case.body.parameter_count + case.body.statements.sum(each => each.output_count)
  var names = List.filled_by(count, slot => "t{slot}"), namer = Namer.new()
  for variable, slot in case.body.slot_of {
    name = case.rule.variable_names[variable]
    names[slot] = if name.starts_with("_") { "_{slot}" } else { namer.name(name) }
  }

  names
}

pub fn tuple(items: [Text]) -> Text {
  if items is [only] { "({only},)" } else { "({items.join(", ")})" }
}

// Returns the condition under which the comparison doesn't hold. Python's == and != recurse, so
// they're only used where one side is an atom: a number, a bare name or [].
fn violation(comparison: Comparison, left: Str, right: Str, has_atom: Bool) -> Text {
  match comparison {
    :equal if has_atom => "{left} != {right}"
    :equal => "not are_equal({left}, {right})"
    :different if has_atom => "{left} == {right}"
    :different => "are_equal({left}, {right})"
    :at_most | :less | :at_least | :greater =>
      "not (are_numbers({left}, {right}) and {left} {comparison.symbol} {right})"
  }
}
