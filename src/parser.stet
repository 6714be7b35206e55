// Reads a file of relations, rules and examples. It also checks that every relation that's used has
// been declared, with that many positions.
import scan { Position, Scanner }
import ./syntax {
  Comparison, Direction, Example, Expectation, Operator, Predicate, Premise, Relation, Rule,
  Standard,
}
import ./term_parser { Scope, name_bytes, parse_name, parse_term, skip_spaces, spaces }
import ./terms { Term }

const bar = "---"
const rule_name_bytes = ascii_set_where(c => c is '!'..='~' and c != '#')

type Parser {
  input: Scanner,
  lines: scan.LineIndex,
  standard: Standard = Standard { relations: Map(), examples: [] },
  rule_names: Set<(Text, Text)> = Set(),  // Each has a relation's name, and then a rule's.
}

data Operand { term: Term, start: Size }

// The word or two that begin anything but a rule.
type Keyword =
  | relation
  | example(Expectation)
  | unique_counterexample  // This is only recognized so that it can be rejected.

fn Keyword.of(words: Str) -> Keyword? {
  match words {
    "relation" => :relation
    "unique counterexample" => :unique_counterexample
    else => :example(try Expectation.all.first_where(each => each.keyword == words))
  }
}

// Reads a keyword, if one starts here. Two words only make one if they're on the same line, so
// `unique` alone is a name like any other.
fn eat_keyword(edit input: Scanner) -> Keyword? {
  var ahead = copy input, words = parse_name(edit ahead)
  if Keyword.of(words) is none {
    skip_spaces(edit ahead)
    words.add(" {parse_name(edit ahead)}")
  }

  keyword = try Keyword.of(words)
  input = ahead
  keyword
}

pub fn parse(contents: Str) -> Standard {
  text = contents.replace("\r\n", "\n").replace("\r", "\n")
  var parser = Parser { input: term_parser.new_scanner(text), lines: scan.LineIndex.new(text) }
  while parser.input.skip_to_token() is not none {
    parser.parse_item() catch TooDeep(_) { fail parser.input.error("terms nest too deeply here") }
  }

  take parser.standard
}

fn Parser.parse_item(edit self) {
  start = @input.offset()
  match eat_keyword(edit @input) {
    some(:relation) => @parse_relation()
    some(:example(expectation)) => @parse_example(expectation)
    some(:unique_counterexample) => fail @input.error_at(start, "a counterexample can't be unique")
    none => @parse_rule()
  }
}

fn Parser.position(self) -> Position { @lines.position(@input.offset()) }

fn Parser.is_at_keyword(self) -> Bool {
  var ahead = copy @input
  eat_keyword(edit ahead) is not none
}

fn Parser.eat_name(edit self, name: Str) -> Bool {
  var ahead = copy @input
  parse_name(edit ahead) == name and @input.eat(name)
}

fn Parser.end_line(edit self) {
  skip_spaces(edit @input)
  if not @input.eat("\n") and not @input.is_at_end() {
    fail @input.error("expected the end of the line")
  }
}

// Reads `typeof(in, in, out)`, and perhaps `remembered`. A relation is declared once for each
// direction that's marked.
fn Parser.parse_relation(edit self) {
  skip_spaces(edit @input)
  start = @input.offset()
  if @input.peek_byte() is not some('a'..='z') {
    fail @input.error("expected a relation's name, which begins with a small letter")
  }

  name = parse_name(edit @input)
  if Keyword.of(name) is not none { fail @input.error_at(start, "{name} is a keyword") }
  is_input = @parse_marks()
  skip_spaces(edit @input)
  is_remembered = @eat_name("remembered")
  @end_line()

  arity = is_input.size
  edit relation = @standard.relations.get_or_insert(name, Relation { arity, marked: [] })
  if relation.arity != arity {
    fail @input.error_at(start, wrong_arity(name, relation, arity))
  }

  if is_remembered { relation.is_remembered = true }
  _ = relation.marked.push_unique(Direction { relation: name, is_input })
}

fn Parser.parse_marks(edit self) -> List<Bool> {
  @input.expect_token("(")
  var is_input = List<Bool>()
  loop {
    if @input.eat_keyword("in", name_bytes) {
      is_input.push(true)
    } else if @input.eat_keyword("out", name_bytes) {
      is_input.push(false)
    } else {
      fail @input.error("expected in or out")
    }

    if @input.eat_token(")") { return is_input }
    if not @input.eat_token(",") { fail @input.error("expected , or )") }
  }
}

fn wrong_arity(name: Str, relation: Relation, found: Int) -> Text {
  "{name} has {relation.arity.with_noun("position", "positions")}, not {found}"
}

fn Parser.parse_example(edit self, expectation: Expectation) {
  skip_spaces(edit @input)
  start = @input.offset()
  position = @position()
  var scope = Scope.new()
  premises = @parse_premise_line(edit scope)

  // If a rule came next, a stray comma might have taken that rule's first line.
  has_several_lines = @input.text_since(start).trim_end().has('\n')
  if has_several_lines and @continues() and not @is_at_keyword() {
    fail @input.error("expected a blank line after an example of several lines")
  }

  var conclusion = List<Term>()
  for variable, name in scope.names {
    if name != "_" { conclusion.push(:variable(variable)) }
  }

  if expectation == :one_answer and conclusion.is_empty() {
    fail @input.error_at(start, "a unique example needs a named variable")
  }

  rule = Rule { name: "example", position, variable_names: scope.names, premises, conclusion }
  @standard.examples.push(Example { rule, expectation })
}

// Reads lines of premises, a bar with the rule's name, and the conclusion. A rule has no blank line
// in it and has one after it, so that a stray line can't become a premise of the next rule.
fn Parser.parse_rule(edit self) {
  var scope = Scope.new(), premises = List<Premise>()
  while not @input.rest.starts_with(bar) {
    premises.append(@parse_premise_line(edit scope))
    if not @continues() {
      fail @input.error("expected {bar} and a rule's name below the premises")
    }
  }

  @input.skip_while("-")
  skip_spaces(edit @input)
  name_start = @input.offset()
  position = @position()
  name: Text = @input.eat_while(rule_name_bytes)
  if name.is_empty() { fail @input.error("expected the rule's name after the bar") }
  @end_line()

  if not @continues() { fail @input.error("expected a conclusion below the bar") }
  (relation, conclusion) = @parse_conclusion(edit scope)
  if @continues() {
    fail @input.error("expected a blank line after the conclusion")
  }

  if not @rule_names.add((relation, name)) {
    fail @input.error_at(name_start, "{relation} already has a rule named {name}")
  }

  rule = Rule { name, position, variable_names: scope.names, premises, conclusion }
  @standard.relations[relation].rules.push(rule)
}

// At the start of a line, skips any lines of comment, and returns whether the paragraph goes on.
fn Parser.continues(edit self) -> Bool {
  loop {
    @input.skip_while(spaces)
    if @input.peek_byte() is none | some('\n') { return false }
    if not @input.eat("#") { return true }
    _ = @input.eat_until('\n')
    _ = @input.eat("\n")
  }
}

fn Parser.parse_conclusion(edit self, edit scope: Scope) -> (Text, List<Term>) {
  start = @input.offset()
  Premise { predicate: :relation(name), arguments } = @parse_premise(edit scope)
    else fail @input.error_at(start, "a conclusion can't be a comparison or arithmetic")
  @end_line()
  (name, arguments)
}

// Reads premises that have commas between them. After a comma, they may go on to the next line,
// but not past a blank one.
fn Parser.parse_premise_line(edit self, edit scope: Scope) -> List<Premise> {
  var premises = List<Premise>()
  loop {
    premises.push(@parse_premise(edit scope))
    if not @input.eat(",") { break }
    skip_spaces(edit @input)
    _ = @input.eat("\n")
    if not @continues() { fail @input.error("expected a premise after the comma") }
  }

  @end_line()
  premises
}

fn Parser.parse_premise(edit self, edit scope: Scope) -> Premise {
  first = @parse_operand(edit scope)
  match Comparison.all.first_where(each => @input.rest.starts_with(each.symbol)) {
    some(comparison) => @parse_side_condition(first, comparison, edit scope)
    none => @relation_premise(first)
  }
}

// Reads on from the symbol in `A < B` or in `A = B + C`.
//
// What follows B tells whether A and B have to be numbers. From there each part is checked in the
// order written, so `T != unsigned-int` is told that a number is needed, and not to write `=`.
fn Parser.parse_side_condition(
  edit self,
  first: Operand,
  comparison: Comparison,
  edit scope: Scope,
) -> Premise {
  _ = @input.eat(comparison.symbol)
  second = @parse_operand(edit scope)
  predicate = match Operator.all.first_where(each => @input.rest.starts_with(each.symbol)) {
    some(operator) => Predicate.arithmetic(operator)
    none => Predicate.comparison(comparison)
  }

  var arguments: List<Term> = [@argument(first, predicate), @argument(second, predicate)]
  if predicate is :arithmetic(operator) {
    if comparison != :equal {
      fail @input.error("arithmetic is written as A = B {operator.symbol} C")
    }

    _ = @input.eat(operator.symbol)
    third = @parse_operand(edit scope)
    arguments.push(@argument(third, predicate))
  }

  Premise { predicate, arguments }
}

fn Parser.parse_operand(edit self, edit scope: Scope) -> Operand {
  skip_spaces(edit @input)
  start = @input.offset()
  term = parse_term(edit @input, edit scope)
  skip_spaces(edit @input)
  Operand { term, start }
}

// Returns the operand's term, or fails if that's a name or a list where a number is needed.
fn Parser.argument(self, operand: Operand, predicate: Predicate) -> Term {
  claim if succeeds and predicate.needs_numbers() { result.may_be_number() }

  if predicate.needs_numbers() and not operand.term.may_be_number() {
    fail @input.error_at(operand.start, "a number or a variable is needed here")
  }

  operand.term
}

fn Parser.relation_premise(self, operand: Operand) -> Premise {
  Operand { term, start } = operand
  :compound(:named(name), arguments) =
    term else fail @input.error_at(start, "expected a relation or a comparison")
  relation = @standard.relations.get(name)
    else fail @input.error_at(start, "no relation named {name} is declared above this line")
  if arguments.size != relation.arity {
    fail @input.error_at(start, wrong_arity(name, relation, arguments.size))
  }

  Premise { predicate: :relation(name), arguments }
}
