// Reads terms. Outside brackets a line break means something, and inside them it's just a space.
import scan { Scanner }
import ./terms { Term, Variable }

pub const name_bytes = ascii_set_where(c => c is 'a'..='z' | 'A'..='Z' | '0'..='9' | '_')
const digits = ascii_set("0123456789")
pub const spaces = ascii_set(" \t")

// The variables of the rule that's being read, numbered in the order that they appear.
pub type Scope { pub readonly names: List<Text>, by_name: Map<Text, Variable> }

pub fn Scope.new() -> Scope { Scope { names: [], by_name: Map() } }

// Each `_` is a variable of its own.
fn Scope.variable(edit self, name: Str) -> Variable {
  if @by_name.get(name) is some(variable) { return variable }
  variable = @names.size
  @names.push(name)
  if name != "_" { @by_name[name] = variable }
  variable
}

pub fn new_scanner(text: Str) -> Scanner { scan.new(text, scan.Comments { line: "#" }) }

// Skips spaces and a comment, but stays on this line.
pub fn skip_spaces(edit input: Scanner) {
  input.skip_while(spaces)
  if input.eat("#") { _ = input.eat_until('\n') }
}

// Reads the term that starts here.
pub fn parse_term(edit input: Scanner, edit scope: Scope) -> Term {
  max_depth 1000

  match input.peek_byte() {
    some('A'..='Z' | '_') => :variable(scope.variable(parse_name(edit input)))
    some('0'..='9' | '-') => :number(parse_number(edit input))
    some('a'..='z') => {
      name: Text = parse_name(edit input)
      if not input.eat("(") { return :compound(:named(name), []) }
      parts = parse_parts(edit input, edit scope)
      if not input.eat_token(")") { fail input.error("expected , or )") }
      :compound(:named(name), parts)
    }
    some('[') => parse_list(edit input, edit scope)
    else => fail input.error("expected a term")
  }
}

// A name may end with primes, as in E'.
pub fn parse_name(edit input: Scanner) -> Text {
  start = input.offset()
  input.skip_while(name_bytes)
  input.skip_while("'")
  input.text_since(start)
}

fn parse_number(edit input: Scanner) -> Int {
  start = input.offset()
  _ = input.eat("-")
  if input.eat_while(digits).is_empty() { fail input.error_at(start, "expected a term") }
  input.text_since(start).to_int()
    else fail input.error_at(start, "this number doesn't fit in 64 bits")
}

fn parse_list(edit input: Scanner, edit scope: Scope) -> Term {
  input.expect_token("[")
  if input.eat_token("]") { return :compound(:empty_list, []) }
  var parts = parse_parts(edit input, edit scope)
  if input.eat_token("|") {
    _ = input.skip_to_token()
    parts.push(parse_term(edit input, edit scope))
    if not input.eat_token("]") { fail input.error("expected ]") }
  } else {
    parts.push(:compound(:empty_list, []))
    if not input.eat_token("]") { fail input.error("expected , or | or ]") }
  }

  :compound(:list, parts)
}

// Reads one or more terms that have commas between them.
fn parse_parts(edit input: Scanner, edit scope: Scope) -> List<Term> {
  var parts = List<Term>()
  loop {
    _ = input.skip_to_token()
    parts.push(parse_term(edit input, edit scope))
    if not input.eat_token(",") { return parts }
  }
}
