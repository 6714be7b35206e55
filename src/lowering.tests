import ./parser
import ./scheduler

fn Expression.show(self) -> Text {
  match self {
    :slot(slot) => "${slot}"
    :number(number) => "{number}"
    :compound(:named(name), parts) => terms.show_call(name, parts.map(part => part.show()))
    :compound(_, parts) => "list({parts.map(part => part.show()).join(", ")})"
  }
}

fn Statement.show(self) -> Text {
  inputs = @inputs.map(input => input.show()).join(" ")
  match @operation {
    :split(shape) =>
      "split {inputs} as {if shape is :named(name) { name } else { "list" }}/{@output_count}"
    :compare(comparison) => "test {comparison.symbol} {inputs}"
    :bind => "bind {inputs}"
    :calculate(operator) => "calculate {operator.symbol} {inputs}"
    :call(function, _) => "call {function} with {inputs}"
  }
}

// Returns the code of one rule for p(in, in, out).
fn code_of(premises: Str, conclusion: Str) -> List<Text> {
  standard = parser.parse("relation p(in, in, out)\n{premises}\n--- Rule\n{conclusion}")
  schedule = scheduler.schedule(standard)
  body = lower(schedule.value_at(0)[0], schedule)
  body.statements.map(statement => statement.show()) + ["yield {body.results[0].show()}"]
}

test "a variable's first appearance needs no code" {
  expect code_of("", "p(A, B, f(B, A))") == ["yield f($1, $0)"]
}

test "a repeated variable becomes an equality test" {
  expect code_of("", "p(A, A, A)") == ["test = $1 $0", "yield $0"]
  expect code_of("", "p(f(A, A), _, A)") == ["split $0 as f/2", "test = $3 $2", "yield $2"]
  expect code_of("", "p(A, [B, A | _], B)") == ["split $1 as list/3", "test = $3 $0", "yield $2"]
}

test "a pattern with no new variable is one test" {
  expect code_of("", "p(A, f(g(A), 1), a)") == ["test = $1 f(g($0), 1)", "yield a"]
}

test "a premise's outputs are matched too" {
  expect code_of("p(A, B, f(A, C))", "p(A, B, C)")
    == ["call 0 with $0 $1", "split $2 as f/2", "test = $3 $0", "yield $4"]
}

test "an equation builds its known side, and matches the other" {
  expect code_of("f(C) = A, A = B", "p(A, B, C)")
    == ["bind $0", "split $2 as f/1", "test = $0 $1", "yield $3"]
}

test "a sum or a difference is solved for the number that's missing" {
  expect code_of("C = A + B", "p(A, B, C)") == ["calculate + $0 $1", "yield $2"]
  expect code_of("A = C + B", "p(A, B, C)") == ["calculate - $0 $1", "yield $2"]
  expect code_of("A = B + C", "p(A, B, C)") == ["calculate - $0 $1", "yield $2"]
  expect code_of("C = A - B", "p(A, B, C)") == ["calculate - $0 $1", "yield $2"]
  expect code_of("A = C - B", "p(A, B, C)") == ["calculate + $0 $1", "yield $2"]
  expect code_of("A = B - C", "p(A, B, C)") == ["calculate - $1 $0", "yield $2"]
  expect code_of("A = B * B", "p(A, B, a)") == ["calculate * $1 $1", "test = $2 $0", "yield a"]
}
