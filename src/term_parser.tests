import scan { ParseError }

fn read_back(text: Str) -> Text {
  var input = new_scanner(text), scope = Scope.new()
  term = parse_term(edit input, edit scope)
  input.expect_end()
  term.show(scope.names)
}

test "a term is shown as it was written" {
  text = each("z", "E''", "-12", "app(F, s(0))", "[]", "[a, [b], c]", "[X, _ | Rest]")
  expect read_back(text) == text
}

expect read_back("f( a ,  # why\n  [ b | [ ] ] )") == "f(a, [b])"
expect read_back("-9223372036854775808") == "-9223372036854775808"

test "a name is one variable, and each _ is another" {
  var input = new_scanner("f(X, _, X, _)"), scope = Scope.new()
  expect parse_term(edit input, edit scope)
    == :compound(:named("f"), [:variable(0), :variable(1), :variable(0), :variable(2)])
}

expect read_back("f()") fails ParseError { message: "expected a term", column: 3, .. }
expect read_back("f(a b)") fails ParseError { message: "expected , or )", column: 5, .. }
expect read_back("[a | b, c]") fails ParseError { message: "expected ]", column: 7, .. }
expect read_back("[a") fails ParseError { message: "expected , or | or ]", .. }
expect read_back("9223372036854775808") fails ParseError { column: 1, .. }

test "nesting is limited, but the length of a list isn't" {
  deepest = "s(".repeat(999) + "z" + ")".repeat(999)
  expect read_back(deepest) == deepest
  expect read_back("s({deepest})") fails TooDeep {}

  long = "[" + "a, ".repeat(50_000) + "a]"
  expect read_back(long) == long
}
