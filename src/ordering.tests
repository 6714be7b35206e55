import ./parser

const declarations = """
  relation goal(in, out)
  relation edge(in, out)
  relation node(out)
  relation check(in)
  """

// Plans a rule for goal(in, out), in which edge can't run without any input. Returns its premises
// in order, or else the variables that nothing can supply.
fn order_of(premises: Str, conclusion: Str = "goal(A, B)") -> Text {
  standard = parser.parse("{declarations}\n{premises}\n--- Rule\n{conclusion}")
  rule = standard.relations["goal"].rules[0]
  ruled_out = Set.of([Direction { relation: "edge", is_input: [false, false] }])
  found = plan(rule, [true, false], standard, ruled_out) catch stuck {
    return "stuck: " + stuck.unsupplied.map(variable => rule.variable_names[variable]).join(" ")
  }

  found.steps.map(step => rule.show_premise(rule.premises[step.premise])).join(", ")
}

test "a premise waits for its inputs" {
  expect order_of("edge(Y, B), edge(X, Y), edge(A, X)") == "edge(A, X), edge(X, Y), edge(Y, B)"
  expect order_of("B != A, edge(A, B)") == "edge(A, B), B != A"
  expect order_of("edge(f(A, X), B), edge(A, X)") == "edge(A, X), edge(f(A, X), B)"
}

test "premises that are equally ready stay as they were written" {
  expect order_of("edge(A, B), X = A * A, edge(A, _)") == "edge(A, B), X = A * A, edge(A, _)"
}

test "tests go first, then marked directions, then other ones, and in each, no inputs come last" {
  expect order_of("check(Z), edge(X, A), node(Y), edge(A, B), A > 0")
    == "A > 0, edge(A, B), node(Y), edge(X, A), check(Z)"
}

test "an equation runs either way, and so does a sum, but a product doesn't" {
  expect order_of("A = f(B)") == "A = f(B)"
  expect order_of("B = f(A)") == "B = f(A)"
  expect order_of("A = B + 1") == "A = B + 1"
  expect order_of("A = 1 - B") == "A = 1 - B"
  expect order_of("A = B * 2") == "stuck: B"
  expect order_of("A = B + B") == "stuck: B"
  expect order_of("f(A, X) = f(B, a)") == "stuck: X B"
}

test "a rule with no order names just the variables that have no value" {
  expect order_of("edge(A, X), edge(Y, Z), B = X") == "stuck: Y Z"
  expect order_of("edge(A, X)", "goal(A, pair(X, B))") == "stuck: B"
  expect order_of("X = f(Y), Y = f(X)", "goal(A, A)") == "stuck: X Y"
  expect order_of("A != f(_)", "goal(A, A)") == "stuck: _"
}
