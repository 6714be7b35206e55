const sample = """
  # Addition, both ways.
  relation add(in, in, out)
  relation add(out, out, in)

  --- Zero
  add(z, N, N)

  add(M, N, P), M != z  # Two on a line
  # and one more.
  K = 2 * -3
  ------------------ Succ
  add(s(M), N, s(P))

  example add(X, _, s(z)),
    X >= 0
  counterexample add(z, z, s(z))
  """

test "a file's relations, rules and examples are read" {
  standard = parse(sample.replace("\n", each("\n", "\r\n")))
  add = standard.relations["add"]
  expect add.marked.map(mark => mark.show()) == ["add(in, in, out)", "add(out, out, in)"]
  expect add.rules.map(rule => rule.name) == ["Zero", "Succ"]

  rule = add.rules[1]
  expect rule.position == Position { line: 11, column: 20 }
  expect rule.premises.map(premise => rule.show_premise(premise))
    == ["add(M, N, P)", "M != z", "K = 2 * -3"]
  expect rule.show_terms(rule.conclusion) == ["s(M)", "N", "s(P)"]

  expect standard.examples.map(example => example.show())
    == ["example add(X, _, s(z)), X >= 0", "counterexample add(z, z, s(z))"]
  example = standard.examples[0].rule
  expect example.show_terms(example.conclusion) == ["X"]
}

expect parse("").relations.is_empty()
expect parse("# A comment ends at a carriage return.\rexample 1 > 2\r").examples.size == 1

// Returns the error for a text that follows the declaration of p, on line 1.
fn error_of(text: Str) -> Text {
  _ = parse("relation p(in)\n{text}") catch e { return "{e.line}:{e.column}: {e.message}" }
  "no error"
}

test "a mistake in a declaration is reported where it is" {
  expect error_of("relation p(in, out)") == "2:10: p has 1 position, not 2"
  expect error_of("relation q(input)") == "2:12: expected in or out"
  expect error_of("relation q(in) x") == "2:16: expected the end of the line"
  expect error_of("relation example(in)") == "2:10: example is a keyword"
  expect error_of("relation Q(in)")
    == "2:10: expected a relation's name, which begins with a small letter"
}

expect error_of("relation example'(in)\nexample'(X)\n--- A\np(X)") == "no error"

test "any one declaration makes a relation remembered" {
  (first, last) = (each("", " remembered"), each("", "remembered  # Why?"))
  standard = parse("relation p(in){first}\nrelation q(in)\n--- P\np(a)\n\nrelation p(out){last}")
  expect standard.relations["p"].is_remembered == (first != "" or last != "")
  expect not standard.relations["q"].is_remembered
}

test "remembered is only special at the end of a declaration" {
  standard = parse("relation remembered(in)\nremembered(X)\n--- remembered\nremembered(remembered)")
  expect not standard.relations["remembered"].is_remembered
  expect standard.relations["remembered"].rules[0].premises.size == 1
  expect error_of("relation remembered(in) remembered") == "no error"
  expect error_of("relation q(in) remembered{each("s", "'", "_")}")
    == "2:16: expected the end of the line"
  expect error_of("relation q(in) remembered remembered") == "2:27: expected the end of the line"
}

test "a unique example may stand wherever an example may" {
  before = each("", "--- A\np(a)\n\n", "example p(a)\n", "example p(a),\np(b)\n# Next\n  ")
  after = each("", "\nexample p(a)", "\np(X)\n--- B\np(f(X))")
  standard = parse("relation p(in)\n{before}unique{each(" ", " \t ")}example p(X){after}")
  expect standard.examples.count(example => example.show() == "unique example p(X)") == 1
}

test "unique is only special just before an example, on its line" {
  standard = parse("relation unique(in)\nunique = X\nunique(X)\n--- unique\nunique(unique)")
  expect standard.relations["unique"].rules[0].premises.size == 2
  expect error_of("unique{each("\n", " # Why?\n")}example p(X)")
    == "2:1: no relation named unique is declared above this line"
  expect error_of("unique {each("examples", "example'", "unique example", "relation")} p(X)")
    == "2:1: no relation named unique is declared above this line"
  expect error_of("relation unique(in)\nexample p(a),\np(X)\nunique(X)\n--- A\np(f(X))")
    == "5:1: expected a blank line after an example of several lines"
}

test "a unique example needs a named variable, and a counterexample can't be unique" {
  expect error_of("unique example {each("p(a)", "p(_)", "p(a),\np(_)")}")
    == "2:16: a unique example needs a named variable"
  expect error_of("unique example {each("p(_X)", "p(_),\np(X)")}") == "no error"
  expect error_of("unique counterexample p(X)") == "2:1: a counterexample can't be unique"
}

test "a mistake in a premise is reported where it is" {
  expect error_of("example q(a)") == "2:9: no relation named q is declared above this line"
  expect error_of("example p(a, b)") == "2:9: p has 1 position, not 2"
  expect error_of("example X") == "2:9: expected a relation or a comparison"
  expect error_of("example 1 < 2 + 3") == "2:15: arithmetic is written as A = B + C"
  expect error_of("example X = 1, X < X + 3") == "2:22: arithmetic is written as A = B + C"
  expect error_of("example p(a) p(b)") == "2:14: expected the end of the line"
  expect error_of("example " + "[".repeat(2000)) == "2:1009: terms nest too deeply here"
}

test "only numbers and variables may be written in arithmetic, or be put in order" {
  term = each("a", "f(X)", "[]", "[1]", "[X | Y]")
  number = each("1", "-1", "X", "_")
  (order, operator) = (each("<", "<=", ">", ">="), each("+", "-", "*"))
  (before, after) = each(
    ("", " {order} {number}"),
    ("{number} {order}  ", ""),
    ("", " = {number} {operator} {number}"),
    ("{number} = ", "{operator}{number}"),
    ("{number} = {number} {operator} ", ""),
  )
  expect error_of("example {before}{number}{after}") == "no error"
  expect error_of("p(a),  {before}{term}{after}\n--- A\np(b)")
    == "2:{8 + before.size}: a number or a variable is needed here"

  // The first of them is reported.
  expect error_of("example {before}{term}{after.replace(number, term)}")
    == "2:{9 + before.size}: a number or a variable is needed here"
}

expect error_of("example T {each("!=", "<=")} unsigned-int")
  == "2:14: a number or a variable is needed here"

test "A and B are checked once both are read, and before what follows them" {
  expect error_of("example a < )") == "2:13: expected a term"
  expect error_of("example 1 = a + )") == "2:13: a number or a variable is needed here"
  expect error_of("example 1 < 2 + {each("a", ")")}") == "2:15: arithmetic is written as A = B + C"
}

test "= and != take any terms" {
  terms: List<Text> = ["a", "f(X)", "[]", "[1]", "1", "X"]
  expect error_of("example {each(terms)} {each("=", "!=")} {each(terms)}") == "no error"
}

test "a stray or a missing line never joins two rules" {
  expect error_of("p(a)\n\n--- A\np(b)") == "3:1: expected --- and a rule's name below the premises"
  expect error_of("--- A\n\np(a)\n--- B\np(b)") == "3:1: expected a conclusion below the bar"
  expect error_of("--- A\np(a)\np(b)\n--- B\np(c)")
    == "4:1: expected a blank line after the conclusion"
}

test "a comma doesn't reach across a blank line" {
  expect error_of("example p(a),\n\np(X)\n--- A\np(f(X))")
    == "3:1: expected a premise after the comma"
  expect error_of("p(a),\n\np(X)\n--- A\np(f(X))") == "3:1: expected a premise after the comma"
}

test "an example's last line can't be mistaken for a rule's first" {
  expect error_of("example p(a),\np(X)\n--- A\np(f(X))")
    == "4:1: expected a blank line after an example of several lines"
  expect error_of("example p(a)\np(X)\n--- A\np(f(X))") == "no error"
  expect error_of("example p(a),\np(b)\nexample p(c),\np(d)\nrelation q(in)") == "no error"
}

test "a rule needs a name of its own, and a relation as its conclusion" {
  expect error_of("---\np(a)") == "2:4: expected the rule's name after the bar"
  expect error_of("--- A\np(a)\n\n--- A\np(b)") == "5:5: p already has a rule named A"
  expect error_of("--- A\nX = a") == "3:1: a conclusion can't be a comparison or arithmetic"
}
