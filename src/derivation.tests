import ./samples { addition }
import ./searches { search_example }
import ./syntax { Comparison, Operator }

// Returns the derivation of each answer of the file's first example.
fn derivations(text: Str) -> List<List<Text>> { derivations_in(compiler.compile(text)) }

fn derivations_in(program: Program) -> List<List<Text>> {
  search_example(program, 1000).answers.map(answer => {
    answer.derivation.map(line => " ".repeat(line.depth) + line.text)
  })
}

test "each answer has its own derivation, without the rules that were tried and failed" {
  expect derivations(addition + "example add(X, Y, s(z))")
    == [["add(z, s(z), s(z))  by Zero"], ["add(s(z), z, s(z))  by Succ", " add(z, z, z)  by Zero"]]
}

test "premises and side conditions are shown in the order that they were written" {
  twice = """
    relation twice(in, out)

    C != A, add(B, A, C), 2 = _ + 1, add(z, A, B)
    --- Twice
    twice(A, C)

    example twice(s(z), X)
    """
  expect derivations(addition + twice) == [
    [
      "twice(s(z), s(s(z)))  by Twice",
      " s(s(z)) != s(z)",
      " add(s(z), s(z), s(s(z)))  by Succ",
      "  add(z, s(z), s(z))  by Zero",
      " 2 = 1 + 1",
      " add(z, s(z), s(z))  by Zero",
    ],
  ]
}

// Acts out a faulty compiler. The rules are those of `text`, but the code is what they would get
// with `mistaken` in place of `written`.
fn miscompiled(text: Str, written: Str, mistaken: Str) -> Program {
  faulty = compiler.compile(text.replace(written, mistaken))
  var program = compiler.compile(text)
  for at, edit function in program.functions {
    for index, edit case in function.cases { case.body = faulty.functions[at].cases[index].body }
  }

  program
}

test "a comparison that doesn't hold is caught" {
  (comparison, written) = each(
    (Comparison.equal, "X = 2"),
    (:different, "X != 1"),
    (:at_most, "X <= 0"),
    (:less, "X < 1"),
    (:at_least, "X >= 2"),
    (:greater, "X > 1"),
    (:less, "X < A"),
  )
  expect derivations_in(
    miscompiled("example X = 1, A = a, {written}", written, "X = X")
  ) fails Unjustified.judgment(:comparison(comparison))
}

test "arithmetic that's wrong, overflows or isn't about numbers is caught" {
  (operator, written) = each(
    (Operator.add, "2 + 3"),
    (:subtract, "2 - 3"),
    (:multiply, "2 * 3"),
    (:add, "9223372036854775807 + 1"),
    (:add, "1 + A"),
  )
  expect derivations_in(
    miscompiled("example A = a, X = {written}", written, "3 - 2")
  ) fails Unjustified.judgment(:arithmetic(operator))
}

test "a judgment that isn't its rule's conclusion is caught, at any depth" {
  (written, mistaken) = each(
    ("add(z, N, N)", "add(z, N, z)"),     // A wrong output.
    ("add(z, N, N)", "add(_, N, N)"),     // A test that's left out.
    ("add(M, N, P)", "add(M, s(N), P)"),  // A wrong input, which only shows one level down.
    ("add(s(M), N, s(P))", "add(s(M), N, P)"),
  )
  text = addition + "example add(s(s(z)), s(z), X)"
  expect derivations(text).size == 1
  expect derivations_in(miscompiled(text, written, mistaken)) fails Unjustified.judgment(
    :relation("add")
  )
}

test "a repeated variable that wasn't tested is caught" {
  text = "relation same(in, in)\n--- Same\nsame(X, X)\n\nexample same(a, b)"
  expect derivations_in(miscompiled(text, "same(X, X)", "same(X, _)")) fails Unjustified.judgment(
    :relation("same")
  )
}

test "a call to another relation is caught, even if its conclusion has the right values" {
  text = "relation p(in)\nrelation q(in)\n--- Q\nq(a)\n\nexample p(a)"
  expect derivations_in(miscompiled(text, "example p", "example q")) fails Unjustified.judgment(
    :relation("p")
  )
}

test "a premise that was never computed is caught" {
  text = "relation p(in)\n--- P\np(a)\n\nexample p(a), p(b)"
  expect derivations_in(miscompiled(text, ", p(b)", "")) fails Unjustified.judgment(:relation("p"))
}

test "an answer that isn't the one that was derived is caught" {
  program = compiler.compile("example X = 1, Y = 2")
  var search = Search.new(program.entries[0].function, 10), ledger = Ledger.new(program)
  expect search.resume(program) == :answer([:number(1), :number(2)])
  expect derive([:number(1), :number(2)], edit search, program, edit ledger).size == 2
  expect derive(
    [:number(2), :number(1)],
    edit search,
    program,
    edit ledger,
  ) fails Unjustified.answer
  expect derive([:number(1)], edit search, program, edit ledger) fails Unjustified.answer
}

test "a judgment isn't shown resting on itself, though another direction found it" {
  rules = """
    relation p(out) remembered
    relation base(out)

    p(X), X != b
    --- Some
    p(a)

    base(X)
    --- Base
    p(X)

    --- A
    base(a)

    example p(a), p(a)
    """
  expect derivations(rules) == [["p(a)  by Base", " base(a)  by A", "p(a)  by Base, as above"]]
}

test "any judgment with premises is shown as above, and each answer starts afresh" {
  rules = """
    relation bit(out) remembered
    relation wrapped(in)
    relation kept(in) remembered

    --- Off
    bit(0)

    --- On
    bit(1)

    kept(X)
    --- Wrapped
    wrapped(X)

    bit(X)
    --- Kept
    kept(X)

    example bit(B), wrapped(0), wrapped(0), bit(0)
    """
  rest: List<Text> = [
    "wrapped(0)  by Wrapped",
    " kept(0)  by Kept",
    "  bit(0)  by Off",
    "wrapped(0)  by Wrapped, as above",
    "bit(0)  by Off",
  ]
  expect derivations(rules) == [["bit(0)  by Off"] + rest, ["bit(1)  by On"] + rest]
}

test "a remembered answer that isn't its rule's conclusion is caught" {
  text = addition + "relation add(in, in, out) remembered\nexample add(s(s(z)), s(z), X)"
  expect derivations(text).size == 1
  expect derivations_in(
    miscompiled(text, "add(z, N, N)", "add(z, N, z)")
  ) fails Unjustified.judgment(:relation("add"))
}
