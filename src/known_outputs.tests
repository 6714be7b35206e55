// Searches in which an output is known before its premise is computed.
import random { Rng }
import ./compiler
import ./report { Options }
import ./samples { report_on }
import ./searches { search_example }

test "a search that finishes still does once its output is known" {
  rules = """
    relation typeof(in, out) remembered

    typeof(E, ref(T))
    --- Deref
    typeof(E, T)

    --- Var
    typeof(x, ref(int))

    typeof(E, int)
    --- Neg
    typeof(neg(E), int)

    example typeof(x, T)
    example typeof(x, int)
    unique example typeof(neg(x), T)
    counterexample typeof(x, bool)
    """
  expect report_on(rules, Options { plain: true }) == """
    line 14: example typeof(x, T)
      answer 1: T = ref(int)
        typeof(x, ref(int))  by Var
      answer 2: T = int
        typeof(x, int)  by Deref
          typeof(x, ref(int))  by Var
      passed: 2 answers

    line 15: example typeof(x, int)
      answer 1: it holds
        typeof(x, int)  by Deref
          typeof(x, ref(int))  by Var
      passed: 1 answer

    line 16: unique example typeof(neg(x), T)
      answer 1: T = int
        typeof(neg(x), int)  by Neg
          typeof(x, int)  by Deref
            typeof(x, ref(int))  by Var
      passed: 1 answer and no other

    line 17: counterexample typeof(x, bool)
      passed: no answer

    4 passed, 0 failed, 0 undecided
    """
}

test "it finishes wherever the arithmetic on that output is written" {
  premises = each(
    "N = M + 1, path(A, B, M), edge(B, C)",
    "path(A, B, M), N = M + 1, edge(B, C)",
    "path(A, B, M), edge(B, C), N = M + 1",
  )
  rules = """
    relation edge(in, out)
    relation path(in, out, out) remembered

    --- AB
    edge(a, b)

    --- BC
    edge(b, c)

    --- Zero
    path(A, A, 0)

    {premises}
    --- More
    path(A, C, N)

    example path(a, C, N)
    unique example path(a, C, 2)
    counterexample path(a, c, 1)
    """
  expect report_on(rules, Options { brief: true, plain: true }) == """
    line 17: example path(a, C, N)
      answer 1: C = a, N = 0
      answer 2: C = b, N = 1
      answer 3: C = c, N = 2
      passed: 3 answers

    line 18: unique example path(a, C, 2)
      answer 1: C = c
      passed: 1 answer and no other

    line 19: counterexample path(a, c, 1)
      passed: no answer

    3 passed, 0 failed, 0 undecided
    """
}

test "a variable from the conclusion's inputs is still passed, and so are the inputs of any mark" {
  rules = """
    relation step(in, out)
    relation steps(in, out) remembered
    relation nat(out) remembered
    relation even(out) remembered
    relation even(in)

    N < 1000, M = N + 1
    --- Tick
    step(N, M)

    --- Done
    steps(S, S)

    step(S, S'), steps(S', End)
    --- More
    steps(S, End)

    --- Zero
    nat(z)

    nat(N)
    --- Next
    nat(s(N))

    --- Even-Zero
    even(0)

    N > 1, M = N - 2, even(M)
    --- Even-Next
    even(N)

    example steps(0, 1000)
    counterexample nat(s(s(a)))
    counterexample even(5)
    """
  expect report_on(rules, Options { brief: true, plain: true }) == """
    line 32: example steps(0, 1000)
      answer 1: it holds
      passed: 1 answer

    line 33: counterexample nat(s(s(a)))
      passed: no answer

    line 34: counterexample even(5)
      passed: no answer

    3 passed, 0 failed, 0 undecided
    """
}

test "an output that's worked out isn't passed, even where that would have ended the search" {
  rules = """
    relation even(out) remembered

    --- Zero
    even(0)

    N > 1, M = N - 2, even(M)
    --- Next
    even(N)

    example even(4)
    counterexample even(5)
    """
  expect report_on(rules, Options { steps: 500, plain: true }) == """
    line 10: example even(4)
      answer 1: it holds
        even(4)  by Next
          4 > 1
          2 = 4 - 2
          even(2)  by Next
            2 > 1
            0 = 2 - 2
            even(0)  by Zero
      passed: 1 answer

    line 11: counterexample even(5)
      UNDECIDED: no answer, then stopped at the step limit, mostly in rule Next (line 7)

    1 passed, 0 failed, 1 undecided
    """
}

const values: List<Text> = ["a", "f(a)", "f(f(a))", "f(2)", "[a, a]", "[]", "0", "2", "3"]

// Ways for a rule to get its output T from a premise's. Each has that premise's output, and then
// the other premises.
const links: List<(Text, List<Text>)> = [
  ("T", []),
  ("f(T)", []),
  ("[a | T]", []),
  ("U", ["U = f(T)"]),
  ("f(U)", ["U = T"]),
  ("U", ["wrapped(T, U)"]),
  ("U", ["T = U + 1"]),
  ("U", ["T = U - 1", "T >= 0"]),
]

// Makes up rules for r0, r1 and r2, whose input is one of three nodes. A relation that isn't
// remembered only calls those that are, or that come before it, so every loop is remembered.
fn linked_rules(edit rng: Rng) -> Text {
  is_remembered = [rng.chance(0.5), rng.chance(0.5), true]
  var rules = List<Text>(), text = """
    relation edge(in, out)
    relation wrapped(in, out)
    relation wrapped(out, in)
    """
  for owner in 0..3 {
    text.add("\nrelation r{owner}(in, out){if is_remembered[owner] { " remembered" } else { "" }}")
    for _ in 0..rng.between(1, 2) {
      rules.push("--- R{rules.size}\nr{owner}({rng.below(3)}, {values[rng.below(values.size)]})")
    }

    for _ in 0..rng.between(1, 2) {
      callee = rng.below(3)
      if callee >= owner and not is_remembered[owner] and not is_remembered[callee] { continue }
      (output, others) = links[rng.below(links.size)]
      var premises = others
        + if rng.chance(0.5) {
          ["r{callee}(A, {output})"]
        } else {
          ["r{callee}(B, {output})", "edge(A, B)"]
        }

      rng.shuffle(edit premises)
      rules.push("{premises.join(", ")}\n--- R{rules.size}\nr{owner}(A, T)")
    }
  }

  rules.push("A < 2, B = A + 1\n--- Edge\nedge(A, B)")
  rules.push("--- Wrapped\nwrapped(T, f(T))")
  rng.shuffle(edit rules)
  "{text}\n\n{rules.join("\n\n")}\n\n"
}

// Returns the goal's answers, or none if its search doesn't finish.
fn answers_of(rules: Str, goal: Str, step_limit: Int) -> Set<Text>? {
  found = search_example(compiler.compile("{rules}example {goal}"), step_limit)
  if found.ending != :finished { return none }
  Set.of(found.answers.map(answer => answer.values.join(", ")))
}

test "whatever a loop does to its output, knowing it gives the verdict of the whole search" {
  set_time_limit(120s)
  var holding = 0, failing = 0
  for seed in 0..1000 {
    var rng = random.new(seed)
    rules = linked_rules(edit rng)
    relation = "r{rng.below(3)}"
    answers = answers_of(rules, "{relation}(0, T)", 2000) else continue
    for value in answers.union(Set.of(values)) {
      goal = "{relation}(0, {value})"
      found = answers_of(rules, goal, 100_000)
      expect (rules, goal, found is none) == (rules, goal, false)
      expect (rules, goal, found?.size == 1) == (rules, goal, answers.has(value))
      if answers.has(value) { holding += 1 } else { failing += 1 }
    }
  }

  expect holding > 500 and failing > 500
}
