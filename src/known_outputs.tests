// Searches in which an output is known before its premise is computed.
import ./report { Options }
import ./samples { report_on }

test "a search that finishes still does once its output is known" {
  rules = """
    relation typeof(in, out) remembered

    typeof(E, ref(T))
    --- Deref
    typeof(E, T)

    --- Var
    typeof(x, ref(int))

    typeof(E, int)
    --- Neg
    typeof(neg(E), int)

    example typeof(x, T)
    example typeof(x, int)
    unique example typeof(neg(x), T)
    counterexample typeof(x, bool)
    """
  expect report_on(rules, Options { plain: true }) == """
    line 14: example typeof(x, T)
      answer 1: T = ref(int)
        typeof(x, ref(int))  by Var
      answer 2: T = int
        typeof(x, int)  by Deref
          typeof(x, ref(int))  by Var
      passed: 2 answers

    line 15: example typeof(x, int)
      answer 1: it holds
        typeof(x, int)  by Deref
          typeof(x, ref(int))  by Var
      passed: 1 answer

    line 16: unique example typeof(neg(x), T)
      answer 1: T = int
        typeof(neg(x), int)  by Neg
          typeof(x, int)  by Deref
            typeof(x, ref(int))  by Var
      passed: 1 answer and no other

    line 17: counterexample typeof(x, bool)
      passed: no answer

    4 passed, 0 failed, 0 undecided
    """
}

test "it finishes wherever the arithmetic on that output is written" {
  premises = each(
    "N = M + 1, path(A, B, M), edge(B, C)",
    "path(A, B, M), N = M + 1, edge(B, C)",
    "path(A, B, M), edge(B, C), N = M + 1",
  )
  rules = """
    relation edge(in, out)
    relation path(in, out, out) remembered

    --- AB
    edge(a, b)

    --- BC
    edge(b, c)

    --- Zero
    path(A, A, 0)

    {premises}
    --- More
    path(A, C, N)

    example path(a, C, N)
    unique example path(a, C, 2)
    counterexample path(a, c, 1)
    """
  expect report_on(rules, Options { brief: true, plain: true }) == """
    line 17: example path(a, C, N)
      answer 1: C = a, N = 0
      answer 2: C = b, N = 1
      answer 3: C = c, N = 2
      passed: 3 answers

    line 18: unique example path(a, C, 2)
      answer 1: C = c
      passed: 1 answer and no other

    line 19: counterexample path(a, c, 1)
      passed: no answer

    3 passed, 0 failed, 0 undecided
    """
}

test "a variable from the conclusion's inputs is still passed, and so are the inputs of any mark" {
  rules = """
    relation step(in, out)
    relation steps(in, out) remembered
    relation nat(out) remembered
    relation even(out) remembered
    relation even(in)

    N < 1000, M = N + 1
    --- Tick
    step(N, M)

    --- Done
    steps(S, S)

    step(S, S'), steps(S', End)
    --- More
    steps(S, End)

    --- Zero
    nat(z)

    nat(N)
    --- Next
    nat(s(N))

    --- Even-Zero
    even(0)

    N > 1, M = N - 2, even(M)
    --- Even-Next
    even(N)

    example steps(0, 1000)
    counterexample nat(s(s(a)))
    counterexample even(5)
    """
  expect report_on(rules, Options { brief: true, plain: true }) == """
    line 32: example steps(0, 1000)
      answer 1: it holds
      passed: 1 answer

    line 33: counterexample nat(s(s(a)))
      passed: no answer

    line 34: counterexample even(5)
      passed: no answer

    3 passed, 0 failed, 0 undecided
    """
}
