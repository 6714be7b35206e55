// Whole reports on files that have loops or remembered relations.
import ./report { Options }
import ./samples { report_on }

const subtyping = """
  # Declarative subtyping, as a standard states it.
  relation extends(in, out)
  relation sub(in, out) remembered

  --- Cat
  extends(cat, mammal)

  --- Dog
  extends(dog, mammal)

  --- Mammal
  extends(mammal, animal)

  --- S-Refl
  sub(T, T)

  extends(A, B)
  --- S-Class
  sub(A, B)

  sub(A, B), sub(B, C)
  --- S-Trans
  sub(A, C)
  """
  + "\n\n"

test "transitivity finishes once it's remembered" {
  rules = subtyping + """
    example sub(cat, animal)
    example sub(cat, T)
    counterexample sub(cat, dog)
    counterexample sub(animal, cat)
    example sub(mammal, dog)
    """
  expect report_on(rules, Options { brief: true, plain: true }) == """
    line 25: example sub(cat, animal)
      answer 1: it holds
      passed: 1 answer

    line 26: example sub(cat, T)
      answer 1: T = cat
      answer 2: T = mammal
      answer 3: T = animal
      passed: 3 answers

    line 27: counterexample sub(cat, dog)
      passed: no answer

    line 28: counterexample sub(animal, cat)
      passed: no answer

    line 29: example sub(mammal, dog)
      FAILED: no answer

    4 passed, 1 failed, 0 undecided
    """
}

test "one remembered relation is enough to end a loop" {
  rules = """
    # One loop goes through flipped, which isn't remembered.
    relation alias(in, out)
    relation flipped(in, out)
    relation same(in, in)
    relation same(in, out) remembered
    relation builtin(in)

    --- Alias-1
    alias(a, b)

    --- Alias-2
    alias(c, b)

    --- Alias-3
    alias(c, d)

    --- Alias-4
    alias(e, d)

    --- Alias-5
    alias(e, f)

    --- Alias-6
    alias(x, y)

    --- Builtin
    builtin(f)

    same(B, A)
    --- Flip
    flipped(A, B)

    same(A, B), same(B, C)
    --- Trans
    same(A, C)

    flipped(A, B)
    --- Sym
    same(A, B)

    alias(A, B)
    --- Alias
    same(A, B)

    example same(a, f)
    example flipped(a, a)
    example same(T, a), builtin(T)
    counterexample same(a, y)
    counterexample same(x, T), builtin(T)
    """
  expect report_on(rules, Options { brief: true, plain: true }) == """
    line 45: example same(a, f)
      answer 1: it holds
      passed: 1 answer

    line 46: example flipped(a, a)
      answer 1: it holds
      passed: 1 answer

    line 47: example same(T, a), builtin(T)
      answer 1: T = f
      passed: 1 answer

    line 48: counterexample same(a, y)
      passed: no answer

    line 49: counterexample same(x, T), builtin(T)
      passed: no answer

    5 passed, 0 failed, 0 undecided
    """
}

test "transitivity may come first, over a chain of 20 classes" {
  rules = """
    relation extends(in, out)
    relation sub(in, out) remembered

    N < 20, M = N + 1
    --- Extends
    extends(class(N), class(M))

    sub(A, B), sub(B, C)
    --- S-Trans
    sub(A, C)

    extends(A, B)
    --- S-Class
    sub(A, B)

    --- S-Refl
    sub(T, T)

    example sub(class(0), class(20))
    example sub(class(0), class(N)), N > 19
    counterexample sub(class(1), class(0))
    """
  expect report_on(rules, Options { brief: true, plain: true }) == """
    line 19: example sub(class(0), class(20))
      answer 1: it holds
      passed: 1 answer

    line 20: example sub(class(0), class(N)), N > 19
      answer 1: N = 20
      passed: 1 answer

    line 21: counterexample sub(class(1), class(0))
      passed: no answer

    3 passed, 0 failed, 0 undecided
    """
}

test "remembering doesn't hold up endless answers, or end a recursion that grows" {
  rules = """
    relation nat(out) remembered
    relation p(in) remembered
    relation q(in) remembered

    nat(N)
    --- Next
    nat(s(N))

    --- Zero
    nat(z)

    p(s(X))
    --- Grow
    p(X)

    q(X)
    --- Circle
    q(X)

    example nat(N)
    counterexample p(z)
    counterexample q(z)
    """
  expect report_on(rules, Options { brief: true, plain: true, answers: 3 }) == """
    line 20: example nat(N)
      answer 1: N = z
      answer 2: N = s(z)
      answer 3: N = s(s(z))
      passed: 3 answers, then stopped at the answer limit

    line 21: counterexample p(z)
      UNDECIDED: no answer, then stopped at the step limit, mostly in rule Grow (line 13)

    line 22: counterexample q(z)
      passed: no answer

    2 passed, 0 failed, 1 undecided
    """
}

test "a left recursion goes round a ring, and a later use is shown as above" {
  rules = """
    relation edge(in, out)
    relation reach(in, out) remembered
    relation pair(in, in)

    --- AB
    edge(a, b)

    --- BC
    edge(b, c)

    --- CA
    edge(c, a)

    reach(A, B), edge(B, C)
    --- More
    reach(A, C)

    edge(A, B)
    --- One
    reach(A, B)

    --- Pair
    pair(b, c)

    example reach(a, X)
    example reach(a, X), reach(a, Y), pair(X, Y)
    counterexample reach(a, d)
    """
  expect report_on(rules, Options { plain: true }) == """
    line 25: example reach(a, X)
      answer 1: X = b
        reach(a, b)  by One
          edge(a, b)  by AB
      answer 2: X = c
        reach(a, c)  by More
          reach(a, b)  by One
            edge(a, b)  by AB
          edge(b, c)  by BC
      answer 3: X = a
        reach(a, a)  by More
          reach(a, c)  by More
            reach(a, b)  by One
              edge(a, b)  by AB
            edge(b, c)  by BC
          edge(c, a)  by CA
      passed: 3 answers

    line 26: example reach(a, X), reach(a, Y), pair(X, Y)
      answer 1: X = b, Y = c
        reach(a, b)  by One
          edge(a, b)  by AB
        reach(a, c)  by More
          reach(a, b)  by One, as above
          edge(b, c)  by BC
        pair(b, c)  by Pair
      passed: 1 answer

    line 27: counterexample reach(a, d)
      passed: no answer

    3 passed, 0 failed, 0 undecided
    """
}

test "a rule may have 20 remembered premises, written last to first" {
  premises = List.filled_by(20, at => "next(X{19 - at}, X{20 - at})").join(", ")
  rules = """
    relation next(in, out) remembered
    relation far(in, out)

    B = A + 1
    --- One
    next(A, B)

    A = 19, B = A + 2
    --- Skip
    next(A, B)

    {premises}
    --- Far
    far(X0, X20)

    example far(0, N)
    unique example far(20, N)
    """
  expect report_on(rules, Options { brief: true, plain: true }) == """
    line 16: example far(0, N)
      answer 1: N = 20
      answer 2: N = 21
      passed: 2 answers

    line 17: unique example far(20, N)
      answer 1: N = 40
      passed: 1 answer and no other

    2 passed, 0 failed, 0 undecided
    """
}

const fibonacci = """
  relation fib(in, out) remembered

  --- Zero
  fib(0, 0)

  --- One
  fib(1, 1)

  N > 1, A = N - 1, B = N - 2, fib(A, X), fib(B, Y), F = X + Y
  --- Sum
  fib(N, F)
  """
  + "\n\n"

test "a judgment is only shown whole once" {
  rules = fibonacci + "example fib(4, F)"
  expect report_on(rules, Options { plain: true }) == """
    line 13: example fib(4, F)
      answer 1: F = 3
        fib(4, 3)  by Sum
          4 > 1
          3 = 4 - 1
          2 = 4 - 2
          fib(3, 2)  by Sum
            3 > 1
            2 = 3 - 1
            1 = 3 - 2
            fib(2, 1)  by Sum
              2 > 1
              1 = 2 - 1
              0 = 2 - 2
              fib(1, 1)  by One
              fib(0, 0)  by Zero
              1 = 1 + 0
            fib(1, 1)  by One
            2 = 1 + 1
          fib(2, 1)  by Sum, as above
          3 = 2 + 1
      passed: 1 answer

    1 passed, 0 failed, 0 undecided
    """
}

test "reuse makes an exponential search short" {
  rules = fibonacci + "example fib(92, F)\nexample fib(93, F)"
  expect report_on(rules, Options { brief: true, plain: true }) == """
    line 13: example fib(92, F)
      answer 1: F = 7540113804746346429
      passed: 1 answer

    line 14: example fib(93, F)
      UNDECIDED: no answer, then stopped at a number that doesn't fit in 64 bits (see line 10)

    1 passed, 0 failed, 1 undecided
    """
}

test "a loop that isn't remembered gets a note" {
  rules = subtyping.replace(" remembered", "") + """
    example sub(cat, mammal)
    example sub(cat, animal)
    counterexample sub(animal, cat)
    """
  expect report_on(rules, Options { brief: true }) == """
    line 25: example sub(cat, mammal)
      answer 1: it holds
      passed: 1 answer in 12 steps

    line 26: example sub(cat, animal)
      note: sub calls itself with the same inputs, and isn't remembered
      UNDECIDED: no answer in 100,000 steps, then stopped at the step limit, mostly in rule S-Trans (line 22)

    line 27: counterexample sub(animal, cat)
      note: sub calls itself with the same inputs, and isn't remembered
      UNDECIDED: no answer in 100,000 steps, then stopped at the step limit, mostly in rule S-Trans (line 22)

    1 passed, 0 failed, 2 undecided
    """
}

test "remembering a relation that nothing uses doesn't make a derivation huge" {
  rules = """
    relation way(out)
    relation gives(out, in)
    relation t(in, out)
    relation by(in, in)
    relation unused(in) remembered

    --- Long
    way(long)

    --- Short
    way(short)

    --- G-Short
    gives(short, ok)

    --- G-Long
    gives(long, ok)

    way(W), gives(W, R), by(W, N)
    --- T
    t(N, R)

    N > 0, M = N - 1, t(M, R), t(M, R)
    --- By-Long
    by(long, N)

    --- By-Short
    by(short, _)

    example t(16, _)
    """
  var derivation = """
    t(0, ok)  by T
      way(short)  by Short
      gives(short, ok)  by G-Short
      by(short, 0)  by By-Short
    """
  for n in 1..=16 {
    derivation = """
      t({n}, ok)  by T
        way(long)  by Long
        gives(long, ok)  by G-Long
        by(long, {n})  by By-Long
          {n} > 0
          {n - 1} = {n} - 1
          {derivation.replace("\n", "\n    ")}
          t({n - 1}, ok)  by T, as above
      """
  }

  found = report_on(rules, Options { plain: true })
  expect found.lines().size == 121
  expect found == """
    line 30: example t(16, _)
      answer 1: it holds
        {derivation.replace("\n", "\n    ")}
      passed: 1 answer

    1 passed, 0 failed, 0 undecided
    """
}
