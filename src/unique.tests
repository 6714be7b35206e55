// Whole reports on files that have unique examples.
import ./report { Options }
import ./samples { report_on }

test "a unique example is searched as an example is, and says that it has no other answer" {
  rules = """
    relation append(in, in, out)

    --- Append-Nil
    append([], Ys, Ys)

    append(Xs, Ys, Zs)
    --- Append-Cons
    append([X | Xs], Ys, [X | Zs])

    unique example append(Front, [b], [a, b])
    example append(Front, [b], [a, b])
    """
  expect report_on(rules, Options {}) == """
    line 10: unique example append(Front, [b], [a, b])
      answer 1: Front = [a]
        append([a], [b], [a, b])  by Append-Cons
          append([], [b], [b])  by Append-Nil
      passed: 1 answer and no other in 19 steps

    line 11: example append(Front, [b], [a, b])
      answer 1: Front = [a]
        append([a], [b], [a, b])  by Append-Cons
          append([], [b], [b])  by Append-Nil
      passed: 1 answer in 19 steps

    2 passed, 0 failed, 0 undecided
    """
}

test "rules that overlap fail a unique example" {
  rules = """
    relation eval(in, out)

    --- E-Num
    eval(num(N), N)

    eval(Test, 0), eval(Then, V)
    --- E-If-Zero
    eval(if_zero(Test, Then, _), V)

    # This rule has lost its condition.
    eval(Test, _), eval(Else, V)
    --- E-If-Other
    eval(if_zero(Test, _, Else), V)

    unique example eval(if_zero(num(0), num(1), num(2)), V)
    unique example eval(if_zero(num(5), num(1), num(2)), V)
    """
  expect report_on(rules, Options { plain: true }) == """
    line 15: unique example eval(if_zero(num(0), num(1), num(2)), V)
      answer 1: V = 1
        eval(if_zero(num(0), num(1), num(2)), 1)  by E-If-Zero
          eval(num(0), 0)  by E-Num
          eval(num(1), 1)  by E-Num
      answer 2: V = 2
        eval(if_zero(num(0), num(1), num(2)), 2)  by E-If-Other
          eval(num(0), 0)  by E-Num
          eval(num(2), 2)  by E-Num
      FAILED: 2 answers

    line 16: unique example eval(if_zero(num(5), num(1), num(2)), V)
      answer 1: V = 2
        eval(if_zero(num(5), num(1), num(2)), 2)  by E-If-Other
          eval(num(5), 5)  by E-Num
          eval(num(2), 2)  by E-Num
      passed: 1 answer and no other

    1 passed, 1 failed, 0 undecided
    """
}

test "answers only differ when a named variable does" {
  rules = """
    relation row(out, out)

    --- First
    row(a, 1)

    --- Again
    row(a, 1)

    --- Other
    row(a, 2)

    unique example row(K, 1)
    unique example row(K, _)
    unique example row(K, _Rest)
    unique example row(K, N), N > 1
    unique example row(b, N)
    counterexample row(b, N)
    """
  expect report_on(rules, Options { plain: true, brief: true }) == """
    line 12: unique example row(K, 1)
      answer 1: K = a
      passed: 1 answer and no other

    line 13: unique example row(K, _)
      answer 1: K = a
      passed: 1 answer and no other

    line 14: unique example row(K, _Rest)
      answer 1: K = a, _Rest = 1
      answer 2: K = a, _Rest = 2
      FAILED: 2 answers

    line 15: unique example row(K, N), N > 1
      answer 1: K = a, N = 2
      passed: 1 answer and no other

    line 16: unique example row(b, N)
      FAILED: no answer

    line 17: counterexample row(b, N)
      passed: no answer

    4 passed, 2 failed, 0 undecided
    """
}

test "a unique example may ask a remembered relation" {
  rules = """
    relation extends(in, out)
    relation sub(in, out) remembered

    --- Cat
    extends(cat, mammal)

    --- Mammal
    extends(mammal, animal)

    --- S-Refl
    sub(T, T)

    extends(A, B)
    --- S-Class
    sub(A, B)

    sub(A, B), sub(B, C)
    --- S-Trans
    sub(A, C)

    unique example sub(animal, T)
    unique example sub(mammal, T), T != mammal
    unique example sub(cat, T)
    """
  expect report_on(rules, Options { plain: true, brief: true }) == """
    line 21: unique example sub(animal, T)
      answer 1: T = animal
      passed: 1 answer and no other

    line 22: unique example sub(mammal, T), T != mammal
      answer 1: T = animal
      passed: 1 answer and no other

    line 23: unique example sub(cat, T)
      answer 1: T = cat
      answer 2: T = mammal
      answer 3: T = animal
      FAILED: 3 answers

    2 passed, 1 failed, 0 undecided
    """
}

test "unique can still name a relation" {
  rules = """
    relation unique(out)
    relation kind(out)

    --- Word
    unique(unique)

    unique(X)
    --- Kind
    kind(ref(X))

    example unique(X),
      kind(K)
    unique example unique(X),
      kind(ref(X))
    unique example kind(K)
    """
  expect report_on(rules, Options { plain: true }) == """
    line 11: example unique(X), kind(K)
      answer 1: X = unique, K = ref(unique)
        unique(unique)  by Word
        kind(ref(unique))  by Kind
          unique(unique)  by Word
      passed: 1 answer

    line 13: unique example unique(X), kind(ref(X))
      answer 1: X = unique
        unique(unique)  by Word
        kind(ref(unique))  by Kind
          unique(unique)  by Word
      passed: 1 answer and no other

    line 15: unique example kind(K)
      answer 1: K = ref(unique)
        kind(ref(unique))  by Kind
          unique(unique)  by Word
      passed: 1 answer and no other

    3 passed, 0 failed, 0 undecided
    """
}
