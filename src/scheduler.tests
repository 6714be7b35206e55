import ./parser
import ./samples { addition, complaint_lines, first }

// Returns what gets a function.
fn targets_of(text: Str) -> List<Text> {
  schedule(parser.parse(text)).keys().map(target => match target {
    :direction(direction) => direction.show()
    :example(at) => "example {at}"
  })
}

test "only the directions that are needed are generated" {
  expect targets_of(addition) == ["add(in, in, out)"]
  expect targets_of(addition + "example add(X, Y, s(z))")
    == ["add(in, in, out)", "example 0", "add(out, out, in)"]
}

test "a premise can run in a direction that wasn't marked" {
  half = """
    relation half(in, out)

    add(H, G, N), G = H
    --- Half
    half(N, H)
    """
  expect targets_of(addition + half) == ["add(in, in, out)", "half(in, out)", "add(out, out, in)"]
}

test "a direction that doesn't work is given up for one that does" {
  both = """
    relation both(in, out)

    first(P, A), add(P, _, A)
    --- Both
    both(A, P)
    """
  expect targets_of(addition + first + both)
    == ["add(in, in, out)", "first(in, out)", "both(in, out)", "add(out, out, in)", "first(in, in)"]
}

test "a direction is ruled out through a cycle of callers" {
  cycle = """
    relation even(in, out)
    relation odd(in, out)

    odd(A, B)
    --- Even
    even(s(A), B)

    even(A, B)
    --- Odd
    odd(s(A), B)

    first(A, B)
    --- Last
    odd(A, B)

    example even(X, a)
    """
  expect complaint_lines(first + cycle) == [
    "21: this example has no workable order: nothing can supply X",
    "even(X, a) can't run as even(out, in), where nothing can supply A in rule Even (line 10)",
  ]
}

test "only the rule that's at fault is refused, and not its callers" {
  faulty = """
    relation guess(in, out)

    --- Guess
    guess(a, X)

    guess(A, X), guess(X, b)
    --- Caller
    guess(f(A), X)

    example guess(a, X)
    """
  expect complaint_lines(faulty)
    == ["3: rule Guess has no workable order for guess(in, out): nothing can supply X"]
}

test "each marked direction has to work" {
  expect complaint_lines(first + "relation first(out, in)")
    == ["3: rule First has no workable order for first(out, in): nothing can supply B"]
}
