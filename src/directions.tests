import ./parser
import ./samples { addition, first }

fn Target.label(self) -> Text {
  match self {
    :direction(direction) => direction.show()
    :example(at) => "example {at}"
  }
}

// Returns the functions that are generated, or else the rules that are refused.
fn outcome(text: Str) -> List<Text> {
  plans = schedule(parser.parse(text)) catch Refused(refused) {
    return refused.obstacles.map(each => "{each.rule.name} refused in {each.target.label()}")
  }

  plans.keys().map(target => target.label())
}

test "only the directions that are needed are generated" {
  expect outcome(addition) == ["add(in, in, out)"]
  expect outcome(addition + "example add(X, Y, s(z))")
    == ["add(in, in, out)", "example 0", "add(out, out, in)"]
}

test "a premise can run in a direction that wasn't marked" {
  half = """
    relation half(in, out)

    add(H, G, N), G = H
    --- Half
    half(N, H)
    """
  expect outcome(addition + half) == ["add(in, in, out)", "half(in, out)", "add(out, out, in)"]
}

test "a direction that doesn't work is given up for one that does" {
  both = """
    relation both(in, out)

    first(P, A), add(P, _, A)
    --- Both
    both(A, P)
    """
  expect outcome(addition + first + both)
    == ["add(in, in, out)", "first(in, out)", "both(in, out)", "add(out, out, in)", "first(in, in)"]
}

test "a direction is ruled out through a cycle of callers" {
  cycle = """
    relation even(in, out)
    relation odd(in, out)

    odd(A, B)
    --- Even
    even(s(A), B)

    even(A, B)
    --- Odd
    odd(s(A), B)

    first(A, B)
    --- Last
    odd(A, B)

    example even(X, a)
    """
  expect outcome(first + cycle) == ["example refused in example 0"]
}

test "only the rule that's at fault is refused, and not its callers" {
  faulty = """
    relation guess(in, out)

    --- Guess
    guess(a, X)

    guess(A, X), guess(X, b)
    --- Caller
    guess(f(A), X)

    example guess(a, X)
    """
  expect outcome(faulty) == ["Guess refused in guess(in, out)"]
}

test "each marked direction has to work" {
  expect outcome(first + "relation first(out, in)") == ["First refused in first(out, in)"]
}
