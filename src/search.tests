import ./samples { addition }
import ./searches { search_example }

// Runs the file's first example. Returns each answer, and then how the search ended.
fn events(text: Str, step_limit: Int = 10_000) -> List<Text> {
  found = search_example(compiler.compile(text), step_limit)
  ending: Text = match found.ending {
    :finished => "finished"
    :out_of_steps => "out of steps"
    :overflow(_) => "overflow"
    :answer(_) => panic("the search goes on after an answer")
  }

  found.answers.map(answer => answer.values.join(" ")) + [ending]
}

test "one relation runs in several directions" {
  expect events(addition + "example add(s(z), s(z), X)") == ["s(s(z))", "finished"]
  expect events(addition + "example add(X, s(z), s(s(z)))") == ["s(z)", "finished"]
  expect events(addition + "example add(X, Y, s(z))") == ["z s(z)", "s(z) z", "finished"]
  expect events(addition + "example add(s(z), X, z)") == ["finished"]
}

test "a repeated variable only matches equal values" {
  expect events(addition + "example add(X, X, s(s(z)))") == ["s(z)", "finished"]
  expect events(addition + "example add(X, X, s(z))") == ["finished"]
}

test "a name that only begins with _ is a variable like any other" {
  expect events(addition + "example add(_Half, _Half, s(s(z)))") == ["s(z)", "finished"]
  expect events(addition + "example add(_Half, _Half, s(z))") == ["finished"]
  expect events(addition + "example add(_, _, s(z))") == ["", "", "finished"]
}

test "each answer of a premise is tried with each answer of the next" {
  expect events(addition + "example add(X, _, s(z)), add(Y, _, s(z))")
    == ["z z", "z s(z)", "s(z) z", "s(z) s(z)", "finished"]
}

expect events("relation p(out)\nexample p(X)") == ["finished"]
expect events("example 7 = X + 2, Y = X * X") == ["5 25", "finished"]
expect events("example X = 9223372036854775807 + 1") == ["overflow"]

test "a search takes exactly the steps that it's allowed" {
  // Its steps are to try the example, to bind X and to yield.
  expect events("example X = a", step_limit: 2) == ["out of steps"]
  expect events("example X = a", step_limit: 3) == ["a", "finished"]
}

test "endless recursion stops at the limit, however deep it gets" {
  expect events("relation p(in)\np(s(X))\n--- Loop\np(X)\n\nexample p(z)", step_limit: 500_000)
    == ["out of steps"]
}

const bits = "relation bit(out) remembered\n--- A\nbit(0)\n\n--- B\nbit(1)\n\n--- C\nbit(0)\n\n"

test "a remembered call gives each answer once, even while one that's alike is unfinished" {
  expect events(bits + "example bit(X)") == ["0", "1", "finished"]
  expect events(bits + "example bit(X), bit(Y)") == ["0 0", "0 1", "1 0", "1 1", "finished"]
}

test "a remembered call with no outputs ends at its answer" {
  rules = "relation p(in) remembered\n--- Any\np(_)\n\np(s(X))\n--- Grow\np(X)\n\n"
  expect events(rules + "example p(z), p(z)") == ["", "finished"]
}

test "endless answers come as they're found, even by way of another table" {
  rules = """
    relation even(out) remembered
    relation odd(out){each("", " remembered")}

    odd(M), N = M + 1
    --- Even
    even(N)

    even(M), N = M + 1
    --- Odd
    odd(N)

    --- Zero
    even(0)
    """
  expect events("{rules}\n\nexample even(N)", 200).first_items(4) == ["0", "2", "4", "6"]
  expect events("{rules}\n\nexample even(M), odd(N)", 200).first_items(3) == ["0 1", "0 3", "0 5"]
}
