const rules = """
  relation nat(out)
  relation kept(out) remembered
  relation grow(in)
  relation count(in)
  relation ping(in)
  relation pong(in)
  relation ask(in)
  relation table(in) remembered
  relation bit(out)

  --- Zero
  nat(0)

  nat(M), N = M + 1
  --- Next
  nat(N)

  nat(N)
  --- Kept
  kept(N)

  grow(s(X))
  --- Grow
  grow(X)

  --- Done
  count(0)

  N > 0, M = N - 1, count(M)
  --- Count
  count(N)

  count(3), pong(f(X))
  --- Ping
  ping(X)

  ping(X)
  --- Pong
  pong(f(X))

  table(X)
  --- Ask
  ask(X)

  grow(X)
  --- Else
  ask(X)

  ask(X)
  --- Table
  table(X)

  --- Off
  bit(0)

  --- On
  bit(1)
  """

// Returns what's named when the goals are stopped after this many steps.
fn named(goals: Str, step_limit: Int) -> Text? {
  program = compiler.compile("{rules}\n\nexample {goals}")
  var search = Search.new(program.entries[0].function, step_limit)
  expect search.resume(program) == :out_of_steps
  looping_relation(search, program, step_limit)
}

test "a loop is found wherever the limit falls" {
  (goals, relations) = each(
    ("nat(N), N < 0", "nat"),
    ("nat(N), count(N), bit(B), B > 1", "nat"),
    ("count(40), nat(N), N < 0", "nat"),
    ("kept(N), count(N), bit(B), B > 1", "nat"),  // The loop is inside a remembered call.
    ("ping(a)", "ping pong"),
  )
  for step_limit in 400..500 {
    expect named(goals, step_limit) is some(name) and relations.words().has(name)
  }
}

test "a search that's stopped outside a loop names nothing" {
  goals = each(
    "grow(z)",
    "count(1000)",
    "bit(_), ".repeat(12) + "bit(B), B > 1",  // Calls are alike, but none leads to another.
    "ask(z)",                                 // Its loop has a remembered relation.
    "nat(N), N > 2, grow(N)",                 // Its loop answered long ago.
  )
  for step_limit in 400..500 { expect named(goals, step_limit) is none }
}
