import ./drafts { new_looping_draft }
import ./searches { Searched, search_example }

const rules = """
  relation nat(out)
  relation kept(out) remembered
  relation grow(in)
  relation count(in)
  relation ping(in)
  relation pong(in)
  relation ask(in)
  relation table(in) remembered
  relation bit(out)

  --- Zero
  nat(0)

  nat(M), N = M + 1
  --- Next
  nat(N)

  nat(N)
  --- Kept
  kept(N)

  grow(s(X))
  --- Grow
  grow(X)

  --- Done
  count(0)

  N > 0, M = N - 1, count(M)
  --- Count
  count(N)

  count(3), pong(f(X))
  --- Ping
  ping(X)

  ping(X)
  --- Pong
  pong(f(X))

  table(X)
  --- Ask
  ask(X)

  grow(X)
  --- Else
  ask(X)

  ask(X)
  --- Table
  table(X)

  --- Off
  bit(0)

  --- On
  bit(1)
  """

// Returns what's named when the goals are stopped after this many steps.
fn named(goals: Str, step_limit: Int) -> Text? {
  program = compiler.compile("{rules}\n\nexample {goals}")
  var search = Search.new(program.entries[0].function, step_limit)
  expect search.resume(program) == :out_of_steps
  looping_relation(search, program, step_limit)
}

test "a loop is found wherever the limit falls" {
  (goals, relations) = each(
    ("nat(N), N < 0", "nat"),
    ("nat(N), count(N), bit(B), B > 1", "nat"),
    ("count(40), nat(N), N < 0", "nat"),
    ("kept(N), count(N), bit(B), B > 1", "nat"),  // The loop is inside a remembered call.
    ("ping(a)", "ping pong"),
  )
  for step_limit in 400..500 {
    expect named(goals, step_limit) is some(name) and relations.words().has(name)
  }
}

test "a search that's stopped outside a loop names nothing" {
  goals = each(
    "grow(z)",
    "count(1000)",
    "bit(_), ".repeat(12) + "bit(B), B > 1",  // Calls are alike, but none leads to another.
    "ask(z)",                                 // Its loop has a remembered relation.
    "nat(N), N > 2, grow(N)",                 // Its loop answered long ago.
  )
  for step_limit in 400..500 { expect named(goals, step_limit) is none }
}

// Returns the relations that have two alike calls among some choice's call and its callers.
fn relations_in_loops(search: Search, program: Program) -> Set<Text> {
  var found = Set<Text>()
  for choice in search.tables.all.flat_map(table => table.choices) {
    var next: CallId? = choice.call(), keys = Set<(u32, List<Value>)>()
    while next is some(at) {
      call = search.calls[at]
      function = program.functions[call.function]
      next = call.caller?.place.call
      if function.target is :direction(direction) and not function.is_remembered {
        inputs = copy call.slots[..call.case(program).body.parameter_count]
        if not keys.add((call.function, inputs)) { found.add(direction.relation) }
      }
    }
  }

  found
}

test "only a relation that's in such a loop is named, and no loop is overlooked" {
  var named_count = 0, unnamed_count = 0
  for seed in 0..600 {
    draft = new_looping_draft(seed)
    program = compiler.compile(draft.text())
    step_limit = 50 + seed
    Searched { ending, search, .. } = search_example(program, step_limit)
    if ending != :out_of_steps { continue }

    // With twice the limit, all of the steps count as the last half.
    looping = relations_in_loops(search, program)
    expect (looping_relation(search, program, 2 * step_limit) is none) == looping.is_empty()
    if looping_relation(search, program, step_limit) is some(name) {
      expect looping.has(name) and draft.may_loop_unremembered()
      named_count += 1
    } else {
      unnamed_count += 1
    }
  }

  expect named_count > 30 and unnamed_count > 30
}
