import ./samples { addition }

// Returns the derivation of each answer of the file's first example.
fn derivations(text: Str) -> List<List<Text>> {
  program = compiler.compile(text)
  var search = Search.new(program.entries[0].function, 1000), found = List<List<Text>>()
  while search.resume(program) is :answer(_) {
    judgments = derive(edit search, program)
    found.push(judgments.map(each => " ".repeat(each.depth) + each.show(search.store, 80)))
  }

  found
}

test "each answer has its own derivation, without the rules that were tried and failed" {
  expect derivations(addition + "example add(X, Y, s(z))")
    == [["add(z, s(z), s(z))  by Zero"], ["add(s(z), z, s(z))  by Succ", " add(z, z, z)  by Zero"]]
}

test "premises and side conditions are shown in the order that they were written" {
  twice = """
    relation twice(in, out)

    C != A, add(B, A, C), 2 = _ + 1, add(z, A, B)
    --- Twice
    twice(A, C)

    example twice(s(z), X)
    """
  expect derivations(addition + twice) == [
    [
      "twice(s(z), s(s(z)))  by Twice",
      " s(s(z)) != s(z)",
      " add(s(z), s(z), s(s(z)))  by Succ",
      "  add(z, s(z), s(z))  by Zero",
      " 2 = 1 + 1",
      " add(z, s(z), s(z))  by Zero",
    ],
  ]
}
