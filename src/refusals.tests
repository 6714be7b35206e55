import ./samples { complaint_lines, first }

test "an output that nothing supplies is named" {
  expect complaint_lines("relation p(in, out)\n--- P\np(A, f(A, B))")
    == ["2: rule P has no workable order for p(in, out): nothing can supply B"]
}

test "each premise that's held up says what it needs" {
  rule = """
    relation p(in)

    X = f(Y), A < X, A = Y * 2, A = Y + Z, W = A
    --- P
    p(A)
    """
  expect complaint_lines(rule) == [
    "4: rule P has no workable order for p(in): nothing can supply X, Y or Z",
    "X = f(Y) needs the whole of one side",
    "A < X needs both sides",
    "A = Y * 2 needs both factors",
    "A = Y + Z needs two of its three numbers",
  ]
}

test "a direction that doesn't work is traced to the rule that stops it" {
  expect complaint_lines(first + "example first(P, a)") == [
    "6: this example has no workable order: nothing can supply P",
    "first(P, a) can't run as first(out, in), where nothing can supply B in rule First (line 3)",
  ]
}

test "every refusal is reported, in the order of the file" {
  expect complaint_lines("relation p(out)\nexample X > 1\n--- B\np(Y)\n\n--- C\np(_)") == [
    "2: this example has no workable order: nothing can supply X",
    "X > 1 needs both sides",
    "3: rule B has no workable order for p(out): nothing can supply Y",
    "6: rule C has no workable order for p(out): nothing can supply _",
  ]
}
