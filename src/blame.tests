import ./samples { complaint_lines, complaints_about, first }

// Append-Nil has Zs for Ys, and Prefix needs append in a direction that wasn't marked.
const mistyped = """
  relation append(in, in, out)
  relation prefix(in, in)

  --- Append-Nil
  append([], Ys, Zs)

  append(Xs, Ys, Zs)
  --- Append-Cons
  append([X | Xs], Ys, [X | Zs])

  append(Front, Back, Whole)
  --- Prefix
  prefix(Front, Whole)
  """
  + "\n\n"

const about_the_typo: Text =
  "4: rule Append-Nil has no workable order for append(in, in, out): nothing can supply Zs"

test "a rule or an example that's only held up by a refused rule isn't blamed" {
  example = each("", "example append(X, Y, [a])", "counterexample prefix(X, [a])")
  expect complaint_lines(mistyped + example) == [about_the_typo]
}

test "one with a fault of its own is" {
  suffix = """
    relation suffix(in, in, out)

    append(Front, Back, Whole)
    --- Suffix
    suffix(Front, Back, Hole)
    """
  expect complaint_lines(mistyped + suffix) == [
    about_the_typo,
    "18: rule Suffix has no workable order for suffix(in, in, out): nothing can supply Hole",
  ]
}

test "it's only told of its own fault, and only in the directions that have it" {
  rule = """
    relation start(in, in, out)
    relation start(in, in, in)

    append(Front, Back, Whole)
    --- Start
    start(Front, Whole, Hole)
    """
  expect complaint_lines(mistyped + rule) == [
    about_the_typo,
    "19: rule Start has no workable order for start(in, in, out): nothing can supply Hole",
  ]
}

test "it's at fault to need a direction that a sound rule can't run in, even one that's held up" {
  rules = """
    relation head(in, out)

    append(_, [_], Whole)
    --- Head
    head(pair(Whole, Other), Whole)

    example head(P, [a])
    """
  expect complaint_lines(mistyped + rules) == [
    about_the_typo,
    "21: this example has no workable order: nothing can supply P",
    "head(P, [a]) can't run as head(out, in), where nothing can supply Other in rule Head (line 18)",
  ]
}

test "a direction is traced to the sound rule that stops it, and not to the refused one" {
  expect complaint_lines(
    "relation first(in, out)\n--- Typo\nfirst(one(A), B)\n\n{first}example first(P, a)"
  )
    == [
      "2: rule Typo has no workable order for first(in, out): nothing can supply B",
      "10: this example has no workable order: nothing can supply P",
      "first(P, a) can't run as first(out, in), where nothing can supply B in rule First (line 7)",
    ]
}

fn blamed_in(text: Str) -> List<Text> {
  complaints_about(text)
    .filter_map(each => copy (try each.message.strip_prefix("rule ")).cut(' ').0)
}

test "a rule that holds itself up is blamed, and not the others that it holds up" {
  rules = """
    relation p(in, out)
    relation q(in, out)

    p(B, A)
    --- Caller
    q(A, B)

    p(B, A)
    --- Flip
    p(f(A, _), B)
    """
  expect blamed_in(rules) == ["Flip"]
}

test "rules that hold one another up are all blamed, and not the others that they hold up" {
  rules = """
    relation p(in, out)
    relation q(in, out)

    {each("p", "q")}(B, A)
    --- Caller
    {each("p", "q")}(A, B)

    q(B, A)
    --- P
    p(f(A, _), B)

    p(B, A)
    --- Q
    q(f(A, _), B)

    example p(X, a), q(Y, a)
    """
  expect blamed_in(rules) == ["P", "Q"]
  expect not complaint_lines(rules).any(line => line.contains("example"))
  expect blamed_in(mistyped + rules) == ["Append-Nil", "P", "Q"]
}
