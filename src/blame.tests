import ./compiler { Rejected }

// Returns each line that's said about the file.
fn complaints_about(text: Str) -> List<Text> {
  _ = compiler.compile(text) catch Rejected { complaints } {
    return complaints.flat_map(each => [each.message] + each.details)
  }

  []
}

// Append-Nil has Zs for Ys, and Prefix needs append in a direction that wasn't marked.
const mistyped = """
  relation append(in, in, out)
  relation prefix(in, in)

  --- Append-Nil
  append([], Ys, Zs)

  append(Xs, Ys, Zs)
  --- Append-Cons
  append([X | Xs], Ys, [X | Zs])

  append(Front, Back, Whole)
  --- Prefix
  prefix(Front, Whole)
  """
  + "\n\n"

const about_the_typo: Text =
  "rule Append-Nil has no workable order for append(in, in, out): nothing can supply Zs"

test "a rule or an example that's only held up by a refused rule isn't blamed" {
  example = each("", "example append(X, Y, [a])", "counterexample prefix(X, [a])")
  expect complaints_about(mistyped + example) == [about_the_typo]
}

test "one with a fault of its own is" {
  suffix = """
    relation suffix(in, in, out)

    append(Front, Back, Whole)
    --- Suffix
    suffix(Front, Back, Hole)
    """
  expect complaints_about(mistyped + suffix) == [
    about_the_typo,
    "rule Suffix has no workable order for suffix(in, in, out): nothing can supply Hole",
  ]
}
