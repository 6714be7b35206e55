import ./samples { addition }

fn python_for(text: Str) -> Text {
  program = compiler.compile(text)
  print(program).trim_prefix(prelude_of(program)).trim()
}

test "a direction is a function that tries each rule" {
  expect python_for(addition + "example add(z, z, X)") == """
    # add(in, in, out)
    @searched
    def add_iio(in1, in2):
        yield from add_iio_Zero.body(in1, in2)
        yield from add_iio_Succ.body(in1, in2)


    # Rule Zero, on line 3: add(z, N, N)
    @searched
    def add_iio_Zero(t0, N):
        if t0 != "z": return
        yield (N,)


    # Rule Succ, on line 7: add(s(M), N, s(P))
    @searched
    def add_iio_Succ(t0, N):
        if not is_a(t0, "s", 1): return
        _, M = t0
        premise1 = call(add_iio, M, N)  # add(M, N, P)
        while (yield premise1):
            (P,) = premise1.outputs
            yield (("s", P),)


    # example add(z, z, X)
    @searched
    def example_1():
        premise1 = call(add_iio, "z", "z")  # add(z, z, X)
        while (yield premise1):
            (X,) = premise1.outputs
            yield (X,)
    """
}

test "a failed test in a loop goes on to the next answer" {
  expect python_for("relation p(out)\nexample p([A, A | _]), B = A + 1, B < 9").ends_with("""
    def example_1():
        premise1 = call(p_o)  # p([A, A | _])
        while (yield premise1):
            (t0,) = premise1.outputs
            if not (parts := uncons(t0, 2)): continue
            A, t2, _3 = parts
            if not are_equal(t2, A): continue
            if not are_numbers(A, 1): continue
            B = A + 1
            if not (are_numbers(B, 9) and B < 9): continue
            yield (A, B)
    """)
}

test "a unique example is numbered with the others, and has the code that an example would" {
  text = addition + "example add(z, z, X)\nunique example add(X, Y, s(z))\nexample add(X, z, z)"
  expect python_for(text).contains("# unique example add(X, Y, s(z))\n@searched\ndef example_2():")
  expect python_for(text).replace("unique ", "") == python_for(text.replace("unique ", ""))
}

test "names that Python would refuse or confuse are changed" {
  text = python_for("relation p(in, in, in, in, in)\n--- <:\np(None, E', E_, _, _)")
  expect text.contains("def p_iiiii___(None_2, E_, E__2, _3, _4):")
}

test "where a relation is remembered, what follows each premise is a function" {
  expect python_for("relation p(in, out) remembered\np(A, B), B != A, p(B, C)\n--- Trans\np(A, C)")
    == """
      # p(in, out)
      @remembered
      def p_io(in1):
          yield from p_io_Trans.body(in1)


      # Rule Trans, on line 3: p(A, C)
      @searched
      def p_io_Trans(A):
          @call(p_io, A)  # p(A, B)
          def premise1(B):
              if are_equal(B, A): return
              @call(p_io, B)  # p(B, C)
              def premise2(C):
                  yield (C,)
              yield premise2
          yield premise1
      """
}

test "after 16 calls, a rule goes on in a further function, in either way of printing" {
  (word, handover) = each(
    (
      "",
      """
        premise17 = call(example_1_rest, X)  # The remaining premises
        while (yield premise17):
            yield premise17.outputs
        """,
    ),
    (
      " remembered",
      """
        @call(example_1_rest, X)  # The remaining premises
        def premise17(*outputs):
            yield outputs
        yield premise17
        """,
    ),
  )

  start = "relation p(in){word}\nexample X = 1"
  expect not python_for(start + ", p(X)".repeat(16)).contains("rest")

  text = python_for(start + ", p(X)".repeat(17))
  indent = "\n" + "    ".repeat(17)
  expect text.contains(indent + handover.replace("\n", indent))
  expect text.contains("# The rest of example_1\n@searched\ndef example_1_rest(X):")
}
