// These tests run the real main on a simulated machine.
import server/scenarios { CommandResult, run_command, write_file }
import ./samples { addition, first }

fn with_tool(scene: fn()) { scenarios.run(main, autostart: false, files: [], scene) }

test "code prints the functions of a file, or of standard input" with scenarios {
  with_tool(() => {
    write_file("add.rules", addition)
    printed = run_command("code add.rules")
    expect printed.exit_code == 0 and printed.stdout.contains("def add_iio(in1, in2):")
    expect run_command("code -", input: "\u{feff}" + addition) == printed
  })
}

test "a refused rule is explained, and no code is printed" with scenarios {
  with_tool(() => {
    write_file("first.rules", first + "example first(P, a)")
    expect run_command("code first.rules") == CommandResult {
      exit_code: 2,
      stderr: "first.rules:6:9: this example has no workable order: nothing can supply P\n"
        + "  first(P, a) can't run as first(out, in),"
        + " where nothing can supply B in rule First (line 3)\n",
    }
  })
}

test "a refused rule stops every example from being run" with scenarios {
  with_tool(() => {
    text = "relation p(out)\n--- P\np(X)\n\nexample 1 < 2"
    expect run_command("run -", input: text) == CommandResult {
      exit_code: 2,
      stderr: "-:2:5: rule P has no workable order for p(out): nothing can supply X\n",
    }
  })
}

test "rules that only hold one another up are both named, and not their example" with scenarios {
  with_tool(() => {
    write_file(
      "draft.rules",
      """
        relation p(in, out)
        relation q(in, out)

        q(B, A)
        --- P
        p(f(A, _), B)

        p(B, A)
        --- Q
        q(f(A, _), B)

        example p(X, a)
        """,
    )
    expect run_command("run draft.rules") == CommandResult {
      exit_code: 2,
      stderr: """
        draft.rules:5:5: rule P has no workable order for p(in, out): nothing can supply B
          q(B, A) can't run as q(out, in), where nothing can supply _ in rule Q (line 9)
        draft.rules:9:5: rule Q has no workable order for q(in, out): nothing can supply B
          p(B, A) can't run as p(out, in), where nothing can supply _ in rule P (line 5)

        """,
    }
  })
}

test "a unique example that would check nothing rejects the file" with scenarios {
  with_tool(() => {
    (example, message) = each(
      ("unique example add(z, z, _)", "11:16: a unique example needs a named variable"),
      ("unique counterexample add(z, z, N)", "11:1: a counterexample can't be unique"),
    )
    write_file("draft.rules", "{addition}example add(z, z, N)\n{example}\n")
    expect run_command("{each("run", "code")} draft.rules")
      == CommandResult { exit_code: 2, stderr: "draft.rules:{message}\n" }
  })
}

test "a hyphenated name rejects the file, and doesn't disable its rule" with scenarios {
  with_tool(() => {
    write_file(
      "draft.rules",
      """
        relation is_unsigned(in)

        T = unsigned-int
        --- Unsigned
        is_unsigned(T)

        counterexample is_unsigned(bool)
        """,
    )
    expect run_command("{each("run", "code")} draft.rules") == CommandResult {
      exit_code: 2,
      stderr: "draft.rules:3:5: a number or a variable is needed here\n",
    }
  })
}

test "a variable that holds a name is just no number, and = and != take any terms" with scenarios {
  with_tool(() => {
    rules = """
      relation next(in, out)

      N >= 0, M = N + 1
      --- Next
      next(N, M)

      example next(1, M)
      counterexample next(int, M)
      counterexample next([1], M)
      example T = unsigned_int, T != 0, [T] != []
      """
    expect run_command("run - --plain --brief", input: rules) == CommandResult {
      stdout: """
        line 7: example next(1, M)
          answer 1: M = 2
          passed: 1 answer

        line 8: counterexample next(int, M)
          passed: no answer

        line 9: counterexample next([1], M)
          passed: no answer

        line 10: example T = unsigned_int, T != 0, [T] != []
          answer 1: T = unsigned_int
          passed: 1 answer

        4 passed, 0 failed, 0 undecided

        """,
    }
  })
}

test "a file that can't be read or parsed is reported" with scenarios {
  with_tool(() => {
    expect run_command("code x")
      == CommandResult { exit_code: 2, stderr: "rulefn: \"x\": no such file or folder\n" }
    write_file("x", [u8(0xff)])
    expect run_command("code x")
      == CommandResult { exit_code: 2, stderr: "x: this file isn't UTF-8\n" }
    write_file("x", "relation p(up)")
    expect run_command("code x")
      == CommandResult { exit_code: 2, stderr: "x:1:12: expected in or out\n" }
  })
}

test "run shows each answer and its derivation" with scenarios {
  with_tool(() => {
    examples = "example add(X, Y, s(z))\nexample add(z, z, z)\ncounterexample add(s(z), _, z)"
    expect run_command("run -", input: addition + examples) == CommandResult {
      stdout: """
        line 10: example add(X, Y, s(z))
          answer 1: X = z, Y = s(z)
            add(z, s(z), s(z))  by Zero
          answer 2: X = s(z), Y = z
            add(s(z), z, s(z))  by Succ
              add(z, z, z)  by Zero
          passed: 2 answers in 14 steps

        line 11: example add(z, z, z)
          answer 1: it holds
            add(z, z, z)  by Zero
          passed: 1 answer in 7 steps

        line 12: counterexample add(s(z), _, z)
          passed: no answer in 7 steps

        3 passed, 0 failed, 0 undecided

        """,
    }
  })
}

const endless = """
  relation nat(out)
  relation loop(in)

  --- Zero
  nat(0)

  nat(M), N = M + 1
  --- Next
  nat(N)

  loop(X)
  --- Loop
  loop(X)
  """
  + "\n\n"

// Runs one example about `endless`, and returns the exit code and the lines about that example.
fn run_one(example: Str, options: Str = "--brief --steps 50") -> (Int, List<Text>) {
  ran = run_command("run - {options}", input: endless + example)
  lines = ran.stdout.lines().map(line => copy line.trim())
  (ran.exit_code, copy lines[1..lines.size - 2])
}

fn note_about(relation: Str) -> Text {
  "note: {relation} calls itself with the same inputs, and isn't remembered"
}

test "an example with no answer fails, and so does a counterexample with one" with scenarios {
  with_tool(() => {
    expect run_one("example 1 > 2") == (1, ["FAILED: no answer in 2 steps"])
    expect run_one("counterexample X = 1")
      == (1, ["answer 1: X = 1", "FAILED: 1 answer in 3 steps"])
    expect run_one("example loop(a)\nexample 1 > 2").0 == 1
  })
}

test "a search that's cut short before any answer is undecided" with scenarios {
  with_tool(() => {
    stopped = "UNDECIDED: no answer in 50 steps, then stopped at the step limit"
    expect run_one(each("example", "counterexample") + " loop(a)")
      == (3, [note_about("loop"), "{stopped}, mostly in rule Loop (line 12)"])
    expect run_one("counterexample X = 4294967296 * 4294967296")
      == (
        3,
        [
          "UNDECIDED: no answer in 2 steps, then stopped at a number that doesn't fit in 64 bits"
            + " (see line 15)",
        ],
      )
  })
}

test "a search that's cut short after an answer says so" with scenarios {
  with_tool(() => {
    expect run_one("example nat(N)", "--brief --answers 2")
      == (
        0,
        [
          "answer 1: N = 0",
          "answer 2: N = 1",
          "passed: 2 answers in 12 steps, then stopped at the answer limit",
        ],
      )
    expect run_one("example nat(N), N < 1").1 == [
      "answer 1: N = 0",
      note_about("nat"),
      "passed: 1 answer in 50 steps, then stopped at the step limit, mostly in rule Next (line 8)",
    ]
  })
}

test "a unique example that's cut short after one answer is undecided" with scenarios {
  with_tool(() => {
    (goals, options, stop) = each(
      ("nat(N), N < 1", "--steps 50", "the step limit, mostly in rule Next (line 8)"),
      ("N = 0", "--answers 1", "the answer limit"),
      (
        "nat(N), M = N + 9223372036854775807",
        "",
        "a number that doesn't fit in 64 bits (see line 15)",
      ),
    )
    (exit_code, lines) = run_one("unique example {goals}", "--plain {options}")
    expect exit_code == 3 and lines.last() == "UNDECIDED: 1 answer, then stopped at {stop}"
  })
}

test "a unique example that's cut short after two answers has failed" with scenarios {
  with_tool(() => {
    (exit_code, lines) = run_one("unique example nat(N)", "--answers 2")
    expect exit_code == 1
    expect lines.last() == "FAILED: 2 answers in 12 steps, then stopped at the answer limit"
  })
}

test "the step limit isn't blamed on a rule that had finished" with scenarios {
  with_tool(() => {
    rules = """
      relation pick(in, out)
      relation wide(in)

      --- Same
      pick(X, X)

      --- Other
      pick(_, other)

      {"pick(X, _), ".repeat(20)}pick(X, none)
      --- Wide
      wide(X)
      """
    (_, lines) = run_one("{rules}\n\nexample nat(45), wide(a)", "--brief")
    expect lines[0].ends_with("at the step limit, mostly in rule Wide (line 25)")
  })
}

test "no rule is blamed for the step limit if the example's goals were busier" with scenarios {
  with_tool(() => {
    rules = "relation bit(out)\n\n--- Off\nbit(0)\n\n--- On\nbit(1)\n\n"
    example = "counterexample {"bit(_), ".repeat(12)}bit(B), B > 1"
    expect run_command("run - --steps 1000", input: rules + example) == CommandResult {
      exit_code: 3,
      stdout: """
        line 9: {example}
          UNDECIDED: no answer in 1,000 steps, then stopped at the step limit

        0 passed, 0 failed, 1 undecided

        """,
    }
  })
}

test "an example finishes if it would in the directions that were marked" with scenarios {
  with_tool(() => {
    rules = """
      relation bit(out)
      relation less(in, in)

      --- Off
      bit(z)

      --- On
      bit(s(z))

      --- Next
      less(A, s(A))

      less(A, B)
      --- Later
      less(A, s(B))
      """
    goals = each("bit(N), less(s(z), N)", "less(s(z), N), bit(N)")
    ran = run_command("run -", input: "{rules}\n\ncounterexample {goals}")
    expect ran.stdout.lines().last() == "1 passed, 0 failed, 0 undecided"
  })
}

test "an answer that has many derivations is shown once" with scenarios {
  with_tool(() => {
    (_, lines) = run_one("example nat(_), X = a")
    expect lines.size == 3 and lines[..2] == ["answer 1: X = a", note_about("nat")]
  })
}

test "a deep derivation gives its depth, and a wide value is cut short" with scenarios {
  with_tool(() => {
    expect run_one("example nat(45)", "").1.has("(45 deep) nat(0)  by Zero")
    expect run_one("example X = f(a, b)", "--width 3").1[0] == "answer 1: X = f(a..."
  })
}

test "a derivation is indented for 40 levels, and no further" with scenarios {
  with_tool(() => {
    rules = """
      relation down(in)

      --- Floor
      down(0)

      N > 0, M = N - 1, down(M)
      --- Down
      down(N)

      example down(42)
      """
    var derivation = "    down(42)  by Down\n"
    for depth in 1..=42 {
      start = "  ".repeat(2 + min(depth, 40)) + if depth > 40 { "({depth} deep) " } else { "" }
      (n, m, rule) = (43 - depth, 42 - depth, if depth == 42 { "Floor" } else { "Down" })
      derivation.add("{start}{n} > 0\n{start}{m} = {n} - 1\n{start}down({m})  by {rule}\n")
    }

    expect run_command("run - --plain", input: rules) == CommandResult {
      stdout: "line 10: example down(42)\n  answer 1: it holds\n{derivation}"
        + "  passed: 1 answer\n\n1 passed, 0 failed, 0 undecided\n",
    }
  })
}

test "--width cuts short each value of an answer and of its derivation" with scenarios {
  with_tool(() => {
    rules = """
      relation span(in, in, out)

      Size = High - Low, Low <= High
      --- Span
      span(Low, High, range(Low, Size))

      example span(3, High, range(3, 4))
      example span(3, 7, R)
      """
    expect run_command("run - --width 8 --plain", input: rules) == CommandResult {
      stdout: """
        line 7: example span(3, High, range(3, 4))
          answer 1: High = 7
            span(3, 7, range(3,...)  by Span
              4 = 7 - 3
              3 <= 7
          passed: 1 answer

        line 8: example span(3, 7, R)
          answer 1: R = range(3,...
            span(3, 7, range(3,...)  by Span
              4 = 7 - 3
              3 <= 7
          passed: 1 answer

        2 passed, 0 failed, 0 undecided

        """,
    }
  })
}

test "--plain leaves the steps out of each summary, and changes nothing else" with scenarios {
  with_tool(() => {
    (example, limit, steps) = each(
      ("example nat(2)", 50, " in 18 steps"),
      ("example 1 > 2", 50, " in 2 steps"),
      ("example nat(2)", 1, " in 1 step"),
      ("counterexample loop(a)", 1000, " in 1,000 steps"),
    )
    usual = run_command("run - --steps {limit}", input: endless + example)
    expect usual.stdout.contains(steps)
    expect run_command("run - --steps {limit} --plain", input: endless + example)
      == CommandResult { ..usual, stdout: usual.stdout.replace(steps, "") }
  })
}

test "a limit has to be positive" with scenarios {
  with_tool(() => {
    expect run_command("run - {each("--steps", "--answers", "--width")} 0").exit_code == 2
  })
}
