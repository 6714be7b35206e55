import ./compiler { Rejected }
import ./drafts { new_draft }

// What's printed about a file's one example.
data Printed { answers: List<Text>, summary: Text, verdict: Verdict }

fn printed(program: Program, steps: Positive, answers: Positive) -> Printed {
  var lines = List<Text>()
  options = Options { steps, answers, brief: true }
  verdicts = run_examples(program, options, line => lines.push(line))
  Printed {
    answers: lines[1..lines.size - 3].filter(line => not line.starts_with("  note: ")),
    summary: lines[lines.size - 3],
    verdict: verdicts[0],
  }
}

test "wherever a limit falls, the report is the whole one, or says that it was stopped" {
  set_time_limit(120s)
  var stopped_with_answers = 0, stopped_with_none = 0
  for seed in 0..1500 {
    text = new_draft(seed, is_bounded: true).text()
    for keyword in ["example", "counterexample"] {
      program = compiler.compile(text.replace("example", keyword)) catch Rejected(_) { continue }
      whole = printed(program, 100, 100)
      if whole.summary.contains("stopped") { continue }

      for (steps, answers) in List.filled_by(100, at => (at + 1, 100)) + [(100, 1), (100, 2)] {
        cut = printed(program, steps, answers)
        if cut == whole { continue }
        expect cut.summary.contains(", then stopped at the ")
        expect cut.answers == whole.answers.first_items(cut.answers.size)
        expect cut.verdict == if cut.answers.is_empty() { :undecided } else { whole.verdict }
        expect cut.summary.starts_with("  {cut.verdict.label}: ")
        if cut.answers.is_empty() { stopped_with_none += 1 } else { stopped_with_answers += 1 }
      }
    }
  }

  expect stopped_with_answers > 500 and stopped_with_none > 500
}

test "wherever a limit falls, a unique example only differs in its verdict and summary" {
  set_time_limit(120s)
  var seen = Map<(Verdict, Bool), Int>()
  for seed in 0..1500 {
    text = new_draft(seed, is_bounded: true).text()
    unique = compiler.compile(text.replace("example", "unique example")) catch Rejected(_) {
      continue
    }

    program = compiler.compile(text)
    for (steps, answers) in List.filled_by(100, at => (at + 1, 100)) + [(100, 1), (100, 2)] {
      usual = printed(program, steps, answers)
      is_stopped = usual.summary.contains("stopped")
      (verdict, summary) = match usual.answers.size {
        0 => (usual.verdict, usual.summary)
        1 if is_stopped => (Verdict.undecided, usual.summary.replace("passed", "UNDECIDED"))
        1 => (Verdict.passed, usual.summary.replace("1 answer", "1 answer and no other"))
        else => (Verdict.failed, usual.summary.replace("passed", "FAILED"))
      }

      expect printed(unique, steps, answers) == Printed { ..usual, summary, verdict }
      if not usual.answers.is_empty() { seen.increment((verdict, is_stopped)) }
    }
  }

  expect seen.size == 4 and seen.values().all(count => count > 100)
}

// `count(N)` finishes, and each of the other relations uses up any limit in its own way.
const time_wasters = """
  relation count(in)
  relation sub(in, out)
  relation nat(out)
  relation bit(out)
  relation wide(in)

  --- Done
  count(0)

  N > 0, M = N - 1, count(M)
  --- Count
  count(N)

  --- Pair
  sub([_, _, b], top)

  sub(A, B), sub(B, C)
  --- Trans
  sub(A, C)

  --- Zero
  nat(0)

  nat(M), N = M + 1
  --- Next
  nat(N)

  --- Off
  bit(0)

  --- On
  bit(1)
  """
  + "\n\n{"bit(_), ".repeat(20)}bit(B), B > X\n--- Wide\nwide(X)\n\n"

test "the rule that's blamed for the step limit is the one that used it up" (work: u8) {
  (goals, blamed) = each(
    ("sub([a, a, a], T)", "Trans"),
    ("nat(N), N < 0", "Next"),
    ("wide(1)", "Wide"),
    ("bit(_), ".repeat(20) + "bit(B), B > 1", ""),  // The example itself does the work.
  )

  program = compiler.compile("{time_wasters}example count({work}), {goals}")
  (_, after) = printed(program, 10_000, 1).summary.cut_text(", mostly in rule ")
  expect (after else "").cut(' ').0 == blamed
}
