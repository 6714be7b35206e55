// Runs the examples, gives each a verdict, and words what came of it.
import cli
import ./compiler { Entry, Program }
import ./derivation { Line }
import ./findings { Ending, Findings, found_an_answer, found_every_answer, found_two_answers }
import ./search { Search }
import ./syntax { Expectation, Rule }
import ./values { Store, Value }

pub type Positive = Int where it >= 1

pub data Options {
  steps: Positive = 100_000,  // the most steps that one example may take
  answers: Positive = 10,     // the most answers to find for one example
  width: Positive = 1000,     // cut a value short after this many characters
  brief: Bool = false,        // leave out the derivations
  plain: Bool = false,        // leave the number of steps out of each summary
}

Options is cli.Cli

pub table Verdict | label: Str {
  passed          | "passed"
  failed          | "FAILED"
  undecided       | "UNDECIDED"
}

table verdict_of(expectation: Expectation, answer_count: Size, is_complete: Bool) -> Verdict {
  _            | 0 | false => :undecided
  :no_answer   | 0 | true  => :passed
  _            | 0 | true  => :failed
  :no_answer   | _ | _     => :failed
  :some_answer | _ | _     => :passed
  :one_answer  | 1 | true  => :passed
  :one_answer  | 1 | false => :undecided  // The rest of the search might have had another.
  :one_answer  | _ | _     => :failed
}

// `summary` is the last line about the example.
data Outcome { verdict: Verdict, summary: Text }

// Past this depth, a line gives its depth as a number, so that output doesn't grow quadratically.
const max_indent = 40

// Passes each line of the report to `print`, and returns the verdict of each example.
pub fn run_examples<E>(
  program: Program,
  options: Options,
  print: fn(Str) fails E,
) -> List<Verdict> {
  // Each example is run once, in order, and gets the verdict that came of that.
  claim if succeeds {
    result.size == program.entries.size and run_example.calls.size == result.size
  }

  claim before run_example(entry, _, _, _) { program.entries.get(run_example.calls.size) == entry }

  claim if succeeds {
    every at, call in run_example.calls {
      call.result is some(outcome) and result.get(at) == outcome.verdict
    }
  }

  var verdicts = List<Verdict>()
  for entry in program.entries {
    outcome = run_example(entry, program, options, print)
    verdicts.push(outcome.verdict)
    print(outcome.summary)
    print("")
  }

  counts = Verdict.all.map(verdict => "{verdicts.count(each => each == verdict)} {verdict.name}")
  print(counts.join(", "))
  verdicts
}

// Prints all but the example's summary, which it returns with the verdict.
fn run_example<E>(
  entry: Entry,
  program: Program,
  options: Options,
  print: fn(Str) fails E,
) -> Outcome {
  claim Search.step.calls.size <= options.steps

  claim before Search.new(function, _) { function == entry.function }

  // An answer is only shown once its derivation has passed the check.
  claim before show_answer(_, shown, _, _) {
    last derivation.derive(checked, _, _, _) returned _ and checked == shown
  }

  // The verdict goes by how the search really ended.
  claim if succeeds {
    if entry.example.expectation == :one_answer and found_an_answer() {
      if found_two_answers() {
        result.verdict == :failed
      } else {
        result.verdict == if found_every_answer() { :passed } else { :undecided }
      }
    } else if found_an_answer() or found_every_answer() {
      should_hold = entry.example.expectation != :no_answer
      result.verdict == if found_an_answer() == should_hold { :passed } else { :failed }
    } else {
      result.verdict == :undecided
    }
  }

  // A unique example that passes has shown just one answer, and wasn't cut short.
  claim if succeeds and entry.example.expectation == :one_answer and result.verdict == :passed {
    show_answer.calls.size == 1 and found_every_answer()
  }

  // The summary gives that verdict, and is never silent about a search that was cut short.
  claim if succeeds { result.summary.starts_with("  {result.verdict.label}: ") }
  claim if succeeds {
    found_every_answer() or result.summary.contains(", then stopped at ")
  }

  found = print_findings(entry, program, options, print)
  expectation = entry.example.expectation
  verdict = verdict_of(expectation, found.answer_count, found.ending == :complete)
  Outcome { verdict, summary: summary_of(found, expectation, verdict, options) }
}

// Prints the example, each answer as it's found, and any note.
fn print_findings<E>(
  entry: Entry,
  program: Program,
  options: Options,
  print: fn(Str) fails E,
) -> Findings {
  rule = entry.example.rule
  print("line {rule.position.line}: {entry.example.show()}")
  found = findings.search_for(
    entry,
    program,
    options.steps,
    options.answers,
    (number, outputs, goals, ledger, store) => {
      print("  answer {number}: {show_answer(rule, outputs, store, options.width)}")
      if options.brief { return }
      ledger.each_line(goals, store, options.width, line => print(indent(line) + line.text))
    },
  )

  if found.ending is :out_of_steps(_, some(relation)) {
    print("  note: {relation} calls itself with the same inputs, and isn't remembered")
  }

  found
}

fn show_answer(rule: Rule, outputs: [Value], store: Store, width: Int) -> Text {
  if outputs.is_empty() { return "it holds" }
  names = rule.show_terms(rule.conclusion)
  List.filled_by(names.size, at => "{names[at]} = {store.show(outputs[at], width)}").join(", ")
}

fn indent(line: Line) -> Text {
  spaces = "  ".repeat(2 + min(line.depth, max_indent))
  if line.depth <= max_indent { spaces } else { "{spaces}({line.depth} deep) " }
}

fn summary_of(
  found: Findings,
  expectation: Expectation,
  verdict: Verdict,
  options: Options,
) -> Text {
  count = show_count(found.answer_count, expectation, verdict)
  cost: Text = if options.plain { "" } else { " in {found.steps.with_noun("step", "steps")}" }
  "  {verdict.label}: {count}{cost}{show_ending(found.ending)}"
}

fn show_count(count: Size, expectation: Expectation, verdict: Verdict) -> Text {
  if count == 0 { return "no answer" }
  if expectation == :one_answer and verdict == :passed { return "1 answer and no other" }
  count.with_noun("answer", "answers")
}

fn show_ending(ending: Ending) -> Text {
  claim if ending == :complete { result == "" } else { result.starts_with(", then stopped at ") }

  match ending {
    :complete => ""
    :enough_answers => ", then stopped at the answer limit"
    :out_of_steps(:example, _) => ", then stopped at the step limit"
    :out_of_steps(:rule(name, line), _) =>
      ", then stopped at the step limit, mostly in rule {name} (line {line})"
    :overflow(line) => ", then stopped at a number that doesn't fit in 64 bits (see line {line})"
  }
}
