// Runs the examples, and words what came of each.
import cli
import ./compiler { Entry, Program }
import ./derivation { Ledger, Line, Unjustified }
import ./out_of_steps { busiest_worker, looping_relation }
import ./search { Search }
import ./syntax { Expectation, Rule }
import ./tables { CallId }
import ./values { Store, Value }

pub type Positive = Int where it >= 1

pub data Options {
  steps: Positive = 100_000,  // the most steps that one example may take
  answers: Positive = 10,     // the most answers to find for one example
  width: Positive = 1000,     // cut a value short after this many characters
  brief: Bool = false,        // leave out the derivations
  plain: Bool = false,        // leave the number of steps out of each summary
}

Options is cli.Cli

// Why the search for an example's answers ended.
type Ending =
  | complete  // It has no other answers.
  | enough_answers
  | out_of_steps
  | overflow(call: CallId)

pub table Verdict | label: Str {
  passed          | "passed"
  failed          | "FAILED"
  undecided       | "UNDECIDED"
}

table verdict_of(expectation: Expectation, answer_count: Size, is_complete: Bool) -> Verdict {
  _            | 0 | false => :undecided
  :no_answer   | 0 | true  => :passed
  _            | 0 | true  => :failed
  :no_answer   | _ | _     => :failed
  :some_answer | _ | _     => :passed
  :one_answer  | 1 | true  => :passed
  :one_answer  | 1 | false => :undecided  // The rest of the search might have had another.
  :one_answer  | _ | _     => :failed
}

// A search that was cut short is never taken to mean that there's no answer.
claim every expectation: Expectation { verdict_of(expectation, 0, false) == :undecided }

// `summary` is the last line about the example.
data Outcome { verdict: Verdict, summary: Text }

// Past this depth, a line gives its depth as a number, so that output doesn't grow quadratically.
const max_indent = 40

// Passes each line of the report to `print`, and returns the verdict of each example.
pub fn run_examples<E>(
  program: Program,
  options: Options,
  print: fn(Str) fails E,
) -> List<Verdict> {
  // Each example is run once, in order, and gets the verdict that came of that.
  claim if succeeds {
    result.size == program.entries.size and run_example.calls.size == result.size
  }

  claim before run_example(entry, _, _, _) { program.entries.get(run_example.calls.size) == entry }

  claim if succeeds {
    every at, call in run_example.calls {
      call.result is some(outcome) and result.get(at) == outcome.verdict
    }
  }

  var verdicts = List<Verdict>()
  for entry in program.entries {
    outcome = run_example(entry, program, options, print)
    verdicts.push(outcome.verdict)
    print(outcome.summary)
    print("")
  }

  counts = Verdict.all.map(verdict => "{verdicts.count(each => each == verdict)} {verdict.name}")
  print(counts.join(", "))
  verdicts
}

spec fn found_an_answer() -> Bool { Search.resume returned :answer(_) }

spec fn found_two_answers() -> Bool {
  any Search.resume returned :answer(first) {
    any Search.resume returned :answer(second) { first != second }
  }
}

// An answer with no values is the only one that its example can have.
spec fn found_every_answer() -> Bool {
  last Search.resume returned :finished or last Search.resume returned :answer([])
}

// Prints the example and its answers.
fn run_example<E>(
  entry: Entry,
  program: Program,
  options: Options,
  print: fn(Str) fails E,
) -> Outcome {
  claim Search.step.calls.size <= options.steps

  claim before Search.new(function, _) { function == entry.function }

  // An answer is only shown once its derivation has passed the check.
  claim before show_answer(_, shown, _, _) {
    last derivation.derive(checked, _, _, _) returned _ and checked == shown
  }

  // The verdict goes by how the search really ended.
  claim if succeeds {
    if entry.example.expectation == :one_answer and found_an_answer() {
      if found_two_answers() {
        result.verdict == :failed
      } else {
        result.verdict == if found_every_answer() { :passed } else { :undecided }
      }
    } else if found_an_answer() or found_every_answer() {
      should_hold = entry.example.expectation != :no_answer
      result.verdict == if found_an_answer() == should_hold { :passed } else { :failed }
    } else {
      result.verdict == :undecided
    }
  }

  // A unique example that passes has shown just one answer, and wasn't cut short.
  claim if succeeds and entry.example.expectation == :one_answer and result.verdict == :passed {
    show_answer.calls.size == 1 and found_every_answer()
  }

  // The summary gives that verdict, and is never silent about a search that was cut short.
  claim if succeeds { result.summary.starts_with("  {result.verdict.label}: ") }
  claim if succeeds {
    found_every_answer() or result.summary.contains(", then stopped at ")
  }

  rule = entry.example.rule
  print("line {rule.position.line}: {entry.example.show()}")
  var search = Search.new(entry.function, options.steps)
  (count, ending) = each_answer(
    edit search,
    program,
    options.answers,
    (number, outputs, goals, ledger, store) => {
      print("  answer {number}: {show_answer(rule, outputs, store, options.width)}")
      if options.brief { return }
      ledger.each_line(goals, store, options.width, line => print(indent(line) + line.text))
    },
  )

  if ending == :out_of_steps and looping_relation(search, program, options.steps) is some(name) {
    print("  note: {name} calls itself with the same inputs, and isn't remembered")
  }

  verdict = verdict_of(entry.example.expectation, count, ending == :complete)
  found = show_count(count, entry.example.expectation, verdict)
  steps = (options.steps - search.steps_left).with_noun("step", "steps")
  cost: Text = if options.plain { "" } else { " in {steps}" }
  summary = "  {verdict.label}: {found}{cost}{show_ending(ending, search, program)}"
  Outcome { verdict, summary }
}

// Passes on each distinct answer, with its number and the first derivation that's found for it,
// which is given by its goals' facts in a ledger. Returns how many there were, and why the search
// ended.
fn each_answer<E>(
  edit search: Search,
  program: Program,
  limit: Positive,
  handle: fn(Int, [Value], [Size], Ledger, Store) fails E,
) -> (Size, Ending) {
  proved require search.steps_left >= 0
  claim Search.step.calls.size == old search.steps_left - search.steps_left
    and search.steps_left >= 0
  claim if succeeds { (result.0 > 0) == found_an_answer() }
  claim if succeeds { (result.0 > 1) == found_two_answers() }
  claim if succeeds { (result.1 == :complete) == found_every_answer() }

  var answers = Set<List<Value>>(), ledger = Ledger.new(program)
  while answers.size < limit {
    invariant Search.step.calls.size == old search.steps_left - search.steps_left
      and search.steps_left >= 0

    // The loop only goes on after an answer that has values, and each answer is in `answers`.
    invariant not found_every_answer() and not answers.has([])
    invariant (answers.size > 0) == found_an_answer()
    invariant every answer in answers { Search.resume returned :answer(answer) }
    invariant every Search.resume returned event {
      if event is :answer(answer) { answers.has(answer) }
    }

    invariant (answers.size > 1) == found_two_answers()

    match search.resume(program) {
      :finished => return (answers.size, :complete)
      :out_of_steps => return (answers.size, :out_of_steps)
      :overflow(call) => return (answers.size, :overflow(call))
      :answer(outputs) => if answers.add(outputs) {
        goals = derivation.derive(outputs, edit search, program, edit ledger) catch Unjustified(_) {
          panic("the generated code gave an answer that the rules don't justify")
        }

        handle(answers.size, outputs, goals, ledger, search.store)

        // An example with no variables can't have a different answer.
        if outputs.is_empty() { return (answers.size, :complete) }
      }
    }
  }

  (answers.size, :enough_answers)
}

fn show_answer(rule: Rule, outputs: [Value], store: Store, width: Int) -> Text {
  if outputs.is_empty() { return "it holds" }
  names = rule.show_terms(rule.conclusion)
  List.filled_by(names.size, at => "{names[at]} = {store.show(outputs[at], width)}").join(", ")
}

fn indent(line: Line) -> Text {
  spaces = "  ".repeat(2 + min(line.depth, max_indent))
  if line.depth <= max_indent { spaces } else { "{spaces}({line.depth} deep) " }
}

fn show_count(count: Size, expectation: Expectation, verdict: Verdict) -> Text {
  if count == 0 { return "no answer" }
  if expectation == :one_answer and verdict == :passed { return "1 answer and no other" }
  count.with_noun("answer", "answers")
}

fn show_ending(ending: Ending, search: Search, program: Program) -> Text {
  claim if ending == :complete { result == "" } else { result.starts_with(", then stopped at ") }

  match ending {
    :complete => ""
    :enough_answers => ", then stopped at the answer limit"
    :out_of_steps => match busiest_worker(search, program) {
      :example => ", then stopped at the step limit"
      :rule(name, line) => ", then stopped at the step limit, mostly in rule {name} (line {line})"
    }
    :overflow(call) => {
      line = search.calls[call].case(program).rule.position.line
      ", then stopped at a number that doesn't fit in 64 bits (see line {line})"
    }
  }
}
