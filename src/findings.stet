// Searches for an example's answers, within the limits, and says how that ended.
import ./compiler { Entry, Program }
import ./derivation { Ledger, Unjustified }
import ./out_of_steps { Worker, busiest_worker, looping_relation }
import ./search { Search }
import ./values { Store, Value }

// Why the search for an example's answers ended.
pub type Ending =
  | complete  // It has no other answers.
  | enough_answers
  | out_of_steps(busiest: Worker, looping_relation: Text?)
  | overflow(line: Int)

pub data Findings { answer_count: Size, steps: Int, ending: Ending }

pub spec fn found_an_answer() -> Bool { Search.resume returned :answer(_) }

pub spec fn found_two_answers() -> Bool {
  any Search.resume returned :answer(first) {
    any Search.resume returned :answer(second) { first != second }
  }
}

// An answer with no values is the only one that its example can have.
pub spec fn found_every_answer() -> Bool {
  last Search.resume returned :finished or last Search.resume returned :answer([])
}

// Passes on each distinct answer, with its number and the first derivation that's found for it,
// which is given by its goals' facts in a ledger.
pub fn search_for<E>(
  entry: Entry,
  program: Program,
  step_limit: Int,
  answer_limit: Int,
  handle: fn(Int, [Value], [Size], Ledger, Store) fails E,
) -> Findings {
  var search = Search.new(entry.function, step_limit)
  (answer_count, ending) = each_answer(edit search, program, step_limit, answer_limit, handle)
  Findings { answer_count, steps: step_limit - search.steps_left, ending }
}

// Returns how many answers there were, and why the search ended.
fn each_answer<E>(
  edit search: Search,
  program: Program,
  step_limit: Int,
  answer_limit: Int,
  handle: fn(Int, [Value], [Size], Ledger, Store) fails E,
) -> (Size, Ending) {
  proved require search.steps_left >= 0
  claim Search.step.calls.size == old search.steps_left - search.steps_left
    and search.steps_left >= 0
  claim if succeeds { (result.0 > 0) == found_an_answer() }
  claim if succeeds { (result.0 > 1) == found_two_answers() }
  claim if succeeds { (result.1 == :complete) == found_every_answer() }

  var answers = Set<List<Value>>(), ledger = Ledger.new(program)
  while answers.size < answer_limit {
    invariant Search.step.calls.size == old search.steps_left - search.steps_left
      and search.steps_left >= 0

    // The loop only goes on after an answer that has values, and each answer is in `answers`.
    invariant not found_every_answer() and not answers.has([])
    invariant (answers.size > 0) == found_an_answer()
    invariant every answer in answers { Search.resume returned :answer(answer) }
    invariant every Search.resume returned event {
      if event is :answer(answer) { answers.has(answer) }
    }

    invariant (answers.size > 1) == found_two_answers()

    match search.resume(program) {
      :finished => return (answers.size, :complete)
      :out_of_steps => {
        looping = looping_relation(search, program, step_limit)
        return (answers.size, :out_of_steps(busiest_worker(search, program), looping))
      }
      :overflow(call) =>
        return (answers.size, :overflow(search.calls[call].case(program).rule.position.line))
      :answer(outputs) => if answers.add(outputs) {
        goals = derivation.derive(outputs, edit search, program, edit ledger) catch Unjustified(_) {
          panic("the generated code gave an answer that the rules don't justify")
        }

        handle(answers.size, outputs, goals, ledger, search.store)

        // An example with no variables can't have a different answer.
        if outputs.is_empty() { return (answers.size, :complete) }
      }
    }
  }

  (answers.size, :enough_answers)
}
