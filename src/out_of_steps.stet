// Says what used up the steps of a search that the step limit has stopped.
import ./compiler { Program }
import ./search { Call, Search }
import ./tables { CallId, example_table }
import ./values { Value }

pub type Worker = example | rule(name: Text, line: Int)

// Returns what made the most calls and got the most answers, counting a rule in all its directions.
// Steps would be a worse guide, since an endless recursion tries the rules above it just as often.
pub fn busiest_worker(search: Search, program: Program) -> Worker {
  var totals = Map<Worker, Int>()
  for id, count in search.work {
    function = program.functions[id.function]
    rule = function.cases[id.case].rule
    worker: Worker = match function.target {
      :direction(_) => :rule(rule.name, rule.position.line)
      :example(_) => :example
    }

    totals.get_or_insert(worker, 0) += count
  }

  // If no call was made, the example's own goals took every step.
  totals.entry_list().max_by(entry => entry.value)?.key else :example
}

// Like a CallKey, but it borrows the inputs, since a search may be millions of calls deep.
data Key { function: u32, inputs: [Value] }

// Returns a relation that's in a loop with none remembered. A loop doesn't count if it gave an
// answer in the first half of the steps and has been left waiting since, as it didn't use them up.
//
// Such a loop never ends, so its calls are still among the choices. A call's callers only lead up
// to the call that finds its table's answers, so none between two of them is remembered.
pub fn looping_relation(search: Search, program: Program, step_limit: Int) -> Text? {
  for id, table in search.tables.all {
    is_running = id == example_table or table.asked_by is not none
    var met = Map<Key, CallId>()
    met.reserve(table.choices.size)
    for at, choice in reverse table.choices {
      is_in_it = is_running and at == table.choices.size - 1
      if not is_in_it and search.calls[choice.call()].steps_left > step_limit / 2 { break }
      if repeated_relation(choice.call(), search.calls, program, edit met) is some(relation) {
        return relation
      }
    }
  }

  none
}

// Looks for two that are alike among a call and its callers. `met` has those of the later choices,
// which needn't be followed again. Of those, the ones made before this call are its callers too.
fn repeated_relation(
  innermost: CallId,
  calls: [Call],
  program: Program,
  edit met: Map<Key, CallId>,
) -> Text? {
  from calls

  var next: CallId? = innermost
  while next is some(at) {
    call = calls[at]
    next = call.caller?.place.call
    function = program.functions[call.function]
    :direction(direction) = function.target else continue
    if function.is_remembered { continue }

    inputs = call.slots[..direction.is_input.count(each => each)]
    alike = met.put(Key { function: call.function, inputs }, at) else continue
    if alike == at { break }
    if alike <= innermost { return direction.relation }
  }

  none
}
