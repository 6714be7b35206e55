// Looks for a loop that has no remembered relation, in a search that the step limit has stopped.
//
// Such a loop never ends, so its calls are still among the choices. A call's callers only lead up
// to the call that finds its table's answers, so none between two of them is remembered.
import ./compiler { Program }
import ./search { Search }
import ./tables { CallKey }

// Returns the relation of a call that led to one that's alike. A loop doesn't count if it gave an
// answer in the first half of the steps and has been left waiting since, as it didn't use them up.
pub fn looping_relation(search: Search, program: Program, step_limit: Int) -> Text? {
  // This is a call and all of its callers, outermost first. A caller is always before its callee.
  var path = Map<CallKey, Size>(), added = List<Size>()
  for innermost in active_calls(search, step_limit / 2) {
    var next: Size? = innermost
    while next is some(call) {
      while innermost_of(path) is some(last) and last > call { drop_innermost(edit path) }
      if innermost_of(path) == call { break }
      added.push(call)
      next = search.calls[call].caller?.place.call
    }

    if next is none { path.clear() }
    while added.pop() is some(at) {
      call = search.calls[at]
      :direction(direction) = program.functions[call.function].target else continue
      inputs = copy call.slots[..direction.is_input.count(each => each)]
      if path.put(CallKey { function: call.function, inputs }, at) is not none {
        return direction.relation
      }
    }
  }

  none
}

fn innermost_of(path: Map<CallKey, Size>) -> Size? {
  if path.is_empty() { none } else { path.value_at(path.size - 1) }
}

fn drop_innermost(edit path: Map<CallKey, Size>) {
  path.swap_remove(copy path.key_at(path.size - 1))
}

// Returns the unfinished calls that the search is in, or has worked on with at most `late` steps
// left. A reader runs no rules, so its caller stands for it.
fn active_calls(search: Search, late: Int) -> List<Size> {
  var calls = List<Size>()
  for id, table in search.tables.all {
    is_running = id == 0 or table.asked_by is not none
    for at, choice in table.choices {
      call = match choice {
        :rules(call, _) => call
        :answers(reader) =>
          search.calls[reader.call].caller?.place.call else panic("a reader has a caller")
      }

      if search.calls[call].steps_left <= late or (is_running and at == table.choices.size - 1) {
        calls.push(call)
      }
    }
  }

  calls
}
