// Runs a program's first example for the tests of other modules. Unlike a report, this keeps an
// answer that comes again, and goes on until the search ends.
import ./compiler { Program }
import ./derivation { Ledger, Line }
import ./search { Event, Search }

pub data Answer { values: List<Text>, derivation: List<Line> }

pub data Searched {
  answers: List<Answer>,
  ending: Event,
  search: Search,  // As it was left.
}

// Fails with Unjustified if an answer's derivation doesn't pass its check.
pub fn search_example(program: Program, step_limit: Int) -> Searched {
  var search = Search.new(program.entries[0].function, step_limit)
  var ledger = Ledger.new(program), answers = List<Answer>()
  loop {
    event = search.resume(program)
    :answer(outputs) = event else return Searched { answers, ending: event, search }

    goals = derivation.derive(outputs, edit search, program, edit ledger)
    var lines = List<Line>()
    ledger.each_line(goals, search.store, 80, line => lines.push(line))
    values = outputs.map(each => search.store.show(each, 80))
    answers.push(Answer { values, derivation: lines })
  }
}
