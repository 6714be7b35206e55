// Runs the generated code one step at a time, finding answers in the order that the printed Python
// does. A step is trying a rule, running a statement, yielding an answer or asking a table for one.
//
// Calls are kept in a list, and not on the stack, so only the step limit bounds their depth. A call
// stays there after it has yielded, since it may have more answers. So to backtrack is to move the
// last choice on. Each call links to those that answered its premises, which gives an answer's
// derivation.
import ./code { Expression }
import ./compiler { Case, Program }
import ./tables { CallId, CallKey, Reader, Tables, example_call, example_table, tried_at }
import ./values { Overflow, Store, Value, calculate, compare }

// A statement of a call's current rule. Past its last statement, the rule yields.
pub data Place { call: CallId, statement: u32 }

// Where a call was made, and how far the caller had got by then.
pub data Caller { place: Place, filled: u32, last_callee: CallId? }

pub data Call {
  function: u32,
  caller: Caller?,  // A call that finds a table's answers has none, and nor has the example.
  slots: List<Value>,
  case_at: u32 = 0,
  last_callee: CallId? = none,  // The call that answered the latest premise of the current rule.
  steps_left: Int = Int.max_value(),  // How many the search had as it began the current rule.
}

// A rule in one direction, by the positions of its function and of its case.
pub data CaseId { function: u32, case: u32 }

pub type Event =
  | answer(List<Value>)
  | finished  // There are no more answers.
  | out_of_steps
  | overflow(call: CallId)

pub type Search {
  pub store: Store,
  pub readonly calls: List<Call>,
  pub readonly tables: Tables,
  pub readonly steps_left: Int,
  pub readonly work: Map<CaseId, Int> = Map(),  // The calls that each made, and the answers it got.
  pub readonly answered_by: CallId = example_call,  // The call that gave the latest answer.
  next: Place? = none,  // This is none when it's time to backtrack.

  // A table's answers and readers may come back to the first `kept` calls at any time. So those are
  // never changed or dropped, and the search goes on in a copy.
  kept: Size = 0,
}

// Starts a function that has no inputs, as an example's function has none.
pub fn Search.new(function: Size, step_limit: Int) -> Search {
  claim result.steps_left == step_limit

  Search {
    store: Store.new(),
    calls: [Call { function: u32(function), caller: none, slots: [] }],
    tables: Tables.new(),
    steps_left: step_limit,
  }
}

// Returns the rule that the call is in.
pub fn Call.case(self, program: Program) -> read Case {
  program.functions[@function].cases[@case_at]
}

// Runs until there's an answer, or the search can't go on.
pub fn Search.resume(edit self, program: Program) -> Event {
  claim terminates
  claim Search.step.calls.size == old @steps_left - @steps_left
  claim if old @steps_left >= 0 { @steps_left >= 0 }

  // The search only gives up when the steps are spent, and only finishes when the example has no
  // work left.
  claim if result == :out_of_steps { @steps_left <= 0 }
  claim if result == :finished {
    @tables.current == example_table
      and @tables.all.get(example_table) is some(example)
      and not example.has_work()
  }

  loop {
    decreases max(@steps_left, 0)

    if @next is none {
      @drop_finished_calls(program)
      if not @tables.find_work() { return :finished }
    }

    if @steps_left <= 0 { return :out_of_steps }
    @steps_left -= 1
    if @step(program) is some(event) { return event }
  }
}

fn Search.drop_finished_calls(edit self, program: Program) {
  // Each choice that's dropped is a call that has tried all of its rules.
  claim @tables.all.size == old @tables.all.size and every id, table in @tables.all {
    before = (old @tables.all)[id].choices
    table.choices.is_prefix_of(before) and every choice in before[table.choices.size..] {
      choice is :rules(call, tried)
        and @calls.get(call) is some(dropped)
        and program.functions.get(dropped.function) is some(function)
        and tried == function.cases.size
    }
  }

  while @tables.last_choice() is some(:rules(call, tried))
      and tried == program.functions[@calls[call].function].cases.size {
    @tables.drop_choice()
  }
}

fn Search.step(edit self, program: Program) -> Event? {
  // No call with rules is dropped here, unless its table has the only answer that there can be.
  claim every id: Size, at: Size {
    if tried_at(old @tables.all, id, at) is not none and tried_at(@tables.all, id, at) is none {
      @tables.all.get(id) is some(table) and table.is_settled()
    }
  }

  // None gets past a rule without starting it.
  claim every id: Size, at: Size {
    before = tried_at(old @tables.all, id, at) else 0
    if tried_at(@tables.all, id, at) is some(tried) and tried != before {
      tried == before + 1
        and @next is some(Place { call, statement: 0 })
        and @tables.last_choice() == :rules(call, tried)
        and @calls.get(call) is some(started)
        and started.case_at == before
    }
  }

  place = @next.take() else {
    match @tables.last_choice() else panic("a search with no choice left has finished") {
      :rules(call, tried) => @try_rule(call, tried, program)
      :answers(_) => @ask_table()
    }

    return none
  }

  body = @calls[place.call].case(program).body
  statement = body.statements.get(place.statement) else return @yield(place.call, body.results)

  inputs = statement.inputs
  match statement.operation {
    :split(shape) => {
      parts = try @store.split(@value_of(inputs[0], place.call), shape, statement.output_count)
      @calls[place.call].slots.extend(parts)
    }
    :compare(comparison) => {
      (left, right) = (@value_of(inputs[0], place.call), @value_of(inputs[1], place.call))
      if not compare(comparison, left, right) { return none }
    }
    :bind => @calls[place.call].slots.push(@value_of(inputs[0], place.call))
    :calculate(operator) => {
      (left, right) = (@value_of(inputs[0], place.call), @value_of(inputs[1], place.call))
      number = calculate(operator, left, right) catch Overflow(_) { return :overflow(place.call) }
      @calls[place.call].slots.push(try number)
    }
    :call(function, _) => {
      @make_call(place, function, @evaluate_all(place.call, inputs), program)
      return none
    }
  }

  @next = Place { ..place, statement: place.statement + 1 }
  none
}

fn Search.make_call(
  edit self,
  place: Place,
  function: Size,
  take inputs: List<Value>,
  program: Program,
) {
  @count_work(place.call)
  from = @calls[place.call]
  caller = Caller { place, filled: u32(from.slots.size), last_callee: from.last_callee }
  if not program.functions[function].is_remembered {
    call = @add_call(Call { function: u32(function), caller, slots: inputs })
    @tables.push_choice(:rules(call, 0))
    return
  }

  call = @add_call(Call { function: u32(function), caller, slots: [], steps_left: @steps_left })
  key = CallKey { function, inputs }
  source = @tables.find(key) else {
    finder = @add_call(Call { function: u32(function), caller: none, slots: copy key.inputs })
    @tables.add(key, finder)
  }

  @kept = @calls.size
  @tables.push_choice(:answers(Reader { call, source }))
  @ask_table()
}

fn Search.try_rule(edit self, chosen: CallId, case_at: u32, program: Program) {
  @calls.truncate(max(Int(chosen) + 1, @kept))
  at = @editable(chosen)
  edit call = @calls[at]
  call.case_at = case_at
  call.last_callee = none
  call.steps_left = @steps_left
  call.slots.truncate(call.case(program).body.parameter_count)
  @tables.replace_choice(:rules(at, case_at + 1))
  @next = Place { call: at, statement: 0 }
}

// Moves on the reader that's the last choice, and hands any answer that it gets to its caller.
fn Search.ask_table(edit self) {
  some(:answers(reader)) = @tables.last_choice() else panic("only a reader asks a table")
  @calls.truncate(@kept)
  at = @tables.advance(reader) else return
  caller = @calls[reader.call].caller else panic("a reader has a caller")

  // This copy of the call that derived the answer stands for it among the caller's callees.
  callee = @add_call(Call { ..@calls[@tables.all[reader.source].answers.value_at(at)], caller })
  resumed = @return_to(caller, callee)
  @calls[resumed].slots.extend(@tables.all[reader.source].answers.key_at(at))
}

fn Search.yield(edit self, call: CallId, results: [Expression]) -> Event? {
  if @calls[call].caller is some(caller) {
    resumed = @return_to(caller, call)
    for each in results { @calls[resumed].slots.push(@value_of(each, call)) }
  } else if @tables.current == example_table {
    @answered_by = call
    return :answer(@evaluate_all(call, results))
  } else if @tables.add_answer(@evaluate_all(call, results), call) {
    @kept = @calls.size
    @ask_table()
  }

  none
}

// Goes back to a caller that has an answer from `callee`, and forgets all that came of its last
// one. Returns the call whose next slots are for the answer's values.
fn Search.return_to(edit self, caller: Caller, callee: CallId) -> CallId {
  at = @editable(caller.place.call)
  @calls[at].slots.truncate(caller.filled)
  @calls[at].last_callee = callee
  @count_work(at)
  @next = Place { call: at, statement: caller.place.statement + 1 }
  at
}

// Returns the call, or a new copy of it if it has to be kept as it is.
fn Search.editable(edit self, call: CallId) -> CallId {
  if call >= @kept { call } else { @add_call(copy @calls[call]) }
}

fn Search.add_call(edit self, take call: Call) -> CallId {
  @calls.push(call)
  u32(@calls.size - 1)
}

fn Search.count_work(edit self, call: CallId) {
  @work.increment(CaseId { function: @calls[call].function, case: @calls[call].case_at })
}

fn Search.value_of(edit self, expression: Expression, call: CallId) -> Value {
  evaluate(expression, @calls[call].slots, edit @store)
}

fn Search.evaluate_all(edit self, call: CallId, expressions: [Expression]) -> List<Value> {
  expressions.map(each => evaluate(each, @calls[call].slots, edit @store))
}

fn evaluate(expression: Expression, slots: [Value], edit store: Store) -> Value {
  match expression {
    :slot(slot) => slots[slot]
    :number(number) => :number(number)
    :compound(shape, parts) => {
      built = parts.map(part => evaluate(part, slots, edit store))

      // allow(slow-guard): It takes one comparison for each part, which is hashed anyway.
      store.build(shape, built)
    }
  }
}
