// Runs the generated code one step at a time, finding answers in the order that the printed Python
// does. A step is trying a rule, running a statement or yielding an answer.
//
// Calls are kept in a list, and not on the stack, so only the step limit bounds their depth. A call
// stays in that list after it has yielded, since it may have more answers. So to backtrack is to
// move the last call on to its next rule. Each call links to those that answered its premises,
// which gives an answer's derivation.
import ./code { Expression }
import ./compiler { Case, Program }
import ./values { Overflow, Store, Value, calculate, compare }

// A statement of a call's current rule. Past its last statement, the rule yields.
pub data Place { call: Size, statement: Size }

// Where a call was made, and how far the caller had got by then.
pub data Caller { place: Place, filled: Size, last_callee: Size? }

pub data Call {
  function: Size,
  caller: Caller?,  // The example itself has none.
  slots: List<Value>,
  rules_tried: Size = 0,
  last_callee: Size? = none,  // The call that answered the latest premise of the current rule.
}

// A rule in one direction, by the positions of its function and of its case.
pub data CaseId { function: Size, case: Size }

pub type Event =
  | answer(List<Value>)
  | finished  // There are no more answers.
  | out_of_steps
  | overflow(call: Size)

pub type Search {
  pub store: Store,
  pub readonly calls: List<Call>,
  pub readonly steps_left: Int,
  pub readonly work: Map<CaseId, Int> = Map(),  // The calls that each made, and the answers it got.
  next: Place? = none,                          // This is none when it's time to try another rule.
}

// Starts a function that has no inputs, as an example's function has none.
pub fn Search.new(function: Size, step_limit: Int) -> Search {
  claim result.steps_left == step_limit

  Search {
    store: Store.new(),
    calls: [Call { function, caller: none, slots: [] }],
    steps_left: step_limit,
  }
}

// Returns the rule that the call is in.
pub fn Call.case(self, program: Program) -> read Case {
  program.functions[@function].cases[@rules_tried - 1]
}

// Runs until there's an answer, or the search can't go on.
pub fn Search.resume(edit self, program: Program) -> Event {
  claim terminates
  claim Search.step.calls.size == old @steps_left - @steps_left
  claim if old @steps_left >= 0 { @steps_left >= 0 }

  // The search only gives up when the steps are spent, and only finishes when no call is left.
  claim if result == :out_of_steps { @steps_left <= 0 }
  claim if result == :finished { @calls.is_empty() }

  loop {
    decreases max(@steps_left, 0)

    if @next is none { @drop_finished_calls(program) }
    if @calls.is_empty() { return :finished }
    if @steps_left <= 0 { return :out_of_steps }
    @steps_left -= 1
    if @step(program) is some(event) { return event }
  }
}

fn Search.drop_finished_calls(edit self, program: Program) {
  // Each call that's dropped has tried all of its rules.
  claim @calls.is_prefix_of(old @calls) and every call in (old @calls)[@calls.size..] {
    program.functions.get(call.function) is some(function)
      and call.rules_tried == function.cases.size
  }

  while @calls.last() is some(call)
      and call.rules_tried == program.functions[call.function].cases.size {
    _ = @calls.pop()
  }
}

fn Search.step(edit self, program: Program) -> Event? {
  // No call is dropped here, and none gets past a rule without starting it.
  claim @calls.size >= old @calls.size
  claim every at, call in @calls {
    tried_before = if (old @calls).get(at) is some(before) { before.rules_tried } else { 0 }
    call.rules_tried == tried_before
      or (call.rules_tried == tried_before + 1 and @next == Place { call: at, statement: 0 })
  }

  place = @next.take() else {
    @try_next_rule(program)
    return none
  }

  body = @calls[place.call].case(program).body
  statement = body.statements.get(place.statement)
    else return @yield(place.call, @evaluate_all(place.call, body.results))

  inputs = @evaluate_all(place.call, statement.inputs)
  outputs: List<Value> = match statement.operation {
    :split(shape) => try @store.split(inputs[0], shape, statement.output_count)
    :compare(comparison) => if compare(comparison, inputs[0], inputs[1]) { [] } else { return none }
    :bind => inputs
    :calculate(operator) => {
      number = calculate(operator, inputs[0], inputs[1]) catch Overflow(_) {
        return :overflow(place.call)
      }

      [try number]
    }
    :call(function, _) => {
      call = @calls[place.call]
      caller = Caller { place, filled: call.slots.size, last_callee: call.last_callee }
      @calls.push(Call { function, caller, slots: inputs })
      @count_work(place.call)
      return none
    }
  }

  @continue_after(place, outputs)
  none
}

fn Search.try_next_rule(edit self, program: Program) {
  last = @calls.size - 1
  edit call = @calls[last]
  call.rules_tried += 1
  call.last_callee = none
  call.slots.truncate(call.case(program).body.parameter_count)
  @next = Place { call: last, statement: 0 }
}

// Hands a call's outputs to its caller, in place of all that came of its last answer.
fn Search.yield(edit self, call: Size, take outputs: List<Value>) -> Event? {
  caller = @calls[call].caller else return :answer(outputs)
  @calls[caller.place.call].slots.truncate(caller.filled)
  @calls[caller.place.call].last_callee = call
  @count_work(caller.place.call)
  @continue_after(caller.place, outputs)
  none
}

fn Search.count_work(edit self, call: Size) {
  @work.increment(CaseId { function: @calls[call].function, case: @calls[call].rules_tried - 1 })
}

fn Search.continue_after(edit self, place: Place, outputs: [Value]) {
  @calls[place.call].slots.extend(outputs)
  @next = Place { ..place, statement: place.statement + 1 }
}

fn Search.evaluate_all(edit self, call: Size, expressions: [Expression]) -> List<Value> {
  expressions.map(each => evaluate(each, @calls[call].slots, edit @store))
}

fn evaluate(expression: Expression, slots: [Value], edit store: Store) -> Value {
  match expression {
    :slot(slot) => slots[slot]
    :number(number) => :number(number)
    :compound(shape, parts) => {
      built = parts.map(part => evaluate(part, slots, edit store))

      // allow(slow-guard): It takes one comparison for each part, which is hashed anyway.
      store.build(shape, built)
    }
  }
}
