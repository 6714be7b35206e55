// Reads off the rules that justified an answer.
//
// The judgments are made from the rules as they were written, and not from the generated code. Each
// is checked as it's made, so a fault in the compiler can't pass off a wrong answer as a right one.
import ./compiler { Program }
import ./search { Call, Search }
import ./syntax { Predicate }
import ./terms { Term }
import ./values { Overflow, Store, Value, calculate, compare }

// A premise with values for its variables. Its own premises follow it, one level deeper.
pub data Judgment {
  depth: Size,
  predicate: Predicate,
  arguments: List<Value>,
  rule: Text?,  // A side condition needs no rule.
}

// A premise, by the call whose rule it's in and its position in that rule.
data Goal { call: Size, premise: Size }

// Only a fault in the compiler or in the search can cause one of these.
pub type Unjustified =
  | answer  // The derivation is about other values than the answer's.
  | judgment(Predicate)

// Returns the derivation of the answer that the search has just given, or fails with Unjustified.
// Premises come in the order that they were written, whatever order they were computed in.
pub fn derive(answer: [Value], edit search: Search, program: Program) -> List<Judgment> {
  claim search.steps_left == old search.steps_left

  example = search.calls[0]
  if instantiate(example.case(program).rule.conclusion, example, program, edit search.store)
      != answer {
    fail Unjustified.answer
  }

  callee_of = callees(search.calls, program)
  var judgments = List<Judgment>(), pending = List<(Goal, Size)>()
  push_goals(edit pending, 0, 0, search.calls, program)

  while pending.pop() is some((goal, depth)) {
    call = search.calls[goal.call]
    premise = call.case(program).rule.premises[goal.premise]
    arguments = instantiate(premise.arguments, call, program, edit search.store)
    var judgment = Judgment { depth, predicate: premise.predicate, arguments, rule: none }

    is_justified = match premise.predicate {
      :comparison(comparison) => compare(comparison, arguments[0], arguments[1])
      :arithmetic(operator) =>
        (calculate(operator, arguments[1], arguments[2]) catch Overflow(_) { none }) == arguments[0]
      :relation(relation) => {
        at = callee_of.get(goal) else fail Unjustified.judgment(premise.predicate)
        callee = search.calls[at]
        rule = callee.case(program).rule
        judgment.rule = rule.name
        push_goals(edit pending, at, depth + 1, search.calls, program)
        program.functions[callee.function].target is :direction(direction)
          and direction.relation == relation
          and instantiate(rule.conclusion, callee, program, edit search.store) == arguments
      }
    }

    if not is_justified { fail Unjustified.judgment(premise.predicate) }
    judgments.push(judgment)
  }

  judgments
}

// Returns the call that was made for each premise that isn't a side condition.
fn callees(calls: [Call], program: Program) -> Map<Goal, Size> {
  var callee_of = Map<Goal, Size>()
  for at, call in calls {
    caller = call.caller else continue
    statement = calls[caller.place.call].case(program).body.statements[caller.place.statement]
    :call(_, premise) = statement.operation else panic("only a call statement makes a call")
    callee_of[Goal { call: caller.place.call, premise }] = at
  }

  callee_of
}

// Pushes the premises of the call's rule, so that the first one is on top.
fn push_goals(
  edit pending: List<(Goal, Size)>,
  call: Size,
  depth: Size,
  calls: [Call],
  program: Program,
) {
  for premise in reverse 0..calls[call].case(program).rule.premises.size {
    pending.push((Goal { call, premise }, depth))
  }
}

// Replaces each variable in the terms by the value that it has in this call.
fn instantiate(terms: [Term], call: Call, program: Program, edit store: Store) -> List<Value> {
  terms.map(term => match term {
    :variable(variable) => call.slots[call.case(program).body.slot_of[variable]]
    :number(number) => :number(number)
    :compound(shape, parts) => {
      built = instantiate(parts, call, program, edit store)

      // allow(slow-guard): It takes one comparison for each part, which is hashed anyway.
      store.build(shape, built)
    }
  })
}

// Each argument is cut short after `width` characters.
pub fn Judgment.show(self, store: Store, width: Int) -> Text {
  statement = @predicate.show(@arguments.map(argument => store.show(argument, width)))
  if @rule is some(rule) { "{statement}  by {rule}" } else { statement }
}
