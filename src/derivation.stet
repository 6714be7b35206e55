// Reads off the rules that justified an answer.
//
// The judgments are made from the rules as they were written, and not from the generated code. Each
// is checked as it's made, so a fault in the compiler can't pass off a wrong answer as a right one.
import ./compiler { Program }
import ./search { Call, Search }
import ./syntax { Predicate }
import ./tables { CallId }
import ./terms { Term }
import ./values { Overflow, Store, Value, calculate, compare }

// A premise with values for its variables.
data Judgment { predicate: Predicate, arguments: List<Value> }

// A judgment that's been checked. A side condition needs no rule.
data Fact { judgment: Judgment, rule: Text? = none, premises: List<Size> = [] }

// The facts that one example's answers rest on. They refer to their premises by position.
//
// With remembering, derivations share parts, and a judgment may rest on another derivation of
// itself, made in another direction. So a judgment is then entered only once, with the first of its
// derivations to be complete. Without remembering, the ledger has the latest answer's whole tree.
pub type Ledger {
  is_sharing: Bool,
  facts: List<Fact> = [],
  position_of: Map<Judgment, Size> = Map(),  // This is only filled if it's sharing.
}
  // No line rests on itself, since a fact's premises were entered before it.
  claim every at, fact in @facts {
    every premise in fact.premises { premise < at }
  }
  claim every _, at in @position_of { at < @facts.size }

  // If it's sharing, no two facts have one judgment, so nor does a line rest on another like it.
  claim if @is_sharing {
    every at, fact in @facts { @position_of.get(fact.judgment) == at }
  } else {
    @position_of.is_empty()
  }

// A call whose premises are being checked. `premises` has a fact for each that's done.
data Pending { call: CallId, callees: List<CallId?>, premises: List<Size> = [] }

// A line of a derivation. The lines for its premises follow it, one level deeper.
pub data Line { depth: Size, text: Text }

// Only a fault in the compiler or in the search can cause one of these.
pub type Unjustified =
  | answer  // The derivation is about other values than the answer's.
  | judgment(Predicate)

pub fn Ledger.new(program: Program) -> Ledger { Ledger { is_sharing: program.is_remembering } }

// Checks the derivation of the answer that the search has just given, and puts it in the ledger.
// Returns the facts for the example's goals, or fails with Unjustified.
pub fn derive(
  answer: [Value],
  edit search: Search,
  program: Program,
  edit ledger: Ledger,
) -> List<Size> {
  claim search.steps_left == old search.steps_left

  example = search.answered_by
  if conclusion(search.calls[example], program, edit search.store) != answer {
    fail Unjustified.answer
  }

  if not ledger.is_sharing { ledger.facts.clear() }
  var current = start(example, search.calls, program), waiting = List<(Pending, Judgment)>()
  loop {
    invariant every premise in current.premises { premise < ledger.facts.size }
    invariant every each in waiting {
      every premise in each.0.premises { premise < ledger.facts.size }
    }

    call = search.calls[current.call]
    rule = call.case(program).rule
    premise = rule.premises.get(current.premises.size) else {
      (caller, judgment) = waiting.pop() else return take current.premises
      done = replace(edit current, caller)
      fact = Fact { judgment, rule: rule.name, premises: take done.premises }
      current.premises.push(ledger.add(fact))
      continue
    }

    arguments = instantiate(premise.arguments, call, program, edit search.store)
    judgment = Judgment { predicate: premise.predicate, arguments }
    callee = current.callees[current.premises.size]
    if not is_justified(judgment, callee, search.calls, program, edit search.store) {
      fail Unjustified.judgment(premise.predicate)
    }

    if ledger.is_sharing and ledger.position_of.get(judgment) is some(known) {
      current.premises.push(known)
    } else if callee is some(at) {
      waiting.push((replace(edit current, start(at, search.calls, program)), judgment))
    } else {
      current.premises.push(ledger.add(Fact { judgment }))
    }
  }
}

// Returns the fact's position, or that of the one that's here already for its judgment.
fn Ledger.add(edit self, take fact: Fact) -> Size {
  proved require every premise in fact.premises { premise < @facts.size }
  claim result < @facts.size and @facts.size >= old @facts.size

  if @is_sharing {
    if @position_of.get(fact.judgment) is some(at) { return at }
    @position_of[fact.judgment] = @facts.size
  }

  @facts.push(fact)
  @facts.size - 1
}

// Finds the callee for each premise that isn't a side condition.
fn start(call: CallId, calls: [Call], program: Program) -> Pending {
  case = calls[call].case(program)
  var callees = List<CallId?>.filled(case.rule.premises.size, none), next = calls[call].last_callee
  while next is some(callee) {
    caller = calls[callee].caller else panic("a callee has a caller")
    :call(_, premise) = case.body.statements[caller.place.statement].operation
      else panic("only a call statement makes a call")
    callees[premise] = callee
    next = caller.last_callee
  }

  Pending { call, callees }
}

// Returns whether the judgment is a side condition that holds, or is what the callee concluded.
fn is_justified(
  judgment: Judgment,
  callee: CallId?,
  calls: [Call],
  program: Program,
  edit store: Store,
) -> Bool {
  arguments = judgment.arguments
  match judgment.predicate {
    :comparison(comparison) => compare(comparison, arguments[0], arguments[1])
    :arithmetic(operator) =>
      (calculate(operator, arguments[1], arguments[2]) catch Overflow(_) { none }) == arguments[0]
    :relation(relation) => callee is some(at)
      and program.functions[calls[at].function].target is :direction(direction)
      and direction.relation == relation
      and conclusion(calls[at], program, edit store) == arguments
  }
}

fn conclusion(call: Call, program: Program, edit store: Store) -> List<Value> {
  instantiate(call.case(program).rule.conclusion, call, program, edit store)
}

// Replaces each variable in the terms by the value that it has in this call.
fn instantiate(terms: [Term], call: Call, program: Program, edit store: Store) -> List<Value> {
  terms.map(term => match term {
    :variable(variable) => call.slots[call.case(program).body.slot_of[variable]]
    :number(number) => :number(number)
    :compound(shape, parts) => {
      built = instantiate(parts, call, program, edit store)

      // allow(slow-guard): It takes one comparison for each part, which is hashed anyway.
      store.build(shape, built)
    }
  })
}

// Passes on each line of the goals' derivation. Premises come in the order that they were written,
// whatever order they were computed in. Each argument is cut short after `width` characters.
pub fn Ledger.each_line<E>(
  self,
  goals: [Size],
  store: Store,
  width: Int,
  handle: fn(Line) fails E,
) {
  // If it's sharing, no judgment's premises are shown twice.
  claim before Ledger.push_premises(_, later, _, _) {
    every Ledger.push_premises(_, earlier, _, _) returned _ {
      if @is_sharing { @facts[earlier].judgment != @facts[later].judgment }
    }
  }

  var pending = List<(Size, Size)>(), shown = Set<Size>()
  for goal in reverse goals { pending.push((goal, 0)) }
  while pending.pop() is some((at, depth)) {
    invariant every Ledger.push_premises(_, earlier, _, _) returned _ {
      if @is_sharing { earlier < @facts.size and shown.has(earlier) }
    }

    fact = @facts[at]
    arguments = fact.judgment.arguments.map(argument => store.show(argument, width))
    var text = fact.judgment.predicate.show(arguments)
    if fact.rule is some(rule) { text.add("  by {rule}") }

    // A fact is never below itself, so one that's been met before has been shown whole.
    if not fact.premises.is_empty() {
      if @is_sharing and not shown.add(at) {
        text.add(", as above")
      } else {
        @push_premises(at, depth + 1, edit pending)
      }
    }

    handle(Line { depth, text })
  }
}

fn Ledger.push_premises(self, at: Size, depth: Size, edit pending: List<(Size, Size)>) {
  for premise in reverse @facts[at].premises { pending.push((premise, depth)) }
}
