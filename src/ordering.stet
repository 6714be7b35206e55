// Finds an order in which one rule's premises can be computed.
//
// Computing a premise gives a value to each of its variables, and knowing more variables never
// holds another premise up. So it's safe to take any premise that's ready, with no backtracking.
import ./syntax { Direction, Predicate, Premise, Rule, Standard }
import ./terms { Term, Variable, add_variables, any_mentions, mentions }

part proofs/ordering

// One premise, and the direction that it's computed in.
pub data Step {
  premise: Size,  // Its position in the rule.
  predicate: Predicate,
  is_input: List<Bool>,
  inputs: List<Term>,
  outputs: List<Term>,
}

// A workable order. The rule's inputs are matched, the steps are taken, and its outputs are built.
pub type Plan {
  pub readonly inputs: List<Term>,
  pub readonly steps: List<Step>,
  pub readonly outputs: List<Term>,
}
  claim is_in_order(@inputs, @steps)
  claim is_supplied(@outputs, @inputs, @steps, @steps.size)
  claim every step in @steps { is_computable(step.predicate, step.is_input) }

// Why a rule has no workable order.
pub data Stuck {
  steps: List<Step>,          // The premises that could be computed.
  waiting: List<Step>,        // The rest, with the inputs that they do have.
  unsupplied: Set<Variable>,  // The variables of those, and of the outputs, that have no value.
}

// Whether the variable has a value once the inputs are matched and `done` steps are taken.
pub spec fn has_value(variable: Int, inputs: [Term], steps: [Step], done: Int) -> Bool {
  any_mentions(inputs, variable)
    or any at in 0..steps.size { at < done and any_mentions(steps[at].outputs, variable) }
}

pub spec fn is_supplied(terms: [Term], inputs: [Term], steps: [Step], done: Int) -> Bool {
  every variable: Variable {
    if any_mentions(terms, variable) { has_value(variable, inputs, steps, done) }
  }
}

pub spec fn is_in_order(inputs: [Term], steps: [Step]) -> Bool {
  every at in 0..steps.size { is_supplied(steps[at].inputs, inputs, steps, at) }
}

// Whether these inputs are enough for a side condition. Arithmetic always has one output.
pub spec fn is_computable(predicate: Predicate, is_input: [Bool]) -> Bool {
  match predicate {
    :relation(_) => true
    :comparison(:equal) => is_input is [true, _] | [_, true]
    :comparison(_) => is_input is [true, true]
    :arithmetic(:multiply) => is_input is [false, true, true]
    :arithmetic(_) => is_input is [false, true, true] | [true, false, true] | [true, true, false]
  }
}

// The arguments that are inputs, or those that aren't, in order.
pub spec fn selected(arguments: [Term], is_input: [Bool], wanted: Bool) -> [Term] {
  last = arguments.last() else return []
  before = selected(arguments[..arguments.size - 1], is_input, wanted)
  if is_input.get(arguments.size - 1) == wanted { before + [last] } else { before }
}

// Whether the step says just what its premise does.
pub spec fn is_step_of(rule: Rule, step: Step) -> Bool {
  rule.premises.get(step.premise) is some(premise)
    and step.predicate == premise.predicate
    and step.is_input.size == premise.arguments.size
    and step.inputs == selected(premise.arguments, step.is_input, true)
    and step.outputs == selected(premise.arguments, step.is_input, false)
}

// Whether the plan has the rule's inputs and outputs, and computes each premise just once.
pub spec fn is_plan_of(plan: Plan, rule: Rule, is_input: [Bool]) -> Bool {
  is_input.size == rule.conclusion.size
    and plan.inputs == selected(rule.conclusion, is_input, true)
    and plan.outputs == selected(rule.conclusion, is_input, false)
    and every step in plan.steps { is_step_of(rule, step) }
    and every premise in 0..rule.premises.size {
      plan.steps.count(step => step.premise == premise) == 1
    }
}

// Whether the step calls a direction that's ruled out, or one with only some of such a one's
// inputs.
spec fn is_barred(step: Step, ruled_out: Set<Direction>) -> Bool {
  step.predicate is :relation(relation) and any direction in ruled_out {
    direction.relation == relation and has_all_inputs(direction.is_input, step.is_input)
  }
}

spec fn has_all_inputs(more: [Bool], fewer: [Bool]) -> Bool {
  more.size == fewer.size and every at in 0..more.size { more[at] or not fewer[at] }
}

// Whether some of the rule's premises can be computed by these steps, in this order.
spec fn can_take(steps: [Step], rule: Rule, is_input: [Bool], ruled_out: Set<Direction>) -> Bool {
  is_in_order(selected(rule.conclusion, is_input, true), steps) and every step in steps {
    is_step_of(rule, step)
      and is_computable(step.predicate, step.is_input)
      and not is_barred(step, ruled_out)
  }
}

// Of the premises that are ready, one of the earliest kind goes next, and then the first written.
// A call with no inputs may well have answers without end, so it waits for others of its kind.
type Priority =
  | test      // A comparison, which is cheap and can only narrow the search.
  | expected  // A direction that the editors had in mind, or arithmetic.
  | expected_with_no_inputs
  | derived  // A direction that they didn't mark.
  | derived_with_no_inputs

// Orders the premises for a call that has these inputs. No premise will be computed in a direction
// that's in `ruled_out`. Fails with Stuck if there's no such order.
pub fn plan(rule: Rule, is_input: [Bool], standard: Standard, ruled_out: Set<Direction>) -> Plan {
  require is_input.size == rule.conclusion.size
  claim if succeeds { is_plan_of(result, rule, is_input) }

  // It only fails if no order works, and no order could supply any variable that it names.
  claim if fails {
    every other: Plan {
      not (is_plan_of(other, rule, is_input) and can_take(other.steps, rule, is_input, ruled_out))
    }
  }

  claim if fails Stuck { unsupplied, .. } {
    every others: List<Step> {
      if can_take(others, rule, is_input, ruled_out) {
        every variable in unsupplied {
          not has_value(variable, selected(rule.conclusion, is_input, true), others, others.size)
        }
      }
    }
  }

  // It names each variable that was left without a value, by steps that could really be taken.
  claim if fails Stuck { steps: taken, .. } {
    is_in_order(selected(rule.conclusion, is_input, true), taken) and every step in taken {
      is_step_of(rule, step) and is_computable(step.predicate, step.is_input)
    }
  }

  claim if fails Stuck { steps: taken, unsupplied, .. } {
    every variable: Variable {
      if any_mentions(rule.conclusion, variable)
          or any premise in rule.premises { any_mentions(premise.arguments, variable) } {
        unsupplied.has(variable)
          or has_value(variable, selected(rule.conclusion, is_input, true), taken, taken.size)
      }
    }
  }

  (inputs, outputs) = partition(rule.conclusion, is_input)
  var known = Set<Variable>(), steps = List<Step>()
  var waiting = List<Size>.filled_by(rule.premises.size, premise => premise)
  add_variables(inputs, edit known)

  while next_ready(rule, waiting, known, standard, ruled_out) is some(at) {
    invariant every variable in known { has_value(variable, inputs, steps, steps.size) }
    invariant are_known(inputs, known)
    invariant every premise in 0..rule.premises.size {
      waiting.has(premise) or are_known(rule.premises[premise].arguments, known)
    }

    invariant every premise in waiting { premise < rule.premises.size }
    invariant is_in_order(inputs, steps)
    invariant every step in steps { is_step_of(rule, step) }
    invariant every step in steps { is_computable(step.predicate, step.is_input) }
    invariant every premise in 0..rule.premises.size {
      steps.count(step => step.premise == premise) + waiting.count_of(premise) == 1
    }

    next = waiting.remove(at)
    step = step_for(rule, next, input_positions(rule.premises[next], known))
    add_variables(step.outputs, edit known)
    proof selecting_keeps_variables(rule.premises[step.premise].arguments, step.is_input)
    steps.push(step)
  }

  var needed = Set<Variable>()
  for at, premise in waiting {
    invariant every variable: Variable {
      needed.has(variable)
        == any done in waiting[..at] { any_mentions(rule.premises[done].arguments, variable) }
    }

    add_variables(rule.premises[premise].arguments, edit needed)
  }

  add_variables(outputs, edit needed)
  if waiting.is_empty() and known.has_all(needed) { return Plan { inputs, steps, outputs } }

  proof no_other_order_works(rule, is_input, ruled_out, waiting, known)
  proof selecting_keeps_variables(rule.conclusion, is_input)
  fail Stuck {
    steps,
    waiting: waiting.map(at => step_for(rule, at, input_positions(rule.premises[at], known))),
    unsupplied: needed.difference(known),
  }
}

// Passes just these of its inputs to the call at `at`. The others become outputs, and are compared.
pub fn Plan.pass_only(edit self, is_passed: [Bool], at: Size, rule: Rule) {
  proved require every step in @steps { is_step_of(rule, step) }
  proved require @steps.get(at) is some(step)
    and step.predicate is :relation(_)
    and has_all_inputs(step.is_input, is_passed)
  claim @steps.size == old @steps.size and every is_input: List<Bool> {
    if is_plan_of(old self, rule, is_input) { is_plan_of(self, rule, is_input) }
  }

  @steps[at] = step_for(rule, @steps[at].premise, is_passed)
  proof narrowing_keeps_the_order(@steps, old @steps, @inputs, rule)
}

// Returns the position in `waiting` of the premise that should go next, or none if none is ready.
fn next_ready(
  rule: Rule,
  waiting: [Size],
  known: Set<Variable>,
  standard: Standard,
  ruled_out: Set<Direction>,
) -> Size? {
  claim if result is none {
    every index in waiting {
      rule.premises.get(index) is some(premise) and not is_ready(premise, known, ruled_out)
    }
  }

  claim if result is some(at) {
    at < waiting.size
      and is_computable(
        rule.premises[waiting[at]].predicate,
        input_positions(rule.premises[waiting[at]], known),
      )
  }

  var best: (Size, Priority)? = none
  for at, index in waiting {
    invariant if best is none {
      every done in waiting[..at] {
        rule.premises.get(done) is some(premise) and not is_ready(premise, known, ruled_out)
      }
    }

    premise = rule.premises[index]
    is_input = input_positions(premise, known)
    rank = priority(premise.predicate, is_input, standard, ruled_out) else continue
    if best is some((_, best_rank)) and Int(best_rank) <= Int(rank) { continue }
    best = (at, rank)
  }

  (try best).0
}

// Returns none if the premise can't be computed from these inputs.
fn priority(
  predicate: Predicate,
  is_input: [Bool],
  standard: Standard,
  ruled_out: Set<Direction>,
) -> Priority? {
  input_count = is_input.count(each => each)
  match predicate {
    :comparison(:equal) => if input_count >= 1 { :test } else { none }
    :comparison(_) => if input_count == 2 { :test } else { none }
    // A product can't be run backward, since every X has 0 = X * 0.
    :arithmetic(:multiply) => if is_input is [_, true, true] { :expected } else { none }
    :arithmetic(:add | :subtract) => if input_count >= 2 { :expected } else { none }
    :relation(relation) => {
      direction = Direction { relation, is_input }
      if ruled_out.has(direction) { return none }
      match (standard.is_expected(direction), input_count > 0) {
        (true, true) => :expected
        (true, false) => :expected_with_no_inputs
        (false, true) => :derived
        (false, false) => :derived_with_no_inputs
      }
    }
  }
}

// An argument is an input if all its variables are known. But arithmetic always works out one of
// its three, so if they're all known, it works out the result and compares it.
fn input_positions(premise: Premise, known: Set<Variable>) -> List<Bool> {
  is_known = premise.arguments.map(argument => argument.is_known(known))
  if premise.predicate is :arithmetic(_) and is_known is [_, true, true] {
    return [false, true, true]
  }

  is_known
}

fn step_for(rule: Rule, index: Size, is_input: [Bool]) -> Step {
  claim result.premise == index and is_step_of(rule, result) and result.is_input == is_input
  claim every input in result.inputs {
    any at, argument in rule.premises[index].arguments { is_input[at] and argument == input }
  }

  premise = rule.premises[index]
  (inputs, outputs) = partition(premise.arguments, is_input)
  Step { premise: index, predicate: premise.predicate, is_input, inputs, outputs }
}

// Returns the arguments that are inputs, and those that are outputs.
fn partition(arguments: [Term], is_input: [Bool]) -> (List<Term>, List<Term>) {
  require is_input.size == arguments.size
  claim result.0 == selected(arguments, is_input, true)
  claim result.1 == selected(arguments, is_input, false)
  claim every input in result.0 {
    any at in 0..arguments.size { is_input[at] and arguments[at] == input }
  }

  var inputs = List<Term>(), outputs = List<Term>()
  for at, argument in arguments {
    if is_input[at] { inputs.push(argument) } else { outputs.push(argument) }
  }

  (inputs, outputs)
}

// Returns the direction that the step calls, or none if it's a side condition.
pub fn Step.direction(self) -> Direction? {
  :relation(relation) = @predicate else return none
  Direction { relation, is_input: @is_input }
}
