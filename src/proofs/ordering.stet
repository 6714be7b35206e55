// Shows that where taking any premise that's ready gets stuck, so does every other order, and that
// an order still works if a call is passed less.
part of ordering

spec fn is_known(term: Term, known: Set<Variable>) -> Bool {
  every variable: Variable {
    if mentions(term, variable) { known.has(variable) }
  }
}

spec fn are_known(terms: [Term], known: Set<Variable>) -> Bool {
  every variable: Variable {
    if any_mentions(terms, variable) { known.has(variable) }
  }
}

spec fn is_ready(premise: Premise, known: Set<Variable>, ruled_out: Set<Direction>) -> Bool {
  has = premise.arguments.map(argument => is_known(argument, known))
  match premise.predicate {
    :relation(relation) => every direction in ruled_out {
      direction.relation != relation or direction.is_input != has
    }
    :comparison(_) => is_computable(premise.predicate, has)
    :arithmetic(_) => is_computable(premise.predicate, has) or has is [true, true, true]
  }
}

// Whether no premise that's waiting is ready, and `known` has the variables of the rest.
spec fn is_stuck(
  rule: Rule,
  is_input: [Bool],
  ruled_out: Set<Direction>,
  waiting: [Size],
  known: Set<Variable>,
) -> Bool {
  are_known(selected(rule.conclusion, is_input, true), known)
    and every at in waiting { at < rule.premises.size }
    and every at, premise in rule.premises {
      if waiting.has(at) {
        not is_ready(premise, known, ruled_out)
      } else {
        are_known(premise.arguments, known)
      }
    }
}

// Whether the first `done` steps compute no premise that's waiting, and supply no new variable.
spec fn gets_no_further(
  steps: [Step],
  done: Int,
  inputs: [Term],
  waiting: [Size],
  known: Set<Variable>,
) -> Bool {
  (every at in 0..steps.size { at >= done or not waiting.has(steps[at].premise) })
    and every variable: Variable {
      if has_value(variable, inputs, steps, done) { known.has(variable) }
    }
}

proof fn selecting_keeps_variables(arguments: [Term], is_input: [Bool]) {
  require arguments.size <= is_input.size
  claim every at in 0..arguments.size {
    selected(arguments, is_input, is_input[at]).has(arguments[at])
  }

  claim every term in selected(arguments, is_input, false) { arguments.has(term) }

  if arguments.size > 0 {
    selecting_keeps_variables(arguments[..arguments.size - 1], is_input)
  }
}

proof fn knowing_more_keeps_it_ready(
  step: Step,
  rule: Rule,
  known: Set<Variable>,
  ruled_out: Set<Direction>,
) {
  require is_step_of(rule, step), is_computable(step.predicate, step.is_input)
  require not is_barred(step, ruled_out), are_known(step.inputs, known)
  claim is_ready(rule.premises[step.premise], known, ruled_out)

  arguments = rule.premises[step.premise].arguments
  selecting_keeps_variables(arguments, step.is_input)
}

proof fn no_order_gets_further(
  steps: [Step],
  done: Int,
  rule: Rule,
  is_input: [Bool],
  ruled_out: Set<Direction>,
  waiting: [Size],
  known: Set<Variable>,
) {
  require 0 <= done <= steps.size, can_take(steps, rule, is_input, ruled_out)
  require is_stuck(rule, is_input, ruled_out, waiting, known)
  claim gets_no_further(steps, done, selected(rule.conclusion, is_input, true), waiting, known)

  if done > 0 {
    step = steps[done - 1]
    no_order_gets_further(steps, done - 1, rule, is_input, ruled_out, waiting, known)
    knowing_more_keeps_it_ready(step, rule, known, ruled_out)
    selecting_keeps_variables(rule.premises[step.premise].arguments, step.is_input)
  }
}

proof fn a_plan_leaves_none_waiting(
  plan: Plan,
  rule: Rule,
  is_input: [Bool],
  ruled_out: Set<Direction>,
  waiting: [Size],
  known: Set<Variable>,
) {
  require is_stuck(rule, is_input, ruled_out, waiting, known)
  require is_plan_of(plan, rule, is_input), can_take(plan.steps, rule, is_input, ruled_out)
  claim waiting.size == 0 and are_known(plan.outputs, known)

  no_order_gets_further(plan.steps, plan.steps.size, rule, is_input, ruled_out, waiting, known)

  prove every premise in 0..rule.premises.size { not waiting.has(premise) }
  if waiting.size > 0 { prove waiting.has(waiting[0]) }
}

proof fn no_other_order_works(
  rule: Rule,
  is_input: [Bool],
  ruled_out: Set<Direction>,
  waiting: [Size],
  known: Set<Variable>,
) {
  require is_stuck(rule, is_input, ruled_out, waiting, known)
  claim every steps: List<Step> {
    if can_take(steps, rule, is_input, ruled_out) {
      gets_no_further(steps, steps.size, selected(rule.conclusion, is_input, true), waiting, known)
    }
  } by {
    no_order_gets_further(steps, steps.size, rule, is_input, ruled_out, waiting, known)
  }

  claim every plan: Plan {
    if is_plan_of(plan, rule, is_input) and can_take(plan.steps, rule, is_input, ruled_out) {
      waiting.size == 0 and are_known(plan.outputs, known)
    }
  } by {
    a_plan_leaves_none_waiting(plan, rule, is_input, ruled_out, waiting, known)
  }
}

proof fn selected_has_just(arguments: [Term], is_input: [Bool], wanted: Bool) {
  require arguments.size <= is_input.size
  claim every variable: Variable {
    any_mentions(selected(arguments, is_input, wanted), variable) == any at in 0..arguments.size {
      is_input[at] == wanted and mentions(arguments[at], variable)
    }
  }

  if arguments.size > 0 {
    selected_has_just(arguments[..arguments.size - 1], is_input, wanted)
  }
}

// Whether these are the steps in `before`, except that some may have fewer inputs.
spec fn is_narrowing_of(steps: [Step], before: [Step], rule: Rule) -> Bool {
  steps.size == before.size and every at, step in steps {
    step.premise == before[at].premise
      and is_step_of(rule, step)
      and has_all_inputs(before[at].is_input, step.is_input)
  }
}

// Whether the step reads no variable that the other doesn't, and supplies each that the other does.
spec fn can_replace(step: Step, other: Step) -> Bool {
  (every variable: Variable {
    if any_mentions(step.inputs, variable) { any_mentions(other.inputs, variable) }
  })
    and every variable: Variable {
      if any_mentions(other.outputs, variable) { any_mentions(step.outputs, variable) }
    }
}

proof fn a_narrower_step_can_replace(step: Step, before: Step, rule: Rule) {
  require is_step_of(rule, step), is_step_of(rule, before), step.premise == before.premise
  require has_all_inputs(before.is_input, step.is_input)
  claim can_replace(step, before)

  arguments = rule.premises[step.premise].arguments
  selected_has_just(arguments, step.is_input, true)
  selected_has_just(arguments, step.is_input, false)
  selected_has_just(arguments, before.is_input, true)
  selected_has_just(arguments, before.is_input, false)
}

proof fn narrowing_keeps_the_order(steps: [Step], before: [Step], inputs: [Term], rule: Rule) {
  require is_narrowing_of(steps, before, rule), every step in before { is_step_of(rule, step) }
  require is_in_order(inputs, before)
  claim is_in_order(inputs, steps)
  claim every variable: Variable {
    if has_value(variable, inputs, before, before.size) {
      has_value(variable, inputs, steps, steps.size)
    }
  }

  prove every at in 0..steps.size { can_replace(steps[at], before[at]) } by {
    a_narrower_step_can_replace(steps[at], before[at], rule)
  }
}
