// Turns a rule's plan into statements, and its patterns into tests.
import ./code {
  Expression, Operation, Slot, Statement, filled_after, reads_only_filled, reads_within,
}
import ./matching {
  Listing, are_matched, computes, extends, has_nothing_else, has_patterns, is_matched, is_taken,
  is_taken_at, only_tests_from, stand_for, stands_for,
}
import ./ordering { Plan, Step, has_value, is_computable }
import ./scheduler { Schedule }
import ./syntax { Direction, Operator }
import ./terms { Term, Variable, any_mentions, mentions }

// The code for one rule in one direction.
pub type Body {
  pub readonly parameter_count: Size,
  pub readonly statements: List<Statement>,
  pub readonly results: List<Expression>,
  pub readonly slot_of: Map<Variable, Slot>,
  patterns: ProofOnly<List<Term>>,
}
  // Generated code never reads a variable before it has a value.
  claim reads_only_filled(@parameter_count, @statements)
  claim every each in @results {
    reads_within(each, filled_after(@parameter_count, @statements))
  }

  // A variable never takes its value from a slot that was meant for something else.
  claim every variable, slot in @slot_of { @patterns.get(slot) == :variable(variable) }

type Builder {
  parameter_count: Size,
  filled: Size,
  statements: List<Statement> = [],
  slot_of: Map<Variable, Slot> = Map(),
  patterns: ProofOnly<List<Term>>,
}
  claim @patterns.size == @filled
  claim @filled == filled_after(@parameter_count, @statements)
  claim reads_only_filled(@parameter_count, @statements)
  claim every variable, slot in @slot_of {
    slot < @filled and @patterns.get(slot) == :variable(variable)
  }

pub spec fn Body.listing(self) -> Listing {
  Listing {
    parameter_count: @parameter_count,
    statements: @statements,
    slot_of: @slot_of,
    patterns: @patterns,
  }
}

spec fn Builder.listing(self) -> Listing {
  Listing {
    parameter_count: @parameter_count,
    statements: @statements,
    slot_of: @slot_of,
    patterns: @patterns,
  }
}

spec fn grew_from(later: Builder, earlier: Builder) -> Bool {
  later.filled >= earlier.filled and extends(later.listing(), earlier.listing())
}

spec fn has_slots(builder: Builder, terms: [Term]) -> Bool {
  every variable: Variable {
    if any_mentions(terms, variable) { builder.slot_of.has(variable) }
  }
}

// A call refers to its function by that function's position in `schedule`.
pub fn lower(plan: Plan, schedule: Schedule) -> Body {
  // Every pattern becomes tests, so a repeated variable becomes an equality test.
  claim result.parameter_count == plan.inputs.size and are_matched(result.listing(), 0, plan.inputs)
  claim every step in plan.steps { is_taken(result.listing(), step, schedule.keys()) }

  // It tests nothing that the rule doesn't ask for.
  claim has_patterns(result.listing(), 0, plan.inputs)
  claim has_nothing_else(result.listing(), plan.steps, schedule.keys())

  // What it yields is the rule's outputs.
  claim stand_for(result.results, plan.outputs, result.slot_of)

  var builder = Builder {
    parameter_count: plan.inputs.size,
    filled: plan.inputs.size,
    patterns: proof_only(plan.inputs),
  }

  builder.match_all(0, plan.inputs)
  for at, step in plan.steps {
    invariant every variable: Variable {
      if has_value(variable, plan.inputs, plan.steps, at) { builder.slot_of.has(variable) }
    }

    // What's been matched stays matched as the code grows.
    invariant are_matched(builder.listing(), 0, plan.inputs)
    invariant every done in 0..at {
      is_taken(builder.listing(), plan.steps[done], schedule.keys())
    }

    // Nothing is added but the steps and their tests.
    invariant has_nothing_else(builder.listing(), plan.steps, schedule.keys())
    invariant has_patterns(builder.listing(), 0, plan.inputs)

    spec before = builder.listing()
    builder.add_step(step, schedule)
    proof matching.still_nothing_else(builder.listing(), before, plan.steps, at, schedule.keys())
    proof matching.all_still_matched(builder.listing(), before, 0, plan.inputs)
  }

  results = builder.expressions(plan.outputs)
  Builder { parameter_count, statements, slot_of, patterns, .. } = take builder
  Body { parameter_count, statements, results, slot_of, patterns }
}

fn Builder.add_step(edit self, step: Step, schedule: Schedule) {
  proved require has_slots(self, step.inputs) and is_computable(step.predicate, step.is_input)
  claim grew_from(self, old self) and has_slots(self, step.outputs)
  claim is_taken_at(@listing(), step, schedule.keys(), old @statements.size)
  claim only_tests_from(@listing(), old @statements.size + 1)

  var inputs = @expressions(step.inputs)

  // In A = B - C, the inputs A and B give C = B - A.
  if step.predicate == :arithmetic(:subtract) and step.is_input is [_, _, false] {
    inputs.reverse()
  }

  first = @emit(operation_of(step, schedule), inputs, step.outputs)
  spec emitted = @statements[@statements.size - 1]
  @match_all(first, step.outputs)
  proof matching.still_computes(@listing(), (old self).listing(), emitted, step, schedule.keys())
}

fn operation_of(step: Step, schedule: Schedule) -> Operation {
  match step.predicate {
    :relation(relation) => {
      function = schedule.position(:direction(Direction { relation, is_input: step.is_input }))
        else panic("a schedule has every direction that's called")
      :call(function, step.premise)
    }
    :comparison(comparison) => if step.is_input is [true, true] {
      :compare(comparison)
    } else {
      :bind
    }
    :arithmetic(operator) => :calculate(solving(operator, step.is_input[0], step.is_input[1]))
  }
}

// The operator that gives the missing number in A = B op C from the other two.
table solving(operator: Operator, has_a: Bool, has_b: Bool) -> Operator {
  :add      | false | _     => :add
  :add      | true  | _     => :subtract
  :subtract | true  | false => :add
  :subtract | _     | _     => :subtract
  :multiply | _     | _     => :multiply
}

// Adds a statement that has an output for each pattern, and returns the slot of the first.
fn Builder.emit(
  edit self,
  operation: Operation,
  take inputs: List<Expression>,
  outputs: [Term],
) -> Slot {
  proved require every input in inputs { reads_within(input, @filled) }

  first = @filled
  @statements.push(Statement { operation, inputs, output_count: outputs.size })
  @filled += outputs.size
  @patterns = proof_only(@patterns + outputs)
  first
}

// Matches the slots from `first` on against the patterns.
fn Builder.match_all(edit self, first: Slot, patterns: [Term]) {
  proved require first + patterns.size <= @filled and has_patterns(@listing(), first, patterns)
  claim grew_from(self, old self) and has_slots(self, patterns)
  claim are_matched(@listing(), first, patterns)
    and only_tests_from(@listing(), old @statements.size)

  for at, pattern in patterns {
    invariant grew_from(self, old self) and has_slots(self, patterns[..at])

    spec before = @listing()
    @match_one(first + at, pattern)
    proof matching.all_still_matched(@listing(), before, first, patterns[..at])
    proof matching.still_only_tests(@listing(), before, old @statements.size)
  }
}

// A variable's first appearance just names the slot. Once a pattern's variables all have values, as
// a repeated variable does, the pattern is an equality test.
fn Builder.match_one(edit self, slot: Slot, pattern: Term) {
  proved require @patterns.get(slot) == pattern
  claim only_tests_from(@listing(), old @statements.size)
  claim grew_from(self, old self) and is_matched(@listing(), slot, pattern)
  claim every variable: Variable {
    if mentions(pattern, variable) { @slot_of.has(variable) }
  }

  match pattern {
    :variable(variable) if not @slot_of.has(variable) => @slot_of[variable] = slot
    :compound(shape, parts) if not @is_known(pattern) => {
      first = @emit(:split(shape), [:slot(slot)], parts)
      @match_all(first, parts)
    }
    else => _ = @emit(:compare(:equal), [:slot(slot), @expression(pattern)], [])
  }
}

fn Builder.is_known(self, term: Term) -> Bool {
  claim if result {
    every variable: Variable {
      if mentions(term, variable) { @slot_of.has(variable) }
    }
  }

  match term {
    :variable(variable) => @slot_of.has(variable)
    :number(_) => true
    :compound(_, parts) => parts.all(part => @is_known(part))
  }
}

fn Builder.expressions(self, terms: [Term]) -> List<Expression> {
  proved require has_slots(self, terms)
  claim every each in result { reads_within(each, @filled) }
  claim stand_for(result, terms, @slot_of)

  var built = List<Expression>()
  for term in terms { built.push(@expression(term)) }
  built
}

fn Builder.expression(self, term: Term) -> Expression {
  proved require every variable: Variable {
    if mentions(term, variable) { @slot_of.has(variable) }
  }

  claim reads_within(result, @filled) and stands_for(result, term, @slot_of)

  match term {
    :variable(variable) => :slot(@slot_of[variable])
    :number(number) => :number(number)
    :compound(shape, parts) => :compound(shape, @expressions(parts))
  }
}
