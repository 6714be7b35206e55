// Turns a rule's plan into statements, and its patterns into tests.
import ./code {
  Expression, Operation, Slot, Statement, filled_after, reads_only_filled, reads_within,
}
import ./directions { Schedule }
import ./matching {
  Listing, are_matched, computes, extends, is_matched, is_taken, stand_for, stands_for,
}
import ./ordering { Plan, Step, has_value, is_computable }
import ./syntax { Direction, Operator }
import ./terms { Term, Variable, any_mentions, mentions }

// The code for one rule in one direction.
pub type Body {
  pub readonly parameter_count: Size,
  pub readonly statements: List<Statement>,
  pub readonly results: List<Expression>,
  pub readonly slot_of: Map<Variable, Slot>,
}
  // Generated code never reads a variable before it has a value.
  claim reads_only_filled(@parameter_count, @statements)
  claim every each in @results {
    reads_within(each, filled_after(@parameter_count, @statements))
  }

type Builder {
  parameter_count: Size,
  filled: Size,
  statements: List<Statement> = [],
  slot_of: Map<Variable, Slot> = Map(),
}
  claim @filled == filled_after(@parameter_count, @statements)
  claim reads_only_filled(@parameter_count, @statements)
  claim every _, slot in @slot_of { slot < @filled }

pub spec fn Body.listing(self) -> Listing {
  Listing { parameter_count: @parameter_count, statements: @statements, slot_of: @slot_of }
}

spec fn Builder.listing(self) -> Listing {
  Listing { parameter_count: @parameter_count, statements: @statements, slot_of: @slot_of }
}

spec fn grew_from(later: Builder, earlier: Builder) -> Bool {
  later.filled >= earlier.filled and extends(later.listing(), earlier.listing())
}

spec fn has_slots(builder: Builder, terms: [Term]) -> Bool {
  every variable: Variable {
    if any_mentions(terms, variable) { builder.slot_of.has(variable) }
  }
}

// A call refers to its function by that function's position in `schedule`.
pub fn lower(plan: Plan, schedule: Schedule) -> Body {
  // Every pattern becomes tests, so a repeated variable becomes an equality test.
  claim result.parameter_count == plan.inputs.size and are_matched(result.listing(), 0, plan.inputs)
  claim every step in plan.steps { is_taken(result.listing(), step, schedule.keys()) }

  // What it yields is the rule's outputs.
  claim stand_for(result.results, plan.outputs, result.slot_of)

  var builder = Builder { parameter_count: plan.inputs.size, filled: plan.inputs.size }
  builder.match_all(0, plan.inputs)
  for at, step in plan.steps {
    invariant every variable: Variable {
      if has_value(variable, plan.inputs, plan.steps, at) { builder.slot_of.has(variable) }
    }

    // What's been matched stays matched as the code grows.
    invariant are_matched(builder.listing(), 0, plan.inputs)
    invariant every done in 0..at {
      is_taken(builder.listing(), plan.steps[done], schedule.keys())
    }

    spec before = builder.listing()
    builder.add_step(step, schedule)
    proof matching.all_still_matched(builder.listing(), before, 0, plan.inputs)
    prove every done in 0..at {
      is_taken(builder.listing(), plan.steps[done], schedule.keys())
    } by {
      matching.still_taken(builder.listing(), before, plan.steps[done], schedule.keys())
    }
  }

  results = builder.expressions(plan.outputs)
  Builder { parameter_count, statements, slot_of, .. } = take builder
  Body { parameter_count, statements, results, slot_of }
}

fn Builder.add_step(edit self, step: Step, schedule: Schedule) {
  proved require has_slots(self, step.inputs) and is_computable(step.predicate, step.is_input)
  claim grew_from(self, old self) and has_slots(self, step.outputs)
  claim is_taken(@listing(), step, schedule.keys())

  var inputs = @expressions(step.inputs)

  // In A = B - C, the inputs A and B give C = B - A.
  if step.predicate == :arithmetic(:subtract) and step.is_input is [_, _, false] {
    inputs.reverse()
  }

  first = @emit(operation_of(step, schedule), inputs, step.outputs.size)
  spec emitted = @statements[@statements.size - 1]
  prove computes(emitted, step, schedule.keys(), @slot_of)
  @match_all(first, step.outputs)
  proof matching.still_computes(@listing(), (old self).listing(), emitted, step, schedule.keys())
}

fn operation_of(step: Step, schedule: Schedule) -> Operation {
  match step.predicate {
    :relation(relation) => {
      function = schedule.position(:direction(Direction { relation, is_input: step.is_input }))
        else panic("a schedule has every direction that's called")
      :call(function, step.premise)
    }
    :comparison(comparison) => if step.is_input is [true, true] {
      :compare(comparison)
    } else {
      :bind
    }
    :arithmetic(operator) => :calculate(solving(operator, step.is_input[0], step.is_input[1]))
  }
}

// The operator that gives the missing number in A = B op C from the other two.
table solving(operator: Operator, has_a: Bool, has_b: Bool) -> Operator {
  :add      | false | _     => :add
  :add      | true  | _     => :subtract
  :subtract | true  | false => :add
  :subtract | _     | _     => :subtract
  :multiply | _     | _     => :multiply
}

// Adds a statement, and returns the slot of its first output.
fn Builder.emit(
  edit self,
  operation: Operation,
  take inputs: List<Expression>,
  output_count: Size,
) -> Slot {
  proved require every input in inputs { reads_within(input, @filled) }

  first = @filled
  @statements.push(Statement { operation, inputs, output_count })
  @filled += output_count
  first
}

// Matches the slots from `first` on against the patterns.
fn Builder.match_all(edit self, first: Slot, patterns: [Term]) {
  proved require first + patterns.size <= @filled
  claim grew_from(self, old self) and has_slots(self, patterns)
  claim are_matched(@listing(), first, patterns)

  for at, pattern in patterns {
    invariant grew_from(self, old self) and has_slots(self, patterns[..at])

    spec before = @listing()
    @match_one(first + at, pattern)
    proof matching.all_still_matched(@listing(), before, first, patterns[..at])
  }
}

// A variable's first appearance just names the slot. Once a pattern's variables all have values, as
// a repeated variable does, the pattern is an equality test.
fn Builder.match_one(edit self, slot: Slot, pattern: Term) {
  proved require slot < @filled
  claim grew_from(self, old self) and is_matched(@listing(), slot, pattern)
  claim every variable: Variable {
    if mentions(pattern, variable) { @slot_of.has(variable) }
  }

  match pattern {
    :variable(variable) if not @slot_of.has(variable) => @slot_of[variable] = slot
    :compound(shape, parts) if not @is_known(pattern) => {
      first = @emit(:split(shape), [:slot(slot)], parts.size)
      @match_all(first, parts)
    }
    else => _ = @emit(:compare(:equal), [:slot(slot), @expression(pattern)], 0)
  }
}

fn Builder.is_known(self, term: Term) -> Bool {
  claim if result {
    every variable: Variable {
      if mentions(term, variable) { @slot_of.has(variable) }
    }
  }

  match term {
    :variable(variable) => @slot_of.has(variable)
    :number(_) => true
    :compound(_, parts) => parts.all(part => @is_known(part))
  }
}

fn Builder.expressions(self, terms: [Term]) -> List<Expression> {
  proved require has_slots(self, terms)
  claim every each in result { reads_within(each, @filled) }
  claim stand_for(result, terms, @slot_of)

  var built = List<Expression>()
  for term in terms { built.push(@expression(term)) }
  built
}

fn Builder.expression(self, term: Term) -> Expression {
  proved require every variable: Variable {
    if mentions(term, variable) { @slot_of.has(variable) }
  }

  claim reads_within(result, @filled) and stands_for(result, term, @slot_of)

  match term {
    :variable(variable) => :slot(@slot_of[variable])
    :number(number) => :number(number)
    :compound(shape, parts) => :compound(shape, @expressions(parts))
  }
}
