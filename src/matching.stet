// Says what it means for generated code to match a value against a pattern. Only claims use this.
import ./code { Expression, Slot, Statement, filled_after }
import ./directions { Target }
import ./ordering { Step, is_step_of }
import ./syntax { Operator, Rule }
import ./terms { Shape, Term, Variable }

// A rule's code so far. Each variable has at most one slot, which holds its value.
pub spec data Listing {
  parameter_count: Int,
  statements: List<Statement>,
  slot_of: Map<Variable, Slot>,
  patterns: List<Term>,  // What each slot's value has to fit.
}

// Whether the expression is the term, with each variable's slot in its place.
pub spec fn stands_for(expression: Expression, term: Term, slot_of: Map<Variable, Slot>) -> Bool {
  match term {
    :variable(variable) => expression is :slot(slot) and slot_of.get(variable) == slot
    :number(number) => expression is :number(each) and each == number
    :compound(shape, parts) => expression is :compound(built_shape, built)
      and built_shape == shape
      and built.size == parts.size
      and every at in 0..parts.size { stands_for(built[at], parts[at], slot_of) }
  }
}

pub spec fn stand_for(
  expressions: [Expression],
  terms: [Term],
  slot_of: Map<Variable, Slot>,
) -> Bool {
  expressions.size == terms.size
    and every at in 0..terms.size { stands_for(expressions[at], terms[at], slot_of) }
}

// Whether a statement tests that the slot equals the term.
pub spec fn is_compared(listing: Listing, slot: Int, term: Term) -> Bool {
  any statement in listing.statements {
    statement.operation == :compare(:equal)
      and statement.inputs is [:slot(tested), expression]
      and tested == slot
      and stands_for(expression, term, listing.slot_of)
  }
}

// Whether the code only goes on if the slot's value fits the pattern. Just one appearance of a
// variable can be its slot, so each of the others has to be in an equality test.
pub spec fn is_matched(listing: Listing, slot: Int, pattern: Term) -> Bool {
  is_compared(listing, slot, pattern) or match pattern {
    :variable(variable) => listing.slot_of.get(variable) is some(own) and own == slot
    :number(_) => false
    :compound(shape, parts) => any at in 0..listing.statements.size {
      is_split(listing.statements[at], slot, shape, parts.size) and every part in 0..parts.size {
        is_matched(listing, first_output(listing, at) + part, parts[part])
      }
    }
  }
}

pub spec fn is_split(statement: Statement, slot: Int, shape: Shape, part_count: Int) -> Bool {
  statement.operation == :split(shape)
    and statement.inputs is [:slot(tested)]
    and tested == slot
    and statement.output_count == part_count
}

pub spec fn first_output(listing: Listing, at: Int) -> Int {
  filled_after(listing.parameter_count, listing.statements.first_items(max(at, 0)))
}

// Whether the slots from `first` on are matched against the patterns.
pub spec fn are_matched(listing: Listing, first: Int, patterns: [Term]) -> Bool {
  every at in 0..patterns.size { is_matched(listing, first + at, patterns[at]) }
}

// Whether a statement computes the step, and has its outputs matched. `targets` says what each of
// the program's functions is for.
pub spec fn is_taken(listing: Listing, step: Step, targets: [Target]) -> Bool {
  any at in 0..listing.statements.size { is_taken_at(listing, step, targets, at) }
}

pub spec fn is_taken_at(listing: Listing, step: Step, targets: [Target], at: Int) -> Bool {
  listing.statements.get(at) is some(statement)
    and computes(statement, step, targets, listing.slot_of)
    and statement.output_count == step.outputs.size
    and has_patterns(listing, first_output(listing, at), step.outputs)
    and are_matched(listing, first_output(listing, at), step.outputs)
}

pub spec fn computes(
  statement: Statement,
  step: Step,
  targets: [Target],
  slot_of: Map<Variable, Slot>,
) -> Bool {
  reads_in_order = stand_for(statement.inputs, step.inputs, slot_of)
  reads_swapped = stand_for(statement.inputs, step.inputs.reversed(), slot_of)
  match (step.predicate, statement.operation) {
    (:relation(relation), :call(function, premise)) => reads_in_order
      and premise == step.premise
      and targets.get(function) is some(:direction(called))
      and called.relation == relation
      and called.is_input == step.is_input
    (:comparison(written), :compare(tested)) =>
      reads_in_order and tested == written and step.is_input is [true, true]
    (:comparison(:equal), :bind) =>
      reads_in_order and step.is_input is [true, false] | [false, true]
    (:arithmetic(written), :calculate(used)) => (reads_in_order
        and solves(used, false, written, step.is_input))
      or (reads_swapped and solves(used, true, written, step.is_input))
    else => false
  }
}

// Whether `used`, on the two inputs of A = B op C, gives the one number that makes it true.
pub spec fn solves(used: Operator, is_swapped: Bool, written: Operator, is_input: [Bool]) -> Bool {
  every a: Int {
    every b: Int {
      every c: Int {
        (a == written.applied(b, c)) == match is_input {
          [false, true, true] => a == outcome(used, is_swapped, b, c)
          [true, false, true] => b == outcome(used, is_swapped, a, c)
          [true, true, false] => c == outcome(used, is_swapped, a, b)
          else => false
        }
      }
    }
  }
}

spec fn outcome(used: Operator, is_swapped: Bool, first: Int, second: Int) -> Int {
  if is_swapped { used.applied(second, first) } else { used.applied(first, second) }
}

// Whether a statement computes the rule's premise, in one direction or another.
pub spec fn has_premise(listing: Listing, rule: Rule, premise: Int, targets: [Target]) -> Bool {
  any step: Step {
    step.premise == premise and is_step_of(rule, step) and is_taken(listing, step, targets)
  }
}

// Whether these are the patterns of the slots from `first` on.
pub spec fn has_patterns(listing: Listing, first: Int, patterns: [Term]) -> Bool {
  every at in 0..patterns.size { listing.patterns.get(first + at) == patterns[at] }
}

// Whether the statement only tests a slot against its own pattern, so that a value that fits
// passes.
pub spec fn is_pattern_test(listing: Listing, at: Int) -> Bool {
  statement = listing.statements.get(at) else return false
  match statement.inputs {
    [:slot(slot), expression] => statement.operation == :compare(:equal)
      and statement.output_count == 0
      and listing.patterns.get(slot) is some(pattern)
      and stands_for(expression, pattern, listing.slot_of)
    [:slot(slot)] => listing.patterns.get(slot) is some(:compound(shape, parts))
      and is_split(statement, slot, shape, parts.size)
      and has_patterns(listing, first_output(listing, at), parts)
    else => false
  }
}

pub spec fn only_tests_from(listing: Listing, start: Int) -> Bool {
  every at in start..listing.statements.size { is_pattern_test(listing, at) }
}

// Whether each statement tests a pattern or computes one of the steps. Any other could lose
// answers.
pub spec fn has_nothing_else(listing: Listing, steps: [Step], targets: [Target]) -> Bool {
  every at in 0..listing.statements.size {
    is_pattern_test(listing, at) or any step in steps { is_taken_at(listing, step, targets, at) }
  }
}

// Whether `later` only adds statements and variables to `earlier`.
pub spec fn extends(later: Listing, earlier: Listing) -> Bool {
  later.parameter_count == earlier.parameter_count
    and earlier.statements.is_prefix_of(later.statements)
    and earlier.patterns.is_prefix_of(later.patterns)
    and every variable, slot in earlier.slot_of { later.slot_of.get(variable) == slot }
}

pub proof fn still_stands_for(
  later: Listing,
  earlier: Listing,
  expression: Expression,
  term: Term,
) {
  require extends(later, earlier), stands_for(expression, term, earlier.slot_of)
  claim stands_for(expression, term, later.slot_of)

  if term is :compound(_, parts) and expression is :compound(_, built) {
    prove every at in 0..parts.size { stands_for(built[at], parts[at], later.slot_of) } by {
      still_stands_for(later, earlier, built[at], parts[at])
    }
  }
}

proof fn still_compared(later: Listing, earlier: Listing, slot: Int, term: Term) {
  require extends(later, earlier), is_compared(earlier, slot, term)
  claim is_compared(later, slot, term)

  prove every expression: Expression {
    if stands_for(expression, term, earlier.slot_of) { stands_for(expression, term, later.slot_of) }
  } by {
    still_stands_for(later, earlier, expression, term)
  }
}

proof fn still_matched(later: Listing, earlier: Listing, slot: Int, pattern: Term) {
  require extends(later, earlier), is_matched(earlier, slot, pattern)
  claim is_matched(later, slot, pattern)

  if is_compared(earlier, slot, pattern) {
    still_compared(later, earlier, slot, pattern)
  } else if pattern is :compound(shape, parts) {
    prove every at in 0..earlier.statements.size {
      if is_split(earlier.statements[at], slot, shape, parts.size)
          and are_matched(earlier, first_output(earlier, at), parts) {
        is_matched(later, slot, pattern)
      }
    } by {
      prove every part in 0..parts.size {
        is_matched(later, first_output(later, at) + part, parts[part])
      } by {
        still_matched(later, earlier, first_output(earlier, at) + part, parts[part])
      }
    }
  }
}

pub proof fn all_still_matched(later: Listing, earlier: Listing, first: Int, patterns: [Term]) {
  require extends(later, earlier), are_matched(earlier, first, patterns)
  claim are_matched(later, first, patterns)

  prove every at in 0..patterns.size { is_matched(later, first + at, patterns[at]) } by {
    still_matched(later, earlier, first + at, patterns[at])
  }
}

proof fn still_stand_for(
  later: Listing,
  earlier: Listing,
  expressions: [Expression],
  terms: [Term],
) {
  require extends(later, earlier), stand_for(expressions, terms, earlier.slot_of)
  claim stand_for(expressions, terms, later.slot_of)

  prove every at in 0..terms.size { stands_for(expressions[at], terms[at], later.slot_of) } by {
    still_stands_for(later, earlier, expressions[at], terms[at])
  }
}

pub proof fn still_computes(
  later: Listing,
  earlier: Listing,
  statement: Statement,
  step: Step,
  targets: [Target],
) {
  require extends(later, earlier), computes(statement, step, targets, earlier.slot_of)
  claim computes(statement, step, targets, later.slot_of)

  if stand_for(statement.inputs, step.inputs, earlier.slot_of) {
    still_stand_for(later, earlier, statement.inputs, step.inputs)
  }

  // Arithmetic may read them the other way round.
  if stand_for(statement.inputs, step.inputs.reversed(), earlier.slot_of) {
    still_stand_for(later, earlier, statement.inputs, step.inputs.reversed())
  }
}

proof fn still_taken_at(later: Listing, earlier: Listing, step: Step, targets: [Target], at: Int) {
  require extends(later, earlier), is_taken_at(earlier, step, targets, at)
  claim is_taken_at(later, step, targets, at)

  all_still_matched(later, earlier, first_output(earlier, at), step.outputs)
}

proof fn still_a_test(later: Listing, earlier: Listing, at: Int) {
  require extends(later, earlier), is_pattern_test(earlier, at)
  claim is_pattern_test(later, at)

  if earlier.statements[at].inputs is [:slot(slot), expression] {
    still_stands_for(later, earlier, expression, earlier.patterns[slot])
  }
}

pub proof fn still_only_tests(later: Listing, earlier: Listing, start: Int) {
  require extends(later, earlier), only_tests_from(earlier, start)
  require only_tests_from(later, earlier.statements.size)
  claim only_tests_from(later, start)

  prove every at in start..earlier.statements.size { is_pattern_test(later, at) } by {
    still_a_test(later, earlier, at)
  }
}

// Adding a step's statement and then its tests adds nothing else.
pub proof fn still_nothing_else(
  later: Listing,
  earlier: Listing,
  steps: [Step],
  added: Size,
  targets: [Target],
) {
  require extends(later, earlier), has_nothing_else(earlier, steps, targets), added < steps.size
  require is_taken_at(later, steps[added], targets, earlier.statements.size)
  require only_tests_from(later, earlier.statements.size + 1)
  claim has_nothing_else(later, steps, targets)

  prove every at in 0..earlier.statements.size {
    every step in steps {
      if is_taken_at(earlier, step, targets, at) { is_taken_at(later, step, targets, at) }
    }
  } by {
    still_taken_at(later, earlier, step, targets, at)
  }
}
