// Says what it means for generated code to match a value against a pattern. Only claims use this.
import ./code { Expression, Operation, Slot, Statement, filled_after }
import ./ordering { Step }
import ./terms { Shape, Term, Variable }

// A rule's code so far. Each variable has at most one slot, which holds its value.
pub spec data Listing {
  parameter_count: Int,
  statements: List<Statement>,
  slot_of: Map<Variable, Slot>,
}

// Whether the expression is the term, with each variable's slot in its place.
pub spec fn stands_for(expression: Expression, term: Term, slot_of: Map<Variable, Slot>) -> Bool {
  match term {
    :variable(variable) => expression is :slot(slot) and slot_of.get(variable) == slot
    :number(number) => expression is :number(each) and each == number
    :compound(shape, parts) => expression is :compound(built_shape, built)
      and built_shape == shape
      and built.size == parts.size
      and every at in 0..parts.size { stands_for(built[at], parts[at], slot_of) }
  }
}

// Whether a statement tests that the slot equals the term.
pub spec fn is_compared(listing: Listing, slot: Int, term: Term) -> Bool {
  any statement in listing.statements {
    statement.operation == :compare(:equal)
      and statement.inputs is [:slot(tested), expression]
      and tested == slot
      and stands_for(expression, term, listing.slot_of)
  }
}

// Whether the code only goes on if the slot's value fits the pattern. Just one appearance of a
// variable can be its slot, so each of the others has to be in an equality test.
pub spec fn is_matched(listing: Listing, slot: Int, pattern: Term) -> Bool {
  is_compared(listing, slot, pattern) or match pattern {
    :variable(variable) => listing.slot_of.get(variable) is some(own) and own == slot
    :number(_) => false
    :compound(shape, parts) => any at in 0..listing.statements.size {
      is_split(listing.statements[at], slot, shape, parts.size) and every part in 0..parts.size {
        is_matched(listing, first_output(listing, at) + part, parts[part])
      }
    }
  }
}

pub spec fn is_split(statement: Statement, slot: Int, shape: Shape, part_count: Int) -> Bool {
  statement.operation == :split(shape)
    and statement.inputs is [:slot(tested)]
    and tested == slot
    and statement.output_count == part_count
}

pub spec fn first_output(listing: Listing, at: Int) -> Int {
  filled_after(listing.parameter_count, listing.statements.first_items(max(at, 0)))
}

// Whether the slots from `first` on are matched against the patterns.
pub spec fn are_matched(listing: Listing, first: Int, patterns: [Term]) -> Bool {
  every at in 0..patterns.size { is_matched(listing, first + at, patterns[at]) }
}

// Whether a statement of the step's kind reads its inputs, and has its outputs matched.
pub spec fn is_taken(listing: Listing, step: Step) -> Bool {
  any at in 0..listing.statements.size { is_taken_at(listing, step, at) }
}

pub spec fn is_taken_at(listing: Listing, step: Step, at: Int) -> Bool {
  listing.statements.get(at) is some(statement)
    and suits(statement.operation, step)
    and reads_all(statement.inputs, step.inputs, listing.slot_of)
    and statement.output_count == step.outputs.size
    and are_matched(listing, first_output(listing, at), step.outputs)
}

pub spec fn suits(operation: Operation, step: Step) -> Bool {
  match step.predicate {
    :relation(_) => operation is :call(_, premise) and premise == step.premise
    :comparison(comparison) => operation
      == if step.outputs.size == 0 { :compare(comparison) } else { :bind }
    :arithmetic(_) => operation is :calculate(_)
  }
}

pub spec fn reads_all(inputs: [Expression], terms: [Term], slot_of: Map<Variable, Slot>) -> Bool {
  every term in terms {
    any input in inputs { stands_for(input, term, slot_of) }
  }
}

// Whether `later` only adds statements and variables to `earlier`.
pub spec fn extends(later: Listing, earlier: Listing) -> Bool {
  later.parameter_count == earlier.parameter_count
    and earlier.statements.is_prefix_of(later.statements)
    and every variable, slot in earlier.slot_of { later.slot_of.get(variable) == slot }
}

pub proof fn still_stands_for(
  later: Listing,
  earlier: Listing,
  expression: Expression,
  term: Term,
) {
  require extends(later, earlier), stands_for(expression, term, earlier.slot_of)
  claim stands_for(expression, term, later.slot_of)

  if term is :compound(_, parts) and expression is :compound(_, built) {
    prove every at in 0..parts.size { stands_for(built[at], parts[at], later.slot_of) } by {
      still_stands_for(later, earlier, built[at], parts[at])
    }
  }
}

proof fn still_compared(later: Listing, earlier: Listing, slot: Int, term: Term) {
  require extends(later, earlier), is_compared(earlier, slot, term)
  claim is_compared(later, slot, term)

  prove every expression: Expression {
    if stands_for(expression, term, earlier.slot_of) { stands_for(expression, term, later.slot_of) }
  } by {
    still_stands_for(later, earlier, expression, term)
  }
}

proof fn still_matched(later: Listing, earlier: Listing, slot: Int, pattern: Term) {
  require extends(later, earlier), is_matched(earlier, slot, pattern)
  claim is_matched(later, slot, pattern)

  if is_compared(earlier, slot, pattern) {
    still_compared(later, earlier, slot, pattern)
  } else if pattern is :compound(shape, parts) {
    prove every at in 0..earlier.statements.size {
      if is_split(earlier.statements[at], slot, shape, parts.size)
          and are_matched(earlier, first_output(earlier, at), parts) {
        is_matched(later, slot, pattern)
      }
    } by {
      prove every part in 0..parts.size {
        is_matched(later, first_output(later, at) + part, parts[part])
      } by {
        still_matched(later, earlier, first_output(earlier, at) + part, parts[part])
      }
    }
  }
}

pub proof fn all_still_matched(later: Listing, earlier: Listing, first: Int, patterns: [Term]) {
  require extends(later, earlier), are_matched(earlier, first, patterns)
  claim are_matched(later, first, patterns)

  prove every at in 0..patterns.size { is_matched(later, first + at, patterns[at]) } by {
    still_matched(later, earlier, first + at, patterns[at])
  }
}

pub proof fn still_reads_all(
  later: Listing,
  earlier: Listing,
  inputs: [Expression],
  terms: [Term],
) {
  require extends(later, earlier), reads_all(inputs, terms, earlier.slot_of)
  claim reads_all(inputs, terms, later.slot_of)

  prove every term in terms {
    every input in inputs {
      if stands_for(input, term, earlier.slot_of) { stands_for(input, term, later.slot_of) }
    }
  } by {
    still_stands_for(later, earlier, input, term)
  }
}

pub proof fn still_taken(later: Listing, earlier: Listing, step: Step) {
  require extends(later, earlier), is_taken(earlier, step)
  claim is_taken(later, step)

  prove every at in 0..earlier.statements.size {
    if is_taken_at(earlier, step, at) { is_taken_at(later, step, at) }
  } by {
    all_still_matched(later, earlier, first_output(earlier, at), step.outputs)
  }
}
