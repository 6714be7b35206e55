// The generated code, which is both printed and run.
//
// A rule's values are kept in numbered slots. Its parameters fill the first ones, and each
// statement fills the next few, so no slot can be given a second value.
import ./syntax { Comparison, Operator }
import ./terms { Shape }

pub type Slot = Size

pub type Expression = slot(Slot) | number(Int) | compound(Shape, List<Expression>)

// Any of these but `bind` may turn out not to hold, and the rule then goes no further on that path.
pub type Operation =
  | split(Shape)  // Tests that a value has this shape, and outputs its parts.
  | compare(Comparison)  // Tests two values.
  | bind  // Outputs its one input.
  | calculate(Operator)  // Tests that two values are numbers, and outputs their result.
  | call(function: Size, premise: Size)  // Outputs each of the function's answers in turn.

pub data Statement { operation: Operation, inputs: List<Expression>, output_count: Size }

// Whether the expression reads none but the first `filled` slots.
pub spec fn reads_within(expression: Expression, filled: Int) -> Bool {
  match expression {
    :slot(slot) => slot < filled
    :number(_) => true
    :compound(_, parts) => every part in parts { reads_within(part, filled) }
  }
}

// How many slots have values after these statements.
pub spec fn filled_after(parameter_count: Int, statements: [Statement]) -> Int {
  parameter_count + statements.sum(statement => statement.output_count)
}

// Whether every statement reads only slots that were filled before it.
pub spec fn reads_only_filled(parameter_count: Int, statements: [Statement]) -> Bool {
  every at in 0..statements.size {
    every input in statements[at].inputs {
      reads_within(input, filled_after(parameter_count, statements[..at]))
    }
  }
}
