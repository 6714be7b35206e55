// A file of rules, as it was written.
import scan { Position }
import ./terms { Term, show_call }

// A symbol that begins with another comes first, since the parser tries them in this order.
pub table Comparison | symbol: Str {
  equal              | "="
  different          | "!="
  at_most            | "<="
  less               | "<"
  at_least           | ">="
  greater            | ">"
}

pub table Operator | symbol: Str {
  add              | "+"
  subtract         | "-"
  multiply         | "*"
}

pub spec fn Operator.applied(self, left: Int, right: Int) -> Int {
  match self {
    :add => left + right
    :subtract => left - right
    :multiply => left * right
  }
}

// What a premise says about its arguments. A comparison has two of them. Arithmetic has three,
// which are A, B and C in `A = B + C`. Those two kinds are called side conditions.
pub type Predicate = relation(Text) | comparison(Comparison) | arithmetic(Operator)

pub data Premise { predicate: Predicate, arguments: List<Term> }
  where predicate.can_have(arguments.size),
    // Otherwise the premise could never hold, and its rule would silently do nothing.
    not predicate.needs_numbers() or arguments.all(argument => argument.may_be_number())

fn Predicate.can_have(self, argument_count: Int) -> Bool {
  match self {
    :relation(_) => true
    :comparison(_) => argument_count == 2
    :arithmetic(_) => argument_count == 3
  }
}

pub fn Predicate.needs_numbers(self) -> Bool {
  match self {
    :relation(_) | :comparison(:equal | :different) => false
    :comparison(:at_most | :less | :at_least | :greater) | :arithmetic(_) => true
  }
}

pub data Rule {
  name: Text,
  position: Position,
  variable_names: List<Text>,
  premises: List<Premise>,
  conclusion: List<Term>,  // The arguments of the relation that this rule belongs to.
}

// A relation, and which of its positions are inputs. Each direction becomes one function.
pub data Direction { relation: Text, is_input: List<Bool> }

pub data Relation {
  arity: Size,
  marked: List<Direction>,
  is_remembered: Bool = false,  // In all of its directions.
  rules: List<Rule> = [],
}

// What an example should have, and the words that say so.
pub table Expectation | keyword: Str {
  some_answer         | "example"
  one_answer          | "unique example"
  no_answer           | "counterexample"
}

// An example is run as a rule with no inputs. Its premises are the example's goals, and its
// conclusion lists the variables to report.
pub data Example { rule: Rule, expectation: Expectation }

pub data Standard { relations: Map<Text, Relation>, examples: List<Example> }

pub fn Predicate.show(self, arguments: [Text]) -> Text {
  match self {
    :relation(name) => show_call(name, arguments)
    :comparison(comparison) => "{arguments[0]} {comparison.symbol} {arguments[1]}"
    :arithmetic(operator) => "{arguments[0]} = {arguments[1]} {operator.symbol} {arguments[2]}"
  }
}

pub fn Direction.show(self) -> Text {
  show_call(@relation, @is_input.map(is_input => if is_input { "in" } else { "out" }))
}

// Returns whether this direction has every input that `other` has. If the relation can be computed
// in that one, it can be in this one too.
pub fn Direction.covers(self, other: Direction) -> Bool {
  @relation == other.relation
    and @is_input.size == other.is_input.size
    and every at in 0..@is_input.size { @is_input[at] or not other.is_input[at] }
}

pub fn Rule.show_terms(self, terms: [Term]) -> List<Text> {
  terms.map(term => term.show(@variable_names))
}

pub fn Rule.show_premise(self, premise: Premise) -> Text {
  premise.predicate.show(@show_terms(premise.arguments))
}

pub fn Example.show(self) -> Text {
  goals = @rule.premises.map(goal => @rule.show_premise(goal)).join(", ")
  "{@expectation.keyword} {goals}"
}

// Returns whether the direction has all the inputs of one that the editors marked.
pub fn Standard.is_expected(self, direction: Direction) -> Bool {
  @relations[direction.relation].marked.any(marked => direction.covers(marked))
}
