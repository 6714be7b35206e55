// Terms, which are the arguments of relations. A term is a pattern where it receives a value, and
// an expression where it supplies one.

// A position in the list of a rule's variables.
pub type Variable = Size

pub type Shape =
  | named(Text)
  | empty_list
  // The parts are one or more items, and then the rest of the list. Keeping the items side by side
  // means that a long list isn't a deep term.
  | list

pub type Term = variable(Variable) | number(Int) | compound(Shape, List<Term>)

pub spec fn mentions(term: Term, variable: Int) -> Bool {
  match term {
    :variable(each) => each == variable
    :number(_) => false
    :compound(_, parts) => any part in parts { mentions(part, variable) }
  }
}

pub spec fn any_mentions(terms: [Term], variable: Int) -> Bool {
  any term in terms { mentions(term, variable) }
}

// Adds the variables of the terms to `found`.
pub fn add_variables(terms: [Term], edit found: Set<Variable>) {
  claim every variable: Variable {
    found.has(variable) == ((old found).has(variable) or any_mentions(terms, variable))
  }

  for term in terms {
    match term {
      :variable(variable) => found.add(variable)
      :number(_) => {}
      :compound(_, parts) => add_variables(parts, edit found)
    }
  }
}

// Returns whether all of the term's variables are in `known`.
pub fn Term.is_known(self, known: Set<Variable>) -> Bool {
  claim result == every variable: Variable {
    if mentions(self, variable) { known.has(variable) }
  }

  var needed = Set<Variable>()
  add_variables([self], edit needed)
  known.has_all(needed)
}

pub fn Term.has_variable(self, variable: Variable) -> Bool {
  match self {
    :variable(each) => each == variable
    :number(_) => false
    :compound(_, parts) => parts.any(part => part.has_variable(variable))
  }
}

pub fn Term.may_be_number(self) -> Bool { self is :number(_) | :variable(_) }

// Returns the term as an editor would write it.
pub fn Term.show(self, names: [Text]) -> Text {
  match self {
    :variable(variable) => names[variable]
    :number(number) => "{number}"
    :compound(:named(name), parts) => show_call(name, parts.map(part => part.show(names)))
    :compound(:empty_list, _) => "[]"
    :compound(:list, parts) => {
      items = parts[..parts.size - 1].map(item => item.show(names)).join(", ")
      rest = parts[parts.size - 1]
      if rest is :compound(:empty_list, _) { "[{items}]" } else { "[{items} | {rest.show(names)}]" }
    }
  }
}

pub fn show_call(name: Str, arguments: [Text]) -> Text {
  if arguments.is_empty() { name } else { "{name}({arguments.join(", ")})" }
}
