// Terms, which are the arguments of relations. A term is a pattern where it receives a value, and
// an expression where it supplies one.

// A position in the list of a rule's variables.
pub type Variable = Size

pub type Shape =
  | named(Text)
  | empty_list
  // The parts are one or more items, and then the rest of the list. Keeping the items side by side
  // means that a long list isn't a deep term.
  | list

pub type Term = variable(Variable) | number(Int) | compound(Shape, List<Term>)

// Returns the term as an editor would write it.
pub fn Term.show(self, names: [Text]) -> Text {
  match self {
    :variable(variable) => names[variable]
    :number(number) => "{number}"
    :compound(:named(name), parts) => show_call(name, parts.map(part => part.show(names)))
    :compound(:empty_list, _) => "[]"
    :compound(:list, parts) => {
      items = parts[..parts.size - 1].map(item => item.show(names)).join(", ")
      rest = parts[parts.size - 1]
      if rest is :compound(:empty_list, _) { "[{items}]" } else { "[{items} | {rest.show(names)}]" }
    }
  }
}

pub fn show_call(name: Str, arguments: [Text]) -> Text {
  if arguments.is_empty() { name } else { "{name}({arguments.join(", ")})" }
}
