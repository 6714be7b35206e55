// Compares an example's answers with a model that knows nothing of orders or directions. It tries
// every value for every variable of every rule, until no new fact follows.
import ./derivation
import ./drafts {
  Atom, Draft, box_variable, boxes_of, new_draft, relations, rest_variable, scalars, variables_in,
}
import ./compiler { Rejected }
import ./search { Search }

// Pairs each variable with a value.
type Assignment = List<(Char, Text)>

const boxes = Set.of(scalars.flat_map(a => scalars.flat_map(b => boxes_of(a, b)))).keys()
const rests = boxes.filter(box => box.starts_with("[") and not box.contains(","))

// Returns every way to give values to those of the atom's variables that have none yet.
fn extensions(start: Assignment, atom: Atom) -> List<Assignment> {
  var all: List<Assignment> = [start]
  for variable in variables_in(atom.arguments) {
    if start.any(pair => pair.0 == variable) { continue }
    choices = if variable == box_variable {
      boxes
    } else if variable == rest_variable {
      rests
    } else {
      scalars
    }

    all = all.flat_map(before => choices.map(value => before + [(variable, value)]))
  }

  all
}

fn Atom.under(self, assignment: Assignment) -> Atom {
  var atom = self
  for edit argument in atom.arguments {
    for (variable, value) in assignment { argument = argument.replace("{variable}", value) }

    // [a | [b]] is [a, b], and [a | []] is [a].
    if argument.cut_text(" | [") is (items, some(rest)) {
      argument = if rest == "]]" { "{items}]" } else { "{items}, {rest.trim_suffix("]")}" }
    }
  }

  atom
}

fn Atom.holds(self, facts: Set<Text>) -> Bool {
  numbers = @arguments.filter_map(argument => argument.to_int())
  match @name {
    "=" => @arguments[0] == @arguments[1]
    "!=" => @arguments[0] != @arguments[1]
    "<" => numbers is [a, b] and a < b
    "<=" => numbers is [a, b] and a <= b
    ">" => numbers is [a, b] and a > b
    ">=" => numbers is [a, b] and a >= b
    "+" => numbers is [a, b, c] and a == b + c
    "-" => numbers is [a, b, c] and a == b - c
    "*" => numbers is [a, b, c] and a == b * c
    else => facts.has(@text())
  }
}

// Returns each assignment under which all of the premises hold.
fn solutions(premises: [Atom], facts: Set<Text>) -> List<Assignment> {
  var found: List<Assignment> = [[]]
  for premise in premises {
    found = found.flat_map(before => {
      extensions(before, premise).filter(each => premise.under(each).holds(facts))
    })
  }

  found
}

fn facts_of(draft: Draft) -> Set<Text> {
  var facts = Set<Text>()
  loop {
    known_before = facts.size
    for rule in draft.rules {
      for solution in solutions(rule.premises, facts) {
        for each in extensions(solution, rule.conclusion) {
          facts.add(rule.conclusion.under(each).text())
        }
      }
    }

    if facts.size == known_before { return facts }
  }
}

fn expected_answers(draft: Draft) -> Set<List<Text>> {
  found = solutions(draft.example.premises, facts_of(draft))
  Set.of(found.map(assignment => {
    assignment.filter(pair => not draft.example.unnamed.has(pair.0)).map(pair => pair.1)
  }))
}

// Names the less common things that the draft has.
fn features_of(draft: Draft) -> List<Text> {
  symbols: List<Text> = ["_", " <= ", " > ", "(-1", "| T]", "| ["]
  text = draft.text()
  var features = symbols.filter(symbol => text.contains(symbol))
  if draft.marks.size > relations.size { features.push("several marks") }
  if draft.example.premises.size > 1 { features.push("several goals") }
  if not draft.example.unnamed.is_empty() { features.push("_ in a goal") }
  features
}

test "every answer follows from the rules, and a search that finishes has found them all" {
  set_time_limit(120s)
  var with_answers = 0, with_none = 0, features = Map<Text, Int>()
  for seed in 0..15_000 {
    draft = new_draft(seed, is_bounded: true)
    program = compiler.compile(draft.text()) catch Rejected(_) { continue }
    var search = Search.new(program.entries[0].function, 2000), answers = Set<List<Text>>()
    var event = search.resume(program)
    while event is :answer(outputs) {
      answers.add(outputs.map(each => search.store.show(each, 80)))

      // This fails if the derivation isn't valid.
      _ = derivation.derive(outputs, edit search, program)
      event = search.resume(program)
    }

    expected = expected_answers(draft)
    expect (draft.text(), answers.difference(expected).keys()) == (draft.text(), [])
    if event == :finished {
      expect (draft.text(), answers) == (draft.text(), expected)
      if answers.is_empty() { with_none += 1 } else { with_answers += 1 }
      if not answers.is_empty() {
        for feature in features_of(draft) { features.increment(feature) }
      }
    }
  }

  expect with_answers > 500 and with_none > 500
  expect features.size == 9 and features.values().all(count => count > 50)
}
