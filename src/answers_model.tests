// Compares an example's answers with a model that knows nothing of orders or directions. It tries
// every value for every variable of every rule, until no new fact follows.
import ./derivation
import ./drafts {
  Atom, Draft, box_variable, boxes_of, new_draft, new_looping_draft, relations, rest_variable,
  scalars, variables_in,
}
import ./compiler { Program, Rejected }
import ./report { Options, Verdict }
import ./searches { search_example }

// Pairs each variable with a value.
type Assignment = List<(Char, Text)>

const boxes = Set.of(scalars.flat_map(a => scalars.flat_map(b => boxes_of(a, b)))).keys()
const rests = boxes.filter(box => box.starts_with("[") and not box.contains(","))

// Returns every way to give values to those of the atom's variables that have none yet.
fn extensions(start: Assignment, atom: Atom) -> List<Assignment> {
  var all: List<Assignment> = [start]
  for variable in variables_in(atom.arguments) {
    if start.any(pair => pair.0 == variable) { continue }
    choices = if variable == box_variable {
      boxes
    } else if variable == rest_variable {
      rests
    } else {
      scalars
    }

    all = all.flat_map(before => choices.map(value => before + [(variable, value)]))
  }

  all
}

fn Atom.under(self, assignment: Assignment) -> Atom {
  var atom = self
  for edit argument in atom.arguments {
    for (variable, value) in assignment { argument = argument.replace("{variable}", value) }

    // [a | [b]] is [a, b], and [a | []] is [a].
    if argument.cut_text(" | [") is (items, some(rest)) {
      argument = if rest == "]]" { "{items}]" } else { "{items}, {rest.trim_suffix("]")}" }
    }
  }

  atom
}

fn Atom.holds(self, facts: Set<Text>) -> Bool {
  numbers = @arguments.filter_map(argument => argument.to_int())
  match @name {
    "=" => @arguments[0] == @arguments[1]
    "!=" => @arguments[0] != @arguments[1]
    "<" => numbers is [a, b] and a < b
    "<=" => numbers is [a, b] and a <= b
    ">" => numbers is [a, b] and a > b
    ">=" => numbers is [a, b] and a >= b
    "+" => numbers is [a, b, c] and a == b + c
    "-" => numbers is [a, b, c] and a == b - c
    "*" => numbers is [a, b, c] and a == b * c
    else => facts.has(@text())
  }
}

// Returns each assignment under which all of the premises hold.
fn solutions(premises: [Atom], facts: Set<Text>) -> List<Assignment> {
  var found: List<Assignment> = [[]]
  for premise in premises {
    found = found.flat_map(before => {
      extensions(before, premise).filter(each => premise.under(each).holds(facts))
    })
  }

  found
}

fn facts_of(draft: Draft) -> Set<Text> {
  var facts = Set<Text>()
  loop {
    known_before = facts.size
    for rule in draft.rules {
      for solution in solutions(rule.premises, facts) {
        for each in extensions(solution, rule.conclusion) {
          facts.add(rule.conclusion.under(each).text())
        }
      }
    }

    if facts.size == known_before { return facts }
  }
}

fn named_values(draft: Draft, assignment: Assignment) -> List<Text> {
  assignment.filter(pair => not draft.example.unnamed.has(pair.0)).map(pair => pair.1)
}

// A line of a derivation, as it's shown.
data Line { depth: Int, statement: Text, rule: Text?, is_as_above: Bool }

fn Line.of(shown: derivation.Line) -> Line {
  text = shown.text.trim_suffix(", as above")
  (statement, rule) = text.cut_text("  by ")
  Line { depth: shown.depth, statement, rule, is_as_above: text != shown.text }
}

// Whether just the later uses of a judgment that has premises are "as above", and no judgment rests
// on itself.
fn is_abbreviated(lines: [Line]) -> Bool {
  // `rests_on` has all that's below each judgment that's been shown whole.
  var open = List<Line>(), rests_on = Map<Text, Set<Text>>(), whole = Map<Text, Text?>()
  for at, line in lines {
    while open.size > line.depth and open.pop() is some(done) { whole[done.statement] = done.rule }

    if line.is_as_above != whole.has(line.statement) { return false }
    has_premises = not premises_below(lines, at).is_empty()
    if line.is_as_above and (has_premises or whole[line.statement] != line.rule) { return false }

    var used = Set.of([copy line.statement])
    if line.is_as_above { used.add_all(rests_on[line.statement]) }
    for above in open {
      if used.has(above.statement) { return false }
      rests_on.get_or_insert(above.statement, Set()).add_all(used)
    }

    if has_premises { open.push(line) }
  }

  true
}

// Returns the statements that are just below the line at `parent`. The example's goals are
// below -1.
fn premises_below(lines: [Line], parent: Int) -> List<Text> {
  depth = if parent < 0 { 0 } else { lines[parent].depth + 1 }
  var statements = List<Text>()
  for line in lines[parent + 1..] {
    if line.depth < depth { break }
    if line.depth == depth { statements.push(line.statement) }
  }

  statements
}

// Returns each assignment under which the atoms are true, and read as these statements.
fn instances(atoms: [Atom], statements: [Text], facts: Set<Text>) -> List<Assignment> {
  if atoms.size != statements.size { return [] }
  var found: List<Assignment> = [[]]
  for at, atom in atoms {
    found = found.flat_map(before => extensions(before, atom)).filter(each => {
      instance = atom.under(each)
      instance.text() == statements[at] and instance.holds(facts)
    })
  }

  found
}

// Whether the lines derive the answer, each from those below it by the rule that it names.
fn is_derived(answer: [Text], lines: [Line], draft: Draft, facts: Set<Text>) -> Bool {
  if draft.remembered.is_empty() {
    if lines.any(line => line.is_as_above) { return false }
  } else if not is_abbreviated(lines) {
    return false
  }

  for at, line in lines {
    if line.is_as_above { continue }
    premises = premises_below(lines, at)
    rule = draft.rules.first_where(each => each.name == line.rule) else {
      if premises.is_empty() and not facts.has(line.statement) {
        continue  // A side condition is tried with the rule that it's a premise of.
      }

      return false
    }

    if instances(rule.premises + [rule.conclusion], premises + [line.statement], facts).is_empty() {
      return false
    }
  }

  instances(draft.example.premises, premises_below(lines, -1), facts)
    .any(each => named_values(draft, each) == answer)
}

// Names the less common things that the draft has.
fn features_of(draft: Draft) -> List<Text> {
  symbols: List<Text> = ["_", " <= ", " > ", "(-1", "| T]", "| ["]
  text = draft.text()
  var features = symbols.filter(symbol => text.contains(symbol))
  if draft.marks.size > relations.size { features.push("several marks") }
  if draft.example.premises.size > 1 { features.push("several goals") }
  if not draft.example.unnamed.is_empty() { features.push("_ in a goal") }
  features
}

// Checks each answer and its derivation. If the search finishes, checks that it found them all, and
// returns them in the order that they were found.
fn checked_answers(draft: Draft, program: Program, step_limit: Int) -> List<List<Text>>? {
  facts = facts_of(draft)
  found = search_example(program, step_limit)
  var answers = Set<List<Text>>()
  for answer in found.answers {
    if not answers.add(answer.values) { continue }
    lines = answer.derivation.map(line => Line.of(line))
    expect (draft.text(), is_derived(answer.values, lines, draft, facts)) == (draft.text(), true)
  }

  expected = Set.of(solutions(draft.example.premises, facts).map(each => named_values(draft, each)))
  expect (draft.text(), answers.difference(expected).keys()) == (draft.text(), [])
  if found.ending != :finished { return none }
  expect (draft.text(), answers) == (draft.text(), expected)
  answers.keys()
}

test "every answer follows by its derivation, and a search that finishes has found them all" {
  set_time_limit(120s)
  var with_answers = 0, with_none = 0, features = Map<Text, Int>()
  for seed in 0..15_000 {
    draft = new_draft(seed, is_bounded: true)
    program = compiler.compile(draft.text()) catch Rejected(_) { continue }
    answers = checked_answers(draft, program, 2000) else continue
    if answers.is_empty() { with_none += 1 } else { with_answers += 1 }
    if not answers.is_empty() {
      for feature in features_of(draft) { features.increment(feature) }
    }
  }

  expect with_answers > 500 and with_none > 500
  expect features.size == 9 and features.values().all(count => count > 50)
}

test "with every relation remembered, any draft finishes, and in the order that it did before" {
  set_time_limit(120s)
  var only_now = 0, ordered = 0
  for seed in 0..10_000 {
    draft = new_draft(seed, is_bounded: true)
    program = compiler.compile(draft.text()) catch Rejected(_) { continue }
    marked = Draft { ..draft, remembered: Set.of(relations.map(relation => relation.0)) }
    answers = checked_answers(marked, compiler.compile(marked.text()), 100_000)
    expect (marked.text(), answers is none) == (marked.text(), false)

    if checked_answers(draft, program, 2000) is some(before) {
      expect (marked.text(), answers) == (marked.text(), before)
      if before.size > 1 { ordered += 1 }
    } else {
      only_now += 1
    }
  }

  expect only_now > 50 and ordered > 50
}

test "loops lose and invent no answer, and finish in any order if each has a remembered relation" {
  set_time_limit(120s)
  var with_several = 0, partly_remembered = 0
  for seed in 0..400 {
    var draft = new_looping_draft(seed)
    must_finish = not draft.may_loop_unremembered()
    for _ in 0..2 {
      draft.rules.reverse()
      step_limit = if must_finish { 10_000_000 } else { 300 }
      answers = checked_answers(draft, compiler.compile(draft.text()), step_limit) else {
        expect (draft.text(), must_finish) == (draft.text(), false)
        continue
      }

      if answers.size > 3 { with_several += 1 }
      if draft.remembered.size < relations.size { partly_remembered += 1 }
    }
  }

  expect with_several > 200 and partly_remembered > 50
}

test "a unique example only passes if just one answer follows, and only fails if not" {
  set_time_limit(120s)
  var seen = Map<Verdict, Int>()
  for seed in 0..6000 {
    draft = if seed < 300 { new_looping_draft(seed) } else { new_draft(seed, is_bounded: true) }
    text = draft.text().replace("example", "unique example")
    program = compiler.compile(text) catch Rejected(_) { continue }
    verdict = report.run_examples(program, Options { steps: 2000, brief: true }, _ => {})[0]
    seen.increment(verdict)
    if verdict == :undecided { continue }

    found = solutions(draft.example.premises, facts_of(draft))
    answers = Set.of(found.map(each => named_values(draft, each)))
    expect (text, verdict == :passed) == (text, answers.size == 1)
  }

  expect seen.size == 3 and seen.values().all(count => count > 50)
}
