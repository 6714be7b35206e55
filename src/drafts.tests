// Makes up small files of rules, to compare the compiler with a model. Terms are kept as text, in
// which each capital letter is a variable.
//
// A position holds either a scalar or a box of scalars, so that a variable has few possible values.
// One variable stands for a whole box, and one for the rest of a list, which has at most one item.
import random { Rng }

pub const scalars: List<Text> = ["-1", "0", "1", "2", "a"]
pub const box_variable = 'P'
pub const rest_variable = 'T'

// Each relation, and whether each of its positions holds a box.
pub const relations: List<(Text, List<Bool>)> = [
  ("p", [false, false]),
  ("q", [false, true]),
  ("r", [false, false, false]),
]

// `name` is a relation's name or an operator.
pub data Atom { name: Text, arguments: List<Text> }

pub data DraftRule {
  name: Text,
  premises: List<Atom>,
  conclusion: Atom,
  unnamed: Set<Char> = Set(),  // Each of these appears once, and the file has `_` in its place.
}

// The example's premises are its goals, and its conclusion is empty.
pub data Draft {
  marks: List<(Text, List<Bool>)>,
  rules: List<DraftRule>,
  example: DraftRule,
  remembered: Set<Text> = Set(),
}

// `marks` has the direction that each relation's rules are made for, and `known` has the variables
// that the rule so far gives values to.
type Maker { rng: Rng, marks: List<(Text, List<Bool>)>, known: Set<Char> = Set() }

// If `is_bounded`, arithmetic gets conditions that keep its numbers among the scalars.
pub fn new_draft(seed: Int, is_bounded: Bool) -> Draft {
  var rng = random.new(seed), rules = List<DraftRule>()
  marks = relations.map(((name, is_box)) => (name, is_box.map(_ => rng.chance(0.5))))
  var maker = Maker { rng, marks }
  for owner in 0..relations.size {
    for _ in 0..maker.rng.between(2, 4) {
      rules.push(maker.rule("R{rules.size}", owner, is_bounded))
    }
  }

  Draft { marks: maker.all_marks(), rules, example: maker.example(is_bounded) }
}

// Makes a draft that's full of loops, in which most relations are remembered. It has only scalars
// and calls, so every direction works, and there are finitely many calls and answers.
pub fn new_looping_draft(seed: Int) -> Draft {
  var rng = random.new(seed), rules = List<DraftRule>()
  marks = relations.map(((name, is_box)) => (name, is_box.map(_ => rng.chance(0.4))))
  for (name, _) in relations {
    for _ in 0..rng.between(3, 6) {
      premises = List.filled_by([0, 0, 1, 1, 2, 2, 3][rng.below(7)], _ => any_call(edit rng))
      known = variables_in(premises.flat_map(premise => premise.arguments)).keys()
      conclusion = flat_atom(name, known.map(variable => "{variable}"), edit rng)
      rules.push(DraftRule { name: "R{rules.size}", premises, conclusion })
    }
  }

  goals = List.filled_by(rng.between(1, 2), _ => any_call(edit rng))
  example = DraftRule {
    name: "example",
    premises: goals,
    conclusion: Atom { name: "", arguments: [] },
  }

  remembered = Set.of(relations.map(relation => relation.0).filter(_ => rng.chance(0.8)))
  Draft { marks, rules, example, remembered }
}

// Makes a draft whose rules often hold one another up. Many ignore one of their inputs, and so
// can't run in a direction that's to find it.
pub fn new_tangled_draft(seed: Int) -> Draft {
  var rng = random.new(seed), draft = new_looping_draft(seed)
  draft.rules.retain(rule => not rule.premises.is_empty() and rng.chance(0.7))
  for edit rule in draft.rules {
    at = rng.below(rule.conclusion.arguments.size)
    is_input = draft.marks.any(mark => mark.0 == rule.conclusion.name and mark.1[at])
    if rng.chance(if is_input { 0.8 } else { 0.03 }) { rule.conclusion.arguments[at] = "W" }
  }

  draft
}

fn any_call(edit rng: Rng) -> Atom {
  flat_atom(relations[rng.below(relations.size)].0, ["X", "Y", "Z"], edit rng)
}

// It seldom repeats a variable, so that most calls have several answers.
fn flat_atom(name: Text, variables: [Text], edit rng: Rng) -> Atom {
  var unused = copy variables
  rng.shuffle(edit unused)
  arguments = List.filled_by(if name == "r" { 3 } else { 2 }, _ => {
    if rng.chance(0.85) and unused.pop() is some(variable) { return variable }
    choices = variables + scalars[..4]
    copy choices[rng.below(choices.size)]
  })

  Atom { name, arguments }
}

// Returns whether some relations that aren't remembered call one another in a ring.
pub fn Draft.may_loop_unremembered(self) -> Bool {
  var ring = relations.map(relation => relation.0).filter(name => not @remembered.has(name))
  for _ in relations {
    ring = ring.filter(name => @rules.any(rule => {
      rule.conclusion.name == name and rule.premises.any(premise => ring.has(premise.name))
    }))
  }

  not ring.is_empty()
}

// Returns whether the relations are the same, or a chain of calls goes from one to the other.
pub fn Draft.leads_to(self, start: Text, end: Text) -> Bool {
  var reached = Set.of([copy start])
  for _ in relations {
    for rule in @rules {
      if reached.has(rule.conclusion.name) { reached.extend(rule.premises.map(each => each.name)) }
    }
  }

  reached.has(end)
}

// Marks some relations in other directions too, which their rules may or may not allow.
fn Maker.all_marks(edit self) -> List<(Text, List<Bool>)> {
  var marks = copy @marks
  for _ in 0..@rng.below(3) {
    (name, is_box) = relations[@rng.below(relations.size)]
    _ = marks.push_unique((name, is_box.map(_ => @rng.chance(0.6))))
  }

  @rng.shuffle(edit marks)
  marks
}

fn Maker.example(edit self, is_bounded: Bool) -> DraftRule {
  @known.clear()
  call = @call(relations.size)
  @known = variables_in(call.arguments)
  var premises = [call] + @premises(@rng.below(3), relations.size, is_bounded)
  @rng.shuffle(edit premises)
  conclusion = Atom { name: "", arguments: [] }
  DraftRule { name: "example", premises, conclusion, unnamed: @unnamed(premises) }
}

// Makes a rule in an order that usually works, and then shuffles its premises.
fn Maker.rule(edit self, name: Text, owner: Int, is_bounded: Bool) -> DraftRule {
  (relation, is_box) = relations[owner]
  is_input = @marks[owner].1
  @known.clear()
  var arguments =
    List.filled_by(is_box.size, at => if is_input[at] { @term(is_box[at], false) } else { "" })
  @known = variables_in(arguments)

  var premises = @premises(@rng.between(0, 3), owner, is_bounded)
  for at, edit argument in arguments {
    if not is_input[at] { argument = @term(is_box[at], true) }
  }

  @rng.shuffle(edit premises)
  conclusion = Atom { name: relation, arguments }
  DraftRule { name, premises, conclusion, unnamed: @unnamed(premises + [conclusion]) }
}

fn Maker.premises(edit self, count: Int, owner: Int, is_bounded: Bool) -> List<Atom> {
  var premises = List<Atom>()
  for _ in 0..count {
    premise = @premise(owner)
    @known.add_all(variables_in(premise.arguments))
    if is_bounded { premises.append(bounds(premise)) }
    premises.push(premise)
  }

  premises
}

// Chooses some of the variables that appear just once.
fn Maker.unnamed(edit self, atoms: [Atom]) -> Set<Char> {
  terms = atoms.flat_map(atom => atom.arguments).join("")
  variables_in([terms]).filter(variable => terms.count("{variable}") == 1 and @rng.chance(0.5))
}

// A term that `is_read` seldom has a variable with no value.
fn Maker.term(edit self, is_box: Bool, is_read: Bool) -> Text {
  loop {
    term = if is_box { @box() } else { @scalar() }
    if not is_read or @known.has_all(variables_in([term])) or @rng.chance(0.015) { return term }
  }
}

fn Maker.scalar(edit self) -> Text {
  choices: List<Text> = if @rng.chance(0.7) { ["X", "Y", "Z"] } else { scalars }
  choices[@rng.below(choices.size)]
}

fn Maker.box(edit self) -> Text {
  if @rng.chance(0.3) { return "{box_variable}" }
  (first, second) = (@scalar(), @scalar())
  boxes = if @rng.chance(0.3) { lists_with_rest(first, second) } else { boxes_of(first, second) }
  boxes[@rng.below(boxes.size)]
}

pub fn boxes_of(first: Str, second: Str) -> List<Text> {
  ["f({first}, {second})", "[]", "[{first}]", "[{first}, {second}]"]
}

// These are other ways to write the lists that `boxes_of` gives.
fn lists_with_rest(first: Str, second: Str) -> List<Text> {
  ["[{first} | {rest_variable}]", "[{first} | [{second}]]", "[{first}, {second} | []]"]
}

// Calls one of the first `count` relations, sometimes without an input that's marked.
fn Maker.call(edit self, count: Int) -> Atom {
  callee = @rng.below(count)
  (name, is_box) = relations[callee]
  arguments = List.filled_by(is_box.size, at => {
    is_read = @marks[callee].1[at] and @rng.chance(0.75)
    @term(is_box[at], is_read)
  })

  Atom { name, arguments }
}

// Most calls are to an earlier relation, so that most searches end.
fn Maker.premise(edit self, owner: Int) -> Atom {
  choice = @rng.below(14)
  if choice >= 9 and owner > 0 { return @call(owner) }
  if choice >= 8 and @rng.chance(0.5) { return @call(relations.size) }

  ordered = ["<", "<=", ">", ">="][@rng.below(4)]
  name = ["=", "=", "!=", ordered, ordered, "+", "-", "*"][choice % 8]
  (size, output) = match name {
    "=" => (2, @rng.below(2))
    "+" | "-" => (3, @rng.below(3))
    "*" => (3, 0)
    else => (2, -1)
  }

  arguments = List.filled_by(size, at => {
    if name is "=" | "!=" { @term(choice == 0, at != output) } else { @numeric(at != output) }
  })

  Atom { name, arguments }
}

// A name can only reach arithmetic or an order by way of a variable.
fn Maker.numeric(edit self, is_read: Bool) -> Text {
  loop {
    term = @term(false, is_read)
    if term != "a" { return term }
  }
}

fn bounds(premise: Atom) -> List<Atom> {
  if premise.name is not "+" | "-" | "*" { return [] }
  premise.arguments.flat_map(each => {
    [Atom { name: ">=", arguments: [each, "-1"] }, Atom { name: "<", arguments: [each, "3"] }]
  })
}

pub fn Atom.text(self) -> Text {
  match @name {
    "p" | "q" | "r" => "{@name}({@arguments.join(", ")})"
    "+" | "-" | "*" => "{@arguments[0]} = {@arguments[1]} {@name} {@arguments[2]}"
    else => "{@arguments[0]} {@name} {@arguments[1]}"
  }
}

pub fn direction_text(name: Text, is_input: [Bool]) -> Text {
  Atom { name, arguments: is_input.map(each => if each { "in" } else { "out" }) }.text()
}

// Returns a piece of the rule as the file has it.
pub fn DraftRule.written(self, piece: Str) -> Text {
  var text: Text = piece
  for variable in @unnamed { text = text.replace("{variable}", "_") }
  text
}

pub fn Draft.text(self) -> Text {
  var text = ""
  for (name, is_input) in @marks {
    word = if @remembered.has(name) { " remembered" } else { "" }
    text.add("relation {direction_text(name, is_input)}{word}\n")
  }

  for rule in @rules {
    for premise in rule.premises { text.add("{rule.written(premise.text())}\n") }
    text.add("--- {rule.name}\n{rule.written(rule.conclusion.text())}\n\n")
  }

  goals = @example.premises.map(goal => goal.text()).join(", ")
  text + "example {@example.written(goals)}\n"
}

// Returns the variables in the order that they first appear.
pub fn variables_in(terms: [Text]) -> Set<Char> {
  Set.of(terms.join("").char_list().filter(c => c is 'A'..='Z'))
}
