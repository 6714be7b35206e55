// Compares what's refused with a model that tries every order of every rule in every direction, and
// what each call is passed with one that follows every chain of calls.
import ./compiler { Case, Program, Rejected }
import ./drafts {
  Atom, Draft, DraftRule, direction_text, new_draft, new_looping_draft, new_tangled_draft,
  relations, variables_in,
}
import ./parser
import ./samples { complaints_about }
import ./scheduler { Refused }

type Mode = (Text, List<Bool>)

fn every_mode() -> List<Mode> {
  relations.flat_map(((name, positions)) => {
    List.filled_by(1 << positions.size, bits => {
      (name, List.filled_by(positions.size, at => (bits >> at) % 2 == 1))
    })
  })
}

fn is_ready(premise: Atom, known: Set<Char>, usable: [Mode]) -> Bool {
  has = premise.arguments.map(argument => known.has_all(variables_in([argument])))
  match premise.name {
    "=" => has[0] or has[1]
    "!=" | "<" | "<=" | ">" | ">=" => has[0] and has[1]
    "*" => has[1] and has[2]
    "+" | "-" => has.count(each => each) >= 2
    else => usable.any(mode => mode.0 == premise.name and includes(has, mode.1))
  }
}

fn includes(more: [Bool], fewer: [Bool]) -> Bool {
  every at in 0..more.size { more[at] or not fewer[at] }
}

// Tries every order. Returns whether one gets through all the premises, and adds each variable that
// any of them reaches to `reached`.
fn try_orders(premises: [Atom], known: Set<Char>, usable: [Mode], edit reached: Set<Char>) -> Bool {
  reached.add_all(known)
  var has_order = premises.is_empty()
  for at, premise in premises {
    if not is_ready(premise, known, usable) { continue }
    rest = premises[..at] + premises[at + 1..]
    if try_orders(rest, variables_in(premise.arguments).union(known), usable, edit reached) {
      has_order = true
    }
  }

  has_order
}

// Returns none if the rule has a workable order, or else the variables that no order supplies.
fn unsupplied(rule: DraftRule, is_input: [Bool], usable: [Mode]) -> List<Char>? {
  var inputs = List<Text>(), reached = Set<Char>()
  for at, argument in rule.conclusion.arguments {
    if is_input[at] { inputs.push(argument) }
  }

  has_order = try_orders(rule.premises, variables_in(inputs), usable, edit reached)
  all = variables_in(
    rule.premises.flat_map(premise => premise.arguments) + rule.conclusion.arguments
  )
  missing = all.difference(reached)
  if has_order and missing.is_empty() { none } else { missing.keys() }
}

// Returns the largest set of modes whose rules only need each other. `trusted` modes, and those
// with more inputs, are kept whatever their rules need.
fn usable_modes(draft: Draft, trusted: [Mode]) -> List<Mode> {
  var usable = every_mode()
  loop {
    kept = usable.filter(((name, is_input)) => {
      trusted.any(mode => mode.0 == name and includes(is_input, mode.1))
        or draft.rules.all(rule => {
          rule.conclusion.name != name or unsupplied(rule, is_input, usable) is none
        })
    })

    if kept.size == usable.size { return usable }
    usable = kept
  }
}

// Returns what there is to say against a rule or the example, if the other rules that are named in
// `mended` hold nothing up.
fn refusals_for(rule: DraftRule, draft: Draft, mended: Set<Text>) -> List<Text> {
  rules = draft.rules.filter(each => each.name == rule.name or not mended.has(each.name))
  usable = usable_modes(Draft { ..draft, rules }, trusted: draft.marks)
  if rule == draft.example {
    missing = unsupplied(rule, [], usable) else return []
    return ["this example has no workable order: {rule.written(listed(missing))}"]
  }

  draft.marks.filter(mark => mark.0 == rule.conclusion.name).filter_map(((name, is_input)) => {
    names = rule.written(listed(try unsupplied(rule, is_input, usable)))
    "rule {rule.name} has no workable order for {direction_text(name, is_input)}: {names}"
  })
}

// Returns the rules and the example that have no order, as the file stands.
fn stuck_rules(draft: Draft) -> List<DraftRule> {
  usable = usable_modes(draft, trusted: draft.marks)
  (draft.rules + [draft.example]).filter(rule => {
    if rule == draft.example { return unsupplied(rule, [], usable) is not none }
    draft.marks.any(mark => {
      mark.0 == rule.conclusion.name and unsupplied(rule, mark.1, usable) is not none
    })
  })
}

// Returns the names of the rules that still have no order once the others in `mended` are.
fn still_stuck(rules: [DraftRule], draft: Draft, mended: Set<Text>) -> Set<Text> {
  Set.of(
    rules.filter(rule => not refusals_for(rule, draft, mended).is_empty()).map(rule => rule.name)
  )
}

// Returns the rules that have to be blamed, and those that may be. A rule may be if it's stuck with
// the first kind mended, and has to be if it's stuck with the second. They only differ where rules
// hold one another up.
fn blame_bounds(stuck: [DraftRule], draft: Draft) -> (Set<Text>, Set<Text>) {
  var most = Set.of(stuck.map(rule => rule.name))
  loop {
    least = still_stuck(stuck, draft, mended: most)
    if least == most { return (least, most) }
    fewer = still_stuck(stuck, draft, mended: least)
    if fewer == most { return (least, most) }
    most = fewer
  }
}

fn subsets(names: Set<Text>) -> List<Set<Text>> {
  var all: List<Set<Text>> = [Set()]
  for name in names {
    all.append(all.map(subset => subset.union(Set.of([copy name]))))
  }

  all
}

fn is_about(refusal: Text, rule: DraftRule) -> Bool { refusal.words().get(1) == rule.name }

fn listed(variables: [Char]) -> Text { "nothing can supply {variables.map(c => "{c}").join(", ")}" }

// Mending the rules that are blamed has to be enough, and each complaint has to be true.
fn check_ring(
  refusals: [Text],
  stuck: [DraftRule],
  least: Set<Text>,
  most: Set<Text>,
  draft: Draft,
) {
  named = stuck.filter(rule => refusals.any(each => is_about(each, rule)))
  blamed = Set.of(named.map(rule => rule.name))
  expect (draft.text(), blamed.has_all(least), most.has_all(blamed)) == (draft.text(), true, true)
  expect (draft.text(), still_stuck(stuck, draft, blamed).difference(blamed).keys())
    == (draft.text(), [])
  expect refusals == named.flat_map(rule => refusals.filter(each => is_about(each, rule)))
  for rule in named {
    said = refusals.filter(each => is_about(each, rule))
    choices = if least.has(rule.name) { [blamed] } else { subsets(blamed) }
    is_true = choices.any(mended => refusals_for(rule, draft, mended) == said)
    expect (draft.text(), said, is_true) == (draft.text(), said, true)
  }
}

test "a file is refused just when no order works, and names the faults and what they leave out" {
  set_time_limit(120s)
  var accepted = 0, with_held_up = 0, with_ring = 0
  for seed in 0..13_000 {
    draft = if seed < 10_000 { new_draft(seed, is_bounded: false) } else { new_tangled_draft(seed) }
    refusals = complaints_about(draft.text()).map(each => each.message.replace(" or ", ", "))
    stuck = stuck_rules(draft)
    (least, most) = blame_bounds(stuck, draft)
    if most.size < stuck.size { with_held_up += 1 }
    if least == most {
      expected = stuck.flat_map(rule => refusals_for(rule, draft, mended: most))
      expect (draft.text(), refusals) == (draft.text(), expected)
    } else {
      with_ring += 1
      check_ring(refusals, stuck, least, most, draft)
    }

    usable = usable_modes(draft, trusted: [])
    is_workable =
      draft.marks.all(mark => usable.has(mark)) and unsupplied(draft.example, [], usable) is none
    expect refusals.is_empty() == is_workable
    if is_workable { accepted += 1 }
  }

  expect 1000 < accepted < 9000 and with_held_up > 300 and with_ring > 200
}

// Returns the directions that the case's code calls.
fn modes_called(case: Case, program: Program) -> List<Mode> {
  case.body.statements.filter_map(statement => {
    :call(function, _) = statement.operation else return none
    :direction(direction) = program.functions[function].target else panic("an example was called")
    (direction.relation, direction.is_input)
  })
}

test "where the marks allow an order, every call has the inputs of a mark" {
  set_time_limit(120s)
  var calls = 0
  for seed in 0..5000 {
    draft = new_draft(seed, is_bounded: false)
    program = compiler.compile(draft.text()) catch Rejected(_) { continue }
    for function in program.functions {
      is_input: List<Bool> = if function.target is :direction(each) { each.is_input } else { [] }
      for case in function.cases {
        rule = draft.rules.first_where(each => each.name == case.rule.name) else draft.example
        if unsupplied(rule, is_input, draft.marks) is not none { continue }
        for (name, has) in modes_called(case, program) {
          is_marked = draft.marks.any(mark => mark.0 == name and includes(has, mark.1))
          expect (draft.text(), rule.name, is_marked) == (draft.text(), rule.name, true)
          calls += 1
        }
      }
    }
  }

  expect calls > 5000
}

// Returns which arguments a premise of `owner` should be passed. `given` has the variables of the
// conclusion's inputs.
fn passed(
  premise: Atom,
  owner: Text,
  given: Set<Char>,
  known: Set<Char>,
  draft: Draft,
) -> List<Bool> {
  has = premise.arguments.map(argument => known.has_all(variables_in([argument])))
  fitted = draft.marks.filter(mark => mark.0 == premise.name and includes(has, mark.1))
  leads_back = draft.remembered.any(name => {
    draft.leads_to(premise.name, name) and draft.leads_to(name, owner)
  })

  if fitted.is_empty() or not leads_back { return has }
  List.filled_by(has.size, at => {
    argument = premise.arguments[at]
    fitted.any(mark => mark.1[at])
      or given.any(variable => argument == "{variable}")
      or variables_in([argument]).is_empty()
  })
}

test "a call is passed all that's known, but for what could grow round a remembered loop" {
  set_time_limit(120s)
  var withheld = 0, whole = 0
  for seed in 0..6000 {
    var draft = if seed < 500 {
      new_looping_draft(seed)
    } else {
      new_draft(seed, is_bounded: false)
    }

    if seed >= 250 {
      draft.remembered = Set.of([copy relations[seed % relations.size].0])
    }

    standard = parser.parse(draft.text())
    schedule = scheduler.schedule(standard) catch Refused(_) { continue }
    for target, plans in schedule {
      for at, compiled in target.rules(standard) {
        rule = draft.rules.first_where(each => each.name == compiled.name) else draft.example
        given = variables_in(plans[at].inputs.map(input => input.show(compiled.variable_names)))
        var known = copy given
        for step in plans[at].steps {
          premise = rule.premises[step.premise]
          if step.predicate is :relation(_) {
            expected = passed(premise, rule.conclusion.name, given, known, draft)
            expect (draft.text(), rule.name, step.is_input) == (draft.text(), rule.name, expected)
            if expected == passed(premise, "", given, known, draft) {
              whole += 1
            } else {
              withheld += 1
            }
          }

          known.add_all(variables_in(premise.arguments))
        }
      }
    }
  }

  expect withheld > 500 and whole > 5000
}
