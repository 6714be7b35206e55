// Takes a file of rules through every stage, from its text to its functions.
import scan { ParseError, Position }
import ./blame
import ./directions { Target, inputs_of, rules_of }
import ./lowering { Body }
import ./matching { are_matched, has_nothing_else, has_patterns, has_premise, stand_for }
import ./ordering { Plan, Step, is_step_of, selected }
import ./parser
import ./refusals { Complaint }
import ./scheduler { Refused, Schedule, has_all_asked_for, is_planned }
import ./syntax { Example, Rule, Standard }

pub data Case { rule: Rule, body: Body }

// A function tries each of its cases, in the order that the rules were written.
pub data Function { target: Target, is_remembered: Bool, cases: List<Case> }

// An example, and the position of the function that runs it.
pub data Entry { example: Example, function: Size }

pub data Program {
  functions: List<Function>,
  entries: List<Entry>,
  is_remembering: Bool,  // Whether any function is remembered.
}

pub data Rejected { complaints: List<Complaint> } where not complaints.is_empty()

pub fn compile(text: Str) -> Program {
  standard = parser.parse(text) catch ParseError { message, line, column, .. } {
    fail Rejected { complaints: [Complaint { position: Position { line, column }, message }] }
  }

  generate(standard) catch Refused { obstacles } {
    fail Rejected { complaints: refusals.complaints(blame.faults(obstacles, standard)) }
  }
}

// Whether the code matches the rule's inputs, computes each of its premises, yields its outputs,
// and does nothing else.
spec fn is_code_of(body: Body, rule: Rule, is_input: [Bool], targets: [Target]) -> Bool {
  inputs = selected(rule.conclusion, is_input, true)
  body.parameter_count == inputs.size
    and are_matched(body.listing(), 0, inputs)
    and every premise in 0..rule.premises.size {
      has_premise(body.listing(), rule, premise, targets)
    }
    and has_patterns(body.listing(), 0, inputs)
    and any steps: List<Step> {
      has_nothing_else(body.listing(), steps, targets)
        and every step in steps { is_step_of(rule, step) }
    }
    and stand_for(body.results, selected(rule.conclusion, is_input, false), body.slot_of)
}

// Whether the function has each of its rules, in the order written, beside that rule's code.
spec fn has_its_rules(function: Function, standard: Standard, targets: [Target]) -> Bool {
  function.cases.map(case => case.rule) == rules_of(function.target, standard)
    and every case in function.cases {
      is_code_of(case.body, case.rule, inputs_of(function.target, case.rule), targets)
    }
}

spec fn remembers(target: Target, standard: Standard) -> Bool {
  target is :direction(direction)
    and standard.relations.get(direction.relation) is some(relation)
    and relation.is_remembered
}

spec fn Program.targets(self) -> [Target] { @functions.map(function => function.target) }

fn generate(standard: Standard) -> Program {
  claim if succeeds { has_all_asked_for(result.targets(), standard) }
  claim if succeeds {
    every function in result.functions { has_its_rules(function, standard, result.targets()) }
  }

  // A relation is remembered in every direction or in none, as its declarations say.
  claim if succeeds {
    every function in result.functions {
      function.is_remembered == remembers(function.target, standard)
    }
  }

  // Each example is run, and by its own function.
  claim if succeeds {
    result.entries.size == standard.examples.size and every at, entry in result.entries {
      entry.example == standard.examples[at]
        and result.targets().get(entry.function) == :example(at)
    }
  }

  schedule = scheduler.schedule(standard)
  var functions = List<Function>()
  for target, plans in schedule {
    invariant functions.map(function => function.target) == schedule.keys()[..functions.size]
    invariant every function in functions { has_its_rules(function, standard, schedule.keys()) }

    functions.push(function_for(target, plans, standard, schedule))
  }

  var entries = List<Entry>()
  for at, example in standard.examples {
    function = schedule.position(:example(at)) else panic("a schedule has every example")
    entries.push(Entry { example, function })
  }

  is_remembering = functions.any(function => function.is_remembered)
  Program { functions, entries, is_remembering }
}

fn function_for(target: Target, plans: [Plan], standard: Standard, schedule: Schedule) -> Function {
  proved require is_planned(plans, target, standard)
  claim result.target == target and has_its_rules(result, standard, schedule.keys())
  claim result.is_remembered == remembers(target, standard)

  var cases = List<Case>()
  for at, rule in target.rules(standard) {
    body = lowering.lower(plans[at], schedule)
    prove is_code_of(body, rule, inputs_of(target, rule), schedule.keys())
    cases.push(Case { rule, body })
  }

  is_remembered =
    target is :direction(direction) and standard.relations[direction.relation].is_remembered
  Function { target, is_remembered, cases }
}
