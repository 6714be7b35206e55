// Takes a file of rules through every stage, from its text to its functions.
import scan { ParseError, Position }
import ./directions { Refused, Target }
import ./lowering { Body }
import ./parser
import ./refusals { Complaint }
import ./syntax { Example, Rule }

pub data Case { rule: Rule, body: Body }

// A function tries each of its cases, in the order that the rules were written.
pub data Function { target: Target, cases: List<Case> }

// An example, and the position of the function that runs it.
pub data Entry { example: Example, function: Size }

pub data Program { functions: List<Function>, entries: List<Entry> }

pub data Rejected { complaints: List<Complaint> }

pub fn compile(text: Str) -> Program {
  standard = parser.parse(text) catch ParseError { message, line, column, .. } {
    fail Rejected { complaints: [Complaint { position: Position { line, column }, message }] }
  }

  schedule = directions.schedule(standard) catch Refused(refused) {
    fail Rejected { complaints: refusals.complaints(refused) }
  }

  var functions = List<Function>(), entries = List<Entry>()
  for target, plans in schedule {
    var cases = List<Case>()
    for at, rule in target.rules(standard) {
      cases.push(Case { rule, body: lowering.lower(plans[at], schedule) })
    }

    if target is :example(at) {
      entries.push(Entry { example: standard.examples[at], function: functions.size })
    }

    functions.push(Function { target, cases })
  }

  Program { functions, entries }
}
