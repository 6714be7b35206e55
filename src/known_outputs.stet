// Decides which known outputs aren't passed round a remembered loop.
//
// A call is usually passed every argument that's known. But an output that the rule builds or works
// out could be new each time round a loop, and then no two calls would be alike. So that's left for
// the call to find, and is compared afterward. This never changes the order of the premises.
import graph
import ./directions { Target }
import ./ordering { Step, is_narrowing_of, is_step_of, step_for }
import ./syntax { Direction, Rule, Standard }
import ./terms { Term, Variable, add_variables }

// Relations that lead to one another are a group, whatever the directions and arguments of their
// calls. This only has the groups that have a remembered relation.
pub type RememberedLoops { group_of: Map<Text, Size> }

pub fn RememberedLoops.of(standard: Standard) -> RememberedLoops {
  var calls = List<(Text, Text)>(), group_of = Map<Text, Size>()
  for name, relation in standard.relations {
    for rule in relation.rules {
      for premise in rule.premises {
        if premise.predicate is :relation(callee) { calls.push((name, callee)) }
      }
    }
  }

  for at, group in graph.strongly_connected_components(standard.relations.keys(), calls) {
    if not group.any(name => standard.relations[name].is_remembered) { continue }
    for name in group { group_of[name] = at }
  }

  RememberedLoops { group_of }
}

// Returns the steps of one of the target's rules, in which no call that can lead back to that rule
// is passed an output that could grow.
pub fn RememberedLoops.narrow(
  self,
  steps: [Step],
  rule: Rule,
  target: Target,
  standard: Standard,
) -> List<Step> {
  claim if steps.all(step => is_step_of(rule, step)) { is_narrowing_of(result, steps, rule) }

  :direction(caller) = target else return steps
  group = @group_of.get(caller.relation) else return steps
  var given = Set<Variable>()
  for at, argument in rule.conclusion {
    if caller.is_input[at] { add_variables([argument], edit given) }
  }

  steps.map(step => {
    if step.direction() is some(known) and @group_of.get(known.relation) == group {
      arguments = rule.premises[step.premise].arguments
      step_for(rule, step.premise, passed(known, arguments, given, standard))
    } else {
      step
    }
  })
}

// Returns which arguments are passed to a call that leads back. `known` says which have values, and
// `given` has the variables of the conclusion's inputs.
fn passed(
  known: Direction,
  arguments: [Term],
  given: Set<Variable>,
  standard: Standard,
) -> List<Bool> {
  marks = standard.relations[known.relation].marked.filter(mark => known.covers(mark))
  if marks.is_empty() { return known.is_input }

  List.filled_by(known.is_input.size, at => {
    known.is_input[at]
      and (marks.any(mark => mark.is_input[at]) or cannot_grow(arguments[at], given))
  })
}

// Returns whether the term is one of the given variables, or has no variables.
fn cannot_grow(term: Term, given: Set<Variable>) -> Bool {
  if term is :variable(variable) { given.has(variable) } else { term.is_known(Set()) }
}
