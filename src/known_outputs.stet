// Decides which known outputs aren't passed round a remembered loop.
//
// A call is usually passed every argument that's known. But an output that the rule builds or works
// out could be new each time round a loop, and then no two calls would be alike. So that's left for
// the call to find, and is compared afterward. This never changes the order of the premises.
import graph
import ./directions { Target, inputs_of }
import ./ordering { Plan, Step, is_plan_of }
import ./syntax { Direction, Rule, Standard }
import ./terms { Term }

// Relations that lead to one another are a group, whatever the directions and arguments of their
// calls. This only has the groups that have a remembered relation.
pub type RememberedLoops { group_of: Map<Text, Size> }

pub fn RememberedLoops.of(standard: Standard) -> RememberedLoops {
  var calls = List<(Text, Text)>(), group_of = Map<Text, Size>()
  for name, relation in standard.relations {
    for rule in relation.rules {
      for premise in rule.premises {
        if premise.predicate is :relation(callee) { calls.push((name, callee)) }
      }
    }
  }

  for at, group in graph.strongly_connected_components(standard.relations.keys(), calls) {
    if not group.any(name => standard.relations[name].is_remembered) { continue }
    for name in group { group_of[name] = at }
  }

  RememberedLoops { group_of }
}

// Returns the direction that a step of the target's rule calls once any output is withheld, or none
// if it's a side condition.
pub fn RememberedLoops.callee(
  self,
  step: Step,
  rule: Rule,
  target: Target,
  standard: Standard,
) -> Direction? {
  known = try step.direction()
  :direction(caller) = target else return known
  if not @leads_back(known, caller) { return known }
  marks = standard.relations[known.relation].marked.filter(mark => known.covers(mark))
  if marks.is_empty() { return known }

  arguments = rule.premises[step.premise].arguments
  is_input = List.filled_by(known.is_input.size, at => {
    known.is_input[at]
      and (marks.any(mark => mark.is_input[at]) or cannot_grow(arguments[at], rule, caller))
  })

  Direction { ..known, is_input }
}

fn RememberedLoops.leads_back(self, callee: Direction, caller: Direction) -> Bool {
  @group_of.get(caller.relation) is some(group) and @group_of.get(callee.relation) == group
}

// Returns whether the term is a variable from the conclusion's inputs, or has no variables.
fn cannot_grow(term: Term, rule: Rule, caller: Direction) -> Bool {
  :variable(variable) = term else return term.is_known(Set())
  any at, argument in rule.conclusion { caller.is_input[at] and argument.has_variable(variable) }
}

// Has each call of the plan go in the direction that `callee` gives.
pub fn RememberedLoops.withhold(
  self,
  edit plan: Plan,
  rule: Rule,
  target: Target,
  standard: Standard,
) {
  proved require is_plan_of(plan, rule, inputs_of(target, rule))
  claim is_plan_of(plan, rule, inputs_of(target, rule))

  for at in 0..plan.steps.size {
    callee = @callee(plan.steps[at], rule, target, standard) else continue
    if callee.is_input != plan.steps[at].is_input { plan.pass_only(callee.is_input, at, rule) }
  }
}
