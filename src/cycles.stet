// Finds the premises that can lead back to their own rule through a remembered relation. That only
// goes by which relations call which, whatever their directions and arguments.
import graph
import ./syntax { Rule, Standard }

// Relations that lead to one another are a group. This only has the groups that have a remembered
// relation.
pub type Cycles { group_of: Map<Text, Size> }

pub fn Cycles.empty() -> Cycles { Cycles { group_of: Map() } }

pub fn Cycles.of(standard: Standard) -> Cycles {
  var calls = List<(Text, Text)>(), group_of = Map<Text, Size>()
  for name, relation in standard.relations {
    for rule in relation.rules {
      for premise in rule.premises {
        if premise.predicate is :relation(callee) { calls.push((name, callee)) }
      }
    }
  }

  for at, group in graph.strongly_connected_components(standard.relations.keys(), calls) {
    if not group.any(name => standard.relations[name].is_remembered) { continue }
    for name in group { group_of[name] = at }
  }

  Cycles { group_of }
}

// Returns whether each premise leads back, in a rule of the relation `owner`.
pub fn Cycles.leading_back(self, owner: Str, rule: Rule) -> List<Bool> {
  group = @group_of.get(owner)
  rule.premises.map(premise => {
    group is not none and premise.predicate is :relation(callee) and @group_of.get(callee) == group
  })
}
