// Works out which directions of each relation are needed, and plans every rule for each of them.
import ./directions { Obstacle, Survey, Target, callees, inputs_of, rules_of }
import ./known_outputs { RememberedLoops }
import ./ordering { Plan, is_plan_of }
import ./syntax { Standard }

// The plans for each target's rules. It has every direction that one of those plans calls.
pub type Schedule = Map<Target, List<Plan>>

// Has an obstacle for each rule that's stuck in a marked direction, and each example that's stuck.
pub data Refused { obstacles: List<Obstacle> } where not obstacles.is_empty()

// Whether these are the plans for the target's first rules, in order.
pub spec fn are_plans_of(plans: [Plan], target: Target, standard: Standard) -> Bool {
  rules = rules_of(target, standard)
  plans.size <= rules.size and every at in 0..plans.size {
    is_plan_of(plans[at], rules[at], inputs_of(target, rules[at]))
  }
}

pub spec fn is_planned(plans: [Plan], target: Target, standard: Standard) -> Bool {
  plans.size == rules_of(target, standard).size and are_plans_of(plans, target, standard)
}

// Whether the targets include every marked direction and every example.
pub spec fn has_all_asked_for(targets: [Target], standard: Standard) -> Bool {
  (every _, relation in standard.relations {
    every direction in relation.marked { targets.has(:direction(direction)) }
  }) and every at in 0..standard.examples.size { targets.has(:example(at)) }
}

// Fails with Refused if a marked direction or an example has a rule with no workable order.
pub fn schedule(standard: Standard) -> Schedule {
  claim if succeeds { has_all_asked_for(result.keys(), standard) }
  claim if succeeds {
    every target, plans in result { is_planned(plans, target, standard) }
  }

  roots = roots_of(standard)
  loops = RememberedLoops.of(standard)
  survey = survey_of(standard, roots, loops)

  var needed = copy roots, plans = Schedule(), obstacles = List<Obstacle>()
  while plans.size < needed.size {
    invariant plans.keys().is_prefix_of(needed.keys()) and needed.has_all(roots)
    invariant if obstacles.is_empty() {
      every target, each in plans { is_planned(each, target, standard) }
    }

    target = copy needed.key_at(plans.size)
    var found = List<Plan>()
    spec before = needed.keys()
    spec was_clear = obstacles.is_empty()
    for at, rule in target.rules(standard) {
      invariant before.is_prefix_of(needed.keys()) and needed.has_all(roots)
      invariant if obstacles.is_empty() {
        was_clear and found.size == at and are_plans_of(found, target, standard)
      }

      var plan = survey.plan(target, rule, standard) catch obstacle {
        obstacles.push(obstacle)
        continue
      }

      loops.withhold(edit plan, rule, target, standard)
      for callee in callees(plan.steps) { needed.add(:direction(callee)) }
      found.push(plan)
    }

    plans[target] = found
  }

  if obstacles.is_empty() { return plans }

  // Any other obstacle is in a direction that covers a marked one, where the same rule is stuck.
  obstacles.retain(obstacle => roots.has(obstacle.target))
  if obstacles.is_empty() {
    panic("a direction that's called is stuck, though no marked one is")
  }

  fail Refused { obstacles }
}

// Returns what the editors asked for, which is the marked directions and the examples.
fn roots_of(standard: Standard) -> Set<Target> {
  claim has_all_asked_for(result.keys(), standard)

  var roots = Set<Target>()
  for _, relation in standard.relations {
    for direction in relation.marked { roots.add(:direction(direction)) }
  }

  for at in 0..standard.examples.size { roots.add(:example(at)) }
  roots
}

// Finds which of the directions that the roots lead to are ruled out.
fn survey_of(standard: Standard, roots: Set<Target>, loops: RememberedLoops) -> Survey {
  var survey = Survey.new(roots)
  while survey.next() is some(target) {
    for rule in target.rules(standard) {
      steps = survey.try_rule(target, rule, standard) else break
      called = steps.filter_map(step => loops.callee(step, rule, target, standard))
      survey.follow_calls(target, called)
    }
  }

  survey
}
