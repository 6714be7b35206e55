// Works out which directions of each relation are workable.
//
// Relations call each other in cycles, so a direction is taken to be workable until one of its
// rules turns out to have no order. Its callers are then planned again without it. A direction that
// the editors expect is never ruled out, so that a rule isn't stuck just because one that it calls
// there is. blame.stet sees to those that call it in other directions.
import ./known_outputs { RememberedLoops }
import ./ordering { Plan, Step, Stuck, is_plan_of }
import ./syntax { Direction, Rule, Standard }

// Each of these becomes a function. An example is given by its position in the file.
pub type Target = direction(Direction) | example(Size)

pub data Obstacle { target: Target, rule: Rule, stuck: Stuck }

pub data Refused {
  obstacles: List<Obstacle>,            // Those in marked directions and in examples.
  ruled_out: Map<Direction, Obstacle>,  // The first obstacle in each direction that was given up.
}

pub spec fn rules_of(target: Target, standard: Standard) -> [Rule] {
  match target {
    :direction(direction) => if standard.relations.get(direction.relation) is some(relation) {
      relation.rules
    } else {
      []
    }
    :example(at) => if standard.examples.get(at) is some(example) { [example.rule] } else { [] }
  }
}

// Which of the rule's positions are inputs. An example has none.
pub spec fn inputs_of(target: Target, rule: Rule) -> [Bool] {
  match target {
    :direction(direction) => direction.is_input
    :example(_) => rule.conclusion.map(_ => false)
  }
}

pub fn Target.rules(self, standard: Standard) -> List<Rule> {
  claim identical(result, rules_of(self, standard))

  match self {
    :direction(direction) => standard.relations[direction.relation].rules
    :example(at) => [standard.examples[at].rule]
  }
}

pub fn Target.plan(self, rule: Rule, standard: Standard, ruled_out: Set<Direction>) -> Plan {
  claim if succeeds { is_plan_of(result, rule, inputs_of(self, rule)) }

  is_input = match self {
    :direction(direction) => direction.is_input
    :example(_) => List.filled(rule.conclusion.size, false)
  }

  ordering.plan(rule, is_input, standard, ruled_out)
}

// Plans the rules of these obstacles again, as if those that are excused could run in any
// direction. Returns the obstacles that remain.
pub fn still_stuck(
  obstacles: [Obstacle],
  standard: Standard,
  is_excused: fn(Rule) -> Bool,
) -> Refused {
  loops = RememberedLoops.empty()  // What's passed has no bearing on whether there's an order.
  asked = Set.of(obstacles.map(each => (each.target, each.rule.position)))
  roots = Set.of(obstacles.map(each => each.target))
  reasons = rule_out_directions(standard, loops, roots, (target, rule) => {
    if target is :direction(direction) and not standard.is_expected(direction) {
      not is_excused(rule)
    } else {
      asked.has((target, rule.position))
    }
  })

  ruled_out = Set.of(reasons.keys())
  var remaining = List<Obstacle>()
  for each in obstacles {
    _ = each.target.plan(each.rule, standard, ruled_out) catch stuck {
      remaining.push(Obstacle { target: each.target, rule: each.rule, stuck })
    }
  }

  Refused { obstacles: remaining, ruled_out: reasons }
}

pub fn callees(steps: [Step]) -> List<Direction> { steps.filter_map(step => step.direction()) }

// Follows the calls from the roots until each direction that they reach is workable or ruled out.
// It only looks at the rules that pass `counts`.
pub fn rule_out_directions(
  standard: Standard,
  loops: RememberedLoops,
  roots: Set<Target>,
  counts: fn(Target, Rule) -> Bool,
) -> Map<Direction, Obstacle> {
  var ruled_out = Set<Direction>(), reasons = Map<Direction, Obstacle>()
  var callers = Map<Direction, Set<Target>>(), pending = copy roots

  while pending.size > 0 {
    target = copy pending.key_at(pending.size - 1)
    pending.swap_remove(target)
    if target is :direction(direction) and ruled_out.has(direction) { continue }

    for rule in target.rules(standard) {
      if not counts(target, rule) { continue }
      steps = target.plan(rule, standard, ruled_out).steps catch stuck {
        if target is :direction(direction) and not standard.is_expected(direction) {
          ruled_out.add(direction)
          reasons[direction] = Obstacle { target, rule, stuck }
          pending.add_all(callers[direction])
          break
        }

        // Its refusal has to name the right variables, so its calls are still followed.
        stuck.steps
      }

      for callee in callees(loops.narrow(steps, rule, target, standard)) {
        if not callers.has(callee) { pending.add(:direction(callee)) }
        callers.get_or_insert(callee, Set()).add(target)
      }
    }
  }

  reasons
}
