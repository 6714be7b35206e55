// Works out which directions of each relation are workable.
//
// Relations call each other in cycles, so a direction is taken to be workable until one of its
// rules turns out to have no order. Its callers are then planned again without it. A direction that
// the editors expect is never ruled out, so that a rule isn't stuck just because one that it calls
// there is. blame.stet sees to those that call it in other directions.
import ./ordering { Plan, Step, Stuck, is_plan_of }
import ./syntax { Direction, Rule, Standard }

// Each of these becomes a function. An example is given by its position in the file.
pub type Target = direction(Direction) | example(Size)

// A rule that has no workable order for this target.
pub data Obstacle {
  target: Target,
  rule: Rule,
  stuck: Stuck,

  // For each direction that a waiting premise needs, the obstacle that ruled it out.
  causes: Map<Direction, Frozen<Obstacle>>,
}

pub spec fn rules_of(target: Target, standard: Standard) -> [Rule] {
  match target {
    :direction(direction) => if standard.relations.get(direction.relation) is some(relation) {
      relation.rules
    } else {
      []
    }
    :example(at) => if standard.examples.get(at) is some(example) { [example.rule] } else { [] }
  }
}

// Which of the rule's positions are inputs. An example has none.
pub spec fn inputs_of(target: Target, rule: Rule) -> [Bool] {
  match target {
    :direction(direction) => direction.is_input
    :example(_) => rule.conclusion.map(_ => false)
  }
}

pub fn Target.rules(self, standard: Standard) -> List<Rule> {
  claim identical(result, rules_of(self, standard))

  match self {
    :direction(direction) => standard.relations[direction.relation].rules
    :example(at) => [standard.examples[at].rule]
  }
}

fn Target.plan(self, rule: Rule, standard: Standard, ruled_out: Set<Direction>) -> Plan {
  claim if succeeds { is_plan_of(result, rule, inputs_of(self, rule)) }

  is_input = match self {
    :direction(direction) => direction.is_input
    :example(_) => List.filled(rule.conclusion.size, false)
  }

  ordering.plan(rule, is_input, standard, ruled_out)
}

// Only a direction that the editors don't expect can be given up.
pub fn Target.can_be_ruled_out(self, standard: Standard) -> Bool {
  self is :direction(direction) and not standard.is_expected(direction)
}

pub fn callees(steps: [Step]) -> List<Direction> { steps.filter_map(step => step.direction()) }

// Follows calls until each direction that they reach is workable or ruled out. For each target from
// `next`, its user tries the rules that matter to it, and has the survey follow their calls.
pub type Survey {
  pending: Set<Target>,
  callers: Map<Direction, Set<Target>> = Map(),
  ruled_out: Set<Direction> = Set(),
  causes: Map<Direction, Frozen<Obstacle>> = Map(),  // The first obstacle in each of those.
}

pub fn Survey.new(take roots: Set<Target>) -> Survey { Survey { pending: roots } }

// Returns a target whose rules have to be tried, or tried again.
pub fn Survey.next(edit self) -> Target? {
  while not @pending.is_empty() {
    target = copy @pending.key_at(@pending.size - 1)
    @pending.swap_remove(target)
    if target is :direction(direction) and @ruled_out.has(direction) { continue }
    return target
  }

  none
}

// Returns the steps that the rule can take, or none if it has no order and so rules its target out.
pub fn Survey.try_rule(edit self, target: Target, rule: Rule, standard: Standard) -> List<Step>? {
  target.plan(rule, standard, @ruled_out).steps catch stuck {
    if target is :direction(direction) and target.can_be_ruled_out(standard) {
      @ruled_out.add(direction)
      @causes[direction] = Frozen.of(@obstacle(target, rule, stuck))
      @pending.add_all(@callers[direction])
      return none
    }

    // Its refusal has to name the right variables, so its calls still have to be followed.
    stuck.steps
  }
}

pub fn Survey.follow_calls(edit self, caller: Target, called: [Direction]) {
  for callee in called {
    if not @callers.has(callee) { @pending.add(:direction(callee)) }
    @callers.get_or_insert(callee, Set()).add(caller)
  }
}

// Orders the rule's premises without the directions that were ruled out, or fails with an Obstacle.
pub fn Survey.plan(self, target: Target, rule: Rule, standard: Standard) -> Plan {
  claim if succeeds { is_plan_of(result, rule, inputs_of(target, rule)) }

  target.plan(rule, standard, @ruled_out) catch stuck { fail @obstacle(target, rule, stuck) }
}

fn Survey.obstacle(self, target: Target, rule: Rule, take stuck: Stuck) -> Obstacle {
  causes = Map.of(callees(stuck.waiting), direction => (direction, @causes[direction]))
  Obstacle { target, rule, stuck, causes }
}
