// Picks out the rules that are at fault, among those that have no workable order. Here an example
// counts as a rule.
//
// A faulty rule can rule out a direction that a sound rule needs. So a rule is only blamed if it's
// still stuck when the other faulty ones are excused, which means that they rule nothing out.
import graph
import scan { Position }
import ./directions { Obstacle, Refused, Survey }
import ./syntax { Direction, Standard }

// Rules are told apart by where they are in the file.
type Rules = Set<Position>

// Returns the obstacles of the rules that are at fault, each beside the directions that stop it.
pub fn faults(refused: Refused, standard: Standard) -> List<Refused> {
  var suspects = copy refused, alone = Rules(), in_rings = Rules(), blamed = Rules()

  // Each round blames at least one rule, and clears those that are then no longer stuck.
  while not suspects.obstacles.is_empty() {
    own = own_faults(suspects.obstacles, blamed.union(rules_in(suspects.obstacles)), standard)
    found = rules_in(own.flat_map(each => each.obstacles))
    if found.is_empty() { in_rings.add_all(rings(suspects)) } else { alone.add_all(found) }

    blamed = alone.union(in_rings)
    rest = suspects.obstacles.filter(each => not blamed.has(each.rule.position))
    suspects = retry(rest, blamed, standard).refused
  }

  // A rule that's been cleared is no longer excused, so a blamed one may lack more than it seemed
  // to.
  own_faults(obstacles_of(alone, refused), blamed, standard)
    + [retry(obstacles_of(in_rings, refused), alone, standard).refused]
}

fn rules_in(obstacles: [Obstacle]) -> Rules { Set.of(obstacles.map(each => each.rule.position)) }

fn obstacles_of(rules: Rules, refused: Refused) -> List<Obstacle> {
  refused.obstacles.filter(each => rules.has(each.rule.position))
}

// Returns what's left of each obstacle when these rules are excused, apart from its own.
fn own_faults(obstacles: [Obstacle], excused: Rules, standard: Standard) -> List<Refused> {
  // Most are tried together. Only a rule that this relies on could be holding itself up.
  Retrial { refused, relied_on } = retry(obstacles, excused, standard)
  var together = copy refused, others = copy excused
  together.obstacles.retain(each => not relied_on.has(each.rule.position))
  var found: List<Refused> = [together]
  for each in obstacles {
    if not relied_on.has(each.rule.position) { continue }
    others.swap_remove(each.rule.position)
    found.push(retry([each], others, standard).refused)
    others.add(each.rule.position)
  }

  found
}

// `relied_on` has the excused rules that were taken to work in a direction that was needed.
data Retrial { refused: Refused, relied_on: Rules }

// Plans the rules of these obstacles again, as if those that are excused could run in any
// direction.
fn retry(obstacles: [Obstacle], excused: Rules, standard: Standard) -> Retrial {
  retried = Set.of(obstacles.map(each => (each.target, each.rule.position)))
  var survey = Survey.new(Set.of(obstacles.map(each => each.target))), relied_on = Rules()
  while survey.next() is some(target) {
    can_be_ruled_out = target.can_be_ruled_out(standard)
    for rule in target.rules(standard) {
      if can_be_ruled_out and excused.has(rule.position) {
        relied_on.add(rule.position)
      } else if can_be_ruled_out or retried.has((target, rule.position)) {
        steps = survey.try_rule(target, rule, standard) else break
        survey.follow_calls(target, steps)
      }
    }
  }

  var remaining = List<Obstacle>()
  for each in obstacles {
    _ = each.target.plan(each.rule, standard, survey.ruled_out) catch stuck {
      remaining.push(Obstacle { target: each.target, rule: each.rule, stuck })
    }
  }

  Retrial { refused: Refused { obstacles: remaining, ruled_out: survey.causes }, relied_on }
}

type Holdup = rule(Position) | direction(Direction)

// Returns the suspects that only wait for suspects that wait for them in turn. If none is stuck on
// its own, then some hold one another up, and there's no telling which of those is wrong.
fn rings(suspects: Refused) -> Rules {
  rules = rules_in(suspects.obstacles)
  var waits_for = Map<Holdup, List<Holdup>>()
  for each in suspects.obstacles {
    waits_for.get_or_insert(:rule(each.rule.position), []).append(missing_directions(each))
  }

  for direction, cause in suspects.ruled_out {
    edit holdups = waits_for.get_or_insert(:direction(direction), missing_directions(cause))
    if rules.has(cause.rule.position) { holdups.push(:rule(cause.rule.position)) }
  }

  var edges = List<(Holdup, Holdup)>(), found = Rules(), held_by_ring = Set<Holdup>()
  for waiting, holdups in waits_for { edges.append(holdups.map(holdup => (waiting, holdup))) }

  // A group comes after those that it waits for.
  for group in graph.strongly_connected_components(waits_for.keys(), edges) {
    members = group.filter_map(each => if each is :rule(rule) { rule } else { none })
    is_held = group.any(each => waits_for[each].any(holdup => held_by_ring.has(holdup)))
    if not is_held { found.extend(members) }
    if is_held or not members.is_empty() { held_by_ring.extend(group) }
  }

  found
}

fn missing_directions(obstacle: Obstacle) -> List<Holdup> {
  directions.callees(obstacle.stuck.waiting).map(direction => Holdup.direction(direction))
}
