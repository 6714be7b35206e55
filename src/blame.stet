// Picks out the rules that are at fault, among those that have no workable order. Here an example
// counts as a rule.
//
// A faulty rule can rule out a direction that a sound rule needs. So a rule is only blamed if it's
// still stuck when the other faulty ones are excused, which means that they rule nothing out.
import graph
import scan { Position }
import ./directions { Obstacle, Refused, still_stuck }
import ./syntax { Direction, Standard }

// Rules are told apart by where they are in the file.
type Rules = Set<Position>

// Returns the obstacles of the rules that are at fault, each beside the directions that stop it.
pub fn faults(refused: Refused, standard: Standard) -> List<Refused> {
  var suspects = copy refused, alone = Rules(), in_rings = Rules(), blamed = Rules()

  // Each round blames at least one rule, and clears those that are then no longer stuck.
  while not suspects.obstacles.is_empty() {
    own = own_faults(suspects.obstacles, blamed.union(rules_in(suspects.obstacles)), standard)
    found = rules_in(own.flat_map(each => each.obstacles))
    if found.is_empty() { in_rings.add_all(rings(suspects)) } else { alone.add_all(found) }

    blamed = alone.union(in_rings)
    rest = suspects.obstacles.filter(each => not blamed.has(each.rule.position))
    suspects = still_stuck(rest, standard, rule => blamed.has(rule.position))
  }

  // A rule that's been cleared is no longer excused, so a blamed one may lack more than it seemed
  // to.
  own_faults(obstacles_of(alone, refused), blamed, standard)
    + [still_stuck(obstacles_of(in_rings, refused), standard, rule => alone.has(rule.position))]
}

fn rules_in(obstacles: [Obstacle]) -> Rules { Set.of(obstacles.map(each => each.rule.position)) }

fn obstacles_of(rules: Rules, refused: Refused) -> List<Obstacle> {
  refused.obstacles.filter(each => rules.has(each.rule.position))
}

// Returns what's left of each obstacle when these rules are excused, apart from its own.
fn own_faults(obstacles: [Obstacle], excused: Rules, standard: Standard) -> List<Refused> {
  // Most are tried together. Only a rule that this meets on the way could be holding itself up.
  var met = Rules()
  var together = still_stuck(obstacles, standard, rule => {
    met.add(rule.position)
    excused.has(rule.position)
  })

  together.obstacles.retain(each => not met.has(each.rule.position))
  [together] + obstacles.filter(each => met.has(each.rule.position)).map(each => {
    still_stuck(
      [each],
      standard,
      rule => rule.position != each.rule.position and excused.has(rule.position),
    )
  })
}

type Holdup = rule(Position) | direction(Direction)

// Returns the suspects that only wait for suspects that wait for them in turn. If none is stuck on
// its own, then some hold one another up, and there's no telling which of those is wrong.
fn rings(suspects: Refused) -> Rules {
  rules = rules_in(suspects.obstacles)
  var waits_for = Map<Holdup, List<Holdup>>()
  for each in suspects.obstacles {
    waits_for.get_or_insert(:rule(each.rule.position), []).append(missing_directions(each))
  }

  for direction, cause in suspects.ruled_out {
    edit holdups = waits_for.get_or_insert(:direction(direction), missing_directions(cause))
    if rules.has(cause.rule.position) { holdups.push(:rule(cause.rule.position)) }
  }

  var edges = List<(Holdup, Holdup)>(), found = Rules(), held_by_ring = Set<Holdup>()
  for waiting, holdups in waits_for { edges.append(holdups.map(holdup => (waiting, holdup))) }

  // A group comes after those that it waits for.
  for group in graph.strongly_connected_components(waits_for.keys(), edges) {
    members = group.filter_map(each => if each is :rule(rule) { rule } else { none })
    is_held = group.any(each => waits_for[each].any(holdup => held_by_ring.has(holdup)))
    if not is_held { found.extend(members) }
    if is_held or not members.is_empty() { held_by_ring.extend(group) }
  }

  found
}

fn missing_directions(obstacle: Obstacle) -> List<Holdup> {
  directions.callees(obstacle.stuck.waiting).map(direction => Holdup.direction(direction))
}
