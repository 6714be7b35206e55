// Picks out the rules that are at fault, among those that have no workable order. Here an example
// counts as a rule.
//
// A faulty rule can rule out a direction that a sound rule needs. So a rule is only blamed if it
// would still be stuck with the other blamed rules mended. A mended rule is taken to work in every
// direction, so it rules nothing out.
import graph
import scan { Position }
import ./directions { Obstacle, Survey, callees }
import ./syntax { Direction, Standard }

// Rules are told apart by where they are in the file.
type Rules = Set<Position>

// Why a rule is blamed.
type Charge =
  | own_fault  // Mending the other rules wouldn't help it.
  | deadlock   // It's one of several that only hold one another up, so mending any might do.

// Returns what stands in the way of each rule that's blamed.
pub fn faults(take obstacles: List<Obstacle>, standard: Standard) -> List<Obstacle> {
  charges = rules_to_blame(obstacles, standard)
  var faulty = List<Obstacle>(), deadlocked = List<Obstacle>()
  for each in take obstacles {
    charge = charges.get(each.rule.position) else continue
    match charge {
      :own_fault => faulty.push(each)
      :deadlock => deadlocked.push(each)
    }
  }

  // A faulty rule is told what it would lack with all the other blamed rules mended. A deadlocked
  // one might then lack nothing, so it's told what it would lack with just the faulty ones mended.
  own_faults(faulty, Set.of(charges.keys()), standard)
    + retry(deadlocked, rules_in(faulty), standard).still_stuck
}

// Every rule that's stuck starts as a suspect. Each round blames at least one, and clears those
// that mending the blamed rules would free.
fn rules_to_blame(obstacles: [Obstacle], standard: Standard) -> Map<Position, Charge> {
  var charges = Map<Position, Charge>(), suspects = copy obstacles
  while not suspects.is_empty() {
    // Any suspect may yet be blamed, so a fault is only sure if it remains with all of them mended.
    faulty = own_faults(suspects, Set.of(charges.keys()).union(rules_in(suspects)), standard)
    if faulty.is_empty() {
      for rule in deadlocked_rules(suspects) { charges[rule] = :deadlock }
    } else {
      for rule in rules_in(faulty) { charges[rule] = :own_fault }
    }

    suspects.retain(each => not charges.has(each.rule.position))
    suspects = retry(suspects, Set.of(charges.keys()), standard).still_stuck
  }

  charges
}

fn rules_in(obstacles: [Obstacle]) -> Rules { Set.of(obstacles.map(each => each.rule.position)) }

// Returns what's left of each obstacle when these rules are mended, apart from its own.
fn own_faults(obstacles: [Obstacle], take mended: Rules, standard: Standard) -> List<Obstacle> {
  // One retrial does for every rule whose own mending played no part in it.
  Retrial { still_stuck, relied_on } = retry(obstacles, mended, standard)
  var found = take still_stuck
  found.retain(each => not relied_on.has(each.rule.position))

  // Any other could be holding itself up, so it's tried alone, as it was written.
  for each in obstacles {
    if not relied_on.has(each.rule.position) { continue }
    mended.swap_remove(each.rule.position)
    found.append(retry([each], mended, standard).still_stuck)
    mended.add(each.rule.position)
  }

  found
}

data Retrial {
  still_stuck: List<Obstacle>,
  relied_on: Rules,  // The mended rules that were taken to work in a direction that was needed.
}

// Plans the rule of each obstacle again, as if the rules in `mended` were.
fn retry(obstacles: [Obstacle], mended: Rules, standard: Standard) -> Retrial {
  retried = Set.of(obstacles.map(each => (each.target, each.rule.position)))
  var survey = Survey.new(Set.of(obstacles.map(each => each.target))), relied_on = Rules()
  while survey.next() is some(target) {
    can_be_ruled_out = target.can_be_ruled_out(standard)
    for rule in target.rules(standard) {
      if can_be_ruled_out and mended.has(rule.position) {
        relied_on.add(rule.position)
      } else if can_be_ruled_out or retried.has((target, rule.position)) {
        steps = survey.try_rule(target, rule, standard) else break
        survey.follow_calls(target, callees(steps))
      }
    }
  }

  var still_stuck = List<Obstacle>()
  for each in obstacles {
    _ = survey.plan(each.target, each.rule, standard) catch obstacle { still_stuck.push(obstacle) }
  }

  Retrial { still_stuck, relied_on }
}

type Holdup = suspect(Position) | direction(Direction)

// Returns the suspects that only wait for suspects that wait for them in turn. There are always
// some, if no suspect has a fault of its own.
fn deadlocked_rules(suspects: [Obstacle]) -> Rules {
  waits_for = holdups_of(suspects)
  var edges = List<(Holdup, Holdup)>()
  for waiting, holdups in waits_for { edges.append(holdups.map(holdup => (waiting, holdup))) }

  // A group comes after those that it waits for.
  var deadlocked = Rules(), held_by_deadlock = Set<Holdup>()
  for group in graph.strongly_connected_components(waits_for.keys(), edges) {
    members = group.filter_map(each => if each is :suspect(rule) { rule } else { none })
    is_held = group.any(each => waits_for[each].any(holdup => held_by_deadlock.has(holdup)))
    if not is_held { deadlocked.extend(members) }
    if is_held or not members.is_empty() { held_by_deadlock.extend(group) }
  }

  deadlocked
}

// A suspect waits for the directions that it needs. A direction waits for those that were needed by
// the rule that ruled it out, and for that rule too if it's a suspect.
fn holdups_of(suspects: [Obstacle]) -> Map<Holdup, List<Holdup>> {
  var waits_for = Map<Holdup, List<Holdup>>()
  var pending = List<MapEntry<Direction, Frozen<Obstacle>>>()
  for each in suspects {
    waits_for.get_or_insert(:suspect(each.rule.position), []).append(needed_directions(each))
    pending.append(each.causes.entry_list())
  }

  while pending.pop() is some(MapEntry { key: direction, value: cause }) {
    if waits_for.has(:direction(direction)) { continue }
    var holdups = needed_directions(cause)
    if waits_for.has(:suspect(cause.rule.position)) { holdups.push(:suspect(cause.rule.position)) }
    waits_for[:direction(direction)] = holdups
    pending.append(cause.causes.entry_list())
  }

  waits_for
}

fn needed_directions(obstacle: Obstacle) -> List<Holdup> {
  obstacle.causes.map((direction, _) => Holdup.direction(direction))
}
