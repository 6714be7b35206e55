// Explains why a rule or an example has no workable order.
import scan { Position }
import ./directions { Obstacle }
import ./ordering { Step }
import ./syntax { Direction }

// `details` has a line for each premise that can't be computed.
pub data Complaint { position: Position, message: Text, details: List<Text> = [] }

// Returns a complaint for each obstacle, in the order of the file.
pub fn complaints(obstacles: [Obstacle]) -> List<Complaint> {
  obstacles.map(obstacle => complaint(obstacle)).sorted_by(each => each.position.line)
}

fn complaint(obstacle: Obstacle) -> Complaint {
  subject = match obstacle.target {
    :direction(direction) =>
      "rule {obstacle.rule.name} has no workable order for {direction.show()}"
    :example(_) => "this example has no workable order"
  }

  Complaint {
    position: obstacle.rule.position,
    message: "{subject}: nothing can supply {unsupplied_names(obstacle)}",
    details: obstacle.stuck.waiting.map(step => why_waiting(step, obstacle)),
  }
}

// Returns "A", "A or B" or "A, B or C".
fn unsupplied_names(obstacle: Obstacle) -> Text {
  var names =
    obstacle.stuck.unsupplied.keys().sorted().map(each => obstacle.rule.variable_names[each])
  last = names.pop() else panic("a premise whose variables all have values is always ready")
  if names.is_empty() { last } else { "{names.join(", ")} or {last}" }
}

fn why_waiting(step: Step, obstacle: Obstacle) -> Text {
  reason = match step.predicate {
    :comparison(:equal) => "needs the whole of one side"
    :comparison(_) => "needs both sides"
    :arithmetic(:multiply) => "needs both factors"
    :arithmetic(:add | :subtract) => "needs two of its three numbers"
    :relation(relation) => {
      direction = Direction { relation, is_input: step.is_input }
      cause = obstacle.causes[direction]
      "can't run as {direction.show()}, where nothing can supply {unsupplied_names(cause)}"
        + " in rule {cause.rule.name} (line {cause.rule.position.line})"
    }
  }

  "{obstacle.rule.show_premise(obstacle.rule.premises[step.premise])} {reason}"
}
