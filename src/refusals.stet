// Explains why a rule or an example has no workable order.
import scan { Position }
import ./directions { Obstacle, Refused }
import ./ordering { Step }
import ./syntax { Direction, Rule }

// `details` has a line for each premise that can't be computed.
pub data Complaint { position: Position, message: Text, details: List<Text> = [] }

// Returns a complaint for each obstacle, in the order of the file.
pub fn complaints(faults: [Refused]) -> List<Complaint> {
  faults
    .flat_map(refused => refused.obstacles.map(obstacle => complaint(obstacle, refused)))
    .sorted_by(each => each.position.line)
}

fn complaint(obstacle: Obstacle, refused: Refused) -> Complaint {
  subject = match obstacle.target {
    :direction(direction) =>
      "rule {obstacle.rule.name} has no workable order for {direction.show()}"
    :example(_) => "this example has no workable order"
  }

  Complaint {
    position: obstacle.rule.position,
    message: "{subject}: nothing can supply {unsupplied_names(obstacle)}",
    details: obstacle.stuck.waiting.map(step => why_waiting(obstacle.rule, step, refused)),
  }
}

// Returns "A", "A or B" or "A, B or C".
fn unsupplied_names(obstacle: Obstacle) -> Text {
  var names =
    obstacle.stuck.unsupplied.keys().sorted().map(each => obstacle.rule.variable_names[each])
  last = names.pop() else panic("a premise whose variables all have values is always ready")
  if names.is_empty() { last } else { "{names.join(", ")} or {last}" }
}

fn why_waiting(rule: Rule, step: Step, refused: Refused) -> Text {
  reason = match step.predicate {
    :comparison(:equal) => "needs the whole of one side"
    :comparison(_) => "needs both sides"
    :arithmetic(:multiply) => "needs both factors"
    :arithmetic(:add | :subtract) => "needs two of its three numbers"
    :relation(relation) => {
      direction = Direction { relation, is_input: step.is_input }
      cause = refused.ruled_out[direction]
      "can't run as {direction.show()}, where nothing can supply {unsupplied_names(cause)}"
        + " in rule {cause.rule.name} (line {cause.rule.position.line})"
    }
  }

  "{rule.show_premise(rule.premises[step.premise])} {reason}"
}
