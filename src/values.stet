// The values that examples compute. Each distinct value is stored once, so comparing two takes one
// operation however large they are, and a limit on steps is a limit on time.
import ./syntax { Comparison, Operator }
import ./terms { Shape }

// `stored` has a position in a Store.
pub type Value = number(Int) | stored(Size)

type Node = named(Text, List<Value>) | empty_list | pair(item: Value, rest: Value)

pub type Store { nodes: Set<Node> }

pub data Overflow {}

pub fn Store.new() -> Store { Store { nodes: Set() } }

fn Store.add(edit self, node: Node) -> Value {
  if @nodes.position(node) is some(at) { return :stored(at) }
  @nodes.add(node)
  :stored(@nodes.size - 1)
}

fn Store.node(self, value: Value) -> read Node? {
  :stored(at) = value else return none
  @nodes.key_at(at)
}

pub fn Store.build(edit self, shape: Shape, parts: [Value]) -> Value {
  match shape {
    :named(name) => @add(:named(name, parts))
    :empty_list => @add(:empty_list)
    :list => {
      var list = parts[parts.size - 1]
      for item in reverse parts[..parts.size - 1] { list = @add(:pair(item, list)) }
      list
    }
  }
}

// Returns the parts that `build` would make the value from, or none if it can't be made from this
// shape and this many parts.
pub fn Store.split(self, value: Value, shape: Shape, count: Size) -> List<Value>? {
  match shape {
    :named(wanted) => {
      :named(name, parts) = try @node(value) else return none
      if name == wanted and parts.size == count { parts } else { none }
    }
    :empty_list => if try @node(value) is :empty_list { List<Value>() } else { none }
    :list => {
      var parts = List<Value>(), list = value
      for _ in 1..count {
        :pair(item, rest) = try @node(list) else return none
        parts.push(item)
        list = rest
      }

      parts + [list]
    }
  }
}

// Only numbers have an order, so `a < 1` and `a >= 1` are both false.
pub fn compare(comparison: Comparison, left: Value, right: Value) -> Bool {
  match (comparison, left, right) {
    (:equal, _, _) => left == right
    (:different, _, _) => left != right
    (:at_most, :number(a), :number(b)) => a <= b
    (:less, :number(a), :number(b)) => a < b
    (:at_least, :number(a), :number(b)) => a >= b
    (:greater, :number(a), :number(b)) => a > b
    else => false
  }
}

// Returns none unless both are numbers. Fails with Overflow if the result doesn't fit in 64 bits.
pub fn calculate(operator: Operator, left: Value, right: Value) -> Value? {
  (:number(a), :number(b)) = (left, right) else return none
  number = match operator {
    :add => a.checked_add(b)
    :subtract => a.checked_sub(b)
    :multiply => a.checked_mul(b)
  }

  :number(number else fail Overflow {})
}

// What's still to be shown. `list_rest` is what follows an item in a list.
type Piece = value(Value) | list_rest(Value) | comma | close(Char)

// Shows a value as it would be written, but cuts it short with "..." after `width` characters. A
// few steps can build a value whose text would fill any disk, or that's too deep to recurse into.
pub fn Store.show(self, value: Value, width: Int) -> Text {
  var text = "", pieces: List<Piece> = [:value(value)]
  while text.size <= width and pieces.pop() is some(piece) {
    match piece {
      :value(:number(number)) => text.add_int(number)
      :value(:stored(at)) => start_node(@nodes.key_at(at), edit text, edit pieces)
      :list_rest(list) => match @node(list) {
        some(:empty_list) => {}
        some(:pair(item, rest)) => pieces.extend([:list_rest(rest), :value(item), :comma])
        else => {
          text.add(" | ")
          pieces.push(:value(list))
        }
      }
      :comma => text.add(", ")
      :close(bracket) => text.push_char(bracket)
    }
  }

  if text.size <= width { text } else { "{text.first_bytes(width)}..." }
}

// Writes how the node begins, and pushes the rest of it, last piece first.
fn start_node(node: Node, edit text: Text, edit pieces: List<Piece>) {
  match node {
    :empty_list => text.add("[]")
    :pair(item, rest) => {
      text.add("[")
      pieces.extend([:close(']'), :list_rest(rest), :value(item)])
    }
    :named(name, []) => text.add(name)
    :named(name, parts) => {
      text.add("{name}(")
      pieces.push(:close(')'))
      for at, part in reverse parts {
        pieces.push(:value(part))
        if at > 0 { pieces.push(:comma) }
      }
    }
  }
}
