// The values that examples compute. Each distinct value is stored once, so comparing two takes one
// operation however large they are, and a step's cost only depends on its rule's own terms.
import ./syntax { Comparison, Operator }
import ./terms { Shape }
import ./trees { Tree, can_have, compound, items_of, list_of, parts_of }

part proofs/values

// `stored` has a position in a Store.
pub type Value = number(Int) | stored(Size)

type Node = named(Text, List<Value>) | empty_list | pair(item: Value, rest: Value)

pub type Store { nodes: Set<Node> }
  // A node's parts were stored before it.
  claim every at, node in @nodes.keys() { has_parts_below(node, at) }

pub data Overflow {}

spec fn is_below(value: Value, limit: Int) -> Bool {
  if value is :stored(at) { at < limit } else { true }
}

spec fn has_parts_below(node: Node, limit: Int) -> Bool {
  match node {
    :named(_, parts) => every part in parts { is_below(part, limit) }
    :empty_list => true
    :pair(item, rest) => is_below(item, limit) and is_below(rest, limit)
  }
}

spec fn tree_of(value: Value, nodes: [Node]) -> Tree {
  decreases nodes.size

  match value {
    :number(number) => :number(number)
    :stored(at) => match nodes.get(at) {
      some(:named(name, parts)) => :named(name, parts.map(part => tree_of(part, nodes[..at])))
      some(:pair(item, rest)) => :pair(tree_of(item, nodes[..at]), tree_of(rest, nodes[..at]))
      else => :empty_list
    }
  }
}

spec fn node_tree(node: Node, store: Store) -> Tree {
  match node {
    :named(name, parts) => :named(name, store.trees(parts))
    :empty_list => :empty_list
    :pair(item, rest) => :pair(store.tree(item), store.tree(rest))
  }
}

// Returns the term that the value stands for.
pub spec fn Store.tree(self, value: Value) -> Tree { tree_of(value, @nodes.keys()) }

pub spec fn Store.trees(self, values: [Value]) -> [Tree] { values.map(value => @tree(value)) }

// Whether the store still has each of the earlier one's values, and with the same meaning.
pub spec fn Store.extends(self, earlier: Store) -> Bool {
  every value: Value {
    if earlier.has(value) { @has(value) and @tree(value) == earlier.tree(value) }
  }
}

pub fn Store.new() -> Store { Store { nodes: Set() } }

fn Store.has(self, value: Value) -> Bool {
  if value is :stored(at) { at < @nodes.size } else { true }
}

fn Store.add(edit self, node: Node) -> Value {
  proved require has_parts_below(node, @nodes.size)
  claim @extends(old self) and @has(result)
  claim @tree(result) == node_tree(node, old self)

  if @nodes.position(node) is some(at) { return :stored(at) }
  @nodes.add(node)
  :stored(@nodes.size - 1)
}

fn Store.node(self, value: Value) -> read Node? {
  :stored(at) = value else return none
  @nodes.key_at(at)
}

pub fn Store.build(edit self, shape: Shape, parts: [Value]) -> Value {
  require parts.all(part => @has(part))
  claim @extends(old self) and @has(result)
  claim @tree(result) == compound(shape, (old self).trees(parts))

  match shape {
    :named(name) => @add(:named(name, parts))
    :empty_list => @add(:empty_list)
    :list => {
      var list = parts[parts.size - 1]
      for at, item in reverse parts[..parts.size - 1] {
        invariant @extends(old self) and @has(list)
        invariant @tree(list) == list_of((old self).trees(parts)[at..])

        list = @add(:pair(item, list))
      }

      list
    }
  }
}

// Returns the parts that `build` would make the value from, or none if it can't be made from this
// shape and this many parts.
pub fn Store.split(self, value: Value, shape: Shape, count: Size) -> List<Value>? {
  require @has(value)
  claim if result is some(parts) {
    every part in parts { @has(part) }
  }

  claim if can_have(shape, count) {
    match result {
      some(parts) => parts_of(@tree(value), shape, count) == @trees(parts)
      none => parts_of(@tree(value), shape, count) is none
    }
  }

  match shape {
    :named(wanted) => {
      :named(name, parts) = try @node(value) else return none
      if name == wanted and parts.size == count { parts } else { none }
    }
    :empty_list => if try @node(value) is :empty_list { List<Value>() } else { none }
    :list => {
      var parts = List<Value>(), list = value
      for done in 1..count {
        invariant @has(list) and every part in parts { @has(part) }
        invariant match items_of(@tree(list), count - parts.size) {
          some(rest) => items_of(@tree(value), count) == @trees(parts) + rest
          none => items_of(@tree(value), count) is none
        }

        invariant parts.size == done - 1

        proof if list is :stored(at) { tree_of_node(self, at) }
        :pair(item, rest) = try @node(list) else return none
        parts.push(item)
        list = rest
      }

      parts + [list]
    }
  }
}

spec fn is_less(left: Value, right: Value) -> Bool {
  left is :number(a) and right is :number(b) and a < b
}

// Only numbers have an order, so `a < 1` and `a >= 1` are both false.
pub fn compare(comparison: Comparison, left: Value, right: Value) -> Bool {
  claim result == match comparison {
    :equal => left == right
    :different => left != right
    :at_most => is_less(left, right) or (left == right and left is :number(_))
    :less => is_less(left, right)
    :at_least => is_less(right, left) or (left == right and left is :number(_))
    :greater => is_less(right, left)
  }

  match (comparison, left, right) {
    (:equal, _, _) => left == right
    (:different, _, _) => left != right
    (:at_most, :number(a), :number(b)) => a <= b
    (:less, :number(a), :number(b)) => a < b
    (:at_least, :number(a), :number(b)) => a >= b
    (:greater, :number(a), :number(b)) => a > b
    else => false
  }
}

// Returns none unless both are numbers. Fails with Overflow if the result doesn't fit in 64 bits.
pub fn calculate(operator: Operator, left: Value, right: Value) -> Value? {
  claim if left is :number(a) and right is :number(b) {
    exact = operator.applied(a, b)
    if Int.min_value() <= exact <= Int.max_value() {
      succeeds and result is some(:number(number)) and number == exact
    } else {
      fails
    }
  } else {
    succeeds and result is none
  }

  (:number(a), :number(b)) = (left, right) else return none
  number = match operator {
    :add => a.checked_add(b)
    :subtract => a.checked_sub(b)
    :multiply => a.checked_mul(b)
  }

  :number(number else fail Overflow {})
}

// What's still to be shown. `list_rest` is what follows an item in a list.
type Piece = value(Value) | list_rest(Value) | comma | close(Char)

// Shows a value as it would be written, but cuts it short with "..." after `width` characters. A
// few steps can build a value whose text would fill any disk, or that's too deep to recurse into.
pub fn Store.show(self, value: Value, width: Int) -> Text {
  var text = "", pieces: List<Piece> = [:value(value)]
  while text.size <= width and pieces.pop() is some(piece) {
    match piece {
      :value(:number(number)) => text.add_int(number)
      :value(:stored(at)) => start_node(@nodes.key_at(at), edit text, edit pieces)
      :list_rest(list) => match @node(list) {
        some(:empty_list) => {}
        some(:pair(item, rest)) => pieces.extend([:list_rest(rest), :value(item), :comma])
        else => {
          text.add(" | ")
          pieces.push(:value(list))
        }
      }
      :comma => text.add(", ")
      :close(bracket) => text.push_char(bracket)
    }
  }

  if text.size <= width { text } else { "{text.first_bytes(width)}..." }
}

// Writes how the node begins, and pushes the rest of it, last piece first.
fn start_node(node: Node, edit text: Text, edit pieces: List<Piece>) {
  match node {
    :empty_list => text.add("[]")
    :pair(item, rest) => {
      text.add("[")
      pieces.extend([:close(']'), :list_rest(rest), :value(item)])
    }
    :named(name, []) => text.add(name)
    :named(name, parts) => {
      text.add("{name}(")
      pieces.push(:close(')'))
      for at, part in reverse parts {
        pieces.push(:value(part))
        if at > 0 { pieces.push(:comma) }
      }
    }
  }
}
