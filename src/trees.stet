// Terms with no variables, written out in full. A stored value stands for one of these. Only claims
// use this.
import ./terms { Shape }

pub spec type Tree = number(Int) | named(Text, List<Tree>) | empty_list | pair(Tree, Tree)

pub spec fn can_have(shape: Shape, part_count: Int) -> Bool {
  match shape {
    :named(_) => true
    :empty_list => part_count == 0
    :list => part_count > 0
  }
}

pub spec fn compound(shape: Shape, parts: [Tree]) -> Tree {
  match shape {
    :named(name) => :named(name, parts)
    :empty_list => :empty_list
    :list => list_of(parts)
  }
}

// The parts are a list's items, and then the rest of it.
pub spec fn list_of(parts: [Tree]) -> Tree {
  first = parts.first() else return :empty_list
  if parts.size == 1 { first } else { :pair(first, list_of(parts[1..])) }
}

pub spec fn parts_of(tree: Tree, shape: Shape, count: Int) -> [Tree]? {
  match (shape, tree) {
    (:named(wanted), :named(name, parts)) => if name == wanted and parts.size == count {
      parts
    } else {
      none
    }
    (:empty_list, :empty_list) => List<Tree>()
    (:list, _) => items_of(tree, count)
    else => none
  }
}

pub spec fn items_of(list: Tree, count: Int) -> [Tree]? {
  if count <= 1 { return [list] }
  :pair(item, rest) = list else return none
  [item] + try items_of(rest, count - 1)
}

// A term splits into some parts just when it's built from them.
pub proof fn splitting_undoes_building(tree: Tree, shape: Shape, parts: [Tree]) {
  require can_have(shape, parts.size)
  claim (parts_of(tree, shape, parts.size) == parts) == (tree == compound(shape, parts))
}
