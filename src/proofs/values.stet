// Shows that stored values behave as the terms that they stand for.
part of values

// This is what makes `==` the right test for a repeated variable.
pub proof fn equal_just_when_terms_are(store: Store, left: Value, right: Value) {
  require store.has(left), store.has(right)
  claim (left == right) == (store.tree(left) == store.tree(right))
  decreases height(left)

  if store.tree(left) == store.tree(right) and left is :stored(a) and right is :stored(b) {
    tree_of_node(store, a)
    tree_of_node(store, b)
    if store.nodes.key_at(a) is :named(_, xs) and store.nodes.key_at(b) is :named(_, ys) {
      prove every at in 0..xs.size { xs[at] == ys[at] } by {
        equal_just_when_terms_are(store, xs[at], ys[at])
      }
    }

    if store.nodes.key_at(a) is :pair(x, xs) and store.nodes.key_at(b) is :pair(y, ys) {
      equal_just_when_terms_are(store, x, y)
      equal_just_when_terms_are(store, xs, ys)
    }
  }
}

// The third condition is what `build` says of the value that it makes from this shape and these
// parts.
pub proof fn split_undoes_build(store: Store, value: Value, shape: Shape, parts: [Value]) {
  require store.has(value) and every part in parts { store.has(part) }
  require can_have(shape, parts.size)
  require store.tree(value) == compound(shape, store.trees(parts))
  claim store.split(value, shape, parts.size) == parts

  trees.splitting_undoes_building(store.tree(value), shape, store.trees(parts))
  if store.split(value, shape, parts.size) is some(found) {
    prove every at in 0..parts.size { found[at] == parts[at] } by {
      equal_just_when_terms_are(store, found[at], parts[at])
    }
  }
}

spec fn height(value: Value) -> Int {
  if value is :stored(at) { at + 1 } else { 0 }
}

proof fn tree_of_node(store: Store, at: Size) {
  require at < store.nodes.size
  claim store.tree(:stored(at)) == node_tree(store.nodes.key_at(at), store)
}
