const one = Value.number(1)
const two = Value.number(2)

test "a list is the same value however it was built or is split" {
  var store = Store.new()
  empty = store.build(:empty_list, [])
  tail = store.build(:list, [two, empty])
  whole = store.build(:list, [one, two, empty])
  expect store.build(:list, [one, tail]) == whole
  expect store.split(whole, :list, 2) == [one, tail]
  expect store.split(whole, :list, 3) == [one, two, empty]
  expect store.split(whole, :list, 4) is none
  expect store.split(empty, :empty_list, 0) == [] and store.split(whole, :empty_list, 0) is none
  expect store.show(whole, 80) == "[1, 2]"
  expect store.show(store.build(:list, [whole, empty, two]), 80) == "[[1, 2], [] | 2]"
}

test "a split needs the same name and the same number of parts" {
  var store = Store.new()
  value = store.build(:named("f"), [one, two])
  expect store.split(value, :named("f"), 2) == [one, two]
  expect store.split(value, :named("f"), 1) is none
  expect store.split(value, :named("g"), 2) is none
  expect store.split(value, :list, 2) is none
  expect store.split(one, :named("f"), 2) is none
  expect store.show(value, 7) == "f(1, 2)" and store.show(value, 6) == "f(1, 2..."
}

test "a value that's huge or deep is cut short" {
  var store = Store.new(), value = one
  for _ in 0..100_000 { value = store.build(:named("f"), [value, value]) }
  expect store.show(value, 5) == "f(f(f..."
  expect store.show(value, 300_000).size == 300_003
}

test "only numbers have an order or a sum" {
  var store = Store.new()
  atom = store.build(:named("a"), [])
  expect Comparison.all.filter(each => compare(each, one, two)) == [:different, :at_most, :less]
  expect Comparison.all.filter(each => compare(each, one, one)) == [:equal, :at_most, :at_least]
  expect Comparison.all.filter(each => compare(each, atom, atom)) == [:equal]
  expect calculate(:subtract, one, two) == :number(-1)
  expect calculate(:add, one, atom) is none
  expect calculate(:multiply, two, :number(Int.max_value())) fails Overflow {}
}
