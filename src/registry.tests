fn new_registry() -> Registry { Registry(List.filled(states.leaf, u8(0))) }

fn to_leaf(label: u8, amount: u64) -> Arrow { Arrow { label, amount, target: states.leaf } }

test "every state is found again after the table has grown" {
  var registry = new_registry()
  store_all = List.filled_by(2000, i => [to_leaf('a', 0), to_leaf('b', u64(i))])
  first = store_all.map(arrows => registry.store_row("xy", registry.store(none, arrows)))
  size = registry.bytes.size
  expect registry.slots.size > first_slot_count and Set.of(first).size == first.size

  expect store_all.map(arrows => registry.store_row("xy", registry.store(none, arrows))) == first
  expect registry.bytes.size == size
}

test "a long row takes one slot" {
  var registry = new_registry()
  _ = registry.store_row("a", states.leaf)
  _ = registry.store_row("z".repeat(1000), states.leaf)
  expect registry.used_slots == 1
}

// Hashes seldom collide, so a loose comparison could go unnoticed in whole maps.
test "states that differ in one part aren't mistaken for each other" {
  var registry = new_registry()
  other = registry.store_row("q", states.leaf)
  arrows = [to_leaf('a', 0), to_leaf('b', 1)]
  address = registry.store(0, arrows)

  expect registry.holds(address, 0, arrows)
  expect not registry.holds(address, none, arrows) and not registry.holds(address, 1, arrows)
  expect not registry.holds(address, 0, arrows[..1])
  for changed in [
    to_leaf('c', 1),
    to_leaf('b', 2),
    Arrow { label: 'b', amount: 1, target: other },
  ] {
    expect not registry.holds(address, 0, [arrows[0], changed])
  }
}
