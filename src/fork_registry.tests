fn new_registry() -> ForkRegistry {
  ForkRegistry(List.filled(forks.first_address, u8(0)), Hasher(0))
}

fn to_leaf(label: u8, amount: u64) -> Arrow { Arrow { label, amount, target: targets.leaf } }

fn ForkRegistry.put(edit self, row: [u8], items: [Arrow], is_final: Bool = false) -> u64 {
  text = concat([[u8(0); 8], row, [u8(0); 16]])
  hash = hash_of(@hasher, is_final, items, Extremes.of(items).least_amount)
  targets.without_reach(@store(text, 8, 8 + row.size, is_final, items, hash, @size).target)
}

test "every fork is found again after the table has grown, whatever amount its keys share" {
  var registry = new_registry()
  first = List.filled_by(2000, i => registry.put("xy", [to_leaf('a', 0), to_leaf('b', u64(i))]))
  size = registry.size
  expect Set.of(first).size == first.size

  again = List.filled_by(2000, i => registry.put("xy", [to_leaf('a', 9), to_leaf('b', u64(9 + i))]))
  expect again == first and registry.size == size
}

test "a long row takes one slot, and each of its endings is there" {
  var registry = new_registry()
  arrows = [to_leaf('a', 0), to_leaf('b', 1)]
  row = List.filled_by(1000, i => u8.wrap(i))
  _ = registry.put(row, arrows)
  size = registry.size
  expect registry.table.size == 1
  expect Set.of(List.filled_by(100, i => registry.put(row[900 + i..], arrows))).size == 100
  expect registry.size == size
}

test "rows that end alike share that end" {
  var registry = new_registry()
  arrows = [to_leaf('a', 0), to_leaf('b', 1)]
  walk = registry.put("walk", arrows)
  _ = registry.put("", [to_leaf('c', 0), to_leaf('d', 1)])
  size = registry.size

  // A row of "s" with its mark, and a fork whose one arrow is "t", with a target of two bytes.
  stalk = registry.put("stalk", arrows)
  expect stalk != walk and registry.size == size + 7
  expect registry.put("stalk", arrows) == stalk and registry.size == size + 7
}

// Hashes seldom collide, so a loose comparison could go unnoticed in whole maps.
test "forks that differ in one part aren't mistaken for each other" {
  var registry = new_registry()
  items = [to_leaf(0, 0), to_leaf('a', 0), to_leaf('b', 1)]
  address = targets.fork_address(registry.put("", items, true))

  expect registry.holds(address, true, items, 0)
  expect not registry.holds(address, false, items[1..], 0)
  expect not registry.holds(address, true, [to_leaf(0, 1), items[1], items[2]], 0)
  expect not registry.holds(address, true, items[..2], 0)
  for changed in [
    to_leaf('c', 1),
    to_leaf('b', 2),
    Arrow { label: 'b', amount: 1, target: targets.short_tail('q', 1) },
  ] {
    expect not registry.holds(address, true, [items[0], items[1], changed], 0)
  }
}
