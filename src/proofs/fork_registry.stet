// Why a stored fork does what its items say, and goes on doing so as more are written.
part of fork_registry

proof fn stored_is_state(
  registry: ForkRegistry,
  address: Size,
  row: [u8],
  is_final: Bool,
  items: [Arrow],
  least: u64,
) {
  require registry.addresses.has(address),
    row.size <= min(address - forks.first_address, targets.max_fork_row)
  require forks.has_items(registry.bytes, address, address, is_final, items, least)
  require registry.bytes[address - row.size..address] == row,
    every item in items { forks.leads_before(item.target, address) }
  claim is_state(registry.written(), targets.fork(address, row.size), least, row, is_final, items)

  prove forks.end_of(registry.bytes, address)
    == forks.end_of(registry.bytes[..registry.size], address)
    <= registry.size
  prove every layer: Layer {
    if layer.begins_with(registry.written())
        and (every item in items { layer.can_reach(item.target) }) {
      layer.has_state(targets.fork(address, row.size), least, row, is_final, items)
    }
  } by {
    forks.moved_has_items(
      registry.bytes, layer.graph.bytes, layer.offset, address, is_final, items, least,
    )
    layers.fork_is_state(layer, address, row.size, is_final, items, least)
  }
}

proof fn reach_is_a_hint(
  written: [u8],
  plain: u64,
  target: u64,
  amount: u64,
  row: [u8],
  is_final: Bool,
  items: [Arrow],
) {
  require is_state(written, plain, amount, row, is_final, items),
    targets.is_near_fork(plain),
    targets.is_near_fork(target)
  require targets.row_size(target) == targets.row_size(plain),
    targets.fork_address(target) == targets.fork_address(plain)
  claim is_state(written, target, amount, row, is_final, items)

  prove every layer: Layer {
    every rest: List<u8> {
      layer.number_via(target, amount, rest) == layer.number_via(plain, amount, rest)
    }
  }
}

proof fn link_is_state(
  before: [u8],
  written: [u8],
  target: u64,
  first_row: [u8],
  link: Arrow,
  row: [u8],
  is_final: Bool,
  items: [Arrow],
) {
  require written.starts_with(before), targets.is_near_fork(link.target)
  require is_state(before, link.target, link.amount, row, is_final, items)
  require is_state(written, target, link.amount, first_row, false, [link])
  claim is_state(written, target, link.amount, first_row + [link.label] + row, is_final, items)

  prove every layer: Layer {
    if layer.begins_with(written) and (every item in items { layer.can_reach(item.target) }) {
      layer.has_state(target, link.amount, first_row + [link.label] + row, is_final, items)
    }
  } by {
    layers.link_is_row(layer, target, first_row, link, row, is_final, items)
  }
}

proof fn one_more(before: [u8], written: [u8], addresses: SpecSet<Int>, newest: Int, address: Int) {
  require are_back_to_back(before, addresses, newest), written.starts_with(before)
  require forks.address_from(written, before.size) == address,
    forks.end_of(written, address) == written.size
  claim are_back_to_back(written, addresses.with_key(address), address)
}
