// What the builder's targets and arrows will mean in the finished map. It's all proof. The
// builder's claims are about every map that it could go on to make, so a later write can't break
// them.
import ./forks { Arrow, Fork }
import ./graph { Graph }
import ./tails { margin }
import ./targets

// The layer of forks that starts at an offset in a finished map.
pub data Layer { graph: Graph, offset: Size }

pub spec fn Layer.begins_with(self, written: [u8]) -> Bool {
  @offset + written.size <= @graph.pieces_start <= @graph.bytes.size - margin
    and @graph.bytes[@offset..@offset + written.size] == written
}

// Where a target's fork is in the map.
pub spec fn Layer.address_of(self, target: u64) -> Int {
  targets.fork_address(target) + if targets.is_far(target) { 0 } else { @offset }
}

// Whether a target is anything but a far fork, or else one in an earlier layer.
pub spec fn Layer.can_reach(self, target: u64) -> Bool {
  not (targets.is_fork(target) and targets.is_far(target)) or targets.fork_address(target) < @offset
}

// The number of the key that comes to one of the builder's targets with this sum, and goes on by
// `rest`.
pub spec fn Layer.number_via(self, target: u64, sum: Int, rest: [u8]) -> Int? {
  opaque
  if not targets.is_fork(target) {
    return if @graph.tails().labels(target) == rest { sum } else { none }
  }

  @number_along(@address_of(target), targets.row_size(target), sum, rest)
}

spec fn Layer.number_along(self, address: Int, row_size: Int, sum: Int, rest: [u8]) -> Int? {
  opaque
  if row_size < 0 or address - row_size < forks.first_address or address > @graph.bytes.size {
    return none
  }

  fork = Fork.at(@graph.bytes, address) catch _ { return none }
  if not rest.starts_with(@graph.bytes[address - row_size..address]) { return none }
  @graph.number_at(fork, sum, rest[row_size..])
}

pub spec fn labels_of(is_final: Bool, items: [Arrow]) -> [u8] {
  items[min(Int(is_final), items.size)..].map(item => item.label)
}

// The number that a key should have if it goes on by `rest` from a row, and a fork of these items.
pub spec fn Layer.number_among(
  self,
  row: [u8],
  is_final: Bool,
  items: [Arrow],
  rest: [u8],
) -> Int? {
  opaque
  if items.is_empty() or not rest.starts_with(row) { return none }
  if rest.size == row.size {
    return if is_final { Int(items[0].amount) } else { none }
  }

  index = forks.arrow_for(labels_of(is_final, items), rest[row.size]) else return none
  arrow = items[index + Int(is_final)]
  @number_via(arrow.target, arrow.amount, rest[row.size + 1..])
}

// Whether a target and an amount give each key the number that it should have.
pub spec fn Layer.has_state(
  self,
  target: u64,
  amount: u64,
  row: [u8],
  is_final: Bool,
  items: [Arrow],
) -> Bool {
  every rest: List<u8> {
    @number_via(target, amount, rest) == @number_among(row, is_final, items, rest)
  }
}

// A target leads to the same state once a later fork has stored it.
pub proof fn stored_target_agrees(
  layer: Layer,
  target: u64,
  stored: u64,
  address: Size,
  sum: Int,
  rest: [u8],
) {
  require layer.offset + address <= layer.graph.bytes.size, layer.can_reach(target)
  require not targets.is_near_fork(target) or targets.fork_address(target) < address
  require targets.stands_for(stored, target, address)
  claim layer.graph.number_from(stored, layer.offset + address, sum, rest)
    == layer.number_via(target, sum, rest)

  targets.same_state(stored, target, address)
  if targets.is_fork(target) {
    prove layer.number_via(target, sum, rest)
      == layer.number_along(layer.address_of(target), targets.row_size(stored), sum, rest)
  }
}

// A fork that has these items does what they should, and so does each state along its row.
pub proof fn fork_is_state(
  layer: Layer,
  address: Size,
  row_size: Int,
  is_final: Bool,
  items: [Arrow],
  least: u64,
) {
  spec at = layer.offset + address

  require 0 <= row_size <= targets.max_fork_row,
    forks.first_address + row_size <= address,
    at <= layer.graph.bytes.size
  require forks.has_items(layer.graph.bytes, at, address, is_final, items, least)
  require every item in items {
    layer.can_reach(item.target) and forks.leads_before(item.target, address)
  }

  spec row = layer.graph.bytes[at - row_size..at]
  claim layer.has_state(targets.fork(address, row_size), least, row, is_final, items)

  spec bytes = layer.graph.bytes
  spec fork = Fork.at(bytes, at)
  prove fork.labels(bytes) == labels_of(is_final, items)
  prove every rest: List<u8> {
    layer.number_along(at, row_size, least, rest) == layer.number_among(row, is_final, items, rest)
  } by {
    if rest.starts_with(row) {
      if rest.size > row_size
          and forks.arrow_for(fork.labels(bytes), rest[row_size]) is some(index) {
        spec arrow = items[index + Int(is_final)]
        stored_target_agrees(
          layer,
          arrow.target,
          fork.target_in(bytes, index),
          address,
          arrow.amount,
          rest[row_size + 1..],
        )
        prove layer.graph.number_at(fork, least, rest[row_size..]) == layer.graph.number_from(
          fork.target_in(bytes, index),
          at,
          arrow.amount,
          rest[row_size + 1..],
        )
      }
    }
  }
}

// A fork with one arrow does what a longer row would.
pub proof fn link_is_row(
  layer: Layer,
  target: u64,
  first_row: [u8],
  link: Arrow,
  row: [u8],
  is_final: Bool,
  items: [Arrow],
) {
  require layer.has_state(target, link.amount, first_row, false, [link])
  require layer.has_state(link.target, link.amount, row, is_final, items)

  spec whole = first_row + [link.label] + row
  claim layer.has_state(target, link.amount, whole, is_final, items)
}
