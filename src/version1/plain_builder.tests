// The plain builder, which writes version 1 as earlier releases did. The tests compare the
// package's maps with its maps.
//
// Only the states along the last key's path can still change. When the next key leaves that path,
// the states below the turn are closed, deepest first. Until then an arrow holds the least whole
// number that lies beyond it. Closing a state subtracts the least of those from all its amounts and
// hands it to the arrow above, which is how shared amounts move toward the start.
import crc
import ./registry { Registry }
import ./states { Address, Arrow }

// A state on the last key's path where an earlier key ends or turns off. The path's other states
// have just the arrow that the last key spells, so they need no record.
type OpenFork { depth: Size, first_arrow: Size, ending: u64? }

// A closed state, and the amount that was taken out of it for the arrow that leads there.
type Closed { address: Address, amount: u64 }

type Builder {
  size: Size,
  last_key: List<u8>,
  last_number: u64,
  forks: List<OpenFork>,
  // The open forks' arrows to closed states, with the shallowest fork's first.
  arrows: List<Arrow>,
  registry: Registry,
}

fn Builder.new() -> Builder {
  registry = Registry(concat(["WORDMAP", [1]]))
  Builder { size: 0, last_key: [], last_number: 0, forks: [], arrows: [], registry }
}

fn Builder.add(edit self, key: [u8], number: u64) {
  shared = key.common_prefix(@last_key).size
  if @size > 0 { @turn_off_at(shared) }
  @last_key.truncate(shared)
  @last_key.extend(key[shared..])
  @last_number = number
  @size += 1
}

// Returns the bytes of a map of these pairs, which are in order.
pub fn saved(pairs: [(List<u8>, u64)]) -> List<u8> {
  var builder = Builder(), root = Closed { address: states.leaf, amount: 0 }
  for (key, number) in pairs { builder.add(key, number) }
  if not pairs.is_empty() { root = builder.close_from(0) }

  var bytes = (take builder.registry).into_bytes()
  bytes.put_le64(u64(pairs.size))
  bytes.put_le64(root.amount)
  bytes.put_le32(crc.crc32c(0, bytes))
  bytes
}

// Makes the state at this depth a fork, and moves what's left of the last key into it.
fn Builder.turn_off_at(edit self, depth: Size) {
  if depth == @last_key.size {
    @forks.push(OpenFork { depth, first_arrow: @arrows.size, ending: @last_number })
    return
  }

  below = @close_from(depth + 1)
  if @forks.last()?.depth != depth {
    @forks.push(OpenFork { depth, first_arrow: @arrows.size, ending: none })
  }

  @arrows.push(Arrow { label: @last_key[depth], amount: below.amount, target: below.address })
}

// Closes the states on the last key's path that are at least this deep, and returns the shallowest.
fn Builder.close_from(edit self, top: Size) -> Closed {
  var address: Address = states.leaf, amount = @last_number, depth = @last_key.size
  while @forks.last() is some(deepest) and deepest.depth >= top {
    fork = deepest
    @forks.pop()
    target = @registry.store_row(@last_key[fork.depth + 1..depth], address)
    @arrows.push(Arrow { label: @last_key[fork.depth], amount, target })

    edit arrows = @arrows[fork.first_arrow..]
    amount = min(amount, fork.ending else amount)
    for arrow in arrows { amount = min(amount, arrow.amount) }
    for edit arrow in arrows { arrow.amount -= amount }
    address = @registry.store(fork.ending.map(number => number - amount), arrows)

    @arrows.truncate(fork.first_arrow)
    depth = fork.depth
  }

  Closed { address: @registry.store_row(@last_key[top..depth], address), amount }
}
