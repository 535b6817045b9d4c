// The states of a map, and the lookup of one key in them.
import ./bad_state { BadState }
import ./forks { Fork, add_amount }
import ./tails { Tails }
import ./targets

// This many cache lines hold nearly any fork of text.
pub const fork_lines = 5

// `root` is stored as if by a fork at `pieces_start`.
pub data Graph { bytes: [u8], pieces_start: Size, root: u64, root_amount: u64 }
  where pieces_start <= bytes.size

pub inline fn Graph.tails(self) -> Tails {
  Tails { bytes: @bytes[@pieces_start..], start: @pieces_start }
}

// Reads the fork that a stored target leads to from the address `origin`. It has to be an earlier
// one, so that every walk comes to an end.
pub inline fn fork_beyond(bytes: [u8], origin: Size, target: u64) -> Fork fails BadState {
  claim never panics

  address = targets.destination(target, origin)
  if address >= origin or address - targets.row_size(target) < forks.first_address {
    fail BadState { address: origin }
  }

  Fork.at(bytes, address)
}

// Starts to fetch a fork. If the forks beyond it in its layer are few, it fetches those too, so
// that all their cache misses overlap, and sets `is_fetched`, since they then need nothing more.
pub inline fn prefetch_beyond(bytes: [u8], origin: Int, target: u64, edit is_fetched: Bool) {
  if is_fetched and not targets.is_far(target) { return }

  address = targets.destination(target, origin)
  for line in 0..fork_lines { bytes.prefetch(address + 64 * line) }
  is_fetched = targets.reach(target) != targets.out_of_reach
  if not is_fetched { return }

  for step in 0..targets.reach(target) {
    for line in 1..=targets.reach_step / 64 {
      bytes.prefetch(address - step * targets.reach_step - 64 * line)
    }
  }
}

// The sum of the amounts along a key's path, or none if no path spells the key.
pub spec fn Graph.number_of(self, key: [u8]) -> Int? {
  @number_from(@root, @pieces_start, @root_amount, key)
}

// The same, for a key whose path has come to a stored target with this sum, and goes on by `rest`.
pub spec fn Graph.number_from(self, target: u64, origin: Size, sum: Int, rest: [u8]) -> Int? {
  opaque

  decreases (rest.size, 1)

  if not targets.is_fork(target) {
    return if @tails().labels(target) == rest { sum } else { none }
  }

  fork = fork_beyond(@bytes, origin, target) catch _ { return none }
  row = @row(fork, target)
  if rest.starts_with(row) { @number_at(fork, sum, rest[row.size..]) } else { none }
}

// The same, for one that has come to a fork.
pub spec fn Graph.number_at(self, fork: Fork, sum: Int, rest: [u8]) -> Int? {
  opaque

  decreases (rest.size, 0)

  if not fork.is_inside(@bytes) { return none }
  if rest.is_empty() {
    return if fork.is_final() { sum + fork.ending_in(@bytes) } else { none }
  }

  index = forks.arrow_for(fork.labels(@bytes), rest[0]) else return none
  target = fork.target_in(@bytes, index)
  @number_from(target, fork.address, sum + fork.amount_in(@bytes, index), rest[1..])
}

// The labels between a target and its fork.
pub spec fn Graph.row(self, fork: Fork, target: u64) -> [u8] {
  if not (targets.row_size(target) <= fork.address <= @bytes.size) { return [] }
  @bytes[fork.address - targets.row_size(target)..fork.address]
}

pub simd fn Graph.get(self, key: [u8]) -> u64? fails BadState {
  claim if succeeds { result == @number_of(key) }

  bytes = @bytes
  var target = @root, sum = @root_amount, address = @pieces_start, at = 0, is_fetched = false
  while targets.is_fork(target) {
    invariant @number_of(key) == @number_from(target, address, sum, key[at..])

    prefetch_beyond(bytes, address, target, edit is_fetched)
    fork = fork_beyond(bytes, address, target)
    address = fork.address

    row = targets.row_size(target)
    if row > 0 {
      if row > key.size - at or bytes[address - row..address] != key[at..at + row] { return none }
      at += row
    }

    prove @number_of(key) == @number_at(fork, sum, key[at..])
    if at == key.size {
      return if fork.is_final() { add_amount(sum, fork.ending(bytes), address) } else { none }
    }

    index = try fork.find(bytes, key[at])
    target = fork.stored_target(bytes, index)
    sum = add_amount(sum, fork.amount(bytes, index), address)
    at += 1
  }

  if @tails().spells(target, key, at) { sum } else { none }
}
