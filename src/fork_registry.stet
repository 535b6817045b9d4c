// Stores each distinct fork of one layer once, and each state on the way to one. It never forgets
// any, so the transducer is exactly minimal.
//
// Forks arrive after their targets, so two behave alike just when their endings and arrows are
// equal once the least amount is taken out. One that leads to near forks is usually written
// directly after the latest of them, because that was new and so it had to be. Those are found by
// looking there, and only the others go in the hash table.
import ./forks { Arrow, Extremes, Fork }
import ./table { Table, mix }
import ./tails
import ./targets
import ./words

// The list grows by no more than this beyond what's needed, so that its new end is still in the
// cache when it's written.
const most_spare = 16 * 1024

pub type ForkRegistry {
  // The header and the forks take the first `size` bytes, and the rest is room to write in.
  bytes: List<u8>,
  pub readonly size: Size,
  newest: Size,
  table: Table,
}

// A stored state, and the amount that was taken out of it for the arrow that leads there.
pub data Stored { target: u64, amount: u64 }

pub fn ForkRegistry.new(take header: List<u8>) -> ForkRegistry {
  require header.size == forks.first_address

  ForkRegistry { size: header.size, bytes: header, newest: 0, table: Table() }
}

// Returns the header and the forks.
pub fn ForkRegistry.into_bytes(take self) -> List<u8> {
  @bytes.truncate(@size)
  take @bytes
}

pub inline fn ForkRegistry.prefetch_slot(self, hash: u64) { @table.prefetch_with_overflow(hash) }

// Starts to fetch the fork that's likely to have this hash, once its slot has come.
pub inline fn ForkRegistry.prefetch_fork(self, hash: u64) {
  address = @table.guess(hash)
  @bytes.prefetch(address - 8)
  @bytes.prefetch(address + 16)
}

// Stores a fork, and the row of states that spells `text[row_start..row_end]` on the way to it.
// If a key ends at the fork, the first item has its amount. The text has 8 more bytes before the
// row and 16 after it.
//
// `tails_hash` is used if it leads to no near fork, and has to be the same for any two such
// forks that behave alike. The caller can work that out early, and prefetch it. The forks that it
// leads to were written from `subtree_start` on, unless they were already there.
pub inline fn ForkRegistry.store(
  edit self,
  text: [u8],
  row_start: Int,
  row_end: Int,
  is_final: Bool,
  items: [Arrow],
  tails_hash: u64,
  subtree_start: Size,
) -> Stored {
  extremes = Extremes.of(items)
  var (address, covered) =
    @store_one(text, row_start, row_end, is_final, items, extremes, tails_hash)

  // What's left of the row goes on from a fork with one arrow.
  var end = row_end
  while end - covered > row_start {
    end -= covered + 1
    (address, covered) = @store_link(text, row_start, end, targets.fork(address, covered))
  }

  target = targets.with_reach(targets.fork(address, covered), max(address - subtree_start, 0))
  Stored { target, amount: extremes.least_amount }
}

fn ForkRegistry.store_link(
  edit self,
  text: [u8],
  row_start: Int,
  row_end: Int,
  target: u64,
) -> (Size, Int) {
  items = [Arrow { label: text[row_end], amount: 0, target }]
  @store_one(text, row_start, row_end, false, items, Extremes.of(items), 0)
}

// Returns the fork's address, and how many of the row's last labels are just before it.
inline fn ForkRegistry.store_one(
  edit self,
  text: [u8],
  row_start: Int,
  row_end: Int,
  is_final: Bool,
  items: [Arrow],
  extremes: Extremes,
  tails_hash: u64,
) -> (Size, Int) {
  row_size = min(row_end - row_start, targets.max_fork_row)
  room = @size + forks.room_for(items.size) + tails.margin
  if room > @bytes.size { @bytes.grow_to(room + min(@size, most_spare), 0) }

  latest = targets.fork_address(extremes.latest)
  var slot = -1, hash = tails_hash
  if latest == 0 or latest != @newest {
    var found: Int = 0
    if latest != 0 {
      found = @neighbor(latest, is_final, items, extremes.least_amount)
      hash = hash_of(is_final, items, extremes.least_amount)
    }

    if found == 0 {
      slot = @table.find(hash, address => @holds(address, is_final, items, extremes.least_amount))
      found = @table.address(slot)
    }

    // This can run into the bytes before the fork's own row, which does no harm, since a target may
    // take any bytes as its labels.
    if found != 0 {
      most = min(row_size, found - forks.first_address)
      return (found, words.common_suffix(text, row_end, @bytes, found, most))
    }
  }

  (address, end) =
    forks.write(edit @bytes, @size, text, row_end, row_size, is_final, items, extremes)
  if slot >= 0 { @table.fill(slot, hash, address) }
  @size = end
  @newest = address
  (address, row_size)
}

// Returns the fork that was written next after `latest` if it has these arrows, or else 0.
fn ForkRegistry.neighbor(self, latest: Int, is_final: Bool, items: [Arrow], least: u64) -> Int {
  next = @fork_at(latest).next_address(@bytes)
  if @holds(next, is_final, items, least) { next } else { 0 }
}

fn ForkRegistry.holds(self, address: Int, is_final: Bool, items: [Arrow], least: u64) -> Bool {
  fork = @fork_at(address)
  if fork.is_final() != is_final or fork.count + Int(is_final) != items.size { return false }
  if is_final and fork.ending(@bytes) != items[0].amount - least { return false }
  for index, arrow in items[Int(is_final)..] {
    target = targets.relative_to(fork.stored_target(@bytes, index), address)
    if fork.label(@bytes, index) != arrow.label
        or fork.amount(@bytes, index) != arrow.amount - least
        or targets.without_reach(target) != targets.without_reach(arrow.target) {
      return false
    }
  }

  true
}

inline fn ForkRegistry.fork_at(self, address: Int) -> Fork {
  Fork.at(@bytes, address) catch _ { panic("the builder wrote a fork that it can't read") }
}

pub fn hash_of(is_final: Bool, items: [Arrow], least: u64) -> u64 {
  var hash = if is_final { mix(1, items[0].amount - least) } else { 0 }
  for arrow in items[Int(is_final)..] {
    hash = mix(hash, (targets.without_reach(arrow.target) <<% 8) | u64(arrow.label))
    hash = mix(hash, arrow.amount - least)
  }

  hash
}
