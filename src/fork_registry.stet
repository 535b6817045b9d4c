// Stores each distinct fork of one layer once, and each state on the way to one. It never forgets
// any, so the transducer is exactly minimal.
//
// Forks arrive after their targets, so two behave alike just when their endings and arrows are
// equal once the least amount is taken out. One that leads to near forks is usually written
// directly after the latest of them, because that was new and so it had to be. Those are found by
// looking there, and only the others go in the hash table.
import ./forks { Arrow, Extremes, Fork }
import ./hashes { Hasher }
import ./layers { Layer }
import ./table { Table }
import ./tails
import ./targets
import ./words

part proofs/fork_registry

// The list grows by no more than this beyond what's needed, so that its new end is still in the
// cache when it's written.
const most_spare = 16 * 1024

pub type ForkRegistry {
  // The header and the forks take the first `size` bytes, and the rest is room to write in.
  bytes: List<u8>,
  pub readonly size: Size,
  newest: Size,
  pub readonly hasher: Hasher,
  table: Table,
  pub readonly addresses: ProofOnly<SpecSet<Int>> = proof_only(SpecSet<Int>()),
}
  claim forks.first_address <= @size <= @bytes.size
    and (@newest == 0 or @size + tails.margin <= @bytes.size)
  claim every address: Int {
    if @table.addresses.has(address) { @addresses.has(address) }
  }
  claim every address: Int {
    if @addresses.has(address) { forks.first_address <= address <= @newest < @size }
  }
  claim are_back_to_back(@bytes[..@size], @addresses, @newest)

// Whether each fork is followed directly by another, but for the newest, which ends the bytes.
spec fn are_back_to_back(written: [u8], addresses: SpecSet<Int>, newest: Int) -> Bool {
  every address: Int {
    end = forks.end_of(written, address)
    if addresses.has(address) {
      if address == newest {
        end == written.size
      } else {
        end < written.size and addresses.has(forks.address_from(written, end))
      }
    }
  }
}

pub spec fn ForkRegistry.written(self) -> [u8] { @bytes.first_items(@size) }

// Whether any fork of this layer that a target leads to has been stored.
pub spec fn ForkRegistry.knows(self, target: u64) -> Bool {
  not targets.is_near_fork(target) or @addresses.has(targets.fork_address(target))
}

pub spec fn ForkRegistry.can_take(self, is_final: Bool, items: [Arrow]) -> Bool {
  1 <= items.size - Int(is_final) <= 256 and every item in items { @knows(item.target) }
}

pub spec fn ForkRegistry.grew_from(self, earlier: ForkRegistry) -> Bool {
  @written().starts_with(earlier.written()) and every address: Int {
    if earlier.addresses.has(address) { @addresses.has(address) }
  }
}

// Whether a target and an amount do what a row and a fork of these items should, in any map that's
// made from what has been written.
pub spec fn is_state(
  written: [u8],
  target: u64,
  amount: u64,
  row: [u8],
  is_final: Bool,
  items: [Arrow],
) -> Bool {
  opaque
  every layer: Layer {
    if layer.begins_with(written) and (every item in items { layer.can_reach(item.target) }) {
      layer.has_state(target, amount, row, is_final, items)
    }
  }
}

// A stored state, and the amount that was taken out of it for the arrow that leads there.
pub data Stored { target: u64, amount: u64 }

pub fn ForkRegistry.new(take header: List<u8>, hasher: Hasher) -> ForkRegistry {
  require header.size == forks.first_address
  claim result.written() == old header

  ForkRegistry { size: header.size, bytes: header, newest: 0, hasher, table: Table() }
}

// Returns the header and the forks.
pub fn ForkRegistry.into_bytes(take self) -> List<u8> {
  @bytes.truncate(@size)
  take @bytes
}

pub inline fn ForkRegistry.prefetch_slot(self, hash: u64) { @table.prefetch_with_overflow(hash) }

// Starts to fetch the fork that's likely to have this hash, once its slot has come.
pub inline fn ForkRegistry.prefetch_fork(self, hash: u64) {
  address = @table.guess(hash)
  @bytes.prefetch(address - 8)
  @bytes.prefetch(address + 16)
}

// Stores a fork, and the row of states that spells `text[row_start..row_end]` on the way to it.
// If a key ends at the fork, the first item has its amount. The text has 8 more bytes before the
// row and 16 after it.
//
// `tails_hash` is used if it leads to no near fork, and has to be the same for any two such
// forks that behave alike. The caller can work that out early, and prefetch it. The forks that it
// leads to were written from `subtree_start` on, unless they were already there.
internal inline fn ForkRegistry.store(
  edit self,
  text: [u8],
  row_start: Int,
  row_end: Int,
  is_final: Bool,
  items: [Arrow],
  tails_hash: u64,
  subtree_start: Size,
) -> Stored {
  proved require 8 <= row_start <= row_end <= text.size - 16, @can_take(is_final, items)
  claim never panics
  claim terminates
  claim @grew_from(old self) and targets.is_near_fork(result.target) and @knows(result.target)
  claim is_state(
    @written(),
    result.target,
    result.amount,
    text[row_start..row_end],
    is_final,
    items,
  )

  extremes = Extremes.of(items)
  least = extremes.least_amount
  var (address, covered) =
    @store_one(text, row_start, row_end, is_final, items, extremes, tails_hash)

  // What's left of the row goes on from a fork with one arrow.
  var end = row_end
  while end - covered > row_start {
    decreases end
    invariant @grew_from(old self) and @addresses.has(address)
    invariant is_state(
      @written(),
      targets.fork(address, covered),
      least,
      text[end - covered..row_end],
      is_final,
      items,
    )

    end -= covered + 1
    link = Arrow { label: text[end], amount: least, target: targets.fork(address, covered) }
    spec before = @written()
    (address, covered) = @store_link(text, row_start, end, link)
    proof link_is_state(
      before,
      @written(),
      targets.fork(address, covered),
      text[end - covered..end],
      link,
      text[end + 1..row_end],
      is_final,
      items,
    )
  }

  target = targets.with_reach(targets.fork(address, covered), max(address - subtree_start, 0))
  proof reach_is_a_hint(
    @written(),
    targets.fork(address, covered),
    target,
    least,
    text[row_start..row_end],
    is_final,
    items,
  )
  Stored { target, amount: least }
}

fn ForkRegistry.store_link(
  edit self,
  text: [u8],
  row_start: Int,
  row_end: Int,
  link: Arrow,
) -> (Size, Int) {
  proved require 8 <= row_start <= row_end <= text.size - 16, @knows(link.target)

  items = [link]
  @store_one(text, row_start, row_end, false, items, Extremes.of(items), 0)
}

// Returns the fork's address, and how many of the row's last labels are just before it.
inline fn ForkRegistry.store_one(
  edit self,
  text: [u8],
  row_start: Int,
  row_end: Int,
  is_final: Bool,
  items: [Arrow],
  extremes: Extremes,
  tails_hash: u64,
) -> (Size, Int) {
  proved require 8 <= row_start <= row_end <= text.size - 16, @can_take(is_final, items)
  proved require every item in items { extremes.cover(item) }
  proved require extremes.latest == 0 or @addresses.has(targets.fork_address(extremes.latest))
  claim never panics
  claim terminates
  claim @grew_from(old self) and @addresses.has(result.0)
  claim 0 <= result.1 <= min(row_end - row_start, targets.max_fork_row)
    and is_state(
      @written(),
      targets.fork(result.0, result.1),
      extremes.least_amount,
      text[row_end - result.1..row_end],
      is_final,
      items,
    )

  least = extremes.least_amount
  row_size = min(row_end - row_start, targets.max_fork_row)
  room = @size + forks.room_for(items.size) + tails.margin
  if room > @bytes.size { @bytes.grow_to(room + min(@size, most_spare), 0) }

  latest = targets.fork_address(extremes.latest)
  prove every item in items { forks.leads_before(item.target, latest + 1) }
  var slot = -1, hash = tails_hash
  if latest == 0 or latest != @newest {
    var found: Int = 0
    if latest != 0 {
      found = @neighbor(latest, is_final, items, least)
      hash = hash_of(@hasher, is_final, items, least)
    }

    if found == 0 {
      slot =
        @table.find(hash, address => address > latest and @holds(address, is_final, items, least))
      found = @table.address(slot)
    }

    // This can run into the bytes before the fork's own row, which does no harm, since a target may
    // take any bytes as its labels.
    if found != 0 {
      most = min(row_size, found - forks.first_address)
      covered = words.common_suffix(text, row_end, @bytes, found, most)
      proof stored_is_state(self, found, text[row_end - covered..row_end], is_final, items, least)
      return (found, covered)
    }
  }

  prove forks.can_write(@size, is_final, items, extremes)
  (address, end) =
    forks.write(edit @bytes, @size, text, row_end, row_size, is_final, items, extremes)
  proof forks.written_has_items(@bytes, address, end, is_final, items, least)
  proof one_more((old @bytes)[..@size], @bytes[..end], @addresses, @newest, address)
  if slot >= 0 { @table.fill(slot, hash, address) }
  @size = end
  @newest = address
  @addresses = proof_only(@addresses.with_key(address))
  proof stored_is_state(self, address, text[row_end - row_size..row_end], is_final, items, least)
  (address, row_size)
}

// Returns the fork that was written next after `latest` if it has these arrows, or else 0.
fn ForkRegistry.neighbor(self, latest: Int, is_final: Bool, items: [Arrow], least: u64) -> Int {
  proved require @addresses.has(latest) and latest != @newest,
    every item in items { item.amount >= least }
  claim never panics
  claim result == 0
    or (result > latest
      and @addresses.has(result)
      and forks.has_items(@bytes, result, result, is_final, items, least))

  next = @fork_at(latest).next_address(@bytes)
  prove next == forks.address_from(@bytes[..@size], forks.end_of(@bytes[..@size], latest))
  if @holds(next, is_final, items, least) { next } else { 0 }
}

fn ForkRegistry.holds(self, address: Int, is_final: Bool, items: [Arrow], least: u64) -> Bool {
  claim if result {
    0 <= address <= @bytes.size
      and forks.has_items(@bytes, address, address, is_final, items, least)
  }

  fork = @fork_at(address)
  if fork.is_final() != is_final or fork.count + Int(is_final) != items.size { return false }
  if is_final and fork.ending(@bytes) != items[0].amount - least { return false }
  for index, arrow in items[Int(is_final)..] {
    invariant every i in 0..index {
      fork.has_arrow(@bytes, address, i, items[i + Int(is_final)], least)
    }

    target = targets.relative_to(fork.stored_target(@bytes, index), address)
    if fork.label(@bytes, index) != arrow.label
        or fork.amount(@bytes, index) != arrow.amount - least
        or targets.without_reach(target) != targets.without_reach(arrow.target) {
      return false
    }
  }

  true
}

inline fn ForkRegistry.fork_at(self, address: Int) -> Fork {
  prove if @addresses.has(address) {
    forks.end_of(@bytes, address) == forks.end_of(@bytes[..@size], address) <= @size
  }

  Fork.at(@bytes, address) catch _ { panic("the builder wrote a fork that it can't read") }
}

pub fn hash_of(hasher: Hasher, is_final: Bool, items: [Arrow], least: u64) -> u64 {
  var sum = if is_final { hasher.add_step(0, least, items[0].amount) } else { 0 }
  for arrow in items[Int(is_final)..] {
    sum = hasher.add(sum, (targets.without_reach(arrow.target) <<% 8) | u64(arrow.label))
    sum = hasher.add_step(sum, least, arrow.amount)
  }

  hashes.finish(sum)
}
