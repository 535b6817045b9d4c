// Stores each distinct state once. It never forgets one, so the transducer is exactly minimal.
//
// States arrive after their targets and with their shared amounts taken out, so two behave alike
// just when their endings and arrows are equal.
//
// Most states are written directly after their last arrow's target, because that target was new and
// so they had to be. Those are found by looking there. Only the others go in a hash table, and each
// key adds at most one of them, however long it is.
import ./states { Address, Arrow }
import ./writer

const first_slot_count = 64
const batch_size = 32

// A slot has a state's address in its low bits and part of its hash above them, or is 0 if it's
// free.
const address_bits = 48
const address_mask: u64 = (1 << address_bits) - 1

pub type Registry {
  bytes: List<u8>,
  // Has a bit for each byte, which is set if that byte is a state's tag.
  tags: List<u64>,
  slots: List<u64>,
  used_slots: Size,
}

pub fn Registry.new(take header: List<u8>) -> Registry {
  require header.size == states.leaf

  Registry { bytes: header, tags: [0], slots: List.filled(first_slot_count, u64(0)), used_slots: 0 }
}

// Returns the header and the states.
pub fn Registry.into_bytes(take self) -> List<u8> { take @bytes }

// Returns the address of the state with this ending and these arrows, and writes it if it's new.
pub inline fn Registry.store(edit self, ending: u64?, arrows: [Arrow]) -> Address {
  last_target = arrows[arrows.size - 1].target
  if last_target < @bytes.size {
    hash = hash_of(ending, arrows)
    @slots.prefetch(@home_slot(hash))
    neighbor = @state_after(last_target)
    if @holds(neighbor, ending, arrows) { return neighbor }

    slot = @find_slot(hash, address => @holds(address, ending, arrows))
    if @slots[slot] != 0 { return Int(@slots[slot] & address_mask) }

    @append(ending, arrows)
    @fill_slot(slot, hash, @bytes.size)
    if @used_slots * 4 > @slots.size * 3 { @grow() }
  } else {
    @append(ending, arrows)
  }

  @bytes.size
}

// Stores a row of states that spells these labels on the way to the target, and returns the first.
pub fn Registry.store_row(edit self, labels: [u8], target: Address) -> Address {
  var address = target, left = labels.size
  while left > 0 and address < @bytes.size {
    left -= 1
    address = @store(none, [Arrow { label: labels[left], amount: 0, target: address }])
  }

  // Nothing leads to the newest state yet, so the rest of the row is new.
  for label in reverse labels[..left] {
    writer.write_link(edit @bytes, label, address)
    @mark_tag()
    address = @bytes.size
  }

  address
}

inline fn Registry.append(edit self, ending: u64?, arrows: [Arrow]) {
  writer.write(edit @bytes, ending, arrows)
  @mark_tag()
}

inline fn Registry.mark_tag(edit self) {
  tag_at = @bytes.size - 1
  while @tags.size <= tag_at / 64 { @tags.push(0) }
  @tags[tag_at / 64] |= u64(1) << (tag_at % 64)
}

// Returns the state that was written next after this one, which mustn't be the newest.
inline fn Registry.state_after(self, address: Address) -> Address {
  var offset: Size = address
  loop {
    bits = @tags[offset / 64] >> (offset % 64)
    if bits != 0 { return offset + bits.trailing_zeros() + 1 }
    offset += 64 - offset % 64
  }
}

inline fn Registry.holds(self, address: Address, ending: u64?, arrows: [Arrow]) -> Bool {
  states.with_state(@bytes, address, state => {
    if state.count != arrows.size or state.ending(@bytes) != ending { return false }
    for index, arrow in arrows {
      if state.arrow(@bytes, index) != arrow { return false }
    }

    true
  }) catch _ {
    unreadable()
  }
}

inline fn Registry.home_slot(self, hash: u64) -> Size { Int(hash & u64(@slots.size - 1)) }

// Returns the slot of the state that matches, or else the free slot where it belongs.
inline fn Registry.find_slot(self, hash: u64, matches: fn(Address) -> Bool) -> Size {
  var slot = @home_slot(hash)
  while @slots[slot] != 0 {
    entry = @slots[slot]
    if (entry ^ hash) <= address_mask and matches(Int(entry & address_mask)) { break }
    slot = (slot + 1) & (@slots.size - 1)
  }

  slot
}

inline fn Registry.fill_slot(edit self, slot: Size, hash: u64, address: Address) {
  @slots[slot] = (hash & ~address_mask) | u64(address)
  @used_slots += 1
}

// Doubles the table. A slot has too little of its hash to be moved, so this reads the states again,
// which also lets the old table be freed first.
fn Registry.grow(edit self) {
  slot_count = @slots.size * 2
  @slots = []
  @slots = List.filled(slot_count, u64(0))
  @used_slots = 0

  // Slots are fetched as their states are read and filled a batch later, so the cache misses
  // overlap.
  var address: Address = @bytes.size, arrows = List<Arrow>(), batch = List<(u64, Address)>()
  while address > states.leaf {
    batch.clear()
    while address > states.leaf and batch.size < batch_size {
      (hash, start) = table_hash(@bytes, address, edit arrows) catch _ { unreadable() }
      if hash is some(found) {
        @slots.prefetch(@home_slot(found))
        batch.push((found, address))
      }

      address = start
    }

    for (hash, state) in batch { @fill_slot(@find_slot(hash, _ => false), hash, state) }
  }
}

// Returns a stored state's hash if it belongs in the table, and where the state starts.
inline fn table_hash(bytes: [u8], address: Address, edit arrows: List<Arrow>) -> (u64?, Address) {
  states.with_state(bytes, address, state => {
    if state.arrow(bytes, state.count - 1).target == state.start { return (none, state.start) }
    arrows.clear()
    for index in 0..state.count { arrows.push(state.arrow(bytes, index)) }
    (some(hash_of(state.ending(bytes), arrows)), state.start)
  })
}

inline fn hash_of(ending: u64?, arrows: [Arrow]) -> u64 {
  var hash = if ending is some(amount) { mix(1, amount) } else { 0 }
  for arrow in arrows {
    hash = mix(mix(hash, (u64(arrow.target) << 8) | u64(arrow.label)), arrow.amount)
  }

  hash
}

inline fn mix(hash: u64, word: u64) -> u64 {
  product = (hash ^ word) *% 0x9e37_79b9_7f4a_7c15
  product ^ (product >> 32)
}

fn unreadable() -> never { panic("the builder wrote a state that it can't read") }

fn new_registry() -> Registry { Registry(List.filled(states.leaf, u8(0))) }

fn to_leaf(label: u8, amount: u64) -> Arrow { Arrow { label, amount, target: states.leaf } }

test "every state is found again after the table has grown" {
  var registry = new_registry()
  store_all = List.filled_by(2000, i => [to_leaf('a', 0), to_leaf('b', u64(i))])
  first = store_all.map(arrows => registry.store_row("xy", registry.store(none, arrows)))
  size = registry.bytes.size
  expect registry.slots.size > first_slot_count and Set.of(first).size == first.size

  expect store_all.map(arrows => registry.store_row("xy", registry.store(none, arrows))) == first
  expect registry.bytes.size == size
}

test "a long row takes one slot" {
  var registry = new_registry()
  _ = registry.store_row("a", states.leaf)
  _ = registry.store_row("z".repeat(1000), states.leaf)
  expect registry.used_slots == 1
}

// Hashes seldom collide, so a loose comparison could go unnoticed in whole maps.
test "states that differ in one part aren't mistaken for each other" {
  var registry = new_registry()
  other = registry.store_row("q", states.leaf)
  arrows = [to_leaf('a', 0), to_leaf('b', 1)]
  address = registry.store(0, arrows)

  expect registry.holds(address, 0, arrows)
  expect not registry.holds(address, none, arrows) and not registry.holds(address, 1, arrows)
  expect not registry.holds(address, 0, arrows[..1])
  for changed in [
    to_leaf('c', 1),
    to_leaf('b', 2),
    Arrow { label: 'b', amount: 1, target: other },
  ] {
    expect not registry.holds(address, 0, [arrows[0], changed])
  }
}
