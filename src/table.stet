// A hash table of addresses. What's at an address is the key, so the caller hashes and compares.
import hint

const first_slot_bits = 4
const first_address_mask: u64 = (1 << 24) - 1

pub type Table {
  // A slot is 0 if it's free. Otherwise it has an address in its low bits, and the top of its hash
  // in all the rest. That's enough to move it, so growing is one pass in order over the slots.
  slots: List<u64>,
  address_mask: u64,
  // A hash's top bits choose its home slot, and this many are dropped.
  shift: Int where 0 <= it < 64,
  pub readonly size: Size,
}

pub fn Table.new() -> Table {
  slots = List.filled(1 << first_slot_bits, u64(0))
  Table { slots, address_mask: first_address_mask, shift: 64 - first_slot_bits, size: 0 }
}

pub inline fn mix(hash: u64, word: u64) -> u64 {
  product = (hash ^ word) *% 0x9e37_79b9_7f4a_7c15
  (product ^ (product >> 32)) *% 0xd6e8_feb8_6659_fd93
}

inline fn Table.home(self, hash: u64) -> Int { Int.wrap((hash & ~@address_mask) >> @shift) }

pub inline fn Table.prefetch(self, hash: u64) {
  @slots.prefetch(@home(hash))
  @slots.prefetch(@home(hash) + 4)
}

// Returns the slot of the address that matches, or else the free slot where it belongs.
pub inline fn Table.find(self, hash: u64, matches: fn(Int) -> Bool) -> Int {
  var slot = @home(hash)
  while @slots[slot] != 0 {
    if (@slots[slot] ^ hash) <= @address_mask and matches(@address(slot)) { break }
    slot = (slot + 1) & (@slots.size - 1)
  }

  slot
}

// Returns 0 for a free slot.
pub inline fn Table.address(self, slot: Int) -> Int { Int.wrap(@slots[slot] & @address_mask) }

// Fills the free slot that `find` has just returned.
pub inline fn Table.fill(edit self, slot: Int, hash: u64, address: Size) {
  require address > 0

  if u64(address) > @address_mask or @size * 4 >= @slots.size * 3 {
    @make_room(address)
    @slots[@find(hash, _ => false)] = (hash & ~@address_mask) | u64(address)
  } else {
    @slots[slot] = (hash & ~@address_mask) | u64(address)
  }

  @size += 1
}

// Doubles the table if it's full, and gives up bits of each hash if this address needs them.
fn Table.make_room(edit self, address: Size) {
  hint.no_inline()

  old_mask = @address_mask
  is_full = @size * 4 >= @slots.size * 3
  while u64(address) > @address_mask { @address_mask = (@address_mask << 8) | 0xff }
  if is_full { @shift -= 1 }

  kept = ~@address_mask | old_mask
  old_slots = replace(edit @slots, List.filled(1 << (64 - @shift), u64(0)))
  for entry in old_slots {
    if entry != 0 { @slots[@find(entry, _ => false)] = entry & kept }
  }
}
