// Stores each distinct state once. It never forgets one, so the transducer is exactly minimal.
//
// States arrive after their targets and with their shared amounts taken out, so two behave alike
// just when their endings and arrows are equal.
//
// Most states are written directly after their last arrow's target, because that target was new and
// so they had to be. Those are found by looking there. Only the others go in a hash table, and each
// key adds at most one of them, however long it is.
import ./states { Address, Arrow, State }

const first_slot_count = 64

// A slot has a state's address in its low bits and part of its hash above them, or is 0 if it's
// free.
const address_bits = 48
const address_mask: u64 = (1 << address_bits) - 1

pub type Registry {
  bytes: List<u8>,
  // Has a bit for each byte, which is set if that byte is a state's tag.
  tags: List<u64>,
  slots: List<u64>,
  used_slots: Size,
}

pub fn Registry.new(take header: List<u8>) -> Registry {
  require header.size == states.leaf

  Registry { bytes: header, tags: [0], slots: List.filled(first_slot_count, u64(0)), used_slots: 0 }
}

// Returns the header and the states.
pub fn Registry.into_bytes(take self) -> List<u8> { take @bytes }

// Returns the address of the state with this ending and these arrows, and writes it if it's new.
pub inline fn Registry.store(edit self, ending: u64?, arrows: [Arrow]) -> Address {
  last_target = arrows[arrows.size - 1].target
  if last_target < @bytes.size {
    neighbor = @state_after(last_target)
    if @holds(neighbor, ending, arrows) { return neighbor }

    hash = hash_of(ending, arrows)
    slot = @find_slot(hash, address => @holds(address, ending, arrows))
    if @slots[slot] != 0 { return Int(@slots[slot] & address_mask) }

    @append(ending, arrows)
    @fill_slot(slot, hash, @bytes.size)
    if @used_slots * 4 > @slots.size * 3 { @grow() }
  } else {
    @append(ending, arrows)
  }

  @bytes.size
}

// Stores a row of states that spells these labels on the way to the target, and returns the first.
pub fn Registry.store_row(edit self, labels: [u8], target: Address) -> Address {
  var address = target
  for label in reverse labels {
    address = @store(none, [Arrow { label, amount: 0, target: address }])
  }

  address
}

inline fn Registry.append(edit self, ending: u64?, arrows: [Arrow]) {
  states.write(edit @bytes, ending, arrows)
  tag_at = @bytes.size - 1
  while @tags.size <= tag_at / 64 { @tags.push(0) }
  @tags[tag_at / 64] |= u64(1) << (tag_at % 64)
}

// Returns the state that was written next after this one, which mustn't be the newest.
inline fn Registry.state_after(self, address: Address) -> Address {
  var offset: Size = address
  loop {
    bits = @tags[offset / 64] >> (offset % 64)
    if bits != 0 { return offset + bits.trailing_zeros() + 1 }
    offset += 64 - offset % 64
  }
}

inline fn Registry.holds(self, address: Address, ending: u64?, arrows: [Arrow]) -> Bool {
  state = own_state(@bytes, address)
  if state.count != arrows.size or state.ending(@bytes) != ending { return false }
  for index, arrow in arrows {
    if own_arrow(@bytes, state, index) != arrow { return false }
  }

  true
}

// Returns the slot of the state that matches, or else the free slot where it belongs.
inline fn Registry.find_slot(self, hash: u64, matches: fn(Address) -> Bool) -> Size {
  mask = @slots.size - 1
  var slot = Int(hash & u64(mask))
  while @slots[slot] != 0 {
    entry = @slots[slot]
    if (entry ^ hash) <= address_mask and matches(Int(entry & address_mask)) { break }
    slot = (slot + 1) & mask
  }

  slot
}

inline fn Registry.fill_slot(edit self, slot: Size, hash: u64, address: Address) {
  @slots[slot] = (hash & ~address_mask) | u64(address)
  @used_slots += 1
}

// Doubles the table. A slot has too little of its hash to be moved, so this reads the states again,
// which also lets the old table be freed first.
fn Registry.grow(edit self) {
  slot_count = @slots.size * 2
  @slots = []
  @slots = List.filled(slot_count, u64(0))
  @used_slots = 0

  var address: Address = @bytes.size, arrows = List<Arrow>()
  while address > states.leaf {
    state = own_state(@bytes, address)
    if own_arrow(@bytes, state, state.count - 1).target != state.start {
      arrows.clear()
      for index in 0..state.count { arrows.push(own_arrow(@bytes, state, index)) }
      hash = hash_of(state.ending(@bytes), arrows)
      @fill_slot(@find_slot(hash, _ => false), hash, address)
    }

    address = state.start
  }
}

inline fn hash_of(ending: u64?, arrows: [Arrow]) -> u64 {
  var hash = if ending is some(amount) { mix(1, amount) } else { 0 }
  for arrow in arrows {
    hash = mix(mix(hash, (u64(arrow.target) << 8) | u64(arrow.label)), arrow.amount)
  }

  hash
}

inline fn mix(hash: u64, word: u64) -> u64 {
  product = (hash ^ word) *% 0x9e37_79b9_7f4a_7c15
  product ^ (product >> 32)
}

inline fn own_state(bytes: [u8], address: Address) -> State {
  State.at(bytes, address) catch _ { panic("the builder wrote a state that it can't read") }
}

inline fn own_arrow(bytes: [u8], state: State, index: Int) -> Arrow {
  state.arrow(bytes, index) catch _ { panic("the builder wrote an arrow that it can't read") }
}
