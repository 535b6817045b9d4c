// A hash table of addresses. What's at an address is the key, so the caller hashes and compares.
//
// Slots come in buckets of one cache line, which are searched whole, without a branch for each
// slot. A bucket fills from its front, and then overflows into the next.

const bucket_size = 8
const first_address_mask: u64 = (1 << 32) - 1

type Shift = Int where 8 <= it < 64

pub type Table {
  // A slot is 0 if it's free. Otherwise it has an address in its low bits, and the top of its hash
  // in all the rest. That's enough to move it, so growing is one pass in order over the slots.
  slots: List<u64>,
  address_mask: u64,
  // A hash's top bits choose its home bucket, and this many are dropped.
  shift: Shift,
  pub readonly size: Size,
  pub readonly addresses: ProofOnly<SpecSet<Int>> = proof_only(SpecSet<Int>()),
}
  claim @slots.size == bucket_size << (64 - @shift)
  claim @slots.count(slot => slot != 0) <= @size < @slots.size
  claim is_mask(@address_mask)
    and every slot in @slots { is_one_of(slot, @address_mask, @addresses) }

spec fn is_mask(mask: u64) -> Bool {
  any bits in 32..58 { mask == (1 << bits) - 1 }
}

// Whether a slot is free, or has one of these addresses.
spec fn is_one_of(slot: u64, mask: u64, addresses: SpecSet<Int>) -> Bool {
  slot == 0 or (0 < (slot & mask) <= 1 << 56 and addresses.has(Int(slot & mask)))
}

spec fn is_bucket(first: Int, slot_count: Int) -> Bool {
  0 <= first <= slot_count - bucket_size and first % bucket_size == 0
}

// How far one place is after another, in a list whose end leads round to its start.
spec fn distance(start: Int, end: Int, size: Int) -> Int {
  if start <= end { end - start } else { end + size - start }
}

pub spec fn Table.has_slot(self, slot: Int) -> Bool { 0 <= slot < @slots.size }

pub fn Table.new() -> Table {
  claim every address: Int { not result.addresses.has(address) }

  slots = List.filled(2 * bucket_size, u64(0))
  Table { slots, address_mask: first_address_mask, shift: 63, size: 0 }
}

inline fn Table.home(self, hash: u64) -> Int {
  home_bucket(hash, @address_mask, @shift) * bucket_size
}

inline fn home_bucket(hash: u64, address_mask: u64, shift: Shift) -> Int {
  claim is_bucket(result * bucket_size, bucket_size << (64 - shift))

  Int((hash & ~address_mask) >> shift)
}

inline fn Table.bucket_after(self, first: Int) -> Int {
  proved require is_bucket(first, @slots.size)
  claim is_bucket(result, @slots.size)
    and result == if first + bucket_size == @slots.size { 0 } else { first + bucket_size }

  (first + bucket_size) & (@slots.size - 1)
}

pub inline fn Table.prefetch(self, hash: u64) { @slots.prefetch(@home(hash)) }

// Also fetches the next bucket, for a caller that can't overlap that miss with others.
pub inline fn Table.prefetch_with_overflow(self, hash: u64) {
  @prefetch(hash)
  @slots.prefetch(@home(hash) + bucket_size)
}

// Returns a bit for each slot of a bucket that's free or has this hash. Taking it in halves keeps
// the compiler to AVX2, which is faster here than AVX-512.
inline fn Table.candidates(self, first: Int, hash: u64) -> u64 {
  claim result < 256
  claim every k in 0..8 {
    if @slots.get(first + k) == 0 { (result >> k) & 1 == 1 }
  }

  bucket = @slots[first..first + bucket_size]
  low = candidates_among(bucket[..4], hash, ~@address_mask)
  low | (candidates_among(bucket[4..], hash, ~@address_mask) << 4)
}

inline fn candidates_among(slots: [u64], hash: u64, hash_bits: u64) -> u64 {
  require slots.size == 4

  var found = u64(0)
  for k in 0..4 {
    is_candidate = (((slots[k] ^ hash) & hash_bits) == 0) | (slots[k] == 0)
    found |= if is_candidate { u64(1) << k } else { 0 }
  }

  found
}

// Returns the slot of the address that matches, or else the free slot where it belongs.
pub inline fn Table.find(self, hash: u64, matches: fn(Int) -> Bool) -> Int {
  claim terminates

  // The search can't go past a bucket that has a free slot, and there's always one.
  spec free = @slots.find(0) else -1
  prove 0 <= free and @slots[free] == 0
  spec (last, lane) = (free - free % bucket_size, free % bucket_size)
  prove is_bucket(last, @slots.size)

  var first = @home(hash), left = @candidates(first, hash)
  loop {
    decreases (distance(first, last, @slots.size), left)
    invariant is_bucket(first, @slots.size) and left < 256
    invariant first != last or (left >> lane) & 1 == 1

    if left == 0 {
      prove first != last
      first = @bucket_after(first)
      left = @candidates(first, hash)
      continue
    }

    slot = first + left.trailing_zeros()
    if @slots[slot] == 0 or matches(@address(slot)) { return slot }
    prove left & (left - 1) < left
    left &= left - 1
  }
}

// Returns the first address that has this hash, which may not be a match, or else 0.
pub inline fn Table.guess(self, hash: u64) -> Int { @address(@find(hash, _ => true)) }

// Returns 0 for a free slot.
pub inline fn Table.address(self, slot: Int) -> Int { Int.wrap(@slots[slot] & @address_mask) }

inline fn Table.is_full(self) -> Bool { @size * 5 >= @slots.size * 4 }

// Fills the free slot that `find` has just returned.
internal inline fn Table.fill(edit self, slot: Int, hash: u64, address: Size) {
  require address > 0
  proved require @has_slot(slot)
  claim never panics
  claim every other: Int {
    @addresses.has(other) == (other == address or (old @addresses).has(other))
  }

  // Each bit of hash that's lost doubles the false matches, so none goes unless an address needs
  // it.
  claim @address_mask == old @address_mask or @address_mask / 2 < address

  var free = slot
  if u64(address) > @address_mask or @is_full() {
    @make_room(address)
    free = @find(hash, _ => false)
  }

  @slots[free] = (hash & ~@address_mask) | u64(address)
  prove @slots[free] & @address_mask == address
  @size += 1
  @addresses = proof_only(@addresses.with_key(address))
}

// Doubles the table if it's full, and gives up bits of each hash if this address needs them.
fn Table.make_room(edit self, address: Size) {
  claim never panics
  claim address <= @address_mask and @size + 1 < @slots.size
  claim @address_mask == old @address_mask or @address_mask / 2 < address
  claim terminates

  var mask = @address_mask
  while u64(address) > mask {
    decreases u64.max_value() - mask
    invariant is_mask(mask) and mask >= @address_mask
    invariant mask == @address_mask or mask / 2 < address

    mask = 2 * mask + 1
  }

  // Nothing has to move while the bits that choose a bucket are kept.
  kept = ~mask | @address_mask
  if not @is_full() and (mask >> @shift) == 0 {
    for done, edit slot in @slots {
      invariant every at, other in @slots {
        is_one_of(other, if at < done { mask } else { @address_mask }, @addresses)
      }

      prove (slot & kept) & mask == slot & @address_mask
      slot &= kept
    }

    @address_mask = mask
    return
  }

  prove @shift > 8 by { cases @shift }
  shift: Shift = @shift - Int(@is_full())
  var slots = List.filled(bucket_size << (64 - shift), u64(0))
  var counts = List.filled(slots.size / bucket_size, u8(0))
  prove slots.size == counts.size * bucket_size and counts.size > 0 by { cases shift }
  for done, entry in @slots {
    invariant slots.count(slot => slot != 0)
      <= counts.sum()
      <= @slots[..done].count(slot => slot != 0)
    invariant every count in counts { count <= bucket_size }
    invariant every at, slot in slots {
      is_one_of(slot, mask, @addresses)
        and (slot == 0 or at % bucket_size < counts[at / bucket_size])
    }

    // A free slot is copied too, and takes no room, since that's faster than a branch.
    var bucket = home_bucket(entry, mask, shift)
    spec roomy = counts.find_where(count => count < bucket_size) else -1
    prove counts.sum() < counts.size * bucket_size
    prove roomy >= 0
    while (counts[bucket] == bucket_size) & (entry != 0) {
      decreases distance(bucket, roomy, counts.size)
      invariant 0 <= bucket < counts.size

      prove (bucket + 1) & (counts.size - 1)
          == if bucket + 1 == counts.size { 0 } else { bucket + 1 } by {
        cases shift
      }

      bucket = (bucket + 1) & (counts.size - 1)
    }

    prove (entry & kept) & mask == entry & @address_mask
    slots[bucket * bucket_size + Int(counts[bucket] & 7)] |= entry & kept
    counts[bucket] += u8(Int(entry != 0))
  }

  (@slots, @address_mask, @shift) = (slots, mask, shift)
}
