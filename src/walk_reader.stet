// Reads the keys of a map of version 2 one at a time, from the batches that a walk lists.
//
// Each key is spelled over the one before it, so the caller passes the same `key` to every call.
import ./bad_state { BadState }
import ./frontier { Stop }
import ./graph { Graph }
import ./order
import ./tails
import ./targets
import ./walk as walks { Listed, Walk, largest_batch }

// A scan with no end may be dropped after a key or two, so its batches start small and then double.
const first_open_batch = 8
const first_batch = 64

const usual_key_size = 128

pub type WalkReader {
  pub readonly walk: Walk,
  // The walk's keys from `next_key` on are still to be given. Those before `plain_end` are sure to
  // be in the range.
  next_key: Int = 0,
  plain_end: Int = 0,
  batch_size: Size = first_open_batch,
  // The walk's first key is left out if it's before this.
  low: List<u8>? = none,
}
  claim 0 <= @next_key <= @walk.count() and @plain_end < max(@walk.count(), 1)
  claim 1 <= @batch_size <= largest_batch
  claim @plain_end <= 0 or @low is none

spec fn WalkReader.stop(self) -> Stop { @walk.stop(@next_key) }

inline fn WalkReader.is_spent(self) -> Bool { @next_key == @walk.count() and @walk.has_ended() }

spec fn WalkReader.is_ahead(self, key: [u8]) -> Bool {
  not key.less(@stop().low) and @walk.wanted().is_within(key)
}

// Whether the walk's next key can be spelled over this one, and is left out if it's too early.
spec fn WalkReader.can_spell_over(self, key: [u8]) -> Bool {
  key.starts_with(@stop().key)
    and if @low is some(low) { low == @stop().low } else { not @stop().is_loose }
}

// Whether it can go on from this key, which is the last that it gave. This holds until it fails.
pub spec fn WalkReader.is_sound(self, key: [u8]) -> Bool {
  @can_spell_over(key)
    and (@is_spent() or @stop().low == if @walk.count() == 0 { @walk.low() } else { key + [0] })
}

// Whether a key is in the part of its range that it hasn't passed.
pub spec fn WalkReader.may_give(self, key: [u8]) -> Bool { not @is_spent() and @is_ahead(key) }

// The number that a lookup finds for a key, if it has still to give that key.
pub spec fn WalkReader.owed(self, key: [u8]) -> Int? {
  if @is_ahead(key) { @walk.graph.number_of(key) } else { none }
}

// Whether it has just moved on to this key and number, and left out nothing that it owed. If
// `has_key` is false, it has come to its end instead.
spec fn WalkReader.has_stepped_from(
  self,
  before: WalkReader,
  has_key: Bool,
  given: [u8],
  number: u64,
) -> Bool {
  @is_sound(given)
    and (not has_key or (before.may_give(given) and before.owed(given) == number))
    and every key: List<u8> {
      if has_key and given.less(key) {
        @owed(key) == before.owed(key) and (not @may_give(key) or before.may_give(key))
      } else {
        not @may_give(key)
          and @owed(key) is none
          and (before.owed(key) is none or (has_key and key == given))
      }
    }
}

internal inline fn WalkReader.new(graph: Graph) -> WalkReader { WalkReader { walk: Walk(graph) } }

// Reads the keys from `low` on, and stops before `end`. The map says that it has `size` keys.
internal inline fn WalkReader.between(
  graph: Graph,
  size: Size,
  low: [u8],
  take end: List<u8>?,
) -> WalkReader fails BadState {
  from graph
  claim if succeeds {
    result.is_sound([]) and every key: List<u8> {
      if order.is_in(key, low, old end) {
        result.owed(key) == graph.number_of(key)
      } else {
        result.owed(key) is none and not result.may_give(key)
      }
    }
  }

  batch_size = min(if end is none { first_open_batch } else { first_batch }, size + 1)
  var reader = WalkReader { walk: Walk.between(graph, low, end, batch_size), batch_size }
  if reader.walk.starts_at_tail() { reader.low = copy low }
  reader
}

// Moves to the next key in the range, or returns false if there's none.
internal inline fn WalkReader.advance(edit self, edit key: List<u8>, edit number: u64) -> Bool
    fails BadState {
  proved require @is_sound(key)
  claim never panics
  claim terminates
  claim if succeeds { @has_stepped_from(old self, result, key, number) }

  if @next_key >= @plain_end or targets.is_piece(@walk.keys[@next_key].tail) {
    return @advance_with_care(edit key, edit number)
  }

  proof walks.listed_key_is_next(@walk, @next_key)
  listed = @walk.keys[@next_key]
  (@next_key, number) = (@next_key + 1, listed.number)
  spell_stem(listed, @walk.text, edit key)
  tails.spell_short(listed.tail, edit key)
  true
}

// Does the same at either end of a batch, or for a key whose tail is still in pieces.
fn WalkReader.advance_with_care(edit self, edit key: List<u8>, edit number: u64) -> Bool
    fails BadState {
  proved require @is_sound(key)
  claim never panics
  claim terminates
  claim if succeeds { @has_stepped_from(old self, result, key, number) }

  loop {
    decreases (Int(@low is not none), Int(@next_key == @walk.count() and not @walk.has_ended()))
    invariant @can_spell_over(key) and @walk.wanted() == (old @walk).wanted()
    invariant @stop().low == (old self).stop().low
    invariant if (old self).is_spent() { @is_spent() and @walk.failure == old @walk.failure }

    if @next_key == @walk.count() {
      if @walk.failure is some(failure) { fail failure }
      if @walk.has_ended() {
        proof walks.nothing_is_left(@walk)
        return false
      }

      if key.is_empty() { key.reserve(usual_key_size) }
      @walk.list_keys(@batch_size)
      @batch_size = min(2 * @batch_size, largest_batch)
      (@next_key, @plain_end) = (0, 0)
      continue
    }

    proof walks.listed_key_is_next(@walk, @next_key)
    listed = @walk.keys[@next_key]
    (@next_key, number) = (@next_key + 1, listed.number)
    spell_stem(listed, @walk.text, edit key)
    @walk.graph.tails().spell(listed.tail, edit key)

    prove key == @stop().key
    if @low.take() is some(low) and key.less(low) { continue }
    @plain_end = @walk.count() - 1
    return @next_key < @walk.count() or not @walk.is_past_end(key)
  }
}

// Leaves out the keys before `low`. It never goes back.
internal inline fn WalkReader.skip_to(edit self, low: [u8], key: [u8]) fails BadState {
  proved require @is_sound(key)
  claim never panics
  claim terminates
  claim if succeeds {
    @is_sound(key) and every other: List<u8> {
      (not @may_give(other) or ((old self).may_give(other) and not other.less(low)))
        and @owed(other) == if other.less(low) { none } else { (old self).owed(other) }
    }
  }

  if @is_spent() {
    if @walk.failure is some(failure) { fail failure }
    return
  }

  reached = if @walk.count() == 0 { @walk.low() } else { key }
  proof order.successor_is_next(key, low)
  if not reached.less(low) { return }

  // Another skip may follow after a single step, so the batches start small again.
  (@next_key, @plain_end, @batch_size) = (0, 0, first_open_batch)
  @walk.restart(low, @batch_size)
  @low = if @walk.starts_at_tail() { some(copy low) } else { none }
}

// Turns the key before a listed one into that one, all but its tail.
inline fn spell_stem(listed: Listed, text: [u8], edit key: List<u8>) {
  claim if 0 <= listed.shared <= old key.size and listed.fits(text.size) {
    key == (old key)[..listed.shared] + text[listed.start..listed.end]
  }

  // Copying a fixed size and cutting it down is faster than copying the exact size.
  size = listed.end - listed.start
  key.truncate(listed.shared)
  key.extend(text[listed.start..listed.start + 32])
  if size > 32 { key.extend(text[listed.start + 32..listed.end]) }
  key.truncate(listed.shared + size)
}
