// Keys that wait to be stored together. Their tails are stored first, and then their forks.
//
// A key's *turn* is how many bytes it shares with the next key. Its last fork is at its own turn or
// that of the key before, whichever is deeper, and its tail is what follows that fork's arrow.
import parallel
import ./entries { Entry, turns_from }
import ./hashes { Hasher }
import ./tail_registry { TailCursor, TailRegistry }
import ./tails as stored_tails { Tails }

part proofs/batch

// The turn of the last key, and the depth of the arrow into the root.
pub const above_root = -1

// Whole words and vectors are read around a key, so the text has this much before its first key.
pub const lead = 8
const trail = 16

// So few cursors run together that their slots and pieces stay in the cache until they're used.
const cursor_group = 512

// A key ends at `end` in the text, and starts where the one before it ends.
pub data Key { end: Int, turn: Int, number: u64 }

// A key's tail, and the hash of its last fork if that's complete and leads only to tails, or
// else 0.
pub data Tail { target: u64, fork_hash: u64 }

pub data Batch {
  // The first of these stands for the key before the batch, and has no text.
  keys: List<Key>,
  text: List<u8>,
  // There's one for each key after the first, once they've been stored.
  tails: List<Tail>,
  // All the keys up to its last, and the pieces as they were once its tails had been stored.
  entries: ProofOnly<List<Entry>> = proof_only([]),
  pieces: ProofOnly<List<u8>> = proof_only([]),
}

// Whether a key is in the text, and is at least as long as its own turn and the one before it.
pub spec fn Key.fits(self, before: Key, text_size: Int) -> Bool {
  lead <= before.end <= @end <= text_size
    and above_root <= min(before.turn, @turn)
    and before.end + max(before.turn, @turn) <= @end
}

pub spec fn all_fit(keys: [Key], text_size: Int) -> Bool {
  not keys.is_empty() and every i in 0..keys.size - 1 { keys[i + 1].fits(keys[i], text_size) }
}

// How many keys came before the batch.
pub spec fn Batch.first(self) -> Int { @entries.size - (@keys.size - 1) }

pub spec fn Batch.has_entry(self, index: Int) -> Bool {
  at = @first() + index
  if not (0 <= index < @keys.size - 1 and at >= 0) { return false }
  (before, key) = (@keys[index], @keys[index + 1])
  key.fits(before, @text.size)
    and @entries[at] == Entry { key: @text[before.end..key.end], number: key.number }
    and if at == 0 {
      before.turn == above_root
    } else {
      turns_from(@entries[at - 1].key, @entries[at].key, before.turn)
    }
}

// Whether its keys are the last of its entries.
pub spec fn Batch.is_sound(self) -> Bool {
  all_fit(@keys, @text.size)
    and @first() >= 0
    and @entries.size <= 1 << 56
    and every index in 0..@keys.size - 1 { @has_entry(index) }
}

// Whether it comes next after these entries, the last of which had this turn.
pub spec fn Batch.follows(self, earlier: [Entry], turn: Int) -> Bool {
  earlier.is_prefix_of(@entries) and earlier.size == @first() and @keys.first()?.turn == turn
}

// The tail of the key that comes after `keys[index]`.
pub spec fn tail_after(text: [u8], keys: [Key], index: Int) -> [u8] {
  if not (0 <= index < keys.size - 1 and keys[index + 1].fits(keys[index], text.size)) { return [] }
  (before, key) = (keys[index], keys[index + 1])
  text[min(before.end + max(before.turn, key.turn) + 1, key.end)..key.end]
}

// Whether a target is a tail with these labels, whatever is written later.
pub spec fn is_stored(target: u64, labels: [u8], written: [u8]) -> Bool {
  opaque
  stored_tails.is_before(target, written.size) and every pieces: Tails {
    if pieces.begin_with(written) { pieces.labels(target) == labels }
  }
}

pub proof fn stays_stored(target: u64, labels: [u8], written: [u8], more: [u8]) {
  require is_stored(target, labels, written), more.starts_with(written)
  claim is_stored(target, labels, more)
}

pub spec fn Batch.has_tails_in(self, written: [u8]) -> Bool {
  every i, tail in @tails { is_stored(tail.target, tail_after(@text, @keys, i), written) }
}

pub fn Batch.new() -> Batch {
  keys = [Key { end: lead, turn: above_root, number: 0 }].list()
  Batch { keys, text: List.filled(lead, u8(0)), tails: [] }
}

// Adds the key that the text ends with.
internal inline fn Batch.end_key(edit self, turn: Int, number: u64) {
  spec start = (old @keys).last()?.end else 0
  proved require @keys.last() is some(before) and 0 <= before.end <= @text.size

  @keys.push(Key { end: @text.size, turn, number })
  @entries = proof_only(@entries + [Entry { key: @text[start..], number }])
}

// Empties the batch, so that it can take the keys after this one.
pub fn Batch.restart_after(edit self, key: Key) {
  @keys.clear()
  @keys.push(Key { ..key, end: lead })
  @text.truncate(lead)
}

// Starts to fetch the keys after this one, which are often in another core's cache.
pub inline fn Batch.prefetch_after(self, index: Int) {
  @text.prefetch(@keys[index].end + 1024)
  @keys.prefetch(index + 64)
  @tails.prefetch(index + 128)
}

// Stores the tails of one batch after another.
pub type TailStage {
  registry: TailRegistry,
  // The cursors of each group of keys that need new pieces.
  unfinished: List<List<TailCursor>>,
  // The hasher's sum of the arrows so far of the last key's last fork.
  sum: u64,
}

pub fn TailStage.new(hasher: Hasher) -> TailStage {
  TailStage { registry: TailRegistry(hasher), unfinished: [], sum: 0 }
}

pub fn TailStage.into_bytes(take self) -> List<u8> { (take @registry).into_bytes() }

pub spec fn TailStage.written(self) -> [u8] { @registry.bytes }

internal fn TailStage.store(edit self, edit batch: Batch) {
  proved require all_fit(batch.keys, batch.text.size)
  claim never panics
  claim terminates
  claim batch.entries == old batch.entries and batch.pieces == @written()
  claim batch.keys == old batch.keys and batch.tails.size == batch.keys.size - 1
  claim batch.text.starts_with(old batch.text) and batch.text.size == old batch.text.size + trail
  claim @written().starts_with((old self).written()) and batch.has_tails_in(@written())

  batch.text.grow_by(trail, 0)
  batch.tails.grow_to(batch.keys.size - 1, Tail { target: 0, fork_hash: 0 })
  batch.tails.truncate(batch.keys.size - 1)
  groups = batch.tails.size.ceil_div(cursor_group)
  @unfinished.grow_to(groups, [])

  // Most of the work is in matching the pieces that are already there, which changes none of them.
  (text, keys, registry) = (batch.text[..], batch.keys[..], @registry)
  edit tails = batch.tails[..]
  edit unfinished = @unfinished[..groups]
  spec known = @written()
  known_size = registry.bytes.size
  parallel.each_index(groups, group => {
    invariant every done in 0..group {
      is_group_matched(text, keys, tails, done, unfinished[done], known)
    }

    edit own = tails.chunk_up_to(group, cursor_group)
    first = group * cursor_group
    match_group(registry, text, keys[first..=first + own.size], edit own, edit unfinished[group])
  })

  for group, edit cursors in unfinished {
    invariant @written().starts_with(known)
    invariant every later in group..groups {
      is_group_matched(text, keys, tails, later, unfinished[later], known)
    }

    invariant every i in 0..min(group * cursor_group, tails.size) {
      is_stored(tails[i].target, tail_after(text, keys, i), @written())
    }

    spec before = @written()
    spec first = group * cursor_group
    spec end = min(first + cursor_group, tails.size)
    finish_group(
      edit @registry,
      text,
      edit tails.chunk_up_to(group, cursor_group),
      edit cursors,
      known_size,
      proof_only(keys[first..=end]),
      proof_only(known),
    )
    prove every i in 0..end {
      is_stored(tails[i].target, tail_after(text, keys, i), @written())
    } by {
      if i < first {
        stays_stored(tails[i].target, tail_after(text, keys, i), before, @written())
      } else {
        prove tail_after(text, keys, i) == tail_after(text, keys[first..=end], i - first)
      }
    }
  }

  @sum = hash_forks(@registry.hasher, text, keys, @sum, edit tails)
  batch.pieces = proof_only(@written())
}

// Stores the tails that `match_group` left, when only the pieces in `known` had been written.
inline fn finish_group(
  edit registry: TailRegistry,
  text: [u8],
  edit tails: [Tail],
  edit cursors: [TailCursor],
  known_size: Size,
  keys: ProofOnly<List<Key>>,
  known: ProofOnly<List<u8>>,
) {
  proved require registry.bytes.starts_with(known)
    and known.size == known_size
    and are_matched(text, keys, tails, cursors, known)
  claim never panics
  claim terminates
  claim registry.bytes.starts_with(old registry.bytes)
  claim every i, tail in tails {
    is_stored(tail.target, tail_after(text, keys, i), registry.bytes)
  }

  registry.store(text, edit cursors, known_size)
  prove every k, cursor in cursors {
    is_stored(cursor.target, tail_after(text, keys, cursor.index), registry.bytes)
  } by {
    cursor_goes_on(
      (old cursors)[k],
      cursor,
      text,
      tail_after(text, keys, cursor.index),
      known,
      registry.bytes,
    )
  }

  prove every i, tail in tails {
    is_stored(tail.target, tail_after(text, keys, i), registry.bytes)
      or any k in 0..cursors.size { (old cursors)[k].index == i }
  } by {
    if is_stored(tail.target, tail_after(text, keys, i), known) {
      stays_stored(tail.target, tail_after(text, keys, i), known, registry.bytes)
    }
  }

  for done, cursor in cursors {
    invariant every i, tail in tails {
      is_stored(tail.target, tail_after(text, keys, i), registry.bytes)
        or any k in done..cursors.size { (old cursors)[k].index == i }
    }

    tails[cursor.index].target = cursor.target
  }
}

// Finds the targets of the tails that are short or already stored, and lists the others' cursors.
simd fn match_group(
  registry: TailRegistry,
  text: [u8],
  keys: [Key],
  edit tails: [Tail],
  edit cursors: List<TailCursor>,
) {
  require keys.size == tails.size + 1
  proved require all_fit(keys, text.size)
  claim never panics
  claim terminates
  claim are_matched(text, keys, tails, cursors, registry.bytes)

  spec written = registry.bytes
  cursors.grow_to(tails.size, TailCursor { index: 0, start: 0, end: 0, target: 0, hash: 0 })
  var count = 0

  // Where each key's cursor is in the list, or -1 if it needs none.
  spec var places = List<Int>()
  for i in 0..tails.size {
    invariant 0 <= count <= i and places.size == i
    invariant every k in 0..count {
      0 <= cursors[k].index < i
        and places[cursors[k].index] == k
        and cursors[k].is_open()
        and cursors[k].fits(text, written)
        and is_sought(cursors[k], text, tail_after(text, keys, cursors[k].index), written)
    }

    invariant every j, place in places {
      if place < 0 {
        is_stored(tails[j].target, tail_after(text, keys, j), written)
      } else {
        place < count and cursors[place].index == j
      }
    }

    text.prefetch(keys[i].end + 1024)
    keys.prefetch(i + 48)
    tails.prefetch(i + 64)
    start = keys[i].end + max(keys[i].turn, keys[i + 1].turn) + 1
    cursor = TailCursor(i, text, min(start, keys[i + 1].end), keys[i + 1].end)
    tails[i].target = cursor.target
    cursors[count] = cursor
    spec places = places + [if cursor.is_open() { count } else { -1 }]
    count += Int(cursor.is_open())
  }

  spec started = cursors
  registry.match_known(text, edit cursors[..count])
  spec matched = cursors
  prove every k in 0..count {
    labels = tail_after(text, keys, matched[k].index)
    matched[k].index == started[k].index
      and is_sought(matched[k], text, labels, written)
      and (matched[k].is_open() or is_stored(matched[k].target, labels, written))
  } by {
    cursor_goes_on(
      started[k],
      matched[k],
      text,
      tail_after(text, keys, started[k].index),
      written,
      written,
    )
  }

  var left = 0
  for i in 0..count {
    invariant 0 <= left <= i and places.size == tails.size
    invariant every k in i..count { cursors[k] == matched[k] and places[started[k].index] == k }

    invariant every j, place in places {
      if place < 0 {
        is_stored(tails[j].target, tail_after(text, keys, j), written)
      } else {
        (place < left or i <= place < count) and cursors[place].index == j
      }
    }

    cursor = cursors[i]
    tails[cursor.index].target = cursor.target
    cursors[left] = cursor
    spec places = places.with_item_at(cursor.index, if cursor.is_open() { left } else { -1 })
    left += Int(cursor.is_open())
  }

  cursors.truncate(left)
}

// A fork that leads only to tails has one key for each arrow, so its hash can be gathered key by
// key. It takes in the step from each number to the next, which doesn't depend on what they share.
// A step and an arrow are added separately, or a change in one could cancel one in the other.
simd fn hash_forks(
  hasher: Hasher,
  text: [u8],
  keys: [Key],
  so_far: u64,
  edit tails: [Tail],
) -> u64 {
  require keys.size == tails.size + 1
  proved require all_fit(keys, text.size - 1)
  claim never panics
  claim terminates
  claim every i, tail in tails { tail.target == (old tails)[i].target }

  var sum = so_far
  for i, edit tail in tails {
    before = keys[i]
    key = keys[i + 1]
    label_at = before.end + max(before.turn, key.turn)
    label = (u64(text[label_at]) + 1) * u64(Int(label_at < key.end))
    if_continued = u64(0) -% u64(Int(key.turn <= before.turn))
    earlier = hasher.add_step(sum, before.number, key.number) & if_continued
    sum = hasher.add(earlier, (tail.target <<% 9) | label)
    tail.fork_hash = hashes.finish(sum) * u64(Int(key.turn < before.turn))
  }

  sum
}
