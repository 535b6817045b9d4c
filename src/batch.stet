// Keys that wait to be stored together. Their tails are stored first, and then their forks.
//
// A key's *turn* is how many bytes it shares with the next key. Its last fork is at its own turn or
// that of the key before, whichever is deeper, and its tail is what follows that fork's arrow.
import ./table { mix }
import ./tail_registry { Search, TailRegistry }

// The turn of the last key, and the depth of the arrow into the root.
pub const above_root = -1

// Whole words and vectors are read around a key, so the text has this much before its first key.
const lead = 8
const trail = 16

// So few searches run together that their slots and pieces stay in the cache until they're used.
const search_group = 512

// A key ends at `end` in the text, and starts where the one before it ends.
pub data Key { end: Int, turn: Int, number: u64 }

// A key's tail, and the hash of its last fork if that's complete and leads only to tails, or
// else 0.
pub data Tail { target: u64, fork_hash: u64 }

pub data Batch {
  // The first of these stands for the key before the batch, and has no text.
  keys: List<Key>,
  text: List<u8>,
  // There's one for each key after the first, once they've been stored.
  tails: List<Tail>,
}

pub fn Batch.new() -> Batch {
  keys = [Key { end: lead, turn: above_root, number: 0 }].list()
  Batch { keys, text: List.filled(lead, u8(0)), tails: [] }
}

// Empties the batch, so that it can take the keys after this one.
pub fn Batch.restart_after(edit self, key: Key) {
  @keys.clear()
  @keys.push(Key { ..key, end: lead })
  @text.truncate(lead)
}

// Stores the tails of one batch after another.
pub type TailStage {
  registry: TailRegistry,
  searches: List<Search>,
  // The hash of the arrows so far of the last key's last fork.
  hash: u64,
}

pub fn TailStage.new() -> TailStage {
  TailStage { registry: TailRegistry(), searches: [], hash: 0 }
}

pub fn TailStage.into_bytes(take self) -> List<u8> { (take @registry).into_bytes() }

pub fn TailStage.store(edit self, edit batch: Batch) {
  batch.text.grow_by(trail, 0)
  batch.tails.grow_to(batch.keys.size - 1, Tail { target: 0, fork_hash: 0 })
  batch.tails.truncate(batch.keys.size - 1)
  @searches.grow_to(min(batch.tails.size, search_group), Search { start: 0, end: 0, target: 0 })

  for first in 0..batch.tails.size by search_group {
    count = min(search_group, batch.tails.size - first)
    keys = batch.keys[first..first + count + 1]
    begin_searches(batch.text, keys, edit @searches[..count])
    @registry.store(batch.text, edit @searches[..count])
    @hash = hash_forks(
      batch.text,
      keys,
      @searches[..count],
      @hash,
      edit batch.tails[first..first + count],
    )
  }
}

simd fn begin_searches(text: [u8], keys: [Key], edit searches: [Search]) {
  require keys.size == searches.size + 1

  for i in 0..searches.size {
    start = keys[i].end + max(keys[i].turn, keys[i + 1].turn) + 1
    searches[i] = Search(text, min(start, keys[i + 1].end), keys[i + 1].end)
  }
}

// A fork that leads only to tails has one key for each arrow, so its hash can be gathered key by
// key. It takes in the step from each number to the next, which doesn't depend on what they share.
simd fn hash_forks(
  text: [u8],
  keys: [Key],
  searches: [Search],
  so_far: u64,
  edit tails: [Tail],
) -> u64 {
  require keys.size == searches.size + 1, tails.size == searches.size

  var hash = so_far
  for i, search in searches {
    before = keys[i]
    key = keys[i + 1]
    label_at = before.end + max(before.turn, key.turn)
    label = (u64(text[label_at]) + 1) * u64(Int(label_at < key.end))
    if_continued = u64(0) -% u64(Int(key.turn <= before.turn))
    earlier = (hash +% key.number -% before.number) & if_continued
    hash = mix(earlier, (search.target <<% 9) | label)
    tails[i] = Tail { target: search.target, fork_hash: hash * u64(Int(key.turn < before.turn)) }
  }

  hash
}
