// Keys that wait to be stored together. Their tails are stored first, and then their forks.
//
// A key's *turn* is how many bytes it shares with the next key. Its last fork is at its own turn or
// that of the key before, whichever is deeper, and its tail is what follows that fork's arrow.
import parallel
import ./table { mix }
import ./tail_registry { Search, TailRegistry }

// The turn of the last key, and the depth of the arrow into the root.
pub const above_root = -1

// Whole words and vectors are read around a key, so the text has this much before its first key.
const lead = 8
const trail = 16

// So few searches run together that their slots and pieces stay in the cache until they're used.
const search_group = 512

// A key ends at `end` in the text, and starts where the one before it ends.
pub data Key { end: Int, turn: Int, number: u64 }

// A key's tail, and the hash of its last fork if that's complete and leads only to tails, or
// else 0.
pub data Tail { target: u64, fork_hash: u64 }

pub data Batch {
  // The first of these stands for the key before the batch, and has no text.
  keys: List<Key>,
  text: List<u8>,
  // There's one for each key after the first, once they've been stored.
  tails: List<Tail>,
}

pub fn Batch.new() -> Batch {
  keys = [Key { end: lead, turn: above_root, number: 0 }].list()
  Batch { keys, text: List.filled(lead, u8(0)), tails: [] }
}

// Empties the batch, so that it can take the keys after this one.
pub fn Batch.restart_after(edit self, key: Key) {
  @keys.clear()
  @keys.push(Key { ..key, end: lead })
  @text.truncate(lead)
}

// Starts to fetch the keys after this one, which are often in another core's cache.
pub inline fn Batch.prefetch_after(self, index: Int) {
  @text.prefetch(@keys[index].end + 1024)
  @keys.prefetch(index + 64)
  @tails.prefetch(index + 128)
}

// Stores the tails of one batch after another.
pub type TailStage {
  registry: TailRegistry,
  // The searches of each group of keys that need new pieces.
  unfinished: List<List<Search>>,
  // The hash of the arrows so far of the last key's last fork.
  hash: u64,
}

pub fn TailStage.new() -> TailStage {
  TailStage { registry: TailRegistry(), unfinished: [], hash: 0 }
}

pub fn TailStage.into_bytes(take self) -> List<u8> { (take @registry).into_bytes() }

pub fn TailStage.store(edit self, edit batch: Batch) {
  batch.text.grow_by(trail, 0)
  batch.tails.grow_to(batch.keys.size - 1, Tail { target: 0, fork_hash: 0 })
  batch.tails.truncate(batch.keys.size - 1)
  groups = batch.tails.size.ceil_div(search_group)
  @unfinished.grow_to(groups, [])

  // Most of the work is in matching the pieces that are already there, which changes none of them.
  (text, keys, registry) = (batch.text[..], batch.keys[..], @registry)
  edit tails = batch.tails[..]
  edit unfinished = @unfinished[..groups]
  parallel.each_index(groups, group => {
    edit own = tails.chunk_up_to(group, search_group)
    first = group * search_group
    match_group(registry, text, keys[first..=first + own.size], edit own, edit unfinished[group])
  })

  for group, edit searches in unfinished {
    @registry.store(text, edit searches)
    for search in searches {
      tails[group * search_group + search.index].target = search.target
    }
  }

  @hash = hash_forks(text, keys, @hash, edit tails)
}

// Finds the targets of the tails that are short or already stored, and lists the others' searches.
simd fn match_group(
  registry: TailRegistry,
  text: [u8],
  keys: [Key],
  edit tails: [Tail],
  edit searches: List<Search>,
) {
  require keys.size == tails.size + 1

  searches.grow_to(tails.size, Search { index: 0, start: 0, end: 0, target: 0, hash: 0 })
  var count = 0
  for i in 0..tails.size {
    text.prefetch(keys[i].end + 1024)
    keys.prefetch(i + 48)
    tails.prefetch(i + 64)
    start = keys[i].end + max(keys[i].turn, keys[i + 1].turn) + 1
    search = Search(i, text, min(start, keys[i + 1].end), keys[i + 1].end)
    tails[i].target = search.target
    searches[count] = search
    count += Int(search.is_open())
  }

  registry.match_known(text, edit searches[..count])
  var left = 0
  for i in 0..count {
    search = searches[i]
    tails[search.index].target = search.target
    searches[left] = search
    left += Int(search.is_open())
  }

  searches.truncate(left)
}

// A fork that leads only to tails has one key for each arrow, so its hash can be gathered key by
// key. It takes in the step from each number to the next, which doesn't depend on what they share.
simd fn hash_forks(text: [u8], keys: [Key], so_far: u64, edit tails: [Tail]) -> u64 {
  require keys.size == tails.size + 1

  var hash = so_far
  for i, edit tail in tails {
    before = keys[i]
    key = keys[i + 1]
    label_at = before.end + max(before.turn, key.turn)
    label = (u64(text[label_at]) + 1) * u64(Int(label_at < key.end))
    if_continued = u64(0) -% u64(Int(key.turn <= before.turn))
    earlier = (hash +% key.number -% before.number) & if_continued
    hash = mix(earlier, (tail.target <<% 9) | label)
    tail.fork_hash = hash * u64(Int(key.turn < before.turn))
  }

  hash
}
