// Turns batches of keys, whose tails have been stored, into forks.
//
// Only the forks on the last key's path can still change. When the next key leaves that path, those
// below the turn are closed, deepest first. Until then an arrow holds the least whole number that
// lies beyond it. Closing a fork subtracts the least of those from all its amounts and hands it to
// the arrow above, which is how shared amounts move toward the start.
//
// A fork with few keys beyond it goes in the lower layer, and the rest go in the upper one, which
// is a small part of the map. In each, a fork comes just after those beyond it. So a lookup can
// fetch the last few upper forks on its path together, and then all the lower ones. Forks that
// behave alike have as many keys, so they're in the same layer.
import ./batch { Batch, above_root }
import ./fork_registry { ForkRegistry, Stored }
import ./forks { Arrow }
import ./targets

const most_lower_keys = 128

// What a key needs is fetched for this many keys at a time.
const lookahead = 32

// It has how many keys had come before its first, and how many bytes each layer had then.
type OpenFork {
  depth: Int,
  first_item: Int,
  first_key: Int,
  lower_start: Size,
  upper_start: Size,
  is_final: Bool,
}

const no_fork = OpenFork {
  depth: above_root,
  first_item: 0,
  first_key: 0,
  lower_start: 0,
  upper_start: 0,
  is_final: false,
}

const no_arrow = Arrow { label: 0, amount: 0, target: targets.leaf }

pub type ForkStage {
  lower: ForkRegistry,
  upper: ForkRegistry,
  key_count: Int,
  // These are stacks, with spare items on top so that a push needs no branch. The first open fork
  // is above the root, and gets the arrow into it.
  open: List<OpenFork>,
  deepest: Int,
  // The open forks' arrows, after an item for its ending where a fork has one. Their targets are as
  // the lower layer sees them.
  items: List<Arrow>,
  item_count: Int,
}

pub fn ForkStage.new(take header: List<u8>) -> ForkStage {
  require header.size == forks.first_address

  ForkStage {
    lower: ForkRegistry(header),
    upper: ForkRegistry(List.filled(forks.first_address, u8(0))),
    key_count: 0,
    open: [no_fork],
    deepest: 0,
    items: [],
    item_count: 0,
  }
}

// Returns the header and the forks, and the root. An empty map's root is the leaf.
pub fn ForkStage.finish(take self) -> (List<u8>, Stored) {
  root = @items.first() else no_arrow

  // The root is seen from the end of the upper layer, which goes after the lower one.
  var bytes = (take @lower).into_bytes(), target = targets.crossed(root.target)
  if targets.is_near_fork(target) { target += u64(bytes.size) << targets.fork_address_shift }
  if @upper.size > forks.first_address { bytes.append((take @upper).into_bytes()) }
  (bytes, Stored { target, amount: root.amount })
}

pub simd fn ForkStage.store(edit self, batch: Batch) {
  text = batch.text[..]
  var deepest = @deepest, count = @item_count
  for i, tail in batch.tails {
    if i % lookahead == 0 { @prefetch(batch, i) }
    if deepest + 2 > @open.size or count + 1 > @items.size {
      @open.grow_to(deepest + 8, no_fork)
      @items.grow_to(count + 32, no_arrow)
    }

    start = batch.keys[i].end
    key = batch.keys[i + 1]
    batch.prefetch_after(i)
    depth = max(batch.keys[i].turn, key.turn)
    is_final = start + depth == key.end
    @open[deepest + 1] = OpenFork {
      depth,
      first_item: count,
      first_key: @key_count + i,
      lower_start: @lower.size,
      upper_start: @upper.size,
      is_final,
    }

    deepest += Int(key.turn > batch.keys[i].turn)
    @items[count] = Arrow { label: text[start + depth], amount: key.number, target: tail.target }
    count += 1

    var fork_depth = depth
    while fork_depth > key.turn {
      fork = @open[deepest]
      above = @open[deepest - 1].depth
      fork_depth = max(above, key.turn)
      (row_start, row_end) = (start + fork_depth + 1, start + fork.depth)
      stored = if @key_count + i - fork.first_key < most_lower_keys {
        items = @items[fork.first_item..count]
        @lower.store(
          text, row_start, row_end, fork.is_final, items, tail.fork_hash, fork.lower_start,
        )
      } else {
        store_upper(
          edit @upper,
          text,
          row_start,
          row_end,
          fork,
          edit @items[fork.first_item..count],
        )
      }

      // If the next key turns off between this fork and the one above, a new fork takes its place.
      @open[deepest].depth = key.turn
      @open[deepest].is_final = false
      deepest -= Int(above >= key.turn)
      label = text[start + fork_depth]
      @items[fork.first_item] = Arrow { label, amount: stored.amount, target: stored.target }
      count = fork.first_item + 1
    }
  }

  @deepest = deepest
  @key_count += batch.tails.size
  @item_count = count
}

simd fn store_upper(
  edit upper: ForkRegistry,
  text: [u8],
  row_start: Int,
  row_end: Int,
  fork: OpenFork,
  edit items: [Arrow],
) -> Stored {
  for edit item in items { item.target = targets.crossed(item.target) }
  hash = fork_registry.hash_of(fork.is_final, items, forks.Extremes.of(items).least_amount)
  stored = upper.store(text, row_start, row_end, fork.is_final, items, hash, fork.upper_start)
  Stored { ..stored, target: targets.crossed(stored.target) }
}

// Starts to fetch the slots for the keys two steps ahead, and the forks for those one step ahead.
simd fn ForkStage.prefetch(self, batch: Batch, now: Int) {
  var hashes = [u64(0); lookahead]
  far = list_hashes(batch, now + 2 * lookahead, edit hashes)
  for hash in hashes[..far] { @lower.prefetch_slot(hash) }
  near = list_hashes(batch, now + lookahead, edit hashes)
  for hash in hashes[..near] { @lower.prefetch_fork(hash) }
}

inline fn list_hashes(batch: Batch, first: Int, edit hashes: [u64; lookahead]) -> Int {
  var count = 0
  for tail in batch.tails[min(first, batch.tails.size)..].first_items(lookahead) {
    hashes[count] = tail.fork_hash
    count += Int(tail.fork_hash != 0)
  }

  count
}
