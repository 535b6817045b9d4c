// Turns batches of keys, whose tails have been stored, into forks.
//
// Only the forks on the last key's path can still change. When the next key leaves that path, those
// below the turn are closed, deepest first. Until then an arrow holds the least whole number that
// lies beyond it. Closing a fork subtracts the least of those from all its amounts and hands it to
// the arrow above, which is how shared amounts move toward the start.
//
// A fork with few keys beyond it goes in the lower layer, and the rest go in the upper one, which
// is a small part of the map. In each, a fork comes just after those beyond it. So a lookup can
// fetch the last few upper forks on its path together, and then all the lower ones. Forks that
// behave alike have as many keys, so they're in the same layer.
import ./batch as batches { Batch, Key, above_root }
import ./drafts as open_forks { Draft, Loose, Written, are_right, are_right_with, is_far_fork }
import ./entries { Entry, number_in, turns_from }
import ./fork_registry { ForkRegistry, Stored }
import ./forks { Arrow }
import ./graph { Graph }
import ./hashes { Hasher }
import ./targets

part proofs/fork_stage

const most_lower_keys = 128

// What a key needs is fetched for this many keys at a time.
const lookahead = 32

// It has how many keys had come before its first, and how many bytes each layer had then.
type OpenFork {
  depth: Int,
  first_item: Int,
  first_key: Int,
  lower_start: Size,
  upper_start: Size,
  is_final: Bool,
}

const no_fork = OpenFork {
  depth: above_root,
  first_item: 0,
  first_key: 0,
  lower_start: 0,
  upper_start: 0,
  is_final: false,
}

const no_arrow = Arrow { label: 0, amount: 0, target: targets.leaf }

// The index of the deepest open fork, and how many items are in use.
type Top { deepest: Int, items: Int }

pub type ForkStage {
  lower: ForkRegistry,
  upper: ForkRegistry,
  key_count: Int,
  // These are stacks, with spare items on top so that a push needs no branch. The first open fork
  // is above the root, and gets the arrow into it.
  open: List<OpenFork>,
  // The open forks' arrows, after an item for its ending where a fork has one. Their targets are as
  // the lower layer sees them.
  items: List<Arrow>,
  top: Top,
  drafts: ProofOnly<List<Draft>> = proof_only([]),
  pub readonly entries: ProofOnly<List<Entry>> = proof_only([]),
  // The pieces that its tails are in.
  pub readonly pieces: ProofOnly<List<u8>> = proof_only([]),
}

// Whether its forks, open and stored, give each of its entries its number, and other keys none.
pub spec fn ForkStage.is_sound(self) -> Bool { @is_sound_at(@top) and @key_count == @entries.size }

// The last key's turn.
pub spec fn ForkStage.turn(self) -> Int { @open.get(@top.deepest)?.depth else above_root }

pub spec fn ForkStage.header(self) -> [u8] { @lower.written().first_items(forks.first_address) }

// Whether a batch comes next, and has had its tails stored.
pub spec fn ForkStage.can_take(self, batch: Batch) -> Bool {
  @is_sound()
    and batch.is_sound()
    and batch.follows(@entries, @turn())
    and batch.tails.size == batch.keys.size - 1
    and batches.all_fit(batch.keys, batch.text.size - 16)
    and batch.pieces.starts_with(@pieces)
    and batch.has_tails_in(batch.pieces)
}

pub fn ForkStage.new(take header: List<u8>, hasher: Hasher) -> ForkStage {
  require header.size == forks.first_address
  claim result.is_sound() and result.turn() == above_root and result.header() == old header
  claim result.entries.is_empty() and result.pieces.is_empty()

  ForkStage {
    lower: ForkRegistry(header, hasher),
    upper: ForkRegistry(List.filled(forks.first_address, u8(0)), hasher),
    key_count: 0,
    open: [no_fork],
    items: [],
    top: Top { deepest: 0, items: 0 },
  }
}

// Returns the header and the forks, and the root. An empty map's root is the leaf.
internal fn ForkStage.finish(take self) -> (List<u8>, Stored) {
  proved require @is_sound() and @turn() == above_root
  claim never panics
  claim result.0.starts_with((old self).header())
  claim every graph: Graph {
    (bytes, top) = result
    if graph.pieces_start == bytes.size
        and graph.bytes.starts_with(bytes)
        and graph.tails().begin_with(old @pieces)
        and graph.root == targets.relative_to(top.target, bytes.size)
        and graph.root_amount == top.amount
        and not (old @entries).is_empty() {
      every key: List<u8> { graph.number_of(key) == number_in(old @entries, key) }
    }
  } by {
    spec (seen, address) =
      (targets.crossed((old @items)[0].target), graph.pieces_start - old @lower.size)
    if targets.is_near_fork(seen) { moved_together(seen, address, old @lower.size) }
    targets.relative_stands_for(seen, address)
    open_forks.finish((old self).written(), old @entries, (old @items)[0], graph)
  }

  prove @drafts.is_empty() and @top.items == Int(not @entries.is_empty())
  root = if @top.items == 0 { no_arrow } else { @items[0] }
  prove @entries.is_empty()
    or are_right_with(@written(), [], Loose { path: [], arrow: root }, @entries)

  // The root is seen from the end of the upper layer, which goes after the lower one.
  var bytes = (take @lower).into_bytes(), target = targets.crossed(root.target)
  if targets.is_near_fork(target) { target += u64(bytes.size) << targets.fork_address_shift }
  if @upper.size > forks.first_address { bytes.append((take @upper).into_bytes()) }
  (bytes, Stored { target, amount: root.amount })
}

internal simd fn ForkStage.store(edit self, batch: Batch) {
  proved require @can_take(batch)
  claim never panics
  claim terminates
  claim @is_sound() and @entries == batch.entries and @turn() == batch.keys.last()?.turn
  claim batch.pieces.starts_with(@pieces) and @header() == (old self).header()

  text = batch.text[..]
  var top = @top
  for i, tail in batch.tails {
    invariant @is_sound_at(top) and @entries == batch.entries[..batch.first() + i]
    invariant @open[top.deepest].depth == batch.keys[i].turn
    invariant batch.pieces.starts_with(@pieces)
      and @lower.written().starts_with((old @lower).written())

    spec (open, items) = (@open[..=top.deepest], @items[..top.items])
    if i % lookahead == 0 { @prefetch(batch, i) }
    if top.deepest + 2 > @open.size or top.items + 1 > @items.size {
      @open.grow_to(top.deepest + 8, no_fork)
      @items.grow_to(top.items + 32, no_arrow)
    }

    prove @open[..=top.deepest] == open and @items[..top.items] == items and batch.has_entry(i)
    (before, key) = (batch.keys[i], batch.keys[i + 1])
    batch.prefetch_after(i)
    @add_key(edit top, text, before, key, tail.target, @key_count + i, batch.pieces)

    var depth = max(before.turn, key.turn)
    while depth > key.turn {
      decreases depth + 1
      invariant @is_sound_at(top) and @entries == batch.entries[..batch.first() + i + 1]
      invariant @open[top.deepest].depth == depth
        and key.turn <= depth <= max(before.turn, key.turn)
      invariant batch.pieces == @pieces and @lower.written().starts_with((old @lower).written())

      depth = @close_deepest(edit top, text, before.end, key, tail.fork_hash, @key_count + i)
    }
  }

  @top = top
  @key_count += batch.tails.size
}

// Gives a key's last fork an item for it, and first opens that fork if it's new.
inline fn ForkStage.add_key(
  edit self,
  edit top: Top,
  text: [u8],
  before: Key,
  key: Key,
  tail: u64,
  index: Int,
  pieces: ProofOnly<List<u8>>,
) {
  proved require @is_sound_at(top),
    top.deepest + 2 <= @open.size,
    top.items < @items.size,
    index == @entries.size
  proved require key.fits(before, text.size - 1) and @open[top.deepest].depth == before.turn
  spec entry = Entry { key: text[before.end..key.end], number: key.number }
  proved require if @entries.last() is some(last) {
    turns_from(last.key, entry.key, before.turn)
  } else {
    before.turn == above_root
  }

  proved require pieces.starts_with(@pieces)
    and batches.is_stored(tail, batches.tail_after(text, [before, key], 0), pieces)
  claim never panics
  claim @is_sound_at(top)
    and @entries == old @entries + [entry]
    and @pieces == pieces
    and @open[top.deepest].depth == max(before.turn, key.turn)

  spec (open, items) = (@open[..=top.deepest], @items[..top.items])
  depth = max(before.turn, key.turn)
  fork = OpenFork {
    depth,
    first_item: top.items,
    first_key: index,
    lower_start: @lower.size,
    upper_start: @upper.size,
    is_final: before.end + depth == key.end,
  }

  item = Arrow { label: text[before.end + depth], amount: key.number, target: tail }
  @open[top.deepest + 1] = fork
  top.deepest += Int(key.turn > before.turn)
  @items[top.items] = item
  top.items += 1

  @pieces = pieces
  proof {
    turn_off((old self).written(), @written(), open, items, @drafts, @entries, entry.key)
    if fork.is_final {
      open_forks.add_ending(@written(), @drafts, @entries, entry, item)
    } else {
      open_forks.add_tail(@written(), @drafts, @entries, entry, Loose {
        path: entry.key[..depth + 1],
        arrow: item,
      })
    }

    join(@written(), open, items, @drafts, @entries + [entry], fork, item)
    prove @open[..=top.deepest] == if key.turn > before.turn { open + [fork] } else { open }
  }

  @drafts = proof_only(joined(@drafts, entry.key, depth, item))
  @entries = proof_only(@entries + [entry])
}

// Stores the deepest fork of the key at `start`, and gives the fork above it an arrow to that.
// Returns the depth of the fork that got the arrow.
inline fn ForkStage.close_deepest(
  edit self,
  edit top: Top,
  text: [u8],
  start: Int,
  key: Key,
  tails_hash: u64,
  index: Int,
) -> Int {
  proved require @is_sound_at(top)
    and 8 <= start <= key.end <= text.size - 16
    and 0 <= index == @entries.size - 1
    and @entries[index].key == text[start..key.end]
    and above_root <= key.turn < @open[top.deepest].depth < key.end - start
  claim never panics
  claim terminates
  claim @is_sound_at(top)
    and @open[top.deepest].depth == result
    and key.turn <= result < (old @open)[old top.deepest].depth
  claim @lower.written().starts_with((old @lower).written())

  proof can_close(@written(), @open[..=top.deepest], @items[..top.items], @drafts, @entries)
  fork = @open[top.deepest]
  above = @open[top.deepest - 1].depth
  depth = max(above, key.turn)
  (row_start, row_end) = (start + depth + 1, start + fork.depth)
  spec (open, items) = (@open[..top.deepest], @items[..fork.first_item])
  spec (draft, drafts) = (@drafts[top.deepest - 1], @drafts[..top.deepest - 1])
  prove draft.items == @items[fork.first_item..top.items]
    and draft.path[depth + 1..] == text[row_start..row_end]
  prove every item in draft.items { is_known(item.target, @lower, @upper) }

  is_lower = index - fork.first_key < most_lower_keys
  stored = if is_lower {
    own = @items[fork.first_item..top.items]
    @lower.store(text, row_start, row_end, fork.is_final, own, tails_hash, fork.lower_start)
  } else {
    store_upper(
      edit @upper,
      text,
      row_start,
      row_end,
      fork,
      edit @items[fork.first_item..top.items],
    )
  }

  // If the next key turns off between this fork and the one above, a new fork takes its place.
  item = Arrow { label: text[start + depth], amount: stored.amount, target: stored.target }
  @open[top.deepest].depth = key.turn
  @open[top.deepest].is_final = false
  top.deepest -= Int(above >= key.turn)
  @items[fork.first_item] = item
  top.items = fork.first_item + 1

  proof {
    spec loose = Loose { path: text[start..key.end][..depth + 1], arrow: item }
    if is_lower {
      open_forks.stored_in_lower(@written(), draft, loose)
    } else {
      open_forks.stored_in_upper(@written(), draft, loose)
    }

    open_forks.close_fork((old self).written(), @written(), drafts, @entries, draft, loose)
    spec next = OpenFork { ..fork, depth, is_final: false }
    join(@written(), open, items, drafts, @entries, next, item)
    prove @items[..top.items] == items + [item]
  }

  @drafts = proof_only(joined(drafts, text[start..key.end], depth, item))
  depth
}

simd fn store_upper(
  edit upper: ForkRegistry,
  text: [u8],
  row_start: Int,
  row_end: Int,
  fork: OpenFork,
  edit items: [Arrow],
) -> Stored {
  proved require 8 <= row_start <= row_end <= text.size - 16,
    upper.can_take(fork.is_final, open_forks.crossed(items))
  claim never panics
  claim terminates
  claim upper.grew_from(old upper)
    and is_far_fork(result.target)
    and upper.knows(targets.crossed(result.target))
  claim fork_registry.is_state(
    upper.written(),
    targets.crossed(result.target),
    result.amount,
    text[row_start..row_end],
    fork.is_final,
    open_forks.crossed(old items),
  )

  for edit item in items { item.target = targets.crossed(item.target) }
  prove items == open_forks.crossed(old items)
  least = forks.Extremes.of(items).least_amount
  hash = fork_registry.hash_of(upper.hasher, fork.is_final, items, least)
  stored = upper.store(text, row_start, row_end, fork.is_final, items, hash, fork.upper_start)
  Stored { ..stored, target: targets.crossed(stored.target) }
}

// Starts to fetch the slots for the keys two steps ahead, and the forks for those one step ahead.
simd fn ForkStage.prefetch(self, batch: Batch, now: Int) {
  var hashes = [u64(0); lookahead]
  far = list_hashes(batch, now + 2 * lookahead, edit hashes)
  for hash in hashes[..far] { @lower.prefetch_slot(hash) }
  near = list_hashes(batch, now + lookahead, edit hashes)
  for hash in hashes[..near] { @lower.prefetch_fork(hash) }
}

inline fn list_hashes(batch: Batch, first: Int, edit hashes: [u64; lookahead]) -> Int {
  var count = 0
  for tail in batch.tails[min(first, batch.tails.size)..].first_items(lookahead) {
    hashes[count] = tail.fork_hash
    count += Int(tail.fork_hash != 0)
  }

  count
}
