// Gives a map's keys one at a time, from the batches that a walk lists.
import ./graph { Graph }
import ./tails
import ./targets { BadState }
import ./version1/scan as old_scans
import ./walk { Walk, largest_batch }

// A scan with no end may be dropped after a key or two, so its batches start small and then double.
const first_open_batch = 8
const first_batch = 64

const usual_key_size = 128

pub data Entry { key: List<u8>, number: u64 }

// One end of a range. Its key needn't be in the map.
pub type Bound = unbounded | including([u8]) | excluding([u8])

// Call `advance` and then read `key` and `number`, which allocates nothing for each key. Or loop
// over the scan with `for`, which gives entries that can be kept.
pub type Scan {
  // These two mean something only after `advance` has returned true.
  pub readonly key: List<u8> = [],
  pub readonly number: u64 = 0,
  walk: Walk,
  // The walk's keys from `next_key` on are still to be given. Those before `plain_end` are sure to
  // be in the range.
  next_key: Int = 0,
  plain_end: Int = 0,
  batch_size: Size = first_open_batch,
  // The walk's first key is left out if it's before this.
  low: List<u8>? = none,
  failure: BadState? = none,
  // A map of version 1 is read by this, and has a walk with no keys.
  old_scan: Box<old_scans.Scan>? = none,
}
  claim 0 <= @next_key <= @walk.count() and @plain_end <= @walk.count()
  claim 1 <= @batch_size <= largest_batch

internal fn empty() -> Scan { Scan { walk: Walk.empty() } }

internal fn of_old(take scan: old_scans.Scan) -> Scan {
  Scan { walk: Walk.empty(), old_scan: Box.of(scan) }
}

internal fn begin(graph: Graph) -> Scan { Scan { walk: Walk(graph) } }

// Scans the keys from `low` on, and stops before `end`. The map's size only says how much room to
// make.
internal fn begin_range(graph: Graph, map_size: Size, low: [u8], take end: List<u8>?) -> Scan
    fails BadState {
  from graph

  batch_size = min(if end is none { first_open_batch } else { first_batch }, map_size + 1)
  var scan = Scan { walk: Walk.between(graph, low, end, batch_size), batch_size }
  if scan.walk.starts_at_tail() { scan.low = copy low }
  scan.key.reserve(usual_key_size)
  scan
}

// Returns the very next key in byte order.
internal fn successor(key: [u8]) -> List<u8> { concat([key, [0]]) }

// Returns the first key after all those that have this prefix, or none if they go on to the end.
internal fn prefix_end(prefix: [u8]) -> List<u8>? {
  at = try prefix.find_last_where(byte => byte < 0xff)
  var end = copy prefix[..=at]
  end[at] += 1
  end
}

// Moves to the next key, or returns false if there's none. Once it has failed it always does, so
// that a scan never seems complete with keys missing.
pub inline fn Scan.advance(edit self) -> Bool fails BadState {
  claim never panics
  claim terminates

  if @next_key < @plain_end and not targets.is_piece(@walk.keys[@next_key].tail) {
    tails.spell_short(@take_listed(), edit @key)
    return true
  }

  @advance_with_care()
}

// Returns the key's first 16 bytes as two big-endian numbers, padded with zeros.
internal inline fn Scan.first_words(edit self) -> (u64, u64) {
  size = @key.size
  @key.extend([u8(0); 16])
  both = (@key.load_be64(0), @key.load_be64(8))
  @key.truncate(size)
  both
}

// Moves to the next listed key, all but its tail, which it returns.
inline fn Scan.take_listed(edit self) -> u64 {
  proved require @next_key < @walk.count()

  listed = @walk.keys[@next_key]
  @next_key += 1
  @number = listed.number

  // Copying a fixed size and cutting it down is faster than copying the exact size.
  size = listed.end - listed.start
  @key.truncate(listed.shared)
  @key.extend(@walk.text[listed.start..listed.start + 32])
  if size > 32 { @key.extend(@walk.text[listed.start + 32..listed.end]) }
  @key.truncate(listed.shared + size)
  listed.tail
}

fn Scan.advance_with_care(edit self) -> Bool fails BadState {
  if edit @old_scan is some(scan) {
    if not scan.advance() { return false }
    @key.clear()
    @key.extend(scan.key)
    @number = scan.number
    return true
  }

  if @failure is some(failure) { fail failure }
  has_key = @find_next() catch failure {
    @failure = failure
    @plain_end = 0
    fail failure
  }

  has_key
}

inline fn Scan.find_next(edit self) -> Bool fails BadState {
  loop {
    decreases (Int(@low is not none), Int(@next_key == @walk.count() and not @walk.has_ended()))

    if @next_key == @walk.count() {
      if @walk.failure is some(failure) { fail failure }
      if @walk.has_ended() { return false }
      @walk.list_keys(@batch_size)
      @batch_size = min(2 * @batch_size, largest_batch)
      @next_key = 0
      @plain_end = @walk.count() - 1
      continue
    }

    tail = @take_listed()
    @walk.graph.tails().spell(tail, edit @key)
    if @low.take() is some(low) and @key.less(low) { continue }
    return @next_key < @walk.count() or not @walk.is_past_end(@key)
  }
}

pub Scan is Iterator {
  fn next(edit self) -> Entry? fails BadState {
    if @advance() { Entry { key: @key, number: @number } } else { none }
  }
}
