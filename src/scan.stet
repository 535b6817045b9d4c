// Gives a map's keys one at a time, from the batches that a walk lists, or as a search finds them.
import ./bad_state { BadState }
import ./frontier { Stop }
import ./graph { Graph }
import ./limits { Allowance, Countdown }
import ./order
import ./query { Query }
import ./search { Search }
import ./tails
import ./targets
import ./version1/scan as old_scans
import ./walk as walks { Listed, Walk, largest_batch }

// A scan with no end may be dropped after a key or two, so its batches start small and then double.
const first_open_batch = 8
const first_batch = 64

const usual_key_size = 128

pub data Entry { key: List<u8>, number: u64 }

// Call `advance` and then read `key` and `number`, which allocates nothing for each key. Or loop
// over the scan with `for`, which gives entries that can be kept.
pub type Scan {
  // These three mean something only after `advance` or `catch_up_to` has returned true.
  pub readonly key: List<u8> = [],
  pub readonly number: u64 = 0,
  // How far the key is from a search's word. It's 0 in any other scan.
  pub readonly distance: Int = 0,
  // Whether its last step gave `key`, and no skip has failed since.
  is_on_key: Bool = false,
  walk: Walk,
  allowance: Allowance,
  // The walk's keys from `next_key` on are still to be given. Those before `plain_end` are sure to
  // be in the range.
  next_key: Int = 0,
  plain_end: Int = 0,
  batch_size: Size = first_open_batch,
  // The walk's first key is left out if it's before this.
  low: List<u8>? = none,
  failure: BadState? = none,
  // A map of version 1 is read by this, and has a walk with no keys.
  old_scan: Box<old_scans.Scan>? = none,
  // A search of either version gets its keys from this, and has such a walk too.
  search: Box<Search>? = none,
}
  claim 0 <= @next_key <= @walk.count() and @plain_end < max(@walk.count(), 1)
  claim 1 <= @batch_size <= largest_batch
  claim @plain_end <= 0
    or (@low is none and @failure is none and @old_scan is none and @search is none)
  claim if @search is some(search) {
    @old_scan is none and (@failure is not none or search.is_sound())
  }
  claim if @failure is none and @old_scan is none and @search is none {
    stop = @walk.stop(@next_key)
    @key.starts_with(stop.key)
      and if @low is some(low) { low == stop.low } else { not stop.is_loose }
  }
  claim if @failure is none and @old_scan is none and @search is none and not @is_spent() {
    @stop().low == if @walk.count() == 0 { @walk.low() } else { @key + [0] }
  }
  claim if @is_on_key { @key.size <= @longest_key() }

// The most keys that it can still give, whatever its map's bytes are.
pub spec fn Scan.most_left(self) -> Int { @allowance.keys.left }

pub spec fn Scan.longest_key(self) -> Int { @allowance.longest_key }

spec fn Scan.stop(self) -> Stop { @walk.stop(@next_key) }

spec fn Scan.is_spent(self) -> Bool { @next_key == @walk.count() and @walk.has_ended() }

spec fn Scan.is_ahead(self, key: [u8]) -> Bool {
  not key.less(@stop().low) and @walk.wanted().is_within(key)
}

// Whether a key is in the part of its range that the scan hasn't passed. There's no such part once
// the scan has ended or failed.
internal spec fn Scan.may_give(self, key: [u8]) -> Bool {
  opaque
  if @failure is not none { return false }
  if @old_scan is some(scan) { return scan.may_give(key) }
  if @search is some(search) { return search.may_give(key) }
  not @is_spent() and @is_ahead(key)
}

// The number that a lookup finds for a key, if the scan has still to give that key. This leaves out
// maps of version 1.
internal spec fn Scan.owed(self, key: [u8]) -> Int? {
  opaque
  if @search is some(search) { return search.owed(key) }
  if not @is_old() and @is_ahead(key) { @walk.graph.number_of(key) } else { none }
}

// The key that it stands on, if any.
pub spec fn Scan.current(self) -> [u8]? {
  if @is_on_key { @key[..] } else { none }
}

// The number that it would have if it caught up to a key and stood on just that one. This leaves
// out maps of version 1.
pub spec fn Scan.number_at(self, key: [u8]) -> Int? {
  if not @is_on_key or @key.less(key) { return @owed(key) }
  if key == @key { Int(@number) } else { none }
}

// Whether it reads a map of version 1.
pub spec fn Scan.is_old(self) -> Bool {
  @old_scan is not none or (@search is some(search) and search.is_old())
}

internal spec fn Scan.has_failed(self) -> Bool {
  opaque
  if @failure is not none { return true }
  if @old_scan is some(scan) { return scan.has_failed() }
  @search is none and @is_spent() and @walk.failure is not none
}

// What it's looking for, if it's a search.
internal spec fn Scan.query(self) -> Query? { @search?.query }

// How many more keys a search may work through, whether or not they're near.
internal spec fn Scan.work_left(self) -> Int {
  if @search is some(search) { search.keys_left() } else { 0 }
}

// Whether it has the same query as before, and the true distance of any key that it has just given.
internal spec fn Scan.has_measured(self, before: Scan, has_key: Bool) -> Bool {
  @query() == before.query()
    and (not has_key or not (@query() is some(query) and query.distance_to(@key) != @distance))
}

// Whether any key that the scan has just given was in its range, and only later ones still are.
internal spec fn Scan.has_moved_on_from(self, before: Scan, has_key: Bool) -> Bool {
  (not has_key or before.may_give(@key)) and every key: List<u8> {
    if @may_give(key) { before.may_give(key) and has_key and @key.less(key) }
  }
}

// Whether what the scan owed is any entry that it has just given, and then what it still owes.
internal spec fn Scan.has_the_rest_of(self, before: Scan, has_key: Bool) -> Bool {
  @is_old() == before.is_old()
    and (@is_old() or not has_key or before.owed(@key) == @number)
    and every key: List<u8> {
      if has_key and @key.less(key) {
        @owed(key) == before.owed(key)
      } else {
        @owed(key) is none and (before.owed(key) is none or (has_key and key == @key))
      }
    }
}

internal fn empty() -> Scan {
  claim not result.is_old() and result.most_left() == 0 and result.longest_key() == 0
  claim every key: List<u8> { not result.may_give(key) and result.owed(key) is none }

  Scan {
    walk: Walk.empty(),
    allowance: Allowance { keys: Countdown { left: 0, size_at: 0 }, longest_key: 0 },
  }
}

internal fn of_old(take scan: old_scans.Scan, allowance: Allowance) -> Scan {
  Scan { walk: Walk.empty(), allowance, old_scan: Box.of(scan) }
}

internal fn of_search(take search: Search, allowance: Allowance) -> Scan {
  proved require search.is_sound()

  Scan { walk: Walk.empty(), allowance, search: Box.of(search) }
}

internal fn begin(graph: Graph, allowance: Allowance) -> Scan {
  Scan { walk: Walk(graph), allowance }
}

// Scans the keys from `low` on, and stops before `end`.
internal fn begin_range(graph: Graph, allowance: Allowance, low: [u8], take end: List<u8>?) -> Scan
    fails BadState {
  from graph
  claim if succeeds {
    result.most_left() == allowance.keys.left and result.longest_key() == allowance.longest_key
  }

  claim if succeeds {
    not result.is_old() and every key: List<u8> {
      if order.is_in(key, low, old end) {
        result.owed(key) == graph.number_of(key)
      } else {
        result.owed(key) is none and not result.may_give(key)
      }
    }
  }

  batch_size =
    min(if end is none { first_open_batch } else { first_batch }, allowance.keys.left + 1)
  var scan = Scan { walk: Walk.between(graph, low, end, batch_size), allowance, batch_size }
  if scan.walk.starts_at_tail() { scan.low = copy low }
  scan.key.reserve(usual_key_size)
  scan
}

// Moves to the next key, or returns false if there's none. Once it has failed it always does, so
// that a scan never seems complete with keys missing. It fails in place of giving more keys than
// its map's `size`, or a key that's more than twice as long as its map's bytes.
pub inline fn Scan.advance(edit self) -> Bool fails BadState {
  claim never panics
  claim terminates

  // Whatever the bytes are, its keys rise and stay in its range, and it gives none after its end.
  claim @has_moved_on_from(old self, succeeds and result)

  // It skips no key that a lookup finds, invents none, and gives the number that the lookup does.
  claim if succeeds { @has_the_rest_of(old self, result) }
  claim if fails { @has_failed() } else { not (old self).has_failed() }
  claim 0 <= @most_left() == (old self).most_left() - Int(succeeds and result)
  claim @has_measured(old self, succeeds and result)
  claim @is_on_key == (succeeds and result) and @longest_key() == (old self).longest_key()

  if @next_key < @plain_end and not targets.is_piece(@walk.keys[@next_key].tail) {
    proof walks.listed_key_is_next(@walk, @next_key)
    listed = @walk.keys[@next_key]
    (@next_key, @number) = (@next_key + 1, listed.number)
    spell_stem(listed, @walk.text, edit @key)
    tails.spell_short(listed.tail, edit @key)
    @allowance.admit(@key) catch failure {
      (@failure, @plain_end, @is_on_key) = (failure, 0, false)
      fail failure
    }

    @is_on_key = true
    return true
  }

  @advance_with_care()
}

// Leaves out the keys before this one, which needn't be in the map. The next step gives the first
// of those that are left. A scan never goes back, so a key that it has already passed does nothing.
//
// It costs about as much as starting a range, but a search still reads the keys that it skips. It
// fails if the scan has failed, and if it fails, so does each later step.
pub fn Scan.skip_to(edit self, key: [u8]) fails BadState {
  claim never panics
  claim terminates

  // Whatever the bytes are, it goes neither back nor outside its range, and gives no earlier key.
  claim every other: List<u8> {
    if @may_give(other) { (old self).may_give(other) and not other.less(key) }
  }

  // It loses no later key that a lookup finds, invents none, and changes no number.
  claim if succeeds {
    @is_old() == (old self).is_old() and every other: List<u8> {
      @owed(other) == if other.less(key) { none } else { (old self).owed(other) }
    }
  }

  claim if fails { @has_failed() } else { not (old self).has_failed() }
  claim @most_left() == (old self).most_left() and @work_left() == (old self).work_left()
  claim @query() == (old self).query()
  claim @key == old @key and @number == old @number and @distance == old @distance
  claim @is_on_key == (succeeds and old @is_on_key) and @longest_key() == (old self).longest_key()

  {
    if @failure is some(failure) { fail failure }
    if edit @old_scan is some(scan) { return scan.skip_to(key) }
    if edit @search is some(search) { return search.skip_to(key) }
    if @next_key == @walk.count() and @walk.has_ended() {
      if @walk.failure is some(failure) { fail failure }
      return
    }

    reached = if @walk.count() == 0 { @walk.low() } else { @key[..] }
    proof order.successor_is_next(@key, key)
    if not reached.less(key) { return }

    // Another skip may follow after a single step, so the batches start small again.
    (@next_key, @plain_end, @batch_size) = (0, 0, first_open_batch)
    @walk.restart(key, @batch_size)
    @low = if @walk.starts_at_tail() { some(copy key) } else { none }
  } catch failure {
    (@failure, @plain_end, @is_on_key) = (failure, 0, false)
    fail failure
  }
}

// Stays on the key that the last step gave, if that's this key or a later one. Otherwise it skips
// to this key and takes a step. Returns whether the scan then stands on a key, which may be a later
// one than was named.
pub fn Scan.catch_up_to(edit self, key: [u8]) -> Bool fails BadState {
  claim never panics
  claim terminates

  // It stays just as it is if it's already far enough on. Otherwise it moves on, and counts one
  // key.
  spec stays = (old self).current() is some(current) and not current.less(key)
  claim if stays { succeeds and result and identical(self, old self) }
  claim if not stays {
    @has_moved_on_from(old self, succeeds and result)
      and @has_measured(old self, succeeds and result)
      and @most_left() == (old self).most_left() - Int(succeeds and result)
      and if fails { @has_failed() } else { not (old self).has_failed() }
  }

  claim @is_on_key == (succeeds and result) and not (@is_on_key and @key.less(key))
  claim @longest_key() == (old self).longest_key()

  // It loses neither this key nor a later one, invents none, and changes no number.
  claim if succeeds and not (old self).is_old() {
    not @is_old()
      and (old self).number_at(key) == (if result and @key == key { Int(@number) } else { none })
      and every other: List<u8> {
        other.less(key) or @number_at(other) == (old self).number_at(other)
      }
  }

  if @is_on_key and not @key.less(key) { return true }
  @skip_to(key)
  @advance()
}

// Returns a key's distance from the word, if this is a search and that's within its limit.
internal fn Scan.measure(self, key: [u8]) -> Int? {
  claim result == if @query() is some(query) { query.distance_to(key) } else { none }

  (try @search).query.measure(key)
}

// Returns the key's first 16 bytes as two big-endian numbers, padded with zeros.
internal inline fn Scan.first_words(edit self) -> (u64, u64) {
  claim identical(self, old self) and order.has_first_words(@key, result.0, result.1)

  size = @key.size
  @key.extend([u8(0); 16])
  both = (@key.load_be64(0), @key.load_be64(8))
  proof {
    loads_64(@key, 0)
    loads_64(@key, 8)
  }

  prove @key[..16] == order.padded(old @key)
  @key.truncate(size)
  both
}

// Turns the key before a listed one into that one, all but its tail.
inline fn spell_stem(listed: Listed, text: [u8], edit key: List<u8>) {
  claim if 0 <= listed.shared <= old key.size and listed.fits(text.size) {
    key == (old key)[..listed.shared] + text[listed.start..listed.end]
  }

  // Copying a fixed size and cutting it down is faster than copying the exact size.
  size = listed.end - listed.start
  key.truncate(listed.shared)
  key.extend(text[listed.start..listed.start + 32])
  if size > 32 { key.extend(text[listed.start + 32..listed.end]) }
  key.truncate(listed.shared + size)
}

fn Scan.advance_with_care(edit self) -> Bool fails BadState {
  claim never panics
  claim terminates
  claim @has_moved_on_from(old self, succeeds and result)
  claim if succeeds { @has_the_rest_of(old self, result) }
  claim if fails { @has_failed() } else { not (old self).has_failed() }
  claim @most_left() == (old self).most_left() - Int(succeeds and result)
  claim @has_measured(old self, succeeds and result)
  claim @is_on_key == (succeeds and result) and @longest_key() == (old self).longest_key()

  @is_on_key = false
  if @failure is some(failure) { fail failure }
  if not @find_next() { return false }
  @allowance.admit(@key) catch failure {
    (@failure, @plain_end) = (failure, 0)
    fail failure
  }

  @is_on_key = true
  true
}

// Moves to the next key in the range, without counting it.
inline fn Scan.find_next(edit self) -> Bool fails BadState {
  proved require @failure is none and not @is_on_key
  claim never panics
  claim terminates
  claim @has_moved_on_from(old self, succeeds and result)
  claim if succeeds { @has_the_rest_of(old self, result) }
  claim if fails { @has_failed() } else { not (old self).has_failed() }
  claim @has_measured(old self, succeeds and result)
  claim not @is_on_key and @allowance == old @allowance

  if edit @old_scan is some(scan) {
    if not scan.advance() { return false }
    @key.clear()
    @key.extend(scan.key)
    @number = scan.number
    return true
  }

  if edit @search is some(search) {
    found = search.advance() catch failure {
      @failure = failure
      fail failure
    }

    (@number, @distance) = found else return false
    @key.clear()
    @key.extend(search.key())
    return true
  }

  loop {
    decreases (Int(@low is not none), Int(@next_key == @walk.count() and not @walk.has_ended()))
    invariant @failure is none
      and @old_scan is none
      and @search is none
      and @walk.wanted() == (old @walk).wanted()
    invariant @stop().low == (old self).stop().low
    invariant if (old self).is_spent() { @is_spent() and @walk.failure == old @walk.failure }

    if @next_key == @walk.count() {
      if @walk.failure is some(failure) { fail failure }
      if @walk.has_ended() {
        proof walks.nothing_is_left(@walk)
        return false
      }

      @walk.list_keys(@batch_size)
      @batch_size = min(2 * @batch_size, largest_batch)
      (@next_key, @plain_end) = (0, 0)
      continue
    }

    proof walks.listed_key_is_next(@walk, @next_key)
    listed = @walk.keys[@next_key]
    (@next_key, @number) = (@next_key + 1, listed.number)
    spell_stem(listed, @walk.text, edit @key)
    @walk.graph.tails().spell(listed.tail, edit @key) catch failure {
      (@failure, @plain_end) = (failure, 0)
      fail failure
    }

    prove @key == @stop().key
    @plain_end = @walk.count() - 1
    if @low.take() is some(low) and @key.less(low) { continue }
    return @next_key < @walk.count() or not @walk.is_past_end(@key)
  }
}

pub Scan is Iterator {
  fn next(edit self) -> Entry? fails BadState {
    claim never panics
    claim terminates
    claim @has_moved_on_from(old self, succeeds and result is not none)
    claim if succeeds { @has_the_rest_of(old self, result is not none) }
    claim @most_left() == (old self).most_left() - Int(succeeds and result is not none)
    claim if succeeds and result is some(entry) { entry.key == @key and entry.number == @number }
    claim @is_on_key == (succeeds and result is not none)
      and @longest_key() == (old self).longest_key()

    if @advance() { Entry { key: @key, number: @number } } else { none }
  }
}
