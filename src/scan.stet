// Gives a reader's keys one at a time. Whatever kind that is, the scan holds it to its map's
// limits, and goes on failing once it has failed.
import ./bad_state { BadState }
import ./limits { Allowance }
import ./order
import ./query { Query }
import ./reader { Reader }

pub data Entry { key: List<u8>, number: u64 }

// A scan is on a key from the step that gave it until its next step, unless a skip fails first.
type Standing = off_key | on_key | failed(BadState)

// Call `advance` and then read `key` and `number`, which allocates nothing for each key. Or loop
// over the scan with `for`, which gives entries that can be kept.
pub type Scan {
  // These three mean something only after `advance` or `catch_up_to` has returned true.
  pub readonly key: List<u8> = [],
  pub readonly number: u64 = 0,
  // How far the key is from a search's word. It's 0 in any other scan.
  pub readonly distance: Int = 0,
  standing: Standing = :off_key,
  reader: Reader,
  allowance: Allowance,
}
  claim @standing is :failed(_) or @reader.is_sound(@key)
  claim if @standing is :on_key { @key.size <= @allowance.longest_key }

internal inline fn Scan.new(take reader: Reader, allowance: Allowance) -> Scan {
  proved require reader.is_sound([])

  Scan { reader, allowance }
}

// The most keys that it can still give, whatever its map's bytes are.
pub spec fn Scan.most_left(self) -> Int { @allowance.keys.left }

pub spec fn Scan.longest_key(self) -> Int { @allowance.longest_key }

inline fn Scan.is_on_key(self) -> Bool { @standing is :on_key }

internal spec fn Scan.has_failed(self) -> Bool { @standing is :failed(_) }

// Whether a key is in the part of its range that the scan hasn't passed. There's no such part once
// the scan has ended or failed.
internal spec fn Scan.may_give(self, key: [u8]) -> Bool {
  opaque
  not @has_failed() and @reader.may_give(key)
}

// The number that a lookup finds for a key, if the scan has still to give that key. This leaves out
// maps of version 1.
internal spec fn Scan.owed(self, key: [u8]) -> Int? {
  opaque
  @reader.owed(key)
}

// The key that it stands on, if any.
pub spec fn Scan.current(self) -> [u8]? {
  if @is_on_key() { @key[..] } else { none }
}

// The number that it would have if it caught up to a key and stood on just that one. This leaves
// out maps of version 1.
pub spec fn Scan.number_at(self, key: [u8]) -> Int? {
  if not @is_on_key() or @key.less(key) { return @owed(key) }
  if key == @key { Int(@number) } else { none }
}

// Whether it reads a map of version 1.
pub spec fn Scan.is_old(self) -> Bool { @reader.is_old() }

// What it's looking for, if it's a search.
internal spec fn Scan.query(self) -> Query? { @reader.query() }

// How many more keys a search may work through, whether or not they're near.
internal spec fn Scan.work_left(self) -> Int { @reader.work_left() }

// Whether it has the same query as before, and the true distance of any key that it has just given.
internal spec fn Scan.has_measured(self, before: Scan, has_key: Bool) -> Bool {
  @query() == before.query()
    and (not has_key or not (@query() is some(query) and query.distance_to(@key) != @distance))
}

// Whether any key that the scan has just given was in its range, and only later ones still are.
internal spec fn Scan.has_moved_on_from(self, before: Scan, has_key: Bool) -> Bool {
  (not has_key or before.may_give(@key)) and every key: List<u8> {
    if @may_give(key) { before.may_give(key) and has_key and @key.less(key) }
  }
}

// Whether what the scan owed is any entry that it has just given, and then what it still owes.
internal spec fn Scan.has_the_rest_of(self, before: Scan, has_key: Bool) -> Bool {
  @is_old() == before.is_old()
    and (@is_old() or not has_key or before.owed(@key) == @number)
    and every key: List<u8> {
      if has_key and @key.less(key) {
        @owed(key) == before.owed(key)
      } else {
        @owed(key) is none and (before.owed(key) is none or (has_key and key == @key))
      }
    }
}

// Moves to the next key, or returns false if there's none. Once it has failed it always does, so
// that a scan never seems complete with keys missing. It fails in place of giving more keys than
// its map's `size`, or a key that's more than twice as long as its map's bytes.
pub inline fn Scan.advance(edit self) -> Bool fails BadState {
  claim never panics
  claim terminates

  // Whatever the bytes are, its keys rise and stay in its range, and it gives none after its end.
  claim @has_moved_on_from(old self, succeeds and result)

  // It skips no key that a lookup finds, invents none, and gives the number that the lookup does.
  claim if succeeds { @has_the_rest_of(old self, result) }
  claim if fails { @has_failed() } else { not (old self).has_failed() }
  claim 0 <= @most_left() == (old self).most_left() - Int(succeeds and result)
  claim @has_measured(old self, succeeds and result)
  claim @is_on_key() == (succeeds and result) and @longest_key() == (old self).longest_key()

  if @standing is :failed(failure) { fail failure }
  {
    if not @reader.advance(edit @key, edit @number, edit @distance) {
      @standing = :off_key
      return false
    }

    @allowance.admit(@key)
  } catch failure {
    @standing = :failed(failure)
    fail failure
  }

  @standing = :on_key
  true
}

// Leaves out the keys before this one, which needn't be in the map. The next step gives the first
// of those that are left. A scan never goes back, so a key that it has already passed does nothing.
//
// It costs about as much as starting a range, but a search still reads the keys that it skips. It
// fails if the scan has failed, and if it fails, so does each later step.
pub fn Scan.skip_to(edit self, key: [u8]) fails BadState {
  claim never panics
  claim terminates

  // Whatever the bytes are, it goes neither back nor outside its range, and gives no earlier key.
  claim every other: List<u8> {
    if @may_give(other) { (old self).may_give(other) and not other.less(key) }
  }

  // It loses no later key that a lookup finds, invents none, and changes no number.
  claim if succeeds {
    @is_old() == (old self).is_old() and every other: List<u8> {
      @owed(other) == if other.less(key) { none } else { (old self).owed(other) }
    }
  }

  claim if fails { @has_failed() } else { not (old self).has_failed() }
  claim @most_left() == (old self).most_left() and @work_left() == (old self).work_left()
  claim @query() == (old self).query()
  claim @key == old @key and @number == old @number and @distance == old @distance
  claim @is_on_key() == (succeeds and (old self).is_on_key())
    and @longest_key() == (old self).longest_key()

  if @standing is :failed(failure) { fail failure }
  @reader.skip_to(key, @key) catch failure {
    @standing = :failed(failure)
    fail failure
  }
}

// Stays on the key that the last step gave, if that's this key or a later one. Otherwise it skips
// to this key and takes a step. Returns whether the scan then stands on a key, which may be a later
// one than was named.
pub inline fn Scan.catch_up_to(edit self, key: [u8]) -> Bool fails BadState {
  claim never panics
  claim terminates

  // It stays just as it is if it's already far enough on. Otherwise it moves on, and counts one
  // key.
  spec stays = (old self).current() is some(current) and not current.less(key)
  claim if stays { succeeds and result and identical(self, old self) }
  claim if not stays {
    @has_moved_on_from(old self, succeeds and result)
      and @has_measured(old self, succeeds and result)
      and @most_left() == (old self).most_left() - Int(succeeds and result)
      and if fails { @has_failed() } else { not (old self).has_failed() }
  }

  claim @is_on_key() == (succeeds and result) and not (@is_on_key() and @key.less(key))
  claim @longest_key() == (old self).longest_key()

  // It loses neither this key nor a later one, invents none, and changes no number.
  claim if succeeds and not (old self).is_old() {
    not @is_old()
      and (old self).number_at(key) == (if result and @key == key { Int(@number) } else { none })
      and every other: List<u8> {
        other.less(key) or @number_at(other) == (old self).number_at(other)
      }
  }

  if @is_on_key() and not @key.less(key) { return true }
  @skip_to(key)
  @advance()
}

// Returns a key's distance from the word, if this is a search and that's within its limit.
internal fn Scan.measure(self, key: [u8]) -> Int? {
  claim result == if @query() is some(query) { query.distance_to(key) } else { none }

  @reader.measure(key)
}

// Returns the key's first 16 bytes as two big-endian numbers, padded with zeros.
internal inline fn Scan.first_words(edit self) -> (u64, u64) {
  claim identical(self, old self) and order.has_first_words(@key, result.0, result.1)

  size = @key.size
  @key.extend([u8(0); 16])
  both = (@key.load_be64(0), @key.load_be64(8))
  proof {
    loads_64(@key, 0)
    loads_64(@key, 8)
  }

  prove @key[..16] == order.padded(old @key)
  @key.truncate(size)
  both
}

pub Scan is Iterator {
  inline fn next(edit self) -> Entry? fails BadState {
    claim never panics
    claim terminates
    claim @has_moved_on_from(old self, succeeds and result is not none)
    claim if succeeds { @has_the_rest_of(old self, result is not none) }
    claim @most_left() == (old self).most_left() - Int(succeeds and result is not none)
    claim if succeeds and result is some(entry) { entry.key == @key and entry.number == @number }
    claim @is_on_key() == (succeeds and result is not none)
      and @longest_key() == (old self).longest_key()

    if @advance() { Entry { key: @key, number: @number } } else { none }
  }
}
