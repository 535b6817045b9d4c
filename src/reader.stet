// Where a scan's keys come from. Each kind of reader finds them in its own way, and leaves it to
// the scan to count them and to remember a failure.
import ./bad_state { BadState }
import ./query { Query }
import ./search { Search }
import ./version1/scan as old_scans
import ./walk_reader { WalkReader }

// A search may be of a map of either version.
pub type Reader =
  | empty
  | version_1(Box<old_scans.Scan>)
  | version_2(WalkReader)
  | search(Box<Search>)

// Whether it can go on from this key, which is the last that it gave. This holds until it fails.
pub spec fn Reader.is_sound(self, key: [u8]) -> Bool {
  match self {
    :empty | :version_1(_) => true
    :version_2(walk) => walk.is_sound(key)
    :search(search) => search.is_sound()
  }
}

// Whether a key is in the part of its range that it hasn't passed.
pub spec fn Reader.may_give(self, key: [u8]) -> Bool {
  match self {
    :empty => false
    :version_1(scan) => scan.may_give(key)
    :version_2(walk) => walk.may_give(key)
    :search(search) => search.may_give(key)
  }
}

// The number that a lookup finds for a key, if it has still to give that key. This leaves out maps
// of version 1.
pub spec fn Reader.owed(self, key: [u8]) -> Int? {
  match self {
    :empty | :version_1(_) => none
    :version_2(walk) => walk.owed(key)
    :search(search) => search.owed(key)
  }
}

// Whether it reads a map of version 1.
pub spec fn Reader.is_old(self) -> Bool {
  self is :version_1(_) or (self is :search(search) and search.is_old())
}

// What it's looking for, if it's a search.
pub spec fn Reader.query(self) -> Query? {
  if self is :search(search) { search.query } else { none }
}

// How many more keys a search may work through, whether or not they're near.
pub spec fn Reader.work_left(self) -> Int {
  if self is :search(search) { search.keys_left() } else { 0 }
}

// Moves to the next key, or returns false if there's none. Only a search sets `distance`.
internal inline fn Reader.advance(
  edit self,
  edit key: List<u8>,
  edit number: u64,
  edit distance: Int,
) -> Bool fails BadState {
  proved require @is_sound(key)

  match edit self {
    :empty => false
    :version_1(scan) => {
      if not scan.advance() { return false }
      number = scan.number
      key.clear()
      key.extend(scan.key)
      true
    }

    :version_2(walk) => walk.advance(edit key, edit number)
    :search(search) => {
      (number, distance) = search.advance() else return false
      key.clear()
      key.extend(search.key())
      true
    }
  }
}

// Leaves out the keys before `low`. `key` is the last that it gave.
internal inline fn Reader.skip_to(edit self, low: [u8], key: [u8]) fails BadState {
  proved require @is_sound(key)

  match edit self {
    :empty => {}
    :version_1(scan) => scan.skip_to(low)
    :version_2(walk) => walk.skip_to(low, key)
    :search(search) => search.skip_to(low)
  }
}

// Returns a key's distance from the word, if this is a search and that's within its limit.
internal fn Reader.measure(self, key: [u8]) -> Int? {
  :search(search) = self else return none
  search.query.measure(key)
}
