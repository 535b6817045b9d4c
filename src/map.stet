// A finished map, which is one block of bytes:
//
//   8 bytes   "WORDMAP", and the format's version
//   any size  the lower layer of forks (see forks.stet and fork_stage.stet)
//   any size  eight zeros and the upper layer, if the map has one
//   any size  the pieces of long tails (see tails.stet)
//   any size  zeros, if a key would otherwise be more than twice as long as the map
//   8 bytes   where the pieces start
//   8 bytes   the root's target (see targets.stet), stored as if by a fork where the pieces start
//   8 bytes   how many keys there are
//   8 bytes   the amount on the arrow into the root, which is the map's least number
//   4 bytes   the CRC-32C of all the bytes before it
//
// A map of version 1 has the same header and the same last three fields. Between them are its
// states (see version1/states.stet), of which the last is the root.
import crc
import ./bad_state { BadState }
import ./distance as distances
import ./fork_registry { Stored }
import ./graph { Graph }
import ./limits { Allowance, Countdown }
import ./order
import ./query { Limit, Query }
import ./scan as scans { Bound, Scan }
import ./search as searches { BadLimit }
import ./tails
import ./targets
import ./version1/scan as old_scans
import ./version1/states as old_states

const signature = "WORDMAP"
const version: u8 = 2
const header_size = 8
const footer_size = tails.margin
const old_footer_size = 20
const checksum_size = 4
const large_list = 8 << 20

// Why some bytes couldn't be opened as a map.
pub type Unreadable = not_a_map | unknown_version(u8) | damaged

Unreadable is Shown {
  fn text(self) -> Text {
    match self {
      :not_a_map => "the bytes aren't a word map"
      :unknown_version(found) =>
        "the word map has version {found}, and only up to {version} can be read"
      :damaged => "the word map is damaged or incomplete"
    }
  }
}

pub type WordMap {
  // The whole map, ready to be saved.
  pub readonly bytes: List<u8>,
  // How many keys it has. If that was forged, no scan gives more.
  pub readonly size: Size,
  // The root of a map of version 1. Such a map doesn't use the next two fields.
  old_root: old_states.Address?,
  pieces_start: Size,
  root: u64,
  root_amount: u64,
}
  where pieces_start <= bytes.size,
    if old_root is some(address) { address + old_footer_size == bytes.size }

internal fn header() -> List<u8> { concat([signature, [version]]) }

internal spec fn is_header(bytes: [u8]) -> Bool { bytes == signature.bytes + [version] }

// Whether a map is of version 2, has this many keys, and is just what its own bytes open as.
internal spec fn WordMap.is_sealed(self, size: Int) -> Bool {
  opened = WordMap.open(@bytes) catch _ { return false }
  @old_root is none and @size == size and opened == self
}

// Makes a map at least half as long as its longest key. A piece stores at most two labels in a
// byte, so this adds nothing unless the keys were chosen to take the same bytes as labels again and
// again.
internal fn pad(edit pieces: List<u8>, pieces_start: Size, longest_added: Size) {
  claim pieces.starts_with(old pieces)
  claim longest_added <= 2 * (pieces_start + pieces.size + footer_size)

  pieces.grow_to(max(limits.least_map_size(longest_added) - pieces_start - footer_size, 0), 0)
}

// Makes a map from a header and its forks, and its pieces.
internal fn seal(take bytes: List<u8>, take pieces: List<u8>, size: Size, top: Stored) -> WordMap {
  claim if is_header((old bytes).first_items(header_size)) { result.is_sealed(size) }

  pieces_start = bytes.size
  root = targets.relative_to(top.target, pieces_start)
  bytes.reserve_exact(pieces.size + footer_size)
  bytes.append(pieces)
  for number in [u64(pieces_start), root, u64(size), top.amount] { bytes.put_le64(number) }
  bytes.put_le32(crc.crc32c(0, bytes))

  // A large list's spare capacity is never touched, so it takes no memory, and a copy would.
  if bytes.size < large_list { bytes.shrink_to_fit() }
  WordMap { bytes, size, old_root: none, pieces_start, root, root_amount: top.amount }
}

// Opens the bytes of a map, without copying or unpacking them.
//
// The checksum catches accidents, but anyone can forge one. So each read also checks the states
// that it visits, and fails with a BadState if one is malformed.
pub fn WordMap.open(take bytes: List<u8>) -> WordMap fails Unreadable {
  claim never panics
  claim terminates
  claim if succeeds { result.bytes == old bytes }

  if not bytes.starts_with(signature) { fail :not_a_map }
  found = bytes.get(signature.size) else fail :damaged
  if found != 1 and found != version { fail :unknown_version(found) }

  footer_at = bytes.size - if found == 1 { old_footer_size } else { footer_size }
  if footer_at < header_size { fail :damaged }
  checksum_at = bytes.size - checksum_size
  if bytes.load_le32(checksum_at) != crc.crc32c(0, bytes[..checksum_at]) { fail :damaged }

  size = Size.of(bytes.load_le64(checksum_at - 16)) else fail :damaged
  root_amount = bytes.load_le64(checksum_at - 8)
  if found == 1 {
    return WordMap { bytes, size, old_root: footer_at, pieces_start: 0, root: 0, root_amount }
  }

  pieces_start = Size.of(bytes.load_le64(footer_at)) else fail :damaged
  if pieces_start > footer_at { fail :damaged }
  root = bytes.load_le64(footer_at + 8)
  WordMap { bytes, size, old_root: none, pieces_start, root, root_amount }
}

// The sum of the amounts along a key's path in a map of version 2, or none if it has no such path.
internal spec fn WordMap.number_of(self, key: [u8]) -> Int? {
  if @size == 0 { none } else { @graph().number_of(key) }
}

// Returns the key's number, or none if the map doesn't have the key.
pub fn WordMap.get(self, key: [u8]) -> u64? fails BadState {
  claim never panics
  claim terminates
  claim never allocates
  claim if succeeds and @old_root is none { result == @number_of(key) }

  if @size == 0 { return none }
  if @old_root is some(root) { return old_states.get(@bytes, root, @root_amount, key) }
  @graph().get(key)
}

pub fn WordMap.has(self, key: [u8]) -> Bool fails BadState { @get(key) is not none }

// Whether a new scan owes a key just if that's in its range, and can't give one that isn't.
spec fn WordMap.is_scanned_by(self, scan: Scan, key: [u8], is_in_range: Bool) -> Bool {
  scan.current() is none
    and scan.is_old() == (@old_root is not none and @size > 0)
    and (is_in_range or not scan.may_give(key))
    and (scan.is_old() or scan.owed(key) == if is_in_range { @number_of(key) } else { none })
}

// Whether a new scan can give no more keys than the map's size, and none that's too long for it.
spec fn WordMap.is_limit_of(self, scan: Scan) -> Bool {
  scan.most_left() == @size and scan.longest_key() <= 2 * @bytes.size
}

// Scans all the keys, in byte order.
pub fn WordMap.scan(self) -> Scan {
  claim never panics
  claim @is_limit_of(result)
  claim every key: List<u8> { @is_scanned_by(result, key, true) }

  if @size == 0 { return scans.empty() }
  if @old_root is some(address) {
    return scans.of_old(old_scans.begin(@bytes, @old_start(address)), @allowance())
  }

  scans.begin(@graph(), @allowance())
}

spec fn is_between(key: [u8], low: Bound, high: Bound) -> Bool {
  is_above = match low {
    :unbounded => true
    :including(edge) => not key.less(edge)
    :excluding(edge) => edge.less(key)
  }

  is_above and match high {
    :unbounded => true
    :including(edge) => not edge.less(key)
    :excluding(edge) => key.less(edge)
  }
}

// Scans the keys between two bounds, without visiting the others. If the bounds cross, it's empty.
pub fn WordMap.range(self, low: Bound = :unbounded, high: Bound = :unbounded) -> Scan
    fails BadState {
  from self
  claim never panics
  claim terminates
  claim if succeeds { @is_limit_of(result) }
  claim if succeeds {
    every key: List<u8> { @is_scanned_by(result, key, is_between(key, low, high)) }
  }

  end = match high {
    :unbounded => none
    :including(key) => some(scans.successor(key))
    :excluding(key) => some(copy key)
  }

  match low {
    :unbounded => @between([], end)
    :including(key) => @between(key, end)
    :excluding(key) => @between(scans.successor(key), end)
  }
}

// Scans the keys that start with a prefix, including the prefix itself.
pub fn WordMap.starting_with(self, prefix: [u8]) -> Scan fails BadState {
  from self
  claim never panics
  claim terminates
  claim if succeeds { @is_limit_of(result) }
  claim if succeeds {
    every key: List<u8> { @is_scanned_by(result, key, key.starts_with(prefix)) }
  }

  @between(prefix, scans.prefix_end(prefix))
}

// Scans the keys from `low` on, and stops before `end`.
fn WordMap.between(self, low: [u8], take end: List<u8>?) -> Scan fails BadState {
  from self
  claim if succeeds { @is_limit_of(result) }
  claim if succeeds {
    every key: List<u8> { @is_scanned_by(result, key, order.is_in(key, low, old end)) }
  }

  if @size == 0 { return scans.empty() }
  if @old_root is some(address) {
    return scans.of_old(old_scans.begin_range(@bytes, @old_start(address), low, end), @allowance())
  }

  scans.begin_range(@graph(), @allowance(), low, end)
}

// Scans the keys whose distance from a word is at most the limit, which has to be 0, 1 or 2. The
// scan has each key's `distance`. That's the fewest edits that turn the word into the key, where an
// edit inserts, deletes or replaces a character, or swaps two neighbors. If the word is unfinished,
// it's the least distance to any beginning of the key.
//
// Each path that it passes over counts as a key against the map's `size`, as does each that it
// gives.
pub fn WordMap.search(self, word: [u8], limit: Int, is_unfinished: Bool = false) -> Scan
    fails BadLimit {
  from self
  claim never panics
  claim terminates
  claim fails == (limit < 0 or limit > 2)
  claim if succeeds { @is_limit_of(result) and result.work_left() == @size }
  claim if succeeds {
    every key: List<u8> {
      distance = distances.between(word, key, is_unfinished)
      @is_scanned_by(result, key, distance <= limit)
        and (@size == 0
          or distance > limit
          or (result.query() is some(query) and query.distance_to(key) == distance))
    }
  }

  edits = Limit.of(limit) else fail BadLimit { limit }
  if @size == 0 { return scans.empty() }
  (query, tries) = (Query(word, edits, is_unfinished), @countdown())
  search = match @old_root {
    some(address) => searches.of_old(old_scans.begin(@bytes, @old_start(address)), query, tries)
    none => searches.begin(@graph(), query, tries)
  }

  scans.of_search(search, @allowance())
}

// In both versions, the size is the last field but two.
fn WordMap.countdown(self) -> Countdown {
  Countdown { left: @size, size_at: @bytes.size - checksum_size - 16 }
}

fn WordMap.allowance(self) -> Allowance {
  Allowance { keys: @countdown(), longest_key: limits.longest_key(@bytes.size) }
}

inline fn WordMap.graph(self) -> Graph {
  Graph { bytes: @bytes, pieces_start: @pieces_start, root: @root, root_amount: @root_amount }
}

fn WordMap.old_start(self, address: old_states.Address) -> old_scans.Position {
  old_scans.Position { address, sum: @root_amount }
}
