// A finished map, which is one block of bytes:
//
//   8 bytes   "WORDMAP", and the format's version
//   any size  the lower layer of forks (see forks.stet and fork_stage.stet)
//   any size  eight zeros and the upper layer, if the map has one
//   any size  the pieces of long tails (see tails.stet)
//   any size  zeros, if a key would otherwise be more than twice as long as the map
//   8 bytes   where the pieces start
//   8 bytes   the root's target (see targets.stet), stored as if by a fork where the pieces start
//   8 bytes   how many keys there are
//   8 bytes   the amount on the arrow into the root, which is the map's least number
//   4 bytes   the CRC-32C of all the bytes before it
//
// A map of version 1 has the same header and the same last three fields. Between them are its
// states (see version1/states.stet), of which the last is the root.
import crc
import ./bad_state { BadState }
import ./bounds { Bound }
import ./distance as distances
import ./fork_registry { Stored }
import ./graph { Graph }
import ./limits { Allowance, Countdown }
import ./order
import ./query { Limit, Query }
import ./reader { Reader }
import ./scan { Scan }
import ./search as searches { BadLimit }
import ./tails
import ./targets
import ./version1/scan as old_scans
import ./version1/states as old_states
import ./walk_reader { WalkReader }

const signature = "WORDMAP"
const version: u8 = 2
const header_size = 8
const large_list = 8 << 20

// The footer's fields, and how many bytes before the map's end each one starts.
table Field    | from_end: Size {
  pieces_start | 36
  root         | 28
  size         | 20
  root_amount  | 12
  checksum     | 4
}

fn Field.address_in(self, bytes: [u8]) -> Int { bytes.size - @from_end }

// Readers load whole words and vectors, so they refuse a state unless a margin of bytes follows it.
// The footer is that margin. If it were shorter, a built map's last state could be refused, and if
// it were longer, a forged state could run on into it.
const footer_size = Field.pieces_start.from_end
claim footer_size == tails.margin

// The footer of version 1 has only the last three fields.
const old_footer_size = Field.size.from_end

// Why some bytes couldn't be opened as a map.
pub type Unreadable = not_a_map | unknown_version(u8) | damaged

Unreadable is Shown {
  fn text(self) -> Text {
    match self {
      :not_a_map => "the bytes aren't a word map"
      :unknown_version(found) =>
        "the word map has version {found}, and only up to {version} can be read"
      :damaged => "the word map is damaged or incomplete"
    }
  }
}

// Where a map's paths begin, and the amount on the arrow that leads there. A map whose size is 0 is
// empty in either version, whatever its states are.
type Root = empty | version_1(old_scans.Position) | version_2(StoredRoot)

// `target` is stored as if by a fork at `pieces_start`.
data StoredRoot { pieces_start: Size, target: u64, amount: u64 }

pub type WordMap {
  // The whole map, ready to be saved.
  pub readonly bytes: List<u8>,
  // How many keys it has. If that was forged, no scan gives more.
  pub readonly size: Size,
  root: Root,
}
  where if root is :version_1(start) { start.address + old_footer_size == bytes.size },
    if root is :version_2(stored) { stored.pieces_start <= bytes.size }
  claim (@root is :empty) == (@size == 0)

inline fn of_root(take bytes: List<u8>, size: Size, root: Root) -> WordMap {
  proved require root is not :empty

  WordMap { bytes, size, root: if size == 0 { :empty } else { root } }
}

internal fn header() -> List<u8> { concat([signature, [version]]) }

internal spec fn is_header(bytes: [u8]) -> Bool { bytes == signature.bytes + [version] }

// Whether a map is of version 2, has this many keys, and is just what its own bytes open as.
internal spec fn WordMap.is_sealed(self, size: Int) -> Bool {
  opened = WordMap.open(@bytes) catch _ { return false }
  @bytes.get(signature.size) == version
    and @root is not :version_1(_)
    and @size == size
    and opened == self
}

// Makes a map at least half as long as its longest key. A piece stores at most two labels in a
// byte, so this adds nothing unless the keys were chosen to take the same bytes as labels again and
// again.
internal fn pad(edit pieces: List<u8>, pieces_start: Size, longest_added: Size) {
  claim pieces.starts_with(old pieces)
  claim longest_added <= 2 * (pieces_start + pieces.size + footer_size)

  pieces.grow_to(max(limits.least_map_size(longest_added) - pieces_start - footer_size, 0), 0)
}

// Makes a map from a header and its forks, and its pieces.
internal fn seal(take bytes: List<u8>, take pieces: List<u8>, size: Size, top: Stored) -> WordMap {
  claim if is_header((old bytes).first_items(header_size)) { result.is_sealed(size) }

  pieces_start = bytes.size
  target = targets.relative_to(top.target, pieces_start)
  bytes.reserve_exact(pieces.size + footer_size)
  bytes.append(pieces)
  for number in [u64(pieces_start), target, u64(size), top.amount] { bytes.put_le64(number) }
  bytes.put_le32(crc.crc32c(0, bytes))

  // A large list's spare capacity is never touched, so it takes no memory, and a copy would.
  if bytes.size < large_list { bytes.shrink_to_fit() }
  of_root(bytes, size, :version_2(StoredRoot { pieces_start, target, amount: top.amount }))
}

// Opens the bytes of a map, without copying or unpacking them.
//
// The checksum catches accidents, but anyone can forge one. So each read also checks the states
// that it visits, and fails with a BadState if one is malformed.
pub fn WordMap.open(take bytes: List<u8>) -> WordMap fails Unreadable {
  claim never panics
  claim terminates
  claim if succeeds { result.bytes == old bytes }

  if not bytes.starts_with(signature) { fail :not_a_map }
  found = bytes.get(signature.size) else fail :damaged
  if found != 1 and found != version { fail :unknown_version(found) }

  footer_at = bytes.size - if found == 1 { old_footer_size } else { footer_size }
  if footer_at < header_size { fail :damaged }
  checksum_at = Field.checksum.address_in(bytes)
  if bytes.load_le32(checksum_at) != crc.crc32c(0, bytes[..checksum_at]) { fail :damaged }

  size = Size.of(bytes.load_le64(Field.size.address_in(bytes))) else fail :damaged
  amount = bytes.load_le64(Field.root_amount.address_in(bytes))
  if found == 1 {
    return of_root(bytes, size, :version_1(old_scans.Position { address: footer_at, sum: amount }))
  }

  pieces_start = Size.of(bytes.load_le64(Field.pieces_start.address_in(bytes))) else fail :damaged
  if pieces_start > footer_at { fail :damaged }
  target = bytes.load_le64(Field.root.address_in(bytes))
  of_root(bytes, size, :version_2(StoredRoot { pieces_start, target, amount }))
}

// The sum of the amounts along a key's path in a map of version 2, or none if it has no such path.
internal spec fn WordMap.number_of(self, key: [u8]) -> Int? {
  if @root is :version_2(root) { @graph(root).number_of(key) } else { none }
}

// Returns the key's number, or none if the map doesn't have the key.
pub inline fn WordMap.get(self, key: [u8]) -> u64? fails BadState {
  claim never panics
  claim terminates
  claim never allocates
  claim if succeeds and @root is not :version_1(_) { result == @number_of(key) }

  match @root {
    :empty => none
    :version_1(root) => old_states.get(@bytes, root.address, root.sum, key)
    :version_2(root) => @graph(root).get(key)
  }
}

pub fn WordMap.has(self, key: [u8]) -> Bool fails BadState { @get(key) is not none }

// Whether a new scan owes a key just if that's in its range, and can't give one that isn't.
spec fn WordMap.is_scanned_by(self, scan: Scan, key: [u8], is_in_range: Bool) -> Bool {
  scan.current() is none
    and scan.is_old() == (@root is :version_1(_))
    and (is_in_range or not scan.may_give(key))
    and (scan.is_old() or scan.owed(key) == if is_in_range { @number_of(key) } else { none })
}

// Whether a new scan can give no more keys than the map's size, and none that's too long for it.
spec fn WordMap.is_limit_of(self, scan: Scan) -> Bool {
  scan.most_left() == @size and scan.longest_key() <= 2 * @bytes.size
}

// Scans all the keys, in byte order.
pub fn WordMap.scan(self) -> Scan {
  claim never panics
  claim terminates
  claim @is_limit_of(result)
  claim every key: List<u8> { @is_scanned_by(result, key, true) }

  @scan_by(match @root {
    :empty => :empty
    :version_1(root) => :version_1(Box.of(old_scans.begin(@bytes, root)))
    :version_2(root) => :version_2(WalkReader(@graph(root)))
  })
}

spec fn is_between(key: [u8], low: Bound, high: Bound) -> Bool {
  is_above = match low {
    :unbounded => true
    :including(edge) => not key.less(edge)
    :excluding(edge) => edge.less(key)
  }

  is_above and match high {
    :unbounded => true
    :including(edge) => not edge.less(key)
    :excluding(edge) => key.less(edge)
  }
}

// Scans the keys between two bounds, without visiting the others. If the bounds cross, it's empty.
pub fn WordMap.range(self, low: Bound = :unbounded, high: Bound = :unbounded) -> Scan
    fails BadState {
  from self
  claim never panics
  claim terminates
  claim if succeeds { @is_limit_of(result) }
  claim if succeeds {
    every key: List<u8> { @is_scanned_by(result, key, is_between(key, low, high)) }
  }

  end = match high {
    :unbounded => none
    :including(key) => some(bounds.successor(key))
    :excluding(key) => some(copy key)
  }

  match low {
    :unbounded => @between([], end)
    :including(key) => @between(key, end)
    :excluding(key) => @between(bounds.successor(key), end)
  }
}

// Scans the keys that start with a prefix, including the prefix itself.
pub fn WordMap.starting_with(self, prefix: [u8]) -> Scan fails BadState {
  from self
  claim never panics
  claim terminates
  claim if succeeds { @is_limit_of(result) }
  claim if succeeds {
    every key: List<u8> { @is_scanned_by(result, key, key.starts_with(prefix)) }
  }

  @between(prefix, bounds.prefix_end(prefix))
}

// Scans the keys from `low` on, and stops before `end`.
fn WordMap.between(self, low: [u8], take end: List<u8>?) -> Scan fails BadState {
  from self
  claim if succeeds { @is_limit_of(result) }
  claim if succeeds {
    every key: List<u8> { @is_scanned_by(result, key, order.is_in(key, low, old end)) }
  }

  @scan_by(match @root {
    :empty => :empty
    :version_1(root) => :version_1(Box.of(old_scans.begin_range(@bytes, root, low, end)))
    :version_2(root) => :version_2(WalkReader.between(@graph(root), @size, low, end))
  })
}

// Scans the keys whose distance from a word is at most the limit, which has to be 0, 1 or 2. The
// scan has each key's `distance`. That's the fewest edits that turn the word into the key, where an
// edit inserts, deletes or replaces a character, or swaps two neighbors. If the word is unfinished,
// it's the least distance to any beginning of the key.
//
// Each path that it passes over counts as a key against the map's `size`, as does each that it
// gives.
pub fn WordMap.search(self, word: [u8], limit: Int, is_unfinished: Bool = false) -> Scan
    fails BadLimit {
  from self
  claim never panics
  claim terminates
  claim fails == (limit < 0 or limit > 2)
  claim if succeeds { @is_limit_of(result) and result.work_left() == @size }
  claim if succeeds {
    every key: List<u8> {
      distance = distances.between(word, key, is_unfinished)
      @is_scanned_by(result, key, distance <= limit)
        and (@size == 0
          or distance > limit
          or (result.query() is some(query) and query.distance_to(key) == distance))
    }
  }

  edits = Limit.of(limit) else fail BadLimit { limit }
  (query, tries) = (Query(word, edits, is_unfinished), @countdown())
  @scan_by(match @root {
    :empty => :empty
    :version_1(root) =>
      :search(Box.of(searches.of_old(old_scans.begin(@bytes, root), query, tries)))
    :version_2(root) => :search(Box.of(searches.begin(@graph(root), query, tries)))
  })
}

fn WordMap.countdown(self) -> Countdown {
  Countdown { left: @size, size_at: Field.size.address_in(@bytes) }
}

inline fn WordMap.scan_by(self, take reader: Reader) -> Scan {
  from reader
  proved require reader.is_sound([])

  Scan(reader, Allowance { keys: @countdown(), longest_key: limits.longest_key(@bytes.size) })
}

inline fn WordMap.graph(self, root: StoredRoot) -> Graph {
  Graph {
    bytes: @bytes,
    pieces_start: root.pieces_start,
    root: root.target,
    root_amount: root.amount,
  }
}
