// Writes maps by hand, with any states and a good checksum, for the tests and the scripts. It
// follows the format's description, and uses none of the package's writers.
import crc
import wordmap { WordMap }

pub const header_size = 8
pub const footer_size = 36
pub const old_footer_size = 20

// Forged maps claim this many keys, so that a scan gets as far as what's wrong with their states.
pub const ample_size: u64 = 1 << 56

// These make each kind of target that's listed at the top of src/targets.stet.

// Its labels are all 0.
pub fn short_tail(size: Int) -> u64 { u64(size << 2) }

// The fork is `distance` bytes back, and the last `row` bytes before it are labels on the way.
pub fn near_fork(distance: Int, row: Int = 0) -> u64 { u64((distance << 10) | (row << 3) | 1) }

pub fn far_fork(address: Int) -> u64 { u64((address << 10) | (1 << 2) | 1) }

pub fn piece(address: Int, size: Int) -> u64 { u64((address << 5) | ((size - 1) << 2) | 2) }

pub fn long_piece(address: Int, size: Int, is_packed: Bool) -> u64 {
  u64((address << 11) | (Int(is_packed) << 10) | ((size - 1) << 2) | 3)
}

// Appends a piece that's only its link, and so has the bytes before it as labels. Returns its
// target.
pub fn put_link(edit pieces: List<u8>, next: u64, size: Int, is_packed: Bool) -> u64 {
  address = pieces.size
  width = ((next << 3) | 7).bit_width().ceil_div(8)
  pieces.extend(((next << 3) | u64(width - 1)).le_bytes()[..width])
  long_piece(address, size, is_packed)
}

// Appends a fork with no amounts. Returns its target as it's seen from just after it, by a row of
// this size.
pub fn put_fork(edit forks: List<u8>, arrows: [(u8, u64)], row: Int = 0) -> u64 {
  address = forks.size
  var width = 1
  while arrows.any(arrow => (arrow.1 >> (8 * width)) != 0) { width += 1 }
  forks.extend([u8(width - 1), u8(arrows.size - 1)])
  for (label, _) in arrows { forks.push(label) }
  for (_, target) in arrows { forks.extend(target.le_bytes()[..width]) }
  near_fork(forks.size - address, row)
}

pub fn with_checksum(bytes: [u8]) -> List<u8> { concat([bytes, crc.crc32c(0, bytes).le_bytes()]) }

// Ends a map with the fields that both versions have.
pub fn sealed(bytes: [u8], size: u64, root_amount: u64) -> List<u8> {
  with_checksum(concat([bytes, size.le_bytes(), root_amount.le_bytes()]))
}

// Wraps any bytes as the states of a map of version 1.
pub fn forged_old(states: [u8], size: u64, root_amount: u64) -> List<u8> {
  sealed(concat(["WORDMAP", [1], states]), size, root_amount)
}

// Wraps any bytes as a map's forks and pieces. The root is the first fork, unless it's given.
pub fn forged(forks: [u8], pieces: [u8] = [], root: u64? = none, root_amount: u64 = 0) -> List<u8> {
  var bytes = concat(["WORDMAP", [2], forks, pieces])
  bytes.put_le64(u64(header_size + forks.size))
  bytes.put_le64(root else near_fork(forks.size))
  sealed(bytes, ample_size, root_amount)
}

// Changes the size that a map of either version says it has, and mends its checksum.
pub fn with_size(map: WordMap, size: Size) -> WordMap {
  at = map.bytes.size - old_footer_size
  WordMap.open(sealed(map.bytes[..at], u64(size), map.bytes.load_le64(at + 8)))
}

// The root has an arrow for each byte, and all lead to one chain of this many pieces. Each of those
// is only a link, and has the 256 bytes before it as its labels.
pub fn with_enormous_keys(count: Size) -> WordMap {
  var pieces = List.filled(256, u8('x')), tail = short_tail(0), forks = List<u8>()
  for _ in 0..count { tail = put_link(edit pieces, tail, 256, false) }
  root = put_fork(edit forks, List.filled_by(256, label => (u8(label), tail)))
  with_size(WordMap.open(forged(forks, pieces, root)), 256)
}
