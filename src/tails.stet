// How long tails are stored, and read in place.
//
// A piece is a row of labels and then a link, which holds the target that the last label leads to.
// That's a short tail or an earlier piece. A piece's address is where its link starts, counted from
// the start of the pieces. A link is little-endian, with its own width - 1 in its three low bits.
//
// A long row of lowercase hex digits is *packed* into half as many bytes (see digits.stet). Every
// target along such a row is a long piece's, whatever its size.
import ./bad_state { BadState }
import ./digits
import ./limits
import ./targets
import ./words

// There are this many zeros before the first piece, so that rows can be compared from their ends.
pub const lead = 8

// Whole words and vectors are read, so at least this many bytes have to follow the last state. A
// map's footer is just this long (see map.stet).
pub const margin = 36

// Packing a shorter row would save less than its wider targets cost.
const shortest_packed = 9

// The pieces of a map, and all that follows them.
pub data Tails { bytes: [u8], start: Size }

// The labels of the key that goes on from a tail. They stop short at a malformed piece.
pub spec fn Tails.labels(self, tail: u64) -> [u8] { @labels_before(tail, @bytes.size) }

pub spec fn Tails.labels_before(self, tail: u64, after: Size) -> [u8] {
  decreases after

  if not targets.is_piece(tail) { return short_row(tail) }
  if not @has_piece(tail, after) { return [] }
  address = targets.piece_address(tail)
  @row(tail) + @labels_before(@linked(address), address)
}

// Whether these are the pieces that have been written so far, and any that are written later.
pub spec fn Tails.begin_with(self, written: [u8]) -> Bool {
  @bytes.starts_with(written) and written.size + margin <= @bytes.size
}

// Whether a target is a short tail, or a piece before this address.
pub spec fn is_before(target: u64, address: Int) -> Bool {
  not targets.is_fork(target)
    and target < 1 << 61
    and (not targets.is_piece(target) or targets.piece_address(target) < address)
}

pub spec fn Tails.link_at(self, address: Int) -> u64? {
  opaque
  if 0 <= address <= @bytes.size - 8 { @linked(address) } else { none }
}

// A tail that starts at a piece has the piece's row, and then the labels of what that links to.
pub proof fn piece_leads_on(pieces: Tails, piece: u64, next: u64) {
  spec address = targets.piece_address(piece)

  require targets.is_piece(piece), pieces.has_piece(piece, pieces.bytes.size)
  require has_link(pieces.bytes, address, next), next < 1 << 61

  claim pieces.link_at(address) == next
  claim if is_before(next, address) {
    pieces.labels(piece) == pieces.row(piece) + pieces.labels(next)
  }
}

// What's written after a piece doesn't change it.
pub proof fn piece_is_kept(written: Tails, pieces: Tails, piece: u64, next: u64) {
  spec address = targets.piece_address(piece)

  require pieces.begin_with(written.bytes), has_link(written.bytes, address, next)
  require pieces.has_piece(piece, pieces.bytes.size)

  claim pieces.row(piece) == written.row(piece) and has_link(pieces.bytes, address, next)
}

// The labels of just one piece.
pub spec fn Tails.row(self, piece: u64) -> [u8] {
  (address, size) = (targets.piece_address(piece), targets.piece_size(piece))
  if targets.is_packed_piece(piece) { return digits.row(@bytes, address, size) }
  if size <= address <= @bytes.size { @bytes[address - size..address] } else { [] }
}

pub spec fn short_row(tail: u64) -> [u8] {
  range_list(0, targets.short_size(tail)).map(k => words.byte_of(targets.short_labels(tail), k))
}

// Appends a piece with the `size` labels before `end`, which leads on to `next`, and returns its
// target. The text has eight more bytes before those.
internal inline fn write_piece(
  edit bytes: List<u8>,
  text: [u8],
  end: Int,
  size: Int,
  next: u64,
) -> u64 {
  require 1 <= size <= targets.max_piece, size + 8 <= end <= text.size
  proved require is_before(next, bytes.size)
  claim never panics

  // It reads back as it was written, and the earlier pieces are left alone.
  claim bytes.starts_with(old bytes)
  claim targets.is_piece(result) and is_before(result, bytes.size)
  claim targets.piece_address(result) > old bytes.size
  claim every pieces: Tails {
    if pieces.begin_with(bytes) {
      pieces.labels(result) == text[end - size..end] + pieces.labels(next)
        and pieces.link_at(targets.piece_address(result)) == next
    }
  } by {
    prove Tails { bytes, start: 0 }.row(result) == text[end - size..end]
    piece_is_kept(Tails { bytes, start: 0 }, pieces, result, next)
    piece_leads_on(pieces, result, next)
  }

  row = text[end - size..end]
  is_packed = size >= shortest_packed and digits.can_pack(row)
  if is_packed { digits.pack(edit bytes, text, end, size) } else { bytes.extend(row) }
  address = bytes.size
  (word, width) = link(next)
  bytes.put_le64(word)
  proof words.loaded(bytes, address)
  bytes.truncate(address + width)

  targets.piece(address, size, is_packed)
}

pub spec fn has_link(bytes: [u8], address: Int, target: u64) -> Bool {
  target < 1 << 61 and words.has_number(bytes, address, link(target).1, link(target).0)
}

// Returns the link to a target, and its width.
pub inline fn link(target: u64) -> (u64, words.Width) {
  width = words.width_of((target << 3) | 7)
  ((target << 3) | u64(width - 1), width)
}

// Whether a piece is inside the map, and before the piece at `after`. So a tail has to end.
pub inline fn Tails.has_piece(self, target: u64, after: Int) -> Bool {
  address = targets.piece_address(target)
  most = if targets.is_packed_piece(target) { 2 * address } else { address }
  targets.piece_size(target) <= most and address < after and address + margin <= @bytes.size
}

// Returns the target that comes after the piece at this address.
pub inline fn Tails.linked(self, address: Int) -> u64 {
  require 0 <= address, address + 8 <= @bytes.size

  // Every target of a short tail or a piece is this small.
  claim every target: u64 {
    if target < 1 << 61 and has_link(@bytes, address, target) { result == target }
  } by {
    words.number_reads_back(@bytes, address, link(target).1, link(target).0)
    link_reads_back(target, @bytes.load_le64(address))
  }

  word = @bytes.load_le64(address)
  words.low_bytes(word, Int(word & 7) + 1) >> 3
}

proof fn link_reads_back(target: u64, word: u64) {
  require target < 1 << 61, words.low_bytes(word, link(target).1) == link(target).0
  claim Int(word & 7) + 1 == link(target).1 and link(target).0 >> 3 == target
}

// Whether a tail's labels are exactly the key's bytes from `start` on.
pub inline fn Tails.spells(self, tail: u64, key: [u8], start: Int) -> Bool fails BadState {
  require 0 <= start <= key.size
  claim if succeeds { result == (@labels(tail) == key[start..]) }

  var target = tail, address = @bytes.size, at = start
  while targets.is_piece(target) {
    invariant start <= at <= key.size and address <= @bytes.size
    invariant @labels(tail) == key[start..at] + @labels_before(target, address)

    if not @has_piece(target, address) { fail @bad_piece(target) }
    address = targets.piece_address(target)
    size = targets.piece_size(target)
    if size > key.size - at { return false }
    next = @linked(address)
    if targets.is_packed_piece(target) {
      if not digits.end_with(@bytes, address, key[at..at + size]) { return false }
    } else if @bytes[address - size..address] != key[at..at + size] {
      return false
    }

    target = next
    at += size
  }

  is_match = key.size - at == targets.short_size(target)
    and words.differences(targets.short_labels(target), key, at) == 0
  prove is_match == (short_row(target) == key[at..])
  is_match
}

// Starts to fetch what `copy_piece` reads. For a short tail it fetches nothing new, and takes no
// branch.
pub inline fn Tails.prefetch(self, target: u64) {
  size = targets.piece_size(target)
  start = (targets.piece_address(target) - size) & -Int(targets.is_piece(target))
  @bytes.prefetch(start)
  @bytes.prefetch(start + max(size + 7, 31))
}

// Copies a piece's labels to the text, and returns the target that comes after them. It may change
// 32 more bytes. Returns none if the piece is too long for that or is malformed, and leaves it to
// `spell`.
internal inline fn Tails.copy_piece(self, target: u64, edit text: [u8], at: Int) -> u64? {
  spec end = at + targets.piece_size(target)
  proved require targets.is_piece(target), 0 <= at, end + 32 <= text.size
  claim if result is some(next) { text[at..end] + @labels(next) == @labels(target) }
  claim text[..at] == (old text)[..at] and text[end + 32..] == (old text)[end + 32..]
  claim if result is none { text == old text }

  address = targets.piece_address(target)
  size = targets.piece_size(target)
  if size > 64 or not @has_piece(target, @bytes.size) { return none }
  next = @linked(address)
  if targets.is_piece(next) & (targets.piece_address(next) >= address) { return none }

  if targets.is_packed_piece(target) {
    digits.unpack(@bytes, address, size, edit text[at..])
    prove text[at..end] == @row(target)
    return next
  }

  labels = @bytes[address - size..]
  second = max(size - 32, 0)
  text[at..at + 32].copy_from(labels[..32])
  text[at + second..at + second + 32].copy_from(labels[second..second + 32])
  next
}

// Appends a tail's labels to a key.
pub fn Tails.spell(self, tail: u64, edit key: List<u8>) fails BadState {
  claim never panics
  claim terminates
  claim if succeeds { key == old key + @labels(tail) }

  var target = tail, address = @bytes.size
  while targets.is_piece(target) {
    invariant key + @labels_before(target, address) == old key + @labels(tail)

    (target, address) = @spell_piece(target, address, edit key)
  }

  spell_short(target, edit key)
}

// Appends the labels of one piece, which has to be before the address `after`. Returns the target
// that comes after them, and the piece's own address.
internal inline fn Tails.spell_piece(
  self,
  piece: u64,
  after: Size,
  edit key: List<u8>,
) -> (u64, Size) fails BadState {
  proved require targets.is_piece(piece)
  claim never panics
  claim key.starts_with(old key)
  claim if succeeds {
    result.1 < after
      and key + @labels_before(result.0, result.1) == old key + @labels_before(piece, after)
  }

  if not @has_piece(piece, after) { fail @bad_piece(piece) }
  if key.size > limits.longest_key(@start + @bytes.size) { fail limits.overlong_key }
  address = targets.piece_address(piece)
  size = targets.piece_size(piece)
  if targets.is_packed_piece(piece) {
    start = key.size
    key.grow_by(size + 7, 0)
    digits.unpack(@bytes, address, size, edit key[start..])
    key.truncate(start + size)
  } else {
    key.extend(@bytes[address - size..address])
  }

  (@linked(address), address)
}

pub inline fn spell_short(tail: u64, edit key: List<u8>) {
  claim key == old key + short_row(tail)

  size = key.size + targets.short_size(tail)
  key.extend(targets.short_labels(tail).le_bytes())
  key.truncate(size)
}

inline fn Tails.bad_piece(self, target: u64) -> BadState {
  BadState { address: @start + targets.piece_address(target) }
}
