// How long tails are stored, and read in place.
//
// A piece is a row of labels and then a link, which holds the target that the last label leads to.
// That's a short tail or an earlier piece. A piece's address is where its link starts, counted from
// the start of the pieces. A link is little-endian, with its own width - 1 in its three low bits.
//
// A long row of lowercase hex digits is *packed* into half as many bytes (see digits.stet). Every
// target along such a row is a long piece's, whatever its size.
import ./digits
import ./targets { BadState }
import ./words

// There are this many zeros before the first piece, so that rows can be compared from their ends.
pub const lead = 8

// Whole words and vectors are read, so at least this many bytes have to follow the last state.
pub const margin = 36

// The pieces of a map, and all that follows them.
pub data Tails { bytes: [u8], start: Size }

// Returns the link to a target, and its width.
pub inline fn link(target: u64) -> (u64, words.Width) {
  width = words.width_of((target << 3) | 7)
  ((target << 3) | u64(width - 1), width)
}

// Whether a piece is inside the map, and before the piece at `after`. So a tail has to end.
pub inline fn Tails.has_piece(self, target: u64, after: Int) -> Bool {
  address = targets.piece_address(target)
  most = if targets.is_packed_piece(target) { 2 * address } else { address }
  targets.piece_size(target) <= most and address < after and address + margin <= @bytes.size
}

// Returns the target that comes after the piece at this address.
pub inline fn Tails.linked(self, address: Int) -> u64 {
  require 0 <= address, address + 8 <= @bytes.size

  word = @bytes.load_le64(address)
  words.low_bytes(word, Int(word & 7) + 1) >> 3
}

// Whether a tail's labels are exactly the key's bytes from `start` on.
pub inline fn Tails.spells(self, tail: u64, key: [u8], start: Int) -> Bool fails BadState {
  var target = tail, address = @bytes.size, at = start
  while targets.is_piece(target) {
    if not @has_piece(target, address) { fail @bad_piece(target) }
    address = targets.piece_address(target)
    size = targets.piece_size(target)
    if size > key.size - at { return false }
    next = @linked(address)
    if targets.is_packed_piece(target) {
      if not digits.end_with(@bytes, address, key[at..at + size]) { return false }
    } else if @bytes[address - size..address] != key[at..at + size] {
      return false
    }

    target = next
    at += size
  }

  key.size - at == targets.short_size(target)
    and key[at..].load_le64_padded() == targets.short_labels(target)
}

// Starts to fetch what `copy_piece` reads. For a short tail it fetches nothing new, and takes no
// branch.
pub inline fn Tails.prefetch(self, target: u64) {
  size = targets.piece_size(target)
  start = (targets.piece_address(target) - size) & -Int(targets.is_piece(target))
  @bytes.prefetch(start)
  @bytes.prefetch(start + max(size + 7, 31))
}

// Copies a piece's labels to the text, and returns the target that comes after them. It may change
// 32 more bytes. Returns none if the piece is too long for that or is malformed, and leaves it to
// `spell`.
pub inline fn Tails.copy_piece(self, target: u64, edit text: [u8], at: Int) -> u64? {
  address = targets.piece_address(target)
  size = targets.piece_size(target)
  if size > 64 or not @has_piece(target, @bytes.size) { return none }
  next = @linked(address)
  if targets.is_piece(next) & (targets.piece_address(next) >= address) { return none }

  if targets.is_packed_piece(target) {
    digits.unpack(@bytes, address, size, edit text[at..])
    return next
  }

  labels = @bytes[address - size..]
  second = max(size - 32, 0)
  text[at..at + 32].copy_from(labels[..32])
  text[at + second..at + second + 32].copy_from(labels[second..second + 32])
  next
}

// Appends a tail's labels to a key.
pub fn Tails.spell(self, tail: u64, edit key: List<u8>) fails BadState {
  claim never panics
  claim terminates

  var target = tail, address = @bytes.size
  while targets.is_piece(target) {
    if not @has_piece(target, address) { fail @bad_piece(target) }
    address = targets.piece_address(target)
    size = targets.piece_size(target)
    if targets.is_packed_piece(target) {
      start = key.size
      key.grow_by(size + 7, 0)
      digits.unpack(@bytes, address, size, edit key[start..])
      key.truncate(start + size)
    } else {
      key.extend(@bytes[address - size..address])
    }

    target = @linked(address)
  }

  spell_short(target, edit key)
}

pub inline fn spell_short(tail: u64, edit key: List<u8>) {
  size = key.size + targets.short_size(tail)
  key.put_le64(targets.short_labels(tail))
  key.truncate(size)
}

inline fn Tails.bad_piece(self, target: u64) -> BadState {
  BadState { address: @start + targets.piece_address(target) }
}
