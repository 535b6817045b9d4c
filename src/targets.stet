// A target is the number that says which state an arrow leads to. Each state has just one. Its two
// lowest bits are its kind, and its other fields are listed here from the low end:
//
//   0  A short tail    3 bits of size, and then the labels themselves
//   1  A fork's row    1 bit that says it's far, 4 bits of size, 3 of reach, and the fork's address
//   2  A piece         3 bits of size - 1, and the piece's address
//   3  A long piece    8 bits of size - 1, 1 that says it's packed, and the piece's address
//
// A tail is a state from which only one key goes on. A short one would take more room as an address
// than it does spelled out, so it isn't stored at all. Longer tails are in pieces (see tails.stet).
//
// Forks and pieces each have a row of labels just before their address. A target's size says how
// many of those are still to come, so an arrow can lead to any state along a row.
//
// Forks are in two layers (see fork_stage.stet), and a far one is in the other layer from the
// arrow.
//
// A reach is only a hint, and isn't part of which state is meant. It says how many bytes before a
// fork were written for the forks beyond it in its layer, so that a reader can fetch them all at
// once.
import ./words

pub const max_short_tail = 4
pub const max_piece = 256
pub const max_fork_row = 15
pub const fork_address_shift = 10

// A reach counts steps of this many bytes. The largest says that there's too much to fetch.
pub const reach_step = 512
pub const out_of_reach = 7
const far_bit: u64 = 4
const packed_bits: u64 = (1 << 10) | 3
const reach_bits: u64 = 7 << 7

// The tail that has no labels, where a key ends.
pub const leaf: u64 = 0

// `labels` is little-endian.
pub inline fn short_tail(labels: u64, size: Int) -> u64 {
  require 0 <= size <= max_short_tail
  claim not is_piece(result) and not is_fork(result) and short_size(result) == size
  claim short_labels(result) == words.low_bytes(labels, size)

  (labels <<% 5) | u64(size << 2)
}

pub inline fn short_size(target: u64) -> Int { Int((target >> 2) & 7) }

pub inline fn short_labels(target: u64) -> u64 { words.low_bytes(target >> 5, short_size(target)) }

pub inline fn is_piece(target: u64) -> Bool { (target & 2) != 0 }

pub inline fn piece(address: Size, size: Int, is_packed: Bool) -> u64 {
  require 1 <= size <= max_piece
  claim is_piece(result) and piece_size(result) == size and is_packed_piece(result) == is_packed
  claim if address < 1 << 50 { piece_address(result) == address and result < 1 << 61 }

  is_long = Int((size > 8) | is_packed)
  fields = (Int(is_packed) << 10) | ((size - 1) << 2) | 2 | is_long
  (u64(address) <<% (5 + 6 * is_long)) | u64(fields)
}

pub inline fn is_packed_piece(target: u64) -> Bool { (target & packed_bits) == packed_bits }

pub inline fn piece_address(target: u64) -> Int { Int(target >> (5 + 6 * Int(target & 1))) }

pub inline fn piece_size(target: u64) -> Int { 1 + Int((target >> 2) & (7 + 248 * (target & 1))) }

pub inline fn is_fork(target: u64) -> Bool { (target & 3) == 1 }

pub inline fn is_near_fork(target: u64) -> Bool { (target & 7) == 1 }

pub inline fn is_far(target: u64) -> Bool { (target & far_bit) != 0 }

// Returns the target as it's seen from the other layer.
pub inline fn crossed(target: u64) -> u64 {
  claim is_fork(result) == is_fork(target) and row_size(result) == row_size(target)
  claim fork_address(result) == fork_address(target)
  claim if is_fork(target) { is_far(result) != is_far(target) } else { result == target }

  if is_fork(target) { target ^ far_bit } else { target }
}

// Returns the address of the fork that a stored target leads to, from the fork at `origin`.
pub inline fn destination(target: u64, origin: Int) -> Int {
  if is_far(target) { fork_address(target) } else { origin - fork_address(target) }
}

pub inline fn fork(address: Size, row: Int) -> u64 {
  require 0 <= row <= max_fork_row
  claim is_near_fork(result) and row_size(result) == row
  claim if address < 1 << 54 { fork_address(result) == address }

  (u64(address) <<% fork_address_shift) | u64((row << 3) | 1)
}

pub inline fn fork_address(target: u64) -> Int { Int(target >> fork_address_shift) }

pub inline fn row_size(target: u64) -> Int { Int((target >> 3) & 15) }

// A stored target has the distance back to a near fork, which is shorter than the address. This
// turns either into the other, and leaves other kinds alone.
pub inline fn relative_to(target: u64, address: Size) -> u64 {
  claim is_near_fork(target) or result == target
  claim if is_near_fork(target) and fork_address(target) <= address < 1 << 54 {
    is_near_fork(result)
      and row_size(result) == row_size(target)
      and destination(result, address) == fork_address(target)
  }

  low_bits = (u64(1) << fork_address_shift) - 1
  turned = (u64(address) <<% fork_address_shift) -% (target & ~low_bits) +% (target & low_bits)
  if is_near_fork(target) { turned } else { target }
}

// Whether a fork at this address leads to a target by what it has stored.
pub spec fn stands_for(stored: u64, target: u64, address: Size) -> Bool {
  opaque
  without_reach(relative_to(stored, address)) == without_reach(target)
}

pub proof fn relative_stands_for(target: u64, address: Size) {
  claim stands_for(relative_to(target, address), target, address)
}

pub proof fn same_state(stored: u64, target: u64, address: Size) {
  require stands_for(stored, target, address), address <= 1 << 48
  require not is_near_fork(target) or fork_address(target) < address
  claim is_fork(target) or stored == target
  claim if is_fork(target) {
    is_fork(stored)
      and is_far(stored) == is_far(target)
      and row_size(stored) == row_size(target)
      and destination(stored, address) == fork_address(target)
  }

  spec turned = relative_to(stored, address)
  prove relative_to(turned, address) == stored by bits
}

pub inline fn with_reach(target: u64, bytes: Size) -> u64 {
  claim result & 7 == target & 7
    and row_size(result) == row_size(target)
    and fork_address(result) == fork_address(target)

  target | u64(min((bytes + reach_step - 1) / reach_step, out_of_reach) << 7)
}

pub inline fn without_reach(target: u64) -> u64 {
  if is_fork(target) { target & ~reach_bits } else { target }
}

pub inline fn reach(target: u64) -> Int { Int((target >> 7) & 7) }
