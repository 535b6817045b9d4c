// Compares and reads bytes eight at a time.

pub type Width = Int where 0 <= it <= 8

const masks: [u64; 9] = [
  0, 0xff, 0xffff, 0xff_ffff, 0xffff_ffff, 0xff_ffff_ffff, 0xffff_ffff_ffff, 0xff_ffff_ffff_ffff,
  0xffff_ffff_ffff_ffff,
]

// A word's bytes are counted from its low end.
pub spec fn byte_of(word: u64, index: Int) -> u8 {
  if 0 <= index < 8 { u8.wrap(word >> (8 * index)) } else { 0 }
}

pub proof fn loaded(bytes: [u8], at: Int) {
  require 0 <= at <= bytes.size - 8
  claim every k in 0..8 { byte_of(bytes.load_le64(at), k) == bytes[at + k] }
  claim every i in at..at + 8 { bytes[i] == byte_of(bytes.load_le64(at), i - at) }
}

// Keeps a word's low bytes.
pub inline fn low_bytes(word: u64, width: Width) -> u64 {
  claim every k in 0..8 {
    byte_of(result, k) == if k < width { byte_of(word, k) } else { 0 }
  }

  word & masks[width]
}

pub spec fn number_at(bytes: [u8], at: Int, width: Width) -> u64 {
  if 0 <= at <= bytes.size - 8 { low_bytes(bytes.load_le64(at), width) } else { 0 }
}

// Whether a number fits in `width` bytes, and those are at this offset.
pub spec fn has_number(bytes: [u8], at: Int, width: Int, number: u64) -> Bool {
  0 <= at <= bytes.size - width
    and width_of(number) <= width <= 8
    and every i in at..at + width { bytes[i] == byte_of(number, i - at) }
}

// Writes a number as a whole word. What's beyond its width may then be written over.
pub inline fn store(edit bytes: [u8], at: Int, number: u64) {
  require 0 <= at, at + 8 <= bytes.size
  claim every i in 0..bytes.size {
    bytes[i] == if at <= i < at + 8 { byte_of(number, i - at) } else { (old bytes)[i] }
  }

  bytes.store_le64(at, number)
}

pub proof fn number_reads_back(bytes: [u8], at: Int, width: Width, number: u64) {
  require has_number(bytes, at, width, number), at + 8 <= bytes.size
  claim low_bytes(bytes.load_le64(at), width) == number

  loaded(bytes, at)
  same_bytes(low_bytes(bytes.load_le64(at), width), number)
}

pub proof fn same_number(bytes: [u8], moved: [u8], at: Int, offset: Size, width: Width) {
  require 0 <= at <= bytes.size - 8, offset + at <= moved.size - 8
  require every i in at..at + width { moved[offset + i] == bytes[i] }
  claim number_at(moved, offset + at, width) == number_at(bytes, at, width)

  loaded(bytes, at)
  loaded(moved, offset + at)
  same_bytes(number_at(moved, offset + at, width), number_at(bytes, at, width))
}

proof fn same_bytes(a: u64, b: u64) {
  claim (a == b) == every k in 0..8 { byte_of(a, k) == byte_of(b, k) } by bits
}

// Returns how many bytes a number needs.
pub inline fn width_of(number: u64) -> Width { (number.bit_width() + 7) >> 3 }

// Returns the bytes just before `end`, as a little-endian number.
pub inline fn number_before(bytes: [u8], end: Int, width: Width) -> u64 {
  require 8 <= end <= bytes.size
  claim has_number(bytes, end - width, width, result) by { loaded(bytes, end - 8) }

  // A width of 0 needs a shift by 64, which takes two steps.
  half = 32 - 4 * width
  (bytes.load_le64(end - 8) >> half) >> half
}

// Compares a word with up to eight bytes of the text, from `at` on, and returns 0 if they agree.
pub inline fn differences(word: u64, text: [u8], at: Int) -> u64 {
  require 0 <= at <= text.size
  claim (result == 0) == every i in at..min(at + 8, text.size) { text[i] == byte_of(word, i - at) }

  (kept, wanted) = (low_bytes(word, min(text.size - at, 8)), text[at..].load_le64_padded())
  prove (kept ^ wanted == 0) == every k in 0..8 { byte_of(kept, k) == byte_of(wanted, k) } by bits
  prove every k in 0..8 { byte_of(wanted, k) == (text.get(at + k) else 0) }
  kept ^ wanted
}

// Counts the equal bytes just before two offsets, up to `most`. Each list needs eight more bytes
// before those, so that whole words can be read.
pub inline fn common_suffix(a: [u8], a_end: Int, b: [u8], b_end: Int, most: Int) -> Int {
  claim if most >= 0 { 0 <= result <= most }
  claim if result > 0 {
    result <= min(a_end, b_end)
      and a_end <= a.size
      and b_end <= b.size
      and a[a_end - result..a_end] == b[b_end - result..b_end]
  }

  claim if most > 0 and a.get(a_end - 1) == b.get(b_end - 1) { result > 0 }

  var count = 0
  loop {
    invariant count == 0
      or (0 < count < most and count <= min(a_end, b_end) and a_end <= a.size and b_end <= b.size)
    invariant every at in a_end - count..a_end { a[at] == b[at - a_end + b_end] }

    (a_word, b_word) = (a.load_le64(a_end - count - 8), b.load_le64(b_end - count - 8))
    proof {
      loaded(a, a_end - count - 8)
      loaded(b, b_end - count - 8)
    }

    count += equal_high_bytes(a_word, b_word)
    if (a_word != b_word) | (count >= most) { return min(count, most) }
  }
}

pub inline fn equal_high_bytes(a: u64, b: u64) -> Width {
  claim every k in 0..8 { k < 8 - result or byte_of(a, k) == byte_of(b, k) } by bits
  claim (result == 8) == (a == b) and (result > 0) == (byte_of(a, 7) == byte_of(b, 7)) by bits

  (a ^ b).leading_zeros() >> 3
}
