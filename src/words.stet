// Compares and reads bytes eight at a time.

pub type Width = Int where 0 <= it <= 8

const masks: [u64; 9] = [
  0, 0xff, 0xffff, 0xff_ffff, 0xffff_ffff, 0xff_ffff_ffff, 0xffff_ffff_ffff, 0xff_ffff_ffff_ffff,
  0xffff_ffff_ffff_ffff,
]

// Keeps a word's low bytes.
pub inline fn low_bytes(word: u64, width: Width) -> u64 { word & masks[width] }

// Returns how many bytes a number needs.
pub inline fn width_of(number: u64) -> Width { (number.bit_width() + 7) >> 3 }

// Returns the bytes just before `end`, as a little-endian number.
pub inline fn number_before(bytes: [u8], end: Int, width: Width) -> u64 {
  require 8 <= end <= bytes.size

  // A width of 0 needs a shift by 64, which takes two steps.
  half = 32 - 4 * width
  (bytes.load_le64(end - 8) >> half) >> half
}

// Counts the equal bytes just before two offsets, up to `most`. Each list needs eight more bytes
// before those, so that whole words can be read.
pub inline fn common_suffix(a: [u8], a_end: Int, b: [u8], b_end: Int, most: Int) -> Int {
  var count = 0
  loop {
    differences = a.load_le64(a_end - count - 8) ^ b.load_le64(b_end - count - 8)
    count += differences.leading_zeros() >> 3
    if (differences != 0) | (count >= most) { return min(count, most) }
  }
}
