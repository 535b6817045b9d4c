// Packs lowercase hex digits two to a byte, with the first in the low half, and eight at a time.
// A *place* counts half bytes.
import ./words

const each_byte: u64 = 0x0101_0101_0101_0101
const low_halves: u64 = 0x0f0f_0f0f_0f0f_0f0f

// Turns each byte, from 0 to 15, into its digit.
inline fn spelled(values: u64) -> u64 {
  letters = ((values +% 6 * each_byte) >> 4) & each_byte
  values +% 0x30 * each_byte +% letters *% 39
}

// Turns each digit into its value. Any other byte gets a value that doesn't spell it.
inline fn values_of(digits: u64) -> u64 {
  ((digits & low_halves) +% ((digits >> 6) & each_byte) *% 9) & low_halves
}

// Whether the text is all digits.
pub inline fn can_pack(text: [u8]) -> Bool {
  require text.size >= 8

  for at in 0..text.size by 8 {
    word = text.load_le64(min(at, text.size - 8))
    if spelled(values_of(word)) != word { return false }
  }

  true
}

// Appends the `size` digits before `end`, so that the last is in the high half of the last byte.
// The text has eight more bytes before them.
pub inline fn pack(edit bytes: List<u8>, text: [u8], end: Int, size: Int) {
  require 8 <= size, size + 8 <= end <= text.size

  // The digits that are left over come first. The bytes before them count as zeros.
  odd = size & 7
  first = packed(words.number_before(text, end - size + odd, odd) <<% (8 * (odd & 1)))
  start = bytes.size
  bytes.put_le32(first)
  bytes.truncate(start + (odd + 1) / 2)
  for at in end - size + odd..end by 8 { bytes.put_le32(packed(text.load_le64(at))) }
}

inline fn packed(digits: u64) -> u32 {
  values = values_of(digits)
  twos = (values | (values >> 4)) & 0x00ff_00ff_00ff_00ff
  fours = (twos | (twos >> 8)) & 0x0000_ffff_0000_ffff
  u32.wrap(fours | (fours >> 16))
}

// Returns the later of a byte's two digits.
pub inline fn second_in(byte: u8) -> u8 { "0123456789abcdef"[Int(byte >> 4)] }

// Returns the eight digits from a place on, as a little-endian number.
pub inline fn eight_at(bytes: [u8], place: Int) -> u64 {
  require 0 <= place, place / 2 + 8 <= bytes.size

  widened(u32.wrap(bytes.load_le64(place >> 1) >> (4 * (place & 1))))
}

inline fn widened(halves: u32) -> u64 {
  eight = u64(halves)
  fours = (eight | (eight << 16)) & 0x0000_ffff_0000_ffff
  twos = (fours | (fours << 8)) & 0x00ff_00ff_00ff_00ff
  spelled((twos | (twos << 4)) & low_halves)
}

// Whether the digits that end at a byte's offset are this text.
pub inline fn end_with(bytes: [u8], end: Int, text: [u8]) -> Bool {
  require 0 <= end <= bytes.size - 8, text.size <= 2 * end

  var differences = u64(0)
  for at in 0..text.size by 8 {
    stored = words.low_bytes(eight_at(bytes, 2 * end - text.size + at), min(text.size - at, 8))
    differences |= stored ^ text[at..].load_le64_padded()
  }

  differences == 0
}

// Writes the `size` digits that end at a byte's offset. It may change seven more bytes of the text.
pub inline fn unpack(bytes: [u8], end: Int, size: Size, edit text: [u8]) {
  require 0 <= end <= bytes.size - 8, size <= 2 * end, size + 7 <= text.size

  for at in 0..size by 8 { text.store_le64(at, eight_at(bytes, 2 * end - size + at)) }
}

// Counts the equal digits just before two offsets, up to `most`. Each list needs eight more digits
// before those.
pub inline fn common_suffix(text: [u8], text_end: Int, bytes: [u8], end: Int, most: Int) -> Int {
  var count = 0
  loop {
    stored = widened(bytes.load_le32(end - count / 2 - 4))
    differences = text.load_le64(text_end - count - 8) ^ stored
    count += differences.leading_zeros() >> 3
    if (differences != 0) | (count >= most) { return min(count, most) }
  }
}
