// Packs lowercase hex digits two to a byte, with the first in the low half, and eight at a time.
// A *place* counts half bytes.
import ./words

const each_byte: u64 = 0x0101_0101_0101_0101
const low_halves: u64 = 0x0f0f_0f0f_0f0f_0f0f

pub spec fn is_digit(byte: u8) -> Bool { '0' <= byte <= '9' or 'a' <= byte <= 'f' }

// The digit for a byte's low half.
spec fn digit_for(byte: u8) -> u8 {
  (byte & 15) +% if (byte & 15) < 10 { '0' } else { 'a' - 10 }
}

pub spec fn digit_at(bytes: [u8], place: Int) -> u8 {
  byte = bytes.get(place / 2) else 0
  digit_for(if place % 2 == 0 { byte } else { byte >> 4 })
}

// The `size` digits that end at a byte's offset.
pub spec fn row(bytes: [u8], end: Int, size: Int) -> [u8] {
  range_list(0, size).map(i => digit_at(bytes, 2 * end - size + i))
}

// Turns each byte, from 0 to 15, into its digit.
inline fn spelled(values: u64) -> u64 {
  letters = ((values +% 6 * each_byte) >> 4) & each_byte
  values +% 0x30 * each_byte +% letters *% 39
}

// Turns each digit into its value. Any other byte gets a value that doesn't spell it.
inline fn values_of(digits: u64) -> u64 {
  ((digits & low_halves) +% ((digits >> 6) & each_byte) *% 9) & low_halves
}

// Whether the text is all digits.
pub inline fn can_pack(text: [u8]) -> Bool {
  require text.size >= 8
  claim result == every byte in text { is_digit(byte) }

  for at in 0..text.size by 8 {
    if not has_eight_at(text, min(at, text.size - 8)) { return false }
  }

  true
}

inline fn has_eight_at(text: [u8], at: Int) -> Bool {
  require 0 <= at <= text.size - 8
  claim result == every i in at..at + 8 { is_digit(text[i]) }

  word = text.load_le64(at)
  prove (spelled(values_of(word)) == word)
    == every k in 0..8 { is_digit(words.byte_of(word, k)) } by bits
  spelled(values_of(word)) == word
}

// Appends the `size` digits before `end`, so that the last is in the high half of the last byte.
// The text has eight more bytes before them.
pub inline fn pack(edit bytes: List<u8>, text: [u8], end: Int, size: Int) {
  require 8 <= size, size + 8 <= end <= text.size
  claim bytes.size == old bytes.size + (size + 1) / 2 and bytes.starts_with(old bytes)
  claim if every i in end - size..end { is_digit(text[i]) } {
    row(bytes, bytes.size, size) == text[end - size..end]
  }

  // The digits that are left over come first. The bytes before them count as zeros.
  odd = size & 7
  left_over = words.number_before(text, end - size + odd, odd) <<% (8 * (odd & 1))
  start = bytes.size
  put_eight(edit bytes, left_over)
  bytes.truncate(start + (odd + 1) / 2)
  spec offset = 2 * (start + (size + 1) / 2) - end
  prove every i in end - size..end - size + odd {
    if is_digit(text[i]) { digit_at(bytes, offset + i) == text[i] }
  } by {
    shifted_byte(text.load_le64(end - size + odd - 8), odd, i - (end - size))
    prove words.byte_of(left_over, i - (end - size) + odd % 2) == text[i]
    prove offset + i == 2 * start + (i - (end - size) + odd % 2)
  }

  var at = end - size + odd
  while at < end {
    invariant end - size <= at <= end and (end - at) % 8 == 0
    invariant 2 * bytes.size == offset + at and bytes.starts_with(old bytes)
    invariant every i in end - size..at {
      if is_digit(text[i]) { digit_at(bytes, offset + i) == text[i] }
    }

    word = text.load_le64(at)
    prove every i in at..at + 8 { words.byte_of(word, i - at) == text[i] }
    put_eight(edit bytes, word)
    at += 8
  }
}

proof fn shifted_byte(word: u64, count: Int, k: Int) {
  require 0 <= k < count < 8
  claim words.byte_of(
    ((word >> (32 - 4 * count)) >> (32 - 4 * count)) <<% (8 * (count & 1)),
    k + count % 2,
  ) == words.byte_of(word, 8 - count + k) by bits
}

inline fn put_eight(edit bytes: List<u8>, digits: u64) {
  claim bytes.size == old bytes.size + 4 and bytes.starts_with(old bytes)
  claim every k in 0..8 {
    if is_digit(words.byte_of(digits, k)) {
      digit_at(bytes, 2 * old bytes.size + k) == words.byte_of(digits, k)
    }
  }

  bytes.put_le32(packed(digits))
}

inline fn packed(digits: u64) -> u32 {
  claim every k in 0..8 {
    if is_digit(words.byte_of(digits, k)) {
      digit_for(u8.wrap(result >> (4 * k))) == words.byte_of(digits, k)
    }
  } by bits

  values = values_of(digits)
  twos = (values | (values >> 4)) & 0x00ff_00ff_00ff_00ff
  fours = (twos | (twos >> 8)) & 0x0000_ffff_0000_ffff
  u32.wrap(fours | (fours >> 16))
}

// Returns the later of a byte's two digits.
pub inline fn second_in(byte: u8) -> u8 {
  claim result == digit_for(byte >> 4)

  "0123456789abcdef"[Int(byte >> 4)]
}

// Returns the eight digits from a place on, as a little-endian number.
pub inline fn eight_at(bytes: [u8], place: Int) -> u64 {
  require 0 <= place, place / 2 + 8 <= bytes.size
  claim every k in 0..8 { words.byte_of(result, k) == digit_at(bytes, place + k) } by {
    half_in_word(bytes.load_le64(place >> 1), place & 1, k)
    words.loaded(bytes, place >> 1)
    prove (place + k) % 2 == ((place & 1) + k) % 2
  }

  widened(u32.wrap(bytes.load_le64(place >> 1) >> (4 * (place & 1))))
}

proof fn half_in_word(word: u64, first: Int, k: Int) {
  require 0 <= first <= 1, 0 <= k < 8

  spec byte = words.byte_of(word, (first + k) / 2)
  claim digit_for(u8.wrap(u32.wrap(word >> (4 * first)) >> (4 * k)))
    == digit_for(if (first + k) % 2 == 0 { byte } else { byte >> 4 }) by bits
}

// The same from a byte's offset, without reading past them.
inline fn eight_from(bytes: [u8], at: Int) -> u64 {
  claim every k in 0..8 { words.byte_of(result, k) == digit_at(bytes, 2 * at + k) } by { cases k }

  widened(bytes.load_le32(at))
}

inline fn widened(halves: u32) -> u64 {
  claim every k in 0..8 {
    words.byte_of(result, k) == digit_for(u8.wrap(halves >> (4 * k)))
  } by bits

  eight = u64(halves)
  fours = (eight | (eight << 16)) & 0x0000_ffff_0000_ffff
  twos = (fours | (fours << 8)) & 0x00ff_00ff_00ff_00ff
  spelled((twos | (twos << 4)) & low_halves)
}

// Whether the digits that end at a byte's offset are this text.
pub inline fn end_with(bytes: [u8], end: Int, text: [u8]) -> Bool {
  require 0 <= end <= bytes.size - 8, text.size <= 2 * end
  claim result == (row(bytes, end, text.size) == text)

  var differences = u64(0)
  for at in 0..text.size by 8 {
    invariant (differences == 0)
      == every i in 0..at { text[i] == digit_at(bytes, 2 * end - text.size + i) }

    differences |= words.differences(eight_at(bytes, 2 * end - text.size + at), text, at)
  }

  differences == 0
}

// Writes the `size` digits that end at a byte's offset. It may change seven more bytes of the text.
pub inline fn unpack(bytes: [u8], end: Int, size: Size, edit text: [u8]) {
  require 0 <= end <= bytes.size - 8, size <= 2 * end, size + 7 <= text.size
  claim text[..size] == row(bytes, end, size)
  claim every i in size + 7..text.size { text[i] == (old text)[i] }

  for at in 0..size by 8 {
    invariant every i in 0..at { text[i] == digit_at(bytes, 2 * end - size + i) }

    eight = eight_at(bytes, 2 * end - size + at)
    text.store_le64(at, eight)
    prove every i in at..at + 8 { text[i] == words.byte_of(eight, i - at) }
  }
}

// Counts the equal digits just before two offsets, up to `most`. Each list needs eight more digits
// before those.
internal inline fn common_suffix(
  text: [u8],
  text_end: Int,
  bytes: [u8],
  end: Int,
  most: Int,
) -> Int {
  proved require 0 < most <= min(text_end, 2 * end) - 8, text_end <= text.size, end <= bytes.size
  claim 0 <= result <= most and row(bytes, end, result) == text[text_end - result..text_end]
  claim if text[text_end - 1] == digit_at(bytes, 2 * end - 1) { result > 0 }

  var count = 0
  loop {
    invariant 0 <= count < most and count % 8 == 0
    invariant every at in text_end - count..text_end {
      text[at] == digit_at(bytes, at - text_end + 2 * end)
    }

    (word, stored) = (text.load_le64(text_end - count - 8), eight_from(bytes, end - count / 2 - 4))
    proof words.loaded(text, text_end - count - 8)
    count += words.equal_high_bytes(word, stored)
    if (word != stored) | (count >= most) { return min(count, most) }
  }
}
