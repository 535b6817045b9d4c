// Splits any bytes into characters, from the left. A well-formed UTF-8 sequence is one character,
// and so is each other byte.

// Its bytes, as a little-endian number. No sequence ends with a zero, so no two have the same one.
pub type Character = u32

// Returns the character that starts at an offset, and its size.
pub inline fn read(bytes: [u8], at: Int) -> (Character, Int) {
  require 0 <= at < bytes.size

  if bytes[at] < 0x80 { (u32(bytes[at]), 1) } else { read_beyond_ascii(bytes, at) }
}

fn read_beyond_ascii(bytes: [u8], at: Int) -> (Character, Int) {
  require 0 <= at < bytes.size

  size = bytes.decode_char(at)?.1 else 1
  var character = u32(0)
  for byte in reverse bytes[at..at + size] { character = character * 256 + u32(byte) }
  (character, size)
}

// Whether more bytes could change the character that starts at an offset.
pub inline fn may_go_on(bytes: [u8], at: Int) -> Bool {
  require 0 <= at < bytes.size

  lead = bytes[at]
  if lead < 0xc2 or lead > 0xf4 { return false }
  size = if lead < 0xe0 { 2 } else if lead < 0xf0 { 3 } else { 4 }
  bytes.size - at < size and bytes[at + 1..].all(byte => 0x80 <= byte < 0xc0)
}

pub fn split(bytes: [u8]) -> List<Character> {
  var all = List<Character>(), at = 0
  while at < bytes.size {
    (character, size) = read(bytes, at)
    all.push(character)
    at += size
  }

  all
}
