// Splits any bytes into characters, from the left. A well-formed UTF-8 sequence is one character,
// and so is each other byte.

// Its bytes, as a little-endian number. No sequence ends with a zero, so no two have the same one.
pub type Character = u32

pub spec fn size_at(bytes: [u8], at: Int) -> Int {
  claim 1 <= result <= 4 and (result == 1 or 0 <= at <= bytes.size - result)

  if 0 <= at < bytes.size and utf8_whole(bytes, at) { utf8_width(bytes[at]) } else { 1 }
}

pub spec fn character_at(bytes: [u8], at: Int) -> Int {
  opaque
  if 0 <= at < bytes.size { little_endian(bytes[at..at + size_at(bytes, at)]) } else { 0 }
}

// Whether both have the same character at an offset.
pub spec fn are_alike(a: [u8], b: [u8], at: Int) -> Bool {
  at < b.size and size_at(a, at) == size_at(b, at) and character_at(a, at) == character_at(b, at)
}

// All the characters from an offset on.
pub spec fn all_from(bytes: [u8], at: Int) -> [Int] {
  decreases max(bytes.size - at, 0)

  if at >= bytes.size { return [] }
  [character_at(bytes, at)] + all_from(bytes, at + size_at(bytes, at))
}

// Returns the character that starts at an offset, and its size.
pub inline fn read(bytes: [u8], at: Int) -> (Character, Int) {
  require 0 <= at < bytes.size
  claim never panics
  claim result.0 == character_at(bytes, at) and result.1 == size_at(bytes, at)

  if bytes[at] < 0x80 { (u32(bytes[at]), 1) } else { read_beyond_ascii(bytes, at) }
}

fn read_beyond_ascii(bytes: [u8], at: Int) -> (Character, Int) {
  require 0 <= at < bytes.size
  claim never panics
  claim result.0 == character_at(bytes, at) and result.1 == size_at(bytes, at)

  size = bytes.decode_char(at)?.1 else 1
  var character = u32(0)
  for i in reverse 0..size {
    invariant character == little_endian(bytes[at + i..at + size])

    character = character * 256 + u32(bytes[at + i])
  }

  (character, size)
}

// Whether more bytes could change the character that starts at an offset.
pub inline fn may_go_on(bytes: [u8], at: Int) -> Bool {
  require 0 <= at < bytes.size
  claim never panics
  claim every longer: List<u8> {
    if not result and longer.starts_with(bytes) { are_alike(bytes, longer, at) }
  }

  lead = bytes[at]
  if lead < 0xc2 or lead > 0xf4 { return false }
  size = if lead < 0xe0 { 2 } else if lead < 0xf0 { 3 } else { 4 }
  bytes.size - at < size and bytes[at + 1..].all(byte => 0x80 <= byte < 0xc0)
}

pub fn split(bytes: [u8]) -> List<Character> {
  claim never panics
  claim terminates
  claim result.map(character => Int(character)) == all_from(bytes, 0)

  var all = List<Character>(), at = 0
  while at < bytes.size {
    (character, size) = read(bytes, at)
    all.push(character)
    at += size
  }

  all
}
