// The plain version of a distance, which shares no code with the package.

// Each is a UTF-8 sequence of some size, as the ranges of its bytes in Unicode's own table.
const sequences: List<List<(u8, u8)>> = [
  [(0xc2, 0xdf), (0x80, 0xbf)],
  [(0xe0, 0xe0), (0xa0, 0xbf), (0x80, 0xbf)],
  [(0xe1, 0xec), (0x80, 0xbf), (0x80, 0xbf)],
  [(0xed, 0xed), (0x80, 0x9f), (0x80, 0xbf)],
  [(0xee, 0xef), (0x80, 0xbf), (0x80, 0xbf)],
  [(0xf0, 0xf0), (0x90, 0xbf), (0x80, 0xbf), (0x80, 0xbf)],
  [(0xf1, 0xf3), (0x80, 0xbf), (0x80, 0xbf), (0x80, 0xbf)],
  [(0xf4, 0xf4), (0x80, 0x8f), (0x80, 0xbf), (0x80, 0xbf)],
]

fn begins_like(bytes: [u8], ranges: [(u8, u8)]) -> Bool {
  for i, (low, high) in ranges {
    if not (bytes.get(i) is some(byte) and low <= byte <= high) { return false }
  }

  true
}

pub fn characters_of(bytes: [u8]) -> List<List<u8>> {
  var all = List<List<u8>>(), at = 0
  while at < bytes.size {
    size = sequences.first_where(ranges => begins_like(bytes[at..], ranges))?.size else 1
    all.push(copy bytes[at..at + size])
    at += size
  }

  all
}

pub fn distance(word: [u8], key: [u8], is_unfinished: Bool) -> Int {
  (a, b) = (characters_of(word), characters_of(key))

  // This has the edits from each beginning of the word to each beginning of the key.
  var edits = List.filled_by(a.size + 1, i => List.filled_by(b.size + 1, j => i + j))
  for i in 1..=a.size {
    for j in 1..=b.size {
      var least = min(edits[i - 1][j], edits[i][j - 1]) + 1
      least = min(least, edits[i - 1][j - 1] + Int(a[i - 1] != b[j - 1]))
      if i > 1 and j > 1 and a[i - 1] == b[j - 2] and a[i - 2] == b[j - 1] {
        least = min(least, edits[i - 2][j - 2] + 1)
      }

      edits[i][j] = least
    }
  }

  if is_unfinished {
    edits[a.size].min() else panic("no row is empty")
  } else {
    edits[a.size][b.size]
  }
}

// Parts of text that join up into whole characters, broken ones and stray bytes.
pub table Scrap     | bytes: List<u8> {
  a                 | ['a']
  b                 | ['b']
  zero              | [0]
  e_acute           | [0xc3, 0xa9]
  lead_of_two       | [0xc3]
  lead_of_three     | [0xe2]
  lead_of_surrogate | [0xed]
  lead_of_four      | [0xf0]
  most_of_four      | [0xf0, 0x9f, 0x98]
  low_follower      | [0x82]
  high_follower     | [0xa9]
  highest           | [0xff]
}

pub type Scraps = List<Scrap> where it.size <= 7

pub fn joined(scraps: Scraps) -> List<u8> { scraps.flat_map(scrap => scrap.bytes) }

// Returns every string of up to `most` of these bytes, in byte order.
pub fn all_strings(letters: [u8], most: Size) -> List<List<u8>> {
  var all: List<List<u8>> = [[]]
  if most == 0 { return all }
  endings = all_strings(letters, most - 1)
  for letter in letters.sorted() {
    for ending in endings { all.push(concat([[letter], ending])) }
  }

  all
}
