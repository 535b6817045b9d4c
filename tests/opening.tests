import wordmap { BadState, WordMap }
import ../test/support/forgery { forged, forged_old, with_checksum }
import ./samples { Number, Word, built, built_either, built_old, text_pairs, word_pairs }

fn sample() -> List<u8> {
  built_either(text_pairs([("", 3), ("a\n", 900), ("mop", 100), ("moth", 91), ("top", 72)])).bytes
}

// Saved maps have to stay readable, so this may change only with the format's version.
test "a whole map, worked by hand" {
  bytes = with_checksum(concat([
    "WORDMAP",
    [2],
    [0b0_001_0_001, 1, 'c', 'h'],  // The root has amounts of one byte, and targets of two.
    [0x22, 1, 2, 0x22, 1],         // Both arrows lead to one label before the piece at 9.
    [u8(0); 8],
    "a",
    (u64(0x736c_6574) * 256 + 16 * 8 + 4).le_bytes()[..5],  // It links to the short tail "tels".
    u64(17).le_bytes(),
    u64(8 * 1024 + 5).le_bytes(),
    u64(2).le_bytes(),
    u64(5).le_bytes(),
  ]))

  expect built(text_pairs([("catels", 5), ("hatels", 7)])).bytes == bytes
  expect WordMap.open(bytes).get("hatels") == 7
}

test "a whole map of version 1, worked by hand" {
  bytes = concat([
    "WORDMAP",
    [1],
    "ta",                             // These are the two steps of the shared ending.
    [2, 'c', 'h', 0b1_0001_000, 10],  // The root's arrows both lead to the state before it.
    u64(2).le_bytes(),
    u64(5).le_bytes(),
    [0x5, 0xbe, 0xa4, 0xb],
  ])

  expect built_old(text_pairs([("cat", 5), ("hat", 7)])).bytes == bytes
  expect WordMap.open(bytes).get("hat") == 7
}

test "a map that's opened has all that was saved" (words: List<(Word, Number)>) {
  pairs = word_pairs(words)
  map = WordMap.open(built(pairs).bytes)
  expect map.size == pairs.size and map.has("") == pairs.any(pair => pair.0.is_empty())
  for (key, number) in pairs { expect map.get(key) == number }
}

test "other formats and versions are named as such" {
  expect WordMap.open([]) fails :not_a_map
  expect WordMap.open(copy "a text that's as long as a map would be".bytes) fails :not_a_map

  var later = sample()
  later[7] = 3
  expect WordMap.open(later) fails :unknown_version(3)
}

test "a map that's cut short, padded or changed in any bit is refused" {
  bytes = sample()
  for size in 7..bytes.size { expect WordMap.open(copy bytes[..size]) fails :damaged }
  expect WordMap.open(bytes + [0]) fails :damaged
  for bit in 0..bytes.size * 8 {
    var changed = copy bytes
    changed[bit / 8] ^= u8(1) << (bit % 8)
    expect WordMap.open(changed) fails _
  }
}

test "an impossible count of keys is refused" {
  expect WordMap.open(forged_old([], u64.max_value(), 0)) fails :damaged
}

test "a map whose pieces start beyond its states is refused" {
  var bytes = forged([])
  bytes[8] = 9
  expect WordMap.open(with_checksum(bytes[..bytes.size - 4])) fails :damaged
}

test "a lookup reports a malformed state behind a good checksum" {
  expect WordMap.open(forged_old([23, 'a', 1], 1, 0)).get("a") fails BadState { address: 11 }
  expect WordMap.open(forged([0, 0, 'a', 1])).get("a") fails BadState { address: 8 }
  expect WordMap.open(forged([0, 200, 'a', 0])).get("a") fails BadState { address: 8 }
}

test "a lookup reports a sum that doesn't fit" {
  map = WordMap.open(forged_old([1, 'a', 0b0_0001_000, 9], 1, u64.max_value()))
  expect map.get("a") fails BadState { address: 12 }

  newer = WordMap.open(forged([0b1_001_0_000, 0, 'a', 1, 0], root_amount: u64.max_value()))
  expect newer.get("a") fails BadState { address: 8 }
}

test "a lookup doesn't follow a label that's out of order, as a scan doesn't" {
  map = WordMap.open(forged([0, 2, 'a', 'c', 'b', 0, 0, 0]))
  expect map.has("a") and map.has("c") and not map.has("b")
}
