import wordmap { BadState, WordMap }
import ./samples { Number, Word, built, forged, text_pairs, word_pairs }

fn sample() -> List<u8> {
  built(text_pairs([("", 3), ("a\n", 900), ("mop", 100), ("moth", 91), ("top", 72)])).bytes
}

// Saved maps have to stay readable, so this may change only with the format's version.
test "a whole map, worked by hand" {
  bytes = concat([
    "WORDMAP",
    [1],
    "ta",                             // These are the two steps of the shared ending.
    [2, 'c', 'h', 0b1_0001_000, 10],  // The root's arrows both lead to the state before it.
    u64(2).le_bytes(),
    u64(5).le_bytes(),
    [0x5, 0xbe, 0xa4, 0xb],
  ])

  expect built(text_pairs([("cat", 5), ("hat", 7)])).bytes == bytes
  expect WordMap.open(bytes).get("hat") == 7
}

test "a map that's opened has all that was saved" (words: List<(Word, Number)>) {
  pairs = word_pairs(words)
  map = WordMap.open(built(pairs).bytes)
  expect map.size == pairs.size and map.has("") == pairs.any(pair => pair.0.is_empty())
  for (key, number) in pairs { expect map.get(key) == number }
}

test "other formats and versions are named as such" {
  expect WordMap.open([]) fails :not_a_map
  expect WordMap.open(copy "a text that's as long as a map would be".bytes) fails :not_a_map

  var later = sample()
  later[7] = 2
  expect WordMap.open(later) fails :unknown_version(2)
}

test "a map that's cut short, padded or changed in any bit is refused" {
  bytes = sample()
  for size in 7..bytes.size { expect WordMap.open(copy bytes[..size]) fails :damaged }
  expect WordMap.open(bytes + [0]) fails :damaged
  for bit in 0..bytes.size * 8 {
    var changed = copy bytes
    changed[bit / 8] ^= u8(1) << (bit % 8)
    expect WordMap.open(changed) fails _
  }
}

test "an impossible count of keys is refused" {
  expect WordMap.open(forged([], u64.max_value(), 0)) fails :damaged
}

test "a lookup reports a malformed state behind a good checksum" {
  expect WordMap.open(forged([23, 'a', 1], 1, 0)).get("a") fails BadState { address: 11 }
}

test "a lookup reports a sum that doesn't fit" {
  map = WordMap.open(forged([1, 'a', 0b0_0001_000, 9], 1, u64.max_value()))
  expect map.get("a") fails BadState { address: 12 }
}
