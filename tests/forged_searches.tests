// Searches of maps whose bytes were forged, in both versions.
import random
import wordmap { BadState, Scan, WordMap }
import ../test/support/forgery { with_size }
import ./forged_samples { tampered, with_bad_second_arrow, with_looping_tail }
import ./plain_distance { all_strings }
import ./plain_map { Hit, plain_hits, text_hits }
import ./reading { found }
import ./samples {
  Number, Word, built, built_either, hex_pairs, long_pairs, random_pairs, spelled, text_pairs,
  word_pairs,
}

// Returns what a search gives, and whether it then fails. If it does, it has to fail again.
fn found_until_failure(take search: Scan) -> (List<Hit>, Bool) {
  var hits = List<Hit>()
  loop {
    has_key = search.advance() catch failure {
      expect search.advance() fails BadState { address: failure.address }
      return (hits, true)
    }

    if not has_key { return (hits, false) }
    hits.push((search.key, search.number, search.distance))
  }
}

test "a search fails in place of giving more keys than its map's size" {
  map = with_size(built_either(text_pairs([("a", 0), ("b", 1), ("c", 2)])), 2)
  expect found_until_failure(map.search("x", 1)) == (text_hits([("a", 0, 1), ("b", 1, 1)]), true)
  expect found(map.search("x", 1)) fails BadState { address: map.bytes.size - 20 }
}

test "it counts the keys that it passes over, even if none is near" {
  endings = all_strings("defgh", 2).filter(start => start.size == 2)
  honest = built_either(endings.map(start => (concat([start, "zzz"]), u64(0))))
  is_unfinished = each(false, true)
  expect found(honest.search("abc", 2, is_unfinished)).is_empty()
  for size in [1, honest.size - 1] {
    expect found_until_failure(with_size(honest, size).search("abc", 2, is_unfinished))
      == ([], true)
  }
}

test "a size of 0 is still an empty map" {
  map = with_size(built_either(text_pairs([("", 0), ("a", 1)])), 0)
  expect found(map.search("a", 2, each(false, true))).is_empty()
}

test "with any size, a search gives all its keys, or else the first few and then fails" (
  words: List<(Word, Number)>,
  word: Word,
) {
  pairs = word_pairs(words)
  honest = built_either(pairs)
  (limit, is_unfinished) = (each(0..=2), each(false, true))
  wanted = plain_hits(pairs, spelled(word), limit, is_unfinished)
  for size in 1..=pairs.size {
    search = with_size(honest, size).search(spelled(word), limit, is_unfinished)
    (hits, has_failed) = found_until_failure(search)
    expect hits.size <= size and hits == wanted.first_items(hits.size)
    expect if has_failed { size < pairs.size } else { hits == wanted }
  }
}

test "a search gives the keys before a malformed state, and then goes no further" {
  map = with_bad_second_arrow()
  expect found_until_failure(map.search("x", 1)) == (text_hits([("b", 0, 1)]), true)
}

test "a search reports a tail that leads back to itself" {
  map = with_looping_tail()
  expect found(map.search("", 0, is_unfinished: true)) fails BadState { address: 9 }
}

fn expect_true_hits(changed: WordMap, word: [u8]) {
  map = with_size(changed, 300)
  for is_unfinished in [false, true] {
    (hits, _) = found_until_failure(map.search(word, 2, is_unfinished))
    expect hits.size <= map.size
    for i, (key, number, distance) in hits {
      expect i == 0 or hits[i - 1].0 < key
      expect map.get(key) == number
      expect distance == plain_distance.distance(word, key, is_unfinished) and distance <= 2
    }
  }
}

test "whatever a forger changes, a search's keys rise, are near and agree with lookups" (
  words: List<(Word, Number)>,
  word: Word,
  changes: List<(u16, u8)>,
) {
  expect_true_hits(tampered(built_either(word_pairs(words)), changes), spelled(word))
}

test "so do those of larger maps, with long tails or an upper layer" (seed: u64) {
  var rng = random.new(seed)
  pairs = match rng.below(3) {
    0 => long_pairs(seed, 12, 40)
    1 => hex_pairs(seed, 12, 40)
    else => random_pairs(seed, 300, 4, 3)
  }

  good = built(pairs)
  for _ in 0..5 {
    changes = List.filled_by(3, _ => (u16(rng.below(1 << 16)), u8(rng.below(256) >> rng.below(6))))
    expect_true_hits(tampered(good, changes), pairs[rng.below(pairs.size)].0)
  }
}
