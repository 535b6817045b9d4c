// Searches of maps whose bytes were forged, in both versions.
import random
import wordmap { BadState, WordMap }
import ../test/support/forgery { with_size }
import ./forged_samples { tampered, tampered_larger_maps, with_bad_second_arrow, with_looping_tail }
import ./plain_distance { all_strings }
import ./plain_map { Hit, plain_hits, text_hits }
import ./reading { found, read_forged, steps }
import ./samples { Number, Word, built_either, spelled, text_pairs, word_pairs }

// Returns all that a search gives, and whether it then fails.
fn searched(
  map: WordMap,
  word: [u8],
  limit: Int,
  is_unfinished: Bool = false,
) -> (List<Hit>, Bool) {
  read_forged(map, map.search(word, limit, is_unfinished), steps(map.size + 1))
}

test "a search fails in place of giving more keys than its map's size" {
  map = with_size(built_either(text_pairs([("a", 0), ("b", 1), ("c", 2)])), 2)
  expect searched(map, "x", 1) == (text_hits([("a", 0, 1), ("b", 1, 1)]), true)
  expect found(map.search("x", 1)) fails BadState { address: map.bytes.size - 20 }
}

test "a search counts the keys that it passes over, even if none is near" {
  endings = all_strings("defgh", 2).filter(start => start.size == 2)
  honest = built_either(endings.map(start => (concat([start, "zzz"]), u64(0))))
  is_unfinished = each(false, true)
  expect found(honest.search("abc", 2, is_unfinished)).is_empty()
  for size in [1, honest.size - 1] {
    expect searched(with_size(honest, size), "abc", 2, is_unfinished) == ([], true)
  }
}

test "a search finds nothing in a map whose size is 0" {
  map = with_size(built_either(text_pairs([("", 0), ("a", 1)])), 0)
  expect found(map.search("a", 2, each(false, true))).is_empty()
}

test "with any size, a search gives all its keys, or else the first few and then fails" (
  words: List<(Word, Number)>,
  word: Word,
) {
  pairs = word_pairs(words)
  honest = built_either(pairs)
  (limit, is_unfinished) = (each(0..=2), each(false, true))
  wanted = plain_hits(pairs, spelled(word), limit, is_unfinished)
  for size in 1..=pairs.size {
    (hits, has_failed) = searched(with_size(honest, size), spelled(word), limit, is_unfinished)
    expect hits == wanted.first_items(hits.size)
    expect if has_failed { size < pairs.size } else { hits == wanted }
  }
}

test "a search gives the keys before a malformed state, and then goes no further" {
  map = with_bad_second_arrow()
  expect read_forged(map, map.search("x", 1), steps(2)) == (text_hits([("b", 0, 1)]), true)
}

test "a search reports a tail that leads back to itself" {
  map = with_looping_tail()
  expect found(map.search("", 0, is_unfinished: true)) fails BadState { address: 9 }
}

fn expect_true_hits(changed: WordMap, word: [u8]) {
  map = with_size(changed, 300)
  for is_unfinished in [false, true] {
    for (key, _, distance) in searched(map, word, 2, is_unfinished).0 {
      expect distance == plain_distance.distance(word, key, is_unfinished) and distance <= 2
    }
  }
}

test "whatever a forger changes, a search's keys rise, are near and agree with lookups" (
  words: List<(Word, Number)>,
  word: Word,
  changes: List<(u16, u8)>,
) {
  expect_true_hits(tampered(built_either(word_pairs(words)), changes), spelled(word))
}

test "in larger forged maps, a search's keys rise, are near and agree with lookups" (seed: u64) {
  var rng = random.new(seed)
  (pairs, maps) = tampered_larger_maps(5, edit rng)
  for map in maps { expect_true_hits(map, pairs[rng.below(pairs.size)].0) }
}
