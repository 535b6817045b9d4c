// Skips in maps whose bytes were forged, in both versions.
import random
import wordmap { BadState, WordMap }
import ../test/support/forgery { forged, forged_old, with_size }
import ./forged_samples { tampered, tampered_larger_maps }
import ./reading { expect_failed, expect_sound_range, read_forged, scanned }
import ./samples { Number, Word, built_either, spelled, text_pairs, word_pairs }

fn letters(size: Size) -> WordMap {
  with_size(built_either(text_pairs([("a", 0), ("b", 1), ("c", 2), ("d", 3), ("e", 4)])), size)
}

test "skipped keys don't count against a map's size, and a skip doesn't restart the count" {
  map = letters(2)
  var scan = map.scan()
  expect scan.advance()
  scan.skip_to("d")
  expect scan.advance() and scan.key == "d"

  var beyond = copy scan
  beyond.skip_to("f")
  expect scanned(beyond).is_empty()
  scan.skip_to("e")
  expect_failed(scan)
}

test "a search counts the keys that it skips" {
  map = letters(4)
  var search = map.search("x", 1)
  search.skip_to("e")
  expect_failed(search)
}

test "a scan that has failed at a label goes on failing, even if it could skip past that" {
  map = WordMap.open(
    each(forged([0, 2, 'b', 'a', 'e', 0, 0, 0]), forged_old(['b', 'a', 'e', 0x80, 11], 3, 0))
  )

  var scan = each(map.scan(), map.search("x", 1))
  expect scan.advance() and scan.key == "b"
  expect_failed(scan)
}

test "a skip that fails leaves its scan failed" {
  // In each version, the root's second arrow has a target that isn't a state before it.
  map = WordMap.open(
    each(forged([1, 1, 'b', 'c', 0, 0, 1, 0]), forged_old([0, 1, 'b', 'c', 0x81, 10], 2, 0))
  )

  var scan = map.scan()
  expect scan.skip_to("cat") fails BadState { .. }
  expect_failed(scan)
}

test "a scan stands on the last key before a malformed state, until a step or a skip fails" {
  map = WordMap.open(
    each(forged([1, 1, 'b', 'c', 0, 0, 1, 0]), forged_old([0, 1, 'b', 'c', 0x81, 10], 2, 0))
  )

  var scan = map.scan()
  for key in ["a", "b", "a"] { expect scan.catch_up_to(key) and scan.key == "b" }
  match each(0..3) {
    0 => expect scan.advance() fails BadState { .. }
    1 => expect scan.skip_to("cat") fails BadState { .. }
    else => expect scan.catch_up_to("cat") fails BadState { .. }
  }

  expect scan.catch_up_to("a") fails BadState { .. }
  expect_failed(scan)
}

fn expect_sound_scans(map: WordMap, moves: [List<u8>?], low: [u8], high: [u8]) {
  _ = read_forged(map, map.scan(), moves)
  _ = read_forged(map, map.search(low, 2, is_unfinished: true), moves)
  expect_sound_range(map, low, high, moves)
}

test "whatever a forger changes, the keys between skips rise and agree with lookups" (
  words: List<(Word, Number)>,
  changes: List<(u16, u8)>,
  a: Word,
  b: Word,
  skips: List<Word?>,
) {
  map = with_size(tampered(built_either(word_pairs(words)), changes), each(3, 300))
  moves = skips.map(skip => skip.map(word => spelled(word)))
  expect_sound_scans(map, moves, spelled(a), spelled(b))
}

test "in larger forged maps, the keys between skips rise and agree with lookups" (seed: u64) {
  var rng = random.new(seed)
  (pairs, maps) = tampered_larger_maps(5, edit rng)
  for map in maps {
    moves = List.filled_by(60, turn => {
      key = pairs[rng.below(1 + turn * pairs.size / 60)].0[..]
      if rng.below(3) == 0 { some(copy key) } else { none }
    })

    expect_sound_scans(with_size(map, 1000), moves, pairs[0].0, pairs[pairs.size - 1].0)
  }
}
