import random
import wordmap { BadState, WordMap }
import ../test/support/forgery { forged_old }
import ./forged_samples { tampered, tampered_larger_maps, with_bad_second_arrow, with_looping_tail }
import ./reading { expect_sound_range, read_forged, scanned, steps }
import ./samples {
  Number, Pair, Word, built, built_either, either_long_pairs, in_order, random_pairs, text_pairs,
  word_pairs,
}

test "a scan moves through the keys, and then stays at its end" {
  map = built(text_pairs([("", 4), ("a", 9), ("ab", 2)]))
  var scan = map.scan()
  expect scan.advance() and scan.key == "" and scan.number == 4
  expect scan.advance() and scan.key == "a" and scan.number == 9
  expect scan.advance() and scan.key == "ab" and scan.number == 2
  expect not scan.advance() and not scan.advance()
}

test "a scan gives back the sorted list" (words: List<(Word, Number)>, unsorted: List<Pair>) {
  for pairs in [word_pairs(words), in_order(unsorted)] {
    expect scanned(built_either(pairs).scan()) == pairs
  }
}

test "a scan gives back a larger map" {
  pairs = random_pairs(4, 3000, each(2, 20, 256), each(2, 1 << 40))
  expect scanned(built_either(pairs).scan()) == pairs
}

test "a scan gives back keys whose tails are long, or in many pieces" {
  pairs = either_long_pairs(8, 300, each(40, 130, 700))
  map = built(pairs)
  expect scanned(map.scan()) == pairs
  for (key, number) in pairs { expect map.get(key) == number }
}

test "a scan can go very deep" {
  long = List.filled(20_000, u8('a'))
  map = built([(long, 1), (long + ['b'], 2)])
  expect scanned(map.scan()) == [(long, 1), (long + ['b'], 2)]
}

test "labels that don't rise are reported, and the scan goes no further" {
  map = WordMap.open(forged_old(['b', each(u8('a'), 'b'), 'c', 0x80, 11], 3, 0))
  var scan = map.scan()
  expect scan.advance() and scan.key == "b"
  expect scan.advance() fails BadState { address: 13 }
  expect scan.advance() fails BadState { address: 13 }
}

test "a scan gives the keys before a malformed state, and then goes no further" {
  map = with_bad_second_arrow()
  var scan = map.scan()
  expect scan.advance() and scan.key == "b"
  expect scan.advance() fails BadState { .. }
  expect scan.advance() fails BadState { .. }
}

test "a tail that leads back to itself is reported" {
  map = with_looping_tail()
  var scan = map.scan()
  expect scan.advance() fails BadState { address: 9 }
  expect map.get("aaa") fails BadState { address: 9 }
}

test "whatever a forger changes, a scan's keys rise and agree with lookups" (
  words: List<(Word, Number)>,
  changes: List<(u16, u8)>,
) {
  map = tampered(built_either(word_pairs(words)), changes)
  _ = read_forged(map, map.scan(), steps(1000))
}

test "in larger forged maps, a scan's keys rise and agree with lookups" (seed: u64) {
  var rng = random.new(seed)
  (pairs, maps) = tampered_larger_maps(20, edit rng)
  for map in maps {
    expect_sound_range(map, pairs[rng.below(pairs.size)].0, none, steps(300))
  }
}
