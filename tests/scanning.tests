import wordmap { BadState, WordMap }
import ./samples {
  Number, Pair, Word, built, forged, in_order, random_pairs, scanned, tampered, text_pairs,
  word_pairs,
}

test "a scan moves through the keys, and then stays at its end" {
  map = built(text_pairs([("", 4), ("a", 9), ("ab", 2)]))
  var scan = map.scan()
  expect scan.advance() and scan.key == "" and scan.number == 4
  expect scan.advance() and scan.key == "a" and scan.number == 9
  expect scan.advance() and scan.key == "ab" and scan.number == 2
  expect not scan.advance() and not scan.advance()
}

test "a scan gives back the sorted list" (words: List<(Word, Number)>, unsorted: List<Pair>) {
  for pairs in [word_pairs(words), in_order(unsorted)] {
    expect scanned(built(pairs).scan()) == pairs
  }
}

test "a scan gives back a larger map" {
  pairs = random_pairs(4, 3000, each(2, 20, 256), each(2, 1 << 40))
  expect scanned(built(pairs).scan()) == pairs
}

test "a scan can go very deep" {
  long = List.filled(20_000, u8('a'))
  map = built([(long, 1), (long + ['b'], 2)])
  expect scanned(map.scan()) == [(long, 1), (long + ['b'], 2)]
}

test "labels that don't rise are reported, and the scan goes no further" {
  map = WordMap.open(forged(['b', each(u8('a'), 'b'), 'c', 0x80, 11], 3, 0))
  var scan = map.scan()
  expect scan.advance() and scan.key == "b"
  expect scan.advance() fails BadState { address: 13 }
  expect scan.advance() fails BadState { address: 13 }
}

test "whatever a forger changes, a scan's keys rise and agree with lookups" (
  words: List<(Word, Number)>,
  changes: List<(u16, u8)>,
) {
  map = WordMap.open(tampered(built(word_pairs(words)), changes))
  var scan = map.scan(), last: List<u8>? = none

  // A few bytes can honestly hold more keys than could ever be listed.
  for _ in 0..1000 {
    has_key = scan.advance() catch _ { return }
    if not has_key { return }
    if last is some(key) { expect key < scan.key }
    expect map.get(scan.key) == scan.number
    last = scan.key
  }
}
