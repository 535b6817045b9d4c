import wordmap { BadState, Match, Union, WordMap, merge }
import ../test/support/forgery { forged, forged_old, with_size }
import ./forged_samples { tampered }
import ./plain_map { number_in, plain_hits }
import ./reading { expect_rising, scanned }
import ./samples {
  Number, Pair, Word, built, built_either, built_old, in_order, random_pairs, spelled, text_pairs,
  word_pairs,
}

fn newest(_key: [u8], matches: [Match]) -> u64? { matches.last()?.number }

test "a merge can keep the newest number, add numbers up or leave keys out" {
  a = built(text_pairs([("ant", 1), ("bee", 2)]))
  b = built(text_pairs([("bee", 30), ("cat", 40)]))
  expect scanned(merge([a.scan(), b.scan()], newest).scan())
    == text_pairs([("ant", 1), ("bee", 30), ("cat", 40)])

  total = merge([a.scan(), b.scan()], (_, matches) => matches.sum(found => found.number))
  expect scanned(total.scan()) == text_pairs([("ant", 1), ("bee", 32), ("cat", 40)])

  both = merge([a.scan(), b.scan()], (_, matches) => if matches.size == 2 {
    matches[0].number
  } else {
    none
  })

  expect scanned(both.scan()) == text_pairs([("bee", 2)])
}

test "a merge takes ranges, empty maps, or nothing at all" {
  map = built(text_pairs([("", 1), ("ant", 2), ("bee", 3), ("cat", 4)]))
  empty = built([])
  merged = merge([map.starting_with("c"), empty.scan(), map.range(high: :excluding("b"))], newest)
  expect scanned(merged.scan()) == text_pairs([("", 1), ("ant", 2), ("cat", 4)])
  expect merge([], newest).bytes == empty.bytes
}

test "a merge leaves out the keys that a scan has already given" {
  pairs = text_pairs([("", 1), ("ant", 2), ("bee", 3)])
  map = built_either(pairs)
  var scan = map.scan()
  given = each(0..=4)
  for _ in 0..given { _ = scan.advance() }
  expect scanned(merge([scan], newest).scan()) == pairs[min(given, 3)..]
}

fn of_mixed_versions(lists: [List<Pair>]) -> List<WordMap> {
  List.filled_by(lists.size, i => if i % 3 == 2 { built_old(lists[i]) } else { built(lists[i]) })
}

fn expect_plain_union(lists: [List<Pair>]) {
  maps = of_mixed_versions(lists)

  // The first pair for each key is kept, so the newest list goes first.
  all = in_order(lists.reversed().flatten())
  var union = Union(maps.map(map => map.scan()))
  for (key, _) in all {
    var matches = List<Match>()
    for source, pairs in lists {
      if number_in(pairs, key) is some(number) { matches.push(Match { source, number }) }
    }

    expect union.advance() and union.key == key and union.matches == matches
  }

  expect not union.advance() and not union.advance()
  expect merge(maps.map(map => map.scan()), newest).bytes == built(all).bytes
}

test "a union and a merge agree with plain lists" (inputs: List<List<(Word, Number)>>) {
  expect_plain_union(inputs.map(words => word_pairs(words)))
}

test "a union and a merge of many maps that overlap agree with plain lists" {
  expect_plain_union(List.filled_by(20, i => random_pairs(u64(i), 100, 3, 1000)))
}

test "a union and a merge tell apart keys that are alike for 16 bytes, or differ only by zeros" (
  inputs: List<List<(Word, Number)>>,
) {
  stem = List.filled(each(13, 16), each(u8(0), 0xff))
  expect_plain_union(inputs.map(words => word_pairs(words).map(((key, n)) => (stem + key, n))))
}

data Clash { key: List<u8> }

test "the caller's failure stops a merge" {
  map = built(text_pairs([("ant", 1), ("bee", 2)]))
  expect merge([map.scan(), map.starting_with("b")], (key, matches) => {
    if matches.size > 1 { fail Clash { key } }
    matches[0].number
  }) fails Clash { key: ['b', 'e', 'e'] }
}

test "a malformed map of version 1 stops a merge, and a union goes no further" {
  good = built(text_pairs([("z", 1)]))
  bad = WordMap.open(forged_old(['b', 'a', 0x80, 10], 2, 0))
  expect merge([good.scan(), bad.scan()], newest) fails BadState { address: 12 }

  var union = Union([good.scan(), bad.scan()])
  expect union.advance() fails BadState { address: 12 }
  expect union.advance() fails BadState { address: 12 }
}

test "a malformed map of version 2 stops a merge, and a union goes no further" {
  good = built(text_pairs([("z", 1)]))
  bad = WordMap.open(forged([0, 1, 'b', 'a', 0, 0]))
  expect merge([good.scan(), bad.scan()], newest) fails BadState { address: 8 }

  var union = Union([good.scan(), bad.scan()])
  expect union.advance() fails BadState { address: 8 }
  expect union.advance() fails BadState { address: 8 }
}

test "whatever a forger changes, a union's keys rise" (
  words: List<(Word, Number)>,
  low: Word,
  changes: List<(u16, u8)>,
) {
  good = built(word_pairs(words))
  bad = tampered(built_either(word_pairs(words)), changes)
  range = bad.range(:including(spelled(low))) catch _ { return }
  var union = Union([range, good.scan(), bad.scan()]) catch _ { return }
  var keys = List<List<u8>>()
  while keys.size < 1000 and (union.advance() catch _ { false }) { keys.push(union.key) }
  expect_rising(keys)
}

fn maps_near_cat() -> (WordMap, WordMap) {
  (
    built_either(text_pairs([("cart", 1), ("cat", 2), ("dog", 3)])),
    built_either(text_pairs([("act", 10), ("cat", 20), ("cut", 30)])),
  )
}

fn expect_next(edit union: Union, key: [u8], numbers: [u64], distance: Int?) {
  expect union.advance() and union.key == key
  expect union.matches.map(found => found.number) == numbers and union.distance() == distance
}

test "a union of searches has each key's distance" {
  (a, b) = maps_near_cat()
  var union = Union([a.search("cat", 1), b.search("cat", 1)])
  expect_next(edit union, "act", [10], 1)
  expect_next(edit union, "cart", [1], 1)
  expect_next(edit union, "cat", [2, 20], 0)
  expect_next(edit union, "cut", [30], 1)
  expect not union.advance() and not union.advance()
}

test "a key that only scans have has no distance, and one with several has the least" {
  (a, b) = maps_near_cat()
  var union = Union([a.scan(), a.search("ca", 1), b.search("ca", 0, is_unfinished: true)])
  expect_next(edit union, "cart", [1], none)
  expect_next(edit union, "cat", [2, 2, 20], 0)
  expect_next(edit union, "dog", [3], none)
}

test "a merge reads a search from its next key, beside a scan" {
  (a, b) = maps_near_cat()
  var search = b.search("cat", 1)
  expect search.advance() and search.key == "act"
  expect merge([a.scan(), search], newest).bytes
    == built(text_pairs([("cart", 1), ("cat", 20), ("cut", 30), ("dog", 3)])).bytes
}

test "a union and a merge of searches agree with plain lists" (
  inputs: List<List<(Word, Number)>>,
  word: Word,
  is_unfinished: Bool,
) {
  lists = inputs.map(words => word_pairs(words))
  maps = of_mixed_versions(lists)
  searches = maps.map(map => map.search(spelled(word), 2, is_unfinished))
  hits = plain_hits(in_order(lists.reversed().flatten()), spelled(word), 2, is_unfinished)
  var union = Union(searches)
  for (key, _, distance) in hits {
    expect_next(edit union, key, lists.filter_map(pairs => number_in(pairs, key)), distance)
  }

  expect not union.advance()
  expect merge(searches, newest).bytes == built(hits.map(hit => (hit.0, hit.1))).bytes
}

test "a search that fails stops a merge, and a union goes no further" {
  (good, other) = maps_near_cat()
  bad = with_size(other, 2)
  expect merge([good.scan(), bad.search("act", 2)], newest) fails BadState { .. }

  var union = Union([good.search("cat", 0), bad.search("act", 2)])
  expect_next(edit union, "act", [10], 0)
  expect union.advance() fails BadState { .. }
  expect union.advance() fails BadState { .. }
}
