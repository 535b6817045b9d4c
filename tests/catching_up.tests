// Scans and searches that catch up to a key, in both versions.
import wordmap { BadState, Scan, Union, merge }
import ../test/support/forgery { with_size }
import ./plain_map { text_hits }
import ./reading { found, scanned }
import ./samples {
  Number, Pair, Word, animals, built, built_either, random_pairs, text_pairs, word_pairs,
}

fn stands_on(edit scan: Scan, target: [u8], key: [u8], number: u64) -> Bool {
  scan.catch_up_to(target) and scan.key == key and scan.number == number
}

test "a scan stays on a key that it has already reached" {
  map = animals()
  var scan = map.scan()
  expect stands_on(edit scan, "bee", "bee", 2)
  expect stands_on(edit scan, "cod", "cow", 4)
  expect stands_on(edit scan, "cow", "cow", 4)
  expect stands_on(edit scan, "dog", "dog", 5)
  expect scanned(scan) == text_pairs([("eel", 6)])
}

test "a new scan stands on no key, and nor does one that has ended" {
  map = animals()
  var scan = map.scan()
  expect stands_on(edit scan, "", "ant", 1)
  expect stands_on(edit scan, "cat", "cat", 3) and stands_on(edit scan, "ant", "cat", 3)
  expect not scan.catch_up_to("eels") and not scan.catch_up_to("ant")

  empty = built_either([])
  var nothing = empty.scan()
  expect not nothing.catch_up_to("")
}

test "a range keeps its bounds, and a skip leaves it standing where it was" {
  map = animals()
  var range = map.range(:including("bee"), :excluding("dog"))
  expect stands_on(edit range, "ant", "bee", 2)
  range.skip_to("cow")
  expect stands_on(edit range, "bee", "bee", 2)
  expect stands_on(edit range, "cat", "cow", 4)
  expect not range.catch_up_to("dog") and not range.catch_up_to("cow")
}

test "a search keeps its distance, and a union reads it from its next key" {
  map = animals()
  var search = map.search("cot", 2)
  for target in ["b", "cat"] {
    expect stands_on(edit search, target, "cat", 3) and search.distance == 1
  }

  var union = Union([search])
  for (key, number) in text_pairs([("cow", 4), ("dog", 5)]) {
    expect union.advance() and union.key == key and union.matches[0].number == number
  }

  expect not union.advance()
}

test "staying on a key counts nothing against the map's size" {
  map = with_size(animals(), 2)
  var scan = map.scan()
  for _ in 0..1000 { expect stands_on(edit scan, "ant", "ant", 1) }
  expect stands_on(edit scan, "dog", "dog", 5)
  expect scan.catch_up_to("eel") fails BadState { .. }
  expect scan.catch_up_to("ant") fails BadState { .. }
}

fn expect_common_keys(few: [Pair], many: [Pair]) {
  map = built_either(many)
  var scan = map.scan(), common = List<Pair>()
  for (key, _) in few {
    if scan.catch_up_to(key) and scan.key == key { common.push((key, scan.number)) }
  }

  wanted = Set.of(few.map(pair => pair.0))
  expect common == many.filter(pair => wanted.has(pair.0))
}

test "catching up to rising keys finds just those that the map has" (
  few: List<(Word, Number)>,
  many: List<(Word, Number)>,
) {
  expect_common_keys(word_pairs(few), word_pairs(many))
}

test "catching up finds a larger map's common keys, whether they're close together or far apart" {
  expect_common_keys(random_pairs(1, each(30, 3000), 4, 1), random_pairs(2, 3000, 4, 1 << 40))
}

test "a search and its copy catch up apart from each other" {
  map = animals()
  var search = map.search("cot", 2)
  expect search.advance() and search.key == "ant" and search.distance == 2

  var other = copy search
  expect stands_on(edit other, "d", "dog", 5) and other.distance == 2
  expect stands_on(edit search, "", "ant", 1)
  expect found(search) == text_hits([("cat", 3, 1), ("cow", 4, 1), ("dog", 5, 2)])
  expect not other.advance()
}

test "a prefix's scan that has caught up past its end stays ended after a skip back" {
  map = animals()
  var scan = map.starting_with("c")
  expect stands_on(edit scan, "a", "cat", 3)
  expect stands_on(edit scan, "cb", "cow", 4) and scan.distance == 0
  expect not scan.catch_up_to("d")
  scan.skip_to("a")
  expect not scan.catch_up_to("cow")
}

test "a merge reads a scan that has caught up from its next key, and may keep no key" {
  map = animals()
  var scan = map.scan(), asked = List<(List<u8>, List<Int>)>()
  expect stands_on(edit scan, "cod", "cow", 4)
  merged = merge([scan, map.range(:excluding("ant"), :including("cat"))], (key, matches) => {
    asked.push((key, matches.map(one => one.source)))
    none
  })

  expect asked == [("bee", 1), ("cat", 1), ("dog", 0), ("eel", 0)].map(((key, source)) => {
    (copy key.bytes, [source].list())
  })

  expect merged.size == 0 and merged.bytes.size == 52 and merged.bytes == built([]).bytes
}

test "the keys that catching up passes over count against a map's size only in a search" {
  map = with_size(animals(), 3)
  var scan = map.scan()
  expect stands_on(edit scan, "eel", "eel", 6) and not scan.advance()

  var search = map.search("", 0, is_unfinished: true)
  expect stands_on(edit search, "cat", "cat", 3)
  for key in ["cow", "ant"] {
    expect search.catch_up_to(key) fails BadState { address: map.bytes.size - 20 }
  }
}

test "a scan catches up to no key if its map's size is 0" {
  map = with_size(animals(), 0)
  var scan = map.scan()
  expect not scan.catch_up_to("ant")
}
