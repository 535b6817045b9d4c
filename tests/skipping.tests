// Scans and searches that skip to a key, in both versions.
import codec
import wordmap { Scan, Union, WordMap, merge }
import ./samples { built, built_either, found, scanned, text_hits, text_pairs }

fn animals() -> WordMap {
  built_either(text_pairs([("ant", 1), ("bee", 2), ("cat", 3), ("cow", 4), ("dog", 5), ("eel", 6)]))
}

fn skipped(take scan: Scan, key: [u8]) -> Scan {
  from scan

  scan.skip_to(key)
  scan
}

fn gives(edit scan: Scan, key: [u8], number: u64) -> Bool {
  scan.advance() and scan.key == key and scan.number == number
}

test "a scan skips before its first step, or between two" {
  map = animals()
  expect scanned(skipped(map.scan(), "cat"))
    == text_pairs([("cat", 3), ("cow", 4), ("dog", 5), ("eel", 6)])

  var scan = map.scan()
  expect gives(edit scan, "ant", 1)
  scan.skip_to("cb")
  expect gives(edit scan, "cow", 4)
  scan.skip_to("dog")
  expect scanned(scan) == text_pairs([("dog", 5), ("eel", 6)])
}

test "it skips several times in a row, or past its last key" {
  map = animals()
  expect scanned(skipped(skipped(map.scan(), "b"), "d")) == text_pairs([("dog", 5), ("eel", 6)])

  var scan = map.scan()
  expect gives(edit scan, "ant", 1)
  expect scanned(skipped(scan, "eels")).is_empty()
  expect scanned(skipped(built_either([]).scan(), "a")).is_empty()
}

test "a range or a prefix keeps its end" {
  map = animals()
  var range = map.range(:including("bee"), :excluding("dog"))
  expect gives(edit range, "bee", 2)
  expect scanned(skipped(range, "co")) == text_pairs([("cow", 4)])
  expect scanned(skipped(range, each("dog", "e"))).is_empty()
  expect scanned(skipped(map.starting_with("c"), "cat")) == text_pairs([("cat", 3), ("cow", 4)])
}

fn from_hex(hex: Str) -> List<u8> { codec.from_hex(hex) else panic("that isn't hex") }

test "the key is any bytes, or none" {
  keys = ["", "00", "61", "6100", "61ff", "62", "ff"]
  pairs = List.filled_by(keys.size, i => (from_hex(keys[i]), u64(i + 1)))
  map = built_either(pairs)
  expect scanned(skipped(map.scan(), "")) == pairs
  expect scanned(skipped(map.scan(), from_hex("6100"))) == pairs[3..]
  expect scanned(skipped(map.scan(), from_hex("6101"))) == pairs[4..]
  expect scanned(skipped(map.scan(), from_hex("ff00"))).is_empty()
  expect scanned(skipped(map.scan(), "a".repeat(100_000))) == pairs[4..]
}

test "a search's keys keep their distances" {
  map = animals()
  var search = map.search("cot", 2)
  expect gives(edit search, "ant", 1) and search.distance == 2
  search.skip_to("cb")
  expect search.key == "ant" and search.number == 1 and search.distance == 2
  expect found(search) == text_hits([("cow", 4, 1), ("dog", 5, 2)])
}

test "a union or a merge reads a scan that has skipped from its next key" {
  (first, second) = (animals(), built_either(text_pairs([("bee", 20), ("dog", 50)])))
  var union = Union([skipped(first.scan(), "d"), second.scan()])
  for (key, numbers) in [("bee", [20].list()), ("dog", [5, 50]), ("eel", [6])] {
    expect union.advance() and union.key == key
    expect union.matches.map(one => Int(one.number)) == numbers
  }

  expect not union.advance()

  merged = merge([skipped(first.scan(), "d"), second.scan()], (_, all) => all.last()?.number)
  expect merged.bytes == built(text_pairs([("bee", 20), ("dog", 50), ("eel", 6)])).bytes
}

test "a skip never goes back to a key that was given, skipped or before the range" {
  map = animals()
  (rest, back) = (text_pairs([("dog", 5), ("eel", 6)]), each("", "bee", "cow"))
  var scan = map.scan()
  for _ in 0..4 { expect scan.advance() }
  expect scanned(skipped(scan, back)) == rest
  expect scanned(skipped(skipped(map.scan(), "cows"), back)) == rest
  expect scanned(skipped(map.range(:excluding("cow")), back)) == rest
  expect scanned(skipped(map.starting_with("d"), back)) == rest[..1]
}

test "a scan that has ended stays ended" {
  map = animals()
  var scan = each(map.scan(), map.starting_with("c"), map.search("cot", 2))
  if each(true, false) { scan.skip_to("f") }
  while scan.advance() {}
  scan.skip_to(each("", "cat", "cows", "eel", "z"))
  expect not scan.advance()
}
