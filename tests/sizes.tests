// Maps whose stored size was forged, in both versions.
import wordmap { BadState, Scan, Union, merge }
import ./samples { Pair, built_either, scanned, text_pairs, with_size }

fn abc() -> List<Pair> { text_pairs([("a", 0), ("b", 1), ("c", 2)]) }

fn expect_failure_after(take scan: Scan, pairs: [Pair]) {
  for (key, number) in pairs {
    expect scan.advance() and scan.key == key and scan.number == number
  }

  expect scan.advance() fails BadState { .. }
  expect scan.advance() fails BadState { .. }
}

test "a scan fails in place of giving more keys than its map's size" {
  map = with_size(built_either(abc()), 2)
  expect_failure_after(map.scan(), abc()[..2])
  expect scanned(map.range(:including("b"))) == abc()[1..]
  expect map.size == 2 and map.get("c") == 2
}

test "one that runs out of keys at or before that size ends as usual" {
  expect scanned(with_size(built_either(abc()), each(3, 4)).scan()) == abc()
}

test "a size of 0 is an empty map" {
  map = with_size(built_either(abc()), 0)
  expect scanned(map.scan()).is_empty() and scanned(map.starting_with("a")).is_empty()
  expect not map.has("a")
}

test "a few bytes that hold 65,536 keys give no more than they say they have" {
  pairs = List.filled_by(1 << 16, i => {
    (List.filled_by(16, at => 'a' + u8((i >> (15 - at)) & 1)), u64(i))
  })

  honest = built_either(pairs)
  map = with_size(honest, 1)
  expect_failure_after(map.scan(), text_pairs([("aaaaaaaaaaaaaaaa", 0)]))
  expect_failure_after(map.starting_with("b"), text_pairs([("baaaaaaaaaaaaaaa", 32_768)]))
  expect merge([map.scan()], (_, matches) => matches[0].number) fails BadState { .. }

  almost = with_size(honest, 65_535)
  expect_failure_after(almost.scan(), pairs[..65_535])
}

test "a union that reads such a scan fails, and goes on failing" {
  (good, bad) = (built_either(abc()), with_size(built_either(abc()), 2))
  var union = Union([good.scan(), bad.scan()])
  expect union.advance() and union.key == "a"

  // A union reads a key ahead in each scan.
  expect union.advance() fails BadState { .. }
  expect union.advance() fails BadState { .. }
}
