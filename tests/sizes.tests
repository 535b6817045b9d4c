// Maps whose stored size was forged, in both versions.
import wordmap { BadState, Scan, Union, merge }
import ../test/support/forgery { with_size }
import ./forged_samples { tampered }
import ./reading { expect_failed, scanned }
import ./samples { Number, Pair, Word, built_either, random_pairs, spelled, text_pairs, word_pairs }

fn abc() -> List<Pair> { text_pairs([("a", 0), ("b", 1), ("c", 2)]) }

fn expect_failure_after(take scan: Scan, pairs: [Pair]) {
  for (key, number) in pairs {
    expect scan.advance() and scan.key == key and scan.number == number
  }

  expect_failed(scan)
}

test "a scan fails in place of giving more keys than its map's size" {
  map = with_size(built_either(abc()), 2)
  expect_failure_after(map.scan(), abc()[..2])
  expect scanned(map.range(:including("b"))) == abc()[1..]
  expect map.size == 2 and map.get("c") == 2
  expect scanned(map.scan()) fails BadState { address: map.bytes.size - 20 }
}

test "a scan that runs out of keys at or before its map's size ends as usual" {
  expect scanned(with_size(built_either(abc()), each(3, 4)).scan()) == abc()
}

test "a size of 0 is an empty map" {
  map = with_size(built_either(abc()), 0)
  expect scanned(map.scan()).is_empty() and scanned(map.starting_with("a")).is_empty()
  expect not map.has("a")
}

test "a few bytes that hold 65,536 keys give no more than they say they have" {
  pairs = List.filled_by(1 << 16, i => {
    (List.filled_by(16, at => 'a' + u8((i >> (15 - at)) & 1)), u64(i))
  })

  honest = built_either(pairs)
  map = with_size(honest, 1)
  expect_failure_after(map.scan(), text_pairs([("aaaaaaaaaaaaaaaa", 0)]))
  expect_failure_after(map.starting_with("b"), text_pairs([("baaaaaaaaaaaaaaa", 32_768)]))
  expect merge([map.scan()], (_, matches) => matches[0].number) fails BadState { .. }

  almost = with_size(honest, 65_535)
  expect_failure_after(almost.scan(), pairs[..65_535])
}

test "a union fails if one of its scans passes its map's size, and goes on failing" {
  (good, bad) = (built_either(abc()), with_size(built_either(abc()), 2))
  var union = Union([good.scan(), bad.scan()])
  expect union.advance() and union.key == "a"

  // A union reads a key ahead in each scan.
  expect union.advance() fails BadState { .. }
  expect union.advance() fails BadState { .. }
}

// `wanted` is all that the map has in the scan's range.
fn expect_cut_at(size: Size, scan: Scan, wanted: [Pair]) {
  if size == 0 or wanted.size <= size {
    given = wanted.first_items(size)
    expect scanned(scan) == given
    expect scanned(merge([scan], (_, matches) => matches[0].number).scan()) == given
  } else {
    expect_failure_after(scan, wanted[..size])
    expect merge([scan], (_, matches) => matches[0].number) fails BadState { .. }
  }
}

test "with any size, each kind of scan counts just the keys that it gives" (
  words: List<(Word, Number)>,
  a: Word,
  b: Word,
) {
  honest = built_either(word_pairs(words))

  // Only its size tells an empty map from one that has the empty key with 0.
  pairs = if words.is_empty() { text_pairs([("", 0)]) } else { word_pairs(words) }
  (low, high) = (spelled(a), spelled(b))
  for size in 0..=min(pairs.size + 1, 12) {
    map = with_size(honest, size)
    expect_cut_at(size, map.scan(), pairs)
    expect_cut_at(size, map.range(:excluding(low)), pairs.filter(pair => low < pair.0))
    expect_cut_at(
      size,
      map.range(:including(low), :excluding(high)),
      pairs.filter(pair => low <= pair.0 < high),
    )
    expect_cut_at(size, map.starting_with(low), pairs.filter(pair => pair.0.starts_with(low)))
  }
}

test "a long scan counts just the keys that it gives, wherever the size falls in a batch" {
  pairs = random_pairs(5, 700, 4, 1000)
  honest = built_either(pairs)
  for size in 1..pairs.size - 10 {
    map = with_size(honest, size)
    expect_failure_after(map.scan(), pairs[..size])

    // The key that ends a range doesn't count, and nor does one just before it starts.
    (low, high) = (pairs[5].0 + [0], pairs[6 + size].0)
    expect scanned(map.range(:including(low), :excluding(high))) == pairs[6..6 + size]
    expect_failure_after(map.range(:including(low), :including(high)), pairs[6..6 + size])
  }
}

test "whatever a forger changes, a scan gives no more keys than its map's size" (
  words: List<(Word, Number)>,
  changes: List<(u16, u8)>,
) {
  map = with_size(tampered(built_either(word_pairs(words)), changes), each(1, 3))
  var scan = map.scan(), given = 0
  for _ in 0..20 {
    given += Int(scan.advance() catch _ { false })
  }

  expect given <= map.size
}
