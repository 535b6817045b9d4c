import ../tests/samples { Pair, built }

test "a scan holds only a few long keys at a time" {
  var pairs = List<Pair>()
  for first in 0..60 {
    for last in 0..2 {
      pairs.push((concat([[u8(first)], "x".repeat(5000), [u8(last)]]), 0))
    }
  }

  map = built(pairs)
  var scan = map.range(high: :excluding([100]))
  for (key, _) in pairs { expect scan.advance() and scan.key == key }
  expect not scan.advance() and scan.walk.text.size < 70_000
}
