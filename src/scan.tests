import ../test/support/forgery { forged, put_fork, put_link, short_tail }
import ../tests/samples { Pair, built }
import ./map { WordMap }

// How much text a scan's walk holds. A search has no walk.
fn Scan.text_size(self) -> Size {
  if @reader is :version_2(reader) { reader.walk.text.size } else { 0 }
}

test "a scan holds only a few long keys at a time" {
  var pairs = List<Pair>()
  for first in 0..60 {
    for last in 0..2 {
      pairs.push((concat([[u8(first)], "x".repeat(5000), [u8(last)]]), 0))
    }
  }

  map = built(pairs)
  var scan = map.range(high: :excluding([100]))
  for (key, _) in pairs { expect scan.advance() and scan.key == key }
  expect not scan.advance() and 0 < scan.text_size() < 70_000
}

// Its one key has 16 labels for each fork of 5 bytes, or 256 for each piece of 4.
fn with_overlong_key(is_by_forks: Bool) -> WordMap {
  var forks = List.filled(15, u8('x')), pieces = List.filled(256, u8('x')), target = short_tail(0)
  for _ in 0..20_000 {
    if is_by_forks {
      target = put_fork(edit forks, [('x', target)], row: 15)
    } else {
      target = put_link(edit pieces, target, 256, false)
    }
  }

  WordMap.open(forged(forks, pieces, target))
}

test "a scan or a search spells an overlong key only until that's plain" {
  map = with_overlong_key(each(true, false))
  var scan = each(map.scan(), map.search("", 0, is_unfinished: true))
  expect scan.advance() fails BadState { address: 0 }

  most = 2 * map.bytes.size + 256
  expect scan.key.size <= most and scan.text_size() <= most + 33_000
  if scan.reader is :search(search) { expect search.key().size <= most }
}
