import ../../tests/plain_distance { all_strings }
import ../../tests/samples { built_old }

test "a skip leaves just the keys that were still to come, from its own key on" {
  keys = ["", "b", "bb", "bd", "d", "dbd"].map(key => copy key.bytes)
  map = built_old(keys.map(key => (key, 0)))
  given = each(0..=keys.size)
  for low in all_strings("abcde", 3) {
    var scan = begin(map.bytes, Position { address: map.bytes.size - 20, sum: 0 })
    for _ in 0..given { _ = scan.advance() }
    scan.skip_to(low)
    for key in keys[given..].filter(key => low <= key) { expect scan.advance() and scan.key == key }
    expect not scan.advance()
  }
}
