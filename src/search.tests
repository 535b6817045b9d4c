import ../tests/samples { built_old, text_pairs }

test "a search leaves out the keys before the furthest that it has skipped to" {
  map = built_old(text_pairs([("cat", 0), ("cot", 0), ("cut", 0), ("dog", 0)]))
  keys = old_scans.begin(map.bytes, old_scans.Position { address: map.bytes.size - 20, sum: 0 })
  var search = of_old(keys, Query("cot", 1, false), Countdown { left: 4, size_at: 0 })
  search.skip_to("cot")
  search.skip_to("a")
  expect search.advance() == some((0, 0)) and search.key() == "cot"
  search.skip_to("cuts")
  expect search.advance() is none
}
