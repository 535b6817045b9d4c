import ../test/support/forgery { forged }
import ../tests/samples { built, random_pairs }

test "the size of the runs doesn't change a merge, or what its caller is asked" {
  maps = List.filled_by(9, i => built(random_pairs(u64(i), 60, 3, 1000)))
  var asked = List<(List<u8>, List<Match>)>(), results = List<List<u8>>()
  for most in [each(1, 2, 7), run_keys] {
    (merged, _) = in_runs(most, maps.map(map => map.scan()), (key, matches) => {
      asked.push((key, matches))
      if key.size == 4 { none } else { matches[0].number }
    }, 0)

    results.push(merged.bytes)
  }

  expect results[0] == results[1] and asked[..asked.size / 2] == asked[asked.size / 2..]
}

test "the caller is asked about the keys before a malformed state, and may wait" {
  good = built(List.filled_by(5, i => (List.filled(1, u8(i)), u64(0))))
  bad = WordMap.open(forged([0, 1, 3, 3, 0, 0]))
  var asked = List<u8>()
  expect in_runs(each(1, 2, run_keys), [good.scan(), bad.scan()], (key, _) => {
    _ = Timer.sleep(1s)
    asked.extend(key)
    0
  }, 0) fails BadState { address: 8 }

  expect asked == [0, 1, 2]
}
