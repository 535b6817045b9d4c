import ../tests/plain_distance { Scraps, all_strings, joined }

fn measured(word: Str, key: Str) -> Int? { Query(word, 2, false).measure(key) }

test measured {
  "recieve", "receive"  => 1
  "recieve", "Receive"  => 2
  "ca", "abc"           => none
  "", "ab"              => 2
  "кто", "кот"          => 1
  "東都", "東京"        => 1
  "café", "cafe\u{301}" => 2
}

fn expect_plain_distance(word: [u8], key: [u8]) {
  for is_unfinished in [false, true] {
    distance = plain_distance.distance(word, key, is_unfinished)
    for limit in 0..=most_edits {
      query = Query(word, limit, is_unfinished)
      wanted = if distance <= limit { some(distance) } else { none }
      expect query.measure(key) == wanted

      // The answer is the same if the key comes a byte at a time, and no near key is ruled out.
      var so_far = query.begin()
      for size in 0..=key.size {
        expect query.follow(edit so_far, key[..size]) or wanted is none
      }

      expect query.finish(so_far, key) == wanted
    }
  }
}

test "all short words and keys have the plain distance" {
  set_time_limit(120s)
  for word in all_strings("abc", 4) {
    for key in all_strings("abc", 5) { expect_plain_distance(word, key) }
  }
}

test "words and keys with broken characters have the plain distance" (
  start: Scraps,
  word: Scraps,
  key: Scraps,
  end: Scraps,
) {
  expect_plain_distance(joined(word), joined(key))
  expect_plain_distance(
    concat([joined(start), joined(word.first_items(2)), joined(end)]),
    concat([joined(start), joined(key.first_items(2)), joined(end)]),
  )
}

test "a beginning is ruled out as soon as it's too far" {
  query = Query("receive", 1, each(false, true))
  var so_far = query.begin()
  expect query.follow(edit so_far, "rx") and not query.follow(edit so_far, "rxx")
}
