import codec
import parallel
import wordmap { Builder, WordMap, merge }
import ./reading { scanned }
import ./samples {
  Number, Pair, Word, built, either_long_pairs, random_pairs, text_pairs, word_pairs,
}

fn built_with(secret: u64, pairs: [Pair]) -> WordMap {
  var builder = Builder(secret)
  for (key, number) in pairs { builder.add(key, number) }
  builder.finish()
}

test "a map has the bytes that it had before there were secrets" {
  pairs = text_pairs([("mop", 100), ("moth", 91), ("top", 72)])
  expect codec.hex(built(pairs).bytes)
    == "574f52444d415002816f9101707409000000040d92016d741389280000e80d0e0000000000000000200000000000000085500000000000000300000000000000480000000000000079286d55"
  expect built_with(each(0, 1, u64.max_value()), pairs).bytes == built(pairs).bytes
}

fn expect_same_bytes(secret: u64, pairs: [Pair]) {
  map = built(pairs)
  expect built_with(secret, pairs).bytes == map.bytes
  expect merge([map.scan()], (_, matches) => matches[0].number, secret).bytes == map.bytes
}

test "no secret changes a byte of a build or a merge" (secret: u64, words: List<(Word, Number)>) {
  expect_same_bytes(secret, word_pairs(words))
}

test "no secret changes a byte of a map with several batches, or with long keys" {
  secret = each(1, 0x5eed_1234_abcd_9876, u64.max_value())
  expect_same_bytes(secret, random_pairs(1, 10_000, 5, 3))
  expect_same_bytes(secret, either_long_pairs(1, 200, 600))
}

test "a builder with a secret refuses the same keys" {
  var builder = Builder(secret: 77)
  builder.add("b", 1)
  expect builder.add("a", 2) fails :out_of_order
  expect builder.add("b", 3) fails :duplicate
  builder.add("c", 4)
  expect scanned(builder.finish().scan()) == text_pairs([("b", 1), ("c", 4)])
}

test "maps can be built inside a parallel loop, with a secret or without" {
  secret = Random.bytes(8).load_le64(0)
  lists = List.filled_by(8, i => random_pairs(u64(i), 300, 3, 1000))
  maps =
    parallel.filled_by(8, i => if i < 4 { built_with(secret, lists[i]) } else { built(lists[i]) })
  for i, map in maps { expect map.bytes == built(lists[i]).bytes }
}

test "maps can be merged inside a parallel loop, with a secret or without" {
  secret = Random.bytes(8).load_le64(0)
  map = built(random_pairs(1, 300, 3, 1000))
  merged = parallel.filled_by(2, i => if i == 0 {
    merge([map.scan()], (_, matches) => matches[0].number, secret)
  } else {
    merge([map.scan()], (_, matches) => matches[0].number)
  })

  expect merged.all(other => other.bytes == map.bytes)
}
