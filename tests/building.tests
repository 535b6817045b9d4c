import wordmap { Builder }
import ./plain_map { number_in }
import ./samples {
  Number, Pair, Word, built, built_either, in_order, random_pairs, spelled, text_pairs, word_pairs,
}

test "keys give back their numbers, and their neighbors give nothing" {
  map = built(text_pairs([("mop", 100), ("moth", 91), ("pop", 72), ("star", 83), ("stars", 5)]))
  expect map.size == 5
  expect map.get("mop") == 100 and map.get("moth") == 91 and map.get("pop") == 72
  expect map.get("star") == 83 and map.get("stars") == 5
  expect not map.has(each("", "m", "mo", "mops", "poth", "starss", "z"))
}

test "an empty map differs from one with the empty key" {
  empty = built([])
  expect empty.size == 0 and not empty.has("") and not empty.has("a")

  number = each(0, 7, u64.max_value())
  only = built(text_pairs([("", number)]))
  expect only.size == 1 and only.get("") == number and not only.has("a")
}

test "lookups agree with a plain list" (words: List<(Word, Number)>, others: List<Word>) {
  pairs = word_pairs(words)
  map = built_either(pairs)
  expect map.size == pairs.size
  for (key, number) in pairs { expect map.get(key) == number }
  for other in others {
    expect map.get(spelled(other)) == number_in(pairs, spelled(other))
  }
}

test "any bytes can be a key, with any number" (unsorted: List<Pair>) {
  pairs = in_order(unsorted)
  map = built_either(pairs)
  for (key, number) in pairs {
    expect map.get(key) == number
    for end in 0..key.size { expect map.get(key[..end]) == number_in(pairs, key[..end]) }
  }
}

test "larger maps agree with a Map" {
  letters = each(2, 20, 256)
  pairs = random_pairs(1, 3000, letters, each(2, 1 << 40))
  map = built_either(pairs)
  model = Map.of_pairs(pairs)
  for (key, _) in pairs + random_pairs(2, 1000, letters, 1) {
    expect map.get(key) == model.get(key)
  }
}

test "a key may be very long" {
  long = List.filled_by(100_000, i => u8.wrap(i))
  map = built([(copy long[..50_000], 9), (long, 4)])
  expect map.get(long) == 4 and map.get(long[..50_000]) == 9 and not map.has(long[..99_999])
}

test "a key that's out of order or repeated is refused" {
  var builder = Builder()
  builder.add("", 1)
  expect builder.add("", 2) fails :duplicate
  builder.add("mop", 3)
  expect builder.add("mop", 4) fails :duplicate
  expect builder.add(each("", "mo", "moa", "lz", "Z"), 5) fails :out_of_order
  builder.add("é", 6)
  expect builder.finish().bytes == built(text_pairs([("", 1), ("mop", 3), ("é", 6)])).bytes
}

test "refused keys leave no trace" (words: List<(Word, Number)>) {
  var builder = Builder(), accepted = List<Pair>()
  for (word, number) in words {
    key = spelled(word)
    if accepted.all(pair => pair.0 < key) {
      builder.add(key, number.value)
      accepted.push((key, number.value))
    } else {
      expect builder.add(key, number.value) fails _
    }
  }

  expect builder.finish().bytes == built(accepted).bytes
}
