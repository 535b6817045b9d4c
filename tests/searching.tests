// Searches for keys that are spelled nearly like a word, in both versions.
import codec
import random
import wordmap { BadLimit, WordMap }
import ../bench/terms { Shape }
import ./plain_distance { Scraps, all_strings, joined }
import ./plain_map { Hit, plain_hits, text_hits }
import ./reading { found, scanned }
import ./samples {
  Number, Pair, built, built_either, built_old, either_long_pairs, in_order, text_pairs,
}

// The keys are numbered from 1.
fn numbered(keys: [Str]) -> WordMap {
  built_either(List.filled_by(keys.size, i => (copy keys[i].bytes, u64(i + 1))))
}

fn spellings() -> WordMap {
  numbered(["Receive", "deceive", "recede", "receive", "received", "receiver", "recipe", "relieve"])
}

test "a search gives the keys within its limit, with their numbers and distances" {
  map = spellings()
  expect found(map.search("recieve", 0)).is_empty()
  expect found(map.search("recieve", 1)) == text_hits([("receive", 4, 1), ("relieve", 8, 1)])
  expect found(map.search("recieve", 2)) == text_hits([
    ("Receive", 1, 2),
    ("deceive", 2, 2),
    ("recede", 3, 2),
    ("receive", 4, 1),
    ("received", 5, 2),
    ("receiver", 6, 2),
    ("recipe", 7, 2),
    ("relieve", 8, 1),
  ])
}

test "a for loop gives a search's keys and numbers" {
  expect scanned(spellings().search("recieve", 1)) == text_pairs([("receive", 4), ("relieve", 8)])
}

test "any other limit is refused, even by an empty map" {
  limit = each(3, -1, 256, Int.max_value(), Int.min_value())
  expect spellings().search("recieve", limit) fails BadLimit { limit }
  expect numbered([]).search("", limit, is_unfinished: true) fails BadLimit { limit }
}

test "an empty map has no key near any word" {
  expect found(numbered([]).search("", each(0..=2), each(false, true))).is_empty()
}

test "an unfinished word is compared with each key's beginnings" {
  map = spellings()
  all = scanned(map.scan())
  expect found(map.search("recei", 0, is_unfinished: true)) == at_distance(0, all[3..6])
  expect found(map.search("recie", 1, is_unfinished: true)) == at_distance(1, all[2..])
  expect found(map.search("xy", 2, is_unfinished: true)) == at_distance(2, all)
}

fn at_distance(distance: Int, pairs: [Pair]) -> List<Hit> {
  pairs.map(((key, number)) => (key, number, distance))
}

test "a word or a key may be empty, and a swapped pair isn't edited again" {
  map = numbered(["", "a", "abc", "ac", "ca"])
  expect found(map.search("ca", 2))
    == text_hits([("", 1, 2), ("a", 2, 1), ("ac", 4, 1), ("ca", 5, 0)])
  expect found(map.search("", 1)) == text_hits([("", 1, 0), ("a", 2, 1)])
}

test "a word may be a million characters long" {
  set_time_limit(120s)
  word = "a".repeat(1_000_000)
  map = numbered([word[3..], word[2..], word + "b"])
  expect found(map.search(word, 2)) == text_hits([(word[2..], 2, 2), (word + "b", 3, 1)])
}

test "edits count characters, and not bytes" {
  map = numbered(["cafe", "café", "cafés", "кит", "кот", "ток", "京都", "東京"])
  expect found(map.search("cafe", 1)) == text_hits([("cafe", 1, 0), ("café", 2, 1)])
  expect found(map.search("кто", 1)) == text_hits([("кот", 5, 1)])
  expect found(map.search("東都", 1)) == text_hits([("京都", 7, 1), ("東京", 8, 1)])
}

test "each stray byte is a character of its own" {
  keys = ["61", "61c3", "61c3a9", "61e282", "61e282ac", "61eda080", "61ff"].map(hex => {
    codec.from_hex(hex) else panic("that isn't hex")
  })

  map = built_either(List.filled_by(keys.size, i => (copy keys[i], u64(i + 1))))
  expect found(map.search("a", 1)) == hits_of(keys, [(1, 0), (2, 1), (3, 1), (5, 1), (7, 1)])
  expect found(map.search("a", 2))
    == hits_of(keys, [(1, 0), (2, 1), (3, 1), (4, 2), (5, 1), (7, 1)])
  expect found(map.search([0x61, 0xc3], 0, is_unfinished: true)) == hits_of(keys, [(2, 0)])
}

fn hits_of(keys: [List<u8>], numbers_and_distances: [(Int, Int)]) -> List<Hit> {
  numbers_and_distances.map(((number, distance)) => (keys[number - 1], u64(number), distance))
}

// Compares every kind of search for each word with measuring every key by the plain table.
fn expect_plain_searches(pairs: [Pair], words: [List<u8>]) {
  maps = [built(pairs), built_old(pairs)]
  for word in words {
    for is_unfinished in [false, true] {
      hits = plain_hits(pairs, word, 2, is_unfinished)
      for limit in 0..=2 {
        for map in maps {
          expect found(map.search(word, limit, is_unfinished)) == hits.filter(hit => hit.2 <= limit)
        }
      }
    }
  }
}

test "a search agrees with measuring every key" (
  start: Scraps,
  keys: List<(Scraps, Number)>,
  word: Scraps,
) {
  for stem in [[], joined(start)] {
    pairs = in_order(keys.map(((key, number)) => (concat([stem, joined(key)]), number.value)))
    expect_plain_searches(pairs, [
      concat([stem, joined(word)]),
      concat([stem, joined(word.first_items(2))]),
    ])
  }
}

test "a search agrees with measuring every key where characters are split between states" (
  seed: u64,
) {
  var rng = random.new(seed)
  keys = all_strings(['a', 0x82, 0xc3, 0xe2], 4)
  rarity = rng.between(1, 20)
  pairs = keys.filter(_ => rng.below(rarity) == 0).map(key => (key, u64(rng.below(3))))
  expect_plain_searches(pairs, [keys[rng.below(keys.size)]])
}

// Makes up to three slips in one of the keys, and may leave off its end.
fn mistyped(pairs: [Pair], edit rng: random.Rng) -> List<u8> {
  var word = copy pairs[rng.below(pairs.size)].0
  for _ in 0..rng.below(4) {
    if word.size < 2 { break }
    at = rng.below(word.size - 1)
    match rng.below(4) {
      0 => word.insert(at, word[rng.below(word.size)])
      1 => _ = word.remove(at)
      2 => word[at] = word[rng.below(word.size)]
      else => word.swap(at, at + 1)
    }
  }

  if rng.below(3) == 0 { word.truncate(rng.below(word.size + 1)) }
  word
}

test "a search agrees with measuring every key where tails are long, or in many pieces" {
  set_time_limit(120s)
  var rng = random.new(3)
  pairs = either_long_pairs(8, 20, each(40, 300))
  expect_plain_searches(pairs, List.filled_by(8, _ => mistyped(pairs, edit rng)))
}

test "a search of the benchmark's terms agrees with measuring every key" {
  set_time_limit(120s)
  var rng = random.new(5)
  made_up = terms.made_up(each(Shape.all), 2000, edit rng)
  pairs: List<Pair> = List.filled_by(made_up.size(), i => (copy made_up.key(i), made_up.numbers[i]))
  expect_plain_searches(pairs, List.filled_by(6, _ => mistyped(pairs, edit rng)))
}
