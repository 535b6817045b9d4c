import random
import ../bench/terms { Shape }
import ./plain_reader
import ./reading { scanned }
import ./samples {
  Number, Pair, Word, built, either_long_pairs, random_pairs, text_pairs, word_pairs,
}

// Takes out the amount that the pairs share. Behaviors that differ only by that count as alike.
fn without_least(pairs: [Pair]) -> List<Pair> {
  least = pairs.map(pair => pair.1).min() else panic("no key passes through this state")
  pairs.map(((rest, number)) => (copy rest, number - least))
}

// Any transducer for these pairs needs a state for each distinct thing that can follow a prefix.
fn needed_behaviors(pairs: [Pair]) -> Set<List<Pair>> {
  var after = Map<List<u8>, List<Pair>>()
  for (key, number) in pairs {
    for cut in 0..=key.size {
      after.get_or_insert(copy key[..cut], []).push((copy key[cut..], number))
    }
  }

  Set.of(after.map((_, rests) => without_least(rests)))
}

fn expect_exact_and_minimal(pairs: [Pair]) {
  map = built(pairs)
  expect plain_reader.paths(map.bytes) == pairs
  if pairs.is_empty() { return }

  stored = plain_reader.behaviors(map.bytes)
  expect Set.of(stored).size == stored.size
  expect Set.of(stored) == needed_behaviors(pairs)
}

test "endings are shared even when the numbers differ" {
  map = built(text_pairs([("jumped", 10), ("jumps", 11), ("walked", 70), ("walks", 71)]))

  // The root, three more states for each stem, the fork, the one before "d" and the leaf.
  expect plain_reader.behaviors(map.bytes).size == 10
}

test "paths add up, and no two states behave alike" (words: List<(Word, Number)>) {
  expect_exact_and_minimal(word_pairs(words))
}

test "every map of some short keys is exact and minimal" {
  keys = ["", "a", "aa", "ab", "b", "ba", "bb"]
  for choice in 0..Int.pow(3, keys.size) {
    var pairs = List<Pair>()
    for i, key in keys {
      digit = choice / Int.pow(3, i) % 3
      if digit > 0 { pairs.push((copy key.bytes, u64(digit))) }
    }

    expect_exact_and_minimal(pairs)
  }
}

test "larger maps are exact and minimal" {
  expect_exact_and_minimal(random_pairs(3, 2000, each(2, 5, 256), each(1, 3, 1 << 40)))
}

test "a map is exact and minimal where rows and tails are longer than can be stored in one part" {
  (count, longest) = each((3, 60), (40, 60), (4, 300))
  expect_exact_and_minimal(either_long_pairs(9, count, longest))
}

test "a map is exact and minimal where a tail runs on into the digits before a packed row" {
  row = each("123456789abcd", "0123456789abcd")
  var pairs = text_pairs([("p{"f".repeat(20)}", 0), ("q{row}", 0)])
  for i in 0..256 { pairs.push((concat(["r", [u8(i)], i.hex(2), row]), 0)) }
  expect_exact_and_minimal(pairs)

  map = built(pairs)
  expect scanned(map.scan()) == pairs and pairs.all(pair => map.has(pair.0))
}

test "a map is exact and minimal where large forks repeat, on both sides of each layer's limit" {
  inner = List.filled_by(each(127, 128, 129, 256), i => ([u8(i / 50), u8(i)].list(), u64(i % 3)))
  var pairs = List<Pair>()
  for i, stem in ["a", "bx", "cx", "cy", "dax", "ex"] {
    pairs.extend(inner.map(((key, number)) => (concat([stem, key]), number + u64(i))))
  }

  expect_exact_and_minimal(pairs)
}

test "no two states behave alike, however long keys are spliced" (seed: u64) {
  plain_reader.expect_minimal(built(either_long_pairs(seed, 30, each(24, 80, 600))).bytes)
}

test "no two states behave alike when groups of keys repeat after rows of any length" (seed: u64) {
  var rng = random.new(seed), pairs = List<Pair>()
  groups = List.filled_by(3, _ => random_pairs(rng.next(), 1 + rng.below(300), 3, 3))
  row = rng.bytes(40)
  for stem in 0..12 {
    (own_row, extra) = (row.last_items(rng.below(41)), u64(rng.below(1000)))
    for (key, number) in groups[rng.below(3)] {
      pairs.push((concat([[u8(stem)], own_row, key]), number + extra))
    }
  }

  plain_reader.expect_minimal(built(pairs).bytes)
}

test "no two states behave alike in batches of the benchmark's terms, with numbers or without" {
  set_time_limit(120s)
  var rng = random.new(5)
  made_up = terms.made_up(each(Shape.all), 13_000, edit rng)
  scale = each(u64(0), 1)
  pairs = List.filled_by(made_up.size(), i => (copy made_up.key(i), scale * made_up.numbers[i]))
  plain_reader.expect_minimal(built(pairs).bytes)
}
