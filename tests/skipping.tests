// Scans and searches that skip to a key, in both versions.
import codec
import random
import wordmap { Scan, Union, WordMap, merge }
import ./plain_map { Hit, plain_hits, text_hits }
import ./reading { found, scanned }
import ./samples {
  Number, Pair, Word, animals, built, built_either, either_long_pairs, key_near, random_pairs,
  spelled, text_pairs, word_pairs,
}

fn skipped(take scan: Scan, key: [u8]) -> Scan {
  from scan

  scan.skip_to(key)
  scan
}

fn gives(edit scan: Scan, key: [u8], number: u64) -> Bool {
  scan.advance() and scan.key == key and scan.number == number
}

test "a scan skips before its first step, or between two" {
  map = animals()
  expect scanned(skipped(map.scan(), "cat"))
    == text_pairs([("cat", 3), ("cow", 4), ("dog", 5), ("eel", 6)])

  var scan = map.scan()
  expect gives(edit scan, "ant", 1)
  scan.skip_to("cb")
  expect gives(edit scan, "cow", 4)
  scan.skip_to("dog")
  expect scanned(scan) == text_pairs([("dog", 5), ("eel", 6)])
}

test "a scan skips several times in a row, or past its last key" {
  map = animals()
  expect scanned(skipped(skipped(map.scan(), "b"), "d")) == text_pairs([("dog", 5), ("eel", 6)])

  var scan = map.scan()
  expect gives(edit scan, "ant", 1)
  expect scanned(skipped(scan, "eels")).is_empty()
  expect scanned(skipped(built_either([]).scan(), "a")).is_empty()
}

test "a range or a prefix keeps its end after a skip" {
  map = animals()
  var range = map.range(:including("bee"), :excluding("dog"))
  expect gives(edit range, "bee", 2)
  expect scanned(skipped(range, "co")) == text_pairs([("cow", 4)])
  expect scanned(skipped(range, each("dog", "e"))).is_empty()
  expect scanned(skipped(map.starting_with("c"), "cat")) == text_pairs([("cat", 3), ("cow", 4)])
}

fn from_hex(hex: Str) -> List<u8> { codec.from_hex(hex) else panic("that isn't hex") }

test "the key that's skipped to is any bytes, or none" {
  keys = ["", "00", "61", "6100", "61ff", "62", "ff"]
  pairs = List.filled_by(keys.size, i => (from_hex(keys[i]), u64(i + 1)))
  map = built_either(pairs)
  expect scanned(skipped(map.scan(), "")) == pairs
  expect scanned(skipped(map.scan(), from_hex("6100"))) == pairs[3..]
  expect scanned(skipped(map.scan(), from_hex("6101"))) == pairs[4..]
  expect scanned(skipped(map.scan(), from_hex("ff00"))).is_empty()
  expect scanned(skipped(map.scan(), "a".repeat(100_000))) == pairs[4..]
}

test "a search's keys keep their distances after a skip" {
  map = animals()
  var search = map.search("cot", 2)
  expect gives(edit search, "ant", 1) and search.distance == 2
  search.skip_to("cb")
  expect search.key == "ant" and search.number == 1 and search.distance == 2
  expect found(search) == text_hits([("cow", 4, 1), ("dog", 5, 2)])
}

test "a union or a merge reads a scan that has skipped from its next key" {
  (first, second) = (animals(), built_either(text_pairs([("bee", 20), ("dog", 50)])))
  var union = Union([skipped(first.scan(), "d"), second.scan()])
  for (key, numbers) in [("bee", [20].list()), ("dog", [5, 50]), ("eel", [6])] {
    expect union.advance() and union.key == key
    expect union.matches.map(one => Int(one.number)) == numbers
  }

  expect not union.advance()

  merged = merge([skipped(first.scan(), "d"), second.scan()], (_, all) => all.last()?.number)
  expect merged.bytes == built(text_pairs([("bee", 20), ("dog", 50), ("eel", 6)])).bytes
}

test "a skip never goes back to a key that was given, skipped or before the range" {
  map = animals()
  (rest, back) = (text_pairs([("dog", 5), ("eel", 6)]), each("", "bee", "cow"))
  var scan = map.scan()
  for _ in 0..4 { expect scan.advance() }
  expect scanned(skipped(scan, back)) == rest
  expect scanned(skipped(skipped(map.scan(), "cows"), back)) == rest
  expect scanned(skipped(map.range(:excluding("cow")), back)) == rest
  expect scanned(skipped(map.starting_with("d"), back)) == rest[..1]
}

test "a scan that has ended stays ended" {
  map = animals()
  var scan = each(map.scan(), map.starting_with("c"), map.search("cot", 2))
  if each(true, false) { scan.skip_to("f") }
  while scan.advance() {}
  scan.skip_to(each("", "cat", "cows", "eel", "z"))
  expect not scan.advance()
}

type Move = step | skip(List<u8>) | catch_up(List<u8>)

fn take_first(edit hits: List<Hit>) -> Hit? {
  if hits.is_empty() { none } else { hits.remove(0) }
}

// The plain version of a skip takes the earlier keys out of a list of those that are left.
fn expect_plain_moves(take scan: Scan, take left: List<Hit>, moves: [Move]) {
  var current: Hit? = none
  for move in moves {
    match move {
      :step => {
        current = take_first(edit left)
        expect scan.advance() == (current is not none)
      }

      :skip(key) => {
        last = (copy scan.key, scan.number, scan.distance)
        scan.skip_to(key)
        expect (scan.key, scan.number, scan.distance) == last
        left.retain(hit => key <= hit.0)
      }

      :catch_up(key) => {
        if not (current is some(hit) and key <= hit.0) {
          left.retain(hit => key <= hit.0)
          current = take_first(edit left)
        }

        expect scan.catch_up_to(key) == (current is not none)
      }
    }

    if current is some(hit) { expect (scan.key, scan.number, scan.distance) == hit }
  }

  expect found(scan) == left
}

fn expect_plain_scans(map: WordMap, pairs: [Pair], low: [u8], high: [u8], moves: [Move]) {
  all = pairs.map(((key, number)) => (key, number, 0))
  prefix = low.first_items(1)
  expect_plain_moves(map.scan(), all, moves)
  expect_plain_moves(map.range(:excluding(low)), all.filter(hit => low < hit.0), moves)
  expect_plain_moves(
    map.range(:including(low), :excluding(high)),
    all.filter(hit => low <= hit.0 < high),
    moves,
  )
  expect_plain_moves(map.starting_with(prefix), all.filter(hit => hit.0.starts_with(prefix)), moves)
}

test "any steps, skips and catching up agree with the plain list" (
  words: List<(Word, Number)>,
  a: Word,
  b: Word,
  skips: List<(Word, Bool)?>,
) {
  pairs = word_pairs(words)
  map = built_either(pairs)
  moves: List<Move> = skips.map(skip => match skip {
    none => :step
    some((word, false)) => :skip(spelled(word))
    some((word, true)) => :catch_up(spelled(word))
  })

  expect_plain_scans(map, pairs, spelled(a), spelled(b), moves)

  (word, limit, is_unfinished) = (spelled(a), each(0..=2), each(false, true))
  hits = plain_hits(pairs, word, limit, is_unfinished)
  expect_plain_moves(map.search(word, limit, is_unfinished), hits, moves)
}

test "every pair of skips in every map of some short keys agrees with the plain list" {
  keys = text_pairs([("", 5), ("b", 1), ("bb", 4), ("d", 9), ("dbdbbbb", 6)])
  edges = keys.flat_map(((key, _)) => [copy key, key + ['a'], key + ['c']].list())
  choice = each(0..1 << keys.size)
  var pairs = List<Pair>()
  for i, pair in keys {
    if (choice >> i) & 1 == 1 { pairs.push(pair) }
  }

  map = built_either(pairs)
  for first in edges {
    for second in edges {
      for steps in 0..3 {
        moves = [Move.skip(first)].list() + List.filled(steps, Move.step) + [Move.skip(second)]
        expect_plain_scans(map, pairs, "b", "dbe", moves)
      }
    }
  }
}

// The skips go a little back, a little on or far on, from any place in a batch.
fn expect_plain_wandering(pairs: [Pair]) {
  map = built_either(pairs)
  var rng = random.new(3)
  for _ in 0..20 {
    var moves = List<Move>(), index = rng.below(pairs.size / 4)
    (low, high) = (key_near(pairs, index, edit rng), key_near(pairs, 4 * index, edit rng))
    while index < pairs.size {
      steps = rng.below(1 << rng.below(9))
      moves.grow_by(steps, :step)
      index += steps + rng.below(1 << rng.below(8))
      moves.push(:skip(key_near(pairs, index - rng.below(3), edit rng)))
      for _ in 0..rng.below(3) {
        moves.push(:catch_up(key_near(pairs, index + 2 - rng.below(5), edit rng)))
      }
    }

    expect_plain_scans(map, pairs, low, high, moves)
  }
}

test "steps, skips and catching up in a larger map agree with the plain list" {
  expect_plain_wandering(random_pairs(9, 1000, each(3, 20, 256), 1 << 40))
}

test "skips and catching up that leave long keys at any point agree with the plain list" {
  expect_plain_wandering(either_long_pairs(7, 200, each(90, 700)))
}
