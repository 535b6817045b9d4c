import random
import wordmap { Bound, Scan }
import ./forged_samples { tampered }
import ./reading { expect_sound_range, scanned, steps }
import ./samples {
  Number, Pair, Word, built, built_either, either_long_pairs, key_near, random_pairs, spelled,
  text_pairs, word_pairs,
}

type Kind = unbounded | including | excluding

fn bound(kind: Kind, key: [u8]) -> Bound {
  match kind {
    :unbounded => :unbounded
    :including => :including(key)
    :excluding => :excluding(key)
  }
}

fn is_inside(key: [u8], low: Bound, high: Bound) -> Bool {
  is_above = match low {
    :unbounded => true
    :including(edge) => key >= edge
    :excluding(edge) => key > edge
  }

  is_below = match high {
    :unbounded => true
    :including(edge) => key <= edge
    :excluding(edge) => key < edge
  }

  is_above and is_below
}

fn keys(take scan: Scan) -> Text { (take scan).map(entry => entry.key.utf8_lossy()).join(" ") }

test "ranges and prefixes of a few words" {
  map = built(text_pairs([("mop", 1), ("moth", 2), ("pop", 3), ("star", 4), ("stars", 5)]))
  expect keys(map.range(:including("moth"), :excluding("star"))) == "moth pop"
  expect keys(map.range(:excluding("moth"), :including("star"))) == "pop star"
  expect keys(map.range(:including("mor"))) == "moth pop star stars"
  expect keys(map.range(high: :excluding("p"))) == "mop moth"
  expect keys(map.range(:including("z"), :including("a"))) == ""
  expect keys(map.starting_with("star")) == "star stars" and keys(map.starting_with("q")) == ""
}

test "a range stays at its end" {
  map = built(text_pairs([("a", 1), ("b", 2), ("bc", 3), ("c", 4)]))
  var scan = map.range(high: :excluding("b"))
  expect scan.advance() and not scan.advance() and not scan.advance()
}

test "a range agrees with a filter of the plain list" (
  words: List<(Word, Number)>,
  a: Word,
  b: Word,
) {
  pairs = word_pairs(words)
  map = built_either(pairs)

  // The map's own keys make the bounds that are likeliest to be off by one.
  edges = [spelled(a), spelled(b)].list() + pairs.last_items(3).map(pair => copy pair.0)
  for low_key in edges {
    for high_key in edges {
      for kinds in 0..9 {
        low = bound(Kind.all[kinds / 3], low_key)
        high = bound(Kind.all[kinds % 3], high_key)
        expect scanned(map.range(low, high)) == pairs.filter(pair => is_inside(pair.0, low, high))
      }
    }
  }
}

test "a prefix agrees with a filter of the plain list" (words: List<(Word, Number)>, word: Word) {
  pairs = word_pairs(words)
  map = built_either(pairs)
  for size in 0..=word.size {
    prefix = copy spelled(word)[..size]
    expect scanned(map.starting_with(prefix)) == pairs.filter(pair => pair.0.starts_with(prefix))
  }
}

test "every range of every map of some short keys agrees with a filter of the plain list" {
  keys = text_pairs([("", 5), ("b", 1), ("bb", 4), ("bd", 1), ("d", 9), ("dbd", 2), ("dbdbbbb", 6)])
  edges = keys.flat_map(((key, _)) => [copy key, key + ['a'], key + ['c'], key + ['e']].list())
  choice = each(0..1 << keys.size)
  var pairs = List<Pair>()
  for i, pair in keys {
    if (choice >> i) & 1 == 1 { pairs.push(pair) }
  }

  map = built_either(pairs)
  for low in edges {
    for high in edges {
      expect scanned(map.range(:including(low), :excluding(high)))
        == pairs.filter(((key, _)) => low <= key and key < high)
    }
  }
}

test "ranges of a larger map agree with a filter of the plain list" {
  letters = each(3, 20, 256)
  pairs = random_pairs(5, 1000, letters, 1000)
  map = built_either(pairs)
  edges = random_pairs(6, 60, letters, 1)
  for i in 1..edges.size {
    low = Bound.including(edges[i - 1].0)
    high = Bound.excluding(edges[i].0)
    expect scanned(map.range(low, high)) == pairs.filter(pair => is_inside(pair.0, low, high))
  }
}

test "ranges whose bounds leave long keys at any point agree with a filter of the plain list" {
  pairs = either_long_pairs(7, 120, 90)
  map = built(pairs)
  var rng = random.new(2)
  for _ in 0..400 {
    first = rng.below(pairs.size)
    last = min(first + rng.below(6), pairs.size - 1)
    low_key = key_near(pairs, first, edit rng, rarity: 2)
    high_key = key_near(pairs, last, edit rng, rarity: 2)
    low = bound(Kind.all[rng.below(3)], low_key)
    high = bound(Kind.all[rng.below(3)], high_key)
    expect scanned(map.range(low, high)) == pairs.filter(pair => is_inside(pair.0, low, high))
  }
}

test "whatever a forger changes, a range's keys rise and stay inside it" (
  words: List<(Word, Number)>,
  changes: List<(u16, u8)>,
  a: Word,
  b: Word,
) {
  map = tampered(built_either(word_pairs(words)), changes)
  expect_sound_range(map, spelled(a), spelled(b), steps(1000))
}
