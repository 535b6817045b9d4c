// Inputs for the tests, as sorted lists of pairs, and the maps that are built from them.
import random
import wordmap { Builder, WordMap }
import ../src/version1/plain_builder

pub type Pair = (List<u8>, u64)

// With few letters and few numbers, keys often share beginnings, endings and amounts. One letter is
// too low for a step's tag in version 1, and one is the highest byte.
pub table Letter | byte: u8 {
  low            | 0
  a              | 'a'
  high           | 0xff
}

pub type Word = List<Letter> where it.size <= 8

pub table Number | value: u64 {
  zero           | 0
  one            | 1
  two            | 2
  wide           | 0x1_0000
  largest        | 0xffff_ffff_ffff_ffff
}

pub fn spelled(word: Word) -> List<u8> { word.map(letter => letter.byte) }

pub fn word_pairs(words: [(Word, Number)]) -> List<Pair> {
  in_order(words.map(((word, number)) => (spelled(word), number.value)))
}

// Sorts pairs by key, and keeps the first pair for each key.
pub fn in_order(pairs: [Pair]) -> List<Pair> {
  var sorted = pairs.sorted_by(pair => pair.0[..])
  sorted.dedup_by(pair => copy pair.0)
  sorted
}

pub fn text_pairs(pairs: [(Str, u64)]) -> List<Pair> {
  pairs.map(((key, number)) => (copy key.bytes, number))
}

// Makes larger maps than generated lists do, with wide forks and long ways between states.
pub fn random_pairs(seed: u64, count: Size, letters: Size, numbers: Size) -> List<Pair> {
  var rng = random.new(seed)
  in_order(List.filled_by(count, _ => {
    key = List.filled_by(rng.below(9), _ => u8(rng.below(letters)) +% 'a')
    (key, u64(rng.below(numbers)))
  }))
}

// Each key has a beginning and an ending from earlier keys, of any length, with a little between.
pub fn long_pairs(seed: u64, count: Size, longest: Size) -> List<Pair> {
  var rng = random.new(seed), pairs = [(rng.bytes(longest), u64(0))].list()
  while pairs.size < count {
    first = pairs[rng.below(pairs.size)].0.first_items(rng.below(longest / 2))
    last = pairs[rng.below(pairs.size)].0.last_items(rng.below(longest))
    key = concat([first, rng.bytes(rng.below(4)), last])
    pairs.push((key, u64(rng.below(2))))
  }

  in_order(pairs)
}

// The same with hex digits for nearly all the bytes, so that some rows are packed and some aren't.
pub fn hex_pairs(seed: u64, count: Size, longest: Size) -> List<Pair> {
  in_order(long_pairs(seed, count, longest).map(((key, number)) => {
    (key.map(byte => if byte == 0 { byte } else { "0123456789abcdef"[Int(byte % 16)] }), number)
  }))
}

pub fn either_long_pairs(seed: u64, count: Size, longest: Size) -> List<Pair> {
  if each(true, false) { long_pairs(seed, count, longest) } else { hex_pairs(seed, count, longest) }
}

// Returns the key at about this index, at times with one more byte. About one in `rarity` is cut
// short first.
pub fn key_near(pairs: [Pair], index: Int, edit rng: random.Rng, rarity: Size = 4) -> List<u8> {
  key = pairs[index.clamp(0, pairs.size - 1)].0[..]
  concat([key.first_items(rng.below(rarity * key.size + 1)), rng.bytes(rng.below(2))])
}

pub fn built(pairs: [Pair]) -> WordMap {
  var builder = Builder()
  for (key, number) in pairs { builder.add(key, number) }
  builder.finish()
}

// The same map as the plain builder makes it, which is as version 1 was saved.
pub fn built_old(pairs: [Pair]) -> WordMap { WordMap.open(plain_builder.saved(pairs)) }

pub fn built_either(pairs: [Pair]) -> WordMap {
  if each(true, false) { built(pairs) } else { built_old(pairs) }
}

pub fn animals() -> WordMap {
  built_either(text_pairs([("ant", 1), ("bee", 2), ("cat", 3), ("cow", 4), ("dog", 5), ("eel", 6)]))
}
