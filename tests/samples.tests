// Inputs for the tests, and the plain version of a map: a sorted list of pairs.
import crc
import random
import wordmap { Builder, Scan, WordMap }
import ../src/version1/plain_builder
import ./plain_distance

pub type Pair = (List<u8>, u64)

// With few letters and few numbers, keys often share beginnings, endings and amounts. One letter is
// too low for a step's tag in version 1, and one is the highest byte.
pub table Letter | byte: u8 {
  low            | 0
  a              | 'a'
  high           | 0xff
}

pub type Word = List<Letter> where it.size <= 8

pub table Number | value: u64 {
  zero           | 0
  one            | 1
  two            | 2
  wide           | 0x1_0000
  largest        | 0xffff_ffff_ffff_ffff
}

pub fn spelled(word: Word) -> List<u8> { word.map(letter => letter.byte) }

pub fn word_pairs(words: [(Word, Number)]) -> List<Pair> {
  in_order(words.map(((word, number)) => (spelled(word), number.value)))
}

// Sorts pairs by key, and keeps the first pair for each key.
pub fn in_order(pairs: [Pair]) -> List<Pair> {
  var sorted = pairs.sorted_by(pair => pair.0[..])
  sorted.dedup_by(pair => copy pair.0)
  sorted
}

pub fn text_pairs(pairs: [(Str, u64)]) -> List<Pair> {
  pairs.map(((key, number)) => (copy key.bytes, number))
}

// Makes larger maps than generated lists do, with wide forks and long ways between states.
pub fn random_pairs(seed: u64, count: Size, letters: Size, numbers: Size) -> List<Pair> {
  var rng = random.new(seed)
  in_order(List.filled_by(count, _ => {
    key = List.filled_by(rng.below(9), _ => u8(rng.below(letters)) +% 'a')
    (key, u64(rng.below(numbers)))
  }))
}

// Each key has a beginning and an ending from earlier keys, of any length, with a little between.
pub fn long_pairs(seed: u64, count: Size, longest: Size) -> List<Pair> {
  var rng = random.new(seed), pairs = [(rng.bytes(longest), u64(0))].list()
  while pairs.size < count {
    first = pairs[rng.below(pairs.size)].0.first_items(rng.below(longest / 2))
    last = pairs[rng.below(pairs.size)].0.last_items(rng.below(longest))
    key = concat([first, rng.bytes(rng.below(4)), last])
    pairs.push((key, u64(rng.below(2))))
  }

  in_order(pairs)
}

// The same with hex digits for nearly all the bytes, so that some rows are packed and some aren't.
pub fn hex_pairs(seed: u64, count: Size, longest: Size) -> List<Pair> {
  in_order(long_pairs(seed, count, longest).map(((key, number)) => {
    (key.map(byte => if byte == 0 { byte } else { "0123456789abcdef"[Int(byte % 16)] }), number)
  }))
}

pub fn either_long_pairs(seed: u64, count: Size, longest: Size) -> List<Pair> {
  if each(true, false) { long_pairs(seed, count, longest) } else { hex_pairs(seed, count, longest) }
}

pub fn built(pairs: [Pair]) -> WordMap {
  var builder = Builder()
  for (key, number) in pairs { builder.add(key, number) }
  builder.finish()
}

pub fn number_in(pairs: [Pair], key: [u8]) -> u64? { pairs.first_where(pair => pair.0 == key)?.1 }

// The same map as the plain builder makes it, which is as version 1 was saved.
pub fn built_old(pairs: [Pair]) -> WordMap { WordMap.open(plain_builder.saved(pairs)) }

pub fn built_either(pairs: [Pair]) -> WordMap {
  if each(true, false) { built(pairs) } else { built_old(pairs) }
}

pub fn animals() -> WordMap {
  built_either(text_pairs([("ant", 1), ("bee", 2), ("cat", 3), ("cow", 4), ("dog", 5), ("eel", 6)]))
}

pub fn with_checksum(bytes: [u8]) -> List<u8> { concat([bytes, crc.crc32c(0, bytes).le_bytes()]) }

// Wraps any bytes as the states of a map of version 1.
pub fn forged_old(states: [u8], size: u64, root_amount: u64) -> List<u8> {
  with_checksum(concat(["WORDMAP", [1], states, size.le_bytes(), root_amount.le_bytes()]))
}

// Forged maps claim this many keys, so that a scan gets as far as what's wrong with their states.
const ample_size: u64 = 1 << 56

// Wraps any bytes as a map's forks and pieces. The root is the first fork, unless it's given.
pub fn forged(forks: [u8], pieces: [u8] = [], root: u64? = none, root_amount: u64 = 0) -> List<u8> {
  var bytes = concat(["WORDMAP", [2], forks, pieces])
  for number in [
    u64(8 + forks.size),
    root else u64(forks.size * 1024 + 1),
    ample_size,
    root_amount,
  ] {
    bytes.put_le64(number)
  }

  with_checksum(bytes)
}

// Appends a piece that's only its link, and so has the bytes before it as labels. Returns its
// target.
pub fn put_link(edit pieces: List<u8>, next: u64, size: Int, is_packed: Bool) -> u64 {
  address = pieces.size
  width = (67 - next.leading_zeros()).ceil_div(8)
  pieces.extend((8 * next + u64(width - 1)).le_bytes()[..width])
  u64(2048 * address + 1024 * Int(is_packed) + 4 * (size - 1) + 3)
}

// Appends a fork with no amounts.
pub fn put_fork(edit forks: List<u8>, arrows: [(u8, u64)]) {
  var width = 1
  while arrows.any(arrow => (arrow.1 >> (8 * width)) != 0) { width += 1 }
  forks.extend([u8(width - 1), u8(arrows.size - 1)])
  for (label, _) in arrows { forks.push(label) }
  for (_, target) in arrows { forks.extend(target.le_bytes()[..width]) }
}

// Changes the size that a map of either version says it has, and mends its checksum.
pub fn with_size(map: WordMap, size: Size) -> WordMap {
  at = map.bytes.size - 20
  WordMap.open(with_checksum(concat([
    map.bytes[..at],
    u64(size).le_bytes(),
    map.bytes[at + 8..at + 16],
  ])))
}

pub fn scanned(take scan: Scan) -> List<Pair> {
  (take scan).map(entry => (entry.key, entry.number))
}

// Overwrites a few bytes of a map's states, and mends its checksum.
pub fn tampered(map: WordMap, changes: [(u16, u8)]) -> List<u8> {
  footer_size = if map.bytes[7] == 1 { 20 } else { 36 }
  var states = copy map.bytes[8..map.bytes.size - footer_size]
  for (at, byte) in changes.first_items(3) {
    if not states.is_empty() { states[Int(at) % states.size] = byte }
  }

  if map.bytes[7] == 1 { return forged_old(states, ample_size, 0) }
  start_and_root = map.bytes.last_items(footer_size)[..16]
  with_checksum(concat([map.bytes[..8], states, start_and_root, ample_size.le_bytes(), [u8(0); 8]]))
}

// A key, its number and its distance.
pub type Hit = (List<u8>, u64, Int)

pub fn text_hits(hits: [(Str, u64, Int)]) -> List<Hit> {
  hits.map(((key, number, distance)) => (copy key.bytes, number, distance))
}

// Reads a search to its end, and expects it to stay there.
pub fn found(take search: Scan) -> List<Hit> {
  var hits = List<Hit>()
  while search.advance() { hits.push((search.key, search.number, search.distance)) }
  expect not search.advance()
  hits
}

// The plain version of a search.
pub fn plain_hits(pairs: [Pair], word: [u8], limit: Int, is_unfinished: Bool) -> List<Hit> {
  pairs
    .map(((key, number)) => (key, number, plain_distance.distance(word, key, is_unfinished)))
    .filter(hit => hit.2 <= limit)
}
