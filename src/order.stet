// Facts about byte order and prefixes, for the proofs about scans.

// Whether a key is from `low` on, and before `end` if there's one.
pub spec fn is_in(key: [u8], low: [u8], end: List<u8>?) -> Bool {
  not key.less(low) and if end is some(high) { key.less(high) } else { true }
}

// Whether a key comes after all those that start with this path.
pub spec fn is_beyond(key: [u8], path: [u8]) -> Bool {
  opaque
  path.less(key) and not key.starts_with(path)
}

pub proof fn prefix_is_first(path: [u8], key: [u8]) {
  require key.starts_with(path)
  claim not key.less(path) and path.less(key) == (path.size < key.size)
}

pub proof fn from_path(key: [u8], path: [u8]) {
  claim (not key.less(path)) == (key.starts_with(path) or is_beyond(key, path))
  claim not (key.starts_with(path) and is_beyond(key, path))
}

pub proof fn beyond_all(key: [u8], path: [u8], longer: [u8]) {
  require longer.starts_with(path)
  claim if is_beyond(key, path) { longer.less(key) and is_beyond(key, longer) }
}

pub proof fn beyond_label(key: [u8], path: [u8], label: u8) {
  claim is_beyond(key, path + [label])
    == (is_beyond(key, path)
      or (key.starts_with(path) and key.size > path.size and key[path.size] > label))
}

pub proof fn from_label(key: [u8], path: [u8], label: u8) {
  claim (not key.less(path + [label]))
    == (is_beyond(key, path)
      or (key.starts_with(path) and key.size > path.size and key[path.size] >= label))
}

pub proof fn successor_is_next(key: [u8], other: [u8]) {
  claim other.less(key + [0]) == not key.less(other)
}

// No byte is above 0xff, so any of those at a path's end make no difference.
pub proof fn beyond_highest(key: [u8], path: [u8], size: Int) {
  require 0 <= size <= path.size, every i in size..path.size { path[i] == 0xff }
  claim is_beyond(key, path) == is_beyond(key, path[..size])
  decreases path.size - size

  if size < path.size {
    beyond_highest(key, path, size + 1)
    beyond_label(key, path[..size], 0xff)
  }
}

// A key's first 16 bytes, padded with zeros.
pub spec fn padded(key: [u8]) -> [u8] { range_list(0, 16).map(i => key.get(i) else 0) }

pub spec fn has_first_words(key: [u8], high: u64, low: u64) -> Bool {
  first_words(key) == (Int(high), Int(low))
}

spec fn first_words(key: [u8]) -> (Int, Int) {
  opaque
  (big_endian(padded(key)[..8]), big_endian(padded(key)[8..]))
}

pub proof fn first_words_sort(a: [u8], a_words: (u64, u64), b: [u8], b_words: (u64, u64)) {
  require has_first_words(a, a_words.0, a_words.1), has_first_words(b, b_words.0, b_words.1)
  claim if a_words.0 < b_words.0 or (a_words.0 == b_words.0 and a_words.1 < b_words.1) { a.less(b) }

  spec x = padded(a)
  spec y = padded(b)
  big_endian_order(x[..8], y[..8])
  big_endian_order(x[8..], y[8..])
  if x.less(y) { padding_keeps_order(a, b, 0) }
}

proof fn padding_keeps_order(a: [u8], b: [u8], at: Int) {
  require padded(a).less(padded(b)),
    0 <= at <= 16,
    every i in 0..at { (a.get(i) else 0) == (b.get(i) else 0) }
  claim a.less(b)
  decreases 16 - at

  if padded(a)[at] == padded(b)[at] {
    padding_keeps_order(a, b, at + 1)
  } else {
    less_past(a, b, min(at, a.size))
  }
}
