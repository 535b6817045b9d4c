// What a distance is. It's all proof, and knows nothing of how query.stet works one out.
import ./characters { all_from }

// The fewest edits that turn the word's first `i` characters into the key's first `j`. The last
// of them deletes, inserts, replaces or keeps a character, or swaps two that nothing else edits.
pub spec fn edits(word: [Int], i: Int, key: [Int], j: Int) -> Int {
  opaque

  decreases max(i, 0) + max(j, 0)
  claim result >= i - j and result >= j - i and result >= 0

  if i <= 0 or j <= 0 { return (i - j).abs() }
  unswapped = min(
    min(edits(word, i - 1, key, j), edits(word, i, key, j - 1)) + 1,
    edits(word, i - 1, key, j - 1) + Int(word.get(i - 1) != key.get(j - 1)),
  )

  is_swapped =
    i > 1 and j > 1 and word.get(i - 1) == key.get(j - 2) and word.get(i - 2) == key.get(j - 1)
  if is_swapped { min(unswapped, edits(word, i - 2, key, j - 2) + 1) } else { unswapped }
}

// The distance from a word to the key's first `j` characters. If the word is unfinished, it's the
// least to any beginning of those.
pub spec fn up_to(word: [Int], key: [Int], j: Int, is_unfinished: Bool) -> Int {
  decreases max(j, 0)
  claim result >= 0

  whole = edits(word, word.size, key, j)
  if is_unfinished and j > 0 { min(whole, up_to(word, key, j - 1, true)) } else { whole }
}

pub spec fn between(word: [u8], key: [u8], is_unfinished: Bool) -> Int {
  up_to(all_from(word, 0), all_from(key, 0), all_from(key, 0).size, is_unfinished)
}

// Whether no beginning of the word is within a limit of the key's first `j` characters. Those that
// are longer by more than the limit can't be.
pub spec fn is_lost(word: [Int], key: [Int], j: Int, limit: Int) -> Bool {
  every i in 0..j + limit + 1 { edits(word, i, key, j) > limit }
}

// More of the key can't bring a word that's lost back within the limit.
pub proof fn stays_lost(
  word: [Int],
  key: [Int],
  j: Int,
  end: Int,
  limit: Int,
  is_unfinished: Bool,
) {
  require is_lost(word, key, j, limit), 0 <= j <= end
  claim is_lost(word, key, end, limit)
  claim min(up_to(word, key, end, is_unfinished), limit + 1)
    == min(up_to(word, key, j, is_unfinished), limit + 1)
  decreases end - j

  if j < end { stays_lost(word, key, j, end - 1, limit, is_unfinished) }
}
