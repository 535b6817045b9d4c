// Why each search ends with its key's tail.
part of batch

spec fn is_sought(search: Search, text: [u8], labels: [u8], written: [u8]) -> Bool {
  opaque
  search.fits(text, written) and every pieces: Tails {
    if pieces.begin_with(written) { search.tail(text, pieces) == labels }
  }
}

proof fn search_goes_on(
  earlier: Search,
  search: Search,
  text: [u8],
  labels: [u8],
  written: [u8],
  more: [u8],
) {
  require is_sought(earlier, text, labels, written),
    more.starts_with(written),
    search.goes_on_from(earlier, text, more)
  claim is_sought(search, text, labels, more)
    and (search.is_open() or is_stored(search.target, labels, more))
}

// Whether each of these keys has its tail's target, or else a search for it.
spec fn are_matched(
  text: [u8],
  keys: [Key],
  tails: [Tail],
  searches: [Search],
  written: [u8],
) -> Bool {
  opaque
  (every search in searches {
    0 <= search.index < tails.size
      and is_sought(search, text, tail_after(text, keys, search.index), written)
  })
    and every i, tail in tails {
      is_stored(tail.target, tail_after(text, keys, i), written)
        or any search in searches { search.index == i }
    }
}

spec fn is_group_matched(
  text: [u8],
  keys: [Key],
  tails: [Tail],
  group: Int,
  searches: [Search],
  written: [u8],
) -> Bool {
  (first, end) = (group * search_group, min((group + 1) * search_group, tails.size))
  0 <= first <= end < keys.size
    and are_matched(text, keys[first..=end], tails[first..end], searches, written)
}
