// Why each cursor ends with its key's tail.
part of batch

spec fn is_sought(cursor: TailCursor, text: [u8], labels: [u8], written: [u8]) -> Bool {
  opaque
  cursor.fits(text, written) and every pieces: Tails {
    if pieces.begin_with(written) { cursor.tail(text, pieces) == labels }
  }
}

proof fn cursor_goes_on(
  earlier: TailCursor,
  cursor: TailCursor,
  text: [u8],
  labels: [u8],
  written: [u8],
  more: [u8],
) {
  require is_sought(earlier, text, labels, written),
    more.starts_with(written),
    cursor.goes_on_from(earlier, text, more)
  claim is_sought(cursor, text, labels, more)
    and (cursor.is_open() or is_stored(cursor.target, labels, more))
}

// Whether each of these keys has its tail's target, or else a cursor for it.
spec fn are_matched(
  text: [u8],
  keys: [Key],
  tails: [Tail],
  cursors: [TailCursor],
  written: [u8],
) -> Bool {
  opaque
  (every cursor in cursors {
    0 <= cursor.index < tails.size
      and is_sought(cursor, text, tail_after(text, keys, cursor.index), written)
  })
    and every i, tail in tails {
      is_stored(tail.target, tail_after(text, keys, i), written)
        or any cursor in cursors { cursor.index == i }
    }
}

spec fn is_group_matched(
  text: [u8],
  keys: [Key],
  tails: [Tail],
  group: Int,
  cursors: [TailCursor],
  written: [u8],
) -> Bool {
  (first, end) = (group * cursor_group, min((group + 1) * cursor_group, tails.size))
  0 <= first <= end < keys.size
    and are_matched(text, keys[first..=end], tails[first..end], cursors, written)
}
