// Times searches for a very long word, and of millions of keys, in maps of both versions.
import crc
import wordmap { Builder, Scan, WordMap }

const long_size = 1_000_000

// There are 2,000 characters from the first of these up to the second.
const first_character = 0x4e00
const end_character = 0x55d0

fn check(holds: Bool, rule: Str) {
  if not holds { panic("this doesn't hold: {rule}") }
}

// It's the best of a few tries, since other scripts run beside this one.
fn is_quicker_than<E>(most: Duration, work: fn() fails E) -> Bool fails E {
  for _ in 0..5 {
    start = Clock.monotonic()
    work()
    if Clock.monotonic() - start < most { return true }
  }

  false
}

fn sealed(take bytes: List<u8>, size: u64, root_amount: u64) -> WordMap {
  bytes.put_le64(size)
  bytes.put_le64(root_amount)
  bytes.put_le32(crc.crc32c(0, bytes))
  WordMap.open(bytes)
}

fn with_size(map: WordMap, size: u64) -> WordMap {
  at = map.bytes.size - 20
  sealed(copy map.bytes[..at], size, map.bytes.load_le64(at + 8))
}

// A script can't use the plain builder of version 1, so this writes such a map's forks. Each label
// leads to the address beside it, with no amount. Returns the fork's own address.
fn put_old_fork(edit bytes: List<u8>, arrows: [(u8, Size)]) -> Size {
  for (_, address) in arrows { bytes.put_le32(u32(2 * address + 1)) }
  for (label, _) in arrows { bytes.push(label) }
  bytes.extend([u8(arrows.size - 1), 4, 8])
  bytes.size
}

fn long_keys() -> WordMap {
  var builder = Builder()
  builder.add("a".repeat(long_size - 3), 1)
  builder.add("a".repeat(long_size - 2), 2)
  builder.add("a".repeat(long_size) + "b", 3)
  builder.finish()
}

fn old_long_keys() -> WordMap {
  // A key ends at this fork, and its arrow adds 1 on the way to the state before it.
  fork: [u8; 4] = [1, 'a', 0b1_0001_000, 17]
  sealed(concat(["WORDMAP", [1], "ba", fork, fork, "a".repeat(long_size - 3)]), 3, 1)
}

fn gives(edit search: Scan, key: [u8], number: u64, distance: Int) -> Bool {
  search.advance() and search.key == key and search.number == number and search.distance == distance
}

fn check_long_word(map: WordMap) {
  word = "a".repeat(long_size)
  is_quick = is_quicker_than(1s, () => {
    var search = map.search(word, 2)
    check(gives(edit search, word[2..], 2, 2), "a key that's two shorter is found")
    check(gives(edit search, word + "b", 3, 1), "a key that's one longer is found")
    check(not search.advance(), "no other long key is")
  })

  check(is_quick, "a search for a million characters takes under a second")
}

fn wide_characters() -> List<Text> {
  List.filled_by(end_character - first_character, i => {
    "{Char.of(u32(first_character + i)) else panic("that isn't a character")}"
  })
}

fn wide_keys() -> WordMap {
  var builder = Builder()
  all = wide_characters()
  for first in all {
    for second in all { builder.add("{first}{second}zzz", 0) }
  }

  builder.finish()
}

// Writes the states that lead to `next` by each of these rows, which rise and are all of one size.
fn put_old_rows(edit bytes: List<u8>, rows: [[u8]], next: Size) -> Size {
  max_depth 4  // A character has three bytes.

  if rows[0].is_empty() { return next }
  var arrows = List<(u8, Size)>()
  for group in rows.chunks_by(row => row[0]) {
    arrows.push((group[0][0], put_old_rows(edit bytes, group.map(row => row[1..]), next)))
  }

  put_old_fork(edit bytes, arrows)
}

fn old_wide_keys() -> WordMap {
  var bytes = concat(["WORDMAP", [1], "zzz"])
  all = wide_characters()
  for _ in 0..2 {
    _ = put_old_rows(edit bytes, all.map(text => text.bytes), bytes.size)
  }

  sealed(bytes, u64(all.size * all.size), 0)
}

fn check_wide_keys(map: WordMap) {
  check(map.size == 4_000_000 and map.get("一嗏zzz") == 0, "the map has four million keys")
  var search = map.search("abc", 2)
  check(not search.advance(), "a search that passes over them all gives nothing, and ends")

  var near = map.search("嗏一zzz", 1), count = 0
  while near.advance() { count += 1 }
  check(count == 1 + 2 * 1999 + 1, "a search finds each change of a character, and the swap")

  forged = with_size(map, 1)
  is_quick = is_quicker_than(1ms, () => {
    var cut_short = forged.search("abc", 2)
    check(not (cut_short.advance() catch _ { false }), "a search of a forged map gives nothing")
  })

  check(is_quick, "a size of 1 stops a search within a millisecond")
}

fn main() {
  check_long_word(long_keys())
  check_long_word(old_long_keys())
  check_wide_keys(wide_keys())
  check_wide_keys(old_wide_keys())
}
