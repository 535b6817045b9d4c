// Times searches for a very long word, and of millions of keys, in maps of both versions.
import wordmap { Builder, Scan, WordMap }
import ./support/checks { check, least_time }
import ./support/forgery { forged_old, header_size, with_size }

const long_size = 1_000_000

// There are 2,000 characters from the first of these up to the second.
const first_character = 0x4e00
const end_character = 0x55d0

// A script can't use the plain builder of version 1, so this writes such a map's forks. Each label
// leads to the address beside it, with no amount. Returns the fork's own address.
fn put_old_fork(edit states: List<u8>, arrows: [(u8, Size)]) -> Size {
  for (_, address) in arrows { states.put_le32(u32(2 * address + 1)) }
  for (label, _) in arrows { states.push(label) }
  states.extend([u8(arrows.size - 1), 4, 8])
  header_size + states.size
}

fn long_keys() -> WordMap {
  var builder = Builder()
  builder.add("a".repeat(long_size - 3), 1)
  builder.add("a".repeat(long_size - 2), 2)
  builder.add("a".repeat(long_size) + "b", 3)
  builder.finish()
}

fn old_long_keys() -> WordMap {
  // A key ends at this fork, and its arrow adds 1 on the way to the state before it.
  fork: [u8; 4] = [1, 'a', 0b1_0001_000, 17]
  WordMap.open(forged_old(concat(["ba", fork, fork, "a".repeat(long_size - 3)]), 3, 1))
}

fn gives(edit search: Scan, key: [u8], number: u64, distance: Int) -> Bool {
  search.advance() and search.key == key and search.number == number and search.distance == distance
}

fn check_long_word(map: WordMap) {
  word = "a".repeat(long_size)
  time = least_time(5, () => {
    var search = map.search(word, 2)
    check(gives(edit search, word[2..], 2, 2), "a key that's two shorter is found")
    check(gives(edit search, word + "b", 3, 1), "a key that's one longer is found")
    check(not search.advance(), "no other long key is")
  })

  check(time < 1s, "a search for a million characters takes under a second")
}

fn wide_characters() -> List<Text> {
  List.filled_by(end_character - first_character, i => {
    "{Char.of(u32(first_character + i)) else panic("that isn't a character")}"
  })
}

fn wide_keys() -> WordMap {
  var builder = Builder()
  all = wide_characters()
  for first in all {
    for second in all { builder.add("{first}{second}zzz", 0) }
  }

  builder.finish()
}

// Writes the states that lead to `next` by each of these rows, which rise and are all of one size.
fn put_old_rows(edit states: List<u8>, rows: [[u8]], next: Size) -> Size {
  max_depth 4  // A character has three bytes.

  if rows[0].is_empty() { return next }
  var arrows = List<(u8, Size)>()
  for group in rows.chunks_by(row => row[0]) {
    arrows.push((group[0][0], put_old_rows(edit states, group.map(row => row[1..]), next)))
  }

  put_old_fork(edit states, arrows)
}

fn old_wide_keys() -> WordMap {
  var states = copy "zzz".bytes
  all = wide_characters()
  for _ in 0..2 {
    _ = put_old_rows(edit states, all.map(text => text.bytes), header_size + states.size)
  }

  WordMap.open(forged_old(states, u64(all.size * all.size), 0))
}

fn check_wide_keys(map: WordMap) {
  check(map.size == 4_000_000 and map.get("一嗏zzz") == 0, "the map has four million keys")
  var search = map.search("abc", 2)
  check(not search.advance(), "a search that passes over them all gives nothing, and ends")

  var near = map.search("嗏一zzz", 1), count = 0
  while near.advance() { count += 1 }
  check(count == 1 + 2 * 1999 + 1, "a search finds each change of a character, and the swap")

  cramped = with_size(map, 1)
  time = least_time(5, () => {
    var cut_short = cramped.search("abc", 2)
    check(not (cut_short.advance() catch _ { false }), "a search of a forged map gives nothing")
  })

  check(time < 1ms, "a size of 1 stops a search within a millisecond")
}

fn main() {
  check_long_word(long_keys())
  check_long_word(old_long_keys())
  check_wide_keys(wide_keys())
  check_wide_keys(old_wide_keys())
}
