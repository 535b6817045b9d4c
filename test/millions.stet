// Checks the rules on millions of keys, far more than the other tests can afford.
import random
import wordmap { Builder, WordMap, merge }
import ./support/checks { check }

const count = 1_000_000

// Calls `visit` with the same irregular, rising keys and unordered numbers each time.
fn each_pair<E>(prefix: Str, visit: fn(Str, u64) fails E) fails E {
  var rng = random.new(7), id = 0
  for _ in 0..count {
    id += 1 + rng.below(1 << 24)
    visit("{prefix}{id.hex(12)}", u64(rng.below(1 << 40)))
  }
}

// Each prefix gets a copy of the pairs, with 1,000 more on each number than the copy before.
fn copies(prefixes: [Str], first_extra: u64) -> WordMap {
  var builder = Builder()
  for index, prefix in prefixes {
    each_pair(prefix, (key, number) => builder.add(key, number + first_extra + 1000 * u64(index)))
  }

  builder.finish()
}

fn main() {
  first = copies(["a"], 0)
  both = WordMap.open(copies(["a", "b"], 0).bytes)
  check(both.size == 2 * count, "every key is counted")

  // If even one state had been forgotten, it and those above it would be stored again. As it is,
  // only the root changes, from one label in a row to a fork of 12 bytes.
  check(both.bytes.size == first.bytes.size + 11, "a second copy of the endings takes no room")

  // This is the checksum that the map has when it's built on one core.
  checksum = both.bytes.load_le32(both.bytes.size - 4)
  check(checksum == 0xf414_f1a8, "any number of cores gives the same bytes")

  var scan = both.starting_with("b")
  each_pair("b", (key, number) => {
    check(both.get(key) == number + 1000, "a key gives back its number")
    check(scan.advance() and scan.key == key and scan.number == number + 1000, "a scan is in order")
  })

  check(not scan.advance(), "a scan ends")

  second = copies(["b"], 1000)
  merged = merge([second.scan(), first.scan(), both.scan()], (_, matches) => {
    check(matches.size == 2 and matches[0].number == matches[1].number, "a key's sources are found")
    matches[0].number
  })

  check(merged.bytes == both.bytes, "a merge gives the map that building would")
}
