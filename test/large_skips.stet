// Times skips over a million keys, in maps of both versions.
import wordmap { Builder, Scan, WordMap }
import ./support/checks { check, least_time }
import ./support/forgery { forged_old }

const count = 1_000_000
const tries = 20

fn numbers() -> WordMap {
  var builder = Builder()
  for number in 0..count { builder.add(number.zero_pad(6), u64(number)) }
  builder.finish()
}

// A script can't use the plain builder of version 1. This map has a fork for each place, whose
// arrows all lead to the state just before it.
fn old_numbers() -> WordMap {
  var states = List<u8>()
  for place in 0..6 {
    for digit in 0..10 { states.put_le32(u32(digit * 10.pow(place))) }
    states.extend(concat(["0123456789", [9, 0b0_0100_000, 8]]))
  }

  WordMap.open(forged_old(states, count, 0))
}

fn check_step(edit scan: Scan, key: [u8], number: Int) {
  check(scan.advance() and scan.key == key and scan.number == u64(number), "a step gives its key")
}

fn check_thousands(take scan: Scan, keys: [Text]) {
  for i, key in keys {
    scan.skip_to(key)
    check_step(edit scan, key, 1000 * i + 999)
  }

  check(not scan.advance(), "the scan then ends")
}

fn check_skips(map: WordMap) {
  keys = List.filled_by(1000, i => (1000 * i + 999).zero_pad(6))
  by_ranges = least_time(tries, () => {
    for i, key in keys {
      var range = map.range(:including(key))
      check_step(edit range, key, 1000 * i + 999)
    }
  })

  by_skips = least_time(tries, () => check_thousands(map.scan(), keys))
  long_end = "9".repeat(100_000)
  before_long_end =
    least_time(tries, () => check_thousands(map.range(high: :excluding(long_end)), keys))

  by_catching_up = least_time(tries, () => {
    var scan = map.scan()
    for key in keys {
      check(scan.catch_up_to(key) and scan.key == key, "a scan catches up")
    }
  })

  to_the_last = least_time(tries, () => {
    for _ in keys {
      var scan = map.scan()
      scan.skip_to("999999")
      check_step(edit scan, "999999", 999_999)
    }
  })

  check(to_the_last < 1s, "a thousand skips to the last key take under a second")
  check(max(by_skips, to_the_last) < by_ranges * 3, "a skip takes about as long as a new range")
  check(by_catching_up < by_skips * 2, "catching up takes about as long as a skip and a step")
  check(before_long_end < by_ranges * 3, "a range's long end doesn't slow its skips")
}

// A search for an empty beginning has every key.
fn check_search(map: WordMap) {
  var search = map.search("", 0, is_unfinished: true)
  search.skip_to("999999")
  check_step(edit search, "999999", 999_999)
  check(not search.advance(), "a search that skips all its other keys then ends")
}

fn main() {
  for map in [numbers(), old_numbers()] {
    check_skips(map)
    check_search(map)
  }
}
