// Times skips over a million keys, in maps of both versions.
import crc
import wordmap { Builder, Scan, WordMap }

const count = 1_000_000

fn check(holds: Bool, rule: Str) {
  if not holds { panic("this doesn't hold: {rule}") }
}

// It's the best of a few tries, since other scripts run beside this one.
fn least_time<E>(work: fn() fails E) -> Duration fails E {
  var least = 1h
  for _ in 0..20 {
    start = Clock.monotonic()
    work()
    least = min(least, Clock.monotonic() - start)
  }

  least
}

fn numbers() -> WordMap {
  var builder = Builder()
  for number in 0..count { builder.add(number.zero_pad(6), u64(number)) }
  builder.finish()
}

// A script can't use the plain builder of version 1. This map has a fork for each place, whose
// arrows all lead to the state just before it.
fn old_numbers() -> WordMap {
  var bytes = concat(["WORDMAP", [1]])
  for place in 0..6 {
    for digit in 0..10 { bytes.put_le32(u32(digit * 10.pow(place))) }
    bytes.extend(concat(["0123456789", [9, 0b0_0100_000, 8]]))
  }

  bytes.put_le64(count)
  bytes.put_le64(0)
  bytes.put_le32(crc.crc32c(0, bytes))
  WordMap.open(bytes)
}

fn check_step(edit scan: Scan, key: [u8], number: Int) {
  check(scan.advance() and scan.key == key and scan.number == u64(number), "a step gives its key")
}

fn check_thousands(take scan: Scan, keys: [Text]) {
  for i, key in keys {
    scan.skip_to(key)
    check_step(edit scan, key, 1000 * i + 999)
  }

  check(not scan.advance(), "the scan then ends")
}

fn check_skips(map: WordMap) {
  keys = List.filled_by(1000, i => (1000 * i + 999).zero_pad(6))
  by_ranges = least_time(() => {
    for i, key in keys {
      var range = map.range(:including(key))
      check_step(edit range, key, 1000 * i + 999)
    }
  })

  by_skips = least_time(() => check_thousands(map.scan(), keys))
  long_end = "9".repeat(100_000)
  before_long_end = least_time(() => check_thousands(map.range(high: :excluding(long_end)), keys))

  by_catching_up = least_time(() => {
    var scan = map.scan()
    for key in keys {
      check(scan.catch_up_to(key) and scan.key == key, "a scan catches up")
    }
  })

  to_the_last = least_time(() => {
    for _ in keys {
      var scan = map.scan()
      scan.skip_to("999999")
      check_step(edit scan, "999999", 999_999)
    }
  })

  check(to_the_last < 1s, "a thousand skips to the last key take under a second")
  check(max(by_skips, to_the_last) < by_ranges * 3, "a skip takes about as long as a new range")
  check(by_catching_up < by_skips * 2, "catching up takes about as long as a skip and a step")
  check(before_long_end < by_ranges * 3, "a range's long end doesn't slow its skips")
}

// A search for an empty beginning has every key.
fn check_search(map: WordMap) {
  var search = map.search("", 0, is_unfinished: true)
  search.skip_to("999999")
  check_step(edit search, "999999", 999_999)
  check(not search.advance(), "a search that skips all its other keys then ends")
}

fn main() {
  for map in [numbers(), old_numbers()] {
    check_skips(map)
    check_search(map)
  }
}
