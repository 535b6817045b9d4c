// Times the failures of scans, searches and merges of forged maps whose keys are enormous.
import crc
import wordmap { BadState, Scan, WordMap, merge }

fn check(holds: Bool, rule: Str) {
  if not holds { panic("this doesn't hold: {rule}") }
}

// It's the best of a few tries, since other scripts run beside this one.
fn is_quicker_than<E>(most: Duration, work: fn() fails E) -> Bool fails E {
  for _ in 0..5 {
    start = Clock.monotonic()
    work()
    if Clock.monotonic() - start < most { return true }
  }

  false
}

// The root has an arrow for each byte, and all lead to one chain of pieces. Each of those is only a
// link, and has the 256 bytes before it as its labels.
fn forged(count: Size) -> WordMap {
  var pieces = List.filled(256, u8('x')), tail = u64(0)
  for _ in 0..count {
    (address, width) = (pieces.size, (67 - tail.leading_zeros()).ceil_div(8))
    pieces.extend((8 * tail + u64(width - 1)).le_bytes()[..width])
    tail = u64(2048 * address + 4 * 255 + 3)
  }

  var bytes = concat(["WORDMAP", [2, 7, 255]])
  for label in 0..256 { bytes.push(u8(label)) }
  for _ in 0..256 { bytes.put_le64(tail) }
  pieces_start = u64(bytes.size)
  bytes.append(pieces)
  for field in [pieces_start, 1024 * (pieces_start - 8) + 1, 256, 0] { bytes.put_le64(field) }
  bytes.put_le32(crc.crc32c(0, bytes))
  WordMap.open(bytes)
}

fn check_fails(take scan: Scan) {
  for _ in 0..2 {
    _ = scan.advance() catch BadState(_) { continue }
    check(false, "each step fails")
  }
}

fn check_all_fail(map: WordMap) {
  check_fails(map.scan())
  check_fails(map.search("", 0, is_unfinished: true))
  _ = merge([map.scan()], (_, matches) => matches[0].number) catch BadState(_) { return }
  check(false, "a merge fails")
}

fn main() {
  // These maps take 1 MB and 20 MB, and their keys would take 51 MB and 1 GB.
  for count in [200_000, 4_000_000] {
    map = forged(count)
    check(is_quicker_than(1s, () => check_all_fail(map)), "they all fail within a second")
  }
}
