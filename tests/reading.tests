// Reads scans, and expects what has to hold of any of them.
import wordmap { BadState, Bound, Scan, WordMap }
import ./plain_map { Hit }
import ./samples { Pair }

pub fn scanned(take scan: Scan) -> List<Pair> {
  (take scan).map(entry => (entry.key, entry.number))
}

// Reads a search to its end, and expects it to stay there.
pub fn found(take search: Scan) -> List<Hit> {
  var hits = List<Hit>()
  while search.advance() { hits.push((search.key, search.number, search.distance)) }
  expect not search.advance()
  hits
}

// Expects a scan to fail at its next step, and then in the same way at whatever it's asked to do.
pub fn expect_failed(take scan: Scan) {
  has_key = scan.advance() catch failure { return expect_failing(scan, failure) }
  panic(if has_key { "the scan gave a key" } else { "the scan ended" })
}

fn expect_failing(take scan: Scan, failure: BadState) {
  for key in ["", "b", "e", "z"] {
    expect scan.advance() fails BadState { address: failure.address }
    expect scan.catch_up_to(key) fails BadState { address: failure.address }
    expect scan.skip_to(key) fails BadState { address: failure.address }
  }
}

pub fn expect_rising(keys: [List<u8>]) {
  for i in 1..keys.size { expect keys[i - 1] < keys[i] }
}

// A few bytes can honestly hold more keys than could ever be listed, so a forged map is only read
// for so many steps.
pub fn steps(count: Size) -> List<List<u8>?> { List.filled(count, none) }

// Skips to each key, and takes a step for each none, even after the end. Whatever the map's bytes
// are, the scan's keys have to rise, agree with lookups and be no more than its size, and a failure
// has to last. Returns the keys that were given, and whether it failed.
pub fn read_forged(map: WordMap, take scan: Scan, moves: [List<u8>?]) -> (List<Hit>, Bool) {
  var hits = List<Hit>(), skipped_to = List<u8>(), has_ended = false, has_failed = false
  for move in moves {
    {
      if move is some(key) {
        scan.skip_to(key)
        if skipped_to < key { skipped_to = key }
      } else if scan.advance() {
        expect not has_ended and skipped_to <= scan.key
        hits.push((scan.key, scan.number, scan.distance))
      } else {
        has_ended = true
      }
    } catch BadState(failure) {
      expect not has_ended
      expect_failing(scan, failure)
      has_failed = true
      break
    }
  }

  expect hits.size <= map.size
  expect_rising(hits.map(hit => hit.0))
  for (key, number, _) in hits { expect map.get(key) == number }
  (hits, has_failed)
}

// Reads a range of a forged map in that way, and expects its keys to stay inside it.
pub fn expect_sound_range(map: WordMap, low: [u8], high: [u8]?, moves: [List<u8>?]) {
  end: Bound = if high is some(key) { :excluding(key) } else { :unbounded }
  range = map.range(:including(low), end) catch _ { return }
  for (key, _, _) in read_forged(map, range, moves).0 {
    expect low <= key and not (high is some(edge) and edge <= key)
  }
}
