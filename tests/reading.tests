// Reads scans, and expects what has to hold of any of them.
import wordmap { Scan }
import ./plain_map { Hit }
import ./samples { Pair }

pub fn scanned(take scan: Scan) -> List<Pair> {
  (take scan).map(entry => (entry.key, entry.number))
}

// Reads a search to its end, and expects it to stay there.
pub fn found(take search: Scan) -> List<Hit> {
  var hits = List<Hit>()
  while search.advance() { hits.push((search.key, search.number, search.distance)) }
  expect not search.advance()
  hits
}
