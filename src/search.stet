// Finds the keys that are spelled nearly like a word, in a map of either version.
import ./descent { Descent, Step, judged }
import ./graph { Graph }
import ./query { Limit, Query }
import ./targets { BadState }
import ./version1/scan as old_scans

// A search was asked for with a limit other than 0, 1 or 2.
pub data BadLimit { limit: Int }

BadLimit is Shown {
  fn text(self) -> Text { "a search's limit has to be 0, 1 or 2, and not {@limit}" }
}

// A map of version 1 has every key read and measured.
type Source = current(Descent) | old_version(old_scans.Scan)

inline fn Source.step(edit self, query: Query) -> Step fails BadState {
  match edit self {
    :current(descent) => descent.step(query)
    :old_version(scan) => if scan.advance() {
      judged(scan.number, query.measure(scan.key))
    } else {
      :ended
    }
  }
}

pub type Search { pub readonly query: Query, source: Source }

pub fn begin(graph: Graph, take query: Query) -> Search {
  Search { query, source: :current(Descent(graph)) }
}

pub fn of_old(take scan: old_scans.Scan, take query: Query) -> Search {
  Search { query, source: :old_version(scan) }
}

// Moves to the next key that's within the limit, and returns its number and its distance.
pub fn Search.advance(edit self) -> (u64, Limit)? fails BadState {
  loop {
    match @source.step(@query) {
      :near(number, distance) => return (number, distance)
      :passed => {}
      :ended => return none
    }
  }
}

// This means something only after `advance` has found a key.
pub fn Search.key(self) -> [u8] {
  match @source {
    :current(descent) => descent.path
    :old_version(scan) => scan.key
  }
}
