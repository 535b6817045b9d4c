// Finds the keys that are spelled nearly like a word, in a map of either version.
import ./descent { Descent, Step, judged }
import ./graph { Graph }
import ./query { Limit, Query }
import ./scan { Allowance }
import ./targets { BadState }
import ./version1/scan as old_scans

// A search was asked for with a limit other than 0, 1 or 2.
pub data BadLimit { limit: Int }

BadLimit is Shown {
  fn text(self) -> Text { "a search's limit has to be 0, 1 or 2, and not {@limit}" }
}

// A map of version 1 has every key read and measured.
type Source = current(Descent) | old_version(old_scans.Scan)

inline fn Source.step(edit self, query: Query) -> Step fails BadState {
  match edit self {
    :current(descent) => descent.step(query)
    :old_version(scan) => if scan.advance() {
      judged(scan.number, query.measure(scan.key))
    } else {
      :ended
    }
  }
}

pub type Search {
  pub readonly query: Query,
  source: Source,
  // Each step gives or passes over a key that no other step does. So this limits the work, even if
  // nothing is near, and a map whose size is true never uses it up.
  allowance: Allowance,
}

internal fn begin(graph: Graph, take query: Query, allowance: Allowance) -> Search {
  Search { query, source: :current(Descent(graph)), allowance }
}

internal fn of_old(take scan: old_scans.Scan, take query: Query, allowance: Allowance) -> Search {
  Search { query, source: :old_version(scan), allowance }
}

// Moves to the next key that's within the limit, and returns its number and its distance.
pub fn Search.advance(edit self) -> (u64, Limit)? fails BadState {
  loop {
    step = @source.step(@query)
    if step is :ended { return none }
    if @allowance.keys == 0 { fail BadState { address: @allowance.address } }
    @allowance.keys -= 1
    if step is :near(number, distance) { return (number, distance) }
  }
}

// This means something only after `advance` has found a key.
pub fn Search.key(self) -> [u8] {
  match @source {
    :current(descent) => descent.path
    :old_version(scan) => scan.key
  }
}
