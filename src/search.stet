// Finds the keys that are spelled nearly like a word, in a map of either version.
import ./bad_state { BadState }
import ./descent { Descent, Step, judged }
import ./graph { Graph }
import ./limits { Countdown }
import ./query { Limit, Query }
import ./version1/scan as old_scans

// A search was asked for with a limit other than 0, 1 or 2.
pub data BadLimit { limit: Int }

BadLimit is Shown {
  fn text(self) -> Text { "a search's limit has to be 0, 1 or 2, and not {@limit}" }
}

// A map of version 1 has every key read and measured.
type Source = version_1(old_scans.Scan) | version_2(Descent)

spec fn Source.is_sound(self, query: Query) -> Bool {
  not (self is :version_2(descent) and not descent.is_sound(query))
}

spec fn Source.is_ahead(self, key: [u8]) -> Bool {
  match self {
    :version_2(descent) => descent.is_ahead(key)
    :version_1(scan) => scan.may_give(key)
  }
}

spec fn Source.graph(self) -> Graph? {
  if self is :version_2(descent) { descent.graph } else { none }
}

inline fn Source.step(edit self, query: Query) -> Step fails BadState {
  match edit self {
    :version_2(descent) => descent.step(query)
    :version_1(scan) => if scan.advance() {
      judged(scan.number, query.measure(scan.key))
    } else {
      :ended
    }
  }
}

pub type Search {
  pub readonly query: Query,
  source: Source,
  // Each step gives or passes over a key that no other step does. So this limits the work, even if
  // nothing is near, and a map whose size is true never uses it up.
  tries: Countdown,
  // The keys before this have been skipped. They're still read, but not given.
  low: List<u8> = [],
}

// This holds until it fails.
pub spec fn Search.is_sound(self) -> Bool { @source.is_sound(@query) }

// How many more keys it may give or pass over.
pub spec fn Search.keys_left(self) -> Int { @tries.left }

pub spec fn Search.is_old(self) -> Bool { @source.graph() is none }

// Whether a key is within the limit, and the search hasn't passed it.
pub spec fn Search.may_give(self, key: [u8]) -> Bool {
  opaque
  @source.is_ahead(key) and not key.less(@low) and @query.distance_to(key) is not none
}

// The number that a lookup finds for a key, if the search has still to give that key. This leaves
// out maps of version 1.
pub spec fn Search.owed(self, key: [u8]) -> Int? {
  opaque
  if @may_give(key) and @source.graph() is some(graph) { graph.number_of(key) } else { none }
}

internal fn begin(graph: Graph, take query: Query, tries: Countdown) -> Search {
  claim result.is_sound() and not result.is_old() and result.query == old query
  claim result.keys_left() == tries.left
  claim every key: List<u8> {
    if result.query.distance_to(key) is none {
      not result.may_give(key) and result.owed(key) is none
    } else {
      result.owed(key) == graph.number_of(key)
    }
  }

  Search { query, source: :version_2(Descent(graph)), tries }
}

internal fn of_old(take scan: old_scans.Scan, take query: Query, tries: Countdown) -> Search {
  claim result.is_sound() and result.is_old() and result.query == old query
  claim result.keys_left() == tries.left

  Search { query, source: :version_1(scan), tries }
}

// Moves to the next key that's within the limit, and returns its number and its distance.
internal fn Search.advance(edit self) -> (u64, Limit)? fails BadState {
  proved require @is_sound()
  claim never panics
  claim terminates
  claim @query == old @query

  // Each step is paid for, but for the one at which it ends or fails.
  claim Source.step.calls.size
    <= (old self).keys_left() - @keys_left() + Int(fails or result is none)
  claim if succeeds { @is_sound() and @is_old() == (old self).is_old() }
  claim if succeeds and result is some((number, distance)) {
    (old self).may_give(@key())
      and @query.distance_to(@key()) == distance
      and (@is_old() or (old self).owed(@key()) == number)
  }

  // Only later keys are left, and it skipped none that it owed.
  claim if succeeds {
    every key: List<u8> {
      if result is not none and @key().less(key) {
        @owed(key) == (old self).owed(key) and (not @may_give(key) or (old self).may_give(key))
      } else {
        not @may_give(key)
          and @owed(key) is none
          and ((old self).owed(key) is none or (result is not none and key == @key()))
      }
    }
  }

  loop {
    decreases @tries.left
    invariant Source.step.calls.size == (old self).keys_left() - @keys_left()
    invariant @query == old @query and @is_sound() and @source.graph() == (old @source).graph()
    invariant every key: List<u8> {
      @owed(key) == (old self).owed(key) and (not @may_give(key) or (old self).may_give(key))
    }

    step = @source.step(@query)
    if step is :ended { return none }
    @tries.count_one()
    if step is :near(number, distance) and not @key().less(@low) { return (number, distance) }
  }
}

// Leaves out the keys before `low`.
internal fn Search.skip_to(edit self, low: [u8]) {
  claim identical(self, Search { ..old self, low: @low })
  claim every key: List<u8> {
    @may_give(key) == ((old self).may_give(key) and not key.less(low))
      and @owed(key) == if key.less(low) { none } else { (old self).owed(key) }
  }

  if @low.less(low) { @low = copy low }
}

// This means something only after `advance` has found a key.
pub fn Search.key(self) -> [u8] {
  match @source {
    :version_2(descent) => descent.path
    :version_1(scan) => scan.key
  }
}
