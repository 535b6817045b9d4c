// Builds a map from a union, a run of keys at a time. One thread reads the next run while another
// builds from this one. The caller chooses the numbers in between, where it's free to wait.
import parallel
import ./builder { Builder }
import ./map { WordMap }
import ./scan { Scan }
import ./targets { BadState }
import ./union { Match, Tournament }

// A run ends once it has this many keys, or this many bytes or matches for each of them.
pub const run_keys = 8192
const run_bytes_per_key = 64
const run_matches_per_key = 4

// Where a key's text and matches end. They start where those of the key before it end.
type Ends { text: Size, matches: Size }

type Run {
  text: List<u8> = [],
  matches: List<Match> = [],
  // The first of these is for the start of the run.
  ends: List<Ends> = [],
  // What comes after its keys.
  has_more: Bool = true,
  failure: BadState? = none,
}

inline fn Run.key(self, index: Int) -> [u8] { @text[@ends[index].text..@ends[index + 1].text] }

simd fn Run.refill(edit self, edit tournament: Tournament, most: Size) {
  @text.clear()
  @matches.clear()
  @ends.clear()
  @ends.push(Ends { text: 0, matches: 0 })
  while @ends.size <= most
      and @text.size / run_bytes_per_key < most
      and @matches.size / run_matches_per_key < most {
    @has_more = tournament.next(edit @text, edit @matches) catch failure {
      @failure = failure
      false
    }

    if not @has_more { return }
    @ends.push(Ends { text: @text.size, matches: @matches.size })
  }
}

fn Run.add_to(self, edit merged: Builder, numbers: [u64?]) {
  for index, chosen in numbers {
    number = chosen else continue
    merged.add(@key(index), number) catch _ { panic("a union gave its keys out of order") }
  }
}

pub fn in_runs<E>(
  most: Size,
  take scans: List<Scan>,
  choose: fn([u8], [Match]) -> u64? fails E,
) -> WordMap fails BadState | E {
  require most > 0

  var tournament = Tournament(scans), merged = Builder()
  var run = Run {}, next = Run {}, numbers = List<u64?>()
  run.refill(edit tournament, most)
  loop {
    numbers.clear()
    for index in 0..run.ends.size - 1 {
      matches = run.matches[run.ends[index].matches..run.ends[index + 1].matches]
      numbers.push(choose(run.key(index), matches))
    }

    if run.failure is some(failure) { fail failure }
    if not run.has_more { break }
    _ = parallel.both_complete(
      () => run.add_to(edit merged, numbers),
      () => next.refill(edit tournament, most),
    )
    swap(edit run, edit next)
  }

  run.add_to(edit merged, numbers)
  merged.finish()
}
