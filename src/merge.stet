// Builds a map from a union, a run of keys at a time. One thread reads the next run while another
// builds from this one. The caller chooses the numbers in between, where it's free to wait.
import parallel
import ./builder { Builder }
import ./map { WordMap }
import ./scan { Scan }
import ./targets { BadState }
import ./union { Match, Tournament }

// A run ends once it has this many keys, or this many bytes or matches for each of them.
pub const run_keys = 8192
const run_bytes_per_key = 64
const run_matches_per_key = 4

// Where a key's text and matches end. They start where those of the key before it end.
type Ends { text: Size, matches: Size }

type Run {
  text: List<u8> = [],
  matches: List<Match> = [],
  // The first of these is for the start of the run.
  ends: List<Ends> = [],
  keys: ProofOnly<List<List<u8>>> = proof_only([]),
  // What comes after its keys.
  has_more: Bool = true,
  failure: BadState? = none,
}

inline fn Run.key(self, index: Int) -> [u8] { @text[@ends[index].text..@ends[index + 1].text] }

// Whether its keys rise, and each has a match.
spec fn Run.is_sound(self) -> Bool {
  @ends.size == @keys.size + 1 and every i, key in @keys {
    (start, end) = (@ends[i], @ends[i + 1])
    start.text <= end.text <= @text.size
      and key == @text[start.text..end.text]
      and (i == 0 or @keys[i - 1].less(key))
      and start.matches < end.matches <= @matches.size
  }
}

simd fn Run.refill(edit self, edit tournament: Tournament, most: Size) {
  require most > 0
  claim never panics
  claim @is_sound()
  claim every key: List<u8> {
    if (old tournament).is_past(key) and @keys.first() is some(first) { key.less(first) }
  }

  claim if @has_more { @keys.last() is some(last) and tournament.is_past(last) }

  @keys = proof_only([])
  @text.clear()
  @matches.clear()
  @ends.clear()
  @ends.push(Ends { text: 0, matches: 0 })
  while @ends.size <= most
      and @text.size / run_bytes_per_key < most
      and @matches.size / run_matches_per_key < most {
    invariant @is_sound() and @ends.last() == Ends { text: @text.size, matches: @matches.size }
    invariant if @keys.last() is some(last) {
      tournament.is_past(last)
    } else {
      identical(tournament, old tournament) and @text.is_empty() and @matches.is_empty()
    }

    invariant every key: List<u8> {
      if (old tournament).is_past(key) and @keys.first() is some(first) { key.less(first) }
    }

    spec start = @text.size
    @has_more = tournament.next(edit @text, edit @matches) catch failure {
      @failure = failure
      false
    }

    if not @has_more { return }
    @ends.push(Ends { text: @text.size, matches: @matches.size })
    @keys = proof_only(@keys + [@text[start..]])
  }
}

fn Run.add_to(self, edit merged: Builder, numbers: [u64?]) {
  proved require @is_sound() and numbers.size == @keys.size
  proved require @keys.is_empty() or merged.accepts(@keys[0])

  // A union's keys rise, whatever its maps' bytes are, so the builder refuses none of them.
  claim Builder.add never failed
  claim every key: List<u8> {
    if @keys.last() is some(last) and last.less(key) { merged.accepts(key) }
  }

  for index, chosen in numbers {
    invariant index == numbers.size or merged.accepts(@keys[index])
    invariant every key: List<u8> {
      if index > 0 and @keys[index - 1].less(key) { merged.accepts(key) }
    }

    number = chosen else continue
    merged.add(@key(index), number) catch _ { never }
  }
}

pub fn in_runs<E>(
  most: Size,
  take scans: List<Scan>,
  choose: fn([u8], [Match]) -> u64? fails E,
) -> WordMap fails BadState | E {
  require most > 0

  var tournament = Tournament(scans), merged = Builder()
  var run = Run {}, next = Run {}, numbers = List<u64?>()
  run.refill(edit tournament, most)
  loop {
    invariant run.is_sound() and (run.keys.is_empty() or merged.accepts(run.keys[0]))
    invariant if run.has_more { run.keys.last() is some(last) and tournament.is_past(last) }

    numbers.clear()
    for index in 0..run.ends.size - 1 {
      invariant numbers.size == index

      matches = run.matches[run.ends[index].matches..run.ends[index + 1].matches]
      numbers.push(choose(run.key(index), matches))
    }

    if run.failure is some(failure) { fail failure }
    if not run.has_more { break }
    _ = parallel.both_complete(
      () => run.add_to(edit merged, numbers),
      () => next.refill(edit tournament, most),
    )
    swap(edit run, edit next)
  }

  run.add_to(edit merged, numbers)
  merged.finish()
}
