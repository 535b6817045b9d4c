// Builds a map from a union, a run of keys at a time. One thread reads the next run while another
// builds from this one. The caller chooses the numbers in between, where it's free to wait.
import parallel
import ./bad_state { BadState }
import ./builder { Builder, too_many_keys }
import ./entries { Entry, number_in }
import ./map { WordMap }
import ./scan { Scan }
import ./union { Match, Tournament }

part proofs/merge

// A run ends once it has this many keys, or this many bytes or matches for each of them.
pub const run_keys = 8192
const run_bytes_per_key = 64
const run_matches_per_key = 4

// Where a key's text and matches end. They start where those of the key before it end.
type Ends { text: Size, matches: Size }

type Run {
  text: List<u8> = [],
  matches: List<Match> = [],
  // The first of these is for the start of the run.
  ends: List<Ends> = [],
  offers: ProofOnly<List<Offer>> = proof_only([]),
  // What comes after its keys.
  has_more: Bool = true,
  failure: BadState? = none,
}

// A key of the union, as it's put to the caller.
pub spec data Offer { key: List<u8>, matches: List<Match> }

// All that the caller was offered, and the keys that it chose a number for.
pub spec data Choices { offers: List<Offer>, kept: List<Entry> }

// The number that a scan was said to have for a key, if any.
spec fn offered(offers: [Offer], source: Int, key: [u8]) -> Int? {
  last = offers.last() else return none
  if last.key == key and last.matches.first_where(found => found.source == source) is some(found) {
    return offered(offers[..offers.size - 1], source, key) else Int(found.number)
  }

  offered(offers[..offers.size - 1], source, key)
}

// Whether a scan has still to give this key. One of version 1 may have any key.
pub spec fn is_in_any(scans: [Scan], key: [u8]) -> Bool {
  any scan in scans { scan.is_old() or scan.owed(key) is not none }
}

inline fn Run.key(self, index: Int) -> [u8] { @text[@ends[index].text..@ends[index + 1].text] }

// The scans that a merge began with, and what the earlier runs took from them.
spec data History { scans: List<Scan>, offers: List<Offer> }

simd fn Run.refill(edit self, edit tournament: Tournament, most: Size, past: ProofOnly<History>) {
  require most > 0
  proved require accounts_for(past.scans, past.offers, tournament)
  claim never panics
  claim terminates
  claim @is_sound() and @leads_to(tournament, past)
  claim every key: List<u8> {
    if (old tournament).is_past(key) and @offers.first() is some(first) { key.less(first.key) }
  }

  @offers = proof_only([])
  @text.clear()
  @matches.clear()
  @ends.clear()
  @ends.push(Ends { text: 0, matches: 0 })
  while @ends.size <= most
      and @text.size / run_bytes_per_key < most
      and @matches.size / run_matches_per_key < most {
    // Each key that the tournament no longer owes has been offered.
    invariant accounts_for(past.scans, past.offers + @offers, tournament)
    invariant @is_sound() and @ends.last() == Ends { text: @text.size, matches: @matches.size }
    invariant if @offers.last() is some(last) {
      tournament.is_past(last.key)
    } else {
      identical(tournament, old tournament) and @text.is_empty() and @matches.is_empty()
    }

    spec (start, before) = (@ends[@offers.size], tournament)
    @has_more = tournament.next(edit @text, edit @matches) catch failure {
      @failure = failure
      false
    }

    if not @has_more { return }
    @ends.push(Ends { text: @text.size, matches: @matches.size })
    spec offer = Offer { key: @text[start.text..], matches: @matches[start.matches..] }
    proof offer_one(past.scans, past.offers + @offers, before, tournament, offer)
    @offers = proof_only(@offers + [offer])
  }
}

fn Run.add_to(self, edit merged: Builder, numbers: [u64?]) {
  proved require @is_sound() and numbers.size == @offers.size
  proved require @offers.is_empty() or merged.accepts(@offers[0].key)
  claim never panics except [too_many_keys]
  claim merged.entries() == (old merged).entries() + kept(@offers, numbers)
  claim every key: List<u8> {
    if @offers.last() is some(last) and last.key.less(key) { merged.accepts(key) }
  }

  for index, chosen in numbers {
    invariant merged.entries() == (old merged).entries() + kept(@offers, numbers[..index])
    invariant index == numbers.size or merged.accepts(@offers[index].key)
    invariant every key: List<u8> {
      if index > 0 and @offers[index - 1].key.less(key) { merged.accepts(key) }
    }

    // A union's keys rise, whatever its maps' bytes are, so the builder refuses none of them.
    number = chosen else continue
    merged.add(@key(index), number) catch _ { never }
  }
}

pub fn in_runs<E>(
  most: Size,
  take scans: List<Scan>,
  choose: fn([u8], [Match]) -> u64? fails E,
  secret: u64,
) -> (WordMap, ProofOnly<Choices>) fails BadState | E {
  require most > 0

  // The caller is offered each key and number that a scan owed, and no other.
  claim if succeeds {
    every source, scan in old scans {
      every key: List<u8> {
        scan.is_old() or offered(result.1.offers, source, key) == scan.owed(key)
      }
    }
  }

  // The new map has just the keys that the caller kept, with the numbers that it chose.
  claim if succeeds { result.0.is_sealed(result.1.kept.size) }
  claim if succeeds {
    every key: List<u8> { result.0.number_of(key) == number_in(result.1.kept, key) }
  }

  // Whatever the caller chooses, the new map has no key that wasn't in a scan.
  claim if succeeds {
    every key: List<u8> { result.0.number_of(key) is none or is_in_any(old scans, key) }
  }

  spec var past = History { scans, offers: [] }
  spec var chosen = List<Entry>()
  var tournament = Tournament(scans), merged = Builder(secret)
  var run = Run {}, next = Run {}, numbers = List<u64?>()
  run.refill(edit tournament, most, proof_only(past))
  loop {
    invariant run.is_sound() and run.leads_to(tournament, past) and identical(past.scans, old scans)
    invariant merged.entries() == chosen
      and (run.offers.is_empty() or merged.accepts(run.offers[0].key))
    invariant every key: List<u8> { number_in(chosen, key) is none or is_in_any(past.scans, key) }

    spec earlier = past.offers
    numbers.clear()
    for index in 0..run.ends.size - 1 {
      invariant numbers.size == index and identical(past.scans, old scans)
      invariant past.offers == earlier + run.offers[..index]
      invariant chosen == merged.entries() + kept(run.offers, numbers)
      invariant run.failure is not none or every other: List<u8> {
        number_in(chosen, other) is none or is_in_any(past.scans, other)
      }

      key = run.key(index)
      matches = run.matches[run.ends[index].matches..run.ends[index + 1].matches]
      choice = choose(key, matches)
      numbers.push(choice)
      spec past = History { ..past, offers: past.offers + [Offer { key, matches }] }
      spec chosen = if choice is some(number) { chosen + [Entry { key, number }] } else { chosen }
    }

    if run.failure is some(failure) { fail failure }
    if not run.has_more { break }
    so_far: ProofOnly<History> = proof_only(past)
    _ = parallel.both_complete(
      () => run.add_to(edit merged, numbers),
      () => next.refill(edit tournament, most, so_far),
    )
    swap(edit run, edit next)
  }

  run.add_to(edit merged, numbers)
  (merged.finish(), proof_only(Choices { offers: past.offers, kept: chosen }))
}
