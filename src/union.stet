// Reads several scans as one, by a tournament between their keys.
import ./bad_state { BadState }
import ./order
import ./query { Query }
import ./scan { Scan }

part proofs/union

// A scan that has the union's key, by its position in the list of scans, and its number for the
// key.
pub data Match { source: Size, number: u64 }

// A scan's position in the list, and its key's first 16 bytes as big-endian numbers, padded with
// zeros. Those decide most games without a look at the keys.
type Player { high: u64, low: u64, source: Int }

// It stands for a scan that has ended, and loses to any other.
const ended = Player { high: u64.max_value(), low: u64.max_value(), source: -1 }

internal type Tournament {
  scans: List<Scan>,
  // Each scan that hasn't ended is at a key that hasn't been given yet. The first of these has the
  // least. The others are a tree, in which the one at i lost the game between the winners from 2i
  // and 2i + 1. Scan s comes in at `scans.size + s`.
  players: List<Player>,
  // The scan that won at each place in that tree.
  winners: ProofOnly<List<Int>>,
}
  claim @has_failed() or is_sound(@scans, @players, @winners)

internal spec fn Tournament.size(self) -> Int { @scans.size }

internal spec fn Tournament.has_failed(self) -> Bool {
  @players.first() is some(first) and @scans.get(first.source) is some(scan) and scan.has_failed()
}

// Whether the next key that it gives, if there's one, comes after this key.
internal spec fn Tournament.is_past(self, key: [u8]) -> Bool {
  @has_failed()
    or not (@players.first() is some(first)
      and @scans.get(first.source) is some(scan)
      and not key.less(scan.key))
}

// Whether there's such a scan, and it isn't of a map of version 1.
internal spec fn Tournament.is_of_version_2(self, source: Int) -> Bool {
  @scans.get(source) is some(scan) and not scan.is_old()
}

// A scan's number for a key, if that's still to be given.
internal spec fn Tournament.owed(self, source: Int, key: [u8]) -> Int? {
  scan = @scans.get(source) else return none
  if @winners.get(@scans.size + source) == source and key == scan.key {
    Int(scan.number)
  } else {
    scan.owed(key)
  }
}

// What each scan is looking for, if it's a search.
internal spec fn queries_of(scans: [Scan]) -> [Query?] { scans.map(scan => scan.query()) }

internal spec fn Tournament.queries(self) -> [Query?] { queries_of(@scans) }

internal spec fn Tournament.is_settled(self) -> Bool {
  every source in 0..@size() {
    every key: List<u8> { @owed(source, key) is none }
  }
}

internal spec fn Tournament.owes_all_of(self, scans: [Scan]) -> Bool {
  @size() == scans.size and every source, scan in scans {
    @is_of_version_2(source) != scan.is_old()
      and every key: List<u8> { scan.is_old() or @owed(source, key) == scan.owed(key) }
  }
}

// Whether there's a match, and each is of a later scan than the one before it.
internal spec fn are_in_order(matches: [Match], scan_count: Int) -> Bool {
  not matches.is_empty() and every i, found in matches {
    found.source < scan_count and (i == 0 or matches[i - 1].source < found.source)
  }
}

// Whether what it owed is these matches of a key, and then what it still owes.
internal spec fn Tournament.has_the_rest_of(
  self,
  before: Tournament,
  given: [u8],
  matches: [Match],
) -> Bool {
  (every found in matches {
    if before.is_of_version_2(found.source) { before.owed(found.source, given) == found.number }
  })
    and every source in 0..@size() {
      @is_of_version_2(source) == before.is_of_version_2(source)
        and if before.is_of_version_2(source) {
          (before.owed(source, given) is none or any found in matches { found.source == source })
            and every key: List<u8> {
              if given.less(key) {
                @owed(source, key) == before.owed(source, key)
              } else {
                @owed(source, key) is none and (key == given or before.owed(source, key) is none)
              }
            }
        } else {
          true
        }
    }
}

// A scan that has already been advanced goes on from its next key.
internal fn Tournament.new(take scans: List<Scan>) -> Tournament fails BadState {
  claim never panics
  claim terminates
  claim if succeeds {
    result.owes_all_of(old scans) and result.queries() == queries_of(old scans)
  }

  count = scans.size
  var winners = List.filled(2 * max(count, 1), ended), players = List.filled(max(count, 1), ended)
  spec var sources = range_list(0, winners.size).map(_ => ended.source)
  for source in 0..count {
    invariant sources.size == winners.size and every place, winner in winners {
      winner.source == sources[place] and winner.source < source and winner.is_in(scans)
    }

    invariant queries_of(scans) == queries_of(old scans)
    invariant every done in 0..source {
      enters_as(scans[done], done, sources[count + done])
        and scans[done].has_the_rest_of((old scans)[done], sources[count + done] == done)
    }

    winners[count + source] = next_player(edit scans[source], source)
    spec sources = sources.with_item_at(count + source, winners[count + source].source)
  }

  spec entries = sources
  for game in reverse 1..count {
    invariant sources.size == winners.size
      and every place, winner in winners { winner.source == sources[place] and winner.is_in(scans) }
    invariant every place in count..2 * count { sources[place] == entries[place] }
    invariant every player in players { player.is_in(scans) }
    invariant every done in game..count { is_fair(scans, sources, done, players[done].source) }

    (a, b) = (winners[2 * game], winners[2 * game + 1])
    (winners[game], players[game]) = if beats(scans, a, b) { (a, b) } else { (b, a) }
    spec sources = sources.with_item_at(game, winners[game].source)
  }

  players[0] = winners[1]
  Tournament { scans, players, winners: proof_only(sources) }
}

// Appends the next key to `text` and its matches to `matches`, or returns false if there's none.
// Once it has failed it always does, since the scan that failed stays first.
internal inline fn Tournament.next(
  edit self,
  edit text: List<u8>,
  edit matches: List<Match>,
) -> Bool fails BadState {
  claim never panics
  claim terminates
  claim text.starts_with(old text)
    and matches.starts_with(old matches)
    and @size() == (old self).size()
  claim if fails { @has_failed() } else { not (old self).has_failed() }
  claim if succeeds and not result { identical(self, old self) and @is_settled() }
  claim @queries() == (old self).queries()

  claim if succeeds and result {
    given = text[old text.size..]
    @is_past(given) and every key: List<u8> {
      if (old self).is_past(key) { key.less(given) }
    }
  }

  claim every found in matches[old matches.size..] { found.source < @size() }
  claim if succeeds and result { are_in_order(matches[old matches.size..], @size()) }
  claim if succeeds and result {
    @has_the_rest_of(old self, text[old text.size..], matches[old matches.size..])
  }

  first = @players[0]
  proof if not @has_failed() { first_leads(@scans, @players, @winners) }
  if first.source == ended.source { return false }
  start = text.size
  text.extend(@scans[first.source].key)
  spec given = @scans[first.source].key
  spec var found = List<Match>()

  var winner = first
  loop {
    decreases @scans.size - winner.source
    invariant @queries() == (old self).queries()
    invariant matches == old matches + found
      and (found.is_empty() or are_in_order(found, winner.source))
    invariant if (old self).has_failed() {
      @has_failed()
    } else {
      is_sound(@scans, @players, @winners)
        and @scans[winner.source].key == given
        and @has_taken(old self, given, winner.source, found)
    }

    source = winner.source
    spec before = self
    matches.push(Match { source, number: @scans[source].number })
    spec found = found + [Match { source, number: @scans[source].number }]
    winner = @replace_first()
    proof took_one(old self, before, self, given, found)
    prove order.has_first_words(given, first.high, first.low) and winner.is_in(@scans)
    if not is_tied(winner, first) or winner.source == ended.source { break }
    if @scans[winner.source].key != text[start..] { break }
  }

  proof took_all(old self, self, given, found)
  prove text[old text.size..] == given and matches[old matches.size..] == found
  true
}

// Moves the first scan on, plays its games again, and returns the player that's first then.
inline fn Tournament.replace_first(edit self) -> Player fails BadState {
  proved require @players.size > 0 and 0 <= @players[0].source < @scans.size
  claim never panics
  claim terminates
  claim @scans.size == old @scans.size and @queries() == (old self).queries()
  claim if fails {
    @has_failed()
  } else {
    not (old self).has_failed()
      and is_sound(@scans, @players, @winners)
      and result == @players[0]
      and @has_moved_first_of(old self)
  }

  source = @players[0].source
  var winner = next_player(edit @scans[source], source), place = @scans.size + source
  proof first_leads(old @scans, @players, @winners)
  proof reopen(old @scans, @scans, @players, @winners)
  proof enter(@scans, @players, @winners, place, winner.source)
  @winners = proof_only(@winners.with_item_at(place, winner.source))
  spec entries = @winners

  // Who wins can't be predicted, so the two are exchanged by a mask and not by a branch.
  while place > 1 {
    // Every game is settled but those above this place.
    invariant is_open_above(@scans, @players, @winners, place)
    invariant 1 <= place < @winners.size
      and @winners.size == 2 * @scans.size
      and @winners[place] == winner.source
    invariant winner.is_in(@scans)
      and every game in 1..@players.size { @players[game].is_in(@scans) }
    invariant every entry in @scans.size..@winners.size { @winners[entry] == entries[entry] }

    spec players = @players
    edit loser = @players[place >> 1]
    if_beaten = -Int(beats(@scans, loser, winner))
    exchange(edit loser, edit winner, if_beaten)
    proof play(@scans, players, @winners, place, winner.source, loser)
    place >>= 1
    @winners = proof_only(@winners.with_item_at(place, winner.source))
  }

  @players[0] = winner
  prove are_fair(@scans, @players, @winners)
  winner
}

inline fn exchange(edit a: Player, edit b: Player, mask: Int) {
  claim if mask == 0 { a == old a and b == old b }
  claim if mask == -1 { a == old b and b == old a }

  high = (a.high ^ b.high) & u64.wrap(mask)
  low = (a.low ^ b.low) & u64.wrap(mask)
  source = (a.source ^ b.source) & mask
  a = Player { high: a.high ^ high, low: a.low ^ low, source: a.source ^ source }
  b = Player { high: b.high ^ high, low: b.low ^ low, source: b.source ^ source }
}

inline fn next_player(edit scan: Scan, source: Int) -> Player fails BadState {
  if not scan.advance() { return ended }
  (high, low) = scan.first_words()
  Player { high, low, source }
}

inline fn is_tied(a: Player, b: Player) -> Bool {
  claim result == (a.high == b.high and a.low == b.low)

  ((a.high ^ b.high) | (a.low ^ b.low)) == 0
}

// Of two equal keys, the earlier scan's comes first.
inline fn beats(scans: [Scan], a: Player, b: Player) -> Bool {
  proved require a.is_in(scans) and b.is_in(scans)
  claim if result {
    not precedes(scans, b.source, a.source)
  } else {
    not precedes(scans, a.source, b.source)
  }

  proof if a != ended and b != ended {
    order.first_words_sort(
      scans[a.source].key,
      (a.high, a.low),
      scans[b.source].key,
      (b.high, b.low),
    )
    order.first_words_sort(
      scans[b.source].key,
      (b.high, b.low),
      scans[a.source].key,
      (a.high, a.low),
    )
  }

  if is_tied(a, b) { return wins_tie(scans, a.source, b.source) }
  (a.high < b.high) | ((a.high == b.high) & (a.low < b.low))
}

fn wins_tie(scans: [Scan], a: Int, b: Int) -> Bool {
  if a == ended.source or b == ended.source { return a > b }
  scans[max(a, b)].key.less(scans[min(a, b)].key) == (a > b)
}

// Gives each key that any of its scans has, in byte order, once each.
pub type Union {
  // These two mean something only after `advance` has returned true.
  pub readonly key: List<u8>,
  // There's at least one match, and they're in the order of the scans.
  pub readonly matches: List<Match>,
  tournament: Tournament,
}
  claim @matches.is_empty() or @tournament.is_past(@key)
  claim every found in @matches { found.source < @tournament.size() }

// A scan that has already been advanced goes on from its next key.
pub fn Union.new(take scans: List<Scan>) -> Union fails BadState {
  claim never panics
  claim terminates
  claim if succeeds { result.tournament.owes_all_of(old scans) }
  claim if succeeds { result.tournament.queries() == queries_of(old scans) }

  Union { key: [], matches: [], tournament: Tournament(scans) }
}

// Moves to the next key, or returns false if there's none. Once it has failed it always does.
pub fn Union.advance(edit self) -> Bool fails BadState {
  claim never panics
  claim terminates
  claim if fails { @tournament.has_failed() } else { not (old @tournament).has_failed() }

  // Whatever the bytes are, each key has a match, and comes after the last key that had one.
  claim if succeeds and result {
    are_in_order(@matches, @tournament.size())
      and ((old @matches).is_empty() or (old @key).less(@key))
  }

  // It's the least key that any scan owed, and its matches are just the scans that owed it.
  claim @tournament.size() == (old @tournament).size()
  claim @tournament.queries() == (old @tournament).queries()
  claim if succeeds and result { @tournament.has_the_rest_of(old @tournament, @key, @matches) }
  claim if succeeds and not result {
    identical(@tournament, old @tournament) and @tournament.is_settled()
  }

  @key.clear()
  @matches.clear()
  @tournament.next(edit @key, edit @matches)
}

// The key's true distance by the query of a match, if that's of a search.
spec fn Union.distance_in(self, found: Match) -> Int? {
  if @tournament.queries().get(found.source) is some(some(query)) {
    query.distance_to(@key)
  } else {
    none
  }
}

spec fn Union.is_least_among(self, matches: [Match], least: Int?) -> Bool {
  distance = least else return every found in matches { @distance_in(found) is none }
  (any found in matches { @distance_in(found) == distance })
    and every found in matches { (@distance_in(found) else distance) >= distance }
}

// Returns the key's distance from the word of the searches that have it, or none if only other
// scans do. If their distances differ, it's the least. This too means something only after
// `advance` has returned true.
pub fn Union.distance(self) -> Int? {
  claim never panics
  claim terminates
  claim @is_least_among(@matches, result)

  // Those searches have moved on, so the key is measured again.
  var least: Int? = none
  for found in @matches {
    distance = @tournament.scans[found.source].measure(@key) else continue
    least = min(distance, least else distance)
  }

  least
}
