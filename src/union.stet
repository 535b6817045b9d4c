// Reads several scans as one, by a tournament between their keys.
import ./scan { Scan }
import ./targets { BadState }

// A scan that has the current key, by its position in the list of scans, and its number for the
// key.
pub data Match { source: Size, number: u64 }

// A scan's position in the list, and its key's first 16 bytes as big-endian numbers, padded with
// zeros. Those decide most games without a look at the keys.
type Player { high: u64, low: u64, source: Int }

// It stands for a scan that has ended, and loses to any other.
const ended = Player { high: u64.max_value(), low: u64.max_value(), source: -1 }

internal type Tournament {
  scans: List<Scan>,
  // Each scan that hasn't ended is at a key that hasn't been given yet. The first of these has the
  // least. The others are a tree, in which the one at i lost the game between the winners from 2i
  // and 2i + 1. Scan s comes in at `scans.size + s`.
  players: List<Player>,
}

// A scan that has already been advanced goes on from its next key.
internal fn Tournament.new(take scans: List<Scan>) -> Tournament fails BadState {
  count = scans.size
  var winners = List.filled(2 * max(count, 1), ended), players = List.filled(max(count, 1), ended)
  for source in 0..count {
    winners[count + source] = next_player(edit scans[source], source)
  }

  for game in reverse 1..count {
    (a, b) = (winners[2 * game], winners[2 * game + 1])
    (winners[game], players[game]) = if beats(scans, a, b) { (a, b) } else { (b, a) }
  }

  players[0] = winners[1]
  Tournament { scans, players }
}

// Appends the next key to `text` and its matches to `matches`, or returns false if there's none.
// Once it has failed it always does, since the scan that failed stays first.
internal inline fn Tournament.next(
  edit self,
  edit text: List<u8>,
  edit matches: List<Match>,
) -> Bool fails BadState {
  first = @players[0]
  if first.source == ended.source { return false }
  start = text.size
  text.extend(@scans[first.source].key)

  var winner = first
  loop {
    source = winner.source
    matches.push(Match { source, number: @scans[source].number })
    winner = next_player(edit @scans[source], source)

    // Who wins can't be predicted, so the two are exchanged by a mask and not by a branch.
    var game = (@scans.size + source) >> 1
    while game > 0 {
      edit loser = @players[game]
      if_beaten = -Int(beats(@scans, loser, winner))
      exchange(edit loser, edit winner, if_beaten)
      game >>= 1
    }

    @players[0] = winner
    if not is_tied(winner, first) or winner.source == ended.source { return true }
    if @scans[winner.source].key != text[start..] { return true }
  }
}

inline fn exchange(edit a: Player, edit b: Player, mask: Int) {
  high = (a.high ^ b.high) & u64.wrap(mask)
  low = (a.low ^ b.low) & u64.wrap(mask)
  source = (a.source ^ b.source) & mask
  a = Player { high: a.high ^ high, low: a.low ^ low, source: a.source ^ source }
  b = Player { high: b.high ^ high, low: b.low ^ low, source: b.source ^ source }
}

inline fn next_player(edit scan: Scan, source: Int) -> Player fails BadState {
  if not scan.advance() { return ended }
  (high, low) = scan.first_words()
  Player { high, low, source }
}

inline fn is_tied(a: Player, b: Player) -> Bool { ((a.high ^ b.high) | (a.low ^ b.low)) == 0 }

// Of two equal keys, the earlier scan's comes first.
inline fn beats(scans: [Scan], a: Player, b: Player) -> Bool {
  if is_tied(a, b) { return wins_tie(scans, a.source, b.source) }
  (a.high < b.high) | ((a.high == b.high) & (a.low < b.low))
}

fn wins_tie(scans: [Scan], a: Int, b: Int) -> Bool {
  if a == ended.source or b == ended.source { return a > b }
  scans[max(a, b)].key.less(scans[min(a, b)].key) == (a > b)
}

// Gives each key that any of its scans has, in byte order, once each.
pub type Union {
  // These two mean something only after `advance` has returned true.
  pub readonly key: List<u8>,
  // There's at least one match, and they're in the order of the scans.
  pub readonly matches: List<Match>,
  tournament: Tournament,
}

// A scan that has already been advanced goes on from its next key.
pub fn Union.new(take scans: List<Scan>) -> Union fails BadState {
  Union { key: [], matches: [], tournament: Tournament(scans) }
}

// Moves to the next key, or returns false if there's none. Once it has failed it always does.
pub fn Union.advance(edit self) -> Bool fails BadState {
  @key.clear()
  @matches.clear()
  @tournament.next(edit @key, edit @matches)
}
