// Why a tournament's first player has the least key.
part of union

// Whether one scan's key comes before another's. A scan that has ended comes after all the others.
spec fn precedes(scans: [Scan], a: Int, b: Int) -> Bool {
  if not (0 <= a < scans.size) { return false }
  if not (0 <= b < scans.size) { return true }
  if a < b { not scans[b].key.less(scans[a].key) } else { scans[a].key.less(scans[b].key) }
}

spec fn Player.is_in(self, scans: [Scan]) -> Bool {
  self == ended
    or (0 <= @source < scans.size and order.has_first_words(scans[@source].key, @high, @low))
}

// Whether a game has the winner and the loser that it should.
spec fn is_fair(scans: [Scan], winners: [Int], game: Int, loser: Int) -> Bool {
  if game < 1 or 2 * game + 1 >= winners.size { return false }
  (a, b) = (winners[2 * game], winners[2 * game + 1])
  ((winners[game] == a and loser == b) or (winners[game] == b and loser == a))
    and not precedes(scans, loser, winners[game])
}

// Whether a scan comes in as itself, or else as one that has ended.
spec fn enters_as(scan: Scan, source: Int, entry: Int) -> Bool {
  if entry == source { is_at_key(scan) } else { entry == ended.source and owes_nothing(scan) }
}

spec fn is_at_key(scan: Scan) -> Bool {
  every key: List<u8> {
    scan.key.less(key) or (not scan.may_give(key) and scan.owed(key) is none)
  }
}

spec fn owes_nothing(scan: Scan) -> Bool {
  every key: List<u8> { scan.owed(key) is none }
}

spec fn are_fair(scans: [Scan], players: [Player], winners: [Int]) -> Bool {
  opaque
  players.size >= scans.size
    and winners.size == 2 * max(scans.size, 1)
    and every game in 1..scans.size { is_fair(scans, winners, game, players[game].source) }
}

spec fn is_sound(scans: [Scan], players: [Player], winners: [Int]) -> Bool {
  players.size == max(scans.size, 1)
    and winners.size == 2 * players.size
    and players[0].source == winners[1]
    and are_fair(scans, players, winners)
    and (every player in players { player.is_in(scans) })
    and every source, scan in scans { enters_as(scan, source, winners[scans.size + source]) }
}

// Whether a place in the tree is this game, or leads up to it.
spec fn leads_up_to(place: Int, game: Int) -> Bool {
  claim if result { place == game or 2 * game <= place }

  place == game or (place > 1 and leads_up_to(place / 2, game))
}

proof fn leads_on(place: Int, game: Int) {
  require leads_up_to(place, game), game > 1
  claim leads_up_to(place, game / 2) and not leads_up_to(place, rival(game))

  if place != game { leads_on(place / 2, game) }
}

spec fn rival(place: Int) -> Int {
  if place % 2 == 0 { place + 1 } else { place - 1 }
}

proof fn first_is_least(scans: [Scan], players: [Player], winners: [Int], place: Int) {
  require are_fair(scans, players, winners),
    1 <= place < 2 * scans.size,
    winners.size == 2 * scans.size
  claim not precedes(scans, winners[place], winners[1])

  if place > 1 { first_is_least(scans, players, winners, place / 2) }
}

// A scan can only win the games above the place where it comes in.
proof fn came_from_below(scans: [Scan], players: [Player], winners: [Int], place: Int) {
  require are_fair(scans, players, winners),
    1 <= place < 2 * scans.size,
    winners.size == 2 * scans.size
  require every source in 0..scans.size {
    winners[scans.size + source] == source or winners[scans.size + source] == ended.source
  }

  spec source = winners[place]
  claim source == ended.source
    or (0 <= source < scans.size
      and winners[scans.size + source] == source
      and leads_up_to(scans.size + source, place))

  decreases 2 * scans.size - place

  if place < scans.size {
    spec below = if winners[2 * place] == source { 2 * place } else { 2 * place + 1 }
    came_from_below(scans, players, winners, below)
    if source != ended.source { leads_on(scans.size + source, below) }
  }
}

// Whether just the games above a place are still to be played, each against its last loser.
spec fn is_open_above(scans: [Scan], players: [Player], winners: [Int], place: Int) -> Bool {
  opaque
  players.size == scans.size
    and winners.size == 2 * scans.size
    and (every game in 1..scans.size {
      leads_up_to(place / 2, game) or is_fair(scans, winners, game, players[game].source)
    })
    and every above in 2..winners.size {
      if leads_up_to(place, above) { players[above / 2].source == winners[rival(above)] }
    }
}

// When the first scan moves on, only the games that it won have to be played again.
proof fn reopen(before: [Scan], scans: [Scan], players: [Player], winners: [Int]) {
  require is_sound(before, players, winners), scans.size == before.size

  spec source = winners[1]

  require 0 <= source < scans.size,
    every other in 0..scans.size { other == source or scans[other].key == before[other].key }

  claim is_open_above(scans, players, winners, scans.size + source)
  claim every game in 1..scans.size { players[game].source != source }

  spec entry = scans.size + source
  prove every place in 1..winners.size {
    if winners[place] == source { leads_up_to(entry, place) }
  } by {
    came_from_below(before, players, winners, place)
  }

  prove every place in 2..winners.size {
    if leads_up_to(entry, place) {
      leads_up_to(entry / 2, place / 2)
        and players[place / 2].source == winners[rival(place)]
        and players[place / 2].source != source
    }
  } by {
    won_all_the_way(before, players, winners, place)
    leads_on(entry, place)
  }
}

proof fn won_all_the_way(scans: [Scan], players: [Player], winners: [Int], place: Int) {
  require is_sound(scans, players, winners), 1 <= place < 2 * scans.size
  require 0 <= winners[1], leads_up_to(scans.size + winners[1], place)
  claim winners[place] == winners[1]

  if place > 1 {
    leads_on(scans.size + winners[1], place)
    won_all_the_way(scans, players, winners, place / 2)
    came_from_below(scans, players, winners, rival(place))
  }
}

proof fn play(
  scans: [Scan],
  players: [Player],
  winners: [Int],
  place: Int,
  winner: Int,
  loser: Player,
) {
  require is_open_above(scans, players, winners, place),
    2 <= place < winners.size,
    winners.size == 2 * players.size

  spec other = players[place / 2].source

  require (winner == other and loser.source == winners[place])
    or (winner == winners[place] and loser.source == other)
  require not precedes(scans, loser.source, winner)

  spec new_players = players.with_item_at(place / 2, loser)
  spec new_winners = winners.with_item_at(place / 2, winner)
  claim is_open_above(scans, new_players, new_winners, place / 2)
}

// The first scan is at a key, and none of the others is at an earlier one.
proof fn first_leads(scans: [Scan], players: [Player], winners: [Int]) {
  require is_sound(scans, players, winners)
  claim winners[1] == ended.source or winners[scans.size + winners[1]] == winners[1]
  claim every source in 0..scans.size {
    not precedes(scans, winners[scans.size + source], winners[1])
  } by {
    first_is_least(scans, players, winners, scans.size + source)
  }

  if scans.size > 0 { came_from_below(scans, players, winners, 1) }
}

proof fn enter(scans: [Scan], players: [Player], winners: [Int], place: Int, entry: Int) {
  require is_open_above(scans, players, winners, place), 1 <= scans.size <= place < winners.size
  claim is_open_above(scans, players, winners.with_item_at(place, entry), place)
}

// The key that a scan is at, unless it has ended.
spec fn Tournament.head(self, source: Int) -> [u8]? {
  scan = @scans.get(source) else return none
  if @winners.get(@scans.size + source) == source { some(scan.key) } else { none }
}

spec fn Tournament.has_left_alone(self, before: Tournament, source: Int) -> Bool {
  identical(@scans.get(source), before.scans.get(source)) and @head(source) == before.head(source)
}

// Whether a scan was at this key, and has taken one step.
spec fn Tournament.has_stepped(self, before: Tournament, source: Int, given: [u8]) -> Bool {
  0 <= source < min(@scans.size, before.scans.size)
    and before.head(source) == some(given)
    and @scans[source].has_the_rest_of(before.scans[source], @head(source) is not none)
    and (@head(source) is none or given.less(@scans[source].key))
}

spec fn Tournament.has_moved_first_of(self, before: Tournament) -> Bool {
  first = before.players.first() else return false
  every source, scan in before.scans {
    if source == first.source {
      @has_stepped(before, source, scan.key)
    } else {
      @has_left_alone(before, source)
    }
  }
}

// Whether the scans before `end` that were at this key have been matched and moved on, and no
// others.
spec fn Tournament.has_taken(
  self,
  before: Tournament,
  given: [u8],
  end: Int,
  matches: [Match],
) -> Bool {
  (every found in matches {
    before.head(found.source) == some(given)
      and before.scans.get(found.source)?.number == found.number
  })
    and every source in 0..@scans.size {
      if source < end and before.head(source) == some(given) {
        @has_stepped(before, source, given) and any found in matches { found.source == source }
      } else {
        @has_left_alone(before, source)
      }
    }
}

proof fn took_one(
  start: Tournament,
  before: Tournament,
  now: Tournament,
  given: [u8],
  matches: [Match],
) {
  require is_sound(before.scans, before.players, before.winners),
    is_sound(now.scans, now.players, now.winners)
  require start.scans.size == now.scans.size,
    before.scans.size == now.scans.size,
    now.has_moved_first_of(before)

  spec source = before.players[0].source

  require 0 <= source < before.scans.size, before.scans[source].key == given
  require matches.last() == Match { source, number: before.scans[source].number }
  require before.has_taken(start, given, source, matches[..matches.size - 1])

  spec next = now.players[0].source
  spec is_same = next != ended.source and now.scans[next].key == given
  claim now.has_taken(start, given, if is_same { next } else { now.scans.size }, matches)
  claim if is_same {
    source < next
  } else {
    next == ended.source or given.less(now.scans[next].key)
  }

  first_leads(before.scans, before.players, before.winners)
  first_leads(now.scans, now.players, now.winners)
  prove if is_same {
    source < next
  } else {
    next == ended.source or given.less(now.scans[next].key)
  }
}

proof fn took_all(start: Tournament, now: Tournament, given: List<u8>, matches: [Match]) {
  require is_sound(start.scans, start.players, start.winners),
    is_sound(now.scans, now.players, now.winners)
  require start.scans.size == now.scans.size, start.head(start.players[0].source) == some(given)
  require now.has_taken(start, given, now.scans.size, matches)
  claim now.has_the_rest_of(start, given, matches)

  first_leads(start.scans, start.players, start.winners)
}
