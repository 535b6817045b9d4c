// What stays true of a walk, whatever bytes it reads.
part of walk

// A step adds at most 16 labels and goes to an earlier address, so a depth can't overflow.
spec fn is_shallow(depth: Int, address: Int) -> Bool {
  0 <= address and depth + 16 * address <= 1 << 52
}

spec fn Branch.is_usable(self, bytes: [u8]) -> Bool {
  @arrows.has_next(bytes) and is_shallow(@depth, @arrows.address)
}

// Only the first branch can be on the end's path, and then none of its arrows goes past the end.
spec fn End.cuts(self, bytes: [u8], branch: Branch) -> Bool {
  branch.depth == @depth and branch.arrows.stop_by(bytes, @key[@depth])
}

spec fn are_usable(bytes: [u8], end: End, branches: [Branch], deepest: Int) -> Bool {
  (deepest == 0 or 0 < deepest < branches.size)
    and (every i in 1..deepest + 1 { branches[i].is_usable(bytes) })
    and (every i in 2..deepest + 1 { branches[i].depth > end.depth })
    and (deepest == 0 or branches[1].depth > end.depth or end.cuts(bytes, branches[1]))
}

spec fn Position.is_usable(self, is_on_end: Bool, end: End, deepest: Int) -> Bool {
  is_shallow(@depth - 1, @origin)
    and @depth > end.depth
    and (not is_on_end or (@depth <= end.key.size and deepest == 0))
}

pub spec fn Listed.fits(self, text_size: Int) -> Bool {
  0 <= @shared <= 1 << 56 and 0 <= @start <= @end <= text_size and @start + piece_room <= text_size
}

spec fn Progress.fits(self, keys: [Listed], text_size: Int) -> Bool {
  0 <= @keys <= keys.size
    and 0 <= @shared <= 1 << 56
    and 0 <= @start <= @end <= text_size
    and every i in 0..@keys { keys[i].fits(text_size) }
}

// Each step lists a key, goes on to an earlier fork or ends the walk, and so makes this smaller.
spec fn Progress.work_left(self, branches: [Branch], most_keys: Int) -> Int {
  descent = if 0 < @deepest < branches.size { branches[@deepest].arrows.address + 1 } else { 0 }
  (most_keys - @keys) * (1 << 57) + descent
}

// Whether a key still has a piece to take, and has at least this much text.
spec fn is_waiting(keys: [Listed], index: Int, size: Int) -> Bool {
  0 <= index < keys.size
    and targets.is_piece(keys[index].tail)
    and keys[index].end - keys[index].start >= size
}

spec fn rise_between(indexes: [u8], first: Int, end: Int) -> Bool {
  0 <= first and end <= indexes.size and every k in first..end {
    every j in first..k { indexes[j] < indexes[k] }
  }
}

// Where the text that a key may use ends.
spec fn Listed.limit(self) -> Int {
  if targets.is_piece(@tail) { max(@end, @start + piece_room) } else { @end }
}

spec fn are_apart(keys: [Listed]) -> Bool {
  every j in 0..keys.size {
    every i in 0..j { keys[i].limit() <= keys[j].start }
  }
}

spec fn part_of(text: [u8], start: Int, end: Int) -> [u8] {
  if 0 <= start <= end <= text.size { text[start..end] } else { [] }
}

// All of a key but what it shares with the one before.
spec fn Listed.ending(self, pieces: Tails, text: [u8]) -> [u8] {
  part_of(text, @start, @end) + pieces.labels(@tail)
}

// Whether this is the earlier key, with perhaps more of its tail in the text.
spec fn Listed.grew_from(self, earlier: Listed) -> Bool {
  (@shared, @start, @number) == (earlier.shared, earlier.start, earlier.number)
    and @limit() <= earlier.limit()
}

spec fn are_same_keys(
  pieces: Tails,
  keys: [Listed],
  text: [u8],
  first_keys: [Listed],
  first_text: [u8],
) -> Bool {
  keys.size == first_keys.size and every i, key in keys {
    key.grew_from(first_keys[i])
      and key.ending(pieces, text) == first_keys[i].ending(pieces, first_text)
  }
}

// A key takes a piece into its own part of the text, so the others stay as they were.
proof fn take_piece(
  pieces: Tails,
  index: Int,
  keys: [Listed],
  text: [u8],
  keys_before: [Listed],
  text_before: [u8],
  first_keys: [Listed],
  first_text: [u8],
) {
  require are_apart(first_keys),
    are_same_keys(pieces, keys_before, text_before, first_keys, first_text)
  require 0 <= index < keys_before.size,
    keys.size == keys_before.size,
    text.size == text_before.size

  spec key = keys[index]
  spec before = keys_before[index]

  require keys == keys_before.with_item_at(index, key), key.grew_from(before)
  require 0 <= before.start <= before.end <= key.end <= text.size
  require text[before.end..key.end] + pieces.labels(key.tail) == pieces.labels(before.tail)
  require every at in 0..text.size {
    before.end <= at < before.limit() or text[at] == text_before[at]
  }

  claim are_same_keys(pieces, keys, text, first_keys, first_text)

  prove every i, other in keys_before {
    part_of(text, other.start, other.end) == part_of(text_before, other.start, other.end)
  } by {
    prove i == index or other.end <= before.start or before.limit() <= other.start
  }
}

pub spec fn Listed.is_step(self, wanted: Wanted, text: [u8], before: Stop, stop: Stop) -> Bool {
  before.leads_to(wanted, stop)
    and 0 <= @shared <= before.key.size
    and stop.key == before.key[..@shared] + @ending(wanted.graph.tails(), text)
    and stop.number == @number
}

spec fn are_listed(wanted: Wanted, stops: [Stop], keys: [Listed], text: [u8]) -> Bool {
  opaque
  stops.size == keys.size + 1 and are_apart(keys) and every i, key in keys {
    0 <= key.start <= key.end
      and key.limit() <= text.size
      and key.is_step(wanted, text, stops[i], stops[i + 1])
  }
}

spec fn Progress.has_listed(self, wanted: Wanted, keys: [Listed], text: [u8]) -> Bool {
  0 <= @keys <= keys.size
    and 0 <= @start <= text.size
    and @stops.size == @keys + 1
    and are_listed(wanted, @stops, keys[..@keys], text[..@start])
}

proof fn one_more(
  wanted: Wanted,
  stops: [Stop],
  keys: [Listed],
  text: [u8],
  key: Listed,
  stop: Stop,
) {
  require 0 <= key.start <= key.end, key.limit() <= text.size, stops.size == keys.size + 1
  require are_listed(wanted, stops, keys, text[..key.start])
  require key.is_step(wanted, text, stops[keys.size], stop)
  claim are_listed(wanted, stops + [stop], keys + [key], text)

  prove every earlier in keys {
    part_of(text, earlier.start, earlier.end)
      == part_of(text[..key.start], earlier.start, earlier.end)
  }
}

proof fn still_listed(
  wanted: Wanted,
  stops: [Stop],
  used: Int,
  keys: [Listed],
  text: [u8],
  new_keys: [Listed],
  new_text: [u8],
) {
  require 0 <= used <= text.size, new_text.size == text.size, new_keys.size == keys.size
  require are_listed(wanted, stops, keys, text[..used])
  require every key in new_keys { key.fits(text.size) }
  require are_same_keys(wanted.graph.tails(), new_keys, new_text, keys, text)
  claim are_listed(wanted, stops, new_keys, new_text[..used])
}

spec fn first_stop(low: [u8], is_loose: Bool) -> Stop { Stop { key: [], number: 0, low, is_loose } }

spec fn Progress.last(self) -> Stop { @stops.last() else first_stop([], false) }

// Whether the next key so far is this path.
spec fn Progress.spells(self, text: [u8], path: [u8]) -> Bool {
  0 <= @shared <= @last().key.size and path == @last().key[..@shared] + part_of(text, @start, @end)
}

spec fn Branch.is_at(self, bytes: [u8], end_depth: Int, visit: Visit) -> Bool {
  @arrows.are_of(visit.fork, bytes, visit.next, visit.count)
    and @depth == visit.path.size
    and @sum == visit.sum
    and visit.is_on_end == (@depth == end_depth)
}

spec fn are_sound(wanted: Wanted, visits: [Visit]) -> Bool {
  opaque
  deepest = visits.last() else return true
  under = visits[..visits.size - 1]
  deepest.is_sound(wanted, under.last()) and are_sound(wanted, under)
}

proof fn push_visit(wanted: Wanted, visits: [Visit], visit: Visit) {
  require are_sound(wanted, visits), visit.is_sound(wanted, visits.last())
  claim are_sound(wanted, visits + [visit]) and (visits + [visit]).last() == visit
}

spec fn are_visits(
  wanted: Wanted,
  end_depth: Int,
  branches: [Branch],
  deepest: Int,
  visits: [Visit],
) -> Bool {
  visits.size == deepest
    and (deepest == 0 or deepest < branches.size)
    and are_sound(wanted, visits)
    and every i, visit in visits { branches[i + 1].is_at(wanted.graph.bytes, end_depth, visit) }
}

spec fn Position.arrival(self, is_on_end: Bool) -> Arrival {
  Arrival { target: @target, origin: @origin, path: @path, sum: @sum, is_on_end }
}

// Whether the keys that are still to be listed begin at this position.
spec fn Progress.is_at(
  self,
  wanted: Wanted,
  text: [u8],
  position: Position,
  is_on_end: Bool,
) -> Bool {
  position.arrival(is_on_end).is_sound(wanted, @visits.last())
    and position.arrival(is_on_end).is_next(wanted, @last())
    and position.path.size == position.depth
    and @spells(text, position.path)
}

// Whether they begin at the deepest branch's next arrow.
spec fn Progress.is_at_branch(self, wanted: Wanted, text: [u8]) -> Bool {
  @last().is_before(wanted, @visits.last())
    and if @visits.last() is some(deepest) { @spells(text, deepest.path) } else { true }
}

spec fn Progress.goes_on_from(self, start: (Position, Bool)?, wanted: Wanted, text: [u8]) -> Bool {
  (position, is_on_end) = start else return @is_at_branch(wanted, text)
  @is_at(wanted, text, position, is_on_end)
}

// The walk's text, and the path of the next key so far.
spec data Spelled { wanted: Wanted, text: List<u8>, path: List<u8> }

pub spec fn Walk.is_for_nothing(self) -> Bool {
  every key: List<u8> { @graph.number_of(key) is none }
}

pub proof fn listed_key_is_next(walk: Walk, index: Int) {
  require 0 <= index < walk.count()

  spec before = walk.stop(index)
  spec stop = walk.stop(index + 1)
  claim walk.keys[index].is_step(walk.wanted(), walk.text, before, stop)
  claim stop == before.then(stop.key, stop.number)
    and (before.is_loose or not stop.key.less(before.low))
  claim walk.wanted().has_none_from(before.low, stop.key)
  claim stop.key.less(before.low)
      or every other: List<u8> { other.less(stop.low) != stop.key.less(other) } by {
    prove every other: List<u8> { other.less(stop.key + [0]) != stop.key.less(other) } by {
      order.successor_is_next(stop.key, other)
    }
  }

  // Only the walk's very last key can be past its end.
  claim walk.wanted().is_within(stop.key) or (index + 1 == walk.count() and walk.has_ended())

  prove if index + 1 < walk.count() {
    walk.keys[index + 1].start >= 0 and stop.leads_to(walk.wanted(), walk.stop(index + 2))
  }
}

pub proof fn nothing_is_left(walk: Walk) {
  require walk.has_ended(), walk.failure is none
  claim walk.wanted().has_none_from(walk.stop(walk.count()).low, none)
}

// The low bound's path is the end's too, until the two part.
proof fn on_both_paths(low: [u8], high: [u8], common: Int, row_start: Int, depth: Int) {
  require 0 <= row_start <= depth < low.size
  require if high.is_empty() {
    common == off_the_end
  } else {
    low.less(high)
      and 0 <= common <= low.size
      and common < high.size
      and low[..common] == high[..common]
      and (common == low.size or low[common] != high[common])
  }

  claim high.is_empty() or high.starts_with(low[..depth]) == (depth <= common)
  claim if row_start <= common { low[row_start..depth].less(high[row_start..]) }

  order.prefix_is_first(low[..depth], low)
}
