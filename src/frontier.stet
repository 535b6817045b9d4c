// Why a walk lists just the keys of its range, in order and with their numbers, whatever its bytes
// are. It's all proof, and knows nothing of how walk.stet keeps its lists.
import ./forks { Fork, arrow_for, is_arrow_for }
import ./graph { Graph, fork_beyond }
import ./order { is_beyond }
import ./targets

// The keys of a graph that are before `high`. If that's empty, it's all of them.
pub data Wanted { graph: Graph, high: [u8] }

pub spec fn Wanted.is_within(self, key: [u8]) -> Bool { @high.is_empty() or key.less(@high) }

pub spec fn Wanted.has(self, key: [u8]) -> Bool {
  @graph.number_of(key) is not none and @is_within(key)
}

// Whether a path is on the way to `high`, as `is_on_end` says, or else has all its keys before it.
spec fn Wanted.admits(self, path: [u8], is_on_end: Bool) -> Bool {
  if is_on_end {
    not @high.is_empty() and @high.starts_with(path)
  } else {
    @high.is_empty() or is_beyond(@high, path)
  }
}

// Whether no wanted key is from `low` up to `next`. If there's no `next`, none is from `low` on.
pub spec fn Wanted.has_none_from(self, low: [u8], next: [u8]?) -> Bool {
  every key: List<u8> {
    if @has(key) and not key.less(low) { next is some(path) and not key.less(path) }
  }
}

// The same, for the keys beyond all those that start with `done`.
spec fn Wanted.has_none_beyond(self, done: [u8], next: [u8]?) -> Bool {
  every key: List<u8> {
    if @has(key) and is_beyond(key, done) { next is some(path) and not key.less(path) }
  }
}

// A key that the walk has listed, and the least that may be given after it. A walk starts with one
// that has no key. Only that may be `is_loose`, which lets the next key be one that's before `low`.
pub spec data Stop { key: List<u8>, number: Int, low: List<u8>, is_loose: Bool }

pub spec fn Stop.then(self, key: [u8], number: Int) -> Stop {
  Stop { key, number, low: if key.less(@low) { @low } else { key + [0] }, is_loose: false }
}

// Whether `next` has the first wanted key after this stop, or one of the two that may be just
// outside the range.
pub spec fn Stop.leads_to(self, wanted: Wanted, next: Stop) -> Bool {
  opaque
  next == @then(next.key, next.number)
    and wanted.is_within(@key)
    and (@is_loose or not next.key.less(@low))
    and wanted.has_none_from(@low, next.key)
    and (next.key.size > 1 << 48 or wanted.graph.number_of(next.key) == next.number)
}

// A fork that `path` leads to, whose arrows from `next` up to `count` are still to be followed.
pub spec data Visit { fork: Fork, path: List<u8>, sum: Int, next: Int, count: Int, is_on_end: Bool }

pub spec fn Visit.label(self, wanted: Wanted, index: Int) -> u8 {
  @fork.labels(wanted.graph.bytes).get(index) else 0
}

// If the next label doesn't rise, the walk fails there, and nothing more is claimed of it.
pub spec fn Visit.can_go_on(self, wanted: Wanted) -> Bool {
  @next == 0 or @label(wanted, @next - 1) < @label(wanted, @next)
}

pub spec fn Visit.next_path(self, wanted: Wanted) -> [u8] { @path + [@label(wanted, @next)] }

// Whether the first `count` labels are those up to `last`.
pub spec fn are_up_to(labels: [u8], count: Int, last: u8) -> Bool {
  0 <= count <= labels.size
    and (every i in 0..count { labels[i] < last or (labels[i] == last and i == count - 1) })
    and (count == labels.size or labels[count] > last or (count > 0 and labels[count - 1] == last))
}

// Whether the first `count` arrows are those that don't go past the end.
pub spec fn Visit.is_cut(self, wanted: Wanted) -> Bool {
  if not @is_on_end { return @count == @fork.count }
  wanted.high.get(@path.size) is some(last)
    and are_up_to(@fork.labels(wanted.graph.bytes), @count, last)
}

spec fn leads_to_fork(graph: Graph, path: [u8], fork: Fork, sum: Int) -> Bool {
  opaque
  every key: List<u8> {
    if key.starts_with(path) {
      graph.number_of(key) == graph.number_at(fork, sum, key[path.size..])
    }
  }
}

// This doesn't depend on `next`.
spec fn Visit.is_placed(self, wanted: Wanted) -> Bool {
  @fork.is_inside(wanted.graph.bytes)
    and leads_to_fork(wanted.graph, @path, @fork, @sum)
    and wanted.admits(@path, @is_on_end)
    and @is_cut(wanted)
}

// Whether the walk can be at this visit, and go on to `under` when it's done.
pub spec fn Visit.is_sound(self, wanted: Wanted, under: Visit?) -> Bool {
  opaque
  @is_placed(wanted)
    and 0 <= @next < @count
    and (not @can_go_on(wanted)
      or is_arrow_for(@fork.labels(wanted.graph.bytes), @next, @label(wanted, @next)))
    and resumes(wanted, @path, under)
}

// Whether the keys beyond those that start with `done` begin at this visit's next arrow.
spec fn resumes(wanted: Wanted, done: [u8], under: Visit?) -> Bool {
  opaque
  visit = under else return wanted.has_none_beyond(done, none)
  done.starts_with(visit.path)
    and (not visit.can_go_on(wanted)
      or (is_beyond(visit.next_path(wanted), done)
        and wanted.has_none_beyond(done, visit.next_path(wanted))))
}

// Whether the keys after this stop begin at a visit's next arrow. With no visit, there are none.
pub spec fn Stop.is_before(self, wanted: Wanted, deepest: Visit?) -> Bool {
  opaque
  visit = deepest else return wanted.has_none_from(@low, none)
  wanted.is_within(@key)
    and (not visit.can_go_on(wanted)
      or (not visit.next_path(wanted).less(@low)
        and wanted.has_none_from(@low, visit.next_path(wanted))))
}

// Returns this visit if it has arrows left, and otherwise the one under it.
pub spec fn Visit.or_else(self, under: Visit?) -> Visit? {
  if @next < @count { some(self) } else { under }
}

// A stored target that `path` leads to.
pub spec data Arrival { target: u64, origin: Size, path: List<u8>, sum: Int, is_on_end: Bool }

pub spec fn Visit.next_arrival(self, wanted: Wanted) -> Arrival {
  Arrival {
    target: @fork.target_in(wanted.graph.bytes, @next),
    origin: @fork.address,
    path: @next_path(wanted),
    sum: @sum + @fork.amount_in(wanted.graph.bytes, @next),
    is_on_end: @is_on_end and wanted.high.get(@path.size) == @label(wanted, @next),
  }
}

spec fn Arrival.is_reached(self, graph: Graph) -> Bool {
  opaque
  every key: List<u8> {
    if key.starts_with(@path) {
      graph.number_of(key) == graph.number_from(@target, @origin, @sum, key[@path.size..])
    }
  }
}

// Whether the walk can be at this arrival, and go on to `under` when it's done.
pub spec fn Arrival.is_sound(self, wanted: Wanted, under: Visit?) -> Bool {
  opaque
  @is_reached(wanted.graph) and wanted.admits(@path, @is_on_end) and resumes(wanted, @path, under)
}

pub spec fn Arrival.fork(self, graph: Graph) -> Fork? {
  opaque
  fork = fork_beyond(graph.bytes, @origin, @target) catch _ { return none }
  some(fork)
}

// Whether the keys after a stop begin here.
pub spec fn Arrival.is_next(self, wanted: Wanted, last: Stop) -> Bool {
  opaque
  is_late_enough = if targets.is_fork(@target) {
    not (@fork(wanted.graph) is some(fork)
      and (@path + wanted.graph.row(fork, @target)).less(last.low))
  } else {
    (last.is_loose and last.low.starts_with(@path)) or not @path.less(last.low)
  }

  is_late_enough and wanted.is_within(last.key) and wanted.has_none_from(last.low, @path)
}

// The visit to the fork at the end of an arrival's row.
pub spec fn Arrival.visit(self, wanted: Wanted, fork: Fork, count: Int) -> Visit {
  path = @path + wanted.graph.row(fork, @target)
  Visit {
    fork,
    path,
    sum: @sum,
    next: 0,
    count,
    is_on_end: @is_on_end and wanted.high.starts_with(path),
  }
}

pub spec fn at_root(wanted: Wanted) -> Arrival {
  Arrival {
    target: wanted.graph.root,
    origin: wanted.graph.pieces_start,
    path: [],
    sum: wanted.graph.root_amount,
    is_on_end: not wanted.high.is_empty(),
  }
}

pub proof fn begin(wanted: Wanted) { claim at_root(wanted).is_sound(wanted, none) }

// A walk can start at any arrival on the way to its low bound that isn't wholly before it.
pub proof fn start_at(wanted: Wanted, arrival: Arrival, first: Stop) {
  require first.key.is_empty(), first.low.starts_with(arrival.path)
  require if targets.is_fork(arrival.target) {
    not (arrival.fork(wanted.graph) is some(fork)
      and wanted.graph.row(fork, arrival.target).less(first.low[arrival.path.size..]))
  } else {
    first.is_loose or first.low.is_empty()
  }

  claim arrival.is_next(wanted, first)

  order.prefix_is_first(arrival.path, first.low)
  if arrival.fork(wanted.graph) is some(fork) {
    less_past(arrival.path + wanted.graph.row(fork, arrival.target), first.low, arrival.path.size)
  }
}

// A wanted key that goes through a fork leaves it by one of the arrows that weren't cut off.
proof fn leaves_by_an_arrow(wanted: Wanted, visit: Visit, key: List<u8>) {
  require visit.is_placed(wanted),
    wanted.has(key),
    key.starts_with(visit.path),
    visit.path.size < key.size <= 1 << 48
  claim arrow_for(visit.fork.labels(wanted.graph.bytes), key[visit.path.size]) is some(index)
    and index < visit.count
}

// After the keys that leave a fork by `label`, the walk goes on by the first arrow that's above it.
proof fn pass_label(wanted: Wanted, visit: Visit, under: Visit?, label: u8) {
  require visit.is_placed(wanted),
    resumes(wanted, visit.path, under),
    0 <= visit.next <= visit.fork.count
  require every i in 0..visit.next { visit.label(wanted, i) <= label }
  require if visit.next < visit.count and visit.can_go_on(wanted) {
    label < visit.label(wanted, visit.next)
  }

  claim resumes(wanted, visit.path + [label], visit.or_else(under))
  claim if visit.next < visit.count { visit.is_sound(wanted, under) }

  spec done = visit.path + [label]
  spec next = visit.next_path(wanted)
  prove every key: List<u8> {
    if wanted.has(key) and is_beyond(key, done) {
      if visit.next < visit.count { not key.less(next) } else { is_beyond(key, visit.path) }
    }
  } by {
    order.beyond_label(key, visit.path, label)
    order.from_label(key, visit.path, visit.label(wanted, visit.next))
    if not is_beyond(key, visit.path) {
      leaves_by_an_arrow(wanted, visit, key)
      spec index = arrow_for(visit.fork.labels(wanted.graph.bytes), key[visit.path.size]) else 0
      prove visit.label(wanted, index) > label
    }
  }

  order.beyond_label(next, visit.path, label)
  if under is some(below) {
    order.beyond_label(below.next_path(wanted), visit.path, label)
  }

  prove every i in 0..visit.next {
    visit.fork.labels(wanted.graph.bytes)[i] == visit.label(wanted, i)
  }
}

// An arrow leads to the keys that have its label, and the next arrow to those after them.
proof fn take_arrow(wanted: Wanted, visit: Visit, under: Visit?) {
  require visit.is_placed(wanted), resumes(wanted, visit.path, under), visit.next < visit.count
  require is_arrow_for(
    visit.fork.labels(wanted.graph.bytes),
    visit.next,
    visit.label(wanted, visit.next),
  )

  spec rest = Visit { ..visit, next: visit.next + 1 }
  spec arrival = visit.next_arrival(wanted)
  claim arrival.is_sound(wanted, rest.or_else(under))
  claim if rest.next < rest.count { rest.is_sound(wanted, under) }

  spec label = visit.label(wanted, visit.next)
  pass_label(wanted, rest, under, label)
}

pub proof fn go_on(wanted: Wanted, visit: Visit, under: Visit?, last: Stop) {
  require visit.is_sound(wanted, under), last.is_before(wanted, visit), visit.can_go_on(wanted)

  spec rest = Visit { ..visit, next: visit.next + 1 }
  spec arrival = visit.next_arrival(wanted)
  claim arrival.is_sound(wanted, rest.or_else(under)) and arrival.is_next(wanted, last)
  claim if rest.next < rest.count { rest.is_sound(wanted, under) }

  take_arrow(wanted, visit, under)
}

// Once no wanted key that starts with `done` is left, the walk goes back to the visit under it.
proof fn go_back(wanted: Wanted, done: [u8], under: Visit?, last: Stop) {
  require resumes(wanted, done, under),
    not last.low.less(done),
    under is none or wanted.is_within(last.key)
  require every key: List<u8> {
    if wanted.has(key) and key.starts_with(done) { key.less(last.low) }
  }

  require last.low.starts_with(done)
  claim last.is_before(wanted, under)
  claim if under is some(visit) { done.starts_with(visit.path) }

  prove every key: List<u8> {
    if wanted.has(key) and not key.less(last.low) { is_beyond(key, done) }
  } by {
    order.from_path(key, done)
  }
}

pub proof fn list_tail(wanted: Wanted, arrival: Arrival, under: Visit?, last: Stop) {
  require arrival.is_sound(wanted, under), arrival.is_next(wanted, last)
  require not targets.is_fork(arrival.target), not arrival.is_on_end or under is none

  spec stop = last.then(arrival.path + wanted.graph.tails().labels(arrival.target), arrival.sum)
  claim last.leads_to(wanted, stop) and stop.is_before(wanted, under)
  claim if under is some(visit) { stop.key.starts_with(visit.path) }

  prove every key: List<u8> {
    if key.starts_with(arrival.path) {
      wanted.graph.number_of(key) == if key == stop.key { some(arrival.sum) } else { none }
    }
  }

  prove every key: List<u8> {
    if wanted.has(key) and not key.less(arrival.path) { not key.less(stop.key) }
  } by {
    order.beyond_all(key, arrival.path, stop.key)
  }

  go_back(wanted, arrival.path, under, stop)
}

// All the keys that pass an arrival go along its row.
proof fn follow_row(wanted: Wanted, arrival: Arrival, under: Visit?, fork: Fork) {
  require arrival.is_sound(wanted, under),
    targets.is_fork(arrival.target),
    arrival.fork(wanted.graph) == fork

  spec row = wanted.graph.row(fork, arrival.target)
  spec path = arrival.path + row
  claim fork.is_inside(wanted.graph.bytes) and leads_to_fork(wanted.graph, path, fork, arrival.sum)
  claim every key: List<u8> {
    if wanted.has(key) and key.starts_with(arrival.path) { key.starts_with(path) }
  }

  claim wanted.has_none_from(arrival.path, path) and resumes(wanted, path, under)

  prove every key: List<u8> {
    if key.starts_with(arrival.path) {
      wanted.graph.number_of(key)
        == if key.starts_with(path) {
          wanted.graph.number_at(fork, arrival.sum, key[path.size..])
        } else {
          none
        }
    }
  }

  prove every key: List<u8> {
    if key.starts_with(path) { key.starts_with(arrival.path) }
  }

  prove every key: List<u8> {
    if wanted.has(key) {
      (key.less(arrival.path) or not key.less(path))
        and (not is_beyond(key, path) or is_beyond(key, arrival.path))
    }
  } by {
    order.from_path(key, path)
  }
}

// A row that goes as far as the end leaves nothing to list.
pub proof fn reach_end(wanted: Wanted, arrival: Arrival, fork: Fork, last: Stop) {
  require arrival.is_sound(wanted, none), arrival.is_next(wanted, last), arrival.is_on_end
  require targets.is_fork(arrival.target),
    arrival.fork(wanted.graph) == fork,
    arrival.path.size <= wanted.high.size

  spec row = wanted.graph.row(fork, arrival.target)

  require not row.less(wanted.high[arrival.path.size..])

  claim last.is_before(wanted, none)

  follow_row(wanted, arrival, none, fork)
  less_past(arrival.path + row, wanted.high, arrival.path.size)
}

// Whether an arrival's row leads to this visit's fork before it reaches the end.
pub spec fn Arrival.enters(self, wanted: Wanted, visit: Visit) -> Bool {
  row = wanted.graph.row(visit.fork, @target)
  targets.is_fork(@target)
    and @fork(wanted.graph) == visit.fork
    and visit == Visit { ..@visit(wanted, visit.fork, visit.count), next: visit.next }
    and visit.is_cut(wanted)
    and (not @is_on_end or (@path.size <= wanted.high.size and row.less(wanted.high[@path.size..])))
}

proof fn place(wanted: Wanted, arrival: Arrival, visit: Visit, under: Visit?) {
  require arrival.is_sound(wanted, under), arrival.enters(wanted, visit)
  claim visit.is_placed(wanted)
    and resumes(wanted, visit.path, under)
    and wanted.is_within(visit.path)
  claim wanted.has_none_from(arrival.path, visit.path)

  follow_row(wanted, arrival, under, visit.fork)
  order.beyond_all(wanted.high, arrival.path, visit.path)
  if arrival.is_on_end { less_past(visit.path, wanted.high, arrival.path.size) }
}

// Any key that ends at a fork comes first, and then those of its first arrow.
pub proof fn enter(wanted: Wanted, arrival: Arrival, visit: Visit, under: Visit?, last: Stop) {
  require arrival.is_sound(wanted, under),
    arrival.is_next(wanted, last),
    arrival.enters(wanted, visit)
  require visit.next == 0, not arrival.is_on_end or under is none

  spec stop = if visit.fork.is_final() {
    last.then(visit.path, visit.sum + visit.fork.ending_in(wanted.graph.bytes))
  } else {
    last
  }

  claim if visit.count > 0 { visit.is_sound(wanted, under) }
  claim if visit.fork.is_final() { last.leads_to(wanted, stop) }
  claim stop.is_before(wanted, visit.or_else(under))

  place(wanted, arrival, visit, under)
  spec next = visit.next_path(wanted)
  prove not visit.path.less(last.low) and wanted.is_within(last.key)
  prove if visit.path.size <= 1 << 48 {
    wanted.graph.number_of(visit.path) == wanted.graph.number_at(visit.fork, visit.sum, [])
  }

  prove every key: List<u8> {
    if wanted.has(key) and not key.less(stop.low) { visit.count > 0 and not key.less(next) }
  } by {
    order.from_label(key, visit.path, visit.label(wanted, 0))
    if not is_beyond(key, visit.path) { leaves_by_an_arrow(wanted, visit, key) }
  }

  order.successor_is_next(visit.path, next)
}

// A row that's before the low bound has all its keys before it.
pub proof fn skip_row(wanted: Wanted, arrival: Arrival, under: Visit?, fork: Fork, first: Stop) {
  require arrival.is_sound(wanted, under),
    targets.is_fork(arrival.target),
    arrival.fork(wanted.graph) == fork
  require first.key.is_empty(), first.low.starts_with(arrival.path)

  spec row = wanted.graph.row(fork, arrival.target)
  spec rest = first.low[arrival.path.size..]

  require row.less(rest), not rest.starts_with(row)

  claim first.is_before(wanted, under)
  claim if under is some(visit) { first.low.starts_with(visit.path) }

  spec path = arrival.path + row
  follow_row(wanted, arrival, under, fork)
  less_past(path, first.low, arrival.path.size)
  order.from_path(first.low, path)

  go_back(wanted, arrival.path, under, first)
}

// The low bound goes on from a fork by the visit's next arrow, or else just before it.
pub proof fn seek(wanted: Wanted, arrival: Arrival, visit: Visit, under: Visit?, first: Stop) {
  require arrival.is_sound(wanted, under),
    arrival.enters(wanted, visit),
    wanted.is_within(first.low)
  require first.key.is_empty(), first.low.starts_with(visit.path), visit.path.size < first.low.size

  spec label = first.low[visit.path.size]

  require 0 <= visit.next <= visit.fork.count,
    every i in 0..visit.next { visit.label(wanted, i) < label }
  require visit.next == visit.fork.count or visit.label(wanted, visit.next) >= label

  spec is_found = visit.next < visit.fork.count and visit.label(wanted, visit.next) == label
  spec rest = Visit { ..visit, next: visit.next + Int(is_found) }
  claim if rest.next < rest.count { rest.is_sound(wanted, under) }
  claim if is_found {
    visit.next_arrival(wanted).is_sound(wanted, rest.or_else(under))
  } else {
    first.is_before(wanted, rest.or_else(under))
  }

  claim if rest.or_else(under) is some(deepest) { first.low.starts_with(deepest.path) }

  place(wanted, arrival, visit, under)
  spec done = visit.path + [label]
  if visit.is_on_end { less_past(first.low, wanted.high, visit.path.size) }
  if is_found {
    take_arrow(wanted, visit, under)
  } else {
    pass_label(wanted, visit, under, label)
    prove every key: List<u8> {
      if key.starts_with(done) { not wanted.has(key) }
    } by {
      if wanted.has(key) { leaves_by_an_arrow(wanted, visit, key) }
    }

    go_back(wanted, done, visit.or_else(under), first)
  }
}
