// Goes through a map's forks in byte order, and lists the keys that it passes a batch at a time.
import ./bad_state { BadState }
import ./forks { Arrows, Fork, add_amount }
import ./frontier { Arrival, Stop, Visit, Wanted }
import ./graph { Graph, fork_beyond, prefetch_beyond }
import ./limits
import ./order
import ./tails { Tails }
import ./targets

part proofs/walk

pub const largest_batch = 256

// A key whose tail is in pieces gets this much more of the text, and can fill all but 32 bytes.
const piece_room = 128

// Whole vectors are copied, so an arrow is only followed if the text has this much room.
const spare_text = piece_room + 64

// Forks are mostly read in the order that they were written, and are fetched this many bytes early.
const read_ahead = 1024

// The text only grows beyond this for a single key, so a batch of long keys is cut short.
const enough_text = 32 * 1024

const usual_branches = 12
const usual_text_per_key = 48
const off_the_end = -1

// A key that's the first `shared` bytes of the one before it, then the text from `start` up to
// `end`, and then the labels of `tail`.
pub data Listed { shared: Int, start: Int, end: Int, tail: u64, number: u64 }

// A fork on the current path, with the arrows that are still to be followed.
type Branch { arrows: Arrows, depth: Size, sum: u64 }

// A stored target, the address that it's stored at, and the depth and the sum that it's reached by.
type Position { target: u64, origin: Size, depth: Size, sum: u64, path: ProofOnly<List<u8>> }

// How much of the walk's lists is in use.
type Progress {
  keys: Int = 0,
  // The index of the deepest branch. The first is a blank, so that there's always one.
  deepest: Int = 0,
  // The next key so far, in the same terms as a Listed.
  shared: Int = 0,
  start: Int = 0,
  end: Int = 0,
  // There's a stop for the start of the batch and for each of its keys, and a visit for each branch
  // but the blank.
  stops: ProofOnly<List<Stop>>,
  visits: ProofOnly<List<Visit>> = proof_only([]),
}

// The walk stops before `key`. The forks on that key's path have their later arrows cut off, and
// `depth` is that of the deepest which has been entered.
type End { key: List<u8>, depth: Int } where depth < key.size

pub type Walk {
  pub readonly graph: Graph,
  // The batch is the first `count()` of these keys.
  pub readonly keys: List<Listed> = [],
  pub readonly text: List<u8> = [],
  // It comes after the batch's keys.
  pub readonly failure: BadState? = none,
  branches: List<Branch> = [],
  progress: Progress,
  // Where the walk begins, until it has gone on from there, and whether that's on the end's path.
  start: (Position, Bool)?,
  end: End = End { key: [], depth: off_the_end },
  // Until the first batch is listed, this much of the text is the low bound.
  low_size: Size = 0,
}
  claim @low_size <= @text.size
  claim @progress.fits(@keys, @text.size)
  claim are_usable(@graph.bytes, @end, @branches, @progress.deepest)
  claim if @start is some((position, is_on_end)) {
    position.is_usable(is_on_end, @end, @progress.deepest)
  }
  claim @progress.has_listed(@end.wanted(@graph), @keys, @text)
  claim if @failure is none {
    are_visits(@end.wanted(@graph), @end.depth, @branches, @progress.deepest, @progress.visits)
      and @progress.goes_on_from(@start, @end.wanted(@graph), @text)
  } else {
    @start is none and @progress.deepest == 0
  }

spec fn End.wanted(self, graph: Graph) -> Wanted { Wanted { graph, high: @key } }

pub spec fn Walk.wanted(self) -> Wanted { @end.wanted(@graph) }

// Where a reader of the batch is once it has taken this many keys.
pub spec fn Walk.stop(self, taken: Int) -> Stop { @progress.stops.get(taken) else @progress.last() }

const blank_key = Listed { shared: 0, start: 0, end: 0, tail: 0, number: 0 }
const blank_branch = Branch { arrows: forks.no_arrows, depth: 0, sum: 0 }

pub fn Walk.new(graph: Graph) -> Walk {
  claim result.wanted() == Wanted { graph, high: [] } and result.failure is none
  claim result.count() == 0 and result.stop(0) == first_stop([], false) and result.low().is_empty()

  progress = Progress { stops: proof_only([first_stop([], false)]) }
  Walk { graph, progress, start: (root_of(graph), false) }
}

pub fn Walk.empty() -> Walk {
  claim result.count() == 0 and result.has_ended() and result.failure is none
  claim result.stop(0) == first_stop([], false) and result.is_for_nothing()

  // Its root is a fork that isn't there.
  graph = Graph { bytes: [], pieces_start: 0, root: targets.fork(0, 0), root_amount: 0 }
  Walk { graph, progress: Progress { stops: proof_only([first_stop([], false)]) }, start: none }
}

inline fn root_of(graph: Graph) -> Position {
  Position {
    target: graph.root,
    origin: graph.pieces_start,
    depth: 0,
    sum: graph.root_amount,
    path: proof_only([]),
  }
}

pub inline fn Walk.count(self) -> Int { @progress.keys }

pub inline fn Walk.has_ended(self) -> Bool { @start is none and @progress.deepest == 0 }

// The key that it was to begin from. This means something only until it has listed a batch.
pub inline fn Walk.low(self) -> [u8] { @text[..@low_size] }

// The walk doesn't compare tails with its end, so its very last key may be one that's past it. No
// range ends before the empty key, so that stands for no end.
pub inline fn Walk.is_past_end(self, key: [u8]) -> Bool {
  not @end.key.is_empty() and not key.less(@end.key)
}

// Whether the walk begins at a tail, whose key comes first and may be before the walk's range.
pub inline fn Walk.starts_at_tail(self) -> Bool {
  @start is some((position, _)) and not targets.is_fork(position.target)
}

// Makes a walk that skips the keys before `low`, and stops before `high`. It follows `low` as far
// as the forks have it, and keeps only the branches to later keys.
pub simd fn Walk.between(graph: Graph, low: [u8], take high: List<u8>?, first_batch: Size) -> Walk
    fails BadState {
  from graph
  require first_batch <= largest_batch
  claim never panics
  claim terminates
  claim if succeeds {
    result.count() == 0
      and result.failure is none
      and result.stop(0).key.is_empty()
      and result.stop(0).is_loose == result.starts_at_tail()
  }

  claim if succeeds {
    if old high is some(key) and not low.less(key) {
      result.has_ended() and result.is_for_nothing()
    } else {
      result.graph == graph
        and result.wanted().high == (old high else [])
        and result.stop(0).low == low
        and result.low() == low
    }
  }

  var end = End { key: [], depth: off_the_end }, common = off_the_end
  if take high is some(key) {
    if not low.less(key) { return Walk.empty() }
    common = low.common_prefix(key).size
    end = End { key, depth: off_the_end }
  }

  var text = List.filled(low.size + spare_text + first_batch * usual_text_per_key, u8(0))
  text[..low.size].copy_from(low)
  var branches = List.filled(usual_branches, blank_branch), deepest = 0

  bytes = graph.bytes
  var position = root_of(graph), is_fetched = false, is_passed = false
  spec wanted = end.wanted(graph)
  spec var visits = List<Visit>()
  proof frontier.begin(wanted)
  prove wanted.is_within(low)
  while targets.is_fork(position.target) {
    decreases position.origin
    invariant not is_passed and position.depth <= low.size and common < end.key.size
    invariant deepest < branches.size and branches[deepest].depth <= position.depth
    invariant are_usable(bytes, end, branches, deepest)
    invariant position.is_usable(position.depth <= common, end, deepest)
    invariant position.path == low[..position.depth] and end.key == wanted.high
    invariant are_visits(wanted, end.depth, branches, deepest, visits)
    invariant position.arrival(position.depth <= common).is_sound(wanted, visits.last())

    prefetch_beyond(bytes, position.origin, position.target, edit is_fetched)
    fork = fork_beyond(bytes, position.origin, position.target)
    row = bytes[fork.address - targets.row_size(position.target)..fork.address]
    depth = position.depth + row.size
    spec arrival = position.arrival(position.depth <= common)
    prove arrival.fork(graph) == fork and row == graph.row(fork, position.target)
    if depth >= low.size or (row.size > 0 and row != low[position.depth..depth]) {
      is_passed = row.less(low[position.depth..])
      proof if is_passed {
        frontier.skip_row(wanted, arrival, visits.last(), fork, first_stop(low, false))
      } else {
        frontier.start_at(wanted, arrival, first_stop(low, false))
      }

      break
    }

    index = fork.count_below(bytes, low[depth])
    is_found = index < fork.count and fork.label(bytes, index) == low[depth]
    next = index + Int(is_found)

    // Until the bounds part, every later arrow is past the end.
    count = if depth < common {
      next
    } else if depth == common {
      end.cut(bytes, fork, depth)
    } else {
      fork.count
    }

    spec visit = Visit { ..arrival.visit(wanted, fork, count), next: index }
    prove visit.path == low[..depth]
    proof on_both_paths(low, end.key, common, position.depth, depth)
    prove visit.is_on_end == (depth <= common) and visit.is_cut(wanted)
    proof frontier.seek(wanted, arrival, visit, visits.last(), first_stop(low, false))
    if next < count {
      branches.grow_to(deepest + 2, blank_branch)
      deepest += 1
      branches[deepest] = Branch {
        arrows: fork.arrows(bytes, next, count),
        depth,
        sum: position.sum,
      }

      proof push_visit(wanted, visits, Visit { ..visit, next })
      spec visits = visits + [Visit { ..visit, next }]
    }

    prove are_visits(wanted, end.depth, branches, deepest, visits)

    is_passed = not is_found
    if is_passed { break }
    sum = add_amount(position.sum, fork.amount(bytes, index), fork.address)
    target = fork.stored_target(bytes, index)
    position = Position {
      target,
      origin: fork.address,
      depth: depth + 1,
      sum,
      path: proof_only(low[..=depth]),
    }

    prove position.arrival(position.depth <= common) == visit.next_arrival(wanted)
  }

  spec first = first_stop(low, not targets.is_fork(position.target))
  proof if first.is_loose {
    frontier.start_at(wanted, position.arrival(position.depth <= common), first)
  }

  // If the position has no more keys to give, the walk goes on from the deepest branch.
  start = if is_passed { none } else { some((position, position.depth <= common)) }
  progress = Progress {
    deepest,
    end: if is_passed { branches[deepest].depth } else { position.depth },
    stops: proof_only([first]),
    visits: proof_only(visits),
  }

  prove progress.last() == first and end.wanted(graph) == wanted
  prove if is_passed { first.is_before(wanted, visits.last()) }
  prove if is_passed and visits.last() is some(visit) { visit.path == low[..progress.end] }
  prove progress.spells(text, low[..progress.end])
  prove progress.goes_on_from(start, wanted, text)
  Walk { graph, text, branches, progress, start, end, low_size: low.size }
}

// Drops the batch, and begins again from `low` with the same end.
pub fn Walk.restart(edit self, low: [u8], first_batch: Size) fails BadState {
  require first_batch <= largest_batch
  claim never panics
  claim terminates
  claim if succeeds {
    @count() == 0
      and @failure is none
      and @stop(0).key.is_empty()
      and @stop(0).is_loose == @starts_at_tail()
  }

  claim if succeeds {
    if (old self).wanted().is_within(low) {
      @wanted() == (old self).wanted() and @stop(0).low == low and @low() == low
    } else {
      @has_ended() and @is_for_nothing()
    }
  }

  // The end may be far longer than any key, so it's moved and not copied.
  Walk { graph, end, .. } = replace(edit self, Walk.empty())
  high = if end.key.is_empty() { none } else { some(end.key) }
  self = Walk.between(graph, low, high, first_batch)
}

// Returns how many arrows of a fork on the end's path don't go past it.
inline fn End.cut(edit self, bytes: [u8], fork: Fork, depth: Size) -> Int {
  require depth < @key.size
  claim @depth == depth and @key == old @key and 0 <= result <= fork.count
  claim if fork.is_inside(bytes) { frontier.are_up_to(fork.labels(bytes), result, @key[depth]) }

  @depth = depth
  below = fork.count_below(bytes, @key[depth])
  below + Int(below < fork.count and fork.label(bytes, below) == @key[depth])
}

// Does the same for a fork whose row starts on the end's path. Returns none if the fork itself is
// at the end or past it.
simd fn End.cut_after_row(edit self, bytes: [u8], fork: Fork, position: Position) -> Int? {
  row = bytes[fork.address - targets.row_size(position.target)..fork.address]
  rest = @key[position.depth..]
  if not row.less(rest) { return none }
  if rest.starts_with(row) { @cut(bytes, fork, position.depth + row.size) } else { fork.count }
}

// Replaces the batch with up to `most` more keys.
pub fn Walk.list_keys(edit self, most: Size) {
  require 1 <= most <= largest_batch
  claim never panics
  claim terminates
  claim @count() > 0 or @has_ended()
  claim @wanted() == (old self).wanted() and @stop(0) == (old self).stop((old self).count())

  @keys.grow_to(most, blank_key)
  begun = @progress.end - @progress.start
  if @progress.start > 0 { @text.copy_items(@progress.start, 0, begun) }
  @progress = Progress {
    ..@progress,
    keys: 0,
    start: 0,
    end: begun,
    stops: proof_only([@progress.last()]),
  }

  prove part_of(@text, 0, begun) == part_of(old @text, old @progress.start, old @progress.end)

  while @progress.keys < most and not @has_ended() {
    decreases (Int(@start is not none), @progress.work_left(@branches, most))
    invariant @progress.keys <= most <= @keys.size
    invariant @wanted() == (old self).wanted() and @stop(0) == (old self).stop((old self).count())

    if @progress.end + spare_text > @text.size {
      if @progress.keys > 0 and @text.size >= enough_text { break }
      needed = @progress.end + spare_text
      @text.grow_to(needed + min(needed, enough_text), 0)
    }

    if @progress.deepest + 2 > @branches.size {
      @branches.grow_by(@branches.size + usual_branches, blank_branch)
    }

    @failure = follow_arrows(
      @graph,
      @start.take(),
      edit @end,
      edit @branches,
      edit @keys[..most],
      edit @text,
      edit @progress,
    )

    // The text fills up often enough that a path can't get far past this bound.
    path_size = @progress.shared + @progress.end - @progress.start
    if path_size > limits.longest_key(@graph.bytes.size) { @failure = limits.overlong_key }
    if @failure is not none { @progress.deepest = 0 }
  }

  spec keys = @keys[..@progress.keys]
  spec text = @text
  spell_tails(@graph.tails(), edit @keys[..@progress.keys], edit @text, proof_only(@progress.start))
  proof still_listed(
    @end.wanted(@graph),
    @progress.stops,
    @progress.start,
    keys,
    text,
    @keys[..@progress.keys],
    @text,
  )
  prove part_of(@text, @progress.start, @progress.end)
    == part_of(text, @progress.start, @progress.end)
}

// Goes on until the walk ends or one of its lists is full, and returns any failure.
simd fn follow_arrows(
  graph: Graph,
  start: (Position, Bool)?,
  edit end: End,
  edit branches: [Branch],
  edit keys: [Listed],
  edit text: [u8],
  edit progress: Progress,
) -> BadState? {
  require 0 <= progress.keys < keys.size, 0 <= progress.deepest < branches.size - 1
  require progress.end <= text.size - spare_text, start is not none or progress.deepest > 0
  spec wanted = (old end).wanted(graph)
  proved require progress.fits(keys, text.size),
    are_usable(graph.bytes, end, branches, progress.deepest)
  proved require progress.has_listed(end.wanted(graph), keys, text),
    progress.goes_on_from(start, end.wanted(graph), text)
  proved require are_visits(
    end.wanted(graph),
    end.depth,
    branches,
    progress.deepest,
    progress.visits,
  )
  proved require if start is some((position, is_on_end)) {
    position.is_usable(is_on_end, end, progress.deepest)
  }

  claim never panics
  claim terminates
  claim progress.fits(keys, text.size) and progress.keys >= old progress.keys
  claim end.key == old end.key and progress.has_listed(wanted, keys, text)
  claim progress.stops.first() == old progress.stops.first()
  claim if result is none {
    are_usable(graph.bytes, end, branches, progress.deepest)
      and are_visits(wanted, end.depth, branches, progress.deepest, progress.visits)
      and progress.is_at_branch(wanted, text)
  }

  claim if result is none and start is none {
    progress.work_left(branches, keys.size) < (old progress).work_left(old branches, keys.size)
  }

  spec work = progress.work_left(branches, keys.size)
  var now = progress, failure: BadState? = none
  {
    if start is some((position, is_on_end)) {
      arrive(graph, position, is_on_end, edit end, edit branches, edit keys, edit text, edit now)
    }

    while now.keys < keys.size
        and 0 < now.deepest < branches.size - 1
        and now.end <= text.size - spare_text {
      decreases now.work_left(branches, keys.size)
      invariant now.fits(keys, text.size) and now.keys >= progress.keys
      invariant are_usable(graph.bytes, end, branches, now.deepest)
      invariant end.key == wanted.high and now.stops.first() == progress.stops.first()
      invariant now.has_listed(wanted, keys, text) and now.is_at_branch(wanted, text)
      invariant are_visits(wanted, end.depth, branches, now.deepest, now.visits)
      invariant start is not none
        or now.work_left(branches, keys.size) < work
        or (now.work_left(branches, keys.size) == work
          and (now.keys, now.deepest, now.end) == (progress.keys, progress.deepest, progress.end))

      (position, is_on_end) = take_arrow(graph, end, edit branches, edit text, edit now)
      arrive(graph, position, is_on_end, edit end, edit branches, edit keys, edit text, edit now)
    }
  } catch found {
    failure = found
  }

  progress = now
  failure
}

// Follows the deepest branch's next arrow. Returns where that leads, and whether it's on the end's
// path.
inline fn take_arrow(
  graph: Graph,
  end: End,
  edit branches: [Branch],
  edit text: [u8],
  edit now: Progress,
) -> (Position, Bool) fails BadState {
  spec wanted = end.wanted(graph)
  proved require 0 < now.deepest, 0 <= now.start <= now.end < text.size
  proved require are_usable(graph.bytes, end, branches, now.deepest), now.is_at_branch(wanted, text)
  proved require are_visits(wanted, end.depth, branches, now.deepest, now.visits)
  claim never panics
  claim now
    == Progress { ..old now, deepest: now.deepest, end: now.end, visits: proof_only(now.visits) }
  claim old now.end <= now.end <= old now.end + 1 and text[..now.start] == (old text)[..now.start]
  claim if succeeds {
    result.0.origin == (old branches)[old now.deepest].arrows.address
      and are_usable(graph.bytes, end, branches, now.deepest)
      and result.0.is_usable(result.1, end, now.deepest)
  }

  claim if succeeds {
    are_visits(wanted, end.depth, branches, now.deepest, now.visits)
  }

  claim if succeeds { now.is_at(wanted, text, result.0, result.1) }

  spec visit = now.visits[now.deepest - 1]
  spec rest = Visit { ..visit, next: visit.next + 1 }
  spec under = now.visits[..now.deepest - 1]
  prove visit.is_sound(wanted, under.last()) and are_sound(wanted, under)
  prove branches[now.deepest].is_at(graph.bytes, end.depth, visit)

  edit branch = branches[now.deepest]
  prove branch.arrows.are_of(visit.fork, graph.bytes, visit.next, visit.count)
  arrow = branch.arrows.next(graph.bytes)
  prove arrow.label == visit.label(wanted, visit.next)
    and arrow.target == visit.fork.target_in(graph.bytes, visit.next)
  prove branch.arrows.is_empty() == (rest.next == rest.count)
  prove branch.arrows.is_empty() or branch.is_at(graph.bytes, end.depth, rest)
  proof frontier.go_on(wanted, visit, under.last(), now.last())
  proof if rest.next < rest.count { push_visit(wanted, under, rest) }
  now.deepest -= Int(branch.arrows.is_empty())
  now.visits = proof_only(if rest.next < rest.count { under + [rest] } else { under })
  text[now.end] = arrow.label
  now.end += 1
  prove now.spells(text, visit.next_path(wanted))

  (origin, depth) = (branch.arrows.address, branch.depth)
  sum = add_amount(branch.sum, arrow.amount, origin)
  position = Position {
    target: arrow.target,
    origin,
    depth: depth + 1,
    sum,
    path: proof_only(visit.next_path(wanted)),
  }

  is_on_end = depth == end.depth and arrow.label == end.key[depth]
  prove position.arrival(is_on_end) == visit.next_arrival(wanted)
  (position, is_on_end)
}

// Lists the key of a tail. For a fork, it adds a branch, and lists any key that ends there.
inline fn arrive(
  graph: Graph,
  position: Position,
  is_on_end: Bool,
  edit end: End,
  edit branches: [Branch],
  edit keys: [Listed],
  edit text: [u8],
  edit now: Progress,
) fails BadState {
  spec wanted = (old end).wanted(graph)
  proved require now.keys < keys.size, now.deepest < branches.size - 1
  proved require now.end <= text.size - spare_text + 1, now.fits(keys, text.size)
  proved require are_usable(graph.bytes, end, branches, now.deepest)
  proved require position.is_usable(is_on_end, end, now.deepest)
  proved require now.has_listed(end.wanted(graph), keys, text),
    now.is_at(end.wanted(graph), text, position, is_on_end)
  proved require are_visits(end.wanted(graph), end.depth, branches, now.deepest, now.visits)
  claim never panics
  claim terminates
  claim now.fits(keys, text.size) and now.keys >= old now.keys
  claim end.key == old end.key and now.stops.first() == old now.stops.first()
  claim now.has_listed(wanted, keys, text)
  claim if succeeds { are_usable(graph.bytes, end, branches, now.deepest) }
  claim if succeeds {
    are_visits(wanted, end.depth, branches, now.deepest, now.visits)
  }

  claim if succeeds { now.is_at_branch(wanted, text) }
  claim if succeeds and now.keys == old now.keys and now.deepest > 0 {
    branches[now.deepest].arrows.address < position.origin
  }

  spec arrival = position.arrival(is_on_end)
  if not targets.is_fork(position.target) {
    proof frontier.list_tail(wanted, arrival, now.visits.last(), now.last())
    list(
      position.target,
      position.sum,
      branches,
      edit keys,
      edit now,
      proof_only(Spelled { wanted, text, path: position.path }),
    )
    return
  }

  bytes = graph.bytes
  var is_fetched = true
  prefetch_beyond(bytes, position.origin, position.target, edit is_fetched)
  fork = fork_beyond(bytes, position.origin, position.target)
  bytes.prefetch(fork.address + read_ahead)
  row = targets.row_size(position.target)
  text[now.end..now.end + 16].copy_from(bytes[fork.address - row..fork.address - row + 16])
  now.end += row
  prove arrival.fork(graph) == fork and text[..now.start] == (old text)[..now.start]
  prove text[now.start..now.end]
    == (old text)[now.start..old now.end] + graph.row(fork, position.target)

  var count = fork.count
  if is_on_end {
    count = end.cut_after_row(bytes, fork, position) else {
      proof frontier.reach_end(wanted, arrival, fork, now.last())
      return
    }
  }

  spec visit = arrival.visit(wanted, fork, count)
  prove visit.is_on_end == (position.depth + row == end.depth)
  prove arrival.enters(wanted, visit) and now.spells(text, visit.path)
  proof frontier.enter(wanted, arrival, visit, now.visits.last(), now.last())
  proof if count > 0 { push_visit(wanted, now.visits, visit) }
  branches[now.deepest + 1] = Branch {
    arrows: fork.arrows(bytes, 0, count),
    depth: position.depth + row,
    sum: position.sum,
  }

  now.deepest += Int(count > 0)
  now.visits = proof_only(if count > 0 { now.visits + [visit] } else { now.visits })
  prove are_visits(wanted, end.depth, branches, now.deepest, now.visits)
  prove are_usable(bytes, end, branches, now.deepest)
  if fork.is_final() {
    number = add_amount(position.sum, fork.ending(bytes), fork.address)
    prove visit.path + graph.tails().labels(targets.leaf) == visit.path
    list(
      targets.leaf,
      number,
      branches,
      edit keys,
      edit now,
      proof_only(Spelled { wanted, text, path: visit.path }),
    )
  }
}

// Ends the next key with a tail, and starts the one after it at the deepest branch.
inline fn list(
  tail: u64,
  number: u64,
  branches: [Branch],
  edit keys: [Listed],
  edit now: Progress,
  so_far: ProofOnly<Spelled>,
) {
  spec wanted = so_far.wanted
  spec text = so_far.text
  spec key = so_far.path + wanted.graph.tails().labels(tail)
  proved require now.has_listed(wanted, keys, text), now.spells(text, so_far.path)
  proved require now.fits(keys, text.size),
    now.end + piece_room <= text.size,
    0 <= now.deepest < branches.size
  proved require now.last().leads_to(wanted, now.last().then(key, number))
  proved require now.last().then(key, number).is_before(wanted, now.visits.last())
  proved require if now.visits.last() is some(deepest) {
    key.starts_with(deepest.path) and branches[now.deepest].depth == deepest.path.size
  }

  claim now.has_listed(wanted, keys, text) and now.is_at_branch(wanted, text)
  claim now.fits(keys, text.size) and now.stops.first() == old now.stops.first()

  keys[now.keys] = Listed { shared: now.shared, start: now.start, end: now.end, tail, number }
  now.keys += 1
  now.shared = branches[now.deepest].depth
  now.start = now.end + piece_room * Int(targets.is_piece(tail))
  now.end = now.start
  spec stop = now.last().then(key, number)
  proof one_more(
    wanted,
    now.stops,
    (old keys)[..now.keys - 1],
    text[..now.start],
    keys[now.keys - 1],
    stop,
  )
  prove keys[..now.keys] == (old keys)[..now.keys - 1] + [keys[now.keys - 1]]
  now.stops = proof_only(now.stops + [stop])
}

// Moves the keys' pieces into the text, as far as they fit. Each piece of a tail is a cache miss
// that has to wait for the one before, so all the keys take a piece together, and their misses
// overlap.
simd fn spell_tails(pieces: Tails, edit keys: [Listed], edit text: [u8], used: ProofOnly<Int>) {
  require keys.size <= largest_batch
  proved require 0 <= used
    and are_apart(keys)
    and every key in keys { key.fits(text.size) and key.limit() <= used }
  claim never panics
  claim terminates
  claim every key in keys { key.fits(text.size) }
  claim are_same_keys(pieces, keys, text, old keys, old text)
  claim every at in used..text.size { text[at] == (old text)[at] }

  var waiting = [u8(0); largest_batch], count = 0
  for index, key in keys {
    invariant 0 <= count <= index and rise_between(waiting, 0, count)

    waiting[count] = u8(index)
    count += Int(targets.is_piece(key.tail))
  }

  for index in waiting[..count] { pieces.prefetch(keys[Int(index)].tail) }
  spec var rounds = 0
  while count > 0 {
    decreases piece_room - rounds
    invariant 0 <= count <= keys.size and 0 <= rounds <= piece_room - Int(count > 0)
    invariant every key in keys { key.fits(text.size) }
    invariant are_same_keys(pieces, keys, text, old keys, old text)
    invariant every k in 0..count { is_waiting(keys, waiting[k], rounds) }
    invariant rise_between(waiting, 0, count)

    var left = 0
    for i in 0..count {
      // Labels only move from a key's tail to its text, so no key changes.
      invariant are_same_keys(pieces, keys, text, old keys, old text)
      invariant 0 <= left <= i and (left == 0 or rounds < piece_room - 1)
      invariant every key in keys { key.fits(text.size) }
      invariant every k in i..count { is_waiting(keys, waiting[k], rounds) }
      invariant rise_between(waiting, 0, left) and rise_between(waiting, i, count)
      invariant i == count or every k in 0..left { waiting[k] < waiting[i] }

      index = waiting[i]
      spec keys_before = keys
      spec text_before = text
      edit key = keys[Int(index)]
      size = targets.piece_size(key.tail)
      if key.end - key.start + size > piece_room - 32 { continue }
      next = pieces.copy_piece(key.tail, edit text, key.end) else continue
      pieces.prefetch(next)
      key.end += size
      key.tail = next
      proof take_piece(pieces, index, keys, text, keys_before, text_before, old keys, old text)
      waiting[left] = index
      left += Int(targets.is_piece(next))
    }

    count = left
    spec rounds += 1
  }
}
