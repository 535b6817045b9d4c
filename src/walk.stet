// Goes through a map's forks in byte order, and lists the keys that it passes a batch at a time.
import ./forks { Arrows, Fork, add_amount }
import ./graph { Graph, fork_beyond, prefetch_beyond }
import ./tails { Tails }
import ./targets { BadState }

part proofs/walk

pub const largest_batch = 256

// A key whose tail is in pieces gets this much more of the text, and can fill all but 32 bytes.
const piece_room = 128

// Whole vectors are copied, so an arrow is only followed if the text has this much room.
const spare_text = piece_room + 64

// Forks are mostly read in the order that they were written, and are fetched this many bytes early.
const read_ahead = 1024

// The text only grows beyond this for a single key, so a batch of long keys is cut short.
const enough_text = 32 * 1024

const usual_branches = 12
const usual_text_per_key = 48
const off_the_end = -1

// A key that's the first `shared` bytes of the one before it, then the text from `start` up to
// `end`, and then the labels of `tail`.
pub data Listed { shared: Int, start: Int, end: Int, tail: u64, number: u64 }

// A fork on the current path, with the arrows that are still to be followed.
type Branch { arrows: Arrows, depth: Size, sum: u64 }

// A stored target, the address that it's stored at, and the depth and the sum that it's reached by.
type Position { target: u64, origin: Size, depth: Size, sum: u64 }

// How much of the walk's lists is in use.
type Progress {
  keys: Int = 0,
  // The index of the deepest branch. The first is a blank, so that there's always one.
  deepest: Int = 0,
  // The next key so far, in the same terms as a Listed.
  shared: Int = 0,
  start: Int = 0,
  end: Int = 0,
}

// The walk stops before `key`. The forks on that key's path have their later arrows cut off, and
// `depth` is that of the deepest which has been entered.
type End { key: List<u8>, depth: Int } where depth < key.size

pub type Walk {
  pub readonly graph: Graph,
  // The batch is the first `count()` of these keys.
  pub readonly keys: List<Listed> = [],
  pub readonly text: List<u8> = [],
  // It comes after the batch's keys.
  pub readonly failure: BadState? = none,
  branches: List<Branch> = [],
  progress: Progress = Progress {},
  // Where the walk begins, until it has gone on from there, and whether that's on the end's path.
  start: (Position, Bool)?,
  end: End = End { key: [], depth: off_the_end },
}
  claim @progress.fits(@keys, @text.size)
  claim are_usable(@graph.bytes, @end, @branches, @progress.deepest)
  claim if @start is some((position, is_on_end)) {
    position.is_usable(is_on_end, @end, @progress.deepest)
  }

const blank_key = Listed { shared: 0, start: 0, end: 0, tail: 0, number: 0 }
const blank_branch = Branch { arrows: forks.no_arrows, depth: 0, sum: 0 }

pub fn Walk.new(graph: Graph) -> Walk { Walk { graph, start: (root_of(graph), false) } }

pub fn Walk.empty() -> Walk {
  Walk { graph: Graph { bytes: [], pieces_start: 0, root: 0, root_amount: 0 }, start: none }
}

inline fn root_of(graph: Graph) -> Position {
  Position { target: graph.root, origin: graph.pieces_start, depth: 0, sum: graph.root_amount }
}

pub inline fn Walk.count(self) -> Int { @progress.keys }

pub inline fn Walk.has_ended(self) -> Bool { @start is none and @progress.deepest == 0 }

// The walk doesn't compare tails with its end, so its very last key may be one that's past it. No
// range ends before the empty key, so that stands for no end.
pub inline fn Walk.is_past_end(self, key: [u8]) -> Bool {
  not @end.key.is_empty() and not key.less(@end.key)
}

// Whether the walk begins at a tail, whose key comes first and may be before the walk's range.
pub inline fn Walk.starts_at_tail(self) -> Bool {
  @start is some((position, _)) and not targets.is_fork(position.target)
}

// Makes a walk that skips the keys before `low`, and stops before `high`. It follows `low` as far
// as the forks have it, and keeps only the branches to later keys.
pub simd fn Walk.between(graph: Graph, low: [u8], take high: List<u8>?, first_batch: Size) -> Walk
    fails BadState {
  from graph
  require first_batch <= largest_batch
  claim never panics
  claim terminates
  claim if succeeds { result.count() == 0 }

  var end = End { key: [], depth: off_the_end }, common = off_the_end
  if take high is some(key) {
    if not low.less(key) { return Walk.empty() }
    common = low.common_prefix(key).size
    end = End { key, depth: off_the_end }
  }

  var text = List.filled(low.size + spare_text + first_batch * usual_text_per_key, u8(0))
  text[..low.size].copy_from(low)
  var branches = List.filled(usual_branches, blank_branch), deepest = 0

  bytes = graph.bytes
  var position = root_of(graph), is_fetched = false, is_passed = false
  while targets.is_fork(position.target) {
    decreases position.origin
    invariant not is_passed and position.depth <= low.size and common < end.key.size
    invariant deepest < branches.size and branches[deepest].depth <= position.depth
    invariant are_usable(bytes, end, branches, deepest)
    invariant position.is_usable(position.depth <= common, end, deepest)

    prefetch_beyond(bytes, position.origin, position.target, edit is_fetched)
    fork = fork_beyond(bytes, position.origin, position.target)
    row = bytes[fork.address - targets.row_size(position.target)..fork.address]
    depth = position.depth + row.size
    if depth >= low.size or (row.size > 0 and row != low[position.depth..depth]) {
      is_passed = row.less(low[position.depth..])
      break
    }

    index = fork.count_below(bytes, low[depth])
    is_found = index < fork.count and fork.label(bytes, index) == low[depth]
    if depth >= common {
      count = if depth == common { end.cut(bytes, fork, depth) } else { fork.count }
      if index + Int(is_found) < count {
        arrows = fork.arrows(bytes, index + Int(is_found), count)
        branches.grow_to(deepest + 2, blank_branch)
        deepest += 1
        branches[deepest] = Branch { arrows, depth, sum: position.sum }
      }
    }

    is_passed = not is_found
    if is_passed { break }
    sum = add_amount(position.sum, fork.amount(bytes, index), fork.address)
    target = fork.stored_target(bytes, index)
    position = Position { target, origin: fork.address, depth: depth + 1, sum }
  }

  // If the position has no more keys to give, the walk goes on from the deepest branch.
  start = if is_passed { none } else { some((position, position.depth <= common)) }
  progress = Progress {
    deepest,
    end: if is_passed { branches[deepest].depth } else { position.depth },
  }

  Walk { graph, text, branches, progress, start, end }
}

// Returns how many arrows of a fork on the end's path don't go past it.
inline fn End.cut(edit self, bytes: [u8], fork: Fork, depth: Size) -> Int {
  @depth = depth
  below = fork.count_below(bytes, @key[depth])
  below + Int(below < fork.count and fork.label(bytes, below) == @key[depth])
}

// Does the same for a fork whose row starts on the end's path. Returns none if the fork itself is
// at the end or past it.
simd fn End.cut_after_row(edit self, bytes: [u8], fork: Fork, position: Position) -> Int? {
  row = bytes[fork.address - targets.row_size(position.target)..fork.address]
  rest = @key[position.depth..]
  if not row.less(rest) { return none }
  if rest.starts_with(row) { @cut(bytes, fork, position.depth + row.size) } else { fork.count }
}

// Replaces the batch with up to `most` more keys.
pub fn Walk.list_keys(edit self, most: Size) {
  require 1 <= most <= largest_batch
  claim never panics
  claim terminates
  claim @count() > 0 or @has_ended()

  @keys.grow_to(most, blank_key)
  begun = @progress.end - @progress.start
  if @progress.start > 0 { @text.copy_items(@progress.start, 0, begun) }
  @progress = Progress { ..@progress, keys: 0, start: 0, end: begun }

  while @progress.keys < most and not @has_ended() {
    decreases (Int(@start is not none), @progress.work_left(@branches, most))
    invariant @progress.keys <= most <= @keys.size

    if @progress.end + spare_text > @text.size {
      if @progress.keys > 0 and @text.size >= enough_text { break }
      @text.grow_to(2 * (@progress.end + spare_text), 0)
    }

    if @progress.deepest + 2 > @branches.size {
      @branches.grow_by(@branches.size + usual_branches, blank_branch)
    }

    @failure = follow_arrows(
      @graph.bytes,
      @start.take(),
      edit @end,
      edit @branches,
      edit @keys[..most],
      edit @text,
      edit @progress,
    )
    if @failure is not none { @progress.deepest = 0 }
  }

  spell_tails(@graph.tails(), edit @keys[..@progress.keys], edit @text)
}

// Goes on until the walk ends or one of its lists is full, and returns any failure.
simd fn follow_arrows(
  bytes: [u8],
  start: (Position, Bool)?,
  edit end: End,
  edit branches: [Branch],
  edit keys: [Listed],
  edit text: [u8],
  edit progress: Progress,
) -> BadState? {
  require 0 <= progress.keys < keys.size, 0 <= progress.deepest < branches.size - 1
  require progress.end <= text.size - spare_text, start is not none or progress.deepest > 0
  proved require progress.fits(keys, text.size), are_usable(bytes, end, branches, progress.deepest)
  proved require if start is some((position, is_on_end)) {
    position.is_usable(is_on_end, end, progress.deepest)
  }

  claim never panics
  claim terminates
  claim progress.fits(keys, text.size) and progress.keys >= old progress.keys
  claim if result is none { are_usable(bytes, end, branches, progress.deepest) }
  claim if result is none and start is none {
    progress.work_left(branches, keys.size) < (old progress).work_left(old branches, keys.size)
  }

  spec work = progress.work_left(branches, keys.size)
  var now = progress, failure: BadState? = none
  {
    if start is some((position, is_on_end)) {
      arrive(bytes, position, is_on_end, edit end, edit branches, edit keys, edit text, edit now)
    }

    while now.keys < keys.size
        and 0 < now.deepest < branches.size - 1
        and now.end <= text.size - spare_text {
      decreases now.work_left(branches, keys.size)
      invariant now.fits(keys, text.size) and now.keys >= progress.keys
      invariant are_usable(bytes, end, branches, now.deepest)
      invariant start is not none
        or now.work_left(branches, keys.size) < work
        or (now.work_left(branches, keys.size) == work
          and (now.keys, now.deepest, now.end) == (progress.keys, progress.deepest, progress.end))

      edit branch = branches[now.deepest]
      arrow = branch.arrows.next(bytes)
      now.deepest -= Int(branch.arrows.is_empty())
      text[now.end] = arrow.label
      now.end += 1

      origin = branch.arrows.address
      depth = branch.depth
      sum = add_amount(branch.sum, arrow.amount, origin)
      position = Position { target: arrow.target, origin, depth: depth + 1, sum }
      is_on_end = depth == end.depth and arrow.label == end.key[depth]
      arrive(bytes, position, is_on_end, edit end, edit branches, edit keys, edit text, edit now)
    }
  } catch found {
    failure = found
  }

  progress = now
  failure
}

inline fn arrive(
  bytes: [u8],
  position: Position,
  is_on_end: Bool,
  edit end: End,
  edit branches: [Branch],
  edit keys: [Listed],
  edit text: [u8],
  edit now: Progress,
) fails BadState {
  proved require now.keys < keys.size, now.deepest < branches.size - 1
  proved require now.end <= text.size - spare_text + 1, now.fits(keys, text.size)
  proved require are_usable(bytes, end, branches, now.deepest)
  proved require position.is_usable(is_on_end, end, now.deepest)
  claim never panics
  claim terminates
  claim now.fits(keys, text.size) and now.keys >= old now.keys
  claim if succeeds { are_usable(bytes, end, branches, now.deepest) }
  claim if succeeds and now.keys == old now.keys and now.deepest > 0 {
    branches[now.deepest].arrows.address < position.origin
  }

  if not targets.is_fork(position.target) {
    list(position.target, position.sum, branches, edit keys, edit now)
    return
  }

  var is_fetched = true
  prefetch_beyond(bytes, position.origin, position.target, edit is_fetched)
  fork = fork_beyond(bytes, position.origin, position.target)
  bytes.prefetch(fork.address + read_ahead)
  row = targets.row_size(position.target)
  text[now.end..now.end + 16].copy_from(bytes[fork.address - row..fork.address - row + 16])
  now.end += row

  var count = fork.count
  if is_on_end { count = end.cut_after_row(bytes, fork, position) else return }
  branches[now.deepest + 1] = Branch {
    arrows: fork.arrows(bytes, 0, count),
    depth: position.depth + row,
    sum: position.sum,
  }

  now.deepest += Int(count > 0)
  if fork.is_final() {
    number = add_amount(position.sum, fork.ending(bytes), fork.address)
    list(targets.leaf, number, branches, edit keys, edit now)
  }
}

inline fn list(
  tail: u64,
  number: u64,
  branches: [Branch],
  edit keys: [Listed],
  edit now: Progress,
) {
  keys[now.keys] = Listed { shared: now.shared, start: now.start, end: now.end, tail, number }
  now.keys += 1
  now.shared = branches[now.deepest].depth
  now.start = now.end + piece_room * Int(targets.is_piece(tail))
  now.end = now.start
}

// Moves the keys' pieces into the text, as far as they fit. Each piece of a tail is a cache miss
// that has to wait for the one before, so all the keys take a piece together, and their misses
// overlap.
simd fn spell_tails(pieces: Tails, edit keys: [Listed], edit text: [u8]) {
  require keys.size <= largest_batch
  proved require every key in keys { key.fits(text.size) }
  claim never panics
  claim terminates
  claim every key in keys { key.fits(text.size) }

  var waiting = [u8(0); largest_batch], count = 0
  for index, key in keys {
    invariant 0 <= count <= index and rise_between(waiting, 0, count)
    invariant every k in 0..count { waiting[k] < index and is_waiting(keys, waiting[k], 0) }

    waiting[count] = u8(index)
    count += Int(targets.is_piece(key.tail))
  }

  for index in waiting[..count] { pieces.prefetch(keys[Int(index)].tail) }
  spec var rounds = 0
  while count > 0 {
    decreases piece_room - rounds
    invariant 0 <= count <= keys.size and 0 <= rounds <= piece_room - Int(count > 0)
    invariant every key in keys { key.fits(text.size) }
    invariant every k in 0..count { is_waiting(keys, waiting[k], rounds) }
    invariant rise_between(waiting, 0, count)

    var left = 0
    for i in 0..count {
      invariant 0 <= left <= i and (left == 0 or rounds < piece_room - 1)
      invariant every key in keys { key.fits(text.size) }
      invariant every k in 0..left { is_waiting(keys, waiting[k], rounds + 1) }
      invariant every k in i..count { is_waiting(keys, waiting[k], rounds) }
      invariant rise_between(waiting, 0, left) and rise_between(waiting, i, count)
      invariant i == count or every k in 0..left { waiting[k] < waiting[i] }

      index = waiting[i]
      edit key = keys[Int(index)]
      size = targets.piece_size(key.tail)
      if key.end - key.start + size > piece_room - 32 { continue }
      next = pieces.copy_piece(key.tail, edit text, key.end) else continue
      pieces.prefetch(next)
      key.end += size
      key.tail = next
      waiting[left] = index
      left += Int(targets.is_piece(next))
    }

    count = left
    spec rounds += 1
  }
}
