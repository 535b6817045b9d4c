// Goes through a map's forks in byte order, and lists the keys that it passes a batch at a time.
import ./forks { Fork, add_amount }
import ./graph { Graph, fork_beyond, prefetch_beyond }
import ./tails { Tails }
import ./targets { BadState }

// Whole vectors are copied, so the text always has this much room after what's in use.
pub const spare_text = 192

pub const largest_batch = 256

// A key whose tail is in pieces gets this much of the text, and can fill all but the last 32 bytes.
const key_room = 128

const usual_branches = 16

// Forks are mostly read in the order that they were written, and are fetched this many bytes early.
const read_ahead = 768

const no_end = -1

// A key that's the first `shared` bytes of the one before it, then the text from `start` up to
// `end`, and then the labels of `tail` if that's a piece.
pub data Listed { shared: Int, start: Int, end: Int, tail: u64, number: u64 }

// A fork on the current path whose arrows from `next` on are still to be followed.
type Branch { fork: Fork, next: Int, depth: Int, sum: u64 }

// A stored target, the address that it's stored at, and the depth and the sum that it's reached by.
type Position { target: u64, origin: Int, depth: Int, sum: u64 }

// The text of the key that's being spelled begins at `start`, with its byte at the depth `shared`.
type NextKey { start: Int, shared: Int }

inline fn NextKey.offset(self, depth: Int) -> Int { @start + (depth - @shared) }

pub type Walk {
  pub readonly graph: Graph,
  // The latest batch.
  pub keys: List<Listed> = [],
  pub text: List<u8> = [],
  // The walk stops before this key. But it doesn't read tails, so its very last key may be past it.
  pub readonly end: List<u8>? = none,
  // It comes after the batch's keys.
  pub readonly failure: BadState? = none,
  // Where the walk begins, until it has gone on from there. The text has the way to it.
  start: Position?,
  has_begun: Bool = false,
  // This is a stack, with spare items on top so that a pop needs no branch.
  branches: List<Branch> = [],
  branch_count: Int = 0,
  // How many bytes the path shares with `end`. Arrows that are deeper can't reach it.
  matched: Int = no_end,
}

pub fn Walk.new(graph: Graph) -> Walk {
  start = Position {
    target: graph.root,
    origin: graph.pieces_start,
    depth: 0,
    sum: graph.root_amount,
  }

  Walk { graph, start }
}

pub fn Walk.empty() -> Walk {
  Walk { graph: Graph { bytes: [], pieces_start: 0, root: 0, root_amount: 0 }, start: none }
}

pub fn Walk.stop(edit self) {
  @start = none
  @branch_count = 0
}

pub inline fn Walk.has_ended(self) -> Bool { @start is none and @branch_count == 0 }

// Makes a new walk skip the keys before `low`, and stop before `end`. It follows `low` as far as
// the forks have it, and keeps only the branches to later keys. Returns true if that leads to a
// tail, whose key comes first and may be before `low`.
pub simd fn Walk.narrow(edit self, low: [u8], take end: List<u8>?) -> Bool fails BadState {
  var position = @start.take() else return false
  if end is some(key) {
    if not low.less(key) { return false }
    @matched = low.common_prefix(key).size
  }

  @end = end
  @text.reserve(low.size + 16 * spare_text)
  @text.extend(low)
  @branches.reserve(usual_branches)
  bytes = @graph.bytes
  while targets.is_fork(position.target) {
    _ = prefetch_beyond(bytes, position.origin, position.target)
    fork = fork_beyond(bytes, position.origin, position.target)
    row = bytes[fork.address - targets.row_size(position.target)..fork.address]
    depth = position.depth + row.size
    if depth >= low.size or (row.size > 0 and row != low[position.depth..depth]) {
      if not row.less(low[position.depth..]) { @start = position }
      return false
    }

    index = fork.count_below(bytes, low[depth])
    is_found = index < fork.count and fork.label(bytes, index) == low[depth]
    next = index + Int(is_found)
    if next < fork.count {
      @keep_branch(Branch { fork, next, depth, sum: position.sum })
    }

    if not is_found { return false }

    sum = add_amount(position.sum, fork.amount(bytes, index), fork.address)
    target = fork.stored_target(bytes, index)
    position = Position { target, origin: fork.address, depth: depth + 1, sum }
  }

  @start = position
  true
}

// Replaces the batch with up to `most` more keys.
pub fn Walk.list_keys(edit self, most: Size) {
  require most <= largest_batch

  @keys.clear()
  @keys.reserve(most)
  @follow_arrows(most) catch failure {
    @failure = failure
    @stop()
  }

  spell_tails(@graph.tails(), edit @keys, edit @text)
}

// Moves the keys' pieces into the text, as far as they fit. Each piece of a tail is a cache miss
// that has to wait for the one before, so all the keys take a piece together, and their misses
// overlap.
simd fn spell_tails(pieces: Tails, edit keys: [Listed], edit text: [u8]) {
  require keys.size <= largest_batch

  var waiting = [u8(0); largest_batch], count = 0
  for index, key in keys {
    waiting[count] = u8(index)
    count += Int(targets.is_piece(key.tail))
  }

  while count > 0 {
    var left = 0
    for i in 0..count {
      index = waiting[i]
      edit key = keys[Int(index)]
      room = key.start + key_room - 32 - key.end
      next = pieces.copy_piece(key.tail, edit text, key.end, room) else continue
      pieces.prefetch(next)
      end = key.end + targets.piece_size(key.tail)
      key.end = end + tails.store_if_short(edit text, end, next)
      key.tail = next
      waiting[left] = index
      left += Int(targets.is_piece(next))
    }

    count = left
  }
}

simd fn Walk.follow_arrows(edit self, most: Size) fails BadState {
  bytes = @graph.bytes
  var next = NextKey { start: 0, shared: if @has_begun { Int.max_value() } else { 0 } }
  @has_begun = true
  if @start.take() is some(position) {
    @make_room(position.depth)
    @arrive(position, position.depth, edit next)
  }

  while @keys.size < most and @branch_count > 0 {
    edit branch = @branches[@branch_count - 1]
    Branch { fork, next: index, depth, sum } = branch
    branch.next = index + 1
    @branch_count -= Int(index + 1 == fork.count)

    // Labels that didn't rise would give keys out of order, or twice.
    label = fork.label(bytes, index)
    if (index > 0) & (label <= fork.label(bytes, index - 1)) {
      fail BadState { address: fork.address }
    }

    next.shared = min(next.shared, depth)
    @make_room(next.offset(depth))
    @text[next.offset(depth)] = label
    position = Position {
      target: fork.stored_target(bytes, index),
      origin: fork.address,
      depth: depth + 1,
      sum: add_amount(sum, fork.amount(bytes, index), fork.address),
    }

    @arrive(position, depth, edit next)
  }
}

// Goes to a state, by a way that left the last path at the depth `turn`.
inline fn Walk.arrive(edit self, position: Position, turn: Int, edit next: NextKey) fails BadState {
  bytes = @graph.bytes
  at = next.offset(position.depth)
  if not targets.is_fork(position.target) {
    if turn <= @matched and @passes_end(turn, next.offset(turn), at) { return }
    @list(at, position.target, position.sum, edit next)
    return
  }

  fork = fork_beyond(bytes, position.origin, position.target)
  bytes.prefetch(fork.address + read_ahead)
  row = targets.row_size(position.target)
  @text[at..at + 16].copy_from(bytes[fork.address - row..fork.address - row + 16])
  if turn <= @matched and @passes_end(turn, next.offset(turn), at + row) { return }

  @keep_branch(Branch { fork, next: 0, depth: position.depth + row, sum: position.sum })
  if fork.is_final() {
    number = add_amount(position.sum, fork.ending(bytes), fork.address)
    @list(at + row, targets.leaf, number, edit next)
  }
}

// Lists the next key, whose text so far ends at `at`.
inline fn Walk.list(edit self, at: Int, tail: u64, number: u64, edit next: NextKey) {
  end = at + tails.store_if_short(edit @text, at, tail)
  @keys.push(Listed { shared: next.shared, start: next.start, end, tail, number })
  @graph.tails().prefetch(tail)
  start = max(end, next.start + key_room * Int(targets.is_piece(tail)))
  next = NextKey { start, shared: Int.max_value() }
}

// Stops the walk if the path has reached `end`. They're the same up to `depth`, and the rest of the
// path is in the text from `start` up to `stop`.
fn Walk.passes_end(edit self, depth: Int, start: Int, stop: Int) -> Bool {
  end = @end else return false
  path = @text[start..stop]
  if path.less(end[depth..]) {
    @matched = depth + path.common_prefix(end[depth..]).size
    return false
  }

  @stop()
  true
}

inline fn Walk.keep_branch(edit self, branch: Branch) {
  if @branch_count == @branches.size {
    @branches.push(branch)
  } else {
    @branches[@branch_count] = branch
  }

  @branch_count += 1
}

inline fn Walk.make_room(edit self, offset: Int) {
  if offset + spare_text > @text.size { @text.grow_to(2 * (offset + spare_text), 0) }
}
