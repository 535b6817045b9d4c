// Walks the keys of a map of version 1. It holds one key, and the forks on that key's path.
import ../bad_state { BadState }
import ../order
import ./states { Address, Arrow, State }

// Making room for this many at once saves up to a tenth of the time of a short range.
const usual_branches = 8

// A state, and the sum of the amounts on the way to it.
pub data Position { address: Address, sum: u64 }

// A state on the current key's path whose arrows from `next` on are still to be followed.
type Branch { state: State, next: Size, depth: Size, sum: u64 }

pub type Scan {
  // These two mean something only after `advance` has returned true.
  pub readonly key: List<u8> = [],
  pub readonly number: u64 = 0,
  bytes: [u8],
  root: Position,
  // Where `key` leads, until the walk has gone on from there.
  start: Position?,
  branches: List<Branch> = [],
  // The scan stops before this key.
  end: List<u8>? = none,
  failure: BadState? = none,
}
  claim @root.address <= @bytes.size
  claim if @start is some(position) { position.address <= @bytes.size }
  claim every branch in @branches {
    branch.state.address <= @bytes.size and branch.next < branch.state.count
  }
  claim every i, branch in @branches {
    every j in 0..i { @branches[j].depth < branch.depth }
  }
  claim every branch in @branches {
    branch.is_passed_by(@key, @bytes) or (branch.depth == @key.size and @start is none)
  }

// Whether the key goes through this branch's state, by the arrow just before those that are left.
spec fn Branch.is_passed_by(self, key: [u8], bytes: [u8]) -> Bool {
  @depth < key.size and @next > 0 and @state.has_label(bytes, @next - 1, key[@depth])
}

// Whether a key is at or after the branch's next arrow. If that arrow's label doesn't rise, the
// scan fails there and gives no more.
spec fn Branch.may_give(self, bytes: [u8], path: [u8], key: [u8]) -> Bool {
  label = @state.label(bytes, @next)
  @depth <= path.size
    and (@next == 0 or @state.label(bytes, @next - 1) < label)
    and not key.less(path[..@depth] + [label])
}

// Whether a key is in the part of its range that the scan hasn't passed.
pub spec fn Scan.may_give(self, key: [u8]) -> Bool {
  if @failure is not none or (@end is some(end) and not key.less(end)) { return false }
  if @start is not none { return not key.less(@key) }
  @branches.last() is some(branch) and branch.may_give(@bytes, @key, key)
}

pub spec fn Scan.has_failed(self) -> Bool { @failure is not none }

pub fn begin(bytes: [u8], root: Position) -> Scan {
  require root.address <= bytes.size

  Scan { bytes, root, start: root }
}

// Scans the keys from `low` on, and stops before `end`.
pub fn begin_range(bytes: [u8], root: Position, low: [u8], take end: List<u8>?) -> Scan
    fails BadState {
  from bytes
  require root.address <= bytes.size
  claim never panics
  claim terminates
  claim if succeeds {
    every key: List<u8> {
      if result.may_give(key) { order.is_in(key, low, old end) }
    }
  }

  var scan = Scan { bytes, root, start: root, end }
  scan.seek(low)
  scan
}

// Leaves out the keys before `low`, by starting again from the root. It never goes back.
pub fn Scan.skip_to(edit self, low: [u8]) fails BadState {
  claim never panics
  claim terminates
  claim every key: List<u8> {
    if @may_give(key) { (old self).may_give(key) and not key.less(low) }
  }

  claim fails == @has_failed() and (fails or not (old self).has_failed())

  if @failure is some(failure) { fail failure }
  if not @is_yet_to_pass(low) { return }

  @key.clear()
  @branches.clear()
  @start = @root
  @seek(low) catch failure {
    @failure = failure
    fail failure
  }
}

// Whether a key is at or after the path that the scan takes next. If that's by a label which
// doesn't rise, there's no such key, and the next step is left to fail.
fn Scan.is_yet_to_pass(self, key: [u8]) -> Bool {
  claim result
    == if @start is not none {
      not key.less(@key)
    } else {
      @branches.last() is some(branch) and branch.may_give(@bytes, @key, key)
    }

  if @start is not none { return not key.less(@key) }
  Branch { state, next, depth, .. } = @branches.last() else return false
  labels = state.labels(@bytes)
  if next > 0 and labels[next] <= labels[next - 1] { return false }

  path = @key[..depth]
  proof order.from_label(key, path, labels[next])
  if key.starts_with(path) {
    depth < key.size and labels[next] <= key[depth]
  } else {
    path.less(key)
  }
}

// Makes a new scan skip the keys before `low`. It follows `low` as far as the map has it, and keeps
// only the branches to later keys.
fn Scan.seek(edit self, low: [u8]) fails BadState {
  proved require @key.is_empty() and @branches.is_empty()
  claim every key: List<u8> {
    if @may_give(key) { not key.less(low) }
  } by {
    if @start is none and @branches.last() is some(branch) {
      less_past(low, @key[..branch.depth] + [branch.state.label(@bytes, branch.next)], branch.depth)
    }
  }

  @key.reserve(low.size)
  @branches.reserve(min(low.size, usual_branches))
  for depth, byte in low {
    invariant low.starts_with(@key) and (@start is none or @key.size == depth)
    invariant every branch in @branches {
      branch.depth < @key.size
        or (branch.depth < low.size and low[branch.depth] < branch.state.label(@bytes, branch.next))
    }

    Position { address, sum } = @start.take() else return
    state = State.at(@bytes, address)
    labels = state.labels(@bytes)
    index = labels.find_where(label => label >= byte) else return
    if labels[index] == byte {
      @keep_branch(state, index + 1, sum)
      @start = @follow(state, index, sum)
    } else {
      @keep_branch(state, index, sum)
    }
  }
}

// Moves to the next key, or returns false if there's none. Once it has failed it always does, so
// that a scan never seems complete with keys missing.
pub fn Scan.advance(edit self) -> Bool fails BadState {
  claim never panics
  claim terminates

  // Only the first call finds a start, and each later one gives a later key, whatever the bytes
  // are.
  claim if succeeds { @start is none }
  claim if succeeds and result and old @start is none { (old @key).less(@key) }
  claim if succeeds and result and @end is some(end) { @key.less(end) }
  claim if succeeds and result { (old self).may_give(@key) }
  claim every key: List<u8> {
    if @may_give(key) {
      (old self).may_give(key) and succeeds and result and @key.less(key)
    }
  } by {
    if @branches.last() is some(branch) {
      less_past(
        @key,
        @key[..branch.depth] + [branch.state.label(@bytes, branch.next)],
        branch.depth,
      )
    }
  }

  claim fails == @has_failed() and (fails or not (old self).has_failed())

  if @failure is some(failure) { fail failure }

  has_key = @find_next() catch failure {
    @failure = failure
    fail failure
  }

  if has_key and @end is some(end) and not @key.less(end) {
    @branches.clear()
    return false
  }

  has_key
}

inline fn Scan.find_next(edit self) -> Bool fails BadState {
  claim if succeeds { @start is none and (result or @branches.is_empty()) }
  claim if succeeds and result {
    if old @start is none {
      (old @key).less(@key)
        and (old @branches).last() is some(branch)
        and branch.may_give(@bytes, old @key, @key)
    } else {
      not @key.less(old @key)
    }
  }

  var position = @start.take() else @take_branch() else return false
  spec turned = @key
  loop {
    decreases position.address
    invariant @start is none and @key.starts_with(turned)
    invariant every branch in @branches { branch.depth < @key.size }

    while states.step_at(@bytes, position.address) is some(label) {
      invariant @key.starts_with(turned)
      invariant every branch in @branches { branch.depth < @key.size }

      @key.push(label)
      position.address -= 1
    }

    proof order.prefix_is_first(turned, @key)
    position = states.with_state(@bytes, position.address, state => @enter(state, position.sum))
      else return true
  }
}

// Returns where the state's first arrow leads, or none if a key ends at the state.
inline fn Scan.enter(edit self, state: State, sum: u64) -> Position? fails BadState {
  proved require @start is none and every branch in @branches { branch.depth < @key.size }

  if state.ending(@bytes) is some(amount) {
    @keep_branch(state, 0, sum)
    @number = states.add_amount(sum, amount, state.address)
    return none
  }

  @keep_branch(state, 1, sum)
  @follow(state, 0, sum)
}

// Goes back to the deepest state that has an arrow left, and follows that arrow.
inline fn Scan.take_branch(edit self) -> Position? fails BadState {
  proved require @start is none

  Branch { state, next, depth, sum } = try @branches.pop()

  // Labels that didn't rise would give keys out of order, or twice.
  labels = state.labels(@bytes)
  if next > 0 and labels[next] <= labels[next - 1] { fail BadState { address: state.address } }

  @key.truncate(depth)
  @keep_branch(state, next + 1, sum)
  @follow(state, next, sum)
}

inline fn Scan.keep_branch(edit self, state: State, next: Size, sum: u64) {
  require state.address <= @bytes.size
  proved require @start is none and every branch in @branches { branch.depth < @key.size }

  if next < state.count {
    @branches.push(Branch { state, next, depth: @key.size, sum })
  }
}

inline fn Scan.follow(edit self, state: State, index: Size, sum: u64) -> Position fails BadState {
  proved require every branch in @branches {
    branch.depth < @key.size or (branch.state == state and branch.next == index + 1)
  }

  Arrow { label, amount, target } = state.arrow(@bytes, index)
  @key.push(label)
  Position { address: target, sum: states.add_amount(sum, amount, state.address) }
}
