// Goes through a map's paths in byte order, and turns back wherever a query rules one out.
import ./bad_state { BadState }
import ./forks { Arrows, Fork, add_amount }
import ./graph { Graph, fork_beyond }
import ./limits
import ./order { is_beyond }
import ./query { Comparison, Limit, Query, still_compared }
import ./tails
import ./targets

part proofs/descent

// What one step of a search came to. One that's `passed` has ruled out at least one key.
pub type Step = near(u64, Limit) | passed | ended

// A stored target, the address that it's stored at, and what's known of the path that leads to it.
type Position { target: u64, origin: Size, sum: u64, so_far: Comparison }

// A fork on the current path, with the arrows that are still to be followed.
type Branch { arrows: Arrows, depth: Size, sum: u64, so_far: Comparison, place: ProofOnly<Place> }

pub type Descent {
  pub readonly graph: Graph,
  // After a step that's `near`, this is its key.
  pub readonly path: List<u8> = [],
  branches: List<Branch> = [],
  has_begun: Bool = false,
}

// Whether it can take another step for this query.
pub spec fn Descent.is_sound(self, query: Query) -> Bool {
  opaque
  if @has_begun {
    is_stack(@graph, query, @branches, @path)
  } else {
    @branches.is_empty() and @path.is_empty()
  }
}

// Whether a key is one that no step has passed.
pub spec fn Descent.is_ahead(self, key: [u8]) -> Bool {
  opaque
  not @has_begun or is_pending(@graph.bytes, @branches, key)
}

// Whether a lookup finds a key, and it's within the limit.
pub spec fn is_wanted(graph: Graph, query: Query, key: [u8]) -> Bool {
  graph.number_of(key) is not none and query.distance_to(key) is not none
}

// Whether a step that's `near` has the number and the distance of this key.
pub spec fn Step.is_true_of(self, graph: Graph, query: Query, key: [u8]) -> Bool {
  not (self is :near(number, distance)
    and not (graph.number_of(key) == number and query.distance_to(key) == distance))
}

pub fn Descent.new(graph: Graph) -> Descent {
  claim result.graph == graph and every query: Query { result.is_sound(query) }
  claim every key: List<u8> { result.is_ahead(key) }

  Descent { graph }
}

// Follows the next path to its first key, or until the query rules it out.
internal inline fn Descent.step(edit self, query: Query) -> Step fails BadState {
  proved require @is_sound(query)
  claim never panics
  claim terminates
  claim @graph == old @graph
  claim if succeeds { @is_sound(query) and result.is_true_of(@graph, query, @path) }
  claim if succeeds and result is :near(_, _) { (old self).is_ahead(@path) }

  // What's still ahead comes after any key that it found, and it passed no other that's wanted.
  claim if succeeds {
    every key: List<u8> {
      if @is_ahead(key) {
        (old self).is_ahead(key) and result is not :ended and (result is :passed or @path.less(key))
      } else {
        not ((old self).is_ahead(key) and is_wanted(@graph, query, key))
          or (result is :near(_, _) and key == @path)
      }
    }
  }

  var position = if @has_begun {
    if @branches.is_empty() { return :ended }
    @take_arrow(proof_only(query))
  } else {
    @has_begun = true
    Position {
      target: @graph.root,
      origin: @graph.pieces_start,
      sum: @graph.root_amount,
      so_far: query.begin(),
    }
  }

  loop {
    decreases position.origin

    // The path leads to this position, and the step hasn't yet passed a key that's wanted.
    invariant @has_begun and @graph == old @graph and @is_at(query, position)
    invariant every key: List<u8> {
      if @is_open(key) {
        (old self).is_ahead(key)
      } else {
        not ((old self).is_ahead(key) and is_wanted(@graph, query, key))
      }
    }

    if @arrive(query, position) is some(step) { return step }
    position = @take_arrow(proof_only(query))
  }
}

// Goes along a tail, or along a fork's row. Returns none if that leaves the step to go on by the
// fork's first arrow.
inline fn Descent.arrive(edit self, query: Query, position: Position) -> Step? fails BadState {
  proved require @is_at(query, position)
  claim never panics
  claim terminates
  claim @graph == old @graph and @has_begun == old @has_begun
  claim if succeeds {
    is_stack(@graph, query, @branches, @path) and @path.starts_with(old @path)
  }

  claim if succeeds {
    if result is some(step) {
      step is not :ended and step.is_true_of(@graph, query, @path)
    } else {
      @branches.last() is some(branch) and branch.arrows.address < position.origin
    }
  }

  claim if succeeds {
    every key: List<u8> {
      if is_pending(@graph.bytes, @branches, key) {
        (old self).is_open(key) and @path.less(key)
      } else {
        not ((old self).is_open(key) and is_wanted(@graph, query, key))
          or (result is some(:near(_, _)) and key == @path)
      }
    }
  }

  Position { target, origin, sum, .. } = position
  var so_far = position.so_far
  if not query.follow(edit so_far, @path) { return some(:passed) }

  if not targets.is_fork(target) {
    step = follow_tail(@graph, query, target, sum, so_far, edit @path)
    proof tail_has_one_key(old self, query, position)
    return step
  }

  bytes = @graph.bytes
  if @path.size > limits.longest_key(bytes.size) { fail limits.overlong_key }
  fork = fork_beyond(bytes, origin, target)
  @path.extend(bytes[fork.address - targets.row_size(target)..fork.address])
  proof lengthen(@graph, query, @branches, old @path, @path)
  proof follow_row(old self, query, position, fork, @path)
  if not query.follow(edit so_far, @path) { return some(:passed) }

  branch = Branch {
    arrows: fork.arrows(bytes, 0, fork.count),
    depth: @path.size,
    sum,
    so_far,
    place: proof_only(Place { fork, path: @path, next: 0 }),
  }

  proof enter(@graph, query, @branches, branch)
  @branches.push(branch)
  if not fork.is_final() { return none }
  judged(add_amount(sum, fork.ending(bytes), fork.address), query.finish(so_far, @path))
}

// Follows the deepest branch's next arrow.
inline fn Descent.take_arrow(edit self, query: ProofOnly<Query>) -> Position fails BadState {
  proved require not @branches.is_empty() and is_stack(@graph, query, @branches, @path)
  claim never panics
  claim @graph == old @graph and @has_begun == old @has_begun
  claim if succeeds {
    @is_at(query, result) and result.origin == (old @branches).last()?.arrows.address
  }

  claim if succeeds {
    every key: List<u8> {
      if @is_open(key) {
        is_pending(@graph.bytes, old @branches, key)
      } else {
        not is_pending(@graph.bytes, old @branches, key) or @graph.number_of(key) is none
      }
    }
  }

  spec under = @branches[..@branches.size - 1]
  spec before = @branches[@branches.size - 1]
  prove @branches == under + [before]
    and before.is_sound(@graph, query)
    and @path.starts_with(before.place.path)
  edit branch = @branches[@branches.size - 1]
  arrow = branch.arrows.next(@graph.bytes)
  branch.place = proof_only(Place { ..branch.place, next: branch.place.next + 1 })
  @path.truncate(branch.depth)
  @path.push(arrow.label)

  origin = branch.arrows.address
  sum = add_amount(branch.sum, arrow.amount, origin)
  position = Position { target: arrow.target, origin, sum, so_far: branch.so_far }
  spec after = branch
  if branch.arrows.is_empty() { @branches.pop() }
  prove @branches == if after.arrows.is_empty() { under } else { under + [after] }
  proof go_on(@graph, query, under, before, after, position, self)
  position
}

// Many keys can share a long tail, so it's read a piece at a time, and only while it may be near.
fn follow_tail(
  graph: Graph,
  query: Query,
  tail: u64,
  number: u64,
  begun: Comparison,
  edit path: List<u8>,
) -> Step fails BadState {
  spec whole = old path + graph.tails().labels(tail)
  proved require query.has_compared(begun, path)
  claim never panics
  claim terminates
  claim if succeeds { path.starts_with(old path) and result is not :ended }
  claim if succeeds {
    if result is :near(found, distance) {
      path == whole and found == number and query.distance_to(path) == distance
    } else {
      every key: List<u8> { key != whole or query.distance_to(key) is none }
    }
  }

  pieces = graph.tails()
  var target = tail, after = pieces.bytes.size, so_far = begun
  while targets.is_piece(target) {
    decreases after
    invariant path + pieces.labels_before(target, after) == whole and path.starts_with(old path)

    (target, after) = pieces.spell_piece(target, after, edit path)
    if not query.follow(edit so_far, path) { return :passed }
  }

  tails.spell_short(target, edit path)
  judged(number, query.finish(so_far, path))
}

pub inline fn judged(number: u64, distance: Limit?) -> Step {
  if distance is some(edits) { :near(number, edits) } else { :passed }
}
