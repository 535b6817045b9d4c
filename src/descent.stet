// Goes through a map's paths in byte order, and turns back wherever a query rules one out.
import ./forks { Arrows, add_amount }
import ./graph { Graph, fork_beyond }
import ./query { Comparison, Limit, Query }
import ./tails
import ./targets { BadState }

// What one step of a search came to. It passes over at least one key, unless it's `near` or
// `ended`.
pub type Step = near(u64, Limit) | passed | ended

// A stored target, the address that it's stored at, and what's known of the path that leads to it.
type Position { target: u64, origin: Size, sum: u64, so_far: Comparison }

// A fork on the current path, with the arrows that are still to be followed.
type Branch { arrows: Arrows, depth: Size, sum: u64, so_far: Comparison }

pub type Descent {
  graph: Graph,
  // After a step that's `near`, this is its key.
  pub readonly path: List<u8> = [],
  branches: List<Branch> = [],
  has_begun: Bool = false,
}

pub fn Descent.new(graph: Graph) -> Descent { Descent { graph } }

// Follows the next path to its first key, or until the query rules it out.
pub inline fn Descent.step(edit self, query: Query) -> Step fails BadState {
  var position = if @has_begun {
    if @branches.is_empty() { return :ended }
    @take_arrow()
  } else {
    @has_begun = true
    Position {
      target: @graph.root,
      origin: @graph.pieces_start,
      sum: @graph.root_amount,
      so_far: query.begin(),
    }
  }

  bytes = @graph.bytes
  loop {
    Position { target, origin, sum, .. } = position
    var so_far = position.so_far
    if not query.follow(edit so_far, @path) { return :passed }
    if not targets.is_fork(target) { return @follow_tail(query, target, sum, so_far) }

    fork = fork_beyond(bytes, origin, target)
    @path.extend(bytes[fork.address - targets.row_size(target)..fork.address])
    if not query.follow(edit so_far, @path) { return :passed }

    arrows = fork.arrows(bytes, 0, fork.count)
    @branches.push(Branch { arrows, depth: @path.size, sum, so_far })
    if fork.is_final() {
      number = add_amount(sum, fork.ending(bytes), fork.address)
      return judged(number, query.finish(so_far, @path))
    }

    position = @take_arrow()
  }
}

// Follows the deepest branch's next arrow.
inline fn Descent.take_arrow(edit self) -> Position fails BadState {
  edit branch = @branches[@branches.size - 1]
  arrow = branch.arrows.next(@graph.bytes)
  @path.truncate(branch.depth)
  @path.push(arrow.label)

  origin = branch.arrows.address
  sum = add_amount(branch.sum, arrow.amount, origin)
  position = Position { target: arrow.target, origin, sum, so_far: branch.so_far }
  if branch.arrows.is_empty() { @branches.pop() }
  position
}

// Many keys can share a long tail, so it's read a piece at a time, and only while it may be near.
fn Descent.follow_tail(edit self, query: Query, tail: u64, number: u64, begun: Comparison) -> Step
    fails BadState {
  pieces = @graph.tails()
  var target = tail, after = pieces.bytes.size, so_far = begun
  while targets.is_piece(target) {
    (target, after) = pieces.spell_piece(target, after, edit @path)
    if not query.follow(edit so_far, @path) { return :passed }
  }

  tails.spell_short(target, edit @path)
  judged(number, query.finish(so_far, @path))
}

pub inline fn judged(number: u64, distance: Limit?) -> Step {
  if distance is some(edits) { :near(number, edits) } else { :passed }
}
