// Why a descent comes to each near key in turn, whatever its bytes are.
part of descent

// A branch's fork, the path that leads there, and the index of its next arrow.
spec data Place { fork: Fork, path: List<u8>, next: Int }

// The label of the last arrow that was followed, or -1.
spec fn Place.last_label(self, bytes: [u8]) -> Int {
  if @fork.labels(bytes).get(@next - 1) is some(label) { Int(label) } else { -1 }
}

// Whether a key leaves the fork by a label that's still to come.
spec fn Place.covers(self, bytes: [u8], key: [u8]) -> Bool {
  key.starts_with(@path) and key.size > @path.size and key[@path.size] > @last_label(bytes)
}

spec fn is_pending(bytes: [u8], branches: [Branch], key: [u8]) -> Bool {
  deepest = branches.last() else return false
  deepest.place.covers(bytes, key) or is_pending(bytes, branches[..branches.size - 1], key)
}

spec fn leads_to_fork(graph: Graph, path: [u8], fork: Fork, sum: Int) -> Bool {
  opaque
  every key: List<u8> {
    if key.starts_with(path) {
      graph.number_of(key) == graph.number_at(fork, sum, key[path.size..])
    }
  }
}

spec fn leads_to_target(graph: Graph, path: [u8], position: Position) -> Bool {
  opaque
  every key: List<u8> {
    if key.starts_with(path) {
      graph.number_of(key)
        == graph.number_from(position.target, position.origin, position.sum, key[path.size..])
    }
  }
}

spec fn Branch.is_sound(self, graph: Graph, query: Query) -> Bool {
  Place { fork, path, next } = @place
  @arrows.are_of(fork, graph.bytes, next, fork.count)
    and @arrows.has_next(graph.bytes)
    and @depth == path.size
    and (every i in 0..next {
      fork.labels(graph.bytes)[i] <= @place.last_label(graph.bytes)
    })
    and leads_to_fork(graph, path, fork, @sum)
    and query.has_compared(@so_far, path)
}

// Whether all the branches' keys come after those that start with a path.
spec fn are_beyond(bytes: [u8], branches: [Branch], path: [u8]) -> Bool {
  opaque
  every key: List<u8> {
    if is_pending(bytes, branches, key) { is_beyond(key, path) }
  }
}

// Whether these can be the branches along a path.
spec fn is_stack(graph: Graph, query: Query, branches: [Branch], path: [u8]) -> Bool {
  opaque
  deepest = branches.last() else return true
  under = branches[..branches.size - 1]
  path.starts_with(deepest.place.path)
    and deepest.is_sound(graph, query)
    and are_beyond(graph.bytes, under, deepest.place.path)
    and is_stack(graph, query, under, deepest.place.path)
}

// Whether a step has come by its path to this position.
spec fn Descent.is_at(self, query: Query, position: Position) -> Bool {
  is_stack(@graph, query, @branches, @path)
    and are_beyond(@graph.bytes, @branches, @path)
    and leads_to_target(@graph, @path, position)
    and query.has_compared(position.so_far, @path)
}

// Whether such a step hasn't passed a key.
spec fn Descent.is_open(self, key: [u8]) -> Bool {
  key.starts_with(@path) or is_pending(@graph.bytes, @branches, key)
}

// However much further the path goes, the branches are still what comes after it.
proof fn lengthen(graph: Graph, query: Query, branches: [Branch], path: [u8], longer: [u8]) {
  require is_stack(graph, query, branches, path),
    are_beyond(graph.bytes, branches, path),
    longer.starts_with(path)
  claim is_stack(graph, query, branches, longer) and are_beyond(graph.bytes, branches, longer)
  claim every key: List<u8> {
    if is_pending(graph.bytes, branches, key) { longer.less(key) and is_beyond(key, longer) }
  } by {
    order.beyond_all(key, path, longer)
  }
}

proof fn tail_has_one_key(descent: Descent, query: Query, position: Position) {
  require descent.is_at(query, position), not targets.is_fork(position.target)

  spec whole = descent.path + descent.graph.tails().labels(position.target)
  claim every key: List<u8> {
    if key.starts_with(descent.path) {
      descent.graph.number_of(key) == if key == whole { some(Int(position.sum)) } else { none }
    }
  }
}

spec fn fork_of(graph: Graph, position: Position) -> Fork? {
  fork = fork_beyond(graph.bytes, position.origin, position.target) catch _ { return none }
  some(fork)
}

// All the keys that pass a position go along its row.
proof fn follow_row(descent: Descent, query: Query, position: Position, fork: Fork, path: [u8]) {
  spec graph = descent.graph

  require descent.is_at(query, position), targets.is_fork(position.target)
  require fork_of(graph, position) == fork, path == descent.path + graph.row(fork, position.target)

  claim fork.is_inside(graph.bytes) and leads_to_fork(graph, path, fork, position.sum)
  claim every key: List<u8> {
    if key.starts_with(descent.path) and graph.number_of(key) is not none { key.starts_with(path) }
  }
}

// A new branch has all the keys that go on from its path.
proof fn enter(graph: Graph, query: Query, under: [Branch], branch: Branch) {
  spec path = branch.place.path
  spec fork = branch.place.fork

  require is_stack(graph, query, under, path), are_beyond(graph.bytes, under, path)
  require branch.is_sound(graph, query), branch.place.next == 0

  claim is_stack(graph, query, under + [branch], path)
  claim every key: List<u8> {
    is_pending(graph.bytes, under + [branch], key)
      == (is_pending(graph.bytes, under, key) or (key.starts_with(path) and key != path))
  }

  claim every key: List<u8> {
    if key.starts_with(path) and key != path { path.less(key) }
  } by {
    if key.starts_with(path) { order.prefix_is_first(path, key) }
  }

  claim every key: List<u8> {
    if key == path {
      graph.number_of(key)
        == if fork.is_final() { some(branch.sum + fork.ending_in(graph.bytes)) } else { none }
    }
  }

  prove (under + [branch])[..under.size] == under
}

// An arrow leads to the keys that have its label, and its branch keeps those with later ones.
proof fn go_on(
  graph: Graph,
  query: Query,
  under: [Branch],
  before: Branch,
  after: Branch,
  position: Position,
  now: Descent,
) {
  spec bytes = graph.bytes
  spec fork = before.place.fork
  spec path = before.place.path
  spec next = before.place.next

  require before.is_sound(graph, query),
    are_beyond(bytes, under, path),
    is_stack(graph, query, under, path)

  spec label = fork.labels(bytes)[next]

  require label > before.place.last_label(bytes), now.graph == graph, now.path == path + [label]
  require after.place == Place { fork, path, next: next + 1 }
  require (after.depth, after.sum, after.so_far) == (before.depth, before.sum, before.so_far)
  require position.target == fork.target_in(bytes, next), position.origin == fork.address
  require position.sum == before.sum + fork.amount_in(bytes, next), position.so_far == before.so_far
  require if next + 1 == fork.count {
    now.branches == under
  } else {
    now.branches == under + [after]
      and after.arrows.are_of(fork, bytes, next + 1, fork.count)
      and after.arrows.has_next(bytes)
  }

  claim now.is_at(query, position)
  claim every key: List<u8> {
    if now.is_open(key) {
      is_pending(bytes, under + [before], key)
    } else {
      not is_pending(bytes, under + [before], key) or graph.number_of(key) is none
    }
  }

  still_compared(query, before.so_far, path, now.path)
  prove forks.is_arrow_for(fork.labels(bytes), next, label)
  prove after.place.last_label(bytes) == label
  prove (under + [before])[..under.size] == under and (under + [after])[..under.size] == under

  prove leads_to_target(graph, now.path, position)
  prove every key: List<u8> {
    if after.place.covers(bytes, key) { is_beyond(key, now.path) }
  }

  // No arrow has a label between this one and the last, or after the fork's last.
  prove every key: List<u8> {
    if before.place.covers(bytes, key) and graph.number_of(key) is not none {
      key[path.size] == label or (key[path.size] > label and next + 1 < fork.count)
    }
  } by {
    if before.place.covers(bytes, key) and graph.number_of(key) is not none {
      prove forks.arrow_for(fork.labels(bytes), key[path.size]) is some(index) and index >= next
    }
  }
}
