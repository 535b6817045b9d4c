// What stays true of a walk, whatever bytes it reads.
part of walk

// A step adds at most 16 labels and goes to an earlier address, so a depth can't overflow.
spec fn is_shallow(depth: Int, address: Int) -> Bool {
  0 <= address and depth + 16 * address <= 1 << 52
}

spec fn Branch.is_usable(self, bytes: [u8]) -> Bool {
  @arrows.has_next(bytes) and is_shallow(@depth, @arrows.address)
}

// Only the first branch can be on the end's path, and then none of its arrows goes past the end.
spec fn End.cuts(self, bytes: [u8], branch: Branch) -> Bool {
  branch.depth == @depth and branch.arrows.stop_by(bytes, @key[@depth])
}

spec fn are_usable(bytes: [u8], end: End, branches: [Branch], deepest: Int) -> Bool {
  (deepest == 0 or 0 < deepest < branches.size)
    and (every i in 1..deepest + 1 { branches[i].is_usable(bytes) })
    and (every i in 2..deepest + 1 { branches[i].depth > end.depth })
    and (deepest == 0 or branches[1].depth > end.depth or end.cuts(bytes, branches[1]))
}

spec fn Position.is_usable(self, is_on_end: Bool, end: End, deepest: Int) -> Bool {
  is_shallow(@depth - 1, @origin)
    and @depth > end.depth
    and (not is_on_end or (@depth <= end.key.size and deepest == 0))
}

pub spec fn Listed.fits(self, text_size: Int) -> Bool {
  0 <= @shared <= 1 << 56 and 0 <= @start <= @end <= text_size and @start + piece_room <= text_size
}

spec fn Progress.fits(self, keys: [Listed], text_size: Int) -> Bool {
  0 <= @keys <= keys.size
    and 0 <= @shared <= 1 << 56
    and 0 <= @start <= @end <= text_size
    and every i in 0..@keys { keys[i].fits(text_size) }
}

// Each step lists a key, goes on to an earlier fork or ends the walk, and so makes this smaller.
spec fn Progress.work_left(self, branches: [Branch], most_keys: Int) -> Int {
  descent = if 0 < @deepest < branches.size { branches[@deepest].arrows.address + 1 } else { 0 }
  (most_keys - @keys) * (1 << 57) + descent
}

// Whether a key still has a piece to take, and has at least this much text.
spec fn is_waiting(keys: [Listed], index: Int, size: Int) -> Bool {
  0 <= index < keys.size
    and targets.is_piece(keys[index].tail)
    and keys[index].end - keys[index].start >= size
}

spec fn rise_between(indexes: [u8], first: Int, end: Int) -> Bool {
  0 <= first and end <= indexes.size and every k in first..end {
    every j in first..k { indexes[j] < indexes[k] }
  }
}
