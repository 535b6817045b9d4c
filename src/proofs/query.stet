// Why a comparison has the true edits, as far as they matter.
part of query

spec fn Query.letters(self) -> [Int] { @word.map(character => Int(character)) }

// What a cell should hold in the row for a key's first `count` characters.
spec fn Query.true_cell(self, key: [Int], count: Int, cell: Int) -> Int {
  size = count + cell - most_edits
  if size < 0 or count < 0 { far } else { min(distances.edits(@letters(), size, key, count), far) }
}

spec fn Query.has_rows(self, so_far: Comparison, key: [Int]) -> Bool {
  (so_far.count == 0 or key.get(so_far.count - 1) == Int(so_far.last)) and every cell in 0..width {
    so_far.row[cell] == @true_cell(key, so_far.count, cell)
      and so_far.earlier_row[cell] == @true_cell(key, so_far.count - 1, cell)
  }
}

spec fn Query.is_right(self, so_far: Comparison, key: [u8]) -> Bool {
  opaque
  all = all_from(key, 0)
  so_far.count <= all.size
    and all[so_far.count..] == all_from(key, so_far.size)
    and @has_rows(so_far, all)
    and (every cell in 0..width { so_far.least <= so_far.row[cell] })
    and so_far.distance == min(distances.up_to(@letters(), all, so_far.count, @is_unfinished), far)
}

proof fn cell_follows(
  query: Query,
  so_far: Comparison,
  character: Character,
  row: Row,
  key: [Int],
  cell: Int,
) {
  require query.has_rows(so_far, key), key.get(so_far.count) == Int(character), 0 <= cell < width
  require every done in 0..width { row[done] == query.next_cell(so_far, character, row, done) }
  claim row[cell] == query.true_cell(key, so_far.count + 1, cell)
  decreases cell

  if cell > 0 { cell_follows(query, so_far, character, row, key, cell - 1) }
}

proof fn row_follows(query: Query, before: Comparison, after: Comparison, key: [u8]) {
  require query.is_right(before, key), before.size < key.size
  require after.count == before.count + 1,
    after.size == before.size + characters.size_at(key, before.size)
  require after.last == characters.character_at(key, before.size), after.earlier_row == before.row
  require every cell in 0..width {
    after.row[cell] == query.next_cell(before, after.last, after.row, cell)
      and after.least <= after.row[cell]
  }

  spec whole = after.row.get(query.word.size - after.count + most_edits) else far

  require after.distance == if query.is_unfinished { min(before.distance, whole) } else { whole }

  claim query.is_right(after, key)

  spec all = all_from(key, 0)
  prove every cell in 0..width { after.row[cell] == query.true_cell(all, after.count, cell) } by {
    cell_follows(query, before, after.last, after.row, all, cell)
  }
}

// A comparison has a key's distance once it has all the key, or once its row is beyond the limit.
proof fn is_final(query: Query, so_far: Comparison, key: [u8]) {
  require query.is_right(so_far, key), so_far.size == key.size or so_far.least > query.limit
  claim query.distance_to(key)
    == if so_far.distance <= query.limit { some(Int(so_far.distance)) } else { none }
  claim query.is_unfinished or so_far.least <= query.limit or so_far.distance > query.limit

  spec all = all_from(key, 0)
  if so_far.least > query.limit {
    distances.stays_lost(
      query.letters(),
      all,
      so_far.count,
      all.size,
      query.limit,
      query.is_unfinished,
    )
  }
}
