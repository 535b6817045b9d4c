import ../tests/plain_distance { all_strings }
import ../tests/samples { built }
import ./map { WordMap }

// This reads the footer of a map of version 2.
fn graph_of(map: WordMap) -> Graph {
  at = map.bytes.size - tails.margin
  Graph {
    bytes: map.bytes,
    pieces_start: Int(map.bytes.load_le64(at)),
    root: map.bytes.load_le64(at + 8),
    root_amount: map.bytes.load_le64(at + 24),
  }
}

test "one step passes over all the keys whose beginning is too far" {
  map = built(all_strings("abcdefgh", 5).map(key => (key, u64(0))))
  query = Query("abcde", 0, each(false, true))
  var descent = Descent(graph_of(map)), steps = 0
  while descent.step(query) is not :ended { steps += 1 }

  // Each beginning of the word is a key, and has seven arrows that lead away from the word.
  expect map.size == 37_449 and steps == 6 + 5 * 7
}

test "a long tail is read only as far as it may be near" {
  map = built([(List.filled(100_000, u8('x')), 0)])
  var descent = Descent(graph_of(map))
  expect descent.step(Query("xxxx", 2, false)) is :passed
  expect descent.path.size <= 2 * targets.max_piece
}
