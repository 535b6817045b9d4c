import ./batch { Key, TailStage }
import ./tails

// Stores sorted keys in batches of one size, and returns the forks, the root and the pieces.
fn stored(pairs: [(List<u8>, u64)], batch_size: Size) -> (List<u8>, Stored, List<u8>) {
  var tail_stage = TailStage(Hasher(0)), fork_stage = ForkStage(List.filled(8, u8(0)), Hasher(0))
  var waiting = Batch()
  for i, (key, number) in pairs {
    turn = if pairs.get(i + 1) is some(next) { key.common_prefix(next.0).size } else { above_root }
    waiting.text.extend(key)
    waiting.keys.push(Key { end: waiting.text.size, turn, number })
    if waiting.keys.size > batch_size or turn == above_root {
      tail_stage.store(edit waiting)
      fork_stage.store(waiting)
      waiting.restart_after(Key { end: 0, turn, number })
    }
  }

  (bytes, root) = fork_stage.finish()
  (bytes, root, tail_stage.into_bytes())
}

fn pairs_of(texts: [(Str, u64)]) -> List<(List<u8>, u64)> {
  texts.map(((key, number)) => (copy key.bytes, number))
}

test "two stems share a fork, and their amounts move to the root" {
  pairs = pairs_of([("jumped", 10), ("jumps", 11), ("walked", 70), ("walks", 71)])
  (bytes, root, pieces) = stored(pairs, each(1, 2, 9))
  expect root.amount == 10
    and targets.without_reach(root.target) == targets.crossed(targets.fork(29, 0))
  expect pieces.size == tails.lead

  // The fork at 12 has the row "ump". The second stem reaches it from a fork at 24.
  expect bytes[8..21] == [0x83, 'u', 'm', 'p', 0b0_001_0_001, 1, 'e', 's', 0x84, 0x0c, 1, 0, 0]
  expect bytes[21..29] == [0x82, 'a', 'l', 0b0_000_0_001, 0, 'k', 1, 12 * 4]
  expect bytes[29..]
    == [0b0_001_0_001, 1, 'j', 'w', 3 * 8 + 1 + 128, 17 * 4, 60, 2 * 8 + 1 + 128, 5 * 4]
}

test "the size of the batches doesn't change what's stored" (unsorted: List<(List<Bool>, Bool)>) {
  var pairs = unsorted.map(((bits, number)) => (bits.map(bit => u8(Int(bit))), u64(Int(number))))
  pairs.sort()
  pairs.dedup_by(pair => copy pair.0)
  expect stored(pairs, each(1, 2, 5)) == stored(pairs, 1000)
}
