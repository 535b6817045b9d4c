// A builder compares a new state with each stored one that has its hash. So unlike states that
// shared hashes would give the right map, but slowly, and no other test would notice.
import ./batch { Batch, Key, TailStage, above_root }

type Pair = (List<u8>, u64)

// Returns the hashes of the forks that lead only to tails, given sorted keys.
fn hashes_from_keys(pairs: [Pair]) -> List<u64> {
  var stage = TailStage(), waiting = Batch()
  for i, (key, number) in pairs {
    turn = if pairs.get(i + 1) is some(next) { key.common_prefix(next.0).size } else { above_root }
    waiting.text.extend(key)
    waiting.keys.push(Key { end: waiting.text.size, turn, number })
  }

  stage.store(edit waiting)
  waiting.tails.map(tail => tail.fork_hash).filter(hash => hash != 0)
}

test "words that go on by one letter, at nearby offsets, don't share hashes" {
  var pairs = List<Pair>()
  for i in 0..26 * 100 {
    (word, offset) = (i.zero_pad(4), u64(1000 * i))
    pairs.push((copy word.bytes, offset))
    pairs.push((concat([word, ['a' + u8(i % 26)]]), offset + 1 + u64(i / 26)))
  }

  expect Set.of(hashes_from_keys(pairs)).size == 26 * 100
}
