// A builder compares a new state with each stored one that has its hash. So unlike states that
// shared hashes would give the right map, but slowly, and no other test would notice.
import ./batch { Batch, Key, TailStage, above_root }
import ./fork_registry
import ./forks { Arrow }
import ./tail_registry { Search, TailRegistry }
import ./targets

type Pair = (List<u8>, u64)

// Returns the hashes of the forks that lead only to tails, given sorted keys.
fn hashes_from_keys(pairs: [Pair]) -> List<u64> {
  var stage = TailStage(Hasher(0)), waiting = Batch()
  for i, (key, number) in pairs {
    turn = if pairs.get(i + 1) is some(next) { key.common_prefix(next.0).size } else { above_root }
    waiting.text.extend(key)
    waiting.keys.push(Key { end: waiting.text.size, turn, number })
  }

  stage.store(edit waiting)
  waiting.tails.map(tail => tail.fork_hash).filter(hash => hash != 0)
}

test "words that go on by one letter, at nearby offsets, don't share hashes" {
  var pairs = List<Pair>()
  for i in 0..26 * 100 {
    (word, offset) = (i.zero_pad(4), u64(1000 * i))
    pairs.push((copy word.bytes, offset))
    pairs.push((concat([word, ['a' + u8(i % 26)]]), offset + 1 + u64(i / 26)))
  }

  expect Set.of(hashes_from_keys(pairs)).size == 26 * 100
}

// Returns 1,024 lists that are alike but for two of their bytes. It tries each two.
fn grid(base: [u8]) -> List<List<u8>> {
  across = each(1..base.size)
  down = each(0..across)
  List.filled_by(32 * 32, i => {
    var parts = copy base
    parts[across] += u8(i / 32)
    parts[down] += u8(i % 32)
    parts
  })
}

// Returns forks where a key ends and two go on. Each arrow has a label, a tail of one byte, and a
// step from the amount before. Steps have several scales, to line them up with the other parts.
fn similar_forks() -> List<List<Arrow>> {
  base: [u8; 6] = each([0, 0, 0, 32, 0, 0], ['A', 's', 7, 'e', 'd', 200])
  scale = each(0, 8, 13, 14, 32)
  grid(base).map(parts => {
    var items = [Arrow { label: 0, amount: 0, target: targets.leaf }].list(), amount = u64(0)
    for arrow in parts.chunks(3) {
      amount += u64(arrow[2]) << scale
      items.push(Arrow { label: arrow[0], amount, target: targets.short_tail(u64(arrow[1]), 1) })
    }

    items
  })
}

// A table keeps a hash's top 40 bits, and the very top ones choose its bucket.
fn expect_spread(hashes: [u64]) {
  expect Set.of(hashes.map(hash => hash >> 24)).size == 32 * 32

  var loads = [0; 32]
  for hash in hashes { loads[Int(hash >> 59)] += 1 }
  expect loads.all(load => load <= 3 * 32)
}

test "forks that differ in any two parts are spread over the table, when hashed key by key" {
  var pairs = List<Pair>()
  for i, items in similar_forks() {
    stem = u16(i).be_bytes()
    pairs.push((stem.list(), 0))
    for arrow in items[1..] {
      tail = u8(targets.short_labels(arrow.target))
      pairs.push((concat([stem, [arrow.label, tail]]), arrow.amount))
    }
  }

  expect_spread(hashes_from_keys(pairs))
}

test "and when hashed whole" {
  expect_spread(similar_forks().map(items => fork_registry.hash_of(Hasher(0), true, items, 0)))
}

test "so are pieces that differ in any two of their last label and the short tail after it" {
  base: [u8; 5] = each([0, 0, 0, 0, 0], ['a', 't', 'i', 'o', 'n'])
  expect_spread(grid(base).map(tail => {
    text = concat([[u8(0); 8], tail])
    var searches = [Search(0, text, 8, text.size)]
    TailRegistry(Hasher(0)).match_known(text, edit searches)
    searches[0].hash
  }))
}
