// A builder compares a new state with each stored one that has its hash. So unlike states that
// shared hashes would give the right map, but slowly, and no other test would notice.
import ./batch { Batch, Key, TailStage, above_root }
import ./fork_registry
import ./forks { Arrow }
import ./tail_registry { TailCursor, TailRegistry }
import ./targets

type Pair = (List<u8>, u64)

// Its least amount is 0.
type Fork { is_final: Bool, items: List<Arrow> }

// Returns the hashes of the forks that lead only to tails, given sorted keys.
fn hashes_from_keys(hasher: Hasher, pairs: [Pair]) -> List<u64> {
  var stage = TailStage(hasher), waiting = Batch()
  for i, (key, number) in pairs {
    turn = if pairs.get(i + 1) is some(next) { key.common_prefix(next.0).size } else { above_root }
    waiting.text.extend(key)
    waiting.keys.push(Key { end: waiting.text.size, turn, number })
  }

  stage.store(edit waiting)
  waiting.tails.map(tail => tail.fork_hash).filter(hash => hash != 0)
}

test "words that go on by one letter, at nearby offsets, don't share hashes" {
  var pairs = List<Pair>()
  for i in 0..26 * 100 {
    (word, offset) = (i.zero_pad(4), u64(1000 * i))
    pairs.push((copy word.bytes, offset))
    pairs.push((concat([word, ['a' + u8(i % 26)]]), offset + 1 + u64(i / 26)))
  }

  expect Set.of(hashes_from_keys(either_hasher(), pairs)).size == 26 * 100
}

// Returns 1,024 lists that are alike but for two of their bytes. It tries each two.
fn grid(base: [u8]) -> List<List<u8>> {
  across = each(1..base.size)
  down = each(0..across)
  List.filled_by(32 * 32, i => {
    var parts = copy base
    parts[across] += u8(i / 32)
    parts[down] += u8(i % 32)
    parts
  })
}

// Returns forks where a key ends and two go on. Each arrow has a label, a tail of one byte, and a
// step from the amount before. Steps have several scales, to line them up with the other parts.
fn similar_forks() -> List<Fork> {
  base: [u8; 6] = each([0, 0, 0, 32, 0, 0], ['A', 's', 7, 'e', 'd', 200])
  scale = each(0, 8, 13, 14, 32)
  grid(base).map(parts => {
    var items = [Arrow { label: 0, amount: 0, target: targets.leaf }].list(), amount = u64(0)
    for arrow in parts.chunks(3) {
      amount += u64(arrow[2]) << scale
      items.push(Arrow { label: arrow[0], amount, target: targets.short_tail(u64(arrow[1]), 1) })
    }

    Fork { is_final: true, items }
  })
}

// A table keeps a hash's top 32 bits, and the very top ones choose its bucket.
fn expect_spread(hashes: [u64]) {
  expect Set.of(hashes.map(hash => hash >> 32)).size == 32 * 32

  var loads = [0; 32]
  for hash in hashes { loads[Int(hash >> 59)] += 1 }
  expect loads.all(load => load <= 3 * 32)
}

// Hashes forks that lead only to tails of at most one byte, as a builder does from their keys.
fn hashed_by_key(hasher: Hasher, all: [Fork]) -> List<u64> {
  var pairs = List<Pair>()
  for i, fork in all {
    stem = u16(i).be_bytes()
    for at, item in fork.items {
      var key = stem.list()
      if at > 0 or not fork.is_final { key.push(item.label) }
      if item.target != targets.leaf { key.push(u8(targets.short_labels(item.target))) }
      pairs.push((key, item.amount))
    }
  }

  hashes_from_keys(hasher, pairs)
}

fn hashed_whole(hasher: Hasher, all: [Fork]) -> List<u64> {
  all.map(fork => fork_registry.hash_of(hasher, fork.is_final, fork.items, 0))
}

// Returns the hash of each tail's last piece.
fn hashed_pieces(hasher: Hasher, all: [List<u8>]) -> List<u64> {
  registry = TailRegistry(hasher)
  all.map(tail => {
    text = concat([[u8(0); 8], tail])
    var cursors = [TailCursor(0, text, 8, text.size)]
    registry.match_known(text, edit cursors)
    cursors[0].hash
  })
}

fn either_hasher() -> Hasher { Hasher(each(0, 0x5eed_1234_abcd_9876)) }

test "forks that differ in any two parts are spread over the table, when hashed key by key" {
  expect_spread(hashed_by_key(either_hasher(), similar_forks()))
}

test "forks that differ in any two parts are spread over the table, when hashed whole" {
  expect_spread(hashed_whole(either_hasher(), similar_forks()))
}

test "pieces that differ in any two of their last label and short tail's labels are spread out" {
  base: [u8; 5] = each([0, 0, 0, 0, 0], ['a', 't', 'i', 'o', 'n'])
  expect_spread(hashed_pieces(either_hasher(), grid(base)))
}

// Plays someone who knows the code and guesses the secret wrongly, if only by one bit. They pick
// the states that would crowd one end of the table.
fn expect_no_use_in_choosing<T: Copy>(states: [T], hashes_of: fn(Hasher, [T]) -> List<u64>) {
  guess: u64 = each(0, 0x5eed_1234_abcd_9876)
  guessed = hashes_of(Hasher(guess), states)
  least = List.filled_by(states.size, i => i).sorted_by(i => guessed[i])[..32 * 32]
  chosen = least.map(i => states[i])
  for wrong_bits in [u64(1), 1 << 32, 1 << 63, u64.max_value()] {
    expect_spread(hashes_of(Hasher(guess ^ wrong_bits), chosen))
  }
}

// Returns forks that differ in their arrows, or in just one stretch of one amount's bits.
fn many_forks() -> List<Fork> {
  is_final = each(true, false)
  shift = each<Int?>(none, 0, 25, 50)
  List.filled_by(1 << 14, i => {
    last = if shift is some(bits) {
      Arrow { label: 'z', amount: u64(i) << bits, target: targets.leaf }
    } else {
      Arrow { label: u8(1 + i / 256), amount: 5, target: targets.short_tail(u64(i % 256), 1) }
    }

    Fork { is_final, items: [Arrow { label: 0, amount: 0, target: targets.leaf }, last] }
  })
}

test "forks that were chosen to crowd a table are spread by another secret, key by key" {
  expect_no_use_in_choosing(many_forks(), (hasher, all) => hashed_by_key(hasher, all))
}

test "forks that were chosen to crowd a table are spread by another secret, when hashed whole" {
  expect_no_use_in_choosing(many_forks(), (hasher, all) => hashed_whole(hasher, all))
}

test "pieces that were chosen to crowd a table are spread by another secret" {
  at = each(0..4)
  pieces =
    List.filled_by(1 << 14, i => concat(["ation"[..at], u16(i).be_bytes(), "ation"[at + 2..]]))
  expect_no_use_in_choosing(pieces, (hasher, all) => hashed_pieces(hasher, all))
}

// A secret is no help against states that share a hash whatever it is. That's likeliest where their
// amounts differ by something that arithmetic drops.
test "forks whose amounts are far apart don't share hashes" {
  amounts: [u64; 9] = [
    0,
    1,
    1 << 32,
    (1 << 61) - 1,
    1 << 61,
    (1 << 63) - 1,
    1 << 63,
    u64.max_value() - 1,
    u64.max_value(),
  ]

  var all = List<Fork>()
  for is_final in [true, false] {
    for count in 2..=4 {
      for choice in 0..amounts.size.pow(count) {
        items = List.filled_by(count, i => Arrow {
          label: u8(i),
          amount: amounts[choice / amounts.size.pow(i) % amounts.size],
          target: targets.leaf,
        })

        if items.any(item => item.amount == 0) { all.push(Fork { is_final, items }) }
      }
    }
  }

  hasher = either_hasher()
  hashes = if each(true, false) { hashed_by_key(hasher, all) } else { hashed_whole(hasher, all) }
  expect Set.of(hashes).size == all.size
}
