import random

// Stores the tails a group at a time, and returns their targets and the pieces.
fn stored(all: [List<u8>], group: Size) -> (List<u64>, List<u8>) {
  var registry = TailRegistry(Hasher(0)), found = List<u64>()
  for some_tails in all.chunks(group) {
    var text = List.filled(8, u8(0)), cursors = List<TailCursor>()
    for tail in some_tails {
      text.extend(tail)
      cursors.push(TailCursor(0, text, text.size - tail.size, text.size))
    }

    for i in 0..cursors.size {
      if cursors[i].is_open() { registry.match_known(text, edit cursors[i..=i]) }
    }

    registry.store(text, edit cursors, registry.bytes.size)
    found.extend(cursors.map(cursor => cursor.target))
  }

  (found, registry.into_bytes())
}

fn expect_stored_once(all: [List<u8>]) {
  (found, pieces) = stored(all, 1)
  bytes = pieces + List.filled(tails.margin, u8(0))
  for i, target in found {
    var labels = List<u8>()
    tails.Tails { bytes, start: 0 }.spell(target, edit labels)
    expect labels == all[i]
  }

  expect Set.of(found).size == Set.of(all).size
  expect stored(all, 50) == (found, pieces)

  // Every ending of a stored tail is stored too.
  endings = all.map(tail => copy tail[tail.size / 3..])
  expect stored(all.list() + endings + all.list(), 7).1 == pieces
}

test "pieces, worked by hand" {
  (found, pieces) =
    stored(["", "ing", "walking", "talking", "lking"].map(text => copy text.bytes), 9)
  expect found == [0, 0x676e69 * 32 + 12, 11 * 32 + 10, 17 * 32 + 2, 11 * 32 + 2]
  expect pieces[8..]
    == concat(["wal", [16 * 8 + 4], "king", "t", [(11 * 32 + 6) * 8 % 256 + 1, 11]])
}

test "equal tails get one target, which spells them" (all: List<List<u8>>) {
  expect_stored_once(all)
}

test "tails that end alike, or are longer than a piece, are each stored once" {
  var rng = random.new(1)
  letters = each(1, 2, 256)
  longest = each(14, 600)
  expect_stored_once(List.filled_by(200, _ => {
    List.filled_by(rng.below(longest), _ => u8(rng.below(letters)))
  }))
}

test "tails of hex digits are each stored once, and their rows take half the room" {
  expect stored([copy "0123456789abcdef0123".bytes], 1).1.size == tails.lead + 8 + 5

  var rng = random.new(1)
  letters = each("0", "0f", "0123456789abcdefg")
  longest = each(30, 600)
  expect_stored_once(List.filled_by(100, _ => {
    List.filled_by(rng.below(longest), _ => letters[rng.below(letters.size)])
  }))
}

test "a packed piece is matched when only its short link follows it" {
  expect_stored_once([List.filled(300, u8('0'))])
}

// Hashes seldom collide, so a loose comparison could go unnoticed in whole maps.
test "pieces that differ in one part aren't mistaken for each other" {
  text = "        walking"
  var registry = TailRegistry(Hasher(0)), cursors = [TailCursor(0, text, 8, 15)]
  cursor = cursors[0]
  registry.match_known(text, edit cursors)
  registry.store(text, edit cursors, registry.bytes.size)
  entry = entry_of(targets.piece(11, 3, false))
  expect registry.continues(text, cursor, entry)
  expect not registry.continues("        wasking", cursor, entry)
  expect not registry.continues(text, TailCursor(0, "        walkinG", 8, 15), entry)
}

test "packed pieces that differ in their last digit aren't mistaken for each other" {
  text = "        123456789tail"
  var registry = TailRegistry(Hasher(0)), cursors = [TailCursor(0, text, 8, 21)]
  cursor = cursors[0]
  registry.match_known(text, edit cursors)
  registry.store(text, edit cursors, registry.bytes.size)
  entry = entry_of(targets.piece(13, 9, true))
  expect registry.continues(text, cursor, entry)
  expect not registry.continues("        123456788tail", cursor, entry)
}

// In a table of hundreds of millions, many cursors come first to another piece that has their
// hash. One that stopped there would be left to the single thread that stores tails.
test "a stored tail is matched to its start, however many other pieces have its hash" {
  text = "        pouring walking"
  var registry = TailRegistry(Hasher(0)), cursors = [TailCursor(0, text, 8, 15)]
  registry.match_known(text, edit cursors)
  registry.store(text, edit cursors, registry.bytes.size)
  other = entry_of(cursors[0].target)

  cursor = TailCursor(0, text, 16, 23)
  cursors = [cursor]
  registry.match_known(text, edit cursors)
  hash = cursors[0].hash
  for _ in 0..each(1, 2, 20) {
    registry.table.fill(registry.table.find(hash, _ => false), hash, other)
  }

  registry.store(text, edit cursors, registry.bytes.size)

  var again = [cursor]
  registry.match_known(text, edit again)
  expect not again[0].is_open() and again[0].target == cursors[0].target
}
