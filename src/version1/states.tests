import ./writer { write }

fn written(start: Size, ending: u64?, arrows: [Arrow]) -> List<u8> {
  var bytes = List.filled(start, u8(0xff))
  write(edit bytes, ending, arrows)
  bytes
}

fn arrow(label: u8, amount: u64, target: Address) -> Arrow { Arrow { label, amount, target } }

fn expect_round_trip(start: Size, ending: u64?, arrows: [Arrow]) {
  bytes = written(start, ending, arrows)
  state = State.at(bytes, bytes.size)
  expect state.start == start and state.ending(bytes) == ending
  expect List.filled_by(state.count, i => state.arrow(bytes, i)) == arrows
  expect state.labels(bytes) == arrows.map(each_arrow => each_arrow.label)
}

test "each form, worked by hand" {
  expect written(500, none, [arrow('a', 0, 500)])[500..] == ['a']
  expect written(500, none, [arrow('\n', 0, 500)])[500..] == ['\n', 0]
  expect written(500, none, [arrow('a', 0, 497)])[500..] == [6, 'a', 1]
  expect written(500, none, [arrow('a', 0, leaf)])[500..] == [17, 'a', 1]
  expect written(500, none, [arrow('a', 0, 200)])[500..] == [0x91, 0x01, 'a', 2]

  expect written(500, none, [arrow('a', 0, leaf), arrow('b', 0x0102, 500)])[500..]
    == [2, 1, 17, 0, 'a', 'b', 0b1_0010_001, 10]
  expect written(500, 7, [arrow('a', 0, 500)])[500..] == [7, 0, 'a', 0b0_0001_000, 17]
}

test "the leaf ends a key and has no arrows" {
  bytes = [u8(0xff); leaf]
  state = State.at(bytes, leaf)
  expect state.count == 0 and state.ending(bytes) == 0
}

test "a state reads back as it was written" (
  earlier: u16,
  ending: u64?,
  first: (u8, u64, u16),
  more: List<(u8, u64, u16)>,
) {
  parts = [first].list() + more.first_items(255).list()
  arrows = parts.map(((label, amount, to)) => arrow(label, amount, leaf + Int(min(to, earlier))))
  expect_round_trip(leaf + Int(earlier), ending, arrows)
}

test "every width of amount, at the edges of each form of count" {
  for count in [1, 2, 7, 8, 9, 255, 256] {
    for width in 1..=8 {
      largest = u64.max_value() >> (64 - 8 * width)
      arrows =
        List.filled_by(count, i => arrow(u8(i), if i % 2 == 1 { largest } else { 0 }, leaf + i))
      expect_round_trip(300, none, arrows)
      expect_round_trip(300, 0, arrows)
      expect_round_trip(300, largest, arrows)
    }
  }
}

test "a state that doesn't fit, or that leads outside the earlier states, is refused" {
  before = List.filled(leaf, u8(0))
  expect State.at(before + ['a', 1], 10) fails BadState { address: 10 }
  expect State.at(before + ['a', 0, 10], 11) fails BadState { address: 11 }
  expect State.at(List.filled(40, u8(0)) + ['a', 9 << 3, 9], 43) fails BadState { address: 43 }

  // These lead back into the header, to an address in it, and to the state itself.
  bytes = before + [each(u8(2), 15, 23), 'a', 1]
  expect State.at(bytes, 11).arrow(bytes, 0) fails BadState { address: 11 }
}

// The search reads past the labels, where it mustn't find anything.
test "find agrees with a search of the labels" (some_labels: List<u8>, first: u8, filler: u8) {
  var labels = (some_labels + [first]).sorted()
  labels.dedup()
  for tried in [labels, List.filled_by(256, i => u8(i))] {
    var bytes = written(leaf, 1, tried.map(label => arrow(label, 0, leaf)))
    state = State.at(bytes, bytes.size)
    bytes.grow_by(8, filler)
    for label in 0..256 { expect state.find(bytes, u8(label)) == tried.find(u8(label)) }
  }
}
