fn written(start: Size, row: [u8], is_final: Bool, items: [Arrow]) -> List<u8> {
  require row.size <= targets.max_fork_row

  var bytes = List.filled(start + room_for(items.size), u8(0xff))
  text = concat([row, [u8(0xee); 16]])
  (_, end) = write(edit bytes, start, text, row.size, row.size, is_final, items, Extremes.of(items))
  bytes.truncate(end)
  bytes
}

fn arrow(label: u8, amount: u64, target: u64) -> Arrow { Arrow { label, amount, target } }

fn padded(bytes: [u8], filler: u8 = 0) -> List<u8> { concat([bytes, [filler; margin]]) }

fn expect_round_trip(start: Size, ending: u64?, arrows: [Arrow]) {
  var items = arrows.list()
  if ending is some(amount) { items.insert(0, arrow(0, amount, targets.leaf)) }
  least = items.map(item => item.amount).min() else 0
  bytes = padded(written(start, "", ending is not none, items))

  fork = Fork.at(bytes, start)
  expect fork.end() == bytes.size - margin and fork.is_final() == (ending is not none)
  if ending is some(amount) { expect fork.ending(bytes) + least == amount }
  expect arrows == List.filled_by(fork.count, i => {
    target = targets.relative_to(fork.stored_target(bytes, i), start)
    arrow(fork.label(bytes, i), fork.amount(bytes, i) + least, target)
  })
}

test "forks, worked by hand" {
  to_leaves = [arrow('a', 5, targets.leaf), arrow('b', 0x0107, targets.leaf)]
  expect written(500, "", false, to_leaves)[500..] == [0b0_010_0_000, 1, 'a', 'b', 0, 2, 1, 0]

  // The fork is at 503, and leads 13 bytes back, to two labels before a fork.
  items = [arrow(0, 7, targets.leaf), arrow('a', 0, targets.fork(490, 2))]
  expect written(500, "xy", true, items)[500..]
    == [0x82, 'x', 'y', 0b1_001_1_001, 0, 'a', 7, 0, 2 * 8 + 1, 13 * 4]
}

test "a fork reads back as it was written" (
  earlier: u16,
  ending: u64?,
  first: (u8, u64, u32),
  more: List<(u8, u64, u32)>,
) {
  start = first_address + 1 + Int(earlier)
  arrows = ([first].list() + more.first_items(255).list()).map(((label, amount, to)) => {
    address = min(Int(to >> 10), start - 1)
    is_fork = targets.is_near_fork(u64(to))
    arrow(label, amount, if is_fork { u64(address << 10) | u64(to & 1023) } else { u64(to) })
  })

  expect_round_trip(start, ending, arrows)
}

test "every width of amount and target, with few arrows and many" {
  for count in [1, 2, 255, 256] {
    for width in 1..=8 {
      largest = u64.max_value() >> (64 - 8 * width)
      arrows = List.filled_by(count, i => {
        arrow(u8(i), if i % 2 == 1 { largest } else { 0 }, if i % 3 == 0 { largest } else { 2 })
      })

      for ending in [none, some(u64(0)), some(largest)] { expect_round_trip(300, ending, arrows) }
    }
  }
}

test "a fork that isn't inside the map is refused" {
  bytes = padded(written(8, "", false, [arrow('a', 0, targets.leaf)]))
  expect Fork.at(bytes, 8).count == 1
  expect Fork.at(bytes[..bytes.size - 1], 8) fails BadState { address: 8 }
  expect Fork.at(bytes, each(-1, 7, 13, 1 << 50)) fails _
}

test "the next fork is found with or without a row" {
  items = [arrow('a', 0, targets.leaf), arrow('b', each(0, 1), targets.leaf)].reversed()
  row = "x".repeat(each(0, 1, 15))
  first = written(8, "", false, items)
  bytes = padded(first + written(first.size, row, false, items)[first.size..])
  expect Fork.at(bytes, 8).next_address(bytes) == first.size + row.size + Int(row.size > 0)
}

// The search reads past the labels, where it mustn't find anything.
test "find agrees with a search of the labels" (some_labels: List<u8>, first: u8, filler: u8) {
  var labels = (some_labels + [first]).sorted()
  labels.dedup()
  for tried in [labels, List.filled_by(256, i => u8(i))] {
    bytes = padded(written(8, "", false, tried.map(label => arrow(label, 0, 0))), filler)
    fork = Fork.at(bytes, 8)
    for label in 0..256 {
      expect fork.find(bytes, u8(label)) == tried.find(u8(label))
      expect fork.count_below(bytes, u8(label)) == tried.count(other => other < u8(label))
    }
  }
}
