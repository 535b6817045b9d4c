// Keys that are long for the size of their map.
import wordmap { WordMap, merge }
import ./plain_reader
import ./samples { Pair, built, scanned }

// The pieces of a map of version 2, without any zeros after them.
fn pieces_of(map: WordMap) -> [u8] {
  footer_at = map.bytes.size - 36
  pieces = map.bytes[Int(map.bytes.load_le64(footer_at))..footer_at]
  pieces[..=pieces.find_last_where(byte => byte != 0) else panic("the map has no pieces")]
}

// A tail may take any bytes before a piece as its labels, even those of other pieces. So this plays
// someone who begins each tail with the bytes that the last one will be stored after. Each key is
// 256 bytes longer than the one before, and adds about ten to the map.
fn overlapping_pairs(count: Size) -> List<Pair> {
  var tail = concat(["x".repeat(256), "tail"]), row = List<u8>()
  var pairs: List<Pair> = [([], 0), (concat([[0], tail]), 0)]
  for i in 1..count {
    tail = concat([['y'], row, tail])
    row = copy pieces_of(built(pairs)).last_items(255)
    pairs.push((concat([[u8(i)], tail]), u64(i)))
  }

  pairs
}

test "a built map has at least half as many bytes as its longest key" {
  pairs = overlapping_pairs(each(3, 40))
  map = built(pairs)
  expect pairs[pairs.size - 1].0.size <= 2 * map.bytes.size
  expect scanned(map.scan()) == pairs
  expect merge([map.scan()], (_, matches) => matches[0].number).bytes == map.bytes
  plain_reader.expect_minimal(map.bytes)
}

test "it gets no more zeros than that takes" {
  pairs = overlapping_pairs(40)
  expect built(pairs).bytes.size == pairs[40].0.size.ceil_div(2)
}
