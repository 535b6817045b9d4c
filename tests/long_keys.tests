// Keys that are long for the size of their map.
import random
import wordmap { BadState, Scan, Union, WordMap, merge }
import ../test/support/forgery {
  footer_size, forged, put_fork, put_link, short_tail, with_checksum, with_enormous_keys,
}
import ./plain_reader
import ./reading { expect_failed, found, scanned }
import ./samples { Pair, built }

// The pieces of a map of version 2, without any zeros after them.
fn pieces_of(map: WordMap) -> [u8] {
  footer_at = map.bytes.size - footer_size
  pieces = map.bytes[Int(map.bytes.load_le64(footer_at))..footer_at]
  pieces[..=pieces.find_last_where(byte => byte != 0) else panic("the map has no pieces")]
}

// A tail may take any bytes before a piece as its labels, even those of other pieces. So this plays
// someone who begins each tail with the bytes that the last one will be stored after. Each key is
// 256 bytes longer than the one before, and adds about ten to the map.
fn overlapping_pairs(count: Size) -> List<Pair> {
  var tail = concat(["x".repeat(256), "tail"]), row = List<u8>()
  var pairs: List<Pair> = [([], 0), (concat([[0], tail]), 0)]
  for i in 1..count {
    tail = concat([['y'], row, tail])
    row = copy pieces_of(built(pairs)).last_items(255)
    pairs.push((concat([[u8(i)], tail]), u64(i)))
  }

  pairs
}

test "a built map has at least half as many bytes as its longest key" {
  pairs = overlapping_pairs(each(3, 40))
  map = built(pairs)
  expect pairs[pairs.size - 1].0.size <= 2 * map.bytes.size
  expect scanned(map.scan()) == pairs
  expect merge([map.scan()], (_, matches) => matches[0].number).bytes == map.bytes
  plain_reader.expect_minimal(map.bytes)
}

test "a padded map gets no more zeros than its longest key needs" {
  pairs = overlapping_pairs(40)
  expect built(pairs).bytes.size == pairs[40].0.size.ceil_div(2)
}

test "a merge that leaves out the long keys leaves out their padding too" {
  pairs = overlapping_pairs(40)
  map = built(pairs)
  expect map.size == 41 and map.bytes.size == 4995

  short = merge([map.scan()], (key, all) => if key.size < 1000 { all[0].number } else { none })
  expect short.size == 5 and short.bytes.size == 387
  expect short.bytes == built(pairs.filter(pair => pair.0.size < 1000)).bytes
}

test "a map that was saved without its padding answers lookups, but fails a scan" {
  pairs = overlapping_pairs(40)
  padded = built(pairs)
  footer = padded.bytes.last_items(footer_size)
  states = concat([padded.bytes[..Int(footer.load_le64(0))], pieces_of(padded)])
  map = WordMap.open(with_checksum(concat([states, footer[..footer_size - 4]])))
  expect map.bytes.size == 671
  for (key, number) in pairs { expect map.get(key) == number }
  expect scanned(map.scan()) fails BadState { address: 0 }
}

test "a key that's nearly twice as long as its map is read in every way" {
  key = List.filled(1_000_000, u8('a'))
  map = built([(key, 7)])
  expect map.bytes.size < 530_000 and map.get(key) == 7
  expect scanned(map.scan()) == [(key, 7)]

  var scan = map.scan()
  expect scan.catch_up_to("a") and scan.key == key and scan.number == 7
  expect found(map.search("a", 0, is_unfinished: true)) == [(key, 7, 0)]
  expect merge([map.scan()], (_, matches) => matches[0].number).bytes == map.bytes
}

test "a forged megabyte gives no key of 51 MB" {
  map = with_enormous_keys(200_000)
  expect_failed(map.scan())
  expect_failed(map.search("", 0, is_unfinished: true))
  expect merge([map.scan()], (_, matches) => matches[0].number) fails BadState { .. }
}

// The states of a map whose keys are "a", "b", a long one that starts with "c", and "d".
type Forgery { forks: List<u8>, pieces: List<u8>, root: u64, key_size: Size }

// The long key goes by forks, then by pieces and then by a short tail, all of which overlap.
fn random_forgery(edit rng: random.Rng) -> Forgery {
  var key_size = rng.below(8), pieces = rng.bytes(256)
  var target = short_tail(key_size)
  for _ in 0..rng.below(1 << rng.below(6)) {
    size = 1 + rng.below(1 << rng.below(9))
    target = put_link(edit pieces, target, size, rng.below(2) == 0)
    key_size += size
  }

  // There's one fork or piece after another until the key is at least twice as long as the map.
  var forks = rng.bytes(15)
  is_by_forks = rng.below(2) == 0
  while key_size < 2 * (forks.size + pieces.size + 100) {
    if is_by_forks {
      target = put_fork(edit forks, [('f', target)], row: 15)
      key_size += 16
    } else {
      target = put_link(edit pieces, target, 256, rng.below(2) == 0)
      key_size += 256
    }
  }

  root = put_fork(edit forks, [('a', 0), ('b', 0), ('c', target), ('d', 0)])
  Forgery { forks, pieces, root, key_size: key_size + 1 }
}

// Zeros after the pieces bring the map up to this many bytes.
fn Forgery.opened(self, size: Size) -> WordMap {
  zeros = List.filled(size - forged(@forks, @pieces).size, u8(0))
  WordMap.open(forged(@forks, @pieces + zeros, @root))
}

// Each of these has the long key next.
fn scans_before_long_key(map: WordMap) -> List<Scan> {
  from map

  var scans = [map.scan(), map.range(high: :including("d")), map.search("", 0, true)].list()
  for edit scan in scans { expect scan.advance() and scan.advance() and scan.key == "b" }

  var skipped = map.scan()
  skipped.skip_to("c")
  scans.extend([skipped, map.starting_with("c"), map.search("c", 0, true)])
  scans
}

test "a forged key is given just if it's at most twice as long as its map" (seed: u64) {
  var rng = random.new(seed)
  states = random_forgery(edit rng)
  enough = states.key_size.ceil_div(2)
  roomy = states.opened(enough)
  for scan in scans_before_long_key(roomy) { expect scanned(scan)[0].0.size == states.key_size }

  cramped = states.opened(enough - 1)
  for scan in scans_before_long_key(cramped) {
    expect_failed(scan)
    expect Union([scan]) fails BadState { .. }
  }

  expect merge([cramped.scan()], (_, matches) => matches[0].number) fails BadState { .. }
}
