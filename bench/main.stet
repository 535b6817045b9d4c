// Times the load of a search engine's term index, and checks its answers. It takes a file to save
// the map in, and optionally the shape of the terms and how many there are.
import io
import random
import wordmap { Builder, WordMap, merge }
import ./terms as term_lists { Shape, Terms }

const default_count = 10_000_000

// Each term goes to one of the maps that are merged, by these odds, and a quarter go to a second.
const part_weights = [32.0, 22.0, 16.0, 11.0, 8.0, 6.0, 3.0, 2.0]

// A scan of the terms from `first` up to `end`. It's by a prefix if it has no `high`.
type Query { low: List<u8>, high: List<u8>?, first: Size, end: Size }

fn timed<T, E>(name: Str, count: Size, work: fn() -> T fails E) -> T fails E {
  start = Clock.monotonic()
  answer = work()
  micros = F64((Clock.monotonic() - start).micros())
  all = (micros / 1000.0).to_fixed(0).pad_start(7)
  each_one = (micros * 1000.0 / F64(count)).to_fixed(1).pad_start(11)
  Console.print("  {name.pad_end(16)}{all} ms{each_one} ns each")
  answer
}

fn build(terms: Terms) -> WordMap {
  var builder = Builder()
  for index, number in terms.numbers { builder.add(terms.key(index), number) }
  builder.finish()
}

// A fifth are near misses, with one of a term's last bytes changed.
fn lookups(terms: Terms, count: Size, edit rng: random.Rng) -> Terms {
  var wanted = Terms()
  while wanted.size() < count {
    index = rng.below(terms.size())
    var key = copy terms.key(index)
    if rng.below(5) > 0 {
      wanted.push(key, terms.numbers[index])
      continue
    }

    key[key.size - 1 - rng.below(min(key.size, 4))] = u8(rng.between('a', 'z'))
    if not terms.has(key) { wanted.push(key, term_lists.absent) }
  }

  wanted
}

// Half are ranges, and half are the shortest prefix of a term that at most 100 terms have.
fn queries(terms: Terms, count: Size, edit rng: random.Rng) -> List<Query> {
  List.filled_by(count, turn => {
    index = rng.below(terms.size())
    key = terms.key(index)
    if turn % 2 == 0 {
      end = min(index + rng.between(10, 70), terms.size() - 1)
      return Query { low: key, high: copy terms.key(end), first: index, end }
    }

    var first = index, end = index + 1, size = key.size
    while end < terms.size() and terms.key(end).starts_with(key) { end += 1 }
    for shorter in reverse 1..key.size {
      var low = first, high = end
      while low > 0 and high - low <= 100 and terms.key(low - 1).starts_with(key[..shorter]) {
        low -= 1
      }

      while high < terms.size()
          and high - low <= 100
          and terms.key(high).starts_with(key[..shorter]) {
        high += 1
      }

      if high - low > 100 { break }
      (first, end, size) = (low, high, shorter)
    }

    Query { low: key[..size], high: none, first, end }
  })
}

fn check_lookups(map: WordMap, wanted: Terms) {
  for index, number in wanted.numbers {
    if (map.get(wanted.key(index)) else term_lists.absent) != number {
      panic("a lookup gave the wrong number")
    }
  }
}

// Returns a sum of the keys' sizes, their last bytes and their numbers.
fn check_queries(map: WordMap, all: [Query]) -> u64 {
  var sum = u64(0)
  for query in all {
    var count = 0
    var scan = match query.high {
      some(high) => map.range(:including(query.low), :excluding(high))
      none => map.starting_with(query.low)
    }

    while scan.advance() {
      sum +%= digest(scan.key, scan.number)
      count += 1
    }

    if count != query.end - query.first { panic("a range had the wrong number of keys") }
  }

  sum
}

fn digest(key: [u8], number: u64) -> u64 { number +% u64(key.size * 256 + Int(key[key.size - 1])) }

fn check_scan(map: WordMap, terms: Terms) {
  var scan = map.scan()
  for index, number in terms.numbers {
    if not scan.advance() or scan.key != terms.key(index) or scan.number != number {
      panic("a scan gave the wrong entry")
    }
  }

  if scan.advance() { panic("a scan went on too long") }
}

fn time_reads(map: WordMap, terms: Terms, edit rng: random.Rng) {
  wanted = lookups(terms, terms.size().ceil_div(2), edit rng)
  timed("lookups", wanted.size(), () => check_lookups(map, wanted))

  all = queries(terms, terms.size().ceil_div(20), edit rng)
  var expected = u64(0)
  for query in all {
    for i in query.first..query.end { expected +%= digest(terms.key(i), terms.numbers[i]) }
  }

  if timed("short scans", all.size, () => check_queries(map, all)) != expected {
    panic("a range gave the wrong entries")
  }

  timed("whole scan", terms.size(), () => check_scan(map, terms))
}

// Both ways take one step at each of these terms, which rise.
fn time_skips(map: WordMap, terms: Terms) {
  var wanted = Terms()
  for index in 0..terms.size() by 100 { wanted.push(terms.key(index), terms.numbers[index]) }

  timed("skips", wanted.size(), () => {
    var scan = map.scan()
    for index, number in wanted.numbers {
      scan.skip_to(wanted.key(index))
      if not scan.advance() or scan.number != number { panic("a skip led to the wrong entry") }
    }
  })

  timed("new ranges", wanted.size(), () => {
    for index, number in wanted.numbers {
      var scan = map.range(:including(wanted.key(index)))
      if not scan.advance() or scan.number != number { panic("a range began at the wrong entry") }
    }
  })
}

// A search should find the term at `index`, of which `word` has one letter changed.
type Slip { word: List<u8>, index: Size }

// They're made from the terms that are words of 5 to 12 letters, if there are any.
fn slips(terms: Terms, count: Size) -> List<Slip> {
  var words = List<Size>(), rng = random.new(2)
  for index in 0..terms.size() {
    key = terms.key(index)
    if 5 <= key.size <= 12 and key.all(byte => byte is 'a'..='z') { words.push(index) }
  }

  if words.is_empty() { return [] }
  List.filled_by(count, _ => {
    index = words[rng.below(words.size)]
    var word = copy terms.key(index)
    edit letter = word[rng.below(word.size)]
    letter = 'a' + (letter - 'a' + u8(rng.between(1, 25))) % 26
    Slip { word, index }
  })
}

fn check_searches(map: WordMap, terms: Terms, all: [Slip], limit: Int) {
  for slip in all {
    var search = map.search(slip.word, limit), is_found = false
    while search.advance() {
      if search.number == terms.numbers[slip.index] {
        is_found = search.key == terms.key(slip.index) and search.distance == 1
      }
    }

    if not is_found { panic("a search missed the word that was meant") }
  }
}

fn time_searches(map: WordMap, terms: Terms) {
  all = slips(terms, 1000)
  if all.is_empty() { return }
  for limit in 1..=2 {
    timed("searches at {limit}", all.size, () => check_searches(map, terms, all, limit))
  }
}

fn time_merge(map: WordMap, terms: Terms, edit rng: random.Rng) {
  owners = List.filled_by(terms.size(), _ => {
    var bits = 0
    for _ in 0..1 + Int(rng.below(4) == 0) { bits |= 1 << (rng.weighted(part_weights) else 0) }
    u8(bits)
  })

  parts = timed("build 8 parts", terms.size(), () => {
    var builders = List.filled_by(part_weights.size, _ => Builder())
    for index, bits in owners {
      var left = bits
      while left != 0 {
        builders[left.trailing_zeros()].add(terms.key(index), terms.numbers[index])
        left &= left - 1
      }
    }

    var maps = List<WordMap>()
    for builder in take builders { maps.push(builder.finish()) }
    maps
  })

  merged = timed("merge", terms.size(), () => {
    merge(parts.map(piece => piece.scan()), (_, matches) => matches[0].number)
  })

  if merged.bytes != map.bytes { panic("a merge gave different bytes") }
}

fn build_and_save(file: Path, terms: Terms) {
  map = timed("build", terms.size(), () => build(terms))
  timed("save", terms.size(), () => io.save(file, map.bytes))
}

fn run(file: Path, shape: Shape, count: Size) {
  var rng = random.new(1)
  terms = term_lists.made_up(shape, count, edit rng)
  Console.print("{count.with_commas()} terms, in {terms.bytes.size.with_commas()} bytes")

  build_and_save(file, terms)
  map = timed("read and open", count, () => WordMap.open(io.read(file)))
  time_reads(map, terms, edit rng)
  time_skips(map, terms)
  time_searches(map, terms)
  time_merge(map, terms, edit rng)
  Console.print("  the map has {map.bytes.size.with_commas()} bytes")
}

fn main() -> u8 {
  args = Env.args()
  shape = if args.size > 1 { Shape.from_name(args[1]) } else { Shape.index }
  count = if args.size > 2 { args[2].to_int() } else { default_count }
  if 1 <= args.size <= 3 and shape is some(known) and count is some(size) and size > 0 {
    run("{args[0]}", known, size)
    return 0
  }

  Log.line("usage: bench FILE [index | letters | binary] [TERMS]")
  2
}
