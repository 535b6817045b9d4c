// Times each operation on large maps, and checks its answers. The argument is how many keys to
// draw.
import random
import wordmap { Builder, WordMap, merge }

const default_count = 10_000_000
const merged_maps = 8

// Words share much, and random ids share almost nothing.
type Shape = words | ids

const endings: List<Text> = ["", "s", "ed", "ing", "er", "ers", "ly", "ness", "ation", "able"]

// Keys that are packed together, so that fetching one adds little to the times.
type Terms { bytes: List<u8> = [], ends: List<Size> = [0], numbers: List<u64> = [] }

fn Terms.push(edit self, key: [u8], number: u64) {
  @bytes.extend(key)
  @ends.push(@bytes.size)
  @numbers.push(number)
}

fn Terms.key(self, index: Int) -> [u8] { @bytes[@ends[index]..@ends[index + 1]] }

fn random_keys(shape: Shape, count: Size, edit rng: random.Rng) -> List<Text> {
  var keys = List<Text>()
  while keys.size < count {
    match shape {
      :ids => keys.push(rng.below(1 << 60).hex(15))
      :words => {
        var stem = ""
        for _ in 0..2 + rng.below(4) {
          stem.add(
            rng.choice(["t", "n", "s", "r", "l", "d", "c", "m", "p", "b", "g", "st", "ch", "v"])
              else ""
          )
          stem.add(rng.choice(["a", "e", "i", "o", "u", "ea", "on"]) else "")
        }

        for ending in endings {
          if rng.below(3) == 0 { keys.push(stem + ending) }
        }
      }
    }
  }

  keys
}

// The numbers rise by uneven steps, as offsets in a file do.
fn sorted_terms(take keys: List<Text>, edit rng: random.Rng) -> Terms {
  keys.sort_by(key => key[..])
  keys.dedup()
  var terms = Terms {}, offset = u64(0)
  for key in keys {
    terms.push(key, offset)
    offset += u64(1 + rng.below(200))
  }

  terms
}

fn build(terms: Terms, first: Size, step: Size) -> WordMap {
  var builder = Builder()
  for index in first..terms.numbers.size by step {
    builder.add(terms.key(index), terms.numbers[index])
  }

  builder.finish()
}

fn timed<T, E>(name: Str, count: Size, work: fn() -> T fails E) -> T fails E {
  start = Clock.monotonic()
  answer = work()
  micros = (Clock.monotonic() - start).micros()
  each_one = F64(micros) * 1000.0 / F64(count)
  Console.print("  {name.pad_end(16)}{each_one.to_fixed(1).pad_start(8)} ns each")
  answer
}

fn check_lookups(map: WordMap, terms: Terms) {
  for index, number in terms.numbers {
    if map.get(terms.key(index)) != number { panic("a lookup gave the wrong number") }
  }
}

fn check_scan(map: WordMap, terms: Terms) {
  var scan = map.scan()
  for index, number in terms.numbers {
    if not scan.advance() or scan.key != terms.key(index) or scan.number != number {
      panic("a scan gave the wrong entry")
    }
  }

  if scan.advance() { panic("a scan went on too long") }
}

fn check_seeks(map: WordMap, terms: Terms) {
  for index, number in terms.numbers {
    var scan = map.range(:including(terms.key(index)))
    if not scan.advance() or scan.number != number { panic("a range began at the wrong key") }
  }
}

fn run(shape: Shape, drawn: Size) {
  var rng = random.new(1)
  terms = sorted_terms(random_keys(shape, drawn, edit rng), edit rng)
  count = terms.numbers.size
  var shuffled = Terms {}
  for _ in 0..min(count, 2_000_000) {
    index = rng.below(count)
    shuffled.push(terms.key(index), terms.numbers[index])
  }

  Console.print("{count.with_commas()} {shape.name}, in {terms.bytes.size.with_commas()} bytes")
  saved = timed("build", count, () => build(terms, 0, 1)).bytes
  Console.print(
    "  size            {(F64(saved.size) / F64(count)).to_fixed(1).pad_start(8)} bytes each"
  )

  map = timed("copy and open", count, () => WordMap.open(saved))
  timed("get, in order", count, () => check_lookups(map, terms))
  timed("get, at random", shuffled.numbers.size, () => check_lookups(map, shuffled))
  timed("start a range", shuffled.numbers.size, () => check_seeks(map, shuffled))
  timed("scan", count, () => check_scan(map, terms))

  parts = List.filled_by(merged_maps, first => build(terms, first, merged_maps))
  merged = timed("merge {merged_maps} maps", count, () => {
    merge(parts.map(piece => piece.scan()), (_, matches) => matches[0].number)
  })

  if merged.bytes != saved { panic("a merge gave different bytes") }
}

fn main() -> u8 {
  count = match Env.args() {
    [] => default_count
    [word] if word.to_int() is some(number) and number > 0 => number
    else => {
      Log.line("usage: bench [KEYS]")
      return 2
    }
  }

  for shape in Shape.all { run(shape, count) }
  0
}
