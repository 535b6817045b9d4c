// Times builds and merges of keys that were chosen to crowd a builder's tables.
import random
import wordmap { Builder, WordMap, merge }

type Pair = (List<u8>, u64)

const count = 400_000
const ending_count = 26 * 26 * 26 * 26 * 26

fn check(holds: Bool, rule: Str) {
  if not holds { panic("this doesn't hold: {rule}") }
}

fn ending(index: Int) -> [u8; 5] {
  var letters = [u8(0); 5], rest = index
  for edit letter in letters {
    letter = 'a' + u8(rest % 26)
    rest /= 26
  }

  letters
}

// Returns the `count` choices that have the least hashes, shuffled.
fn least_hashed(choices: Size, hash_of: fn(Int) -> u64) -> List<Int> {
  cutoff = u64.max_value() / u64(choices) * (count + count / 10)
  var found = List<(u64, Int)>(), rng = random.new(1)
  for choice in 0..choices {
    hash = hash_of(choice)
    if hash < cutoff { found.push((hash, choice)) }
  }

  found.sort()
  var chosen = found[..count].map(((_, choice)) => choice)
  rng.shuffle(edit chosen)
  chosen
}

// Each key is a counter and an ending, and has the counter as its number.
fn with_endings(choices: [Int]) -> List<Pair> {
  List.filled_by(choices.size, i => (concat([i.zero_pad(6), ending(choices[i])]), u64(i)))
}

// The hash that an ending had in the releases that took no secret.
fn earlier_hash(letters: [u8]) -> u64 {
  product =
    ((u64(letters.load_le32(1)) << 13) | (16 << 8) | u64(letters[0])) *% 0x9e37_79b9_7f4a_7c15
  (product ^ (product >> 32)) *% 0xd6e8_feb8_6659_fd93
}

fn built(pairs: [Pair]) -> WordMap {
  var builder = Builder()
  for (key, number) in pairs { builder.add(key, number) }
  builder.finish()
}

fn dealt(pairs: [Pair]) -> List<WordMap> {
  var builders = List.filled_by(8, _ => Builder())
  for i, (key, number) in pairs { builders[i % 8].add(key, number) }
  var maps = List<WordMap>()
  for builder in take builders { maps.push(builder.finish()) }
  maps
}

fn merged(maps: [WordMap]) -> WordMap {
  merge(maps.map(map => map.scan()), (_, matches) => matches[0].number)
}

fn time_of<E>(work: fn() -> WordMap fails E) -> Duration fails E {
  start = Clock.monotonic()
  _ = work()
  Clock.monotonic() - start
}

// A crowded table takes hundreds of times as long. Other work on the machine can slow any one run,
// so there are three tries.
fn is_as_quick<E>(chosen: fn() -> WordMap fails E, ordinary: fn() -> WordMap fails E) -> Bool
    fails E {
  for _ in 0..3 {
    if time_of(chosen) < time_of(ordinary) * 4 { return true }
  }

  false
}

fn check_speed(name: Str, chosen: [Pair], ordinary: [Pair]) {
  check(is_as_quick(() => built(chosen), () => built(ordinary)), "{name} don't slow a build")

  (parts, ordinary_parts) = (dealt(chosen), dealt(ordinary))
  check(is_as_quick(() => merged(parts), () => merged(ordinary_parts)), "{name} don't slow a merge")
  check(merged(parts).bytes == built(chosen).bytes, "a merge of {name} gives what a build does")
}

fn main() {
  var rng = random.new(2)
  drawn = List.filled_by(count, _ => rng.below(ending_count))
  chosen = with_endings(least_hashed(ending_count, choice => earlier_hash(ending(choice))))
  check_speed("the reported endings", chosen, with_endings(drawn))

  bytes = built(chosen).bytes
  check(bytes.load_le32(bytes.size - 4) == 0xcbde_62d5, "a change of hashes changes no byte")
}
