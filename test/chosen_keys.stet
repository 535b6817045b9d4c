// Times builds and merges of keys and numbers that were chosen to crowd a builder's tables.
import random
import wordmap { Builder, WordMap, merge }
import ../src/fork_registry
import ../src/forks { Arrow }
import ../src/hashes { Hasher }
import ../src/targets
import ./support/checks { check, slowdown }

type Pair = (List<u8>, u64)

// Each choice is an ending of five letters, or a number.
const choice_count = 26 * 26 * 26 * 26 * 26

// Returns the choices that have the least hashes, shuffled.
fn least_hashed(count: Size, hash_of: fn(Int) -> u64) -> List<Int> {
  cutoff = u64.max_value() / choice_count * u64(count + count / 10)
  var found = List<(u64, Int)>(), rng = random.new(1)
  for choice in 0..choice_count {
    hash = hash_of(choice)
    if hash < cutoff { found.push((hash, choice)) }
  }

  found.sort()
  var chosen = found[..count].map(((_, choice)) => choice)
  rng.shuffle(edit chosen)
  chosen
}

fn drawn(count: Size) -> List<Int> {
  var rng = random.new(2)
  List.filled_by(count, _ => rng.below(choice_count))
}

fn ending(choice: Int) -> [u8; 5] {
  var letters = [u8(0); 5], rest = choice
  for edit letter in letters {
    letter = 'a' + u8(rest % 26)
    rest /= 26
  }

  letters
}

// The word that an ending's piece is hashed by.
fn piece_word(choice: Int) -> u64 {
  letters = ending(choice)
  (targets.short_tail(u64(letters.load_le32(1)), 4) << 8) | u64(letters[0])
}

// Each key is a counter and an ending, and has the counter as its number.
fn with_endings(choices: [Int]) -> List<Pair> {
  List.filled_by(choices.size, i => (concat([i.zero_pad(6), ending(choices[i])]), u64(i)))
}

// Each counter leads to a fork of "a" with 0 and "b" with the choice. Both have the same endings.
fn with_numbers(choices: [Int], endings: [Str]) -> List<Pair> {
  var pairs = List<Pair>()
  for i, choice in choices {
    for end in endings { pairs.push((concat(["{i.zero_pad(6)}a{end}"]), 0)) }
    for end in endings { pairs.push((concat(["{i.zero_pad(6)}b{end}"]), u64(choice))) }
  }

  pairs
}

fn built(pairs: [Pair], secret: u64) -> WordMap {
  var builder = Builder(secret)
  for (key, number) in pairs { builder.add(key, number) }
  builder.finish()
}

fn dealt(pairs: [Pair], secret: u64) -> List<WordMap> {
  var builders = List.filled_by(8, _ => Builder(secret))
  for i, (key, number) in pairs { builders[i % 8].add(key, number) }
  var maps = List<WordMap>()
  for builder in take builders { maps.push(builder.finish()) }
  maps
}

fn merged(maps: [WordMap], secret: u64) -> WordMap {
  merge(maps.map(map => map.scan()), (_, matches) => matches[0].number, secret)
}

// A crowded table would take tens or hundreds of times as long.
fn check_speed(name: Str, chosen: [Pair], ordinary: [Pair]) {
  secret = Random.bytes(8).load_le64(0)
  building = slowdown(() => built(chosen, secret), () => built(ordinary, secret))
  check(building < 4.0, "{name} don't slow a build, with the secret {secret}")

  (parts, ordinary_parts) = (dealt(chosen, secret), dealt(ordinary, secret))
  merging = slowdown(() => merged(parts, secret), () => merged(ordinary_parts, secret))
  check(merging < 4.0, "{name} don't slow a merge, with the secret {secret}")
  check(merged(parts, secret).bytes == built(chosen, secret).bytes, "a merge of {name} is the same")
}

// Plays someone who knows all the code, and expects there to be no secret.
fn check_attack(name: Str, hash_of: fn(Int) -> u64, pairs_of: fn([Int]) -> List<Pair>) {
  chosen = least_hashed(100_000, hash_of)
  check_speed(name, pairs_of(chosen), pairs_of(drawn(chosen.size)))

  // If this fails, the hashes have changed, and the choices above no longer test anything.
  few = pairs_of(chosen[..25_000])
  check(slowdown(() => built(few, 0), () => built(few, 1)) > 4.0, "{name} need the secret")
  check(built(few, 0).bytes == built(few, 1).bytes, "a secret changes no byte of {name}")
}

// These endings were chosen by the hash that pieces had before there were secrets.
fn check_reported_endings() {
  chosen = with_endings(least_hashed(400_000, choice => {
    product = piece_word(choice) *% 0x9e37_79b9_7f4a_7c15
    (product ^ (product >> 32)) *% 0xd6e8_feb8_6659_fd93
  }))

  check_speed("the reported endings", chosen, with_endings(drawn(chosen.size)))
  bytes = built(chosen, 0).bytes
  check(bytes.load_le32(bytes.size - 4) == 0xcbde_62d5, "a change of hashes changes no byte")
  check(built(chosen, Random.bytes(8).load_le64(0)).bytes == bytes, "a secret changes no byte")
}

fn main() {
  check_reported_endings()

  known = Hasher(0)
  check_attack(
    "chosen endings",
    choice => hashes.finish(known.add(0, piece_word(choice))),
    choices => with_endings(choices),
  )

  check_attack(
    "numbers in forks that lead to tails",
    choice => hashes.finish(
      known.add(known.add_step(known.add(0, 'a' + 1), 0, u64(choice)), 'b' + 1)
    ),
    choices => with_numbers(choices, [""]),
  )

  // The fork of "x" and "y" is the first that's written.
  target = targets.fork(forks.first_address, 0)
  check_attack(
    "numbers in forks that lead to forks",
    choice => fork_registry.hash_of(
      known,
      false,
      [Arrow { label: 'a', amount: 0, target }, Arrow { label: 'b', amount: u64(choice), target }],
      0,
    ),
    choices => with_numbers(choices, ["x", "y"]),
  )
}
