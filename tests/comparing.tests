// Compares the package's maps with those of the plain builder and the reader of version 1.
import random
import wordmap { merge }
import ../bench/terms { Shape }
import ./reading { scanned }
import ./samples { Pair, built, built_old }

test "both versions agree on the benchmark's terms, and a merge brings an old map up to date" {
  set_time_limit(120s)
  var rng = random.new(5)
  made_up = terms.made_up(each(Shape.all), 9000, edit rng)
  pairs: List<Pair> = List.filled_by(made_up.size(), i => (copy made_up.key(i), made_up.numbers[i]))
  (map, plain) = (built(pairs), built_old(pairs))
  expect scanned(map.scan()) == pairs

  for _ in 0..500 {
    index = rng.below(pairs.size - 100)
    key = pairs[index].0[..]
    prefix = key[..max(2, key.size - rng.below(8))]
    expect map.get(key) == plain.get(key) and map.get(prefix) == plain.get(prefix)
    expect scanned(map.starting_with(prefix)) == scanned(plain.starting_with(prefix))

    high = wordmap.Bound.including(pairs[index + rng.below(100)].0)
    expect scanned(map.range(:excluding(prefix), high))
      == scanned(plain.range(:excluding(prefix), high))
  }

  expect merge([plain.scan()], (_, matches) => matches[0].number).bytes == map.bytes
}
