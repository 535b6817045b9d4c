# wordmap
An ordered map from byte strings to 64-bit numbers that takes very little memory, such as a search engine needs for its terms and their file offsets. It's a minimal finite-state transducer, so keys share both their beginnings and their endings. A finished map is one block of bytes that's read in place, and can't be changed.

Add it to a project with `stet add PATH_TO_THIS_FOLDER local/wordmap`. The package uses no files itself, but this example does, so put `may edit terms.map` under `limits` in your package.stet.

```stet
import io
import local/wordmap { Builder, WordMap, merge }

fn main() {
  secret = Random.bytes(8).load_le64(0)  // With this, a stranger's keys can't slow a build.
  var builder = Builder(secret)
  builder.add("mop", 100)  // Keys go in in byte order.
  builder.add("moth", 91)
  builder.add("top", 72)
  io.save("terms.map", builder.finish().bytes)

  map = WordMap.open(io.read("terms.map"))
  if map.get("moth") is some(offset) { Console.print("moth is at {offset}") }
  for entry in map.range(:including("m"), :excluding("n")) {
    Console.print("{entry.key.utf8_lossy()} {entry.number}")
  }

  var newer = Builder(secret)
  newer.add("mop", 5)
  update = newer.finish()

  // Where both maps have a key, this keeps the last one's number.
  merged = merge([map.scan(), update.scan()], (_, matches) => matches.last()?.number, secret)
  Console.print("{merged.size} keys, and mop is 5: {merged.get("mop") == 5}")
}
```

| Call | What it does |
|-|-|
| `Builder(secret)` | Starts a map. The secret is any u64, and can be left out. |
| `builder.add(key, number)` | Adds a key. It fails with `:out_of_order` or `:duplicate`, and you can go on adding after that. |
| `builder.finish()` | Returns the map. Its `bytes` are ready to save, and its `size` counts its keys. |
| `WordMap.open(bytes)` | Takes saved bytes and tests their checksum. It fails with `:not_a_map`, `:unknown_version` or `:damaged`. |
| `map.get(key)`, `map.has(key)` | Looks a key up. |
| `map.scan()`, `map.starting_with(prefix)`, `map.range(low, high)` | Returns a scan. A bound is `:including(key)`, `:excluding(key)` or `:unbounded`. |
| `map.search(word, limit, is_unfinished)` | Returns a scan of the keys that are spelled nearly like a word, with each one's `distance`. It fails with `BadLimit` unless the limit is 0, 1 or 2. `is_unfinished` can be left out. |
| `scan.advance()` | Moves to the next `scan.key` and `scan.number`. It's faster than `for`, which copies each key. |
| `scan.skip_to(key)` | Leaves out the keys before this one, which needn't be in the map. It gives no key itself, and never goes back. |
| `scan.catch_up_to(key)` | Stays on `scan.key` if that's this key or a later one, and otherwise skips to this key and takes a step. Returns whether the scan then stands on a key. |
| `Union(scans)` | Reads several scans as one, with `advance()`, `key` and `matches`. Each match has a scan's position in the list, as `source`, and its `number`. |
| `union.distance()` | Returns the key's distance in the searches that have it, or none if only other scans do. If those differ, it's the least. |
| `merge(scans, choose, secret)` | Builds a new map from a union. `choose(key, matches)` returns the key's number, or none to leave it out. The secret can be left out. |

Bytes that were forged to have a good checksum can make a lookup, a scan, a skip, a search or a merge fail with `BadState`. No scan gives more keys than its map's `size`: if there's another in its range, the scan fails, and so does a union or a merge that reads it. A search also counts a key for each path that it passes over, so it can fail that way even if no key is near. So look at `size` before you scan, search or merge a map that you don't trust, since a few hundred bytes can honestly hold more keys than could ever be listed. `choose` can stop a merge by failing.

No scan or search gives a key that's more than twice as long as its map's bytes. It fails with `BadState` instead, and so does a union or a merge that reads it. It may do that as soon as it comes to such a key, even one that it would have left out, and it spells the key only a little past that length. The keys that you add can have any length. If they were chosen so that their map would be too small for this rule, it's padded with zeros. One of those that was saved before this rule has to be built again.

Give a secret to every builder and merge whose keys or numbers a stranger could choose. Draw it at random, and don't show it to anyone. It changes no byte of the map and isn't needed to read it, so there's no need to keep it. `Random` can't be used inside a parallel loop, so draw it before the loop.

Without a secret, or with one that can be guessed, someone who chooses many of your keys or numbers can make a build or a merge take time that grows as the square of how many there are. 400,000 such keys take about 40 s, where ordinary ones take 0.05 s. The map is still right, and reads as fast as any other.

demo/main.stet is a longer example. The format is described at the top of src/map.stet, and of the files that it names.

Maps are written in version 2 of the format. Those that were saved in version 1 still open, but are slower to read. To bring one up to date, merge its scan alone. That makes it larger: by 4% for the benchmark's terms, and by about a quarter for words and URLs from real text.

## Skipping and catching up
```stet
import local/wordmap { Builder, Scan }

// Prints the keys that both scans have, without stepping through all of the large one.
fn print_common(take small: Scan, take large: Scan) {
  for entry in take small {
    if not large.catch_up_to(entry.key) { return }
    if large.key == entry.key { Console.print(entry.key.utf8_lossy()) }
  }
}

fn main() {
  var few = Builder(), many = Builder()
  for key in ["bee", "cod", "cow", "dog"] { few.add(key, 0) }
  for key in ["ant", "bee", "cat", "cow", "dog"] { many.add(key, 0) }
  (small, large) = (few.finish(), many.finish())
  print_common(small.scan(), large.scan())  // This prints bee, cow and dog.
}
```

A scan stands on a key from the step that gave it until its next step, whatever it skips in between. If that key is at or after the one that you name, `catch_up_to` leaves it there, with the same number and distance, and counts nothing against the map's `size`. Otherwise the call is a skip and then a step. It returns false if the scan has ended, and fails if the scan has failed.

After a skip, the next step gives the first key at or after the one that you named, or ends the scan if its range has none. A skip to a key that the scan has already passed does nothing, so no key comes twice or from outside the range. So look for keys with `catch_up_to`. In the example, a skip to "cod" and a step would give cow, and a skip to "cow" and another step would then miss it.

A skip and the step after it take about as long as starting a range there and taking one step, however many keys they pass over. A search can skip too, but still reads the keys in between. A union or a merge reads a scan that has skipped from its next key.

## Searching
```stet
import local/wordmap { Builder }

fn main() {
  var builder = Builder()
  for index, key in ["recede", "receive", "received", "relieve"] { builder.add(key, u64(index)) }
  map = builder.finish()

  // This prints receive and relieve, which are each one edit away.
  var search = map.search("recieve", 1)
  while search.advance() {
    Console.print("{search.key.utf8_lossy()} {search.number} ({search.distance})")
  }

  // While the word is still being typed, this finds received as well.
  for entry in map.search("reciev", 1, is_unfinished: true) { Console.print(entry.key.utf8_lossy()) }
}
```

A key's distance is the fewest edits that turn the word into it. An edit inserts, deletes or replaces a character, or swaps two neighbors. A swapped pair isn't edited again, so "ca" is 3 from "abc". A well-formed UTF-8 sequence is one character, and so is each other byte. Case and accents matter, and nothing is normalized. If the word is unfinished, the distance is the least to any beginning of the key.

A search is a scan, so its keys come in byte order, you can stop early, and a union or a merge takes it beside any other scans. Read it with `advance` to see distances, since `for` gives just keys and numbers.

## Size and speed
These are from bench/main.stet, as the best of four runs on a 2.1 GHz Xeon with four cores. Its 10 million terms take 222 MB as plain text. They're words, pairs of words, URLs and hex ids, and their numbers rise as file offsets do. The map takes 155 MB, or 15.5 bytes for a term and its number.

| Job | Time | For each |
|-|-:|-:|
| Build the map | 0.80 s | 80 ns |
| Save it, read it and open it | 0.16 s | |
| 5 million lookups in no order | 1.88 s | 380 ns |
| Half a million scans of some tens of keys | 1.22 s | 2.4 µs |
| Scan the whole map | 0.44 s | 44 ns |
| Merge 8 overlapping maps | 1.04 s | 104 ns |

The searches are for 1,000 of those terms that are words of 5 to 12 letters, each with one letter changed and treated as finished. They're the best of six runs on a busier day, when a whole scan took 0.56 s.

| Search | For each | Share of a whole scan |
|-|-:|-:|
| Limit 1 | 90 µs | 1/6,000 |
| Limit 2 | 2.0 ms | 1/270 |

A search tries each character that can follow a beginning which is still near, so it's slower where keys are more varied. If the benchmark's words are random letters, those times are 0.3 ms and 8 ms. A search of a map of version 1 reads and measures every key.

Skipping to every hundredth term, with a step after each skip, takes 1.3 µs a time, where starting a range at each takes 1.2 µs. Those are the best of eight runs on a still busier day, when a whole scan took 0.79 s. A skip costs that much even if its key is the very next one.

A build or a merge uses several cores, and takes about twice as long on one. `choose` always runs on the caller's thread.

A build keeps its pace up to 400 million random ids of 32 hex digits, which make a map of 11 GB, but for a pause each time that its index doubles. Beyond that it slows by degrees, and so does a merge, since the index has less room for each state's hash. Expect each id to take about 1.4 times as long from 570 million such ids on, and nearly twice as long from 1.1 billion, and to go on slowing. With 64 digits, those counts are 430 and 860 million. They're estimates, from smaller builds that were given as few bits of hash.

A builder holds the map so far and an index of its states, and that build peaks at 234 MB. A scan reads up to 256 keys ahead. A search holds its word, at four bytes a character, and the forks on one key's path. A merge holds a builder, its scans and two runs of up to 8,192 keys.

## What's proved
These hold for every input, unless memory runs out. proved.stet has the main ones as short programs. None of them says how long a call takes, and they all allow a read to fail with `BadState`. That a map which you built or merged never fails that way is only tested.

**Building**
- `add` refuses a key exactly when it doesn't come after the last one that was accepted, and a refusal leaves the builder exactly as it was.
- A finished map has every key that was accepted and no other, and the amounts along a key's path add up to exactly its number. Its `size` counts those keys, and `open` accepts its bytes and gives the same map.
- No key of a finished map is more than twice as long as its bytes.
- `add` and `finish` never loop forever, and never panic, except that `add` would after 2^56 keys.

**Reading any bytes,** of either version, even if they're forged
- `open`, `get`, `range`, `starting_with`, `search`, `skip_to`, `catch_up_to`, `advance`, `Union(scans)` and a union's `distance` never panic or loop forever.
- A scan's keys rise, and stay inside its bounds or start with its prefix. It gives at most `size` keys, and none once it has ended. Once it has failed, it goes on failing. All of this holds for a search too, and however often either skips.
- No key that a scan or a search gives is more than twice as long as its map's bytes, however it steps, skips and catches up. That's checked at every step, which fails if it isn't so.
- After a skip, a scan gives no key before the one that you named. A skip leaves `key`, `number` and `distance` as they were. It fails if its scan has failed, and if it fails, so does each later step.
- `catch_up_to` leaves a scan exactly as it was if it stands on the key that you named or a later one. Otherwise it moves on as a step does, and to no key before that one. It fails once a step or a skip has failed, and finds no key once the scan has ended.
- `search` refuses a limit exactly when it isn't 0, 1 or 2.
- Each key that a search gives is within the limit, and comes with its true distance, as src/distance.stet defines it.
- A search tries at most `size` keys, near or not, before it ends or fails. Keys that it rules out together count as one. The proof shows that each try is counted, and that the search stops when the count runs out. That it wastes no try is only tested.
- A union's keys rise. Each has at least one match, and those are in the order of the scans. Once a union has failed, it goes on failing.
- A union's `distance` is the least true distance among the key's matches that are searches, and none if there are no such matches. That it has the right matches is proved only for version 2.

**Getting the right answers,** if every map that's read is of version 2 and no call fails
- `get` gives a key the number that it went in with, and gives other keys nothing.
- A scan gives just the keys in its range that `get` finds, with the same numbers. A search does the same for the keys within its limit.
- A skip drops just the keys before the one that you named. The rest keep their numbers.
- Catching up to a key finds it just if the scan stood on it or had still to give it, with its own number, and loses no later key. So a new scan that catches up to each of some rising keys finds just those that it has.
- A union gives every key that its scans or searches had left, and no other. A key's matches are just the scans that had it, with their numbers.
- A merge offers each of those keys and its matches to `choose`. The new map has just the keys that were kept, with the numbers that were chosen. The proof works from a log of those calls, in src/merge.stet. That the log matches the real calls, and that `choose` is asked once for each key and in order, is only tested.
- Whatever `choose` returns, a merged map has no key that wasn't in one of the scans, and `open` accepts its bytes.

## What's only tested
- No two stored states behave alike. A second reader, which shares no code with the package, compares the stored states with the fewest that the keys need, on generated maps and on every map of some short keys. It also looks for two alike in maps of long keys, of repeated groups of keys, and of 13,000 of the benchmark's terms. test/millions.stet checks that a second copy of a million endings adds no state.
- Reading, skipping in or searching a map that was built or merged never fails with `BadState`, over its size, a key's length or anything else.
- A forged key that's just twice as long as its map is given. A longer one fails a union or a merge too, and isn't spelled far past that length. test/long_keys.stet times such failures.
- If only a map's size was forged, a scan gives that many keys before it fails, and ends as usual if its range has no more.
- A map of version 1 gives the right numbers, and its scans, skips, catching up, searches, unions and merges lose no key and invent none. They're compared with plain lists. The plain builder of version 1 is kept for that, in src/version1.
- The bytes are laid out as the format's description says. The proofs only show that the writer and the readers agree.
- The same keys and numbers give the same bytes, whether they were built or merged, with any secret or none, and on one core or several.
- Similar forks and tails get different hashes, so regular keys and numbers don't slow a build.
- Keys and numbers that were chosen without knowing the secret don't slow a build or a merge. For each kind of state, the tests pick those that crowd a table under one secret, and check that another spreads them. test/chosen_keys.stet times such builds and merges. src/hashes.stet says why other choices should do no better. Its hash isn't a cryptographic one, so draw a new secret for each job if strangers can time your builds.
- A huge build or merge keeps its pace. slow/huge_maps.stet times both on 120 million ids, and is run by hand.
- `open` refuses a map that's cut short or has a changed bit.
- A search of version 2 passes over all the keys with a far beginning at once, and reads a long tail only while it may be near. test/large_searches.stet times a word of a million characters, and four million keys whose size is forged, in both versions.
- A skip and a step take about as long as a new range and a step, and so does catching up. test/large_skips.stet compares them on a million keys, in both versions.
- A scan, a search or a union that has ended goes on returning false, and doesn't fail, and nor does a skip or `catch_up_to` then.

`merge` as a whole isn't proved to end, or never to panic. Reading its keys and building its map are proved not to panic, and the loop between them keeps run-time checks on its indexes.
