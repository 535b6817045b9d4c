# wordmap
wordmap is a Stet package for keeping millions of sorted keys and their numbers in very little memory, as a search engine does with its terms and their file offsets. You build a map once, and can then look keys up, list them in order, search for those that are spelled nearly like a word, or merge several maps into a new one.

A map is small because it's a minimal finite-state transducer, in which keys share both their beginnings and their endings. A finished map is one block of bytes that's read in place, and it can't be changed.

## Building and reading a map
Add the package to your project with `stet add PATH_TO_THIS_FOLDER local/wordmap`. This program builds a map, reads it, and merges a newer one into it.

```stet
import local/wordmap { Builder, merge }

fn main() {
  secret = Random.bytes(8).load_le64(0)  // With this, a stranger's keys can't slow a build.
  var builder = Builder(secret)
  builder.add("mop", 100)  // Keys go in in byte order.
  builder.add("moth", 91)
  builder.add("top", 72)
  map = builder.finish()

  if map.get("moth") is some(offset) { Console.print("moth is at {offset}") }
  for entry in map.starting_with("mo") { Console.print("{entry.key.utf8_lossy()} {entry.number}") }

  var newer = Builder(secret)
  newer.add("mop", 5)
  update = newer.finish()

  // Where both maps have a key, this keeps the last one's number.
  merged = merge([map.scan(), update.scan()], (_, matches) => matches.last()?.number, secret)
  if merged.get("mop") is some(offset) { Console.print("mop is now at {offset}") }
}
```

It prints:

```text
moth is at 91
mop 100
moth 91
mop is now at 5
```

A key is any bytes, of any length, and may be empty. A number is any u64, and numbers needn't rise with the keys. demo/main.stet is a longer example.

The package uses no files itself. To keep a map, write `io.save("terms.map", map.bytes)`, and to get it back, write `WordMap.open(io.read("terms.map"))`. For that, put `may edit terms.map` under `limits` in your package.stet.

| Call | What it does |
|-|-|
| `Builder(secret)` | Starts a map. The secret is any u64, and can be left out if you trust the keys and numbers. |
| `builder.add(key, number)` | Adds a key. It fails with `:out_of_order` or `:duplicate`, which changes nothing, so you can go on adding. |
| `builder.finish()` | Returns the map. Its `bytes` are ready to save, and its `size` counts its keys. |
| `WordMap.open(bytes)` | Takes saved bytes and tests their checksum. It fails with `:not_a_map`, `:unknown_version` or `:damaged`. |
| `map.get(key)`, `map.has(key)` | Looks a key up. |
| `map.scan()`, `map.starting_with(prefix)`, `map.range(low, high)` | Returns a scan, which gives keys in byte order. A bound is `:including(key)`, `:excluding(key)` or `:unbounded`. If the bounds cross, the range is empty. |
| `map.search(word, limit, is_unfinished)` | Returns a scan of the keys that are spelled nearly like a word. It fails with `BadLimit` unless the limit is 0, 1 or 2. `is_unfinished` can be left out. |
| `scan.advance()` | Moves to the next `scan.key` and `scan.number`, or returns false from the end on. It's faster than `for`, which copies each key. |
| `scan.skip_to(key)`, `scan.catch_up_to(key)` | Moves a scan on to a key, which needn't be in the map. |
| `Union(scans)` | Reads several scans as one, with `advance()`, `key` and `matches`. Each match has a scan's position in the list, as `source`, and its `number`. |
| `union.distance()` | Returns the key's least distance in the searches that have it, or none if only other scans do. |
| `merge(scans, choose, secret)` | Builds a new map from a union. `choose(key, matches)` returns the key's number, or none to leave it out, and can stop the merge by failing. The secret can be left out. |

A union or a merge reads each scan from its next key, so it leaves out those that the scan has already given or skipped.

## Searching by spelling
```stet
import local/wordmap { Builder }

fn main() {
  var builder = Builder()
  for index, key in ["recede", "receive", "received", "relieve"] { builder.add(key, u64(index)) }
  map = builder.finish()

  var search = map.search("recieve", 1)
  while search.advance() { Console.print("{search.key.utf8_lossy()} is {search.distance} away") }

  // This is for a word that's still being typed.
  for entry in map.search("receiv", 0, is_unfinished: true) {
    Console.print(entry.key.utf8_lossy())
  }
}
```

It prints:

```text
receive is 1 away
relieve is 1 away
receive
received
```

A key's distance is the fewest edits that turn the word into it. An edit inserts, deletes or replaces a character, or swaps two neighbors. A swapped pair isn't edited again or parted, so "ca" is 3 from "abc". Characters are read from the left: a well-formed UTF-8 sequence is one, and so is each other byte. Case and accents matter, and nothing is normalized. If the word is unfinished, the distance is the least to any beginning of the key, from none of its characters to all of them.

A search is a scan, so you can stop early, and a union or a merge takes it beside any other scans. Read it with `advance` to see distances, since `for` gives just keys and numbers.

## Skipping and catching up
This program finds the keys that two maps share, without stepping through all of the large one.

```stet
import local/wordmap { Builder }

fn main() {
  var few = Builder(), many = Builder()
  for key in ["bee", "cod", "cow", "dog"] { few.add(key, 0) }
  for key in ["ant", "bee", "cat", "cow", "dog"] { many.add(key, 0) }
  (small, large) = (few.finish(), many.finish())

  var scan = large.scan()
  for entry in small.scan() {
    if not scan.catch_up_to(entry.key) { break }
    if scan.key == entry.key { Console.print(entry.key.utf8_lossy()) }
  }
}
```

It prints:

```text
bee
cow
dog
```

`skip_to` leaves out the keys before the one that you name, so the next step gives the first key at or after it, or ends the scan. It leaves `key`, `number` and `distance` as they were. It never goes back, so it does nothing for a key that's already passed, before the range or before an earlier skip's.

A scan stands on a key from the step that gave it until its next step, whatever it skips in between. One that's new, has ended or has failed stands on none. `catch_up_to` leaves a scan as it is if it stands on the key that you name or a later one, and otherwise skips and takes a step. It returns whether the scan then stands on a key.

Look for keys with `catch_up_to`, and not with skips. In the example, a skip to "cod" and a step would give cow, and a skip to "cow" and another step would then miss it.

## Maps and keys from strangers
**Give a secret to every builder and merge whose keys or numbers a stranger could choose.** Without one, or with one that can be guessed, chosen keys can make a build take time that grows as the square of their count. 400,000 of them take about 40 s, where ordinary ones take 0.05 s, though the map is still right and reads as fast as any other.

Draw the secret at random, and show it to nobody. It changes no byte of the map, so there's no need to keep it. The hash isn't a cryptographic one, so draw a new secret for each job if strangers can time your builds. `Random` can't be used inside a parallel loop, so draw it before the loop.

**Look at `size` before you scan, search or merge a map that you don't trust,** since a few hundred bytes can honestly hold more keys than could ever be listed. `open` refuses bytes that were damaged by accident, but anyone can forge a checksum. A read of a forged map fails with `BadState` in these cases:
- It comes to a malformed state.
- A scan would give more keys than the map's `size`. A search also counts a key for each path that it passes over, so it can fail this way even if no key is near.
- A scan or a search comes to a key that's more than twice as long as the map's bytes, even one that it would have left out. It spells the key only a little past that length.

A scan that has failed, in a step or a skip, goes on failing, and so does a union or a merge that reads it.

The limit on a key's length doesn't apply to what you add. If the keys were chosen so that their map would be too small for it, the map is padded with zeros. Such a map that an earlier release saved without padding answers lookups, but fails scans, and has to be built again.

## Older maps
Maps are written in version 2 of the format, which is described at the top of src/map.stet and of the files that it names. Those that were saved in version 1 still open, but are slower to read, and a search of one reads every key. To bring one up to date, merge its scan alone. That makes it larger: by 4% for the benchmark's terms, and by about a quarter for words and URLs from real text.

## Size and speed
bench/main.stet makes 10 million words, pairs of words, URLs and hex ids, whose numbers rise as file offsets do. They take 222 MB as plain text, and their map takes 155 MB with the numbers. These are its best times on a 2.1 GHz Xeon with four cores.

| Job | Time | For each |
|-|-:|-:|
| Build the map | 0.80 s | 80 ns |
| Save it, read it and open it | 0.16 s | |
| 5 million lookups in no order | 1.88 s | 380 ns |
| Half a million scans of some tens of keys | 1.22 s | 2.4 µs |
| Scan the whole map | 0.44 s | 44 ns |
| 1,000 searches for a misspelled word at limit 1 | 0.09 s | 90 µs |
| The same searches at limit 2 | 2.0 s | 2.0 ms |
| 100,000 skips, each with a step | 0.13 s | 1.3 µs |
| Merge 8 overlapping maps | 1.04 s | 104 ns |

- A search is slower where keys are more varied. If the words are random letters, it takes 0.3 ms at limit 1 and 8 ms at limit 2.
- A skip and the step after it take about as long as starting a range there, whether they pass over one key or a million. A search can skip too, but it still reads the keys in between.
- A build or a merge uses several cores, and takes about twice as long on one. `choose` always runs on the caller's thread.
- A builder holds the map so far and an index of its states, and this build peaks at 234 MB. A scan reads up to 256 keys ahead. A search holds its word, at four bytes a character, and one key's path. A merge holds a builder, its scans and two runs of up to 8,192 keys.
- A build or a merge keeps its pace up to 400 million random ids of 32 hex digits, which make a map of 11 GB, but for a pause each time that its index doubles. Beyond that it slows by degrees. We estimate that each id takes 1.4 times as long from 570 million on, and nearly twice as long from 1.1 billion. With 64 digits, those counts are 430 and 860 million.

## What's proved
These hold for every input, unless memory runs out. They say nothing about time, and they all allow a read to fail with `BadState`. proved.stet has the main ones as short programs.

**Building.** `add` refuses just the keys that don't come after the last one, and a refusal changes nothing. A finished map has each accepted key with exactly its number, and no other key. Its `size` counts them, its bytes open as the same map, and no key is more than twice as long as those bytes. Building always ends, and never panics before 2^56 keys.

**Reading any bytes,** of either version, even if they're forged:
- Opening, looking up, scanning, skipping, searching and reading a union never panic, and each call ends.
- A scan's keys rise, stay in its range, and never come before a key that it skipped to. It gives at most `size` keys, none after its end, and none that's more than twice as long as the map. That length is checked at every step.
- A search gives only keys within its limit, with their true distances, and tries at most `size` keys. Those that it rules out together count as one.
- A union's keys rise. A scan or a union that has failed goes on failing.

**Getting the right answers,** if every map is of version 2 and no call fails:
- `get` gives a key the number that it went in with, and gives other keys nothing.
- A scan or a search gives just the keys that `get` finds in its range or within its limit, with the same numbers. Skipping or catching up to a key drops only keys before it.
- A union gives just the keys that its scans had left, with the right matches and the least distance.
- A merge offers each of those keys to `choose`, and its map has just the ones that were kept, with the numbers that were chosen. The proof works from a log of those calls.

## What's only tested
- No two stored states behave alike, and the bytes follow the format's description. A second reader checks both, and shares no code with the package.
- A map that was built or merged never fails with `BadState`, and a scan or a union that has ended doesn't fail later.
- A scan of a forged map gives all that its limits allow before it fails, and spells an overlong key only a little past the limit.
- A map of version 1 gives the right answers. The tests compare them with plain lists.
- `open` refuses a map that's cut short or has a changed bit.
- The same keys and numbers give the same bytes, whether they're built or merged, with any secret and on any number of cores.
- A merge as a whole ends without a panic, and calls `choose` once for each key, in order, as its log says.
- Speed and memory aren't proved. The scripts in test/ time chosen keys, searches, skips and forged maps. slow/huge_maps.stet times a huge build and merge, and is run by hand.
