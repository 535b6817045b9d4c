# wordmap
An ordered map from byte strings to 64-bit numbers that takes very little memory, such as a search engine needs for its terms and their file offsets. It's a minimal finite-state transducer, so keys share both their beginnings and their endings. A finished map is one block of bytes that's read in place, and can't be changed.

Add it to a project with `stet add PATH_TO_THIS_FOLDER local/wordmap`. The package uses no files itself, but this example does, so put `may edit terms.map` under `limits` in your package.stet.

```stet
import io
import local/wordmap { Builder, WordMap, merge }

fn main() {
  var builder = Builder()
  builder.add("mop", 100)  // Keys go in in byte order.
  builder.add("moth", 91)
  builder.add("top", 72)
  io.save("terms.map", builder.finish().bytes)

  map = WordMap.open(io.read("terms.map"))
  if map.get("moth") is some(offset) { Console.print("moth is at {offset}") }
  for entry in map.range(:including("m"), :excluding("n")) {
    Console.print("{entry.key.utf8_lossy()} {entry.number}")
  }

  var newer = Builder()
  newer.add("mop", 5)
  update = newer.finish()

  // Where both maps have a key, this keeps the last one's number.
  merged = merge([map.scan(), update.scan()], (_, matches) => matches.last()?.number)
  Console.print("{merged.size} keys, and mop is 5: {merged.get("mop") == 5}")
}
```

| Call | What it does |
|-|-|
| `builder.add(key, number)` | Adds a key. It fails with `:out_of_order` or `:duplicate`, and you can go on adding after that. |
| `builder.finish()` | Returns the map. Its `bytes` are ready to save, and its `size` counts its keys. |
| `WordMap.open(bytes)` | Takes saved bytes and tests their checksum. It fails with `:not_a_map`, `:unknown_version` or `:damaged`. |
| `map.get(key)`, `map.has(key)` | Looks a key up. |
| `map.scan()`, `map.starting_with(prefix)`, `map.range(low, high)` | Returns a scan. A bound is `:including(key)`, `:excluding(key)` or `:unbounded`. |
| `scan.advance()` | Moves to the next `scan.key` and `scan.number`. It's faster than `for`, which copies each key. |
| `Union(scans)` | Reads several scans as one, with `advance()`, `key` and `matches`. Each match has a scan's position in the list, as `source`, and its `number`. |
| `merge(scans, choose)` | Builds a new map from a union. `choose(key, matches)` returns the key's number, or none to leave it out. |

Bytes that were forged to have a good checksum can make a lookup, a scan or a merge fail with `BadState`. A few hundred of them can also hold more keys than could ever be listed, whatever `size` says, so limit how much you scan of a map that you don't trust.

demo/main.stet is a longer example. The format is described at the top of src/map.stet, and of the files that it names.

Maps are written in version 2 of the format. Those that were saved in version 1 still open, but are slower to read. To bring one up to date, merge its scan alone.

## Size and speed
These are from bench/main.stet, as the best of four runs on a 2.1 GHz Xeon with four cores. Its 10 million terms take 222 MB as plain text. They're words, pairs of words, URLs and hex ids, and their numbers rise as file offsets do. The map takes 155 MB, or 15.5 bytes for a term and its number.

| Job | Time | For each |
|-|-:|-:|
| Build the map | 0.80 s | 80 ns |
| Save it, read it and open it | 0.16 s | |
| 5 million lookups in no order | 1.88 s | 380 ns |
| Half a million scans of some tens of keys | 1.22 s | 2.4 µs |
| Scan the whole map | 0.44 s | 44 ns |
| Merge 8 overlapping maps | 1.04 s | 104 ns |

A build or a merge uses several cores, and takes about twice as long on one. `choose` always runs on the caller's thread.

A builder holds the map so far and an index of its states, and that build peaks at 234 MB. A scan reads up to 256 keys ahead. A merge holds a builder, its scans and two runs of up to 8,192 keys.

## What's proved
- `add` refuses a key exactly when it doesn't come after the last one that was accepted, and a refusal leaves the builder exactly as it was.
- No bytes can make `open`, `get`, `range` or `starting_with` panic or loop forever.
- For maps of version 1 only, no bytes can make the search for a scan's next key panic or loop forever, and each key that it finds comes after the one before it. Handing that key to the caller is only tested.

## What's only tested
- A key's amounts add up to its number, and other keys find nothing. Lookups are compared with a plain list, and paths are added up by a second reader that shares no code with the package.
- No two stored states behave alike. The stored states are compared with the fewest that the keys need, on generated maps and on every map of some short keys. test/millions.stet checks that a second copy of a million endings adds no state.
- A scan gives all the keys in its range and no others, in byte order, once each.
- A scan's `advance` doesn't panic or hang on a forged map, and its keys still rise and stay inside its range.
- Lookups and scans of the benchmark's terms agree with those of version 1, whose plain builder is kept in src/version1.
- Unions and merges give the right keys and numbers, and a union's keys rise even if its maps are forged.
- `open` accepts what was built, and refuses a map that's cut short or has a changed bit.

The builder, scans and unions keep run-time checks on their indexes and sums.
