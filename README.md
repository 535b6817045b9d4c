# wordmap
An ordered map from byte strings to 64-bit numbers that takes very little memory, such as a search engine needs for its terms and their file offsets. It's a minimal finite-state transducer, so keys share both their beginnings and their endings. A finished map is one block of bytes that's read in place, and can't be changed.

Add it to a project with `stet add PATH_TO_THIS_FOLDER local/wordmap`. The package uses no files itself, but this example does, so put `may edit terms.map` under `limits` in your package.stet.

```stet
import io
import local/wordmap { Builder, WordMap, merge }

fn main() {
  var builder = Builder()
  builder.add("mop", 100)  // Keys go in in byte order.
  builder.add("moth", 91)
  builder.add("top", 72)
  io.save("terms.map", builder.finish().bytes)

  map = WordMap.open(io.read("terms.map"))
  if map.get("moth") is some(offset) { Console.print("moth is at {offset}") }
  for entry in map.range(:including("m"), :excluding("n")) {
    Console.print("{entry.key.utf8_lossy()} {entry.number}")
  }

  var newer = Builder()
  newer.add("mop", 5)
  update = newer.finish()

  // Where both maps have a key, this keeps the last one's number.
  merged = merge([map.scan(), update.scan()], (_, matches) => matches.last()?.number)
  Console.print("{merged.size} keys, and mop is 5: {merged.get("mop") == 5}")
}
```

| Call | What it does |
|-|-|
| `builder.add(key, number)` | Adds a key. It fails with `:out_of_order` or `:duplicate`, and you can go on adding after that. |
| `builder.finish()` | Returns the map. Its `bytes` are ready to save, and its `size` counts its keys. |
| `WordMap.open(bytes)` | Takes saved bytes and tests their checksum. It fails with `:not_a_map`, `:unknown_version` or `:damaged`. |
| `map.get(key)`, `map.has(key)` | Looks a key up. |
| `map.scan()`, `map.starting_with(prefix)`, `map.range(low, high)` | Returns a scan. A bound is `:including(key)`, `:excluding(key)` or `:unbounded`. |
| `scan.advance()` | Moves to the next `scan.key` and `scan.number`. It's faster than `for`, which copies each key. |
| `Union(scans)` | Reads several scans as one, with `advance()`, `key` and `matches`. Each match has a scan's position in the list, as `source`, and its `number`. |
| `merge(scans, choose)` | Builds a new map from a union. `choose(key, matches)` returns the key's number, or none to leave it out. |

Bytes that were forged to have a good checksum can make a lookup, a scan or a merge fail with `BadState`. A few hundred of them can also hold more keys than could ever be listed, whatever `size` says, so limit how much you scan of a map that you don't trust.

demo/main.stet is a longer example. The format is described at the top of src/map.stet and src/states.stet.

## Size and speed
These are from bench/main.stet, on one core of a 2.1 GHz Xeon, with numbers that rise as file offsets do. Each figure is for one key, and the size includes its number.

| Keys | Size | Build | Random lookup | Scan | Merge of 8 maps |
|-|-:|-:|-:|-:|-:|
| 7.3 million made-up words, of 12 bytes on average | 5.8 bytes | 130 ns | 480 ns | 47 ns | 320 ns |
| 10 million random ids, of 15 bytes | 13.2 bytes | 480 ns | 640 ns | 140 ns | 680 ns |

A builder holds the map so far, and an index of its states that takes up to 22 bytes a key and an eighth of the map's size. A merge adds just one key's path from each scan.

## What's proved
- `add` refuses a key exactly when it doesn't come after the last one that was accepted, and a refusal leaves the builder exactly as it was.
- No bytes can make `open`, `get`, `range`, `starting_with` or a scan's `advance` panic or loop forever.
- Whatever the bytes are, each key that a scan advances to comes after the one before it, so none comes twice.

## What's only tested
- A key's amounts add up to its number, and other keys find nothing. Lookups are compared with a plain list, and paths are added up by a second reader that shares no code with the package.
- No two stored states behave alike. The stored states are compared with the fewest that the keys need, on generated maps and on every map of some short keys. test/millions.stet checks that a second copy of a million endings adds no state.
- A scan gives all the keys in its range, and no others.
- Unions and merges give the right keys and numbers, and a union's keys rise even if its maps are forged.
- `open` accepts what was built, and refuses a map that's cut short or has a changed bit.

The builder and unions keep run-time checks on their indexes and sums.
