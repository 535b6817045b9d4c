# Reviews

## 2027-01-07, at d99df14
**No bug found.**

### What was tried
- About 12,900 generated maps, each in both versions, against a model in Python that has its own
  writer of version 1. They had spliced, repeated and hex keys, broken UTF-8, refused keys, and
  numbers up to 2^64 - 1. Lookups, ranges, prefixes, searches, skips in any order, and unions of
  mixed versions all agreed with it. Each merge had the bytes of a build with another secret, and a
  reader of my own found no two states alike in any built or merged map.
- Twelve forgeries of each of the smaller maps. None panicked or hung, keys rose, and a scan that had
  ended or failed stayed so. A small map was refused when cut at any byte, padded or saved twice over.
- Up to 50 million keys in regular patterns, a map of 4.7 GB, keys of 200 MB, and 40,000 keys that
  each begin with the last. Each was scanned, skipped in, searched and merged. The answers were
  right, and no build took over 9 s, with no secret.
- From a project that adds the package: README's three examples, a merge of 100,000 maps, one of
  50,000 scans that tie on every key, a `choose` that fails or builds another map, a copied scan,
  and a build that's stopped by a CPU limit.

### Known gaps, for the owner to decide
README.md or NOTES.md names each of these, and the program does as they say.

1. **With no secret, chosen keys stall a build.** 400,000 of them took 36 s, and 0.05 s with a
   secret. `Builder()` and `merge(scans, choose)` have none, so the shortest call is the unsafe one.
   Should the secret be required?
2. **Looking at `size` doesn't make a stranger's map safe to read.** A forged map of 1 MB, with a
   true size of 256, has keys of 55 MB each. A scan gave 14 GB of keys in 2 s, which a caller who
   keeps them would have to hold. A merge took 25 s and made a map of 56 MB. Should a caller be able
   to limit the length of a key?
3. **A size that's forged to 0 hides a map's keys with no failure.** With six keys and a size of 0, a
   map opens, finds nothing and merges to an empty map. With a size of 3 its scan fails, and with
   1,000 it ends after six. The checksum has to be forged too, so the risk is small.

## 2027-01-07, at a8e1b03
**One bug, of speed, in maps of several GB.** No answer was wrong.

### Bug: a very large build or merge suddenly slows, and then goes on slowing
- **Input.** 400 million random ids of 32 lowercase hex digits, in order, with a secret drawn at
  random. With `gap = (2^64 - 1) / count`, the first 16 digits of id `i` are `i * gap` plus a random
  number below `gap`, and the rest are random. Each number is 1 to 200 more than the last. It needs
  18 GB of memory.
- **Right answer.** A steady pace, or about 85 s in all. These are the ids of the benchmark's index,
  nobody chose them, and nothing documents a size past which a build slows.
- **What it did.** It took 431 s. The map of 10.8 GB scanned back correctly.

| Ids so far, in millions | 10 to 140 | 150 | 200 | 300 | 400 |
|-|-:|-:|-:|-:|-:|
| Seconds for the last 10 million | 2 | 10 | 13 | 17 | 20 |

A build of 300 million slowed at the same count, and took 243 s. Longer keys bring it on sooner. For
a shorter run, take 120 million ids of 64 digits. From 70 million on, each 10 million takes 7 to 9 s
to build in place of under 3, and 6 to 8 s to merge in place of 2. The machine isn't the cause: a
scratch copy with one line of src/table.stet changed built the 300 million with no such slowdown.

### What else was tried
- 153 maps of up to 40,000 spliced, hex and binary keys, with their merges, lookups, ranges, skips
  and searches. They came out the same in JavaScript, in Wasm, in a development build, without
  AVX-512, and on one, three and four cores. 22,000 forged maps gave the same answers, and no panic,
  in native code, JavaScript and Wasm.
- Eight builds or merges at once, in a parallel loop, on helper threads, and in tasks whose `choose`
  sleeps. A build and a merge in a canceled task, 300 merges under memory limits, and 50 whose
  `choose` panics. Each that finished had the right bytes.
- 6.5 million words and pairs of words from real text, saved by the code of five earlier releases.
  Today's code reads them all, and merges each to its own bytes. Version 2 is 23% larger there.
- On those words, scans, unions and searches take within 1% of the instructions that they took before
  skips were added, in both versions. The benchmark meets NOTES.md's limits on a search's time.

### Known gap, for the owner to decide
**The plainest loop for two scans' common keys loses some, with no failure.** For each key of the
small scan, skip the large one to it, take a step and compare. With bee, cod, cow and dog against
ant, bee, cat, cow and dog, that finds only bee. The step after "cod" uses up cow, so the skip to
"cow" does nothing, and the scan stays a key ahead. README.md warns of this and its example avoids
it, but the ticket's words, "the first key at or after that one", invite that loop. This bears on
the open question in NOTES.md. Should a skip to the key that was just given give it again, or
should there be one call that skips and steps only if it has to?
