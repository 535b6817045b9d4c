# Reviews

## 2027-01-07, at d99df14
**No bug found.**

### What was tried
- About 12,900 generated maps, each in both versions, against a model in Python that has its own
  writer of version 1. They had spliced, repeated and hex keys, broken UTF-8, refused keys, and
  numbers up to 2^64 - 1. Lookups, ranges, prefixes, searches, skips in any order, and unions of
  mixed versions all agreed with it. Each merge had the bytes of a build with another secret, and a
  reader of my own found no two states alike in any built or merged map.
- Twelve forgeries of each of the smaller maps. None panicked or hung, keys rose, and a scan that had
  ended or failed stayed so. A small map was refused when cut at any byte, padded or saved twice over.
- Up to 50 million keys in regular patterns, a map of 4.7 GB, keys of 200 MB, and 40,000 keys that
  each begin with the last. Each was scanned, skipped in, searched and merged. The answers were
  right, and no build took over 9 s, with no secret.
- From a project that adds the package: README's three examples, a merge of 100,000 maps, one of
  50,000 scans that tie on every key, a `choose` that fails or builds another map, a copied scan,
  and a build that's stopped by a CPU limit.

### Known gaps, for the owner to decide
README.md or NOTES.md names each of these, and the program does as they say.

1. **With no secret, chosen keys stall a build.** 400,000 of them took 36 s, and 0.05 s with a
   secret. `Builder()` and `merge(scans, choose)` have none, so the shortest call is the unsafe one.
   Should the secret be required?
2. **Looking at `size` doesn't make a stranger's map safe to read.** A forged map of 1 MB, with a
   true size of 256, has keys of 55 MB each. A scan gave 14 GB of keys in 2 s, which a caller who
   keeps them would have to hold. A merge took 25 s and made a map of 56 MB. Should a caller be able
   to limit the length of a key?
3. **A size that's forged to 0 hides a map's keys with no failure.** With six keys and a size of 0, a
   map opens, finds nothing and merges to an empty map. With a size of 3 its scan fails, and with
   1,000 it ends after six. The checksum has to be forged too, so the risk is small.
