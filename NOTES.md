# Notes

## Open questions
- SPEC.md doesn't say what a merge does with a key that's in several maps. The caller decides, with
  a function that sees every map's number for the key.
- Is a repeated key "out of order"? It's refused too, with a failure of its own, and the first
  number stays.
- How much size is speed worth? Time comes first, so a map of version 2 is larger than one of
  version 1, by an amount that depends on its keys. On the benchmark's made-up terms it's 4% larger,
  and is read about twice as fast. On real text the owner measured about a quarter more: 22.5 MB
  against 17.9 MB (26%) for 2.57 million words and word pairs, and 72.5 MB against 59.1 MB (23%) for
  3 million URLs made from such words. Is the speed worth that much?

## Rules that must always hold
1. A key gives back exactly the number that it went in with, and a key that never went in gives
   nothing.
2. No two stored states behave alike, however large the map is.
3. A scan gives every key in its range and no other, in byte order, once each.
4. A key that arrives out of order is refused, and the map is as if it had never been offered.
5. A merge loses no key and invents none, unless its caller leaves one out.
6. Damaged bytes are refused, and no bytes at all can crash or hang a lookup or a step of a scan.
7. Someone who doesn't know a build's or a merge's secret can't slow it by their choice of keys or
   numbers.
8. The same keys and numbers give the same bytes, with any secret or none, whether they were built
   or merged, and on any number of cores.
9. No scan of any bytes gives more keys than its map's `size`, and a map that was built or merged
   never fails for that reason.

## Other rules
- A key is any bytes, of any length, including none. A number is any u64, and numbers needn't rise
  with the keys.
- Giving no secret is the same as giving 0.
- A range whose bounds cross is empty, and isn't a failure.
- A scan or a union that has ended stays ended, and one that has failed goes on failing.
- A range or a prefix counts only the keys that it gives against its map's `size`. When a scan fails
  over that, the `BadState` has the address of the stored size.
- A map whose stored size is 0 is empty, whatever its states are. Any other size has no bearing on
  lookups.
- A union reads a key ahead in each scan, so it may fail before it has given the last good key.
- A union or a merge reads each scan from its next key, so keys that were already read are left out.
- If a forged map of version 2 has a label that's out of order, a lookup finds nothing beyond it,
  and a scan fails when it comes to it.
