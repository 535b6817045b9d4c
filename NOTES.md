# Notes

## Open questions
None.

## Rules that must always hold
1. A key gives back exactly the number that it went in with, and a key that never went in gives
   nothing.
2. No two stored states behave alike, however large the map is.
3. No key is lost or invented. A scan gives just the keys in its range, and a search just those
   within its limit, in byte order, once each, with their own numbers and true distances. Skipping
   or catching up to a key drops only keys before it, and a merge only those that its caller leaves
   out.
4. A key that arrives out of order is refused, and the map is as if it had never been offered.
5. Damaged bytes are refused, and forged ones do limited harm. No bytes can crash or hang a lookup,
   a skip or a step of a scan or a search. None can make either give more keys than the map's
   `size`, or a key that's more than twice as long as the bytes, or make a search work through far
   more keys than that `size`. A map that was built or merged never fails for any of these reasons.
6. Someone who doesn't know a build's or a merge's secret can't slow it by their choice of keys or
   numbers.
7. The same keys and numbers give the same bytes, with any secret or none, whether they were built
   or merged, and on any number of cores.

## Other rules
- Version 2's speed is worth its size, but maps must not grow any further.
- On the benchmark's 10 million terms, a search for a finished word averages under 1/500 of a whole
  scan's time at limit 1, and under 1/50 at limit 2.
- Giving no secret is the same as giving 0.
- A search's limit is checked even if the map is empty.
- A map whose stored size is 0 is empty, whatever its states are. Any other size has no bearing on
  lookups, and nor does the bound on a key's length.
- A scan counts against its map's `size` only the keys that it gives. A search also counts those
  that it skips. A skip never restarts the count.
- A `BadState` over too many keys has the address of the stored size, and one over a key's length
  has the address 0.
- Only a search reads the keys that it skips, so another scan may skip a forged state and not fail.
- A union reads a key ahead in each scan, so it may fail before it has given the last good key.
- If a forged map of version 2 has a label that's out of order, a lookup finds nothing beyond it,
  and a scan or a search fails when it comes to it.
