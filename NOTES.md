# Notes

## Open questions
- May a map's bytes change if one of its keys is more than twice as long as they are? The ticket takes
  it that no built map has such a key, but chosen keys make one: 41 of them gave 671 bytes and a key
  of 9,990. There "no byte of a map changes" can't hold along with the bound on keys and rule 3. So
  just those maps now get zeros, up to half the key's length. One that an earlier release saved still
  opens and answers lookups, but its scans fail as a forged map's do, and it has to be built again.

## Rules that must always hold
1. A key gives back exactly the number that it went in with, and a key that never went in gives
   nothing.
2. No two stored states behave alike, however large the map is.
3. A scan gives every key in its range that it doesn't skip, and no other, in byte order, once each.
4. A key that arrives out of order is refused, and the map is as if it had never been offered.
5. A merge loses no key and invents none, unless its caller leaves one out.
6. Damaged bytes are refused, and no bytes at all can crash or hang a lookup, a skip or a step of
   a scan.
7. Someone who doesn't know a build's or a merge's secret can't slow it by their choice of keys or
   numbers.
8. The same keys and numbers give the same bytes, with any secret or none, whether they were built
   or merged, and on any number of cores.
9. No scan of any bytes gives more keys than its map's `size`, and a map that was built or merged
   never fails for that reason.
10. A search gives every key within its limit that it doesn't skip, and no other, once each, in byte
    order, with its own number and its true distance.
11. No bytes can crash a search, or make it work through far more keys than the map's `size`. A map
    that was built or merged never fails one.
12. A skip loses none of the keys that a scan or a search still had to give at or after the key that
    was named, and each comes with its own number.
13. A new scan that catches up to each of some rising keys finds just those that it has, each with
    its own number.
14. No bytes make a scan or a search give a key more than twice as long as they are, and a map that
    was built or merged never fails for that reason.

## Other rules
- A key is any bytes, of any length, including none. A number is any u64, and numbers needn't rise
  with the keys.
- When a key is in several of a merge's maps, the caller chooses its number, and sees each map's.
- A repeated key is refused, and its first number stays.
- Version 2's speed is worth its size, but maps must not grow any further. They're larger than those
  of version 1 by 4% on the benchmark's terms, and by about a quarter on real text.
- A built or merged map has at least half as many bytes as its longest key, and is padded if need be.
- Giving no secret is the same as giving 0.
- A range whose bounds cross is empty, and isn't a failure.
- A scan, a search or a union that has ended stays ended, and one that has failed goes on failing.
  A skip changes neither. It fails if its scan has, and a skip that fails leaves its scan failed.
- A skip leaves a scan's `key`, `number` and `distance` as they were.
- A skip does nothing if its key is already passed, before the range, or before an earlier skip's.
- A scan stands on a key from the step that gave it until its next step, whatever it skips in between.
  One that's new, has ended or has failed stands on none.
- Catching up to a key leaves a scan as it is if it stands on that key or a later one, and counts
  nothing against the map's `size`. Otherwise it's a skip and then a step.
- A skip and the step after it take about as long as starting a range there and taking one step, in
  both versions. In a search they may take as long as reading the keys that are skipped.
- Skipped keys count against a map's `size` only in a search, and a skip never restarts the count.
- Only a search reads the keys that it skips, so another scan may skip a forged state and not fail.
- A range or a prefix counts only the keys that it gives against its map's `size`. When a scan fails
  over that, the `BadState` has the address of the stored size.
- When a scan fails over a key's length, the `BadState` has the address 0. Lookups have no such bound.
- A map whose stored size is 0 is empty, whatever its states are. Any other size has no bearing on
  lookups.
- A union reads a key ahead in each scan, so it may fail before it has given the last good key.
- A union or a merge reads each scan or search from its next key, so keys that were already read or
  skipped are left out.
- If a forged map of version 2 has a label that's out of order, a lookup finds nothing beyond it,
  and a scan or a search fails when it comes to it.
- A search's limit is 0, 1 or 2. Any other is refused, even on an empty map.
- A distance is the fewest inserts, deletes, replacements and swaps of neighbors. A swapped pair isn't
  edited again or parted, so "ca" is 3 from "abc".
- Edits count characters, read from the left. Each byte that isn't in well-formed UTF-8 is a character
  of its own. Case and accents matter, and nothing is normalized.
- An unfinished word's distance is the least to any beginning of the key, in the key's own
  characters, from the empty beginning to the whole key.
- A search counts the keys that it passes over against its map's `size`, as well as those it gives.
  Keys that it rules out together count as one.
- A union's distance for a key is the least from its searches that have the key, and none if only
  scans have it.
- On the benchmark's 10 million terms, a search for a finished word averages under 1/500 of a whole
  scan's time at limit 1, and under 1/50 at limit 2. One of a map of version 1 may read every key.
- A build or a merge keeps a steady pace at least up to 400 million random ids of 32 hex digits.
