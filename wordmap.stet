// An ordered map from byte strings to numbers that takes very little memory. It's a minimal
// finite-state transducer, so its keys share both their beginnings and their endings.

pub module

import ./src/bad_state
import ./src/bounds
import ./src/builder
import ./src/map
import ./src/merge as merges
import ./src/scan
import ./src/search
import ./src/union

pub type Builder = builder.Builder
pub type WordMap = map.WordMap
pub type Scan = scan.Scan
pub type Entry = scan.Entry
pub type Bound = bounds.Bound
pub type Union = union.Union
pub type Match = union.Match

pub type Refused = builder.Refused
pub type Unreadable = map.Unreadable
pub type BadLimit = search.BadLimit
pub type BadState = bad_state.BadState

// Builds a new map from the keys of several scans, which may be of whole maps or of ranges.
//
// `choose` is called once for each key, in byte order, with the scans that have it. It returns the
// key's number in the new map, or none to leave the key out. If it fails, so does the merge.
//
// `secret` is for the new map's builder, as in `Builder(secret)`.
pub fn merge<E>(
  take scans: List<Scan>,
  choose: fn([u8], [Match]) -> u64? fails E,
  secret: u64 = 0,
) -> WordMap fails BadState | E {
  merges.in_runs(merges.run_keys, scans, choose, secret).0
}
