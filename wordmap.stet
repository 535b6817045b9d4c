// An ordered map from byte strings to numbers that takes very little memory. It's a minimal
// finite-state transducer, so its keys share both their beginnings and their endings.

pub module

import ./src/builder
import ./src/map
import ./src/scan
import ./src/states

pub type Builder = builder.Builder
pub type WordMap = map.WordMap
pub type Scan = scan.Scan
pub type Entry = scan.Entry
pub type Bound = scan.Bound

pub type Refused = builder.Refused
pub type Unreadable = map.Unreadable
pub type BadState = states.BadState
