// Forged maps that several tests read.
import random
import wordmap { WordMap }
import ../test/support/forgery {
  ample_size, far_fork, forged, header_size, near_fork, piece, sealed, short_tail,
}
import ./samples { Pair, built_either, hex_pairs, long_pairs, random_pairs }

// The root's first arrow ends the key "b". Its second has a label that doesn't rise, or else leads
// to the root itself as a near or a far fork, into the header, or to a piece that isn't in the map.
pub fn with_bad_second_arrow() -> WordMap {
  (label, target) = each(
    (u8('b'), short_tail(0)),
    (u8('c'), near_fork(0)),
    (u8('c'), far_fork(header_size)),
    (u8('c'), near_fork(1)),
    (u8('c'), piece(2047, 8)),
  )

  WordMap.open(forged(concat([[1, 1, 'b', label, 0, 0], u16(target).le_bytes()])))
}

// Its only piece is at byte 9, has the label "a", and has a link of two bytes to itself.
pub fn with_looping_tail() -> WordMap {
  tail = piece(1, 1)
  WordMap.open(forged([], concat(["a", u16((tail << 3) | 1).le_bytes()]), tail))
}

// Overwrites a few bytes of a map's states, gives it an ample size, and mends its checksum.
pub fn tampered(map: WordMap, changes: [(u16, u8)]) -> WordMap {
  footer_size = if map.bytes[7] == 1 { forgery.old_footer_size } else { forgery.footer_size }
  states_size = map.bytes.size - header_size - footer_size
  var bytes = copy map.bytes[..map.bytes.size - forgery.old_footer_size]
  for (at, byte) in changes.first_items(3) {
    if states_size > 0 { bytes[header_size + Int(at) % states_size] = byte }
  }

  WordMap.open(sealed(bytes, ample_size, 0))
}

// Draws the pairs of a larger map, with long tails or an upper layer. Returns them, and this many
// copies of their map that have each been tampered with.
pub fn tampered_larger_maps(count: Size, edit rng: random.Rng) -> (List<Pair>, List<WordMap>) {
  seed = rng.next()
  pairs = match rng.below(3) {
    0 => long_pairs(seed, 12, 40)
    1 => hex_pairs(seed, 12, 40)
    else => random_pairs(seed, 300, 4, 3)
  }

  good = built_either(pairs)
  maps = List.filled_by(count, _ => {
    changes = List.filled_by(3, _ => (u16(rng.below(1 << 16)), u8(rng.below(256) >> rng.below(6))))
    tampered(good, changes)
  })

  (pairs, maps)
}
