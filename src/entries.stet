// The plain list of keys and numbers that the builder's claims are about. It's all proof.

pub spec data Entry { key: List<u8>, number: u64 }

// The number that a key went in with, or none if it never did.
pub spec fn number_in(entries: [Entry], key: [u8]) -> Int? {
  claim result is none or any entry in entries { entry.key == key }

  last = entries.last() else return none
  if last.key == key { Int(last.number) } else { number_in(entries[..entries.size - 1], key) }
}

// Whether a key comes after an earlier one, and shares just `turn` bytes with it.
pub spec fn turns_from(earlier: [u8], key: [u8], turn: Int) -> Bool {
  0 <= turn <= earlier.size
    and turn < key.size
    and earlier[..turn] == key[..turn]
    and (turn == earlier.size or earlier[turn] < key[turn])
}
