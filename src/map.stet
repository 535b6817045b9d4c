// A finished map, which is one block of bytes:
//
//   8 bytes   "WORDMAP", and the format's version
//   any size  the states (see states.stet), of which the last is the root
//   8 bytes   how many keys there are
//   8 bytes   the amount on the arrow into the root, which is the map's least number
import ./states { Address, BadState, State }

const signature = "WORDMAP"
const version: u8 = 1

pub type WordMap {
  // The whole map, ready to be saved.
  pub readonly bytes: List<u8>,
  // How many keys it has.
  pub readonly size: Size,
  root: Address,
  root_amount: u64,
} where root <= bytes.size

internal fn header() -> List<u8> { concat([signature, [version]]) }

// Makes a map from a header and its states.
internal fn seal(take bytes: List<u8>, size: Size, root_amount: u64) -> WordMap {
  root = bytes.size
  bytes.put_le64(u64(size))
  bytes.put_le64(root_amount)
  bytes.shrink_to_fit()
  WordMap { bytes, size, root, root_amount }
}

// Returns the key's number, or none if the map doesn't have the key.
pub fn WordMap.get(self, key: [u8]) -> u64? fails BadState {
  if @size == 0 { return none }

  var address = @root, sum = @root_amount
  for byte in key {
    state = State.at(@bytes, address)
    arrow = state.arrow(@bytes, try state.labels(@bytes).find(byte))
    sum = states.add_amount(sum, arrow.amount, address)
    address = arrow.target
  }

  states.add_amount(sum, try State.at(@bytes, address).ending(@bytes), address)
}

pub fn WordMap.has(self, key: [u8]) -> Bool fails BadState { @get(key) is not none }
