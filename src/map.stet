// A finished map, which is one block of bytes:
//
//   8 bytes   "WORDMAP", and the format's version
//   any size  the states (see states.stet), of which the last is the root
//   8 bytes   how many keys there are
//   8 bytes   the amount on the arrow into the root, which is the map's least number
//   4 bytes   the CRC-32C of all the bytes before it
import crc
import ./scan as scans { Bound, Position, Scan }
import ./states { Address, BadState, State }

const signature = "WORDMAP"
const version: u8 = 1
const footer_size = 20
const checksum_size = 4

// Why some bytes couldn't be opened as a map.
pub type Unreadable = not_a_map | unknown_version(u8) | damaged

Unreadable is Shown {
  fn text(self) -> Text {
    match self {
      :not_a_map => "the bytes aren't a word map"
      :unknown_version(found) => "the word map has version {found}, and only {version} can be read"
      :damaged => "the word map is damaged or incomplete"
    }
  }
}

pub type WordMap {
  // The whole map, ready to be saved.
  pub readonly bytes: List<u8>,
  // How many keys it has.
  pub readonly size: Size,
  root: Address,
  root_amount: u64,
} where root + footer_size == bytes.size

internal fn header() -> List<u8> { concat([signature, [version]]) }

// Makes a map from a header and its states.
internal fn seal(take bytes: List<u8>, size: Size, root_amount: u64) -> WordMap {
  root = bytes.size
  bytes.put_le64(u64(size))
  bytes.put_le64(root_amount)
  bytes.put_le32(crc.crc32c(0, bytes))
  bytes.shrink_to_fit()
  WordMap { bytes, size, root, root_amount }
}

// Opens the bytes of a map, without copying or unpacking them.
//
// The checksum catches accidents, but anyone can forge one. So each read also checks the states
// that it visits, and fails with a BadState if one is malformed.
pub fn WordMap.open(take bytes: List<u8>) -> WordMap fails Unreadable {
  claim never panics
  claim terminates
  claim if succeeds { result.bytes == old bytes }

  if not bytes.starts_with(signature) { fail :not_a_map }
  found = bytes.get(signature.size) else fail :damaged
  if found != version { fail :unknown_version(found) }

  root = bytes.size - footer_size
  if root < states.leaf { fail :damaged }
  checksum_at = bytes.size - checksum_size
  if bytes.load_le32(checksum_at) != crc.crc32c(0, bytes[..checksum_at]) { fail :damaged }

  size = Size.of(bytes.load_le64(root)) else fail :damaged
  root_amount = bytes.load_le64(root + 8)
  WordMap { bytes, size, root, root_amount }
}

// Returns the key's number, or none if the map doesn't have the key.
pub fn WordMap.get(self, key: [u8]) -> u64? fails BadState {
  claim never panics
  claim terminates
  claim never allocates

  if @size == 0 { return none }

  var address = @root, sum = @root_amount
  for byte in key {
    if states.step_at(@bytes, address) is some(label) {
      if label != byte { return none }
      address -= 1
      continue
    }

    arrow = try states.with_state(@bytes, address, state => {
      some(state.arrow(@bytes, try state.find(@bytes, byte)))
    })

    sum = states.add_amount(sum, arrow.amount, address)
    address = arrow.target
  }

  states.add_amount(sum, try State.at(@bytes, address).ending(@bytes), address)
}

pub fn WordMap.has(self, key: [u8]) -> Bool fails BadState { @get(key) is not none }

// Scans all the keys, in byte order.
pub fn WordMap.scan(self) -> Scan { scans.begin(@bytes, @start()) }

// Scans the keys between two bounds, without visiting the others. If the bounds cross, it's empty.
pub fn WordMap.range(self, low: Bound = :unbounded, high: Bound = :unbounded) -> Scan
    fails BadState {
  from self
  claim never panics
  claim terminates

  scans.begin_range(@bytes, @start(), low, high)
}

// Scans the keys that start with a prefix, including the prefix itself.
pub fn WordMap.starting_with(self, prefix: [u8]) -> Scan fails BadState {
  from self
  claim never panics
  claim terminates

  end = scans.prefix_end(prefix) else return @range(:including(prefix))
  @range(:including(prefix), :excluding(end))
}

fn WordMap.start(self) -> Position? {
  if @size == 0 { none } else { Position { address: @root, sum: @root_amount } }
}
