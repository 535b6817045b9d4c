// A slow reader that follows the format's description and calls nothing in the package, so that a
// mistake which the real writer and reader share can't hide.
import ./samples { Pair }

const header_size = 8
const footer_size = 36

// `left` counts the labels of a row that are still to come. Addresses are offsets in the whole map.
type State = short(List<u8>) | piece(Along) | packed(Along) | fork(Along)
data Along { address: Int, left: Int }

data Arrow { label: u8, amount: u64, target: State }

// Takes fields from the front of some bytes.
type Forward { bytes: [u8], at: Int }

fn Forward.number(edit self, width: Int) -> u64 {
  var number = u64(0)
  for i in 0..width { number += u64(@bytes[@at + i]) << (8 * i) }
  @at += width
  number
}

// Remembers how each state behaves, and which bytes those states were read from.
type Reader {
  bytes: [u8],
  pieces_start: Int,
  behaviors: Map<State, List<Pair>> = Map(),
  entered: Set<State> = Set(),
  used: Set<Int> = Set(),
}

fn Reader.state(self, target: u64, origin: Int) -> State {
  fields = Int(target / 4)
  match target % 4 {
    0 => :short(List.filled_by(fields % 8, i => u8.wrap((fields / 8) >> (8 * i))))
    1 => {
      address = if fields % 2 == 1 { fields / 256 } else { origin - fields / 256 }
      :fork(Along { address, left: fields / 2 % 16 })
    }
    2 => :piece(Along { address: @pieces_start + fields / 8, left: fields % 8 + 1 })
    else => {
      along = Along { address: @pieces_start + fields / 512, left: fields % 256 + 1 }
      if fields / 256 % 2 == 1 { :packed(along) } else { :piece(along) }
    }
  }
}

// Returns the amount for a key that ends at the fork, its arrows, and where it ends.
fn Reader.fork(self, address: Int) -> (u64?, List<Arrow>, Int) {
  var fields = Forward { bytes: @bytes, at: address }
  shape = Int(fields.number(1))
  labels = List.filled_by(Int(fields.number(1)) + 1, _ => u8(fields.number(1)))
  amount_width = if shape / 16 % 8 == 7 { 8 } else { shape / 16 % 8 }
  first = fields.number(if shape >= 128 { amount_width } else { 0 })
  is_final = shape / 8 % 2 == 1

  var arrows = List<Arrow>()
  for i, label in labels {
    amount = if i == 0 and not is_final { first } else { fields.number(amount_width) }
    arrows.push(Arrow { label, amount, target: @state(fields.number(shape % 8 + 1), address) })
  }

  (if is_final { first } else { none }, arrows, fields.at)
}

fn step(label: u8, take target: State) -> (u64?, List<Arrow>) {
  (none, [Arrow { label, amount: 0, target }])
}

fn Reader.parts(edit self, state: State) -> (u64?, List<Arrow>) {
  match state {
    :short(labels) if labels.is_empty() => (0, [])
    :short(labels) => step(labels[0], :short(copy labels[1..]))
    :fork(Along { address, left }) if left > 0 => {
      @used.extend([address - left - 1, address - left])
      step(@bytes[address - left], :fork(Along { address, left: left - 1 }))
    }
    :fork(Along { address, .. }) => {
      (ending, arrows, end) = @fork(address)
      for at in address..end { @used.add(at) }
      (ending, arrows)
    }
    :piece(Along { address, left }) if left > 1 => {
      @used.add(address - left)
      step(@bytes[address - left], :piece(Along { address, left: left - 1 }))
    }
    :piece(Along { address, .. }) => step(@bytes[address - 1], @linked(address))
    :packed(Along { address, left }) => {
      at = address - left.ceil_div(2)
      @used.add(at)
      value = if left % 2 == 1 { @bytes[at] / 16 } else { @bytes[at] % 16 }
      label = Int(value).hex(1)[0]
      if left == 1 { return step(label, @linked(address)) }
      step(label, :packed(Along { address, left: left - 1 }))
    }
  }
}

// Returns the state that comes after a piece's last label.
fn Reader.linked(edit self, address: Int) -> State {
  var fields = Forward { bytes: @bytes, at: address }
  link = fields.number(Int(@bytes[address] % 8) + 1)
  for at in address - 1..fields.at { @used.add(at) }
  @state(link / 8, 0)
}

// Returns the rest of each key that passes through a state, with what the path adds from there on.
fn Reader.behavior(edit self, state: State) -> List<Pair> {
  if @behaviors.get(state) is some(known) { return copy known }

  // No path comes back to a state that it has passed.
  expect not @entered.has(state)
  @entered.add(state)

  (ending, arrows) = @parts(state)
  var pairs = List<Pair>()
  if ending is some(amount) { pairs.push(([], amount)) }
  for arrow in arrows {
    for (rest, sum) in @behavior(arrow.target) {
      pairs.push((concat([[arrow.label], rest]), arrow.amount + sum))
    }
  }

  @behaviors[state] = pairs
  pairs
}

// Returns how each state behaves. The root is last. It also checks that the map has no other
// states, which no arrow leads to.
pub fn behaviors(bytes: [u8]) -> List<List<Pair>> {
  footer_at = bytes.size - footer_size
  var reader = Reader { bytes, pieces_start: Int(bytes.load_le64(footer_at)) }
  _ = reader.behavior(reader.state(bytes.load_le64(footer_at + 8), reader.pieces_start))

  // The pieces start with eight zeros, and so does the upper layer if there's one.
  var unused = List<u8>()
  for at in header_size..footer_at {
    if not reader.used.has(at) { unused.push(bytes[at]) }
  }

  expect unused.size <= 16 and unused.all(byte => byte == 0)
  reader.behaviors.values()
}

// Returns every path through the map, with the sum of its amounts.
pub fn paths(bytes: [u8]) -> List<Pair> {
  footer = bytes[bytes.size - footer_size..]
  if footer.load_le64(16) == 0 { return [] }
  all = behaviors(bytes)
  all[all.size - 1].map(((key, sum)) => (copy key, footer.load_le64(24) + sum))
}

// Expects that no two states behave alike, in time that grows only as the map does. If each state's
// least amount is 0, the lowest two that did would have the same ending and the same arrows.
pub fn expect_minimal(bytes: [u8]) {
  footer_at = bytes.size - footer_size
  var reader = Reader { bytes, pieces_start: Int(bytes.load_le64(footer_at)) }
  var waiting = [reader.state(bytes.load_le64(footer_at + 8), reader.pieces_start)].list()
  var distinct = Set<(u64?, List<Arrow>)>()
  while waiting.pop() is some(state) {
    if reader.entered.has(state) { continue }
    reader.entered.add(state)

    (ending, arrows) = reader.parts(state)
    expect ending == 0 or arrows.any(arrow => arrow.amount == 0)
    for arrow in arrows { waiting.push(arrow.target) }
    distinct.add((ending, arrows))
  }

  expect distinct.size == reader.entered.size
}
