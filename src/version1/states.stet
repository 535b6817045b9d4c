// How the states of a map of version 1 are read in place. Such maps are no longer written.
//
// A state is written after all the states that its arrows lead to, and is read from its last byte
// backward. Its address is the offset just past that byte. The state that ends a key and has no
// arrows is the leaf. It takes no bytes, and its address is where the other states begin.
//
// A state's last byte is its tag. The parts of each form are listed here in the order written:
//
//   tag 24 to 255  A step: the tag alone. It has one arrow, whose label is the tag, and which leads
//                  to the state just before it.
//   tag 0 to 7     A link: target, label, tag. It has one arrow, and the tag is the target's width.
//   tag 8 to 23    A fork: amounts, targets, labels, [count - 1], widths, tag. A key ends here if
//                  the tag is 16 or more. The tag's low three bits count the arrows, or are 0 if
//                  the count has a byte of its own. The labels are in rising order.
//
// No key ends at a step or a link, and its arrow's amount is 0. A fork's amounts are the one for
// the key that ends there, if any, and then one for each arrow. In its byte of widths, bits 0 to 2
// are each target's width, bits 3 to 6 are each amount's, and bit 7 says that the first amount is 0
// and was left out, as it always is when the numbers rise with the keys.
//
// Numbers are little-endian, and a width counts bytes. An even target 2n leads n bytes back from
// where its state starts, and an odd one 2n + 1 leads to address n. That keeps both usual kinds
// short: a state's own children are near it, and common endings are near the start of the map.
import ../bad_state { BadState }

// The eight bytes before the first state let any number be read by one load that ends where it
// does.
pub const leaf = 8
pub const first_step_tag: u8 = 24

pub const fork_tag: u8 = 8
pub const final_fork_tag: u8 = 16
const ones: u64 = 0x0101_0101_0101_0101

pub type Address = Int where leaf <= it <= 1 << 48

type TargetWidth = Int where 0 <= it <= 7
pub type Width = Int where 0 <= it <= 8

pub data Arrow { label: u8, amount: u64, target: Address }

// Says where a stored state's parts are. Its methods take the bytes that it was read from.
pub type State {
  pub readonly address: Address,
  pub readonly start: Address,
  pub readonly count: Int where 0 <= it <= 256,
  pub readonly is_final: Bool,
  targets_at: Address,
  labels_at: Address,
  target_width: TargetWidth,
  amount_width: Width,
  omitted_amounts: Int where 0 <= it <= 1,
}
  claim @start + (@count + Int(@is_final) - @omitted_amounts) * @amount_width == @targets_at
  claim @targets_at + @count * @target_width == @labels_at
  claim @start <= @targets_at <= @labels_at and @labels_at + @count <= @address
  claim @count > 0 or @is_final

inline fn number_before(bytes: [u8], end: Int, width: Width) -> u64 {
  require 8 <= end <= bytes.size

  // A width of 0 needs a shift by 64, which takes two steps.
  half = 32 - 4 * width
  (bytes.load_le64(end - 8) >> half) >> half
}

// Returns the label of the state at this address if it's a step, whose target is the address
// before. Most states are, so the hot loops ask this before they read a whole State.
pub inline fn step_at(bytes: [u8], address: Address) -> u8? {
  tag = bytes[address - 1]
  if tag >= first_step_tag and address > leaf { tag } else { none }
}

// Calls `visit` with the state at this address. It's inlined once for each form, so a step or a
// link doesn't pay for what only a fork has.
pub inline fn with_state<T, E>(bytes: [u8], address: Address, visit: fn(State) -> T fails E) -> T
    fails BadState | E {
  require address <= bytes.size

  tag = bytes[address - 1]
  if address == leaf {
    visit(plain_state(leaf, leaf, leaf, count: 0, target_width: 0))
  } else if tag >= first_step_tag {
    visit(plain_state(address, address - 1, address - 1, count: 1, target_width: 0))
  } else if tag < fork_tag {
    start = address - 2 - Int(tag)
    if start < leaf { fail BadState { address } }
    visit(plain_state(address, start, address - 2, count: 1, target_width: Int(tag)))
  } else {
    visit(fork_at(bytes, address, tag))
  }
}

pub inline fn State.at(bytes: [u8], address: Address) -> State fails BadState {
  require address <= bytes.size

  with_state(bytes, address, state => state)
}

inline fn fork_at(bytes: [u8], address: Address, tag: u8) -> State fails BadState {
  widths = bytes[address - 2]
  target_width = Int(widths & 7)
  amount_width = Int((widths >> 3) & 15)
  omitted_amounts = Int(widths >> 7)
  is_final = tag >= final_fork_tag
  has_count_byte = (tag & 7) == 0
  count = if has_count_byte { Int(bytes[address - 3]) + 1 } else { Int(tag & 7) }
  labels_at = address - 2 - Int(has_count_byte) - count
  targets_at = labels_at - count * target_width
  start = targets_at - (count + Int(is_final) - omitted_amounts) * amount_width
  if amount_width > 8 or start < leaf { fail BadState { address } }

  State {
    address,
    start,
    count,
    is_final,
    targets_at,
    labels_at,
    target_width,
    amount_width,
    omitted_amounts,
  }
}

// A leaf, a step or a link, none of which stores an amount.
inline fn plain_state(
  address: Address,
  start: Address,
  labels_at: Address,
  count: Int,
  target_width: TargetWidth,
) -> State {
  require 0 <= count <= 1, start + count * target_width == labels_at, labels_at + count <= address

  State {
    address,
    start,
    count,
    is_final: count == 0,
    targets_at: start,
    labels_at,
    target_width,
    amount_width: 0,
    omitted_amounts: 0,
  }
}

pub inline fn State.labels(self, bytes: [u8]) -> [u8] {
  from bytes
  require @address <= bytes.size

  bytes[@labels_at..@labels_at + @count]
}

pub spec fn State.label(self, bytes: [u8], index: Int) -> u8 {
  bytes.get(@labels_at + index) else 0
}

pub spec fn State.has_label(self, bytes: [u8], index: Int, label: u8) -> Bool {
  0 <= @labels_at + index < bytes.size and bytes[@labels_at + index] == label
}

// Returns the index of the arrow with this label. It compares eight labels at a time.
pub inline fn State.find(self, bytes: [u8], label: u8) -> Size? {
  require @address + 8 <= bytes.size

  if @count == 1 {
    return if bytes[@labels_at] == label { 0 } else { none }
  }

  var first: Size = 0
  while first < @count {
    differences = bytes.load_le64(@labels_at + first) ^ (ones * u64(label))

    // The lowest bit that's set here is in the first byte that's 0.
    zeros = (differences -% ones) & ~differences & (ones << 7)
    if zeros != 0 {
      index = first + zeros.trailing_zeros() / 8
      return if index < @count { index } else { none }
    }

    first += 8
  }

  none
}

// Returns the amount for the key that ends at this state, if one does.
pub inline fn State.ending(self, bytes: [u8]) -> u64? {
  require @address <= bytes.size

  if @is_final { @amount(bytes, 0) } else { none }
}

// An arrow that's returned leads to an earlier address, so every walk comes to an end.
pub inline fn State.arrow(self, bytes: [u8], index: Int) -> Arrow fails BadState {
  require @address <= bytes.size, 0 <= index < @count

  code = number_before(bytes, @targets_at + (index + 1) * @target_width, @target_width)
  offset = Int(code >> 1)
  target = if (code & 1) == 1 { offset } else { @start - offset }
  if target < leaf or target > @start { fail BadState { address: @address } }
  Arrow { label: bytes[@labels_at + index], amount: @amount(bytes, index + Int(@is_final)), target }
}

inline fn State.amount(self, bytes: [u8], position: Int) -> u64 {
  stored = position + 1 - @omitted_amounts
  number_before(bytes, @start + stored * @amount_width, if stored == 0 { 0 } else { @amount_width })
}

// Adds an amount from the state at this address to a path's sum. A builder's sums always fit.
pub inline fn add_amount(sum: u64, amount: u64, address: Address) -> u64 fails BadState {
  sum.checked_add(amount) else fail BadState { address }
}

// Returns a key's number, given the root and the amount on the arrow into it.
pub fn get(bytes: [u8], root: Address, root_amount: u64, key: [u8]) -> u64? fails BadState {
  require root + 8 <= bytes.size
  claim never panics
  claim terminates
  claim never allocates

  var address = root, sum = root_amount
  for byte in key {
    if step_at(bytes, address) is some(label) {
      if label != byte { return none }
      address -= 1
      continue
    }

    arrow = try with_state(bytes, address, state => {
      some(state.arrow(bytes, try state.find(bytes, byte)))
    })

    sum = add_amount(sum, arrow.amount, address)
    address = arrow.target
  }

  add_amount(sum, try State.at(bytes, address).ending(bytes), address)
}
