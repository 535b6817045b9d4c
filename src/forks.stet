// How forks are written as bytes, and read in place. A fork is a state that has several arrows, or
// where a key ends and another goes on. It's written after the forks that it leads to:
//
//   [0x80 + row size, row]  The labels of the states with one arrow that lead straight to it.
//   shape                   This is at the fork's address.
//   count - 1
//   labels                  In rising order.
//   [ending]                The amount for the key that ends here, if one does.
//   amount, target          For each arrow.
//
// In the shape, bits 0 to 2 are each target's width - 1, and bit 3 says that a key ends here. Bits
// 4 to 6 are each amount's width, where 7 stands for 8. Bit 7 is clear if the first amount, which
// may be the ending, is 0 and was left out. It always is when the numbers rise with the keys.
// Numbers are little-endian, and a width counts bytes.
//
// A state with one arrow is written as a fork too, if it can't be in the row before its target.
import masks
import ./bad_state { BadState }
import ./tails { margin }
import ./targets
import ./words { Width }

part proofs/forks

// The first fork comes after the map's header, so any number can be read by a load that ends where
// it does.
pub const first_address = 8

// No shape starts with these four bits, since a first amount that isn't 0 has a width.
const row_mark: u8 = 0x80

const final_bit: u8 = 0x08
const first_amount_bit: u8 = 0x80

pub data Arrow { label: u8, amount: u64, target: u64 }

// Says where a stored fork's parts are. Its methods take the bytes that it was read from.
pub type Fork {
  pub readonly address: Size,
  pub readonly count: Int where 1 <= it <= 256,
  shape: u8,
  target_width: Width,
  amount_width: Width,
  first_target_at: Size,
}

// What a fork's widths depend on.
pub data Extremes {
  least_amount: u64,
  most_amount: u64,
  // Every bit that's set in a target that isn't a near fork.
  other_bits: u64,
  // The targets of the earliest and the latest near forks that it leads to. The latest is 0 if
  // there's none.
  earliest: u64,
  latest: u64,
}

spec fn Extremes.cover_target(self, target: u64) -> Bool {
  if not targets.is_near_fork(target) { return (target & @other_bits) == target }
  @earliest <= target <= @latest and targets.is_near_fork(@earliest)
}

pub spec fn Extremes.cover(self, item: Arrow) -> Bool {
  @least_amount <= item.amount <= @most_amount and @cover_target(item.target)
}

// If a key ends at the fork, the first item is for that key, and only its amount counts.
pub inline fn Extremes.of(items: [Arrow]) -> Extremes {
  claim every item in items { result.cover(item) }
  claim result.latest == 0
    or (targets.is_near_fork(result.latest) and any item in items { item.target == result.latest })
  claim items.is_empty() or any item in items { item.amount == result.least_amount }

  var least_amount = u64.max_value(), most_amount = u64(0)
  var other_bits = u64(0), earliest = u64.max_value(), latest = u64(0)
  for done, item in items {
    invariant earliest == u64.max_value() or targets.is_near_fork(earliest)

    invariant if done == 0 {
      least_amount == u64.max_value()
    } else {
      any i in 0..done { items[i].amount == least_amount }
    }

    least_amount = min(least_amount, item.amount)
    most_amount = max(most_amount, item.amount)
    if_fork = u64(0) -% u64(Int(targets.is_near_fork(item.target)))
    prove item.target | ~if_fork
      == if targets.is_near_fork(item.target) { item.target } else { u64.max_value() }
    prove item.target & if_fork == if targets.is_near_fork(item.target) { item.target } else { 0 }

    other_bits |= item.target & ~if_fork
    earliest = min(earliest, item.target | ~if_fork)
    latest = max(latest, item.target & if_fork)
  }

  Extremes { least_amount, most_amount, other_bits, earliest, latest }
}

inline fn Extremes.target_width(self, address: Size) -> Width {
  claim result >= 1

  farthest = if @latest == 0 { 0 } else { targets.relative_to(@earliest, address) }
  words.width_of(@other_bits | farthest | 1)
}

// Returns how many bytes `write` may touch.
pub inline fn room_for(items: Size) -> Size { 32 + 17 * items }

pub spec fn leads_before(target: u64, address: Int) -> Bool {
  not targets.is_near_fork(target) or targets.fork_address(target) < address
}

// Where the fork at an address ends, by its first two bytes.
pub spec fn end_of(bytes: [u8], address: Int) -> Int {
  address + size_of(bytes.get(address) else 0, bytes.get(address + 1) else 0)
}

spec fn size_of(shape: u8, last_index: u8) -> Int {
  opaque

  claim result > 2

  (target_width, amount_code) = (Int(shape & 7) + 1, Int((shape >> 4) & 7))
  amount_width = amount_code + ((amount_code + 1) >> 3)
  leading = Int((shape >> 3) & 1) + Int(shape >> 7)
  3
    + last_index
    + leading * amount_width
    + last_index * (target_width + amount_width)
    + target_width
}

// The address of the fork that was written from `start` on.
pub spec fn address_from(bytes: [u8], start: Int) -> Int {
  first = bytes.get(start) else 0
  if (first & 0xf0) == row_mark { start + 1 + Int(first & 15) } else { start }
}

// Whether the fork at an offset has these items. `address` is where it is in its layer.
pub spec fn has_items(
  bytes: [u8],
  at: Int,
  address: Size,
  is_final: Bool,
  items: [Arrow],
  least: u64,
) -> Bool {
  opaque
  if not (0 <= at <= bytes.size <= 1 << 48) { return false }
  fork = Fork.at(bytes, at) catch _ { return false }
  fork.is_final() == is_final
    and fork.count + Int(is_final) == items.size
    and (not is_final or fork.ending_in(bytes) + least == items[0].amount)
    and every i in 0..fork.count {
      fork.has_arrow(bytes, address, i, items[i + Int(is_final)], least)
    }
}

pub spec fn Fork.has_arrow(
  self,
  bytes: [u8],
  address: Size,
  index: Int,
  arrow: Arrow,
  least: u64,
) -> Bool {
  bytes.get(@address + 2 + index) == arrow.label
    and @amount_in(bytes, index) + least == arrow.amount
    and targets.stands_for(@target_in(bytes, index), arrow.target, address)
}

// Whether these items can be a fork that starts here. It can only lead to earlier ones.
pub spec fn can_write(start: Int, is_final: Bool, items: [Arrow], extremes: Extremes) -> Bool {
  start >= first_address
    and items.size > Int(is_final)
    and every item in items { extremes.cover(item) and leads_before(item.target, start) }
}

// Whether the readers find just these items at an address, with `least` taken out of each amount.
pub spec fn has_fork(
  map: [u8],
  address: Size,
  end: Int,
  is_final: Bool,
  items: [Arrow],
  least: u64,
) -> Bool {
  opaque
  if map.size > 1 << 48 { return false }
  fork = Fork.at(map, address) catch _ { return false }
  fork.end() == end
    and fork.is_final() == is_final
    and fork.count + Int(is_final) == items.size
    and (not is_final or fork.ending(map) + least == items[0].amount)
    and every i in 0..fork.count {
      arrow = items[i + Int(is_final)]
      fork.label(map, i) == arrow.label
        and fork.amount(map, i) + least == arrow.amount
        and fork.stored_target(map, i) == targets.relative_to(arrow.target, address)
    }
}

// Writes a fork and the row `text[row_end - row_size..row_end]`, and returns the fork's address and
// its end. The least amount is taken out of all the amounts. The text has 16 more bytes after the
// row.
pub inline fn write(
  edit bytes: [u8],
  start: Size,
  text: [u8],
  row_end: Int,
  row_size: Int,
  is_final: Bool,
  items: [Arrow],
  extremes: Extremes,
) -> (Size, Size) {
  require start + room_for(items.size) <= bytes.size
  require 0 <= row_size <= min(row_end, targets.max_fork_row), row_end + 16 <= text.size

  // The earlier forks are left alone, and this one reads back whatever is written after it.
  claim result.0 == start + row_size + Int(row_size > 0)
    and result.1 <= start + room_for(items.size)
  claim if can_write(start, is_final, items, extremes) { address_from(bytes, start) == result.0 }
  claim bytes[..start] == (old bytes)[..start]
  claim bytes[result.0 - row_size..result.0] == text[row_end - row_size..row_end]
  claim if can_write(start, is_final, items, extremes) {
    every map: List<u8> {
      if map.size >= result.1 + margin and map[..result.1] == bytes[..result.1] {
        has_fork(map, result.0, result.1, is_final, items, extremes.least_amount)
      }
    }
  }

  bytes[start] = row_mark | u8(row_size)
  bytes[start + 1..start + 17].copy_from(text[row_end - row_size..row_end - row_size + 16])
  address = start + row_size + Int(row_size > 0)

  target_width = extremes.target_width(address)
  amount_code = min(words.width_of(extremes.most_amount - extremes.least_amount), 7)
  amount_width = amount_code + Int(amount_code == 7)
  has_first_amount = items[0].amount != extremes.least_amount
  count = items.size - Int(is_final)

  spec is_sound = can_write(start, is_final, items, extremes)
  spec least = extremes.least_amount
  prove every item in items {
    if is_sound {
      words.width_of(targets.relative_to(item.target, address)) <= target_width
        and words.width_of(item.amount -% least) <= amount_width
    }
  } by {
    target_fits(extremes, item.target, address)
    width_rises(item.amount -% least, extremes.most_amount -% least)
  }

  // The ending is written here whether or not there's one. If there isn't, it's the first arrow's
  // amount, and the loop writes it again.
  labels_at = address + 2
  var at = labels_at + count, width = amount_width * Int(has_first_amount)
  spec with_row = bytes
  words.store(edit bytes, at, items[0].amount - extremes.least_amount)
  spec first_width = width
  at += width * Int(is_final)
  width = if is_final { amount_width } else { width }

  spec layout = Layout { labels_at, first_target_at: at + width, target_width, amount_width }
  for index, arrow in items[Int(is_final)..] {
    invariant width == if index + Int(is_final) == 0 { first_width } else { amount_width }
    invariant at + width == layout.target_at(index) and at + width >= layout.first_target_at
    invariant labels_at + count <= at <= labels_at + count + 8 + 16 * index
    invariant index + Int(is_final) == 0 or labels_at + count + first_width <= at
    invariant every i in 0..address { bytes[i] == with_row[i] }
    invariant if is_sound {
      words.has_number(bytes, labels_at + count, first_width, items[0].amount -% least)
    }

    invariant every i in 0..index {
      earlier = items[i + Int(is_final)]
      if is_sound {
        layout.has_arrow(bytes, at, i, earlier.label, targets.relative_to(earlier.target, address))
      }
    }

    invariant every i in 1 - Int(is_final)..index {
      if is_sound {
        layout.has_amount(bytes, i, items[i + Int(is_final)].amount -% least)
      }
    }

    bytes[labels_at + index] = arrow.label
    words.store(edit bytes, at, arrow.amount -% extremes.least_amount)
    words.store(edit bytes, at + width, targets.relative_to(arrow.target, address))
    at += width + target_width
    width = amount_width
  }

  bytes[address] = shape_of(target_width, amount_code, is_final, has_first_amount)
  bytes[address + 1] = u8(count - 1)
  prove if is_sound {
    is_laid_out(bytes, address, at, is_final, items, least, layout)
  }

  prove every map: List<u8> {
    if is_sound and map.size >= at + margin and map[..at] == bytes[..at] {
      has_fork(map, address, at, is_final, items, least)
    }
  } by {
    layout_is_kept(bytes, map, address, at, is_final, items, least, layout)
    layout_reads_back(map, address, at, is_final, items, least, layout)
  }

  (address, at)
}

inline fn shape_of(
  target_width: Int,
  amount_code: Int,
  is_final: Bool,
  has_first_amount: Bool,
) -> u8 {
  require 1 <= target_width <= 8, 0 <= amount_code <= 7
  claim Int(result & 7) + 1 == target_width and Int((result >> 4) & 7) == amount_code
  claim ((result & final_bit) != 0) == is_final and (result >= first_amount_bit) == has_first_amount
  claim ((result & 0xf0) == row_mark) == (has_first_amount and amount_code == 0)

  u8((target_width - 1) | (amount_code << 4))
    | (final_bit * u8(Int(is_final)))
    | (first_amount_bit * u8(Int(has_first_amount)))
}

// Reads the fork at an address, if it's inside the map.
pub inline fn Fork.at(bytes: [u8], address: Int) -> Fork fails BadState {
  claim if succeeds { result.address == address and result.is_inside(bytes) }
  claim if succeeds { result.end() == end_of(bytes, address) }
  claim succeeds == (first_address <= address and end_of(bytes, address) + margin <= bytes.size)

  if address < first_address or address > bytes.size - margin { fail BadState { address } }

  shape = bytes[address]
  count = Int(bytes[address + 1]) + 1
  amount_code = Int((shape >> 4) & 7)
  amount_width = amount_code + ((amount_code + 1) >> 3)
  leading = Int((shape >> 3) & 1) + Int(shape >> 7)
  fork = Fork {
    address,
    count,
    shape,
    target_width: Int(shape & 7) + 1,
    amount_width,
    first_target_at: address + 2 + count + leading * amount_width,
  }

  if fork.end() > bytes.size - margin { fail BadState { address } }
  fork
}

pub spec fn Fork.is_inside(self, bytes: [u8]) -> Bool {
  last_target_at = @first_target_at + (@count - 1) * (@target_width + @amount_width)
  first_address <= @address
    and @address + 2 + @count <= @first_target_at <= last_target_at <= bytes.size - margin
}

pub inline fn Fork.end(self) -> Int { @target_at(@count - 1) + @target_width }

// Returns the address of the fork that was written next.
pub inline fn Fork.next_address(self, bytes: [u8]) -> Int {
  first = bytes[@end()]
  if (first & 0xf0) == row_mark { @end() + 1 + Int(first & 15) } else { @end() }
}

inline fn Fork.target_at(self, index: Int) -> Int {
  @first_target_at + index * (@target_width + @amount_width)
}

pub inline fn Fork.is_final(self) -> Bool { (@shape & final_bit) != 0 }

// Returns the amount for the key that ends here, which means nothing if none does.
pub inline fn Fork.ending(self, bytes: [u8]) -> u64 {
  claim result == @ending_in(bytes)

  words.low_bytes(bytes.load_le64(@address + 2 + @count), @amount_width * Int(@shape >> 7))
}

pub inline fn Fork.label(self, bytes: [u8], index: Int) -> u8 { bytes[@address + 2 + index] }

pub inline fn Fork.amount(self, bytes: [u8], index: Int) -> u64 {
  claim result == @amount_in(bytes, index)

  is_stored = (index | Int(@shape & (final_bit | first_amount_bit))) != 0
  word = bytes.load_le64(@target_at(index) - @amount_width)
  words.low_bytes(word, @amount_width * Int(is_stored))
}

// Returns an arrow's target as it's stored, with a distance in place of a fork's address.
pub inline fn Fork.stored_target(self, bytes: [u8], index: Int) -> u64 {
  claim result == @target_in(bytes, index)

  words.low_bytes(bytes.load_le64(@target_at(index)), @target_width)
}

pub spec fn Fork.ending_in(self, bytes: [u8]) -> u64 {
  opaque
  if @shape < first_amount_bit { return 0 }
  words.number_at(bytes, @address + 2 + @count, @amount_width)
}

pub spec fn Fork.amount_in(self, bytes: [u8], index: Int) -> u64 {
  opaque
  if index == 0 and (@shape & (final_bit | first_amount_bit)) == 0 { return 0 }
  words.number_at(bytes, @target_offset(index) - @amount_width, @amount_width)
}

pub spec fn Fork.target_in(self, bytes: [u8], index: Int) -> u64 {
  opaque
  words.number_at(bytes, @target_offset(index), @target_width)
}

spec fn Fork.target_offset(self, index: Int) -> Int {
  @first_target_at + index * (@target_width + @amount_width)
}

pub spec fn Fork.labels(self, bytes: [u8]) -> [u8] {
  if @address + 2 + @count > bytes.size { return [] }
  bytes[@address + 2..@address + 2 + @count]
}

// Whether the arrow at this index is the one for a label. Labels rise unless a map is forged, and
// then one that's out of order doesn't count, for a lookup or a scan.
pub spec fn is_arrow_for(labels: [u8], index: Int, label: u8) -> Bool {
  0 <= index < labels.size and labels[index] == label and every i in 0..index { labels[i] < label }
}

pub spec fn arrow_for(labels: [u8], label: u8) -> Int? {
  opaque

  claim if result is some(index) { is_arrow_for(labels, index, label) }
  claim every index in 0..labels.size {
    if is_arrow_for(labels, index, label) { result == index }
  }

  index = labels.find_where(other => other >= label) else return none
  if labels[index] == label { index } else { none }
}

// Returns the index of the arrow that has this label.
pub inline fn Fork.find(self, bytes: [u8], label: u8) -> Int? {
  claim if @is_inside(bytes) { result == arrow_for(@labels(bytes), label) }

  index = @count_below(bytes, label)
  if index < @count and @label(bytes, index) == label { index } else { none }
}

// Returns how many arrows come before the first whose label is at least this one.
pub inline fn Fork.count_below(self, bytes: [u8], label: u8) -> Int {
  claim 0 <= result <= @count and @address + 2 + result <= bytes.size
  claim every at in @address + 2..@address + 2 + result { bytes[at] < label }
  claim result == @count or (bytes.get(@address + 2 + result) is some(found) and found >= label)

  var first = 0
  loop {
    invariant 0 <= first < @count and (first == 0 or @address + 2 + first <= bytes.size)
    invariant every at in @address + 2..@address + 2 + first { bytes[at] < label }

    labels = bytes[@address + 2 + first..@address + 34 + first]
    index = first + masks.bitmask_x32(k => labels[k] >= label).trailing_zeros()
    first += 32
    if index < first or first >= @count { return min(index, @count) }
  }
}

// Some of a fork's arrows, to be read in order.
pub type Arrows {
  pub readonly address: Size,
  label_at: Int,
  labels_end: Int,
  // The label before the next, or -1.
  last_label: Int,
  // The next arrow's amount, and where its target is.
  amount: u64,
  target_at: Int,
  target_width: Width,
  amount_width: Width,
}

pub const no_arrows = Arrows {
  address: 0,
  label_at: 0,
  labels_end: 0,
  last_label: -1,
  amount: 0,
  target_at: 0,
  target_width: 0,
  amount_width: 0,
}

// Returns the arrows from `first` up to `end`.
pub inline fn Fork.arrows(self, bytes: [u8], first: Int, end: Int) -> Arrows {
  claim if 0 <= first < end <= @count and @is_inside(bytes) {
    result.has_next(bytes) and result.are_of(self, bytes, first, end)
  }

  Arrows {
    address: @address,
    label_at: @address + 2 + first,
    labels_end: @address + 2 + end,
    last_label: if first == 0 { -1 } else { Int(@label(bytes, first - 1)) },
    amount: @amount(bytes, first),
    target_at: @target_at(first),
    target_width: @target_width,
    amount_width: @amount_width,
  }
}

pub inline fn Arrows.is_empty(self) -> Bool { @label_at == @labels_end }

// Whether there's an arrow left, and all that are left can be read from these bytes.
pub spec fn Arrows.has_next(self, bytes: [u8]) -> Bool {
  last_target_at = @target_at + (@labels_end - @label_at - 1) * (@target_width + @amount_width)
  0 <= @label_at < @labels_end <= bytes.size
    and 0 <= @target_at <= last_target_at <= bytes.size - 16
}

// Whether the labels that are left are all below this one, except that the last may equal it.
pub spec fn Arrows.stop_by(self, bytes: [u8], label: u8) -> Bool {
  0 <= @label_at < @labels_end <= bytes.size
    and bytes[@labels_end - 1] <= label
    and every at in @label_at..@labels_end - 1 { bytes[at] < label }
}

// Whether these are a fork's arrows from `first` up to `end`.
pub spec fn Arrows.are_of(self, fork: Fork, bytes: [u8], first: Int, end: Int) -> Bool {
  0 <= first < end <= fork.count
    and fork.is_inside(bytes)
    and (@address, @target_width, @amount_width)
      == (fork.address, fork.target_width, fork.amount_width)
    and @label_at == @address + 2 + first
    and @labels_end == @address + 2 + end
    and @last_label == (if first == 0 { -1 } else { Int(bytes[@label_at - 1]) })
    and @amount == fork.amount_in(bytes, first)
    and @target_at == fork.target_offset(first)
}

// Returns the next arrow, with its target as it's stored.
pub inline fn Arrows.next(edit self, bytes: [u8]) -> Arrow fails BadState {
  // Labels that didn't rise would give keys out of order, or twice.
  label = bytes[@label_at]
  if Int(label) <= @last_label { fail BadState { address: @address } }
  @last_label = Int(label)
  @label_at += 1

  fields = bytes[@target_at..@target_at + 16]
  arrow = Arrow {
    label,
    amount: @amount,
    target: words.low_bytes(fields.load_le64(0), @target_width),
  }

  @amount = words.low_bytes(fields.load_le64(@target_width), @amount_width)
  @target_at += @target_width + @amount_width
  arrow
}

// Adds an amount from the state at this address to a path's sum. A builder's sums always fit.
pub inline fn add_amount(sum: u64, amount: u64, address: Int) -> u64 fails BadState {
  sum.checked_add(amount) else fail BadState { address }
}
