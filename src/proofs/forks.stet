// Where `write` puts each part of a fork, and why the readers find it there.
part of forks

// The offsets and widths that a fork's shape gives.
spec data Layout { labels_at: Int, first_target_at: Int, target_width: Int, amount_width: Int }

spec fn Layout.target_at(self, index: Int) -> Int {
  @first_target_at + index * (@target_width + @amount_width)
}

// Whether an arrow's label and target are in the bytes, before `end`.
spec fn Layout.has_arrow(self, bytes: [u8], end: Int, index: Int, label: u8, target: u64) -> Bool {
  0 <= @labels_at + index < bytes.size
    and bytes[@labels_at + index] == label
    and @first_target_at <= @target_at(index) <= end - @target_width
    and words.has_number(bytes, @target_at(index), @target_width, target)
}

spec fn Layout.has_amount(self, bytes: [u8], index: Int, amount: u64) -> Bool {
  words.has_number(bytes, @target_at(index) - @amount_width, @amount_width, amount)
}

spec fn is_laid_out(
  bytes: [u8],
  address: Size,
  end: Int,
  is_final: Bool,
  items: [Arrow],
  least: u64,
  layout: Layout,
) -> Bool {
  count = items.size - Int(is_final)
  if count < 1 or address + 2 + count > end or end > bytes.size { return false }
  shape = bytes[address]
  amount_code = Int((shape >> 4) & 7)
  first_width = if shape >= first_amount_bit { layout.amount_width } else { 0 }
  second_width = if is_final { layout.amount_width } else { 0 }
  bytes[address + 1] == count - 1
    and ((shape & final_bit) != 0) == is_final
    and layout.labels_at == address + 2
    and layout.target_width == Int(shape & 7) + 1
    and layout.amount_width == amount_code + Int(amount_code == 7)
    and layout.first_target_at == address + 2 + count + first_width + second_width
    and end == layout.target_at(count - 1) + layout.target_width
    and words.has_number(bytes, address + 2 + count, first_width, items[0].amount -% least)
    and every i in 0..count {
      arrow = items[i + Int(is_final)]
      layout.has_arrow(bytes, end, i, arrow.label, targets.relative_to(arrow.target, address))
        and (i + Int(is_final) == 0 or layout.has_amount(bytes, i, arrow.amount -% least))
    }
}

proof fn layout_is_kept(
  bytes: [u8],
  map: [u8],
  address: Size,
  end: Int,
  is_final: Bool,
  items: [Arrow],
  least: u64,
  layout: Layout,
) {
  require is_laid_out(bytes, address, end, is_final, items, least, layout)
  require end <= map.size, map[..end] == bytes[..end]
  claim is_laid_out(map, address, end, is_final, items, least, layout)

  prove every i in 0..end { map[i] == bytes[i] }
}

proof fn layout_reads_back(
  map: [u8],
  address: Size,
  end: Int,
  is_final: Bool,
  items: [Arrow],
  least: u64,
  layout: Layout,
) {
  require first_address <= address, end + margin <= map.size <= 1 << 48
  require is_laid_out(map, address, end, is_final, items, least, layout)
  require every item in items { item.amount >= least }
  claim has_fork(map, address, end, is_final, items, least)

  spec shape = map[address]
  prove Int((shape >> 3) & 1) == Int(is_final) and Int(shape >> 7) == Int(shape >= first_amount_bit)
  prove Fork.at(map, address) succeeds
  spec fork = Fork.at(map, address)
  prove fork.count == items.size - Int(is_final) and fork.shape == shape
  prove fork.target_width == layout.target_width and fork.amount_width == layout.amount_width
  prove fork.first_target_at == layout.first_target_at
  words.number_reads_back(
    map,
    address + 2 + fork.count,
    if shape >= first_amount_bit { layout.amount_width } else { 0 },
    items[0].amount -% least,
  )
  prove every i in 0..fork.count {
    fork.stored_target(map, i) == targets.relative_to(items[i + Int(is_final)].target, address)
  } by {
    words.number_reads_back(
      map,
      layout.target_at(i),
      layout.target_width,
      targets.relative_to(items[i + Int(is_final)].target, address),
    )
  }

  prove every i in 1 - Int(is_final)..fork.count {
    fork.amount(map, i) + least == items[i + Int(is_final)].amount
  } by {
    words.number_reads_back(
      map,
      layout.target_at(i) - layout.amount_width,
      layout.amount_width,
      items[i + Int(is_final)].amount -% least,
    )
  }

  prove is_final or fork.amount(map, 0) + least == items[0].amount
}

// No target is stored in more bytes than the fork's extremes call for.
proof fn target_fits(extremes: Extremes, target: u64, address: Size) {
  require extremes.cover_target(target), address < 1 << 54
  require not targets.is_near_fork(target) or targets.fork_address(target) < address
  claim words.width_of(targets.relative_to(target, address)) <= extremes.target_width(address)

  spec stored = targets.relative_to(target, address)
  if targets.is_near_fork(target) {
    spec farthest = targets.relative_to(extremes.earliest, address)
    no_wider(stored, farthest, extremes.other_bits)
  }
}

proof fn no_wider(stored: u64, farthest: u64, other_bits: u64) {
  require 1 <= stored >> 10 <= farthest >> 10 or (stored & other_bits) == stored
  claim words.width_of(stored) <= words.width_of(other_bits | farthest | 1) by bits
}

proof fn width_rises(a: u64, b: u64) {
  require a <= b
  claim words.width_of(a) <= words.width_of(b) by bits
}

pub proof fn written_has_items(
  map: [u8],
  address: Size,
  end: Int,
  is_final: Bool,
  items: [Arrow],
  least: u64,
) {
  require has_fork(map, address, end, is_final, items, least)
  claim has_items(map, address, address, is_final, items, least) and end_of(map, address) == end

  spec fork = Fork.at(map, address)
  prove every i in 0..fork.count {
    fork.has_arrow(map, address, i, items[i + Int(is_final)], least)
  } by {
    targets.relative_stands_for(items[i + Int(is_final)].target, address)
  }
}

// A fork reads the same wherever its bytes are put, and whatever follows them.
pub proof fn moved_has_items(
  bytes: [u8],
  map: [u8],
  offset: Size,
  address: Size,
  is_final: Bool,
  items: [Arrow],
  least: u64,
) {
  spec end = end_of(bytes, address)

  require has_items(bytes, address, address, is_final, items, least), end <= bytes.size
  require offset + end + margin <= map.size <= 1 << 48,
    every at in address..end { map[offset + at] == bytes[at] }

  claim has_items(map, offset + address, address, is_final, items, least)

  prove map[offset + address] == bytes[address]
    and map[offset + (address + 1)] == bytes[address + 1]
  spec fork = Fork.at(bytes, address)
  spec moved = Fork.at(map, offset + address)
  prove moved.count == fork.count
    and moved.shape == fork.shape
    and moved.first_target_at == offset + fork.first_target_at
  prove moved.target_width == fork.target_width and moved.amount_width == fork.amount_width
  prove (fork.shape & (final_bit | first_amount_bit)) == 0
    or address + 2 + fork.count + fork.amount_width <= fork.first_target_at
  if fork.shape >= first_amount_bit {
    words.same_number(bytes, map, address + 2 + fork.count, offset, fork.amount_width)
  }

  prove every i in 0..fork.count {
    moved.has_arrow(map, address, i, items[i + Int(is_final)], least)
  } by {
    spec at = fork.target_offset(i)
    prove fork.first_target_at <= at <= end - fork.target_width
      and moved.target_offset(i) == offset + at
    words.same_number(bytes, map, at, offset, fork.target_width)
    if i > 0 or (fork.shape & (final_bit | first_amount_bit)) != 0 {
      words.same_number(bytes, map, at - fork.amount_width, offset, fork.amount_width)
    }
  }
}
