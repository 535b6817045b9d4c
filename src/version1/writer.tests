// Writes the states of version 1, for the tests' plain builder.
import ./states { Address, Arrow, Width, final_fork_tag, first_step_tag, fork_tag, leaf }

const max_count_in_tag = 7
const omits_first_amount: u8 = 0x80

// Appends a state in its shortest form. `ending` is the amount for a key that ends at the state.
pub fn write(edit bytes: List<u8>, ending: u64?, arrows: [Arrow]) {
  require bytes.size >= leaf, 1 <= arrows.size <= 256

  if ending is none and arrows is [only] and only.amount == 0 {
    write_link(edit bytes, only.label, only.target)
  } else {
    write_fork(edit bytes, ending, arrows)
  }
}

// Appends a state that has one arrow and nothing more, as a step if it can be one.
pub inline fn write_link(edit bytes: List<u8>, label: u8, target: Address) {
  if target == bytes.size and label >= first_step_tag {
    bytes.push(label)
    return
  }

  code = target_code(bytes.size, target)
  width = width_of(code)
  write_number(edit bytes, code, width)
  bytes.push(label)
  bytes.push(u8(width))
}

fn write_fork(edit bytes: List<u8>, ending: u64?, arrows: [Arrow]) {
  start = bytes.size
  var amount_bits = ending else 0, target_bits = u64(0)
  for arrow in arrows {
    amount_bits |= arrow.amount
    target_bits |= target_code(start, arrow.target)
  }

  amount_width = width_of(amount_bits)
  target_width = width_of(target_bits)
  first_amount = ending else arrows[0].amount
  if first_amount != 0 { write_number(edit bytes, first_amount, amount_width) }
  for arrow in arrows[Int(ending is none)..] {
    write_number(edit bytes, arrow.amount, amount_width)
  }

  for arrow in arrows {
    write_number(edit bytes, target_code(start, arrow.target), target_width)
  }

  for arrow in arrows { bytes.push(arrow.label) }

  var tag = if ending is none { fork_tag } else { final_fork_tag }
  if arrows.size <= max_count_in_tag {
    tag |= u8(arrows.size)
  } else {
    bytes.push(u8(arrows.size - 1))
  }

  widths = u8(target_width) | (u8(amount_width) << 3)
  bytes.push(if first_amount == 0 { widths | omits_first_amount } else { widths })
  bytes.push(tag)
}

fn target_code(start: Size, target: Address) -> u64 {
  require target <= start

  u64(min(2 * (start - target), 2 * target + 1))
}

fn width_of(number: u64) -> Width { (number.bit_width() + 7) / 8 }

inline fn write_number(edit bytes: List<u8>, number: u64, width: Width) {
  end = bytes.size + width
  bytes.put_le64(number)
  bytes.truncate(end)
}
