const all_digits = "0123456789abcdef"

test "only lowercase hex digits can be packed" {
  for at in 0..11 {
    for byte in 0..256 {
      var text = List.filled(11, u8('7'))
      text[at] = u8(byte)
      expect can_pack(text) == all_digits.bytes.has(u8(byte))
    }
  }
}

test "an odd count of digits starts in a byte's high half" {
  var bytes = List<u8>()
  pack(edit bytes, "ffffffff123456abc", 17, 9)
  expect bytes == [0x10, 0x32, 0x54, 0xa6, 0xcb]
}

test "packed digits come back, and differ from any other text" (values: List<u8>, change: u8) {
  row = concat(["90af90af", values.map(value => all_digits[Int(value % 16)])])
  var text = concat([[change; 8], row]), bytes = List.filled(8, u8(0))
  pack(edit bytes, text, text.size, row.size)
  end = bytes.size
  expect end == 8 + row.size.ceil_div(2)
  bytes.grow_by(8, change)

  var unpacked = List.filled(row.size + 7, u8(0))
  unpack(bytes, end, row.size, edit unpacked)
  expect unpacked[..row.size] == row and end_with(bytes, end, row)
  expect common_suffix(text, text.size, bytes, end, row.size) == row.size

  kept = Int(change) % row.size
  text[text.size - 1 - kept] ^= max(change, 1)
  expect not end_with(bytes, end, text[8..])
  expect common_suffix(text, text.size, bytes, end, row.size) == kept
}
