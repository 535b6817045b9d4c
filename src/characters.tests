import ../tests/plain_distance { all_strings, characters_of }

fn expect_plain_split(bytes: [u8]) {
  expect split(bytes) == characters_of(bytes).map(own => u32(own.load_le64_padded()))
}

test "bytes split as Unicode's table says, at the edges of all its ranges" {
  for lead in 0x7f..256 {
    for rest in all_strings([0x7f, 0x80, 0x8f, 0x90, 0x9f, 0xa0, 0xbf, 0xc0], 2) {
      for last in [u8(0x7f), 0x80] { expect_plain_split(concat([[u8(lead)], rest, [last]])) }
      expect_plain_split(concat([[u8(lead)], rest]))
    }
  }
}

test "any bytes split into the same characters as by the plain version" (bytes: List<u8>) {
  expect_plain_split(bytes)
}

test "only a sequence that's cut short may go on" {
  expect may_go_on([0xc3], 0) and may_go_on([0xf0, 0x9f, 0x98], 0)
  expect not may_go_on("é", 0) and not may_go_on([0xe2, 'a'], 0) and not may_go_on([0xa9], 0)
}
