import random
import ./hashes

fn Table.put(edit self, hash: u64, address: Size) { @fill(@find(hash, _ => false), hash, address) }

fn Table.has(self, hash: u64, address: Size) -> Bool {
  @address(@find(hash, found => found == address)) == address
}

test "every address is found again, as the table and the addresses grow" {
  kinds = each(1, 7, 1000)
  addresses = List.filled_by(550, i => (1 << (i / 10)) + i)
  var table = Table()
  for i, address in addresses {
    expect not table.has(hashes.finish(u64(i % kinds)), address)
    table.put(hashes.finish(u64(i % kinds)), address)
  }

  expect table.size == addresses.size and table.slots.size == 1024
  for i, address in addresses { expect table.has(hashes.finish(u64(i % kinds)), address) }
}

test "looking for an address goes around the end of the table" {
  var table = Table()
  for address in 1..40 { table.put(u64.max_value(), address) }
  expect table.has(u64.max_value(), each(1..40)) and not table.has(u64.max_value(), 40)
}

// These fill nearly three quarters of the table. Only the last address has this many bits.
fn table_up_to(bits: Int) -> (Table, List<Size>) {
  addresses: List<Size> = List.filled_by(3000, i => if i < 2999 { i + 1 } else { 1 << (bits - 1) })
  var table = Table()
  for i, address in addresses { table.put(hashes.finish(u64(i)), address) }
  (table, addresses)
}

test "no address is lost when a wider one comes, even if too little hash is left for a bucket" {
  (table, addresses) = table_up_to(each(13..=57))
  for i, address in addresses { expect table.has(hashes.finish(u64(i)), address) }
}

// In a build, each comparison is a cache miss.
test "find compares no more addresses than the bits that they leave for a hash call for" {
  bits = each(13..=57)
  (table, _) = table_up_to(bits)
  var rng = random.new(1), compared = 0
  for _ in 0..1000 {
    _ = table.find(rng.next(), _ => {
      compared += 1
      false
    })
  }

  by_chance = (1000 * table.size) >> (64 - bits)
  expect compared <= by_chance * 3 / 2 + 10
}
