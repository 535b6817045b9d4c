import ./hashes

fn Table.put(edit self, hash: u64, address: Size) { @fill(@find(hash, _ => false), hash, address) }

fn Table.has(self, hash: u64, address: Size) -> Bool {
  @address(@find(hash, found => found == address)) == address
}

test "every address is found again, as the table and the addresses grow" {
  kinds = each(1, 7, 1000)
  addresses = List.filled_by(550, i => (1 << (i / 10)) + i)
  var table = Table()
  for i, address in addresses {
    expect not table.has(hashes.finish(u64(i % kinds)), address)
    table.put(hashes.finish(u64(i % kinds)), address)
  }

  expect table.size == addresses.size and table.slots.size == 1024
  for i, address in addresses { expect table.has(hashes.finish(u64(i % kinds)), address) }
}

test "a search goes around the end of the table" {
  var table = Table()
  for address in 1..40 { table.put(u64.max_value(), address) }
  expect table.has(u64.max_value(), each(1..40)) and not table.has(u64.max_value(), 40)
}
