// Stores each distinct tail once. It never forgets one, so the transducer is exactly minimal.
//
// A tail is matched from its end. The state before a known one is either the next along the same
// row, or the last of some other piece, and only those go in the hash table. What's left when
// neither is there becomes a new piece.
import ./table { Table, mix }
import ./tails
import ./targets
import ./words

// A tail whose labels from `start` up to `end` are still to be put before `target`.
pub data Search { start: Int, end: Int, target: u64 }

// A search that's waiting for memory, with its next piece's hash and likely address.
type Probe { search: Int, hash: u64, address: Int }

pub type TailRegistry { bytes: List<u8>, table: Table, probes: List<Probe> }

pub fn TailRegistry.new() -> TailRegistry {
  TailRegistry { bytes: List.filled(tails.lead, u8(0)), table: Table(), probes: [] }
}

pub fn TailRegistry.into_bytes(take self) -> List<u8> { take @bytes }

// Starts the search for the tail `text[start..end]`, which has at least eight bytes before it.
pub inline fn Search.new(text: [u8], start: Int, end: Int) -> Search {
  size = min(end - start, targets.max_short_tail)
  target = targets.short_tail(words.number_before(text, end, size), size)
  Search { start, end: end - size, target }
}

inline fn Search.is_open(self) -> Bool { @end > @start }

inline fn Search.hash(self, text: [u8]) -> u64 { mix(0, (@target <<% 8) | u64(text[@end - 1])) }

// Finishes each search, so that its `target` is its tail's. The bytes that are written don't depend
// on how the searches are grouped.
pub simd fn TailRegistry.store(edit self, text: [u8], edit searches: [Search]) {
  var probes = @probes.take()
  probes.grow_to(searches.size, Probe { search: 0, hash: 0, address: 0 })
  @match_known(text, edit searches, edit probes)

  for probe in probes[..list_open(@table, text, searches, edit probes)] {
    @finish(text, edit searches[probe.search])
  }

  @probes = probes
}

// Takes the searches as far as the pieces that are already stored. Each step waits for a slot and
// then for a piece, so all the searches take theirs together, and their cache misses overlap.
inline fn TailRegistry.match_known(
  self,
  text: [u8],
  edit searches: [Search],
  edit probes: [Probe],
) {
  var count = list_open(@table, text, searches, edit probes)
  while count > 0 {
    var found = 0
    for i in 0..count {
      probe = probes[i]
      address = @table.address(@table.find(probe.hash, _ => true))
      @bytes.prefetch(address - 8)
      @bytes.prefetch(address + 4)
      probes[found] = Probe { ..probe, address }
      found += Int(address != 0)
    }

    count = 0
    for i in 0..found {
      probe = probes[i]
      edit search = searches[probe.search]
      if not @continues(text, search, probe.address) { continue }
      @follow_row(text, edit search, probe.address)
      hash = if search.is_open() { search.hash(text) } else { 0 }
      @table.prefetch(hash)
      probes[count] = Probe { ..probe, hash }
      count += Int(search.is_open())
    }
  }
}

// Makes a probe for each search that isn't finished, and returns how many there are.
inline fn list_open(table: Table, text: [u8], searches: [Search], edit probes: [Probe]) -> Int {
  var count = 0
  for index, search in searches {
    probes[count].search = index
    count += Int(search.is_open())
  }

  for edit probe in probes[..count] {
    probe.hash = searches[probe.search].hash(text)
    table.prefetch(probe.hash)
  }

  count
}

inline fn TailRegistry.finish(edit self, text: [u8], edit search: Search) {
  while search.is_open() {
    hash = search.hash(text)
    slot = @table.find(hash, address => @continues(text, search, address))
    if @table.address(slot) != 0 {
      @follow_row(text, edit search, @table.address(slot))
      continue
    }

    size = min(search.end - search.start, targets.max_piece)
    @bytes.extend(text[search.end - size..search.end])
    address = @bytes.size
    (link, width) = tails.link(search.target)
    @bytes.put_le64(link)
    @bytes.truncate(address + width)
    @table.fill(slot, hash, address)
    search.end -= size
    search.target = targets.piece(address, size)
  }
}

// Whether the piece at this address ends with the search's next label, and leads to its target.
inline fn TailRegistry.continues(self, text: [u8], search: Search, address: Int) -> Bool {
  (link, width) = tails.link(search.target)
  address + width <= @bytes.size
    and words.number_before(@bytes, address + width, width) == link
    and @bytes[address - 1] == text[search.end - 1]
}

// Goes back along a piece's row while its labels are the search's. That can run into the bytes
// before the row, which does no harm, since a target may take any bytes as its labels.
inline fn TailRegistry.follow_row(self, text: [u8], edit search: Search, address: Int) {
  most = min(min(search.end - search.start, address - tails.lead), targets.max_piece)
  size = words.common_suffix(text, search.end, @bytes, address, most)
  search.end -= size
  search.target = targets.piece(address, size)
}
