// Stores each distinct tail once. It never forgets one, so the transducer is exactly minimal.
//
// A tail is matched from its end. The state before a known one is either the next along the same
// row, or the last of some other piece, and only those go in the hash table. What's left when
// neither is there becomes a new piece.
import ./digits
import ./table { Table, mix }
import ./tails
import ./targets
import ./words

// A slot is fetched this many searches before it's needed.
const lookahead = 16

// The tail of the key at `index`, whose labels from `start` up to `end` are still to be put before
// `target`. `hash` is that of the next piece that it needs.
pub data Search { index: Int, start: Int, end: Int, target: u64, hash: u64 }

// A search that's waiting for memory, and the table's entry for its likely next piece.
type Probe { search: Int, entry: Int }

// An entry in the table is twice a piece's address, plus 1 if the piece is packed.
pub type TailRegistry { bytes: List<u8>, table: Table }

pub fn TailRegistry.new() -> TailRegistry {
  TailRegistry { bytes: List.filled(tails.lead, u8(0)), table: Table() }
}

pub fn TailRegistry.into_bytes(take self) -> List<u8> { take @bytes }

// Starts the search for the tail `text[start..end]`, which has at least eight bytes before it.
pub inline fn Search.new(index: Int, text: [u8], start: Int, end: Int) -> Search {
  size = min(end - start, targets.max_short_tail)
  target = targets.short_tail(words.number_before(text, end, size), size)
  Search { index, start, end: end - size, target, hash: 0 }
}

pub inline fn Search.is_open(self) -> Bool { @end > @start }

inline fn Search.rehash(edit self, text: [u8]) {
  @hash = mix(0, (@target <<% 8) | u64(text[@end - 1]))
}

// Takes open searches as far as the pieces that are already stored. Each step waits for a slot and
// then for a piece, so all the searches take theirs together, and their cache misses overlap.
pub simd fn TailRegistry.match_known(self, text: [u8], edit searches: [Search]) {
  require every search in searches { search.end <= text.size }

  var probes = List.filled_by(searches.size, search => Probe { search, entry: 0 })
  for edit search in searches {
    search.rehash(text)
    @table.prefetch(search.hash)
  }

  var count = searches.size
  while count > 0 {
    var found = 0
    for i in 0..count {
      search = probes[i].search
      entry = @table.guess(searches[search].hash)
      @bytes.prefetch((entry >> 1) - 8)
      @bytes.prefetch((entry >> 1) + 4)
      probes[found] = Probe { search, entry }
      found += Int(entry != 0)
    }

    count = 0
    for i in 0..found {
      probe = probes[i]
      edit search = searches[probe.search]
      if not @continues(text, search, probe.entry) { continue }
      @follow_row(text, edit search, probe.entry)
      @table.prefetch(search.hash * u64(Int(search.is_open())))
      probes[count] = probe
      count += Int(search.is_open())
    }
  }
}

// Finishes searches that have been through `match_known`, so that each has its tail's target.
// What's written doesn't depend on how many pieces were known then.
pub simd fn TailRegistry.store(edit self, text: [u8], edit searches: [Search]) {
  require every search in searches { search.end <= text.size }

  for search in searches.first_items(lookahead) { @table.prefetch(search.hash) }
  for i in 0..searches.size {
    ahead = searches[min(i + lookahead, searches.size - 1)]
    @table.prefetch_with_overflow(ahead.hash)
    text.prefetch(ahead.start)
    @finish(text, edit searches[i])
  }
}

inline fn TailRegistry.finish(edit self, text: [u8], edit search: Search) {
  while search.is_open() {
    slot = @table.find(search.hash, entry => @continues(text, search, entry))
    if @table.address(slot) != 0 {
      @follow_row(text, edit search, @table.address(slot))
      continue
    }

    size = min(search.end - search.start, targets.max_piece)
    piece = tails.write_piece(edit @bytes, text, search.end, size, search.target)
    entry = 2 * targets.piece_address(piece) + Int(targets.is_packed_piece(piece))
    @table.fill(slot, search.hash, entry)
    search.end -= size
    search.target = piece
    if search.is_open() { search.rehash(text) }
  }
}

// Whether this entry's piece ends with the search's next label, and leads to its target.
inline fn TailRegistry.continues(self, text: [u8], search: Search, entry: Int) -> Bool {
  address = entry >> 1
  last = @bytes[address - 1]
  label = if (entry & 1) == 1 { digits.second_in(last) } else { last }
  (link, width) = tails.link(search.target)
  address + width <= @bytes.size
    and words.number_before(@bytes, address + width, width) == link
    and label == text[search.end - 1]
}

// Goes back along a piece's row while its labels are the search's. That can run into the bytes
// before the row, which does no harm, since a target may take any bytes as its labels.
inline fn TailRegistry.follow_row(self, text: [u8], edit search: Search, entry: Int) {
  (address, is_packed) = (entry >> 1, (entry & 1) == 1)
  most = min(search.end - search.start, targets.max_piece)
  size = if is_packed {
    digits.common_suffix(text, search.end, @bytes, address, min(most, 2 * (address - tails.lead)))
  } else {
    words.common_suffix(text, search.end, @bytes, address, min(most, address - tails.lead))
  }

  search.end -= size
  search.target = targets.piece(address, size, is_packed)
  search.rehash(text)
}
