// Stores each distinct tail once. It never forgets one, so the transducer is exactly minimal.
//
// A tail is matched from its end. The state before a known one is either the next along the same
// row, or the last of some other piece, and only those go in the hash table. What's left when
// neither is there becomes a new piece.
import ./digits
import ./hashes { Hasher }
import ./table { Table }
import ./tails { Tails }
import ./targets
import ./words

part proofs/tail_registry

// A slot is fetched this many searches before it's needed.
const lookahead = 16

// The tail of the key at `index`, whose labels from `start` up to `end` are still to be put before
// `target`. `hash` is that of the next piece that it needs.
pub data Search { index: Int, start: Int, end: Int, target: u64, hash: u64 }

// A search that's waiting for memory, and the table's entry for its likely next piece.
type Probe { search: Int, entry: Int }

// An entry in the table is twice a piece's address, plus 1 if the piece is packed.
pub type TailRegistry { pub readonly bytes: List<u8>, pub readonly hasher: Hasher, table: Table }
  claim @bytes.size >= tails.lead
  claim every entry: Int {
    if @table.addresses.has(entry) { is_piece_at(@bytes, entry >> 1) }
  }

// Whether a piece has been written at this address, with a link that leads back from it.
spec fn is_piece_at(written: [u8], address: Int) -> Bool {
  tails.lead < address <= written.size and every pieces: Tails {
    if pieces.begin_with(written) {
      pieces.link_at(address) is some(next) and tails.is_before(next, address)
    }
  }
}

pub spec fn Search.fits(self, text: [u8], written: [u8]) -> Bool {
  8 <= @start <= @end <= text.size and tails.is_before(@target, written.size)
}

// The whole tail that's being searched for.
pub spec fn Search.tail(self, text: [u8], pieces: Tails) -> [u8] {
  if 0 <= @start <= @end <= text.size { text[@start..@end] + pieces.labels(@target) } else { [] }
}

// Whether this is an earlier search, or one that has got further with the same tail.
pub spec fn Search.goes_on_from(self, earlier: Search, text: [u8], written: [u8]) -> Bool {
  @fits(text, written) and @index == earlier.index and every pieces: Tails {
    if pieces.begin_with(written) { @tail(text, pieces) == earlier.tail(text, pieces) }
  }
}

pub fn TailRegistry.new(hasher: Hasher) -> TailRegistry {
  TailRegistry { bytes: List.filled(tails.lead, u8(0)), hasher, table: Table() }
}

pub fn TailRegistry.into_bytes(take self) -> List<u8> { take @bytes }

// Starts the search for the tail `text[start..end]`, which has at least eight bytes before it.
internal inline fn Search.new(index: Int, text: [u8], start: Int, end: Int) -> Search {
  proved require 8 <= start <= end <= text.size
  claim result.index == index and result.fits(text, [])
  claim every pieces: Tails { result.tail(text, pieces) == text[start..end] } by {
    prove tails.short_row(result.target) == text[result.end..end]
  }

  size = min(end - start, targets.max_short_tail)
  target = targets.short_tail(words.number_before(text, end, size), size)
  Search { index, start, end: end - size, target, hash: 0 }
}

pub inline fn Search.is_open(self) -> Bool { @end > @start }

inline fn Search.rehash(edit self, hasher: Hasher, text: [u8]) {
  @hash = hashes.finish(hasher.add(0, (@target <<% 8) | u64(text[@end - 1])))
}

// Takes open searches as far as the pieces that are already stored. Each step waits for a slot and
// then for a piece, so all the searches take theirs together, and their cache misses overlap.
internal simd fn TailRegistry.match_known(self, text: [u8], edit searches: [Search]) {
  require every search in searches { search.end <= text.size }
  proved require every search in searches { search.fits(text, @bytes) and search.is_open() }
  claim never panics
  claim terminates
  claim every i, search in searches { search.goes_on_from((old searches)[i], text, @bytes) }

  var probes = List.filled_by(searches.size, search => Probe { search, entry: 0 })
  for edit search in searches {
    invariant every i, other in searches {
      other == Search { ..(old searches)[i], hash: other.hash }
    }

    search.rehash(@hasher, text)
    @table.prefetch(search.hash)
  }

  var count = searches.size
  spec var latest_end = text.size
  while count > 0 {
    decreases latest_end
    invariant latest_end >= 0
    invariant are_waiting(probes, 0, count, searches, latest_end)
    invariant every k, search in searches { search.goes_on_from((old searches)[k], text, @bytes) }

    var found = 0
    for i in 0..count {
      invariant are_sifted(probes, found, i, count, searches, latest_end)
      invariant every k in 0..found { @table.addresses.has(probes[k].entry) }

      search = probes[i].search
      entry = @table.guess(searches[search].hash)
      @bytes.prefetch((entry >> 1) - 8)
      @bytes.prefetch((entry >> 1) + 4)
      probes[found] = Probe { search, entry }
      found += Int(entry != 0)
    }

    count = 0
    for i in 0..found {
      invariant are_sifted(probes, count, i, found, searches, latest_end)
      invariant are_waiting(probes, 0, count, searches, latest_end - 1)
      invariant every k in i..found { @table.addresses.has(probes[k].entry) }
      invariant every k, other in searches { other.goes_on_from((old searches)[k], text, @bytes) }

      probe = probes[i]
      edit search = searches[probe.search]
      var entry = probe.entry
      if not @continues(text, search, entry) {
        // A huge table keeps few bits of each hash, so its guesses are often wrong.
        entry = @table.address(@table.find(search.hash, other => @continues(text, search, other)))
        if entry == 0 { continue }
      }

      @follow_row(text, edit search, entry)
      @table.prefetch(search.hash * u64(Int(search.is_open())))
      probes[count] = probe
      count += Int(search.is_open())
    }

    spec latest_end -= 1
  }
}

// Finishes searches that have been through `match_known`, so that each has its tail's target.
// The pieces took `known_size` bytes then, and none of those is compared again, which would be a
// cache miss. What's written doesn't depend on how many were known.
internal simd fn TailRegistry.store(
  edit self,
  text: [u8],
  edit searches: [Search],
  known_size: Size,
) {
  require every search in searches { search.end <= text.size }
  proved require every search in searches { search.fits(text, @bytes) }
  claim never panics
  claim terminates
  claim @bytes.starts_with(old @bytes) and every search in searches { not search.is_open() }
  claim every i, search in searches { search.goes_on_from((old searches)[i], text, @bytes) }

  for search in searches.first_items(lookahead) { @table.prefetch(search.hash) }
  for i in 0..searches.size {
    invariant @bytes.starts_with(old @bytes) and every k in 0..i { not searches[k].is_open() }

    ahead = searches[min(i + lookahead, searches.size - 1)]
    @table.prefetch_with_overflow(ahead.hash)
    text.prefetch(ahead.start)
    @finish(text, edit searches[i], known_size)
  }
}

inline fn TailRegistry.finish(edit self, text: [u8], edit search: Search, known_size: Size) {
  proved require search.fits(text, @bytes)
  claim never panics
  claim terminates
  claim not search.is_open()
  claim @bytes.starts_with(old @bytes) and search.goes_on_from(old search, text, @bytes)

  while search.is_open() {
    decreases search.end
    invariant @bytes.starts_with(old @bytes) and search.goes_on_from(old search, text, @bytes)

    slot = @table.find(
      search.hash,
      entry => (entry >> 1) >= known_size and @continues(text, search, entry),
    )
    if @table.address(slot) != 0 {
      @follow_row(text, edit search, @table.address(slot))
      continue
    }

    size = min(search.end - search.start, targets.max_piece)
    piece = tails.write_piece(edit @bytes, text, search.end, size, search.target)
    entry = 2 * targets.piece_address(piece) + Int(targets.is_packed_piece(piece))
    prove is_piece_at(@bytes, entry >> 1)
    prove text[search.start..search.end]
      == text[search.start..search.end - size] + text[search.end - size..search.end]
    @table.fill(slot, search.hash, entry)
    search.end -= size
    search.target = piece
    if search.is_open() { search.rehash(@hasher, text) }
  }
}

// Whether this entry's piece ends with the search's next label, and leads to its target.
spec fn TailRegistry.is_next_piece(self, text: [u8], search: Search, entry: Int) -> Bool {
  address = entry >> 1
  last = if (entry & 1) == 1 {
    digits.digit_at(@bytes, 2 * address - 1)
  } else {
    @bytes.get(address - 1) else 0
  }

  text.get(search.end - 1) == last and tails.has_link(@bytes, address, search.target)
}

inline fn TailRegistry.continues(self, text: [u8], search: Search, entry: Int) -> Bool {
  claim if result and search.fits(text, @bytes) { @is_next_piece(text, search, entry) }

  address = entry >> 1
  last = @bytes[address - 1]
  label = if (entry & 1) == 1 { digits.second_in(last) } else { last }
  (link, width) = tails.link(search.target)
  address + width <= @bytes.size
    and words.number_before(@bytes, address + width, width) == link
    and label == text[search.end - 1]
}

// Goes back along a piece's row while its labels are the search's. That can run into the bytes
// before the row, which does no harm, since a target may take any bytes as its labels.
inline fn TailRegistry.follow_row(self, text: [u8], edit search: Search, entry: Int) {
  proved require search.fits(text, @bytes) and search.is_open()
  proved require @table.addresses.has(entry) and @is_next_piece(text, search, entry)
  claim never panics
  claim terminates
  claim search.goes_on_from(old search, text, @bytes) and search.end < old search.end

  (address, is_packed) = (entry >> 1, (entry & 1) == 1)
  most = min(search.end - search.start, targets.max_piece)
  size = if is_packed {
    digits.common_suffix(text, search.end, @bytes, address, min(most, 2 * (address - tails.lead)))
  } else {
    words.common_suffix(text, search.end, @bytes, address, min(most, address - tails.lead))
  }

  search.end -= size
  search.target = targets.piece(address, size, is_packed)
  spec written = Tails { bytes: @bytes, start: 0 }
  spec row = text[search.end..search.end + size]
  prove written.row(search.target) == row
  prove text[search.start..search.end + size] == text[search.start..search.end] + row
  prove every pieces: Tails {
    if pieces.begin_with(@bytes) {
      pieces.labels(search.target) == row + pieces.labels(old search.target)
    }
  } by {
    tails.piece_is_kept(written, pieces, search.target, old search.target)
    tails.piece_leads_on(pieces, search.target, old search.target)
  }

  search.rehash(@hasher, text)
}
