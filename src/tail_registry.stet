// Stores each distinct tail once. It never forgets one, so the transducer is exactly minimal.
//
// A tail is matched from its end. The state before a known one is either the next along the same
// row, or the last of some other piece, and only those go in the hash table. What's left when
// neither is there becomes a new piece.
import ./digits
import ./hashes { Hasher }
import ./table { Table }
import ./tails { Tails }
import ./targets
import ./words

part proofs/tail_registry

// A cursor's slot is fetched while there are still this many cursors before it.
const lookahead = 16

// How far the tail of the key at `index` has been matched or stored. Its labels from `start` up to
// `end` are still to be put before `target`. `hash` is that of the next piece that it needs.
pub data TailCursor { index: Int, start: Int, end: Int, target: u64, hash: u64 }

// A cursor that's waiting for memory, and the table's entry for its likely next piece.
type Probe { cursor: Int, entry: Int }

// An entry in the table stands for a whole piece. It's twice the piece's address, plus 1 if the
// piece is packed.
inline fn entry_of(piece: u64) -> Int {
  2 * targets.piece_address(piece) + Int(targets.is_packed_piece(piece))
}

inline fn address_in(entry: Int) -> Int { entry >> 1 }

inline fn is_packed_in(entry: Int) -> Bool { (entry & 1) == 1 }

pub type TailRegistry { pub readonly bytes: List<u8>, pub readonly hasher: Hasher, table: Table }
  claim @bytes.size >= tails.lead
  claim every entry: Int {
    if @table.addresses.has(entry) { is_piece_at(@bytes, address_in(entry)) }
  }

// Whether a piece has been written at this address, with a link that leads back from it.
spec fn is_piece_at(written: [u8], address: Int) -> Bool {
  tails.lead < address <= written.size and every pieces: Tails {
    if pieces.begin_with(written) {
      pieces.link_at(address) is some(next) and tails.is_before(next, address)
    }
  }
}

pub spec fn TailCursor.fits(self, text: [u8], written: [u8]) -> Bool {
  8 <= @start <= @end <= text.size and tails.is_before(@target, written.size)
}

// The whole tail, on both sides of the cursor.
pub spec fn TailCursor.tail(self, text: [u8], pieces: Tails) -> [u8] {
  if 0 <= @start <= @end <= text.size { text[@start..@end] + pieces.labels(@target) } else { [] }
}

// Whether this is an earlier cursor, or one that has got further with the same tail.
pub spec fn TailCursor.goes_on_from(self, earlier: TailCursor, text: [u8], written: [u8]) -> Bool {
  @fits(text, written) and @index == earlier.index and every pieces: Tails {
    if pieces.begin_with(written) { @tail(text, pieces) == earlier.tail(text, pieces) }
  }
}

pub fn TailRegistry.new(hasher: Hasher) -> TailRegistry {
  TailRegistry { bytes: List.filled(tails.lead, u8(0)), hasher, table: Table() }
}

pub fn TailRegistry.into_bytes(take self) -> List<u8> { take @bytes }

// Starts at the end of the tail `text[start..end]`, which has at least eight bytes before it.
internal inline fn TailCursor.new(index: Int, text: [u8], start: Int, end: Int) -> TailCursor {
  proved require 8 <= start <= end <= text.size
  claim result.index == index and result.fits(text, [])
  claim every pieces: Tails { result.tail(text, pieces) == text[start..end] } by {
    prove tails.short_row(result.target) == text[result.end..end]
  }

  size = min(end - start, targets.max_short_tail)
  target = targets.short_tail(words.number_before(text, end, size), size)
  TailCursor { index, start, end: end - size, target, hash: 0 }
}

pub inline fn TailCursor.is_open(self) -> Bool { @end > @start }

inline fn TailCursor.rehash(edit self, hasher: Hasher, text: [u8]) {
  @hash = hashes.finish(hasher.add(0, (@target <<% 8) | u64(text[@end - 1])))
}

// Takes open cursors as far as the pieces that are already stored. Each step waits for a slot and
// then for a piece, so all the cursors take theirs together, and their cache misses overlap.
internal simd fn TailRegistry.match_known(self, text: [u8], edit cursors: [TailCursor]) {
  require every cursor in cursors { cursor.end <= text.size }
  proved require every cursor in cursors { cursor.fits(text, @bytes) and cursor.is_open() }
  claim never panics
  claim terminates
  claim every i, cursor in cursors { cursor.goes_on_from((old cursors)[i], text, @bytes) }

  var probes = List.filled_by(cursors.size, cursor => Probe { cursor, entry: 0 })
  for edit cursor in cursors {
    invariant every i, other in cursors {
      other == TailCursor { ..(old cursors)[i], hash: other.hash }
    }

    cursor.rehash(@hasher, text)
    @table.prefetch(cursor.hash)
  }

  var count = cursors.size
  spec var latest_end = text.size
  while count > 0 {
    decreases latest_end
    invariant latest_end >= 0
    invariant are_waiting(probes, 0, count, cursors, latest_end)
    invariant every k, cursor in cursors { cursor.goes_on_from((old cursors)[k], text, @bytes) }

    var found = 0
    for i in 0..count {
      invariant are_sifted(probes, found, i, count, cursors, latest_end)
      invariant every k in 0..found { @table.addresses.has(probes[k].entry) }

      cursor = probes[i].cursor
      entry = @table.guess(cursors[cursor].hash)
      @bytes.prefetch(address_in(entry) - 8)
      @bytes.prefetch(address_in(entry) + 4)
      probes[found] = Probe { cursor, entry }
      found += Int(entry != 0)
    }

    count = 0
    for i in 0..found {
      invariant are_sifted(probes, count, i, found, cursors, latest_end)
      invariant are_waiting(probes, 0, count, cursors, latest_end - 1)
      invariant every k in i..found { @table.addresses.has(probes[k].entry) }
      invariant every k, other in cursors { other.goes_on_from((old cursors)[k], text, @bytes) }

      probe = probes[i]
      edit cursor = cursors[probe.cursor]
      var entry = probe.entry
      if not @continues(text, cursor, entry) {
        // A huge table keeps few bits of each hash, so its guesses are often wrong.
        entry = @table.address(@table.find(cursor.hash, other => @continues(text, cursor, other)))
        if entry == 0 { continue }
      }

      @follow_row(text, edit cursor, entry)
      @table.prefetch(cursor.hash * u64(Int(cursor.is_open())))
      probes[count] = probe
      count += Int(cursor.is_open())
    }

    spec latest_end -= 1
  }
}

// Finishes cursors that have been through `match_known`, so that each has its tail's target.
// The pieces took `known_size` bytes then, and none of those is compared again, which would be a
// cache miss. What's written doesn't depend on how many were known.
internal simd fn TailRegistry.store(
  edit self,
  text: [u8],
  edit cursors: [TailCursor],
  known_size: Size,
) {
  require every cursor in cursors { cursor.end <= text.size }
  proved require every cursor in cursors { cursor.fits(text, @bytes) }
  claim never panics
  claim terminates
  claim @bytes.starts_with(old @bytes) and every cursor in cursors { not cursor.is_open() }
  claim every i, cursor in cursors { cursor.goes_on_from((old cursors)[i], text, @bytes) }

  for cursor in cursors.first_items(lookahead) { @table.prefetch(cursor.hash) }
  for i in 0..cursors.size {
    invariant @bytes.starts_with(old @bytes) and every k in 0..i { not cursors[k].is_open() }

    ahead = cursors[min(i + lookahead, cursors.size - 1)]
    @table.prefetch_with_overflow(ahead.hash)
    text.prefetch(ahead.start)
    @finish(text, edit cursors[i], known_size)
  }
}

inline fn TailRegistry.finish(edit self, text: [u8], edit cursor: TailCursor, known_size: Size) {
  proved require cursor.fits(text, @bytes)
  claim never panics
  claim terminates
  claim not cursor.is_open()
  claim @bytes.starts_with(old @bytes) and cursor.goes_on_from(old cursor, text, @bytes)

  while cursor.is_open() {
    decreases cursor.end
    invariant @bytes.starts_with(old @bytes) and cursor.goes_on_from(old cursor, text, @bytes)

    slot = @table.find(
      cursor.hash,
      entry => address_in(entry) >= known_size and @continues(text, cursor, entry),
    )
    if @table.address(slot) != 0 {
      @follow_row(text, edit cursor, @table.address(slot))
      continue
    }

    size = min(cursor.end - cursor.start, targets.max_piece)
    piece = tails.write_piece(edit @bytes, text, cursor.end, size, cursor.target)
    entry = entry_of(piece)
    prove is_piece_at(@bytes, address_in(entry))
    prove text[cursor.start..cursor.end]
      == text[cursor.start..cursor.end - size] + text[cursor.end - size..cursor.end]
    @table.fill(slot, cursor.hash, entry)
    cursor.end -= size
    cursor.target = piece
    if cursor.is_open() { cursor.rehash(@hasher, text) }
  }
}

// Whether this entry's piece ends with the cursor's next label, and leads to its target.
spec fn TailRegistry.is_next_piece(self, text: [u8], cursor: TailCursor, entry: Int) -> Bool {
  address = address_in(entry)
  last = if is_packed_in(entry) {
    digits.digit_at(@bytes, 2 * address - 1)
  } else {
    @bytes.get(address - 1) else 0
  }

  text.get(cursor.end - 1) == last and tails.has_link(@bytes, address, cursor.target)
}

inline fn TailRegistry.continues(self, text: [u8], cursor: TailCursor, entry: Int) -> Bool {
  claim if result and cursor.fits(text, @bytes) { @is_next_piece(text, cursor, entry) }

  address = address_in(entry)
  last = @bytes[address - 1]
  label = if is_packed_in(entry) { digits.second_in(last) } else { last }
  (link, width) = tails.link(cursor.target)
  address + width <= @bytes.size
    and words.number_before(@bytes, address + width, width) == link
    and label == text[cursor.end - 1]
}

// Goes back along a piece's row while its labels are the cursor's. That can run into the bytes
// before the row, which does no harm, since a target may take any bytes as its labels.
inline fn TailRegistry.follow_row(self, text: [u8], edit cursor: TailCursor, entry: Int) {
  proved require cursor.fits(text, @bytes) and cursor.is_open()
  proved require @table.addresses.has(entry) and @is_next_piece(text, cursor, entry)
  claim never panics
  claim terminates
  claim cursor.goes_on_from(old cursor, text, @bytes) and cursor.end < old cursor.end

  (address, is_packed) = (address_in(entry), is_packed_in(entry))
  most = min(cursor.end - cursor.start, targets.max_piece)
  size = if is_packed {
    digits.common_suffix(text, cursor.end, @bytes, address, min(most, 2 * (address - tails.lead)))
  } else {
    words.common_suffix(text, cursor.end, @bytes, address, min(most, address - tails.lead))
  }

  cursor.end -= size
  cursor.target = targets.piece(address, size, is_packed)
  spec written = Tails { bytes: @bytes, start: 0 }
  spec row = text[cursor.end..cursor.end + size]
  prove written.row(cursor.target) == row
  prove text[cursor.start..cursor.end + size] == text[cursor.start..cursor.end] + row
  prove every pieces: Tails {
    if pieces.begin_with(@bytes) {
      pieces.labels(cursor.target) == row + pieces.labels(old cursor.target)
    }
  } by {
    tails.piece_is_kept(written, pieces, cursor.target, old cursor.target)
    tails.piece_leads_on(pieces, cursor.target, old cursor.target)
  }

  cursor.rehash(@hasher, text)
}
