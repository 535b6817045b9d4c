// Works out a key's distance from a word as the key's bytes arrive.
//
// It fills in the usual table of edits, with a row for each of the key's characters. Only the cells
// near the diagonal can be within a limit, so a character takes the same time whatever the word is.
import ./characters { Character, all_from }
import ./distance as distances

part proofs/query

pub const most_edits = 2

pub type Limit = Int where 0 <= it <= most_edits

// A count of edits, where `far` stands for any that's beyond every limit.
type Edits = u8 where it <= far

const far: u8 = 3

// The edits that turn some beginnings of the word into a beginning of the key. The middle cell is
// for the one that has as many characters, and each cell's has one more than the cell before.
type Row = [Edits; width]

const width = 2 * most_edits + 1

pub type Query { word: List<Character>, limit: Limit, is_unfinished: Bool }

// A key's true distance from the word, if that's within the limit.
pub spec fn Query.distance_to(self, key: [u8]) -> Int? {
  opaque
  distance = distances.up_to(@letters(), all_from(key, 0), all_from(key, 0).size, @is_unfinished)
  if distance <= @limit { distance } else { none }
}

pub fn Query.new(word: [u8], limit: Limit, is_unfinished: Bool) -> Query {
  claim never panics
  claim terminates
  claim every key: List<u8> {
    distance = distances.between(word, key, is_unfinished)
    result.distance_to(key) == if distance <= limit { some(distance) } else { none }
  }

  Query { word: characters.split(word), limit, is_unfinished }
}

// How a query's word compares with a beginning of a key, which has `size` bytes and `count`
// characters.
pub type Comparison {
  size: Size,
  count: Size,
  row: Row,
  // The least of the row's cells. No later row has a lesser one.
  least: Edits,
  // A swap needs the last character, and the row before it.
  last: Character,
  earlier_row: Row,
  // The distance of a key that ends here.
  distance: Edits,
}

// Whether a comparison is right for every key that has this beginning.
pub spec fn Query.has_compared(self, so_far: Comparison, beginning: [u8]) -> Bool {
  opaque
  so_far.count <= so_far.size <= beginning.size and every key: List<u8> {
    if key.starts_with(beginning) { @is_right(so_far, key) }
  }
}

pub proof fn still_compared(query: Query, so_far: Comparison, beginning: [u8], longer: [u8]) {
  require query.has_compared(so_far, beginning), longer.starts_with(beginning)
  claim query.has_compared(so_far, longer)
}

// Compares the word with the empty beginning, which every key has.
pub fn Query.begin(self) -> Comparison {
  claim never panics
  claim @has_compared(result, [])

  Comparison {
    size: 0,
    count: 0,
    row: [far, far, 0, 1, 2],
    least: 0,
    last: 0,
    earlier_row: [far; width],
    distance: u8(min(@word.size, Int(far))),
  }
}

// Takes a comparison on through a longer beginning, as far as its characters are certain. Returns
// false if no key that begins that way is within the limit.
internal inline fn Query.follow(self, edit so_far: Comparison, beginning: [u8]) -> Bool {
  proved require @has_compared(so_far, beginning)
  claim never panics
  claim terminates
  claim @has_compared(so_far, beginning)
  claim every key: List<u8> {
    if not result and key.starts_with(beginning) { @distance_to(key) is none }
  } by {
    if not result and key.starts_with(beginning) { is_final(self, so_far, key) }
  }

  while so_far.size < beginning.size
      and so_far.least <= @limit
      and not characters.may_go_on(beginning, so_far.size) {
    decreases beginning.size - so_far.size

    @add_row(edit so_far, beginning)
  }

  so_far.least <= @limit or (@is_unfinished and so_far.distance <= @limit)
}

// Takes a comparison on to the end of a key, and returns its distance if that's within the limit.
internal fn Query.finish(self, begun: Comparison, key: [u8]) -> Limit? {
  proved require @has_compared(begun, key)
  claim never panics
  claim terminates
  claim result == @distance_to(key)

  var so_far = begun
  while so_far.size < key.size and so_far.least <= @limit {
    decreases key.size - so_far.size

    @add_row(edit so_far, key)
  }

  proof is_final(self, so_far, key)
  if so_far.distance <= @limit { Int(so_far.distance) } else { none }
}

// Returns a key's distance, if that's within the limit.
pub fn Query.measure(self, key: [u8]) -> Limit? {
  claim never panics
  claim terminates
  claim result == @distance_to(key)

  @finish(@begin(), key)
}

inline fn Query.add_row(self, edit so_far: Comparison, beginning: [u8]) {
  proved require so_far.count <= so_far.size < beginning.size
  claim never panics
  claim so_far.count <= so_far.size and old so_far.size < so_far.size <= beginning.size
  claim every key: List<u8> {
    if @is_right(old so_far, key) and characters.are_alike(beginning, key, old so_far.size) {
      @is_right(so_far, key)
    }
  } by {
    if @is_right(old so_far, key) and characters.are_alike(beginning, key, old so_far.size) {
      row_follows(self, old so_far, so_far, key)
    }
  }

  (character, size) = characters.read(beginning, so_far.size)
  count = so_far.count + 1
  var row: Row = [far; width], least = far
  for cell in 0..width {
    row[cell] = @next_cell(so_far, character, row, cell)
    least = min(least, row[cell])
  }

  whole_word = row.get(@word.size - count + most_edits) else far
  so_far = Comparison {
    size: so_far.size + size,
    count,
    row,
    least,
    last: character,
    earlier_row: so_far.row,
    distance: if @is_unfinished { min(so_far.distance, whole_word) } else { whole_word },
  }
}

// Works out a cell of the row for the key's next character, from the cells before it in that row.
inline fn Query.next_cell(
  self,
  so_far: Comparison,
  character: Character,
  row: Row,
  cell: Int,
) -> Edits {
  require 0 <= cell < width

  // The cell's beginning of the word ends with the character at this index.
  index = so_far.count + cell - most_edits
  var edits = so_far.row[cell] + u8(Int(@word.get(index) != character))
  if cell + 1 < width { edits = min(edits, so_far.row[cell + 1] + 1) }
  if cell > 0 { edits = min(edits, row[cell - 1] + 1) }
  if @word.get(index - 1) == character and @word.get(index) == so_far.last {
    edits = min(edits, so_far.earlier_row[cell] + 1)
  }

  min(edits, far)
}
