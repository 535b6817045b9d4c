// Works out a key's distance from a word as the key's bytes arrive.
//
// It fills in the usual table of edits, with a row for each of the key's characters. Only the cells
// near the diagonal can be within a limit, so a character takes the same time whatever the word is.
import ./characters { Character }

pub const most_edits = 2

pub type Limit = Int where 0 <= it <= most_edits

// A count of edits, where `far` stands for any that's beyond every limit.
type Edits = u8 where it <= far

const far: u8 = 3

// The edits that turn some beginnings of the word into a beginning of the key. The middle cell is
// for the one that has as many characters, and each cell's has one more than the cell before.
type Row = [Edits; width]

const width = 2 * most_edits + 1

pub type Query { word: List<Character>, limit: Limit, is_unfinished: Bool }

pub fn Query.new(word: [u8], limit: Limit, is_unfinished: Bool) -> Query {
  Query { word: characters.split(word), limit, is_unfinished }
}

// How a query's word compares with a beginning of a key, which has `size` bytes and `count`
// characters.
pub type Comparison {
  size: Size,
  count: Size,
  row: Row,
  // The least of the row's cells. No later row has a lesser one.
  least: Edits,
  // A swap needs the last character, and the row before it.
  last: Character,
  earlier_row: Row,
  // The distance of a key that ends here.
  distance: Edits,
}

// Compares the word with the empty beginning, which every key has.
pub fn Query.begin(self) -> Comparison {
  Comparison {
    size: 0,
    count: 0,
    row: [far, far, 0, 1, 2],
    least: 0,
    last: 0,
    earlier_row: [far; width],
    distance: u8(min(@word.size, Int(far))),
  }
}

// Takes a comparison on through a longer beginning, as far as its characters are certain. Returns
// false if no key that begins that way is within the limit.
pub inline fn Query.follow(self, edit so_far: Comparison, beginning: [u8]) -> Bool {
  while so_far.size < beginning.size
      and so_far.least <= @limit
      and not characters.may_go_on(beginning, so_far.size) {
    @add_row(edit so_far, beginning)
  }

  so_far.least <= @limit or (@is_unfinished and so_far.distance <= @limit)
}

// Takes a comparison on to the end of a key, and returns its distance if that's within the limit.
pub fn Query.finish(self, begun: Comparison, key: [u8]) -> Limit? {
  var so_far = begun
  while so_far.size < key.size and so_far.least <= @limit { @add_row(edit so_far, key) }
  if so_far.distance <= @limit { Int(so_far.distance) } else { none }
}

// Returns a key's distance, if that's within the limit.
pub fn Query.measure(self, key: [u8]) -> Limit? { @finish(@begin(), key) }

inline fn Query.add_row(self, edit so_far: Comparison, key: [u8]) {
  (character, size) = characters.read(key, so_far.size)
  count = so_far.count + 1
  var row: Row = [far; width], least = far
  for cell in 0..width {
    // The cell's beginning of the word ends with the character at this index.
    index = count + cell - most_edits - 1
    var edits = so_far.row[cell] + u8(Int(@word.get(index) != character))
    if cell + 1 < width { edits = min(edits, so_far.row[cell + 1] + 1) }
    if cell > 0 { edits = min(edits, row[cell - 1] + 1) }
    if @word.get(index - 1) == character and @word.get(index) == so_far.last {
      edits = min(edits, so_far.earlier_row[cell] + 1)
    }

    row[cell] = min(edits, far)
    least = min(least, row[cell])
  }

  whole_word = row.get(@word.size - count + most_edits) else far
  so_far = Comparison {
    size: so_far.size + size,
    count,
    row,
    least,
    last: character,
    earlier_row: so_far.row,
    distance: if @is_unfinished { min(so_far.distance, whole_word) } else { whole_word },
  }
}
