// Makes up sorted terms, with numbers that rise as the offsets in a file do.
import random

// An `index` is mostly words and pairs of words, with a tenth URLs and a tenth random ids. So is
// `letters`, but its words are random letters, and none is more common than another. The keys of
// `binary` are 12 random bytes, and their numbers are random too.
pub type Shape = index | letters | binary

// No term has this number.
pub const absent = u64.max_value()

const onsets: List<Text> = [
  "t", "n", "s", "r", "l", "d", "c", "m", "p", "b", "g", "f", "h", "v", "w", "k", "st", "ch", "tr",
  "pr", "sh", "j", "qu", "z",
]

const vowels: List<Text> = ["e", "a", "i", "o", "u", "er", "an", "in", "on", "ea", "al", "ou", "y"]
const endings: List<Text> = ["", "s", "ed", "ing", "er", "ly", "ers", "ness", "ation", "able"]
const domains: List<Text> = ["com", "org", "net", "io", "co.uk"]
const page_endings: List<Text> = ["", ".html", "/", ".php"]

// Keys that are packed together, so that fetching one adds little to the times.
pub type Terms {
  pub readonly bytes: List<u8> = [],
  ends: List<Size> = [0],
  pub readonly numbers: List<u64> = [],
}

pub fn Terms.new() -> Terms { Terms {} }

pub fn Terms.size(self) -> Size { @numbers.size }

pub fn Terms.key(self, index: Int) -> [u8] { @bytes[@ends[index]..@ends[index + 1]] }

pub fn Terms.push(edit self, key: [u8], number: u64) {
  @bytes.extend(key)
  @ends.push(@bytes.size)
  @numbers.push(number)
}

// The keys have to be in order.
pub fn Terms.has(self, key: [u8]) -> Bool {
  var low = 0, high = @size()
  while low < high {
    middle = (low + high) / 2
    if @key(middle) < key { low = middle + 1 } else { high = middle }
  }

  low < @size() and @key(low) == key
}

// Picks early items more often than late ones.
fn common(items: [Text], edit rng: random.Rng) -> Str {
  items[rng.below(1 + rng.below(items.size))]
}

fn new_word(shape: Shape, edit rng: random.Rng) -> Text {
  var word = ""
  if shape is :letters {
    for _ in 0..rng.between(3, 12) { word.add("{Char(u8(rng.between('a', 'z')))}") }
    return word
  }

  for _ in 0..rng.between(1, 4) {
    word.add(common(onsets, edit rng))
    word.add(common(vowels, edit rng))
  }

  word + common(endings, edit rng)
}

// The words of an index follow Zipf's law.
fn known_word(shape: Shape, words: [Text], edit rng: random.Rng) -> Str {
  from words

  if shape is :letters { return words[rng.below(words.size)] }
  words[F64(words.size).pow(rng.float()).to_int_clamped(1, words.size) - 1]
}

fn url(shape: Shape, words: [Text], edit rng: random.Rng) -> Text {
  var text = "https://www.{known_word(shape, words, edit rng)}.{common(domains, edit rng)}"
  size = rng.between(50, 85)
  while text.size < size { text.add("/{known_word(shape, words, edit rng)}") }
  text.add(
    if rng.below(3) == 0 { "?id={rng.below(1_000_000)}" } else { common(page_endings, edit rng) }
  )
  text
}

// Adds `count` different keys of an allowed size.
fn draw(edit keys: Set<List<u8>>, count: Size, least: Size, most: Size, next: fn() -> Text) {
  end = keys.size + count
  while keys.size < end {
    key = next()
    if least <= key.size <= most { keys.add(key.into_bytes()) }
  }
}

fn unsorted_keys(shape: Shape, count: Size, edit rng: random.Rng) -> List<List<u8>> {
  var keys = Set<List<u8>>()
  if shape is :binary {
    while keys.size < count { keys.add(rng.bytes(12)) }
    return keys.keys()
  }

  words = List.filled_by(1000 + count / 30, _ => new_word(shape, edit rng))
  draw(edit keys, count / 10, 32, 32, () => rng.next().hex(16) + rng.next().hex(16))
  draw(edit keys, count / 10, 50, 100, () => url(shape, words, edit rng))
  draw(edit keys, count / 4, 3, 30, () => new_word(shape, edit rng))
  draw(edit keys, count - keys.size, 3, 30, () => {
    first = known_word(shape, words, edit rng)
    "{first} {known_word(shape, words, edit rng)}"
  })

  keys.keys()
}

pub fn made_up(shape: Shape, count: Size, edit rng: random.Rng) -> Terms {
  var keys = unsorted_keys(shape, count, edit rng)
  keys.sort_by(key => key[..])

  var terms = Terms {}, offset = u64(0)
  for key in keys {
    terms.push(key, if shape is :binary { rng.next() >> 1 } else { offset })
    most = if rng.below(1000) == 0 { 1 << 30 } else if rng.below(20) == 0 { 5000 } else { 100 }
    offset += u64(rng.between(1, most))
  }

  terms
}
