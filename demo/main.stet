// A tiny search engine's term index. Each batch of text gets a map from its words to where they
// first appear, and then the maps are merged into one.
import wordmap { Builder, WordMap, merge }

const first_batch = "she walks and he walked while they talk"
const second_batch = "he talks and she talked while they walk"

// `start` is where the text begins in the whole collection.
fn index(text: Str, start: u64) -> WordMap {
  var terms = List<(Str, u64)>(), offset = start
  for word in text.split(' ') {
    terms.push((word, offset))
    offset += u64(word.size + 1)
  }

  terms.sort()
  var builder = Builder()
  for (word, at) in terms {
    // A repeated word is refused, which keeps its first offset.
    builder.add(word, at) catch :duplicate {}
  }

  builder.finish()
}

fn main() {
  first = index(first_batch, 0)
  second = index(second_batch, u64(first_batch.size + 1))

  // A word's matches are in the order of the scans, so this keeps its earliest offset.
  merged = merge([first.scan(), second.scan()], (_, matches) => matches[0].number)

  // A map is just its bytes, which could have been saved to a file and read back.
  map = WordMap.open(merged.bytes)
  Console.print("{map.size} terms in {map.bytes.size} bytes")

  for term in ["walked", "ran"] {
    match map.get(term) {
      some(offset) => Console.print("{term} is at {offset}")
      none => Console.print("{term} isn't there")
    }
  }

  for entry in map.starting_with("talk") {
    Console.print("talk*: {entry.key.utf8_lossy()} at {entry.number}")
  }

  for entry in map.range(:including("b"), :excluding("t")) {
    Console.print("from b to t: {entry.key.utf8_lossy()} at {entry.number}")
  }
}
