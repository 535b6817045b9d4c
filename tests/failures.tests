// The text that each failure is shown as.
import wordmap { BadState, Builder, WordMap }
import ./samples { animals }

fn text_of<T, E: Shown>(work: fn() -> T fails E) -> Text {
  _ = work() catch failure { return "{failure}" }
  panic("that didn't fail")
}

test "a refused key's failure says whether it's early or repeated" {
  var builder = Builder()
  builder.add("b", 1)
  expect text_of(() => builder.add("a", 2)) == "the key sorts before the last one that was added"
  expect text_of(() => builder.add("b", 2)) == "the key has already been added"
}

test "a failure to open says what's wrong with the bytes" {
  expect text_of(() => WordMap.open(concat(["WORD"]))) == "the bytes aren't a word map"
  expect text_of(() => WordMap.open(concat(["WORDMAP"]))) == "the word map is damaged or incomplete"
  expect text_of(() => WordMap.open(concat(["WORDMAP", [3]])))
    == "the word map has version 3, and only up to 2 can be read"
}

test "a refused search's failure names its limit" {
  map = animals()
  expect text_of(() => map.search("cot", 3)) == "a search's limit has to be 0, 1 or 2, and not 3"
}

test "a malformed state's failure names its address" {
  expect "{BadState { address: 9 }}" == "the word map's state at byte 9 is malformed"
}
