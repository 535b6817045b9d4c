// Reads several scans as one. Only one key from each scan is held at a time.
import ./scan { Scan }
import ./targets { BadState }

// A scan that has the current key, by its position in the list of scans, and its number for the
// key.
pub data Match { source: Size, number: u64 }

// Gives each key that any of its scans has, in byte order, once each.
pub type Union {
  // These two mean something only after `advance` has returned true.
  pub readonly key: List<u8>,
  // There's at least one match, and they're in the order of the scans.
  pub readonly matches: List<Match>,
  scans: List<Scan>,
  // The scans that haven't ended. Each is at a key that the union hasn't given yet.
  waiting: Heap<Size>,
}

// A scan that has already been advanced goes on from its next key.
pub fn Union.new(take scans: List<Scan>) -> Union fails BadState {
  var waiting = Heap<Size>()
  for source in 0..scans.size {
    if scans[source].advance() { waiting.push(source, (a, b) => comes_first(scans, a, b)) }
  }

  Union { key: [], matches: [], scans, waiting }
}

// Moves to the next key, or returns false if there's none. Once it has failed it always does, since
// the scan that failed stays first.
pub fn Union.advance(edit self) -> Bool fails BadState {
  first = @waiting.peek() else return false
  @key.clear()
  @key.extend(@scans[first].key)
  @matches.clear()

  while @waiting.peek() is some(top) and @scans[top].key == @key {
    source = top
    @matches.push(Match { source, number: @scans[source].number })
    if @scans[source].advance() {
      @waiting.replace_first(source, (a, b) => comes_first(@scans, a, b))
    } else {
      @waiting.pop((a, b) => comes_first(@scans, a, b))
    }
  }

  true
}

inline fn comes_first(scans: [Scan], a: Size, b: Size) -> Bool {
  if a < b { not scans[b].key.less(scans[a].key) } else { scans[a].key.less(scans[b].key) }
}
