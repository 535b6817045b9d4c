// Rules about several calls, in a caller's terms. They follow from the claims in src/, and fail if
// one of those is weakened, or if a term that it's stated in loses its meaning.
import ./src/distance as distances
import ./wordmap { BadLimit, BadState, Bound, Builder, Scan, Union, WordMap, merge }

pub fn a_key_keeps_its_number(take builder: Builder, key: [u8], number: u64, other: [u8]) -> Bool
    fails BadState {
  claim if succeeds { result }

  builder.add(key, number) catch _ { return true }
  builder.add(other, 0) catch _ {}
  builder.finish().get(key) == number
}

pub fn no_key_is_invented(key: [u8], number: u64, other: [u8]) -> Bool fails BadState {
  claim if succeeds { result }

  var builder = Builder()
  builder.add(key, number) catch _ { return false }
  builder.finish().has(other) == (other == key)
}

pub fn a_finished_map_opens(take builder: Builder) -> Bool {
  claim result

  map = builder.finish()
  opened = WordMap.open(map.bytes) catch _ { return false }
  opened == map
}

pub fn a_range_rises_inside_its_bounds(map: WordMap, low: [u8], high: [u8]) -> Bool fails BadState {
  claim never panics
  claim terminates
  claim if succeeds { result }

  var scan = map.range(:including(low), :excluding(high))
  if not scan.advance() { return not scan.advance() }
  first = copy scan.key
  if first < low or high <= first { return false }
  not scan.advance() or (first < scan.key and scan.key < high)
}

pub fn a_scan_finds_what_was_added(take builder: Builder, key: [u8], number: u64) -> Bool
    fails BadState {
  claim if succeeds { result }

  builder.add(key, number) catch _ { return true }
  map = builder.finish()
  var scan = map.range(:including(key))
  scan.advance() and scan.key == key and scan.number == number
}

pub fn a_failed_scan_goes_on_failing(edit scan: Scan) -> Bool {
  claim result

  _ = scan.advance() catch _ {
    _ = scan.advance() catch _ { return true }
    return false
  }

  true
}

// Counts the keys that a scan gives to a caller who goes on after any failure or end.
fn keys_given(take scan: Scan, steps: Size) -> Int {
  claim result <= (old scan).most_left()

  var given = 0
  for _ in 0..steps {
    invariant given + scan.most_left() == (old scan).most_left()

    has_key = scan.advance() catch _ { false }
    if has_key { given += 1 }
  }

  given
}

pub fn no_scan_passes_its_maps_size(
  map: WordMap,
  low: Bound,
  high: Bound,
  prefix: [u8],
  steps: Size,
) -> Bool {
  claim result

  whole = keys_given(map.scan(), steps)
  in_range = keys_given(map.range(low, high), steps) catch _ { 0 }
  with_prefix = keys_given(map.starting_with(prefix), steps) catch _ { 0 }
  whole <= map.size and in_range <= map.size and with_prefix <= map.size
}

pub fn a_union_rises(edit union: Union) -> Bool fails BadState {
  claim if succeeds { result }

  if not union.advance() { return true }
  first = copy union.key
  not union.advance() or first < union.key
}

pub fn a_merge_invents_no_key(take a: Builder, take b: Builder, key: [u8]) -> Bool fails BadState {
  claim if succeeds { result }

  (first, second) = (a.finish(), b.finish())
  merged = merge([first.scan(), second.scan()], (_, matches) => matches.last()?.number)
  not merged.has(key) or first.has(key) or second.has(key)
}

pub fn a_search_gives_only_near_keys(
  map: WordMap,
  word: [u8],
  limit: Int,
  is_unfinished: Bool,
) -> List<(List<u8>, Int)> fails BadLimit | BadState {
  claim never panics
  claim terminates
  claim if succeeds {
    every (key, distance) in result {
      distance == distances.between(word, key, is_unfinished) and distance <= limit
    }
  }

  claim if succeeds and result.size == 2 { result[0].0 < result[1].0 }

  var search = map.search(word, limit, is_unfinished)
  if not search.advance() { return [] }
  first = (copy search.key, search.distance)
  if not search.advance() { return [first] }
  [first, (search.key, search.distance)]
}

// The key is the first that's found, unless an earlier one is near too.
pub fn a_search_finds_what_is_near(
  take builder: Builder,
  key: [u8],
  number: u64,
  word: [u8],
  limit: Int,
  is_unfinished: Bool,
) -> Bool fails BadLimit | BadState {
  claim if succeeds and distances.between(word, key, is_unfinished) <= limit { result }

  builder.add(key, number) catch _ { return true }
  map = builder.finish()
  var search = map.search(word, limit, is_unfinished)
  search.advance() and (search.key < key or (search.key == key and search.number == number))
}

pub fn a_search_invents_no_key(
  take builder: Builder,
  word: [u8],
  limit: Int,
  is_unfinished: Bool,
) -> Bool fails BadLimit | BadState {
  claim if succeeds { result }

  map = builder.finish()
  var search = map.search(word, limit, is_unfinished)
  not search.advance() or map.get(search.key) == search.number
}

pub fn no_search_passes_its_maps_size(
  map: WordMap,
  word: [u8],
  limit: Int,
  is_unfinished: Bool,
  steps: Size,
) -> Bool fails BadLimit {
  claim if succeeds { result }

  keys_given(map.search(word, limit, is_unfinished), steps) <= map.size
}

// The key comes first, unless another lies between it and the one that's skipped to.
pub fn a_skip_loses_no_key(take builder: Builder, key: [u8], number: u64, target: [u8]) -> Bool
    fails BadState {
  claim if succeeds and not key.less(target) { result }

  builder.add(key, number) catch _ { return true }
  map = builder.finish()
  var scan = map.scan()
  scan.skip_to(target)
  scan.advance()
    and map.get(scan.key) == scan.number
    and (target <= scan.key < key or (scan.key == key and scan.number == number))
}

pub fn a_skip_never_goes_back(edit scan: Scan, first: [u8], second: [u8]) -> Bool fails BadState {
  claim never panics
  claim terminates
  claim if succeeds { result }

  has_key = scan.advance()
  last = copy scan.key
  scan.skip_to(first)
  scan.skip_to(second)
  not scan.advance() or (has_key and last < scan.key and first <= scan.key and second <= scan.key)
}

pub fn a_skip_stays_in_its_range(map: WordMap, low: [u8], high: [u8], target: [u8]) -> Bool
    fails BadState {
  claim if succeeds { result }

  var scan = map.range(:including(low), :excluding(high))
  scan.skip_to(target)
  not scan.advance() or low <= scan.key < high
}

pub fn a_skip_mends_no_failure(edit scan: Scan, target: [u8]) -> Bool {
  claim result

  _ = scan.advance() catch _ {
    scan.skip_to(target) catch _ {}
    _ = scan.advance() catch _ { return true }
    return false
  }

  true
}

pub fn catching_up_finds_just_the_common_keys(take builder: Builder, keys: [List<u8>]) -> Bool
    fails BadState {
  require every i in 1..keys.size { not keys[i].less(keys[i - 1]) }
  claim if succeeds { result }

  map = builder.finish()
  spec whole = map.scan()
  var scan = map.scan()
  for i, key in keys {
    invariant not scan.is_old() and every later: List<u8> {
      (i > 0 and later.less(keys[i - 1])) or scan.number_at(later) == whole.number_at(later)
    }

    found = if scan.catch_up_to(key) and scan.key == key { some(scan.number) } else { none }
    if found != map.get(key) { return false }
  }

  true
}

pub fn catching_up_stays_on_a_key(edit scan: Scan, skipped: [u8], target: [u8]) -> Bool
    fails BadState {
  claim if succeeds { result }

  if not scan.advance() or scan.key < target { return true }
  given = (copy scan.key, scan.number, scan.distance)
  scan.skip_to(skipped)
  is_on_key = scan.catch_up_to(target) catch _ { false }
  is_on_key and (scan.key, scan.number, scan.distance) == given
}

pub fn catching_up_undoes_no_end(edit scan: Scan, target: [u8]) -> Bool fails BadState {
  claim if succeeds { result }

  scan.advance() or not scan.catch_up_to(target)
}

pub fn catching_up_mends_no_failure(edit scan: Scan, skipped: [u8], target: [u8]) -> Bool {
  claim result

  {
    _ = scan.advance()
    scan.skip_to(skipped)
  } catch _ {
    _ = scan.catch_up_to(target) catch _ { return true }
    return false
  }

  true
}

pub fn no_built_key_is_too_long_for_its_map(take builder: Builder, key: [u8]) -> Bool
    fails BadState {
  claim if succeeds { result }

  map = builder.finish()
  not map.has(key) or key.size <= 2 * map.bytes.size
}

// Returns the size of the longest key that a scan stands on, for a caller who steps, skips and
// catches up in any order, and goes on after any failure or end. A move with no key is a step.
fn longest_given(take scan: Scan, moves: [(List<u8>, Bool)?]) -> Int {
  claim result <= (old scan).longest_key()

  var longest = 0
  for move in moves {
    invariant scan.longest_key() == (old scan).longest_key() and longest <= scan.longest_key()

    has_key = {
      match move {
        none => scan.advance()
        some((key, true)) => scan.catch_up_to(key)
        some((key, false)) => {
          scan.skip_to(key)
          false
        }
      }
    } catch _ {
      false
    }

    if has_key { longest = max(longest, scan.key.size) }
  }

  longest
}

pub fn no_bytes_give_a_key_over_twice_as_long(
  map: WordMap,
  low: Bound,
  high: Bound,
  word: [u8],
  limit: Int,
  is_unfinished: Bool,
  moves: [(List<u8>, Bool)?],
) -> Bool {
  claim result

  whole = longest_given(map.scan(), moves)
  in_range = longest_given(map.range(low, high), moves) catch _ { 0 }
  with_prefix = longest_given(map.starting_with(word), moves) catch _ { 0 }
  near = longest_given(map.search(word, limit, is_unfinished), moves) catch _ { 0 }
  max(max(whole, in_range), max(with_prefix, near)) <= 2 * map.bytes.size
}
