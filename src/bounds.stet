// The ends of a range. A scan goes from one key on and stops before another, so each other kind of
// end is turned into one of those.
import ./order

// One end of a range. Its key needn't be in the map.
pub type Bound = unbounded | including([u8]) | excluding([u8])

// Returns the very next key in byte order.
internal fn successor(key: [u8]) -> List<u8> {
  claim every other: List<u8> { other.less(result) != key.less(other) } by {
    order.successor_is_next(key, other)
  }

  concat([key, [0]])
}

// Returns the first key after all those that have this prefix, or none if they go on to the end.
internal fn prefix_end(prefix: [u8]) -> List<u8>? {
  claim every key: List<u8> { order.is_in(key, prefix, result) == key.starts_with(prefix) } by {
    order.beyond_highest(key, prefix, result?.size else 0)
    if result is some(next) {
      order.beyond_label(key, prefix[..next.size - 1], prefix[next.size - 1])
      order.from_label(key, prefix[..next.size - 1], next[next.size - 1])
    }
  }

  at = try prefix.find_last_where(byte => byte < 0xff)
  var end = copy prefix[..=at]
  end[at] += 1
  end
}
