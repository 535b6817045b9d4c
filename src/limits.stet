// What keeps a few forged bytes from costing their reader too much. They could hold more keys than
// can ever be listed, so a reader stops at the map's size. And states can share their labels' bytes
// to spell an enormous key, so it stops at a key that's too long for the map.
import ./bad_state { BadState }

// No scan gives a key that's longer than this, and each reader gives up soon after its path is.
pub inline fn longest_key(map_size: Int) -> Int { 2 * map_size }

// The fewest bytes that a map needs for a key of this size to be given.
pub fn least_map_size(key_size: Size) -> Size { key_size.ceil_div(2) }

// No one state is at fault for such a key.
pub const overlong_key = BadState { address: 0 }

// What's left of a map's size, and the address at which that size is stored.
pub data Countdown { left: Size, size_at: Int }

// Counts one key, or fails if there have already been as many as the map says it has.
pub inline fn Countdown.count_one(edit self) fails BadState {
  claim fails == (old @left == 0)
  claim @left == old @left - Int(succeeds)

  if @left == 0 { fail BadState { address: @size_at } }
  @left -= 1
}

// How many more keys a scan may give, and how long each can be.
pub data Allowance { keys: Countdown, longest_key: Size }

// Counts a key that's about to be given, or fails if it can't be. A key that breaks both limits
// fails as one too many.
pub inline fn Allowance.admit(edit self, key: [u8]) fails BadState {
  claim fails == (old @keys.left == 0 or key.size > @longest_key)
  claim @keys.left == old @keys.left - Int(succeeds) and @longest_key == old @longest_key

  if key.size > @longest_key and @keys.left > 0 { fail overlong_key }
  @keys.count_one()
}
