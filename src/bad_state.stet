// The failure that any read of a forged map can end in, in either version.

// The bytes of the state at this address break the format. Or the map's size is stored there, and a
// scan or a search has found more keys than that. The address is 0 if a key is too long for its
// map.
pub data BadState { address: Int }

BadState is Shown {
  fn text(self) -> Text { "the word map's state at byte {@address} is malformed" }
}
