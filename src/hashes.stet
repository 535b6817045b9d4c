// Hashes the states of one build. Each registry is given a Hasher, and there's no other way to
// hash.

pub type Hasher { secret: u64 }

pub fn Hasher.new(secret: u64) -> Hasher { Hasher { secret } }

pub inline fn Hasher.mix(self, hash: u64, word: u64) -> u64 {
  product = (hash ^ word) *% 0x9e37_79b9_7f4a_7c15
  (product ^ (product >> 32)) *% 0xd6e8_feb8_6659_fd93
}
