// Hashes the states of one build, so that only someone who knows its secret can tell which of them
// will be near each other in a table.
//
// A state is spelled as words, which are the coefficients of a polynomial modulo the prime
// 2^61 - 1. Its *sum* is that polynomial's value at a point that comes from the secret. Two unlike
// spellings of up to n words agree at no more than n of the 2^59 points, however they were chosen.
// Seeding a hash of multiplies and xors wouldn't do, since some changes pass through those whatever
// the seed is.

// The point is times 8, so that a product's high word is its part above 2^61.
pub type Hasher { point: u64 }

pub fn Hasher.new(secret: u64) -> Hasher {
  // The point is from 2^59 up to 2^60. So it's never 0, and a sum never passes 2^63.
  Hasher { point: ((finish(finish(secret ^ 0x243f_6a88_85a3_08d3)) >> 5) | (1 << 59)) << 3 }
}

// Adds a word to a sum, which starts at 0. A word has to be below 2^60 to be told from all others.
pub inline fn Hasher.add(self, sum: u64, word: u64) -> u64 {
  // Without the 1, words of 0 at the start would leave no trace.
  value = sum +% word +% 1
  value.mul_high(@point) +% ((value *% @point) >> 3)
}

// Adds `to - from`, which takes two words. It has 65 bits, and if it wrapped, a step up could pass
// for a step down.
pub inline fn Hasher.add_step(self, sum: u64, from: u64, to: u64) -> u64 {
  step = to -% from
  @add(@add(sum, (step >> 32) | (u64(Int(to < from)) << 32)), step & 0xffff_ffff)
}

// Returns the hash of a sum. Regular states have evenly spaced sums, which some points would bunch.
pub inline fn finish(sum: u64) -> u64 { (sum ^ (sum >> 32)) *% 0x9e37_79b9_7f4a_7c15 }
