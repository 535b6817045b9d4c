import random

// Keys of few letters, with few numbers, so that forks and tails repeat across batches.
fn saved(batch_size: Size, count: Size) -> List<u8> {
  var rng = random.new(3), builder = with_batches_of(batch_size, Hasher(0))
  var keys = List.filled_by(count, _ => List.filled_by(rng.below(24), _ => u8(rng.below(2))))
  keys.sort()
  for key in keys {
    builder.add(key, u64(rng.below(2))) catch :duplicate {}
  }

  builder.finish().bytes
}

test "the size of the batches doesn't change a map" {
  expect saved(each(1, 2, 50, 700), 1500) == saved(batch_keys, 1500)
}

test "a few long keys fill a batch" {
  var builder = with_batches_of(10, Hasher(0))
  for letter in 0..9 {
    builder.add(List.filled(400, u8(letter)), 0)
    expect builder.filling.text.size < 1000
  }

  expect builder.finish().get(List.filled(400, u8(each(0..9)))) == 0
}
