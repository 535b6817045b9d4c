// Takes sorted keys one at a time, and has them stored a batch at a time.
import parallel
import ./batch { Batch, Key, TailStage, above_root }
import ./fork_stage { ForkStage }
import ./map { WordMap }
import ./map as maps

// A batch is stored once it has this many keys, or this many bytes for each of them.
const batch_keys = 4096
const batch_bytes_per_key = 64

// Why a key wasn't added.
pub type Refused = out_of_order | duplicate

Refused is Shown {
  fn text(self) -> Text {
    match self {
      :out_of_order => "the key sorts before the last one that was added"
      :duplicate => "the key has already been added"
    }
  }
}

pub type Builder {
  // How many keys have been added.
  pub readonly size: Size,
  batch_size: Size,
  // Its text ends with the last key, which joins its keys when the next key shows where it turns.
  filling: Batch,
  // The batch before that one, whose tails have been stored but not its forks.
  half_done: Batch,
  last_start: Size,
  last_number: u64,
  tails: TailStage,
  forks: ForkStage,
} where last_start <= filling.text.size

pub fn Builder.new() -> Builder {
  claim result.size == 0

  with_batches_of(batch_keys)
}

internal fn with_batches_of(batch_size: Size) -> Builder {
  claim result.size == 0

  filling = Batch()
  last_start = filling.text.size
  forks = ForkStage(maps.header())
  Builder {
    size: 0,
    batch_size,
    filling,
    half_done: Batch(),
    last_start,
    last_number: 0,
    tails: TailStage(),
    forks,
  }
}

inline fn Builder.last_key(self) -> [u8] { @filling.text[@last_start..] }

internal spec fn Builder.accepts(self, key: [u8]) -> Bool { @size == 0 or @last_key().less(key) }

// Adds a key, which has to come after the last one in byte order. A refusal changes nothing, so the
// caller can go on with the next key.
pub fn Builder.add(edit self, key: [u8], number: u64) fails Refused {
  claim succeeds == (old self).accepts(key)
  claim if fails { identical(self, old self) }
  claim if succeeds {
    @size == old @size + 1 and @last_key() == key and @last_number == number
  }

  if @size > 0 {
    last = @last_key()
    turn = key.common_prefix(last).size
    if turn == key.size {
      fail if turn == last.size { :duplicate } else { :out_of_order }
    }

    if turn < last.size and key[turn] < last[turn] { fail :out_of_order }

    @queue_last(turn)
    if @filling.keys.size > @batch_size or @filling.text.size / batch_bytes_per_key > @batch_size {
      @store_batch()
    }
  }

  @last_start = @filling.text.size
  @filling.text.extend(key)
  @last_number = number
  @size += 1
}

pub fn Builder.finish(take self) -> WordMap {
  if @size > 0 {
    @queue_last(above_root)
    @store_batch()
    @forks.store(@half_done)
  }

  (states, root) = (take @forks).finish()
  maps.seal(states, (take @tails).into_bytes(), @size, root)
}

inline fn Builder.queue_last(edit self, turn: Int) {
  @filling.keys.push(Key { end: @filling.text.size, turn, number: @last_number })
}

// Stores this batch's tails while another thread stores the forks of the one before it.
fn Builder.store_batch(edit self) {
  @last_start = 0
  edit tails = @tails
  edit forks = @forks
  edit filling = @filling
  half_done = @half_done
  if half_done.tails.is_empty() {
    tails.store(edit filling)
  } else {
    _ = parallel.both_complete(() => tails.store(edit filling), () => forks.store(half_done))
  }

  swap(edit @filling, edit @half_done)
  @filling.restart_after(@half_done.keys[@half_done.keys.size - 1])
}
