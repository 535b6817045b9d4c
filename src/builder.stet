// Takes sorted keys one at a time, and has them stored a batch at a time.
import ./batch { Batch, Key, above_root }
import ./entries { Entry, number_in, turns_from }
import ./hashes { Hasher }
import ./map { WordMap }
import ./stages { Stages }

// A batch is stored once it has this many keys, or this many bytes for each of them.
const batch_keys = 4096
const batch_bytes_per_key = 64

// Why a key wasn't added.
pub type Refused = out_of_order | duplicate

Refused is Shown {
  fn text(self) -> Text {
    match self {
      :out_of_order => "the key sorts before the last one that was added"
      :duplicate => "the key has already been added"
    }
  }
}

pub type Builder {
  // How many keys have been added.
  pub readonly size: Size,
  batch_size: Size,
  // Its text ends with the last key, which joins its keys when the next key shows where it turns.
  filling: Batch,
  last_start: Size,
  last_number: u64,
  // The size of the longest key so far.
  longest_added: Size = 0,
  stages: Stages,
}
  claim @filling.is_sound() and @filling.follows(@stages.entries(), @stages.turn())
  claim @filling.entries.size == max(@size - 1, 0)
  claim @filling.keys.last() is some(before)
    and before.end == @last_start
    and Key { end: @filling.text.size, turn: above_root, number: 0 }.fits(
      before, @filling.text.size,
    )
    and if @filling.entries.last() is some(entry) {
      turns_from(entry.key, @filling.text[@last_start..], before.turn)
    } else {
      before.turn == above_root
    }
  claim @size > 0 or @last_start == @filling.text.size
  claim @filling.text.size - @last_start <= @longest_added
    and every entry in @filling.entries { entry.key.size <= @longest_added }

// With a secret that's drawn at random, nobody who doesn't know it can choose keys or numbers that
// slow the build. It changes no byte of the map. Giving none is the same as giving 0.
pub fn Builder.new(secret: u64 = 0) -> Builder {
  claim never panics
  claim result.size == 0 and result.entries().is_empty()

  with_batches_of(batch_keys, Hasher(secret))
}

internal fn with_batches_of(batch_size: Size, hasher: Hasher) -> Builder {
  claim result.size == 0

  filling = Batch()
  last_start = filling.text.size
  Builder { size: 0, batch_size, filling, last_start, last_number: 0, stages: Stages(hasher) }
}

inline fn Builder.last_key(self) -> [u8] { @filling.text[@last_start..] }

// All the keys that have been accepted, in order, with their numbers.
internal spec fn Builder.entries(self) -> [Entry] {
  if @size == 0 {
    []
  } else {
    @filling.entries + [Entry { key: @last_key(), number: @last_number }]
  }
}

internal spec fn Builder.accepts(self, key: [u8]) -> Bool { @size == 0 or @last_key().less(key) }

// Adds a key, which has to come after the last one in byte order. A refusal changes nothing, so the
// caller can go on with the next key.
pub fn Builder.add(edit self, key: [u8], number: u64) fails Refused {
  claim never panics except [too_many_keys]
  claim terminates
  claim succeeds == (old self).accepts(key)
  claim (fails :duplicate) == (old @size > 0 and (old self).last_key() == key)
  claim if fails { identical(self, old self) }
  claim if succeeds {
    @size == old @size + 1
      and @last_key() == key
      and @entries() == (old self).entries() + [Entry { key, number }]
  }

  if @size > 0 {
    last = @last_key()
    turn = key.common_prefix(last).size
    if turn == key.size {
      fail if turn == last.size { :duplicate } else { :out_of_order }
    }

    if turn < last.size and key[turn] < last[turn] { fail :out_of_order }

    @filling.end_key(turn, @last_number)
    if @filling.keys.size > @batch_size or @filling.text.size / batch_bytes_per_key > @batch_size {
      @stages.store(edit @filling)
    }
  }

  @last_start = @filling.text.size
  @filling.text.extend(key)
  @last_number = number
  @longest_added = max(@longest_added, key.size)
  @size = Size.of(@size + 1) else too_many_keys()
}

// At the benchmark's speed, it would take over a century to get here.
internal fn too_many_keys() -> never { panic("a map can't have more than 2^56 keys") }

pub fn Builder.finish(take self) -> WordMap {
  claim never panics
  claim terminates
  claim result.is_sealed(old @size)

  // The amounts along each key's path add up to exactly its number, and no other key has a path.
  claim every key: List<u8> {
    result.number_of(key) == number_in((old self).entries(), key)
  }

  // No key is too long for a scan to give.
  claim every key: List<u8> {
    result.number_of(key) is none or key.size <= 2 * result.bytes.size
  }

  if @size > 0 {
    @filling.end_key(above_root, @last_number)
    @stages.store(edit @filling)
  }

  (take @stages).finish(@size, @longest_added)
}
