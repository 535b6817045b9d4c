// Takes each batch of keys through two stages, which store its tails and then its forks.
import parallel
import ./batch { Batch, Key, TailStage, above_root }
import ./entries { Entry, number_in }
import ./fork_stage { ForkStage }
import ./hashes { Hasher }
import ./map as maps { WordMap }

pub type Stages {
  // The last batch, whose tails have been stored but not its forks.
  half_done: Batch,
  tails: TailStage,
  forks: ForkStage,
}
  claim @half_done.text.size >= batch.lead
  claim @forks.can_take(@half_done) and @tails.written().starts_with(@half_done.pieces)
  claim maps.is_header(@forks.header())

// All the keys that it has been given.
pub spec fn Stages.entries(self) -> [Entry] { @half_done.entries }

// The last key's turn.
pub spec fn Stages.turn(self) -> Int { @half_done.keys.last()?.turn else above_root }

pub fn Stages.new(hasher: Hasher) -> Stages {
  claim result.entries().is_empty() and result.turn() == above_root

  Stages { half_done: Batch(), tails: TailStage(hasher), forks: ForkStage(maps.header(), hasher) }
}

// Stores this batch's tails while another thread stores the forks of the one before it. It leaves
// an empty batch, for the keys that come next.
internal fn Stages.store(edit self, edit filling: Batch) {
  proved require filling.is_sound() and filling.follows(@entries(), @turn())
  claim never panics
  claim terminates
  claim @entries() == old filling.entries and (old filling.keys).last()?.turn == @turn()
  claim filling.entries == @entries() and filling.follows(@entries(), @turn())
  claim filling.text.size == batch.lead and filling.keys.last()?.end == batch.lead

  edit tails = @tails
  edit forks = @forks
  half_done = @half_done
  if half_done.tails.is_empty() {
    tails.store(edit filling)
  } else {
    _ = parallel.both_complete(() => tails.store(edit filling), () => forks.store(half_done))
  }

  swap(edit filling, edit @half_done)
  filling.restart_after(@half_done.keys[@half_done.keys.size - 1])
  filling.entries = @half_done.entries
}

internal fn Stages.finish(take self, size: Size, longest_added: Size) -> WordMap {
  proved require @turn() == above_root and size == @entries().size
  claim never panics
  claim terminates
  claim result.is_sealed(size) and longest_added <= 2 * result.bytes.size
  claim every key: List<u8> {
    result.number_of(key) == number_in((old self).entries(), key)
  }

  @forks.store(@half_done)
  (states, root) = (take @forks).finish()
  var pieces = (take @tails).into_bytes()
  maps.pad(edit pieces, states.size, longest_added)
  maps.seal(states, pieces, size, root)
}
