// Takes each batch of keys through two stages, which store its tails and then its forks.
import parallel
import ./batch { Batch, TailStage }
import ./fork_stage { ForkStage }
import ./map as maps { WordMap }

pub type Stages {
  // The last batch, whose tails have been stored but not its forks.
  half_done: Batch,
  tails: TailStage,
  forks: ForkStage,
}
  claim @half_done.text.size >= batch.lead

pub fn Stages.new() -> Stages {
  Stages { half_done: Batch(), tails: TailStage(), forks: ForkStage(maps.header()) }
}

// Stores this batch's tails while another thread stores the forks of the one before it. It leaves
// an empty batch, for the keys that come next.
pub fn Stages.store(edit self, edit filling: Batch) {
  proved require batch.all_fit(filling.keys, filling.text.size)

  edit tails = @tails
  edit forks = @forks
  half_done = @half_done
  if half_done.tails.is_empty() {
    tails.store(edit filling)
  } else {
    _ = parallel.both_complete(() => tails.store(edit filling), () => forks.store(half_done))
  }

  swap(edit filling, edit @half_done)
  filling.restart_after(@half_done.keys[@half_done.keys.size - 1])
}

pub fn Stages.finish(take self, size: Size) -> WordMap {
  @forks.store(@half_done)
  (states, root) = (take @forks).finish()
  maps.seal(states, (take @tails).into_bytes(), size, root)
}
