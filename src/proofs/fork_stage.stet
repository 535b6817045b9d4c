// How the stage's stacks stand for the open forks of drafts.stet.
part of fork_stage

spec fn rise(labels: [u8]) -> Bool {
  every i, label in labels {
    i <= label and every j in 0..i { labels[j] < label }
  }
}

// Whether a path goes through an open fork, and leaves it after all its arrows so far.
spec fn is_passed_by(draft: Draft, path: [u8]) -> Bool {
  path.starts_with(draft.path)
    and path.size > draft.path.size
    and every label in draft.labels() { label < path[draft.path.size] }
}

// Whether these stacks hold just these forks, when the latest key has this index. Only a fork with
// many keys can lead to the upper layer.
spec fn are_stacked(open: [OpenFork], items: [Arrow], drafts: [Draft], latest: Int) -> Bool {
  opaque
  if open.size != drafts.size + 1 { return false }
  fork = open[drafts.size]
  draft =
    drafts.last() else return fork.depth == above_root and fork.first_key == 0 and items.is_empty()
  above = drafts[..drafts.size - 1]
  0 <= fork.first_item < items.size
    and (fork.depth, fork.is_final) == (draft.path.size, draft.is_final)
    and items[fork.first_item..] == draft.items
    and rise(draft.labels())
    and 0 <= open[above.size].first_key <= fork.first_key <= latest
    and (latest - fork.first_key >= most_lower_keys
      or every item in draft.items { not is_far_fork(item.target) })
    and (above.is_empty() or is_passed_by(above[above.size - 1], draft.path))
    and are_stacked(open[..drafts.size], items[..fork.first_item], above, latest)
}

proof fn next_key(open: [OpenFork], items: [Arrow], drafts: [Draft], latest: Int) {
  require are_stacked(open, items, drafts, latest)
  claim are_stacked(open, items, drafts, latest + 1)

  if not drafts.is_empty() {
    next_key(
      open[..drafts.size],
      items[..open[drafts.size].first_item],
      drafts[..drafts.size - 1],
      latest,
    )
  }
}

// Whether the stacks give each entry its number, and the deepest fork's last item is for the last
// entry. Once the root has been closed, there's only the arrow into it.
spec fn have_entries(
  written: Written,
  open: [OpenFork],
  items: [Arrow],
  drafts: [Draft],
  entries: [Entry],
) -> Bool {
  opaque
  if open.size != drafts.size + 1 { return false }
  entry = entries.last() else return drafts.is_empty() and are_stacked(open, items, drafts, -1)
  draft = drafts.last()
    else return open[0].depth == above_root
      and items.size == 1
      and are_right_with(written, [], Loose { path: [], arrow: items[0] }, entries)

  are_stacked(open, items, drafts, entries.size - 1)
    and are_right(written, drafts, entries)
    and entry.key.starts_with(draft.path)
    and draft.labels().last() == entry.key.get(draft.path.size)
}

// Whether the stacks are ready for an item of this key.
spec fn are_ready(
  open: [OpenFork],
  items: [Arrow],
  drafts: [Draft],
  latest: Int,
  key: [u8],
) -> Bool {
  open.size == drafts.size + 1
    and are_stacked(open, items, drafts, latest)
    and 0 <= open[drafts.size].first_key <= latest
    and if drafts.last() is some(draft) {
      open[drafts.size].depth == draft.path.size and is_passed_by(draft, key)
    } else {
      open[0].depth == above_root
    }
}

proof fn turn_off(
  earlier: Written,
  written: Written,
  open: [OpenFork],
  items: [Arrow],
  drafts: [Draft],
  entries: [Entry],
  key: [u8],
) {
  require have_entries(earlier, open, items, drafts, entries),
    written.grew_from(earlier),
    open.size == drafts.size + 1
  require entries.is_empty()
    or turns_from(entries[entries.size - 1].key, key, open[drafts.size].depth)
  claim are_ready(open, items, drafts, entries.size, key) and are_right(written, drafts, entries)

  next_key(open, items, drafts, entries.size - 1)
}

// The open forks once an item of a key has joined the fork at this depth, which may be a new one.
spec fn joined(drafts: [Draft], key: [u8], depth: Int, item: Arrow) -> [Draft] {
  if not (0 <= depth <= key.size) { return [] }
  if drafts.last() is some(draft) and draft.path.size == depth {
    return drafts[..drafts.size - 1] + [draft.with_item(item)]
  }

  drafts + [Draft { path: key[..depth], is_final: depth == key.size, items: [item] }]
}

// An item joins the deepest fork if `fork` is at the same depth, and otherwise opens that one.
proof fn join(
  written: Written,
  open: [OpenFork],
  items: [Arrow],
  drafts: [Draft],
  entries: [Entry],
  fork: OpenFork,
  item: Arrow,
) {
  require not entries.is_empty()

  spec (latest, key) = (entries.size - 1, entries[entries.size - 1].key)

  require are_ready(open, items, drafts, latest, key)

  spec above = open[drafts.size]

  require above.depth <= fork.depth <= key.size,
    fork.first_item == items.size,
    fork.is_final == (fork.depth == key.size)
  require above.first_key <= fork.first_key <= latest,
    not is_far_fork(item.target) or latest - fork.first_key >= most_lower_keys

  spec after = joined(drafts, key, fork.depth, item)

  require if fork.is_final {
    are_right(written, after, entries)
  } else {
    are_right_with(written, drafts, Loose { path: key[..fork.depth + 1], arrow: item }, entries)
      and (fork.depth == above_root or item.label == key[fork.depth])
  }

  spec open_after = if fork.depth > above.depth { open + [fork] } else { open }
  claim have_entries(written, open_after, items + [item], after, entries)
    and open_after.size == after.size + 1

  if fork.depth > above.depth {
    if not fork.is_final {
      open_forks.open_fork(written, drafts, entries, key[..fork.depth], item)
    }
  } else if fork.depth != above_root {
    spec (draft, others) = (drafts[drafts.size - 1], drafts[..drafts.size - 1])
    prove 0 <= above.first_item < items.size
      and items[above.first_item..] == draft.items
      and rise(draft.labels())
    open_forks.join_fork(written, others, entries, draft, item)
  }
}

// The deepest fork can be stored if the last key goes on from it.
proof fn can_close(
  written: Written,
  open: [OpenFork],
  items: [Arrow],
  drafts: [Draft],
  entries: [Entry],
) {
  require have_entries(written, open, items, drafts, entries),
    not entries.is_empty(),
    open.size == drafts.size + 1

  spec (latest, key, fork) = (entries.size - 1, entries[entries.size - 1].key, open[drafts.size])

  require 0 <= fork.depth < key.size

  claim not drafts.is_empty()
    and 0 <= fork.first_item < items.size
    and drafts.last()
      == Draft { path: key[..fork.depth], is_final: fork.is_final, items: items[fork.first_item..] }
    and 1 <= items.size - fork.first_item - Int(fork.is_final) <= 256
    and open[drafts.size - 1].depth < fork.depth
    and open[drafts.size - 1].first_key <= fork.first_key <= latest
    and (latest - fork.first_key >= most_lower_keys
      or every item in items[fork.first_item..] { not is_far_fork(item.target) })
    and are_ready(
      open[..drafts.size],
      items[..fork.first_item],
      drafts[..drafts.size - 1],
      latest,
      key,
    )
  claim are_right(written, drafts, entries)
}

spec fn ForkStage.written(self) -> Written {
  Written { lower: @lower.written(), upper: @upper.written(), pieces: @pieces }
}

spec fn is_known(target: u64, lower: ForkRegistry, upper: ForkRegistry) -> Bool {
  lower.knows(target) and upper.knows(targets.crossed(target))
}

spec fn ForkStage.is_sound_at(self, top: Top) -> Bool {
  0 <= top.deepest < @open.size
    and 0 <= top.items <= @items.size
    and @drafts.size == top.deepest
    and have_entries(@written(), @open[..=top.deepest], @items[..top.items], @drafts, @entries)
    and every i in 0..top.items { is_known(@items[i].target, @lower, @upper) }
}

// Moving a target and the address that it's seen from doesn't change how it's stored.
proof fn moved_together(target: u64, address: Size, offset: Size) {
  require targets.is_near_fork(target),
    targets.fork_address(target) < address,
    address + offset <= 1 << 49
  claim targets.relative_to(
    target +% (u64(offset) <<% targets.fork_address_shift),
    address + offset,
  ) == targets.relative_to(target, address)
}
