// Why the builder's open forks, with all that's stored beyond them, give each key so far its
// number. It's all proof, and knows nothing of how fork_stage.stet keeps its stacks.
import ./entries { Entry, number_in }
import ./fork_registry { is_state }
import ./forks { Arrow, arrow_for }
import ./graph { Graph }
import ./layers { Layer, labels_of }
import ./batch
import ./targets

// The bytes that the builder has written so far.
pub spec data Written { lower: List<u8>, upper: List<u8>, pieces: List<u8> }

pub spec fn Written.grew_from(self, earlier: Written) -> Bool {
  @lower.starts_with(earlier.lower)
    and @upper.starts_with(earlier.upper)
    and @pieces.starts_with(earlier.pieces)
}

// Whether they're all in the finished map that has this upper layer. One with no forks is left out.
pub spec fn Written.are_in(self, upper: Layer) -> Bool {
  lower_of(upper).begins_with(@lower)
    and @lower.size <= upper.offset
    and (@upper.size <= forks.first_address or upper.begins_with(@upper))
    and upper.graph.tails().begin_with(@pieces)
}

spec fn lower_of(upper: Layer) -> Layer { Layer { graph: upper.graph, offset: 0 } }

// The items as the upper layer sees them.
pub spec fn crossed(items: [Arrow]) -> [Arrow] {
  items.map(item => Arrow { ..item, target: targets.crossed(item.target) })
}

pub spec fn is_far_fork(target: u64) -> Bool { targets.is_fork(target) and targets.is_far(target) }

// An open fork, and the labels that lead to it from the root.
pub spec data Draft { path: List<u8>, is_final: Bool, items: List<Arrow> }

pub spec fn Draft.labels(self) -> [u8] { labels_of(@is_final, @items) }

pub spec fn Draft.with_item(self, item: Arrow) -> Draft { Draft { ..self, items: @items + [item] } }

spec fn Draft.number_of(self, upper: Layer, key: [u8]) -> Int? {
  upper.number_among(@path, @is_final, crossed(@items), key)
}

spec fn number_by(drafts: [Draft], upper: Layer, key: [u8]) -> Int? {
  deepest = drafts.last() else return none
  deepest.number_of(upper, key) else number_by(drafts[..drafts.size - 1], upper, key)
}

// An arrow that hasn't joined a fork yet, and the labels from the root up to its target.
pub spec data Loose { path: List<u8>, arrow: Arrow }

pub spec fn Loose.number_of(self, upper: Layer, key: [u8]) -> Int? {
  if not key.starts_with(@path) { return none }
  upper.number_via(targets.crossed(@arrow.target), @arrow.amount, key[@path.size..])
}

// Whether open forks give each entry its number and other keys none, in any map that may be made.
pub spec fn are_right(written: Written, drafts: [Draft], entries: [Entry]) -> Bool {
  opaque
  every upper: Layer {
    every key: List<u8> {
      if written.are_in(upper) { number_in(entries, key) == number_by(drafts, upper, key) }
    }
  }
}

// The same, with a loose arrow too.
pub spec fn are_right_with(
  written: Written,
  drafts: [Draft],
  loose: Loose,
  entries: [Entry],
) -> Bool {
  opaque
  every upper: Layer {
    every key: List<u8> {
      if written.are_in(upper) {
        number_in(entries, key) == (loose.number_of(upper, key) else number_by(drafts, upper, key))
      }
    }
  }
}

pub proof fn write_more(earlier: Written, written: Written, drafts: [Draft], entries: [Entry]) {
  require written.grew_from(earlier), are_right(earlier, drafts, entries)
  claim are_right(written, drafts, entries)
}

// A new key ends at a new fork.
pub proof fn add_ending(
  written: Written,
  drafts: [Draft],
  entries: [Entry],
  entry: Entry,
  item: Arrow,
) {
  require are_right(written, drafts, entries), item.amount == entry.number

  spec draft = Draft { path: entry.key, is_final: true, items: [item] }
  claim are_right(written, drafts + [draft], entries + [entry])
}

// A new key ends in a tail.
pub proof fn add_tail(
  written: Written,
  drafts: [Draft],
  entries: [Entry],
  entry: Entry,
  loose: Loose,
) {
  require are_right(written, drafts, entries),
    loose.arrow.amount == entry.number,
    entry.key.starts_with(loose.path)
  require batch.is_stored(loose.arrow.target, entry.key[loose.path.size..], written.pieces)
  claim are_right_with(written, drafts, loose, entries + [entry])
}

proof fn one_more_arrow(upper: Layer, draft: Draft, arrow: Arrow, key: [u8]) {
  require draft.items.size >= Int(draft.is_final),
    every label in draft.labels() { label < arrow.label }

  spec loose = Loose { path: draft.path + [arrow.label], arrow }
  claim draft.with_item(arrow).number_of(upper, key)
    == (loose.number_of(upper, key) else draft.number_of(upper, key))

  spec labels = draft.labels()
  prove labels_of(draft.is_final, crossed(draft.items)) == labels
  prove labels_of(draft.is_final, crossed(draft.items + [arrow])) == labels + [arrow.label]
}

// The loose arrow is the first of a new fork.
pub proof fn open_fork(
  written: Written,
  drafts: [Draft],
  entries: [Entry],
  path: [u8],
  arrow: Arrow,
) {
  require are_right_with(written, drafts, Loose { path: path + [arrow.label], arrow }, entries)

  spec draft = Draft { path, is_final: false, items: [arrow] }
  claim are_right(written, drafts + [draft], entries)
}

// The loose arrow joins the deepest fork.
pub proof fn join_fork(
  written: Written,
  drafts: [Draft],
  entries: [Entry],
  draft: Draft,
  arrow: Arrow,
) {
  require are_right_with(
    written,
    drafts + [draft],
    Loose { path: draft.path + [arrow.label], arrow },
    entries,
  )
  require not draft.items.is_empty(), every label in draft.labels() { label < arrow.label }
  claim are_right(written, drafts + [draft.with_item(arrow)], entries)

  prove every upper: Layer {
    every key: List<u8> {
      draft.with_item(arrow).number_of(upper, key)
        == (Loose { path: draft.path + [arrow.label], arrow }.number_of(upper, key)
          else draft.number_of(upper, key))
    }
  } by {
    one_more_arrow(upper, draft, arrow, key)
  }
}

// Whether a loose arrow does what an open fork did, in any map that may be made.
pub spec fn Loose.stands_for(self, draft: Draft, written: Written) -> Bool {
  opaque
  every upper: Layer {
    every key: List<u8> {
      if written.are_in(upper) { @number_of(upper, key) == draft.number_of(upper, key) }
    }
  }
}

// The deepest fork has been stored, and leaves a loose arrow.
pub proof fn close_fork(
  earlier: Written,
  written: Written,
  drafts: [Draft],
  entries: [Entry],
  draft: Draft,
  loose: Loose,
) {
  require are_right(earlier, drafts + [draft], entries),
    written.grew_from(earlier),
    loose.stands_for(draft, written)
  claim are_right_with(written, drafts, loose, entries)
}

pub proof fn stored_in_upper(written: Written, draft: Draft, loose: Loose) {
  require draft.path.starts_with(loose.path), written.upper.size > forks.first_address
  require every item in draft.items { forks.leads_before(item.target, written.lower.size) }
  require is_state(
    written.upper,
    targets.crossed(loose.arrow.target),
    loose.arrow.amount,
    draft.path[loose.path.size..],
    draft.is_final,
    crossed(draft.items),
  )
  claim loose.stands_for(draft, written)
}

proof fn all_seen_from_upper(upper: Layer, row: [u8], is_final: Bool, items: [Arrow], rest: [u8]) {
  require every item in items { not is_far_fork(item.target) }
  claim upper.number_among(row, is_final, crossed(items), rest)
    == lower_of(upper).number_among(row, is_final, items, rest)

  prove labels_of(is_final, crossed(items)) == labels_of(is_final, items)
}

pub proof fn stored_in_lower(written: Written, draft: Draft, loose: Loose) {
  require draft.path.starts_with(loose.path), not is_far_fork(loose.arrow.target)
  require every item in draft.items { not is_far_fork(item.target) }

  spec row = draft.path[loose.path.size..]

  require is_state(
    written.lower, loose.arrow.target, loose.arrow.amount, row, draft.is_final, draft.items,
  )

  claim loose.stands_for(draft, written)

  prove every upper: Layer {
    every key: List<u8> {
      if written.are_in(upper) { loose.number_of(upper, key) == draft.number_of(upper, key) }
    }
  } by {
    prove lower_of(upper)
      .has_state(loose.arrow.target, loose.arrow.amount, row, draft.is_final, draft.items)
    prove every rest: List<u8> {
      upper.number_via(targets.crossed(loose.arrow.target), loose.arrow.amount, rest)
        == upper.number_among(row, draft.is_final, crossed(draft.items), rest)
    } by {
      all_seen_from_upper(upper, row, draft.is_final, draft.items, rest)
    }
  }
}

// The last loose arrow leads into the root.
pub proof fn finish(written: Written, entries: [Entry], root: Arrow, graph: Graph) {
  require are_right_with(written, [], Loose { path: [], arrow: root }, entries),
    written.lower.size <= graph.pieces_start

  spec upper = Layer { graph, offset: written.lower.size }
  spec (target, address) = (targets.crossed(root.target), graph.pieces_start - written.lower.size)

  require written.are_in(upper),
    targets.stands_for(graph.root, target, address),
    graph.root_amount == root.amount
  require forks.leads_before(root.target, written.lower.size), forks.leads_before(target, address)

  claim every key: List<u8> { graph.number_of(key) == number_in(entries, key) } by {
    layers.stored_target_agrees(upper, target, graph.root, address, root.amount, key)
  }
}
