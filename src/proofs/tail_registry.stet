// What stays true of the cursors that run together.
part of tail_registry

// Whether the probes from `first` up to `end` are each for a later cursor, and that's still open.
spec fn are_waiting(
  probes: [Probe],
  first: Int,
  end: Int,
  cursors: [TailCursor],
  latest_end: Int,
) -> Bool {
  0 <= first <= end <= probes.size and every k in first..end {
    (cursors.get(probes[k].cursor) is some(cursor) and 0 <= cursor.start < cursor.end <= latest_end)
      and every j in first..k { probes[j].cursor < probes[k].cursor }
  }
}

// The same of the first `kept` probes, together with those from `next` up to `end`.
spec fn are_sifted(
  probes: [Probe],
  kept: Int,
  next: Int,
  end: Int,
  cursors: [TailCursor],
  latest_end: Int,
) -> Bool {
  kept <= next
    and are_waiting(probes, 0, kept, cursors, latest_end)
    and are_waiting(probes, next, end, cursors, latest_end)
    and (next == end or every k in 0..kept { probes[k].cursor < probes[next].cursor })
}
