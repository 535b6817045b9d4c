// What stays true of the searches that run together.
part of tail_registry

// Whether the probes from `first` up to `end` are each for a later search, and that's still open.
spec fn are_waiting(
  probes: [Probe],
  first: Int,
  end: Int,
  searches: [Search],
  latest_end: Int,
) -> Bool {
  0 <= first <= end <= probes.size and every k in first..end {
    (searches.get(probes[k].search) is some(search)
        and 0 <= search.start < search.end <= latest_end)
      and every j in first..k { probes[j].search < probes[k].search }
  }
}

// The same of the first `kept` probes, together with those from `next` up to `end`.
spec fn are_sifted(
  probes: [Probe],
  kept: Int,
  next: Int,
  end: Int,
  searches: [Search],
  latest_end: Int,
) -> Bool {
  kept <= next
    and are_waiting(probes, 0, kept, searches, latest_end)
    and are_waiting(probes, next, end, searches, latest_end)
    and (next == end or every k in 0..kept { probes[k].search < probes[next].search })
}
