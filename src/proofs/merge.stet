// How a merge's runs account for all that its scans owed.
part of merge

// Whether all that the scans owed has been offered, or else is still owed by the tournament.
spec fn accounts_for(scans: [Scan], offers: [Offer], tournament: Tournament) -> Bool {
  opaque
  (every offer in offers { is_in_any(scans, offer.key) })
    and tournament.size() == scans.size
    and every source, scan in scans {
      tournament.is_of_version_2(source) != scan.is_old() and every key: List<u8> {
        scan.is_old()
          or scan.owed(key) == (offered(offers, source, key) else tournament.owed(source, key))
      }
    }
}

proof fn offer_one(
  scans: [Scan],
  offers: [Offer],
  before: Tournament,
  tournament: Tournament,
  offer: Offer,
) {
  require accounts_for(scans, offers, before), tournament.size() == before.size()
  require tournament.has_the_rest_of(before, offer.key, offer.matches)
  require union.are_in_order(offer.matches, before.size()), offer.key.size <= 1 << 48
  claim accounts_for(scans, offers + [offer], tournament)

  // The offer has a match, and that scan had the key.
  source = offer.matches[0].source
  prove scans[source].is_old() or before.owed(source, offer.key) is not none
  prove is_in_any(scans, offer.key)
}

spec fn kept(offers: [Offer], numbers: [u64?]) -> [Entry] {
  offer = offers.get(numbers.size - 1) else return []
  earlier = kept(offers, numbers[..numbers.size - 1])
  if numbers[numbers.size - 1] is some(number) {
    earlier + [Entry { key: offer.key, number }]
  } else {
    earlier
  }
}

// Whether it holds just its offers, and their keys rise.
spec fn Run.is_sound(self) -> Bool {
  @ends.size == @offers.size + 1 and every i, offer in @offers {
    (start, end) = (@ends[i], @ends[i + 1])
    start.text <= end.text <= @text.size
      and start.matches < end.matches <= @matches.size
      and offer
        == Offer { key: @text[start.text..end.text], matches: @matches[start.matches..end.matches] }
      and (i == 0 or @offers[i - 1].key.less(offer.key))
  }
}

// Whether the tournament has just what comes after this run.
spec fn Run.leads_to(self, tournament: Tournament, past: History) -> Bool {
  if @failure is not none { return true }
  accounts_for(past.scans, past.offers + @offers, tournament)
    and if @has_more {
      @offers.last() is some(last) and tournament.is_past(last.key)
    } else {
      tournament.is_settled()
    }
}
