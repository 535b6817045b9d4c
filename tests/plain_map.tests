// The plain version of a map is a sorted list of pairs. These are its lookup and its search.
import ./plain_distance
import ./samples { Pair }

pub fn number_in(pairs: [Pair], key: [u8]) -> u64? { pairs.first_where(pair => pair.0 == key)?.1 }

// A key, its number and its distance.
pub type Hit = (List<u8>, u64, Int)

pub fn text_hits(hits: [(Str, u64, Int)]) -> List<Hit> {
  hits.map(((key, number, distance)) => (copy key.bytes, number, distance))
}

// The plain version of a search.
pub fn plain_hits(pairs: [Pair], word: [u8], limit: Int, is_unfinished: Bool) -> List<Hit> {
  pairs
    .map(((key, number)) => (key, number, plain_distance.distance(word, key, is_unfinished)))
    .filter(hit => hit.2 <= limit)
}
