// Times the failures of scans, searches and merges of forged maps whose keys are enormous.
import wordmap { BadState, Scan, WordMap, merge }
import ./support/checks { check, least_time }
import ./support/forgery { with_enormous_keys }

fn check_fails(take scan: Scan) {
  for _ in 0..2 {
    _ = scan.advance() catch BadState(_) { continue }
    check(false, "each step fails")
  }
}

fn check_all_fail(map: WordMap) {
  check_fails(map.scan())
  check_fails(map.search("", 0, is_unfinished: true))
  _ = merge([map.scan()], (_, matches) => matches[0].number) catch BadState(_) { return }
  check(false, "a merge fails")
}

fn main() {
  // These maps take 1 MB and 20 MB, and their keys would take 51 MB and 1 GB.
  for count in [200_000, 4_000_000] {
    map = with_enormous_keys(count)
    check(least_time(5, () => check_all_fail(map)) < 1s, "they all fail within a second")
  }
}
