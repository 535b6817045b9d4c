// Checks that a huge build and its merge keep their pace. It takes minutes and 14 GB of memory, so
// run it by hand, after `stet build`. It can be given how many millions of ids, and their digits.
import codec
import random
import wordmap { Builder, WordMap, merge }
import ../test/support/checks { check }

const lap_size = 10_000_000

// Calls `visit` with the same rising ids and numbers each time.
fn each_id<E>(count: Size, digits: Size, visit: fn([u8], u64) fails E) fails E {
  var rng = random.new(8), id = List<u8>(), number = u64(0)
  gap = u64.max_value() / u64(count)
  for i in 0..count {
    id.clear()
    id.put_be64(u64(i) * gap + rng.next() % gap)
    while 2 * id.size < digits { id.put_be64(rng.next()) }
    number += u64(rng.between(1, 200))
    visit(codec.hex(id).bytes[..digits], number)
  }
}

// Times each ten million keys of a job.
type Laps { start: MonotonicTime, keys: Size = 0, times: List<Duration> = [] }

fn Laps.count_key(edit self) {
  @keys += 1
  if @keys % lap_size != 0 { return }
  now = Clock.monotonic()
  @times.push(now - @start)
  @start = now
}

// Whether the last quarter took about as long as the first.
fn Laps.are_steady(self, job: Str) -> Bool {
  seconds = @times.map(time => time.float_seconds())
  Console.print("{job}: {seconds.map(lap => lap.to_fixed(1)).join(" ")}")
  quarter = seconds.size.ceil_div(4)
  seconds.last_items(quarter).sum() < 1.5 * seconds.first_items(quarter).sum()
}

fn built(count: Size, digits: Size) -> (WordMap, Bool) {
  var builder = Builder(Random.bytes(8).load_le64(0)), laps = Laps { start: Clock.monotonic() }
  each_id(count, digits, (id, number) => {
    builder.add(id, number)
    laps.count_key()
  })

  (builder.finish(), laps.are_steady("build"))
}

fn merged(map: WordMap) -> (WordMap, Bool) {
  secret = Random.bytes(8).load_le64(0)
  var laps = Laps { start: Clock.monotonic() }
  whole = merge([map.scan()], (_, matches) => {
    laps.count_key()
    matches[0].number
  }, secret)

  (whole, laps.are_steady("merge"))
}

fn main() {
  args = Env.args().map(arg => arg.to_int() else panic("usage: huge_maps [MILLIONS [DIGITS]]"))
  (count, digits) = ((args.get(0) else 120) * 1_000_000, args.get(1) else 64)
  (map, is_build_steady) = built(count, digits)

  var scan = map.scan()
  each_id(count, digits, (id, number) => {
    check(scan.advance() and scan.key == id and scan.number == number, "a scan gives each id")
  })

  check(not scan.advance(), "a scan ends")

  (again, is_merge_steady) = merged(map)
  check(again.bytes == map.bytes, "a merge has the same bytes")
  check(is_build_steady, "a build keeps its pace")
  check(is_merge_steady, "a merge keeps its pace")
}
