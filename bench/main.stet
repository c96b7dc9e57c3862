// Cleans a made-up archive of 500 firings with each window, and prints how long that took. It exits
// with 1 if any reading differs from the plain version's, or if the filter is too slow.
import kilnfilter { Temperature, Window }
import random
import ../plain
import ./made_up

const windows: List<Window> = [3, 5, 7, 9]

// The archive has to take no more than seconds. This is far above the usual time, so that a busy
// machine doesn't fail.
const time_limit = 2s

// On vectors, even of 16 bytes, the filter is about 100 times as fast as sorting, or more. Without
// them it's 7 to 20 times as fast, which is still well inside the time limit.
const least_speedup = 30

// The longest log that's tried, at a reading a second.
const year = 365 * 86_400

// Returns whether the filter was both right and fast enough.
fn measure(archive: [List<Temperature>], window: Window) -> Bool {
  start = Clock.monotonic()
  var cleaned = archive.map(log => kilnfilter.clean(log, window))
  clean_end = Clock.monotonic()
  expected = archive.map(log => plain.clean(log, window))
  plain_time = Clock.monotonic() - clean_end
  clean_agrees = cleaned == expected

  for edit log in cleaned { log.fill(0) }
  reuse_start = Clock.monotonic()
  for at, log in archive { kilnfilter.clean_into(log, window, edit cleaned[at]) }
  reuse_time = Clock.monotonic() - reuse_start

  clean_time = clean_end - start
  Console.print(
    "window {window}: clean {clean_time.ms()} ms, clean_into {reuse_time.ms()} ms, "
      + "sorting {plain_time.ms()} ms"
  )

  agrees = clean_agrees and cleaned == expected
  is_fast = max(clean_time, reuse_time) <= time_limit
  if not agrees { Log.line("window {window} disagrees with sorting") }
  if not is_fast { Log.line("window {window} took more than {time_limit}") }
  agrees and is_fast
}

// Returns whether both calls are as far ahead of sorting as only vectors can take them. It times
// one log, so that waiting for memory doesn't hide the difference.
fn has_vector_speed(log: [Temperature], window: Window) -> Bool {
  var cleaned = List<Temperature>()
  plain_time = best_time(() => { cleaned = plain.clean(log, window) })
  clean_time = best_time(() => { cleaned = kilnfilter.clean(log, window) })
  reuse_time = best_time(() => kilnfilter.clean_into(log, window, edit cleaned))
  Console.print("  one log: clean {clean_time}, clean_into {reuse_time}, sorting {plain_time}")

  is_fast = max(clean_time, reuse_time) * least_speedup <= plain_time
  if not is_fast {
    Log.line("window {window} is too slow to be running on vectors")
  }

  is_fast
}

// On a busy machine, some of these short runs still go undisturbed.
fn best_time(work: fn()) -> Duration {
  var best = time_limit
  for _ in 0..100 {
    start = Clock.monotonic()
    work()
    best = min(best, Clock.monotonic() - start)
  }

  best
}

// The filter's code depends on a log's length, so this tries each one, well into the long logs.
// Then it tries both sides of each power of two, where a counter could wrap, and last a year.
fn lengths_to_try() -> List<Size> {
  var lengths = List.filled_by(3201, size => Size(size))
  for bits in 12..=20 {
    lengths.extend([(1 << bits) - 1, 1 << bits, (1 << bits) + 1])
  }

  lengths + [year]
}

fn agrees_at_each_length(wild: [Temperature], window: Window) -> Bool {
  for size in lengths_to_try() {
    log = wild[wild.size - size..]
    expected = plain.clean(log, window)
    var buffer = List.filled(size, Temperature(-77))
    kilnfilter.clean_into(log, window, edit buffer)
    if buffer != expected or kilnfilter.clean(log, window) != expected {
      Log.line("window {window} disagrees with sorting on {size} readings")
      return false
    }
  }

  true
}

fn main() -> u8 {
  archive = made_up.archive()
  Console.print("{archive.size} firings, {archive.sum(log => log.size).with_commas()} readings")

  var rng = random.new(1222)
  wild = List.filled_by(year, _ => Temperature(rng.between(-32_768, 32_767)))
  passes = windows.all(window => {
    measure(archive, window)
      and has_vector_speed(archive[0], window)
      and agrees_at_each_length(wild, window)
  })

  if passes { 0 } else { 1 }
}
