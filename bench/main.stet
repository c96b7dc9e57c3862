// Cleans a made-up archive of 500 firings with each window, and prints how long that took. It exits
// with 1 if any reading differs from the plain version's, or if the filter is too slow.
import kilnfilter { Temperature, Window }
import random
import ../plain

const firings = 500
const windows: List<Window> = [3, 5, 7, 9]

// The archive has to take no more than seconds. This is far above the usual time, so that a busy
// machine doesn't fail.
const time_limit = 2s

// About eleven hours at a reading a second: a climb to 1220 degrees and a slower fall, with sensor
// noise, an occasional open door, and spikes of up to four readings.
fn made_up_firing(edit rng: random.Rng) -> List<Temperature> {
  size = rng.between(36_000, 44_000)
  peak = size * 2 / 3
  var log = List.filled_by(size, at => {
    curve = if at < peak { 200 + 12_000 * at / peak } else { 12_200 - (at - peak) / 4 }
    Temperature(curve + rng.between(-5, 5))
  })

  for _ in 0..3 {
    opened = rng.below(size - 60)
    for edit reading in log[opened..opened + 60] { reading -= reading / 4 }
  }

  for _ in 0..size / 200 {
    start = rng.below(size - 4)
    log[start..start + rng.between(1, 4)].fill(Temperature(rng.between(-32_768, 32_767)))
  }

  log
}

// Returns whether the filter was both right and fast enough.
fn measure(archive: [List<Temperature>], window: Window) -> Bool {
  start = Clock.monotonic()
  var cleaned = archive.map(log => kilnfilter.clean(log, window))
  clean_end = Clock.monotonic()
  expected = archive.map(log => plain.clean(log, window))
  plain_time = Clock.monotonic() - clean_end
  clean_agrees = cleaned == expected

  for edit log in cleaned { log.fill(0) }
  reuse_start = Clock.monotonic()
  for at, log in archive { kilnfilter.clean_into(log, window, edit cleaned[at]) }
  reuse_time = Clock.monotonic() - reuse_start

  clean_time = clean_end - start
  Console.print(
    "window {window}: clean {clean_time.ms()} ms, clean_into {reuse_time.ms()} ms, "
      + "sorting {plain_time.ms()} ms"
  )

  agrees = clean_agrees and cleaned == expected
  is_fast = max(clean_time, reuse_time) <= time_limit
  if not agrees { Log.line("window {window} disagrees with sorting") }
  if not is_fast { Log.line("window {window} took more than {time_limit}") }
  agrees and is_fast
}

fn main() -> u8 {
  var rng = random.new(1222)
  archive = List.filled_by(firings, _ => made_up_firing(edit rng))
  Console.print("{firings} firings, {archive.sum(log => log.size).with_commas()} readings")
  if windows.all(window => measure(archive, window)) { 0 } else { 1 }
}
