// Repairs the made-up archive and lists its spikes with each window, and prints how long that took.
// It exits with 1 if any answer differs from the plain version's, or if a call is too slow.
import kilnfilter { Temperature, Tolerance, Window }
import random
import extra/timing
import ../plain
import ./made_up

const windows: List<Window> = [3, 5, 7, 9]

// This is above the archive's noise, so only its real spikes are wild.
const usual_tolerance = 50

// Where spikes are rare, a call may take a few times as long as cleaning does. Listing takes two or
// three times as long, and about nine if its search doesn't run on vectors.
const most_slowdown = 6.0

// Where most readings are wild, the archive has to take no more than seconds.
const time_limit_ms = 3000.0

// The longest log that's tried, at a reading a second.
const year = 365 * 86_400

// Prints and returns the milliseconds that each call takes over the archive, starting with `clean`.
// It goes by the best of many short rounds, since on a busy machine some still go undisturbed.
fn measure(
  title: Str,
  archive: [List<Temperature>],
  window: Window,
  tolerance: Tolerance,
) -> List<F64> {
  var buffer = List.filled(archive.map(log => log.size).max() else 0, Temperature(0))
  logs = timing.inputs(List.filled_by(archive.size, i => i))
  report = timing.run(timing.Options { time_per_case: 100ms, rounds: 100 }, (edit bench) => {
    bench.time("clean", logs, i => kilnfilter.clean(archive[i], window))
    bench.time("repair", logs, i => kilnfilter.repair(archive[i], window, tolerance))
    bench.time("repair_into", logs, i => {
      kilnfilter.repair_into(archive[i], window, tolerance, edit buffer[..archive[i].size])
      buffer[0]
    })

    bench.time("list_spikes", logs, i => kilnfilter.list_spikes(archive[i], window, tolerance))
  })

  times = report.cases.map(case => case.best() * F64(archive.size) / 1e6)
  shown = List.filled_by(times.size, i => "{report.cases[i].name} {times[i].to_fixed(1)} ms")
  Console.print("  {title}: {shown.join(", ")}")
  times
}

fn is_fast(archive: [List<Temperature>], wild: [List<Temperature>], window: Window) -> Bool {
  rare = measure("rare spikes", archive, window, usual_tolerance)
  common = measure("mostly wild", wild, window, 0)
  rare.all(time => time <= rare[0] * most_slowdown) and common.all(time => time <= time_limit_ms)
}

fn agrees(log: [Temperature], window: Window, tolerance: Tolerance) -> Bool {
  expected = plain.repair(log, window, tolerance)
  var buffer = List.filled(log.size, Temperature(-77))
  kilnfilter.repair_into(log, window, tolerance, edit buffer)
  buffer == expected
    and kilnfilter.repair(log, window, tolerance) == expected
    and kilnfilter.list_spikes(log, window, tolerance) == plain.list_spikes(log, window, tolerance)
}

// The tolerances make most of these readings wild, a fifth of them, and hardly any.
fn agrees_at_each_length(wild: [Temperature], window: Window) -> Bool {
  tolerances: List<Tolerance> = [0, 32_768, 55_000]
  for size in 0..=600 {
    log = wild[size..2 * size]
    if not tolerances.all(tolerance => agrees(log, window, tolerance)) { return false }
  }

  true
}

fn check(passes: Bool, complaint: LogLine) -> Bool {
  if not passes { Log.line(complaint) }
  passes
}

fn main() -> u8 {
  archive = made_up.archive()
  var rng = random.new(1222)
  wild = archive.map(log => log.map(_ => Temperature(rng.between(-32_768, 32_767))))

  passes = windows.all(window => {
    Console.print("window {window}")
    check(is_fast(archive, wild, window), "a call is too slow")
      and check(
        archive.all(log => agrees(log, window, usual_tolerance)),
        "the archive disagrees with sorting",
      )
      and check(agrees_at_each_length(wild[0], window), "a short log disagrees with sorting")
  })

  long = List.filled_by(year, _ => Temperature(rng.between(-32_768, 32_767)))
  if passes and check(agrees(long, 3, 1000), "a year's log disagrees with sorting") { 0 } else { 1 }
}
