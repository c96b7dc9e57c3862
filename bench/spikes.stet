// Repairs the made-up archive and lists its spikes with each window, and prints how long that took.
// It exits with 1 if any answer differs from the plain version's, or if a call is too slow.
// Its one argument is a share, which is 0 if it's left out.
import kilnfilter { Share, Temperature, Tolerance, Window }
import random
import ../plain
import ./made_up

const windows: List<Window> = [3, 5, 7, 9]

// This is above the archive's noise, so only its real spikes are wild.
const usual_tolerance = 50

// Where spikes are rare, a call with no share may take a few times as long as cleaning does.
// Listing takes two or three times as long, and about nine if its search doesn't run on vectors.
const most_slowdown = 6

// With a share, or where most readings are wild, the archive has to take no more than seconds.
const time_limit = 3s

// The longest log that's tried, at a reading a second.
const year = 365 * 86_400

type Call = clean | repair | repair_into | list_spikes

// Returns a little of the call's answer, so that the work can't be dropped.
fn Call.run(
  self,
  log: [Temperature],
  window: Window,
  tolerance: Tolerance,
  share: Share,
  edit buffer: [Temperature],
) -> Int {
  match self {
    :clean => kilnfilter.clean(log, window)[0]
    :repair => kilnfilter.repair(log, window, tolerance, share)[0]
    :repair_into => {
      kilnfilter.repair_into(log, window, tolerance, edit buffer[..log.size], share)
      buffer[0]
    }
    :list_spikes => kilnfilter.list_spikes(log, window, tolerance, share).size
  }
}

// Prints and returns the time that each call takes over the archive. It adds up each log's best
// time, since on a busy machine some of those short runs still go undisturbed.
fn measure(
  title: Str,
  archive: [List<Temperature>],
  window: Window,
  tolerance: Tolerance,
  share: Share,
  passes: Size,
) -> List<Duration> {
  var buffer = List.filled(archive.map(log => log.size).max() else 0, Temperature(0))
  var best = Call.all.map(_ => List.filled(archive.size, time_limit)), checksum = 0
  for _ in 0..passes {
    for i, call in Call.all {
      for at, log in archive {
        start = Clock.monotonic()
        checksum += call.run(log, window, tolerance, share, edit buffer)
        best[i][at] = min(best[i][at], Clock.monotonic() - start)
      }
    }
  }

  times = best.map(each_log => total(each_log))
  shown = Call.all.map(call => "{call.name} {times[Int(call)].micros()} us")
  Console.print("  {title}: {shown.join(", ")} (checksum {checksum})")
  times
}

fn total(times: [Duration]) -> Duration {
  var sum = 0s
  for time in times { sum += time }
  sum
}

fn is_fast(
  archive: [List<Temperature>],
  wild: [List<Temperature>],
  window: Window,
  share: Share,
) -> Bool {
  // Only the comparison with cleaning is close enough to need many passes.
  passes = if share == 0 { 20 } else { 2 }
  rare = measure("rare spikes", archive, window, usual_tolerance, share, passes)
  common = measure("mostly wild", wild, window, 0, share, passes: 2)
  rare_limit = if share == 0 { rare[Int(Call.clean)] * most_slowdown } else { time_limit }
  rare.all(time => time <= rare_limit) and common.all(time => time <= time_limit)
}

fn agrees(log: [Temperature], window: Window, tolerance: Tolerance, share: Share) -> Bool {
  expected = plain.repair(log, window, tolerance, share)
  var buffer = List.filled(log.size, Temperature(-77))
  kilnfilter.repair_into(log, window, tolerance, edit buffer, share)
  buffer == expected
    and kilnfilter.repair(log, window, tolerance, share) == expected
    and kilnfilter.list_spikes(log, window, tolerance, share)
      == plain.list_spikes(log, window, tolerance, share)
}

// The tolerances make most of these readings wild, a fifth of them, and hardly any.
fn agrees_at_each_length(wild: [Temperature], window: Window, share: Share) -> Bool {
  tolerances: List<Tolerance> = [0, 32_768, 55_000]
  for size in 0..=600 {
    log = wild[size..2 * size]
    if not tolerances.all(tolerance => agrees(log, window, tolerance, share)) { return false }
  }

  true
}

fn check(passes: Bool, complaint: LogLine) -> Bool {
  if not passes { Log.line(complaint) }
  passes
}

fn given_share() -> Share? {
  args = Env.args()
  if args.is_empty() { 0 } else { Share.of(try args[0].to_int()) }
}

fn main() -> u8 {
  share = given_share() else {
    Log.line("a share is from 0 to 1000")
    return 2
  }

  archive = made_up.archive()
  var rng = random.new(1222)
  wild = archive.map(log => log.map(_ => Temperature(rng.between(-32_768, 32_767))))

  passes = windows.all(window => {
    Console.print("window {window}")
    check(is_fast(archive, wild, window, share), "a call is too slow")
      and check(
        archive.all(log => agrees(log, window, usual_tolerance, share)),
        "the archive disagrees with sorting",
      )
      and check(agrees_at_each_length(wild[0], window, share), "a short log disagrees with sorting")
  })

  long = List.filled_by(year, _ => Temperature(rng.between(-32_768, 32_767)))
  if passes and check(agrees(long, 3, 1000, share), "a year's log disagrees with sorting") {
    0
  } else {
    1
  }
}
