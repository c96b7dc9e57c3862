// Checks that every call is fast enough. The limits are far above the usual times, so that a busy
// machine doesn't fail. bench/calls.stet prints the times themselves.
import kilnfilter { Temperature, Window }
import /bench/made_up
import /bench/timing { Call, Settings, Timing, best_times, fast_calls }
import ./common { check }

// The archive has to take no more than seconds. The second limit is for repairing and listing with
// a share, or where most readings are wild.
const cleaning_limit = 2s
const spikes_limit = 3s

// On vectors, even of 16 bytes, cleaning is about 100 times as fast as sorting, or more. Without
// them it's 7 to 20 times as fast, which is still well inside the time limit.
const least_speedup = 30

// Where spikes are rare, a call with no share may take a few times as long as cleaning does.
// Listing takes two or three times as long, and about nine if its search doesn't run on vectors.
const most_slowdown = 6

fn check_within(limit: Duration, timings: [Timing], trial: Str) {
  for Timing { call, time, .. } in timings {
    check(time <= limit, "{call.name} took {time} on {trial}, and its limit is {limit}")
  }
}

fn check_cleaning_speed(archive: [List<Temperature>], window: Window) {
  calls: List<Call> = [:clean, :clean_into]
  settings = Settings { window }
  whole = best_times(calls, archive, settings, passes: 1)
  check_within(cleaning_limit, whole, "the archive with {settings}")

  // This times one log, so that waiting for memory doesn't hide what the vectors gain.
  sorting = best_times([:sorting], archive[..1], settings, passes: 100)[0].time
  one_log = best_times(calls, archive[..1], settings, passes: 100)
  check_within(sorting / least_speedup, one_log, "one log with {settings}")
}

fn check_rare_spikes(archive: [List<Temperature>], settings: Settings) {
  // Only the comparison with cleaning is close enough to need many passes.
  timings =
    best_times(fast_calls, archive, settings, passes: if settings.share == 0 { 20 } else { 2 })
  cleaning = timings.first_where(timed => timed.call == :clean) else panic("cleaning is timed")
  limit = if settings.share == 0 { cleaning.time * most_slowdown } else { spikes_limit }
  check_within(limit, timings, "the archive with {settings}")
}

fn check_mostly_wild(random_logs: [List<Temperature>], settings: Settings) {
  timings = best_times(fast_calls, random_logs, settings, passes: 2)
  check_within(spikes_limit, timings, "random logs with {settings}")
}

fn main() {
  archive = made_up.archive()
  random_logs = made_up.random_like(archive)
  for window in made_up.windows {
    check_cleaning_speed(archive, window)
    for share in made_up.shares {
      check_rare_spikes(archive, Settings { window, tolerance: made_up.tolerance, share })
      check_mostly_wild(random_logs, Settings { window, tolerance: 0, share })
    }
  }
}
