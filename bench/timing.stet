// Times the package's calls, for bench/calls.stet and checks/speed.stet.
import kilnfilter { Share, Temperature, Tolerance, Window }
import ../plain

// `sorting` is the plain version of `clean`.
pub type Call = sorting | clean | clean_into | repair | repair_into | list_spikes

pub const fast_calls: List<Call> = [:clean, :clean_into, :repair, :repair_into, :list_spikes]

pub data Settings { window: Window, tolerance: Tolerance = 0, share: Share = 0 }

// The checksum adds up a little of each answer, so that the work can't be dropped.
pub data Timing { call: Call, time: Duration, checksum: Int }

// Returns the time that each call takes over all the logs. It adds up each log's best time, since
// on a busy machine some of those short runs still go undisturbed. The calls take turns, so that a
// busy spell falls on them all.
pub fn best_times(
  calls: [Call],
  logs: [List<Temperature>],
  settings: Settings,
  passes: Size,
) -> List<Timing> {
  require passes > 0

  var buffer = List.filled(logs.map(log => log.size).max() else 0, Temperature(0))
  var timings = calls.map(call => Timing { call, time: 0s, checksum: 0 })
  var best = calls.map(_ => logs.map(_ => 0s))
  for pass in 0..passes {
    for i, call in calls {
      for at, log in logs {
        start = Clock.monotonic()
        timings[i].checksum += call.run(log, settings, edit buffer[..log.size])
        time = Clock.monotonic() - start
        best[i][at] = if pass == 0 { time } else { min(best[i][at], time) }
      }
    }
  }

  for i, times in best { timings[i].time = times.sum() }
  timings
}

fn Call.run(self, log: [Temperature], settings: Settings, edit buffer: [Temperature]) -> Int {
  Settings { window, tolerance, share } = settings
  match self {
    :sorting => plain.clean(log, window)[0]
    :clean => kilnfilter.clean(log, window)[0]
    :clean_into => {
      kilnfilter.clean_into(log, window, edit buffer)
      buffer[0]
    }
    :repair => kilnfilter.repair(log, window, tolerance, share)[0]
    :repair_into => {
      kilnfilter.repair_into(log, window, tolerance, edit buffer, share)
      buffer[0]
    }
    :list_spikes => kilnfilter.list_spikes(log, window, tolerance, share).size
  }
}
