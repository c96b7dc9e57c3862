// The load that the filter is tuned on. It cleans the archive a log at a time with each window,
// both into a new log and into one buffer, 50 times over. The times go to standard error, so that
// `stet profile` can compare the output of two builds.
import kilnfilter { Temperature, Window }
import ./made_up { windows }

const repeats = 50

// Each of these adds up one reading from every cleaned log, so that the work can't be dropped.
fn clean_each(archive: [List<Temperature>], window: Window, at: Size) -> Int {
  archive.sum(log => Int(kilnfilter.clean(log, window)[at]))
}

fn clean_each_into(
  archive: [List<Temperature>],
  window: Window,
  at: Size,
  edit buffer: [Temperature],
) -> Int {
  var total = 0
  for log in archive {
    kilnfilter.clean_into(log, window, edit buffer[..log.size])
    total += buffer[at]
  }

  total
}

fn main() {
  archive = made_up.archive()
  var buffer = List.filled(archive.map(log => log.size).max() else 0, Temperature(0))
  var clean_times = windows.map(_ => 0s), into_times = windows.map(_ => 0s), total = 0

  for repeat in 0..repeats {
    at = repeat * 700
    for i, window in windows {
      start = Clock.monotonic()
      total += clean_each(archive, window, at)
      clean_end = Clock.monotonic()
      total += clean_each_into(archive, window, at, edit buffer)
      clean_times[i] += clean_end - start
      into_times[i] += Clock.monotonic() - clean_end
    }
  }

  Console.print("checksum {total}")
  for i, window in windows {
    Log.line("window {window}: clean {clean_times[i].ms()} ms, clean_into {into_times[i].ms()} ms")
  }
}
