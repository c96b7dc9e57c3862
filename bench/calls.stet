// Prints how long each call takes over the made-up archive, and over as many random readings.
import ./made_up
import ./timing { Settings, Timing, best_times, fast_calls }

fn show(title: Str, timings: [Timing]) {
  times = timings.map(timed => "{timed.call.name} {timed.time.micros()} us")
  Console.print("  {title}: {times.join(", ")} (checksum {timings.sum(timed => timed.checksum)})")
}

fn main() {
  archive = made_up.archive()
  random_logs = made_up.random_like(archive)
  Console.print("{archive.size} firings, {archive.sum(log => log.size).with_commas()} readings")

  for window in made_up.windows {
    Console.print("window {window}")
    show("plain version", best_times([:sorting], archive, Settings { window }, passes: 1))
    for share in made_up.shares {
      usual = Settings { window, tolerance: made_up.tolerance, share }
      strict = Settings { window, tolerance: 0, share }
      show("share {share}, rare spikes", best_times(fast_calls, archive, usual, passes: 20))
      show("share {share}, mostly wild", best_times(fast_calls, random_logs, strict, passes: 2))
    }
  }
}
