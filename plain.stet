// The plain version of the filter, which defines the right answer. It's slow on purpose, and has to
// share no code with the fast one, or a single slip could change both.

pub module

must not panic

import ./model
import ./readings { Temperature }

pub type Window = readings.Window
pub type Tolerance = readings.Tolerance
pub type Share = readings.Share
pub type Spike = readings.Spike

// Gives the same answer as `kilnfilter.clean`, for checking and timing that against.
pub fn clean(log: [Temperature], window: Window) -> List<Temperature> {
  claim model.is_cleaned(log, window, result)

  List.filled_by(log.size, at => middle_value(window_around(log, window, at)))
}

// Gives the same answer as `kilnfilter.repair`.
pub fn repair(
  log: [Temperature],
  window: Window,
  tolerance: Tolerance,
  share: Share = 0,
) -> List<Temperature> {
  claim model.is_repaired(log, clean(log, window), tolerance, share, result)

  cleaned = clean(log, window)
  allowed = tolerances(cleaned, tolerance, share)
  List.filled_by(log.size, at => {
    if (Int(log[at]) - cleaned[at]).abs() > allowed[at] { cleaned[at] } else { log[at] }
  })
}

// Gives the same answer as `kilnfilter.list_spikes`.
pub fn list_spikes(
  log: [Temperature],
  window: Window,
  tolerance: Tolerance,
  share: Share = 0,
) -> List<Spike> {
  claim model.are_spikes(log, clean(log, window), window, tolerance, share, result)

  cleaned = clean(log, window)
  allowed = tolerances(cleaned, tolerance, share)
  errors = List.filled_by(log.size, at => Int(log[at]) - cleaned[at])

  // Each good reading, and the log's end, closes any run of wild ones that's just before it.
  var spikes = List<Spike>(), start: Size = 0
  for end in 0..=log.size {
    invariant start <= end, model.are_first_spikes(log, cleaned, window, tolerance, share, spikes)
    invariant model.are_good(
      log,
      cleaned,
      tolerance,
      share,
      model.end_of_first(spikes, spikes.size),
      min(start, log.size),
    )
    invariant every at in start..end { at < log.size and errors[at].abs() > allowed[at] }

    if end < log.size and errors[end].abs() > allowed[end] { continue }

    if errors[start..end].find_max_by(error => error.abs()) is some(worst) {
      spikes.push(Spike {
        start,
        length: end - start,
        worst_at: start + worst,
        error: errors[start + worst],
        is_settled: log.size >= window and 2 * (log.size - end) > window,
      })
    }

    start = end + 1
  }

  spikes
}

// The tolerance that applies to each reading, by the highest cleaned value up to and including it.
internal fn tolerances(cleaned: [Temperature], tolerance: Tolerance, share: Share) -> List<Int> {
  claim result.size == cleaned.size
  claim every at in 0..cleaned.size {
    result[at] == model.tolerance_at(cleaned, tolerance, share, at)
  }

  var peaks = List<Temperature>()
  for at, value in cleaned {
    invariant peaks.size == at, every i in 0..at { peaks[i] == model.peak_at(cleaned, i) }

    peaks.push(max(peaks.last() else value, value))
  }

  peaks.map(peak => if peak <= 0 { tolerance } else { max(tolerance, share * peak / 1000) })
}

// The window is centered on `at`, unless it has to slide inward to stay inside the log. A log
// that's too short for it gets the largest odd window that fits.
internal fn window_around(log: [Temperature], window: Window, at: Size) -> [Temperature] {
  require at < log.size

  claim result == model.window_at(log, window, at)

  size = min(window, if log.size % 2 == 1 { log.size } else { log.size - 1 })
  start = (at - size / 2).clamp(0, log.size - size)
  log[start..start + size]
}

internal fn middle_value(readings: [Temperature]) -> Temperature {
  require readings.size % 2 == 1

  claim readings.has(result)
  claim readings.count(reading => reading < result) <= readings.size / 2
  claim readings.count(reading => reading > result) <= readings.size / 2
  claim model.is_median(readings, result) by { model.balanced_is_median(readings, result) }

  readings.sorted()[readings.size / 2]
}
