// The filter's promises to a potter, proved of `clean`. They hold of `clean_into` and of the plain
// version too, which are proved to give the same answers. This file is only here for its proofs,
// and the package's users can't import it.
import ./kilnfilter { clean, repair }
import ./model { window_span }
import ./readings { Temperature, Tolerance, Window }

// Readings that stay inside a band for more than half the window come out inside that band. So a
// jump between two such bands is neither blurred nor moved, and a temperature that holds exactly
// comes out as it went in.
pub proof fn lasting_temperature_stays(
  log: [Temperature],
  window: Window,
  held: Band,
  run: Span,
  at: Size,
) {
  require run.has(at), run.end <= log.size, 2 * (run.end - run.start) > window
  require every i in run.start..run.end { held.has(log[i]) }

  claim held.has(clean(log, window)[at])

  // The run fills more than half of this reading's window, so it holds the middle value.
  spec span = window_span(log, window, at)
  spec inside = log[span.0..span.1]
  count_steady_readings(
    inside,
    max(run.start, span.0) - span.0,
    min(run.end, span.1) - span.0,
    held,
  )
}

// A stretch stays inside a steady band, apart from one spike that's shorter than half the window.
// Its readings all come out inside that band, wherever the stretch goes on for half a window each
// way or the log ends first. A log that's shorter than the window counts as the window.
pub proof fn short_spike_disappears(
  log: [Temperature],
  window: Window,
  steady: Band,
  stretch: Span,
  spike: Span,
  at: Size,
) {
  require stretch.has(at), stretch.end <= log.size
  require stretch.end - stretch.start >= min(window, log.size)
  require 2 * (spike.end - spike.start) < min(window, log.size)
  require every i in stretch.start..stretch.end { spike.has(i) or steady.has(log[i]) }
  require stretch.start == 0 or at - window / 2 >= stretch.start
  require stretch.end == log.size or at + window / 2 < stretch.end

  claim steady.has(clean(log, window)[at])

  // The steady readings on the two sides of the spike outnumber it.
  spec span = window_span(log, window, at)
  spec inside = log[span.0..span.1]
  spec from = spike.start.clamp(span.0, span.1) - span.0
  spec to = spike.end.clamp(span.0, span.1) - span.0
  count_steady_readings(inside, from, to, steady)
}

// Each cleaned reading is one that was logged less than a window away.
pub proof fn no_temperature_is_made_up(log: [Temperature], window: Window, at: Size) {
  require at < log.size

  claim clean(log, window).size == log.size
  claim log[max(at - window + 1, 0)..min(at + window, log.size)].has(clean(log, window)[at])
}

// So is each repaired reading.
pub proof fn repairing_makes_up_no_temperature(
  log: [Temperature],
  window: Window,
  tolerance: Tolerance,
  at: Size,
) {
  require at < log.size

  spec repaired = repair(log, window, tolerance)
  claim repaired.size == log.size
  claim log[max(at - window + 1, 0)..min(at + window, log.size)].has(repaired[at])

  no_temperature_is_made_up(log, window, at)
}

// Counts the readings in a band that fills `from..to` of a window, or that fills all the rest of
// it.
proof fn count_steady_readings(inside: [Temperature], from: Int, to: Int, steady: Band) {
  require 0 <= from <= to <= inside.size

  spec count = inside.count(reading => steady.has(reading))
  claim if every i in from..to { steady.has(inside[i]) } { count >= to - from }
  claim if every i in 0..inside.size { from <= i < to or steady.has(inside[i]) } {
    count >= inside.size - (to - from)
  }
}

// The positions from `start` up to `end`, not including it.
pub data Span { start: Size, end: Size } where start <= end

pub spec fn Span.has(self, at: Int) -> Bool { @start <= at < @end }

// The temperatures from `low` to `high`, including both. A real sensor wanders a little, so a
// steady stretch needn't be a single temperature.
pub data Band { low: Temperature, high: Temperature }

pub spec fn Band.has(self, reading: Temperature) -> Bool { @low <= reading <= @high }
