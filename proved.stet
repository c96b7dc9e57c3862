// The filter's promises to a potter, proved of `clean`, `repair` and `list_spikes`. They hold of
// the `_into` forms and of the plain versions too, which are proved to give the same answers. This
// file is only here for its proofs, and the package's users can't import it.
import ./kilnfilter { clean, list_spikes, repair }
import ./model { window_span }
import ./readings { Share, Spike, Temperature, Tolerance, Window }

// Readings that stay inside a band for more than half the window come out inside that band. So a
// jump between two such bands is neither blurred nor moved, and a temperature that holds exactly
// comes out as it went in.
pub proof fn lasting_temperature_stays(
  log: [Temperature],
  window: Window,
  held: Band,
  run: Span,
  at: Size,
) {
  require run.has(at), run.end <= log.size, 2 * (run.end - run.start) > window
  require every i in run.start..run.end { held.has(log[i]) }

  claim held.has(clean(log, window)[at])

  // The run fills more than half of this reading's window, so it holds the middle value.
  spec span = window_span(log, window, at)
  spec inside = log[span.0..span.1]
  count_steady_readings(
    inside,
    max(run.start, span.0) - span.0,
    min(run.end, span.1) - span.0,
    held,
  )
}

// A stretch stays inside a steady band, apart from one spike that's shorter than half the window.
// Its readings all come out inside that band, wherever the stretch goes on for half a window each
// way or the log ends first. A log that's shorter than the window counts as the window.
pub proof fn short_spike_disappears(
  log: [Temperature],
  window: Window,
  steady: Band,
  stretch: Span,
  spike: Span,
  at: Size,
) {
  require stretch.has(at), stretch.end <= log.size
  require stretch.end - stretch.start >= min(window, log.size)
  require 2 * (spike.end - spike.start) < min(window, log.size)
  require every i in stretch.start..stretch.end { spike.has(i) or steady.has(log[i]) }
  require stretch.start == 0 or at - window / 2 >= stretch.start
  require stretch.end == log.size or at + window / 2 < stretch.end

  claim steady.has(clean(log, window)[at])

  // The steady readings on the two sides of the spike outnumber it.
  spec span = window_span(log, window, at)
  spec inside = log[span.0..span.1]
  spec from = spike.start.clamp(span.0, span.1) - span.0
  spec to = spike.end.clamp(span.0, span.1) - span.0
  count_steady_readings(inside, from, to, steady)
}

// Each cleaned reading is one that was logged less than a window away.
pub proof fn no_temperature_is_made_up(log: [Temperature], window: Window, at: Size) {
  require at < log.size

  claim clean(log, window).size == log.size
  claim log[max(at - window + 1, 0)..min(at + window, log.size)].has(clean(log, window)[at])
}

// So is each repaired reading.
pub proof fn repairing_makes_up_no_temperature(
  log: [Temperature],
  window: Window,
  tolerance: Tolerance,
  share: Share,
  at: Size,
) {
  require at < log.size

  spec repaired = repair(log, window, tolerance, share)
  claim repaired.size == log.size
  claim log[max(at - window + 1, 0)..min(at + window, log.size)].has(repaired[at])
}

// Repairing changes exactly the readings that the list's spikes cover, each to its cleaned value.
pub proof fn repairing_changes_what_is_listed(
  log: [Temperature],
  window: Window,
  tolerance: Tolerance,
  share: Share,
  at: Size,
) {
  require at < log.size

  spec spikes = list_spikes(log, window, tolerance, share)
  spec repaired = repair(log, window, tolerance, share)
  claim (repaired[at] != log[at]) == covers(spikes, at)
  claim if covers(spikes, at) { repaired[at] == clean(log, window)[at] }

  wild_readings_are_covered(
    log,
    clean(log, window),
    window,
    tolerance,
    share,
    spikes,
    spikes.size,
    at,
  )
}

// However a log goes on, a settled spike keeps its place in the list and all of its details. The
// spikes before it are settled too.
pub proof fn settled_spike_stays(
  log: [Temperature],
  longer: [Temperature],
  window: Window,
  tolerance: Tolerance,
  share: Share,
  k: Size,
) {
  require log.size <= longer.size, longer[..log.size] == log

  spec spikes = list_spikes(log, window, tolerance, share)
  spec later = list_spikes(longer, window, tolerance, share)
  claim if k < spikes.size and spikes[k].is_settled {
    k < later.size and every i in 0..=k { spikes[i].is_settled and later[i] == spikes[i] }
  }

  if k < spikes.size and spikes[k].is_settled {
    if k > 0 {
      settled_spike_stays(log, longer, window, tolerance, share, k - 1)
    }

    // Every window up to that of the good reading after the spike is already whole.
    prove every at in 0..=spikes[k].start + spikes[k].length {
      clean(longer, window)[at] == clean(log, window)[at]
    } by {
      cleaned_reading_stays(log, longer, window, at)
    }

    next_spike_stays(
      log,
      clean(log, window),
      longer,
      clean(longer, window),
      window,
      tolerance,
      share,
      spikes,
      later,
      k,
    )
  }
}

// Readings that stay for more than half the window inside a band that's no wider than the tolerance
// are neither listed nor repaired. So nor is any reading on either side of a jump between two such
// bands.
pub proof fn lasting_temperature_is_no_spike(
  log: [Temperature],
  window: Window,
  tolerance: Tolerance,
  share: Share,
  held: Band,
  run: Span,
  at: Size,
) {
  require run.has(at), run.end <= log.size, 2 * (run.end - run.start) > window
  require every i in run.start..run.end { held.has(log[i]) }
  require held.high - held.low <= tolerance

  claim not covers(list_spikes(log, window, tolerance, share), at)
  claim repair(log, window, tolerance, share)[at] == log[at]

  // The reading and its cleaned value are both in the band, so it isn't wild.
  lasting_temperature_stays(log, window, held, run, at)
  repairing_changes_what_is_listed(log, window, tolerance, share, at)
}

// On a stretch like that of `short_spike_disappears`, a reading that's further outside the band
// than the tolerance that applies to it is never missed. And no good reading is blamed for a spike
// beside it.
pub proof fn short_spike_is_caught(
  log: [Temperature],
  window: Window,
  tolerance: Tolerance,
  share: Share,
  steady: Band,
  stretch: Span,
  spike: Span,
  at: Size,
) {
  require stretch.has(at), stretch.end <= log.size
  require stretch.end - stretch.start >= min(window, log.size)
  require 2 * (spike.end - spike.start) < min(window, log.size)
  require every i in stretch.start..stretch.end { spike.has(i) or steady.has(log[i]) }
  require stretch.start == 0 or at - window / 2 >= stretch.start
  require stretch.end == log.size or at + window / 2 < stretch.end

  spec is_listed = covers(list_spikes(log, window, tolerance, share), at)
  spec allowed = model.tolerance_at(clean(log, window), tolerance, share, at)
  claim if log[at] < steady.low - allowed or log[at] > steady.high + allowed {
    is_listed and steady.has(repair(log, window, tolerance, share)[at])
  }

  claim if steady.has(log[at]) and steady.high - steady.low <= allowed { not is_listed }

  short_spike_disappears(log, window, steady, stretch, spike, at)
  repairing_changes_what_is_listed(log, window, tolerance, share, at)
}

// With a share of 0, which is what a call without one gets, only the given tolerance counts.
pub proof fn zero_share_changes_nothing(
  log: [Temperature],
  window: Window,
  tolerance: Tolerance,
  at: Size,
) {
  require at < log.size

  spec cleaned = clean(log, window)[at]
  spec is_wild = (Int(log[at]) - cleaned).abs() > tolerance
  claim covers(list_spikes(log, window, tolerance), at) == is_wild
  claim repair(log, window, tolerance)[at] == if is_wild { cleaned } else { log[at] }

  repairing_changes_what_is_listed(log, window, tolerance, 0, at)
}

// Raising the share never makes a good reading wild.
pub proof fn larger_share_spares_good_readings(
  log: [Temperature],
  window: Window,
  tolerance: Tolerance,
  share: Share,
  larger: Share,
  at: Size,
) {
  require at < log.size, share <= larger

  claim if not covers(list_spikes(log, window, tolerance, share), at) {
    not covers(list_spikes(log, window, tolerance, larger), at)
      and repair(log, window, tolerance, larger)[at] == log[at]
  }

  repairing_changes_what_is_listed(log, window, tolerance, share, at)
}

// A reading is listed just if it's off by more than the tolerance, and by more than the share of
// every cleaned value so far. So neither a removed spike nor a later climb can hide one. This uses
// none of model.stet's words, and doesn't round.
pub proof fn share_goes_by_what_was_reached(
  log: [Temperature],
  window: Window,
  tolerance: Tolerance,
  share: Share,
  at: Size,
) {
  require at < log.size

  spec cleaned = clean(log, window)
  spec off_by = (Int(log[at]) - cleaned[at]).abs()
  claim covers(list_spikes(log, window, tolerance, share), at)
    == (off_by > tolerance and every i in 0..=at { 1000 * off_by > share * cleaned[i] })

  repairing_changes_what_is_listed(log, window, tolerance, share, at)
}

// Whether that position is in one of the spikes.
pub spec fn covers(spikes: [Spike], at: Int) -> Bool {
  any k in 0..spikes.size { spikes[k].start <= at < spikes[k].start + spikes[k].length }
}

// The first `count` spikes cover every wild reading up to where the last of them ends.
proof fn wild_readings_are_covered(
  log: [Temperature],
  cleaned: [Temperature],
  window: Window,
  tolerance: Tolerance,
  share: Share,
  spikes: [Spike],
  count: Int,
  at: Size,
) {
  require model.are_spikes(log, cleaned, window, tolerance, share, spikes),
    0 <= count <= spikes.size

  claim if at < model.end_of_first(spikes, count)
      and model.is_wild(log, cleaned, tolerance, share, at) {
    covers(spikes, at)
  }

  if count > 0 {
    wild_readings_are_covered(log, cleaned, window, tolerance, share, spikes, count - 1, at)
  }
}

// Later readings don't change a cleaned one whose window is already whole.
proof fn cleaned_reading_stays(log: [Temperature], longer: [Temperature], window: Window, at: Int) {
  require window <= log.size <= longer.size, longer[..log.size] == log
  require 0 <= at, at + window / 2 < log.size

  claim clean(longer, window)[at] == clean(log, window)[at]
}

// A settled spike only depends on where the one before it ends, and on the readings and cleaned
// values up to its own end.
proof fn next_spike_stays(
  log: [Temperature],
  cleaned: [Temperature],
  longer: [Temperature],
  recleaned: [Temperature],
  window: Window,
  tolerance: Tolerance,
  share: Share,
  spikes: [Spike],
  later: [Spike],
  k: Size,
) {
  require model.are_spikes(log, cleaned, window, tolerance, share, spikes)
  require model.are_spikes(longer, recleaned, window, tolerance, share, later)
  require log.size <= longer.size, k < spikes.size, k <= later.size, spikes[k].is_settled
  require model.end_of_first(later, k) == model.end_of_first(spikes, k)
  require every at in 0..=spikes[k].start + spikes[k].length {
    longer[at] == log[at] and recleaned[at] == cleaned[at]
  }

  claim k < later.size and later[k] == spikes[k]

  // The peak only looks back, so the same tolerances apply up to there.
  prove every at in 0..=spikes[k].start + spikes[k].length {
    model.peak_at(recleaned, at) == model.peak_at(cleaned, at)
  }

  // It's a spike of the longer log too, where only one spike can come next.
  prove model.is_spike(longer, recleaned, window, tolerance, share, spikes[k])
  prove model.are_good(
    longer,
    recleaned,
    tolerance,
    share,
    model.end_of_first(later, k),
    spikes[k].start,
  )
  prove model.is_wild(longer, recleaned, tolerance, share, later[k].start)

  // Each begins at the first wild reading after the spike before.
  prove later[k].start == spikes[k].start
}

// Counts the readings in a band that fills `from..to` of a window, or that fills all the rest of
// it.
proof fn count_steady_readings(inside: [Temperature], from: Int, to: Int, steady: Band) {
  require 0 <= from <= to <= inside.size

  spec count = inside.count(reading => steady.has(reading))
  claim if every i in from..to { steady.has(inside[i]) } { count >= to - from }
  claim if every i in 0..inside.size { from <= i < to or steady.has(inside[i]) } {
    count >= inside.size - (to - from)
  }
}

// The positions from `start` up to `end`, not including it.
pub data Span { start: Size, end: Size } where start <= end

pub spec fn Span.has(self, at: Int) -> Bool { @start <= at < @end }

// The temperatures from `low` to `high`, including both. A real sensor wanders a little, so a
// steady stretch needn't be a single temperature.
pub data Band { low: Temperature, high: Temperature }

pub spec fn Band.has(self, reading: Temperature) -> Bool { @low <= reading <= @high }
