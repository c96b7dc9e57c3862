// The filter's promises to a potter, proved of `clean`, `repair` and `list_spikes`. They hold of
// the `_into` forms and of the plain versions too, which are proved to give the same answers. This
// file is only here for its proofs, and the package's users can't import it.
import ./kilnfilter { clean, list_spikes, repair }
import ./model { window_span }
import ./plain
import ./readings { Share, Spike, Temperature, Tolerance, Window }

// The positions from `start` up to `end`, not including it.
pub data Span { start: Size, end: Size } where start <= end

pub spec fn Span.has(self, at: Int) -> Bool { @start <= at < @end }

// The temperatures from `low` to `high`, including both. A real sensor wanders a little, so a
// steady stretch needn't be a single temperature.
pub data Band { low: Temperature, high: Temperature }

pub spec fn Band.has(self, reading: Temperature) -> Bool { @low <= reading <= @high }

// Whether that position is in one of the spikes.
pub spec fn covers(spikes: [Spike], at: Int) -> Bool {
  any k in 0..spikes.size { spikes[k].start <= at < spikes[k].start + spikes[k].length }
}

// The run stays inside the band, and goes on for more than half the window.
pub spec fn is_lasting(log: [Temperature], window: Window, held: Band, run: Span) -> Bool {
  run.end <= log.size
    and 2 * (run.end - run.start) > window
    and every i in run.start..run.end { held.has(log[i]) }
}

// The stretch stays inside the band, apart from one spike that's shorter than half the window. It's
// at least a window long, and goes on for half a window each way from `at`, unless the log ends
// first. A log that's shorter than the window counts as the window.
pub spec fn is_steady_around(
  log: [Temperature],
  window: Window,
  steady: Band,
  stretch: Span,
  spike: Span,
  at: Size,
) -> Bool {
  stretch.has(at)
    and stretch.end <= log.size
    and stretch.end - stretch.start >= min(window, log.size)
    and 2 * (spike.end - spike.start) < min(window, log.size)
    and every i in stretch.start..stretch.end { spike.has(i) or steady.has(log[i]) }
    and (stretch.start == 0 or at - window / 2 >= stretch.start)
    and (stretch.end == log.size or at + window / 2 < stretch.end)
}

// Readings that stay inside a band for more than half the window come out inside that band. So a
// jump between two such bands is neither blurred nor moved, and a temperature that holds exactly
// comes out as it went in.
pub proof fn lasting_temperature_stays(
  log: [Temperature],
  window: Window,
  held: Band,
  run: Span,
  at: Size,
) {
  require is_lasting(log, window, held, run), run.has(at)

  claim held.has(clean(log, window)[at])

  // The run fills more than half of this reading's window, so it holds the middle value.
  spec span = window_span(log, window, at)
  spec inside = log[span.0..span.1]
  count_steady_readings(
    inside,
    max(run.start, span.0) - span.0,
    min(run.end, span.1) - span.0,
    held,
  )
}

// On a stretch that's steady apart from one short spike, a reading comes out inside the steady
// band.
pub proof fn short_spike_disappears(
  log: [Temperature],
  window: Window,
  steady: Band,
  stretch: Span,
  spike: Span,
  at: Size,
) {
  require is_steady_around(log, window, steady, stretch, spike, at)

  claim steady.has(clean(log, window)[at])

  // The steady readings on the two sides of the spike outnumber it.
  spec span = window_span(log, window, at)
  spec inside = log[span.0..span.1]
  spec from = spike.start.clamp(span.0, span.1) - span.0
  spec to = spike.end.clamp(span.0, span.1) - span.0
  count_steady_readings(inside, from, to, steady)
}

// Each cleaned reading is one that was logged less than a window away.
pub proof fn no_temperature_is_made_up(log: [Temperature], window: Window, at: Size) {
  require at < log.size

  claim clean(log, window).size == log.size
  claim log[max(at - window + 1, 0)..min(at + window, log.size)].has(clean(log, window)[at])
}

// So is each repaired reading.
pub proof fn repairing_makes_up_no_temperature(
  log: [Temperature],
  window: Window,
  tolerance: Tolerance,
  share: Share,
  at: Size,
) {
  require at < log.size

  spec repaired = repair(log, window, tolerance, share)
  claim repaired.size == log.size
  claim log[max(at - window + 1, 0)..min(at + window, log.size)].has(repaired[at])
}

// Repairing changes exactly the readings that the list's spikes cover, each to its cleaned value.
pub proof fn repairing_changes_what_is_listed(
  log: [Temperature],
  window: Window,
  tolerance: Tolerance,
  share: Share,
  at: Size,
) {
  require at < log.size

  spec spikes = list_spikes(log, window, tolerance, share)
  spec repaired = repair(log, window, tolerance, share)
  claim (repaired[at] != log[at]) == covers(spikes, at)
  claim if covers(spikes, at) { repaired[at] == clean(log, window)[at] }

  wild_readings_are_covered(
    log,
    clean(log, window),
    window,
    tolerance,
    share,
    spikes,
    spikes.size,
    at,
  )
}

// However a log goes on, a settled spike keeps its place in the list and all of its details. The
// spikes before it are settled too.
pub proof fn settled_spike_stays(
  log: [Temperature],
  longer: [Temperature],
  window: Window,
  tolerance: Tolerance,
  share: Share,
  k: Size,
) {
  require log.size <= longer.size, longer[..log.size] == log

  spec spikes = list_spikes(log, window, tolerance, share)
  spec later = list_spikes(longer, window, tolerance, share)
  claim if k < spikes.size and spikes[k].is_settled {
    k < later.size and every i in 0..=k { spikes[i].is_settled and later[i] == spikes[i] }
  }

  if k < spikes.size and spikes[k].is_settled {
    if k > 0 {
      settled_spike_stays(log, longer, window, tolerance, share, k - 1)
    }

    // Every window up to that of the good reading after the spike is already whole.
    prove every at in 0..=spikes[k].start + spikes[k].length {
      clean(longer, window)[at] == clean(log, window)[at]
    } by {
      cleaned_reading_stays(log, longer, window, at)
    }

    next_spike_stays(
      log,
      clean(log, window),
      longer,
      clean(longer, window),
      window,
      tolerance,
      share,
      spikes,
      later,
      k,
    )
  }
}

// Readings that stay for more than half the window inside a band that's no wider than the tolerance
// are neither listed nor repaired. So nor is any reading on either side of a jump between two such
// bands.
pub proof fn lasting_temperature_is_no_spike(
  log: [Temperature],
  window: Window,
  tolerance: Tolerance,
  share: Share,
  held: Band,
  run: Span,
  at: Size,
) {
  require is_lasting(log, window, held, run), run.has(at)
  require held.high - held.low <= tolerance

  claim not covers(list_spikes(log, window, tolerance, share), at)
  claim repair(log, window, tolerance, share)[at] == log[at]

  // The reading and its cleaned value are both in the band, so it isn't wild.
  lasting_temperature_stays(log, window, held, run, at)
  repairing_changes_what_is_listed(log, window, tolerance, share, at)
}

// On a stretch that's steady apart from one short spike, a reading that's further outside the band
// than the tolerance that applies to it is never missed. And no good reading is blamed for a spike
// beside it.
pub proof fn short_spike_is_caught(
  log: [Temperature],
  window: Window,
  tolerance: Tolerance,
  share: Share,
  steady: Band,
  stretch: Span,
  spike: Span,
  at: Size,
) {
  require is_steady_around(log, window, steady, stretch, spike, at)

  spec is_listed = covers(list_spikes(log, window, tolerance, share), at)
  spec allowed = model.tolerance_at(clean(log, window), tolerance, share, at)
  claim if log[at] < steady.low - allowed or log[at] > steady.high + allowed {
    is_listed and steady.has(repair(log, window, tolerance, share)[at])
  }

  claim if steady.has(log[at]) and steady.high - steady.low <= allowed { not is_listed }

  short_spike_disappears(log, window, steady, stretch, spike, at)
  repairing_changes_what_is_listed(log, window, tolerance, share, at)
}

// A call that leaves the share out gets the answer for a share of 0. Then only the given tolerance
// counts, as `share_goes_by_what_was_reached` shows.
pub proof fn no_share_means_zero(log: [Temperature], window: Window, tolerance: Tolerance) {
  claim list_spikes(log, window, tolerance) == plain.list_spikes(log, window, tolerance, share: 0)
  claim repair(log, window, tolerance) == plain.repair(log, window, tolerance, share: 0)
}

// Raising the share never makes a good reading wild.
pub proof fn larger_share_spares_good_readings(
  log: [Temperature],
  window: Window,
  tolerance: Tolerance,
  share: Share,
  larger: Share,
  at: Size,
) {
  require at < log.size, share <= larger

  claim if not covers(list_spikes(log, window, tolerance, share), at) {
    not covers(list_spikes(log, window, tolerance, larger), at)
      and repair(log, window, tolerance, larger)[at] == log[at]
  }

  repairing_changes_what_is_listed(log, window, tolerance, share, at)
}

// A reading is listed just if it's off by more than the tolerance, and by more than the share of
// every cleaned value so far. So neither a removed spike nor a later climb can hide one. This uses
// none of model.stet's words, and doesn't round.
pub proof fn share_goes_by_what_was_reached(
  log: [Temperature],
  window: Window,
  tolerance: Tolerance,
  share: Share,
  at: Size,
) {
  require at < log.size

  spec cleaned = clean(log, window)
  spec off_by = (Int(log[at]) - cleaned[at]).abs()
  claim covers(list_spikes(log, window, tolerance, share), at)
    == (off_by > tolerance and every i in 0..=at { 1000 * off_by > share * cleaned[i] })

  repairing_changes_what_is_listed(log, window, tolerance, share, at)
}

// The first `count` spikes cover every wild reading up to where the last of them ends.
proof fn wild_readings_are_covered(
  log: [Temperature],
  cleaned: [Temperature],
  window: Window,
  tolerance: Tolerance,
  share: Share,
  spikes: [Spike],
  count: Int,
  at: Size,
) {
  require model.are_spikes(log, cleaned, window, tolerance, share, spikes),
    0 <= count <= spikes.size

  claim if at < model.end_of_first(spikes, count)
      and model.is_wild(log, cleaned, tolerance, share, at) {
    covers(spikes, at)
  }

  if count > 0 {
    wild_readings_are_covered(log, cleaned, window, tolerance, share, spikes, count - 1, at)
  }
}

// Later readings don't change a cleaned one whose window is already whole.
proof fn cleaned_reading_stays(log: [Temperature], longer: [Temperature], window: Window, at: Int) {
  require window <= log.size <= longer.size, longer[..log.size] == log
  require 0 <= at, at + window / 2 < log.size

  claim clean(longer, window)[at] == clean(log, window)[at]
}

// A settled spike only depends on where the one before it ends, and on the readings and cleaned
// values up to its own end.
proof fn next_spike_stays(
  log: [Temperature],
  cleaned: [Temperature],
  longer: [Temperature],
  recleaned: [Temperature],
  window: Window,
  tolerance: Tolerance,
  share: Share,
  spikes: [Spike],
  later: [Spike],
  k: Size,
) {
  require model.are_spikes(log, cleaned, window, tolerance, share, spikes)
  require model.are_spikes(longer, recleaned, window, tolerance, share, later)
  require log.size <= longer.size, k < spikes.size, k <= later.size, spikes[k].is_settled
  require model.end_of_first(later, k) == model.end_of_first(spikes, k)
  require every at in 0..=spikes[k].start + spikes[k].length {
    longer[at] == log[at] and recleaned[at] == cleaned[at]
  }

  claim k < later.size and later[k] == spikes[k]

  // The peak only looks back, so the same tolerances apply up to there.
  prove every at in 0..=spikes[k].start + spikes[k].length {
    model.peak_at(recleaned, at) == model.peak_at(cleaned, at)
  }

  // It's a spike of the longer log too, where only one spike can come next.
  prove model.is_spike(longer, recleaned, window, tolerance, share, spikes[k])
  prove model.are_good(
    longer,
    recleaned,
    tolerance,
    share,
    model.end_of_first(later, k),
    spikes[k].start,
  )
  prove model.is_wild(longer, recleaned, tolerance, share, later[k].start)

  // Each begins at the first wild reading after the spike before.
  prove later[k].start == spikes[k].start
}

// Counts the readings in a band that fills `from..to` of a window, or that fills all the rest of
// it.
proof fn count_steady_readings(inside: [Temperature], from: Int, to: Int, steady: Band) {
  require 0 <= from <= to <= inside.size

  spec count = inside.count(reading => steady.has(reading))
  claim if every i in from..to { steady.has(inside[i]) } { count >= to - from }
  claim if every i in 0..inside.size { from <= i < to or steady.has(inside[i]) } {
    count >= inside.size - (to - from)
  }
}
