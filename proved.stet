// The filter's promises to a potter, proved of `clean`, `repair` and `list_spikes`. They hold of
// the `_into` forms and of the plain versions too, which are proved to give the same answers. This
// file is only here for its proofs, and the package's users can't import it.
//
// The words that the promises use come first. A promise is its `require` and `claim` lines. Any
// calls after those only name what it follows from: other promises, or lemmas in
// proofs/proved.stet.

part proofs/proved

import ./kilnfilter { clean, list_spikes, repair }
import ./model { window_at, window_span }
import ./plain
import ./readings { Share, Spike, Temperature, Tolerance, Window }

// The positions from `start` up to `end`, not including it.
pub data Span { start: Size, end: Size } where start <= end

pub spec fn Span.has(self, at: Int) -> Bool { @start <= at < @end }

// The temperatures from `low` to `high`, including both. A real sensor wanders a little, so a
// steady stretch needn't be a single temperature.
pub data Band { low: Temperature, high: Temperature }

pub spec fn Band.has(self, reading: Temperature) -> Bool { @low <= reading <= @high }

// Whether that position is in one of the spikes.
pub spec fn covers(spikes: [Spike], at: Int) -> Bool {
  any k in 0..spikes.size { spikes[k].start <= at < spikes[k].start + spikes[k].length }
}

// The run stays inside the band, and goes on for more than half the window.
pub spec fn is_lasting(log: [Temperature], window: Window, held: Band, run: Span) -> Bool {
  run.end <= log.size
    and 2 * (run.end - run.start) > window
    and every i in run.start..run.end { held.has(log[i]) }
}

// The stretch stays inside the band, apart from one spike that's shorter than half the window. It's
// at least a window long, and goes on for half a window each way from `at`, unless the log ends
// first. A log that's shorter than the window counts as the window.
pub spec fn is_steady_around(
  log: [Temperature],
  window: Window,
  steady: Band,
  stretch: Span,
  spike: Span,
  at: Size,
) -> Bool {
  stretch.has(at)
    and stretch.end <= log.size
    and stretch.end - stretch.start >= min(window, log.size)
    and 2 * (spike.end - spike.start) < min(window, log.size)
    and every i in stretch.start..stretch.end { spike.has(i) or steady.has(log[i]) }
    and (stretch.start == 0 or at - window / 2 >= stretch.start)
    and (stretch.end == log.size or at + window / 2 < stretch.end)
}

// Readings that stay inside a band for more than half the window come out inside that band. So a
// jump between two such bands is neither blurred nor moved, and a temperature that holds exactly
// comes out as it went in.
pub proof fn lasting_temperature_stays(
  log: [Temperature],
  window: Window,
  held: Band,
  run: Span,
  at: Size,
) {
  require is_lasting(log, window, held, run), run.has(at)

  claim held.has(clean(log, window)[at])

  run_fills_window(log, window, held, run, at)
}

// On a stretch that's steady apart from one short spike, a reading comes out inside the steady
// band.
pub proof fn short_spike_disappears(
  log: [Temperature],
  window: Window,
  steady: Band,
  stretch: Span,
  spike: Span,
  at: Size,
) {
  require is_steady_around(log, window, steady, stretch, spike, at)

  claim steady.has(clean(log, window)[at])

  spike_is_outnumbered(log, window, steady, stretch, spike, at)
}

// Each cleaned reading is one that was logged less than a window away.
pub proof fn no_temperature_is_made_up(log: [Temperature], window: Window, at: Size) {
  require at < log.size

  claim clean(log, window).size == log.size
  claim log[max(at - window + 1, 0)..min(at + window, log.size)].has(clean(log, window)[at])
}

// So is each repaired reading.
pub proof fn repairing_makes_up_no_temperature(
  log: [Temperature],
  window: Window,
  tolerance: Tolerance,
  share: Share,
  at: Size,
) {
  require at < log.size

  spec repaired = repair(log, window, tolerance, share)
  claim repaired.size == log.size
  claim log[max(at - window + 1, 0)..min(at + window, log.size)].has(repaired[at])
}

// Repairing changes exactly the readings that the list's spikes cover, each to its cleaned value.
pub proof fn repairing_changes_what_is_listed(
  log: [Temperature],
  window: Window,
  tolerance: Tolerance,
  share: Share,
  at: Size,
) {
  require at < log.size

  spec spikes = list_spikes(log, window, tolerance, share)
  spec repaired = repair(log, window, tolerance, share)
  claim (repaired[at] != log[at]) == covers(spikes, at)
  claim if covers(spikes, at) { repaired[at] == clean(log, window)[at] }

  wild_reading_is_listed(log, window, tolerance, share, at)
}

// However a log goes on, a settled spike keeps its place in the list and all of its details. The
// spikes before it are settled too.
pub proof fn settled_spike_stays(
  log: [Temperature],
  longer: [Temperature],
  window: Window,
  tolerance: Tolerance,
  share: Share,
  k: Size,
) {
  require log.size <= longer.size, longer[..log.size] == log

  spec spikes = list_spikes(log, window, tolerance, share)
  spec later = list_spikes(longer, window, tolerance, share)
  claim if k < spikes.size and spikes[k].is_settled {
    k < later.size and every i in 0..=k { spikes[i].is_settled and later[i] == spikes[i] }
  }

  spikes_stay_up_to(log, longer, window, tolerance, share, k)
}

// Readings that stay for more than half the window inside a band that's no wider than the tolerance
// are neither listed nor repaired. So nor is any reading on either side of a jump between two such
// bands.
pub proof fn lasting_temperature_is_no_spike(
  log: [Temperature],
  window: Window,
  tolerance: Tolerance,
  share: Share,
  held: Band,
  run: Span,
  at: Size,
) {
  require is_lasting(log, window, held, run), run.has(at)
  require held.high - held.low <= tolerance

  claim not covers(list_spikes(log, window, tolerance, share), at)
  claim repair(log, window, tolerance, share)[at] == log[at]

  // The reading and its cleaned value are both in the band, so it isn't wild.
  lasting_temperature_stays(log, window, held, run, at)
  repairing_changes_what_is_listed(log, window, tolerance, share, at)
}

// On a stretch that's steady apart from one short spike, a reading that's further outside the band
// than the tolerance that applies to it is never missed. And no good reading is blamed for a spike
// beside it.
pub proof fn short_spike_is_caught(
  log: [Temperature],
  window: Window,
  tolerance: Tolerance,
  share: Share,
  steady: Band,
  stretch: Span,
  spike: Span,
  at: Size,
) {
  require is_steady_around(log, window, steady, stretch, spike, at)

  spec is_listed = covers(list_spikes(log, window, tolerance, share), at)
  spec allowed = model.tolerance_at(clean(log, window), tolerance, share, at)
  claim if log[at] < steady.low - allowed or log[at] > steady.high + allowed {
    is_listed and steady.has(repair(log, window, tolerance, share)[at])
  }

  claim if steady.has(log[at]) and steady.high - steady.low <= allowed { not is_listed }

  short_spike_disappears(log, window, steady, stretch, spike, at)
  repairing_changes_what_is_listed(log, window, tolerance, share, at)
}

// A call that leaves the share out gets the answer for a share of 0. Then only the given tolerance
// counts, as `share_goes_by_what_was_reached` shows.
pub proof fn no_share_means_zero(log: [Temperature], window: Window, tolerance: Tolerance) {
  claim list_spikes(log, window, tolerance) == plain.list_spikes(log, window, tolerance, share: 0)
  claim repair(log, window, tolerance) == plain.repair(log, window, tolerance, share: 0)
}

// Raising the share never makes a good reading wild.
pub proof fn larger_share_spares_good_readings(
  log: [Temperature],
  window: Window,
  tolerance: Tolerance,
  share: Share,
  larger: Share,
  at: Size,
) {
  require at < log.size, share <= larger

  claim if not covers(list_spikes(log, window, tolerance, share), at) {
    not covers(list_spikes(log, window, tolerance, larger), at)
      and repair(log, window, tolerance, larger)[at] == log[at]
  }

  repairing_changes_what_is_listed(log, window, tolerance, share, at)
}

// A reading is listed just if it's off by more than the tolerance, and by more than the share of
// every cleaned value so far. So neither a removed spike nor a later climb can hide one. This uses
// none of model.stet's words, and doesn't round.
pub proof fn share_goes_by_what_was_reached(
  log: [Temperature],
  window: Window,
  tolerance: Tolerance,
  share: Share,
  at: Size,
) {
  require at < log.size

  spec cleaned = clean(log, window)
  spec off_by = (Int(log[at]) - cleaned[at]).abs()
  claim covers(list_spikes(log, window, tolerance, share), at)
    == (off_by > tolerance and every i in 0..=at { 1000 * off_by > share * cleaned[i] })

  repairing_changes_what_is_listed(log, window, tolerance, share, at)
}
