// The steps that prove the promises in proved.stet.
part of proved

// More than half of the window is inside the band, so its middle value is too.
spec fn is_mostly_in(inside: [Temperature], band: Band) -> Bool {
  2 * inside.count(reading => band.has(reading)) > inside.size
}

// A lasting run fills more than half of the window of each of its readings.
proof fn run_fills_window(log: [Temperature], window: Window, held: Band, run: Span, at: Size) {
  require is_lasting(log, window, held, run), run.has(at)

  claim is_mostly_in(window_at(log, window, at), held)
}

// The steady readings on the two sides of a short spike outnumber it.
proof fn spike_is_outnumbered(
  log: [Temperature],
  window: Window,
  steady: Band,
  stretch: Span,
  spike: Span,
  at: Size,
) {
  require is_steady_around(log, window, steady, stretch, spike, at)

  claim is_mostly_in(window_at(log, window, at), steady)

  spec span = window_span(log, window, at)
  spec inside = log[span.0..span.1]
  spec from = spike.start.clamp(span.0, span.1) - span.0
  spec to = spike.end.clamp(span.0, span.1) - span.0
  count_steady_readings(inside, from, to, steady)
}

// Counts the readings in a band that fills `from..to` of a window, or that fills all the rest of
// it.
proof fn count_steady_readings(inside: [Temperature], from: Int, to: Int, steady: Band) {
  require 0 <= from <= to <= inside.size

  spec count = inside.count(reading => steady.has(reading))
  claim if every i in from..to { steady.has(inside[i]) } { count >= to - from }
  claim if every i in 0..inside.size { from <= i < to or steady.has(inside[i]) } {
    count >= inside.size - (to - from)
  }
}

proof fn wild_reading_is_listed(
  log: [Temperature],
  window: Window,
  tolerance: Tolerance,
  share: Share,
  at: Size,
) {
  require at < log.size

  spec spikes = list_spikes(log, window, tolerance, share)
  claim if model.is_wild(log, clean(log, window), tolerance, share, at) { covers(spikes, at) }

  wild_readings_are_covered(
    log,
    clean(log, window),
    window,
    tolerance,
    share,
    spikes,
    spikes.size,
    at,
  )
}

// The first `count` spikes cover every wild reading up to where the last of them ends.
proof fn wild_readings_are_covered(
  log: [Temperature],
  cleaned: [Temperature],
  window: Window,
  tolerance: Tolerance,
  share: Share,
  spikes: [Spike],
  count: Int,
  at: Size,
) {
  require model.are_spikes(log, cleaned, window, tolerance, share, spikes),
    0 <= count <= spikes.size

  claim if at < model.end_of_first(spikes, count)
      and model.is_wild(log, cleaned, tolerance, share, at) {
    covers(spikes, at)
  }

  if count > 0 {
    wild_readings_are_covered(log, cleaned, window, tolerance, share, spikes, count - 1, at)
  }
}

// This is `settled_spike_stays`, by induction on the spike's place in the list.
proof fn spikes_stay_up_to(
  log: [Temperature],
  longer: [Temperature],
  window: Window,
  tolerance: Tolerance,
  share: Share,
  k: Size,
) {
  require log.size <= longer.size, longer[..log.size] == log

  spec spikes = list_spikes(log, window, tolerance, share)
  spec later = list_spikes(longer, window, tolerance, share)
  claim if k < spikes.size and spikes[k].is_settled {
    k < later.size and every i in 0..=k { spikes[i].is_settled and later[i] == spikes[i] }
  }

  if k < spikes.size and spikes[k].is_settled {
    if k > 0 {
      spikes_stay_up_to(log, longer, window, tolerance, share, k - 1)
    }

    // Every window up to that of the good reading after the spike is already whole.
    prove every at in 0..=spikes[k].start + spikes[k].length {
      clean(longer, window)[at] == clean(log, window)[at]
    } by {
      cleaned_reading_stays(log, longer, window, at)
    }

    next_spike_stays(
      log,
      clean(log, window),
      longer,
      clean(longer, window),
      window,
      tolerance,
      share,
      spikes,
      later,
      k,
    )
  }
}

// Later readings don't change a cleaned one whose window is already whole.
proof fn cleaned_reading_stays(log: [Temperature], longer: [Temperature], window: Window, at: Int) {
  require window <= log.size <= longer.size, longer[..log.size] == log
  require 0 <= at, at + window / 2 < log.size

  claim clean(longer, window)[at] == clean(log, window)[at]
}

// A settled spike only depends on where the one before it ends, and on the readings and cleaned
// values up to its own end.
proof fn next_spike_stays(
  log: [Temperature],
  cleaned: [Temperature],
  longer: [Temperature],
  recleaned: [Temperature],
  window: Window,
  tolerance: Tolerance,
  share: Share,
  spikes: [Spike],
  later: [Spike],
  k: Size,
) {
  require model.are_spikes(log, cleaned, window, tolerance, share, spikes)
  require model.are_spikes(longer, recleaned, window, tolerance, share, later)
  require log.size <= longer.size, k < spikes.size, k <= later.size, spikes[k].is_settled
  require model.end_of_first(later, k) == model.end_of_first(spikes, k)
  require every at in 0..=spikes[k].start + spikes[k].length {
    longer[at] == log[at] and recleaned[at] == cleaned[at]
  }

  claim k < later.size and later[k] == spikes[k]

  // The peak only looks back, so the same tolerances apply up to there.
  prove every at in 0..=spikes[k].start + spikes[k].length {
    model.peak_at(recleaned, at) == model.peak_at(cleaned, at)
  }

  // It's a spike of the longer log too, where only one spike can come next.
  prove model.is_spike(longer, recleaned, window, tolerance, share, spikes[k])
  prove model.are_good(
    longer,
    recleaned,
    tolerance,
    share,
    model.end_of_first(later, k),
    spikes[k].start,
  )
  prove model.is_wild(longer, recleaned, tolerance, share, later[k].start)

  // Each begins at the first wild reading after the spike before.
  prove later[k].start == spikes[k].start
}
