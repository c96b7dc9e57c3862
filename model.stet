// What a cleaned log is, in terms of counting, and what a repaired log and a list of spikes are.
// These are the definitions that a reader has to trust. Nothing here is compiled.
//
// The plain filter and the fast one are each proved to give such an answer, and proofs/model.stet
// shows that there's only one.

part proofs/model

import ./readings { Share, Spike, Temperature, Tolerance, Window }

// Each logged reading has been replaced by the median of its window.
pub spec fn is_cleaned(log: [Temperature], window: Window, cleaned: [Temperature]) -> Bool {
  cleaned.size == log.size
    and every at in 0..log.size { is_median(window_at(log, window, at), cleaned[at]) }
}

pub spec fn window_at(log: [Temperature], window: Window, at: Int) -> [Temperature] {
  require 0 <= at < log.size

  (start, end) = window_span(log, window, at)
  log[start..end]
}

// Where the window for `at` starts and ends.
pub spec fn window_span(log: [Temperature], window: Window, at: Int) -> (Int, Int) {
  size = min(window, if log.size % 2 == 1 { log.size } else { log.size - 1 })
  start = max(min(at - size / 2, log.size - size), 0)
  (start, start + size)
}

// How many of the readings are colder than the limit.
pub spec fn colder(readings: [Temperature], limit: Int) -> Int {
  readings.count(reading => reading < limit)
}

// The value would be at position `rank` if the readings were sorted. So it's colder than a limit
// just when more than `rank` of them are.
pub spec fn has_rank(readings: [Temperature], rank: Int, value: Temperature) -> Bool {
  every limit: Int { (value < limit) == (colder(readings, limit) > rank) }
}

pub spec fn is_median(window: [Temperature], value: Temperature) -> Bool {
  has_rank(window, window.size / 2, value)
}

// Each of the medians is that of the window that starts at the same position in the log.
pub spec fn are_medians(log: [Temperature], size: Size, medians: [Temperature]) -> Bool {
  medians.size + size - 1 <= log.size
    and every at in 0..medians.size { is_median(log[at..at + size], medians[at]) }
}

// How far the reading at that position is above its cleaned value.
pub spec fn error_at(log: [Temperature], cleaned: [Temperature], at: Int) -> Int {
  require 0 <= at < log.size, cleaned.size == log.size

  Int(log[at]) - cleaned[at]
}

// The highest cleaned value up to that position, and including it.
pub spec fn peak_at(cleaned: [Temperature], at: Int) -> Temperature {
  require 0 <= at < cleaned.size

  claim every i in 0..=at { cleaned[i] <= result }
  claim any i in 0..=at { cleaned[i] == result }

  if at == 0 { cleaned[0] } else { max(peak_at(cleaned, at - 1), cleaned[at]) }
}

// The tolerance that applies to the reading at that position.
pub spec fn tolerance_at(
  cleaned: [Temperature],
  tolerance: Tolerance,
  share: Share,
  at: Int,
) -> Int {
  require 0 <= at < cleaned.size

  peak = peak_at(cleaned, at)
  if peak <= 0 { tolerance } else { max(tolerance, share * peak / 1000) }
}

pub spec fn is_wild(
  log: [Temperature],
  cleaned: [Temperature],
  tolerance: Tolerance,
  share: Share,
  at: Int,
) -> Bool {
  require 0 <= at < log.size, cleaned.size == log.size

  error_at(log, cleaned, at).abs() > tolerance_at(cleaned, tolerance, share, at)
}

// Each wild reading has been replaced by its cleaned value, and no other has changed.
pub spec fn is_repaired(
  log: [Temperature],
  cleaned: [Temperature],
  tolerance: Tolerance,
  share: Share,
  repaired: [Temperature],
) -> Bool {
  cleaned.size == log.size and repaired.size == log.size and every at in 0..log.size {
    repaired[at] == if is_wild(log, cleaned, tolerance, share, at) { cleaned[at] } else { log[at] }
  }
}

// The list has every spike of the log, earliest first, and nothing else.
pub spec fn are_spikes(
  log: [Temperature],
  cleaned: [Temperature],
  window: Window,
  tolerance: Tolerance,
  share: Share,
  spikes: [Spike],
) -> Bool {
  are_first_spikes(log, cleaned, window, tolerance, share, spikes)
    and are_good(log, cleaned, tolerance, share, end_of_first(spikes, spikes.size), log.size)
}

// Each of them is a spike, with only good readings between it and the one before.
pub spec fn are_first_spikes(
  log: [Temperature],
  cleaned: [Temperature],
  window: Window,
  tolerance: Tolerance,
  share: Share,
  spikes: [Spike],
) -> Bool {
  every k in 0..spikes.size {
    is_spike(log, cleaned, window, tolerance, share, spikes[k])
      and are_good(log, cleaned, tolerance, share, end_of_first(spikes, k), spikes[k].start)
  }
}

// The position just after the first `count` spikes.
pub spec fn end_of_first(spikes: [Spike], count: Int) -> Int {
  require 0 <= count <= spikes.size

  if count == 0 { 0 } else { spikes[count - 1].start + spikes[count - 1].length }
}

// No reading from `start` up to `end` is wild.
pub spec fn are_good(
  log: [Temperature],
  cleaned: [Temperature],
  tolerance: Tolerance,
  share: Share,
  start: Int,
  end: Int,
) -> Bool {
  0 <= start <= end <= log.size == cleaned.size
    and every at in start..end { not is_wild(log, cleaned, tolerance, share, at) }
}

// It's a run of wild readings that goes on as far as it can, and all its details are right.
pub spec fn is_spike(
  log: [Temperature],
  cleaned: [Temperature],
  window: Window,
  tolerance: Tolerance,
  share: Share,
  spike: Spike,
) -> Bool {
  end = spike.start + spike.length
  spike.start <= spike.worst_at < end <= log.size == cleaned.size
    and every at in spike.start..end {
      is_wild(log, cleaned, tolerance, share, at)
        and error_at(log, cleaned, at).abs() <= spike.error.abs()
    }
    and (end == log.size or not is_wild(log, cleaned, tolerance, share, end))
    and spike.error == error_at(log, cleaned, spike.worst_at)
    and every at in spike.start..spike.worst_at {
      error_at(log, cleaned, at).abs() < spike.error.abs()
    }
    and spike.is_settled == (log.size >= window and 2 * (log.size - end) > window)
}
