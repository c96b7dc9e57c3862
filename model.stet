// What a cleaned log is, in terms of counting, and what a repaired one is. The plain filter and the
// fast one are each proved to give such a log, and there's only one. Nothing here is compiled.
import ./readings { Temperature, Tolerance, Window }

// Each logged reading has been replaced by the median of its window.
pub spec fn is_cleaned(log: [Temperature], window: Window, cleaned: [Temperature]) -> Bool {
  cleaned.size == log.size
    and every at in 0..log.size { is_median(window_at(log, window, at), cleaned[at]) }
}

pub spec fn window_at(log: [Temperature], window: Window, at: Int) -> [Temperature] {
  require 0 <= at < log.size

  (start, end) = window_span(log, window, at)
  log[start..end]
}

// Where the window for `at` starts and ends.
pub spec fn window_span(log: [Temperature], window: Window, at: Int) -> (Int, Int) {
  size = min(window, if log.size % 2 == 1 { log.size } else { log.size - 1 })
  start = max(min(at - size / 2, log.size - size), 0)
  (start, start + size)
}

// How many of the readings are colder than the limit.
pub spec fn colder(readings: [Temperature], limit: Int) -> Int {
  readings.count(reading => reading < limit)
}

// The value would be at position `rank` if the readings were sorted. So it's colder than a limit
// just when more than `rank` of them are.
pub spec fn has_rank(readings: [Temperature], rank: Int, value: Temperature) -> Bool {
  every limit: Int { (value < limit) == (colder(readings, limit) > rank) }
}

pub spec fn is_median(window: [Temperature], value: Temperature) -> Bool {
  has_rank(window, window.size / 2, value)
}

// Each of the medians is that of the window that starts at the same position in the log.
pub spec fn are_medians(log: [Temperature], size: Size, medians: [Temperature]) -> Bool {
  medians.size + size - 1 <= log.size
    and every at in 0..medians.size { is_median(log[at..at + size], medians[at]) }
}

pub proof fn only_one_answer(
  log: [Temperature],
  window: Window,
  a: [Temperature],
  b: [Temperature],
) {
  require is_cleaned(log, window, a), is_cleaned(log, window, b)

  claim a == b

  prove every at in 0..log.size { a[at] == b[at] } by {
    median_is_unique(window_at(log, window, at), a[at], b[at])
  }
}

proof fn median_is_unique(window: [Temperature], a: Temperature, b: Temperature) {
  require is_median(window, a), is_median(window, b)

  claim a == b
}

// No more than half of a window is on either side of its median.
pub proof fn balanced_is_median(window: [Temperature], value: Temperature) {
  require window.size % 2 == 1
  require window.count(reading => reading < value) <= window.size / 2
  require window.count(reading => reading > value) <= window.size / 2

  claim every limit: Int { (value < limit) == (colder(window, limit) > window.size / 2) } by {
    colder_beside(window, value, limit)
  }

  claim is_median(window, value)
}

proof fn colder_beside(readings: [Temperature], value: Temperature, limit: Int) {
  claim if limit <= value {
    colder(readings, limit) <= readings.count(reading => reading < value)
  }

  claim if limit > value {
    colder(readings, limit) >= readings.size - readings.count(reading => reading > value)
  }
}

// How far the reading at that position is above its cleaned value.
pub spec fn error_at(log: [Temperature], cleaned: [Temperature], at: Int) -> Int {
  require 0 <= at < log.size, cleaned.size == log.size

  Int(log[at]) - cleaned[at]
}

// Each wild reading has been replaced by its cleaned value, and no other has changed.
pub spec fn is_repaired(
  log: [Temperature],
  cleaned: [Temperature],
  tolerance: Tolerance,
  repaired: [Temperature],
) -> Bool {
  cleaned.size == log.size and repaired.size == log.size and every at in 0..log.size {
    repaired[at] == if error_at(log, cleaned, at).abs() > tolerance { cleaned[at] } else { log[at] }
  }
}
