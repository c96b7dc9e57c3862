// Why the model allows only one answer, and how to tell that a value is a median.
part of model

// A log has only one cleaned version.
pub proof fn only_one_answer(
  log: [Temperature],
  window: Window,
  a: [Temperature],
  b: [Temperature],
) {
  require is_cleaned(log, window, a), is_cleaned(log, window, b)

  claim a == b

  prove every at in 0..log.size { a[at] == b[at] } by {
    median_is_unique(window_at(log, window, at), a[at], b[at])
  }
}

proof fn median_is_unique(window: [Temperature], a: Temperature, b: Temperature) {
  require is_median(window, a), is_median(window, b)

  claim a == b
}

// No more than half of a window is on either side of its median.
pub proof fn balanced_is_median(window: [Temperature], value: Temperature) {
  require window.size % 2 == 1
  require window.count(reading => reading < value) <= window.size / 2
  require window.count(reading => reading > value) <= window.size / 2

  claim every limit: Int { (value < limit) == (colder(window, limit) > window.size / 2) } by {
    colder_beside(window, value, limit)
  }

  claim is_median(window, value)
}

proof fn colder_beside(readings: [Temperature], value: Temperature, limit: Int) {
  claim if limit <= value {
    colder(readings, limit) <= readings.count(reading => reading < value)
  }

  claim if limit > value {
    colder(readings, limit) >= readings.size - readings.count(reading => reading > value)
  }
}

// A log has only one list of spikes.
pub proof fn only_one_list(
  log: [Temperature],
  cleaned: [Temperature],
  window: Window,
  tolerance: Tolerance,
  share: Share,
  a: [Spike],
  b: [Spike],
) {
  require are_spikes(log, cleaned, window, tolerance, share, a),
    are_spikes(log, cleaned, window, tolerance, share, b)

  claim a == b

  first_spikes_agree(log, cleaned, window, tolerance, share, a, b, min(a.size, b.size))
}

proof fn first_spikes_agree(
  log: [Temperature],
  cleaned: [Temperature],
  window: Window,
  tolerance: Tolerance,
  share: Share,
  a: [Spike],
  b: [Spike],
  count: Int,
) {
  require are_spikes(log, cleaned, window, tolerance, share, a),
    are_spikes(log, cleaned, window, tolerance, share, b)
  require 0 <= count <= min(a.size, b.size)

  claim every k in 0..count { a[k] == b[k] }

  if count > 0 {
    first_spikes_agree(log, cleaned, window, tolerance, share, a, b, count - 1)
    prove a[count - 1].start == b[count - 1].start
  }
}
