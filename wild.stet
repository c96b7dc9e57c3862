// Compares a log with its cleaned version, on vector instructions, to tell which readings are wild.
import masks
import ./model {
  are_first_spikes, are_good, are_spikes, end_of_first, error_at, is_repaired, is_spike,
}
import ./readings { Share, Spike, Temperature, Tolerance, Window }

// The search for a wild reading looks at this many at once.
const stride = 64

// Turns a cleaned log into a repaired one, by putting back each logged reading that isn't wild.
pub fn restore_good(
  log: [Temperature],
  tolerance: Tolerance,
  share: Share,
  edit cleaned: [Temperature],
) {
  require cleaned.size == log.size

  claim is_repaired(log, old cleaned, tolerance, share, cleaned)

  if share == 0 {
    restore_within(log, tolerance, edit cleaned)
  } else {
    restore_by_peak(log, tolerance, share, edit cleaned)
  }
}

// With no share, one tolerance serves the whole log.
simd fn restore_within(log: [Temperature], tolerance: Tolerance, edit cleaned: [Temperature]) {
  require cleaned.size == log.size

  claim is_repaired(log, old cleaned, tolerance, 0, cleaned)

  for at, reading in log {
    cleaned[at] = if is_wild(reading, cleaned[at], tolerance) { cleaned[at] } else { reading }
  }
}

// Each reading is judged by the peak so far, so that a later climb can't undo a settled spike. That
// makes each depend on the one before, so this loop doesn't run on vectors.
fn restore_by_peak(
  log: [Temperature],
  tolerance: Tolerance,
  share: Share,
  edit cleaned: [Temperature],
) {
  require cleaned.size == log.size

  claim is_repaired(log, old cleaned, tolerance, share, cleaned)

  // A peak below zero adds nothing to the tolerance, just as one of zero doesn't.
  var peak: Temperature = 0
  for at, reading in log {
    invariant peak == if at == 0 { 0 } else { max(model.peak_at(old cleaned, at - 1), 0) }

    peak = max(peak, cleaned[at])
    allowed = max(tolerance, share * peak / 1000)
    cleaned[at] = if is_wild(reading, cleaned[at], allowed) { cleaned[at] } else { reading }
  }
}

// Lists the runs of wild readings, given what cleaning with that window gave. It takes no share.
pub simd fn spikes(
  log: [Temperature],
  cleaned: [Temperature],
  window: Window,
  tolerance: Tolerance,
) -> List<Spike> {
  require cleaned.size == log.size

  claim are_spikes(log, cleaned, window, tolerance, 0, result)

  var found = List<Spike>(), from: Size = 0
  while next_wild(log, cleaned, tolerance, from) is some(start) {
    invariant from == end_of_first(found, found.size), from <= log.size
    invariant are_first_spikes(log, cleaned, window, tolerance, 0, found)
    decreases log.size - from

    spike = spike_from(log, cleaned, window, tolerance, start)
    found.push(spike)
    from = start + spike.length
  }

  found
}

// Returns the position of the first wild reading at or after `from`.
inline fn next_wild(
  log: [Temperature],
  cleaned: [Temperature],
  tolerance: Tolerance,
  from: Size,
) -> Size? {
  require cleaned.size == log.size, from <= log.size

  claim are_good(log, cleaned, tolerance, 0, from, result else log.size)
  claim if result is some(start) {
    start < log.size and error_at(log, cleaned, start).abs() > tolerance
  }

  var at = from
  while at + stride <= log.size {
    bits = masks.bitmask_x64(lane => is_wild(log[at + lane], cleaned[at + lane], tolerance))
    if bits != 0 { return at + masks.first_set_bit(bits) }
    at += stride
  }

  for i in at..log.size {
    if is_wild(log[i], cleaned[i], tolerance) { return i }
  }

  none
}

// Follows the run of wild readings that begins at `start` to its end.
inline fn spike_from(
  log: [Temperature],
  cleaned: [Temperature],
  window: Window,
  tolerance: Tolerance,
  start: Size,
) -> Spike {
  require cleaned.size == log.size, start < log.size
  proved require error_at(log, cleaned, start).abs() > tolerance

  claim result.start == start, is_spike(log, cleaned, window, tolerance, 0, result)

  var end = start + 1, worst_at = start, worst = Int(log[start]) - cleaned[start]
  while end < log.size and is_wild(log[end], cleaned[end], tolerance) {
    // Every reading before the worst one is strictly better, so the earliest wins a tie.
    invariant every at in start..worst_at { error_at(log, cleaned, at).abs() < worst.abs() }

    error = Int(log[end]) - cleaned[end]
    if error.abs() > worst.abs() { (worst_at, worst) = (end, error) }
    end += 1
  }

  // The good reading at `end` needs a whole window of its own, or it could still turn wild.
  is_settled = log.size >= window and end + window / 2 < log.size
  Spike { start, length: end - start, worst_at, error: worst, is_settled }
}

// An error takes 17 bits, but its size fits in 16 without a sign, which keeps the lanes narrow.
inline fn is_wild(reading: Temperature, cleaned: Temperature, tolerance: Tolerance) -> Bool {
  claim result == ((Int(reading) - cleaned).abs() > tolerance)

  u16.wrap(max(reading, cleaned) -% min(reading, cleaned)) > u16(tolerance)
}
