// Compares a log with its cleaned version, to tell which readings are wild.
//
// With no share, one tolerance serves the whole log, and the work runs on vector instructions. A
// share needs a slower pass that follows the peak. The two public functions choose between those,
// so their callers never have to.
import masks
import ./model {
  are_first_spikes, are_good, are_spikes, end_of_first, error_at, is_repaired, is_spike,
}
import ./readings { Share, Spike, Temperature, Tolerance, Window }

// The search for the start of a run looks at this many readings at once.
const stride = 64

// Turns a cleaned log into a repaired one, by putting back each logged reading that isn't wild.
pub fn restore_good(
  log: [Temperature],
  tolerance: Tolerance,
  share: Share,
  edit cleaned: [Temperature],
) {
  require cleaned.size == log.size

  claim is_repaired(log, old cleaned, tolerance, share, cleaned)

  if share == 0 {
    restore_within(log, tolerance, edit cleaned)
  } else {
    restore_by_peak(log, tolerance, share, edit cleaned)
  }
}

// Lists the runs of wild readings, given what cleaning with that window gave.
pub fn find_spikes(
  log: [Temperature],
  take cleaned: List<Temperature>,
  window: Window,
  tolerance: Tolerance,
  share: Share,
) -> List<Spike> {
  require cleaned.size == log.size

  claim are_spikes(log, old cleaned, window, tolerance, share, result)

  if share == 0 { return runs_beyond(log, cleaned, window, tolerance) }

  // A repaired log differs from the logged one just at the wild readings, and by their errors.
  var repaired = cleaned
  restore_by_peak(log, tolerance, share, edit repaired)
  runs_beyond(log, repaired, window, limit: 0)
}

simd fn restore_within(log: [Temperature], tolerance: Tolerance, edit cleaned: [Temperature]) {
  require cleaned.size == log.size

  claim is_repaired(log, old cleaned, tolerance, 0, cleaned)

  for at, reading in log {
    cleaned[at] = if is_beyond(reading, cleaned[at], tolerance) { cleaned[at] } else { reading }
  }
}

// Each reading is judged by the peak so far, so that a later climb can't undo a settled spike. That
// makes each depend on the one before, so this loop doesn't run on vectors.
fn restore_by_peak(
  log: [Temperature],
  tolerance: Tolerance,
  share: Share,
  edit cleaned: [Temperature],
) {
  require cleaned.size == log.size

  claim is_repaired(log, old cleaned, tolerance, share, cleaned)

  // A peak below zero adds nothing to the tolerance, just as one of zero doesn't.
  var peak: Temperature = 0
  for at, reading in log {
    invariant peak == if at == 0 { 0 } else { max(model.peak_at(old cleaned, at - 1), 0) }

    peak = max(peak, cleaned[at])
    allowed = max(tolerance, share * peak / 1000)
    cleaned[at] = if is_beyond(reading, cleaned[at], allowed) { cleaned[at] } else { reading }
  }
}

// Lists each run of readings that are further than `limit` from the baseline. Those are the spikes
// that the log would have if the baseline were its cleaned version and the limit its tolerance. The
// window only decides which are settled.
simd fn runs_beyond(
  log: [Temperature],
  baseline: [Temperature],
  window: Window,
  limit: Tolerance,
) -> List<Spike> {
  require baseline.size == log.size

  claim are_spikes(log, baseline, window, limit, 0, result)

  var found = List<Spike>(), from: Size = 0
  while next_beyond(log, baseline, limit, from) is some(start) {
    invariant from == end_of_first(found, found.size), from <= log.size
    invariant are_first_spikes(log, baseline, window, limit, 0, found)
    decreases log.size - from

    spike = run_from(log, baseline, window, limit, start)
    found.push(spike)
    from = start + spike.length
  }

  found
}

// Returns the position of the first reading at or after `from` that's beyond the limit.
inline fn next_beyond(
  log: [Temperature],
  baseline: [Temperature],
  limit: Tolerance,
  from: Size,
) -> Size? {
  require baseline.size == log.size, from <= log.size

  claim are_good(log, baseline, limit, 0, from, result else log.size)
  claim if result is some(start) {
    start < log.size and error_at(log, baseline, start).abs() > limit
  }

  var at = from
  while at + stride <= log.size {
    bits = masks.bitmask_x64(lane => is_beyond(log[at + lane], baseline[at + lane], limit))
    if bits != 0 { return at + masks.first_set_bit(bits) }
    at += stride
  }

  for i in at..log.size {
    if is_beyond(log[i], baseline[i], limit) { return i }
  }

  none
}

// Follows the run of readings beyond the limit that begins at `start` to its end.
inline fn run_from(
  log: [Temperature],
  baseline: [Temperature],
  window: Window,
  limit: Tolerance,
  start: Size,
) -> Spike {
  require baseline.size == log.size, start < log.size
  proved require error_at(log, baseline, start).abs() > limit

  claim result.start == start, is_spike(log, baseline, window, limit, 0, result)

  var end = start + 1, worst_at = start, worst = Int(log[start]) - baseline[start]
  while end < log.size and is_beyond(log[end], baseline[end], limit) {
    // Every reading before the worst one is strictly better, so the earliest wins a tie.
    invariant every at in start..worst_at { error_at(log, baseline, at).abs() < worst.abs() }

    error = Int(log[end]) - baseline[end]
    if error.abs() > worst.abs() { (worst_at, worst) = (end, error) }
    end += 1
  }

  // The good reading at `end` needs a whole window of its own, or it could still turn wild.
  is_settled = log.size >= window and end + window / 2 < log.size
  Spike { start, length: end - start, worst_at, error: worst, is_settled }
}

// A difference takes 17 bits, but its size fits in 16 without a sign, which keeps the lanes narrow.
inline fn is_beyond(reading: Temperature, baseline: Temperature, limit: Tolerance) -> Bool {
  claim result == ((Int(reading) - baseline).abs() > limit)

  u16.wrap(max(reading, baseline) -% min(reading, baseline)) > u16(limit)
}
