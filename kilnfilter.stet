// Removes electrical spikes from a kiln's temperature log, and keeps its real jumps, by replacing
// each reading with the median of a short window around it. It can also list the spikes, and repair
// only those.
//
//     kilnfilter.clean([9000, 9000, 32000, 9000, 9000, 6500, 6500, 6500], 3)
//     // [9000, 9000, 9000, 9000, 9000, 6500, 6500, 6500]

pub module

must not panic

import ./model { are_spikes, is_cleaned, is_median, is_repaired }
import ./plain
import ./readings { is_window }
import ./sliding
import ./twins
import ./wild

// An i16 in tenths of a degree, Celsius or Fahrenheit, so 1222.5 degrees is 12225.
pub type Temperature = readings.Temperature

// The number of readings in a window: 3, 5, 7 or 9. Those remove spikes of up to 1, 2, 3 and 4
// readings. For a number from outside, `Window.of(n)` returns none if it isn't one of them.
pub type Window = readings.Window

// How far a reading may be from its cleaned value, up or down, before it's wild. It's from 0 to
// 65,535 tenths of a degree. For a number from outside, `Tolerance.of(n)` returns none if it isn't.
pub type Tolerance = readings.Tolerance

// Lets the tolerance grow with a firing's peak. It's from 0 to 1,000 thousandths, so 10 is 1%. For
// a number from outside, `Share.of(n)` returns none if it isn't.
//
// A reading's tolerance is then the given one or that share of the peak, rounded down, whichever is
// more. The peak is the highest cleaned value so far, up to and including that reading's own.
pub type Share = readings.Share

// A whole unbroken run of wild readings: its `start` and `length`, the position `worst_at` and the
// `error` of its worst reading, and whether it `is_settled`, so that no later reading can change
// it.
pub type Spike = readings.Spike

// `clean` has two paths, and a log of at least this many readings takes the long one. The short one
// makes a list of zeros for `clean_into` to overwrite, which costs little while the list is in the
// cache. On a long log, writing everything twice shows, so `clean_long` appends to the list
// instead. It works in whole blocks, and so has nothing to gain on a short log.
const long_log = 2048

// Returns the log with each reading replaced by the median of the window around it.
//
// Near an end, the window slides inward to stay inside the log, so spikes disappear there too. A
// log that's shorter than the window gets the largest odd window that fits.
pub fn clean(log: [Temperature], window: Window) -> List<Temperature> {
  claim never panics
  claim terminates
  claim result.size == log.size
  claim is_cleaned(log, window, result)
  claim same as plain.clean by {
    model.only_one_answer(log, window, result, plain.clean(log, window))
  }

  if log.size >= long_log {
    return match window {
      9 => clean_long<9>(log)
      7 => clean_long<7>(log)
      5 => clean_long<5>(log)
      else => clean_long<3>(log)
    }
  }

  var cleaned = List.filled(log.size, Temperature(0))
  clean_into(log, window, edit cleaned)
  cleaned
}

// Like `clean`, but overwrites `cleaned`, so that one buffer can serve many logs. It panics unless
// `cleaned` is exactly as long as the log.
pub fn clean_into(log: [Temperature], window: Window, edit cleaned: [Temperature]) {
  require cleaned.size == log.size

  claim never panics
  claim terminates
  claim never allocates
  claim is_cleaned(log, window, cleaned)
  claim cleaned == plain.clean(log, window) by {
    model.only_one_answer(log, window, cleaned, plain.clean(log, window))
  }

  match min(window, log.size) {
    9 => clean_with<9>(log, edit cleaned)
    7 | 8 => clean_with<7>(log, edit cleaned)
    5 | 6 => clean_with<5>(log, edit cleaned)
    3 | 4 => clean_with<3>(log, edit cleaned)
    else => cleaned.copy_from(log)  // Two readings can't outvote each other.
  }
}

// Returns the log with each wild reading replaced by its cleaned value, and all the others exactly
// as they were logged.
pub fn repair(
  log: [Temperature],
  window: Window,
  tolerance: Tolerance,
  share: Share = 0,
) -> List<Temperature> {
  claim never panics
  claim terminates
  claim is_repaired(log, clean(log, window), tolerance, share, result)
  claim result == plain.repair(log, window, tolerance, share)

  var repaired = clean(log, window)
  wild.restore_good(log, tolerance, share, edit repaired)
  repaired
}

// Like `repair`, but overwrites `repaired`, so that one buffer can serve many logs. It panics
// unless `repaired` is exactly as long as the log.
pub fn repair_into(
  log: [Temperature],
  window: Window,
  tolerance: Tolerance,
  edit repaired: [Temperature],
  share: Share = 0,
) {
  require repaired.size == log.size

  claim never panics
  claim terminates
  claim never allocates
  claim repaired == plain.repair(log, window, tolerance, share)

  clean_into(log, window, edit repaired)
  wild.restore_good(log, tolerance, share, edit repaired)
}

// Returns the log's spikes, earliest first. They cover just the readings that `repair` changes.
//
// A spike is settled once the log has a whole window of readings, and more than half a window of
// them follow the spike. Until then, it may be the start of a real jump. Even a settled one can be
// real, such as the bottom of a door's drop that the kiln starts to recover from at once.
pub fn list_spikes(
  log: [Temperature],
  window: Window,
  tolerance: Tolerance,
  share: Share = 0,
) -> List<Spike> {
  claim never panics
  claim terminates
  claim are_spikes(log, clean(log, window), window, tolerance, share, result)
  claim result == plain.list_spikes(log, window, tolerance, share) by {
    model.only_one_list(
      log,
      clean(log, window),
      window,
      tolerance,
      share,
      result,
      plain.list_spikes(log, window, tolerance, share),
    )
  }

  wild.find_spikes(log, clean(log, window), window, tolerance, share)
}

fn clean_with<size>(log: [Temperature], edit cleaned: [Temperature]) {
  require is_window(size), size <= log.size, cleaned.size == log.size

  claim is_cleaned(log, size, cleaned)

  reach = size / 2
  sliding.write_medians<size>(log, edit cleaned[reach..log.size - reach])
  fill_ends(edit cleaned, reach)
}

// Gives `clean_with`'s answer, but writes nearly all of the new list only once.
fn clean_long<size>(log: [Temperature]) -> List<Temperature> {
  require is_window(size), log.size >= long_log

  claim is_cleaned(log, size, result)

  reach = size / 2
  var cleaned = List<Temperature>()
  cleaned.reserve_exact(log.size)

  // The head is as long as a step, so that the rows after it don't straddle cache lines.
  head = twins.step
  cleaned.grow_to(head, 0)
  sliding.write_medians<size>(log[..head + reach], edit cleaned[reach..])

  // Medians can only be appended in whole blocks. The body has as many as still leave a window of
  // readings for the tail, so the tail has from `size` to `size + block - 1`. Its last `reach` have
  // no centered window, and are left for `fill_ends`.
  body = (log.size - head - size) / sliding.block * sliding.block
  sliding.append_medians<size>(log[head - reach..], body, edit cleaned)

  tail = head + body
  cleaned.grow_to(log.size, 0)
  sliding.write_medians<size>(log[tail - reach..], edit cleaned[tail..log.size - reach])

  // The head, the body and the tail join up, and cover every window that's centered.
  prove every at in reach..log.size - reach {
    is_median(log[at - reach..at - reach + size], cleaned[at])
  }

  fill_ends(edit cleaned, reach)
  cleaned
}

// The readings near each end all share the nearest whole window.
inline fn fill_ends(edit cleaned: [Temperature], reach: Size) {
  require 2 * reach < cleaned.size

  claim every at in 0..cleaned.size {
    cleaned[at] == (old cleaned)[at.clamp(reach, cleaned.size - reach - 1)]
  }

  end = cleaned.size - reach
  first = cleaned[reach]
  last = cleaned[end - 1]
  cleaned[..reach].fill(first)
  cleaned[end..].fill(last)
}
