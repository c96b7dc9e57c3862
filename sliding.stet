// Runs a median network along a log, with one window in each lane of a vector.
import ./network
import ./readings { Temperature }
import ./rows
import ./twins

// A log that's too short for twins is done in rows of 16 bytes, which every processor has.
const lanes = 8

// Sets `out[at]` to the median of the window that starts at `log[at]`, for every whole window.
pub fn medians<size>(log: [Temperature], edit out: [Temperature]) {
  require size is 3 | 5 | 7 | 9, out.size == log.size - size + 1

  if out.size >= twins.step { by_twins<size>(log, edit out) } else { by_rows<size>(log, edit out) }
}

// Keep narrow rows out of this function, or it loses its version for AVX-512.
simd fn by_twins<size>(log: [Temperature], edit out: [Temperature]) {
  require size is 3 | 5 | 7 | 9, out.size == log.size - size + 1, out.size >= twins.step

  // The last step overlaps the ones before it, so that no windows are left to do one at a time.
  last_step = out.size - twins.step
  if last_step > 0 {
    twins.medians<size>(log, edit out[..last_step.round_up(twins.step)])
  }

  twins.medians<size>(log[last_step..], edit out[last_step..])
}

simd fn by_rows<size>(log: [Temperature], edit out: [Temperature]) {
  require size is 3 | 5 | 7 | 9, out.size == log.size - size + 1

  if out.size < lanes {
    for at in 0..out.size { out[at] = network.medians<size, 1>(log, at)[0] }
    return
  }

  last_row = out.size - lanes
  for at in 0..last_row by lanes {
    rows.store(edit out, at, network.medians<size, lanes>(log, at))
  }

  rows.store(edit out, last_row, network.medians<size, lanes>(log, last_row))
}
