// Runs a median network along a log, with one window in each lane of a vector.
import ./network
import ./readings { Temperature }

// A row of this many readings is one AVX2 vector, or two on arm64. Rows of 32 with AVX-512 were
// timed too, and gained little.
const lanes = 16

// Sets `out[at]` to the median of the window that starts at `log[at]`, for every whole window.
pub simd fn medians<size>(log: [Temperature], edit out: [Temperature]) {
  require size is 3 | 5 | 7 | 9, out.size == log.size - size + 1

  if out.size < lanes {
    for at in 0..out.size { out[at] = network.median<size>(log[at..at + size]) }
    return
  }

  // The last row overlaps the one before it, so that no windows are left to do one at a time.
  last_row = out.size - lanes
  for at in 0..last_row by lanes { median_row<size>(log, at, edit out) }
  median_row<size>(log, last_row, edit out)
}

// Each input of the network is one load from the log, a reading further on than the last. Keep the
// row: given one long loop, the compiler shuffles in place of loading, and a window of 9 takes half
// as long again.
inline fn median_row<size>(log: [Temperature], at: Size, edit out: [Temperature]) {
  require size is 3 | 5 | 7 | 9, out.size == log.size - size + 1, at + lanes <= out.size

  var row = [Temperature(0); lanes]
  for lane in 0..lanes {
    row[lane] = network.median<size>(log[at + lane..at + lane + size])
  }

  for lane in 0..lanes { out[at + lane] = row[lane] }
}
