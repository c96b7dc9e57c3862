// Runs a median network along a log, with one window in each lane of a vector.
import ./network
import ./readings { Temperature }
import ./rows

// A row of this many readings is one AVX-512 vector, two with AVX2, or four on arm64.
const wide = 32

// A row for a log that's too short to fill a wide one.
const narrow = 8

// How many readings ahead the log is fetched into the cache.
const fetch_ahead = 1024

// Sets `out[at]` to the median of the window that starts at `log[at]`, for every whole window.
pub fn medians<size>(log: [Temperature], edit out: [Temperature]) {
  require size is 3 | 5 | 7 | 9, out.size == log.size - size + 1

  if out.size >= wide {
    by_rows<size, wide>(log, edit out)
  } else if out.size >= narrow {
    by_rows<size, narrow>(log, edit out)
  } else {
    for at in 0..out.size { out[at] = network.medians<size, 1>(log, at)[0] }
  }
}

simd fn by_rows<size, lanes>(log: [Temperature], edit out: [Temperature]) {
  require size is 3 | 5 | 7 | 9, out.size == log.size - size + 1, 0 < lanes <= out.size

  // The last row overlaps the one before it, so that no windows are left to do one at a time.
  last_row = out.size - lanes
  for at in 0..last_row by lanes {
    log.prefetch(at + fetch_ahead)
    rows.store(edit out, at, network.medians<size, lanes>(log, at))
  }

  rows.store(edit out, last_row, network.medians<size, lanes>(log, last_row))
}
