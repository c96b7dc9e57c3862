// Runs a median network along a log.
import ./network
import ./readings { Temperature }

// Sets `out[at]` to the median of the window that starts at `log[at]`, for every whole window.
pub fn medians<size>(log: [Temperature], edit out: [Temperature]) {
  require size is 3 | 5 | 7 | 9, out.size == log.size - size + 1

  for at in 0..out.size { out[at] = network.median<size>(log[at..at + size]) }
}
