// Checks that cleaning agrees with sorting, on the archive and on random logs of many lengths.
import kilnfilter { Temperature, Window }
import /bench/made_up
import /plain
import ./common { at_each_length, check, lengths_up_to, year }

fn check_cleaning(log: [Temperature], window: Window) {
  expected = plain.clean(log, window)
  var buffer = List.filled(log.size, Temperature(-77))
  kilnfilter.clean_into(log, window, edit buffer)
  check(
    buffer == expected and kilnfilter.clean(log, window) == expected,
    "cleaning {log.size} readings with window {window} disagrees with sorting",
  )
}

// The filter's code depends on a log's length, so this tries each one, well into the long logs.
// Then it tries both sides of each power of two, where a counter could wrap, and last a year.
fn lengths_to_try() -> List<Size> {
  var lengths = lengths_up_to(3200)
  for bits in 12..=20 {
    lengths.extend([(1 << bits) - 1, 1 << bits, (1 << bits) + 1])
  }

  lengths + [year]
}

fn main() {
  archive = made_up.archive()
  for window in made_up.windows {
    for log in archive { check_cleaning(log, window) }
    at_each_length(lengths_to_try(), log => check_cleaning(log, window))
  }
}
