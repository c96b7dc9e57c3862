// Checks that repairing and listing agree with sorting, with and without a share, on the archive
// and on random logs of many lengths.
import kilnfilter { Temperature, Tolerance, Window }
import /bench/made_up
import /plain
import ./common { at_each_length, check, lengths_up_to, year }

// On a random log, these make most of the readings wild, a fifth of them, and hardly any.
const tolerances: List<Tolerance> = [0, 32_768, 55_000]

fn check_spikes(log: [Temperature], window: Window, tolerance: Tolerance) {
  for share in made_up.shares {
    trial = "{log.size} readings with window {window}, tolerance {tolerance} and share {share}"
    expected = plain.repair(log, window, tolerance, share)
    var buffer = List.filled(log.size, Temperature(-77))
    kilnfilter.repair_into(log, window, tolerance, edit buffer, share)
    check(
      buffer == expected and kilnfilter.repair(log, window, tolerance, share) == expected,
      "repairing {trial} disagrees with sorting",
    )
    check(
      kilnfilter.list_spikes(log, window, tolerance, share)
        == plain.list_spikes(log, window, tolerance, share),
      "listing {trial} disagrees with sorting",
    )
  }
}

fn main() {
  archive = made_up.archive()
  for window in made_up.windows {
    for log in archive { check_spikes(log, window, made_up.tolerance) }
    at_each_length(lengths_up_to(600), log => {
      for tolerance in tolerances { check_spikes(log, window, tolerance) }
    })
  }

  // The share overtakes this tolerance too, since a random log's peak is soon near the hottest.
  at_each_length([year], log => check_spikes(log, 3, 1000))
}
