// What the tests share.
import kilnfilter { Share, Spike, Temperature, Tolerance, Window, list_spikes, repair, repair_into }
import ../plain

pub const windows: List<Window> = [3, 5, 7, 9]
pub const coldest = Temperature.min_value()
pub const hottest = Temperature.max_value()

// Returns the repaired log, once both forms of repairing and the plain version agree on it.
pub fn repaired(
  log: [Temperature],
  window: Window,
  tolerance: Tolerance,
  share: Share = 0,
) -> List<Temperature> {
  expected = plain.repair(log, window, tolerance, share)
  expect repair(log, window, tolerance, share) == expected

  var buffer = List.filled(log.size + 2, Temperature(-77))
  repair_into(log, window, tolerance, edit buffer[1..log.size + 1], share)
  expect buffer == [Temperature(-77)] + expected + [Temperature(-77)]
  expected
}

// Returns the log's spikes, once the plain version agrees on them.
pub fn listed(
  log: [Temperature],
  window: Window,
  tolerance: Tolerance,
  share: Share = 0,
) -> List<Spike> {
  expected = plain.list_spikes(log, window, tolerance, share)
  expect list_spikes(log, window, tolerance, share) == expected
  expected
}

pub fn settled(start: Size, length: Size, worst_at: Size, error: Int) -> Spike {
  Spike { start, length, worst_at, error, is_settled: true }
}

pub fn unsettled(start: Size, length: Size, worst_at: Size, error: Int) -> Spike {
  Spike { start, length, worst_at, error, is_settled: false }
}

pub fn steady(size: Size, held: Temperature = 9000) -> List<Temperature> { List.filled(size, held) }
