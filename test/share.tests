// Cases of repairing and listing with a share of the peak, worked out by hand.
import kilnfilter { Share, Temperature }
import ./helpers { hottest, listed, repaired, settled, steady, unsettled }

test "a share raises the tolerance, and a spike doesn't raise the peak" {
  log: List<Temperature> = [
    12000, 12000, 32000, 12000, 12000, 12120, 12000, 12000, 12121, 12000, 12000,
  ]
  expect repaired(log, 3, 50, share: 10)
    == steady(5, 12000) + [Temperature(12120)] + steady(5, 12000)
  expect listed(log, 3, 50, share: 10) == [settled(2, 1, 2, 20_000), settled(8, 1, 8, 121)]
  expect repaired(log, 3, 50, share: 0) == steady(11, 12000)
  expect listed(log, 3, 50, share: 0)
    == [settled(2, 1, 2, 20_000), settled(5, 1, 5, 120), settled(8, 1, 8, 121)]
}

test "on a cooler firing, the larger of the share and the tolerance applies" {
  low: List<Temperature> = [6000, 6000, 6100, 6000, 6000]
  expect repaired(low, 3, 50, share: 10) == steady(5, 6000)
  expect listed(low, 3, 50, share: 10) == [settled(2, 1, 2, 100)]

  lower: List<Temperature> = [2000, 2000, 2050, 2000, 2000, 2051, 2000, 2000]
  expect repaired(lower, 3, 50, share: 10) == [2000, 2000, 2050, 2000, 2000, 2000, 2000, 2000]
  expect listed(lower, 3, 50, share: 10) == [settled(5, 1, 5, 51)]
}

test "the share of the peak is rounded down" {
  log: List<Temperature> = [12225, 12225, 12140, 12225, 12225, 12139, 12225, 12225]
  expect repaired(log, 3, 0, share: 7) == [12225, 12225, 12140, 12225, 12225, 12225, 12225, 12225]
  expect listed(log, 3, 0, share: 7) == [settled(5, 1, 5, -86)]
}

test "the peak still counts once the kiln has cooled" {
  log: List<Temperature> = [
    6000, 6000, 0, 6000, 6000, 6000, 12000, 12000, 12000, 6000, 6000, 6000, 6100, 6000, 6000, 5879,
    6000, 6000,
  ]
  var expected = copy log
  expected[2] = 6000
  expected[15] = 6000
  expect repaired(log, 5, 50, share: 10) == expected
  expect listed(log, 5, 50, share: 10) == [settled(2, 1, 2, -6000), unsettled(15, 1, 15, -121)]
}

test "a peak counts from the reading that reaches it, and not before" {
  before: List<Temperature> = [6000, 6000, 5900, 12000, 12000]
  expect repaired(before, 3, 50, share: 10) == [6000, 6000, 6000, 12000, 12000]
  expect listed(before, 3, 50, share: 10) == [settled(2, 1, 2, -100)]

  reaching: List<Temperature> = [6000, 6000, 12100, 12000, 12000]
  expect repaired(reaching, 3, 50, share: 10) == reaching
  expect listed(reaching, 3, 50, share: 10) == []
}

test "a settled spike stays when the kiln later gets hotter" {
  var log: List<Temperature> = [6000, 6000, 6100, 6000, 6000]
  expect listed(log, 3, 50, share: 10) == [settled(2, 1, 2, 100)]

  log.extend([12000, 12000, 12100, 12000, 12000])
  expect listed(log, 3, 50, share: 10) == [settled(2, 1, 2, 100)]
  expect repaired(log, 3, 50, share: 10) == steady(5, 6000) + log[5..]
}

test "the largest share works below zero and at the hottest peak" {
  frozen: List<Temperature> = [-200, -200, -190, -200, -200, -189, -200, -200]
  expect repaired(frozen, 3, 10, share: 1000) == [-200, -200, -190, -200, -200, -200, -200, -200]
  expect listed(frozen, 3, 10, share: 1000) == [settled(5, 1, 5, 11)]

  hot = [hottest, hottest, 0, hottest, hottest, -1, hottest, hottest]
  expect repaired(hot, 3, 10, share: 1000)
    == [hottest, hottest, 0, hottest, hottest, hottest, hottest, hottest]
  expect listed(hot, 3, 10, share: 1000) == [settled(5, 1, 5, -32_768)]
}

test "a share works on a log that's shorter than the window" {
  log: List<Temperature> = each([], [9000, 32000], [9090, 9000, 9000, 9000])
  expect repaired(log, 5, 50, share: 10) == log
  expect listed(log, 5, 50, share: 10) == []
  expect repaired([9091, 9000, 9000, 9000], 5, 50, share: 10) == steady(4)
  expect listed([9091, 9000, 9000, 9000], 5, 50, share: 10) == [unsettled(0, 1, 0, 91)]
}

// This is the shortest log that's cleaned in parts, and its head ends between 63 and 64.
test "dropouts at a long log's ends and seam are found with any share but the largest" {
  var log = steady(2048)
  for at in [0, 63, 64, 2047] { log[at] = 0 }

  share: Share = each(0, 999)
  expect repaired(log, 5, 50, share) == steady(2048)
  expect listed(log, 5, 50, share)
    == [settled(0, 1, 0, -9000), settled(63, 2, 63, -9000), unsettled(2047, 1, 2047, -9000)]

  expect repaired(log, 5, 50, share: 1000) == log
  expect listed(log, 5, 50, share: 1000) == []
}
