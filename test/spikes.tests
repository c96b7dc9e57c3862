// Cases of repairing and listing, worked out by hand.
import kilnfilter { Share, Spike, Temperature, Tolerance, clean, list_spikes }
import ./helpers { coldest, hottest, listed, repaired, settled, steady, unsettled }

test "the spike goes, and the noise and the open door stay" {
  log: List<Temperature> = [9000, 9004, 32000, 8998, 9003, 6500, 6504, 6497, 6501]
  expect repaired(log, 3, 100) == [9000, 9004, 9004, 8998, 9003, 6500, 6504, 6497, 6501]
  expect listed(log, 3, 100) == [settled(2, 1, 2, 22_996)]
  expect repaired(log, 3, 0) == clean(log, 3)
}

test "a peak stays, and an error has to be more than the tolerance" {
  log: List<Temperature> = [12120, 12145, 12170, 12195, 12220, 12160, 12100, 12040]
  expect repaired(log, 5, 120) == log
  expect listed(log, 5, 120) == []
  expect repaired(log, 5, 119) == [12120, 12145, 12170, 12195, 12220, 12160, 12100, 12160]
  expect listed(log, 5, 119) == [unsettled(7, 1, 7, -120)]
}

test "a spike can be off both ways" {
  tied: List<Temperature> = [9000, 9000, 9000, 12000, 6000, 9000, 9000, 9000]
  expect repaired(tied, 5, 50) == steady(8)
  expect listed(tied, 5, 50) == [settled(3, 2, 3, 3000)]

  lopsided: List<Temperature> = [9000, 9000, 9000, 12000, 5999, 9000, 9000]
  expect repaired(lopsided, 5, 50) == steady(7)
  expect listed(lopsided, 5, 50) == [unsettled(3, 2, 4, -3001)]
}

test "the largest error there can be is exact" {
  log = [coldest, coldest, hottest, coldest, coldest]
  expect repaired(log, 3, 65_534) == List.filled(5, coldest)
  expect listed(log, 3, 65_534) == [settled(2, 1, 2, 65_535)]
  expect repaired(log, 3, 65_535) == log
  expect listed(log, 3, 65_535) == []
}

test "a log that's shorter than the window can have a spike, but not a settled one" {
  expect repaired([32000, 9000, 9000, 9000], 5, 100) == steady(4)
  expect listed([32000, 9000, 9000, 9000], 5, 100) == [unsettled(0, 1, 0, 23_000)]
  expect repaired([32000, 9000, 9000, 9000, 9000], 5, 100) == steady(5)
  expect listed([32000, 9000, 9000, 9000, 9000], 5, 100) == [settled(0, 1, 0, 23_000)]
}

test "a log of fewer than three readings is left alone" {
  expect repaired([], 5, 100) == []
  expect listed([], 5, 100) == []
  expect repaired([9000, 32000], 5, 100) == [9000, 32000]
  expect listed([9000, 32000], 5, 100) == []
}

test "a whole firing has a dropout every 1,024 readings" {
  var log = List.filled_by(40_000, at => Temperature(9000 + at % 7))
  for start in 1022..log.size by 1024 { log[start..start + 4].fill(0) }

  (tolerance, share): (Tolerance, Share) = each((50, 0), (0, 10))
  fixed = repaired(log, 9, tolerance, share)
  for at, reading in log { expect (fixed[at] != reading) == (reading == 0) }
  expect log.count(reading => reading == 0) == 156

  spikes = listed(log, 9, tolerance, share)
  expect spikes.size == 39 and spikes.all(spike => spike.length == 4 and spike.is_settled)
  expect spikes[0] == settled(1022, 4, 1023, -9004)
  expect spikes[38] == settled(39_934, 4, 39_935, -9003)
}

// With a window of 3, each reading but the two at the ends is outvoted by its neighbors.
test "a spike can be longer than 16 bits can count" {
  var log = List.filled_by(70_000, at => if at % 2 == 0 { Temperature(9000) } else { 0 })
  log[68_001] = -5
  expect listed(log, 3, 100) == [unsettled(1, 69_998, 68_001, -9005)]
}

test "a spike is found wherever it is" {
  size = each(63, 64, 65, 140)
  for at in 0..size {
    var log = steady(size)
    log[at] = 0
    expect list_spikes(log, 3, 100)
      == [Spike { start: at, length: 1, worst_at: at, error: -9000, is_settled: at < size - 2 }]
  }
}
