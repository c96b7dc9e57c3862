// Tests repairing and listing, as a program that imports the package sees them.
import kilnfilter { Temperature, Tolerance, Window, clean, repair, repair_into }
import random
import ../plain

const coldest = Temperature.min_value()
const hottest = Temperature.max_value()

// Returns the repaired log, once both forms of repairing and the plain version agree on it.
fn repaired(log: [Temperature], window: Window, tolerance: Tolerance) -> List<Temperature> {
  expected = plain.repair(log, window, tolerance)
  expect repair(log, window, tolerance) == expected

  var buffer = List.filled(log.size + 2, Temperature(-77))
  repair_into(log, window, tolerance, edit buffer[1..log.size + 1])
  expect buffer == [Temperature(-77)] + expected + [Temperature(-77)]
  expected
}

fn steady(size: Size) -> List<Temperature> { List.filled(size, Temperature(9000)) }

// A sensor that wanders by up to 10, with a chance of any temperature at all in each reading.
fn noisy_log(edit rng: random.Rng, size: Size) -> List<Temperature> {
  chance = rng.choice([0.01, 0.2, 1.0]) else 0.0
  List.filled_by(size, _ => {
    Temperature(
      if rng.chance(chance) { rng.between(coldest, hottest) } else { 9000 + rng.below(11) }
    )
  })
}

// These fall inside the sensor's noise, among its spikes, and on both sides of an i16's limit.
fn any_tolerance(edit rng: random.Rng) -> Tolerance {
  tolerances: List<Tolerance> = [0, 3, 10, 1000, 32_767, 32_768, 45_000]
  tolerances[rng.below(tolerances.size)]
}

test "a tolerance is from 0 to 65,535" {
  expect Tolerance.of(0) == 0 and Tolerance.of(65_535) == 65_535
  expect Tolerance.of(each(-1, 65_536)) is none
}

test "the spike goes, and the noise and the open door stay" {
  log: List<Temperature> = [9000, 9004, 32000, 8998, 9003, 6500, 6504, 6497, 6501]
  expect repaired(log, 3, 100) == [9000, 9004, 9004, 8998, 9003, 6500, 6504, 6497, 6501]
  expect repaired(log, 3, 0) == clean(log, 3)
}

test "a peak stays, and an error has to be more than the tolerance" {
  log: List<Temperature> = [12120, 12145, 12170, 12195, 12220, 12160, 12100, 12040]
  expect repaired(log, 5, 120) == log
  expect repaired(log, 5, 119) == [12120, 12145, 12170, 12195, 12220, 12160, 12100, 12160]
}

test "a spike can be off both ways" {
  tied: List<Temperature> = [9000, 9000, 9000, 12000, 6000, 9000, 9000, 9000]
  expect repaired(tied, 5, 50) == steady(8)

  lopsided: List<Temperature> = [9000, 9000, 9000, 12000, 5999, 9000, 9000]
  expect repaired(lopsided, 5, 50) == steady(7)
}

test "an opened door is a spike only until the drop has lasted" {
  var log = steady(5)
  log.extend([6500, 6500])
  expect repaired(log, 5, 100) == steady(7)

  log.push(6500)
  expect repaired(log, 5, 100) == log
}

test "the largest error there can be is exact" {
  log = [coldest, coldest, hottest, coldest, coldest]
  expect repaired(log, 3, 65_534) == List.filled(5, coldest)
  expect repaired(log, 3, 65_535) == log
}

test "a log that's shorter than the window can have a spike" {
  expect repaired([32000, 9000, 9000, 9000], 5, 100) == steady(4)
  expect repaired([32000, 9000, 9000, 9000, 9000], 5, 100) == steady(5)
}

test "a log of fewer than three readings is left alone" {
  expect repaired([], 5, 100) == []
  expect repaired([9000, 32000], 5, 100) == [9000, 32000]
}

test "two close spikes need a window that's large enough" {
  log: List<Temperature> = [9000, 9000, 0, 9000, 0, 9000, 9000]
  expect repaired(log, 5, 100) == steady(7)
  expect repaired(log, 3, 100) == [9000, 9000, 9000, 0, 9000, 9000, 9000]
}

test "a whole firing has a dropout every 1,024 readings" {
  var log = List.filled_by(40_000, at => Temperature(9000 + at % 7))
  for start in 1022..log.size by 1024 { log[start..start + 4].fill(0) }

  fixed = repaired(log, 9, 50)
  for at, reading in log { expect (fixed[at] != reading) == (reading == 0) }
  expect log.count(reading => reading == 0) == 156
}

test "it agrees with sorting on any log" (
  log: List<Temperature>,
  window: Window,
  tolerance: Tolerance,
) {
  expect repaired(log, window, tolerance).size == log.size
}

test "it agrees with sorting however the vectors fall" (seed: u32, window: Window) {
  var rng = random.new(seed)
  log = noisy_log(edit rng, rng.below(300))
  tolerance = any_tolerance(edit rng)
  for at, reading in repaired(log, window, tolerance) {
    expect log[max(at - window + 1, 0)..min(at + window, log.size)].has(reading)
  }
}
