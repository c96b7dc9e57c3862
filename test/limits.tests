// The limits that README.md warns of, and its advice on them.
import kilnfilter { Temperature, Tolerance, Window, clean }
import random
import ./helpers { listed, repaired, settled, steady, unsettled }

test "a log's end needs a tolerance of a whole window's climb" {
  log: List<Temperature> = [6000, 6020, 32000, 32000, 6080, 6100, 6120, 6140, 6160]
  expect repaired(log, 5, 80) == [6000, 6020, 6080, 6100, 6080, 6100, 6120, 6140, 6160]
  expect listed(log, 5, 80) == [settled(2, 2, 2, 25_920)]
  expect repaired(log, 5, 79) == [6080, 6020, 6080, 6100, 6080, 6100, 6120, 6140, 6160]
  expect listed(log, 5, 79) == [settled(0, 1, 0, -80), settled(2, 2, 2, 25_920)]
}

// This is the README's advice, with no margin.
test "noise plus a window's movement spares each good reading, wherever a short spike is" (
  seed: u32,
  window: Window,
) {
  var rng = random.new(seed)
  noise = rng.below(11)
  slope = rng.between(-30, 30)
  tolerance: Tolerance = noise + slope.abs() * (window - 1)
  good = List.filled_by(3 * window, at => Temperature(6000 + slope * at + rng.below(noise + 1)))
  length = rng.between(1, window / 2)
  for start in 0..=good.size - length {
    var log = copy good
    log[start..start + length].fill(if rng.chance(0.5) { 32000 } else { 0 })
    spikes = listed(log, window, tolerance)
    expect spikes.map(spike => (spike.start, spike.length)) == [(start, length)]
  }
}

test "a door is a settled spike if the kiln recovers by more than the tolerance at once" {
  log: List<Temperature> = [9000, 9000, 9000, 6500, 7000, 7400, 7700, 7700, 7700]
  expect repaired(log, 5, 50) == [9000, 9000, 9000, 7400, 7400, 7400, 7700, 7700, 7700]
  expect listed(log, 5, 50) == [settled(3, 2, 3, -900)]
  expect repaired(log, 5, 900) == log
  expect listed(log, 5, 900) == []
  expect clean(log, 5)[3..5] == [7400, 7400]
}

test "an opened door is a spike only until the drop has lasted" {
  var log = steady(5)
  log.extend([6500, 6500])
  expect repaired(log, 5, 100) == steady(7)
  expect listed(log, 5, 100) == [unsettled(5, 2, 5, -2500)]

  log.push(6500)
  expect repaired(log, 5, 100) == log
  expect listed(log, 5, 100) == []
}

test "two close spikes need a window that's large enough" {
  log: List<Temperature> = [9000, 9000, 0, 9000, 0, 9000, 9000]
  expect repaired(log, 5, 100) == steady(7)
  expect listed(log, 5, 100) == [settled(2, 1, 2, -9000), unsettled(4, 1, 4, -9000)]
  expect repaired(log, 3, 100) == [9000, 9000, 9000, 0, 9000, 9000, 9000]
  expect listed(log, 3, 100) == [settled(2, 3, 2, -9000)]
}

test "where every other reading drops out, neither the list nor the repair can be trusted" {
  (size, first, last): (Size, Size, Size) = each((13, 3, 9), (1200, 100, 1098))
  var log = steady(size)
  for at in first..=last by 2 { log[at] = 0 }

  var mostly_kept = copy log
  mostly_kept[first] = 9000
  mostly_kept[last] = 9000
  expect repaired(log, 5, 50) == mostly_kept
  expect listed(log, 5, 50) == [settled(first, 1, first, -9000), settled(last, 1, last, -9000)]

  var swapped = steady(size)
  for at in first + 1..last by 2 { swapped[at] = 0 }
  expect repaired(log, 3, 50) == swapped
  expect listed(log, 3, 50) == [settled(first, last - first + 1, first, -9000)]
}

test "a spike close to a jump can shift it, or hide a short drop" {
  expect clean([9000, 9000, 9000, 0, 9000, 6500, 6500, 6500], 3)
    == [9000, 9000, 9000, 9000, 6500, 6500, 6500, 6500]
  expect clean([9000, 9000, 9000, 6500, 32000, 32000, 6500, 9000, 9000, 9000], 5)
    == List.filled(10, Temperature(9000))
}

test "a steady climb is only flattened at the two ends" {
  expect clean([1, 2, 3, 4, 5, 6, 7, 8, 9], 5) == [3, 3, 3, 4, 5, 6, 7, 7, 7]
}

// The second log is just as much a spike of two readings on a steady 32000, so no filter could
// remove every spike of up to four readings from it.
test "in a log that's shorter than the window, the majority wins" {
  expect clean([9000, 9000, 9000, 32000, 32000], 9) == [9000, 9000, 9000, 9000, 9000]
  expect clean([9000, 9000, 32000, 32000, 32000], 9) == [32000, 32000, 32000, 32000, 32000]
}

test "a thermocouple that sticks for more than half a window isn't listed" {
  log: List<Temperature> = [9000, 9000, 9000, 9000, 0, 0, 0, 9000, 9000, 9000, 9000]
  expect repaired(log, 5, 50) == log
  expect listed(log, 5, 50) == []
  expect repaired(log, 7, 50) == steady(11)
  expect listed(log, 7, 50) == [settled(4, 3, 4, -9000)]
}

test "a good reading between a spike and a jump is listed and replaced" {
  log: List<Temperature> = [9000, 9000, 9000, 0, 9000, 6500, 6500, 6500]
  expect repaired(log, 3, 50) == [9000, 9000, 9000, 9000, 6500, 6500, 6500, 6500]
  expect listed(log, 3, 50) == [settled(3, 2, 3, -9000)]
}

test "eight readings with a window of 9 go by a window of 7" {
  three_bad: List<Temperature> = [0, 0, 0, 9000, 9000, 9000, 9000, 9000]
  expect clean(three_bad, 9) == steady(8)
  expect repaired(three_bad, 9, 50) == steady(8)
  expect listed(three_bad, 9, 50) == [unsettled(0, 3, 0, -9000)]

  four_bad: List<Temperature> = [0, 0, 0, 0, 9000, 9000, 9000, 9000]
  expect clean(four_bad, 9) == four_bad
  expect repaired(four_bad, 9, 50) == four_bad
  expect listed(four_bad, 9, 50) == []
}

test "a high fault that gets through cleaning raises the peak, and hides a later spike" {
  log: List<Temperature> = [6000, 6000, 32767, 32767, 6000, 6000, 6300, 6000, 6000]
  expect repaired(log, 3, 50, share: 10) == log
  expect listed(log, 3, 50, share: 10) == []
  expect repaired(log, 3, 50) == [6000, 6000, 32767, 32767, 6000, 6000, 6000, 6000, 6000]
  expect listed(log, 3, 50) == [settled(6, 1, 6, 300)]
}

test "two close spikes raise the peak too" {
  log: List<Temperature> = [6000, 6000, 32000, 6000, 32000, 6000, 6000, 6000, 6300, 6000, 6000]
  expect repaired(log, 3, 50, share: 10)
    == [6000, 6000, 6000, 32000, 6000, 6000, 6000, 6000, 6300, 6000, 6000]
  expect listed(log, 3, 50, share: 10) == [settled(2, 3, 2, 26_000)]
}
