// The rules of cleaning, on generated logs.
import kilnfilter { Temperature, Window, clean, clean_into }
import random
import ../plain
import ./helpers { coldest, hottest, windows }

test "it agrees with sorting on any log" (log: List<Temperature>, window: Window) {
  expect clean(log, window) == plain.clean(log, window)
}

// Three values make many ties, and 65,536 cover the whole range of a Temperature.
test "it agrees with sorting at every length up to 100" (seed: u32) {
  var rng = random.new(seed)
  window = windows[rng.below(windows.size)]
  spread = if rng.chance(0.5) { 3 } else { 65_536 }
  for size in 0..=100 {
    log = List.filled_by(size, _ => Temperature(rng.below(spread) - spread / 2))
    expect clean(log, window) == plain.clean(log, window)
  }
}

// A position in this log doesn't fit in 16 bits. test/cleaning.sh tries far longer ones.
test "it agrees with sorting on a whole day at a reading a second" {
  window = each(windows)
  var rng = random.new(1222)
  log = List.filled_by(86_400, _ => Temperature(rng.between(coldest, hottest)))
  expected = plain.clean(log, window)
  expect clean(log, window) == expected

  var buffer = List.filled(log.size, Temperature(-77))
  clean_into(log, window, edit buffer)
  expect buffer == expected
}

test "a jump stays sharp and in place when the sensor wanders" (seed: u32, window: Window) {
  var rng = random.new(seed)
  lasting = window / 2 + 1
  moment = rng.between(lasting, 100 - lasting)
  levels = List.filled_by(100, at => if at < moment { 9000 } else { 6500 })
  log = levels.map(level => Temperature(level + rng.between(-5, 5)))
  for at, reading in clean(log, window) { expect (reading - levels[at]).abs() <= 5 }
}

test "no temperature is made up" (log: List<Temperature>, window: Window) {
  cleaned = clean(log, window)
  expect cleaned.size == log.size
  for at, reading in cleaned {
    expect log[max(at - window + 1, 0)..min(at + window, log.size)].has(reading)
  }
}
