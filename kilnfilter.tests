import random
import sim
import tasks
import ./test/helpers { coldest, hottest }

const windows: List<Window> = [3, 5, 7, 9]

test "a spike goes, and the drop from an open door stays" {
  expect clean([9000, 9000, 32000, 9000, 9000, 6500, 6500, 6500], 3)
    == [9000, 9000, 9000, 9000, 9000, 6500, 6500, 6500]
}

test "only 3, 5, 7 and 9 are windows" {
  for size in -3..=20 {
    expect (Window.of(size) is not none) == [3, 5, 7, 9].has(size)
  }
}

test "it agrees with sorting on any log" (log: List<Temperature>, window: Window) {
  expect clean(log, window) == plain.clean(log, window)
}

// Three values make many ties, and 65,536 cover the whole range of a Temperature.
test "it agrees with sorting at every length up to 100" (seed: u32) {
  var rng = random.new(seed)
  window = windows[rng.below(windows.size)]
  spread = if rng.chance(0.5) { 3 } else { 65_536 }
  for size in 0..=100 {
    log = List.filled_by(size, _ => Temperature(rng.below(spread) - spread / 2))
    expect clean(log, window) == plain.clean(log, window)
  }
}

// The sizes run from just short of a long log to past the end of its next block.
test "it agrees with sorting on a long log" (seed: u32, window: Window) {
  var rng = random.new(seed)
  size = long_log - 1 + rng.below(2 * sliding.block)
  log = List.filled_by(size, _ => Temperature(rng.between(coldest, hottest)))
  expect clean(log, window) == plain.clean(log, window)
}

// A position in this log doesn't fit in 16 bits. test/archive.sh tries far longer ones.
test "it agrees with sorting on a whole day at a reading a second" {
  window = each(windows)
  var rng = random.new(1222)
  log = List.filled_by(86_400, _ => Temperature(rng.between(coldest, hottest)))
  expected = plain.clean(log, window)
  expect clean(log, window) == expected

  var buffer = List.filled(log.size, Temperature(-77))
  clean_into(log, window, edit buffer)
  expect buffer == expected
}

test "a spike shorter than half the window disappears, wherever it is" {
  window = each(windows)
  wild = each(coldest, hottest)
  steady = List.filled(45, Temperature(9000))
  for length in 1..=window / 2 {
    for start in 0..=steady.size - length {
      var log = copy steady
      log[start..start + length].fill(wild)
      expect clean(log, window) == steady
    }
  }
}

// The second log is just as much a spike of two readings on a steady 32000, so no filter could
// remove every spike of up to four readings from it.
test "in a log that's shorter than the window, the majority wins" {
  expect clean([9000, 9000, 9000, 32000, 32000], 9) == [9000, 9000, 9000, 9000, 9000]
  expect clean([9000, 9000, 32000, 32000, 32000], 9) == [32000, 32000, 32000, 32000, 32000]
}

test "a spike close to a jump can shift it, or hide a short drop" {
  expect clean([9000, 9000, 9000, 0, 9000, 6500, 6500, 6500], 3)
    == [9000, 9000, 9000, 9000, 6500, 6500, 6500, 6500]
  expect clean([9000, 9000, 9000, 6500, 32000, 32000, 6500, 9000, 9000, 9000], 5)
    == List.filled(10, Temperature(9000))
}

test "a jump between lasting temperatures is untouched, wherever it is" {
  window = each(windows)
  after = each(Temperature(6500), 9001, coldest, hottest)
  lasting = window / 2 + 1
  for moment in lasting..=45 - lasting {
    log = List.filled_by(45, at => if at < moment { Temperature(9000) } else { after })
    expect clean(log, window) == log
  }
}

test "a jump stays sharp and in place when the sensor wanders" (seed: u32, window: Window) {
  var rng = random.new(seed)
  lasting = window / 2 + 1
  moment = rng.between(lasting, 100 - lasting)
  levels = List.filled_by(100, at => if at < moment { 9000 } else { 6500 })
  log = levels.map(level => Temperature(level + rng.between(-5, 5)))
  for at, reading in clean(log, window) { expect (reading - levels[at]).abs() <= 5 }
}

test "a door that's open for just over half the window stays visible" {
  window = each(windows)
  var log = List.filled(45, Temperature(9000))
  log[20..20 + window / 2 + 1].fill(6500)
  expect clean(log, window) == log
}

test "a steady climb is only flattened at the two ends" {
  expect clean([1, 2, 3, 4, 5, 6, 7, 8, 9], 5) == [3, 3, 3, 4, 5, 6, 7, 7, 7]
}

test "no temperature is made up" (log: List<Temperature>, window: Window) {
  cleaned = clean(log, window)
  expect cleaned.size == log.size
  for at, reading in cleaned {
    expect log[max(at - window + 1, 0)..min(at + window, log.size)].has(reading)
  }
}

test "clean_into overwrites its slice, and nothing else" (log: List<Temperature>, window: Window) {
  var buffer = List.filled(log.size + 2, Temperature(-77))
  clean_into(log, window, edit buffer[1..log.size + 1])
  expect buffer[1..log.size + 1] == plain.clean(log, window)
  expect buffer[0] == -77 and buffer[log.size + 1] == -77
}

// Returns whether `clean_into` panics when it's given a slice of that length. With a tolerance, it
// tries `repair_into` instead.
fn is_refused(
  log: [Temperature],
  window: Window,
  length: Size,
  repair_by: Tolerance? = none,
  share: Share = 0,
) -> Bool {
  sim.allow_panics(1)
  tasks.isolated(() => {
    var buffer = List.filled(length, Temperature(-77))
    if repair_by is some(tolerance) {
      repair_into(log, window, tolerance, edit buffer, share)
    } else {
      clean_into(log, window, edit buffer)
    }
  }) catch stop {
    return stop.reason is :panic
  }

  false
}

test "clean_into refuses a slice of the wrong length, and only that" {
  window = each(windows)
  size = each(0, 1, 2, 9, 100, long_log)
  length = each(0, max(size - 1, 0), size, size + 1, 2 * size)
  expect is_refused(List.filled(size, Temperature(9000)), window, length) == (length != size)
}

test "repair_into refuses a slice of the wrong length, and only that" {
  window = each(windows)
  size = each(0, 1, 2, 9, 100, long_log)
  length = each(0, max(size - 1, 0), size, size + 1, 2 * size)
  log = List.filled(size, Temperature(9000))
  expect is_refused(log, window, length, 100, share: each(0, 10)) == (length != size)
}
