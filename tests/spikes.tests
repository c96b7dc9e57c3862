// Tests repairing and listing, as a program that imports the package sees them.
import kilnfilter {
  Share, Spike, Temperature, Tolerance, Window, clean, list_spikes, repair, repair_into,
}
import random
import ../plain

const coldest = Temperature.min_value()
const hottest = Temperature.max_value()

// Returns the repaired log, once both forms of repairing and the plain version agree on it.
fn repaired(
  log: [Temperature],
  window: Window,
  tolerance: Tolerance,
  share: Share = 0,
) -> List<Temperature> {
  expected = plain.repair(log, window, tolerance, share)
  expect repair(log, window, tolerance, share) == expected

  var buffer = List.filled(log.size + 2, Temperature(-77))
  repair_into(log, window, tolerance, edit buffer[1..log.size + 1], share)
  expect buffer == [Temperature(-77)] + expected + [Temperature(-77)]
  expected
}

// Returns the log's spikes, once the plain version agrees on them.
fn listed(
  log: [Temperature],
  window: Window,
  tolerance: Tolerance,
  share: Share = 0,
) -> List<Spike> {
  expected = plain.list_spikes(log, window, tolerance, share)
  expect list_spikes(log, window, tolerance, share) == expected
  expected
}

fn settled(start: Size, length: Size, worst_at: Size, error: Int) -> Spike {
  Spike { start, length, worst_at, error, is_settled: true }
}

fn unsettled(start: Size, length: Size, worst_at: Size, error: Int) -> Spike {
  Spike { start, length, worst_at, error, is_settled: false }
}

fn steady(size: Size, held: Temperature = 9000) -> List<Temperature> { List.filled(size, held) }

// A sensor that wanders by up to 10, with a chance of any temperature at all in each reading.
fn noisy_log(edit rng: random.Rng, size: Size) -> List<Temperature> {
  chance = rng.choice([0.01, 0.2, 1.0]) else 0.0
  List.filled_by(size, _ => {
    Temperature(
      if rng.chance(chance) { rng.between(coldest, hottest) } else { 9000 + rng.below(11) }
    )
  })
}

// These fall inside the sensor's noise, among its spikes, and on both sides of an i16's limit.
fn any_tolerance(edit rng: random.Rng) -> Tolerance {
  tolerances: List<Tolerance> = [0, 3, 10, 1000, 32_767, 32_768, 45_000]
  tolerances[rng.below(tolerances.size)]
}

// With a peak near 9000, these fall inside the sensor's noise, and among its spikes.
fn any_share(edit rng: random.Rng) -> Share {
  shares: List<Share> = [1, 10, 500, 1000]
  shares[rng.below(shares.size)]
}

test "a tolerance is from 0 to 65,535" {
  expect Tolerance.of(0) == 0 and Tolerance.of(65_535) == 65_535
  expect Tolerance.of(each(-1, 65_536)) is none
}

test "a share is from 0 to 1,000" {
  expect Share.of(0) == 0 and Share.of(1000) == 1000
  expect Share.of(each(-1, 1001)) is none
}

test "the spike goes, and the noise and the open door stay" {
  log: List<Temperature> = [9000, 9004, 32000, 8998, 9003, 6500, 6504, 6497, 6501]
  expect repaired(log, 3, 100) == [9000, 9004, 9004, 8998, 9003, 6500, 6504, 6497, 6501]
  expect listed(log, 3, 100) == [settled(2, 1, 2, 22_996)]
  expect repaired(log, 3, 0) == clean(log, 3)
}

test "a peak stays, and an error has to be more than the tolerance" {
  log: List<Temperature> = [12120, 12145, 12170, 12195, 12220, 12160, 12100, 12040]
  expect repaired(log, 5, 120) == log
  expect listed(log, 5, 120) == []
  expect repaired(log, 5, 119) == [12120, 12145, 12170, 12195, 12220, 12160, 12100, 12160]
  expect listed(log, 5, 119) == [unsettled(7, 1, 7, -120)]
}

test "a spike can be off both ways" {
  tied: List<Temperature> = [9000, 9000, 9000, 12000, 6000, 9000, 9000, 9000]
  expect repaired(tied, 5, 50) == steady(8)
  expect listed(tied, 5, 50) == [settled(3, 2, 3, 3000)]

  lopsided: List<Temperature> = [9000, 9000, 9000, 12000, 5999, 9000, 9000]
  expect repaired(lopsided, 5, 50) == steady(7)
  expect listed(lopsided, 5, 50) == [unsettled(3, 2, 4, -3001)]
}

test "an opened door is a spike only until the drop has lasted" {
  var log = steady(5)
  log.extend([6500, 6500])
  expect repaired(log, 5, 100) == steady(7)
  expect listed(log, 5, 100) == [unsettled(5, 2, 5, -2500)]

  log.push(6500)
  expect repaired(log, 5, 100) == log
  expect listed(log, 5, 100) == []
}

test "a door is a settled spike if the kiln recovers by more than the tolerance at once" {
  log: List<Temperature> = [9000, 9000, 9000, 6500, 7000, 7400, 7700, 7700, 7700]
  expect repaired(log, 5, 50) == [9000, 9000, 9000, 7400, 7400, 7400, 7700, 7700, 7700]
  expect listed(log, 5, 50) == [settled(3, 2, 3, -900)]
  expect repaired(log, 5, 900) == log
  expect listed(log, 5, 900) == []
  expect clean(log, 5)[3..5] == [7400, 7400]
}

test "the largest error there can be is exact" {
  log = [coldest, coldest, hottest, coldest, coldest]
  expect repaired(log, 3, 65_534) == List.filled(5, coldest)
  expect listed(log, 3, 65_534) == [settled(2, 1, 2, 65_535)]
  expect repaired(log, 3, 65_535) == log
  expect listed(log, 3, 65_535) == []
}

test "a log that's shorter than the window can have a spike, but not a settled one" {
  expect repaired([32000, 9000, 9000, 9000], 5, 100) == steady(4)
  expect listed([32000, 9000, 9000, 9000], 5, 100) == [unsettled(0, 1, 0, 23_000)]
  expect repaired([32000, 9000, 9000, 9000, 9000], 5, 100) == steady(5)
  expect listed([32000, 9000, 9000, 9000, 9000], 5, 100) == [settled(0, 1, 0, 23_000)]
}

test "a log of fewer than three readings is left alone" {
  expect repaired([], 5, 100) == []
  expect listed([], 5, 100) == []
  expect repaired([9000, 32000], 5, 100) == [9000, 32000]
  expect listed([9000, 32000], 5, 100) == []
}

test "two close spikes need a window that's large enough" {
  log: List<Temperature> = [9000, 9000, 0, 9000, 0, 9000, 9000]
  expect repaired(log, 5, 100) == steady(7)
  expect listed(log, 5, 100) == [settled(2, 1, 2, -9000), unsettled(4, 1, 4, -9000)]
  expect repaired(log, 3, 100) == [9000, 9000, 9000, 0, 9000, 9000, 9000]
  expect listed(log, 3, 100) == [settled(2, 3, 2, -9000)]
}

test "where every other reading drops out, neither the list nor the repair can be trusted" {
  (size, first, last): (Size, Size, Size) = each((13, 3, 9), (1200, 100, 1098))
  var log = steady(size)
  for at in first..=last by 2 { log[at] = 0 }

  var mostly_kept = copy log
  mostly_kept[first] = 9000
  mostly_kept[last] = 9000
  expect repaired(log, 5, 50) == mostly_kept
  expect listed(log, 5, 50) == [settled(first, 1, first, -9000), settled(last, 1, last, -9000)]

  var swapped = steady(size)
  for at in first + 1..last by 2 { swapped[at] = 0 }
  expect repaired(log, 3, 50) == swapped
  expect listed(log, 3, 50) == [settled(first, last - first + 1, first, -9000)]
}

test "a log's end needs a tolerance of a whole window's climb" {
  log: List<Temperature> = [6000, 6020, 32000, 32000, 6080, 6100, 6120, 6140, 6160]
  expect repaired(log, 5, 80) == [6000, 6020, 6080, 6100, 6080, 6100, 6120, 6140, 6160]
  expect listed(log, 5, 80) == [settled(2, 2, 2, 25_920)]
  expect repaired(log, 5, 79) == [6080, 6020, 6080, 6100, 6080, 6100, 6120, 6140, 6160]
  expect listed(log, 5, 79) == [settled(0, 1, 0, -80), settled(2, 2, 2, 25_920)]
}

// This is the README's advice, with no margin.
test "noise plus a window's movement spares each good reading, wherever a short spike is" (
  seed: u32,
  window: Window,
) {
  var rng = random.new(seed)
  noise = rng.below(11)
  slope = rng.between(-30, 30)
  tolerance: Tolerance = noise + slope.abs() * (window - 1)
  good = List.filled_by(3 * window, at => Temperature(6000 + slope * at + rng.below(noise + 1)))
  length = rng.between(1, window / 2)
  for start in 0..=good.size - length {
    var log = copy good
    log[start..start + length].fill(if rng.chance(0.5) { 32000 } else { 0 })
    spikes = listed(log, window, tolerance)
    expect spikes.map(spike => (spike.start, spike.length)) == [(start, length)]
  }
}

test "a whole firing has a dropout every 1,024 readings" {
  var log = List.filled_by(40_000, at => Temperature(9000 + at % 7))
  for start in 1022..log.size by 1024 { log[start..start + 4].fill(0) }

  (tolerance, share): (Tolerance, Share) = each((50, 0), (0, 10))
  fixed = repaired(log, 9, tolerance, share)
  for at, reading in log { expect (fixed[at] != reading) == (reading == 0) }
  expect log.count(reading => reading == 0) == 156

  spikes = listed(log, 9, tolerance, share)
  expect spikes.size == 39 and spikes.all(spike => spike.length == 4 and spike.is_settled)
  expect spikes[0] == settled(1022, 4, 1023, -9004)
  expect spikes[38] == settled(39_934, 4, 39_935, -9003)
}

test "a share raises the tolerance, and a spike doesn't raise the peak" {
  log: List<Temperature> = [
    12000, 12000, 32000, 12000, 12000, 12120, 12000, 12000, 12121, 12000, 12000,
  ]
  expect repaired(log, 3, 50, share: 10)
    == steady(5, 12000) + [Temperature(12120)] + steady(5, 12000)
  expect listed(log, 3, 50, share: 10) == [settled(2, 1, 2, 20_000), settled(8, 1, 8, 121)]
  expect repaired(log, 3, 50, share: 0) == steady(11, 12000)
  expect listed(log, 3, 50, share: 0)
    == [settled(2, 1, 2, 20_000), settled(5, 1, 5, 120), settled(8, 1, 8, 121)]
}

test "on a cooler firing, the larger of the share and the tolerance applies" {
  low: List<Temperature> = [6000, 6000, 6100, 6000, 6000]
  expect repaired(low, 3, 50, share: 10) == steady(5, 6000)
  expect listed(low, 3, 50, share: 10) == [settled(2, 1, 2, 100)]

  lower: List<Temperature> = [2000, 2000, 2050, 2000, 2000, 2051, 2000, 2000]
  expect repaired(lower, 3, 50, share: 10) == [2000, 2000, 2050, 2000, 2000, 2000, 2000, 2000]
  expect listed(lower, 3, 50, share: 10) == [settled(5, 1, 5, 51)]
}

test "the share of the peak is rounded down" {
  log: List<Temperature> = [12225, 12225, 12140, 12225, 12225, 12139, 12225, 12225]
  expect repaired(log, 3, 0, share: 7) == [12225, 12225, 12140, 12225, 12225, 12225, 12225, 12225]
  expect listed(log, 3, 0, share: 7) == [settled(5, 1, 5, -86)]
}

test "the peak still counts once the kiln has cooled" {
  log: List<Temperature> = [
    6000, 6000, 0, 6000, 6000, 6000, 12000, 12000, 12000, 6000, 6000, 6000, 6100, 6000, 6000, 5879,
    6000, 6000,
  ]
  var expected = copy log
  expected[2] = 6000
  expected[15] = 6000
  expect repaired(log, 5, 50, share: 10) == expected
  expect listed(log, 5, 50, share: 10) == [settled(2, 1, 2, -6000), unsettled(15, 1, 15, -121)]
}

test "a peak counts from the reading that reaches it, and not before" {
  before: List<Temperature> = [6000, 6000, 5900, 12000, 12000]
  expect repaired(before, 3, 50, share: 10) == [6000, 6000, 6000, 12000, 12000]
  expect listed(before, 3, 50, share: 10) == [settled(2, 1, 2, -100)]

  reaching: List<Temperature> = [6000, 6000, 12100, 12000, 12000]
  expect repaired(reaching, 3, 50, share: 10) == reaching
  expect listed(reaching, 3, 50, share: 10) == []
}

test "a settled spike stays when the kiln later gets hotter" {
  var log: List<Temperature> = [6000, 6000, 6100, 6000, 6000]
  expect listed(log, 3, 50, share: 10) == [settled(2, 1, 2, 100)]

  log.extend([12000, 12000, 12100, 12000, 12000])
  expect listed(log, 3, 50, share: 10) == [settled(2, 1, 2, 100)]
  expect repaired(log, 3, 50, share: 10) == steady(5, 6000) + log[5..]
}

test "the largest share works below zero and at the hottest peak" {
  frozen: List<Temperature> = [-200, -200, -190, -200, -200, -189, -200, -200]
  expect repaired(frozen, 3, 10, share: 1000) == [-200, -200, -190, -200, -200, -200, -200, -200]
  expect listed(frozen, 3, 10, share: 1000) == [settled(5, 1, 5, 11)]

  hot = [hottest, hottest, 0, hottest, hottest, -1, hottest, hottest]
  expect repaired(hot, 3, 10, share: 1000)
    == [hottest, hottest, 0, hottest, hottest, hottest, hottest, hottest]
  expect listed(hot, 3, 10, share: 1000) == [settled(5, 1, 5, -32_768)]
}

test "a share works on a log that's shorter than the window" {
  log: List<Temperature> = each([], [9000, 32000], [9090, 9000, 9000, 9000])
  expect repaired(log, 5, 50, share: 10) == log
  expect listed(log, 5, 50, share: 10) == []
  expect repaired([9091, 9000, 9000, 9000], 5, 50, share: 10) == steady(4)
  expect listed([9091, 9000, 9000, 9000], 5, 50, share: 10) == [unsettled(0, 1, 0, 91)]
}

// With a window of 3, each reading but the two at the ends is outvoted by its neighbors.
test "a spike can be longer than 16 bits can count" {
  var log = List.filled_by(70_000, at => if at % 2 == 0 { Temperature(9000) } else { 0 })
  log[68_001] = -5
  expect listed(log, 3, 100) == [unsettled(1, 69_998, 68_001, -9005)]
}

test "it agrees with sorting on any log" (
  log: List<Temperature>,
  window: Window,
  tolerance: Tolerance,
) {
  expect repaired(log, window, tolerance).size == log.size
  expect listed(log, window, tolerance).size <= log.size
}

test "with a share, it agrees with sorting on any log" (
  log: List<Temperature>,
  window: Window,
  tolerance: Tolerance,
  share: Share,
) {
  expect repaired(log, window, tolerance, share).size == log.size
  expect listed(log, window, tolerance, share).size <= log.size
}

test "repairing changes just what the spikes cover, however the vectors fall" (
  seed: u32,
  window: Window,
) {
  var rng = random.new(seed)
  log = noisy_log(edit rng, rng.below(300))
  tolerance = any_tolerance(edit rng)
  share: Share = each(0, any_share(edit rng))
  spikes = listed(log, window, tolerance, share)
  cleaned = clean(log, window)
  for at, reading in repaired(log, window, tolerance, share) {
    is_covered = spikes.any(spike => spike.start <= at < spike.start + spike.length)
    expect (reading != log[at]) == is_covered
    if is_covered { expect reading == cleaned[at] }
    expect log[max(at - window + 1, 0)..min(at + window, log.size)].has(reading)
  }
}

test "a spike is found wherever it is" {
  size = each(63, 64, 65, 140)
  for at in 0..size {
    var log = steady(size)
    log[at] = 0
    expect list_spikes(log, 3, 100)
      == [Spike { start: at, length: 1, worst_at: at, error: -9000, is_settled: at < size - 2 }]
  }
}

test "settled spikes stay as they are while a firing goes on" (seed: u32, window: Window) {
  var rng = random.new(seed)
  log = noisy_log(edit rng, 80)
  tolerance = any_tolerance(edit rng)
  share: Share = each(0, any_share(edit rng))
  for size in 0..log.size {
    before = list_spikes(log[..size], window, tolerance, share).filter(spike => spike.is_settled)
    expect list_spikes(log[..size + 1], window, tolerance, share).first_items(before.size) == before
  }
}

test "a clean jump is neither listed nor repaired when the sensor wanders" (
  seed: u32,
  window: Window,
) {
  var rng = random.new(seed)
  lasting = window / 2 + 1
  moment = rng.between(lasting, 100 - lasting)
  log = List.filled_by(
    100,
    at => Temperature((if at < moment { 9000 } else { 6500 }) + rng.below(11)),
  )
  share: Share = each(0, any_share(edit rng))
  expect listed(log, window, 10, share) == []
  expect repaired(log, window, 10, share) == log
}

test "a share of 0 gives the same answers as no share" (seed: u32, window: Window) {
  var rng = random.new(seed)
  log = noisy_log(edit rng, rng.below(300))
  tolerance = any_tolerance(edit rng)
  expect repair(log, window, tolerance) == repaired(log, window, tolerance, share: 0)
  expect list_spikes(log, window, tolerance) == listed(log, window, tolerance, share: 0)

  var buffer = steady(log.size)
  repair_into(log, window, tolerance, edit buffer)
  expect buffer == repair(log, window, tolerance, share: 0)
}

test "raising the share never makes a good reading wild" (
  seed: u32,
  window: Window,
  a: Share,
  b: Share,
) {
  var rng = random.new(seed)
  log = noisy_log(edit rng, rng.below(300))
  tolerance = any_tolerance(edit rng)
  strict = repair(log, window, tolerance, share: min(a, b))
  lenient = repair(log, window, tolerance, share: max(a, b))
  for at, reading in log {
    if strict[at] == reading { expect lenient[at] == reading }
  }
}
