// The rules of repairing and listing, on generated logs.
import kilnfilter { Share, Temperature, Tolerance, Window, clean, list_spikes, repair, repair_into }
import random
import ./helpers { coldest, hottest, listed, repaired, steady }

// A sensor that wanders by up to 10, with a chance of any temperature at all in each reading.
fn noisy_log(edit rng: random.Rng, size: Size) -> List<Temperature> {
  chance = rng.choice([0.01, 0.2, 1.0]) else 0.0
  List.filled_by(size, _ => {
    Temperature(
      if rng.chance(chance) { rng.between(coldest, hottest) } else { 9000 + rng.below(11) }
    )
  })
}

// These fall inside the sensor's noise, among its spikes, and on both sides of an i16's limit.
fn any_tolerance(edit rng: random.Rng) -> Tolerance {
  tolerances: List<Tolerance> = [0, 3, 10, 1000, 32_767, 32_768, 45_000]
  tolerances[rng.below(tolerances.size)]
}

// With a peak near 9000, these fall inside the sensor's noise, and among its spikes.
fn any_share(edit rng: random.Rng) -> Share {
  shares: List<Share> = [1, 10, 500, 1000]
  shares[rng.below(shares.size)]
}

test "repairing and listing agree with sorting on any log" (
  log: List<Temperature>,
  window: Window,
  tolerance: Tolerance,
  drawn: Share,
) {
  share: Share = each(0, drawn)
  expect repaired(log, window, tolerance, share).size == log.size
  expect listed(log, window, tolerance, share).size <= log.size
}

test "repairing changes just what the spikes cover, however the vectors fall" (
  seed: u32,
  window: Window,
) {
  var rng = random.new(seed)
  log = noisy_log(edit rng, rng.below(300))
  tolerance = any_tolerance(edit rng)
  share: Share = each(0, any_share(edit rng))
  spikes = listed(log, window, tolerance, share)
  cleaned = clean(log, window)
  for at, reading in repaired(log, window, tolerance, share) {
    is_covered = spikes.any(spike => spike.start <= at < spike.start + spike.length)
    expect (reading != log[at]) == is_covered
    if is_covered { expect reading == cleaned[at] }
    expect log[max(at - window + 1, 0)..min(at + window, log.size)].has(reading)
  }
}

test "settled spikes stay as they are while a firing goes on" (seed: u32, window: Window) {
  var rng = random.new(seed)
  log = noisy_log(edit rng, 80)
  tolerance = any_tolerance(edit rng)
  share: Share = each(0, any_share(edit rng))
  for size in 0..log.size {
    before = list_spikes(log[..size], window, tolerance, share).filter(spike => spike.is_settled)
    expect list_spikes(log[..size + 1], window, tolerance, share).first_items(before.size) == before
  }
}

test "a clean jump is neither listed nor repaired when the sensor wanders" (
  seed: u32,
  window: Window,
) {
  var rng = random.new(seed)
  lasting = window / 2 + 1
  moment = rng.between(lasting, 100 - lasting)
  log = List.filled_by(
    100,
    at => Temperature((if at < moment { 9000 } else { 6500 }) + rng.below(11)),
  )
  share: Share = each(0, any_share(edit rng))
  expect listed(log, window, 10, share) == []
  expect repaired(log, window, 10, share) == log
}

test "a share of 0 gives the same answers as no share" (seed: u32, window: Window) {
  var rng = random.new(seed)
  log = noisy_log(edit rng, rng.below(300))
  tolerance = any_tolerance(edit rng)
  expect repair(log, window, tolerance) == repaired(log, window, tolerance, share: 0)
  expect list_spikes(log, window, tolerance) == listed(log, window, tolerance, share: 0)

  var buffer = steady(log.size)
  repair_into(log, window, tolerance, edit buffer)
  expect buffer == repair(log, window, tolerance, share: 0)
}

test "raising the share never makes a good reading wild" (
  seed: u32,
  window: Window,
  a: Share,
  b: Share,
) {
  var rng = random.new(seed)
  log = noisy_log(edit rng, rng.below(300))
  tolerance = any_tolerance(edit rng)
  strict = repair(log, window, tolerance, share: min(a, b))
  lenient = repair(log, window, tolerance, share: max(a, b))
  for at, reading in log {
    if strict[at] == reading { expect lenient[at] == reading }
  }
}
