// The made-up archive that the benchmarks clean.
import kilnfilter { Temperature }
import random

const firings = 500

// Some twenty million readings, which are the same on every run.
pub fn archive() -> List<List<Temperature>> {
  var rng = random.new(1222)
  List.filled_by(firings, _ => firing(edit rng))
}

// About eleven hours at a reading a second: a climb to 1220 degrees and a slower fall, with sensor
// noise, an occasional open door, and spikes of up to four readings.
fn firing(edit rng: random.Rng) -> List<Temperature> {
  size = rng.between(36_000, 44_000)
  peak = size * 2 / 3
  var log = List.filled_by(size, at => {
    curve = if at < peak { 200 + 12_000 * at / peak } else { 12_200 - (at - peak) / 4 }
    Temperature(curve + rng.between(-5, 5))
  })

  for _ in 0..3 {
    opened = rng.below(size - 60)
    for edit reading in log[opened..opened + 60] { reading -= reading / 4 }
  }

  for _ in 0..size / 200 {
    start = rng.below(size - 4)
    log[start..start + rng.between(1, 4)].fill(Temperature(rng.between(-32_768, 32_767)))
  }

  log
}
