// The logs and settings that the benchmarks and the programs in checks/ share.
import kilnfilter { Share, Temperature, Tolerance, Window }
import random

pub const windows: List<Window> = [3, 5, 7, 9]

// This is above the archive's noise, so only its real spikes are wild.
pub const tolerance: Tolerance = 50

// No share, and one of 5%, which is enough to overtake that tolerance.
pub const shares: List<Share> = [0, 50]

const firings = 500

// Some twenty million readings, which are the same on every run.
pub fn archive() -> List<List<Temperature>> {
  var rng = random.new(1222)
  List.filled_by(firings, _ => firing(edit rng))
}

// About eleven hours at a reading a second: a climb to 1220 degrees and a slower fall, with sensor
// noise, an occasional open door, and spikes of up to four readings.
fn firing(edit rng: random.Rng) -> List<Temperature> {
  size = rng.between(36_000, 44_000)
  peak = size * 2 / 3
  var log = List.filled_by(size, at => {
    curve = if at < peak { 200 + 12_000 * at / peak } else { 12_200 - (at - peak) / 4 }
    Temperature(curve + rng.between(-5, 5))
  })

  for _ in 0..3 {
    opened = rng.below(size - 60)
    for edit reading in log[opened..opened + 60] { reading -= reading / 4 }
  }

  for _ in 0..size / 200 {
    start = rng.below(size - 4)
    log[start..start + rng.between(1, 4)].fill(Temperature(rng.between(-32_768, 32_767)))
  }

  log
}

// Each reading is any temperature at all.
pub fn random_log(edit rng: random.Rng, size: Size) -> List<Temperature> {
  List.filled_by(size, _ => Temperature(rng.between(-32_768, 32_767)))
}

// Random logs of the same lengths. With a tolerance of 0, most of their readings are wild.
pub fn random_like(logs: [List<Temperature>]) -> List<List<Temperature>> {
  var rng = random.new(1222)
  logs.map(log => random_log(edit rng, log.size))
}
