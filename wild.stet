// Compares a log with its cleaned version, on vector instructions, to tell which readings are wild.
import ./readings { Temperature, Tolerance }

// Turns a cleaned log into a repaired one, by putting back each logged reading that isn't wild.
pub simd fn restore_good(log: [Temperature], tolerance: Tolerance, edit cleaned: [Temperature]) {
  require cleaned.size == log.size

  for at, reading in log {
    cleaned[at] = if is_wild(reading, cleaned[at], tolerance) { cleaned[at] } else { reading }
  }
}

// An error takes 17 bits, but its size fits in 16 without a sign, which keeps the lanes narrow.
inline fn is_wild(reading: Temperature, cleaned: Temperature, tolerance: Tolerance) -> Bool {
  u16.wrap(max(reading, cleaned) -% min(reading, cleaned)) > u16(tolerance)
}
