// The types that the filter and its plain version share.

// Tenths of a degree, from -3276.8 to 3276.7, which covers a kiln in Celsius or in Fahrenheit.
// Thirty-two of these fit in a vector of 64 bytes.
pub type Temperature = i16

// How many readings each median is taken from.
pub type Window = Int where 3 <= it <= 9 and it % 2 == 1

// The fast code takes its window as a generic `size`, so that each gets its own network when the
// program is built. A generic size can't have a type such as Window, so that code requires this.
pub inline fn is_window(size: Int) -> Bool { Window.of(size) is not none }

// How far a reading may be from its cleaned value without being wild, in tenths of a degree.
pub type Tolerance = Int where 0 <= it <= 65_535

// A part of the firing's peak, in thousandths.
pub type Share = Int where 0 <= it <= 1000

// A whole unbroken run of wild readings. Positions count from 0.
pub data Spike {
  start: Size,
  length: Size,

  // The position of the reading whose error is largest in size, or the earliest of them on a tie.
  worst_at: Size,

  // That reading minus its cleaned value.
  error: Int,

  // Whether the spike stays as it is, however the log goes on.
  is_settled: Bool,
}
