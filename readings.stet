// The types that the filter and its plain version share.

// Tenths of a degree, from -3276.8 to 3276.7, which covers a kiln in Celsius or in Fahrenheit.
// Thirty-two of these fit in a vector of 64 bytes.
pub type Temperature = i16

// How many readings each median is taken from.
pub type Window = Int where 3 <= it <= 9 and it % 2 == 1

// How far a reading may be from its cleaned value without being wild, in tenths of a degree.
pub type Tolerance = Int where 0 <= it <= 65_535
