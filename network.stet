// Fixed networks of minimums and maximums that find the median of 3, 5, 7 or 9 readings.
//
// Nothing here may branch on a reading or use any other operation on one. That's what lets a loop
// run a network on many windows at once, and what makes the test on two temperatures exhaustive.
import ./readings { Temperature }

// Three readings in rising order.
data Triple { low: Temperature, middle: Temperature, high: Temperature }

// The size is generic so that the choice of network is made when the program is built.
pub inline fn median<size>(window: [Temperature]) -> Temperature {
  require window.size == size, size is 3 | 5 | 7 | 9

  if size == 3 {
    median_of_3(window[0], window[1], window[2])
  } else if size == 5 {
    median_of_5(window)
  } else if size == 7 {
    median_of_7(window)
  } else {
    median_of_9(window)
  }
}

// Takes 4 operations.
inline fn median_of_3(a: Temperature, b: Temperature, c: Temperature) -> Temperature {
  max(min(a, b), min(max(a, b), c))
}

// Takes 10 operations. The lowest and highest of any four readings can't be the median of five, so
// it's the median of the three that remain.
inline fn median_of_5(window: [Temperature]) -> Temperature {
  require window.size == 5

  higher_low = max(min(window[0], window[1]), min(window[2], window[3]))
  lower_high = min(max(window[0], window[1]), max(window[2], window[3]))
  median_of_3(higher_low, lower_high, window[4])
}

// Takes 24 operations. Pairing one sorted triple with another in reverse splits six readings into
// their lower and upper halves. The median is the seventh reading, held between those halves.
inline fn median_of_7(window: [Temperature]) -> Temperature {
  require window.size == 7

  a = sort_3(window[0], window[1], window[2])
  b = sort_3(window[3], window[4], window[5])
  third = max_of_3(min(a.low, b.high), min(a.middle, b.middle), min(a.high, b.low))
  fourth = min_of_3(max(a.low, b.high), max(a.middle, b.middle), max(a.high, b.low))
  max(third, min(fourth, window[6]))
}

// Takes 30 operations. In a 3 by 3 grid whose rows and then columns are sorted, the median is that
// of the diagonal from the highest low to the lowest high, so only that diagonal is worked out.
inline fn median_of_9(window: [Temperature]) -> Temperature {
  require window.size == 9

  a = sort_3(window[0], window[1], window[2])
  b = sort_3(window[3], window[4], window[5])
  c = sort_3(window[6], window[7], window[8])
  median_of_3(
    max_of_3(a.low, b.low, c.low),
    median_of_3(a.middle, b.middle, c.middle),
    min_of_3(a.high, b.high, c.high),
  )
}

inline fn sort_3(a: Temperature, b: Temperature, c: Temperature) -> Triple {
  Triple { low: min_of_3(a, b, c), middle: median_of_3(a, b, c), high: max_of_3(a, b, c) }
}

inline fn min_of_3(a: Temperature, b: Temperature, c: Temperature) -> Temperature {
  min(min(a, b), c)
}

inline fn max_of_3(a: Temperature, b: Temperature, c: Temperature) -> Temperature {
  max(max(a, b), c)
}
