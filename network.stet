// Fixed networks of minimums and maximums that find medians of 3, 5, 7 or 9 readings, with one
// window in each lane of a row.
//
// A window's median is any one of its readings, held between the middle two of the others. So the
// networks find the middle two of an even number of readings, starting from sorted pairs.
//
// Nothing here may branch on a reading, or find anything but a minimum or a maximum. That's what
// lets a network run on many windows at once, and what makes the test on two temperatures
// exhaustive.
import ./model { is_median }
import ./readings { Temperature, is_window }
import ./rows { higher, lower }

// In each lane, two readings in rising order.
pub data Pair<lanes> { low: [Temperature; lanes], high: [Temperature; lanes] }

// In each lane, four readings in rising order.
pub data Quad<lanes> { bottom: Pair<lanes>, top: Pair<lanes> }

// Returns the medians of the windows that start at `at`, `at + 1` and so on.
pub inline fn row_of_medians<size, lanes>(log: [Temperature], at: Size) -> [Temperature; lanes] {
  require is_window(size), at + lanes + size - 1 <= log.size

  claim every lane in 0..lanes { is_median(log[at + lane..at + lane + size], result[lane]) }

  a = neighbor_pairs<lanes>(log, at + 1)
  middle = if size == 3 {
    a
  } else if size == 5 {
    middle_of_4(a, neighbor_pairs<lanes>(log, at + 3))
  } else if size == 7 {
    middle_of_6(a, merge(neighbor_pairs<lanes>(log, at + 3), neighbor_pairs<lanes>(log, at + 5)))
  } else {
    middle_of_8(
      merge(a, neighbor_pairs<lanes>(log, at + 3)),
      merge(neighbor_pairs<lanes>(log, at + 5), neighbor_pairs<lanes>(log, at + 7)),
    )
  }

  hold_between(middle, rows.load<lanes>(log, at))
}

// Sorts the pairs of readings that start at `at`, `at + 1` and so on.
inline fn neighbor_pairs<lanes>(log: [Temperature], at: Size) -> Pair<lanes> {
  require at + lanes + 1 <= log.size

  sort(rows.load<lanes>(log, at), rows.load<lanes>(log, at + 1))
}

// Takes 2 operations.
pub inline fn sort<lanes>(a: [Temperature; lanes], b: [Temperature; lanes]) -> Pair<lanes> {
  Pair { low: lower(a, b), high: rows.higher_beside_lower(a, b) }
}

// Takes 2 operations.
pub inline fn hold_between<lanes>(
  pair: Pair<lanes>,
  row: [Temperature; lanes],
) -> [Temperature; lanes] {
  higher(pair.low, lower(pair.high, row))
}

// Takes 6 operations.
pub inline fn merge<lanes>(a: Pair<lanes>, b: Pair<lanes>) -> Quad<lanes> {
  lows = sort(a.low, b.low)
  highs = sort(a.high, b.high)
  middle = sort(lows.high, highs.low)
  Quad {
    bottom: Pair { low: lows.low, high: middle.low },
    top: Pair { low: middle.high, high: highs.high },
  }
}

// Takes 4 operations. It drops the lowest and the highest reading.
pub inline fn middle_of_4<lanes>(a: Pair<lanes>, b: Pair<lanes>) -> Pair<lanes> {
  sort(higher(a.low, b.low), lower(a.high, b.high))
}

// Takes 6 operations. It came from a search of short networks.
pub inline fn middle_of_6<lanes>(pair: Pair<lanes>, quad: Quad<lanes>) -> Pair<lanes> {
  near = sort(
    higher(pair.low, quad.bottom.high),
    lower(higher(pair.high, quad.bottom.low), quad.top.low),
  )

  Pair { low: near.low, high: lower(near.high, quad.top.high) }
}

// Takes 8 operations. It's the part of Batcher's odd-even merge that the middle two depend on.
pub inline fn middle_of_8<lanes>(a: Quad<lanes>, b: Quad<lanes>) -> Pair<lanes> {
  sort(
    higher(higher(a.bottom.low, b.bottom.low), lower(a.top.low, b.top.low)),
    lower(higher(a.bottom.high, b.bottom.high), lower(a.top.high, b.top.high)),
  )
}
