// Finds the medians of a long stretch of windows, sharing most of a network's work between
// neighbors.
//
// Twins are two windows that start a reading apart. They differ only in the first reading of one
// and the last of the other, so the middle two of all the rest are found once, for both. That uses
// every other lane of a row, so the stretch is cut in two: its front half runs in the even lanes,
// and its back half in the odd ones. The sorted pairs and quads that make up the middle two are
// also found only once, and later twins get them by shifting the row.

part proofs/twins

import ./model { has_rank, is_median }
import ./network { Pair, Quad }
import ./readings { Temperature, is_window }
import ./rows

// A row of this many readings is one AVX-512 vector, two with AVX2, or four on arm64.
pub const lanes = 32

// Each step finds this many medians: a row in each half.
pub const step = 2 * lanes

pub type Row = [Temperature; lanes]

// In each lane, the last two and the last four readings that its twins share.
data Sorted { pair: Pair<lanes>, quad: Quad<lanes> }

// Finds the medians of the first `2 * half` windows. It calls `emit(at, front, back)` with the rows
// of medians whose windows start at `at` and at `half + at`, in rising order of `at`.
pub inline fn sweep<size>(log: [Temperature], half: Size, emit: fn(Int, Row, Row)) {
  require is_window(size), half >= lanes, half % lanes == 0, log.size >= 2 * half + size - 1

  var previous = before_start<size>(log, half)
  for at in 0..half by lanes {
    // The row before has the sorted pairs and quads that this row's twins share with it.
    invariant is_ready(previous, log, size, at, half)

    pair = woven_pairs(log, at + size - 2, half)
    current = Sorted { pair, quad: network.merge(step_pair_back(previous.pair, pair, 2), pair) }
    middle = middle_of_shared<size>(previous, current)
    proof sharing_is_right<size>(previous, current, log, at, half)
    previous = current

    (front, back) = finish_twins<size>(middle, log, at, half)
    emit(at, front, back)
  }
}

// Adds each twin's own reading to the middle two that it shares. Returns the rows of medians whose
// windows start at `at` and at `half + at`.
inline fn finish_twins<size>(
  middle: Pair<lanes>,
  log: [Temperature],
  at: Size,
  half: Size,
) -> (Row, Row) {
  require is_window(size), half >= 1, half + at + lanes + size - 1 <= log.size
  proved require holds_middles(middle, log, size - 1, at + 1, half, 0)

  claim every i in at..at + lanes { is_median(log[i..i + size], result.0[i - at]) }
  claim every i in half + at..half + at + lanes {
    is_median(log[i..i + size], result.1[i - half - at])
  }

  // The front half takes its earlier twin first, and the back half its later one. That leaves each
  // of those medians in the lane where it belongs, so only the others have to move.
  in_place = network.hold_between(middle, weave(log, at, half + at + size))
  others = network.hold_between(middle, weave(log, at + size, half + at))

  // An even lane of `in_place` has its earlier twin's median, and an odd lane its later twin's.
  prove every lane in 0..lanes {
    start = place(at, half, lane) + lane % 2
    is_median(log[start..start + size], in_place[lane])
  } by {
    // A twin's median is its own reading, held between the middle two.
    twins_are_right(middle, lane, log, place(at, half, lane), size)
  }

  // In `others` it's the other way round.
  prove every lane in 0..lanes {
    start = place(at, half, lane) + 1 - lane % 2
    is_median(log[start..start + size], others[lane])
  } by {
    twins_are_right(middle, lane, log, place(at, half, lane), size)
  }

  moved = rows.swap_neighbors(others)
  (rows.blend(in_place, moved), rows.blend(moved, in_place))
}

// Stands in for the row before the first. Only its last `size - 3` lanes matter, which hold the
// pairs that the first twins share, apart from their last.
inline fn before_start<size>(log: [Temperature], half: Size) -> Sorted {
  require is_window(size), half >= 1, log.size >= half + lanes + 1

  claim is_ready(result, log, size, 0, half)

  first = woven_pairs(log, 1, half)
  pair = step_pair_back(first, first, lanes - (size - 3))
  proof if size == 9 {
    merge_is_right(step_pair_back(pair, pair, 2), pair, log, size - 4 - lanes, half, lanes - 4)
  }

  Sorted { pair, quad: network.merge(step_pair_back(pair, pair, 2), pair) }
}

inline fn middle_of_shared<size>(previous: Sorted, current: Sorted) -> Pair<lanes> {
  if size == 3 {
    current.pair
  } else if size == 5 {
    network.middle_of_4(step_pair_back(previous.pair, current.pair, 2), current.pair)
  } else if size == 7 {
    network.middle_of_6(step_pair_back(previous.pair, current.pair, 4), current.quad)
  } else {
    earlier = Quad {
      bottom: step_pair_back(previous.quad.bottom, current.quad.bottom, 4),
      top: step_pair_back(previous.quad.top, current.quad.top, 4),
    }

    network.middle_of_8(earlier, current.quad)
  }
}

// Sorts the pairs of readings that start at `at`, `at + 2` and so on, in each half.
inline fn woven_pairs(log: [Temperature], at: Size, half: Size) -> Pair<lanes> {
  require at >= 1, half >= 1, half + at + lanes <= log.size

  claim holds_middles(result, log, 2, at, half, 0)

  network.sort(weave(log, at, half + at), weave(log, at + 1, half + at + 1))
}

// Puts every other reading from `front` on in the even lanes, and from `back` on in the odd ones.
inline fn weave(log: [Temperature], front: Size, back: Size) -> Row {
  require front + lanes <= log.size, back >= 1, back - 1 + lanes <= log.size

  claim every lane in 0..lanes {
    result[lane] == log[if lane % 2 == 0 { front + lane } else { back + lane - 1 }]
  }

  rows.blend(rows.load<lanes>(log, front), rows.load<lanes>(log, back - 1))
}

// Does `rows.step_back` to both rows of a pair.
inline fn step_pair_back(previous: Pair<lanes>, pair: Pair<lanes>, count: Size) -> Pair<lanes> {
  require count <= lanes

  Pair {
    low: rows.step_back(previous.low, pair.low, count),
    high: rows.step_back(previous.high, pair.high, count),
  }
}
