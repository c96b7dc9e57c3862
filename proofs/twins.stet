// Why each lane of a sweep holds the readings that its twins share.
part of twins

// Where a lane's readings start in the log, if those of lane 0 start at `at`.
spec fn place(at: Int, half: Int, lane: Int) -> Int {
  if lane % 2 == 0 { at + lane } else { half + at + lane - 1 }
}

// The lane holds the middle two of `count` readings, from `start` on. The middle two of a pair are
// that pair, sorted.
spec fn is_middle(
  pair: Pair<lanes>,
  lane: Int,
  log: [Temperature],
  start: Int,
  count: Int,
) -> Bool {
  require 0 <= lane < lanes

  0 <= start <= start + count <= log.size
    and has_rank(log[start..start + count], count / 2 - 1, pair.low[lane])
    and has_rank(log[start..start + count], count / 2, pair.high[lane])
}

// The lane holds the four readings from `start` on, sorted.
spec fn is_quad(quad: Quad<lanes>, lane: Int, log: [Temperature], start: Int) -> Bool {
  require 0 <= lane < lanes

  0 <= start <= log.size - 4
    and has_rank(log[start..start + 4], 0, quad.bottom.low[lane])
    and has_rank(log[start..start + 4], 1, quad.bottom.high[lane])
    and has_rank(log[start..start + 4], 2, quad.top.low[lane])
    and has_rank(log[start..start + 4], 3, quad.top.high[lane])
}

// This and `holds_quads` say the same of each lane from `from` on, at that lane's place.
spec fn holds_middles(
  pair: Pair<lanes>,
  log: [Temperature],
  count: Int,
  at: Int,
  half: Int,
  from: Size,
) -> Bool {
  every lane in from..lanes { is_middle(pair, lane, log, place(at, half, lane), count) }
}

spec fn holds_quads(quad: Quad<lanes>, log: [Temperature], at: Int, half: Int, from: Size) -> Bool {
  every lane in from..lanes { is_quad(quad, lane, log, place(at, half, lane)) }
}

// The row before the one at `at` is right in the lanes that are shifted in from it.
spec fn is_ready(previous: Sorted, log: [Temperature], size: Int, at: Int, half: Int) -> Bool {
  require is_window(size)

  holds_middles(previous.pair, log, 2, at - lanes + size - 2, half, lanes - (size - 3))
    and (size < 9 or holds_quads(previous.quad, log, at - lanes + size - 4, half, lanes - 4))
}

// One step of a sweep finds the middle two of what its twins share, and is ready for the next.
proof fn sharing_is_right<size>(
  previous: Sorted,
  current: Sorted,
  log: [Temperature],
  at: Int,
  half: Int,
) {
  require is_window(size), is_ready(previous, log, size, at, half)
  require holds_middles(current.pair, log, 2, at + size - 2, half, 0)
  require current.quad
    == network.merge(step_pair_back(previous.pair, current.pair, 2), current.pair)

  claim holds_middles(middle_of_shared<size>(previous, current), log, size - 1, at + 1, half, 0)
  claim is_ready(current, log, size, at + lanes, half)

  if size > 3 {
    merge_is_right(
      step_pair_back(previous.pair, current.pair, 2),
      current.pair,
      log,
      at + size - 4,
      half,
      0,
    )
  }

  if size == 7 {
    middle_of_6_is_right(
      step_pair_back(previous.pair, current.pair, 4),
      current.quad,
      log,
      at + 1,
      half,
    )
  }

  if size == 9 {
    earlier = Quad {
      bottom: step_pair_back(previous.quad.bottom, current.quad.bottom, 4),
      top: step_pair_back(previous.quad.top, current.quad.top, 4),
    }

    middle_of_8_is_right(earlier, current.quad, log, at + 1, half)
  }
}

proof fn merge_is_right(
  a: Pair<lanes>,
  b: Pair<lanes>,
  log: [Temperature],
  at: Int,
  half: Int,
  from: Size,
) {
  require holds_middles(a, log, 2, at, half, from), holds_middles(b, log, 2, at + 2, half, from)

  claim holds_quads(network.merge(a, b), log, at, half, from)
}

proof fn middle_of_6_is_right(
  a: Pair<lanes>,
  b: Quad<lanes>,
  log: [Temperature],
  at: Int,
  half: Int,
) {
  require holds_middles(a, log, 2, at, half, 0), holds_quads(b, log, at + 2, half, 0)

  claim holds_middles(network.middle_of_6(a, b), log, 6, at, half, 0)
}

proof fn middle_of_8_is_right(
  a: Quad<lanes>,
  b: Quad<lanes>,
  log: [Temperature],
  at: Int,
  half: Int,
) {
  require holds_quads(a, log, at, half, 0), holds_quads(b, log, at + 4, half, 0)

  claim holds_middles(network.middle_of_8(a, b), log, 8, at, half, 0)
}

// Either twin's median is its own reading, held between the middle two that they share.
proof fn twins_are_right(middle: Pair<lanes>, lane: Int, log: [Temperature], at: Int, size: Int) {
  require is_window(size), 0 <= lane < lanes, 0 <= at, at + size < log.size
  require is_middle(middle, lane, log, at + 1, size - 1)

  spec low = middle.low[lane]
  spec high = middle.high[lane]
  claim is_median(log[at..at + size], max(low, min(high, log[at])))
  claim is_median(log[at + 1..at + 1 + size], max(low, min(high, log[at + size])))
}
