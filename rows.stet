// A row is a small array of readings that the compiler keeps in a vector register. Each loop here
// becomes one instruction, or a few where the row is wider than the processor's vectors.
import ./readings { Temperature }

pub inline fn load<lanes>(log: [Temperature], at: Size) -> [Temperature; lanes] {
  require at + lanes <= log.size

  claim every lane in 0..lanes { result[lane] == log[at + lane] }

  var row = [Temperature(0); lanes]
  for lane in 0..lanes { row[lane] = log[at + lane] }
  row
}

pub inline fn store<lanes>(edit out: [Temperature], at: Size, row: [Temperature; lanes]) {
  require at + lanes <= out.size

  claim every i in 0..out.size {
    out[i] == if at <= i < at + lanes { row[i - at] } else { (old out)[i] }
  }

  for lane in 0..lanes { out[at + lane] = row[lane] }
}

pub inline fn lower<lanes>(
  a: [Temperature; lanes],
  b: [Temperature; lanes],
) -> [Temperature; lanes] {
  claim every lane in 0..lanes { result[lane] == min(a[lane], b[lane]) }

  var row = [Temperature(0); lanes]
  for lane in 0..lanes { row[lane] = min(a[lane], b[lane]) }
  row
}

pub inline fn higher<lanes>(
  a: [Temperature; lanes],
  b: [Temperature; lanes],
) -> [Temperature; lanes] {
  claim every lane in 0..lanes { result[lane] == max(a[lane], b[lane]) }

  var row = [Temperature(0); lanes]
  for lane in 0..lanes { row[lane] = max(a[lane], b[lane]) }
  row
}

// The same as `higher`, but faster where `lower` of the same two rows is needed as well.
pub inline fn higher_beside_lower<lanes>(
  a: [Temperature; lanes],
  b: [Temperature; lanes],
) -> [Temperature; lanes] {
  claim every lane in 0..lanes { result[lane] == max(a[lane], b[lane]) }

  var row = [Temperature(0); lanes]
  for lane in 0..lanes { row[lane] = max_beside_min(a[lane], b[lane]) }
  row
}

// Intel's processors have only one unit for the minimums and maximums of 64 bytes. The maximum is
// whichever reading isn't the minimum, and AVX-512 finds that in one instruction on another unit.
inline fn max_beside_min(a: Temperature, b: Temperature) -> Temperature {
  claim result == max(a, b)
  claim never panics
  claim terminates

  if has_avx512() { a ^ b ^ min(a, b) } else { max(a, b) }
}

// Takes the even lanes of one row and the odd lanes of the other.
pub inline fn blend<lanes>(
  even: [Temperature; lanes],
  odd: [Temperature; lanes],
) -> [Temperature; lanes] {
  claim every lane in 0..lanes {
    result[lane] == if lane % 2 == 0 { even[lane] } else { odd[lane] }
  }

  var row = [Temperature(0); lanes]
  for lane in 0..lanes {
    row[lane] = if lane % 2 == 0 { even[lane] } else { odd[lane] }
  }

  row
}

// Has each even lane trade places with the odd one after it.
pub inline fn swap_neighbors<lanes>(row: [Temperature; lanes]) -> [Temperature; lanes] {
  require lanes % 2 == 0

  claim every lane in 0..lanes {
    result[lane] == row[if lane % 2 == 0 { lane + 1 } else { lane - 1 }]
  }

  var swapped = [Temperature(0); lanes]
  for lane in 0..lanes {
    swapped[lane] = row[if lane % 2 == 0 { lane + 1 } else { lane - 1 }]
  }

  swapped
}

// Returns the row that starts `count` lanes before `row`, given the whole row that precedes it.
pub inline fn step_back<lanes>(
  previous: [Temperature; lanes],
  row: [Temperature; lanes],
  count: Size,
) -> [Temperature; lanes] {
  require count <= lanes

  claim every lane in 0..count { result[lane] == previous[lanes - count + lane] }
  claim every lane in count..lanes { result[lane] == row[lane - count] }

  var earlier = [Temperature(0); lanes]
  for lane in 0..lanes {
    earlier[lane] = if lane < count { previous[lanes - count + lane] } else { row[lane - count] }
  }

  earlier
}
