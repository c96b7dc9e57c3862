// A row is a small array of readings that the compiler keeps in a vector register. Each loop here
// becomes one instruction, or a few where the row is wider than the processor's vectors.
import ./readings { Temperature }

pub inline fn load<lanes>(log: [Temperature], at: Size) -> [Temperature; lanes] {
  require at + lanes <= log.size

  var row = [Temperature(0); lanes]
  for lane in 0..lanes { row[lane] = log[at + lane] }
  row
}

pub inline fn store<lanes>(edit out: [Temperature], at: Size, row: [Temperature; lanes]) {
  require at + lanes <= out.size

  for lane in 0..lanes { out[at + lane] = row[lane] }
}

pub inline fn lower<lanes>(
  a: [Temperature; lanes],
  b: [Temperature; lanes],
) -> [Temperature; lanes] {
  var row = [Temperature(0); lanes]
  for lane in 0..lanes { row[lane] = min(a[lane], b[lane]) }
  row
}

pub inline fn higher<lanes>(
  a: [Temperature; lanes],
  b: [Temperature; lanes],
) -> [Temperature; lanes] {
  var row = [Temperature(0); lanes]
  for lane in 0..lanes { row[lane] = max(a[lane], b[lane]) }
  row
}
