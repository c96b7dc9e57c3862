// What the `_into` forms do with a caller's slice.
import kilnfilter { Share, Temperature, Window, clean_into, repair_into }
import sim
import tasks
import ../plain
import ./helpers { steady, windows }

test "clean_into overwrites its slice, and nothing else" (log: List<Temperature>, window: Window) {
  var buffer = List.filled(log.size + 2, Temperature(-77))
  clean_into(log, window, edit buffer[1..log.size + 1])
  expect buffer[1..log.size + 1] == plain.clean(log, window)
  expect buffer[0] == -77 and buffer[log.size + 1] == -77
}

fn does_panic(work: concurrent fn()) -> Bool {
  sim.allow_panics(1)
  tasks.isolated(work) catch stop { return stop.reason is :panic }
  false
}

// Has the test try logs of several sizes, each with slices that are too short, right and too long.
fn each_size_and_length() -> (Size, Size) {
  size: Size = each(0, 1, 2, 9, 100, 2048)
  (size, each(0, max(size - 1, 0), size, size + 1, 2 * size))
}

test "clean_into refuses a slice of the wrong length, and only that" {
  window = each(windows)
  (size, length) = each_size_and_length()
  is_refused = does_panic(() => {
    var buffer = steady(length, -77)
    clean_into(steady(size), window, edit buffer)
  })

  expect is_refused == (length != size)
}

test "repair_into refuses a slice of the wrong length, and only that" {
  window = each(windows)
  share: Share = each(0, 10)
  (size, length) = each_size_and_length()
  is_refused = does_panic(() => {
    var buffer = steady(length, -77)
    repair_into(steady(size), window, 100, edit buffer, share)
  })

  expect is_refused == (length != size)
}
