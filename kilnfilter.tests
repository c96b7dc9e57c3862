// Only tests that need kilnfilter.stet's private names are here. The rest are in test/.
import random
import ./test/helpers { coldest, hottest }

// The sizes run from just short of a long log to past the end of its next block.
test "it agrees with sorting on a long log" (seed: u32, window: Window) {
  var rng = random.new(seed)
  size = long_log - 1 + rng.below(2 * sliding.block)
  log = List.filled_by(size, _ => Temperature(rng.between(coldest, hottest)))
  expect clean(log, window) == plain.clean(log, window)
}
