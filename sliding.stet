// Runs a median network along a log, with one window in each lane of a vector.
import ./model { are_medians, is_median }
import ./network
import ./readings { Temperature, is_window }
import ./rows
import ./twins

// How many readings ahead each half of a log, and of its result, is fetched into the cache. Each
// half moves on by a row at each step, so the log is fetched 32 steps before it's needed.
const read_ahead = 1024
const write_ahead = 256

// When appending, the two halves share a block, and together move along the log by two rows at each
// step. So the same 32 steps reach twice as far.
const block_read_ahead = 2 * read_ahead

// A list grows by this many medians at a time. With more, writing overlaps less with computing.
pub const block = 512

// Sets `out[at]` to the median of the window that starts at `log[at]`, for every whole window.
pub fn write_medians<size>(log: [Temperature], edit out: [Temperature]) {
  require is_window(size), out.size == log.size - size + 1

  claim are_medians(log, size, out)

  if out.size >= twins.step {
    by_twins<size>(log, edit out)
  } else {
    by_narrow_rows<size>(log, edit out)
  }
}

// Keep narrow rows out of this function, or it may lose its version for AVX-512.
simd fn by_twins<size>(log: [Temperature], edit out: [Temperature]) {
  require is_window(size), out.size == log.size - size + 1, out.size >= twins.step

  claim are_medians(log, size, out)

  // The last step overlaps the ones before it, so that no windows are left to do one at a time.
  last_step = out.size - twins.step
  if last_step > 0 {
    whole_steps<size>(log, edit out[..last_step.round_up(twins.step)])
  }

  whole_steps<size>(log[last_step..], edit out[last_step..])
}

inline fn whole_steps<size>(log: [Temperature], edit out: [Temperature]) {
  require is_window(size), out.size >= twins.step, out.size % twins.step == 0
  require log.size >= out.size + size - 1

  claim are_medians(log, size, out)

  half = out.size / 2
  twins.sweep<size>(log, half, (at, front, back) => {
    invariant every i in 0..at { is_median(log[i..i + size], out[i]) }
    invariant every i in half..half + at { is_median(log[i..i + size], out[i]) }

    log.prefetch(at + read_ahead)
    log.prefetch(half + at + read_ahead)
    out.prefetch(at + write_ahead)
    out.prefetch(half + at + write_ahead)
    rows.store(edit out, at, front)
    rows.store(edit out, half + at, back)
  })
}

// A log that's too short for twins gets the widest row that it can fill.
simd fn by_narrow_rows<size>(log: [Temperature], edit out: [Temperature]) {
  require is_window(size), out.size == log.size - size + 1

  claim are_medians(log, size, out)

  if out.size >= 16 {
    by_rows<size, 16>(log, edit out)
  } else if out.size >= 8 {
    by_rows<size, 8>(log, edit out)
  } else {
    for at in 0..out.size { out[at] = network.row_of_medians<size, 1>(log, at)[0] }
  }
}

inline fn by_rows<size, lanes>(log: [Temperature], edit out: [Temperature]) {
  require is_window(size), out.size == log.size - size + 1, 0 < lanes <= out.size

  claim are_medians(log, size, out)

  last_row = out.size - lanes
  for at in 0..last_row by lanes {
    invariant every i in 0..at { is_median(log[i..i + size], out[i]) }

    rows.store(edit out, at, network.row_of_medians<size, lanes>(log, at))
  }

  rows.store(edit out, last_row, network.row_of_medians<size, lanes>(log, last_row))
}

// Like `write_medians`, but adds the first `count` medians to the end of a list, which saves
// filling its memory with zeros first.
pub simd fn append_medians<size>(log: [Temperature], count: Size, edit out: List<Temperature>) {
  require is_window(size), count % block == 0, log.size >= count + size - 1

  spec kept = (old out).size
  claim out.size == kept + count, out[..kept] == old out
  claim are_medians(log, size, out[kept..])

  // A list only grows in order, so each block's back half waits here for its front half.
  half = block / 2
  var waiting = [Temperature(0); block / 2]

  // This counts whole blocks, which makes the final size quick to prove. With `by block`, that
  // proof is too long for a program that imports the package to be sure of finding it.
  for done in 0..count / block {
    invariant out.size == kept + done * block, out[..kept] == old out

    // The earlier blocks' medians are all in place.
    invariant every i in 0..done * block { is_median(log[i..i + size], out[kept + i]) }

    start = done * block
    twins.sweep<size>(log[start..], half, (at, front, back) => {
      // Only the front half is in the list so far.
      invariant out.size == kept + start + at, out[..kept] == old out
      invariant every i in 0..start + at { is_median(log[i..i + size], out[kept + i]) }
      invariant every i in start + half..start + half + at {
        is_median(log[i..i + size], waiting[i - start - half])
      }

      log.prefetch(start + at + block_read_ahead)
      log.prefetch(start + half + at + block_read_ahead)
      out.extend(front)
      rows.store(edit waiting, at, back)
    })

    for at in 0..half by twins.lanes {
      invariant out.size == kept + start + half + at, out[..kept] == old out
      invariant every i in 0..start + half + at { is_median(log[i..i + size], out[kept + i]) }

      out.extend(rows.load<twins.lanes>(waiting, at))
    }
  }
}
