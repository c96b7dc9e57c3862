# kilnfilter
A Stet package that removes electrical spikes from a kiln's temperature log, and keeps real jumps, such as the drop when the door is opened. It replaces each reading with the median of a short window around it. A fixed network of minimums and maximums finds the medians of 64 windows at once, on vector instructions.

Add it to your program with `stet add DIR pottery/kilnfilter`, where DIR is this folder. Your program's first release then takes about half a minute longer, while Stet proves parts of the package again.

```stet
import pottery/kilnfilter { Temperature }

fn main() {
  // In tenths of a degree: a spike to 3200, and then a real drop from 900 to 650.
  log: List<Temperature> = [9000, 9000, 32000, 9000, 9000, 6500, 6500, 6500]
  Console.print("{kilnfilter.clean(log, 3)}")  // [9000, 9000, 9000, 9000, 9000, 6500, 6500, 6500]
}
```

| Name | What it is |
|-|-|
| `clean(log, window)` | Returns the cleaned log, with one reading for each that went in. |
| `clean_into(log, window, edit cleaned)` | The same, into a slice of yours, which has to be exactly as long as the log. |
| `Temperature` | An i16 in tenths of a degree, Celsius or Fahrenheit, from -3276.8 to 3276.7. |
| `Window` | 3, 5, 7 or 9 readings. `Window.of(n)` checks a number from outside. |

To see a chart of a log before and after: `stet build demo/main.stet -o tmp/demo && tmp/demo`.

## Choosing a window
Pick the smallest one that removes your spikes. The filter tells a spike from a real change only by its length.

| Window | 3 | 5 | 7 | 9 |
|-|-|-|-|-|
| Removes a spike of up to this many readings | 1 | 2 | 3 | 4 |
| Keeps a temperature that holds for at least this many | 2 | 3 | 4 | 5 |

Spikes that fall in the same window count together. A spike within half a window of a jump can shift that jump, and one in the middle of a short drop can hide the drop.

**At the two ends,** the window slides inward to stay inside the log, so even a spike in the very first or last reading disappears. The price is that a climb is flattened there: with a window of 5, `1 2 3 4 5 6 7` becomes `3 3 3 4 5 5 5`. And a short burst at a log's very end counts as a spike, so a chart of a running firing shows a real jump only once it has lasted for more than half a window.

**A log that's shorter than the window** gets the largest odd window that fits, and the table goes by that window. So in such a log the majority wins, and a spike that's half of it or more can overwrite the good readings. A log of fewer than three readings comes back unchanged.

## Speed
`stet build bench/load.stet -o tmp/load && tmp/load` cleans a made-up archive of 500 firings, with twenty million readings, 400 times over in about a second. It drops each cleaned log before it makes the next. These are the times for one pass over the archive, on one core of a Xeon:

| Window | 3 | 5 | 7 | 9 |
|-|-|-|-|-|
| `clean`, with AVX-512 | 2.0 ms | 2.0 ms | 2.3 ms | 2.6 ms |
| `clean_into`, with AVX-512 | 2.0 ms | 2.0 ms | 2.2 ms | 2.5 ms |
| `clean`, with AVX2 | 2.5 ms | 2.8 ms | 3.7 ms | 4.8 ms |
| `clean_into`, with AVX2 | 2.1 ms | 2.6 ms | 3.4 ms | 4.6 ms |
| Sorting each window (bench/main.stet) | 430 ms | 560 ms | 1,300 ms | 1,900 ms |

Just copying the archive takes about 2 ms there, so the filter mostly waits for memory, and can take twice as long when other programs crowd the cache. It uses one thread, since one log is too little work to gain from more. `clean` allocates only its result, and `clean_into` allocates nothing.

## What's proved, and what's only tested
These are **proved of `clean` and `clean_into`**, for every window and every log, however long:
- They give exactly the answer of plain.stet, which sorts each window and takes the middle value.
- There's one cleaned reading for each logged one, and it's a temperature that was logged less than a window away.
- Readings that stay inside some band of temperatures for more than half the window come out inside that band, so a temperature that holds exactly comes out as it went in. A jump between two such bands stays just as sharp, and happens at the same moment.
- If a stretch of at least a window stays inside some band of temperatures, apart from one spike that's shorter than half the window, it comes out inside that band. So on a perfectly steady stretch, the spike leaves no trace. That covers each reading for which the stretch goes on for half a window each way, or as far as the log's end. If the log is shorter than the window, the stretch has to be all of it, and the spike shorter than half of it.
- They always finish, and never panic, given a slice of the right length and enough memory.

The claims are in kilnfilter.stet and proved.stet. To follow the proof, start at model.stet, which says what a cleaned log is by counting, and shows that there's only one. Both versions are proved to give it. For the fast one, each network finds a median (network.stet), neighboring windows share the right readings (twins.stet and proofs/twins.stet), each median lands in its place (sliding.stet), and the parts of a log join up (kilnfilter.stet).

**Checked by the compiler,** in this project but not again in yours: `clean_into` never allocates.

**Checked at run time:** `clean_into` panics if its slice isn't as long as the log. A test tries slices that are too short and too long.

**Only tested:**
- The machine code. The proofs are about the source, with and without AVX-512, and rely on Stet's compiler and standard library. So test/archive.sh compares optimized builds, with and without AVX-512, against sorting. It tries each window on the whole archive, on every length up to 3,200, around each power of two up to a million, and on one log of 31 million readings, which is a year at a reading a second. It only covers the processor that runs it, so it skips the version for x86-64 without AVX2 wherever there's AVX2. It doesn't try JavaScript or Wasm, and hasn't been run on arm64.
- That the plain version picks the windows that this page describes. Its tests have answers that were worked out by hand.
- Speed, and the use of vector instructions. That script fails if a pass over the archive takes more than two seconds, or unless both calls are 30 times as fast as sorting, which takes vectors. The times in the table, and the memory that `clean` uses, were only measured.
