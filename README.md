# kilnfilter
A Stet package that removes electrical spikes from a kiln's temperature log, and keeps real jumps, such as the drop when the door is opened. It replaces each reading with the median of a short window around it. A fixed network of minimums and maximums finds the medians of 64 windows at once, on vector instructions.

Add it to your program with `stet add DIR pottery/kilnfilter`, where DIR is this folder.

```stet
import pottery/kilnfilter { Temperature }

fn main() {
  // In tenths of a degree: a spike to 3200, and then a real drop from 900 to 650.
  log: List<Temperature> = [9000, 9000, 32000, 9000, 9000, 6500, 6500, 6500]
  Console.print("{kilnfilter.clean(log, 3)}")  // [9000, 9000, 9000, 9000, 9000, 6500, 6500, 6500]
}
```

| Name | What it is |
|-|-|
| `clean(log, window)` | Returns the cleaned log, with one reading for each that went in. |
| `clean_into(log, window, edit cleaned)` | The same, into a slice of yours, which has to be exactly as long as the log. |
| `Temperature` | An i16 in tenths of a degree, Celsius or Fahrenheit, from -3276.8 to 3276.7. |
| `Window` | 3, 5, 7 or 9 readings. `Window.of(n)` checks a number from outside. |

To see a chart of a log before and after: `stet build demo/main.stet -o tmp/demo && tmp/demo`.

## Choosing a window
Pick the smallest one that removes your spikes. The filter tells a spike from a real change only by its length.

| Window | 3 | 5 | 7 | 9 |
|-|-|-|-|-|
| Removes a spike of up to this many readings | 1 | 2 | 3 | 4 |
| Keeps a temperature that holds for at least this many | 2 | 3 | 4 | 5 |

Spikes that fall in the same window count together. A spike within half a window of a jump can shift that jump.

**At the two ends,** the window slides inward to stay inside the log, so even a spike in the very first or last reading disappears. The price is that a climb is flattened there: with a window of 5, `1 2 3 4 5 6 7` becomes `3 3 3 4 5 5 5`. A log that's shorter than the window gets the largest odd window that fits, so one of fewer than three readings comes back unchanged.

## Speed
`stet build bench/load.stet -o tmp/load && tmp/load` cleans a made-up archive of 500 firings, with twenty million readings, 400 times over in about a second. It drops each cleaned log before it makes the next. These are the times for one pass over the archive, on one core of a Xeon:

| Window | 3 | 5 | 7 | 9 |
|-|-|-|-|-|
| `clean`, with AVX-512 | 2.0 ms | 2.0 ms | 2.3 ms | 2.6 ms |
| `clean_into`, with AVX-512 | 2.0 ms | 2.0 ms | 2.2 ms | 2.5 ms |
| `clean`, with AVX2 | 2.5 ms | 2.8 ms | 3.7 ms | 4.8 ms |
| `clean_into`, with AVX2 | 2.1 ms | 2.6 ms | 3.4 ms | 4.6 ms |
| Sorting each window (bench/main.stet) | 430 ms | 560 ms | 1,300 ms | 1,900 ms |

Just copying the archive takes about 2 ms there, so the filter mostly waits for memory, and can take twice as long when other programs crowd the cache. It uses one thread, since one log is too little work to gain from more. `clean` allocates only its result, and `clean_into` allocates nothing.

## What's proved, and what's only tested
plain.stet is the plain version, which sorts each window and takes the middle value. These are **proved of the plain version**, for every log and window (proved.stet):
- On a steady stretch that's at least a window long, one spike that's shorter than half the window disappears, and the readings around it stay steady. That covers each reading for which the stretch goes on for half a window each way, or as far as the log's end.
- A temperature that holds for more than half the window comes out as it went in. So a jump between two of them stays just as sharp, and happens at the same moment.
- There's one cleaned reading for each logged one, and it's a temperature that was logged less than a window away.

**Proved of the fast version:** no index or sum can go out of range, so no log makes it panic. That `clean_into`'s slice has the right length is checked at run time, unless your program proves it. With AVX-512, some maximums are worked out from the minimum by exclusive or, and that's proved to give the maximum.

**Only tested:** that the fast version gives exactly the plain one's answers. Each network is tried on every window of zeros and ones, which for such a network settles every window. The whole filter is compared on generated logs, short and long, and on every length up to 100. As optimized vector code, built with and without AVX-512, it's compared on every length up to 3,200 and on all twenty million readings of the archive, with each window. Spikes and jumps are also tried on it directly, at every position in a short log.
