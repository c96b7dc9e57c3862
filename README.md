# kilnfilter
A Stet package that removes electrical spikes from a kiln's temperature log, and keeps real jumps, such as the drop when the door is opened. It replaces each reading with the median of a short window around it. It can also list the spikes, and repair only those. A fixed network of minimums and maximums finds the medians of 64 windows at once, on vector instructions.

Add it to your program with `stet add DIR pottery/kilnfilter`, where DIR is this folder. On a new machine that takes about a minute, and your program's first release up to half a minute longer, while Stet proves parts of the package again. A program that says `must not panic` can make any of the calls, so long as Stet can see that a slice of yours is as long as the log.

```stet
import pottery/kilnfilter { Temperature }

fn main() {
  // In tenths of a degree: a spike to 3200, and then a real drop from 900 to 650.
  log: List<Temperature> = [9000, 9000, 32000, 9000, 9000, 6500, 6500, 6500]
  Console.print("{kilnfilter.clean(log, 3)}")  // [9000, 9000, 9000, 9000, 9000, 6500, 6500, 6500]
}
```

| Name | What it is |
|-|-|
| `clean(log, window)` | Returns the cleaned log, with one reading for each that went in. |
| `clean_into(log, window, edit cleaned)` | The same, into a slice of yours, which has to be exactly as long as the log. |
| `repair(log, window, tolerance)` | Returns the log with each wild reading replaced by its cleaned value, and the rest as logged. |
| `repair_into(log, window, tolerance, edit repaired)` | The same, into a slice of yours, which has to be exactly as long as the log. |
| `list_spikes(log, window, tolerance)` | Returns a `Spike` for each unbroken run of wild readings, earliest first. |
| `Temperature` | An i16 in tenths of a degree, Celsius or Fahrenheit, from -3276.8 to 3276.7. |
| `Window` | 3, 5, 7 or 9 readings. `Window.of(n)` checks a number from outside. |
| `Tolerance` | From 0 to 65,535 tenths of a degree. `Tolerance.of(n)` checks a number from outside. |
| `Share` | From 0 to 1,000 thousandths of the firing's peak. `repair`, `repair_into` and `list_spikes` take one as a last argument, `share`, which is 0 if you leave it out. `Share.of(n)` checks a number from outside. |

To see a chart of a log before and after: `stet build demo/main.stet -o tmp/demo && tmp/demo`.

## Repairing and listing spikes
Cleaning rewrites most readings of a noisy log, and shaves its peak. Repairing keeps the good readings. A reading's *error* is the reading minus its cleaned value, and it's *wild* if that error, up or down, is more than the tolerance.

```stet
import pottery/kilnfilter { Temperature }

fn main() {
  // A noisy sensor, a spike to 3200 degrees, and then the drop from an open door.
  log: List<Temperature> = [9000, 9004, 32000, 8998, 9003, 6500, 6504, 6497, 6501]

  // With a window of 3 and a tolerance of 10 degrees, only the spike changes.
  Console.print("{kilnfilter.repair(log, 3, 100)}")
  // [9000, 9004, 9004, 8998, 9003, 6500, 6504, 6497, 6501]

  for spike in kilnfilter.list_spikes(log, 3, 100) {
    // A spike that isn't settled may yet change. Even a settled one can be the door.
    if spike.is_settled {
      Console.print("Reading {spike.worst_at} is off by {spike.error}.")
      Console.print("Unless you opened the door, check the thermocouple.")
    }
  }
  // Reading 2 is off by 22996.
  // Unless you opened the door, check the thermocouple.
}
```

| A `Spike` has | Which is |
|-|-|
| `start`, `length` | The position of its first reading, counted from 0, and how many readings it has. They can be off in either direction. |
| `worst_at`, `error` | The position of the reading whose error is largest in size (the earliest, on a tie), and that error, with its sign. |
| `is_settled` | Whether the log has at least a whole window of readings, and more than half a window of them follow the spike's last. |

**During a firing, only warn of settled spikes.** Those stay as they are, however the log goes on. Later readings may change any other, or show that it began a real jump. Being settled doesn't make a spike a fault, though: it can be the door, as the next section shows.

## Choosing a tolerance
Allow for the sensor's noise plus what the kiln really moves across a whole window, from its first reading to its last, and leave a margin. A sensor that wanders over 1 degree, in a kiln that moves 2 degrees across a window, needs 30, and does well with 50, which is 5 degrees. Too low a tolerance lists good readings, and at 0 repairing is just cleaning. Too high a one lets small spikes through.

**A log's ends need the whole window's movement,** since the window slides inward there. `6000 6020 32000 32000 6080 6100 6120 6140 6160` climbs 80 across a window of 5. With a tolerance of 80, only the two readings of 32000 are listed and repaired. With 79, the good 6000 is a settled spike too, and is repaired to 6080.

**A settled spike can be the door, so count the recovery as the kiln's movement.** If the kiln starts to recover at once, the bottom of the drop doesn't last, and the readings can't tell it from a fault. With a window of 5 and a tolerance of 50, `9000 9000 9000 6500 7000 7400 7700 7700 7700` has a settled spike at the 6500 and the 7000, and repairing changes both to 7400. With 900, nothing is listed or changed, but real spikes of up to 90 degrees get through too. Cleaning has no tolerance, so it always removes such a bottom.

Repairing and listing go by cleaning, so they share the limits below. A good reading that cleaning gets wrong, as it can between a spike and a jump, may be listed and replaced. A thermocouple that sticks at a wrong value for more than half a window looks like a real jump, and isn't listed.

## One setting for every firing
The sensor is noisier in a glaze firing than in a low one. Give a *share* as well as the tolerance, and one setting suits both.

```stet
import pottery/kilnfilter { Temperature }

fn main() {
  // Each has a reading that's 10 degrees off: a spike at 600 degrees, but only noise at 1,200.
  low: List<Temperature> = [6000, 6000, 6100, 6000, 6000]
  glaze: List<Temperature> = [12000, 12000, 12100, 12000, 12000]

  // 5 degrees or 1% of the peak, whichever is more.
  Console.print("{kilnfilter.repair(low, 3, 50, share: 10)}")    // [6000, 6000, 6000, 6000, 6000]
  Console.print("{kilnfilter.repair(glaze, 3, 50, share: 10)}")  // [12000, 12000, 12100, 12000, 12000]
  Console.print("{kilnfilter.list_spikes(low, 3, 50, share: 10).size}")  // 1
}
```

The tolerance that applies to a reading is the one that you gave, or that share of the peak, rounded down to a tenth of a degree, whichever is more. With a peak of zero or below, it's the one that you gave.

**The peak is the highest cleaned value so far,** up to and including that reading's own. So the tolerance grows as the kiln climbs, and stays up as it cools. A later climb doesn't change how earlier readings are judged, which is why settled spikes stay as they are. Pass one firing at a time, from its start.

A spike that cleaning removes doesn't raise the peak. A high one that's too long for the window does, for the rest of the log, and so can shorter ones that together fill more than half a window.

## Choosing a window
Pick the smallest one that removes your spikes. The filter tells a spike from a real change only by its length.

| Window | 3 | 5 | 7 | 9 |
|-|-|-|-|-|
| Removes a spike of up to this many readings | 1 | 2 | 3 | 4 |
| Keeps a temperature that holds for at least this many | 2 | 3 | 4 | 5 |

Spikes that fall in the same window count together. A spike within half a window of a jump can shift that jump, and one in the middle of a short drop can hide the drop.

**Where about half of the readings are bad, neither the list nor the repair can be trusted,** with any window. So a short list doesn't show that the thermocouple is healthy. Say that it drops out on every other reading, as in `9000 9000 9000 0 9000 0 9000 0 9000 0 9000 9000 9000`, and the tolerance is 50. A window of 5 lists and repairs only the first and the last dropout, even of 500. A window of 3 lists the whole stretch as one spike, but repairing turns its good readings into dropouts.

**At the two ends,** the window slides inward to stay inside the log, so even a spike in the very first or last reading disappears. The price is that a climb is flattened there: with a window of 5, `1 2 3 4 5 6 7` becomes `3 3 3 4 5 5 5`. And a short burst at a log's very end counts as a spike, so a chart of a running firing shows a real jump only once it has lasted for more than half a window.

**A log that's shorter than the window** gets the largest odd window that fits, and the table goes by that window. So in such a log the majority wins, and a spike that's half of it or more can overwrite the good readings. A log of fewer than three readings comes back unchanged.

## Speed
`stet build bench/load.stet -o tmp/load && tmp/load` cleans a made-up archive of 500 firings, with twenty million readings, 400 times over in about a second. It drops each cleaned log before it makes the next. These are the times for one pass over the archive, on one core of a Xeon:

| Window | 3 | 5 | 7 | 9 |
|-|-|-|-|-|
| `clean`, with AVX-512 | 2.0 ms | 2.0 ms | 2.3 ms | 2.6 ms |
| `clean_into`, with AVX-512 | 2.0 ms | 2.0 ms | 2.2 ms | 2.5 ms |
| `clean`, with AVX2 | 2.5 ms | 2.8 ms | 3.7 ms | 4.8 ms |
| `clean_into`, with AVX2 | 2.1 ms | 2.6 ms | 3.4 ms | 4.6 ms |
| Sorting each window (bench/calls.stet) | 430 ms | 560 ms | 1,300 ms | 1,900 ms |

Just copying the archive takes about 2 ms there, so the filter mostly waits for memory, and can take twice as long when other programs crowd the cache. It uses one thread, since one log is too little work to gain from more. `clean` allocates only its result, and `clean_into` allocates nothing.

Repairing and listing clean the log, and then go over it once more. These times are from bench/calls.stet, with AVX-512, which adds up each log's best time. The archive has a spike every 200 readings or so, and the tolerance is 50.

| Window | 3 | 5 | 7 | 9 |
|-|-|-|-|-|
| `clean`, in the same run | 1.5 ms | 1.5 ms | 1.9 ms | 2.2 ms |
| `repair` | 2.9 ms | 2.9 ms | 3.2 ms | 3.5 ms |
| `repair_into` | 2.8 ms | 2.8 ms | 3.2 ms | 3.4 ms |
| `list_spikes` | 3.2 ms | 4.1 ms | 5.2 ms | 6.4 ms |
| `list_spikes`, if most readings are wild | 130 ms | 100 ms | 80 ms | 70 ms |

Those times are with no share, and repairing then takes the same time however many readings are wild. With a share, following the peak doesn't run on vectors, so each call takes about 20 times as long as cleaning. That's about a tenth of a second for the archive, or three tenths to list it if most readings are wild.

With or without a share, `repair` allocates only its result, and `repair_into` nothing. `list_spikes` also holds a cleaned copy of the log while it runs.

## What's proved, and what's only tested
These are **proved of `clean` and `clean_into`**, for every window and every log, however long:
- They give exactly the answer of plain.stet, which sorts each window and takes the middle value.
- There's one cleaned reading for each logged one, and it's a temperature that was logged less than a window away.
- **Real jumps stay.** Readings that stay inside a band of temperatures for more than half a window come out inside that band. So a jump between two such bands stays just as sharp, and happens at the same moment.
- **Short spikes go.** If a reading's window stays inside a band, apart from one spike that's shorter than half of that window, the reading comes out inside the band. So on a perfectly steady stretch the spike leaves no trace, even at an end of the log. In a log that's shorter than the window, the whole log counts as the window here.
- They always finish, and never panic, given a slice of the right length and enough memory.

These are **proved of `repair`, `repair_into` and `list_spikes`**, for every window, tolerance, share and log:
- They give exactly the answers of plain.stet, which works them out by sorting.
- There's one repaired reading for each logged one, and it's a temperature that was logged less than a window away.
- Repairing changes exactly the readings that the listed spikes cover, each to its cleaned value.
- However a log goes on, its settled spikes stay the first in the list, alike in every detail.
- A reading is listed exactly when its error, up or down, is more than both the tolerance and the share of the peak so far. So with a share of 0, only the tolerance counts.
- Raising the share never makes a good reading wild.
- **Real jumps are left alone.** Readings that stay inside a band for more than half a window are neither listed nor changed, if the band is no wider than the tolerance you gave.
- **Short spikes are caught.** Say that a reading's window stays inside a band, apart from one short spike, as above. If the reading is outside the band by more than the tolerance that applies, it's listed, and repaired to inside the band. If it's inside, and the band is no wider than that tolerance, it isn't listed.
- They always finish, and never panic, given a slice of the right length and enough memory.

**Nothing proves that the peak is a temperature that the kiln really reached.** With a share, a high fault that gets through cleaning raises the tolerance for the rest of the log. After one at 3,200 degrees, a share of 1% misses spikes of up to 32 degrees, with no warning.

The claims are in kilnfilter.stet and proved.stet. To follow the proof, start at model.stet, which says what a cleaned log is by counting, and shows that there's only one. Both versions are proved to give it. For the fast one, each network finds a median (network.stet), neighboring windows share the right readings (twins.stet and proofs/twins.stet), each median lands in its place (sliding.stet), and the parts of a log join up (kilnfilter.stet). model.stet also says what a repaired log and a list of spikes are, and wild.stet is proved to give those.

**Checked by the compiler,** in this project but not again in yours: `clean_into` and `repair_into` never allocate.

**Checked at run time:** `clean_into` and `repair_into` panic if the slice isn't as long as the log. Tests try slices that are too short and too long.

**Only tested:**
- The machine code. The proofs are about the source, with and without AVX-512, and rely on Stet's compiler and standard library. So test/cleaning.sh compares optimized builds, with and without AVX-512, against sorting. It tries each window on the whole archive, on every length up to 3,200, around each power of two up to a million, and on one log of 31 million readings, which is a year at a reading a second. test/spikes.sh does the same for repairing and listing, with each window on the archive and on every length up to 600, and with one window on a year's log. It repeats that with a share. They only cover the processor that runs them, so they skip the version for x86-64 without AVX2 wherever there's AVX2. They don't try JavaScript or Wasm, and haven't been run on arm64.
- That a program that must not panic can be released. It has to find some of the package's proofs again, so test/release.sh and test/every_call.sh release such programs, with each call on its own and with all of them. slow/first_release.sh repeats the second with nothing cached. The gate doesn't run that one, so run it after changing a proof.
- That the plain version picks the windows and the spikes that this page describes. plain.tests and test/spikes.tests have answers that were worked out by hand.
- Speed, and the use of vector instructions. test/speed.sh fails if cleaning the archive takes more than two seconds, or unless both forms of cleaning are 30 times as fast as sorting, which takes vectors. It fails if repairing or listing takes over six times as long as cleaning, or over three seconds where most readings are wild. It also fails if either takes over three seconds with a share. The times in the tables were only measured, and nothing checks how much memory the calls that allocate use.
