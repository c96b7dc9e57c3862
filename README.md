# kilnfilter
Electrical noise leaves brief, wild spikes in a kiln's temperature log, while opening the door causes a real drop that ought to stay. This Stet package removes the spikes and keeps the real jumps. It's for programs that chart or watch a firing, and it can do three things with a log:
- **Cleaning** replaces every reading with the median of a short *window* of readings around it. That also smooths the noise, and shaves the peak.
- **Repairing** replaces only the *wild* readings, and keeps the rest as they were logged. A reading is wild if it's further from its cleaned value than a *tolerance* that you choose.
- **Listing** tells you where the wild readings are, and how far off.

## Getting started
Run `stet add DIR pottery/kilnfilter` in your project, where DIR is this folder. On a new machine that takes about a minute, and your first release takes up to half a minute longer than usual.

```stet
import pottery/kilnfilter { Temperature }

fn main() {
  // In tenths of a degree: a noisy 900 degrees, a spike to 3,200, and the drop from an open door.
  log: List<Temperature> = [9000, 9004, 32000, 8998, 9003, 6500, 6504, 6497, 6501]

  // The window is 3 readings, and the tolerance is 10 degrees.
  Console.print("Cleaned:  {kilnfilter.clean(log, 3)}")
  Console.print("Repaired: {kilnfilter.repair(log, 3, 100)}")

  for spike in kilnfilter.list_spikes(log, 3, 100) {
    if spike.is_settled {
      Console.print("Reading {spike.worst_at} is off by {spike.error}.")
      Console.print("Unless you opened the door, check the thermocouple.")
    }
  }
}
```
```text
Cleaned:  [9004, 9004, 9004, 9003, 8998, 6504, 6500, 6501, 6501]
Repaired: [9000, 9004, 9004, 8998, 9003, 6500, 6504, 6497, 6501]
Reading 2 is off by 22996.
Unless you opened the door, check the thermocouple.
```

`clean_into(log, window, edit space)` and `repair_into(log, window, tolerance, edit space)` write into a slice of yours, and panic unless it's exactly as long as the log. A program that says `must not panic` can make any of the calls, so long as Stet can see that such a slice is the right length.

| Type | What it is |
|-|-|
| `Temperature` | An i16 in tenths of a degree, Celsius or Fahrenheit, from -3276.8 to 3276.7. |
| `Window` | 3, 5, 7 or 9 readings. |
| `Tolerance` | From 0 to 65,535 tenths of a degree. |
| `Share` | From 0 to 1,000 thousandths of the firing's peak. |

To check a number from outside, call its type's `of`, as in `Window.of(n)`, which returns none if it isn't allowed.

The list has a `Spike` for each unbroken run of wild readings, earliest first.

| Field | What it is |
|-|-|
| `start`, `length` | The position of its first reading, counted from 0, and how many readings it has. |
| `worst_at` | The position of the reading that's furthest off, up or down. On a tie, it's the earliest. |
| `error` | That reading minus its cleaned value. |
| `is_settled` | Whether the log has a whole window of readings, and more than half a window of them follow the spike. |

**During a firing, only warn of settled spikes.** Those stay as they are, however the log goes on. Later readings may change any other, or show that it began a real jump.

To see a chart of a log before and after cleaning, run `stet run demo/main.stet` in this folder.

## Choosing settings
**For the window,** pick the smallest one that removes your spikes. The filter tells a spike from a real change only by its length.

| Window | 3 | 5 | 7 | 9 |
|-|-|-|-|-|
| Removes a spike of up to this many readings | 1 | 2 | 3 | 4 |
| Keeps a temperature that holds for at least this many | 2 | 3 | 4 | 5 |

**For the tolerance,** add the sensor's noise to what the kiln really moves across a whole window, and leave a margin. A sensor that wanders over 1 degree, in a kiln that moves 2 degrees from a window's first reading to its last, needs 30 and does well with 50. Too low a tolerance lists good readings, and at 0 repairing is just cleaning. Too high a one lets small spikes through.

**Add a share** if your sensor is noisier in hotter firings, and one setting will suit them all. `repair`, `repair_into` and `list_spikes` take it last, and it's 0 if you leave it out. A reading's tolerance is then the one you gave or that share of the peak, rounded down, whichever is more.

```stet
import pottery/kilnfilter { Temperature }

fn main() {
  // Each has a reading that's 10 degrees off: a spike at 600 degrees, but only noise at 1,200.
  low: List<Temperature> = [6000, 6000, 6100, 6000, 6000]
  glaze: List<Temperature> = [12000, 12000, 12100, 12000, 12000]

  // This allows 5 degrees or 1% of the peak, whichever is more.
  Console.print("{kilnfilter.repair(low, 3, 50, share: 10)}")
  Console.print("{kilnfilter.repair(glaze, 3, 50, share: 10)}")
}
```
```text
[6000, 6000, 6000, 6000, 6000]
[12000, 12000, 12100, 12000, 12000]
```

The *peak* is the highest cleaned value so far, including the reading's own. So the tolerance grows as the kiln climbs and stays up as it cools, and a later climb doesn't change how earlier readings are judged. A spike that cleaning removes doesn't raise the peak, and a peak of zero or below adds nothing. Pass one firing at a time, from its start.

## Limits
Repairing and listing go by cleaning, so they share its mistakes. These examples have a tolerance of 50 and no share, unless they say otherwise.

**A settled spike can be the door.** If the kiln starts to recover at once, the bottom of the drop looks like a fault. With a window of 5, `9000 9000 9000 6500 7000 7400 7700 7700 7700` has a settled spike at the 6500 and the 7000, and both are repaired to 7400. So count the recovery as the kiln's movement. A tolerance of 900 spares this drop, but lets real spikes of up to 90 degrees through too. Cleaning always removes such a bottom.

**A long fault looks like a real jump.** The thermocouple sticks for three readings in `9000 9000 9000 9000 0 0 0 9000 9000 9000 9000`. A window of 5 lists and changes nothing, and a window of 7 repairs all three.

**Spikes in the same window count together.** A window of 5 repairs both dropouts in `9000 9000 0 9000 0 9000 9000`. A window of 3 also turns the good reading between them into 0.

**Where about half of the readings are bad, neither the list nor the repair can be trusted,** with any window. So a short list doesn't show that the thermocouple is healthy. In `9000 9000 9000 0 9000 0 9000 0 9000 0 9000 9000 9000`, a window of 5 lists and repairs only the first and the last dropout, as it would of 500. A window of 3 lists the whole stretch as one spike, but repairing turns its good readings into dropouts.

**A spike within half a window of a jump can shift the jump.** With a window of 3, `9000 9000 9000 0 9000 6500 6500 6500` has the good 9000 after the 0 listed too, and repaired to 6500. A spike can also hide a short drop: a window of 5 cleans `9000 9000 9000 6500 32000 32000 6500 9000 9000 9000` to 9000 throughout.

**At a log's two ends, the window slides inward,** so even a spike in the first or last reading disappears. That has three costs:
- A climb is flattened there. A window of 5 cleans `1 2 3 4 5 6 7` to `3 3 3 4 5 5 5`.
- The tolerance has to cover a whole window's movement. `6000 6020 32000 32000 6080 6100 6120 6140 6160` climbs 80 across a window of 5. With a tolerance of 80, only the two readings of 32000 are listed. With 79, the good 6000 is a settled spike too, and is repaired to 6080.
- A real jump at the very end counts as a spike until it has lasted for more than half a window. With a window of 5, `9000 9000 9000 9000 9000 6500 6500` shows no drop until a third 6500 comes.

**A log that's shorter than the window gets the largest odd window that fits.** With a window of 9, eight readings go by a window of 7. So `0 0 0 9000 9000 9000 9000 9000` loses its zeros, but `0 0 0 0 9000 9000 9000 9000` keeps them. The majority wins, so a spike that's half of such a log or more can overwrite the good readings, as it does in `9000 9000 32000 32000 32000`. A log of fewer than three readings comes back unchanged.

**With a share, a high fault that gets through cleaning raises the tolerance for the rest of the log,** with no warning. After one at 3,200 degrees, a share of 1% misses spikes of up to 32 degrees. With a window of 3 and a share of 10, the 6300 goes unlisted in `6000 6000 32767 32767 6000 6000 6300 6000 6000`. Short spikes that together fill more than half a window do the same, as in `6000 6000 32000 6000 32000 6000 6000 6000 6300 6000 6000`.

## Speed
Cleaning finds many medians at once, on vector instructions and one thread. These are the times for a made-up archive of 500 firings, with twenty million readings, on a Xeon with AVX-512.

| Window | 3 | 5 | 7 | 9 |
|-|-|-|-|-|
| `clean` | 1.5 ms | 1.5 ms | 1.9 ms | 2.2 ms |
| `repair` | 2.9 ms | 2.9 ms | 3.2 ms | 3.5 ms |
| `list_spikes` | 3.2 ms | 4.1 ms | 5.2 ms | 6.4 ms |
| `list_spikes`, if most readings are wild | 130 ms | 100 ms | 80 ms | 70 ms |
| Sorting each window instead | 430 ms | 560 ms | 1,300 ms | 1,900 ms |

They can double on a busy machine, or with only AVX2. With a share, repairing or listing takes up to a tenth of a second, or three tenths if most readings are wild. `clean` and `repair` allocate only their result, and `list_spikes` also holds a cleaned copy of the log.

## What's proved, and what's only tested
These are **proved** for every log and every setting:
- Each call gives exactly the answer of a plain version that sorts each window, which is in plain.stet.
- Each call finishes and never panics, given enough memory and a slice of the right length.
- Cleaning and repairing give one reading for each logged one, and it's a temperature that was logged less than a window away.
- Real jumps stay sharp and in place. Readings that stay inside a band of temperatures for more than half a window are cleaned to inside that band. If the band is no wider than the tolerance you gave, they're neither listed nor repaired.
- Short spikes go. If a reading's window stays inside a band, apart from one spike that's shorter than half the window, the reading is cleaned to inside the band. A log that's shorter than the window counts as the window here.
- Short spikes are caught. In such a window, a reading that's outside the band by more than its tolerance is listed, and repaired to inside the band. If it's inside, and the band is no wider than its tolerance, it isn't listed.
- A reading is listed exactly when it's off by more than both the tolerance and the share of the peak. Raising the share never makes a good reading wild.
- Repairing changes exactly the readings that are listed, each to its cleaned value.
- However a log goes on, its settled spikes stay the first in the list, alike in every detail.

Nothing proves that the peak is a temperature that the kiln really reached.

The compiler checks that `clean_into` and `repair_into` never allocate, though it doesn't check that again in your project. They check their slice's length on every call.

These are **only tested:**
- The machine code gives the same answers as the source that's proved. Builds with and without AVX-512 are compared with sorting, on logs of up to a year at a reading a second. The tests don't try JavaScript or Wasm, and haven't been run on arm64 or on x86-64 without AVX2.
- The plain version picks the windows and the spikes that this page describes. It's compared with answers that were worked out by hand.
- A program that must not panic can be released with each of the calls.
- The calls are fast, and run on vectors. The table's times were only measured, and nothing checks how much memory the other calls allocate.

## For maintainers
NOTES.md has the rules that must always hold. Before you commit, run `stet prove --thorough` and `stet test --thorough --scripts`. **After changing a proof or upgrading Stet, also run slow/first_release.sh.** A program that imports the package has to find some of its proofs again, and only that script tries it with nothing cached.

To follow the proofs, read these in order. The longer steps are in proofs/.
1. proved.stet lists the promises above.
2. model.stet defines the right answers. Both versions are proved to give them, and the claims in kilnfilter.stet conclude that the two agree. Keep model.stet, plain.stet and the fast code apart, however alike they look, or one slip could change both sides of a check.
3. network.stet finds a window's median, and twins.stet shares that work between neighboring windows.
4. sliding.stet puts each median in its place, and kilnfilter.stet joins up the parts of a log.
5. wild.stet repairs and lists, given the cleaned log.

Each test file and script in test/ says at its top what it checks. Three of the scripts build and run the programs in checks/. bench/calls.stet prints each call's time, and bench/load.stet is the load for tuning `clean` with `stet profile`. Build those with `stet build`, since `stet run` doesn't optimize.
