# Reviews

## 2027-01-06, of db90b96
**No bug found.**

### What I tried
All but the benchmark and the demo ran from a separate program that imports the package.
- About 135,000 cases against a model in Python, written from the tickets' rules, in a development
  build, builds with and without AVX-512, and a release. All five calls agreed on every one. The
  cases had every log of up to 9 readings from three temperatures, every length under 300, lengths
  around 2,048, and logs that grew a reading at a time. They also had extreme and sub-zero readings,
  errors right at the tolerance, unaligned slices, and repairing a log into itself.
- Windows, tolerances and shares that are out of range, and slices of the wrong length. All were
  refused.
- Twenty million readings (steady, climbing, random, alternating, and with a dropout in every
  third), as one log, 500 logs and a million logs, with shares of 0, 1 and 1,000. No pass of
  repairing or listing took over 0.3 s.
- Callers from before shares, which pass `repair` as a function or store it. They run unchanged.
  With no share, bench/spikes.stet gives the same checksums as at 526ed74, and is no slower.
- The README's three examples, which print what it says, and the demo.

I didn't try JavaScript, Wasm, arm64, or x86-64 without AVX2.

### For the owner to decide
Both follow the rules as they're written. Unless it says otherwise, each example has a window of 3,
a tolerance of 50 and a share of 10.

1. **Should one high fault raise the tolerance for the rest of a firing?** A fault that gets through
   cleaning becomes the peak, and smaller spikes after it go unlisted and unrepaired, with no
   warning. So a failing thermocouple can hide its own symptoms.
   - `6000 6000 32767 32767 6000 6000 6300 6000 6000` lists nothing, and comes back unchanged. With
     no share, the 30-degree spike at 6 is listed and repaired.
   - With a window of 9, a firing of 40,000 readings that peaked at 600 degrees listed all 40 of its
     20-degree spikes. With five readings of 32767 in a row near its start, it listed none.
   - Two short spikes that are close together do it too, though each alone would be removed. In
     `6000 6000 32000 6000 32000 6000 6000 6000 6300 6000 6000`, both are repaired to 6000, but the
     good reading between them becomes 32000. That sets the peak, and the 6300 is kept.
2. **Is the peak the highest so far, or the highest in the whole log?** This is the open question in
   NOTES.md. `6000 6000 6100 6000 6000 12000 12000 12100 12000 12000` lists the 6100 and not the
   12100. So if a glaze firing's sensor is noisy from the start, good readings are listed while it
   warms up. I'd keep it as it is, since the whole log's peak would let a settled spike drop out of
   the list.

You've already decided the limits at a log's end, in a short log and beside a jump. They behave as
the README says.
