# Reviews

## 2027-01-06, of db90b96
**No bug found.**

### What I tried
All but the benchmark and the demo ran from a separate program that imports the package.
- About 135,000 cases against a model in Python, written from the tickets' rules, in a development
  build, builds with and without AVX-512, and a release. All five calls agreed on every one. The
  cases had every log of up to 9 readings from three temperatures, every length under 300, lengths
  around 2,048, and logs that grew a reading at a time. They also had extreme and sub-zero readings,
  errors right at the tolerance, unaligned slices, and repairing a log into itself.
- Windows, tolerances and shares that are out of range, and slices of the wrong length. All were
  refused.
- Twenty million readings (steady, climbing, random, alternating, and with a dropout in every
  third), as one log, 500 logs and a million logs, with shares of 0, 1 and 1,000. No pass of
  repairing or listing took over 0.3 s.
- Callers from before shares, which pass `repair` as a function or store it. They run unchanged.
  With no share, bench/spikes.stet gives the same checksums as at 526ed74, and is no slower.
- The README's three examples, which print what it says, and the demo.

I didn't try JavaScript, Wasm, arm64, or x86-64 without AVX2.

### For the owner to decide
Both follow the rules as they're written. Unless it says otherwise, each example has a window of 3,
a tolerance of 50 and a share of 10.

1. **Should one high fault raise the tolerance for the rest of a firing?** A fault that gets through
   cleaning becomes the peak, and smaller spikes after it go unlisted and unrepaired, with no
   warning. So a failing thermocouple can hide its own symptoms.
   - `6000 6000 32767 32767 6000 6000 6300 6000 6000` lists nothing, and comes back unchanged. With
     no share, the 30-degree spike at 6 is listed and repaired.
   - With a window of 9, a firing of 40,000 readings that peaked at 600 degrees listed all 40 of its
     20-degree spikes. With five readings of 32767 in a row near its start, it listed none.
   - Two short spikes that are close together do it too, though each alone would be removed. In
     `6000 6000 32000 6000 32000 6000 6000 6000 6300 6000 6000`, both are repaired to 6000, but the
     good reading between them becomes 32000. That sets the peak, and the 6300 is kept.
2. **Is the peak the highest so far, or the highest in the whole log?** This is the open question in
   NOTES.md. `6000 6000 6100 6000 6000 12000 12000 12100 12000 12000` lists the 6100 and not the
   12100. So if a glaze firing's sensor is noisy from the start, good readings are listed while it
   warms up. I'd keep it as it is, since the whole log's peak would let a settled spike drop out of
   the list.

You've already decided the limits at a log's end, in a short log and beside a jump. They behave as
the README says.

## 2027-01-06, of 8607ed7
**One bug found,** which stops some callers from releasing. I found no wrong answer and no crash.

### Bug: a caller with `must not panic` can't release with `repair` or `list_spikes`
**Input.** In a new project, run `stet add DIR pottery/kilnfilter`, save this as src/main.stet, and
run `stet release`.

```stet
must not panic

import pottery/kilnfilter { Temperature }

fn main() {
  log: List<Temperature> = [9000, 9000, 32000, 9000, 9000]
  Console.print("{kilnfilter.repair(log, 3, 100)}")
}
```

**The right answer.** It's released, and prints five readings of 9000. That's what happens with the
package at 526ed74, from before shares, and the ticket says that "programs that give no share keep
working as they're written". The README also says that these calls are proved never to panic.

**What happened.** The release exits with 1, and builds nothing:

```text
src/main.stet:7:30: error: unproved: `repair` may panic, and `must not panic` covers everything that
this code calls. It reaches an unproved guard at deps/pottery.kilnfilter/kilnfilter.stet:108.
```

- It's the same with `--thorough`, with `--fresh`, and after `stet prove deps`, which passes.
- `list_spikes(log, 3, 100)` is refused in the same way. That one was already refused at 526ed74.
- Callers of `clean`, `clean_into` and `repair_into` are released under `must not panic`. So are
  callers of `repair` and `list_spikes` under `must only panic explicitly`.

### What else I tried
The first five went through a wrapper that exports all five calls, in plain builds.
- JavaScript and Wasm, on about 9,500 cases each, against a model that sorts. All agreed. A pass
  over twenty million readings took 2 to 5 s in JavaScript, and under 0.5 s in Wasm.
- Each of the three versions for x86-64, including the one without AVX2, which I forced from C. Each
  agreed with a model on every length up to 3,300, with every window. The log was read-only, and it
  and the caller's slice lay against unreadable memory, at either end. Nothing strayed into that.
- Eight threads with 128 KB stacks, on overlapping parts of one log. All agreed with the model.
- Repairing and listing a log of over 2^32 readings, with spikes across positions 2^31 and 2^32,
  with and without a share. The answers were the ones that I'd built in.
- Counting allocations on twenty million readings. They're as the README says, and nothing leaks.
- Calls in a `const`, which agreed with plain.stet, and settings and spikes as JSON, where settings
  that are out of range were refused.
- Realistic doors, faults and climbs, with the README's advice on settings. See below.

A library for arm64 Linux builds, but I had nothing to run it on. I didn't try macOS or Windows.

### For the owner to decide
All three follow the rules as they're written. None uses a share.

1. **Should a door that's shut again at once give a settled spike?** If the kiln starts to recover
   straight away, the bottom of the drop is listed, and repairing removes it. So the README's sample
   would say "Check the thermocouple" for a door.
   - With a window of 5 and a tolerance of 50, `9000 9000 9000 6500 7000 7400 7700 7700 7700` has a
     settled spike at 3, with error -900. The 6500 and the 7000 are repaired to 7400. A drop like it
     is listed with every window.
   - The README does say to pick a tolerance above what the kiln moves in half a window. It doesn't
     say that the recovery from a door counts, which here takes a tolerance of 90 degrees.
2. **Should a thermocouple that fails on every other reading go almost unlisted?** Take 1,200
   readings of 9000, with a 0 at each even position from 100 to 1,098, and a tolerance of 50. A
   window of 5 lists just 2 of those 500 dropouts, and repairing keeps the other 498. A window of 9
   lists 4. Windows of 3 and 7 list nearly the whole stretch, but turn its good readings into 0.
3. **Should the advice on tolerances allow more at a log's ends?** On a steady climb, a short spike
   near an end can put a good reading off by nearly a whole window's climb, and not just half.
   `6000 6020 32000 32000 6080 6100 6120 6140 6160` climbs 50 in half a window of 5. With a
   tolerance of 60, the good 6000 is listed as a settled spike of its own, and repaired to 6080.
