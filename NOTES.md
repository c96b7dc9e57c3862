# Notes

## Open questions
- **Is a short burst at the very end of a log a spike, or the start of a real jump?** The readings
  can't tell. It's treated as a spike, at either end, since one wild value ruins a chart's scale. So
  a chart of a running firing shows a real jump only once it has lasted for more than half a window.
- **Is a log that's shorter than the window a steady stretch?** Only for a spike that's shorter than
  half of that log. With a window of 9, three wild readings among five outvote the other two, and
  all five come out wild, since nothing shows which of them are the spike. The alternative is to
  return such a log unchanged, which would never overwrite a good reading, but keep all its spikes.
- **Can a spike come just as the door opens?** The spec only speaks of a clean jump. A spike within
  half a window of a jump can shift it, and one in the middle of a short drop can hide the drop.
  That's what a median does, so any remedy would stop agreeing exactly with sorting.

## Rules that must always hold
1. Each cleaned reading is exactly what I'd get by sorting its window and taking the middle value.
2. On a steady stretch, an isolated spike shorter than half the window disappears, even at an end
   of the log. If the log is shorter than the window, the spike has to be shorter than half the log.
3. A clean jump between two lasting temperatures stays just as sharp, and happens at the same
   moment. A temperature is lasting if it holds for more than half the window.
4. I get one reading back for each that I put in, and never a temperature that the kiln didn't log
   near that moment.
5. No log crashes my program, however short, long or wild it is.
