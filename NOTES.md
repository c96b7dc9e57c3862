# Notes

## Rules that must always hold
1. Each cleaned reading is exactly what I'd get by sorting its window and taking the middle value.
   From those values, the list's spikes cover exactly the wild readings, and repairing changes
   exactly those, each to its cleaned value. A reading is wild if it's further from its cleaned
   value than the tolerance I gave or my share of the peak so far, rounded down, whichever is more.
   The peak is the highest cleaned value up to and including that reading's own.
2. On a steady stretch, cleaning removes an isolated spike shorter than half the window, even at an
   end of the log. If the log is shorter than the window, the spike has to be shorter than half the
   log.
3. A clean jump between two lasting temperatures stays just as sharp, and happens at the same
   moment. If each wanders within a band no wider than the tolerance, the jump is never listed, and
   repairing leaves its readings as they were. A temperature is lasting if it holds for more than
   half the window.
4. Cleaning and repairing give me one reading back for each that I put in, and never a temperature
   that the kiln didn't log near that moment.
5. No log crashes my program, however short, long or wild it is, whether I clean it, repair it or
   list its spikes.
6. However a log goes on, its settled spikes stay the first in the list, alike in every detail. A
   spike is settled if the log has at least a whole window of readings, and more than half a window
   of them follow the spike's last.
7. Giving no share is the same as giving 0, and raising the share never makes a good reading wild.
8. A program that must not panic can be released with any of the package's calls, given a space of
   the right length where one is needed.
