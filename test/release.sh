#!/bin/sh
# Releases and runs programs that import the package and must not panic.
set -e
. test/shared/importer.sh

# Releases and runs the program, which has to print what's on standard input.
expect_output() {
  cat > "$scratch/expected"
  stet release
  out/main > "$scratch/printed"
  diff "$scratch/expected" "$scratch/printed"
}

echo "Repairing into a new log"
write_program <<'END'
import pottery/kilnfilter { Temperature }

fn main() {
  log: List<Temperature> = [9000, 9000, 32000, 9000, 9000]
  Console.print("{kilnfilter.repair(log, 3, 100)}")
}
END
expect_output <<'END'
[9000, 9000, 9000, 9000, 9000]
END

echo "Listing"
write_program <<'END'
import pottery/kilnfilter { Temperature }

fn main() {
  log: List<Temperature> = [9000, 9000, 32000, 9000, 9000]
  Console.print("{kilnfilter.list_spikes(log, 3, 100)}")
}
END
expect_output <<'END'
[Spike { start: 2, length: 1, worst_at: 2, error: 23000, is_settled: true }]
END

echo "All five calls, with a share"
write_program <<'END'
import pottery/kilnfilter { Temperature }

fn main() {
  log: List<Temperature> = [12000, 12000, 32000, 12000, 12000, 12120, 12000, 12000]
  var space = List.filled(log.size, Temperature(0))

  Console.print("{kilnfilter.clean(log, 3)}")
  kilnfilter.clean_into(log, 3, edit space)
  Console.print("{space}")

  Console.print("{kilnfilter.repair(log, 3, 50, share: 10)}")
  kilnfilter.repair_into(log, 3, 50, edit space, share: 10)
  Console.print("{space}")

  Console.print("{kilnfilter.list_spikes(log, 3, 50, share: 10)}")
}
END
expect_output <<'END'
[12000, 12000, 12000, 12000, 12000, 12000, 12000, 12000]
[12000, 12000, 12000, 12000, 12000, 12000, 12000, 12000]
[12000, 12000, 12000, 12000, 12000, 12120, 12000, 12000]
[12000, 12000, 12000, 12000, 12000, 12120, 12000, 12000]
[Spike { start: 2, length: 1, worst_at: 2, error: 20000, is_settled: true }]
END

for call in 'clean_into(log, 3, edit space)' 'repair_into(log, 3, 100, edit space)'; do
  echo "A space that's too long is refused by $call"
  write_program <<END
import pottery/kilnfilter { Temperature }

fn main() {
  log: List<Temperature> = [9000, 9000, 32000, 9000, 9000]
  var space = List.filled(log.size + 1, Temperature(0))
  kilnfilter.$call
  Console.print("{space}")
}
END
  if stet release > "$scratch/report" 2>&1; then exit 1; fi
  grep "^src/main.stet:8:.* error: .*require" "$scratch/report"
done
