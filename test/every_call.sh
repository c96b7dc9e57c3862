#!/bin/sh
# A program that must not panic can be released with any public call, on any log and settings.
# Which proofs a release looks for depends on what the program calls, so each call gets a program of
# its own. Any arguments are passed on to `stet release`.
set -e
options=$*
. test/shared/importer.sh

calls='kilnfilter.clean(log, window)
kilnfilter.clean_into(log, window, edit space)
kilnfilter.repair(log, window, tolerance, share)
kilnfilter.repair_into(log, window, tolerance, edit space, share)
kilnfilter.list_spikes(log, window, tolerance, share)
plain.clean(log, window)
plain.repair(log, window, tolerance, share)
plain.list_spikes(log, window, tolerance, share)'

# A call that's added to the package has to be added above.
for file in $(grep -l '^pub module' "$package"/*.stet | sed 's|.*/||'); do
  for name in $(sed -n 's/^pub [a-z ]*fn \([^(<]*\).*/\1/p' "$package/$file"); do
    echo "$calls" | grep -qF "${file%.stet}.$name(" || { echo "$name isn't tried"; exit 1; }
  done
done

# Takes a title and a function's body. It releases a program that gives that function a log and
# settings from outside.
try_body() {
  case $2 in
    *plain.*) import_plain='import pottery/kilnfilter/plain' ;;
    *) import_plain= ;;
  esac

  write_program <<END
import pottery/kilnfilter { Share, Temperature, Tolerance, Window }
$import_plain

fn answer(log: [Temperature], window: Window, tolerance: Tolerance, share: Share) -> Text {
  $2
}

fn main() {
  numbers = Env.args().filter_map(arg => arg.to_int())
  [first, second, third, ..] = numbers else return
  window = Window.of(first) else return
  tolerance = Tolerance.of(second) else return
  share = Share.of(third) else return
  log = numbers[3..].filter_map(number => Temperature.of(number))
  Console.print(answer(log, window, tolerance, share))
}
END

  if stet release $options > "$scratch/report" 2>&1; then
    echo "released: $1"
  else
    echo "refused: $1"
    grep -E 'error|not proved' "$scratch/report"
    failed=1
  fi
}

failed=0
while read -r call; do
  case $call in
    *space*) try_body "$call" "var space = List.filled(log.size, Temperature(0))
  $call
  \"{space}\"" ;;
    *) try_body "$call" "\"{$call}\"" ;;
  esac
done <<END
$calls
END

try_body "a caller that relies on the answers and their lengths" 'claim terminates

  var cleaned = kilnfilter.repair(log, window, tolerance, share)
  prove cleaned == plain.repair(log, window, tolerance, share)
  kilnfilter.clean_into(log, window, edit cleaned)
  prove cleaned == plain.clean(log, window)

  var repaired = kilnfilter.clean(log, window)
  prove repaired == plain.clean(log, window)
  kilnfilter.repair_into(log, window, tolerance, edit repaired, share)
  prove repaired == plain.repair(log, window, tolerance, share)

  spikes = kilnfilter.list_spikes(log, window, tolerance, share)
  prove spikes == plain.list_spikes(log, window, tolerance, share)
  "{cleaned} {repaired} {spikes.map(spike => log[spike.worst_at])}"'

exit $failed
