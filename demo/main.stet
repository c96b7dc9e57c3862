// Charts a short log before and after cleaning. It has three spikes, and a real drop where the door
// was opened.
import kilnfilter { Temperature }

const logged: List<Temperature> = [
  0, 10_000, 10_000, 10_000, 17_504, 10_000, 10_000, 10_000, 1203, 887, 10_000, 10_000, 10_000,
  7200, 7200, 7200, 7200, 10_000, 10_000, 10_000,
]

// Shows a reading in degrees, with a mark for each 100 of them.
fn bar(reading: Temperature) -> Text {
  degrees = (F64(reading) / 10.0).to_fixed(1)
  "{degrees.pad_start(6)} {"#".repeat(max(Int(reading) / 1000, 0))}"
}

fn main() {
  cleaned = kilnfilter.clean(logged, 5)

  Console.print("{"logged".pad_end(26)}cleaned")
  for at, reading in logged {
    Console.print("{bar(reading).pad_end(26)}{bar(cleaned[at])}")
  }
}
