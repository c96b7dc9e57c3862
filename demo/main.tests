import system { FakeStdout }

test "the chart loses its spikes, and keeps the open door" {
  var stdout = FakeStdout.new()
  with Console = edit stdout { main() }
  chart = stdout.out.utf8_lossy()
  expect chart.lines()[1..].map(line => line[26..]).join("\n") + "\n"
    == "1000.0 ##########\n".repeat(13)
      + " 720.0 #######\n".repeat(4)
      + "1000.0 ##########\n".repeat(3)
}
