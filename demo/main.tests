import system { FakeLog, FakeStdout }

test "the demo finds both mistakes, and prices only the parcels with one rate" {
  var stdout = FakeStdout.new()
  code = with Console = edit stdout, Log = FakeLog.new() { main() }
  expect code == 0

  printed = stdout.out.utf8_lossy()
  expect printed.lines().last_items(6) == [
    "Gap: 5.1 to 5.9",
    "Overlap: 6–20 kg and over 18 kg",
    "1.0 kg: $4.50",
    "1.1 kg: $7.00",
    "5.5 kg: no rate applies",
    "19.0 kg: two rates apply, 6–20 kg and over 18 kg",
  ]
}
