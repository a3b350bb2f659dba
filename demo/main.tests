import system { FakeLog, FakeStdout }

test "the keys hold still in the revision, and follow the months once published" {
  var stdout = FakeStdout.new()
  code = with Console = edit stdout, Log = FakeLog.new() { main() }
  expect code == 0
  expect stdout.out.utf8_lossy().lines() == [
    "Draft: Lee2019a (bees), Lee2019b (wasps), Okafor2021 (moths)",
    "Revision: Lee2019a (bees), Lee2019b (wasps), Lee2019c (ants), Okafor2021 (moths), Okafor2021a (flies)",
    "Published: Lee2019a (ants), Lee2019b (bees), Lee2019c (wasps), Okafor2021a (moths), Okafor2021b (flies)",
    "[Lee2019a; Okafor2021] [Lee2019c] becomes [Lee2019b; Okafor2021a] [Lee2019a]",
  ]
}
