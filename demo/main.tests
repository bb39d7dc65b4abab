import system { FakeLog, FakeStdout }

// The commitment is from Python's hashlib, and the plots were ranked with OpenSSL's SipHash.
test "a season under a known key" {
  key = SurveyKey.from_hex("000102030405060708090a0b0c0d0e0f") else panic("that's a key")
  var stdout = FakeStdout.new()
  with Console = edit stdout { run_season(key) }
  expect stdout.out.utf8_lossy().lines() == [
    "Before the season, the team publishes be45cb2605bf36bebde684841a28f0fd43c69850a3dce5fedba69928ee3a8991",
    "  visit M3 (meadow)",
    "  visit M1 (meadow)",
    "  visit S2 (slope)",
    "  visit W2 (wetland)",
    "  visit W1 (wetland)",
    "  keep S1 in reserve (slope)",
    "  keep W4 in reserve (wetland)",
    "W2 is flooded, so the team visits M3, M1, S2, W1, W4",
    "After the survey, it reveals 000102030405060708090a0b0c0d0e0f",
    "An honest report: confirmed",
    `  stratum wetland: dropped W2 ("flooded"), and surveyed W4`,
    "One that skips a plot: plot M3 is selected, but wasn't reported",
    "One that hides the drop: plot W4 was reported, but the key doesn't select it",
  ]
}

test "a season under a fresh key" {
  var stdout = FakeStdout.new()
  code = with Console = edit stdout, Log = FakeLog.new() { main() }
  expect code == 0 and stdout.out.contains("An honest report: confirmed")
}

test "a review doesn't show a reason as a second drop" {
  key = SurveyKey.from_hex("000102030405060708090a0b0c0d0e0f") else panic("that's a key")
  drops = [Drop { id: "W1", reason: "flooded), W2 (landslip" }]
  verdict = review(key.reveal_hex(), "{key.commitment()}", drops, ["M3", "M1", "S2", "W2", "W4"])
  expect verdict.lines()
    == ["confirmed", `  stratum wetland: dropped W1 ("flooded), W2 (landslip"), and surveyed W4`]
}
