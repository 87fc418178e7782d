import system { FakeLog, FakeStdout }

test "pages follow the traffic there and back, and every message is delivered intact" {
  var stdout = FakeStdout.new()
  code = with Console = edit stdout, Log = FakeLog.new() { main() }
  expect code == 0
  output = stdout.out.utf8_lossy()
  expect output.contains("12:00 [tttttttttttt]")
  expect output.contains(
    "16:00 [ttPPPPPPPPPP] texts: 900 stored, 0 refused; photos: 60 stored, 0 refused"
  )
  expect output.contains("19:00 [tttttttttttP] texts: 6000 stored, 0 refused")
  expect output.ends_with("delivered intact. No step copied more than 2048 bytes.\n")
}
