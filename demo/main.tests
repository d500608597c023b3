import system { FakeLog, FakeStdout }

test "the demo finds both faults" {
  var stdout = FakeStdout.new()
  code = with Console = edit stdout, Log = FakeLog.new() { main() }
  expect code == 0

  lines = stdout.out.utf8_lossy().lines().map(line => line.words().list().join(" "))
  expect lines[2] == "1 amount >= 150 and weekend 1311 595 45.4% 492.7 -"
  expect lines[5] == `4 region = "west" and card = "prepaid" 1510 487 32.3% 369.1 349 in #3`
  expect sample_orders().count(order => order.amount >= 150 and order.is_weekend) == 1311
}
