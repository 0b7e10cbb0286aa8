import system { FakeStdout }

test "the demo winds, locates, and halts for both kinds of trouble" {
  var stdout = FakeStdout.new()
  with Console = edit stdout { expect main() == 0 }
  printed = stdout.out.utf8_lossy()
  expect printed.contains("wind refused") and printed.contains("parked, with 1.5 m")
  expect printed.contains("300.000 m      0 mm/s   0.50 N      0.0 s  located")
  expect printed.contains("halted(the tape is sticking)")
  expect printed.contains("halted(the tension arm has collapsed)")
}
