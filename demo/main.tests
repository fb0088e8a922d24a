import system { FakeLog, FakeStdout }

test "the demo draws both signs, reports its groups and spreads its particles" {
  var stdout = FakeStdout.new()
  code = with Console = edit stdout, Log = FakeLog.new() { main() }
  printed = stdout.out.utf8_lossy()
  expect code == 0
  expect printed.contains("#####*:..   ---==ooOOOOOOOoo==--")
  expect printed.contains("theta 0.00: 24.884, from 2000 single sources and 0 groups")
  expect printed.contains("theta 0.50: 24.754, from 40 single sources and 82 groups")
  expect printed.ends_with("step 2: mean radius 2.66\n  step 3: mean radius 3.02\n")
}
