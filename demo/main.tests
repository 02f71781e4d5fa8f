import system { FakeLog, FakeStdout }

test "the demo prints what README.md shows" {
  set_time_limit(120s)
  var stdout = FakeStdout.new()
  with Console = edit stdout, Log = FakeLog.new() { main() }
  expect stdout.out.utf8_lossy() == """
    at the start         12288 of 12288 keys, drift 605, hit 1.05, miss 1.27
    after 50000 logins   12288 of 12288 keys, drift 903, hit 1.07, miss 1.47
    after 100000 logins  12288 of 12288 keys, drift 887, hit 1.07, miss 1.48
    after 150000 logins  12288 of 12288 keys, drift 926, hit 1.08, miss 1.48
    tidied               12288 of 12288 keys, drift 604, hit 1.05, miss 1.25
    idle ones closed     6106 of 12288 keys, drift 0, hit 1.00, miss 1.00

    """
}
