import system { FakeLog, FakeStdout }

test "the demo gets the known answers, and reports its trap at the store" {
  var stdout = FakeStdout.new()
  code = with Console = edit stdout, Log = FakeLog.new() { main() }
  expect code == 0
  printed = stdout.out.utf8_lossy()
  expect printed.contains("gcd(1071, 462) = 21,")
  expect printed.contains("fibonacci(20) = 6765,")
  expect printed.contains("count_primes(1000) = 168,")
  expect printed.contains("traps: bad_address in function 2 at offset 60\n")
  expect samples.functions()[samples.count_primes].code[60] == Int(regcode.StackOp.store)
}
