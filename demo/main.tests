import system { FakeLog, FakeStdout }
import ../bench/functions { function_of }
import ./runtime { Place, Trap }

test "the demo gets the known answers, and reports its trap at the store" {
  var stdout = FakeStdout.new()
  code = with Console = edit stdout, Log = FakeLog.new() { main() }
  expect code == 0
  printed = stdout.out.utf8_lossy()
  expect printed.contains("gcd(1071, 462) = 21,")
  expect printed.contains("fibonacci(20) = 6765,")
  expect printed.contains("count_primes(1000) = 168,")
  expect printed.contains("traps: bad_address in function 2 at offset 60\n")
  expect samples.functions()[samples.count_primes].code[60] == Int(regcode.StackOp.store)
}

test "both machines stop an endless recursion at its call" {
  original = [function_of("get 0; call 0; ret", 1, 1)]
  translated = regcode.translate(original)
  var memory = List<Int>()
  expect stack_machine.run(original, 0, [1], edit memory, (_, _, _) => {}) fails Trap {
    place: Place { function: 0, offset: 3 },
    reason: :too_deep,
  }

  expect register_machine.run(translated, 0, [1], edit memory, (_, _, _) => {}) fails Trap {
    place: Place { function: 0, offset: 3 },
    reason: :too_deep,
  }
}
