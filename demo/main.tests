import system { FakeLog, FakeStdout }
import ../bench/functions { function_of }
import ../tests/helpers { answer }
import ./runtime { Place, Trap }

test "the demo gets the known answers, and reports its trap at the store" {
  var stdout = FakeStdout.new()
  code = with Console = edit stdout, Log = FakeLog.new() { main() }
  expect code == 0
  printed = stdout.out.utf8_lossy()
  expect printed.contains("gcd(1071, 462) = 21,")
  expect printed.contains("fibonacci(20) = 6765,")
  expect printed.contains("count_primes(1000) = 168,")
  expect printed.contains("traps: bad_address in function 2 at offset 60\n")
  expect samples.functions()[samples.count_primes].code[60] == Int(regcode.StackOp.store)
}

test "both machines stop an endless recursion at its call" {
  original = [function_of("get 0; call 0; ret", 1, 1)]
  translated = regcode.translate(original)
  var memory = List<Int>()
  expect stack_machine.run(original, 0, [1], edit memory, (_, _, _) => {}) fails Trap {
    place: Place { function: 0, offset: 3 },
    reason: :too_deep,
  }

  expect register_machine.run(translated, 0, [1], edit memory, (_, _, _) => {}) fails Trap {
    place: Place { function: 0, offset: 3 },
    reason: :too_deep,
  }
}

test "both machines allow 200 nested calls, and no more" {
  source = "get 0; jump_unless out; get 0; push 1; sub; get 1; call 0; ret; out:; get 1; ret"
  expect answer(source, 200, 7) == 7

  original = [function_of(source)]
  translated = regcode.translate(original)
  trap = Trap { place: Place { function: 0, offset: 17 }, reason: :too_deep }
  var memory = List<Int>()
  expect stack_machine.run(original, 0, [201, 7], edit memory, (_, _, _) => {}) fails (trap)
  expect register_machine.run(translated, 0, [201, 7], edit memory, (_, _, _) => {}) fails (trap)
}

fn computed(op: Str, a: Int, b: Int) -> Int { answer("get 0; get 1; {op}; ret", a, b) }

test "both machines divide toward 0, wrap around, and shift by the low six bits" {
  lowest = Int.min_value()
  expect computed("div", -7, 2) == -3 and computed("rem", -7, 2) == -1
  expect computed("div", lowest, -1) == lowest and computed("rem", lowest, -1) == 0
  expect computed("shl", 1, 65) == 2 and computed("shr", -8, 1) == -4
}
