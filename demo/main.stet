// Translates a small module, shows one function, and runs the module on both kinds of machine.
import regcode { RegisterFunction, StackFunction }
import ./register_machine
import ./samples
import ./stack_machine

fn main() {
  original = samples.functions()
  translated = regcode.translate(original)
  Console.print("gcd, in register code:\n{translated[samples.gcd].listing()}")

  compare("gcd(1071, 462)", original, translated, samples.gcd, [1071, 462])
  compare("fibonacci(20)", original, translated, samples.fibonacci, [20])
  compare("count_primes(1000)", original, translated, samples.count_primes, [1000])

  // The sieve doesn't have enough memory for this.
  var memory = List.filled(1000, 0)
  _ = register_machine.run(
    translated,
    samples.count_primes,
    [2000],
    edit memory,
    (_, _, _) => {},
  ) catch trap {
    Console.print("count_primes(2000) traps: {trap}")
  }
}

fn compare(
  title: Str,
  original: [StackFunction],
  translated: [RegisterFunction],
  function: Int,
  arguments: [Int],
) {
  var memory = List.filled(1000, 0), before = 0, after = 0
  expected =
    stack_machine.run(original, function, arguments, edit memory, (_, _, _) => { before += 1 })
  memory.fill(0)
  answer =
    register_machine.run(translated, function, arguments, edit memory, (_, _, _) => { after += 1 })
  if answer != expected { panic("the two machines disagree") }
  Console.print("{title} = {answer}, in {after} dispatches instead of {before}")
}
