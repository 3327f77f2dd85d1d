// Times translation, and then the demo's two interpreters.
import regcode { StackFunction }
import ../demo/register_machine
import ../demo/samples
import ../demo/stack_machine
import ./application { uniform_module }
import ./choices { by_comparisons, by_switch }
import ./early_returns { one_callee }
import ./functions { function_of, ops_in }
import ./timing { best_time }

const rounds = 9

fn main() {
  time_translation("100,000 small functions", uniform_module(100_000, 50))
  time_translation("10,000 medium functions", uniform_module(10_000, 1000))
  time_translation("1 huge function", uniform_module(1, 10_000_000))
  time_translation("a deep stack", repeating("get 0; ".repeat(40), "get 1; add; neg; "))
  time_translation("many shuffles", repeating("get 0; neg; get 1; ", "swap; neg; over; add; "))
  time_tiny_module()
  time_running("fibonacci(32)", samples.functions(), samples.fibonacci, 32)
  time_running("count_primes(1,000,000)", samples.functions(), samples.count_primes, 1_000_000)
  for count in [10, 1000, 10_000] {
    time_running(
      "early returns past {count.with_commas()} constants",
      one_callee(count),
      1,
      1_000_000,
    )
  }

  time_running("64 arms, by comparisons", by_comparisons(64), 0, 1_000_000)
  time_running("64 arms, by a switch", by_switch(64), 0, 1_000_000)
}

// Makes a module of code that a compiler would seldom write.
fn repeating(start: Str, phrase: Str) -> List<StackFunction> {
  List.filled(10_000, function_of(start + phrase.repeat(200) + "ret"))
}

fn time_tiny_module() {
  functions = [function_of("get 0; push 1; add; ret", 1, 1)]
  var after = 0
  time = best_time(rounds, () => {
    after = 0
    for _ in 0..100_000 { after += regcode.translate(functions)[0].instructions.size }
  })

  Console.print("a tiny module: {time.micros() / 100} ns for {after / 100_000} instructions")
}

fn time_translation(title: Str, functions: [StackFunction]) {
  var after = 0
  time = best_time(rounds, () => {
    after = regcode.translate(functions).sum(function => function.instructions.size)
  })

  bytes = functions.sum(function => function.code.size)
  before = functions.sum(function => (ops_in(function.code) else panic("it was translated")).size)
  Console.print(
    "{title}: {bytes.with_commas()} bytes in {time.ms()} ms, {bytes / time.micros()} MB/s"
  )
  Console.print("  {before.with_commas()} instructions became {after.with_commas()}")
}

fn time_running(title: Str, original: [StackFunction], function: Int, argument: Int) {
  translated = regcode.translate(original)
  var memory = List.filled(argument, 0), expected = 0, answer = 0
  before = best_time(rounds, () => {
    memory.fill(0)
    expected = stack_machine.run(original, function, [argument], edit memory, (_, _, _) => {})
  })

  after = best_time(rounds, () => {
    memory.fill(0)
    answer = register_machine.run(translated, function, [argument], edit memory, (_, _, _) => {})
  })

  if answer != expected { panic("the two machines disagree") }
  Console.print(
    "{title} = {answer}: {before.ms()} ms as stack code, {after.ms()} ms as register code"
  )
}
