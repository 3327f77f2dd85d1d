// Checks that the register interpreter's calls don't pay for constants that they never read.
import regcode { RegisterFunction, StackFunction }
import ../bench/early_returns { one_callee, two_callees }
import ../demo/register_machine

// Other scripts run at the same time, so the modules take turns, and each one's best time counts.
const rounds = 15

fn main() {
  compare("one callee", one_callee(10), one_callee(10_000), 1, 1_000_000)
  compare("two callees in turn", two_callees(10), two_callees(10_000), 1, 1_000_000)

  // The loop still calls function 0, so nothing calls those that are put in before it.
  small = one_callee(10)
  unused = List.filled(1000, one_callee(10_000)[0])
  compare("functions that are never called", small, small[..1] + unused + small[1..], 100_000, 1)
}

// The large module may take at most twice as long as the small one.
fn compare(title: Str, small: [StackFunction], large: [StackFunction], runs: Int, calls: Int) {
  translated = [regcode.translate(small), regcode.translate(large)]
  var best = [1h, 1h]
  for _ in 0..rounds {
    for index, module in translated { best[index] = min(best[index], time(module, runs, calls)) }
  }

  Console.print("{title}: {best[0]} with few constants, and {best[1]} with many")
  if best[1] > best[0] * 2 { panic("{title}: too slow") }
}

fn time(module: [RegisterFunction], runs: Int, calls: Int) -> Duration {
  var memory = List<Int>()
  start = Clock.monotonic()
  for _ in 0..runs {
    sum = register_machine.run(module, module.size - 1, [calls], edit memory, (_, _, _) => {})
    if sum != calls * (calls + 1) / 2 { panic("{calls} calls added up to {sum}") }
  }

  Clock.monotonic() - start
}
