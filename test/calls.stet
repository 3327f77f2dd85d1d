// Checks that the register interpreter's calls don't pay for constants that they never read.
import regcode { RegisterFunction, StackFunction }
import ../bench/early_returns { one_callee, two_callees }
import ../bench/timing { best_times }
import ../demo/register_machine

const rounds = 15

fn main() {
  compare("one callee", one_callee(10), one_callee(10_000), 1, 1_000_000)
  compare("two callees in turn", two_callees(10), two_callees(10_000), 1, 1_000_000)

  // The loop still calls function 0, so nothing calls those that are put in before it.
  small = one_callee(10)
  unused = List.filled(1000, one_callee(10_000)[0])
  compare("functions that are never called", small, small[..1] + unused + small[1..], 100_000, 1)
}

// The large module may take at most twice as long as the small one.
fn compare(title: Str, small: [StackFunction], large: [StackFunction], runs: Int, calls: Int) {
  translated = [regcode.translate(small), regcode.translate(large)]
  best = best_times(rounds, 2, side => run_repeatedly(translated[side], runs, calls))
  Console.print("{title}: {best[0]} with few constants, and {best[1]} with many")
  if best[1] > best[0] * 2 { panic("{title}: too slow") }
}

fn run_repeatedly(module: [RegisterFunction], runs: Int, calls: Int) {
  var memory = List<Int>()
  for _ in 0..runs {
    sum = register_machine.run(module, module.size - 1, [calls], edit memory, (_, _, _) => {})
    if sum != calls * (calls + 1) / 2 { panic("{calls} calls added up to {sum}") }
  }
}
