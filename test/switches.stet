// Checks that a switch costs little to load, and no more to run when it's large.
import regcode
import ../bench/application { application }
import ../bench/choices { by_last_entry }
import ../bench/timing { best_times }
import ../demo/register_machine
import ../demo/stack_machine

const rounds = 15
const passes = 1_000_000

fn main() {
  original = [by_last_entry(4), by_last_entry(65_535)]
  translated = original.map(module => regcode.translate(module))
  var memory = List<Int>()
  compare("the stack machine", 2.0, best_times(rounds, 2, side => {
    check(stack_machine.run(original[side], 0, [passes], edit memory, (_, _, _) => {}))
  }))

  compare("the register machine", 2.0, best_times(rounds, 2, side => {
    check(register_machine.run(translated[side], 0, [passes], edit memory, (_, _, _) => {}))
  }))

  applications = [application(400), application(400, has_switches: true)]
  var totals = [0s, 0s]
  for index in 0..applications[0].size {
    times = best_times(rounds, 2, side => { _ = regcode.translate(applications[side][index]) })
    for side, time in times { totals[side] += time }
  }

  compare("loading, with a switch in every tenth function", 1.5, totals)
}

fn check(sum: Int) {
  if sum != passes { panic("the last entry was taken {sum} times") }
}

fn compare(title: Str, greatest_ratio: F64, times: [Duration]) {
  Console.print("{title}: {times[1]}, against {times[0]}")
  if times[1].float_seconds() > greatest_ratio * times[0].float_seconds() {
    panic("{title}: too slow")
  }
}
