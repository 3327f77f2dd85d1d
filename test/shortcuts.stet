// Checks that passing over jumps adds at most a tenth to the time that the application takes to
// load, with or without switches.
import regcode { RegisterFunction, StackFunction }
import ../bench/application { application }
import ../bench/timing { best_times }
import ../core/shortcuts { take_shortcuts }
import ../fast/emitter { Emitter }

const rounds = 15

fn main() {
  for has_switches in [false, true] {
    var translating = 0s, shortening = 0s
    for module in application(400, has_switches) {
      (first, second) = time_passes(module)
      translating += first
      shortening += second
    }

    title = if has_switches { "with switches" } else { "without switches" }
    Console.print("{title}: {shortening} for shortcuts, after {translating} for the rest")
    if shortening * 10 > translating { panic("{title}: too slow") }
  }
}

// Times the fast translator, and then the shortcuts, on one core.
fn time_passes(module: [StackFunction]) -> (Duration, Duration) {
  var fast = Emitter(), outputs = List<RegisterFunction>()
  times = best_times(rounds, 3, job => match job {
    // Starting afresh is a job of its own, so that freeing doesn't count as translating.
    0 => (fast, outputs) = (Emitter(), [])
    1 => for index in 0..module.size {
      outputs.push(fast.translate(module, index) else panic("it takes all of a compiler's code"))
    }
    else => for edit output in outputs { take_shortcuts(edit output) }
  })

  if outputs != regcode.translate(module) { panic("the two passes aren't all that a load does") }
  (times[1], times[2])
}
