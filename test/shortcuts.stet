// Checks that passing over jumps adds at most a tenth to the time that the application takes to
// load, with or without switches.
import regcode { RegisterFunction, StackFunction }
import ../bench/application { application }
import ../core/shortcuts { take_shortcuts }
import ../fast/emitter { Emitter }

// Other scripts run at the same time, so each module's best times count.
const rounds = 15

fn main() {
  for has_switches in [false, true] {
    var translating = 0s, shortening = 0s
    for module in application(400, has_switches) {
      (first, second) = best_times(module)
      translating += first
      shortening += second
    }

    title = if has_switches { "with switches" } else { "without switches" }
    Console.print("{title}: {shortening} for shortcuts, after {translating} for the rest")
    if shortening * 10 > translating { panic("{title}: too slow") }
  }
}

// Times the fast translator, and then the shortcuts, on one core.
fn best_times(module: [StackFunction]) -> (Duration, Duration) {
  var translating = 1h, shortening = 1h
  for _ in 0..rounds {
    start = Clock.monotonic()
    var fast = Emitter(), outputs = List<RegisterFunction>()
    for index in 0..module.size {
      outputs.push(fast.translate(module, index) else panic("it takes all of a compiler's code"))
    }

    middle = Clock.monotonic()
    for edit output in outputs { take_shortcuts(edit output) }
    shortening = min(shortening, Clock.monotonic() - middle)
    translating = min(translating, middle - start)
  }

  (translating, shortening)
}
