// Times the loading of a large application, as an interpreter would do it: one call for each
// module, with every result kept until the last is ready. The argument is the number of loads.
import regcode { StackFunction }
import ./application { application }

fn main() {
  rounds = max(1, Env.args().first()?.to_int() else 20)
  time_loading(application(2000), rounds)
  Console.print("\nWith a 16-entry switch in every tenth function:")
  time_loading(application(2000, has_switches: true), rounds)
}

fn time_loading(modules: [List<StackFunction>], rounds: Int) {
  functions = modules.sum(module => module.size)
  bytes = modules.sum(module => module.sum(function => function.code.size))
  Console.print("{functions.with_commas()} functions, {bytes.with_commas()} bytes")

  var loading = List<Duration>(), freeing = List<Duration>(), instructions = 0
  for _ in 0..rounds {
    start = Clock.monotonic()
    loaded = modules.map(module => regcode.translate(module))
    middle = Clock.monotonic()
    for module in take loaded {
      instructions += module.sum(function => function.instructions.size)
    }

    loading.push(middle - start)
    freeing.push(Clock.monotonic() - middle)
  }

  Console.print("{(instructions / rounds).with_commas()} instructions came out")
  report("loading", loading)
  report("freeing", freeing)
}

fn report(title: Str, times: [Duration]) {
  sorted = times.map(time => time.ms()).sorted()
  Console.print(
    "{title}: first {times[0].ms()} ms, best {sorted[0]} ms, median {sorted[sorted.size / 2]} ms"
  )
}
