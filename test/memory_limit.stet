// Checks that a caller's memory limit stops a crafted module, and that later loads still work. It
// calls `translate` as REFERENCE.md's example does, and slow/newcomer.sh runs that example itself.
import regcode { BadCode, RegisterFunction, StackFunction }
import tasks
import ../bench/functions { function_of, function_with }

fn main() {
  crafted = crafted_module()
  check_stopped(crafted)

  // Several such functions are shared among the cores, and the limit has to count them all.
  check_stopped(crafted + List.filled(3, crafted[0]))

  first = load([function_of("get 0; dup; push 1; add; set 0; push 3; mul; ret", 1, 1)])
  if first[0].listing() != first_listing { panic("after a stop, it gave {first[0].listing()}") }
  check_refused([function_with([200])], BadCode {
    function: 0,
    offset: 0,
    problem: :unknown_opcode,
  })

  size = regcode.translate(crafted).sum(function => function.instructions.size)
  if size != 328_502 { panic("with no limit, it made {size} instructions") }
}

const first_listing = """
     0  t0 = move l0              @7
     1  l0 = add t0 #1            @6
     2  t0 = mul t0 #3            @12
     3  ret t0                    @13

  """

fn load(module: [StackFunction]) -> List<RegisterFunction> {
  tasks.isolated(tasks.Limits { memory: 256 << 20 }, () => regcode.translate(module))
}

fn check_stopped(module: [StackFunction]) {
  _ = load(module) catch tasks.StopReport { reason: :memory, .. } { return }
  panic("the crafted module wasn't stopped")
}

fn check_refused(module: [StackFunction], expected: BadCode) {
  _ = load(module) catch BadCode(refusal) {
    if refusal != expected { panic("the wrong refusal: {refusal}") }
    return
  }

  panic("bad code was accepted")
}

// Each of 3,000 arms makes 100 calls, and each call lists 255 arguments from the same deep stack.
fn crafted_module() -> List<StackFunction> {
  labels = List.filled_by(3000, arm => "a{arm}")
  arms = labels.map(label => "{label}:; {"call 1; ".repeat(100)}ret; ")
  source = "{"get 0; ".repeat(25_501)}switch {labels.join(" ")}; {arms.join("")}"
  [function_of(source, 1, 1), function_of("get 0; ret", 255, 255)]
}
