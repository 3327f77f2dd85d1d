// Translates the largest function that's allowed, and shapes that would take a simpler translator
// quadratic time or space. Each is then run on both machines. Only a built program uses vector
// instructions and several cores, so it also compares each output with the plain translator's.
import regcode { StackFunction, StackOp, assemble }
import ../bench/application { application, uniform_module }
import ../bench/functions { function_of }
import ../core/translator
import ../demo/register_machine
import ../demo/stack_machine

const n = 300_000
const most_locals = 65_535
const largest_size = 1 << 26

// This is far more than linear work needs on a slow machine, and far less than n * n steps take.
const time_per_byte = 2us

fn main() {
  adding = "add; ".repeat(n - 1) + "ret"
  overwriting = numbered(most_locals, "get ?; ")
    + "push 1; ".repeat(n - most_locals)
    + numbered(most_locals, "push 5; set ?; ")

  check("locals overwritten deep in the stack", [wide_function(overwriting + adding)])
  check("joins above a deep stack", [
    wide_function("get 0; ".repeat(n) + numbered(n, "get 0; jump_if a?; a?:; ") + adding),
  ])

  check("many ways out of a deep stack", [
    wide_function(
      "get 0; ".repeat(n)
        + numbered(n, "get 1; jump_if a?; ")
        + numbered(n, "jump end; a?:; ")
        + "end:; "
        + adding
    ),
  ])

  check("many ways out, each with all that it can take along", [
    wide_function(
      "get 0; ".repeat(32)
        + numbered(n, "get 1; jump_if a?; ")
        + numbered(n, "jump end; a?:; ")
        + "end:; ret"
    ),
  ])

  check("cycles at a join", [
    wide_function(
      numbered(n / 2, "push ?; neg; get 0; neg; swap; ")
        + "get 0; jump_if end; end:; "
        + "sub; ".repeat(n - 1)
        + "ret"
    ),
  ])

  // Each block is reached only from the one after it.
  check("jumps that all go backward", [
    wide_function(
      "get 0; jump last; done:; ret; a0:; jump done; "
        + List.filled_by(n, i => "a{i + 1}:; neg; jump a{i}; ").join("")
        + "last:; jump a{n}"
    ),
  ])

  check("dead jumps to the end", [
    wide_function(
      numbered(n, "get 0; jump_if a?; push 1; ret; jump end; a?:; ") + "get 0; ret; end:"
    ),
  ])

  constants = wide_function(numbered(n, "push ?00000000; ") + adding)
  check(
    "small functions after a large one",
    [constants] + List.filled(n, wide_function("push 999; ret")),
  )

  // Each of these times the constant pool's multiplier is a small number, so they all collide.
  colliding = List.filled_by(n, i => "push {Int.wrap(u64(i) *% 0xf1de_83e1_9937_733d)}; add; ")
  check("constants that collide", [wide_function("get 0; {colliding.join("")}ret")])
  check("different constants on a short stack", [
    wide_function("get 0; {numbered(n, "push ?00; add; ")}ret"),
  ])

  check_switches()
  check_chains()
  for module in application(2000) + application(2000, has_switches: true) {
    compare_with_plain("an application", module, regcode.translate(module))
  }

  _ = timed_translation("typical functions", uniform_module(10_000, 1000))
  check_largest()
}

fn check_switches() {
  shared =
    wide_function("get 0; ".repeat(33) + "switch {"a b ".repeat(32_767)}a b; a:; neg; b:; ret")
  check("a large switch into a join", [shared])
  moves = regcode.translate([shared])[0].instructions.count(instruction => instruction.op is :move)
  if moves > 32 { panic("a large switch made {moves} copies") }

  largest_switch = "switch {numbered(65_536, "a? ")}; "
  check("a large switch above a deep stack", [
    wide_function("get 0; ".repeat(100_000) + largest_switch + numbered(65_536, "a?:; ret; ")),
  ])

  check("many switches above a deep stack", [
    wide_function(
      "get 0; ".repeat(n) + numbered(n, "get 0; switch a? b?; a?:; ret; b?:; ") + "ret"
    ),
  ])

  // The switch may make no copies, so each arm has 33 instructions for its nine bytes.
  check(
    "many arms, each with all that it can take along",
    [
      wide_function(
        "get 0; ".repeat(33) + largest_switch + numbered(65_536, "a?:; jump end; ") + "end:; ret"
      ),
    ],
    most_per_byte: 4,
  )

  // Each switch is reached only from the one after it.
  check("switches that all go backward", [
    wide_function(
      "get 0; jump a{n}; a0:; ret; "
        + List.filled_by(n, i => "a{i + 1}:; dup; switch a0 a{i}; ").join("")
    ),
  ])

  var tables = wide_function("get 0")
  size = 8 + 4 * 65_535
  while tables.code.size + size < largest_size {
    next = u32(tables.code.size + size)
    StackOp.dup.append_to(edit tables.code)
    StackOp.append_switch(edit tables.code, List.filled(65_535, next), next)
  }

  StackOp.ret.append_to(edit tables.code)
  check("as many of the largest switches as fit", [tables])
}

fn check_chains() {
  forward = List.filled_by(n, i => "a{i}:; jump a{i + 1}; ").join("")
  backward = List.filled_by(n, i => "a{i + 1}:; jump a{i}; ").join("")
  branches = numbered(n, "get 0; jump_if a?; ")
  check("branches into a chain of jumps", [wide_function("{branches}{forward}a{n}:; get 0; ret")])
  check("branches into a chain that goes backward", [
    wide_function("{branches}jump a{n}; a0:; get 0; ret; {backward}"),
  ])

  check("a large switch into a chain", [
    wide_function("get 0; switch {numbered(65_536, "a? ")}; {forward}a{n}:; get 0; ret"),
  ])

  // The run takes none of these branches.
  untaken = numbered(n, "get 1; jump_if a?; ") + "get 0; ret; "
  check("one long circle of jumps", [wide_function("{untaken}{forward}a{n}:; jump a0")])
  check("many short circles", [
    wide_function(untaken + numbered(n, "a?:; jump b?; b?:; jump a?; ")),
  ])

  var longest = wide_function("get 0")
  while longest.code.size + 5 < largest_size {
    StackOp.jump.append_to(edit longest.code, longest.code.size + 5)
  }

  StackOp.ret.append_to(edit longest.code)
  check("the longest chain that fits", [longest])
}

fn check_largest() {
  var largest = wide_function("get 0")
  largest.code.grow_to(largest_size - 1, assemble("neg")[0])
  largest.code.extend(assemble("ret"))
  check("the largest function", [largest])

  largest.code.extend(assemble("ret"))
  _ = regcode.translate([largest]) catch regcode.BadCode { problem: :too_large, .. } { return }
  panic("a function that's too large was accepted")
}

// Repeats some source, with a count in place of each question mark.
fn numbered(count: Size, source: Str) -> Text {
  List.filled_by(count, i => source.replace("?", "{i}")).join("")
}

// It has as many locals as a function can.
fn wide_function(source: Str) -> StackFunction { function_of(source, 1, most_locals) }

fn check(title: Str, original: [StackFunction], most_per_byte: Int = 3) {
  translated = timed_translation(title, original, most_per_byte)
  var memory = List<Int>()
  expected = stack_machine.run(original, 0, [7], edit memory, (_, _, _) => {})
  answer = register_machine.run(translated, 0, [7], edit memory, (_, _, _) => {})
  if answer != expected { panic("{title}: got {answer}, and not {expected}") }
}

fn timed_translation(
  title: Str,
  original: [StackFunction],
  most_per_byte: Int = 3,
) -> List<regcode.RegisterFunction> {
  start = Clock.monotonic()
  translated = regcode.translate(original)
  time = Clock.monotonic() - start

  bytes = original.sum(function => function.code.size)
  instructions = translated.sum(function => function.instructions.size)
  Console.print("{title}: {bytes} bytes to {instructions} instructions in {time.ms()} ms")
  if time > time_per_byte * bytes { panic("{title}: too slow") }
  if instructions > most_per_byte * bytes { panic("{title}: too many instructions") }

  // That one would take 5 GB.
  if bytes < largest_size { compare_with_plain(title, original, translated) }
  translated
}

fn compare_with_plain(
  title: Str,
  original: [StackFunction],
  translated: [regcode.RegisterFunction],
) {
  if translator.translate(original) != translated { panic("{title}: the translators disagree") }
}
