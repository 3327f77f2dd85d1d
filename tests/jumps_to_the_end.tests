// A jump to the end of a function's code is accepted if no path reaches it.
import random
import regcode { StackFunction, assemble }
import ../bench/functions { function_of, function_with }
import ./audit { audit_or_refusal }
import ./helpers { answer, expect_refusal, lines_of, listed, padding, translated }
import ./paths { after, target_positions, ways_in }
import ./programs { random_module }

test "a function can end with a choice whose arms both return" {
  source = "get 0; jump_unless no; push 1; ret; jump end; no:; push 2; ret; end:"
  expect listed(source) == ["jump_unless l0 -> 2 @3", "ret #1 @10", "ret #2 @18"]
  expect answer(source, 7) == 1 and answer(source, 0) == 2
}

test "a dead branch can lead to the end too" {
  expect listed("get 0; ret; get 0; jump_if end; get 0; jump_unless end; end:") == ["ret l0 @3"]
}

test "a jump to the end that a path reaches is refused, at the jump" {
  expect_refusal(assemble("get 0; jump_unless end; push 1; ret; end:"), :bad_target, 3)
  expect_refusal(assemble("jump b; a:; jump end; b:; jump a; end:"), :bad_target, 5)
}

test "a dead jump can't lead past the end, or into an instruction" {
  expect lines_of(translated(function_with([3, 0, 0, 34, 30, 9, 0, 0, 0]))) == ["ret l0 @3"]
  expect_refusal([3, 0, 0, 34, 30, each(10, 1), 0, 0, 0], :bad_target, 4)
}

test "a jump to the end is met on a path, before its condition is popped" {
  expect_refusal(assemble("drop; jump end; end:"), :stack_underflow, 0)
  expect_refusal(assemble("jump_if end; trap; end:"), :bad_target, 0)
  expect_refusal(
    assemble("get 0; jump_if b; jump a; b:; jump end; a:; ret; end:"),
    :stack_underflow,
    18,
  )
}

test "a jump into an instruction is reported before an earlier jump to the end" {
  expect_refusal([30, 10, 0, 0, 0, 30, 1, 0, 0, 0], :bad_target, 5)
}

test "a dead jump to the end doesn't let a path run off it" {
  expect_refusal(assemble("jump on; jump end; on:; get 0; end:"), :runs_off_end, 13)
}

// A module is either refused for its first fault, or comes out as it would with traps at the ends.
fn check_against_model(functions: [StackFunction]) {
  arguments = List.filled(functions[functions.size - 1].parameter_count, 1)
  if not audit_or_refusal(functions, [arguments]) { return }

  with_traps =
    functions.map(function => StackFunction { ..function, code: function.code + assemble("trap") })
  expect regcode.translate(functions) == regcode.translate(with_traps)
}

test "every series of three instructions, with and without a way into the last" {
  phrases: List<Text> = [
    "get 0", "ret", "trap", "jump end", "jump_if end", "jump_unless end", "jump last",
    "jump_if last", "switch last end", "switch last last",
  ]
  first = each(phrases)
  for second in phrases {
    for third in phrases {
      source = "get 0; {first}; {second}; last:; {third}; end:"
      check_against_model([padding(), function_of(source, 1, 1)])
    }
  }
}

// Sends each target of a dead jump or switch to the end of the code, and one live one in `odds`.
fn send_jumps_to_the_end(edit rng: random.Rng, edit code: List<u8>, odds: Int) {
  ways = ways_in(code)
  var offset = 0
  while offset < code.size {
    for position in target_positions(code, offset) {
      if not ways.has(offset) or rng.below(odds) == 0 { code.store_le32(position, u32(code.size)) }
    }

    offset = after(code, offset)
  }
}

test "random modules whose jumps are sent to the end" (seed: u64) {
  var rng = random.new(seed)
  for depth in [0, 2, 34] {
    var functions = random_module(edit rng, depth)
    for edit function in functions { send_jumps_to_the_end(edit rng, edit function.code, 20) }
    check_against_model(functions)
  }
}
