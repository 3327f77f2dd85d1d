import ../bench/functions { function_of, function_with }
import ./assembler { assemble }

fn decoded(code: [u8]) -> Decoder {
  var decoder = Decoder()
  decoder.decode([function_with(code)], 0)
  decoder
}

test "each instruction becomes a step, and a jump names its target's step" {
  expect decoded(assemble("get 1; top:; push 300; jump_if top; call 0")).steps == [
    Step { op: :get, offset: 0, operand: 1 },
    Step { op: :push32, offset: 3, operand: 2 },
    Step { op: :jump_if, offset: 8, operand: 1 },
    Step { op: :call, offset: 13, operand: 0 },
  ]
}

test "equal constants share a register, however they're written" {
  decoder = decoded(assemble("push8 -1; push8 7; push32 -1; push64 7; push64 -1; push 255"))
  expect decoder.constants == [-1, 7, 255]
  expect decoder.steps.map(step => step.operand) == [2, 3, 2, 3, 2, 4]
}

test "any constant reads back as it was written" (number: Int) {
  expect decoded(assemble("push {number}")).constants == [number]
}

test "a bad instruction is refused, with its offset" {
  expect decoded([5, 37]) fails BadCode { function: 0, offset: 1, problem: :unknown_opcode }
  expect decoded(assemble("drop; get 2")) fails BadCode { offset: 1, problem: :no_such_local, .. }
  expect decoded(assemble("drop; set 2")) fails BadCode { offset: 1, problem: :no_such_local, .. }
  expect decoded(assemble("dup; call 1")) fails BadCode {
    offset: 1,
    problem: :no_such_function,
    ..,
  }
}

test "an operand that's cut short is refused" {
  code = assemble("drop; {each("push8 1", "push32 1", "push64 1", "get 0", "call 0")}")
  for size in 2..code.size {
    expect decoded(code[..size]) fails BadCode { offset: 1, problem: :truncated, .. }
  }
}

test "a jump can't lead into an instruction, or past the end" {
  var code = assemble("get 0")
  StackOp.jump.append_to(edit code, each(1, 2, 4, 7, 9, 0xffff_ffff))
  expect decoded(code) fails BadCode { offset: 3, problem: :bad_target, .. }
}

test "a jump to the end names the step after the last" {
  expect decoded(assemble("get 0; jump end; end:")).steps[1].operand == 2
}

test "nothing is left over from the function before" {
  var jumping = assemble("push 9; get 0")
  StackOp.jump.append_to(edit jumping, 3)
  functions = [function_of("push 8; dup; dup; push 9; dup; dup"), function_with(jumping)]

  var decoder = Decoder()
  decoder.decode(functions, 0)
  expect decoder.decode(functions, 1) fails BadCode { function: 1, offset: 5, problem: :bad_target }
  expect decoder.constants == [9]
}

test "parameters have to fit in the locals" {
  var decoder = Decoder()
  function = function_of("trap", parameter_count: 2, local_count: 1)
  expect decoder.decode([function], 0) fails BadCode { problem: :too_many_parameters, .. }
}
