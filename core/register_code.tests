import ../bench/functions { function_of }
import ../tests/helpers { expect_panic, translated }

test "a listing names each kind of register, and gives each offset" {
  function = RegisterFunction {
    parameter_count: 1,
    local_count: 2,
    constants: [-5],
    register_count: 4,
    instructions: [
      Instruction { op: :sub, a: 3, b: 1, c: 2 },
      Instruction { op: :jump_if, a: 0, b: 3, c: 0 },
      Instruction { op: :call, a: 0, b: 7, c: 1 },
      Instruction { op: :ret, a: 0, b: 0, c: 0 },
    ],
    offsets: [5, 6, 20, 31],
    arguments: [0, 2, 2, 1],
  }

  expect function.listing().lines() == [
    "   0  t0 = sub l1 #-5           @5",
    "   1  jump_if t0 -> 0           @6",
    "   2  l0 = call 7(#-5 l1)       @20",
    "   3  ret l0                    @31",
  ]
}

// Bytecode that's been saved, and interpreters in other languages, depend on these numbers.
test "operations keep their numbers" {
  names = "move add sub mul div rem bit_and bit_or bit_xor shl shr eq ne lt le gt ge neg is_zero "
    + "load store jump jump_if jump_unless jump_eq jump_ne jump_lt jump_le jump_gt jump_ge call "
    + "ret trap switch"

  expect RegisterOp.all.map(op => op.name).join(" ") == names
}

fn two_switches() -> RegisterFunction {
  RegisterFunction {
    parameter_count: 1,
    local_count: 1,
    constants: [],
    register_count: 1,
    instructions: [
      Instruction { op: :switch, a: 0, b: 0, c: 0 },
      Instruction { op: :switch, a: 2, b: 0, c: 1 },
      Instruction { op: :trap, a: 0, b: 0, c: 0 },
    ],
    offsets: [3, 13, 28],
    arguments: [],
    targets: [1, 0, 1, 2],
  }
}

test "a listing shows a switch's entries, if it has any, and its default" {
  expect two_switches().listing().lines()[..2]
    == ["   0  switch l0 -> else 1       @3", "   1  switch l0 -> 0 1 else 2   @13"]
}

test "a switch goes to its value's entry, or else to its default" (value: Int) {
  function = two_switches()
  expect function.target_for(function.instructions[0], value) == 1
  expect function.target_for(function.instructions[1], value)
    == if value is 0 | 1 { value } else { 2 }
}

const switch_and_call = "get 0; switch a; a:; get 0; get 1; call 0; ret"

test "only a switch has targets to ask for, and only a call has arguments" {
  function = translated(function_of(switch_and_call))
  instructions = function.instructions
  expect instructions.map(instruction => instruction.op) == [:switch, :call, :ret]
  for instruction in instructions {
    expect function.has_targets_for(instruction) and function.has_arguments_for(instruction)
  }

  expect_panic(() => function.target_for(instructions[1], 0))
  expect_panic(() => function.arguments_of(instructions[0]).size)
}

test "a function that has lost its lists says so, and can't be listed" {
  function = RegisterFunction {
    ..translated(function_of(switch_and_call)),
    targets: [],
    arguments: [],
  }

  expect function.instructions.map(one => function.has_targets_for(one)) == [false, true, true]
  expect function.instructions.map(one => function.has_arguments_for(one)) == [true, false, true]
  expect_panic(() => function.listing())
}
