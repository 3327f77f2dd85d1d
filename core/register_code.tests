test "a listing names each kind of register, and gives each offset" {
  function = RegisterFunction {
    parameter_count: 1,
    local_count: 2,
    constants: [-5],
    register_count: 4,
    instructions: [
      Instruction { op: :sub, a: 3, b: 1, c: 2 },
      Instruction { op: :jump_if, a: 0, b: 3, c: 0 },
      Instruction { op: :call, a: 0, b: 7, c: 1 },
      Instruction { op: :ret, a: 0, b: 0, c: 0 },
    ],
    offsets: [5, 6, 20, 31],
    arguments: [0, 2, 2, 1],
  }

  expect function.listing().lines() == [
    "   0  t0 = sub l1 #-5           @5",
    "   1  jump_if t0 -> 0           @6",
    "   2  l0 = call 7(#-5 l1)       @20",
    "   3  ret l0                    @31",
  ]
}
