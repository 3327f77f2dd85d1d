import random

// Each instruction is an operation and its field a. One table serves any switches.
fn output_of(code: [(RegisterOp, Int)], targets: [u32] = []) -> RegisterFunction {
  RegisterFunction {
    parameter_count: 0,
    local_count: 100,
    constants: [],
    register_count: 100,
    instructions: code.map(((op, a)) => Instruction { op, a: u32(a), b: 0, c: 0 }),
    offsets: List.filled_by(code.size, address => u32(address)),
    arguments: [],
    targets,
  }
}

fn shortened(take function: RegisterFunction) -> RegisterFunction {
  take_shortcuts(edit function)
  function
}

test "every kind of jump goes to the end of a chain, forward and backward" {
  op = each(RegisterOp.all.filter(op => op.shape is :jump | :branch | :compare))
  expect shortened(output_of([(op, 3), (:jump, 4), (:trap, 0), (:jump, 1), (:jump, 2)]))
    == output_of([(op, 2), (:jump, 2), (:trap, 0), (:jump, 2), (:jump, 2)])
}

test "so does each target of a switch" {
  expect shortened(output_of([(:switch, 3), (:jump, 3), (:trap, 0), (:jump, 0)], [1, 2, 3, 1]))
    == output_of([(:switch, 3), (:jump, 0), (:trap, 0), (:jump, 0)], [0, 2, 0, 0])
}

test "only plain jumps are passed over" {
  function =
    output_of([(:jump, 1), (each(RegisterOp.all.filter(op => op != :jump)), 2), (:trap, 0)])
  expect shortened(function) == function
}

test "a register or a count isn't taken for an address" {
  op = each(RegisterOp.all.filter(op => op.shape is not (:jump | :branch | :compare)))
  function = output_of([(:jump, 2), (op, each(0, 3, 99)), (:trap, 0), (:jump, 2)])
  expect shortened(function) == function
}

test "a circle of jumps becomes one that leads to itself" {
  expect shortened(output_of([(:jump, 0)])) == output_of([(:jump, 0)])
  expect shortened(output_of([(:jump_if, 1), (:jump, 2), (:jump, 3), (:jump, 4), (:jump, 2)]))
    == output_of([(:jump_if, 2), (:jump, 2), (:jump, 2), (:jump, 2), (:jump, 2)])
}

// Follows the original's plain jumps one at a time, for long enough to be in any circle.
fn expect_shortcut(original: RegisterFunction, output: RegisterFunction, from: u32, to: u32) {
  var visited: List<u32> = [from], at = from
  for _ in original.instructions {
    if original.instructions[at].op is :jump { at = original.instructions[at].a }
    visited.push(at)
  }

  if original.instructions[at].op is :jump {
    expect visited.has(to)
      and output.instructions[to].op is :jump
      and output.instructions[to].a == to
  } else {
    expect to == at
  }
}

test "any tangle of jumps matches a slow model, and nothing else changes" (seed: u64) {
  var rng = random.new(seed)
  ops: List<RegisterOp> = [:jump, :jump, :jump, :jump, :jump_if, :jump_lt, :move, :ret]
  for size in 1..16 {
    original = output_of(
      List.filled_by(size, _ => (ops[rng.below(ops.size)], rng.below(size))),
      List.filled_by(rng.below(4), _ => u32(rng.below(size))),
    )

    output = shortened(original)
    var restored = copy output
    for address, instruction in original.instructions {
      if instruction.op is :move | :ret { continue }
      expect_shortcut(original, output, instruction.a, output.instructions[address].a)
      restored.instructions[address].a = instruction.a
    }

    for place, target in original.targets {
      expect_shortcut(original, output, target, output.targets[place])
      restored.targets[place] = target
    }

    expect restored == original
  }
}
