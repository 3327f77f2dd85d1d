import random
import ../core/assembler { assemble }
import ../core/stack_code { StackFunction, StackOp }

const local_count = 2

// Returns each step's operand, or none if the pool gave up.
fn registers(edit pool: ConstantPool, code: [u8]) -> List<u32>? {
  var scanner = Scanner()
  function = StackFunction { parameter_count: 0, local_count, code }
  expect scanner.scan(function)
  if not pool.assign_registers(edit scanner, function) { return none }
  copy scanner.operands[..scanner.step_count]
}

fn pushing(numbers: [Int]) -> List<u8> {
  var code = List<u8>()
  for number in numbers { StackOp.for_constant(number).append_to(edit code, number) }
  code
}

test "equal constants share a register, however they're written" {
  var pool = ConstantPool()
  code = assemble("push8 -1; push8 7; get 1; push32 -1; push64 7; push64 -1; push 255")
  expect registers(edit pool, code) == [2, 3, 1, 2, 3, 2, 4]
  expect pool.constants() == [-1, 7, 255]
}

test "each function's constants are in order, as the table grows and is used again" (seed: u64) {
  var rng = random.new(seed), pool = ConstantPool()
  choices = List.filled_by(1 + rng.below(900), _ => Int.wrap(rng.next()) >> rng.below(64))
  for _ in 0..3 {
    numbers = List.filled_by(rng.below(900), _ => choices[rng.below(choices.size)])
    found = registers(edit pool, pushing(numbers)) else panic("random numbers seldom collide")
    expect pool.constants() == Set.of(numbers).keys()
    expect found.map(register => pool.constants()[register - local_count]) == numbers
  }
}

test "it gives up on numbers that are chosen to collide, and still serves the next function" {
  inverse: u64 = 0xf1de_83e1_9937_733d
  expect inverse *% multiplier == 1

  // These all start at the last slot, so the search wraps around too.
  colliding = List.filled_by(200, index => Int.wrap(inverse *% ~u64(index)))
  var pool = ConstantPool()
  expect registers(edit pool, pushing(colliding[..4] + colliding[..4])) == [2, 3, 4, 5, 2, 3, 4, 5]
  expect registers(edit pool, pushing([4, 5] + colliding)) is none
  expect registers(edit pool, pushing([5, colliding[9], colliding[0]])) == [2, 3, 4]
  expect pool.constants() == [5, colliding[9], colliding[0]]
}
