// What the constant pool keeps true, for its proof and the emitter's.
part of constant_pool

// No slot has a position that a later function's constant will get.
pub spec fn ConstantPool.is_ready(self) -> Bool {
  @is_sound(@end)
    and @end <= most_kept + max_code_size
    and 4 * (@end - @first) <= @slots.size + 2 * lanes
}

// Proofs use this in place of `constants`, which an importer doesn't assume will return.
pub spec fn ConstantPool.contents(self) -> List<Int> { @numbers[@first..@end] }

spec fn ConstantPool.is_sound(self, end: Int) -> Bool {
  1 <= @first <= end <= @numbers.size
    and @numbers.size >= 4 * lanes
    and every position in @slots { position < end }
}

// A push's operand is now the register of its constant, and any other is as it was.
pub spec fn has_its_register(
  before: Scanner,
  operand: u32,
  step: Int,
  function: StackFunction,
  constants: [Int],
) -> Bool {
  byte = before.opcodes.get(step) else return false
  offset = before.offsets.get(step) else return false
  if byte > Int(StackOp.push64) { return before.operands.get(step) == operand }
  constants.get(operand - function.local_count) == operand_at(function.code, offset)
}

spec fn has_its_position(
  before: Scanner,
  operand: u32,
  step: Int,
  function: StackFunction,
  numbers: [Int],
  first: Int,
  end: Int,
) -> Bool {
  byte = before.opcodes.get(step) else return false
  offset = before.offsets.get(step) else return false
  position = first + operand - function.local_count
  if byte > Int(StackOp.push64) { return before.operands.get(step) == operand }
  first <= position < end and numbers.get(position) == operand_at(function.code, offset)
}

proof fn push_is_read(scanner: Scanner, function: StackFunction, step: Int) {
  require scanner.has_split(function.code),
    scanner.has_read(function),
    0 <= step < scanner.step_count

  spec offset = scanner.offsets[step]
  claim if scanner.opcodes[step] < Int(StackOp.push64) {
    i32.wrap(scanner.operands[step]) == operand_at(function.code, offset)
  }

  claim if scanner.opcodes[step] == Int(StackOp.push64) {
    offset + 9 <= function.code.size
      and Int.wrap(scanner.padded.load_le64(offset + 1)) == operand_at(function.code, offset)
  }
}
