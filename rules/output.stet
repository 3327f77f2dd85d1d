// What a caller is promised about each function that comes out.
import ../core/register_code { Instruction, RegisterFunction, RegisterOp }
import ../core/stack_code { StackFunction, StackOp }
import ./bytecode { after, has_target_at, is_start, op_at, operand_at }
import ./faults { is_valid }
import ./machines { counterpart, does_the_same, source_at, source_count }

pub spec fn are_translations(functions: [StackFunction], outputs: [RegisterFunction]) -> Bool {
  outputs.size == functions.size and every index, output in outputs {
    is_translation(functions, functions[index], output)
      and is_in_proportion(output, functions[index].code)
  }
}

// Real code comes nowhere near this, but no shape makes the output grow faster than the input.
pub spec fn is_in_proportion(output: RegisterFunction, code: [u8]) -> Bool {
  output.instructions.size <= 35 * code.size
    and output.arguments.size <= 52 * code.size
    and 4 * output.targets.size <= code.size
    and output.constants.size <= code.size
    and output.register_count <= output.local_count + 15 * code.size + 33
}

pub spec fn is_translation(
  functions: [StackFunction],
  function: StackFunction,
  output: RegisterFunction,
) -> Bool {
  is_valid(functions, function)
    and output.parameter_count == function.parameter_count
    and output.local_count == function.local_count
    and does_the_same(functions, function, output)
    and is_contained(output, functions)
    and maps_back(output, function.code)
    and goes_straight(output)
}

// No target is left at a plain jump that could be passed over.
pub spec fn goes_straight(output: RegisterFunction) -> Bool {
  instructions = output.instructions
  (every jump in instructions {
    not has_target(jump.op) or is_destination(instructions, jump.a)
  }) and every target in output.targets { is_destination(instructions, target) }
}

pub spec fn has_target(op: RegisterOp) -> Bool { op.shape is :jump | :branch | :compare }

// There's no plain jump here, unless it's one that leads to itself.
pub spec fn is_destination(instructions: [Instruction], address: Int) -> Bool {
  instruction = instructions.get(address) else return true
  instruction.op is not :jump or instruction.a == address
}

// No instruction can take an interpreter outside the function's frame or its code, change a
// constant, or give a callee the wrong number of arguments.
pub spec fn is_contained(output: RegisterFunction, functions: [StackFunction]) -> Bool {
  opaque

  output.local_count + output.constants.size <= output.register_count
    and output.instructions.last() is some(last)
    and last.op is :jump | :ret | :trap | :switch
    and every instruction in output.instructions { is_in_range(instruction, output, functions) }
}

pub spec fn is_in_range(
  instruction: Instruction,
  output: RegisterFunction,
  functions: [StackFunction],
) -> Bool {
  Instruction { op, a, b, c } = instruction
  size = output.register_count
  can_write = a < output.local_count or output.local_count + output.constants.size <= a < size
  can_jump = a < output.instructions.size
  match op.shape {
    :unary => can_write and b < size and c == 0
    :binary => can_write and b < size and c < size
    :store => a == 0 and b < size and c < size
    :jump => can_jump and b == 0 and c == 0
    :branch => can_jump and b < size and c == 0
    :compare => can_jump and b < size and c < size
    :call => can_write
      and b < functions.size
      and source_count(instruction, output.arguments) == functions[b].parameter_count
      and c + functions[b].parameter_count < output.arguments.size
      and every place in 0..functions[b].parameter_count {
        source_at(instruction, output.arguments, place) < size
      }
    :ret => a == 0 and b < size and c == 0
    :trap => a == 0 and b == 0 and c == 0
    :switch => b < size
      and c + a < output.targets.size
      and every place in 0..a + 1 { output.targets[c + place] < output.instructions.size }
  }
}

pub spec fn maps_back(output: RegisterFunction, code: [u8]) -> Bool {
  opaque

  output.offsets.size == output.instructions.size
    and every address, instruction in output.instructions {
      comes_from(instruction, code, output.offsets[address])
    }
}

// An instruction starts at the offset. It's the same operation, or the branch that a comparison was
// combined with. For a move, it's a `set` of one of its registers, a jump or a switch, or what
// falls into one's target.
pub spec fn comes_from(instruction: Instruction, code: [u8], offset: Int) -> Bool {
  original = op_at(code, offset) else return false
  if not is_start(code, offset) { return false }
  if instruction.op is :move {
    operand = operand_at(code, offset)
    return (original is :set and (instruction.a == operand or instruction.b == operand))
      or original is :jump | :jump_if | :jump_unless | :switch
      or is_target(code, after(code, offset))
  }

  counterpart(original) == instruction.op
    or (is_start(code, offset - 1)
      and op_at(code, offset - 1) is some(comparison)
      and combination(comparison, original) == instruction.op)
}

pub spec fn is_target(code: [u8], offset: Int) -> Bool {
  any jump in 0..code.size { is_start(code, jump) and has_target_at(code, jump, offset) }
}

// The one instruction that a comparison and a branch become.
pub spec fn combination(comparison: StackOp, branch: StackOp) -> RegisterOp? {
  if branch is not (:jump_if | :jump_unless) { return none }
  (if_true, if_false): (RegisterOp, RegisterOp) = match comparison {
    :eq => (:jump_eq, :jump_ne)
    :ne => (:jump_ne, :jump_eq)
    :lt => (:jump_lt, :jump_ge)
    :le => (:jump_le, :jump_gt)
    :gt => (:jump_gt, :jump_le)
    :ge => (:jump_ge, :jump_lt)
    :is_zero => (:jump_unless, :jump_if)
    else => return none
  }

  if branch is :jump_if { if_true } else { if_false }
}
