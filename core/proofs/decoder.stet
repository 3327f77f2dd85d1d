// What the first pass finds, for its proof and those of the later passes.
part of decoder

// The steps are the function's instructions, with their operands resolved.
pub spec fn is_decoded(
  functions: [StackFunction],
  function: StackFunction,
  steps: [Step],
  constants: [Int],
) -> Bool {
  code = function.code
  code.size <= max_code_size
    and function.parameter_count <= function.local_count
    and offset_of(code, steps.size) == code.size
    and constants.size <= steps.size
    and every index, step in steps {
      is_read(functions, function, index, step.op, step.offset)
        and has_register(function, step, constants)
        and has_target(code, step, steps.size)
        and has_own_operand(code, step)
    }
}

// The instruction at this position is a good one, with this opcode and offset.
pub spec fn is_read(
  functions: [StackFunction],
  function: StackFunction,
  position: Int,
  op: StackOp,
  offset: Int,
) -> Bool {
  offset == offset_of(function.code, position)
    and op_at(function.code, offset) == op
    and misreading(functions, function, offset) is none
}

pub spec fn is_push(op: StackOp) -> Bool { op is :push8 | :push32 | :push64 }

pub spec fn is_jump(op: StackOp) -> Bool { op is :jump | :jump_if | :jump_unless }

pub spec fn is_label(steps: [Step], index: Int) -> Bool {
  any step in steps { is_jump(step.op) and step.operand == index }
}

pub spec fn has_register(function: StackFunction, step: Step, constants: [Int]) -> Bool {
  not is_push(step.op)
    or constants.get(step.operand - function.local_count) == operand_at(function.code, step.offset)
}

pub spec fn has_target(code: [u8], step: Step, step_count: Int) -> Bool {
  not is_jump(step.op)
    or (step.operand <= step_count
      and offset_of(code, step.operand) == operand_at(code, step.offset))
}

pub spec fn has_own_operand(code: [u8], step: Step) -> Bool {
  is_push(step.op) or is_jump(step.op) or step.operand == operand_at(code, step.offset)
}

// These are the first instructions, as `read_steps` leaves them.
spec fn are_read(functions: [StackFunction], function: StackFunction, steps: [Step]) -> Bool {
  every index, step in steps {
    is_read(functions, function, index, step.op, step.offset)
      and step.entry is :unreached
      and (is_push(step.op) or step.operand == operand_at(function.code, step.offset))
  }
}

spec fn finds_steps(step_at: [u32], code: [u8], step_count: Int) -> Bool {
  every index in 0..step_count {
    step_at.get(offset_of(code, index)) is some(found) and found == index
  }
}

// The first few positions are those of all the steps of one kind, in order.
spec fn lists_all(positions: [u32], count: Int, steps: [Step], wants_jumps: Bool) -> Bool {
  0 <= count <= min(positions.size, steps.size)
    and (every place in 0..count {
      positions[place] < steps.size and is_wanted(steps[positions[place]].op, wants_jumps)
    })
    and (every later in 0..count {
      every earlier in 0..later { positions[earlier] < positions[later] }
    })
    and every index, step in steps {
      not is_wanted(step.op, wants_jumps) or any place in 0..count { positions[place] == index }
    }
}

spec fn is_wanted(op: StackOp, wants_jumps: Bool) -> Bool {
  if wants_jumps { is_jump(op) } else { is_push(op) }
}

spec fn is_padded(padded: [u8], code: [u8]) -> Bool {
  padded.size == code.size + 8 and every offset in 0..code.size { padded[offset] == code[offset] }
}

// Only operands have changed.
spec fn keeps_places(before: [Step], now: [Step]) -> Bool {
  now.size == before.size and every index, step in now {
    step.op == before[index].op
      and step.offset == before[index].offset
      and step.entry == before[index].entry
  }
}
