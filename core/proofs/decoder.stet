// What the first pass finds, for its proof and those of the later passes.
part of decoder

// The steps are the function's instructions, with their operands resolved.
pub spec fn is_decoded(
  functions: [StackFunction],
  function: StackFunction,
  steps: [Step],
  constants: [Int],
) -> Bool {
  code = function.code
  code.size <= max_code_size
    and function.parameter_count <= function.local_count
    and offset_of(code, steps.size) == code.size
    and constants.size <= steps.size
    and every index, step in steps {
      is_read(functions, function, index, step.op, step.offset)
        and has_register(function, step, constants)
        and has_resolved_jump(code, step, steps.size)
        and has_own_operand(code, step)
        and (step.op is not :switch or has_arms(code, step.offset, steps.size))
    }
}

// The instruction at this position is a good one, with this opcode and offset.
pub spec fn is_read(
  functions: [StackFunction],
  function: StackFunction,
  position: Int,
  op: StackOp,
  offset: Int,
) -> Bool {
  offset == offset_of(function.code, position)
    and op_at(function.code, offset) == op
    and misreading(functions, function, offset) is none
}

pub spec fn is_push(op: StackOp) -> Bool { op is :push8 | :push32 | :push64 }

pub spec fn is_jump(op: StackOp) -> Bool { op is :jump | :jump_if | :jump_unless }

// The step is a jump or a switch, and the step at this position is one of its targets.
pub spec fn leads_to(code: [u8], step: Step, target: Int) -> Bool {
  (is_jump(step.op) and step.operand == target)
    or (step.op is :switch and arms_at(code, step.offset).has(target))
}

pub spec fn is_label(code: [u8], steps: [Step], index: Int) -> Bool {
  any step in steps { leads_to(code, step, index) }
}

// The step that starts at an offset, if one does.
pub spec fn position_at(code: [u8], offset: Int) -> Int {
  opaque

  claim result >= 0
  claim every position in 0..code.size + 1 {
    offset_of(code, position) != offset or result == position
  }

  range_list(0, code.size + 1).find_where(position => offset_of(code, position) == offset) else 0
}

// The steps that the switch at this offset leads to, with the default's last.
pub spec fn arms_at(code: [u8], offset: Int) -> List<Int> {
  opaque

  claim result.size == table_size(code, offset)

  range_list(0, table_size(code, offset))
    .map(place => position_at(code, target_at(code, offset, place)))
}

// Each of the switch's targets is a step, or the end of the code.
pub spec fn has_arms(code: [u8], offset: Int, step_count: Int) -> Bool {
  opaque

  every place, arm in arms_at(code, offset) {
    0 <= arm <= step_count and offset_of(code, arm) == target_at(code, offset, place)
  }
}

pub proof fn arm_is_found(code: [u8], offset: Int, place: Int, arm: Int) {
  require 0 <= place < table_size(code, offset), 0 <= arm <= code.size
  require offset_of(code, arm) == target_at(code, offset, place)
  claim arms_at(code, offset)[place] == arm
}

// `step_at` has the arms of each switch.
pub spec fn finds_arms(step_at: [u32], code: [u8], steps: [Step]) -> Bool {
  every step in steps {
    step.op is not :switch or finds_arms_at(step_at, code, step.offset, step.operand)
  }
}

pub spec fn finds_arms_at(step_at: [u32], code: [u8], offset: Int, entry_count: Int) -> Bool {
  opaque

  arms = arms_at(code, offset)
  arms.size == entry_count + 1
    and offset + 3 + 4 * arms.size <= code.size
    and every place, arm in arms {
      step_at.get(target_at(code, offset, place)) is some(found) and found == arm
    }
}

// A step leads to the step at each of its instruction's targets.
pub proof fn target_is_a_step(code: [u8], step: Step, step_count: Int, target: Int) {
  require is_resolved(code, step, step_count), has_target_at(code, step.offset, target)

  spec position = position_at(code, target)
  claim position <= step_count
    and offset_of(code, position) == target
    and leads_to(code, step, position)
}

pub spec fn is_resolved(code: [u8], step: Step, step_count: Int) -> Bool {
  step_count <= code.size
    and op_at(code, step.offset) == step.op
    and has_resolved_jump(code, step, step_count)
    and (step.op is not :switch or has_arms(code, step.offset, step_count))
}

pub spec fn has_register(function: StackFunction, step: Step, constants: [Int]) -> Bool {
  not is_push(step.op)
    or constants.get(step.operand - function.local_count) == operand_at(function.code, step.offset)
}

pub spec fn has_resolved_jump(code: [u8], step: Step, step_count: Int) -> Bool {
  not is_jump(step.op)
    or (step.operand <= step_count
      and offset_of(code, step.operand) == operand_at(code, step.offset))
}

pub spec fn has_own_operand(code: [u8], step: Step) -> Bool {
  is_push(step.op) or is_jump(step.op) or step.operand == operand_at(code, step.offset)
}

// These are the first instructions, as `read_steps` leaves them.
spec fn are_read(functions: [StackFunction], function: StackFunction, steps: [Step]) -> Bool {
  every index, step in steps {
    is_read(functions, function, index, step.op, step.offset)
      and step.entry is :unreached
      and (is_push(step.op) or step.operand == operand_at(function.code, step.offset))
  }
}

spec fn finds_steps(step_at: [u32], code: [u8], step_count: Int) -> Bool {
  every index in 0..step_count {
    step_at.get(offset_of(code, index)) is some(found) and found == index
  }
}

spec fn Decoder.can_find_targets(self, code: [u8]) -> Bool {
  code.size <= max_code_size
    and offset_of(code, @steps.size) == code.size
    and finds_steps(@step_at, code, @steps.size + 1)
    and every index, step in @steps { step.offset == offset_of(code, index) }
}

// The first few positions are those of all the steps of one kind, in order.
spec fn lists_all(positions: [u32], count: Int, steps: [Step], wants_jumps: Bool) -> Bool {
  0 <= count <= min(positions.size, steps.size)
    and (every place in 0..count {
      positions[place] < steps.size and is_wanted(steps[positions[place]].op, wants_jumps)
    })
    and (every later in 0..count {
      every earlier in 0..later { positions[earlier] < positions[later] }
    })
    and every index, step in steps {
      not is_wanted(step.op, wants_jumps) or any place in 0..count { positions[place] == index }
    }
}

spec fn is_wanted(op: StackOp, wants_jumps: Bool) -> Bool {
  if wants_jumps { is_jump(op) or op is :switch } else { is_push(op) }
}

spec fn is_padded(padded: [u8], code: [u8]) -> Bool {
  padded.size == code.size + 8 and every offset in 0..code.size { padded[offset] == code[offset] }
}

// Only operands have changed.
spec fn keeps_places(before: [Step], now: [Step]) -> Bool {
  now.size == before.size and every index, step in now {
    step.op == before[index].op
      and step.offset == before[index].offset
      and step.entry == before[index].entry
  }
}
