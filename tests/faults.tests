// Says what's wrong with a module, as REFERENCE.md and NOTES.md describe it. It reads the bytes for
// itself, and has its own idea of each instruction's size and what it pops.
import regcode { BadCode, Problem, StackFunction }

// A row of REFERENCE.md's table of instructions.
data Effect { size: Int, pops: Int, pushes: Int }

fn effect_of(opcode: u8) -> Effect? {
  (size, pops, pushes) = match opcode {
    0 => (2, 0, 1)
    1 | 33 => (5, 0, 1)
    2 => (9, 0, 1)
    3 => (3, 0, 1)
    4 => (3, 1, 0)
    5 | 34 => (1, 1, 0)
    6 => (1, 1, 2)
    7 => (1, 2, 2)
    8 => (1, 2, 3)
    9 => (1, 3, 3)
    10..=25 => (1, 2, 1)
    26..=28 => (1, 1, 1)
    29 => (1, 2, 0)
    30 => (5, 0, 0)
    31 | 32 => (5, 1, 0)
    35 => (1, 0, 0)
    36 => (7, 1, 0)  // That's with no entries.
    else => return none
  }

  Effect { size, pops, pushes }
}

pub fn first_fault(functions: [StackFunction]) -> BadCode? {
  for function in 0..functions.size {
    if fault_in(functions, functions[function]) is some((offset, problem)) {
      return BadCode { function, offset, problem }
    }
  }

  none
}

fn fault_in(functions: [StackFunction], function: StackFunction) -> (Int, Problem)? {
  if function.parameter_count > function.local_count { return (0, :too_many_parameters) }

  code = function.code
  var effects = Map<Int, Effect>(), offset = 0
  while offset < code.size {
    var effect = effect_of(code[offset]) else return (offset, :unknown_opcode)
    if code[offset] == 36 { effect.size += 4 * Int(code.le16(offset + 1) else 0) }
    if offset + effect.size > code.size { return (offset, :truncated) }
    if code[offset] is 3 | 4 and code.load_le16(offset + 1) >= function.local_count {
      return (offset, :no_such_local)
    }

    if code[offset] == 33 {
      callee = functions.get(code.load_le32(offset + 1)) else return (offset, :no_such_function)
      effect.pops = callee.parameter_count
    }

    effects[offset] = effect
    offset += effect.size
  }

  for start, _ in effects {
    if targets_of(code, start).any(target => not effects.has(target) and target != code.size) {
      return (start, :bad_target)
    }
  }

  fault_on_a_path(code, effects)
}

fn targets_of(code: [u8], offset: Int) -> List<Int> {
  match code[offset] {
    30..=32 => [code.load_le32(offset + 1)]
    36 => List.filled_by(
      Int(code.load_le16(offset + 1)) + 1,
      i => Int(code.load_le32(offset + 3 + 4 * i)),
    )
    else => []
  }
}

fn fault_on_a_path(code: [u8], effects: Map<Int, Effect>) -> (Int, Problem)? {
  if code.is_empty() { return (0, :runs_off_end) }

  var depths = Map.of_pairs([(0, 0)]), waiting: List<Int> = [0]
  while waiting.pop() is some(offset) {
    if targets_of(code, offset).has(code.size) { return (offset, :bad_target) }

    effect = effects[offset]
    if depths[offset] < effect.pops { return (offset, :stack_underflow) }

    depth = depths[offset] - effect.pops + effect.pushes
    var successors = targets_of(code, offset), found = List<Int>()
    if code[offset] is not (30 | 34 | 35 | 36) { successors.push(offset + effect.size) }
    for next in successors {
      if next == code.size { return (next, :runs_off_end) }
      if not depths.has(next) { found.push(next) }
      if depths.get_or_insert(next, depth) != depth { return (next, :depth_mismatch) }
    }

    // A path goes straight on at a branch, and to a switch's first entry.
    waiting.append(if code[offset] == 36 { found.reversed() } else { found })
  }

  none
}
