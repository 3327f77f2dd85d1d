// The last pass, which follows either translator. Where a target is a plain jump, it goes straight
// to where that jump leads. Pushes and shuffles have made no instructions, so they can't be in the
// way.
import ./register_code { Instruction, RegisterFunction, RegisterOp }

// For each operation, this is all ones if its field a is an address, and otherwise 0.
const target_masks: List<u32> =
  RegisterOp.all.map(op => if op.shape is :jump | :branch | :compare { u32.max_value() } else { 0 })

pub fn take_shortcuts(edit function: RegisterFunction) {
  edit instructions = function.instructions[..]
  var chain = List<u32>()
  for address in 0..instructions.size {
    // It's hard to predict which instructions jump, but few lead to another jump. So that's tested
    // first, and an instruction without a target looks at address 0.
    Instruction { op, a, .. } = instructions[address]
    mask = target_masks[Int(op)]
    if not is_plain_jump(instructions, a & mask) { continue }
    if mask != 0 {
      instructions[address].a = follow_chain(edit instructions, a, edit chain)
    }
  }

  for edit target in function.targets {
    if is_plain_jump(instructions, target) {
      target = follow_chain(edit instructions, target, edit chain)
    }
  }
}

inline fn is_plain_jump(instructions: [Instruction], address: u32) -> Bool {
  instructions.get(address) is some(instruction) and instruction.op is :jump
}

// Returns where the plain jumps from this address end up. It sends them all straight there, so that
// no chain is followed twice. `chain` is scratch space.
fn follow_chain(edit instructions: [Instruction], start: u32, edit chain: List<u32>) -> u32 {
  chain.clear()
  var end = start
  while is_plain_jump(instructions, end) and instructions[end].a != end {
    // For now the jump leads to itself, so a circle of jumps ends where it was entered.
    chain.push(end)
    end = replace(edit instructions[end].a, end)
  }

  for address in chain { instructions[address].a = end }
  end
}
