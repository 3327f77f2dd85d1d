// The last pass, which follows either translator. Where a target is a plain jump, it goes straight
// to where that jump leads. Pushes and shuffles have made no instructions, so they can't be in the
// way.
import ./register_code { Instruction, RegisterFunction }

pub fn take_shortcuts(edit function: RegisterFunction) {
  edit instructions = function.instructions[..]
  var chain = List<u32>()
  for address in 0..instructions.size {
    // Jumps are hard to predict, but few of them lead to another. So there's just one branch.
    has_target = instructions[address].op.shape is :jump | :branch | :compare
    target = instructions[address].a * u32(has_target)
    if has_target & jumps_on(instructions, target) {
      end = follow_chain(edit instructions, target, edit chain)
      instructions[address].a = end
    }
  }

  for edit target in function.targets {
    if jumps_on(instructions, target) {
      target = follow_chain(edit instructions, target, edit chain)
    }
  }
}

// There's a plain jump at this address, and it leads to another address.
inline fn jumps_on(instructions: [Instruction], address: u32) -> Bool {
  instructions.get(address) is some(jump) and jump.op is :jump and jump.a != address
}

// Returns where the plain jumps from this address end up. It sends them all straight there, so that
// no chain is followed twice. `chain` is scratch space.
fn follow_chain(edit instructions: [Instruction], start: u32, edit chain: List<u32>) -> u32 {
  chain.clear()
  var end = start
  while jumps_on(instructions, end) {
    // For now the jump leads to itself, so a circle of jumps ends where it was entered.
    chain.push(end)
    end = replace(edit instructions[end].a, end)
  }

  for address in chain { instructions[address].a = end }
  end
}
