// The last pass, which follows either translator. Where a target is a plain jump, it goes straight
// to where that jump leads. Pushes and shuffles have made no instructions, so they can't be in the
// way.
import ../proofs/passing { jumps_lead, only_shortens, shortens_jumps, way_goes_on, ways_join }
import ../rules/output { goes_straight, has_target, is_destination }
import ./register_code { Instruction, RegisterFunction, RegisterOp }

// For each operation, this is all ones if its field a is an address, and otherwise 0.
const target_masks: List<u32> =
  RegisterOp.all.map(op => if op.shape is :jump | :branch | :compare { u32.max_value() } else { 0 })

pub fn take_shortcuts(edit function: RegisterFunction) {
  claim never panics
  claim terminates
  claim only_shortens(old function, function) and goes_straight(function)

  spec original = function.instructions
  edit instructions = function.instructions[..]
  var chain = List<u32>()
  for address in 0..instructions.size {
    invariant shortens_jumps(original, instructions) and are_straight(instructions, address)

    // It's hard to predict which instructions jump, but few lead to another jump. So that's tested
    // first, and an instruction without a target looks at address 0.
    Instruction { op, a, .. } = instructions[address]
    mask = target_masks[Int(op)]
    prove mask == if has_target(op) { u32.max_value() } else { 0 }
    if not is_plain_jump(instructions, a & mask) { continue }
    if mask != 0 {
      end = follow_chain(edit instructions, a, edit chain, proof_only(original))
      proof ways_join(original, original[address].a, a, end)
      instructions[address].a = end
    }
  }

  for edit target in function.targets {
    if is_plain_jump(instructions, target) {
      target = follow_chain(edit instructions, target, edit chain, proof_only(original))
    }
  }
}

inline fn is_plain_jump(instructions: [Instruction], address: u32) -> Bool {
  instructions.get(address) is some(instruction) and instruction.op is :jump
}

// Returns where the plain jumps from this address end up. It sends them all straight there, so that
// no chain is followed twice. `chain` is scratch space.
fn follow_chain(
  edit instructions: [Instruction],
  start: u32,
  edit chain: List<u32>,
  original: ProofOnly<[Instruction]>,
) -> u32 {
  proved require shortens_jumps(original, instructions)
  claim never panics
  claim terminates
  claim shortens_jumps(original, instructions)
  claim jumps_lead(original, start, result) and is_destination(instructions, result)
  claim if is_destination(old instructions, start) { result == start }
  claim every address, instruction in old instructions {
    instructions[address] == instruction
      or (not is_destination(old instructions, address) and instructions[address].a == result)
  }

  chain.clear()
  var end = start
  spec var is_seen = instructions.map(_ => false)
  while is_plain_jump(instructions, end) and instructions[end].a != end {
    // No jump is on the chain twice, so it can't grow for ever.
    invariant is_seen.size == instructions.size and chain.size == is_seen.count(seen => seen)
    invariant every address, instruction in old instructions {
      a = instructions[address].a
      instructions[address] == Instruction { ..instruction, a }
        and a == if is_seen[address] { address } else { instruction.a }
    }

    // Plain jumps led here from the start, and from each link's first target.
    invariant jumps_lead(original, start, end)
    invariant every link in chain {
      not is_destination(old instructions, link) and jumps_lead(original, original[link].a, end)
    }

    decreases instructions.size - chain.size

    spec next = instructions[end].a
    proof way_goes_on(original, start, end, next)

    spec is_seen[end] = true

    // For now the jump leads to itself, so a circle of jumps ends where it was entered.
    chain.push(end)
    end = replace(edit instructions[end].a, end)
  }

  spec marked = instructions
  for done, link in chain {
    invariant every address, instruction in marked {
      instructions[address]
        == if any earlier in 0..done { chain[earlier] == address } {
          Instruction { ..instruction, a: end }
        } else {
          instruction
        }
    }

    instructions[link].a = end
  }

  end
}

// The jumps before this address have nothing left to pass over.
spec fn are_straight(instructions: [Instruction], end: Int) -> Bool {
  every address, jump in instructions {
    address >= end or not has_target(jump.op) or is_destination(instructions, jump.a)
  }
}
