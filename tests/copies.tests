// Checks that each copy in a translation is one that rule 5 of NOTES.md allows. It follows the
// stack code with a model of what each slot remembers, and takes nothing from the translator.
import regcode { Instruction, RegisterFunction, StackFunction }
import ./paths { Ways, after, falls_through, is_join, op_at, pops_at, targets_of }

// A jump or a switch with more loose values than this counts as a join.
const max_carried = 32

// A slot is loose if it's been pushed or shuffled since the last join.
type Slot = settled | local(Int) | other

// The copies that an instruction needs, and the depths of the slots that it may copy for a join.
data Allowance { saved: Int? = none, assigned: Int? = none, homes: List<Int> = [] }

pub fn audit_copies(functions: [StackFunction], index: Int, output: RegisterFunction, ways: Ways) {
  var moves = Map<Int, List<Instruction>>()
  for address, instruction in output.instructions {
    if instruction.op is :move {
      expect ways.has(output.offsets[address]) and instruction.a != instruction.b
      moves.get_or_insert(output.offsets[address], []).push(instruction)
    }
  }

  for offset, allowance in allowances(functions, functions[index].code, ways) {
    var left = copy moves.get(offset) else []
    if allowance.saved is some(local) {
      save = left.remove(0)
      expect save.b == local and save.a >= output.first_temporary()
    }

    if allowance.assigned is some(local) { expect left.remove(0).a == local }

    // A home is filled once. If another value is in the way, that's first moved to a spare.
    homes = allowance.homes.map(slot => output.first_temporary() + slot)
    for home in homes { expect left.count(move => move.a == home) <= 1 }
    for position, move in left {
      is_in_the_way = homes.has(move.b) and left[position + 1..].any(later => later.a == move.b)
      expect homes.has(move.a) or (is_in_the_way and move.a >= output.first_temporary())
    }
  }
}

fn allowances(functions: [StackFunction], code: [u8], ways: Ways) -> Map<Int, Allowance> {
  var stacks = Map<Int, List<Slot>>(), found = Map<Int, Allowance>()
  stacks[0] = []
  for offset, _ in ways {
    var stack = copy stacks[offset], allowance = Allowance {}
    op = op_at(code, offset)
    if op is :set {
      local: Int = code.load_le16(offset + 1)
      if stack.pop() != :local(local) {
        allowance.assigned = local
        allowance.saved = forget(edit stack, local)
      }
    } else {
      apply(functions, code, ways, offset, edit stack, edit found)
    }

    targets = targets_of(code, offset)
    is_crowded = stack.count(slot => slot is not :settled) > max_carried
    if targets.any(target => is_join(ways, target) or is_crowded) {
      allowance.homes = settle(edit stack)
    }

    for target in targets { stacks[target] = stack }

    if falls_through(op) {
      if is_join(ways, after(code, offset)) { allowance.homes.append(settle(edit stack)) }
      stacks[after(code, offset)] = stack
    }

    // A result that goes straight to a local has saved it already.
    if found.get(offset) is some(earlier) { allowance.saved = earlier.saved }
    found[offset] = allowance
  }

  found
}

fn apply(
  functions: [StackFunction],
  code: [u8],
  ways: Ways,
  offset: Int,
  edit stack: List<Slot>,
  edit found: Map<Int, Allowance>,
) {
  op = op_at(code, offset)
  pops = pops_at(functions, code, offset)
  popped =
    stack.split_off(stack.size - pops).map(slot => if slot is :settled { :other } else { slot })

  match op {
    :get => stack.push(:local(code.load_le16(offset + 1)))
    :push8 | :push32 | :push64 => stack.push(:other)
    :dup | :over => stack.append(popped + [popped[0]])
    :swap | :rot => stack.append(popped[1..] + [popped[0]])
    else => if op.pushes == 1 {
      set = assignment_at(code, ways, after(code, offset)) else return stack.push(:other)
      local: Int = code.load_le16(set + 1)
      found[set] = Allowance { saved: forget(edit stack, local) }
      stack.push(:local(local))
    }
  }
}

// Returns the offset of the `set`, if there's "set" or "dup; set" here that no other path shares.
fn assignment_at(code: [u8], ways: Ways, offset: Int) -> Int? {
  set = if op_at(code, offset) is :dup { offset + 1 } else { offset }
  if op_at(code, set) is :set and not is_join(ways, offset) and not is_join(ways, set) {
    set
  } else {
    none
  }
}

// Returns the local if any slot remembered it.
fn forget(edit stack: List<Slot>, local: Int) -> Int? {
  if not stack.has(:local(local)) { return none }
  stack = stack.map(slot => if slot == :local(local) { :other } else { slot })
  local
}

// Returns the depths of the slots that were loose.
fn settle(edit stack: List<Slot>) -> List<Int> {
  loose = List.filled_by(stack.size, depth => depth).filter(depth => stack[depth] is not :settled)
  stack.fill(:settled)
  loose
}
