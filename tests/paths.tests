// Finds the paths through valid stack code, for the audits.
import regcode { StackFunction, StackOp }

// For each instruction that can be reached, the offsets that lead to it. The caller's is -1. An
// instruction comes after the first of those, and a switch is one way however many entries agree.
pub type Ways = Map<Int, List<Int>>

pub fn op_at(code: [u8], offset: Int) -> StackOp { StackOp.all[code[offset]] }

pub fn after(code: [u8], offset: Int) -> Int {
  op = op_at(code, offset)
  offset + if op is :switch { 7 + 4 * Int(code.load_le16(offset + 1)) } else { 1 + op.operand.size }
}

// Returns where in the code a jump or a switch has its targets.
pub fn target_positions(code: [u8], offset: Int) -> List<Int> {
  match op_at(code, offset) {
    :jump | :jump_if | :jump_unless => [offset + 1]
    :switch => List.filled_by(Int(code.load_le16(offset + 1)) + 1, place => offset + 3 + 4 * place)
    else => []
  }
}

// Returns each different target once.
pub fn targets_of(code: [u8], offset: Int) -> List<Int> {
  Set.of(target_positions(code, offset).map(position => Int(code.load_le32(position)))).keys()
}

pub fn falls_through(op: StackOp) -> Bool { op is not (:jump | :ret | :trap | :switch) }

fn successors(code: [u8], offset: Int) -> List<Int> {
  var found = List<Int>()
  if falls_through(op_at(code, offset)) { found.push(after(code, offset)) }
  found + targets_of(code, offset)
}

pub fn ways_in(code: [u8]) -> Ways {
  var ways = Ways(), edges: List<(Int, Int)> = [(-1, 0)]
  while edges.pop() is some((from, to)) {
    if not ways.has(to) { edges.extend(successors(code, to).map(next => (to, next))) }
    ways.get_or_insert(to, []).push(from)
  }

  ways
}

pub fn pops_at(functions: [StackFunction], code: [u8], offset: Int) -> Int {
  op = op_at(code, offset)
  if op is :call { functions[code.load_le32(offset + 1)].parameter_count } else { op.pops }
}

pub fn greatest_depth(functions: [StackFunction], code: [u8], ways: Ways) -> Int {
  var depth_after = Map.of_pairs([(-1, 0)]), deepest = 0
  for offset, sources in ways {
    depth = depth_after[sources[0]] - pops_at(functions, code, offset) + op_at(code, offset).pushes
    depth_after[offset] = depth
    deepest = max(deepest, depth)
  }

  deepest
}

pub fn is_join(ways: Ways, offset: Int) -> Bool {
  ways[offset].size > 1 or ways[offset][0] >= offset
}

// A comparison is absorbed if it's the only way into a branch that follows it.
pub fn is_absorbed(code: [u8], ways: Ways, offset: Int) -> Bool {
  match op_at(code, offset) {
    :push8 | :push32 | :push64 | :get | :set | :drop | :dup | :swap | :over | :rot => true
    :eq | :ne | :lt | :le | :gt | :ge | :is_zero =>
      op_at(code, offset + 1) is :jump_if | :jump_unless and ways[offset + 1].size == 1
    else => false
  }
}

// Returns the comparison that the instruction at this offset has absorbed, if there is one.
pub fn comparison_before(code: [u8], ways: Ways, offset: Int) -> StackOp? {
  if ways[offset] != [offset - 1] or offset == 0 { return none }
  op = op_at(code, offset - 1)
  if op is :eq | :ne | :lt | :le | :gt | :ge | :is_zero and is_absorbed(code, ways, offset - 1) {
    op
  } else {
    none
  }
}
