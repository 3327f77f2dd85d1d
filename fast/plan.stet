// Works out, for 64 steps at once, all that the emitter needs to know about each.
//
// The emitter doesn't visit every step. It visits *stops*, and each takes care of the pushes before
// it, and of the `set` or branch after it if the two make one instruction.
import masks
import ../core/register_code { RegisterOp, opposite }
import ../core/stack_code { StackOp }
import ./rows { Row, by_opcode, lanes, look_up, opcode, row_at }

// A function with a deeper stack is left to the plain translator.
pub const max_depth = 32

// A stop has at most this many pushes before it, so that one vector holds them.
pub const max_pushes = 8

// A push that's a stop needs no instruction, and so has this threshold.
pub const never_emitted = i8(-1)

pub data Plan {
  ops: [RegisterOp; lanes] = [:move; lanes],
  pops: Row = [0; lanes],
  pushes: Row = [0; lanes],

  // The stop is routine if it leaves fewer values than this below its operands.
  limits: Row = [0; lanes],

  // This is 1 if the stop takes the next step along, and the second is 1 if that's a branch.
  extra_steps: Row = [0; lanes],
  extra_offsets: Row = [0; lanes],

  // These are all ones if the instruction writes a temporary, reads b and reads c.
  temporary_masks: Row = [0; lanes],
  b_masks: Row = [0; lanes],
  c_masks: Row = [0; lanes],

  // The instruction is emitted if a ^ b, unsigned, is at least this. That's 1 for a move, which
  // isn't needed from a register to itself, and otherwise 0 or `never_emitted`.
  thresholds: Row = [0; lanes],
}

fn register_op(op: StackOp) -> RegisterOp { RegisterOp.from_name(op.name) else :move }

fn is_comparison(op: StackOp) -> Bool { op is :eq | :ne | :lt | :le | :gt | :ge | :is_zero }

fn has_result(op: StackOp) -> Bool { op.pushes == 1 and register_op(op) is not :move }

// The branch that's taken if a comparison is true.
fn branch_for(op: StackOp) -> RegisterOp {
  RegisterOp.from_name("jump_{op.name}") else :jump_unless
}

fn usual_limit(op: StackOp) -> Int {
  match op {
    :dup | :swap | :over | :rot | :call => 0
    :set | :jump | :jump_if | :jump_unless | :ret | :trap => 1
    else => max_depth
  }
}

fn mask(is_set: Bool) -> Int {
  if is_set { 255 } else { 0 }
}

fn all_register_ops() -> [RegisterOp; lanes] {
  var ops = [RegisterOp.move; lanes]
  for number, op in RegisterOp.all { ops[number] = op }
  ops
}

const register_ops = all_register_ops()
const usual_ops = by_opcode(0, op => Int(register_op(op)))
const ops_if = by_opcode(0, op => Int(branch_for(op)))
const ops_unless = by_opcode(0, op => Int(opposite(branch_for(op))))
const pops = by_opcode(0, op => op.pops)
const pushes = by_opcode(0, op => op.pushes)
const limits = by_opcode(max_depth, usual_limit)
const result_masks = by_opcode(0, op => mask(has_result(op)))
const comparison_masks = by_opcode(0, op => mask(is_comparison(op)))

const thresholds = by_opcode(255, op => {
  if op is :set { 1 } else { mask(register_op(op) is :move) }
})

// Plans the first row of these steps, and returns a bit for each stop. The first step is skipped if
// the row before took it along. `label_depths` has the depths that forward jumps have left.
pub inline fn Plan.fill(
  edit self,
  opcodes: [u8],
  ways_in: [u8],
  label_depths: [u8],
  skipped: u64,
) -> u64 {
  (this, next, third) = (row_at(opcodes, 0), row_at(opcodes, 1), row_at(opcodes, 2))
  (next_ways, third_ways) = (row_at(ways_in, 1), row_at(ways_in, 2))
  next_depths = row_at(label_depths, 1)
  (results, comparisons) = (look_up(result_masks, this), look_up(comparison_masks, this))
  (if_true, if_false) = (look_up(ops_if, this), look_up(ops_unless, this))
  var ops = look_up(usual_ops, this), limit = look_up(limits, this), pushed = look_up(pushes, this)
  var extra_steps = [u8(0); lanes], extra_offsets = [u8(0); lanes], temporaries = results
  for lane in 0..lanes {
    is_plain = next_ways[lane] == 0
    can_assign = is_plain & (results[lane] != 0)
    can_branch = is_plain & (comparisons[lane] != 0)
    assigns = can_assign & (next[lane] == opcode(:set))
    branches_if = can_branch & (next[lane] == opcode(:jump_if))
    branches_unless = can_branch & (next[lane] == opcode(:jump_unless))
    takes_next = assigns | branches_if | branches_unless

    ops[lane] = if branches_if { if_true[lane] } else { ops[lane] }
    ops[lane] = if branches_unless { if_false[lane] } else { ops[lane] }
    extra_steps[lane] = u8(takes_next)
    extra_offsets[lane] = u8(branches_if | branches_unless)
    pushed[lane] = if takes_next { 0 } else { pushed[lane] }
    temporaries[lane] = if takes_next { 0 } else { temporaries[lane] }

    // An assignment, a branch and a label are routine only if the stack is empty.
    needs_empty = takes_next | (not is_plain)
    limit[lane] = if needs_empty { min(limit[lane], u8(pushed[lane] == 0)) } else { limit[lane] }

    keeps_assigned = can_assign
      & (next[lane] == opcode(:dup))
      & (third[lane] == opcode(:set))
      & (third_ways[lane] == 0)
    limit[lane] = if keeps_assigned | (next_depths[lane] != 0) { 0 } else { limit[lane] }
  }

  popped = look_up(pops, this)
  @ops = look_up(register_ops, ops)
  @pops = popped
  @pushes = pushed
  @limits = limit
  @extra_steps = extra_steps
  @extra_offsets = extra_offsets
  @temporary_masks = temporaries
  for lane in 0..lanes {
    @b_masks[lane] = if popped[lane] >= 1 { 255 } else { 0 }
    @c_masks[lane] = if popped[lane] >= 2 { 255 } else { 0 }
  }

  @thresholds = look_up(thresholds, this)

  // A push is a stop if it's before a label, at the end of the row, or after too many others.
  waiting = masks.bitmask_x64(lane => this[lane] <= opcode(:get))
    & masks.bitmask_x64(lane => next_ways[lane] == 0)
    & (u64.max_value() >> 1)

  var too_many = waiting & (waiting <<% 1)
  too_many &= too_many <<% 2
  too_many &= too_many <<% 4
  taken_along = (masks.bitmask_x64(lane => extra_steps[lane] != 0) <<% 1) | skipped
  (~waiting | (too_many <<% 1)) & ~taken_along
}
