// Works out, for 64 steps at once, all that the emitter needs to know about each.
//
// The emitter doesn't visit every step. It visits *stops*, and each takes care of the pushes before
// it, and of the `set` or branch after it if the two make one instruction.
//
// Each loop over the lanes becomes a few vector instructions, so long as it has no branches. That's
// why they use & and | in place of `and` and `or`, and work in bytes for as long as they can.
part proofs/plan

import masks
import ../core/register_code { RegisterOp, opposite }
import ../core/stack_code { StackOp }
import ../rules/machines { counterpart }
import ../rules/output { combination }
import ./proofs/chart { Chart }
import ./routes { Routes, dead, has_snapshot }
import ./scanner { Scanner }
import ./rows { Row, by_opcode, first_lanes, lanes, look_up, opcode, row_at }

// A function with a deeper stack is left to the plain translator.
pub const max_depth = 32

// A stop has fewer pushes than this before it, so that one vector holds them and its own.
pub const max_pushes = 8

// A call's lane of `pops` has this, since its count depends on the callee.
pub const varies: u8 = 255

// This is a mask of one byte, which `widen` makes a word.
const all_ones: u8 = 255

// Each field has a lane for each step. A mask is all ones or all zeros.
pub data Plan {
  // The registers that pushes push, and the other steps' operands.
  operands: [u32; lanes + 2 * max_pushes] = [0; lanes + 2 * max_pushes],

  pops: Row = [0; lanes],
  pushes: Row = [0; lanes],

  // The stop is routine if it leaves fewer values than this below its operands.
  limits: Row = [0; lanes],

  takes_next: Row = [0; lanes],
  ops: Row = [0; lanes],
  offsets: [u32; lanes] = [0; lanes],

  // The field a is its base, plus the depth below the operands if that's masked in. So it's a
  // local, or a result's home. A jump gets a home too, which says how deep the stack is.
  a_bases: [u32; lanes] = [0; lanes],
  a_masks: [u32; lanes] = [0; lanes],
  b_masks: [u32; lanes] = [0; lanes],
  c_masks: [u32; lanes] = [0; lanes],

  // The instruction is emitted if a ^ b is at least this. That's 0 for most, and 1 for a move,
  // which isn't needed from a register to itself. It's out of reach for a stop that emits nothing.
  thresholds: [u32; lanes] = [0; lanes],
}

// Each step of a row, and what comes next. Its methods say how the two go together. They're asked
// afresh in each loop, which the compiler shares, since keeping their answers in rows is slower.
data Pairs { this: Row, next: Row, next_ways: Row, gives_result: Row, compares: Row }

type RowLane = Int where 0 <= it < lanes

fn register_op(op: StackOp) -> RegisterOp { RegisterOp.from_name(op.name) else :move }

fn is_comparison(op: StackOp) -> Bool { op is :eq | :ne | :lt | :le | :gt | :ge | :is_zero }

fn has_result(op: StackOp) -> Bool { op.pushes == 1 and register_op(op) is not :move }

// The branch that's taken if a comparison is true.
fn branch_for(op: StackOp) -> RegisterOp {
  RegisterOp.from_name("jump_{op.name}") else :jump_unless
}

fn usual_limit(op: StackOp) -> Int {
  match op {
    :dup | :swap | :over | :rot | :switch => 0
    :set | :jump | :jump_if | :jump_unless | :ret | :trap => 1
    else => max_depth
  }
}

fn usual_threshold(op: StackOp) -> Int {
  if op is :set { 1 } else if register_op(op) is :move { all_ones } else { 0 }
}

fn ops_by_number() -> [RegisterOp; 256] {
  var ops = [RegisterOp.move; 256]
  for number, op in RegisterOp.all { ops[number] = op }
  ops
}

const register_ops = ops_by_number()
const usual_ops = by_opcode(0, op => Int(register_op(op)))
const ops_if = by_opcode(0, op => Int(branch_for(op)))
const ops_unless = by_opcode(0, op => Int(opposite(branch_for(op))))
const pops = by_opcode(0, op => if op is :call { varies } else { op.pops })
const pushes = by_opcode(0, op => op.pushes)
const limits = by_opcode(max_depth, usual_limit)
const results = by_opcode(0, op => Int(has_result(op)))
const comparisons = by_opcode(0, op => Int(is_comparison(op)))
const jumps = by_opcode(0, op => Int(op.operand is :target))
const thresholds = by_opcode(all_ones, usual_threshold)

pub inline fn Plan.op(self, lane: Size) -> RegisterOp {
  proved require lane < lanes

  register_ops[@ops[lane]]
}

// Plans the row of steps from `base`, and returns a bit for each stop. The first step is skipped if
// the row before took it along.
pub inline fn Plan.fill(
  edit self,
  scanner: Scanner,
  routes: Routes,
  base: Size,
  first_home: u32,
  skipped: u64,
  chart: ProofOnly<Chart>,
) -> u64 {
  proved require chart.is_shown_by(scanner)
    and base < chart.size()
    and first_home == chart.setting.first_temporary
  proved require chart.size() + 2 * lanes <= routes.ways_in.size
    and every index in 0..chart.size() + 1 {
      (routes.ways_in[index] == 0) == (chart.way(index) == 0)
    }

  proved require skipped == Int(chart.takes_next(base - 1))
  claim never panics
  claim @describes_row(chart, base) and chart.has_stops(base, result, skipped)
  claim every lane in 0..lanes {
    routes.ways_in[base + lane + 1] < has_snapshot or @limits[lane] == 0
  }

  opcodes = scanner.opcodes[base..][..2 * lanes]
  ways_in = routes.ways_in[base..][..2 * lanes]
  operands = scanner.operands[base..][..2 * lanes]
  offsets = scanner.offsets[base..][..2 * lanes]
  pairs = pairs_in(opcodes, ways_in)
  prove every lane in 0..lanes {
    base + lane >= chart.size() or pairs.describes(chart, base + lane, lane)
  } by {
    tables_fit(chart, scanner, base + lane)
  }

  @choose_ops(pairs)
  @choose_limits(pairs, row_at(opcodes, 2), row_at(ways_in, 2))
  @choose_fields(pairs, operands, first_home)
  @choose_offsets(pairs, offsets)
  prove every lane in 0..lanes {
    base + lane >= chart.size() or @describes(chart, base + lane, lane)
  } by {
    tables_fit(chart, scanner, base + lane)
  }

  pushing = masks.bitmask_x64(lane => pairs.this[lane] <= opcode(:get))
    & masks.bitmask_x64(lane => pairs.next_ways[lane] == 0)

  taking = masks.bitmask_x64(lane => @takes_next[lane] != 0)
  find_stops(pushing, taking, skipped, scanner.step_count - base, chart, proof_only(base))
}

inline fn pairs_in(opcodes: [u8], ways_in: [u8]) -> Pairs {
  proved require opcodes.size == ways_in.size == 2 * lanes

  this = row_at(opcodes, 0)
  Pairs {
    this,
    next: row_at(opcodes, 1),
    next_ways: row_at(ways_in, 1),
    gives_result: look_up(results, this),
    compares: look_up(comparisons, this),
  }
}

// The step has a result, and is the only way into this instruction.
inline fn Pairs.hands_to(self, lane: RowLane, next: StackOp) -> Bool {
  (@next_ways[lane] == 0) & (@gives_result[lane] != 0) & (@next[lane] == opcode(next))
}

// The step is a comparison, and makes one instruction with this branch.
inline fn Pairs.combines(self, lane: RowLane, branch: StackOp) -> Bool {
  (@next_ways[lane] == 0) & (@compares[lane] != 0) & (@next[lane] == opcode(branch))
}

inline fn Pairs.branches(self, lane: RowLane) -> Bool {
  @combines(lane, :jump_if) | @combines(lane, :jump_unless)
}

inline fn Pairs.takes_next(self, lane: RowLane) -> Bool { @hands_to(lane, :set) | @branches(lane) }

// A value that's pushed just before a label is moved to its home.
inline fn Pairs.settles(self, lane: RowLane) -> Bool {
  (@this[lane] <= opcode(:get)) & (@next_ways[lane] != 0)
}

// Says which instruction each step makes, and what that does to the stack.
inline fn Plan.choose_ops(edit self, pairs: Pairs) {
  (if_true, if_false) = (look_up(ops_if, pairs.this), look_up(ops_unless, pairs.this))
  var ops = look_up(usual_ops, pairs.this), pushed = look_up(pushes, pairs.this)
  var takes_next = [u8(0); lanes]
  for lane in 0..lanes {
    takes_next[lane] = u8(pairs.takes_next(lane))
    ops[lane] = if pairs.combines(lane, :jump_if) { if_true[lane] } else { ops[lane] }
    ops[lane] = if pairs.combines(lane, :jump_unless) { if_false[lane] } else { ops[lane] }
    pushed[lane] = if pairs.takes_next(lane) { 0 } else { pushed[lane] }
  }

  (@ops, @pops, @pushes, @takes_next) = (ops, look_up(pops, pairs.this), pushed, takes_next)
}

// Says when each stop is routine. `third` has the steps after the next.
inline fn Plan.choose_limits(edit self, pairs: Pairs, third: Row, third_ways: Row) {
  claim every lane in 0..lanes {
    @limits[lane] <= limits[pairs.this[lane] % lanes]
      and (@limits[lane] <= 1 or (not pairs.takes_next(lane) and pairs.next_ways[lane] == 0))
      and (@limits[lane] == 0 or pairs.next_ways[lane] < has_snapshot)
  }

  var limit = look_up(limits, pairs.this)
  for lane in 0..lanes {
    // An assignment, a branch and a label are routine only if there's nothing below the operands.
    is_tight = pairs.takes_next(lane) | (pairs.next_ways[lane] != 0)
    limit[lane] = if is_tight { min(limit[lane], 1) } else { limit[lane] }

    // A result before `dup; set` never is, and nor is a stop before a label that has a snapshot.
    keeps_assigned =
      pairs.hands_to(lane, :dup) & (third[lane] == opcode(:set)) & (third_ways[lane] == 0)
    is_special = keeps_assigned | (pairs.next_ways[lane] >= has_snapshot)
    limit[lane] = if is_special { 0 } else { limit[lane] }
  }

  @limits = limit
}

// Says where each instruction's a, b and c come from, and when it's kept.
inline fn Plan.choose_fields(edit self, pairs: Pairs, operands: [u32], first_home: u32) {
  proved require operands.size == 2 * lanes
  claim every lane in 0..lanes { @has_fields(pairs, operands, first_home, lane) }

  (is_jump, popped) = (look_up(jumps, pairs.this), look_up(pops, pairs.this))
  var assigning = [u8(0); lanes], homing = [u8(0); lanes]
  var reading_b = [u8(0); lanes], reading_c = [u8(0); lanes]
  var threshold = look_up(thresholds, pairs.this)
  for lane in 0..lanes {
    (assigns, settles) = (pairs.hands_to(lane, :set), pairs.settles(lane))
    pushes_result = (pairs.gives_result[lane] != 0) & (not assigns)
    assigning[lane] = mask_if(assigns)
    homing[lane] = mask_if(pushes_result | (is_jump[lane] != 0) | settles)
    reading_b[lane] = mask_if((popped[lane] >= 1) | settles)
    reading_c[lane] = mask_if(popped[lane] >= 2)
    threshold[lane] = if settles { 1 } else { threshold[lane] }
  }

  for lane in 0..lanes {
    (assigns, homes) = (widen(assigning[lane]), widen(homing[lane]))
    @operands[lane] = operands[lane]
    @a_bases[lane] = blend(homes, first_home, blend(assigns, operands[lane + 1], operands[lane]))
    @a_masks[lane] = homes
    @b_masks[lane] = widen(reading_b[lane])
    @c_masks[lane] = widen(reading_c[lane])
    @thresholds[lane] = widen(threshold[lane])
  }
}

// A comparison that's one instruction with its branch has the branch's offset.
inline fn Plan.choose_offsets(edit self, pairs: Pairs, offsets: [u32]) {
  proved require offsets.size == 2 * lanes
  claim every lane in 0..lanes {
    @offsets[lane] == offsets[if pairs.branches(lane) { lane + 1 } else { lane }]
  }

  var branching = [u8(0); lanes]
  for lane in 0..lanes { branching[lane] = mask_if(pairs.branches(lane)) }
  for lane in 0..lanes {
    @offsets[lane] = blend(widen(branching[lane]), offsets[lane + 1], offsets[lane])
  }
}

// A push is a stop if it's before a label, at the end of the row, or after too many others.
inline fn find_stops(
  pushing: u64,
  taking: u64,
  skipped: u64,
  step_count: Int,
  chart: ProofOnly<Chart>,
  base: ProofOnly<Size>,
) -> u64 {
  proved require 0 < step_count == chart.size() - base
    and skipped == Int(chart.takes_next(base - 1))
  proved require every lane in 0..min(step_count, lanes) {
    has_bit(pushing, lane) == chart.can_wait(base + lane)
      and has_bit(taking, lane) == chart.takes_next(base + lane)
  }

  claim never panics
  claim chart.has_stops(base, result, skipped)

  waiting = pushing & (u64.max_value() >> 1)

  // Each line doubles the length of the series that it finds, up to `max_pushes`.
  var too_many = waiting & (waiting <<% 1)
  too_many &= too_many <<% 2
  too_many &= too_many <<% 4
  taken_along = (taking <<% 1) | skipped
  stops = (~waiting | too_many) & ~taken_along
  prove every lane in 0..lanes {
    has_bit(stops, lane)
      == (not (if lane == 0 { skipped == 1 } else { has_bit(taking, lane - 1) })
        and (lane == lanes - 1 or not has_bit(pushing, lane) or ends_a_full_run(pushing, lane)))
  } by bits

  prove every lane in 0..min(step_count, lanes) {
    has_bit(stops, lane) == chart.is_stop(base, lane)
  } by {
    prove every earlier in base..base + lane {
      has_bit(pushing, earlier - base) == chart.can_wait(earlier)
    }
  }

  stops & first_lanes(step_count)
}

inline fn blend(mask: u32, if_set: u32, otherwise: u32) -> u32 {
  claim if mask == 0 { result == otherwise } else { mask != u32.max_value() or result == if_set }

  (if_set & mask) | (otherwise & ~mask)
}

inline fn mask_if(is_set: Bool) -> u8 {
  if is_set { all_ones } else { 0 }
}

inline fn widen(mask: u8) -> u32 { u32.wrap(i8.wrap(mask)) }
