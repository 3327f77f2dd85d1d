// Works out, for 64 steps at once, all that the emitter needs to know about each.
//
// The emitter doesn't visit every step. It visits *stops*, and each takes care of the pushes before
// it, and of the `set` or branch after it if the two make one instruction.
part proofs/plan

import masks
import ../core/register_code { RegisterOp, opposite }
import ../core/stack_code { StackOp }
import ../rules/machines { counterpart }
import ../rules/output { combination }
import ./proofs/chart { Chart }
import ./routes { Routes, dead, has_snapshot }
import ./scanner { Scanner }
import ./rows { Row, by_opcode, first_lanes, lanes, look_up, opcode, row_at }

// A function with a deeper stack is left to the plain translator.
pub const max_depth = 32

// A stop has fewer pushes than this before it, so that one vector holds them and its own.
pub const max_pushes = 8

// A call's lane of `pops` has this, since its count depends on the callee.
pub const varies: u8 = 255

// Each field has a lane for each step. A mask is all ones or all zeros.
pub data Plan {
  // The registers that pushes push, and the other steps' operands.
  operands: [u32; lanes + 2 * max_pushes] = [0; lanes + 2 * max_pushes],

  pops: Row = [0; lanes],
  pushes: Row = [0; lanes],

  // The stop is routine if it leaves fewer values than this below its operands.
  limits: Row = [0; lanes],

  takes_next: Row = [0; lanes],
  ops: Row = [0; lanes],
  offsets: [u32; lanes] = [0; lanes],

  // The field a is its base, plus the depth below the operands if that's masked in. So it's a
  // local, or a result's home. A jump gets a home too, which says how deep the stack is.
  a_bases: [u32; lanes] = [0; lanes],
  a_masks: [u32; lanes] = [0; lanes],
  b_masks: [u32; lanes] = [0; lanes],
  c_masks: [u32; lanes] = [0; lanes],

  // The instruction is emitted if a ^ b is at least this. That's 0 for most, and 1 for a move,
  // which isn't needed from a register to itself. It's out of reach for a stop that emits nothing.
  thresholds: [u32; lanes] = [0; lanes],
}

fn register_op(op: StackOp) -> RegisterOp { RegisterOp.from_name(op.name) else :move }

fn is_comparison(op: StackOp) -> Bool { op is :eq | :ne | :lt | :le | :gt | :ge | :is_zero }

fn has_result(op: StackOp) -> Bool { op.pushes == 1 and register_op(op) is not :move }

// The branch that's taken if a comparison is true.
fn branch_for(op: StackOp) -> RegisterOp {
  RegisterOp.from_name("jump_{op.name}") else :jump_unless
}

fn usual_limit(op: StackOp) -> Int {
  match op {
    :dup | :swap | :over | :rot | :switch => 0
    :set | :jump | :jump_if | :jump_unless | :ret | :trap => 1
    else => max_depth
  }
}

fn usual_threshold(op: StackOp) -> Int {
  if op is :set { 1 } else if register_op(op) is :move { 255 } else { 0 }
}

fn ops_by_number() -> [RegisterOp; 256] {
  var ops = [RegisterOp.move; 256]
  for number, op in RegisterOp.all { ops[number] = op }
  ops
}

const register_ops = ops_by_number()
const usual_ops = by_opcode(0, op => Int(register_op(op)))
const ops_if = by_opcode(0, op => Int(branch_for(op)))
const ops_unless = by_opcode(0, op => Int(opposite(branch_for(op))))
const pops = by_opcode(0, op => if op is :call { varies } else { op.pops })
const pushes = by_opcode(0, op => op.pushes)
const limits = by_opcode(max_depth, usual_limit)
const results = by_opcode(0, op => Int(has_result(op)))
const comparisons = by_opcode(0, op => Int(is_comparison(op)))
const jumps = by_opcode(0, op => Int(op.operand is :target))
const thresholds = by_opcode(255, usual_threshold)

pub inline fn Plan.op(self, lane: Size) -> RegisterOp {
  proved require lane < lanes

  register_ops[@ops[lane]]
}

// Plans the row of steps from `base`, and returns a bit for each stop. The first step is skipped if
// the row before took it along.
pub inline fn Plan.fill(
  edit self,
  scanner: Scanner,
  routes: Routes,
  base: Size,
  first_home: u32,
  skipped: u64,
  chart: ProofOnly<Chart>,
) -> u64 {
  proved require chart.is_shown_by(scanner)
    and base < chart.size()
    and first_home == chart.setting.first_temporary
  proved require chart.size() + 2 * lanes <= routes.ways_in.size
    and every index in 0..chart.size() + 1 {
      (routes.ways_in[index] == 0) == (chart.way(index) == 0)
    }

  proved require skipped == Int(chart.takes_next(base - 1))
  claim never panics
  claim @describes_row(chart, base) and chart.has_stops(base, result, skipped)
  claim every lane in 0..lanes {
    routes.ways_in[base + lane + 1] < has_snapshot or @limits[lane] == 0
  }

  opcodes = scanner.opcodes[base..][..2 * lanes]
  ways_in = routes.ways_in[base..][..2 * lanes]
  operands = scanner.operands[base..][..2 * lanes]
  offsets = scanner.offsets[base..][..2 * lanes]
  (this, next, third) = (row_at(opcodes, 0), row_at(opcodes, 1), row_at(opcodes, 2))
  (next_ways, third_ways) = (row_at(ways_in, 1), row_at(ways_in, 2))
  (gives_result, compares) = (look_up(results, this), look_up(comparisons, this))
  (if_true, if_false) = (look_up(ops_if, this), look_up(ops_unless, this))
  popped = look_up(pops, this)
  is_jump = look_up(jumps, this)
  var ops = look_up(usual_ops, this), limit = look_up(limits, this), pushed = look_up(pushes, this)
  var threshold = look_up(thresholds, this)
  var assigning = [u8(0); lanes], branching = [u8(0); lanes], homing = [u8(0); lanes]
  var reading_b = [u8(0); lanes], reading_c = [u8(0); lanes], takes_next = [u8(0); lanes]
  for lane in 0..lanes {
    is_plain = next_ways[lane] == 0
    can_assign = is_plain & (gives_result[lane] != 0)
    can_branch = is_plain & (compares[lane] != 0)
    assigns = can_assign & (next[lane] == opcode(:set))
    branches_if = can_branch & (next[lane] == opcode(:jump_if))
    branches_unless = can_branch & (next[lane] == opcode(:jump_unless))
    takes = assigns | branches_if | branches_unless
    takes_next[lane] = u8(takes)

    // A value that's pushed just before a label is moved to its home.
    settles = (this[lane] <= opcode(:get)) & (not is_plain)
    threshold[lane] = if settles { 1 } else { threshold[lane] }

    ops[lane] = if branches_if { if_true[lane] } else { ops[lane] }
    ops[lane] = if branches_unless { if_false[lane] } else { ops[lane] }
    pushed[lane] = if takes { 0 } else { pushed[lane] }
    assigning[lane] = if assigns { 255 } else { 0 }
    branching[lane] = if branches_if | branches_unless { 255 } else { 0 }
    homing[lane] = if ((gives_result[lane] != 0) & (not assigns)) | (is_jump[lane] != 0) | settles {
      255
    } else {
      0
    }

    reading_b[lane] = if (popped[lane] >= 1) | settles { 255 } else { 0 }
    reading_c[lane] = if popped[lane] >= 2 { 255 } else { 0 }

    // An assignment, a branch and a label are routine only if there's nothing below the operands.
    limit[lane] = if takes | (not is_plain) { min(limit[lane], 1) } else { limit[lane] }
    keeps_assigned = can_assign
      & (next[lane] == opcode(:dup))
      & (third[lane] == opcode(:set))
      & (third_ways[lane] == 0)
    limit[lane] = if keeps_assigned | (next_ways[lane] >= has_snapshot) { 0 } else { limit[lane] }
  }

  prove every lane in 0..lanes {
    index = base + lane
    if index < chart.size() {
      (takes_next[lane] != 0) == chart.takes_next(index)
        and widen(assigning[lane]) == mask(chart.assigns(index))
        and widen(branching[lane]) == mask(chart.combined(index) is not none)
        and widen(homing[lane]) == mask(chart.homes(index))
        and (this[lane] <= opcode(:get) and next_ways[lane] == 0) == chart.can_wait(index)
    }
  } by {
    tables_fit(chart, scanner, base + lane)
  }

  (@ops, @pops, @pushes, @limits, @takes_next) = (ops, popped, pushed, limit, takes_next)
  for lane in 0..lanes {
    (assigns, homes) = (widen(assigning[lane]), widen(homing[lane]))
    @operands[lane] = operands[lane]
    @offsets[lane] = blend(widen(branching[lane]), offsets[lane + 1], offsets[lane])
    @a_bases[lane] = blend(homes, first_home, blend(assigns, operands[lane + 1], operands[lane]))
    @a_masks[lane] = homes
    @b_masks[lane] = widen(reading_b[lane])
    @c_masks[lane] = widen(reading_c[lane])
    @thresholds[lane] = widen(threshold[lane])
  }

  prove every lane in 0..lanes {
    index = base + lane
    if index < chart.size() {
      @offsets[lane]
          == (if chart.combined(index) is none { offsets[lane] } else { offsets[lane + 1] })
        and @a_bases[lane]
          == if chart.homes(index) {
            first_home
          } else if chart.assigns(index) {
            operands[lane + 1]
          } else {
            operands[lane]
          }
    }
  }

  prove every lane in 0..lanes {
    base + lane >= chart.size() or @describes(chart, base + lane, lane)
  } by {
    tables_fit(chart, scanner, base + lane)
  }

  pushing = masks.bitmask_x64(lane => this[lane] <= opcode(:get))
    & masks.bitmask_x64(lane => next_ways[lane] == 0)

  taking = masks.bitmask_x64(lane => takes_next[lane] != 0)
  find_stops(pushing, taking, skipped, scanner.step_count - base, chart, proof_only(base))
}

// A push is a stop if it's before a label, at the end of the row, or after too many others.
inline fn find_stops(
  pushing: u64,
  taking: u64,
  skipped: u64,
  step_count: Int,
  chart: ProofOnly<Chart>,
  base: ProofOnly<Size>,
) -> u64 {
  proved require 0 < step_count == chart.size() - base
    and skipped == Int(chart.takes_next(base - 1))
  proved require every lane in 0..min(step_count, lanes) {
    has_bit(pushing, lane) == chart.can_wait(base + lane)
      and has_bit(taking, lane) == chart.takes_next(base + lane)
  }

  claim never panics
  claim chart.has_stops(base, result, skipped)

  waiting = pushing & (u64.max_value() >> 1)
  var too_many = waiting & (waiting <<% 1)
  too_many &= too_many <<% 2
  too_many &= too_many <<% 4
  taken_along = (taking <<% 1) | skipped
  stops = (~waiting | too_many) & ~taken_along
  prove every lane in 0..lanes {
    has_bit(stops, lane)
      == (not (if lane == 0 { skipped == 1 } else { has_bit(taking, lane - 1) })
        and (lane == lanes - 1 or not has_bit(pushing, lane) or ends_a_full_run(pushing, lane)))
  } by bits

  prove every lane in 0..min(step_count, lanes) {
    has_bit(stops, lane) == chart.is_stop(base, lane)
  } by {
    prove every earlier in base..base + lane {
      has_bit(pushing, earlier - base) == chart.can_wait(earlier)
    }
  }

  stops & first_lanes(step_count)
}

inline fn blend(mask: u32, if_set: u32, otherwise: u32) -> u32 {
  claim if mask == 0 { result == otherwise } else { mask != u32.max_value() or result == if_set }

  (if_set & mask) | (otherwise & ~mask)
}

inline fn widen(mask: u8) -> u32 { u32.wrap(i8.wrap(mask)) }
