// The fast translator. It runs the other passes, and then follows the steps with a pretend stack
// and emits instructions. Its output is exactly the plain translator's, unless it declines.
//
// Most stops are *routine*, and one short loop handles all of those alike, without branching on
// what they are. It breaks off for the *special* ones: shuffles, switches, and whatever has to
// look at the values below its operands.
part proofs/emitter, proofs/walk

import masks
import ../core/decoder { Step, has_arms, is_decoded, is_jump, is_label, is_read, max_code_size }
import ../core/flow { is_among }
import ../core/register_code { Instruction, RegisterFunction, RegisterOp }
import ../core/stack_code { StackFunction, StackOp, max_entries }
import ../proofs/consequences { is_literal_translation, trail_shows_translation }
import ../proofs/simulation { Translation }
import ../rules/bytecode { offset_of, op_at, operand_at }
import ../rules/machines { counterpart, source_at }
import ../rules/output { is_in_proportion }
import ./proofs/renaming { is_renamed_instruction, renaming_keeps_trail }
import ../proofs/trail {
  Trail, bytes_before, is_complete, is_copy, is_well_formed, origin, Draft, Point, Setting, absorbs,
  adds_to, has_trail, is_register, is_trail, lands, links, performs, point_after, settles,
  trail_goes_on, trail_starts, trail_stays, arms_before, has_switched, is_arm_landing,
  switches_land,
}
import ./proofs/chart {
  Chart, lone_label_has_one_jump, next_stop, row_ends, step_is_sound, stop_ends_in_jump,
}
import ./constant_pool { ConstantPool, has_its_register }
import ./plan { Plan, max_depth, max_pushes, varies }
import ./routes {
  Jump, Routes, are_live_jumps, from_before, has_marked, has_snapshot, is_routed, shows,
}
import ./rows { by_opcode, growth, lanes, opcode }
import ./scanner { Scanner, typical_steps }
import ./short_stack { ShortStack, are_tidy, spare }

const blank = Instruction { op: :move, a: 0, b: 0, c: 0 }
const falls_through = by_opcode(0, op => Int(op.falls_through))

// One stop makes at most a copy for each slot, before and after its own instruction.
const max_emitted = 2 * max_depth + 1

// The function is bad or unusual, and is left to the plain translator.
type Declined {}

// How things stand before a step. Until the emitter gets to a label that has a snapshot, the
// address is the snapshot's position.
data Mark { address: u32 = 0, depth: u32 = 0 }

// A step that a switch leads to, and the depth of the stack that it brings.
data Arm { step: u32, depth: u8 }

// A lane of the current row, or one of the first two of the next.
type Lane = Int where 0 <= it <= lanes + 1

pub type Emitter {
  scanner: Scanner,
  pool: ConstantPool = ConstantPool(),
  routes: Routes,
  plan: Plan = Plan {},
  stack: ShortStack = ShortStack {},

  // Only the start of each list is in use. Until the end, a jump has the next free home in place of
  // an address.
  instructions: List<Instruction> = [],
  offsets: List<u32> = [],
  count: Size = 0,
  arguments: List<u32> = [],
  argument_count: Size = 0,

  // There's one for each of the output's targets.
  arms: List<Arm> = [],

  // There's one for each step, but it's only filled in after a stop.
  marks: List<Mark> = [],

  // Each has the stack's depth and then its registers, for a label that only jumps lead to.
  snapshots: List<u32> = [],

  // These are for the proof: the current function's chart, and the stack in each label's snapshot.
  chart: ProofOnly<Chart> = proof_only(no_chart()),
  saved: ProofOnly<List<List<Int>?>> = proof_only([]),
}

// It starts with room for a typical function of this size, and grows if it has to.
pub inline fn Emitter.new(code_size: Size = 0) -> Emitter {
  proved require code_size <= max_code_size
  claim never panics
  claim result.is_ready()

  steps = typical_steps(code_size)
  var emitter = Emitter { scanner: Scanner(code_size), routes: Routes(steps) }
  room = steps * 2 / 5 + lanes + max_emitted + growth
  emitter.instructions.reserve_exact(room)
  emitter.offsets.reserve_exact(room)
  emitter.arguments.reserve_exact(steps / 6 + growth)
  emitter.marks.reserve_exact(steps + 2 * lanes + growth)
  emitter
}

// Returns none for bad code. It also declines a stack that's too deep, untidy at a jump, a switch
// or a label or in need of two spares, and a label whose depth it can't guess.
pub fn Emitter.translate(edit self, functions: [StackFunction], index: Size) -> RegisterFunction? {
  require index < functions.size
  proved require @is_ready()
  claim never panics
  claim terminates
  claim @is_ready()
  claim if result is some(output) {
    is_literal_translation(functions, functions[index], output)
      and is_in_proportion(output, functions[index].code)
  }

  function = functions[index]
  if function.code.size > max_code_size or function.parameter_count > function.local_count {
    return none
  }

  if not @scanner.scan(function) { return none }
  spec scanned = @scanner
  if not @pool.assign_registers(edit @scanner, function) { return none }
  spec (pooled, constants) = (@scanner, @pool.contents())
  spec steps = steps_of(@scanner)
  proof passes_show_steps(scanned, pooled, function, constants)
  if not @routes.trace(
    edit @scanner,
    functions.size,
    proof_only(function.code),
    proof_only(steps),
  ) {
    return none
  }

  @chart = proof_only(
    Chart {
      setting: Setting {
        functions,
        code: function.code,
        steps,
        local_count: function.local_count,
        first_temporary: function.local_count + constants.size,
      },
      opcodes: @scanner.opcodes,
      ways: @routes.ways_in,
    }
  )

  proof passes_make_chart(scanned, pooled, @scanner, function, constants, @chart)
  @stack.start(u32(function.local_count + @pool.constants().size))
  {
    if @scanner.has_switches {
      @follow(functions, () => true)
    } else {
      @follow(functions, () => false)
    }
  } catch _ {
    return none
  }

  targets = try @link_arms()
  if @stack.deepest > max_depth or not @link_jumps(proof_only(targets)) { return none }
  spec linked = Draft { ..@view().draft, targets }
  if @stack.uses_spare {
    @name_spare(@stack.home(@stack.deepest))
    proof renaming_keeps_trail(@chart.setting, linked, Draft {
      ..@view().draft,
      targets,
      register_count: linked.register_count + 1,
      spare: -1,
    })
  }

  output = RegisterFunction {
    parameter_count: function.parameter_count,
    local_count: function.local_count,
    constants: @pool.constants(),
    register_count: @stack.home(@stack.deepest) + u32(@stack.uses_spare),
    instructions: @instructions[..@count],
    offsets: @offsets[..@count],
    arguments: @arguments[..@argument_count],
    targets,
  }

  proof any_trail_shows_translation(Translation { functions, function, steps, output })
  output
}

// It's compiled once for each closure. Even unused, the code for a switch would slow the routine
// loop.
simd fn Emitter.follow(edit self, functions: [StackFunction], has_switches: pure fn() -> Bool)
    fails Declined {
  proved require @has_chart()
    and @chart.setting.functions == functions
    and @routes.ways_in == @chart.ways
  proved require @stack.is_sound() and @stack.depth == 0 and @stack.deepest == 0
  claim never panics
  claim terminates
  claim @has_lists() and @routes.ways_in.size == old @routes.ways_in.size
  claim if succeeds { @is_at(@chart.size()) and @stack.depth <= @stack.deepest }

  step_count = @scanner.step_count
  (@count, @argument_count) = (0, 0)
  @snapshots.clear()
  @arms.clear()
  @marks.grow_to(1, Mark {})
  @marks[0] = Mark {}
  @saved = proof_only(range_list(0, step_count + 2).map(_ => nothing_saved()))
  proof emitter_starts(@chart, @view())

  // This is the lane of the first step that hasn't been handled.
  var base: Size = 0, waiting: Lane = 0
  while base < step_count {
    invariant @routes.ways_in.size == old @routes.ways_in.size
      and @is_at(min(base + waiting, step_count))
    invariant base >= step_count or waiting == Int(@chart.takes_next(base - 1))

    if base + 2 * lanes > @marks.size {
      @make_room_for_marks(base + lanes + growth, proof_only(base + waiting))
    }

    var stops = @plan.fill(@scanner, @routes, base, @stack.first_home, u64(waiting), @chart)
    while stops != 0 {
      invariant @routes.ways_in.size == old @routes.ways_in.size
        and @is_at(base + waiting)
        and @has_plan(base)

      // The bits that are left are the stops that haven't been handled.
      invariant @chart.has_stops(base, stops, waiting) and base + waiting <= step_count
      decreases stops

      if @count + lanes + max_emitted > @instructions.size {
        @make_room(proof_only(base + waiting))
      }

      if @stack.is_tidy {
        (stops, waiting) = @emit_routine(functions, base, stops, waiting)
      }

      if stops == 0 { break }

      lane = masks.first_set_bit(stops)
      proof next_stop(@chart, base, stops, waiting, lane, masks.clear_first_set_bit(stops))
      stops = masks.clear_first_set_bit(stops)
      @emit_special(functions, base, lane, waiting, has_switches())
      waiting = lane + Int(@plan.takes_next[lane] != 0) + 1
    }

    proof row_ends(@chart, base, waiting)
    (base, waiting) = (base + lanes, Int(waiting > lanes))
  }

  proof step_is_sound(@chart, step_count - 1)
}

fn Emitter.make_room(edit self, index: ProofOnly<Int>) {
  proved require @is_at(index)
  claim never panics
  claim @is_at(index) and @count + growth <= @instructions.size

  size = @count + growth
  @instructions.grow_to(size, blank)
  @offsets.grow_to(size, 0)
}

inline fn Emitter.make_room_for_marks(edit self, size: Size, index: ProofOnly<Int>) {
  proved require @is_at(index) and size <= 2 * max_code_size
  claim never panics
  claim @is_at(index) and @marks.size >= size

  @marks.grow_to(size, Mark {})
}

// Handles stops up to the first that isn't routine. Returns the stops that are left, and the lane
// of the first step that hasn't been handled.
inline fn Emitter.emit_routine(
  edit self,
  functions: [StackFunction],
  base: Size,
  all_stops: u64,
  first: Lane,
) -> (u64, Lane) {
  proved require @is_at(base + first) and @stack.is_tidy and @chart.setting.functions == functions
  proved require @has_plan(base)
  proved require @chart.has_stops(base, all_stops, first) and @count + lanes <= @instructions.size
  claim never panics
  claim terminates
  claim @is_at(base + result.1) and @has_plan(base) and @chart.has_stops(base, result.0, result.1)
  claim result.0 <= all_stops
    and @count <= old @count + lanes
    and @instructions.size == old @instructions.size

  edit marks = @marks[base..][..lanes + 2]
  room = u32(@instructions.size)
  edit instructions = @instructions[..room]
  edit offsets = @offsets[..room]
  var stops = all_stops, waiting: Lane = first, count = @count
  var depth: Int = @stack.depth, deepest: Int = @stack.deepest
  while stops != 0 {
    invariant 0 <= depth <= max_depth + 1
      and 0 <= deepest <= max_depth + max_pushes
      and count <= old @count + min(waiting, lanes)
    invariant @with_counts(count, depth, deepest).is_at(base + waiting)
    decreases stops

    spec waited = @with_counts(count, depth, deepest)
    lane = masks.first_set_bit(stops)
    proof next_stop(@chart, base, stops, waiting, lane, masks.clear_first_set_bit(stops))
    @stack.slots[depth..][..max_pushes].copy_from(@plan.operands[waiting..][..max_pushes])
    top = depth + lane - waiting
    deepest = max(deepest, top)
    proof pushes_are_taken(waited, @with_counts(count, depth, deepest), base, waiting, lane)
    spec pushed = @with_counts(count, top, deepest)
    var below = top - @plan.pops[lane]
    if not (0 <= below < @plan.limits[lane]) {
      if @plan.pops[lane] != varies { break }

      // Once a call's arguments are listed, its callee and their position are its two operands.
      callee = @plan.operands[lane]
      argument_count = (functions.get(callee) else break).parameter_count
      below = top - argument_count
      start = @argument_count
      if argument_count > 8
          or not (0 <= below < @plan.limits[lane])
          or start + 9 > @arguments.size {
        break
      }

      @arguments[start] = argument_count
      @arguments[start + 1..][..8].copy_from(@stack.slots[below..][..8])
      @argument_count = start + 1 + argument_count
      (@stack.slots[below], @stack.slots[below + 1]) = (callee, u32(start))
      deepest = max(deepest, below + 1)
    }

    spec listed = @with_counts(count, top, deepest)
    prove listed.has_listed(pushed, base + lane, below)
    a = @plan.a_bases[lane] + (u32(below) & @plan.a_masks[lane])
    b = @stack.slots[below] & @plan.b_masks[lane]
    c = @stack.slots[below + 1] & @plan.c_masks[lane]
    proof masks_make_work(pushed, listed, base, lane, below, Instruction {
      op: @plan.op(lane),
      a,
      b,
      c,
    })

    @stack.slots[below] = a
    depth = below + Int(@plan.pushes[lane] != 0)

    instructions[count] = Instruction { op: @plan.op(lane), a, b, c }
    offsets[count] = @plan.offsets[lane]
    count += Int((a ^ b) >= @plan.thresholds[lane])
    waiting = lane + 1 + Int(@plan.takes_next[lane] != 0)
    marks[waiting] = Mark { address: u32(count), depth: u32(depth) }
    stops = masks.clear_first_set_bit(stops)
    proof routine_stop_is_done(
      pushed,
      listed,
      @with_counts(count, depth, deepest),
      base + lane,
      below,
      Instruction { op: @plan.op(lane), a, b, c },
    )
  }

  (@count, @stack.depth, @stack.deepest) = (count, u8(depth), u8(deepest))
  (stops, waiting)
}

inline fn Emitter.emit_special(
  edit self,
  functions: [StackFunction],
  base: Size,
  lane: Size,
  waiting: Lane,
  has_switches: Bool,
) fails Declined {
  proved require @is_at(base + waiting) and @chart.setting.functions == functions
  proved require @has_plan(base)
  proved require @chart.can_reach_stop(base, waiting, lane)
    and @count + max_emitted <= @instructions.size
  claim never panics
  claim @keeps_sizes(old self)
  claim if succeeds { @is_at(@chart.end(base + lane)) and @has_plan(base) }
  claim if succeeds {
    (@plan.takes_next[lane] != 0) == @chart.takes_next(base + lane)
  }

  @stack.slots[@stack.depth..][..max_pushes].copy_from(@plan.operands[waiting..][..max_pushes])
  @stack.deepest = max(@stack.deepest, @stack.depth + u8(lane - waiting))
  proof pushes_are_taken(old self, self, base, waiting, lane)
  @stack.depth += u8(lane - waiting)
  if @stack.depth > max_depth { fail Declined {} }

  step = base + lane
  last = step + Int(@plan.takes_next[lane] != 0)
  if @plan.pops[lane] == varies {
    @call(functions, step, last)
  } else if @stack.depth < @plan.pops[lane] {
    fail Declined {}
  } else if @plan.op(lane).shape is :jump | :branch | :compare {
    @jump(@plan.op(lane), @plan.pops[lane], last, base, proof_only(step))
  } else if @plan.op(lane) is :switch {
    if not has_switches { fail Declined {} }
    @switch(step, base)
  } else {
    @emit_other(step, last, @plan.op(lane))
  }

  @enter(last + 1)
}

inline fn Emitter.emit_other(edit self, step: Size, last: Size, op: RegisterOp) fails Declined {
  proved require @is_before(step)
    and last + 1 == @chart.end(step)
    and op == @chart.register_op(step)
  proved require op.shape is not (:jump | :branch | :compare | :call | :switch)
    and (@chart.op(step)?.pops else 0) <= @stack.depth
  claim never panics
  claim @keeps_sizes(old self)
  claim if succeeds { @is_after(step) }

  prove @chart.is_step_shown(@scanner, step)
  proof if @chart.op(step) is none { dead_step_is_done(@chart, @view(), step) }
  original = StackOp.all.get(@scanner.opcodes[step]) else return  // It's dead.
  match original {
    :push8 | :push32 | :push64 | :get | :drop | :dup | :over | :swap | :rot =>
      @absorb(original, step)
    :set => @assign(step)
    :store | :ret | :trap => @consume(op, step)
    else => @compute(op, original.pops, step, last)
  }
}

inline fn Emitter.absorb(edit self, op: StackOp, step: Size) {
  proved require @is_before(step)
    and @chart.op(step) == op
    and counterpart(op) is none
    and op.pops <= @stack.depth
  claim never panics
  claim @is_after(step)

  proof step_is_shown(self, step)
  match op {
    :drop => _ = @stack.pop()
    :dup => @stack.push(@stack.slots[@stack.depth - 1])
    :over => @stack.push(@stack.slots[@stack.depth - 2])
    :swap | :rot => {
      @stack.slots[@stack.depth - op.pops..@stack.depth].rotate_left(1)
      @stack.is_tidy = false
    }
    else => @stack.push(@scanner.operands[step])
  }

  prove absorbs(@chart.setting, (old self).view().point(step), @view().point(step + 1))
  proof plain_stop_is_done(@chart, (old self).view(), @view(), step, @stack.registers())
}

// This is for an instruction that has no result, and doesn't jump.
inline fn Emitter.consume(edit self, op: RegisterOp, step: Size) {
  proved require @is_before(step) and op == @chart.register_op(step) and op is :store | :ret | :trap
  proved require (@chart.op(step)?.pops else 0) <= @stack.depth
  claim never panics
  claim @keeps_sizes(old self) and @is_after(step)

  proof step_is_shown(self, step)
  c = if op is :store { @stack.pop() } else { 0 }
  b = if op is :trap { 0 } else { @stack.pop() }
  @add(Instruction { op, a: 0, b, c }, @scanner.offsets[step])
  spec left = @stack.registers()
  if op is not :store { @stack.depth = 0 }
  prove performs(@chart.setting, @view().draft, (old self).view().point(step), Point {
    step: step + 1,
    address: @count,
    slots: left,
  })

  proof plain_stop_is_done(@chart, (old self).view(), @view(), step, left)
}

inline fn Emitter.compute(edit self, op: RegisterOp, pops: u8, step: Size, last: Size)
    fails Declined {
  proved require @is_before(step)
    and last + 1 == @chart.end(step)
    and op == @chart.register_op(step)
  proved require @chart.has_result(step)
    and op.shape is :unary | :binary
    and @chart.op(step)?.pops == pops
    and pops <= @stack.depth
  claim never panics
  claim @keeps_sizes(old self)
  claim if succeeds { @is_after(step) }

  proof step_is_shown(self, step)
  local = @prepare_local(step, pops)
  spec saved = self
  c = if pops == 2 { @stack.pop() } else { 0 }
  b = @stack.pop()
  @add(Instruction { op, a: @push_result(local), b, c }, @scanner.offsets[step])
  proof saving_then_working(old self, saved, self, step, @chart.assignment_after(step))
  spec computed = @stack.registers()
  @stack.depth -= u8(last - step)
  proof plain_stop_is_done(@chart, (old self).view(), @view(), step, computed)
}

inline fn Emitter.add(edit self, instruction: Instruction, offset: u32) {
  @instructions[@count] = instruction
  @offsets[@count] = offset
  @count += 1
}

inline fn Emitter.assign(edit self, step: Size) fails Declined {
  proved require @is_before(step) and @chart.op(step) == :set and @stack.depth > 0
  claim never panics
  claim @keeps_sizes(old self)
  claim if succeeds { @is_after(step) }

  proof step_is_shown(self, step)
  local = @scanner.operands[step]
  if @stack.slots[@stack.depth - 1] == local {
    _ = @stack.pop()
    prove absorbs(@chart.setting, (old self).view().point(step), @view().point(step + 1))
  } else {
    @vacate(step, 1)
    spec saved = self
    @add(Instruction { op: :move, a: local, b: @stack.pop(), c: 0 }, @scanner.offsets[step])
    proof saving_then_working(old self, saved, self, step, step)
  }

  proof plain_stop_is_done(@chart, (old self).view(), @view(), step, @stack.registers())
}

// If a slot below the operands remembers the local that a `set` overwrites, this saves it.
inline fn Emitter.vacate(edit self, set: Size, operand_count: Size) fails Declined {
  proved require @is_working()
    and @chart.op(set) == :set
    and operand_count <= @stack.depth
    and @count < @instructions.size
  claim never panics
  claim @keeps_sizes(old self)
  claim if succeeds { @has_saved(old self, set, operand_count) }

  local = @scanner.operands[set]
  lowest = @stack.slots[..@stack.depth - operand_count].find(local) else return
  temporary = @stack.free_temporary(lowest) else fail Declined {}
  for edit register in @stack.slots[lowest..@stack.depth] {
    register = if register == local { temporary } else { register }
  }

  @add(Instruction { op: :move, a: temporary, b: local, c: 0 }, @scanner.offsets[set])
}

inline fn Emitter.is_plain(self, step: Size, op: StackOp) -> Bool {
  @scanner.opcodes[step] == opcode(op) and @routes.ways_in[step] == 0
}

// Returns the local that a step's result goes straight to, once it's safe to overwrite.
inline fn Emitter.prepare_local(edit self, step: Size, operand_count: Size) -> u32? fails Declined {
  proved require @is_before(step) and operand_count <= @stack.depth
  spec assignment = old @chart.assignment_after(step)
  claim never panics
  claim @keeps_sizes(old self)
  claim if succeeds { @has_saved(old self, assignment, operand_count) }
  claim if succeeds {
    if assignment is some(set) {
      result is some(local) and local == @chart.operand(set)
    } else {
      result is none
    }
  }

  set = if @is_plain(step + 1, :dup) { step + 2 } else { step + 1 }
  if not @is_plain(set, :set) { return none }
  @vacate(set, operand_count)
  @scanner.operands[set]
}

inline fn Emitter.push_result(edit self, local: u32?) -> u32 fails Declined {
  register = local else (@stack.free_temporary(@stack.depth) else fail Declined {})
  @stack.push(register)
  register
}

inline fn Emitter.call(edit self, functions: [StackFunction], step: Size, last: Size)
    fails Declined {
  proved require @is_before(step)
    and last + 1 == @chart.end(step)
    and @chart.op(step) == :call
    and @chart.setting.functions == functions
  claim never panics
  claim @keeps_sizes(old self)
  claim if succeeds { @is_after(step) }

  proof step_is_shown(self, step)
  callee = @scanner.operands[step]
  count = (functions.get(callee) else fail Declined {}).parameter_count
  if count > @stack.depth { fail Declined {} }
  local = @prepare_local(step, count)
  spec saved = self
  @stack.depth -= count
  start = @list_arguments(count)
  a = @push_result(local)
  @add(Instruction { op: :call, a, b: callee, c: start }, @scanner.offsets[step])
  proof saving_then_working(old self, saved, self, step, @chart.assignment_after(step))
  spec computed = @stack.registers()
  @stack.depth -= u8(last - step)
  proof plain_stop_is_done(@chart, (old self).view(), @view(), step, computed)
}

// Lists the registers that have just been popped, and returns their position.
inline fn Emitter.list_arguments(edit self, count: u8) -> u32 {
  proved require @stack.depth + count <= max_depth
    and @argument_count <= min(@arguments.size, 7 * max_code_size)
  claim never panics
  claim result == old @argument_count
    and @argument_count == result + 1 + count <= @arguments.size
    and @arguments[result] == count
  claim every position in 0..result { @arguments[position] == (old @arguments)[position] }
  claim every place in 0..count {
    @arguments[result + 1 + place] == @stack.slots[@stack.depth + place]
  }

  start = @argument_count
  if start + 1 + max_depth > @arguments.size { @arguments.grow_to(start + growth, 0) }
  @arguments[start] = count
  @arguments[start + 1..][..8].copy_from(@stack.slots[@stack.depth..][..8])
  if count > 8 {
    @arguments[start + 1..][..count].copy_from(@stack.slots[@stack.depth..][..count])
  }

  @argument_count += 1 + count
  u32(start)
}

// The stack's depth is checked against the label's once every label has one. `first` is the
// comparison's step, if there's one.
inline fn Emitter.jump(
  edit self,
  op: RegisterOp,
  pops: u8,
  step: Size,
  base: Size,
  first: ProofOnly<Int>,
) fails Declined {
  proved require @is_before(first)
    and step + 1 == @chart.end(first)
    and op == @chart.register_op(first)
  proved require @has_plan(base) and base <= first and op.shape is :jump | :branch | :compare
  proved require @chart.op(first)?.pops == pops and pops <= @stack.depth
  claim never panics
  claim @keeps_sizes(old self)
  claim if succeeds { @is_after(first) and @has_plan(base) }

  // Without this step the search is too long for an importer, which doesn't get proofs/found/.
  proof stop_ends_in_jump(@chart, first)
  proof step_is_shown(self, step)
  prove @chart.jumps(step) and pops <= 2
  @stack.depth -= pops
  b = if pops >= 1 { @stack.slots[@stack.depth] } else { 0 }
  c = if pops == 2 { @stack.slots[@stack.depth + 1] } else { 0 }
  spec popped = self
  target = @scanner.step_at(@scanner.operands[step]) else panic("it was checked")
  proof snapshots_stay(@chart, (old self).view(), @view(), first + 1, step + 1)
  @carry_stack([target], step, base)
  spec noted = self
  @add(Instruction { op, a: @stack.home(@stack.depth), b, c }, @scanner.offsets[step])
  spec carried = @stack.registers()
  if op is :jump and @routes.ways_in[step + 1] == 0 { @stack.depth = 0 }
  proof copying_then_jumping(old self, popped, noted, @view().draft, first)
  proof snapshots_stay(@chart, noted.view(), @view(), step + 1, step + 1)
  proof stop_is_done(@chart, (old self).view(), @view(), first, carried)
}

// As with a jump, the depth is checked against each arm's once they all have one.
inline fn Emitter.switch(edit self, step: Size, base: Size) fails Declined {
  proved require @is_before(step) and @chart.op(step) == :switch and @stack.depth > 0
  proved require @has_plan(base) and base <= step
  claim never panics
  claim @keeps_sizes(old self)
  claim if succeeds { @is_after(step) and @has_plan(base) }

  proof step_is_shown(self, step)
  proof step_is_sound(@chart, step)
  arms = @scanner.arms_of(step, proof_only(@chart.setting.code), proof_only(@chart.setting.steps))

  b = @stack.pop()
  spec popped = self
  @carry_stack(arms, step, base)
  spec (noted, carried) = (self, @stack.registers())
  @add(
    Instruction { op: :switch, a: @scanner.operands[step], b, c: u32(@arms.size) },
    @scanner.offsets[step],
  )
  @list_arms(arms)
  @stack.depth = 0
  proof copying_then_jumping(old self, popped, noted, @view().draft, step)
  proof snapshots_stay(@chart, noted.view(), @view(), step + 1, step + 1)
  proof switch_is_done(@chart, (old self).view(), @view(), step, carried)
}

inline fn Emitter.list_arms(edit self, arms: [u32]) {
  spec start = old @arms.size
  proved require @arms.size + arms.size <= 2 * max_code_size
  claim never panics
  claim @arms.size == start + arms.size and every place, arm in old @arms { @arms[place] == arm }
  claim every place, step in arms { @arms[start + place] == Arm { step, depth: @stack.depth } }

  for step in arms { @arms.push(Arm { step, depth: @stack.depth }) }
}

// Gets what's left on the stack ready for the targets of the jump or switch at this step. It's
// settled once if any of them is a join, and saved for those that will have to restore it.
inline fn Emitter.carry_stack(edit self, targets: [u32], step: Size, base: Size) fails Declined {
  proved require @is_working() and @view().keeps_snapshots(@chart, step + 1)
  proved require @has_plan(base) and base <= step and @chart.op(step) is not none
  proved require @snapshots.size <= 9 * max_code_size and targets.size <= max_entries + 1
  proved require @stack.depth <= max_depth and @count + @stack.depth <= @instructions.size
  proved require every target in targets { target < @chart.size() and @chart.way(target) != 0 }
  claim never panics
  claim @keeps_sizes(old self)
  claim if succeeds { @has_carried(old self, targets, step) and @has_plan(base) }

  proof step_is_shown(self, step)
  if @stack.depth == 0 { return }
  if not @stack.is_tidy { fail Declined {} }
  if targets.any(target => @is_join(target)) { @settle(@scanner.offsets[step]) }
  proof snapshots_stay(@chart, (old self).view(), @view(), step + 1, step + 1)
  @save_snapshots(targets, step, base)
}

// Saves the stack for the targets that come later, unless the step before falls into them.
inline fn Emitter.save_snapshots(edit self, targets: [u32], step: Size, base: Size) {
  proved require @is_working() and @has_plan(base) and @view().keeps_snapshots(@chart, step + 1)
  proved require base <= step and @snapshots.size <= 9 * max_code_size
  proved require @stack.is_tidy and @stack.depth <= max_depth and targets.size <= max_entries + 1
  proved require every target in targets { can_save(@chart, @stack.registers(), target) }
  claim never panics
  claim @has_saved_for(old self, targets, targets.size, step) and @has_plan(base)

  for place, target in targets {
    invariant @has_saved_for(old self, targets, place, step) and @has_plan(base)

    proof label_is_shown(self, target, step + 1)
    if not @is_fallen_into(target) and target > step {
      @save_snapshot(target, base, proof_only(step + 1))
    }
  }
}

inline fn Emitter.is_fallen_into(self, step: Size) -> Bool {
  step == 0 or falls_through[@scanner.opcodes[step - 1]] == 1
}

inline fn Emitter.is_join(self, label: Size) -> Bool {
  @is_fallen_into(label) or @routes.ways_in[label] != from_before
}

// The stop before such a label has to restore the stack, so it can't be routine.
inline fn Emitter.save_snapshot(edit self, target: Size, base: Size, entered: ProofOnly<Int>) {
  proved require @is_working()
    and @has_plan(base)
    and @view().keeps_snapshots(@chart, entered)
    and @snapshots.size <= 10 * max_code_size
  proved require base < entered <= target < @chart.size()
    and @chart.way(target) != 0
    and not @chart.is_fallen_into(target)
  proved require @stack.is_tidy
    and @stack.depth <= max_depth
    and (@chart.is_lone(target) or is_settled(@chart, @stack.registers()))
  claim never panics
  claim @keeps_sizes(old self) and @has_plan(base) and @view().keeps_snapshots(@chart, entered)
  claim @saved == (old @saved).with_item_at(target, @stack.registers())
    and @snapshots.size == old @snapshots.size + 1 + @stack.depth
  claim @marks.size >= old @marks.size
    and every label, mark in old @marks { label == target or @marks[label] == mark }

  @routes.ways_in[target] |= has_snapshot
  @marks.grow_to(target + 1, Mark {})
  @marks[target].address = u32(@snapshots.size)
  @snapshots.push(@stack.depth)
  @snapshots.extend(@stack.slots[..@stack.depth])
  @saved = proof_only(@saved.with_item_at(target, @stack.registers()))
  if target - 1 < base + lanes { @plan.limits[target - 1 - base] = 0 }
  prove every label in entered..@saved.size {
    if @saved[label] is some(slots) { @view().has_snapshot(@chart, label, slots) }
  }
}

// Puts every value in its home. On a tidy stack, no copy can overwrite a value that's needed.
inline fn Emitter.settle(edit self, offset: u32) {
  proved require @is_working() and @stack.is_tidy and @count + @stack.depth <= @instructions.size
  claim never panics
  claim @keeps_sizes(old self)
    and @has_made_copies(old self, offset)
    and is_settled(@chart, @stack.registers())

  for slot in 0..@stack.depth {
    invariant old @count <= @count <= old @count + slot and @has_copies(old self, offset)

    // The slots below this one are at home, and the others haven't been touched.
    invariant every other in 0..@stack.slots.size {
      @stack.slots[other]
        == if other < slot { @stack.first_home + other } else { (old @stack.slots)[other] }
    }

    invariant every register: u32 {
      owner = register - @stack.first_home
      origin(@instructions[old @count..@count], register)
        == if 0 <= owner < slot { (old @stack.slots)[owner] } else { register }
    }

    (home, register) = (@stack.home(slot), @stack.slots[slot])
    @instructions[@count] = Instruction { op: :move, a: home, b: register, c: 0 }
    @offsets[@count] = offset
    @count += Int(register != home)
    @stack.slots[slot] = home
  }
}

// Gets ready for the step after a special stop.
inline fn Emitter.enter(edit self, step: Size) fails Declined {
  proved require @has_arrived(step)
  claim never panics
  claim @keeps_sizes(old self) and @marks.size == old @marks.size
  claim if succeeds { @is_at(step) }

  proof label_is_shown(self, step, step)
  if not @stack.is_tidy { @stack.check_tidiness() }
  if @routes.ways_in[step] != 0 { @enter_label(step) }
  @marks[step] = Mark { address: u32(@count), depth: @stack.depth }
  prove not @chart.is_fallen_into(step)
    or settles(@chart.setting, @view().draft, (old self).view().point(step), @view().point(step))
  proof label_is_done(@chart, (old self).view(), @view(), step)
}

inline fn Emitter.enter_label(edit self, label: Size) fails Declined {
  proved require @has_arrived(label) and @chart.way(label) != 0
  claim never panics
  claim @keeps_sizes(old self)
  claim if succeeds {
    @is_working()
      and @stack.depth <= min(@stack.deepest, max_depth + 1)
      and (@chart.is_lone(label) or is_settled(@chart, @stack.registers()))
      and if @chart.is_fallen_into(label) {
        @has_made_copies(old self, @chart.offset(label - 1))
      } else {
        @view().draft == (old self).view().draft
          and (@view().saved_at(label) is none or @view().saved_at(label) == @stack.registers())
      }
  }

  proof label_is_shown(self, label, label)
  if falls_through[@scanner.opcodes[label - 1]] == 1 {
    if not @stack.is_tidy { fail Declined {} }
    @settle(@scanner.offsets[label - 1])
  } else if @routes.ways_in[label] & has_snapshot != 0 {
    spec slots = @view().saved_at(label) else []
    snapshot = @snapshots[@marks[label].address..]
    @stack.depth = u8(snapshot[0])
    for slot in 0..@stack.depth { @stack.slots[slot] = snapshot[1 + slot] }
    prove @stack.registers() == slots
  } else if @routes.ways_in[label] & from_before != 0 {
    @stack.depth = 0
  } else {
    // Only later jumps lead here. If it's a loop's body, its depth is that of the jump before it,
    // and if that guess is wrong, those jumps won't match it.
    for slot in 0..@stack.depth { @stack.slots[slot] = @stack.home(slot) }
  }
}

// Gives each jump its address. Returns false if its depth isn't its label's.
fn Emitter.link_jumps(edit self, targets: ProofOnly<[u32]>) -> Bool {
  spec chart = old @chart
  spec view = (old self).view()
  proved require view.has_linked_arms(targets)
  proved require @is_at(chart.size())
    and @routes.lists_live_jumps(chart.setting.steps, chart.opcodes)
  claim never panics
  claim terminates
  claim @instructions.size == old @instructions.size
  claim if result { has_trail(chart.setting, Draft { ..@view().draft, targets }) }

  proof jumps_are_apart(chart, view, @routes.jumps_taken())
  for done, jump in @routes.jumps_taken() {
    invariant every place, other in @routes.jumps_taken() {
      if place < done {
        view.is_linked(chart, @view().draft.instructions, other.step)
      } else {
        @instructions[view.address_of(other.step)]
          == (old @instructions)[view.address_of(other.step)]
      }
    }

    // The copies for a label that follows a branch come between the two.
    var address: Int = @marks[Int(jump.step) + 1].address - 1
    while @instructions[address].op is :move {
      invariant view.address_of(jump.step) <= address < @marks[jump.step + 1].address
      decreases address

      address -= 1
    }

    edit instruction = @instructions[address]
    if instruction.a != Int(@stack.first_home) + @marks[jump.target].depth { return false }
    instruction.a = @marks[jump.target].address
  }

  proof linking_completes_trail(chart, view, Draft { ..@view().draft, targets })
  true
}

// Returns the address of each arm, unless its switch's depth isn't its own.
inline fn Emitter.link_arms(self) -> List<u32>? {
  proved require are_steps(@arms, @chart) and @chart.size() <= @marks.size
  claim never panics
  claim if result is some(targets) { @view().has_linked_arms(targets) }

  if @arms.any(arm => arm.depth != @marks[arm.step].depth) { return none }
  @arms.map(arm => @marks[arm.step].address)
}

fn Emitter.name_spare(edit self, register: u32) {
  proved require @count <= @instructions.size and @argument_count <= @arguments.size
  claim never panics
  claim @instructions.size == old @instructions.size and @arguments.size == old @arguments.size
  claim every address in 0..@count {
    is_renamed_instruction((old @instructions)[address], @instructions[address], spare, register)
  }

  claim every position in 0..@argument_count {
    @arguments[position]
      == if (old @arguments)[position] == spare { register } else { (old @arguments)[position] }
  }

  for edit instruction in @instructions[..@count] {
    if instruction.a == spare { instruction.a = register }
    if instruction.b == spare and instruction.op is not :call { instruction.b = register }
    if instruction.c == spare { instruction.c = register }
  }

  for edit argument in @arguments[..@argument_count] {
    if argument == spare { argument = register }
  }
}
