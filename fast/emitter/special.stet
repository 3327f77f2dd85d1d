// The special stops, one at a time. jumps.stet has those that jump or switch.
part of emitter

inline fn Emitter.emit_special(
  edit self,
  functions: [StackFunction],
  base: Size,
  lane: Size,
  waiting: Lane,
  has_switches: Bool,
) fails Declined {
  proved require @is_at(base + waiting) and @chart.setting.functions == functions
  proved require @has_plan(base)
  proved require @chart.can_reach_stop(base, waiting, lane)
    and @count + max_emitted <= @instructions.size
  claim never panics
  claim @keeps_sizes(old self)
  claim if succeeds { @is_at(@chart.end(base + lane)) and @has_plan(base) }
  claim if succeeds {
    (@plan.takes_next[lane] != 0) == @chart.takes_next(base + lane)
  }

  @stack.slots[@stack.depth..][..max_pushes].copy_from(@plan.operands[waiting..][..max_pushes])
  @stack.deepest = max(@stack.deepest, @stack.depth + u8(lane - waiting))
  proof pushes_are_taken(old self, self, base, waiting, lane)
  @stack.depth += u8(lane - waiting)
  if @stack.depth > max_depth { fail Declined {} }

  step = base + lane
  last = step + Int(@plan.takes_next[lane] != 0)
  if @plan.pops[lane] == varies {
    @call(functions, step, last)
  } else if @stack.depth < @plan.pops[lane] {
    fail Declined {}
  } else if @plan.op(lane).shape is :jump | :branch | :compare {
    @jump(@plan.op(lane), @plan.pops[lane], last, base, proof_only(step))
  } else if @plan.op(lane) is :switch {
    if not has_switches { fail Declined {} }
    @switch(step, base)
  } else {
    @emit_other(step, last, @plan.op(lane))
  }

  @enter(last + 1)
}

inline fn Emitter.emit_other(edit self, step: Size, last: Size, op: RegisterOp) fails Declined {
  proved require @is_before(step)
    and last + 1 == @chart.end(step)
    and op == @chart.register_op(step)
  proved require op.shape is not (:jump | :branch | :compare | :call | :switch)
    and (@chart.op(step)?.pops else 0) <= @stack.depth
  claim never panics
  claim @keeps_sizes(old self)
  claim if succeeds { @is_after(step) }

  prove @chart.is_step_shown(@scanner, step)
  proof if @chart.op(step) is none { dead_step_is_done(@chart, @view(), step) }
  original = StackOp.all.get(@scanner.opcodes[step]) else return  // It's dead.
  match original {
    :push8 | :push32 | :push64 | :get | :drop | :dup | :over | :swap | :rot =>
      @absorb(original, step)
    :set => @assign(step)
    :store | :ret | :trap => @consume(op, step)
    else => @compute(op, original.pops, step, last)
  }
}

inline fn Emitter.absorb(edit self, op: StackOp, step: Size) {
  proved require @is_before(step)
    and @chart.op(step) == op
    and counterpart(op) is none
    and op.pops <= @stack.depth
  claim never panics
  claim @is_after(step)

  proof step_is_shown(self, step)
  match op {
    :drop => _ = @stack.pop()
    :dup => @stack.push(@stack.slots[@stack.depth - 1])
    :over => @stack.push(@stack.slots[@stack.depth - 2])
    :swap | :rot => {
      @stack.slots[@stack.depth - op.pops..@stack.depth].rotate_left(1)
      @stack.is_tidy = false
    }
    else => @stack.push(@scanner.operands[step])
  }

  prove absorbs(@chart.setting, (old self).view().point(step), @view().point(step + 1))
  proof plain_stop_is_done(@chart, (old self).view(), @view(), step, @stack.registers())
}

// This is for an instruction that has no result, and doesn't jump.
inline fn Emitter.consume(edit self, op: RegisterOp, step: Size) {
  proved require @is_before(step) and op == @chart.register_op(step) and op is :store | :ret | :trap
  proved require (@chart.op(step)?.pops else 0) <= @stack.depth
  claim never panics
  claim @keeps_sizes(old self) and @is_after(step)

  proof step_is_shown(self, step)
  c = if op is :store { @stack.pop() } else { 0 }
  b = if op is :trap { 0 } else { @stack.pop() }
  @add(Instruction { op, a: 0, b, c }, @scanner.offsets[step])
  spec left = @stack.registers()
  if op is not :store { @stack.depth = 0 }
  prove performs(@chart.setting, @view().draft, (old self).view().point(step), Point {
    step: step + 1,
    address: @count,
    slots: left,
  })

  proof plain_stop_is_done(@chart, (old self).view(), @view(), step, left)
}

inline fn Emitter.compute(edit self, op: RegisterOp, pops: u8, step: Size, last: Size)
    fails Declined {
  proved require @is_before(step)
    and last + 1 == @chart.end(step)
    and op == @chart.register_op(step)
  proved require @chart.has_result(step)
    and op.shape is :unary | :binary
    and @chart.op(step)?.pops == pops
    and pops <= @stack.depth
  claim never panics
  claim @keeps_sizes(old self)
  claim if succeeds { @is_after(step) }

  proof step_is_shown(self, step)
  local = @prepare_local(step, pops)
  spec saved = self
  c = if pops == 2 { @stack.pop() } else { 0 }
  b = @stack.pop()
  @add(Instruction { op, a: @push_result(local), b, c }, @scanner.offsets[step])
  proof saving_then_working(old self, saved, self, step, @chart.assignment_after(step))
  spec computed = @stack.registers()
  @stack.depth -= u8(last - step)
  proof plain_stop_is_done(@chart, (old self).view(), @view(), step, computed)
}

inline fn Emitter.assign(edit self, step: Size) fails Declined {
  proved require @is_before(step) and @chart.op(step) == :set and @stack.depth > 0
  claim never panics
  claim @keeps_sizes(old self)
  claim if succeeds { @is_after(step) }

  proof step_is_shown(self, step)
  local = @scanner.operands[step]
  if @stack.slots[@stack.depth - 1] == local {
    _ = @stack.pop()
    prove absorbs(@chart.setting, (old self).view().point(step), @view().point(step + 1))
  } else {
    @vacate(step, 1)
    spec saved = self
    @add(Instruction { op: :move, a: local, b: @stack.pop(), c: 0 }, @scanner.offsets[step])
    proof saving_then_working(old self, saved, self, step, step)
  }

  proof plain_stop_is_done(@chart, (old self).view(), @view(), step, @stack.registers())
}

// If a slot below the operands remembers the local that a `set` overwrites, this saves it.
inline fn Emitter.vacate(edit self, set: Size, operand_count: Size) fails Declined {
  proved require @is_working()
    and @chart.op(set) == :set
    and operand_count <= @stack.depth
    and @count < @instructions.size
  claim never panics
  claim @keeps_sizes(old self)
  claim if succeeds { @has_saved(old self, set, operand_count) }

  local = @scanner.operands[set]
  lowest = @stack.slots[..@stack.depth - operand_count].find(local) else return
  temporary = @stack.free_temporary(lowest) else fail Declined {}
  for edit register in @stack.slots[lowest..@stack.depth] {
    register = if register == local { temporary } else { register }
  }

  @add(Instruction { op: :move, a: temporary, b: local, c: 0 }, @scanner.offsets[set])
}

inline fn Emitter.is_plain(self, step: Size, op: StackOp) -> Bool {
  @scanner.opcodes[step] == opcode(op) and @routes.ways_in[step] == 0
}

// Returns the local that a step's result goes straight to, once it's safe to overwrite.
inline fn Emitter.prepare_local(edit self, step: Size, operand_count: Size) -> u32? fails Declined {
  proved require @is_before(step) and operand_count <= @stack.depth
  spec assignment = old @chart.assignment_after(step)
  claim never panics
  claim @keeps_sizes(old self)
  claim if succeeds { @has_saved(old self, assignment, operand_count) }
  claim if succeeds {
    if assignment is some(set) {
      result is some(local) and local == @chart.operand(set)
    } else {
      result is none
    }
  }

  set = if @is_plain(step + 1, :dup) { step + 2 } else { step + 1 }
  if not @is_plain(set, :set) { return none }
  @vacate(set, operand_count)
  @scanner.operands[set]
}

inline fn Emitter.push_result(edit self, local: u32?) -> u32 fails Declined {
  register = local else (@stack.free_temporary(@stack.depth) else fail Declined {})
  @stack.push(register)
  register
}

inline fn Emitter.call(edit self, functions: [StackFunction], step: Size, last: Size)
    fails Declined {
  proved require @is_before(step)
    and last + 1 == @chart.end(step)
    and @chart.op(step) == :call
    and @chart.setting.functions == functions
  claim never panics
  claim @keeps_sizes(old self)
  claim if succeeds { @is_after(step) }

  proof step_is_shown(self, step)
  callee = @scanner.operands[step]
  count = (functions.get(callee) else fail Declined {}).parameter_count
  if count > @stack.depth { fail Declined {} }
  local = @prepare_local(step, count)
  spec saved = self
  @stack.depth -= count
  start = @list_arguments(count)
  a = @push_result(local)
  @add(Instruction { op: :call, a, b: callee, c: start }, @scanner.offsets[step])
  proof saving_then_working(old self, saved, self, step, @chart.assignment_after(step))
  spec computed = @stack.registers()
  @stack.depth -= u8(last - step)
  proof plain_stop_is_done(@chart, (old self).view(), @view(), step, computed)
}

// Lists the registers that have just been popped, and returns their position.
inline fn Emitter.list_arguments(edit self, count: u8) -> u32 {
  proved require @stack.depth + count <= max_depth
    and @argument_count <= min(@arguments.size, 7 * max_code_size)
  claim never panics
  claim result == old @argument_count
    and @argument_count == result + 1 + count <= @arguments.size
    and @arguments[result] == count
  claim every position in 0..result { @arguments[position] == (old @arguments)[position] }
  claim every place in 0..count {
    @arguments[result + 1 + place] == @stack.slots[@stack.depth + place]
  }

  start = @argument_count
  if start + 1 + max_depth > @arguments.size { @arguments.grow_to(start + growth, 0) }
  @arguments[start] = count
  @arguments[start + 1..][..usual_arguments].copy_from(
    @stack.slots[@stack.depth..][..usual_arguments]
  )
  if count > usual_arguments {
    @arguments[start + 1..][..count].copy_from(@stack.slots[@stack.depth..][..count])
  }

  @argument_count += 1 + count
  u32(start)
}
