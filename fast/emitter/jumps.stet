// Jumps and switches that are special stops. A switch always is one.
part of emitter

// The stack's depth is checked against the label's once every label has one. `first` is the
// comparison's step, if there's one.
inline fn Emitter.jump(
  edit self,
  op: RegisterOp,
  pops: u8,
  step: Size,
  base: Size,
  first: ProofOnly<Int>,
) fails Declined {
  proved require @is_before(first)
    and step + 1 == @chart.end(first)
    and op == @chart.register_op(first)
  proved require @has_plan(base) and base <= first and op.shape is :jump | :branch | :compare
  proved require @chart.op(first)?.pops == pops and pops <= @stack.depth
  claim never panics
  claim @keeps_sizes(old self)
  claim if succeeds { @is_after(first) and @has_plan(base) }

  // Without this step the search is too long for an importer, which doesn't get proofs/found/.
  proof stop_ends_in_jump(@chart, first)
  proof step_is_shown(self, step)
  prove @chart.jumps(step) and pops <= 2
  @stack.depth -= pops
  b = if pops >= 1 { @stack.slots[@stack.depth] } else { 0 }
  c = if pops == 2 { @stack.slots[@stack.depth + 1] } else { 0 }
  spec popped = self
  target = @scanner.step_at(@scanner.operands[step]) else panic("it was checked")
  proof snapshots_stay(@chart, (old self).view(), @view(), first + 1, step + 1)
  @carry_stack([target], step, base)
  spec noted = self
  @add(Instruction { op, a: @stack.home(@stack.depth), b, c }, @scanner.offsets[step])
  spec carried = @stack.registers()
  if op is :jump and @routes.ways_in[step + 1] == 0 { @stack.depth = 0 }
  proof copying_then_jumping(old self, popped, noted, @view().draft, first)
  proof snapshots_stay(@chart, noted.view(), @view(), step + 1, step + 1)
  proof stop_is_done(@chart, (old self).view(), @view(), first, carried)
}

// As with a jump, the depth is checked against each arm's once they all have one.
inline fn Emitter.switch(edit self, step: Size, base: Size) fails Declined {
  proved require @is_before(step) and @chart.op(step) == :switch and @stack.depth > 0
  proved require @has_plan(base) and base <= step
  claim never panics
  claim @keeps_sizes(old self)
  claim if succeeds { @is_after(step) and @has_plan(base) }

  proof step_is_shown(self, step)
  proof step_is_sound(@chart, step)
  arms = @scanner.arms_of(step, proof_only(@chart.setting.code), proof_only(@chart.setting.steps))

  b = @stack.pop()
  spec popped = self
  @carry_stack(arms, step, base)
  spec (noted, carried) = (self, @stack.registers())
  @add(
    Instruction { op: :switch, a: @scanner.operands[step], b, c: u32(@arms.size) },
    @scanner.offsets[step],
  )
  @list_arms(arms)
  @stack.depth = 0
  proof copying_then_jumping(old self, popped, noted, @view().draft, step)
  proof snapshots_stay(@chart, noted.view(), @view(), step + 1, step + 1)
  proof switch_is_done(@chart, (old self).view(), @view(), step, carried)
}

inline fn Emitter.list_arms(edit self, arms: [u32]) {
  spec start = old @arms.size
  proved require @arms.size + arms.size <= 2 * max_code_size
  claim never panics
  claim @arms.size == start + arms.size and every place, arm in old @arms { @arms[place] == arm }
  claim every place, step in arms { @arms[start + place] == Arm { step, depth: @stack.depth } }

  for step in arms { @arms.push(Arm { step, depth: @stack.depth }) }
}

// Gets what's left on the stack ready for the targets of the jump or switch at this step. It's
// settled once if any of them is a join, and saved for those that will have to restore it.
inline fn Emitter.carry_stack(edit self, targets: [u32], step: Size, base: Size) fails Declined {
  proved require @is_working() and @view().keeps_snapshots(@chart, step + 1)
  proved require @has_plan(base) and base <= step and @chart.op(step) is not none
  proved require @snapshots.size <= 9 * max_code_size and targets.size <= max_entries + 1
  proved require @stack.depth <= max_depth and @count + @stack.depth <= @instructions.size
  proved require every target in targets { target < @chart.size() and @chart.way(target) != 0 }
  claim never panics
  claim @keeps_sizes(old self)
  claim if succeeds { @has_carried(old self, targets, step) and @has_plan(base) }

  proof step_is_shown(self, step)
  if @stack.depth == 0 { return }
  if not @stack.is_tidy { fail Declined {} }
  if targets.any(target => @is_join(target)) { @settle(@scanner.offsets[step]) }
  proof snapshots_stay(@chart, (old self).view(), @view(), step + 1, step + 1)
  @save_snapshots(targets, step, base)
}
