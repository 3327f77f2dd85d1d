// What the emitter's methods need and do.
part of emitter

// Whatever the function before left behind, this is all that the next relies on.
pub spec fn Emitter.is_ready(self) -> Bool {
  @scanner.is_ready() and @pool.is_ready() and @routes.is_ready() and @has_lists()
}

spec fn Emitter.has_lists(self) -> Bool {
  @instructions.size == @offsets.size <= 36 * max_code_size
}

spec fn Emitter.keeps_sizes(self, before: Emitter) -> Bool {
  @instructions.size == before.instructions.size
    and @offsets.size == before.offsets.size
    and @routes.ways_in.size == before.routes.ways_in.size
}

spec fn no_chart() -> Chart {
  Chart {
    setting: Setting { functions: [], code: [], steps: [], local_count: 0, first_temporary: 0 },
    opcodes: [],
    ways: [],
  }
}

spec fn nothing_saved() -> List<Int>? { none }

spec fn Emitter.view(self) -> View {
  View {
    draft: Draft {
      instructions: @instructions[..min(@count, @instructions.size)],
      offsets: @offsets[..min(@count, @offsets.size)],
      arguments: @arguments[..min(@argument_count, @arguments.size)],
      register_count: @stack.frame_size(),
      spare: if @stack.uses_spare { spare } else { -1 },
    },
    slots: @stack.registers(),
    marks: @marks,
    ways_in: @routes.ways_in,
    snapshots: @snapshots,
    saved: @saved,
    arms: @arms,
  }
}

// The routine loop keeps these three in variables of its own.
spec fn Emitter.with_counts(self, count: Size, depth: Int, deepest: Int) -> Emitter {
  require 0 <= depth < 256 and 0 <= deepest < 256

  Emitter { ..self, count, stack: ShortStack { ..@stack, depth: u8(depth), deepest: u8(deepest) } }
}

spec fn Emitter.has_chart(self) -> Bool {
  @chart.is_sound()
    and @chart.is_shown_by(@scanner)
    and @stack.first_home == @chart.setting.first_temporary
    and @chart.size() + 2 * lanes <= @routes.ways_in.size
    and @has_lists()
}

spec fn Emitter.is_working(self) -> Bool {
  @has_chart()
    and @stack.is_sound()
    and @count <= @instructions.size
    and @argument_count <= @arguments.size
}

// The stop before a label that has a snapshot is special.
//
// Don't put this in one `proved require` with `is_at` or `is_before`. An importer then can't show
// that the clause returns, and so can't say `must not panic`.
spec fn Emitter.has_plan(self, base: Int) -> Bool {
  @plan.describes_row(@chart, base) and base + lanes + 2 <= @marks.size and every lane in 0..lanes {
    base + lane >= @chart.size()
      or @view().saved_at(base + lane + 1) is none
      or @plan.limits[lane] == 0
  }
}

// The steps before this one are done, and it's been entered.
spec fn Emitter.is_at(self, index: Int) -> Bool {
  @is_working()
    and @view().is_at(@chart, index, index + 1)
    and @stack.depth <= max_depth + 1
    and (@stack.depth <= @stack.deepest or @chart.pushes(index - 1))
}

// It's a special stop, whose pushes have been taken.
spec fn Emitter.is_before(self, index: Int) -> Bool {
  @is_working()
    and @view().is_at(@chart, index, index + 1)
    and @stack.depth <= min(@stack.deepest, max_depth)
    and @count + max_emitted <= @instructions.size
    and @chart.end(index) <= @chart.size()
    and index + 2 < @marks.size
}

spec fn Emitter.is_after(self, index: Int) -> Bool { @has_arrived(@chart.end(index)) }

// The steps before this one are done, and it has yet to be entered.
spec fn Emitter.has_arrived(self, index: Int) -> Bool {
  @is_working()
    and @view().is_at(@chart, index, index)
    and @stack.depth <= min(@stack.deepest, max_depth + 1)
    and @count + @stack.depth <= @instructions.size
    and 0 < index < @marks.size
}

// A byte makes at most two instructions, and the 33 copies for a label that follows it.
spec fn View.is_at(self, chart: Chart, done: Int, entered: Int) -> Bool {
  bytes = bytes_before(chart.setting.steps, done)
  0 <= done <= chart.size()
    and @has_walked(chart, done, entered)
    and @keeps_snapshots(chart, entered)
    and chart.has_callees(done)
    and bytes <= max_code_size
    and @count() + (if entered == done { max_depth + 1 } else { 0 }) <= 35 * bytes
    and @draft.arguments.size <= 7 * bytes
    and @snapshots.size <= 9 * bytes
    and 4 * @arms.size <= bytes
    and are_steps(@arms, chart)
    and entered <= @marks.size
}

spec fn are_steps(arms: [Arm], chart: Chart) -> Bool {
  opaque

  every arm in arms { arm.step < chart.size() }
}

spec fn View.keeps_snapshots(self, chart: Chart, entered: Int) -> Bool {
  opaque

  @saved.size == chart.size() + 2 and every label, stack in @saved {
    @ways_in.get(label) is some(ways)
      and if stack is some(slots) {
        ways == chart.way(label) + has_snapshot
          and chart.way(label) != 0
          and not chart.is_fallen_into(label)
          and (label < entered or @has_snapshot(chart, label, slots))
      } else {
        ways == chart.way(label)
      }
  }
}

spec fn View.has_snapshot(self, chart: Chart, label: Int, slots: [Int]) -> Bool {
  opaque

  start = @marks.get(label)?.address else return false
  first_home = chart.setting.first_temporary
  start + slots.size < @snapshots.size
    and @snapshots[start] == slots.size <= min(max_depth, @draft.register_count - first_home)
    and (every slot, register in slots { register == @snapshots[start + 1 + slot] })
    and are_tidy(slots, first_home)
    and (chart.is_lone(label) or is_settled(chart, slots))
}

// Only the marks of steps that have been entered have changed.
spec fn View.has_same_snapshots(self, before: View, entered: Int) -> Bool {
  @ways_in == before.ways_in
    and @snapshots == before.snapshots
    and @saved == before.saved
    and @draft.register_count >= before.draft.register_count
    and @marks.size >= before.marks.size
    and every label, mark in before.marks { label < entered or @marks[label] == mark }
}

proof fn snapshots_stay(chart: Chart, before: View, now: View, earlier: Int, entered: Int) {
  require before.keeps_snapshots(chart, earlier),
    earlier <= entered,
    now.has_same_snapshots(before, entered)
  claim now.keeps_snapshots(chart, entered)
}

proof fn step_is_shown(emitter: Emitter, index: Int) {
  spec chart = emitter.chart

  require emitter.has_chart(), 0 <= index < chart.size()

  claim chart.is_step_shown(emitter.scanner, index) and chart.is_in_place(index)
  claim if chart.jumps(index) {
    target = chart.operand(index)
    target < chart.size()
      and chart.way(target) != 0
      and (chart.way(target) != from_before or target > index)
  }
}

proof fn label_is_shown(emitter: Emitter, label: Int, entered: Int) {
  spec chart = emitter.chart
  spec view = emitter.view()

  require emitter.has_chart(), view.keeps_snapshots(chart, entered), 0 <= label <= chart.size()

  claim label == 0
    or (emitter.scanner.opcodes[label - 1] < lanes
      and (falls_through[emitter.scanner.opcodes[label - 1]] == 1) == chart.is_fallen_into(label))
  claim label == 0
    or not chart.is_fallen_into(label)
    or emitter.scanner.offsets[label - 1] == chart.offset(label - 1)
  claim chart.way(label) < has_snapshot
    and (chart.way(label) == 0 or is_label(chart.setting.code, chart.setting.steps, label))
  claim view.saved.size == chart.size() + 2
    and if view.saved_at(label) is some(slots) {
      emitter.routes.ways_in[label] == chart.way(label) + has_snapshot
        and chart.way(label) != 0
        and not chart.is_fallen_into(label)
        and (label < entered or view.has_snapshot(chart, label, slots))
    } else {
      emitter.routes.ways_in[label] == chart.way(label)
    }
}

proof fn emitter_starts(chart: Chart, view: View) {
  require chart.is_sound(),
    view.count() == 0,
    view.draft.offsets.is_empty(),
    view.slots.is_empty(),
    view.marks.first() == Mark {}
  require view.draft.arguments.is_empty(),
    view.snapshots.is_empty(),
    view.arms.is_empty(),
    view.ways_in == chart.ways
  require view.saved.size == chart.size() + 2, every stack in view.saved { stack is none }
  claim view.is_at(chart, 0, 1)

  walk_starts(chart, view)
}

// There's only more room for marks and registers.
proof fn view_stays(chart: Chart, before: View, now: View, index: Int) {
  require before.is_at(chart, index, index + 1),
    now.has_same_snapshots(before, 0),
    now.slots == before.slots,
    now.arms == before.arms
  require now.draft == Draft { ..before.draft, register_count: now.draft.register_count },
    now.draft.offsets.size == now.count()
  claim now.is_at(chart, index, index + 1)

  walk_stays(chart, before, now, index)
}

// The pushes' registers have been copied in above the depth.
proof fn pushes_are_taken(before: Emitter, now: Emitter, base: Int, waiting: Int, lane: Int) {
  spec chart = before.chart
  spec depth = before.stack.depth
  spec top = depth + lane - waiting

  require before.is_at(base + waiting),
    before.plan.describes_row(chart, base),
    chart.can_reach_stop(base, waiting, lane)
  require base + lanes <= before.marks.size
  require identical(now, Emitter {
    ..before,
    stack: ShortStack { ..before.stack, slots: now.stack.slots, deepest: now.stack.deepest },
  })

  require now.stack.deepest == max(before.stack.deepest, top)
  require every slot in 0..top + 1 {
    now.stack.slots[slot]
      == if slot < depth {
        before.stack.slots[slot]
      } else {
        before.plan.operands[waiting + slot - depth]
      }
  }

  spec pushed = now.with_counts(now.count, top, now.stack.deepest)
  claim now.is_at(base + waiting)
    and pushed.is_working()
    and pushed.view().is_at(chart, base + lane, base + lane + 1)

  (from, to) = (base + waiting, base + lane)
  prove now.stack.registers() == before.stack.registers()
  view_stays(chart, before.view(), now.view(), from)
  prove every slot in depth..top {
    now.stack.slots[slot] == chart.operand(from + slot - depth)
      and now.stack.slots[slot] < chart.setting.first_temporary
  } by {
    step_is_sound(chart, from + slot - depth)
  }

  pushes_are_walked(chart, now.view(), pushed.stack.registers(), from, to)
  prove pushed.view() == View { ..now.view(), slots: pushed.stack.registers() }
  snapshots_stay(chart, now.view(), pushed.view(), from + 1, to + 1)
  bytes_rise(chart, from, to)
}

proof fn bytes_rise(chart: Chart, earlier: Int, later: Int) {
  require chart.is_sound(), 0 <= earlier <= later <= chart.size()
  decreases later
  claim bytes_before(chart.setting.steps, earlier) + later - earlier
    <= bytes_before(chart.setting.steps, later)
    <= max_code_size

  if earlier < later { bytes_rise(chart, earlier, later - 1) }
}

// A stop has added no more than its bytes pay for.
spec fn View.has_paid(self, chart: Chart, before: View, index: Int) -> Bool {
  jumps = chart.jumps(chart.end(index) - 1)
  calls = chart.op(index) == :call
  @count() <= before.count() + (if jumps { max_depth + 1 } else { 2 })
    and @draft.arguments.size
      <= before.draft.arguments.size + (if calls { max_depth + 1 } else { 0 })
    and @snapshots.size <= before.snapshots.size + (if jumps { max_depth + 1 } else { 0 })
    and (not calls or chart.operand(index) < chart.setting.functions.size)
}

proof fn stop_is_done(chart: Chart, before: View, now: View, index: Int, slots: [Int]) {
  require chart.is_sound(),
    before.is_at(chart, index, index + 1),
    now.has_stopped(chart, before, index, slots)
  require now.keeps_snapshots(chart, chart.end(index)), now.has_paid(chart, before, index)
  claim now.is_at(chart, chart.end(index), chart.end(index))

  stop_is_walked(chart, before, now, index, slots)
  step_is_sound(chart, index)
}

// It took no snapshot.
proof fn plain_stop_is_done(chart: Chart, before: View, now: View, index: Int, slots: [Int]) {
  require chart.is_sound(),
    before.is_at(chart, index, index + 1),
    now.has_stopped(chart, before, index, slots)
  require now.has_same_snapshots(before, 0), now.has_paid(chart, before, index)
  claim now.is_at(chart, chart.end(index), chart.end(index))

  stop_is_done(chart, before, now, index, slots)
}

proof fn switch_is_done(chart: Chart, before: View, now: View, index: Int, slots: [Int]) {
  require chart.is_sound(),
    before.is_at(chart, index, index + 1),
    now.has_fanned_out(chart, before, index, slots)
  require now.keeps_snapshots(chart, index + 1), now.count() <= before.count() + max_depth + 1
  require now.draft.arguments.size == before.draft.arguments.size
  require now.snapshots.size <= before.snapshots.size + (max_depth + 1) * chart.arms(index).size
  claim now.is_at(chart, index + 1, index + 1)

  switch_is_walked(chart, before, now, index, slots)
  step_is_sound(chart, index)
}

// The step is a label, and may be brought these slots.
spec fn can_save(chart: Chart, slots: [Int], label: Int) -> Bool {
  0 <= label < chart.size()
    and chart.way(label) != 0
    and (chart.is_lone(label) or is_settled(chart, slots))
}

// The first few of a step's targets have their snapshots, if they need them.
spec fn Emitter.has_saved_for(
  self,
  before: Emitter,
  targets: [u32],
  count: Int,
  step: Int,
) -> Bool {
  @keeps_sizes(before)
    and @view().keeps_snapshots(@chart, step + 1)
    and @snapshots.size <= before.snapshots.size + (max_depth + 1) * count
    and @marks.size >= before.marks.size
    and (every label, mark in before.marks { label > step or @marks[label] == mark })
    and @saved.size == before.saved.size
    and every label, stack in before.saved {
      if is_among(targets, count, label) and label > step and not @chart.is_fallen_into(label) {
        @saved[label] == @stack.registers()
      } else {
        @saved[label] == stack
      }
    }
}

// Each of the step's targets can be brought the stack, and has a snapshot of it if it needs one.
spec fn Emitter.has_carried(self, before: Emitter, targets: [u32], step: Int) -> Bool {
  @has_made_copies(before, @chart.offset(step))
    and @has_saved_for(before, targets, if @stack.depth == 0 { 0 } else { targets.size }, step)
    and every target in targets { can_save(@chart, @stack.registers(), target) }
}

proof fn dead_step_is_done(chart: Chart, view: View, index: Int) {
  require chart.is_sound(),
    view.is_at(chart, index, index + 1),
    index < chart.size(),
    chart.op(index) is none
  claim view.is_at(chart, index + 1, index + 1)

  dead_step_is_walked(chart, view, index)
}

proof fn label_is_done(chart: Chart, before: View, now: View, index: Int) {
  require before.is_at(chart, index, index),
    now.has_entered(chart, before, index),
    now.has_same_snapshots(before, index + 1)
  require now.count() <= before.count() + max_depth + 1,
    now.draft.arguments.size == before.draft.arguments.size
  claim now.is_at(chart, index, index + 1)

  label_is_walked(chart, before, now, index)
}

// Any instructions that have been added are copies with this offset.
spec fn Emitter.has_copies(self, before: Emitter, offset: Int) -> Bool {
  before.count
      <= @count
      <= min(
        min(@instructions.size, @offsets.size),
        min(before.instructions.size, before.offsets.size),
      )
    and (every address in 0..before.count {
      @instructions[address] == before.instructions[address]
        and @offsets[address] == before.offsets[address]
    })
    and every address in before.count..@count {
      is_copy(@chart.setting, @view().draft, @instructions[address]) and @offsets[address] == offset
    }
}

// The only change is that the local of this step's `set` may have been saved.
spec fn Emitter.has_saved(self, before: Emitter, set: Int?, operand_count: Int) -> Bool {
  if not (@is_working() and @has_copies(before, @chart.offset(set else 0))) { return false }
  local = @chart.operand(set else 0)
  @count <= before.count + Int(set is not none)
    and @stack.depth == before.stack.depth
    and (@stack.uses_spare or not before.stack.uses_spare)
    and (every slot in 0..@stack.depth {
      origin(@instructions[before.count..@count], @stack.slots[slot]) == before.stack.slots[slot]
    })
    and (@count == before.count or @instructions[before.count].b == local)
    and (set is none
      or (local < @stack.first_home and every slot in 0..@stack.depth {
        @stack.slots[slot] != local
          or (slot >= @stack.depth - operand_count and before.stack.slots[slot] == local)
      }))
}

// After any save, one instruction has popped its operands and written its result.
proof fn saving_then_working(before: Emitter, saved: Emitter, now: Emitter, index: Int, set: Int?) {
  spec chart = before.chart
  spec pops = chart.pops(index)
  spec kept = before.stack.depth - pops
  spec draft = now.view().draft

  require saved.chart == chart, saved.has_saved(before, set, pops), chart.op(index) is not none
  require set == if chart.op(index) == :set { index } else { chart.assignment_after(index) }
  require adds_to(saved.view().draft, draft),
    now.count == saved.count + 1,
    now.count <= min(now.instructions.size, now.offsets.size)

  spec step = chart.setting.steps[index]
  spec work = now.instructions[saved.count]

  require now.offsets[saved.count] == step.offset,
    counterpart(step.op) == work.op,
    work.op.shape is :unary | :binary | :call
  require is_well_formed(draft, work, step.operand, pops),
    kept >= 0,
    now.stack.depth == kept + step.op.pushes
  require every place in 0..pops {
    source_at(work, draft.arguments, place) == saved.stack.slots[kept + place]
  }

  require every slot in 0..now.stack.depth {
    if slot < kept {
      now.stack.slots[slot] == saved.stack.slots[slot] and now.stack.slots[slot] != work.a
    } else {
      now.stack.slots[slot] == work.a
    }
  }

  require is_register(draft, work.a)
  require if set is some(assignment) {
    work.a == chart.operand(assignment)
  } else {
    work.a >= chart.setting.first_temporary
  }

  require before.count <= before.instructions.size

  claim performs(chart.setting, draft, before.view().point(index), now.view().point(index + 1))
}

// The stack may have been settled, which overwrites no value that was on it, even above its depth.
spec fn Emitter.has_made_copies(self, before: Emitter, offset: Int) -> Bool {
  if not (@is_working() and @has_copies(before, offset)) { return false }
  copies = @instructions[before.count..@count]
  @count <= before.count + @stack.depth
    and @stack.depth == before.stack.depth
    and (every slot in 0..@stack.depth {
      origin(copies, @stack.slots[slot]) == before.stack.slots[slot]
    })
    and (@count == before.count
      or (before.stack.is_tidy and every register: u32 {
        owner = register - @stack.first_home
        origin(copies, register)
          == if 0 <= owner < @stack.depth { before.stack.slots[owner] } else { register }
      }))
}

proof fn copying_then_jumping(
  before: Emitter,
  popped: Emitter,
  settled: Emitter,
  draft: Draft,
  index: Int,
) {
  spec chart = before.chart
  spec end = chart.end(index)
  spec pops = chart.pops(index)
  spec kept = before.stack.depth - pops

  require before.is_working(),
    before.stack.depth <= before.stack.deepest,
    chart.op(index) is not none,
    chart.jumps(end - 1) or chart.op(index) == :switch,
    kept >= 0
  require identical(popped, before.with_counts(before.count, kept, before.stack.deepest))
  require settled.chart == chart, settled.has_made_copies(popped, chart.offset(end - 1))
  require settled.stack.deepest == before.stack.deepest,
    settled.stack.uses_spare == before.stack.uses_spare
  require adds_to(settled.view().draft, draft), draft.instructions.size == settled.count + 1
  require draft.offsets.get(settled.count) is some(offset) and offset == chart.offset(end - 1)

  spec work = draft.instructions[settled.count]

  require work.op == chart.register_op(index)
  require work.b == (if pops >= 1 { before.stack.slots[kept] } else { 0 })
  require if work.op is :switch {
    work.a == chart.operand(index)
  } else {
    work.c == if pops == 2 { before.stack.slots[kept + 1] } else { 0 }
  }

  claim performs(chart.setting, draft, before.view().point(index), Point {
    step: end,
    address: settled.count + 1,
    slots: settled.stack.registers(),
  })

  copies = settled.instructions[before.count..settled.count]
  prove draft.instructions[before.count..settled.count] == copies
  prove pops <= 2 and is_well_formed(draft, work, chart.operand(index), pops)
  prove every slot in kept..before.stack.depth {
    origin(copies, before.stack.slots[slot]) == before.stack.slots[slot]
  }
}

// A routine call has listed its arguments, and any other routine stop has done nothing yet.
spec fn Emitter.has_listed(self, pushed: Emitter, index: Int, below: Int) -> Bool {
  chart = pushed.chart
  pops = chart.pops(index)
  start = pushed.argument_count
  if not (0 <= below < chart.limit(index)
      and below == pushed.stack.depth - pops
      and pushed.view().saved_at(index + 1) is none) {
    return false
  }

  if chart.op(index) != :call { return identical(self, pushed) }
  stack = ShortStack { ..pushed.stack, slots: @stack.slots, deepest: @stack.deepest }
  identical(self, Emitter {
    ..pushed,
    stack,
    arguments: @arguments,
    argument_count: @argument_count,
  })
    and chart.operand(index) < chart.setting.functions.size
    and pops <= usual_arguments
    and @argument_count == start + 1 + pops <= @arguments.size
    and @arguments.size == pushed.arguments.size
    and (every position in 0..start { @arguments[position] == pushed.arguments[position] })
    and @arguments[start] == pops
    and (every place in 0..pops {
      @arguments[start + 1 + place] == pushed.stack.slots[below + place]
    })
    and (every slot in 0..below { @stack.slots[slot] == pushed.stack.slots[slot] })
    and @stack.slots[below] == chart.operand(index)
    and @stack.slots[below + 1] == start
    and @stack.deepest == max(pushed.stack.deepest, below + 1)
}

// The instruction that a routine stop writes, though it may not keep it.
spec fn Emitter.makes(self, index: Int, below: Int, work: Instruction) -> Bool {
  require 0 <= below < max_depth

  calls = @chart.op(index) == :call
  pops = @chart.pops(index)
  a = if @chart.homes(index) {
    @stack.first_home + below
  } else {
    @chart.operand(@chart.end(index) - 1)
  }

  b = if calls or @chart.settles(index) {
    @chart.operand(index)
  } else if pops >= 1 {
    @stack.slots[below]
  } else {
    0
  }

  c = if calls { @argument_count } else if pops >= 2 { @stack.slots[below + 1] } else { 0 }
  work.op == @chart.register_op(index)
    and (@chart.op(index) is none or (work.a == a and work.b == b and work.c == c))
}

spec fn is_kept(chart: Chart, index: Int, work: Instruction) -> Bool {
  work.op is not :move or ((chart.op(index) == :set or chart.settles(index)) and work.a != work.b)
}

proof fn mask_keeps_or_clears(word: u32, mask: u32) {
  claim if mask == 0 {
    word & mask == 0
  } else {
    mask != u32.max_value() or word & mask == word
  } by bits
}

proof fn masks_make_work(
  pushed: Emitter,
  listed: Emitter,
  base: Int,
  lane: Int,
  below: Int,
  work: Instruction,
) {
  spec plan = pushed.plan
  spec index = base + lane

  require 0 <= lane < lanes,
    0 <= index < pushed.chart.size(),
    plan.describes(pushed.chart, index, lane)
  require pushed.is_working(), pushed.stack.is_tidy, listed.has_listed(pushed, index, below)
  require pushed.stack.slots[pushed.stack.depth] == plan.operands[lane]
  require work.op == plan.op(lane), work.a == plan.a_bases[lane] + (u32(below) & plan.a_masks[lane])
  require work.b == listed.stack.slots[below] & plan.b_masks[lane],
    work.c == listed.stack.slots[below + 1] & plan.c_masks[lane]

  claim pushed.makes(index, below, work)
  claim ((work.a ^ work.b) >= plan.thresholds[lane]) == is_kept(pushed.chart, index, work)

  step_is_sound(pushed.chart, index)
  mask_keeps_or_clears(u32(below), plan.a_masks[lane])
  mask_keeps_or_clears(listed.stack.slots[below], plan.b_masks[lane])
  mask_keeps_or_clears(listed.stack.slots[below + 1], plan.c_masks[lane])
  prove ((work.a ^ work.b) == 0) == (work.a == work.b)
    and (work.a != 0 or work.a ^ work.b == work.b)
    and (work.b != 0 or work.a ^ work.b == work.a)
}

spec fn Emitter.has_done_routine(
  self,
  pushed: Emitter,
  listed: Emitter,
  index: Int,
  below: Int,
  work: Instruction,
) -> Bool {
  chart = pushed.chart
  end = chart.end(index)
  if not (pushed.is_working()
      and listed.has_listed(pushed, index, below)
      and pushed.count < pushed.instructions.size) {
    return false
  }

  stack = ShortStack { ..listed.stack, slots: @stack.slots, depth: @stack.depth }
  pushed.view().is_at(chart, index, index + 1)
    and pushed.stack.is_tidy
    and pushed.stack.depth <= pushed.stack.deepest
    and end <= chart.size()
    and index + 2 < pushed.marks.size
    and pushed.makes(index, below, work)
    and identical(self, Emitter {
      ..listed,
      stack,
      instructions: @instructions,
      offsets: @offsets,
      count: @count,
      marks: @marks,
    })
    and @keeps_sizes(pushed)
    and @count == pushed.count + Int(is_kept(chart, index, work))
    and (every address in 0..pushed.count {
      @instructions[address] == pushed.instructions[address]
        and @offsets[address] == pushed.offsets[address]
    })
    and @instructions[pushed.count] == work
    and (chart.op(index) is none
      or @offsets[pushed.count] == chart.offset(if chart.assigns(index) { index } else { end - 1 }))
    and @stack.depth
      == below + Int((chart.op(index)?.pushes else 0) > 0 and not chart.takes_next(index))
    and (every slot in 0..below { @stack.slots[slot] == pushed.stack.slots[slot] })
    and @stack.slots[below] == work.a
    and @marks.size == pushed.marks.size
    and (every label, mark in pushed.marks { label == end or @marks[label] == mark })
    and @marks[end].address == @count
    and @marks[end].depth == @stack.depth
}

proof fn routine_stop_is_done(
  pushed: Emitter,
  listed: Emitter,
  now: Emitter,
  index: Int,
  below: Int,
  work: Instruction,
) {
  require now.has_done_routine(pushed, listed, index, below, work)
  claim now.is_at(pushed.chart.end(index))

  (chart, before) = (pushed.chart, pushed.view())
  end = chart.end(index)
  routine_stop_keeps_stack(pushed, listed, now, index, below, work)
  arrived = if chart.op(index) is none {
    before
  } else if chart.pushes(index) {
    View {
      ..before,
      draft: Draft { ..before.draft, register_count: now.stack.frame_size() },
      slots: before.slots + [chart.operand(index)],
    }
  } else {
    View { ..now.view(), marks: before.marks }
  }

  if chart.op(index) is none {
    dead_step_is_done(chart, before, index)
  } else if not is_kept(chart, index, work) or chart.pushes(index) {
    prove absorbs(chart.setting, before.point(index), arrived.point(end))
    plain_stop_is_done(chart, before, arrived, index, arrived.slots)
  } else {
    routine_work_is_done(pushed, listed, now, index, below, work)
  }

  step_is_sound(chart, index)
  step_is_sound(chart, end)
  if chart.settles(index) {
    prove now.view().draft.instructions[before.count()..now.count] == [work]
  }

  prove not chart.is_fallen_into(end)
    or settles(chart.setting, now.view().draft, arrived.point(end), now.view().point(end))
  label_is_done(chart, arrived, now.view(), end)
}

proof fn routine_stop_keeps_stack(
  pushed: Emitter,
  listed: Emitter,
  now: Emitter,
  index: Int,
  below: Int,
  work: Instruction,
) {
  require now.has_done_routine(pushed, listed, index, below, work)
  claim now.is_working()
    and now.view().has_registers()
    and adds_to(pushed.view().draft, now.view().draft)
  claim now.stack.depth <= now.stack.deepest or pushed.chart.pushes(index)
}

proof fn routine_work_is_done(
  pushed: Emitter,
  listed: Emitter,
  now: Emitter,
  index: Int,
  below: Int,
  work: Instruction,
) {
  spec chart = pushed.chart
  spec arrived = View { ..now.view(), marks: pushed.marks }

  require now.has_done_routine(pushed, listed, index, below, work),
    is_kept(chart, index, work),
    not chart.pushes(index)

  claim arrived.is_at(chart, chart.end(index), chart.end(index))

  routine_stop_keeps_stack(pushed, listed, now, index, below, work)
  step_is_sound(chart, index)
  step_is_sound(chart, index + 1)
  slots = if chart.assigns(index) {
    arrived.slots + [chart.operand(index + 1)]
  } else {
    arrived.slots
  }

  to = Point {
    step: if chart.assigns(index) { index + 1 } else { chart.end(index) },
    address: now.count,
    slots,
  }

  prove arrived.draft.instructions[pushed.count..now.count - 1] == []
  prove is_well_formed(arrived.draft, work, chart.operand(index), chart.pops(index))
  prove every place in 0..chart.pops(index) {
    source_at(work, arrived.draft.arguments, place) == pushed.stack.slots[below + place]
  }

  prove performs(chart.setting, arrived.draft, pushed.view().point(index), to)
  plain_stop_is_done(chart, pushed.view(), arrived, index, slots)
}

proof fn jumps_are_apart(chart: Chart, view: View, jumps: [Jump]) {
  require chart.is_sound(),
    view.has_walked(chart, chart.size(), chart.size() + 1),
    are_live_jumps(jumps, chart.setting.steps, chart.opcodes)
  claim every jump in jumps {
    view.can_find(chart, jump.step) and jump.target == chart.operand(jump.step)
  } by {
    jumps_can_be_found(chart, view, jump.step)
  }

  claim every one in 0..jumps.size, other in 0..jumps.size {
    one == other or view.address_of(jumps[one].step) != view.address_of(jumps[other].step)
  }
}

// The steps as the plain translator would decode them, once the constants have their registers.
spec fn steps_of(scanner: Scanner) -> List<Step> {
  opaque

  claim result.size == scanner.step_count
  claim every index, step in result { step == step_of(scanner, index) }

  range_list(0, scanner.step_count).map(index => step_of(scanner, index))
}

spec fn step_of(scanner: Scanner, index: Int) -> Step {
  op = StackOp.all.get(scanner.opcodes.get(index) else 0) else :trap
  operand = scanner.operands.get(index) else 0
  Step {
    op,
    offset: scanner.offsets.get(index) else 0,
    operand: if is_jump(op) { u32.wrap(scanner.position_of(operand) else 0) } else { operand },
  }
}

// `pooled` is `scanned` with a register for each constant.
spec fn is_pooled(
  scanned: Scanner,
  pooled: Scanner,
  function: StackFunction,
  constants: [Int],
) -> Bool {
  scanned.has_split(function.code)
    and scanned.has_read(function)
    and scanned.has_tables(function.code)
    and pooled.has_same_split(scanned)
    and pooled.opcodes == scanned.opcodes
    and pooled.operands.size == scanned.operands.size
    and constants.size <= scanned.step_count
    and every step in 0..scanned.step_count + 1 {
      has_its_register(scanned, pooled.operands[step], step, function, constants)
    }
}

proof fn passes_show_steps(
  scanned: Scanner,
  pooled: Scanner,
  function: StackFunction,
  constants: [Int],
) {
  require is_pooled(scanned, pooled, function, constants)
  claim shows(pooled, steps_of(pooled)) and pooled.shows_arms(function.code, steps_of(pooled))
  claim every step in steps_of(pooled) { op_at(function.code, step.offset) == step.op }

  prove every index, step in steps_of(pooled) {
    op_at(function.code, scanned.offsets[index]) == step.op
      and scanned.opcodes[index] == Int(step.op)
      and has_its_register(scanned, pooled.operands[index], index, function, constants)
  } by {
    // Without this, the proof needs a long search.
    opcode_finds_its_op(op_at(function.code, scanned.offsets[index]) else :trap)
  }
}

proof fn opcode_finds_its_op(op: StackOp) { claim StackOp.all.get(Int(op)) == op }

proof fn passes_make_chart(
  scanned: Scanner,
  pooled: Scanner,
  marked: Scanner,
  function: StackFunction,
  constants: [Int],
  chart: Chart,
) {
  spec setting = chart.setting

  require is_pooled(scanned, pooled, function, constants),
    marked.has_same_split(pooled),
    function.parameter_count <= function.local_count
  require setting.code == function.code,
    setting.steps == steps_of(pooled),
    setting.first_temporary == function.local_count + constants.size
  require has_marked(pooled, marked, setting.steps, setting.functions.size),
    chart.opcodes == marked.opcodes
  require is_routed(setting.code, setting.steps, chart.opcodes, chart.ways)

  claim chart.is_sound() and chart.is_shown_by(marked)
  claim every index in 0..chart.size() { chart.is_in_place(index) }
  claim bytes_before(setting.steps, chart.size()) == function.code.size
  claim if chart.has_callees(chart.size()) {
    is_decoded(setting.functions, function, setting.steps, constants)
  }

  code = function.code
  passes_show_steps(scanned, pooled, function, constants)
  prove every index, step in setting.steps {
    step.offset == offset_of(code, index) and op_at(code, step.offset) == step.op
  }

  prove every step in setting.steps {
    if step.op is :switch {
      step.operand == operand_at(code, step.offset) and has_arms(code, step.offset, chart.size())
    }
  }

  prove every index in 0..chart.size() + 1 {
    bytes_before(setting.steps, index) == offset_of(code, index) <= code.size
  }

  prove every index in 0..chart.size() { chart.is_in_place(index) }
  prove every index in 0..chart.size() + 2 { chart.is_step_shown(marked, index) }
  prove every index, step in setting.steps {
    if chart.has_callees(chart.size()) {
      is_read(setting.functions, function, index, step.op, step.offset)
    }
  }
}

proof fn any_trail_shows_translation(translation: Translation) {
  require translation.is_set_up(), has_trail(translation.setting(), translation.draft())
  claim is_literal_translation(translation.functions, translation.function, translation.output)

  prove every trail: Trail {
    if is_complete(translation.setting(), translation.draft(), trail.points) {
      is_literal_translation(translation.functions, translation.function, translation.output)
    }
  } by {
    trail_shows_translation(translation, trail.points)
  }
}
