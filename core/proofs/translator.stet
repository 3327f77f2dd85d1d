// What the plain translator's methods need and do.
part of translator

pub spec fn Translator.is_ready(self) -> Bool { @stack.is_valid() }

spec fn Translator.draft(self) -> Draft {
  Output { instructions, offsets, arguments } = @output
  Draft {
    instructions,
    offsets,
    arguments,
    targets: @targets,
    register_count: @stack.register_count,
  }
}

spec fn Translator.point(self, step: Int) -> Point {
  Point { step, address: @output.instructions.size, slots: @stack.slots() }
}

// What the earlier passes have made sure of.
spec fn is_prepared(setting: Setting, deepest: Int) -> Bool {
  opaque

  is_traced(setting.functions, setting.code, setting.steps, deepest)
    and setting.local_count <= setting.first_temporary
    and setting.first_temporary + deepest <= 3 * max_code_size
    and every index in 0..setting.steps.size { is_in_place(setting, index) }
}

spec fn is_in_place(setting: Setting, index: Int) -> Bool {
  step = setting.steps.get(index) else return false
  step.offset == bytes_before(setting.steps, index)
    and bytes_before(setting.steps, index + 1) <= max_code_size
    and match step.op {
      :push8 | :push32 | :push64 | :get | :set => step.operand < setting.first_temporary
      :call => step.operand < setting.functions.size
      :switch => arms_at(setting.code, step.offset).size == step.operand + 1
      else => true
    }
}

spec fn is_runnable(setting: Setting, index: Int, deepest: Int) -> Bool {
  step = setting.steps.get(index) else return true
  is_in_place(setting, index)
    and (not is_reached(step)
      or leaves_well(setting.functions, setting.code, setting.steps, index, deepest))
}

proof fn passes_prepare(setting: Setting, function: StackFunction, constants: [Int], deepest: Int) {
  require is_decoded(setting.functions, function, setting.steps, constants),
    is_traced(setting.functions, setting.code, setting.steps, deepest)
  require setting.code == function.code,
    setting.local_count == function.local_count,
    setting.first_temporary == function.local_count + constants.size
  claim is_prepared(setting, deepest)
    and deepest <= max_code_size
    and setting.first_temporary <= 2 * max_code_size
  claim bytes_before(setting.steps, setting.steps.size) == function.code.size

  prove every index in 0..setting.steps.size + 1 {
    bytes_before(setting.steps, index) == offset_of(function.code, index)
  }
}

proof fn step_is_prepared(setting: Setting, index: Int, deepest: Int) {
  require is_prepared(setting, deepest), 0 <= index < setting.steps.size
  claim is_runnable(setting, index, deepest)
    and is_runnable(setting, index + 1, deepest)
    and is_runnable(setting, index + 2, deepest)
  claim has_its_way_in(setting.code, setting.steps, index) and starts_well(setting.steps)
  claim setting.first_temporary + deepest <= 3 * max_code_size
}

// The numbers are far enough from 2^32 for one more step.
spec fn Translator.is_working(self, steps: [Step]) -> Bool {
  @stack.is_valid()
    and @setting.steps == steps
    and @stack.first_home == @setting.first_temporary
    and @labels.size >= steps.size
    and @output.offsets.size == @output.instructions.size
    and @jumps.size <= @output.instructions.size
}

spec fn Translator.has_room(self, limit: Int) -> Bool {
  @output.instructions.size + 2 * @stack.loose_slots() <= limit * max_code_size
    and @stack.register_count + @stack.loose_slots() <= (limit + 4) * max_code_size
    and @output.arguments.size <= 52 * max_code_size
    and @targets.size <= max_code_size
    and @stack.snapshot_space() <= 7 * max_code_size
}

spec fn Translator.is_before(self, steps: [Step], index: Int) -> Bool {
  step = steps.get(index) else return false
  @is_working(steps)
    and @has_room(16)
    and is_reached(step)
    and @stack.slots().size == step.depth
    and is_runnable(@setting, index, @stack.room())
    and is_runnable(@setting, index + 1, @stack.room())
    and is_runnable(@setting, index + 2, @stack.room())
}

// The steps from `index` up to `end` have been translated.
spec fn Translator.has_translated(self, before: Translator, index: Int, end: Int) -> Bool {
  last = @setting.steps.get(end - 1) else return false
  (from, to) = (before.point(index), @point(end))
  @is_working(before.setting.steps)
    and @setting == before.setting
    and adds_to(before.draft(), @draft())
    and (absorbs(@setting, from, to) or performs(@setting, @draft(), from, to))
    and @stack.slots().size == depth_after(@setting.functions, last)
    and @output.arguments.size
      <= before.output.arguments.size + if last.op is :call { 256 } else { 0 }
    and if is_jump(last.op) {
      @has_jumped(before, last.operand)
    } else {
      @stack.continues(before.stack, 2)
        and @labels == before.labels
        and @jumps == before.jumps
        and @debt() <= before.debt() + 6
    }
}

// The instructions so far, and the most that settling the stack would add.
spec fn Translator.debt(self) -> Int { @output.instructions.size + 2 * @stack.loose_slots() }

// The registers so far, and the most that settling the stack would add.
spec fn Translator.frame_debt(self) -> Int { @stack.register_count + @stack.loose_slots() }

// The switch has been translated, and each of its arms has a snapshot of the stack that it leaves.
spec fn Translator.has_fanned_out(self, before: Translator, index: Int) -> Bool {
  step = @setting.steps.get(index) else return false
  switch = @output.instructions.last() else return false
  arms = arms_at(@setting.code, step.offset)
  step.op is :switch
    and @is_working(before.setting.steps)
    and @setting == before.setting
    and adds_to(before.draft(), @draft())
    and performs(@setting, @draft(), before.point(index), @point(index + 1))
    and @stack.slots().size == step.depth - 1
    and @debt() <= before.debt() + 1
    and @frame_debt() <= before.frame_debt()
    and @output.arguments == before.output.arguments
    and @jumps == before.jumps
    and switch.c == before.targets.size
    and @targets.size == switch.c + arms.size
    and (every place, target in before.targets { @targets[place] == target })
    and (every place, arm in arms { @targets[switch.c + place] == arm })
    and @stack.keeps_snapshots(before.stack)
    and @stack.snapshot_space() <= before.stack.snapshot_space() + 2 + max_carried
    and @labels.size == before.labels.size
    and (every other, label in @labels {
      label.address == before.labels[other].address
        and if arms.has(other) {
          @stack.has_snapshot(label.snapshot, @stack.slots(), max_carried)
        } else {
          label.snapshot == before.labels[other].snapshot
        }
    })
    and every arm in arms {
      @setting.steps.get(arm) is some(target)
        and (target.entry is not :join or @stack.slots() == homes(@setting, target))
    }
}

spec fn Translator.has_jumped(self, before: Translator, target: Int) -> Bool {
  step = @setting.steps.get(target) else return false
  jump = @output.instructions.last() else return false
  @debt() <= before.debt() + 1
    and @frame_debt() <= before.frame_debt()
    and jump.a == target
    and jump.op.shape is :jump | :branch | :compare
    and @jumps.size == before.jumps.size + 1
    and (every place, address in @jumps {
      address == (before.jumps.get(place) else @output.instructions.size - 1)
    })
    and @stack.keeps_snapshots(before.stack)
    and @stack.snapshot_space() <= before.stack.snapshot_space() + 2 + max_carried
    and @labels.size == before.labels.size > target
    and (every index, label in @labels {
      label.address == before.labels[index].address
        and ((index == target and step.entry is :by_jump)
          or label.snapshot == before.labels[index].snapshot)
    })
    and if step.entry is :by_jump {
      @stack.has_snapshot(@labels[target].snapshot, @stack.slots(), max_carried)
    } else {
      @stack.slots() == homes(@setting, step)
    }
}

// Where a join expects its values.
spec fn homes(setting: Setting, step: Step) -> List<Int> {
  range_list(setting.first_temporary, setting.first_temporary + step.depth)
}

// The only change is that a local may have been saved, for the step that's about to overwrite it.
spec fn Translator.has_saved(self, before: Translator, set: Step?, operand_count: Int) -> Bool {
  start = before.output.instructions.size
  added = @output.instructions.size - start
  slots = @stack.slots()
  if not (0 <= added <= 1
      and @is_working(before.setting.steps)
      and adds_to(before.draft(), @draft())) {
    return false
  }

  @stack.continues(before.stack, added)
    and @output.arguments == before.output.arguments
    and @stack.loose_slots() == before.stack.loose_slots()
    and slots.size == before.stack.slots().size
    and (every slot, register in slots {
      0 <= register < @stack.register_count
        and origin(@output.instructions[start..], register) == before.stack.slots()[slot]
    })
    and if set is some(step) {
      step.operand < @stack.first_home
        and (every slot in 0..slots.size - operand_count { slots[slot] != step.operand })
        and (added == 0
          or (is_copy(@setting, @draft(), @output.instructions[start])
            and @output.instructions[start].b == step.operand
            and @output.offsets[start] == step.offset))
    } else {
      added == 0
    }
}

// The `set` that a step's result goes straight to.
spec fn assignment_after(steps: [Step], index: Int) -> Step? {
  next = try steps.get(index + 1)
  set = if next.is_plain(:dup) { try steps.get(index + 2) } else { next }
  if set.is_plain(:set) { set } else { none }
}

// After any save, one instruction has popped its operands and written its result.
proof fn saving_then_working(
  before: Translator,
  saved: Translator,
  now: Translator,
  index: Int,
  set: Step?,
) {
  require 0 <= index < before.setting.steps.size,
    now.setting == saved.setting,
    saved.setting == before.setting

  spec steps = before.setting.steps
  spec step = steps[index]
  spec pops = pops_of(before.setting.functions, step)
  spec kept = before.stack.slots().size - pops

  require set == if step.op is :set { step } else { assignment_after(steps, index) }
  require saved.has_saved(before, set, if step.op is :set { 0 } else { pops }),
    adds_to(saved.draft(), now.draft())
  require now.output.instructions.size == saved.output.instructions.size + 1,
    now.output.offsets.last() == step.offset
  require now.output.offsets.size == now.output.instructions.size

  spec work = now.output.instructions[saved.output.instructions.size]

  require counterpart(step.op) == work.op, work.op.shape is :unary | :binary | :call
  require is_well_formed(now.draft(), work, step.operand, pops)
  require kept >= 0, now.stack.slots().size == kept + step.op.pushes
  require every place in 0..pops {
    source_at(work, now.output.arguments, place) == saved.stack.slots()[kept + place]
  }

  require every slot, register in now.stack.slots() {
    if slot < kept {
      register == saved.stack.slots()[slot] and register != work.a
    } else {
      register == work.a
    }
  }

  require work.a < now.stack.register_count
  require if set is some(assignment) {
    work.a == assignment.operand
  } else {
    work.a >= now.setting.first_temporary
  }

  claim performs(now.setting, now.draft(), before.point(index), now.point(index + 1))
}

// Only copies with this offset have been added, and they keep the values of the slots that are
// left.
spec fn Translator.has_made_copies(self, before: Translator, offset: Int, depth: Int) -> Bool {
  start = before.output.instructions.size
  @is_working(before.setting.steps)
    and adds_to(before.draft(), @draft())
    and @stack.continues(before.stack, before.stack.loose_slots())
    and @debt() <= before.debt()
    and @frame_debt() <= before.frame_debt()
    and (every address in start..@output.instructions.size {
      is_copy(@setting, @draft(), @output.instructions[address])
        and @output.offsets[address] == offset
    })
    and @stack.slots().size == depth <= before.stack.slots().size
    and every slot, register in @stack.slots() {
      0 <= register < @stack.register_count
        and origin(@output.instructions[start..], register) == before.stack.slots()[slot]
    }
}

proof fn copying_then_jumping(
  before: Translator,
  settled: Translator,
  now: Translator,
  index: Int,
  end: Int,
) {
  require 0 <= index < end <= before.setting.steps.size,
    now.setting == settled.setting,
    settled.setting == before.setting

  spec first = before.setting.steps[index]
  spec last = before.setting.steps[end - 1]
  spec pops = pops_of(before.setting.functions, first)
  spec kept = before.stack.slots().size - pops

  require is_jump(last.op) or last.op is :switch, settled.has_made_copies(before, last.offset, kept)
  require now.stack.slots() == settled.stack.slots(),
    now.stack.register_count == settled.stack.register_count
  require now.output.instructions.size > 0

  spec work = now.output.instructions[now.output.instructions.size - 1]

  require now.output.instructions == settled.output.instructions + [work]
  require now.output.offsets == settled.output.offsets + [last.offset],
    now.output.arguments == settled.output.arguments
  require (end == index + 1 and counterpart(last.op) == work.op)
    or (end == index + 2 and combination(first.op, last.op) == work.op)
  require is_well_formed(now.draft(), work, first.operand, pops)

  spec copies = settled.output.instructions[before.output.instructions.size..]

  require pops < 1
    or (work.b < now.stack.register_count and origin(copies, work.b) == before.stack.slots()[kept])
  require pops < 2
    or (work.c < now.stack.register_count
      and origin(copies, work.c) == before.stack.slots()[kept + 1])

  claim performs(now.setting, now.draft(), before.point(index), now.point(end))
}
