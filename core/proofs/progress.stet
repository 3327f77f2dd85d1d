// How the plain translator's steps add up to a complete trail.
part of translator

// Each list but the trail has an item for each step, which only matters if it's a label.
spec data Progress {
  trail: List<Point>,
  expected: List<List<Int>>,  // The stack that a jump has to bring.
  places: List<Int>,          // Where the label is in the trail, once it's been entered.
  is_awaited: List<Bool>,     // It has a snapshot, which the budget has yet to pay for.
}

spec fn Progress.at_start(setting: Setting) -> Progress {
  Progress {
    trail: [Point { step: 0, address: 0, slots: [] }],
    expected: setting.steps.map(step => homes(setting, step)),
    places: setting.steps.map(_ => 0),
    is_awaited: setting.steps.map(_ => false),
  }
}

spec fn Progress.entered(self, point: Point) -> Progress {
  if not (0 <= point.step < min(@places.size, @is_awaited.size)) { return self }
  trail = @trail + [point]
  Progress {
    ..self,
    trail,
    places: @places.with_item_at(point.step, trail.size - 1),
    is_awaited: @is_awaited.with_item_at(point.step, false),
  }
}

spec fn Progress.stepped(self, setting: Setting, point: Point) -> Progress {
  target: Int = setting.steps.get(point.step - 1)?.operand else 0
  is_lone = point.has_jumped and setting.steps.get(target) is some(step) and step.entry is :by_jump
  if not is_lone or target >= min(@expected.size, @is_awaited.size) {
    return Progress { ..self, trail: @trail + [point] }
  }

  Progress {
    ..self,
    trail: @trail + [point],
    expected: @expected.with_item_at(target, point.slots),
    is_awaited: @is_awaited.with_item_at(target, true),
  }
}

spec fn Translator.after_switch(self, progress: Progress, index: Int) -> Progress {
  point = point_after(@setting, index + 1, @output.instructions.size, @stack.slots())
  arms = arms_before(@setting, point)
  Progress {
    ..progress,
    trail: progress.trail + [point],
    expected: with_items_at(progress.expected, arms, point.slots),
    is_awaited: with_items_at(progress.is_awaited, arms, true),
  }
}

spec fn with_items_at<T: Exact>(items: [T], positions: [Int], item: T) -> List<T> {
  claim result.size == items.size
  claim every position, before in items {
    identical(result[position], if positions.has(position) { item } else { before })
  }

  last = positions.last() else return items
  earlier = with_items_at(items, positions[..positions.size - 1], item)
  if 0 <= last < items.size { earlier.with_item_at(last, item) } else { earlier }
}

proof fn each_arm_is_awaited_once(is_awaited: [Bool], arms: [Int]) {
  decreases arms.size
  claim with_items_at(is_awaited, arms, true).count_of(true)
    <= is_awaited.count_of(true) + arms.size

  if arms.size > 0 { each_arm_is_awaited_once(is_awaited, arms[..arms.size - 1]) }
}

spec fn is_fallen_into(steps: [Step], index: Int) -> Bool {
  before = steps.get(index - 1) else return index == 0
  is_reached(before) and before.op.falls_through
}

// The steps before this one are done.
spec fn Translator.is_at(self, progress: Progress, index: Int) -> Bool {
  opaque

  last = progress.trail.last() else return false
  @has_progress(progress, index, index)
    and last.step <= index
    and last.address == @output.instructions.size
    and if is_fallen_into(@setting.steps, index) {
      @stands_at(last, index)
    } else {
      not last.is_live
    }
}

// This step's label has been entered too.
spec fn Translator.is_in(self, progress: Progress, index: Int) -> Bool {
  opaque

  last = progress.trail.last() else return false
  @has_progress(progress, index, index + 1) and @stands_at(last, index) and not last.has_jumped
}

spec fn Translator.stands_at(self, last: Point, index: Int) -> Bool {
  step = @setting.steps.get(index) else return false
  Point { ..last, has_jumped: false } == @point(index)
    and is_reached(step)
    and @stack.slots().size == step.depth
}

spec fn Translator.has_progress(self, progress: Progress, done: Int, entered: Int) -> Bool {
  steps = @setting.steps
  @is_working(steps)
    and is_prepared(@setting, @stack.room())
    and progress.expected.size == steps.size
    and progress.places.size == steps.size
    and progress.is_awaited.size == steps.size
    and is_trail(@setting, @draft(), progress.trail)
    and @lists_jumps()
    and @knows_jumps(progress, done)
    and @knows_switches(progress, done)
    and @knows_labels(progress, entered)
    and @knows_snapshots(progress, done, entered)
    and @keeps_budget(progress, bytes_before(steps, done))
}

spec fn Translator.lists_jumps(self) -> Bool {
  opaque

  (every address in @jumps {
    @output.instructions.get(address) is some(jump)
      and jump.op.shape is :jump | :branch | :compare
      and jump.a < @labels.size
  })
    and every later in 0..@jumps.size {
      every earlier in 0..later { @jumps[earlier] < @jumps[later] }
    }
}

spec fn Translator.knows_jumps(self, progress: Progress, done: Int) -> Bool {
  opaque

  every point in progress.trail {
    not point.has_jumped
      or (point.step <= done
        and @setting.steps.get(point.step - 1) is some(step)
        and is_reached(step)
        and is_jump(step.op)
        and progress.expected.get(step.operand) == point.slots
        and @output.instructions.get(point.address - 1) is some(jump)
        and jump.a == step.operand
        and any address in @jumps { address == point.address - 1 })
  }
}

spec fn Translator.knows_switches(self, progress: Progress, done: Int) -> Bool {
  opaque

  (every target in @targets { target < @labels.size }) and every point in progress.trail {
    not has_switched(@setting, point) or @knows_switch(progress, point, done)
  }
}

spec fn Translator.knows_switch(self, progress: Progress, point: Point, done: Int) -> Bool {
  step = @setting.steps.get(point.step - 1) else return false
  switch = @output.instructions.get(point.address - 1) else return false
  point.step <= done and is_reached(step) and every place, arm in arms_before(@setting, point) {
    @targets.get(switch.c + place) is some(target)
      and target == arm
      and progress.expected.get(arm) == point.slots
  }
}

spec fn Translator.knows_labels(self, progress: Progress, entered: Int) -> Bool {
  opaque

  every index, step in @setting.steps {
    progress.expected.get(index) is some(slots)
      and progress.places.get(index) is some(place)
      and @labels.get(index) is some(label)
      and (step.entry is not :join or slots == homes(@setting, step))
      and (index >= entered
        or step.entry is :unreached | :in_order
        or progress.trail.get(place) == Point { step: index, address: label.address, slots })
  }
}

spec fn Translator.knows_snapshots(self, progress: Progress, done: Int, entered: Int) -> Bool {
  opaque

  steps = @setting.steps
  (every index, step in steps {
    index >= done or every other, target in steps {
      not jumps_to(@setting.code, step, other)
        or other < entered
        or target.entry is :join
        or progress.is_awaited.get(other) == true
    }
  })
    and every index, is_awaited in progress.is_awaited {
      not is_awaited
        or (progress.expected.get(index) is some(slots)
          and @labels.get(index) is some(label)
          and steps.get(index) is some(step)
          and slots.size == step.depth
          and @stack.has_snapshot(label.snapshot, slots, max_carried))
    }
}

// A jump's or an entry's bytes pay for settling the values that it takes along.
spec fn Translator.keeps_budget(self, progress: Progress, bytes: Int) -> Bool {
  bytes <= max_code_size
    and @debt() + 2 * max_carried * progress.is_awaited.count_of(true) <= 16 * bytes
    and @setting.first_temporary <= @stack.register_count
    and @frame_debt() + max_carried * progress.is_awaited.count_of(true)
      <= @setting.first_temporary + @stack.room() + 13 * bytes
    and 4 * @targets.size <= bytes
    and @output.arguments.size <= 52 * bytes
    and @stack.snapshot_space() <= 7 * bytes
}

spec fn Translator.can_enter(self, steps: [Step], index: Int) -> Bool {
  step = steps.get(index) else return false
  @is_working(steps)
    and @has_room(16)
    and step.depth <= @stack.room()
    and (step.entry is not :join or is_label(@setting.code, steps, index))
    and (not is_fallen_into(steps, index)
      or (@stack.slots().size == step.depth and step.entry is not :by_jump))
}

spec fn Translator.has_entered(self, before: Translator, index: Int, slots: [Int]) -> Bool {
  added = @output.instructions.size - before.output.instructions.size
  @is_working(before.setting.steps)
    and @setting == before.setting
    and @jumps == before.jumps
    and @targets == before.targets
    and @output.arguments == before.output.arguments
    and adds_to(before.draft(), @draft())
    and @stack.continues(before.stack, before.stack.loose_slots())
    and @stack.slots() == slots
    and @labels.size == before.labels.size
    and (every other, label in @labels {
      label.snapshot == before.labels[other].snapshot
        and label.address
          == if other == index { @output.instructions.size } else { before.labels[other].address }
    })
    and @setting.steps.get(index) is some(step)
    and @debt() <= before.debt() + (if step.entry is :by_jump { 2 * max_carried } else { 0 })
    and @frame_debt()
      <= before.frame_debt() + (if step.entry is :by_jump { max_carried } else { 0 })
    and if index > 0 and is_fallen_into(@setting.steps, index) {
      settles(@setting, @draft(), before.point(index), @point(index))
    } else {
      added == 0
    }
}

proof fn can_enter(translator: Translator, progress: Progress, index: Int) {
  require translator.is_at(progress, index), 0 <= index < translator.setting.steps.size

  spec step = translator.setting.steps[index]
  claim index < progress.expected.size and index < translator.labels.size
  claim if is_reached(step) {
    translator.can_enter(translator.setting.steps, index)
  } else {
    translator.is_at(progress, index + 1)
  }

  claim if step.entry is :by_jump {
    progress.is_awaited.get(index) == true
      and progress.expected[index].size == step.depth
      and translator.stack.has_snapshot(
        translator.labels[index].snapshot,
        progress.expected[index],
        max_carried,
      )
  }

  unfold translator.is_at(progress, index)
  step_is_prepared(translator.setting, index, translator.stack.room())
  if index > 0 {
    step_is_prepared(translator.setting, index - 1, translator.stack.room())
  }
}

proof fn entering_keeps_progress(
  before: Translator,
  now: Translator,
  progress: Progress,
  index: Int,
) {
  require before.is_at(progress, index),
    0 <= index < before.setting.steps.size,
    index < progress.expected.size

  spec step = before.setting.steps[index]

  require match step.entry {
    :unreached => false
    :in_order => identical(now, before)
    :by_jump => now.has_entered(before, index, progress.expected[index])
    :join => now.has_entered(before, index, homes(before.setting, step))
  }

  spec next = progress.entered(now.point(index))
  claim now.is_in(next, index) and now.is_before(now.setting.steps, index)

  can_enter(before, progress, index)
  unfold before.is_at(progress, index)
  step_is_prepared(before.setting, index, before.stack.room())
  prove follows(
    now.setting,
    now.draft(),
    progress.trail[progress.trail.size - 1],
    now.point(index),
  ) by {
    unfold settles(now.setting, now.draft(), before.point(index), now.point(index))
  }

  trail_goes_on(now.setting, before.draft(), now.draft(), progress.trail, now.point(index))
  prove now.lists_jumps() by { unfold before.lists_jumps() }
  prove now.knows_jumps(next, index) by { unfold before.knows_jumps(progress, index) }
  prove now.knows_switches(next, index) by { unfold before.knows_switches(progress, index) }
  prove now.knows_labels(next, index + 1) by { unfold before.knows_labels(progress, index) }
  prove now.knows_snapshots(next, index, index + 1) by {
    unfold before.knows_snapshots(progress, index, index)
    prove every other, slots in progress.expected {
      if before.stack.has_snapshot(before.labels[other].snapshot, slots, max_carried) {
        now.stack.has_snapshot(before.labels[other].snapshot, slots, max_carried)
      }
    } by {
      snapshot_stays(before.stack, now.stack, before.labels[other].snapshot, slots, max_carried)
    }
  }

  prove now.keeps_budget(next, bytes_before(now.setting.steps, index))
}

spec fn Translator.has_stepped(
  self,
  before: Translator,
  progress: Progress,
  index: Int,
  end: Int,
) -> Bool {
  0 <= index
    and before.is_in(progress, index)
    and @has_translated(before, index, end)
    and @targets == before.targets
    and @setting.steps.get(index)?.op != :switch
    and (end == index + 1
      or (end == index + 2
        and @setting.steps.get(index + 1) is some(next)
        and next.entry is :in_order
        and next.op is :jump_if | :jump_unless))
}

spec fn Translator.after_step(self, progress: Progress, end: Int) -> Progress {
  progress.stepped(@setting, point_after(@setting, end, @output.instructions.size, @stack.slots()))
}

proof fn step_keeps_progress(
  before: Translator,
  now: Translator,
  progress: Progress,
  index: Int,
  end: Int,
) {
  require now.has_stepped(before, progress, index, end)
  claim now.is_at(now.after_step(progress, end), end)

  step_is_prepared(before.setting, index, before.stack.room())
  point = point_after(now.setting, end, now.output.instructions.size, now.stack.slots())
  prove follows(now.setting, now.draft(), before.point(index), point)

  trail_goes_on(now.setting, before.draft(), now.draft(), progress.trail, point)
  prove now.lists_jumps()
  step_keeps_jumps(before, now, progress, index, end)
  step_keeps_switches(before, now, progress, index, end)
  step_keeps_labels(before, now, progress, index, end)
  step_keeps_snapshots(before, now, progress, index, end)
  prove now.keeps_budget(now.after_step(progress, end), bytes_before(now.setting.steps, end))
}

proof fn step_keeps_jumps(
  before: Translator,
  now: Translator,
  progress: Progress,
  index: Int,
  end: Int,
) {
  require now.has_stepped(before, progress, index, end)
  claim now.knows_jumps(now.after_step(progress, end), end)

  unfold before.is_in(progress, index)
  last = now.setting.steps[end - 1]
  step_is_prepared(before.setting, end - 1, before.stack.room())
  if is_jump(last.op) {
    step_is_prepared(before.setting, last.operand, before.stack.room())

    prove now.jumps[before.jumps.size] == now.output.instructions.size - 1
  }
}

proof fn step_keeps_switches(
  before: Translator,
  now: Translator,
  progress: Progress,
  index: Int,
  end: Int,
) {
  require now.has_stepped(before, progress, index, end)
  claim now.knows_switches(now.after_step(progress, end), end)

  last = now.setting.steps[end - 1]
  if is_jump(last.op) {
    step_is_prepared(before.setting, last.operand, before.stack.room())
  }
}

proof fn step_keeps_labels(
  before: Translator,
  now: Translator,
  progress: Progress,
  index: Int,
  end: Int,
) {
  require now.has_stepped(before, progress, index, end)
  claim now.knows_labels(now.after_step(progress, end), end)

  unfold before.is_in(progress, index)
}

proof fn step_keeps_snapshots(
  before: Translator,
  now: Translator,
  progress: Progress,
  index: Int,
  end: Int,
) {
  require now.has_stepped(before, progress, index, end)
  claim now.knows_snapshots(now.after_step(progress, end), end, end)

  unfold before.is_in(progress, index)
  unfold before.knows_snapshots(progress, index, index + 1)
  prove every other, slots in progress.expected {
    if before.stack.has_snapshot(before.labels[other].snapshot, slots, max_carried) {
      now.stack.has_snapshot(before.labels[other].snapshot, slots, max_carried)
    }
  }
}

proof fn switch_keeps_progress(
  before: Translator,
  now: Translator,
  progress: Progress,
  index: Int,
) {
  require before.is_in(progress, index), now.has_fanned_out(before, index)
  claim now.is_at(now.after_switch(progress, index), index + 1)

  unfold before.is_in(progress, index)
  step_is_prepared(before.setting, index, before.stack.room())
  point = point_after(now.setting, index + 1, now.output.instructions.size, now.stack.slots())
  prove follows(now.setting, now.draft(), before.point(index), point)
  trail_goes_on(now.setting, before.draft(), now.draft(), progress.trail, point)
  switch_keeps_jumps(before, now, progress, index)
  switch_keeps_labels(before, now, progress, index)
  each_arm_is_awaited_once(progress.is_awaited, arms_before(now.setting, point))
}

// An arm that an earlier step leads to is a join, so the stack that it expects stays the same.
proof fn switch_keeps_jumps(before: Translator, now: Translator, progress: Progress, index: Int) {
  require before.is_in(progress, index), now.has_fanned_out(before, index)

  spec next = now.after_switch(progress, index)
  claim now.knows_jumps(next, index + 1) and now.knows_switches(next, index + 1)

  (code, steps) = (before.setting.code, before.setting.steps)
  step_is_prepared(before.setting, index, before.stack.room())
  prove every earlier in 0..index, target in 0..steps.size {
    if jumps_to(code, steps[earlier], target) { next.expected[target] == progress.expected[target] }
  } by {
    step_is_prepared(before.setting, target, before.stack.room())
    unfold before.knows_labels(progress, index + 1)
  }

  prove every point in progress.trail {
    if has_switched(now.setting, point) { now.knows_switch(next, point, index + 1) }
  }
}

proof fn switch_keeps_labels(before: Translator, now: Translator, progress: Progress, index: Int) {
  require before.is_in(progress, index), now.has_fanned_out(before, index)

  spec next = now.after_switch(progress, index)
  claim now.knows_labels(next, index + 1) and now.knows_snapshots(next, index + 1, index + 1)

  step_is_prepared(before.setting, index, before.stack.room())
  prove every other, slots in progress.expected {
    if before.stack.has_snapshot(before.labels[other].snapshot, slots, max_carried) {
      now.stack.has_snapshot(before.labels[other].snapshot, slots, max_carried)
    }
  }
}

// The first few jumps have their addresses.
spec fn Translator.has_linked(self, before: Translator, count: Int) -> Bool {
  links(before.draft(), @draft())
    and @output.instructions.size == before.output.instructions.size
    and every place, address in @jumps {
      before.output.instructions.get(address) is some(jump)
        and @labels.get(jump.a) is some(label)
        and @output.instructions[address].a == if place < count { label.address } else { jump.a }
    }
}

spec fn Translator.has_linked_switches(self, before: Translator) -> Bool {
  @targets.size == before.targets.size and every place, target in before.targets {
    @labels.get(target) is some(label) and @targets[place] == label.address
  }
}

proof fn can_link(translator: Translator, progress: Progress) {
  require translator.is_at(progress, translator.setting.steps.size)
  claim every target in translator.targets { target < translator.labels.size }
  claim translator.lists_jumps()
    and translator.keeps_budget(
      progress,
      bytes_before(translator.setting.steps, translator.setting.steps.size),
    )
}

proof fn linking_completes_trail(before: Translator, now: Translator, progress: Progress) {
  spec end = before.setting.steps.size

  require before.is_at(progress, end),
    now.has_linked(before, now.jumps.size),
    now.has_linked_switches(before)
  require now.setting == before.setting, now.jumps == before.jumps, now.labels == before.labels
  require now.output.offsets == before.output.offsets

  claim is_complete(now.setting, now.draft(), progress.trail)

  unfold before.is_at(progress, end)
  trail_stays(now.setting, before.draft(), now.draft(), progress.trail)
  prove every point in progress.trail {
    if point.has_jumped {
      now.setting.steps.get(point.step - 1) is some(step)
        and progress.places.get(step.operand) is some(place)
        and progress.trail.get(place) is some(target)
        and is_landing(now.setting, now.draft(), point, target)
    }
  } by {
    step_is_prepared(before.setting, point.step - 1, before.stack.room())
  }

  prove every point in progress.trail {
    if has_switched(now.setting, point) {
      every place, arm in arms_before(now.setting, point) {
        progress.places.get(arm) is some(position)
          and progress.trail.get(position) is some(target)
          and is_arm_landing(now.setting, now.draft(), point, place, target)
      }
    }
  } by {
    step_is_prepared(before.setting, point.step - 1, before.stack.room())
  }

  prove switches_land(now.setting, now.draft(), progress.trail)
}
