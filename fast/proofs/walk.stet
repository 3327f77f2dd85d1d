// How the emitter's walk through the steps adds up to a trail.
part of emitter

// The parts of an emitter that change as it goes. `saved` has the stack in each label's snapshot.
spec data View {
  draft: Draft,
  slots: List<Int>,
  marks: List<Mark>,
  ways_in: List<u8>,
  snapshots: List<u32>,
  saved: List<List<Int>?>,
  arms: List<Arm>,
}

spec fn View.count(self) -> Int { @draft.instructions.size }

spec fn View.point(self, step: Int) -> Point { Point { step, address: @count(), slots: @slots } }

// For each step, the point just after it if it's a jump, and its own place in the trail if it's a
// label.
spec data Walk { trail: List<Point>, departures: List<Point>, places: List<Int> }

// The steps before `done` are translated, and the labels before `entered` have their marks.
spec fn View.has_walked(self, chart: Chart, done: Int, entered: Int) -> Bool {
  opaque

  any walk: Walk { @is_walk(chart, walk, done, entered) }
}

spec fn View.is_walk(self, chart: Chart, walk: Walk, done: Int, entered: Int) -> Bool {
  last = walk.trail.last() else return false
  is_live = if entered > done { chart.op(done) is not none } else { chart.is_fallen_into(done) }
  chart.is_sound()
    and 0 <= done <= chart.size()
    and done <= entered <= done + 1
    and 1 <= entered <= @marks.size
    and walk.departures.size == chart.size()
    and walk.places.size == chart.size()
    and @draft.offsets.size == @count()
    and is_trail(chart.setting, @draft, walk.trail)
    and last.step <= done
    and last.address == @count()
    and last.is_live == is_live
    and (not is_live
      or (last.step == done and last.slots == @slots and (entered == done or not last.has_jumped)))
    and knows_departures(chart, walk, done)
    and @knows_jumps(chart, walk, done, entered)
    and @knows_stacks(chart, walk, done, entered)
    and @knows_switches(chart, walk, done, entered)
    and @knows_labels(chart, walk, entered)
}

spec fn knows_departures(chart: Chart, walk: Walk, done: Int) -> Bool {
  opaque

  every point in walk.trail {
    not point.has_jumped
      or (point.step <= done
        and chart.jumps(point.step - 1)
        and walk.departures.get(point.step - 1) == point)
  }
}

// A jump says how deep its stack is, and only moves come between it and the next step's mark.
spec fn View.knows_jumps(self, chart: Chart, walk: Walk, done: Int, entered: Int) -> Bool {
  opaque

  every index, point in walk.departures {
    index >= done
      or not chart.jumps(index)
      or (@has_jump(chart, index, point.address, point.slots.size)
        and if index + 1 >= entered {
          point.address == @count()
        } else {
          @marks.get(index + 1) is some(mark)
            and are_moves(@draft.instructions, point.address, mark.address)
        })
  }
}

spec fn View.has_jump(self, chart: Chart, index: Int, end: Int, depth: Int) -> Bool {
  jump = @draft.instructions.get(end - 1) else return false
  jump.op.shape is :jump | :branch | :compare
    and jump.a == chart.setting.first_temporary + depth
    and @draft.offsets.get(end - 1) is some(offset)
    and offset == chart.offset(index)
}

spec fn are_moves(instructions: [Instruction], start: Int, end: Int) -> Bool {
  0 <= start <= end <= instructions.size
    and every address in start..end { instructions[address].op is :move }
}

spec fn View.knows_stacks(self, chart: Chart, walk: Walk, done: Int, entered: Int) -> Bool {
  opaque

  every index, point in walk.departures {
    index >= done
      or not chart.jumps(index)
      or @can_bring(chart, walk, point.slots, chart.operand(index), entered)
  }
}

// A jump or a switch takes a settled stack along, unless it's the only way into the label.
spec fn View.can_bring(
  self,
  chart: Chart,
  walk: Walk,
  slots: [Int],
  label: Int,
  entered: Int,
) -> Bool {
  if slots.is_empty() or not chart.is_lone(label) {
    is_settled(chart, slots)
  } else if label < entered {
    arrival(walk, label)?.slots == slots
  } else {
    @saved_at(label) == slots
  }
}

spec fn View.knows_switches(self, chart: Chart, walk: Walk, done: Int, entered: Int) -> Bool {
  opaque

  every point in walk.trail {
    not has_switched(chart.setting, point) or @knows_switch(chart, walk, point, done, entered)
  }
}

// The switch before the point has listed its arms, with the depth of its stack.
spec fn View.knows_switch(
  self,
  chart: Chart,
  walk: Walk,
  point: Point,
  done: Int,
  entered: Int,
) -> Bool {
  switch = @draft.instructions.get(point.address - 1) else return false
  point.step <= done
    and chart.op(point.step - 1) == :switch
    and every place, label in chart.arms(point.step - 1) {
      @arms.get(switch.c + place) is some(arm)
        and arm.step == label
        and arm.depth == point.slots.size
        and @can_bring(chart, walk, point.slots, label, entered)
    }
}

spec fn View.saved_at(self, label: Int) -> List<Int>? { try @saved.get(label) }

spec fn arrival(walk: Walk, label: Int) -> Point? { walk.trail.get(try walk.places.get(label)) }

spec fn is_settled(chart: Chart, slots: [Int]) -> Bool {
  every slot, register in slots { register == chart.setting.first_temporary + slot }
}

spec fn View.knows_labels(self, chart: Chart, walk: Walk, entered: Int) -> Bool {
  opaque

  every label in 0..entered {
    chart.way(label) == 0
      or (arrival(walk, label) is some(point)
        and @marks.get(label) is some(mark)
        and point.is_live
        and point.step == label
        and point.address == mark.address
        and point.slots.size == mark.depth
        and (chart.is_lone(label) or is_settled(chart, point.slots)))
  }
}

proof fn is_a_walk(chart: Chart, view: View, walk: Walk, done: Int, entered: Int) {
  require view.is_walk(chart, walk, done, entered)
  claim view.has_walked(chart, done, entered)
}

proof fn walk_starts(chart: Chart, view: View) {
  require chart.is_sound(), view.count() == 0, view.draft.offsets.is_empty(), view.slots.is_empty()
  require view.marks.first() == Mark {}
  claim view.has_walked(chart, 0, 1)

  start = Point { step: 0, address: 0, slots: [] }
  steps = chart.setting.steps
  step_is_sound(chart, 0)
  trail_starts(chart.setting, view.draft)
  is_a_walk(
    chart,
    view,
    Walk { trail: [start], departures: steps.map(_ => start), places: steps.map(_ => 0) },
    0,
    1,
  )
}

// The draft has only been added to, and the first few marks are as they were.
spec fn View.builds_on(self, before: View, entered: Int) -> Bool {
  adds_to(before.draft, @draft)
    and @arms == before.arms
    and @draft.offsets.size == @count()
    and entered <= min(@marks.size, before.marks.size)
    and every label in 0..entered { @marks[label] == before.marks[label] }
}

// Nothing that the walk depends on has changed.
proof fn walk_stays(chart: Chart, before: View, now: View, index: Int) {
  require before.has_walked(chart, index, index + 1), now.builds_on(before, index + 1)
  require now.count() == before.count(), now.slots == before.slots, now.saved == before.saved
  claim now.has_walked(chart, index, index + 1)

  prove every walk: Walk {
    if before.is_walk(chart, walk, index, index + 1) { now.has_walked(chart, index, index + 1) }
  } by {
    trail_stays(chart.setting, before.draft, now.draft, walk.trail)
    unfold before.knows_stacks(chart, walk, index, index + 1)
    is_a_walk(chart, now, walk, index, index + 1)
  }
}

// The step has been translated, or a comparison and its branch, and left these slots.
spec fn View.has_stepped(
  self,
  chart: Chart,
  before: View,
  index: Int,
  end: Int,
  slots: [Int],
) -> Bool {
  to = Point { step: end, address: @count(), slots }
  target = chart.operand(end - 1)
  chart.op(index) is not none
    and chart.op(index) != :switch
    and (end == index + 1 or (end == index + 2 and chart.combined(index) is not none))
    and end < @marks.size
    and @builds_on(before, index + 1)
    and (absorbs(chart.setting, before.point(index), to)
      or performs(chart.setting, @draft, before.point(index), to))
    and (@slots == slots or not chart.is_fallen_into(end))
    and (not chart.jumps(end - 1)
      or (@has_jump(chart, end - 1, @count(), slots.size)
        and (chart.is_lone(target) or is_settled(chart, slots))))
    and @saved.size == before.saved.size
    and (not needs_snapshot(chart, end - 1, slots.size) or @saved_at(target) == slots)
    and every label, stack in before.saved {
      @saved[label] == stack or (label == target and needs_snapshot(chart, end - 1, slots.size))
    }
}

spec fn needs_snapshot(chart: Chart, index: Int, depth: Int) -> Bool {
  chart.jumps(index)
    and depth > 0
    and chart.operand(index) > index
    and not chart.is_fallen_into(chart.operand(index))
}

proof fn step_is_walked(chart: Chart, before: View, now: View, index: Int, end: Int, slots: [Int]) {
  require before.has_walked(chart, index, index + 1),
    now.has_stepped(chart, before, index, end, slots)
  claim now.has_walked(chart, end, end)

  prove every walk: Walk {
    if before.is_walk(chart, walk, index, index + 1) { now.has_walked(chart, end, end) }
  } by {
    step_extends_walk(chart, before, now, walk, index, end, slots)
  }
}

proof fn step_extends_walk(
  chart: Chart,
  before: View,
  now: View,
  walk: Walk,
  index: Int,
  end: Int,
  slots: [Int],
) {
  require before.is_walk(chart, walk, index, index + 1),
    now.has_stepped(chart, before, index, end, slots)
  claim now.has_walked(chart, end, end)

  point = point_after(chart.setting, end, now.count(), slots)
  next = Walk {
    ..walk,
    trail: walk.trail + [point],
    departures: walk.departures.with_item_at(end - 1, point),
  }

  trail_goes_on(chart.setting, before.draft, now.draft, walk.trail, point)
  step_is_sound(chart, end - 1)
  prove now.knows_jumps(chart, next, end, end)

  prove now.knows_labels(chart, next, end)
  prove now.knows_stacks(chart, next, end, end) by {
    prove every other in 0..index {
      if chart.jumps(other)
          and chart.jumps(end - 1)
          and chart.operand(other) == chart.operand(end - 1) {
        not chart.is_lone(chart.operand(other))
      }
    } by {
      lone_label_has_one_jump(chart, other, end - 1, chart.operand(other))
    }
  }

  prove every earlier in walk.trail {
    if has_switched(chart.setting, earlier) { now.knows_switch(chart, next, earlier, end, end) }
  } by {
    prove every label in chart.arms(earlier.step - 1) {
      if chart.leads_to(end - 1, label) { not chart.is_lone(label) }
    } by {
      lone_label_has_one_jump(chart, earlier.step - 1, end - 1, label)
    }
  }
}

// The switch has been translated, and took these slots along.
spec fn View.has_fanned_out(self, chart: Chart, before: View, index: Int, slots: [Int]) -> Bool {
  switch = @draft.instructions.last() else return false
  chart.op(index) == :switch
    and index + 1 < @marks.size
    and View { ..self, arms: before.arms }.builds_on(before, index + 1)
    and performs(chart.setting, @draft, before.point(index), Point {
      step: index + 1,
      address: @count(),
      slots,
    })
    and switch.c == before.arms.size
    and @arms.size == before.arms.size + chart.arms(index).size
    and (every place, arm in before.arms { @arms[place] == arm })
    and (every place, label in chart.arms(index) {
      @arms[switch.c + place].step == label and @arms[switch.c + place].depth == slots.size
    })
    and (is_settled(chart, slots) or every label in chart.arms(index) { chart.is_lone(label) })
    and @saved.size == before.saved.size
    and every label, stack in before.saved {
      if slots.size > 0
          and chart.arms(index).has(label)
          and label > index
          and not chart.is_fallen_into(label) {
        @saved[label] == slots
      } else {
        @saved[label] == stack
      }
    }
}

proof fn switch_is_walked(chart: Chart, before: View, now: View, index: Int, slots: [Int]) {
  require before.has_walked(chart, index, index + 1),
    now.has_fanned_out(chart, before, index, slots)
  require now.saved.size == chart.size() + 2
  claim now.has_walked(chart, index + 1, index + 1)

  prove every walk: Walk {
    if before.is_walk(chart, walk, index, index + 1) { now.has_walked(chart, index + 1, index + 1) }
  } by {
    switch_extends_walk(chart, before, now, walk, index, slots)
  }
}

proof fn switch_extends_walk(
  chart: Chart,
  before: View,
  now: View,
  walk: Walk,
  index: Int,
  slots: [Int],
) {
  require before.is_walk(chart, walk, index, index + 1),
    now.has_fanned_out(chart, before, index, slots)
  require now.saved.size == chart.size() + 2
  claim now.has_walked(chart, index + 1, index + 1)

  end = index + 1
  point = point_after(chart.setting, end, now.count(), slots)
  next = Walk { ..walk, trail: walk.trail + [point] }
  trail_goes_on(chart.setting, before.draft, now.draft, walk.trail, point)
  step_is_sound(chart, index)
  prove every other in 0..index, label in 0..chart.size() + 2 {
    if chart.leads_to(other, label) and chart.is_lone(label) {
      now.saved[label] == before.saved[label]
    }
  }

  prove now.knows_jumps(chart, next, end, end)

  prove now.knows_labels(chart, next, end)
  prove now.knows_stacks(chart, next, end, end)

  prove every earlier in walk.trail {
    if has_switched(chart.setting, earlier) { now.knows_switch(chart, next, earlier, end, end) }
  }

  prove now.knows_switch(chart, next, point, end, end)
}

proof fn dead_step_is_walked(chart: Chart, view: View, index: Int) {
  require view.has_walked(chart, index, index + 1), index < chart.size(), chart.op(index) is none
  claim view.has_walked(chart, index + 1, index + 1)
}

// The stack is now the one that the step expects, and the step has its mark if it needs one.
spec fn View.has_entered(self, chart: Chart, before: View, index: Int) -> Bool {
  @builds_on(before, index)
    and @saved == before.saved
    and index < @marks.size
    and ((chart.way(index) == 0 and not chart.jumps(index - 1))
      or (@marks[index].address == @count() and @marks[index].depth == @slots.size))
    and (chart.way(index) == 0 or chart.is_lone(index) or is_settled(chart, @slots))
    and if chart.is_fallen_into(index) {
      settles(chart.setting, @draft, before.point(index), @point(index))
    } else {
      @count() == before.count() and (@saved_at(index) is none or @saved_at(index) == @slots)
    }
}

proof fn label_is_walked(chart: Chart, before: View, now: View, index: Int) {
  require before.has_walked(chart, index, index), index >= 0, now.has_entered(chart, before, index)
  claim now.has_walked(chart, index, index + 1)

  prove every walk: Walk {
    if before.is_walk(chart, walk, index, index) { now.has_walked(chart, index, index + 1) }
  } by {
    label_extends_walk(chart, before, now, walk, index)
  }
}

proof fn label_extends_walk(chart: Chart, before: View, now: View, walk: Walk, index: Int) {
  require before.is_walk(chart, walk, index, index), now.has_entered(chart, before, index)
  claim now.has_walked(chart, index, index + 1)

  step_is_sound(chart, index)
  next = if chart.op(index) is none {
    walk
  } else {
    Walk {
      ..walk,
      trail: walk.trail + [now.point(index)],
      places: walk.places.with_item_at(index, walk.trail.size),
    }
  }

  if chart.op(index) is none {
    trail_stays(chart.setting, before.draft, now.draft, walk.trail)
  } else {
    trail_goes_on(chart.setting, before.draft, now.draft, walk.trail, now.point(index))
  }

  prove now.knows_jumps(chart, next, index, index + 1)

  prove now.knows_labels(chart, next, index + 1)

  prove every point in walk.trail {
    if has_switched(chart.setting, point) { now.knows_switch(chart, next, point, index, index + 1) }
  }
}

spec fn View.has_registers(self) -> Bool {
  every register in @slots { is_register(@draft, register) }
}

// A step that's only reached from the one before, which isn't a jump, needs nothing done for it.
proof fn plain_step_is_entered(chart: Chart, view: View, index: Int) {
  require view.has_walked(chart, index, index), 0 <= index < view.marks.size, view.has_registers()
  require chart.way(index) == 0, chart.is_fallen_into(index), not chart.jumps(index - 1)
  claim view.has_walked(chart, index, index + 1)
}

proof fn pushes_are_walked(chart: Chart, before: View, slots: [Int], from: Int, to: Int) {
  require before.has_walked(chart, from, from + 1), 0 <= from <= to < before.marks.size
  require before.draft.offsets.size == before.count()
  require every index in from..to { chart.can_wait(index) }
  require has_pushed(chart, before.slots, slots, from, to), View { ..before, slots }.has_registers()
  decreases to - from
  claim View { ..before, slots }.has_walked(chart, to, to + 1)

  if from < to {
    (earlier, now) = (View { ..before, slots: slots[..slots.size - 1] }, View { ..before, slots })
    pushes_are_walked(chart, before, earlier.slots, from, to - 1)
    step_is_walked(chart, earlier, now, to - 1, to, slots)
  }
}

spec fn has_pushed(chart: Chart, before: [Int], now: [Int], from: Int, to: Int) -> Bool {
  now.size == before.size + to - from and every slot, register in now {
    register == (before.get(slot) else chart.operand(from + slot - before.size))
  }
}

// A stop has been translated, with any `set` that it takes along.
spec fn View.has_stopped(self, chart: Chart, before: View, index: Int, slots: [Int]) -> Bool {
  if not chart.assigns(index) {
    return @has_stepped(chart, before, index, chart.end(index), slots)
  }

  View { ..self, slots }.has_stepped(chart, before, index, index + 1, slots)
    and slots == @slots + [chart.operand(index + 1)]
    and index + 2 < @marks.size
    and View { ..self, slots }.has_registers()
}

proof fn stop_is_walked(chart: Chart, before: View, now: View, index: Int, slots: [Int]) {
  require before.has_walked(chart, index, index + 1), now.has_stopped(chart, before, index, slots)
  claim now.has_walked(chart, chart.end(index), chart.end(index))

  if chart.assigns(index) {
    computed = View { ..now, slots }
    step_is_walked(chart, before, computed, index, index + 1, slots)
    plain_step_is_entered(chart, computed, index + 1)
    step_is_walked(chart, computed, now, index + 1, index + 2, now.slots)
  } else {
    step_is_walked(chart, before, now, index, chart.end(index), slots)
  }
}

// The address after the last instruction before `end` that isn't a move.
spec fn before_moves(instructions: [Instruction], end: Int) -> Int {
  decreases end

  if instructions.get(end - 1) is some(last) and last.op is :move {
    before_moves(instructions, end - 1)
  } else {
    end
  }
}

proof fn moves_are_skipped(instructions: [Instruction], start: Int, end: Int) {
  require are_moves(instructions, start, end), start > 0, instructions[start - 1].op is not :move
  decreases end
  claim before_moves(instructions, end) == start

  if start < end { moves_are_skipped(instructions, start, end - 1) }
}

spec fn View.address_of(self, jump: Int) -> Int {
  before_moves(@draft.instructions, @marks.get(jump + 1)?.address else 0) - 1
}

// The jump's instruction can be found from the marks.
spec fn View.can_find(self, chart: Chart, jump: Int) -> Bool {
  address = @address_of(jump)
  instruction = @draft.instructions.get(address) else return false
  mark = @marks.get(jump + 1) else return false
  are_moves(@draft.instructions, address + 1, mark.address)
    and instruction.op.shape is :jump | :branch | :compare
    and @draft.offsets.get(address) is some(offset)
    and offset == chart.offset(jump)
    and chart.operand(jump) < @marks.size
}

proof fn jump_can_be_found(chart: Chart, view: View, walk: Walk, jump: Int) {
  require view.is_walk(chart, walk, chart.size(), chart.size() + 1), chart.jumps(jump)
  claim view.can_find(chart, jump) and view.address_of(jump) == walk.departures[jump].address - 1
  claim view.has_jump(chart, jump, walk.departures[jump].address, walk.departures[jump].slots.size)

  moves_are_skipped(
    view.draft.instructions,
    walk.departures[jump].address,
    view.marks[jump + 1].address,
  )
}

proof fn jumps_can_be_found(chart: Chart, view: View, jump: Int) {
  require view.has_walked(chart, chart.size(), chart.size() + 1), chart.jumps(jump)
  claim view.can_find(chart, jump)

  prove every walk: Walk {
    if view.is_walk(chart, walk, chart.size(), chart.size() + 1) { view.can_find(chart, jump) }
  } by {
    jump_can_be_found(chart, view, walk, jump)
  }
}

// The jump had its label's depth, and now has its address.
spec fn View.is_linked(self, chart: Chart, linked: [Instruction], jump: Int) -> Bool {
  mark = @marks.get(chart.operand(jump)) else return false
  before = @draft.instructions.get(@address_of(jump)) else return false
  now = linked.get(@address_of(jump)) else return false
  before.a == chart.setting.first_temporary + mark.depth and now.a == mark.address
}

// Each arm had its label's depth, and these are their addresses.
spec fn View.has_linked_arms(self, targets: [u32]) -> Bool {
  targets.size == @arms.size and every place, arm in @arms {
    @marks.get(arm.step) is some(mark)
      and mark.depth == arm.depth
      and mark.address == targets[place]
  }
}

proof fn linking_completes_trail(chart: Chart, view: View, linked: Draft) {
  spec end = chart.size()

  require view.has_walked(chart, end, end + 1), links(view.draft, linked)
  require linked.instructions.size == view.count(), linked.offsets.size == view.count()
  require view.has_linked_arms(linked.targets)
  require every jump in 0..end {
    not chart.jumps(jump) or view.is_linked(chart, linked.instructions, jump)
  }

  claim has_trail(chart.setting, linked)

  prove every walk: Walk {
    if view.is_walk(chart, walk, end, end + 1) { has_trail(chart.setting, linked) }
  } by {
    trail_stays(chart.setting, view.draft, linked, walk.trail)
    prove every point in walk.trail {
      if point.has_jumped { lands(chart.setting, linked, walk.trail, point) }
    } by {
      jump_lands(chart, view, walk, linked, point.step - 1, point)
    }

    arms_land(chart, view, walk, linked)
  }
}

proof fn arms_land(chart: Chart, view: View, walk: Walk, linked: Draft) {
  spec end = chart.size()

  require view.is_walk(chart, walk, end, end + 1),
    links(view.draft, linked),
    view.has_linked_arms(linked.targets)

  claim switches_land(chart.setting, linked, walk.trail)

  prove every point in walk.trail {
    if has_switched(chart.setting, point) {
      every place, label in arms_before(chart.setting, point) {
        arrival(walk, label) is some(target)
          and is_arm_landing(chart.setting, linked, point, place, target)
      }
    }
  } by {
    unfold view.knows_switches(chart, walk, end, end + 1)
    step_is_sound(chart, point.step - 1)
  }
}

proof fn jump_lands(chart: Chart, view: View, walk: Walk, linked: Draft, jump: Int, point: Point) {
  require view.is_walk(chart, walk, chart.size(), chart.size() + 1),
    chart.jumps(jump),
    view.is_linked(chart, linked.instructions, jump)
  require walk.departures[jump] == point, point.step == jump + 1
  claim lands(chart.setting, linked, walk.trail, point)

  jump_can_be_found(chart, view, walk, jump)
  step_is_sound(chart, jump)
}
