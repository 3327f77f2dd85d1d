// What the second pass finds, for its proof and the translator's.
part of flow

pub spec fn is_reached(step: Step) -> Bool { step.entry is not :unreached }

pub spec fn pops_of(functions: [StackFunction], step: Step) -> Int {
  if step.op is not :call { return step.op.pops }
  callee = functions.get(step.operand) else return 0
  callee.parameter_count
}

pub spec fn depth_after(functions: [StackFunction], step: Step) -> Int {
  step.depth - pops_of(functions, step) + step.op.pushes
}

pub spec fn jumps_to(step: Step, target: Int) -> Bool {
  is_reached(step) and is_jump(step.op) and step.operand == target
}

// Every path has been followed, and each step's entry says what its comment does.
pub spec fn is_traced(functions: [StackFunction], steps: [Step], deepest: Int) -> Bool {
  starts_well(steps)
    and deepest <= steps.size
    and (every index, step in steps {
      not is_reached(step) or leaves_well(functions, steps, index, deepest)
    })
    and every index in 0..steps.size { has_its_way_in(steps, index) }
}

pub spec fn starts_well(steps: [Step]) -> Bool {
  steps.size > 0 and steps[0].entry is :in_order | :join and steps[0].depth == 0
}

// The step has its operands, and the steps that it leads to expect the depth that it leaves.
pub spec fn leaves_well(
  functions: [StackFunction],
  steps: [Step],
  index: Int,
  deepest: Int,
) -> Bool {
  step = steps.get(index) else return false
  depth = depth_after(functions, step)
  falls_well =
    steps.get(index + 1) is some(next) and next.entry is :in_order | :join and next.depth == depth
  jumps_well = steps.get(step.operand) is some(target)
    and target.depth == depth
    and (target.entry is :join or (target.entry is :by_jump and step.operand > index))

  pops_of(functions, step) <= step.depth <= deepest
    and depth <= deepest
    and (falls_well or not step.op.falls_through)
    and (jumps_well or not is_jump(step.op))
}

pub spec fn has_its_way_in(steps: [Step], index: Int) -> Bool {
  step = steps.get(index) else return false
  match step.entry {
    :in_order => index == 0 or (is_reached(steps[index - 1]) and steps[index - 1].op.falls_through)
    :by_jump => any from in 0..index { is_only_jump(steps, from, index) }
    :join => is_label(steps, index)
    :unreached => true
  }
}

pub spec fn is_only_jump(steps: [Step], from: Int, target: Int) -> Bool {
  0 <= from < steps.size
    and jumps_to(steps[from], target)
    and every other, step in steps { other == from or not jumps_to(step, target) }
}

// Only entries and depths have changed.
pub spec fn keeps_instructions(before: [Step], now: [Step]) -> Bool {
  now.size == before.size and every index, step in now {
    step.op == before[index].op
      and step.offset == before[index].offset
      and step.operand == before[index].operand
  }
}

// The steps that are `done` have been followed.
spec fn done_steps_leave_well(
  functions: [StackFunction],
  steps: [Step],
  done: [Bool],
  deepest: Int,
) -> Bool {
  done.size == steps.size and every index, step in steps {
    (not is_reached(step) or step.depth <= deepest)
      and (not done[index] or (is_reached(step) and leaves_well(functions, steps, index, deepest)))
  }
}

// Each entry has its cause among the steps that are done. `jumpers` has the latest jump to each.
spec fn entries_have_causes(steps: [Step], done: [Bool], jumpers: [Int]) -> Bool {
  done.size == steps.size and jumpers.size == steps.size and every index, step in steps {
    from = jumpers[index]
    match step.entry {
      :unreached => true
      :in_order => index == 0 or (done[index - 1] and steps[index - 1].op.falls_through)
      :by_jump => 0 <= from < index and done[from] and jumps_to(steps[from], index)
      :join => 0 <= from < steps.size and jumps_to(steps[from], index)
    }
  }
}

spec fn lone_jumps_are_known(steps: [Step], done: [Bool], jumpers: [Int]) -> Bool {
  done.size == steps.size and jumpers.size == steps.size and every index, step in steps {
    not (done[index] and is_jump(step.op))
      or (steps.get(step.operand) is some(target)
        and is_reached(target)
        and (target.entry is :join or jumpers[step.operand] == index))
  }
}

proof fn all_done_is_traced(
  functions: [StackFunction],
  steps: [Step],
  done: [Bool],
  jumpers: [Int],
  deepest: Int,
) {
  require starts_well(steps), deepest <= steps.size
  require done_steps_leave_well(functions, steps, done, deepest)
  require entries_have_causes(steps, done, jumpers), lone_jumps_are_known(steps, done, jumpers)
  require every index, step in steps { done[index] or not is_reached(step) }
  claim is_traced(functions, steps, deepest)
}

// These are the steps that are reached and not done, once each. The current one may be -1.
spec fn are_waiting(steps: [Step], done: [Bool], waiting: [u32], current: Int) -> Bool {
  done.size == steps.size
    and (current == -1
      or (0 <= current < steps.size and is_reached(steps[current]) and not done[current]))
    and (every index in waiting {
      index < steps.size and is_reached(steps[index]) and not done[index] and index != current
    })
    and (every later in 0..waiting.size {
      every earlier in 0..later { waiting[earlier] != waiting[later] }
    })
    and every index, step in steps {
      not is_reached(step)
        or done[index]
        or index == current
        or any other in waiting { other == index }
    }
}

spec fn have_paths(functions: [StackFunction], code: [u8], steps: [Step]) -> Bool {
  every step in steps {
    not is_reached(step) or can_reach(functions, code, step.offset, step.depth)
  }
}

proof fn the_start_is_reached(functions: [StackFunction], code: [u8]) {
  claim can_reach(functions, code, 0, 0)
}

proof fn is_a_way(functions: [StackFunction], code: [u8], offset: Int, path: Path) {
  require leads_there(functions, code, offset, path.depth, path.length)
  claim can_reach(functions, code, offset, path.depth)
}

proof fn paths_go_on(functions: [StackFunction], code: [u8], from: Int, to: Int, depth: Int) {
  require goes_on(code, from, to, depth)
  require can_reach(functions, code, from, depth_before(functions, code, from, depth))
  claim can_reach(functions, code, to, depth)

  prove every path: Path {
    if leads_there(functions, code, from, depth_before(functions, code, from, depth), path.length) {
      can_reach(functions, code, to, depth)
    }
  } by {
    is_a_way(functions, code, to, Path { length: max(path.length, 0) + 1, depth })
  }
}
