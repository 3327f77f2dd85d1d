// What the second pass finds, for its proof and the translator's.
part of flow

pub spec fn is_reached(step: Step) -> Bool { step.entry is not :unreached }

pub spec fn pops_of(functions: [StackFunction], step: Step) -> Int {
  if step.op is not :call { return step.op.pops }
  callee = functions.get(step.operand) else return 0
  callee.parameter_count
}

pub spec fn depth_after(functions: [StackFunction], step: Step) -> Int {
  step.depth - pops_of(functions, step) + step.op.pushes
}

pub spec fn jumps_to(code: [u8], step: Step, target: Int) -> Bool {
  is_reached(step) and leads_to(code, step, target)
}

// Every path has been followed, and each step's entry says what its comment does.
pub spec fn is_traced(functions: [StackFunction], code: [u8], steps: [Step], deepest: Int) -> Bool {
  starts_well(steps)
    and deepest <= steps.size
    and (every index, step in steps {
      not is_reached(step) or leaves_well(functions, code, steps, index, deepest)
    })
    and every index in 0..steps.size { has_its_way_in(code, steps, index) }
}

pub spec fn starts_well(steps: [Step]) -> Bool {
  steps.size > 0 and steps[0].entry is :in_order | :join and steps[0].depth == 0
}

// The step has its operands, and the steps that it leads to expect the depth that it leaves.
pub spec fn leaves_well(
  functions: [StackFunction],
  code: [u8],
  steps: [Step],
  index: Int,
  deepest: Int,
) -> Bool {
  step = steps.get(index) else return false
  depth = depth_after(functions, step)
  falls_well =
    steps.get(index + 1) is some(next) and next.entry is :in_order | :join and next.depth == depth

  pops_of(functions, step) <= step.depth <= deepest
    and depth <= deepest
    and (falls_well or not step.op.falls_through)
    and (not is_jump(step.op) or expects_jump(steps, index, step.operand, depth))
    and (step.op is not :switch
      or every arm in arms_at(code, step.offset) { expects_jump(steps, index, arm, depth) })
}

pub spec fn expects_jump(steps: [Step], from: Int, target: Int, depth: Int) -> Bool {
  step = steps.get(target) else return false
  step.depth == depth and (step.entry is :join or (step.entry is :by_jump and target > from))
}

pub spec fn has_its_way_in(code: [u8], steps: [Step], index: Int) -> Bool {
  step = steps.get(index) else return false
  match step.entry {
    :in_order => index == 0 or (is_reached(steps[index - 1]) and steps[index - 1].op.falls_through)
    :by_jump => any from in 0..index { is_only_jump(code, steps, from, index) }
    :join => is_label(code, steps, index)
    :unreached => true
  }
}

pub spec fn is_only_jump(code: [u8], steps: [Step], from: Int, target: Int) -> Bool {
  0 <= from < steps.size
    and jumps_to(code, steps[from], target)
    and every other, step in steps { other == from or not jumps_to(code, step, target) }
}

// Only entries and depths have changed.
pub spec fn keeps_instructions(before: [Step], now: [Step]) -> Bool {
  now.size == before.size and every index, step in now {
    step.op == before[index].op
      and step.offset == before[index].offset
      and step.operand == before[index].operand
  }
}

// The steps that are `done` have been followed.
spec fn done_steps_leave_well(
  functions: [StackFunction],
  code: [u8],
  steps: [Step],
  done: [Bool],
  deepest: Int,
) -> Bool {
  done.size == steps.size and every index, step in steps {
    (not is_reached(step) or step.depth <= deepest)
      and (not done[index]
        or (is_reached(step) and leaves_well(functions, code, steps, index, deepest)))
  }
}

// Each entry has its cause among the steps that are done. `jumpers` has the latest jump to each.
spec fn entries_have_causes(code: [u8], steps: [Step], done: [Bool], jumpers: [Int]) -> Bool {
  done.size == steps.size and jumpers.size == steps.size and every index, step in steps {
    from = jumpers[index]
    match step.entry {
      :unreached => true
      :in_order => index == 0 or (done[index - 1] and steps[index - 1].op.falls_through)
      :by_jump => 0 <= from < index and done[from] and jumps_to(code, steps[from], index)
      :join => 0 <= from < steps.size and jumps_to(code, steps[from], index)
    }
  }
}

spec fn lone_jumps_are_known(code: [u8], steps: [Step], done: [Bool], jumpers: [Int]) -> Bool {
  done.size == steps.size and jumpers.size == steps.size and every index, step in steps {
    not done[index] or every other, target in steps {
      not leads_to(code, step, other)
        or (is_reached(target) and (target.entry is :join or jumpers[other] == index))
    }
  }
}

// A switch has been recorded as one way into each of its arms.
spec fn has_fanned_out(before: [Step], now: [Step], switch: Int, arms: [u32], depth: Int) -> Bool {
  keeps_instructions(before, now) and every index, step in before {
    if not is_among(arms, arms.size, index) {
      now[index] == step
    } else {
      now[index].depth == depth
        and (not is_reached(step) or step.depth == depth)
        and now[index].entry
          == if is_reached(step) or index <= switch { Entry.join } else { Entry.by_jump }
    }
  }
}

// It's one of the first few arms.
pub spec fn is_among(arms: [u32], count: Int, index: Int) -> Bool {
  any place in 0..min(count, arms.size) { arms[place] == index }
}

spec fn jumpers_after(jumpers: [Int], switch: Int, arms: [u32]) -> List<Int> {
  opaque

  claim result.size == jumpers.size
  claim every index, jumper in jumpers {
    result[index] == if is_among(arms, arms.size, index) { switch } else { jumper }
  }

  range_list(0, jumpers.size)
    .map(index => if is_among(arms, arms.size, index) { switch } else { jumpers[index] })
}

proof fn switch_is_done(
  functions: [StackFunction],
  code: [u8],
  before: [Step],
  now: [Step],
  done: [Bool],
  jumpers: [Int],
  deepest: Int,
  index: Int,
  arms: [u32],
) {
  require 0 <= index < before.size,
    before[index].op is :switch,
    is_reached(before[index]),
    before[index].depth > 0
  require arms == arms_at(code, before[index].offset), every arm in arms { arm < before.size }
  require has_fanned_out(before, now, index, arms, before[index].depth - 1)
  require starts_well(before),
    done_steps_leave_well(functions, code, before, done, deepest),
    not done[index]
  require entries_have_causes(code, before, done, jumpers),
    lone_jumps_are_known(code, before, done, jumpers)

  spec (now_done, now_jumpers) =
    (done.with_item_at(index, true), jumpers_after(jumpers, index, arms))
  claim starts_well(now) and done_steps_leave_well(functions, code, now, now_done, deepest)
  claim entries_have_causes(code, now, now_done, now_jumpers)
  claim lone_jumps_are_known(code, now, now_done, now_jumpers)

  prove every other in 0..now.size {
    is_among(arms, arms.size, other) == leads_to(code, before[index], other)
  }
}

proof fn arms_are_reached(
  functions: [StackFunction],
  code: [u8],
  steps: [Step],
  index: Int,
  arms: [u32],
) {
  require 0 <= index < steps.size

  spec step = steps[index]

  require step.op is :switch,
    is_resolved(code, step, steps.size),
    arms == arms_at(code, step.offset)
  require can_reach(functions, code, step.offset, step.depth)

  claim every arm in arms {
    arm <= steps.size and has_target_at(code, step.offset, offset_of(code, arm))
  }

  claim every arm in arms {
    step.depth == 0 or can_reach(functions, code, offset_of(code, arm), step.depth - 1)
  } by {
    if step.depth > 0 {
      paths_go_on(functions, code, step.offset, offset_of(code, arm), step.depth - 1)
    }
  }
}

proof fn all_done_is_traced(
  functions: [StackFunction],
  code: [u8],
  steps: [Step],
  done: [Bool],
  jumpers: [Int],
  deepest: Int,
) {
  require starts_well(steps), deepest <= steps.size
  require done_steps_leave_well(functions, code, steps, done, deepest)
  require entries_have_causes(code, steps, done, jumpers),
    lone_jumps_are_known(code, steps, done, jumpers)
  require every index, step in steps { done[index] or not is_reached(step) }
  claim is_traced(functions, code, steps, deepest)
}

// These are the steps that are reached and not done, once each. The current one may be -1.
spec fn are_waiting(steps: [Step], done: [Bool], waiting: [u32], current: Int) -> Bool {
  done.size == steps.size
    and (current == -1
      or (0 <= current < steps.size and is_reached(steps[current]) and not done[current]))
    and (every index in waiting {
      index < steps.size and is_reached(steps[index]) and not done[index] and index != current
    })
    and (every later in 0..waiting.size {
      every earlier in 0..later { waiting[earlier] != waiting[later] }
    })
    and every index, step in steps {
      not is_reached(step)
        or done[index]
        or index == current
        or any other in waiting { other == index }
    }
}

spec fn have_paths(functions: [StackFunction], code: [u8], steps: [Step]) -> Bool {
  every step in steps {
    not is_reached(step) or can_reach(functions, code, step.offset, step.depth)
  }
}

proof fn the_start_is_reached(functions: [StackFunction], code: [u8]) {
  claim can_reach(functions, code, 0, 0)
}

proof fn is_a_way(functions: [StackFunction], code: [u8], offset: Int, path: Path) {
  require leads_there(functions, code, offset, path.depth, path.length)
  claim can_reach(functions, code, offset, path.depth)
}

proof fn paths_go_on(functions: [StackFunction], code: [u8], from: Int, to: Int, depth: Int) {
  require goes_on(code, from, to, depth)
  require can_reach(functions, code, from, depth_before(functions, code, from, depth))
  claim can_reach(functions, code, to, depth)

  prove every path: Path {
    if leads_there(functions, code, from, depth_before(functions, code, from, depth), path.length) {
      can_reach(functions, code, to, depth)
    }
  } by {
    is_a_way(functions, code, to, Path { length: max(path.length, 0) + 1, depth })
  }
}

proof fn end_is_a_bad_target(
  functions: [StackFunction],
  code: [u8],
  offset: Int,
  depth: Int,
  end: u32,
) {
  require end == code.size,
    has_target_at(code, offset, end),
    can_reach(functions, code, offset, depth)
  claim has_bad_target(functions, code, offset)
}
