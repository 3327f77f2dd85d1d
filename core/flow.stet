// The second pass, which follows every path through a function to find its joins and the depth of
// the stack at each step. It visits each step once.
part proofs/flow

import ../rules/bytecode { after, has_target_at, offset_of }
import ../rules/faults {
  Path, can_reach, depth_before, goes_on, has_bad_target, has_fault, leads_there,
}
import ./decoder {
  BadCode, Entry, Step, arms_at, arms_of, finds_arms, is_decoded, is_jump, is_label, is_resolved,
  leads_to, max_code_size,
}
import ./stack_code { StackFunction }

// Returns the greatest depth that the stack reaches.
pub fn trace_paths(
  edit steps: [Step],
  step_at: [u32],
  constants: ProofOnly<[Int]>,
  functions: [StackFunction],
  function: Size,
) -> Size fails BadCode {
  require function < functions.size
  proved require is_decoded(functions, functions[function], steps, constants)
  proved require finds_arms(step_at, functions[function].code, steps)
  proved require every step in steps { step.entry is :unreached }
  claim never panics
  claim terminates
  claim if succeeds {
    is_decoded(functions, functions[function], steps, constants)
      and is_traced(functions, functions[function].code, steps, result)
  }

  claim if fails refusal {
    refusal.function == function
      and has_fault(functions, functions[function], refusal.offset, refusal.problem)
  }

  spec code = functions[function].code

  // An importer can't show that `steps.map` returns, and would lose the proof that the loop ends.
  spec var done = range_list(0, steps.size).map(_ => false)
  spec var jumpers = range_list(0, steps.size).map(_ => 0)
  proof the_start_is_reached(functions, code)
  var deepest: Size = 0, index: Size = 0, depth: Size = 0

  // Steps that a jump has reached, but that haven't been followed yet.
  var waiting = List<u32>()

  // Whether the path being followed has just come to a step that no other has reached.
  var is_new = fall_into(edit steps, 0, 0, functions, function)
  loop {
    invariant keeps_instructions(old steps, steps)
    invariant starts_well(steps) and done_steps_leave_well(functions, code, steps, done, deepest)
    invariant entries_have_causes(code, steps, done, jumpers)
    invariant lone_jumps_are_known(code, steps, done, jumpers)
    invariant are_waiting(steps, done, waiting, if is_new { index } else { -1 })
    invariant not is_new or depth == steps[index].depth
    invariant deepest <= done.count(is_done => is_done)
    invariant have_paths(functions, code, steps)
    decreases steps.size - done.count(is_done => is_done)

    if not is_new {
      proof if waiting.is_empty() {
        all_done_is_traced(functions, code, steps, done, jumpers, deepest)
      }

      index = waiting.pop() else return deepest
      depth = steps[index].depth
    }

    Step { op, offset, operand, .. } = steps[index]
    if op.operand is :target and operand == steps.size {
      proof end_is_a_bad_target(functions, code, offset, depth, u32(code.size))
      fail BadCode { function, offset, problem: :bad_target }
    }

    if op is :switch {
      arms = arms_of(steps[index], functions[function].code, step_at)
      proof arms_are_reached(functions, code, steps, index, arms)
      if arms.has(u32(steps.size)) { fail BadCode { function, offset, problem: :bad_target } }

      if depth == 0 { fail BadCode { function, offset, problem: :stack_underflow } }
      spec (before, was_done) = (steps, done)
      spec done[index] = true
      fan_out(edit steps, index, arms, depth - 1, edit waiting, function, proof_only(done))
      proof switch_is_done(functions, code, before, steps, was_done, jumpers, deepest, index, arms)
      spec jumpers = jumpers_after(jumpers, index, arms)
      is_new = false
      continue
    }

    pops = if op is :call { functions[operand].parameter_count } else { op.pops }
    if depth < pops { fail BadCode { function, offset, problem: :stack_underflow } }
    depth = depth - pops + op.pushes
    deepest = max(deepest, depth)
    spec done[index] = true

    if op.operand is :target {
      entry: Entry = if operand > index { :by_jump } else { :join }
      proof paths_go_on(functions, code, offset, steps[operand].offset, depth)
      spec jumpers[operand] = index
      if arrive(edit steps[operand], entry, depth, function) { waiting.push(operand) }
    }

    proof if op.falls_through {
      paths_go_on(functions, code, offset, after(code, offset), depth)
    }

    index += 1
    is_new = op.falls_through and fall_into(edit steps, index, depth, functions, function)
  }
}

// A switch is one way into each of its arms, however many entries name it. So the arms that have
// another way in are dealt with before any is marked as reached.
fn fan_out(
  edit steps: [Step],
  switch: Size,
  arms: [u32],
  depth: Size,
  edit waiting: List<u32>,
  function: Size,
  done: ProofOnly<[Bool]>,
) fails BadCode {
  proved require depth <= max_code_size and are_waiting(steps, done, waiting, -1)
  proved require every arm in arms { arm < steps.size }
  proved require every index, step in steps { is_reached(step) or not done[index] }
  claim never panics
  claim if succeeds {
    has_fanned_out(old steps, steps, switch, arms, depth) and are_waiting(steps, done, waiting, -1)
  }

  claim if fails refusal {
    any arm in arms {
      step = (old steps)[arm]
      refusal == BadCode { function, offset: step.offset, problem: :depth_mismatch }
        and is_reached(step)
        and step.depth != depth
    }
  }

  for place, arm in arms {
    invariant keeps_instructions(old steps, steps) and every index, step in old steps {
      if is_reached(step) and is_among(arms, place, index) {
        steps[index] == Step { ..step, entry: :join } and step.depth == depth
      } else {
        steps[index] == step
      }
    }

    if steps[arm].entry is not :unreached { _ = arrive(edit steps[arm], :join, depth, function) }
  }

  spec joined = steps
  start = waiting.size
  for place, arm in arms {
    invariant keeps_instructions(joined, steps) and every index, step in joined {
      if not is_reached(step) and is_among(arms, place, index) {
        steps[index].depth == depth
          and steps[index].entry == if index > switch { Entry.by_jump } else { Entry.join }
      } else {
        steps[index] == step
      }
    }

    if steps[arm].entry is :unreached {
      _ = arrive(edit steps[arm], if arm > switch { :by_jump } else { :join }, depth, function)
      waiting.push(arm)
    }
  }

  // The first entry's path is the next to be followed.
  waiting[start..].reverse()
}

inline fn fall_into(
  edit steps: [Step],
  index: Size,
  depth: Size,
  functions: [StackFunction],
  function: Size,
) -> Bool {
  if index >= steps.size {
    fail BadCode { function, offset: functions[function].code.size, problem: :runs_off_end }
  }

  arrive(edit steps[index], :in_order, depth, function)
}

// Records one way into a step, and returns whether it's the first.
inline fn arrive(edit step: Step, entry: Entry, depth: Size, function: Size) -> Bool {
  if step.entry is :unreached {
    step.entry = entry
    step.depth = u32(depth)
    return true
  }

  if step.depth != depth {
    fail BadCode { function, offset: step.offset, problem: :depth_mismatch }
  }

  step.entry = :join
  false
}
