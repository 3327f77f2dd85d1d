// The second pass, which follows every path through a function to find its joins and the depth of
// the stack at each step. It visits each step once.
import ./decoder { BadCode, Entry, Step }
import ./stack_code { StackFunction }

// Returns the greatest depth that the stack reaches.
pub fn trace_paths(edit steps: [Step], functions: [StackFunction], function: Size) -> Size
    fails BadCode {
  var deepest: Size = 0, index: Size = 0, depth: Size = 0

  // Steps that a jump has reached, but that haven't been followed yet.
  var waiting = List<u32>()

  // Whether the path being followed has just come to a step that no other has reached.
  var is_new = fall_into(edit steps, 0, 0, functions, function)
  loop {
    if not is_new {
      index = waiting.pop() else return deepest
      depth = steps[index].depth
    }

    Step { op, offset, operand, .. } = steps[index]
    pops = if op is :call { functions[operand].parameter_count } else { op.pops }
    if depth < pops { fail BadCode { function, offset, problem: :stack_underflow } }
    depth = depth - pops + op.pushes
    deepest = max(deepest, depth)

    if op.operand is :target {
      entry: Entry = if operand > index { :by_jump } else { :join }
      if arrive(edit steps[operand], entry, depth, function) { waiting.push(operand) }
    }

    index += 1
    is_new = op.falls_through and fall_into(edit steps, index, depth, functions, function)
  }
}

inline fn fall_into(
  edit steps: [Step],
  index: Size,
  depth: Size,
  functions: [StackFunction],
  function: Size,
) -> Bool {
  if index >= steps.size {
    fail BadCode { function, offset: functions[function].code.size, problem: :runs_off_end }
  }

  arrive(edit steps[index], :in_order, depth, function)
}

// Records one way into a step, and returns whether it's the first.
inline fn arrive(edit step: Step, entry: Entry, depth: Size, function: Size) -> Bool {
  if step.entry is :unreached {
    step.entry = entry
    step.depth = u32(depth)
    return true
  }

  if step.depth != depth {
    fail BadCode { function, offset: step.offset, problem: :depth_mismatch }
  }

  step.entry = :join
  false
}
