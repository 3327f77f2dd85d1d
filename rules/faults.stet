// What makes stack code bad, for the claims about refusals.
import ../core/decoder { BadCode, Problem }
import ../core/stack_code { StackFunction }
import ./bytecode { after, has_target_at, is_start, op_at, operand_at }

// A way through a function from its start: how many instructions it runs, and how many values it
// leaves on the stack.
pub spec data Path { length: Int, depth: Int }

// The function that's named has that problem at that offset, and those before it have none.
pub spec fn is_first_refusal(functions: [StackFunction], refusal: BadCode) -> Bool {
  function = functions.get(refusal.function) else return false
  has_fault(functions, function, refusal.offset, refusal.problem)
    and every earlier in 0..refusal.function { is_valid(functions, functions[earlier]) }
}

pub spec fn is_valid(functions: [StackFunction], function: StackFunction) -> Bool {
  opaque

  every offset: Int, problem: Problem { not has_fault(functions, function, offset, problem) }
}

// The function has this problem at this offset.
pub spec fn has_fault(
  functions: [StackFunction],
  function: StackFunction,
  offset: Int,
  problem: Problem,
) -> Bool {
  code = function.code
  match problem {
    :too_large => offset == 0 and code.size > 64 * 1024 * 1024
    :too_many_parameters => offset == 0 and function.parameter_count > function.local_count
    :unknown_opcode | :truncated | :no_such_local | :no_such_function =>
      is_start(code, offset) and misreading(functions, function, offset) == problem
    :bad_target => is_start(code, offset) and has_bad_target(functions, code, offset)
    :stack_underflow => any depth: Int {
      can_reach(functions, code, offset, depth) and depth < pops_at(functions, code, offset)
    }
    :depth_mismatch => any one: Int, other: Int {
      can_reach(functions, code, offset, one)
        and can_reach(functions, code, offset, other)
        and one != other
    }
    :runs_off_end => offset == code.size
      and any depth: Int { can_reach(functions, code, offset, depth) }
  }
}

// What's wrong with the instruction at this offset, taken by itself.
pub spec fn misreading(
  functions: [StackFunction],
  function: StackFunction,
  offset: Int,
) -> Problem? {
  code = function.code
  op = op_at(code, offset) else return :unknown_opcode
  if after(code, offset) > code.size { return :truncated }
  if op is :get | :set and operand_at(code, offset) >= function.local_count {
    return :no_such_local
  }

  if op is :call and operand_at(code, offset) >= functions.size { :no_such_function } else { none }
}

// A jump or a switch has to lead to the start of an instruction. If no path reaches it, the end
// will also do.
pub spec fn has_bad_target(functions: [StackFunction], code: [u8], offset: Int) -> Bool {
  any target: u32 {
    has_target_at(code, offset, target)
      and not is_start(code, target)
      and (target != code.size or any depth: Int { can_reach(functions, code, offset, depth) })
  }
}

// Some path gets to this offset with this many values on the stack. A branch may go either way,
// and a switch to any of its targets.
pub spec fn can_reach(functions: [StackFunction], code: [u8], offset: Int, depth: Int) -> Bool {
  opaque

  any path: Path {
    path.depth == depth and leads_there(functions, code, offset, depth, path.length)
  }
}

pub spec fn leads_there(
  functions: [StackFunction],
  code: [u8],
  offset: Int,
  depth: Int,
  length: Int,
) -> Bool {
  decreases length

  if length <= 0 { return offset == 0 and depth == 0 }
  any from in 0..code.size {
    goes_on(code, from, offset, depth)
      and leads_there(functions, code, from, depth_before(functions, code, from, depth), length - 1)
  }
}

// The instruction at `from` can be followed by the one at `to`, and can leave this many values.
pub spec fn goes_on(code: [u8], from: Int, to: Int, depth: Int) -> Bool {
  op = op_at(code, from) else return false
  falls_there = op is not (:jump | :ret | :trap | :switch) and after(code, from) == to
  depth >= op.pushes and (falls_there or has_target_at(code, from, to))
}

// The depth before an instruction that leaves this depth.
pub spec fn depth_before(functions: [StackFunction], code: [u8], offset: Int, depth: Int) -> Int {
  op = op_at(code, offset) else return depth
  depth - op.pushes + pops_at(functions, code, offset)
}

pub spec fn pops_at(functions: [StackFunction], code: [u8], offset: Int) -> Int {
  op = op_at(code, offset) else return 0
  if op is not :call { return op.pops }
  callee = functions.get(operand_at(code, offset)) else return 0
  callee.parameter_count
}
