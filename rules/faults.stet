// What makes stack code bad, for the claims about refusals.
import ../core/decoder { Problem }
import ../core/stack_code { StackFunction }
import ./bytecode { after, is_start, op_at, operand_at }

// The function has this problem at this offset.
pub spec fn has_fault(
  functions: [StackFunction],
  function: StackFunction,
  offset: Int,
  problem: Problem,
) -> Bool {
  match problem {
    :too_large => offset == 0 and function.code.size > 64 * 1024 * 1024
    :too_many_parameters => offset == 0 and function.parameter_count > function.local_count
    :bad_target => is_start(function.code, offset) and has_bad_target(function.code, offset)
    else => is_start(function.code, offset) and misreading(functions, function, offset) == problem
  }
}

// What's wrong with the instruction at this offset, taken by itself.
pub spec fn misreading(
  functions: [StackFunction],
  function: StackFunction,
  offset: Int,
) -> Problem? {
  code = function.code
  op = op_at(code, offset) else return :unknown_opcode
  if after(code, offset) > code.size { return :truncated }
  if op is :get | :set and operand_at(code, offset) >= function.local_count {
    return :no_such_local
  }

  if op is :call and operand_at(code, offset) >= functions.size { :no_such_function } else { none }
}

pub spec fn has_bad_target(code: [u8], offset: Int) -> Bool {
  op_at(code, offset) is some(:jump | :jump_if | :jump_unless)
    and not is_start(code, operand_at(code, offset))
}
