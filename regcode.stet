// Translates stack bytecode into three-operand register bytecode, which an interpreter can run with
// fewer dispatches.

pub module

import ./core/assembler
import ./core/batches
import ./core/decoder
import ./core/register_code
import ./core/stack_code

// What goes in.
pub type StackFunction = stack_code.StackFunction
pub type StackOp = stack_code.StackOp
pub type Operand = stack_code.Operand

// What comes out.
pub type RegisterFunction = register_code.RegisterFunction
pub type Instruction = register_code.Instruction
pub type RegisterOp = register_code.RegisterOp
pub type Shape = register_code.Shape

// What's refused.
pub type BadCode = decoder.BadCode
pub type Problem = decoder.Problem
pub type BadAssembly = assembler.BadAssembly

// Checks and translates a module's functions. A call names its callee by its position in this
// list, and the result is in the same order.
pub fn translate(functions: [StackFunction]) -> List<RegisterFunction> fails BadCode {
  tested claim if succeeds {
    result.size == functions.size and every index, output in result {
      is_contained(output, functions) and maps_back(output, functions[index].code)
    }
  }

  batches.translate(functions)
}

// Makes stack bytecode from text such as "again:; get 0; jump_if again; push 1; ret".
pub fn assemble(source: Str) -> List<u8> fails BadAssembly { assembler.assemble(source) }

// No instruction can take an interpreter outside the function's frame or its code, change a
// constant, or give a callee the wrong number of arguments.
spec fn is_contained(output: RegisterFunction, functions: [StackFunction]) -> Bool {
  output.first_temporary() <= output.register_count
    and output.instructions.last() is some(last)
    and last.op is :jump | :ret | :trap
    and every instruction in output.instructions { is_in_range(instruction, output, functions) }
}

spec fn is_in_range(
  instruction: Instruction,
  output: RegisterFunction,
  functions: [StackFunction],
) -> Bool {
  Instruction { op, a, b, c } = instruction
  size = output.register_count
  can_write = a < output.local_count or output.first_temporary() <= a < size
  can_jump = a < output.instructions.size
  match op.shape {
    :unary => can_write and b < size and c == 0
    :binary => can_write and b < size and c < size
    :store => a == 0 and b < size and c < size
    :jump => can_jump and b == 0 and c == 0
    :branch => can_jump and b < size and c == 0
    :compare => can_jump and b < size and c < size
    :call => can_write
      and b < functions.size
      and output.arguments_of(instruction).size == functions[b].parameter_count
      and every register in output.arguments_of(instruction) { register < size }
    :ret => a == 0 and b < size and c == 0
    :trap => a == 0 and b == 0 and c == 0
  }
}

// Every instruction has an offset in the code. Unless it's a move, the same operation is there, or
// the branch that a comparison was combined with.
spec fn maps_back(output: RegisterFunction, code: [u8]) -> Bool {
  output.offsets.size == output.instructions.size
    and every address, instruction in output.instructions {
      code.get(output.offsets[address]) is some(opcode)
        and StackOp.all.get(opcode) is some(original)
        and match instruction.op.shape {
          :branch | :compare => original is :jump_if | :jump_unless
          else => instruction.op is :move or instruction.op.name == original.name
        }
    }
}
