// Translates stack bytecode into three-operand register bytecode, which an interpreter can run with
// fewer dispatches.

pub module

must not panic

import ./core/assembler
import ./core/batches
import ./core/decoder
import ./core/register_code
import ./core/stack_code
import ./rules/faults { is_first_refusal }
import ./rules/output { are_translations }

// What goes in.
pub type StackFunction = stack_code.StackFunction
pub type StackOp = stack_code.StackOp
pub type Operand = stack_code.Operand

// What comes out.
pub type RegisterFunction = register_code.RegisterFunction
pub type Instruction = register_code.Instruction
pub type RegisterOp = register_code.RegisterOp
pub type Shape = register_code.Shape

// What's refused.
pub type BadCode = decoder.BadCode
pub type Problem = decoder.Problem
pub type BadAssembly = assembler.BadAssembly

// Checks and translates a module's functions. A call names its callee by its position in this
// list, and the result is in the same order.
pub fn translate(functions: [StackFunction]) -> List<RegisterFunction> fails BadCode {
  // No module makes it panic or hang.
  claim never panics
  claim terminates

  // A module is only accepted if it's valid. Each function then does the same as its original,
  // but for the jumps that it passes over. It stays inside its frame, and maps back to the
  // original.
  claim if succeeds { are_translations(functions, result) }

  // A module is only refused for a fault that it has, in its first bad function.
  claim if fails refusal { is_first_refusal(functions, refusal) }

  batches.translate(functions)
}

// Makes stack bytecode from text such as "again:; get 0; jump_if again; push 1; ret".
pub fn assemble(source: Str) -> List<u8> fails BadAssembly { assembler.assemble(source) }
