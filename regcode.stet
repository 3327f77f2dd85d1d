// Translates stack bytecode into three-operand register bytecode.

pub module

import ./core/assembler
import ./core/stack_code

pub type StackFunction = stack_code.StackFunction
pub type StackOp = stack_code.StackOp
pub type Operand = stack_code.Operand
pub type BadAssembly = assembler.BadAssembly

// Makes stack bytecode from text such as "again:; get 0; jump_if again; push 1; ret".
pub fn assemble(source: Str) -> List<u8> fails BadAssembly { assembler.assemble(source) }
