// Makes stack functions and reads their code back, for the benches and the tests.
import regcode { StackFunction, StackOp, assemble }
import ../core/stack_code { target_position }

pub fn function_of(source: Str, parameter_count: u8 = 2, local_count: u16 = 2) -> StackFunction {
  function_with(assemble(source), parameter_count, local_count)
}

pub fn function_with(code: [u8], parameter_count: u8 = 2, local_count: u16 = 2) -> StackFunction {
  StackFunction { parameter_count, local_count, code }
}

// Returns none if an opcode is unknown, or the last instruction is cut short.
pub fn ops_in(code: [u8]) -> List<StackOp>? {
  var ops = List<StackOp>(), offset = 0
  while offset < code.size {
    op = try StackOp.all.get(code[offset])
    ops.push(op)
    offset = if op is :switch {
      target_position(offset, Int(try code.le16(offset + 1)) + 1)
    } else {
      offset + 1 + op.operand.size
    }
  }

  if offset == code.size { ops } else { none }
}

expect ops_in(assemble("get 0; switch a a; a:; push 300; ret")) == [:get, :switch, :push32, :ret]
expect ops_in("4") is none and ops_in([36, 0]) is none and ops_in([3, 0]) is none
