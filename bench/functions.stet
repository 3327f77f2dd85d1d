// Makes stack functions and reads valid code back, for the benches and the tests.
import regcode { StackFunction, StackOp, assemble }

pub fn function_of(source: Str, parameter_count: u8 = 2, local_count: u16 = 2) -> StackFunction {
  function_with(assemble(source), parameter_count, local_count)
}

pub fn function_with(code: [u8], parameter_count: u8 = 2, local_count: u16 = 2) -> StackFunction {
  StackFunction { parameter_count, local_count, code }
}

pub fn op_at(code: [u8], offset: Int) -> StackOp { StackOp.all[code[offset]] }

// Returns where the instruction at this offset ends, which for a switch is after its table.
pub fn after(code: [u8], offset: Int) -> Int {
  op = op_at(code, offset)
  offset + if op is :switch { 7 + 4 * Int(code.load_le16(offset + 1)) } else { 1 + op.operand.size }
}

pub fn ops_in(code: [u8]) -> List<StackOp> {
  var ops = List<StackOp>(), offset = 0
  while offset < code.size {
    ops.push(op_at(code, offset))
    offset = after(code, offset)
  }

  ops
}

expect ops_in(assemble("get 0; switch a a; a:; push 300; ret")) == [:get, :switch, :push32, :ret]
