// Makes stack functions, for the benches and the tests.
import regcode { StackFunction, assemble }

pub fn function_of(source: Str, parameter_count: u8 = 2, local_count: u16 = 2) -> StackFunction {
  function_with(assemble(source), parameter_count, local_count)
}

pub fn function_with(code: [u8], parameter_count: u8 = 2, local_count: u16 = 2) -> StackFunction {
  StackFunction { parameter_count, local_count, code }
}
