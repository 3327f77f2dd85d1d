import ./assembler { assemble }

fn function_of(size: Size) -> StackFunction {
  code = assemble("get 0; {"neg; ".repeat(size - 4)}ret")
  StackFunction { parameter_count: 1, local_count: 1, code }
}

test "a small module is one batch, and a larger one is shared evenly" {
  expect batch_bounds([]) == [0, 0]
  expect batch_bounds(List.filled(9, function_of(100))) == [0, 9]
  expect batch_bounds(List.filled(80, function_of(100))) == [0, 20, 40, 60, 80]
  expect batch_bounds([function_of(6000)] + List.filled(20, function_of(100))) == [0, 1, 21]
}

test "every function is translated once, in its place" (sizes: List<u8>) {
  functions = sizes.map(size => function_of(4 + 2 * Int(size)))
  expect translate(functions) == translator.translate(functions)
}

test "the first bad function is reported, whichever batch it's in" {
  var functions = List.filled(12, function_of(600))
  first = each(0..12)
  for edit function in functions[first..] { function.code[3] = 255 }
  expect translate(functions) fails BadCode { function: (first), .. }
}
