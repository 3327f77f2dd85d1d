import regcode { assemble }

test "a switch pops a value, and goes to that entry or else to its default" (value: Int) {
  code = assemble("push 5; get 0; switch a b other; a:; neg; b:; dup; add; other:; ret")
  functions = [StackFunction { parameter_count: 1, local_count: 1, code }]
  var memory = List<Int>()
  expect run(functions, 0, [value], edit memory, (_, _, _) => {}) == match value {
    0 => -10
    1 => 10
    else => 5
  }
}
