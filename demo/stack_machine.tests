import ../bench/functions { function_of }

test "a switch pops a value, and goes to that entry or else to its default" (value: Int) {
  source = "push 5; get 0; switch a b other; a:; neg; b:; dup; add; other:; ret"
  functions = [function_of(source, 1, 1)]
  var memory = List<Int>()
  expect run(functions, 0, [value], edit memory, (_, _, _) => {}) == match value {
    0 => -10
    1 => 10
    else => 5
  }
}
