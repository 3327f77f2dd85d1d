import ../bench/functions { function_of }
import ../tests/audit { audit }

// It adds up the numbers to its argument. Its second local has to start at 0, and to outlast a
// call.
const sum_source = """
    get 1; get 0; add; set 1
    get 0; jump_unless out
    get 0; push 1; sub; call 0; get 1; add; ret
  out:
    get 1; ret
  """

test "a frame that's used again starts afresh, and isn't one that a call is still using" {
  original = [
    function_of(sum_source, 1, 2),
    function_of("push 10; call 0; push 4; call 0; add; ret", 0, 1),
  ]
  var memory = List<Int>()
  expect run(regcode.translate(original), 1, [], edit memory, (_, _, _) => {}) == 65
  audit(original, [[]])
}

// The run starts in the second function, so that one's first frame isn't made by a call.
test "functions that call each other keep their own locals and constants" {
  sources = [100, 7].map(constant => """
      get 1; push {constant}; add; set 1
      get 0; jump_unless out
      get 0; push 1; sub; call 0; get 0; push 1; sub; call 1; sub; get 1; mul; ret
    out:
      get 1; ret
    """)

  original = sources.map(source => function_of(source, 1, 2))
  audit(original, [[0], [1], [2], [3]])
}

test "a function gets only as many frames as it has had calls in progress at once" {
  functions = regcode.translate([
    function_of(sum_source, 1, 2),
    function_of("get 0; call 0; ret", 1, 1),
    function_of("push 5; ret", 0, 0),
    function_of("push 2; call 0; push 4; call 1; push 3; call 0; push 4; call 1; ret", 0, 0),
  ])

  var frame = new_frame(functions[3]), spares = Spares(), memory = List<Int>()
  expect call(functions, 3, edit frame, edit spares, edit memory, 0, (_, _, _) => {}) == 10
  expect spares.map((function, frames) => (Int(function), frames.size)) == [(0, 5), (1, 1)]
}
