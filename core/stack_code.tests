import ../bench/functions { function_with }
import ../tests/helpers { answer, expect_panic, lines_of, listed, translated }
import ./assembler { assemble }

const three_ways =
  "get 0; switch a b other; a:; push 10; ret; b:; push 20; ret; other:; push -1; ret"

test "a compiler can write a switch from its offsets, at once or when they're known" {
  expected = assemble("top:; get 0; switch a top b; a:; trap; b:; trap")
  var code = assemble("get 0")
  StackOp.append_switch(edit code, [18, 0], 19)
  expect code == expected[..18]

  code = assemble("get 0")
  StackOp.append_switch(edit code, [0, 0], 0)
  code.extend(assemble("trap; trap"))
  StackOp.store_switch(edit code, 3, [18, 0], 19)
  expect code == expected
}

fn stored(code: [u8], offset: Size, entries: [u32], default: u32) -> List<u8> {
  var changed = copy code
  StackOp.store_switch(edit changed, offset, entries, default)
  changed
}

test "a switch's targets can be replaced" {
  swapped = "get 0; switch b a other; a:; push 10; ret; b:; push 20; ret; other:; push -1; ret"
  expect stored(assemble(three_ways), 3, [21, 18], 24) == assemble(swapped)
  expect assemble(swapped).size == 27
  expect listed(swapped)
    == ["switch l0 -> 2 1 else 3 @3", "ret #10 @20", "ret #20 @23", "ret #-1 @26"]

  expect [0, 1, 2].map(value => answer(swapped, value)) == [20, 10, -1]
}

test "so can the default of a switch that has no entries" {
  arms = "a:; push 1; ret; b:; push 2; ret"
  code = assemble("get 0; switch a; {arms}")
  expect stored(code, 3, [], 13) == assemble("get 0; switch b; {arms}")
  expect answer("get 0; switch b; {arms}", 0) == 2
}

test "storing too many targets or too few panics" {
  expect_panic(() => stored(assemble(three_ways), 3, [18, 21, 24], 24))
  expect_panic(() => stored(assemble(three_ways), 3, [18], 24))
}

test "so does storing them where there's no switch" {
  expect_panic(() => stored(assemble(three_ways), 0, [18, 21], 24))
  expect_panic(() => stored(List.filled(7, u8(0)), 0, [], 0))
}

test "an operand that looks like a switch is taken for one" {
  code = stored(assemble("push64 36; ret"), 1, [], 1)
  expect lines_of(translated(function_with(code))) == ["ret #16777252 @9"]
}

// The last switch has 256 entries, so that its count is 0 in the low byte, and is cut short.
test "at any offset and with any count, it either panics or changes just that switch's targets" {
  code = assemble("a:; switch a; switch a a; get 0; switch a a a; trap") + [36, 0, 1, 0, 0, 0, 0]
  (offset, count) = (each(0..=code.size), each(0, 1, 2, 3, 256))
  entries = List.filled(count, u32.max_value())
  if [(0, 0), (7, 1), (21, 2)].has((offset, count)) {
    table = List.filled(4 * count + 4, u8(255))
    expect stored(code, offset, entries, u32.max_value())
      == code[..offset + 3] + table + code[offset + 3 + table.size..]
  } else {
    expect_panic(() => stored(code, offset, entries, u32.max_value()))
  }
}
