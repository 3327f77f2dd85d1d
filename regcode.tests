import random
import ./bench/functions { function_of }
import ./demo/register_machine
import ./tests/helpers { lines_of, listed, padding, translated }
import ./tests/programs { damage, random_module }

test "pushes become operands" {
  expect listed("get 0; push 2; mul; get 1; neg; sub; ret")
    == ["t0 = mul l0 #2 @5", "t1 = neg l1 @9", "t0 = sub t0 t1 @10", "ret t0 @11"]
}

test "shuffles make no instructions" {
  expect listed(
    "get 0; get 1; get 2; rot; swap; over; dup; drop; store; store; trap",
    local_count: 3,
  ) == ["store l2 l0 @14", "store l1 l0 @15", "trap @16"]
}

test "a result doesn't overwrite a value that a shuffle left in its home" {
  expect listed("get 0; get 1; neg; swap; neg; sub; ret")
    == ["t1 = neg l1 @6", "t2 = neg l0 @8", "t0 = sub t1 t2 @9", "ret t0 @10"]
}

test "a call reads its arguments where they are" {
  expect listed("push 4; get 0; call 0; get 2; call 0; ret", local_count: 3)
    == ["t0 = call 0(#4 l0) @5", "t0 = call 0(t0 l2) @13", "ret t0 @18"]
}

test "a value pushed from a local is saved before the local is overwritten" {
  expect listed("get 0; dup; push 9; set 0; add; ret")
    == ["t0 = move l0 @6", "l0 = move #9 @6", "t0 = add t0 t0 @9", "ret t0 @10"]
}

test "a local that nothing remembers isn't saved" {
  expect listed("get 1; get 0; drop; push 9; set 0; ret") == ["l0 = move #9 @9", "ret l1 @12"]
}

test "assigning a local to itself makes no instruction" {
  expect listed("get 0; get 0; set 0; ret") == ["ret l0 @9"]
}

test "a result goes straight to the local that it's assigned to" {
  expect listed("get 0; get 0; add; set 0; trap") == ["l0 = add l0 l0 @6", "trap @10"]
  expect listed("get 0; neg; dup; set 1; ret") == ["l1 = neg l0 @3", "ret l1 @8"]
  expect listed("get 0; get 1; call 0; set 1; trap") == ["l1 = call 0(l0 l1) @6", "trap @14"]
}

test "a remembered local is saved before a result overwrites it, as in x++" {
  expect listed("get 0; dup; push 1; add; set 0; ret")
    == ["t0 = move l0 @7", "l0 = add t0 #1 @6", "ret t0 @10"]
}

test "saving a local doesn't overwrite an operand" {
  expect listed("get 1; neg; get 0; swap; neg; set 0; ret")
    == ["t0 = neg l1 @3", "t2 = move l0 @9", "l0 = neg t0 @8", "ret t2 @12"]
}

test "an assignment that another path shares stays a move" {
  expect listed("get 0; neg; top:; set 1; get 2; jump top", local_count: 3)
    == ["t0 = neg l0 @3", "l1 = move t0 @4", "t0 = move l2 @10", "jump -> 1 @10"]
}

test "a result isn't written to a local across a join" {
  expect listed("get 0; neg; top:; dup; set 1; jump top")
    == ["t0 = neg l0 @3", "l1 = move t0 @5", "jump -> 1 @8"]
}

test "both arms of a choice leave their value in the same register" {
  expect listed("get 0; jump_if other; get 1; jump end; other:; push 7; end:; ret") == [
    "jump_if l0 -> 3 @3",
    "t0 = move l1 @11",
    "jump -> 4 @11",
    "t0 = move #7 @16",
    "ret t0 @18",
  ]
}

test "a local that's remembered across a loop is saved once, before it" {
  expect listed("get 0; top:; get 1; set 0; get 2; jump_if top; ret", local_count: 3)
    == ["t0 = move l0 @0", "l0 = move l1 @6", "jump_if l2 -> 1 @12", "ret t0 @17"]
}

test "a jump that isn't to a join makes no copies, whatever the other path does" {
  expect listed("get 0; get 1; jump_if other; push 5; set 0; ret; other:; neg; ret") == [
    "jump_if l1 -> 4 @6",
    "t0 = move l0 @13",
    "l0 = move #5 @13",
    "ret t0 @16",
    "t0 = neg l0 @17",
    "ret t0 @18",
  ]
}

test "a jump takes up to 32 values along, and settles more" {
  ending = "get 1; jump_if other; ret; other:; ret"
  expect listed("get 0; ".repeat(32) + ending).size == 3
  expect listed("get 0; ".repeat(33) + ending).size == 3 + 33
}

test "a condition survives the copies before its branch" {
  expect listed("get 0; neg; top:; get 1; swap; jump_if top; ret")
    == ["t0 = neg l0 @3", "t2 = move t0 @8", "t0 = move l1 @8", "jump_if t2 -> 1 @8", "ret t0 @13"]
}

test "a comparison and its branch become one instruction" {
  expect listed("top:; get 0; push 5; lt; jump_if top; trap")[0] == "jump_lt l0 #5 -> 0 @6"
  expect listed("top:; get 0; push 5; lt; jump_unless top; trap")[0] == "jump_ge l0 #5 -> 0 @6"
  expect listed("top:; get 0; is_zero; jump_if top; trap")[0] == "jump_unless l0 -> 0 @4"
}

test "a branch that another path shares is kept apart from a comparison" {
  expect listed("get 0; is_zero; top:; jump_if end; get 1; jump top; end:; trap")[..2]
    == ["t0 = is_zero l0 @3", "jump_if t0 -> 4 @4"]
}

test "code that no path reaches is left out" {
  expect listed("get 0; ret; add; ret") == ["ret l0 @3"]
}

test "constants that no path reaches still get registers" {
  output = translated(function_of("get 0; ret; push 5; push 300; push64 5; ret"))
  expect lines_of(output) == ["ret l0 @3"]
  expect output.constants == [5, 300] and output.register_count == 5
}

test "a result that waits on the stack is moved to its local, as in x, y = f(x), f(y)" {
  functions = [
    function_of("get 0; call 1; get 1; call 1; set 0; set 1; get 0; get 1; sub; ret"),
    function_of("get 0; neg; ret", 1, 1),
  ]

  outputs = translate(each(functions, functions + [padding()]))
  expect lines_of(outputs[0]) == [
    "t0 = call 1(l0) @3",
    "l0 = call 1(l1) @11",
    "l1 = move t0 @19",
    "t0 = sub l0 l1 @28",
    "ret t0 @29",
  ]

  var memory = List<Int>()
  expect outputs[0].arguments == [1, 0, 1, 1]
  expect register_machine.run(outputs, 0, [3, 7], edit memory, (_, _, _) => {}) == -4
}

test "a refusal names the function and the offset" {
  (source, text) = each(
    ("get 0; add", "function 1, offset 3: the stack has too few values for this instruction"),
    (
      "get 0; jump_if a; get 1; a:; trap",
      "function 1, offset 11: two paths get here with different numbers of values on the stack",
    ),
  )

  functions = [function_of("trap"), function_of(source)]
  _ = translate(each(functions, functions + [padding()])) catch e {
    expect "{e}" == text
    return
  }

  expect false
}

expect translate([]).is_empty()

// The claim on translate is only checked in this module's own tests.
test "the output is contained and maps back, for random modules and damaged ones" (seed: u64) {
  var rng = random.new(seed)
  for depth in 0..4 {
    intact = random_module(edit rng, depth)
    expect translate(intact) succeeds

    for _ in 0..3 {
      var functions = copy intact
      damage(edit rng, edit functions[3])
      _ = translate(functions) catch e { expect e.function == 3 }
    }
  }
}
