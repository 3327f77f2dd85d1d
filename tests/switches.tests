// A switch chooses among many targets in one dispatch.
import random
import regcode { assemble }
import ../bench/choices { by_comparisons, by_switch }
import ../bench/functions { function_of, function_with }
import ../demo/register_machine
import ./audit { audit_or_refusal }
import ./helpers { answer, expect_refusal, listed, padding, translated }

fn offsets_of_moves(source: Str) -> List<u32> {
  function = translated(function_of(source))
  List
    .filled_by(function.instructions.size, address => address)
    .filter(address => function.instructions[address].op is :move)
    .map(address => function.offsets[address])
}

const three_ways =
  "get 0; switch a b other; a:; push 10; ret; b:; push 20; ret; other:; push -1; ret"

test "a switch becomes one instruction, which reads its value where it lives" {
  expect listed(three_ways)
    == ["switch l0 -> 1 2 else 3 @3", "ret #10 @20", "ret #20 @23", "ret #-1 @26"]

  expect listed("get 0; switch only; only:; get 1; ret") == ["switch l0 -> else 1 @3", "ret l1 @13"]
}

test "a round of a loop takes six dispatches with 64 arms, where comparisons take 37" {
  var memory = List<Int>()
  dispatches = [by_switch(64), by_comparisons(64)].map(module => {
    var count = 0
    sum = register_machine.run(regcode.translate(module), 0, [64], edit memory, (_, _, _) => {
      count += 1
    })

    expect sum == 63 * 64 / 2
    count / 64
  })

  expect dispatches == [6, 37]
}

test "all 64 bits of the value decide the arm" {
  expect answer(three_ways, 0) == 10 and answer(three_ways, 1) == 20
  value = each(2, -1, 65_536, 4_294_967_296, Int.min_value(), Int.max_value())
  expect answer(three_ways, value) == -1
}

test "a target that only one switch leads to isn't a join, however many entries name it" {
  source = "get 1; get 0; switch a a b; a:; neg; ret; b:; ret"
  expect offsets_of_moves(source) == []
  expect [0, 1, 2].map(value => answer(source, value, 7)) == [-7, -7, 7]
}

test "an arm that overwrites a local saves it for itself" {
  source = "get 1; get 0; switch a a b; a:; push 9; set 1; neg; ret; b:; ret"
  expect offsets_of_moves(source) == [23, 23]
  expect [0, 1, 2].map(value => answer(source, value, 7)) == [-7, -7, 7]
}

test "the value survives the copies for a join" {
  source = "get 0; neg; get 1; swap; switch a b b; a:; neg; b:; ret"
  expect offsets_of_moves(source) == [8, 8]
  expect [0, -1, 5].map(value => answer(source, value, 7)) == [-7, 7, 7]
}

test "results that are swapped before a switch or a join go home through a spare" {
  source = "get 0; neg; get 1; neg; swap; get 0; switch a j; a:; swap; j:; sub; ret"
  lines = listed(source)
  expect lines.size == 11 and translated(function_of(source)).register_count == 6
  expect lines[2..9] == [
    "t3 = move t0 @12",
    "t0 = move t1 @12",
    "t1 = move t3 @12",
    "switch l0 -> 6 else 9 @12",
    "t3 = move t0 @23",
    "t0 = move t1 @23",
    "t1 = move t3 @23",
  ]

  expect answer(source, 0, 7) == 7 and answer(source, 3, 7) == -4
}

test "a target can lead backward" {
  source = "push 0; top:; get 0; add; get 0; push 1; sub; dup; set 0; switch done top; done:; ret"
  expect answer(source, 10) == 55
}

test "a target of two switches is a join" {
  source = "get 1; get 0; switch a b; a:; get 1; switch b c; b:; ret; c:; neg; ret"
  expect offsets_of_moves(source) == [6]
  expect answer(source, 0, 7) == -7 and answer(source, 1, 7) == 7
}

test "a switch takes up to 32 values along, and settles more" {
  ending = "get 1; switch a b; a:; ret; b:; ret"
  expect offsets_of_moves("get 0; ".repeat(32) + ending) == []
  expect offsets_of_moves("get 0; ".repeat(33) + ending) == List.filled(33, u32(102))
}

test "a switch that no path reaches is left out, makes no joins, and may lead to the end" {
  expect listed("get 0; ret; switch end end; end:") == ["ret l0 @3"]
  expect translated(function_of("get 0; ret; switch end end; end:")).targets == []
  expect listed("get 0; a:; ret; switch a a") == ["ret l0 @3"]
}

test "a target has to be the start of an instruction, reached or not" {
  var code: List<u8> = [3, 0, 0, 36, 1, 0, 14, 0, 0, 0, 14, 0, 0, 0, 35]
  expect translated(function_with(code)).instructions.size == 2

  target = each(u8(6), 15, 16)
  code[each(6, 10)] = target
  expect_refusal(code, :bad_target, 3)

  code[..3].fill(35)
  if target == 15 {
    expect translated(function_with(code)) succeeds
  } else {
    expect_refusal(code, :bad_target, 3)
  }
}

test "a count, an entry or a default can't be cut short" {
  code: List<u8> = [3, 0, 0, 36, 1, 0, 14, 0, 0, 0, 14, 0, 0, 0, 35]
  expect_refusal(code[..each(4..14)], :truncated, 3)
  expect_refusal([35, 36, 255, 255, 0, 0, 0, 0], :truncated, 1)
}

test "a jump can't lead into a table" {
  expect_refusal([30, each(u8(6), 8, 11), 0, 0, 0, 36, 0, 0, 0, 0, 0, 0], :bad_target, 0)
}

test "a target at the end is met before the value is popped" {
  expect_refusal(assemble("switch a; a:; trap"), :stack_underflow, 0)
  expect_refusal(assemble("switch a end; a:; trap; end:"), :bad_target, 0)
}

test "every target is reached, even if the value is a constant" {
  expect_refusal(assemble("push 0; switch a b; a:; push 1; b:; trap"), :depth_mismatch, 15)
}

test "the paths from a switch are followed in the order of its entries" {
  arms = "a:; drop; trap; b:; drop; trap"
  expect_refusal(assemble("get 0; switch b a; {arms}"), :stack_underflow, 16)
  expect_refusal(assemble("get 0; switch a b; {arms}"), :stack_underflow, 14)
  expect_refusal(assemble("get 0; switch b a b; {arms}"), :stack_underflow, 20)
  expect_refusal(assemble("get 0; switch c b a; {arms}; c:; trap"), :stack_underflow, 20)
}

test "a switch's depth is checked at all its targets before any path is followed" {
  expect_refusal(assemble("top:; get 0; get 0; switch a top; a:; add; trap"), :depth_mismatch, 0)
}

test "any switch is refused for its first fault, or else keeps every rule" (seed: u64) {
  var rng = random.new(seed)
  for _ in 0..20 {
    count = 1 + rng.below(6)
    blocks = List.filled_by(count, block => {
      labels = List.filled_by(1 + rng.below(4), _ => "b{rng.below(count + Int(rng.below(9) == 0))}")
      work = ["", "", "get 1", "drop"][rng.below(4)]
      ending = ["", "trap", "get 0; jump_if {labels[0]}", "get 0; switch {labels.join(" ")}"]
      "b{block}:; {work}; {ending[min(rng.below(6), 3)]}; "
    })

    function = function_of("{blocks.join("")}b{count}:")
    _ = audit_or_refusal([padding(), function], [[rng.below(4), 7]])
  }
}
