// A target that leads to a plain jump goes straight to where that jump leads.
import random
import regcode { RegisterFunction, assemble }
import ../bench/functions { function_of }
import ../core/translator { Translator }
import ../demo/register_machine
import ../demo/runtime { Place, Trap }
import ./audit { audit }
import ./helpers { expect_refusal, listed, translated }

// What a run returns, and how many dispatches it takes with the shortcuts and without them.
data Run { answer: Int, dispatches: Int, before: Int }

fn without_shortcuts(source: Str) -> RegisterFunction {
  var plain = Translator()
  plain.translate([function_of(source)], 0)
}

fn run(source: Str, first: Int, second: Int = 0) -> Run {
  audit([function_of(source)], [[first, second]])
  var memory = List<Int>(), dispatches = 0, before = 0
  answer = register_machine.run(
    [translated(function_of(source))],
    0,
    [first, second],
    edit memory,
    (_, _, _) => { dispatches += 1 },
  )

  _ = register_machine.run(
    [without_shortcuts(source)],
    0,
    [first, second],
    edit memory,
    (_, _, _) => { before += 1 },
  )

  Run { answer, dispatches, before }
}

test "a branch passes over a jump, which stays in the output" {
  source = "get 0; jump_if a; push 1; ret; a:; jump b; b:; push 2; ret"
  expect listed(source) == ["jump_if l0 -> 3 @3", "ret #1 @10", "jump -> 3 @11", "ret #2 @18"]
  expect run(source, 1) == Run { answer: 2, dispatches: 2, before: 3 }
}

test "a jump passes over several, forward and backward" {
  source = "jump a; c:; get 0; ret; b:; jump c; a:; jump b"
  expect listed(source) == ["jump -> 1 @0", "ret l0 @8", "jump -> 1 @9", "jump -> 1 @14"]
  expect run(source, 7) == Run { answer: 7, dispatches: 2, before: 4 }
}

test "pushes, drops and shuffles aren't work" {
  source =
    "get 0; get 1; lt; jump_if a; get 0; ret; a:; get 1; dup; drop; drop; jump b; b:; get 1; ret"
  expect listed(source) == ["jump_lt l0 l1 -> 3 @7", "ret l0 @15", "jump -> 3 @22", "ret l1 @30"]
  expect run(source, 3, 7) == Run { answer: 7, dispatches: 2, before: 3 }
  expect run(source, 7, 3) == Run { answer: 7, dispatches: 2, before: 2 }
}

test "what they leave on the stack is there after the jump that's passed over" {
  source = "get 0; jump a; a:; get 1; get 0; set 0; swap; jump b; b:; sub; ret"
  expect run(source, 3, 7) == Run { answer: 4, dispatches: 3, before: 4 }
}

test "a switch's entries and its default pass over jumps" {
  source = "get 0; switch a b c; a:; jump x; b:; push 5; ret; c:; jump x; x:; get 1; ret"
  expect listed(source)[0] == "switch l0 -> 4 2 else 4 @3" and listed(source).size == 5
  expect run(source, each(0, 9), 7) == Run { answer: 7, dispatches: 2, before: 3 }
  expect run(source, 1, 7) == Run { answer: 5, dispatches: 2, before: 2 }
}

test "the arms of a switch at the end of a loop go straight back to its top" {
  source = """
    top:
      get 0; jump_unless done
      get 0; push 1; sub; dup; set 0; push 3; rem; switch a b end
      a:; get 1; push 1; add; set 1; jump end
      b:; get 1; push 10; add; set 1; jump end
    end:
      jump top
    done:
      get 1; ret
    """

  lines = listed(source).map(line => Text(line.cut_text(" @").0))
  expect lines[3] == "switch t0 -> 4 6 else 0"
  expect lines.filter(line => line.starts_with("jump ")) == ["jump -> 0", "jump -> 0", "jump -> 0"]
  expect run(source, 300) == Run { answer: 1100, dispatches: 1602, before: 1902 }
}

test "Euclid's algorithm by subtraction saves a dispatch in five, as REFERENCE.md shows" {
  source = """
    top:
      get 0; get 1; ne; jump_unless done
      get 0; get 1; gt; jump_unless other
      get 0; get 1; sub; set 0; jump end
    other:
      get 1; get 0; sub; set 1
    end:
      jump top
    done:
      get 0; ret
    """

  expect listed(source) == [
    "jump_eq l0 l1 -> 6 @7",
    "jump_le l0 l1 -> 4 @19",
    "l0 = sub l0 l1 @30",
    "jump -> 0 @34",
    "l1 = sub l1 l0 @45",
    "jump -> 0 @49",
    "ret l0 @57",
  ]

  expect run(source, 101, 1) == Run { answer: 1, dispatches: 402, before: 502 }
}

test "code that falls into a jump still runs it" {
  source = "get 0; jump_if a; get 1; neg; set 1; a:; jump b; b:; get 1; ret"
  expect listed(source)[0] == "jump_if l0 -> 3 @3"
  expect run(source, 1, 7) == Run { answer: 7, dispatches: 2, before: 3 }
  expect run(source, 0, 7) == Run { answer: -7, dispatches: 4, before: 4 }
}

test "an operation whose result is dropped still runs" {
  source = "get 0; jump_if a; get 0; ret; a:; get 0; get 1; div; drop; jump b; b:; get 1; ret"
  expect translated(function_of(source)) == without_shortcuts(source)
  expect run(source, 1, 0) fails Trap {
    place: Place { function: 0, offset: 18 },
    reason: :divide_by_zero,
  }
}

test "so does a copy for a join or an assignment, and the jump after it" {
  source = each(
    "get 0; get 0; jump_if b; drop; jump a; a:; push 5; jump b; b:; ret",
    "jump a; a:; push 5; set 0; jump b; b:; get 0; ret",
  )

  expect translated(function_of(source)) == without_shortcuts(source)
  expect run(source, 0).answer == 5
}

test "a jump isn't passed over if its arm pushes a value for the join" {
  source = "get 0; jump_if a; push 2; jump j; a:; push 1; jump j; j:; ret"
  expect listed(source) == [
    "jump_if l0 -> 3 @3",
    "t0 = move #2 @10",
    "jump -> 5 @10",
    "t0 = move #1 @17",
    "jump -> 5 @17",
    "ret t0 @22",
  ]

  expect run(source, 1) == Run { answer: 1, dispatches: 4, before: 4 }
}

test "a jump to the end is still refused, at that jump" {
  expect_refusal(assemble("jump a; a:; jump end; end:"), :bad_target, 5)
}

test "a circle of jumps still never ends" {
  expect listed("a:; jump a") == ["jump -> 0 @0"]
  source = "get 0; jump_if a; get 0; ret; a:; jump b; b:; get 1; drop; jump a"
  expect listed(source) == ["jump_if l0 -> 2 @3", "ret l0 @11", "jump -> 2 @12", "jump -> 2 @21"]
  audit([function_of(source)], [[0, 0], [1, 0]])
}

test "one jump of a circle leads to itself, and the others lead to that one" {
  expect listed("a:; jump b; b:; jump c; c:; jump a")
    == ["jump -> 1 @0", "jump -> 1 @5", "jump -> 1 @10"]
}

// One value is on the stack between the blocks.
test "blocks that mostly just jump keep every rule" (seed: u64) {
  var rng = random.new(seed)
  for _ in 0..10 {
    count = 1 + rng.below(8)
    blocks = List.filled_by(count, block => {
      labels = List.filled_by(1 + rng.below(3), _ => "b{rng.below(count + 1)}")
      work = ["dup; drop", "drop; get 1", "get 0; swap; drop", "neg", "dup; set 0", ""]
      ending = [
        "",
        "get 0; jump_if {labels[0]}",
        "get 0; get 1; lt; jump_unless {labels[0]}",
        "get 1; switch {labels.join(" ")}",
        "jump {labels[0]}",
      ]

      "b{block}:; {work[min(rng.below(12), 5)]}; {ending[min(rng.below(9), 4)]}; "
    })

    source = "get 0; {blocks.join("")}b{count}:; ret"
    _ = translated(function_of(source))
    audit([function_of(source)], [[0, 1], [1, 0], [2, 2]])
  }
}
