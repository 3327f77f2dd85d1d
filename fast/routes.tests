import random
import ../bench/functions { function_of, function_with }
import ../core/assembler { assemble }
import ../core/decoder { Decoder, arms_of }
import ../core/flow
import ../core/stack_code { StackFunction }

fn is_accepted(code: [u8]) -> Bool {
  var scanner = Scanner(), routes = Routes()
  function = function_with(code, 0, 1)
  expect scanner.scan(function)
  routes.trace(edit scanner, 1, proof_only([]), proof_only([]))
}

// Every statement has a label, and leaves the stack empty.
fn random_maze(edit rng: random.Rng) -> StackFunction {
  count = 1 + rng.below(1 + rng.below(80))
  statements = List.filled_by(
    count,
    index => "s{index}:; " + match rng.below(9) {
      0 | 1 => "jump s{rng.below(count)}"
      2..=4 => "get 0; jump_if s{rng.below(count)}"
      5 => "get 0; ret"
      6 => "get 0; switch " + List.filled_by(1 + rng.below(4), _ => "s{rng.below(count)}").join(" ")
      else => "call 0; drop"
    },
  )

  function_of(statements.join("; ") + "; trap", 0, 1)
}

test "it finds the same dead steps and joins as the plain pass" (seed: u64) {
  var rng = random.new(seed), scanner = Scanner(), routes = Routes(), decoder = Decoder()
  for _ in 0..5 {
    functions = [random_maze(edit rng)]
    decoder.decode(functions, 0)
    _ = flow.trace_paths(
      edit decoder.steps,
      decoder.step_at,
      proof_only(decoder.constants),
      functions,
      0,
    )
    expect scanner.scan(functions[0])
    expect routes.trace(edit scanner, 1, proof_only([]), proof_only([]))

    var jumps = List<Jump>(), arms = List<Jump>()
    for index, step in decoder.steps {
      expect (scanner.opcodes[index] == dead) == (step.entry is :unreached)
      if step.entry is not :unreached and step.op.operand is :target {
        jumps.push(Jump { step: u32(index), target: step.operand })
      }

      if step.entry is not :unreached and step.op is :switch {
        for target in Set.of(arms_of(step, functions[0].code, decoder.step_at)) {
          arms.push(Jump { step: u32(index), target })
        }
      }
    }

    expect routes.jumps_taken().sorted_by(jump => jump.step) == jumps
    for index in 0..decoder.steps.size {
      ways = (jumps + arms).filter(jump => jump.target == index)
      forward = ways.count(jump => jump.step < index)
      expect (routes.ways_in[index] & from_before != 0) == (forward > 0)
      expect (routes.ways_in[index] & many_or_back != 0) == (ways.size > min(forward, 1))
    }
  }
}

test "a jump that's never reached has to lead to the start of an instruction, or to the end" {
  var code = assemble("get 0; ret")
  target = each(0, 1, 2, 3, 4, 5, 8, 9, 10, 0xffff_ffff)
  StackOp.jump.append_to(edit code, target)
  expect is_accepted(code) == (target is 0 | 3 | 4 | 9)
}

test "a path can't reach a jump to the end, even by going backward" {
  jump = "get 0; {each("jump", "jump_if", "jump_unless", "switch")} end; trap"
  expect not is_accepted(assemble(each("{jump}; end:", "jump b; a:; {jump}; b:; jump a; end:")))
}

test "a path can't run past the end, but dead code can" {
  expect not is_accepted(
    assemble(each("", "get 0", "top:; get 0; jump_if top", "jump a; trap; a:; drop"))
  )
  expect is_accepted(assemble("trap; get 0"))
}

test "a dead call needs its function" {
  expect is_accepted(assemble("trap; call 0")) and not is_accepted(assemble("trap; call 1"))
  expect not is_accepted(assemble("jump end; call 1; end:; trap"))
}
