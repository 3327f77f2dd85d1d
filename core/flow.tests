import ../bench/functions { function_of }
import ./decoder { Decoder }

data Traced { entries: List<Entry>, depths: List<u32>, deepest: Int }

// The function can call itself, with two arguments.
fn traced(source: Str) -> Traced {
  functions = [function_of(source)]
  var decoder = Decoder()
  decoder.decode(functions, 0)
  deepest =
    trace_paths(edit decoder.steps, decoder.step_at, proof_only(decoder.constants), functions, 0)
  Traced {
    entries: decoder.steps.map(step => step.entry),
    depths: decoder.steps.map(step => step.depth),
    deepest,
  }
}

test "each step gets the depth before it" {
  found = traced("get 0; dup; over; call 0; add; ret")
  expect found.depths == [0, 1, 2, 3, 2, 1] and found.deepest == 3
}

test "a loop's top is a join, even at the start of the function" {
  expect traced("top:; get 0; jump_if top; trap").entries == [:join, :in_order, :in_order]
}

test "the second arm of a choice isn't a join, but its end is" {
  expect traced("get 0; jump_if other; jump end; other:; jump end; end:; trap").entries
    == [:in_order, :in_order, :in_order, :by_jump, :join]

  expect traced("get 0; jump_if end; end:; trap").entries == [:in_order, :in_order, :join]
}

test "code that only a later jump reaches gets its depth" {
  found = traced("get 0; jump check; body:; neg; check:; dup; jump_if body; ret")
  expect found.depths == [0, 1, 1, 1, 2, 1]
  expect found.entries == [:in_order, :in_order, :join, :join, :in_order, :in_order]
}

test "code that no path reaches makes no joins, and needn't balance" {
  found = traced("get 0; end:; ret; add; jump end; drop")
  expect found.entries == [:in_order, :in_order, :unreached, :unreached, :unreached]
}

test "an instruction can't pop more than is there" {
  source = "get 0; {each("add", "swap", "over", "rot", "store", "call 0")}; ret"
  expect traced(source) fails BadCode { offset: 3, problem: :stack_underflow, .. }
  expect traced("ret") fails BadCode { offset: 0, problem: :stack_underflow, .. }
}

test "paths into a join need the same depth" {
  expect traced("get 0; jump_if end; get 1; end:; trap") fails BadCode {
    offset: 11,
    problem: :depth_mismatch,
    ..,
  }

  expect traced("top:; get 0; jump top") fails BadCode { offset: 0, problem: :depth_mismatch, .. }
}

test "a path can't run past the end" {
  expect traced("") fails BadCode { offset: 0, problem: :runs_off_end, .. }
  expect traced("top:; get 0; jump_if top") fails BadCode { offset: 8, problem: :runs_off_end, .. }
}

test "a path can't reach a jump to the end" {
  source = "get 0; {each("jump", "jump_if", "jump_unless")} end; end:"
  expect traced(source) fails BadCode { offset: 3, problem: :bad_target, .. }
}
