// Makes a module at random that's shaped like a compiler's output: assignments, stores, calls,
// choices and loops, over short expressions. It's for timing, and its loops needn't end.
import random
import regcode { StackFunction, StackOp }

const local_count = 12
const arithmetic: [StackOp; 8] = [:add, :add, :add, :sub, :mul, :bit_and, :shl, :div]
const comparisons: [StackOp; 4] = [:eq, :ne, :lt, :ge]

type Generator { rng: random.Rng, function_count: Int, code: List<u8> = [] }

// Each function has two parameters, and at least `function_size` bytes.
pub fn typical_module(function_count: Size, function_size: Size) -> List<StackFunction> {
  var generator = Generator { rng: random.new(1), function_count }
  List.filled_by(function_count, _ => {
    while generator.code.size < function_size { generator.statement(2) }
    generator.expression(1)
    generator.emit(:ret)
    StackFunction { parameter_count: 2, local_count, code: generator.code.take() }
  })
}

fn Generator.emit(edit self, op: StackOp, operand: Int = 0) { op.append_to(edit @code, operand) }

// Returns where the jump's target goes, for `land`.
fn Generator.jump_ahead(edit self, op: StackOp) -> Int {
  @emit(op)
  @code.size - 4
}

fn Generator.land(edit self, jump: Int) { @code.store_le32(jump, u32(@code.size)) }

// Returns the jump that's taken if the condition is false.
fn Generator.condition(edit self, nesting: Size) -> Int {
  decreases 2 * nesting + 1

  // allow(deep-input): The nesting starts at 2.
  @expression(nesting)
  @expression(0)
  @emit(comparisons[@rng.below(comparisons.size)])
  @jump_ahead(:jump_unless)
}

fn Generator.statement(edit self, nesting: Size) {
  decreases nesting

  kind = @rng.below(10)
  if nesting > 0 and kind < 3 {
    top = @code.size
    skip = @condition(1)

    // allow(deep-input): The nesting starts at 2.
    for _ in 0..=@rng.below(3) { @statement(nesting - 1) }
    if kind == 0 { @emit(:jump, top) }
    @land(skip)
  } else if kind == 3 {
    @expression(1)
    @expression(2)
    @emit(:store)
  } else {
    @expression(2)
    @emit(:set, @rng.below(local_count))
  }
}

fn Generator.expression(edit self, nesting: Size) {
  decreases 2 * nesting

  kind = @rng.below(20)
  if nesting == 0 or kind < 4 {
    constant = if @rng.below(8) == 0 { @rng.below(100_000) } else { @rng.below(9) }
    if @rng.below(3) == 0 {
      @emit(StackOp.for_constant(constant), constant)
    } else {
      @emit(:get, @rng.below(local_count))
    }
  } else if kind == 4 {
    otherwise = @condition(nesting - 1)
    @expression(nesting - 1)
    end = @jump_ahead(:jump)
    @land(otherwise)
    @expression(nesting - 1)
    @land(end)
  } else if kind < 8 {
    @expression(nesting - 1)
    @emit(:load)
  } else {
    for _ in 0..2 { @expression(nesting - 1) }
    if kind < 10 {
      @emit(:call, @rng.below(@function_count))
    } else {
      @emit(arithmetic[@rng.below(arithmetic.size)])
    }
  }
}
