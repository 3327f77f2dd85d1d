// Makes a large application at random, in the code that a simple compiler would write for it. It's
// for timing and for comparing translators, and its loops needn't end.
import random
import regcode { StackFunction, StackOp }

const arithmetic: [StackOp; 16] = [
  :add,
  :add,
  :add,
  :add,
  :add,
  :sub,
  :sub,
  :sub,
  :mul,
  :mul,
  :div,
  :rem,
  :bit_and,
  :bit_or,
  :shl,
  :shr,
]

const comparisons: [StackOp; 6] = [:eq, :ne, :lt, :le, :gt, :ge]

// One module in this many has a generated initializer.
const initializer_spacing = 200

type Compiler {
  rng: random.Rng,
  parameter_counts: List<u8>,  // There's one for each function of the module.
  local_count: Int = 1,
  code: List<u8> = [],
  returns_early: Bool = true,
}

// A module has 1 to 500 functions, and 50 on average, which take about 400 bytes each. With
// switches it has all the same code, but every tenth function starts with one.
pub fn application(module_count: Size, has_switches: Bool = false) -> List<List<StackFunction>> {
  List.filled_by(module_count, index => {
    var rng = random.stream(1, index)
    count = (3.59 + 0.85 * rng.normal()).exp().to_int_clamped(1, 500)
    initializer_size = if index % initializer_spacing == 100 { 500_000 } else { 0 }
    compile_module(index, count, initializer_size, if has_switches { 10 } else { none })
  })
}

// Unless `initializer_size` is 0, the first function is an initializer of about that many bytes.
pub fn compile_module(
  seed: Int,
  count: Size,
  initializer_size: Size,
  switch_spacing: Int? = none,
) -> List<StackFunction> {
  var compiler = Compiler(seed, count)
  List.filled_by(count, index => {
    compiler.begin_function(index)
    if switch_spacing is some(spacing) and (seed + index) % spacing == 0 { compiler.switch(16) }
    if index == 0 and initializer_size > 0 {
      compiler.initializer(initializer_size)
    } else if compiler.rng.below(10) == 0 {
      compiler.body(compiler.rng.between(900, compiler.rng.between(2000, 4000)))
    } else {
      compiler.body(compiler.rng.between(15, 300))
    }

    compiler.end_function(index)
  })
}

// Each function has a little over `function_size` bytes.
pub fn uniform_module(count: Size, function_size: Size) -> List<StackFunction> {
  // Once both arms of a choice had returned, no path would reach the rest of a long function.
  var compiler = Compiler { ..Compiler(1, count), returns_early: false }
  List.filled_by(count, index => {
    compiler.begin_function(index)
    compiler.body(function_size)
    compiler.end_function(index)
  })
}

fn Compiler.new(seed: Int, function_count: Size) -> Compiler {
  var rng = random.new(seed)
  parameter_counts = List.filled_by(function_count, _ => u8(min(rng.below(7), rng.below(7))))
  Compiler { rng, parameter_counts }
}

fn Compiler.begin_function(edit self, index: Int) {
  @local_count = max(Int(@parameter_counts[index]), 1 + @rng.below(30))
}

fn Compiler.end_function(edit self, index: Int) -> StackFunction {
  StackFunction {
    parameter_count: @parameter_counts[index],
    local_count: u16(@local_count),
    code: copy @code.take(),
  }
}

fn Compiler.emit(edit self, op: StackOp, operand: Int = 0) { op.append_to(edit @code, operand) }

fn Compiler.push(edit self, number: Int) { @emit(StackOp.for_constant(number), number) }

fn Compiler.local(edit self) -> Int { @rng.below(@local_count) }

// Returns where the jump's target goes, for `land`.
fn Compiler.jump_ahead(edit self, op: StackOp) -> Int {
  @emit(op)
  @code.size - 4
}

fn Compiler.land(edit self, jump: Int) { @code.store_le32(jump, u32(@code.size)) }

// Fills tables with numbers, and registers some of their rows.
fn Compiler.initializer(edit self, size: Size) {
  numbers =
    List.filled_by(5000, _ => Int.wrap(@rng.next()) >> if @rng.below(8) == 0 { 0 } else { 40 })
  end = @code.size + size
  while @code.size < end {
    if @rng.below(10) == 0 {
      callee = @rng.below(@parameter_counts.size)
      for _ in 0..@parameter_counts[callee] { @push(numbers[@rng.below(numbers.size)]) }
      @emit(:call, callee)
      @emit(:set, @local())
    } else {
      @emit(:get, @local())
      @push(@rng.below(2000))
      @emit(:add)
      @push(numbers[@rng.below(numbers.size)])
      @emit(:store)
    }
  }

  @push(0)
  @emit(:ret)
}

// Each entry and the default has a statement of its own. It leaves the random numbers as they were.
fn Compiler.switch(edit self, entry_count: Size) {
  rng = copy @rng
  @expression(1)
  start = @code.size
  StackOp.append_switch(edit @code, List.filled(entry_count, u32(0)), 0)
  var arms = List<u32>(), breaks = List<Int>()
  for arm in 0..=entry_count {
    arms.push(u32(@code.size))
    @simple_statement()
    if arm < entry_count { breaks.push(@jump_ahead(:jump)) }
  }

  for jump in breaks { @land(jump) }
  StackOp.store_switch(edit @code, start, arms[..entry_count], arms[entry_count])
  @rng = rng
}

fn Compiler.body(edit self, size: Size) {
  end = @code.size + size
  while @code.size < end { @statement(min(3, (end - @code.size) / 60)) }
  @expression(1)
  @emit(:ret)
}

fn Compiler.block(edit self, nesting: Size) {
  decreases 2 * nesting + 1

  // allow(deep-input): The nesting starts at 3 or less.
  for _ in 0..=@rng.below(3) { @statement(nesting) }
  if @returns_early and @rng.below(8) == 0 {
    @expression(1)
    @emit(:ret)
  }
}

fn Compiler.statement(edit self, nesting: Size) {
  decreases 2 * nesting

  kind = @rng.below(100)
  if nesting == 0 or kind >= 25 { return @simple_statement() }

  if kind < 18 {
    @condition(2)
    var skip = @jump_ahead(:jump_unless)

    // allow(deep-input): The nesting starts at 3 or less.
    @block(nesting - 1)
    if kind < 7 {
      otherwise = replace(edit skip, @jump_ahead(:jump))
      @land(otherwise)
      @block(nesting - 1)
    }

    @land(skip)
  } else if kind < 23 {
    top = @code.size
    @condition(1)
    exit = @jump_ahead(:jump_unless)
    @block(nesting - 1)
    @emit(:jump, top)
    @land(exit)
  } else {
    // This loop has its test at the bottom.
    entry = @jump_ahead(:jump)
    top = @code.size
    @block(nesting - 1)
    @land(entry)
    @condition(1)
    @emit(:jump_if, top)
  }
}

fn Compiler.simple_statement(edit self) {
  match @rng.below(100) {
    0..=59 => {
      @expression(1 + @rng.below(3))
      @emit(:set, @local())
    }
    60..=75 => {
      @expression(1)
      @expression(2)
      @emit(:store)
    }
    76..=91 => {
      @call(1)
      @emit(:drop)
    }
    92..=96 => {
      @increment()
      @emit(:drop)
    }
    else => {
      // This is a, b = b, a.
      (a, b) = (@local(), @local())
      @emit(:get, b)
      @emit(:get, a)
      is_left_first = @rng.below(2) == 0
      if is_left_first { @emit(:swap) }
      for local in if is_left_first { [a, b] } else { [b, a] } { @emit(:set, local) }
    }
  }
}

// This is x++, which leaves the old x on the stack.
fn Compiler.increment(edit self) {
  local = @local()
  @emit(:get, local)
  @emit(:dup)
  @push(1)
  @emit(:add)
  @emit(:set, local)
}

fn Compiler.call(edit self, nesting: Size) {
  decreases 3 * nesting + 1

  callee = @rng.below(@parameter_counts.size)

  // allow(deep-input): The nesting starts at 3 or less.
  for _ in 0..@parameter_counts[callee] { @expression(nesting) }
  @emit(:call, callee)
}

fn Compiler.condition(edit self, nesting: Size) {
  decreases 3 * nesting + 2

  kind = @rng.below(10)
  if nesting > 0 and kind < 2 {
    // This is `and` or `or`, whose value is that of the last side to be evaluated.
    // allow(deep-input): The nesting starts at 3 or less.
    @condition(nesting - 1)
    @emit(:dup)
    end = @jump_ahead(if kind == 0 { :jump_unless } else { :jump_if })
    @emit(:drop)
    @condition(nesting - 1)
    @land(end)
    return
  }

  @expression(min(nesting, 1))
  if kind == 2 {
    @emit(:is_zero)
  } else if kind > 3 {
    @expression(0)
    @emit(comparisons[@rng.below(comparisons.size)])
  }
}

fn Compiler.expression(edit self, nesting: Size) {
  decreases 3 * nesting

  kind = @rng.below(100)
  if nesting == 0 or kind < 30 { return @operand() }

  // allow(deep-input): The nesting starts at 3 or less.
  if kind < 33 {
    @condition(nesting - 1)
    otherwise = @jump_ahead(:jump_unless)
    @expression(nesting - 1)
    end = @jump_ahead(:jump)
    @land(otherwise)
    @expression(nesting - 1)
    @land(end)
  } else if kind < 36 {
    @condition(nesting - 1)
  } else if kind < 37 {
    @increment()
  } else if kind < 45 {
    @call(nesting - 1)
  } else if kind < 57 {
    @expression(nesting - 1)
    @emit(if kind < 55 { :load } else { :neg })
  } else {
    for _ in 0..2 { @expression(nesting - 1) }
    @emit(arithmetic[@rng.below(arithmetic.size)])
  }
}

fn Compiler.operand(edit self) {
  match @rng.below(200) {
    0..=129 => @emit(:get, @local())
    130..=179 => @push(@rng.below(9))
    180..=192 => @push(@rng.between(-20, 127))
    193..=198 => @push(@rng.below(100_000))
    else => @push(Int.wrap(@rng.next()))
  }
}
