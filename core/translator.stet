// The last pass, which follows a function's steps with a pretend stack and emits instructions.
import ./decoder { BadCode, Decoder, Step }
import ./flow
import ./pretend_stack { Move, PretendStack }
import ./register_code { ConditionalJump, Instruction, RegisterFunction, RegisterOp, opposite }
import ./stack_code { StackFunction }

// It keeps its memory from one function to the next.
pub type Translator {
  stack: PretendStack = PretendStack(),
  output: Output = Output {},

  // The address of each step that a jump leads to.
  addresses: List<u32> = [],

  // The addresses of the jumps, whose targets are steps until the function is finished.
  jumps: List<u32> = [],
}

type Output {
  instructions: List<Instruction> = [],
  offsets: List<u32> = [],
  arguments: List<u32> = [],
}

pub fn translate(functions: [StackFunction]) -> List<RegisterFunction> fails BadCode {
  var decoder = Decoder(), translator = Translator {}, translated = List<RegisterFunction>()
  for index, function in functions {
    decoder.decode(functions, index)
    deepest = flow.trace_paths(edit decoder.steps, functions, index)
    translator.stack.start(u32(function.local_count + decoder.constants.size), u32(deepest))
    translator.follow(decoder.steps, functions)
    translated.push(RegisterFunction {
      parameter_count: function.parameter_count,
      local_count: function.local_count,
      constants: decoder.constants,
      register_count: translator.stack.register_count,
      instructions: translator.output.instructions,
      offsets: translator.output.offsets,
      arguments: translator.output.arguments,
    })
  }

  translated
}

fn Translator.follow(edit self, steps: [Step], functions: [StackFunction]) {
  @output.clear()
  @jumps.clear()
  @addresses.grow_to(steps.size, 0)
  var index: Size = 0
  while index < steps.size {
    step = steps[index]
    if step.entry is :join { @enter_join(steps, index) }
    index += if step.entry is :unreached {
      1
    } else {
      @translate_step(step, steps[index + 1..], functions)
    }
  }

  for address in @jumps {
    edit jump = @output.instructions[address]
    jump.a = @addresses[jump.a]
  }
}

// Every path arrives with the stack settled. The copies for the path that falls in belong to the
// step before, since the other paths don't run them.
fn Translator.enter_join(edit self, steps: [Step], index: Size) {
  if steps.get(index - 1) is some(before)
      and before.entry is not :unreached
      and before.op.falls_through {
    @stack.settle(move => @output.add_move(move, before.offset))
  }

  @stack.reset(steps[index].depth)
  @addresses[index] = @output.next_address()
}

// Returns how many steps it took, which is two if it took the next one as well.
inline fn Translator.translate_step(
  edit self,
  step: Step,
  rest: [Step],
  functions: [StackFunction],
) -> Size {
  match step.op {
    :push8 | :push32 | :push64 | :get => @stack.push(step.operand)
    :set => @assign(step)
    :drop => _ = @stack.pop()
    :dup => @shuffle(1, [0, 0])
    :swap => @shuffle(2, [1, 0])
    :over => @shuffle(2, [0, 1, 0])
    :rot => @shuffle(3, [1, 2, 0])
    :add => @binary(:add, step, rest)
    :sub => @binary(:sub, step, rest)
    :mul => @binary(:mul, step, rest)
    :div => @binary(:div, step, rest)
    :rem => @binary(:rem, step, rest)
    :bit_and => @binary(:bit_and, step, rest)
    :bit_or => @binary(:bit_or, step, rest)
    :bit_xor => @binary(:bit_xor, step, rest)
    :shl => @binary(:shl, step, rest)
    :shr => @binary(:shr, step, rest)
    :eq => return @compare(:eq, :jump_eq, step, rest)
    :ne => return @compare(:ne, :jump_ne, step, rest)
    :lt => return @compare(:lt, :jump_lt, step, rest)
    :le => return @compare(:le, :jump_le, step, rest)
    :gt => return @compare(:gt, :jump_gt, step, rest)
    :ge => return @compare(:ge, :jump_ge, step, rest)
    :neg => @unary(:neg, step, rest)
    :is_zero => return @compare(:is_zero, :jump_unless, step, rest)
    :load => @unary(:load, step, rest)
    :store => {
      c = @stack.pop()
      @output.add(Instruction { op: :store, a: 0, b: @stack.pop(), c }, step.offset)
    }
    :jump => {
      @stack.settle(move => @output.add_move(move, step.offset))
      @add_jump(:jump, 0, 0, step)
    }
    :jump_if => @branch(:jump_if, step)
    :jump_unless => @branch(:jump_unless, step)
    :call => @call(step, rest, functions[step.operand].parameter_count)
    :ret => @output.add(Instruction { op: :ret, a: 0, b: @stack.pop(), c: 0 }, step.offset)
    :trap => @output.add(Instruction { op: :trap, a: 0, b: 0, c: 0 }, step.offset)
  }

  1
}

// Pops some values, and pushes them in another order. The lowest of them is number 0.
inline fn Translator.shuffle(edit self, count: Size, order: [Int]) {
  var registers = [u32(0); 3]
  for index in reverse 0..count { registers[index] = @stack.pop() }
  for index in order { @stack.push(registers[index]) }
}

fn Translator.assign(edit self, step: Step) {
  local = step.operand
  if @stack.is_on_top(local) {
    _ = @stack.pop()
    return
  }

  // The value stays on the stack until the local is saved, so that the copy can't land on it.
  if @stack.vacate(local, 0) is some(move) { @output.add_move(move, step.offset) }
  @output.add_move(Move { to: local, from: @stack.pop() }, step.offset)
}

fn Translator.unary(edit self, op: RegisterOp, step: Step, rest: [Step]) {
  local = @prepare_local(rest, 1)
  b = @stack.pop()
  @output.add(Instruction { op, a: @push_result(local), b, c: 0 }, step.offset)
}

fn Translator.binary(edit self, op: RegisterOp, step: Step, rest: [Step]) {
  local = @prepare_local(rest, 2)
  c = @stack.pop()
  b = @stack.pop()
  @output.add(Instruction { op, a: @push_result(local), b, c }, step.offset)
}

// A call lists its arguments' registers, so that they needn't be copied into a row.
fn Translator.call(edit self, step: Step, rest: [Step], count: u8) {
  local = @prepare_local(rest, count)
  start = @output.arguments.size
  @output.arguments.push(count)
  @output.arguments.grow_by(count, 0)
  for edit register in reverse @output.arguments[start + 1..] { register = @stack.pop() }
  a = @push_result(local)
  @output.add(Instruction { op: :call, a, b: step.operand, c: u32(start) }, step.offset)
}

// If a result is about to be assigned to a local, by "set" or "dup; set", it's written straight
// there, and the set then finds nothing to do. This returns that local, once it's safe to
// overwrite. The operands have to be on the stack still, so that the copy which saves it can't land
// on one.
inline fn Translator.prepare_local(edit self, rest: [Step], operand_count: Size) -> u32? {
  next = if rest[0].is_plain(:dup) { rest[1] } else { rest[0] }
  if not next.is_plain(:set) { return none }
  if @stack.vacate(next.operand, operand_count) is some(move) {
    @output.add_move(move, next.offset)
  }

  next.operand
}

inline fn Translator.push_result(edit self, local: u32?) -> u32 {
  register = local else return @stack.push_temporary()
  @stack.push(register)
  register
}

// A comparison that only decides a branch becomes part of it, and takes the branch's offset.
fn Translator.compare(
  edit self,
  op: RegisterOp,
  jump: ConditionalJump,
  step: Step,
  rest: [Step],
) -> Size {
  next = rest[0]
  if next.is_plain(:jump_if) or next.is_plain(:jump_unless) {
    @branch(if next.op is :jump_if { jump } else { opposite(jump) }, next)
    return 2
  }

  if op.shape is :unary { @unary(op, step, rest) } else { @binary(op, step, rest) }
  1
}

fn Translator.branch(edit self, op: ConditionalJump, step: Step) {
  has_two = op.shape is :compare
  right = @stack.pop()
  left = if has_two { @stack.pop() } else { right }
  (b, c) = @stack.settle_keeping(left, right, move => @output.add_move(move, step.offset))
  @add_jump(op, b, if has_two { c } else { 0 }, step)
}

fn Translator.add_jump(edit self, op: RegisterOp, b: u32, c: u32, step: Step) {
  @jumps.push(@output.next_address())
  @output.add(Instruction { op, a: step.operand, b, c }, step.offset)
}

fn Output.clear(edit self) {
  @instructions.clear()
  @offsets.clear()
  @arguments.clear()
}

fn Output.next_address(self) -> u32 { u32(@instructions.size) }

inline fn Output.add(edit self, instruction: Instruction, offset: u32) {
  @instructions.push(instruction)
  @offsets.push(offset)
}

fn Output.add_move(edit self, move: Move, offset: u32) {
  @add(Instruction { op: :move, a: move.to, b: move.from, c: 0 }, offset)
}
