// The plain translator, which handles any function and says what's wrong with a bad one. The one in
// fast/ is tested against it. It runs the other passes, and then follows a function's steps with a
// pretend stack and emits instructions.
import ./decoder { BadCode, Decoder, Step }
import ./flow
import ./pretend_stack { Move, PretendStack }
import ./register_code { ConditionalJump, Instruction, RegisterFunction, RegisterOp, opposite }
import ./stack_code { StackFunction }

// A jump to a step that isn't a join makes no copies, and takes the loose slots along. With more
// than this many it settles them first. Otherwise n such jumps could each leave n values to be
// copied later, and the output would grow with the square of the input.
const max_carried = 32

// It keeps its memory from one function to the next.
pub type Translator {
  decoder: Decoder = Decoder(),
  stack: PretendStack = PretendStack(),
  output: Output = Output {},

  // There's one for each step, but it's only filled in if a jump leads there.
  labels: List<Label> = [],

  // The addresses of the jumps, whose targets are steps until the function is finished.
  jumps: List<u32> = [],
}

// The snapshot is of the stack at the jump, for a step that has no other way in.
type Label { address: u32 = 0, snapshot: u32 = 0 }

type Output {
  instructions: List<Instruction> = [],
  offsets: List<u32> = [],
  arguments: List<u32> = [],
}

pub fn translate(functions: [StackFunction]) -> List<RegisterFunction> fails BadCode {
  var translator = Translator()
  List.filled_by(functions.size, index => translator.translate(functions, index))
}

pub fn Translator.new() -> Translator { Translator {} }

pub fn Translator.translate(edit self, functions: [StackFunction], index: Size) -> RegisterFunction
    fails BadCode {
  require index < functions.size

  function = functions[index]
  @decoder.decode(functions, index)
  deepest = flow.trace_paths(edit @decoder.steps, proof_only(@decoder.constants), functions, index)
  @stack.start(u32(function.local_count + @decoder.constants.size), u32(deepest))
  steps = @decoder.steps.take()
  @follow(steps, functions)
  @decoder.steps = steps
  RegisterFunction {
    parameter_count: function.parameter_count,
    local_count: function.local_count,
    constants: @decoder.constants,
    register_count: @stack.register_count,
    instructions: @output.instructions,
    offsets: @output.offsets,
    arguments: @output.arguments,
  }
}

fn Translator.follow(edit self, steps: [Step], functions: [StackFunction]) {
  @output.clear()
  @jumps.clear()
  @labels.grow_to(steps.size, Label {})
  var index: Size = 0
  while index < steps.size {
    match steps[index].entry {
      :unreached => {
        index += 1
        continue
      }
      :in_order => {}
      :by_jump => @enter_by_jump(index)
      :join => @enter_join(steps, index)
    }

    index += @translate_step(steps, index, functions)
  }

  for address in @jumps {
    edit jump = @output.instructions[address]
    jump.a = @labels[jump.a].address
  }
}

// Every path arrives with the stack settled. The copies for the path that falls in belong to the
// step before, since the other paths don't run them.
fn Translator.enter_join(edit self, steps: [Step], index: Size) {
  if steps.get(index - 1) is some(before)
      and before.entry is not :unreached
      and before.op.falls_through {
    @settle(before.offset)
  }

  @stack.reset(steps[index].depth)
  @labels[index].address = @output.next_address()
}

fn Translator.enter_by_jump(edit self, index: Size) {
  @stack.restore(@labels[index].snapshot, proof_only([]), proof_only(max_carried))
  @labels[index].address = @output.next_address()
}

// Returns how many steps it took, which is two if it took the next one as well.
inline fn Translator.translate_step(
  edit self,
  steps: [Step],
  index: Size,
  functions: [StackFunction],
) -> Size {
  step = steps[index]
  match step.op {
    :push8 | :push32 | :push64 | :get => @stack.push(step.operand)
    :set => @assign(step)
    :drop => _ = @stack.pop()
    :dup => @shuffle(1, [0, 0])
    :swap => @shuffle(2, [1, 0])
    :over => @shuffle(2, [0, 1, 0])
    :rot => @shuffle(3, [1, 2, 0])
    :add => @binary(:add, steps, index)
    :sub => @binary(:sub, steps, index)
    :mul => @binary(:mul, steps, index)
    :div => @binary(:div, steps, index)
    :rem => @binary(:rem, steps, index)
    :bit_and => @binary(:bit_and, steps, index)
    :bit_or => @binary(:bit_or, steps, index)
    :bit_xor => @binary(:bit_xor, steps, index)
    :shl => @binary(:shl, steps, index)
    :shr => @binary(:shr, steps, index)
    :eq => return @compare(:eq, :jump_eq, steps, index)
    :ne => return @compare(:ne, :jump_ne, steps, index)
    :lt => return @compare(:lt, :jump_lt, steps, index)
    :le => return @compare(:le, :jump_le, steps, index)
    :gt => return @compare(:gt, :jump_gt, steps, index)
    :ge => return @compare(:ge, :jump_ge, steps, index)
    :neg => @unary(:neg, steps, index)
    :is_zero => return @compare(:is_zero, :jump_unless, steps, index)
    :load => @unary(:load, steps, index)
    :store => {
      c = @stack.pop()
      @output.add(Instruction { op: :store, a: 0, b: @stack.pop(), c }, step.offset)
    }
    :jump => @jump(steps, index)
    :jump_if => @branch(:jump_if, steps, index)
    :jump_unless => @branch(:jump_unless, steps, index)
    :call => @call(steps, index, functions[step.operand].parameter_count)
    :ret => @output.add(Instruction { op: :ret, a: 0, b: @stack.pop(), c: 0 }, step.offset)
    :trap => @output.add(Instruction { op: :trap, a: 0, b: 0, c: 0 }, step.offset)
  }

  1
}

// Pops some values, and pushes them in another order. The lowest of them is number 0.
inline fn Translator.shuffle(edit self, count: Size, order: [Int]) {
  var registers = [u32(0); 3]
  for index in reverse 0..count { registers[index] = @stack.pop() }
  for index in order { @stack.push(registers[index]) }
}

fn Translator.assign(edit self, step: Step) {
  local = step.operand
  if @stack.is_on_top(local) {
    _ = @stack.pop()
    return
  }

  // The value stays on the stack until the local is saved, so that the copy can't land on it.
  if @stack.vacate(local, 0) is some(move) { @output.add_move(move, step.offset) }
  @output.add_move(Move { to: local, from: @stack.pop() }, step.offset)
}

fn Translator.unary(edit self, op: RegisterOp, steps: [Step], index: Size) {
  local = @prepare_local(steps[index + 1..], 1)
  b = @stack.pop()
  @output.add(Instruction { op, a: @push_result(local), b, c: 0 }, steps[index].offset)
}

fn Translator.binary(edit self, op: RegisterOp, steps: [Step], index: Size) {
  local = @prepare_local(steps[index + 1..], 2)
  c = @stack.pop()
  b = @stack.pop()
  @output.add(Instruction { op, a: @push_result(local), b, c }, steps[index].offset)
}

// A call lists its arguments' registers, so that they needn't be copied into a row.
fn Translator.call(edit self, steps: [Step], index: Size, count: u8) {
  local = @prepare_local(steps[index + 1..], count)
  start = @output.arguments.size
  @output.arguments.push(count)
  @output.arguments.grow_by(count, 0)
  for edit register in reverse @output.arguments[start + 1..] { register = @stack.pop() }
  a = @push_result(local)
  @output.add(
    Instruction { op: :call, a, b: steps[index].operand, c: u32(start) },
    steps[index].offset,
  )
}

// If a result is about to be assigned to a local, by "set" or "dup; set", it's written straight
// there, and the set then finds nothing to do. This returns that local, once it's safe to
// overwrite. The operands have to be on the stack still, so that the copy which saves it can't land
// on one.
inline fn Translator.prepare_local(edit self, rest: [Step], operand_count: Size) -> u32? {
  next = if rest[0].is_plain(:dup) { rest[1] } else { rest[0] }
  if not next.is_plain(:set) { return none }
  if @stack.vacate(next.operand, operand_count) is some(move) {
    @output.add_move(move, next.offset)
  }

  next.operand
}

inline fn Translator.push_result(edit self, local: u32?) -> u32 {
  register = local else return @stack.push_temporary()
  @stack.push(register)
  register
}

// A comparison that only decides a branch becomes part of it, and takes the branch's offset.
fn Translator.compare(
  edit self,
  op: RegisterOp,
  jump: ConditionalJump,
  steps: [Step],
  index: Size,
) -> Size {
  next = steps[index + 1]
  if next.is_plain(:jump_if) or next.is_plain(:jump_unless) {
    @branch(if next.op is :jump_if { jump } else { opposite(jump) }, steps, index + 1)
    return 2
  }

  if op.shape is :unary { @unary(op, steps, index) } else { @binary(op, steps, index) }
  1
}

fn Translator.jump(edit self, steps: [Step], index: Size) {
  step = steps[index]
  if @must_settle(steps[step.operand]) { @settle(step.offset) }

  @add_jump(:jump, 0, 0, steps, index)
}

fn Translator.branch(edit self, op: ConditionalJump, steps: [Step], index: Size) {
  step = steps[index]
  has_two = op.shape is :compare
  var c = @stack.pop()
  var b = if has_two { @stack.pop() } else { c }
  if @must_settle(steps[step.operand]) {
    (b, c) = @stack.settle_keeping(b, c, edit @output.instructions)
    @output.give_offset(step.offset)
  }

  @add_jump(op, b, if has_two { c } else { 0 }, steps, index)
}

fn Translator.settle(edit self, offset: u32) {
  @stack.settle(edit @output.instructions)
  @output.give_offset(offset)
}

fn Translator.must_settle(self, target: Step) -> Bool {
  @stack.loose_count() > if target.entry is :join { 0 } else { max_carried }
}

fn Translator.add_jump(edit self, op: RegisterOp, b: u32, c: u32, steps: [Step], index: Size) {
  target = steps[index].operand
  if steps[target].entry is :by_jump { @labels[target].snapshot = @stack.snapshot() }
  @jumps.push(@output.next_address())
  @output.add(Instruction { op, a: target, b, c }, steps[index].offset)
}

fn Output.clear(edit self) {
  @instructions.clear()
  @offsets.clear()
  @arguments.clear()
}

fn Output.next_address(self) -> u32 { u32(@instructions.size) }

inline fn Output.add(edit self, instruction: Instruction, offset: u32) {
  @instructions.push(instruction)
  @offsets.push(offset)
}

fn Output.add_move(edit self, move: Move, offset: u32) { @add(move.instruction(), offset) }

// Gives an offset to the instructions that have been added without one.
fn Output.give_offset(edit self, offset: u32) { @offsets.grow_to(@instructions.size, offset) }
