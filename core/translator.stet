// The plain translator, which handles any function and says what's wrong with a bad one. It runs
// the other passes, and then follows a function's steps with a pretend stack and emits
// instructions. The one in fast/ is tested to give the same output.
part proofs/translator, proofs/progress

import ../proofs/consequences { is_literal_translation, trail_shows_translation }
import ../proofs/passing { shortcuts_finish_translation }
import ../proofs/simulation { Translation }
import ../proofs/trail {
  Draft, Point, Setting, absorbs, adds_to, arms_before, bytes_before, follows, has_switched,
  is_arm_landing, switches_land, is_complete, is_copy, is_landing, is_trail, is_well_formed, links,
  origin, performs, point_after, settles, trail_goes_on, trail_stays,
}
import ../rules/bytecode { offset_of }
import ../rules/faults { has_fault, is_first_refusal }
import ../rules/machines { counterpart, source_at }
import ../rules/output { are_translations, combination, is_in_proportion, is_translation }
import ./decoder {
  BadCode, Decoder, Step, arms_at, arms_of, finds_arms, finds_arms_at, is_decoded, is_jump,
  is_label, max_code_size,
}
import ./flow {
  depth_after, has_its_way_in, is_reached, is_traced, jumps_to, leaves_well, pops_of, starts_well,
}
import ./pretend_stack { Move, PretendStack, snapshot_stays }
import ./register_code { ConditionalJump, Instruction, RegisterFunction, RegisterOp, opposite }
import ./shortcuts { take_shortcuts }
import ./stack_code { StackFunction }

// A jump to a step that isn't a join makes no copies, and takes the loose slots along. With more
// than this many it settles them first. Otherwise n such jumps could each leave n values to be
// copied later, and the output would grow with the square of the input.
const max_carried = 32

// It keeps its memory from one function to the next.
pub type Translator {
  decoder: Decoder = Decoder(),
  stack: PretendStack = PretendStack(),
  output: Output = Output {},

  // There's one for each step, but it's only filled in if a jump leads there.
  labels: List<Label> = [],

  // The addresses of the jumps, whose targets are steps until the function is finished.
  jumps: List<u32> = [],

  // The switches' targets, which are also steps until then.
  targets: List<u32> = [],

  setting: ProofOnly<Setting> =
    proof_only(Setting { functions: [], code: [], steps: [], local_count: 0, first_temporary: 0 }),
}

// The snapshot is of the stack at the jump, for a step that has no other way in.
type Label { address: u32 = 0, snapshot: u32 = 0 }

type Output {
  instructions: List<Instruction> = [],
  offsets: List<u32> = [],
  arguments: List<u32> = [],
}

pub fn translate(functions: [StackFunction]) -> List<RegisterFunction> fails BadCode {
  claim never panics
  claim terminates
  claim if succeeds { are_translations(functions, result) }
  claim if fails refusal { is_first_refusal(functions, refusal) }

  var translator = Translator(), outputs = List<RegisterFunction>()
  outputs.reserve_exact(functions.size)
  for index in 0..functions.size {
    // Each function that's done already has what's promised for the whole module.
    invariant every earlier, output in outputs {
      is_translation(functions, functions[earlier], output)
        and is_in_proportion(output, functions[earlier].code)
    }

    var output = translator.translate(functions, index)
    spec literal = output
    take_shortcuts(edit output)
    proof shortcuts_finish_translation(functions, functions[index], literal, output)
    outputs.push(output)
  }

  outputs
}

pub fn Translator.new() -> Translator {
  claim result.is_ready()

  Translator {}
}

pub fn Translator.translate(edit self, functions: [StackFunction], index: Size) -> RegisterFunction
    fails BadCode {
  require index < functions.size
  proved require @is_ready()
  claim never panics
  claim terminates
  claim @is_ready()
  claim if succeeds { is_literal_translation(functions, functions[index], result) }
  claim if succeeds { is_in_proportion(result, functions[index].code) }
  claim if fails refusal {
    refusal.function == index
      and has_fault(functions, functions[index], refusal.offset, refusal.problem)
  }

  function = functions[index]
  @decoder.decode(functions, index)
  deepest = flow.trace_paths(
    edit @decoder.steps,
    @decoder.step_at,
    proof_only(@decoder.constants),
    functions,
    index,
  )
  steps = @decoder.steps.take()
  @setting = proof_only(
    Setting {
      functions,
      code: function.code,
      steps,
      local_count: function.local_count,
      first_temporary: function.local_count + @decoder.constants.size,
    }
  )
  proof passes_prepare(@setting, function, @decoder.constants, deepest)
  @stack.start(u32(function.local_count + @decoder.constants.size), u32(deepest))
  trail = @follow(steps, functions, function.code)
  output = RegisterFunction {
    parameter_count: function.parameter_count,
    local_count: function.local_count,
    constants: @decoder.constants,
    register_count: @stack.register_count,
    instructions: @output.instructions,
    offsets: @output.offsets,
    arguments: @output.arguments,
    targets: @targets,
  }

  proof trail_shows_translation(Translation { functions, function, steps, output }, trail)
  @decoder.steps = steps
  output
}

fn Translator.follow(
  edit self,
  steps: [Step],
  functions: [StackFunction],
  code: [u8],
) -> ProofOnly<List<Point>> {
  proved require @is_ready() and @setting.steps == steps and @setting.functions == functions
  proved require @setting.code == code and finds_arms(@decoder.step_at, code, steps)
  proved require is_prepared(@setting, @stack.room())
    and @stack.first_home == @setting.first_temporary
  proved require @stack.slots() == [] and @stack.snapshot_space() == 0
  proved require @stack.register_count == @stack.first_home + @stack.room()
  claim never panics
  claim terminates
  claim @is_ready() and is_complete(@setting, @draft(), result)
  claim @setting.first_temporary <= @stack.register_count
  claim @stack.register_count <= old @stack.register_count + 13 * bytes_before(steps, steps.size)
  claim @output.instructions.size <= 16 * bytes_before(steps, steps.size)
  claim @output.arguments.size <= 52 * bytes_before(steps, steps.size)
  claim 4 * @targets.size <= bytes_before(steps, steps.size)

  @output.clear()
  @jumps.clear()
  @targets.clear()
  @labels.grow_to(steps.size, Label {})
  spec var progress = Progress.at_start(@setting)
  var index: Size = 0
  while index < steps.size {
    // The output so far has a trail, which shows that it does what the steps before this one do.
    invariant @is_working(steps) and index <= steps.size and @is_at(progress, index)
    decreases steps.size - index

    spec before = self
    proof can_enter(self, progress, index)
    match steps[index].entry {
      :unreached => {
        index += 1
        continue
      }
      :in_order => {}
      :by_jump => @enter_by_jump(index, proof_only(progress.expected[index]))
      :join => @enter_join(steps, index)
    }

    proof entering_keeps_progress(before, self, progress, index)
    spec progress = progress.entered(@point(index))
    spec entered = self
    end = index + @translate_step(steps, index, functions, code)
    spec is_switch = steps[index].op is :switch
    proof if is_switch {
      switch_keeps_progress(entered, self, progress, index)
    } else {
      step_keeps_progress(entered, self, progress, index, end)
    }

    spec progress = if is_switch {
      @after_switch(progress, index)
    } else {
      @after_step(progress, end)
    }

    index = end
  }

  spec unlinked = self
  proof can_link(self, progress)
  @link_jumps()
  @link_switches()
  proof linking_completes_trail(unlinked, self, progress)
  proof_only(progress.trail)
}

fn Translator.link_jumps(edit self) {
  proved require @lists_jumps()
  claim never panics
  claim @has_linked(old self, @jumps.size)

  for address in @jumps {
    edit jump = @output.instructions[address]
    jump.a = @labels[jump.a].address
  }
}

fn Translator.link_switches(edit self) {
  proved require every target in @targets { target < @labels.size }
  claim never panics
  claim @has_linked_switches(old self)

  for edit target in @targets { target = @labels[target].address }
}

// Every path arrives with the stack settled. The copies for the path that falls in belong to the
// step before, since the other paths don't run them.
fn Translator.enter_join(edit self, steps: [Step], index: Size) {
  proved require @can_enter(steps, index) and steps[index].entry is :join
  claim never panics
  claim terminates
  claim @has_entered(old self, index, homes(@setting, steps[index]))

  if steps.get(index - 1) is some(before)
      and before.entry is not :unreached
      and before.op.falls_through {
    @settle(before.offset)
  }

  @stack.reset(steps[index].depth)
  @labels[index].address = @output.next_address()
}

fn Translator.enter_by_jump(edit self, index: Size, slots: ProofOnly<[Int]>) {
  proved require @can_enter(@setting.steps, index) and @setting.steps[index].entry is :by_jump
  proved require @stack.has_snapshot(@labels[index].snapshot, slots, max_carried)
  claim never panics
  claim @has_entered(old self, index, slots)

  @stack.restore(@labels[index].snapshot, slots, proof_only(max_carried))
  @labels[index].address = @output.next_address()
}

// Returns how many steps it took, which is two if it took the next one as well.
inline fn Translator.translate_step(
  edit self,
  steps: [Step],
  index: Size,
  functions: [StackFunction],
  code: [u8],
) -> Size {
  proved require @is_before(steps, index)
    and functions == @setting.functions
    and code == @setting.code
  proved require steps[index].op is not :switch
    or finds_arms_at(@decoder.step_at, code, steps[index].offset, steps[index].operand)
  claim never panics
  claim terminates
  claim if steps[index].op is :switch {
    result == 1 and @has_fanned_out(old self, index)
  } else {
    @has_translated(old self, index, index + result) and @targets == old @targets
  }

  claim result == 1
    or (result == 2
      and steps.get(index + 1) is some(next)
      and next.entry is :in_order
      and next.op is :jump_if | :jump_unless)

  step = steps[index]
  match step.op {
    :push8 | :push32 | :push64 | :get | :drop | :dup | :swap | :over | :rot => @absorb(steps, index)
    :set => @assign(steps, index)
    :add => @binary(:add, steps, index)
    :sub => @binary(:sub, steps, index)
    :mul => @binary(:mul, steps, index)
    :div => @binary(:div, steps, index)
    :rem => @binary(:rem, steps, index)
    :bit_and => @binary(:bit_and, steps, index)
    :bit_or => @binary(:bit_or, steps, index)
    :bit_xor => @binary(:bit_xor, steps, index)
    :shl => @binary(:shl, steps, index)
    :shr => @binary(:shr, steps, index)
    :eq => return @compare(:eq, :jump_eq, steps, index)
    :ne => return @compare(:ne, :jump_ne, steps, index)
    :lt => return @compare(:lt, :jump_lt, steps, index)
    :le => return @compare(:le, :jump_le, steps, index)
    :gt => return @compare(:gt, :jump_gt, steps, index)
    :ge => return @compare(:ge, :jump_ge, steps, index)
    :neg => @unary(:neg, steps, index)
    :is_zero => return @compare(:is_zero, :jump_unless, steps, index)
    :load => @unary(:load, steps, index)
    :store => @consume(:store, steps, index)
    :jump => @jump(steps, index)
    :jump_if => @branch(:jump_if, steps, index, proof_only(index))
    :jump_unless => @branch(:jump_unless, steps, index, proof_only(index))
    :call => @call(steps, index, functions[step.operand].parameter_count)
    :ret => @consume(:ret, steps, index)
    :trap => @consume(:trap, steps, index)
    :switch => @switch(steps, index, arms_of(step, code, @decoder.step_at))
  }

  1
}

inline fn Translator.absorb(edit self, steps: [Step], index: Size) {
  proved require @is_before(steps, index) and counterpart(steps[index].op) is none
  claim never panics
  claim @has_translated(old self, index, index + 1)

  match steps[index].op {
    :drop => _ = @stack.pop()
    :dup => @shuffle(1, [0, 0])
    :swap => @shuffle(2, [1, 0])
    :over => @shuffle(2, [0, 1, 0])
    :rot => @shuffle(3, [1, 2, 0])
    else => @stack.push(steps[index].operand)
  }
}

// Pops some values, and pushes them in another order. The lowest of them is number 0.
inline fn Translator.shuffle(edit self, count: Size, order: [Int]) {
  spec before = old @stack.slots()
  spec kept = before.size - count
  proved require @stack.is_valid() and count <= 3 and 0 <= kept <= @stack.room() - order.size
  proved require every index in order { 0 <= index < count }
  claim never panics
  claim @stack.is_valid() and @stack.continues(old @stack, 0)
  claim @stack.loose_slots() <= old @stack.loose_slots() + order.size
  claim @stack.slots().size == kept + order.size and every slot, register in @stack.slots() {
    register == before[if slot < kept { slot } else { kept + order[slot - kept] }]
  }

  var registers = [u32(0); 3]
  for index in reverse 0..count {
    invariant @stack.slots() == before[..kept + index]
      and @stack.loose_slots() <= old @stack.loose_slots()
    invariant every popped in index..count {
      registers[popped] == before[kept + popped] and @stack.can_push(registers[popped])
    }

    registers[index] = @stack.pop()
  }

  for done, index in order {
    invariant @stack.slots().size == kept + done and every slot, register in @stack.slots() {
      register == before[if slot < kept { slot } else { kept + order[slot - kept] }]
    }

    @stack.push(registers[index])
  }
}

fn Translator.assign(edit self, steps: [Step], index: Size) {
  proved require @is_before(steps, index) and steps[index].op is :set
  claim never panics
  claim @has_translated(old self, index, index + 1)

  step = steps[index]
  if @stack.is_on_top(step.operand) {
    _ = @stack.pop()
    return
  }

  // The value stays on the stack until the local is saved, so that the copy can't land on it.
  @save_local(step, 0)
  @output.add_move(Move { to: step.operand, from: @stack.pop() }, step.offset)
}

inline fn Translator.save_local(edit self, set: Step, operand_count: Size) {
  proved require @is_working(@setting.steps) and @has_room(16) and set.operand < @stack.first_home
  claim never panics
  claim @has_saved(old self, set, operand_count)

  if @stack.vacate(set.operand, operand_count) is some(move) { @output.add_move(move, set.offset) }
}

// This is for an instruction that has no result, and doesn't jump.
inline fn Translator.consume(edit self, op: RegisterOp, steps: [Step], index: Size) {
  proved require @is_before(steps, index)
    and counterpart(steps[index].op) == op
    and op is :store | :ret | :trap
  claim never panics
  claim @has_translated(old self, index, index + 1)

  c = if op is :store { @stack.pop() } else { 0 }
  b = if op is :trap { 0 } else { @stack.pop() }
  @output.add(Instruction { op, a: 0, b, c }, steps[index].offset)
  prove performs(@setting, @draft(), (old self).point(index), @point(index + 1))
}

fn Translator.unary(edit self, op: RegisterOp, steps: [Step], index: Size) {
  proved require @is_before(steps, index)
    and counterpart(steps[index].op) == op
    and op is :neg | :is_zero | :load
  claim never panics
  claim @has_translated(old self, index, index + 1)

  local = @prepare_local(steps, index, 1)
  spec saved = self
  b = @stack.pop()
  @output.add(Instruction { op, a: @push_result(local), b, c: 0 }, steps[index].offset)
  proof saving_then_working(old self, saved, self, index, assignment_after(steps, index))
}

fn Translator.binary(edit self, op: RegisterOp, steps: [Step], index: Size) {
  proved require @is_before(steps, index)
    and counterpart(steps[index].op) == op
    and op.shape is :binary
  claim never panics
  claim @has_translated(old self, index, index + 1)

  local = @prepare_local(steps, index, 2)
  spec saved = self
  c = @stack.pop()
  b = @stack.pop()
  @output.add(Instruction { op, a: @push_result(local), b, c }, steps[index].offset)
  proof saving_then_working(old self, saved, self, index, assignment_after(steps, index))
}

// A call lists its arguments' registers, so that they needn't be copied into a row.
fn Translator.call(edit self, steps: [Step], index: Size, count: u8) {
  proved require @is_before(steps, index)
    and steps[index].op is :call
    and count == pops_of(@setting.functions, steps[index])
  claim never panics
  claim @has_translated(old self, index, index + 1)

  local = @prepare_local(steps, index, count)
  spec saved = self
  spec kept = @stack.slots().size - count
  start = @output.arguments.size
  @output.arguments.push(count)
  @output.arguments.grow_by(count, 0)
  spec listed = @output.arguments
  for place in reverse 0..count {
    invariant @stack.slots() == saved.stack.slots()[..kept + place]
      and @stack.loose_slots() <= saved.stack.loose_slots()
    invariant @output.arguments.size == listed.size
      and every position, register in @output.arguments {
        register
          == if position <= start + place {
            listed[position]
          } else {
            saved.stack.slots()[kept + position - start - 1]
          }
      }

    @output.arguments[start + 1 + place] = @stack.pop()
  }

  a = @push_result(local)
  @output.add(
    Instruction { op: :call, a, b: steps[index].operand, c: u32(start) },
    steps[index].offset,
  )
  proof saving_then_working(old self, saved, self, index, assignment_after(steps, index))
}

// If a result is about to be assigned to a local, by "set" or "dup; set", it's written straight
// there, and the set then finds nothing to do. This returns that local, once it's safe to
// overwrite. The operands have to be on the stack still, so that the copy which saves it can't land
// on one.
inline fn Translator.prepare_local(
  edit self,
  steps: [Step],
  index: Size,
  operand_count: Size,
) -> u32? {
  proved require @is_before(steps, index) and steps[index].op.falls_through
  claim never panics
  claim result == assignment_after(steps, index)?.operand
  claim @has_saved(old self, assignment_after(steps, index), operand_count)

  next = if steps[index + 1].is_plain(:dup) { steps[index + 2] } else { steps[index + 1] }
  if not next.is_plain(:set) { return none }
  @save_local(next, operand_count)
  next.operand
}

inline fn Translator.push_result(edit self, local: u32?) -> u32 {
  register = local else return @stack.push_temporary()
  @stack.push(register)
  register
}

// A comparison that only decides a branch becomes part of it, and takes the branch's offset.
fn Translator.compare(
  edit self,
  op: RegisterOp,
  jump: ConditionalJump,
  steps: [Step],
  index: Size,
) -> Size {
  proved require @is_before(steps, index) and counterpart(steps[index].op) == op
  proved require combination(steps[index].op, :jump_if) == jump
  claim never panics
  claim terminates
  claim @has_translated(old self, index, index + result)
  claim result == 1
    or (result == 2
      and steps.get(index + 1) is some(next)
      and next.entry is :in_order
      and next.op is :jump_if | :jump_unless)

  next = steps[index + 1]
  if next.is_plain(:jump_if) or next.is_plain(:jump_unless) {
    @branch(
      if next.op is :jump_if { jump } else { opposite(jump) },
      steps,
      index + 1,
      proof_only(index),
    )
    return 2
  }

  if op.shape is :unary { @unary(op, steps, index) } else { @binary(op, steps, index) }
  1
}

fn Translator.jump(edit self, steps: [Step], index: Size) {
  proved require @is_before(steps, index) and steps[index].op is :jump
  claim never panics
  claim terminates
  claim @has_translated(old self, index, index + 1)

  step = steps[index]
  if @must_settle(steps[step.operand]) { @settle(step.offset) }
  prove @has_made_copies(old self, step.offset, step.depth)
  @add_jump(:jump, 0, 0, steps, index)
}

// `first` is the comparison's step, if there's one.
fn Translator.branch(
  edit self,
  op: ConditionalJump,
  steps: [Step],
  index: Size,
  first: ProofOnly<Int>,
) {
  proved require @is_before(steps, first) and index < steps.size
  proved require (first == index and counterpart(steps[index].op) == op)
    or (first + 1 == index and combination(steps[first].op, steps[index].op) == op)
  claim never panics
  claim terminates
  claim @has_translated(old self, first, index + 1)

  step = steps[index]
  has_two = op.shape is :compare
  prove is_jump(step.op) and pops_of(@setting.functions, steps[first]) == 1 + Int(has_two)
  prove depth_after(@setting.functions, step) == steps[first].depth - 1 - Int(has_two)
  var c = @stack.pop()
  var b = if has_two { @stack.pop() } else { c }
  if @must_settle(steps[step.operand]) {
    (b, c) = @stack.settle_keeping(b, c, edit @output.instructions)
    @output.give_offset(step.offset)
  }

  spec settled = self
  prove @has_made_copies(old self, step.offset, depth_after(@setting.functions, step))
  @add_jump(op, b, if has_two { c } else { 0 }, steps, index)
  proof copying_then_jumping(old self, settled, self, first, index + 1)
}

// The stack is settled once if any arm needs that, and the arms that aren't joins share a snapshot.
fn Translator.switch(edit self, steps: [Step], index: Size, arms: [u32]) {
  proved require @is_before(steps, index) and steps[index].op is :switch
  proved require arms == arms_at(@setting.code, steps[index].offset)
    and arms.size == steps[index].operand + 1
  claim never panics
  claim terminates
  claim @has_fanned_out(old self, index)

  step = steps[index]
  var b = @stack.pop()
  if arms.any(arm => @must_settle(steps[arm])) {
    b = @stack.settle_keeping(b, b, edit @output.instructions).0
    @output.give_offset(step.offset)
  }

  spec settled = self
  prove @has_made_copies(old self, step.offset, step.depth - 1)
  prove every arm in arms {
    @stack.loose_slots() <= if steps[arm].entry is :join { 0 } else { max_carried }
  }

  prove @stack.loose_slots() <= if steps[arms[0]].entry is :join { 0 } else { max_carried }
  snapshot = @stack.snapshot()
  for place, arm in arms {
    invariant @labels.size == old @labels.size and every other, label in old @labels {
      @labels[other].address == label.address
        and @labels[other].snapshot
          == if any done in 0..place { arms[done] == other } { snapshot } else { label.snapshot }
    }

    @labels[arm].snapshot = snapshot
  }

  @output.add(Instruction { op: :switch, a: step.operand, b, c: u32(@targets.size) }, step.offset)
  @targets.extend(arms)
  proof copying_then_jumping(old self, settled, self, index, index + 1)
}

inline fn Translator.settle(edit self, offset: u32) {
  @stack.settle(edit @output.instructions)
  @output.give_offset(offset)
}

fn Translator.must_settle(self, target: Step) -> Bool {
  @stack.loose_count() > if target.entry is :join { 0 } else { max_carried }
}

fn Translator.add_jump(edit self, op: RegisterOp, b: u32, c: u32, steps: [Step], index: Size) {
  proved require @is_working(steps)
    and @output.instructions.size < 1 << 31
    and @stack.snapshot_space() < 1 << 31
  proved require op.shape is :jump | :branch | :compare
  proved require steps.get(index) is some(step)
    and steps.get(step.operand) is some(target)
    and @stack.slots().size == target.depth
    and @stack.loose_slots() <= if target.entry is :by_jump { max_carried } else { 0 }
  claim never panics
  claim @is_working(steps) and @has_jumped(old self, steps[index].operand)
  claim @stack.slots() == old @stack.slots() and @stack.register_count == old @stack.register_count
  claim @output.instructions
    == old @output.instructions + [Instruction { op, a: steps[index].operand, b, c }]
  claim @output.offsets == old @output.offsets + [steps[index].offset]

  target = steps[index].operand
  if steps[target].entry is :by_jump { @labels[target].snapshot = @stack.snapshot() }
  @jumps.push(@output.next_address())
  @output.add(Instruction { op, a: target, b, c }, steps[index].offset)
}

fn Output.clear(edit self) {
  @instructions.clear()
  @offsets.clear()
  @arguments.clear()
}

fn Output.next_address(self) -> u32 { u32(@instructions.size) }

inline fn Output.add(edit self, instruction: Instruction, offset: u32) {
  @instructions.push(instruction)
  @offsets.push(offset)
}

fn Output.add_move(edit self, move: Move, offset: u32) { @add(move.instruction(), offset) }

// Gives an offset to the instructions that have been added without one.
fn Output.give_offset(edit self, offset: u32) { @offsets.grow_to(@instructions.size, offset) }
