// The last pass, which follows the steps with a pretend stack and emits instructions.
//
// Most stops are *routine*, and one short loop handles all of those alike, without branching on
// what they are. It breaks off for the others: calls, shuffles, and whatever has to look at the
// values below its operands.
import masks
import ../core/decoder { max_code_size }
import ../core/register_code { Instruction, RegisterFunction, RegisterOp }
import ../core/stack_code { StackFunction, StackOp }
import ./constant_pool { ConstantPool }
import ./plan { Plan, max_depth, max_pushes }
import ./routes { Routes, dead, from_before }
import ./rows { by_opcode, lanes, opcode }
import ./scanner { Scanner }
import ./short_stack { ShortStack, spare }

const falls_through = by_opcode(0, op => Int(op.falls_through))

// One stop makes at most a copy for each slot, before and after its own instruction.
const max_emitted = 2 * max_depth + 1

// The function is bad or unusual, and is left to the plain translator.
type Declined {}

pub type Emitter {
  scanner: Scanner = Scanner(),
  pool: ConstantPool = ConstantPool(),
  routes: Routes = Routes(),
  plan: Plan = Plan {},
  stack: ShortStack = ShortStack {},

  // Only the start of each list is in use. Until the end, a jump has the stack's depth in place of
  // an address.
  instructions: List<Instruction> = [],
  offsets: List<u32> = [],
  count: Size = 0,
  arguments: List<u32> = [],
  argument_count: Size = 0,

  // For each step that follows a stop, the address of the next instruction. Until then, for a label
  // that only jumps lead to, it's the position in `snapshots` of the stack that they leave.
  addresses: List<u32> = [],
  snapshots: List<u32> = [],

  // The stack's depth at each label. A routine stop leaves it at 0.
  label_depths: List<u8> = [],
}

pub fn Emitter.new() -> Emitter { Emitter {} }

// Returns none for bad code, and for some unusual code.
pub fn Emitter.translate(edit self, functions: [StackFunction], index: Size) -> RegisterFunction? {
  function = functions[index]
  if function.code.size > max_code_size or function.parameter_count > function.local_count {
    return none
  }

  if not @scanner.scan(function) { return none }
  if not @pool.assign_registers(edit @scanner, function.local_count) { return none }
  if not @routes.trace(edit @scanner, functions.size) { return none }

  @stack.start(u32(function.local_count + @pool.constants().size))
  @follow(functions) catch _ { return none }
  if @stack.deepest > max_depth or not @link_jumps() { return none }
  if @stack.uses_spare { @name_spare(@stack.home(@stack.deepest)) }
  RegisterFunction {
    parameter_count: function.parameter_count,
    local_count: function.local_count,
    constants: @pool.constants(),
    register_count: @stack.home(@stack.deepest) + u32(@stack.uses_spare),
    instructions: @instructions[..@count],
    offsets: @offsets[..@count],
    arguments: @arguments[..@argument_count],
  }
}

simd fn Emitter.follow(edit self, functions: [StackFunction]) fails Declined {
  step_count = @scanner.step_count
  (@count, @argument_count) = (0, 0)
  @snapshots.clear()
  @addresses.grow_to(step_count + 2 * lanes, 0)
  @label_depths.grow_to(step_count + 2 * lanes, 0)
  for base in 0..=step_count by lanes { @label_depths[base..][..2 * lanes].fill(0) }

  // This is the lane of the first step that hasn't been handled.
  var waiting: u8 = 0
  for base in 0..step_count by lanes {
    var stops = @plan.fill(
      @scanner.opcodes[base..][..2 * lanes],
      @routes.ways_in[base..][..2 * lanes],
      @label_depths[base..][..2 * lanes],
      u64(waiting),
    )

    stops &= u64.max_value() >> max(0, base + lanes - step_count)
    while stops != 0 {
      if @count + lanes + max_emitted > @instructions.size { @make_room() }
      if @stack.is_tidy { (stops, waiting) = @emit_routine(base, stops, waiting) }
      if stops == 0 { break }

      lane = masks.first_set_bit(stops)
      stops = masks.clear_first_set_bit(stops)
      @emit_special(functions, base, lane, waiting)
      waiting = u8(lane) + @plan.extra_steps[lane] + 1
    }

    waiting = u8(waiting > lanes)
  }
}

fn Emitter.make_room(edit self) {
  size = max(@count + @count / 4, @scanner.step_count / 2) + 2 * lanes + max_emitted
  @instructions.grow_to(size, Instruction { op: :move, a: 0, b: 0, c: 0 })
  @offsets.grow_to(size, 0)
}

inline fn widen(mask: u8) -> u32 { u32.wrap(i8.wrap(mask)) }

// Handles stops up to the first that isn't routine. Returns the stops that are left, and the lane
// of the first step that hasn't been handled.
inline fn Emitter.emit_routine(edit self, base: Size, all_stops: u64, first: u8) -> (u64, u8) {
  operands = @scanner.operands[base..][..256 + max_pushes]
  step_offsets = @scanner.offsets[base..][..lanes]
  edit addresses = @addresses[base..][..lanes + 2]
  edit instructions = @instructions[..]
  edit offsets = @offsets[..instructions.size]
  var stops = all_stops, waiting: Int = first, count = @count
  var depth: Int = @stack.depth, deepest: Int = @stack.deepest
  while stops != 0 {
    lane = masks.first_set_bit(stops)
    top = depth + lane - waiting
    below = top - @plan.pops[lane]
    if not (0 <= below < @plan.limits[lane]) { break }

    @stack.slots[depth..][..max_pushes].copy_from(operands[waiting..][..max_pushes])
    deepest = max(deepest, top)
    last = lane + (@plan.extra_steps[lane] & 1)
    a = operands[last] | ((@stack.first_home +% u32(below)) & widen(@plan.temporary_masks[lane]))
    b = @stack.slots[below] & widen(@plan.b_masks[lane])
    c = @stack.slots[below + 1] & widen(@plan.c_masks[lane])
    @stack.slots[below] = a
    depth = below + @plan.pushes[lane]

    instructions[count] = Instruction { op: @plan.ops[lane], a, b, c }
    offsets[count] = step_offsets[lane] + @plan.extra_offsets[lane]
    count += Int((a ^ b) >= widen(@plan.thresholds[lane]))
    waiting = last + 1
    addresses[waiting] = u32(count)
    stops = masks.clear_first_set_bit(stops)
  }

  (@count, @stack.depth, @stack.deepest) = (count, u8(depth), u8(deepest))
  (stops, u8(waiting))
}

inline fn Emitter.emit_special(
  edit self,
  functions: [StackFunction],
  base: Size,
  lane: Size,
  waiting: u8,
) fails Declined {
  @stack.slots[@stack.depth..][..max_pushes].copy_from(
    @scanner.operands[base + waiting..][..max_pushes]
  )
  @stack.depth += u8(lane - waiting)
  @stack.deepest = max(@stack.deepest, @stack.depth)
  if @stack.depth > max_depth or @stack.depth < @plan.pops[lane] { fail Declined {} }

  step = base + lane
  last = step + @plan.extra_steps[lane]
  code = @scanner.opcodes[step]
  if code == opcode(:call) {
    @call(functions, step, last)
  } else if @plan.extra_offsets[lane] == 1 or opcode(:jump) <= code <= opcode(:jump_unless) {
    @jump(@plan.ops[lane], @plan.pops[lane], last, base)
  } else {
    @emit_other(step, last, @plan.ops[lane])
  }

  if not @stack.is_tidy { @stack.check_tidiness() }
  if @routes.ways_in[last + 1] != 0 { @enter_label(last + 1) }
  @addresses[last + 1] = u32(@count)
}

inline fn Emitter.emit_other(edit self, step: Size, last: Size, op: RegisterOp) fails Declined {
  original = StackOp.all.get(@scanner.opcodes[step]) else return
  offset = @scanner.offsets[step]
  match original {
    :push8 | :push32 | :push64 | :get => @stack.push(@scanner.operands[step])
    :set => @assign(step)
    :drop => _ = @stack.pop()
    :dup => @stack.push(@stack.slots[@stack.depth - 1])
    :over => @stack.push(@stack.slots[@stack.depth - 2])
    :swap | :rot => {
      @stack.slots[@stack.depth - original.pops..@stack.depth].rotate_left(1)
      @stack.is_tidy = false
    }
    :store => {
      c = @stack.pop()
      @add(Instruction { op, a: 0, b: @stack.pop(), c }, offset)
    }
    :ret | :trap => {
      @add(Instruction { op, a: 0, b: if op is :ret { @stack.pop() } else { 0 }, c: 0 }, offset)
      @stack.depth = 0
    }
    else => {
      local = @prepare_local(step, original.pops)
      c = if original.pops == 2 { @stack.pop() } else { 0 }
      b = @stack.pop()
      @add(Instruction { op, a: @push_result(local), b, c }, offset)
      @stack.depth -= u8(last - step)
    }
  }
}

inline fn Emitter.add(edit self, instruction: Instruction, offset: u32) {
  @instructions[@count] = instruction
  @offsets[@count] = offset
  @count += 1
}

inline fn Emitter.assign(edit self, step: Size) fails Declined {
  local = @scanner.operands[step]
  if @stack.slots[@stack.depth - 1] == local {
    _ = @stack.pop()
    return
  }

  @vacate(step, 1)
  @add(Instruction { op: :move, a: local, b: @stack.pop(), c: 0 }, @scanner.offsets[step])
}

// If a slot below the operands remembers the local that a `set` overwrites, this saves it.
inline fn Emitter.vacate(edit self, set: Size, operand_count: Size) fails Declined {
  local = @scanner.operands[set]
  lowest = @stack.slots[..@stack.depth - operand_count].find(local) else return
  temporary = @stack.free_temporary(lowest) else fail Declined {}
  for edit register in @stack.slots[lowest..@stack.depth] {
    register = if register == local { temporary } else { register }
  }

  @add(Instruction { op: :move, a: temporary, b: local, c: 0 }, @scanner.offsets[set])
}

inline fn Emitter.is_plain(self, step: Size, op: StackOp) -> Bool {
  @scanner.opcodes[step] == opcode(op) and @routes.ways_in[step] == 0
}

// Returns the local that a step's result goes straight to, once it's safe to overwrite.
inline fn Emitter.prepare_local(edit self, step: Size, operand_count: Size) -> u32? fails Declined {
  set = if @is_plain(step + 1, :dup) { step + 2 } else { step + 1 }
  if not @is_plain(set, :set) { return none }
  @vacate(set, operand_count)
  @scanner.operands[set]
}

inline fn Emitter.push_result(edit self, local: u32?) -> u32 fails Declined {
  register = local else (@stack.free_temporary(@stack.depth) else fail Declined {})
  @stack.push(register)
  register
}

inline fn Emitter.call(edit self, functions: [StackFunction], step: Size, last: Size)
    fails Declined {
  callee = u32.wrap(@scanner.word_after(step))
  count = (functions.get(callee) else fail Declined {}).parameter_count
  if count > @stack.depth { fail Declined {} }
  local = @prepare_local(step, count)
  @stack.depth -= count

  start = @argument_count
  if start + 1 + max_depth > @arguments.size { @arguments.grow_to(2 * start + 4 * max_depth, 0) }
  @arguments[start] = count
  @arguments[start + 1..][..8].copy_from(@stack.slots[@stack.depth..][..8])
  if count > 8 {
    @arguments[start + 1..][..count].copy_from(@stack.slots[@stack.depth..][..count])
  }

  @argument_count += 1 + count

  a = @push_result(local)
  @add(Instruction { op: :call, a, b: callee, c: u32(start) }, @scanner.offsets[step])
  @stack.depth -= u8(last - step)
}

// The stack's depth is checked against the label's once every label has one.
inline fn Emitter.jump(edit self, op: RegisterOp, pops: u8, step: Size, base: Size) fails Declined {
  @stack.depth -= pops
  b = if pops >= 1 { @stack.slots[@stack.depth] } else { 0 }
  c = if pops == 2 { @stack.slots[@stack.depth + 1] } else { 0 }
  offset = @scanner.offsets[step]
  if @stack.depth > 0 {
    if not @stack.is_tidy { fail Declined {} }
    target = @scanner.step_at(u32.wrap(@scanner.word_after(step))) else panic("it was checked")
    is_fallen_into = target == 0 or falls_through[@scanner.opcodes[target - 1]] == 1
    if is_fallen_into or @routes.ways_in[target] != from_before { @settle(offset) }
    if not is_fallen_into and target > step {
      @label_depths[target] = @stack.depth
      @addresses[target] = u32(@snapshots.size)
      @snapshots.extend(@stack.slots[..@stack.depth])
      if target - 1 < base + lanes { @plan.limits[target - 1 - base] = 0 }
    }
  }

  @add(Instruction { op, a: @stack.depth, b, c }, offset)
  if op is :jump and @routes.ways_in[step + 1] == 0 { @stack.depth = 0 }
}

// Puts every value in its home. On a tidy stack, no copy can overwrite a value that's needed.
inline fn Emitter.settle(edit self, offset: u32) {
  for slot in 0..@stack.depth {
    (home, register) = (@stack.home(slot), @stack.slots[slot])
    @instructions[@count] = Instruction { op: :move, a: home, b: register, c: 0 }
    @offsets[@count] = offset
    @count += Int(register != home)
    @stack.slots[slot] = home
  }
}

inline fn Emitter.enter_label(edit self, label: Size) fails Declined {
  if falls_through[@scanner.opcodes[label - 1]] == 1 {
    if not @stack.is_tidy { fail Declined {} }
    @settle(@scanner.offsets[label - 1])
  } else if @routes.ways_in[label] & from_before != 0 {
    @stack.depth = @label_depths[label]
    for slot in 0..@stack.depth { @stack.slots[slot] = @snapshots[@addresses[label] + slot] }
  } else {
    // Only later jumps lead here. If it's a loop's body, its depth is that of the jump before it,
    // and if that guess is wrong, those jumps won't match it.
    for slot in 0..@stack.depth { @stack.slots[slot] = @stack.home(slot) }
  }

  @label_depths[label] = @stack.depth
}

// Gives each jump its address. Returns false if its depth isn't its label's.
fn Emitter.link_jumps(edit self) -> Bool {
  @addresses[0] = 0
  for jump in @routes.jumps_taken() {
    // The copies for a label that follows a branch come between the two.
    var address = @addresses[jump.step + 1] - 1
    while @instructions[address].op is :move { address -= 1 }
    edit instruction = @instructions[address]
    if instruction.a != @label_depths[jump.target] { return false }
    instruction.a = @addresses[jump.target]
  }

  true
}

fn Emitter.name_spare(edit self, register: u32) {
  for edit instruction in @instructions[..@count] {
    if instruction.a == spare { instruction.a = register }
    if instruction.b == spare and instruction.op is not :call { instruction.b = register }
    if instruction.c == spare { instruction.c = register }
  }

  for edit argument in @arguments[..@argument_count] {
    if argument == spare { argument = register }
  }
}
