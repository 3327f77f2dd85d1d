// The fast translator. It runs the other passes, and then follows the steps with a pretend stack
// and emits instructions. Its output is exactly the plain translator's, unless it declines.
//
// Most stops are *routine*, and one short loop handles all of those alike, without branching on
// what they are. It breaks off for the *special* ones: shuffles, and whatever has to look at the
// values below its operands.
import masks
import ../core/decoder { max_code_size }
import ../core/register_code { Instruction, RegisterFunction, RegisterOp }
import ../core/stack_code { StackFunction, StackOp }
import ../proofs/trail { Setting }
import ./proofs/chart { Chart }
import ./constant_pool { ConstantPool }
import ./plan { Plan, max_depth, max_pushes, varies }
import ./routes { Routes, from_before, has_snapshot }
import ./rows { by_opcode, growth, lanes, opcode }
import ./scanner { Scanner, typical_steps }
import ./short_stack { ShortStack, spare }

const blank = Instruction { op: :move, a: 0, b: 0, c: 0 }
const falls_through = by_opcode(0, op => Int(op.falls_through))

// One stop makes at most a copy for each slot, before and after its own instruction.
const max_emitted = 2 * max_depth + 1

// The function is bad or unusual, and is left to the plain translator.
type Declined {}

// How things stand before a step. Until the emitter gets to a label that has a snapshot, the
// address is the snapshot's position.
data Mark { address: u32 = 0, depth: u32 = 0 }

// A lane of the current row, or one of the first two of the next.
type Lane = Int where 0 <= it <= lanes + 1

pub type Emitter {
  scanner: Scanner,
  pool: ConstantPool = ConstantPool(),
  routes: Routes,
  plan: Plan = Plan {},
  stack: ShortStack = ShortStack {},

  // Only the start of each list is in use. Until the end, a jump has the next free home in place of
  // an address.
  instructions: List<Instruction> = [],
  offsets: List<u32> = [],
  count: Size = 0,
  arguments: List<u32> = [],
  argument_count: Size = 0,

  // There's one for each step, but it's only filled in after a stop.
  marks: List<Mark> = [],

  // Each has the stack's depth and then its registers, for a label that only jumps lead to.
  snapshots: List<u32> = [],

  chart: ProofOnly<Chart> = proof_only(
    Chart {
      setting: Setting { functions: [], steps: [], local_count: 0, first_temporary: 0 },
      opcodes: [],
      ways: [],
    }
  ),
}

// It starts with room for a typical function of this size, and grows if it has to.
pub inline fn Emitter.new(code_size: Size = 0) -> Emitter {
  steps = typical_steps(code_size)
  var emitter = Emitter { scanner: Scanner(code_size), routes: Routes(steps) }
  room = steps * 2 / 5 + lanes + max_emitted + growth
  emitter.instructions.reserve_exact(room)
  emitter.offsets.reserve_exact(room)
  emitter.arguments.reserve_exact(steps / 6 + growth)
  emitter.marks.reserve_exact(steps + 2 * lanes + growth)
  emitter
}

// Returns none for bad code. It also declines a stack that's too deep, untidy at a jump or a label
// or in need of two spares, and a label whose depth it can't guess.
pub fn Emitter.translate(edit self, functions: [StackFunction], index: Size) -> RegisterFunction? {
  function = functions[index]
  if function.code.size > max_code_size or function.parameter_count > function.local_count {
    return none
  }

  if not @scanner.scan(function) { return none }
  if not @pool.assign_registers(edit @scanner, function) { return none }
  if not @routes.trace(edit @scanner, functions.size, proof_only([])) { return none }

  @stack.start(u32(function.local_count + @pool.constants().size))
  @follow(functions) catch _ { return none }
  if @stack.deepest > max_depth or not @link_jumps() { return none }
  if @stack.uses_spare { @name_spare(@stack.home(@stack.deepest)) }
  RegisterFunction {
    parameter_count: function.parameter_count,
    local_count: function.local_count,
    constants: @pool.constants(),
    register_count: @stack.home(@stack.deepest) + u32(@stack.uses_spare),
    instructions: @instructions[..@count],
    offsets: @offsets[..@count],
    arguments: @arguments[..@argument_count],
  }
}

simd fn Emitter.follow(edit self, functions: [StackFunction]) fails Declined {
  step_count = @scanner.step_count
  (@count, @argument_count) = (0, 0)
  @snapshots.clear()

  // This is the lane of the first step that hasn't been handled.
  var waiting: Lane = 0
  for base in 0..step_count by lanes {
    if base + 2 * lanes > @marks.size { @marks.grow_to(base + lanes + growth, Mark {}) }
    var stops = @plan.fill(@scanner, @routes, base, @stack.first_home, u64(waiting), @chart)
    while stops != 0 {
      if @count + lanes + max_emitted > @instructions.size { @make_room() }
      if @stack.is_tidy {
        (stops, waiting) = @emit_routine(functions, base, stops, waiting)
      }

      if stops == 0 { break }

      lane = masks.first_set_bit(stops)
      stops = masks.clear_first_set_bit(stops)
      @emit_special(functions, base, lane, waiting)
      waiting = lane + Int(@plan.takes_next[lane] != 0) + 1
    }

    waiting = Int(waiting > lanes)
  }
}

fn Emitter.make_room(edit self) {
  size = @count + growth
  @instructions.grow_to(size, blank)
  @offsets.grow_to(size, 0)
}

// Handles stops up to the first that isn't routine. Returns the stops that are left, and the lane
// of the first step that hasn't been handled.
inline fn Emitter.emit_routine(
  edit self,
  functions: [StackFunction],
  base: Size,
  all_stops: u64,
  first: Lane,
) -> (u64, Lane) {
  edit marks = @marks[base..][..lanes + 2]
  room = u32(@instructions.size)
  edit instructions = @instructions[..room]
  edit offsets = @offsets[..room]
  var stops = all_stops, waiting: Lane = first, count = @count
  var depth: Int = @stack.depth, deepest: Int = @stack.deepest
  while stops != 0 {
    lane = masks.first_set_bit(stops)
    @stack.slots[depth..][..max_pushes].copy_from(@plan.operands[waiting..][..max_pushes])
    top = depth + lane - waiting
    deepest = max(deepest, top)
    var below = top - @plan.pops[lane]
    if not (0 <= below < @plan.limits[lane]) {
      if @plan.pops[lane] != varies { break }

      // Once a call's arguments are listed, its callee and their position are its two operands.
      callee = @plan.operands[lane]
      argument_count = (functions.get(callee) else break).parameter_count
      below = top - argument_count
      start = @argument_count
      if argument_count > 8
          or not (0 <= below < @plan.limits[lane])
          or start + 9 > @arguments.size {
        break
      }

      @arguments[start] = argument_count
      @arguments[start + 1..][..8].copy_from(@stack.slots[below..][..8])
      @argument_count = start + 1 + argument_count
      (@stack.slots[below], @stack.slots[below + 1]) = (callee, u32(start))
      deepest = max(deepest, below + 1)
    }

    a = @plan.a_bases[lane] + (u32(below) & @plan.a_masks[lane])
    b = @stack.slots[below] & @plan.b_masks[lane]
    c = @stack.slots[below + 1] & @plan.c_masks[lane]
    @stack.slots[below] = a
    depth = below + Int(@plan.pushes[lane] != 0)

    instructions[count] = Instruction { op: @plan.op(lane), a, b, c }
    offsets[count] = @plan.offsets[lane]
    count += Int((a ^ b) >= @plan.thresholds[lane])
    waiting = lane + 1 + Int(@plan.takes_next[lane] != 0)
    marks[waiting] = Mark { address: u32(count), depth: u32(depth) }
    stops = masks.clear_first_set_bit(stops)
  }

  (@count, @stack.depth, @stack.deepest) = (count, u8(depth), u8(deepest))
  (stops, waiting)
}

inline fn Emitter.emit_special(
  edit self,
  functions: [StackFunction],
  base: Size,
  lane: Size,
  waiting: Lane,
) fails Declined {
  @stack.slots[@stack.depth..][..max_pushes].copy_from(@plan.operands[waiting..][..max_pushes])
  @stack.depth += u8(lane - waiting)
  @stack.deepest = max(@stack.deepest, @stack.depth)
  if @stack.depth > max_depth { fail Declined {} }

  step = base + lane
  last = step + Int(@plan.takes_next[lane] != 0)
  if @plan.pops[lane] == varies {
    @call(functions, step, last)
  } else if @stack.depth < @plan.pops[lane] {
    fail Declined {}
  } else if @plan.op(lane).shape is :jump | :branch | :compare {
    @jump(@plan.op(lane), @plan.pops[lane], last, base)
  } else {
    @emit_other(step, last, @plan.op(lane))
  }

  if not @stack.is_tidy { @stack.check_tidiness() }
  if @routes.ways_in[last + 1] != 0 { @enter_label(last + 1) }
  @marks[last + 1] = Mark { address: u32(@count), depth: @stack.depth }
}

inline fn Emitter.emit_other(edit self, step: Size, last: Size, op: RegisterOp) fails Declined {
  original = StackOp.all.get(@scanner.opcodes[step]) else return  // It's dead.
  offset = @scanner.offsets[step]
  match original {
    :push8 | :push32 | :push64 | :get => @stack.push(@scanner.operands[step])
    :set => @assign(step)
    :drop => _ = @stack.pop()
    :dup => @stack.push(@stack.slots[@stack.depth - 1])
    :over => @stack.push(@stack.slots[@stack.depth - 2])
    :swap | :rot => {
      @stack.slots[@stack.depth - original.pops..@stack.depth].rotate_left(1)
      @stack.is_tidy = false
    }
    :store => {
      c = @stack.pop()
      @add(Instruction { op, a: 0, b: @stack.pop(), c }, offset)
    }
    :ret | :trap => {
      @add(Instruction { op, a: 0, b: if op is :ret { @stack.pop() } else { 0 }, c: 0 }, offset)
      @stack.depth = 0
    }
    else => {
      local = @prepare_local(step, original.pops)
      c = if original.pops == 2 { @stack.pop() } else { 0 }
      b = @stack.pop()
      @add(Instruction { op, a: @push_result(local), b, c }, offset)
      @stack.depth -= u8(last - step)
    }
  }
}

inline fn Emitter.add(edit self, instruction: Instruction, offset: u32) {
  @instructions[@count] = instruction
  @offsets[@count] = offset
  @count += 1
}

inline fn Emitter.assign(edit self, step: Size) fails Declined {
  local = @scanner.operands[step]
  if @stack.slots[@stack.depth - 1] == local {
    _ = @stack.pop()
    return
  }

  @vacate(step, 1)
  @add(Instruction { op: :move, a: local, b: @stack.pop(), c: 0 }, @scanner.offsets[step])
}

// If a slot below the operands remembers the local that a `set` overwrites, this saves it.
inline fn Emitter.vacate(edit self, set: Size, operand_count: Size) fails Declined {
  local = @scanner.operands[set]
  lowest = @stack.slots[..@stack.depth - operand_count].find(local) else return
  temporary = @stack.free_temporary(lowest) else fail Declined {}
  for edit register in @stack.slots[lowest..@stack.depth] {
    register = if register == local { temporary } else { register }
  }

  @add(Instruction { op: :move, a: temporary, b: local, c: 0 }, @scanner.offsets[set])
}

inline fn Emitter.is_plain(self, step: Size, op: StackOp) -> Bool {
  @scanner.opcodes[step] == opcode(op) and @routes.ways_in[step] == 0
}

// Returns the local that a step's result goes straight to, once it's safe to overwrite.
inline fn Emitter.prepare_local(edit self, step: Size, operand_count: Size) -> u32? fails Declined {
  set = if @is_plain(step + 1, :dup) { step + 2 } else { step + 1 }
  if not @is_plain(set, :set) { return none }
  @vacate(set, operand_count)
  @scanner.operands[set]
}

inline fn Emitter.push_result(edit self, local: u32?) -> u32 fails Declined {
  register = local else (@stack.free_temporary(@stack.depth) else fail Declined {})
  @stack.push(register)
  register
}

inline fn Emitter.call(edit self, functions: [StackFunction], step: Size, last: Size)
    fails Declined {
  callee = @scanner.operands[step]
  count = (functions.get(callee) else fail Declined {}).parameter_count
  if count > @stack.depth { fail Declined {} }
  local = @prepare_local(step, count)
  @stack.depth -= count

  start = @argument_count
  if start + 1 + max_depth > @arguments.size { @arguments.grow_to(start + growth, 0) }
  @arguments[start] = count
  @arguments[start + 1..][..8].copy_from(@stack.slots[@stack.depth..][..8])
  if count > 8 {
    @arguments[start + 1..][..count].copy_from(@stack.slots[@stack.depth..][..count])
  }

  @argument_count += 1 + count

  a = @push_result(local)
  @add(Instruction { op: :call, a, b: callee, c: u32(start) }, @scanner.offsets[step])
  @stack.depth -= u8(last - step)
}

// The stack's depth is checked against the label's once every label has one.
inline fn Emitter.jump(edit self, op: RegisterOp, pops: u8, step: Size, base: Size) fails Declined {
  @stack.depth -= pops
  b = if pops >= 1 { @stack.slots[@stack.depth] } else { 0 }
  c = if pops == 2 { @stack.slots[@stack.depth + 1] } else { 0 }
  offset = @scanner.offsets[step]
  if @stack.depth > 0 {
    if not @stack.is_tidy { fail Declined {} }
    target = Int(@scanner.step_at(@scanner.operands[step]) else panic("it was checked"))
    is_fallen_into = target == 0 or falls_through[@scanner.opcodes[target - 1]] == 1
    if is_fallen_into or @routes.ways_in[target] != from_before { @settle(offset) }

    // The stop before such a label has to restore the stack, so it can't be routine.
    if not is_fallen_into and target > step {
      @routes.ways_in[target] |= has_snapshot
      @marks.grow_to(target + 1, Mark {})
      @marks[target].address = u32(@snapshots.size)
      @snapshots.push(@stack.depth)
      @snapshots.extend(@stack.slots[..@stack.depth])
      if target - 1 < base + lanes { @plan.limits[target - 1 - base] = 0 }
    }
  }

  @add(Instruction { op, a: @stack.home(@stack.depth), b, c }, offset)
  if op is :jump and @routes.ways_in[step + 1] == 0 { @stack.depth = 0 }
}

// Puts every value in its home. On a tidy stack, no copy can overwrite a value that's needed.
inline fn Emitter.settle(edit self, offset: u32) {
  for slot in 0..@stack.depth {
    (home, register) = (@stack.home(slot), @stack.slots[slot])
    @instructions[@count] = Instruction { op: :move, a: home, b: register, c: 0 }
    @offsets[@count] = offset
    @count += Int(register != home)
    @stack.slots[slot] = home
  }
}

inline fn Emitter.enter_label(edit self, label: Size) fails Declined {
  if falls_through[@scanner.opcodes[label - 1]] == 1 {
    if not @stack.is_tidy { fail Declined {} }
    @settle(@scanner.offsets[label - 1])
  } else if @routes.ways_in[label] & has_snapshot != 0 {
    snapshot = @snapshots[@marks[label].address..]
    @stack.depth = u8(snapshot[0])
    for slot in 0..@stack.depth { @stack.slots[slot] = snapshot[1 + slot] }
  } else if @routes.ways_in[label] & from_before != 0 {
    @stack.depth = 0
  } else {
    // Only later jumps lead here. If it's a loop's body, its depth is that of the jump before it,
    // and if that guess is wrong, those jumps won't match it.
    for slot in 0..@stack.depth { @stack.slots[slot] = @stack.home(slot) }
  }
}

// Gives each jump its address. Returns false if its depth isn't its label's.
fn Emitter.link_jumps(edit self) -> Bool {
  for jump in @routes.jumps_taken() {
    // The copies for a label that follows a branch come between the two.
    var address = @marks[jump.step + 1].address - 1
    while @instructions[address].op is :move { address -= 1 }
    edit instruction = @instructions[address]
    if instruction.a != @stack.home(@marks[jump.target].depth) { return false }
    instruction.a = @marks[jump.target].address
  }

  true
}

fn Emitter.name_spare(edit self, register: u32) {
  for edit instruction in @instructions[..@count] {
    if instruction.a == spare { instruction.a = register }
    if instruction.b == spare and instruction.op is not :call { instruction.b = register }
    if instruction.c == spare { instruction.c = register }
  }

  for edit argument in @arguments[..@argument_count] {
    if argument == spare { argument = register }
  }
}
