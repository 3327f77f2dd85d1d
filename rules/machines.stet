// What a function does on each machine, for the claim that a translation does the same.
//
// A run is a list of *events*: its arithmetic, loads, stores, calls, jumps and its ending. Each
// event gets the next of a list of *answers*, which is its result if it has one. So the machines
// needn't say what `div`, a memory or a callee does, and a claim about all answers covers every
// interpreter. A run that traps is one whose answers end there. Only comparisons have a fixed
// meaning, since they're combined with branches.
import ../core/register_code { Instruction, RegisterFunction, RegisterOp, is_taken }
import ../core/stack_code { StackFunction, StackOp }
import ./bytecode { after, op_at, operand_at, target_at }
import ./faults { pops_at }

// Every kind of conditional jump is a `jump_if` here, whose operand is 1 if it's taken and
// otherwise 0. The callee is 0 unless it's a call.
pub spec data Event { offset: Int, op: RegisterOp, callee: Int = 0, operands: List<Int> = [] }

pub spec data StackState { offset: Int, locals: List<Int>, stack: List<Int> }

pub spec data RegisterState { address: Int, registers: List<Int> }

// Any answers that are left over came after the run's end.
pub spec data Run { events: List<Event>, answers: List<Int> }

// Each run of the output is a run of the original, but for the jumps that are passed over. That's
// so whatever the arguments and the answers, and whatever was left in the temporaries.
pub spec fn does_the_same(
  functions: [StackFunction],
  function: StackFunction,
  output: RegisterFunction,
) -> Bool {
  opaque

  every locals: List<Int>, temporaries: List<Int>, answers: List<Int> {
    registers = locals + output.constants + temporaries
    locals.size != function.local_count
      or registers.size != output.register_count
      or any full: Run {
        is_stack_run(functions, function.code, locals, full)
          and passes_over_jumps(
            full,
            register_run(output, RegisterState { address: 0, registers }, answers),
            false,
          )
      }
  }
}

// The short run has the full one's events and answers, except for some plain jumps. Each of those
// comes straight after a switch or a jump that's taken, and `has_jumped` says if the first would.
pub spec fn passes_over_jumps(full: Run, short: Run, has_jumped: Bool) -> Bool {
  decreases full.events.size

  event = full.events.first() else return short == full
  is_kept = short.events.first() == event and short.answers.first() == full.answers.first()
  (is_kept and passes_over_jumps(full.rest(), short.rest(), event.goes_to_a_target()))
    or (has_jumped and event.op is :jump and passes_over_jumps(full.rest(), short, true))
}

pub spec fn Event.goes_to_a_target(self) -> Bool {
  @op is :jump | :switch or (@op is :jump_if and @operands == [1])
}

pub spec fn Run.rest(self) -> Run {
  Run { events: @events[min(1, @events.size)..], answers: @answers[min(1, @answers.size)..] }
}

pub spec fn is_stack_run(functions: [StackFunction], code: [u8], locals: [Int], run: Run) -> Bool {
  run.events
    == stack_events(functions, code, StackState { offset: 0, locals, stack: [] }, run.answers)
}

pub spec fn register_run(output: RegisterFunction, state: RegisterState, answers: [Int]) -> Run {
  Run { events: register_events(output, state, answers), answers }
}

pub spec fn stack_events(
  functions: [StackFunction],
  code: [u8],
  state: StackState,
  answers: [Int],
) -> List<Event> {
  decreases (answers.size, code.size - state.offset)

  answer = answers.first() else return []
  event = stack_event(functions, code, state)
  events: List<Event> = if event is some(happened) { [happened] } else { [] }
  next = stack_step(functions, code, state, answer) else return events
  events + stack_events(functions, code, next, answers[events.size..])
}

pub spec fn stack_event(functions: [StackFunction], code: [u8], state: StackState) -> Event? {
  StackState { offset, stack, .. } = state
  original = try op_at(code, offset)
  op = try counterpart(original)
  pops = pops_at(functions, code, offset)
  if stack.size < pops or not is_event(op) { return none }
  if op.shape is :branch {
    return branch_event(offset, (value_at(stack, stack.size - 1) != 0) == (op is :jump_if))
  }

  if op is :jump { return Event { offset, op } }
  callee = if op is :call { operand_at(code, offset) } else { 0 }
  Event { offset, op, callee, operands: stack[stack.size - pops..] }
}

// The state after one instruction, unless the run ends there.
pub spec fn stack_step(
  functions: [StackFunction],
  code: [u8],
  state: StackState,
  answer: Int,
) -> StackState? {
  StackState { offset, locals, stack } = state
  op = try op_at(code, offset)
  operand = operand_at(code, offset)
  pops = pops_at(functions, code, offset)
  if stack.size < pops or op is :ret | :trap { return none }

  kept = stack[..stack.size - pops]
  popped = stack[stack.size - pops..]
  pushed: List<Int> = match op {
    :push8 | :push32 | :push64 => [operand]
    :get => [value_at(locals, operand)]
    :dup => [popped[0], popped[0]]
    :swap => [popped[1], popped[0]]
    :over => [popped[0], popped[1], popped[0]]
    :rot => [popped[1], popped[2], popped[0]]
    :set | :drop | :store | :jump | :jump_if | :jump_unless | :switch => []
    else => [
      result_of(counterpart(op) else :move, value_at(popped, 0), value_at(popped, 1), answer),
    ]
  }

  jumps =
    op is :jump or (op is :jump_if and popped[0] != 0) or (op is :jump_unless and popped[0] == 0)
  StackState {
    offset: if op is :switch {
      target_at(code, offset, if 0 <= popped[0] < operand { popped[0] } else { operand })
    } else if jumps {
      operand
    } else {
      after(code, offset)
    },
    locals: if op is :set { with_value(locals, operand, popped[0]) } else { locals },
    stack: kept + pushed,
  }
}

pub spec fn register_events(
  output: RegisterFunction,
  state: RegisterState,
  answers: [Int],
) -> List<Event> {
  decreases (answers.size, output.instructions.size - state.address)

  answer = answers.first() else return []
  event = register_event(output, state)
  events: List<Event> = if event is some(happened) { [happened] } else { [] }
  next = register_step(output, state, answer) else return events
  events + register_events(output, next, answers[events.size..])
}

pub spec fn register_event(output: RegisterFunction, state: RegisterState) -> Event? {
  instruction = try output.instructions.get(state.address)
  op = instruction.op
  offset: Int = output.offsets.get(state.address) else 0
  if not is_event(op) { return none }
  if op is :jump { return Event { offset, op } }
  if op.shape is :branch | :compare {
    (left, right) =
      (value_at(state.registers, instruction.b), value_at(state.registers, instruction.c))
    return branch_event(offset, is_taken(op, left, right))
  }

  operands = range_list(0, source_count(instruction, output.arguments)).map(place => {
    value_at(state.registers, source_at(instruction, output.arguments, place))
  })

  Event { offset, op, callee: if op is :call { instruction.b } else { 0 }, operands }
}

pub spec fn register_step(
  output: RegisterFunction,
  state: RegisterState,
  answer: Int,
) -> RegisterState? {
  RegisterState { address, registers } = state
  Instruction { op, a, b, c } = try output.instructions.get(address)
  (left, right) = (value_at(registers, b), value_at(registers, c))
  match op.shape {
    :unary | :binary | :call => RegisterState {
      address: address + 1,
      registers: with_value(registers, a, result_of(op, left, right, answer)),
    }
    :store => RegisterState { address: address + 1, registers }
    :jump | :branch | :compare => RegisterState {
      address: if is_taken(op, left, right) { a } else { address + 1 },
      registers,
    }
    :switch => RegisterState {
      address: output.targets.get(c + if 0 <= left < a { left } else { a }) else 0,
      registers,
    }
    :ret | :trap => none
  }
}

pub spec fn branch_event(offset: Int, was_taken: Bool) -> Event {
  Event { offset, op: :jump_if, operands: [Int(was_taken)] }
}

// How many registers an instruction reads.
pub spec fn source_count(instruction: Instruction, arguments: [u32]) -> Int {
  match instruction.op.shape {
    :jump | :trap => 0
    :unary | :branch | :ret | :switch => 1
    :binary | :store | :compare => 2
    :call => arguments.get(instruction.c) else 0
  }
}

pub spec fn source_at(instruction: Instruction, arguments: [u32], place: Int) -> Int {
  if instruction.op is :call { return arguments.get(instruction.c + 1 + place) else 0 }
  if place == 0 { instruction.b } else { instruction.c }
}

pub spec fn is_event(op: RegisterOp) -> Bool {
  op is not (:move | :eq | :ne | :lt | :le | :gt | :ge | :is_zero)
}

pub spec fn result_of(op: RegisterOp, left: Int, right: Int, answer: Int) -> Int {
  match op {
    :move => left
    :eq => Int(left == right)
    :ne => Int(left != right)
    :lt => Int(left < right)
    :le => Int(left <= right)
    :gt => Int(left > right)
    :ge => Int(left >= right)
    :is_zero => Int(left == 0)
    else => answer
  }
}

// The register machine's name for an operation. Pushes and shuffles have none.
pub spec fn counterpart(op: StackOp) -> RegisterOp? {
  match op {
    :push8 | :push32 | :push64 | :get | :drop | :dup | :swap | :over | :rot => none
    :set => :move
    :add => :add
    :sub => :sub
    :mul => :mul
    :div => :div
    :rem => :rem
    :bit_and => :bit_and
    :bit_or => :bit_or
    :bit_xor => :bit_xor
    :shl => :shl
    :shr => :shr
    :eq => :eq
    :ne => :ne
    :lt => :lt
    :le => :le
    :gt => :gt
    :ge => :ge
    :neg => :neg
    :is_zero => :is_zero
    :load => :load
    :store => :store
    :jump => :jump
    :jump_if => :jump_if
    :jump_unless => :jump_unless
    :call => :call
    :ret => :ret
    :trap => :trap
    :switch => :switch
  }
}

// A valid function and a contained output never use a position that's out of range.
pub spec fn value_at(values: [Int], position: Int) -> Int { values.get(position) else 0 }

pub spec fn with_value(values: [Int], position: Int, value: Int) -> List<Int> {
  if 0 <= position < values.size { values.with_item_at(position, value) } else { values }
}
