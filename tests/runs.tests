// Checks that one run does the same on both machines. It records the stack machine's run, and then
// follows the register machine's through that recording.
import regcode { Instruction, RegisterFunction, StackFunction, StackOp }
import ../demo/register_machine
import ../demo/runtime { Place, Trap }
import ../demo/stack_machine
import ./paths { Ways, comparison_before, is_absorbed, is_join, op_at, targets_of }
import ./programs { memory_size }

// A run that's still going after this many instructions is only compared that far.
const max_events = 150

// Either machine is stopped with this once it's in a circle of plain jumps.
const endless = Trap { place: Place { function: -1, offset: -1 }, reason: :stopped }

// A module, its translation, and the paths through each of its functions.
pub data Subject { original: [StackFunction], translated: [RegisterFunction], ways: [Ways] }

// The stack machine's locals and stack, just before an instruction that the output has to keep, or
// before the comparison that it absorbs.
data Event { place: Place, frame: List<Int>, is_passed_over: Bool }

type Ending = returned(Int) | trapped(Trap)

// If the run is endless, `last_jumps` has the offsets of its circle and of the jumps that led
// there.
data Recording { events: List<Event>, last_jumps: List<Int>, ending: Ending, memory: List<Int> }

type Recorder {
  events: List<Event> = [],
  previous_frame: List<Int> = [],

  // These are the jumps that have been passed over since one was taken. It's none once there's been
  // any work since.
  passed: List<Int>? = none,
}

// Runs the module's last function.
pub fn audit_run(subject: Subject, arguments: [Int]) {
  recording = record(subject, arguments)
  var memory = first_memory(), seen = 0
  ending = ending_of(
    () => register_machine.run(
      subject.translated,
      subject.translated.size - 1,
      arguments,
      edit memory,
      (function, address, registers) => {
        recording.follow(subject, edit seen, function, address, registers)
      },
    )
  )

  expect ending == recording.ending and seen == recording.events.size and memory == recording.memory
}

fn record(subject: Subject, arguments: [Int]) -> Recording {
  var memory = first_memory(), recorder = Recorder {}
  ending = ending_of(
    () => stack_machine.run(
      subject.original,
      subject.original.size - 1,
      arguments,
      edit memory,
      (function, offset, frame) => recorder.watch(subject, Place { function, offset }, frame),
    )
  )

  Recording { events: recorder.events, last_jumps: recorder.passed else [], ending, memory }
}

fn first_memory() -> List<Int> { List.filled_by(memory_size, word => word * 1009 - 5) }

// The stack machine is about to run the instruction at this place.
fn Recorder.watch(edit self, subject: Subject, place: Place, frame: [Int]) fails Trap {
  Place { function, offset } = place
  (code, ways) = (subject.original[function].code, subject.ways[function])
  if has_copy(subject.translated[function], offset) { @passed = none }
  if is_absorbed(code, ways, offset) {
    @previous_frame = frame
    return
  }

  is_passed_over = @passed is not none and op_at(code, offset) is :jump
  if is_passed_over and edit @passed is some(jumps) {
    if jumps.has(offset) { fail endless }
    jumps.push(offset)
  } else {
    if @events.size >= max_events { fail Trap { place, reason: :stopped } }
    @passed = if is_taken(op_at(code, offset), frame) { [] } else { none }
  }

  has_comparison = comparison_before(code, ways, offset) is not none
  @events.push(Event {
    place,
    frame: if has_comparison { @previous_frame } else { frame },
    is_passed_over,
  })
}

// The register machine is about to run the instruction at this address. `seen` counts the events
// that it has matched so far.
fn Recording.follow(
  self,
  subject: Subject,
  edit seen: Int,
  function: Int,
  address: Int,
  registers: [Int],
) fails Trap {
  output = subject.translated[function]
  place = Place { function, offset: output.offsets[address] }
  instruction = output.instructions[address]

  // The registers are still as they would have been at each jump that was passed over.
  while @events.get(seen) is some(event) and event.is_passed_over {
    expect event.place.function == function
    audit_step(subject, event, [], registers)
    seen += 1
  }

  if seen == @events.size and @ending == :trapped(endless) {
    expect instruction.op is :jump and instruction.a == address
    expect @last_jumps.has(place.offset)
    fail endless
  }

  if instruction.op is :move { return }
  if seen == @events.size { fail Trap { place, reason: :stopped } }
  expect place == @events[seen].place
  audit_step(subject, @events[seen], sources(output, instruction), registers)
  seen += 1
}

// audit_copies checks that these are where they should be.
fn has_copy(output: RegisterFunction, offset: Int) -> Bool {
  output.offsets.find(u32(offset)) is some(address) and output.instructions[address].op is :move
}

fn is_taken(op: StackOp, frame: [Int]) -> Bool {
  match op {
    :jump_if => frame.last() != 0
    :jump_unless => frame.last() == 0
    else => op is :jump | :switch
  }
}

fn ending_of(run: fn() -> Int fails Trap) -> Ending {
  :returned(run() catch trap { return :trapped(trap) })
}

// The two machines have the same locals and operands, and the frame has its constants. At a jump to
// a join, the rest of the stack is in the temporaries, in order.
fn audit_step(subject: Subject, event: Event, operand_registers: [u32], registers: [Int]) {
  Place { function, offset } = event.place
  (code, output) = (subject.original[function].code, subject.translated[function])
  stack = event.frame[output.local_count..]
  operands = operand_registers.map(register => registers[register])
  expect registers[..output.local_count] == event.frame[..output.local_count]
  expect registers.size == output.register_count
  expect registers[output.local_count..output.first_temporary()] == output.constants
  expect operands == stack.last_items(operands.size)
  if targets_of(code, offset).any(target => is_join(subject.ways[function], target)) {
    carried = stack[..stack.size - operands.size]
    expect registers[output.first_temporary()..][..carried.size] == carried
  }
}

// Returns the registers that an instruction reads.
pub fn sources(output: RegisterFunction, instruction: Instruction) -> List<u32> {
  match instruction.op.shape {
    :jump | :trap => []
    :unary | :branch | :ret | :switch => [instruction.b]
    :binary | :store | :compare => [instruction.b, instruction.c]
    :call => output.arguments_of(instruction)
  }
}
