// Checks a translation against the rules in NOTES.md. It reads the stack code for itself, and takes
// nothing from the translator but its output.
import regcode { Instruction, RegisterFunction, StackFunction, StackOp }
import ../bench/functions { function_of }
import ../demo/register_machine
import ../demo/runtime { Place, Trap }
import ../demo/stack_machine
import ./copies { audit_copies }
import ./faults { first_fault }
import ./paths { Ways, greatest_depth, is_absorbed, is_join, op_at, targets_of, ways_in }
import ./programs { memory_size }

// A run that's still going after this many instructions is only compared that far.
const max_events = 150

// The stack machine's locals and stack, just before an instruction that the output has to keep, or
// before the comparison that it absorbs.
data Event { place: Place, frame: List<Int>, is_passed_over: Bool }

// Either machine is stopped with this once it's in a circle of plain jumps.
const endless = Trap { place: Place { function: -1, offset: -1 }, reason: :stopped }

type Ending = returned(Int) | trapped(Trap)

// Runs the last function on both machines, once for each list of arguments.
pub fn audit(original: [StackFunction], runs: [List<Int>]) {
  translated = regcode.translate(original)
  ways = original.map(function => ways_in(function.code))
  for index, function in original {
    audit_work(function.code, translated[index], ways[index])
    audit_copies(original, index, translated[index], ways[index])
    audit_targets(translated[index])
    audit_frame(translated[index], greatest_depth(original, function.code, ways[index]))
    expect first_unwritten_read(translated[index]) is none
  }

  for arguments in runs { audit_run(original, translated, ways, arguments) }
}

// A module is either refused for its first fault, or audited. Returns whether it's valid.
pub fn audit_or_refusal(functions: [StackFunction], runs: [List<Int>]) -> Bool {
  if first_fault(functions) is some(fault) {
    expect regcode.translate(functions) fails (fault)
    return false
  }

  audit(functions, runs)
  true
}

// Returns the comparison that the instruction at this offset has absorbed, if there is one.
fn comparison_before(code: [u8], ways: Ways, offset: Int) -> StackOp? {
  if ways[offset] != [offset - 1] or offset == 0 { return none }
  op = op_at(code, offset - 1)
  if op is :eq | :ne | :lt | :le | :gt | :ge | :is_zero and is_absorbed(code, ways, offset - 1) {
    op
  } else {
    none
  }
}

// Each instruction that does work is there exactly once.
fn audit_work(code: [u8], output: RegisterFunction, ways: Ways) {
  var working = List<Int>()
  for address, instruction in output.instructions {
    if instruction.op is :move { continue }
    offset = Int(output.offsets[address])
    expect ways.has(offset)
    expect instruction.op.name == op_at(code, offset).name
      or comparison_before(code, ways, offset) is not none

    working.push(offset)
  }

  expect working == ways.keys().filter(offset => not is_absorbed(code, ways, offset)).sorted()
}

// No target is left at a plain jump, unless that jump leads to itself.
fn audit_targets(output: RegisterFunction) {
  jumps =
    output.instructions.filter(instruction => instruction.op.shape is :jump | :branch | :compare)
  for target in jumps.map(jump => jump.a) + output.targets {
    expect output.instructions[target].op is not :jump or output.instructions[target].a == target
  }
}

// Each call pays for the frame. A slot of the stack needs a temporary, and at most one spare.
fn audit_frame(output: RegisterFunction, deepest: Int) {
  expect output.register_count - output.first_temporary() <= 2 * deepest
  expect Set.of(output.constants).size == output.constants.size
}

// Returns an address that reads a temporary which some path there hasn't written. It takes every
// branch both ways, so it also sees the paths that no run takes.
fn first_unwritten_read(output: RegisterFunction) -> Int? {
  var written = Map<Int, List<u32>>(), waiting: List<(Int, List<u32>)> = [(0, [])]
  while waiting.pop() is some((address, arriving)) {
    var known = arriving.filter(register => written.get(address)?.has(register) else true)
    if written.get(address)?.size == known.size { continue }
    written[address] = copy known

    instruction = output.instructions[address]
    for register in sources(output, instruction) {
      if register >= output.first_temporary() and not known.has(register) { return address }
    }

    shape = instruction.op.shape
    if shape is :unary | :binary | :call and not known.has(instruction.a) {
      known.push(instruction.a)
    }

    if shape is :jump | :branch | :compare { waiting.push((instruction.a, copy known)) }
    if shape is :switch {
      for target in output.targets_of(instruction) { waiting.push((target, copy known)) }
    } else if shape is not (:jump | :ret | :trap) {
      waiting.push((address + 1, known))
    }
  }

  none
}

test "the audit sees a temporary that only one path writes" {
  function = function_of("get 0; jump_if a; push 1; jump b; a:; push 2; b:; ret")
  var output = copy regcode.translate([function])[0]
  expect first_unwritten_read(output) is none

  // Each arm has a move to the temporary that's returned.
  output.instructions[each(1, 3)].a = 0
  expect first_unwritten_read(output) == 4
}

fn audit_run(
  original: [StackFunction],
  translated: [RegisterFunction],
  ways: [Ways],
  arguments: [Int],
) {
  main = original.size - 1
  var events = List<Event>(), expected_memory = List.filled_by(memory_size, word => word * 1009 - 5)
  var memory = copy expected_memory, seen = 0, previous = List<Int>()

  // These are the jumps that have been passed over since one was taken. It's none once there's been
  // any work since.
  var passed: List<Int>? = none
  expected = ending_of(
    () => stack_machine.run(
      original,
      main,
      arguments,
      edit expected_memory,
      (function, offset, frame) => {
        place = Place { function, offset }
        code = original[function].code
        if has_copy(translated[function], offset) { passed = none }
        if is_absorbed(code, ways[function], offset) {
          previous = frame
          return
        }

        is_passed_over = passed is not none and op_at(code, offset) is :jump
        if is_passed_over and edit passed is some(jumps) {
          if jumps.has(offset) { fail endless }
          jumps.push(offset)
        } else {
          if events.size >= max_events { fail Trap { place, reason: :stopped } }
          passed = if is_taken(op_at(code, offset), frame) { [] } else { none }
        }

        has_comparison = comparison_before(code, ways[function], offset) is not none
        events.push(Event {
          place,
          frame: if has_comparison { previous } else { frame },
          is_passed_over,
        })
      },
    )
  )

  ending = ending_of(
    () => register_machine.run(
      translated,
      main,
      arguments,
      edit memory,
      (function, address, registers) => {
        output = translated[function]
        place = Place { function, offset: output.offsets[address] }
        (code, instruction) = (original[function].code, output.instructions[address])

        // The registers are still as they would have been at each jump that was passed over.
        while events.get(seen) is some(event) and event.is_passed_over {
          expect event.place.function == function
          audit_step(code, ways[function], event, output, [], registers)
          seen += 1
        }

        if seen == events.size and expected == :trapped(endless) {
          expect instruction.op is :jump and instruction.a == address
          expect passed is some(jumps) and jumps.has(place.offset)
          fail endless
        }

        if instruction.op is :move { return }
        if seen == events.size { fail Trap { place, reason: :stopped } }
        expect place == events[seen].place
        audit_step(
          code,
          ways[function],
          events[seen],
          output,
          sources(output, instruction),
          registers,
        )
        seen += 1
      },
    )
  )

  expect ending == expected and seen == events.size and memory == expected_memory
}

// audit_copies checks that these are where they should be.
fn has_copy(output: RegisterFunction, offset: Int) -> Bool {
  output.offsets.find(u32(offset)) is some(address) and output.instructions[address].op is :move
}

fn is_taken(op: StackOp, frame: [Int]) -> Bool {
  match op {
    :jump_if => frame.last() != 0
    :jump_unless => frame.last() == 0
    else => op is :jump | :switch
  }
}

fn ending_of(run: fn() -> Int fails Trap) -> Ending {
  :returned(run() catch trap { return :trapped(trap) })
}

// The two machines have the same locals and operands, and the frame has its constants. At a jump to
// a join, the rest of the stack is in the temporaries, in order.
fn audit_step(
  code: [u8],
  ways: Ways,
  event: Event,
  output: RegisterFunction,
  operand_registers: [u32],
  registers: [Int],
) {
  stack = event.frame[output.local_count..]
  operands = operand_registers.map(register => registers[register])
  expect registers[..output.local_count] == event.frame[..output.local_count]
  expect registers.size == output.register_count
  expect registers[output.local_count..output.first_temporary()] == output.constants
  expect operands == stack.last_items(operands.size)
  if targets_of(code, event.place.offset).any(target => is_join(ways, target)) {
    carried = stack[..stack.size - operands.size]
    expect registers[output.first_temporary()..][..carried.size] == carried
  }
}

fn sources(output: RegisterFunction, instruction: Instruction) -> List<u32> {
  match instruction.op.shape {
    :jump | :trap => []
    :unary | :branch | :ret | :switch => [instruction.b]
    :binary | :store | :compare => [instruction.b, instruction.c]
    :call => output.arguments_of(instruction)
  }
}
