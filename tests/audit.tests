// Checks a translation against the rules in NOTES.md. It reads the stack code for itself, and takes
// nothing from the translator but its output.
import regcode { Instruction, RegisterFunction, StackFunction, StackOp }
import ../demo/register_machine
import ../demo/runtime { Place, Trap }
import ../demo/stack_machine
import ./programs { memory_size }

// A run that's still going after this many instructions is only compared that far.
const max_events = 150

// The stack machine's locals and stack, just before an instruction that the output has to keep, or
// before the comparison that it absorbs.
data Event { place: Place, frame: List<Int> }

type Ending = returned(Int) | trapped(Trap)

// Runs the last function on both machines, once for each list of arguments.
pub fn audit(original: [StackFunction], runs: [List<Int>]) {
  translated = regcode.translate(original)
  ways = original.map(function => ways_in(function.code))
  for index, function in original { audit_copies(function, translated[index], ways[index]) }
  for arguments in runs { audit_run(original, translated, ways, arguments) }
}

fn op_at(code: [u8], offset: Int) -> StackOp { StackOp.all[code[offset]] }

fn after(code: [u8], offset: Int) -> Int { offset + 1 + op_at(code, offset).operand.size }

fn target_of(code: [u8], offset: Int) -> Int? {
  if op_at(code, offset) is :jump | :jump_if | :jump_unless {
    code.load_le32(offset + 1)
  } else {
    none
  }
}

fn successors(code: [u8], offset: Int) -> List<Int> {
  var found = List<Int>()
  if op_at(code, offset) is not (:jump | :ret | :trap) { found.push(after(code, offset)) }
  if target_of(code, offset) is some(target) { found.push(target) }
  found
}

// For each instruction that can be reached, the offsets that lead to it. The caller's is -1.
fn ways_in(code: [u8]) -> Map<Int, List<Int>> {
  var ways = Map<Int, List<Int>>(), edges: List<(Int, Int)> = [(-1, 0)]
  while edges.pop() is some((from, to)) {
    if not ways.has(to) { edges.extend(successors(code, to).map(next => (to, next))) }
    ways.get_or_insert(to, []).push(from)
  }

  ways
}

// A comparison is absorbed if it's the only way into a branch that follows it.
fn is_absorbed(code: [u8], ways: Map<Int, List<Int>>, offset: Int) -> Bool {
  match op_at(code, offset) {
    :push8 | :push32 | :push64 | :get | :set | :drop | :dup | :swap | :over | :rot => true
    :eq | :ne | :lt | :le | :gt | :ge | :is_zero =>
      op_at(code, offset + 1) is :jump_if | :jump_unless and ways[offset + 1].size == 1
    else => false
  }
}

// Returns the comparison that the instruction at this offset has absorbed, if there is one.
fn comparison_before(code: [u8], ways: Map<Int, List<Int>>, offset: Int) -> StackOp? {
  if ways[offset] != [offset - 1] or offset == 0 { return none }
  op = op_at(code, offset - 1)
  if op is :eq | :ne | :lt | :le | :gt | :ge | :is_zero and is_absorbed(code, ways, offset - 1) {
    op
  } else {
    none
  }
}

// Each instruction that does work is there exactly once, and each copy has a reason.
fn audit_copies(original: StackFunction, translated: RegisterFunction, ways: Map<Int, List<Int>>) {
  code = original.code
  var working = List<Int>()

  // A jump may have more values than it's allowed to take along.
  is_crowded = translated.register_count - translated.first_temporary() > 32
  for address, instruction in translated.instructions {
    offset = Int(translated.offsets[address])
    op = op_at(code, offset)
    expect ways.has(offset)
    if instruction.op is not :move {
      expect instruction.op.name == op.name or comparison_before(code, ways, offset) is not none
      working.push(offset)
      continue
    }

    local: Int? = if op is :set { code.load_le16(offset + 1) } else { none }
    leads_to_join = successors(code, offset).any(next => is_join(ways, next))
    expect instruction.a != instruction.b
    if instruction.a < original.local_count {
      expect local == Int(instruction.a)
    } else {
      expect local == Int(instruction.b) or leads_to_join or (is_crowded and op.operand is :target)
    }
  }

  expect working == ways.keys().filter(offset => not is_absorbed(code, ways, offset)).sorted()
}

fn is_join(ways: Map<Int, List<Int>>, offset: Int) -> Bool {
  ways[offset].size > 1 or ways[offset][0] >= offset
}

fn audit_run(
  original: [StackFunction],
  translated: [RegisterFunction],
  ways: [Map<Int, List<Int>>],
  arguments: [Int],
) {
  main = original.size - 1
  var events = List<Event>(), expected_memory = List.filled_by(memory_size, word => word * 1009 - 5)
  var memory = copy expected_memory, seen = 0, previous = List<Int>()
  expected = ending_of(
    () => stack_machine.run(
      original,
      main,
      arguments,
      edit expected_memory,
      (function, offset, frame) => {
        place = Place { function, offset }
        code = original[function].code
        if is_absorbed(code, ways[function], offset) {
          previous = frame
          return
        }

        if events.size == max_events { fail Trap { place, reason: :stopped } }
        has_comparison = comparison_before(code, ways[function], offset) is not none
        events.push(Event { place, frame: if has_comparison { previous } else { frame } })
      },
    )
  )

  ending = ending_of(
    () => register_machine.run(
      translated,
      main,
      arguments,
      edit memory,
      (function, address, registers) => {
        output = translated[function]
        place = Place { function, offset: output.offsets[address] }
        if output.instructions[address].op is :move { return }
        if seen == events.size { fail Trap { place, reason: :stopped } }
        expect place == events[seen].place
        audit_step(
          original[function].code,
          ways[function],
          events[seen],
          output,
          address,
          registers,
        )
        seen += 1
      },
    )
  )

  expect ending == expected and seen == events.size and memory == expected_memory
}

fn ending_of(run: fn() -> Int fails Trap) -> Ending {
  :returned(run() catch trap { return :trapped(trap) })
}

// The two machines have the same locals and operands. At a jump to a join, the rest of the stack
// is in the temporaries, in order.
fn audit_step(
  code: [u8],
  ways: Map<Int, List<Int>>,
  event: Event,
  output: RegisterFunction,
  address: Int,
  registers: [Int],
) {
  stack = event.frame[output.local_count..]
  operands = sources(output, output.instructions[address]).map(register => registers[register])
  expect registers[..output.local_count] == event.frame[..output.local_count]
  expect operands == stack.last_items(operands.size)
  if target_of(code, event.place.offset) is some(target) and is_join(ways, target) {
    carried = stack[..stack.size - operands.size]
    expect registers[output.first_temporary()..][..carried.size] == carried
  }
}

fn sources(output: RegisterFunction, instruction: Instruction) -> List<u32> {
  match instruction.op.shape {
    :jump | :trap => []
    :unary | :branch | :ret => [instruction.b]
    :binary | :store | :compare => [instruction.b, instruction.c]
    :call => output.arguments_of(instruction)
  }
}
