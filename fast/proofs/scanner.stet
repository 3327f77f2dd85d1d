// What the scanner finds, for its proof and those of the later passes.
part of scanner

pub spec fn Scanner.is_ready(self) -> Bool { @opcodes.size == @operands.size == @offsets.size }

// It knows where the code's instructions are. The later passes leave all of this alone.
pub spec fn Scanner.has_split(self, code: [u8]) -> Bool {
  is_split(code, @step_count, @offsets, @padded, @starts, @first_steps)
}

spec fn is_split(
  code: [u8],
  step_count: Size,
  offsets: [u32],
  padded: [u8],
  starts: [u8],
  first_steps: [u32],
) -> Bool {
  step_count <= code.size <= max_code_size
    and step_count + 2 * lanes <= offsets.size
    and offset_of(code, step_count) == code.size
    and (every step in 0..step_count + 1 { offsets[step] == offset_of(code, step) })
    and is_padded(padded, code)
    and are_indexed(starts, first_steps, offsets, step_count)
}

// Only opcodes and operands differ.
pub spec fn Scanner.has_same_split(self, other: Scanner) -> Bool {
  identical(self, Scanner { ..other, opcodes: @opcodes, operands: @operands })
}

pub spec fn Scanner.can_find(self, offset: Int) -> Bool {
  are_indexed(@starts, @first_steps, @offsets, @step_count)
    and @offsets.get(@step_count) is some(size)
    and offset <= size <= max_code_size
}

// The opcodes and operands are the code's, as `scan` leaves them.
pub spec fn Scanner.has_read(self, function: StackFunction) -> Bool {
  @is_ready()
    and @step_count + 2 * lanes <= @opcodes.size
    and (every step in 0..@step_count {
      is_scanned(function, @offsets[step], @opcodes[step], @operands[step])
    })
    and (every step in @step_count..@step_count + 2 * lanes { @opcodes[step] == Int(StackOp.trap) })
    and @operands[@step_count] == 0
}

// Each target of each switch is a step, or the end of the code.
pub spec fn Scanner.has_tables(self, code: [u8]) -> Bool {
  @step_count <= @offsets.size
    and every step in 0..@step_count { has_table(code, @offsets[step], @step_count) }
}

pub spec fn has_table(code: [u8], offset: Int, step_count: Int) -> Bool {
  op_at(code, offset) != :switch or has_arms(code, offset, step_count)
}

// It can find the arms of each switch among these steps, whatever the opcodes and operands become.
pub spec fn Scanner.shows_arms(self, code: [u8], steps: [Step]) -> Bool {
  split_shows_arms(code, steps, @step_count, @offsets, @padded, @starts, @first_steps)
}

spec fn split_shows_arms(
  code: [u8],
  steps: [Step],
  step_count: Size,
  offsets: [u32],
  padded: [u8],
  starts: [u8],
  first_steps: [u32],
) -> Bool {
  opaque

  is_split(code, step_count, offsets, padded, starts, first_steps)
    and steps.size == step_count
    and every index, step in steps {
      step.op is not :switch
        or (offsets[index] == step.offset
          and op_at(code, step.offset) == :switch
          and has_arms(code, step.offset, step_count))
    }
}

pub spec fn is_scanned(function: StackFunction, offset: Int, byte: u8, operand: u32) -> Bool {
  op = op_at(function.code, offset) else return false
  number = operand_at(function.code, offset)
  byte == Int(op) and match op.operand {
    :int8 | :int32 => i32.wrap(operand) == number
    :int64 => true
    :local => operand == number < function.local_count
    :nothing | :target | :function | :entry_count => operand == number
  }
}

spec fn is_padded(padded: [u8], code: [u8]) -> Bool {
  padded.size == code.size + 2 * lanes
    and every offset, byte in padded { byte == (code.get(offset) else Int(StackOp.trap)) }
}

// The step that starts at an offset, or `step_count` for the end of the code.
pub spec fn Scanner.position_of(self, offset: Int) -> Int? {
  position_among(@offsets, @step_count, offset)
}

pub spec fn position_among(offsets: [u32], step_count: Int, offset: Int) -> Int? {
  opaque

  claim if result is some(step) {
    0 <= step <= step_count and step < offsets.size and offsets[step] == offset
  }

  claim if result is none {
    every step in 0..min(step_count + 1, offsets.size) { offsets[step] != offset }
  }

  offsets[..max(0, min(step_count + 1, offsets.size))].find_where(start => start == offset)
}

// `step_at` finds just the steps, for any offset up to the end of the code.
spec fn are_indexed(starts: [u8], first_steps: [u32], offsets: [u32], step_count: Int) -> Bool {
  opaque

  size = offsets.get(step_count) else return false
  first_steps.size == size / lanes + 1
    and starts.size == first_steps.size * lanes
    and (every block, step in first_steps { step <= block * lanes })
    and (every later in 0..step_count + 1 {
      every earlier in 0..later { offsets[earlier] < offsets[later] }
    })
    and (every place, start in starts {
      step = first_steps[place / lanes] + place % lanes
      offset = place / lanes * lanes + start
      (place % lanes > 0 and starts[place - 1] == start)
        or start == no_start
        or offset > size
        or (step <= step_count and offsets[step] == offset)
    })
    and every step in 0..step_count + 1 { is_listed(starts, first_steps, step, offsets[step]) }
}

spec fn is_listed(starts: [u8], first_steps: [u32], step: Int, offset: Int) -> Bool {
  first = first_steps.get(offset / lanes) else return false
  0 <= step - first < lanes
    and starts.get(offset / lanes * lanes + step - first) is some(start)
    and start == offset % lanes
}

// Where the scanner takes an instruction to end. It may be wrong about an unknown opcode.
spec fn end_in(bytes: [u8], offset: Int) -> Int {
  claim offset < result <= offset + 9

  offset + sizes[(bytes.get(offset) else 0) % lanes]
}

spec fn start_in(bytes: [u8], step: Int) -> Int {
  claim result >= max(step, 0)

  if step <= 0 { 0 } else { end_in(bytes, start_in(bytes, step - 1)) }
}

proof fn starts_rise(bytes: [u8], earlier: Int, later: Int) {
  about start_in(bytes, earlier), start_in(bytes, later)

  require 0 <= earlier < later

  claim start_in(bytes, earlier) < start_in(bytes, later)
}

// The lane that's this many instructions on, or else that of the row's last.
spec fn hop(row: Row, lane: Int, count: Int) -> Int {
  claim if 0 <= lane < lanes { lane <= result < lanes }
  claim if 0 <= lane < lanes { result >= lane + count or end_in(row, result) >= lanes }

  if count <= 0 { return lane }
  before = hop(row, lane, count - 1)
  if end_in(row, before) < lanes { end_in(row, before) } else { before }
}

proof fn hops_add_up(row: Row, lane: Int, first: Int, second: Int) {
  require first >= 0, second >= 0
  decreases second
  claim hop(row, hop(row, lane, first), second) == hop(row, lane, first + second)

  if second > 0 { hops_add_up(row, lane, first, second - 1) }
}

// These are the lanes of a row's instructions, from the first.
spec fn are_starts(row: Row, first: Int, starts: Row, count: Int) -> Bool {
  1 <= count <= lanes
    and starts[0] == first
    and (every lane in 0..lanes { starts[lane] < lanes })
    and (every lane in 1..count { starts[lane] == end_in(row, starts[lane - 1]) })
    and end_in(row, starts[count - 1]) >= lanes
    and every lane in count..lanes { starts[lane] == starts[count - 1] }
}

// The operand's bytes as the scanner reads them, with a push8's sign extended.
spec fn operand_byte(bytes: [u8], offset: Int, part: Int) -> u8 {
  byte = bytes.get(offset) else 0
  if operand_sizes_by_opcode[byte % lanes] > part { return bytes.get(offset + 1 + part) else 0 }
  if byte == Int(StackOp.push8) and (bytes.get(offset + 1) else 0) >= 128 { 255 } else { 0 }
}

spec fn operand_in(bytes: [u8], offset: Int) -> Int {
  opaque

  operand_byte(bytes, offset, 0)
    + 256 * operand_byte(bytes, offset, 1)
    + 65_536 * operand_byte(bytes, offset, 2)
    + 16_777_216 * operand_byte(bytes, offset, 3)
}

spec fn is_known(bytes: [u8], offset: Int, local_count: Int) -> Bool {
  byte = bytes.get(offset) else return false
  byte < fixed_size_opcodes and (byte is not (3 | 4) or operand_in(bytes, offset) < local_count)
}

// The steps so far are stored.
spec fn Scanner.has_stored(self, step_count: Int) -> Bool {
  @is_ready() and step_count <= @opcodes.size and every step in 0..step_count {
    offset = start_in(@padded, step)
    @offsets[step] == offset
      and @padded.get(offset) == @opcodes[step]
      and @operands[step] == operand_in(@padded, offset)
  }
}

// The blocks so far are in `starts` and `first_steps`.
spec fn lists_blocks(padded: [u8], starts: [u8], first_steps: [u32], step_count: Int) -> Bool {
  opaque

  starts.size == first_steps.size * lanes
    and (every block, step in first_steps { step <= block * lanes })
    and (every place, start in starts {
      step = first_steps[place / lanes] + place % lanes
      (place % lanes > 0 and starts[place - 1] == start)
        or (step < step_count and start_in(padded, step) == place / lanes * lanes + start)
    })
    and every step in 0..step_count { is_listed(starts, first_steps, step, start_in(padded, step)) }
}

// These are the lanes of the instructions that start in this block.
spec fn are_block_starts(padded: [u8], block: Int, step: Int, starts: Row, count: Int) -> Bool {
  1 <= count <= lanes
    and (every lane in 0..lanes { starts[lane] < lanes })
    and (every next in step..step + count {
      start_in(padded, next) == block * lanes + starts[next - step]
    })
    and every lane in count..lanes { starts[lane] == starts[count - 1] }
}

proof fn row_starts_are_block_starts(
  padded: [u8],
  block: Int,
  step: Int,
  row: Row,
  first: Int,
  starts: Row,
  count: Int,
) {
  require step >= 0,
    block >= 0,
    (block + 1) * lanes <= padded.size,
    every lane in 0..lanes { row[lane] == padded[block * lanes + lane] }
  require are_starts(row, first, starts, count), start_in(padded, step) == block * lanes + first
  claim are_block_starts(padded, block, step, starts, count)
  claim start_in(padded, step + count) == block * lanes + end_in(row, starts[count - 1])
}

proof fn block_is_listed(
  padded: [u8],
  all_starts: [u8],
  first_steps: [u32],
  step: u32,
  starts: Row,
  count: Int,
) {
  require lists_blocks(padded, all_starts, first_steps, step),
    are_block_starts(padded, first_steps.size, step, starts, count)
  require step <= first_steps.size * lanes
  claim lists_blocks(padded, all_starts + starts, first_steps + [step], step + count)
}

proof fn blocks_are_indexed(
  padded: [u8],
  starts: [u8],
  first_steps: [u32],
  offsets: [u32],
  stored: Int,
  step_count: Int,
) {
  require lists_blocks(padded, starts, first_steps, stored),
    0 <= step_count < stored <= offsets.size
  require every step in 0..stored { offsets[step] == start_in(padded, step) }
  require first_steps.size == offsets[step_count] / lanes + 1
  claim are_indexed(starts, first_steps, offsets, step_count)
}

// With no unknown opcode, the scanner's instructions are the real ones.
proof fn starts_are_offsets(padded: [u8], function: StackFunction, step_count: Int, step: Int) {
  require is_padded(padded, function.code),
    0 <= step <= step_count,
    start_in(padded, step_count) == function.code.size
  require every earlier in 0..step_count {
    is_known(padded, start_in(padded, earlier), function.local_count)
  }

  decreases step
  claim start_in(padded, step) == offset_of(function.code, step)

  if step > 0 {
    starts_are_offsets(padded, function, step_count, step - 1)
    prove start_in(padded, step - 1) < function.code.size
  }
}

proof fn known_step_is_read(padded: [u8], function: StackFunction, offset: Int, operand: u32) {
  require is_padded(padded, function.code),
    0 <= offset,
    end_in(padded, offset) <= function.code.size
  require is_known(padded, offset, function.local_count), operand == operand_in(padded, offset)
  claim is_scanned(function, offset, padded[offset], operand)
}

spec fn word_of(parts: [Row; 4], lane: Int) -> Int {
  require 0 <= lane < lanes

  parts[0][lane] + 256 * parts[1][lane] + 65_536 * parts[2][lane] + 16_777_216 * parts[3][lane]
}

proof fn stored_steps_are_read(scanner: Scanner, function: StackFunction, stored: Int) {
  spec padded = scanner.padded
  spec step_count = scanner.step_count

  require is_padded(padded, function.code), scanner.has_stored(stored), step_count < stored
  require start_in(padded, step_count) == function.code.size
  require every step in 0..stored {
    is_known(padded, start_in(padded, step), function.local_count)
  }

  claim every step in 0..step_count + 1 {
    scanner.offsets[step] == offset_of(function.code, step)
  } by {
    starts_are_offsets(padded, function, step_count, step)
  }

  claim every step in 0..step_count {
    is_scanned(function, scanner.offsets[step], scanner.opcodes[step], scanner.operands[step])
  } by {
    known_step_is_read(padded, function, scanner.offsets[step], scanner.operands[step])
  }

  claim scanner.operands[step_count] == 0
  claim every step in 0..step_count { op_at(function.code, scanner.offsets[step]) != :switch }
}

proof fn word_has_operand(padded: [u8], offset: Int, operand: u32) {
  require 0 <= offset, offset + 5 <= padded.size
  require operand == operand_of(padded[offset], padded.load_le32(offset + 1))
  claim padded[offset] > Int(StackOp.switch) or operand == operand_in(padded, offset)
}

// The instruction reads as the scanner has it, unless it's cut short.
proof fn lone_step_is_read(padded: [u8], function: StackFunction, offset: Int, operand: u32) {
  require is_padded(padded, function.code), 0 <= offset < function.code.size

  spec byte = padded[offset]

  require byte <= Int(StackOp.switch), operand == operand_in(padded, offset)
  require byte is not (3 | 4) or operand < function.local_count

  spec end = if byte == Int(StackOp.switch) {
    offset + 7 + 4 * operand
  } else {
    offset + sizes[byte]
  }

  claim if end <= function.code.size {
    after(function.code, offset) == end and is_scanned(function, offset, byte, operand)
  } else {
    after(function.code, offset) > function.code.size
  }
}

spec fn are_rising(offsets: [u32], step_count: Int) -> Bool {
  step_count < offsets.size
    and (every step in 0..step_count + 1 { step <= offsets[step] })
    and every later in 0..step_count + 1 {
      every earlier in 0..later { offsets[earlier] < offsets[later] }
    }
}

// The first few steps are in `starts` and `first_steps`, and the other lanes are empty.
spec fn lists_steps(starts: [u8], first_steps: [u32], offsets: [u32], count: Int) -> Bool {
  0 <= count <= offsets.size
    and starts.size == first_steps.size * lanes
    and (every block, step in first_steps {
      step <= min(count, block * lanes) and step < offsets.size and offsets[step] >= block * lanes
    })
    and (every place, start in starts {
      step = first_steps[place / lanes] + place % lanes
      start == no_start or (step < count and offsets[step] == place / lanes * lanes + start)
    })
    and every step in 0..count { is_listed(starts, first_steps, step, offsets[step]) }
}

proof fn step_is_listed(
  starts: [u8],
  first_steps: [u32],
  offsets: [u32],
  step: Int,
  step_count: Int,
) {
  require lists_steps(starts, first_steps, offsets, step),
    are_rising(offsets, step_count),
    step <= step_count

  spec block = offsets[step] / lanes

  require first_steps.size == block + 1

  spec lane = step - first_steps[block]
  claim 0 <= lane < lanes
  claim lists_steps(
    starts.with_item_at(block * lanes + lane, u8(offsets[step] % lanes)),
    first_steps,
    offsets,
    step + 1,
  )

  steps_are_apart(offsets, step_count, first_steps[block], step)
}

proof fn steps_are_apart(offsets: [u32], step_count: Int, earlier: Int, later: Int) {
  require are_rising(offsets, step_count), 0 <= earlier <= later <= step_count
  decreases later
  claim offsets[earlier] + later - earlier <= offsets[later]

  if earlier < later { steps_are_apart(offsets, step_count, earlier, later - 1) }
}
