// Splits a function's bytes into instructions, 64 bytes at a time and without branching on any. A
// function that has a switch is split an instruction at a time instead.
part proofs/scanner

import masks
import ../core/decoder { Step, arm_is_found, arms_at, has_arms, max_code_size }
import ../core/stack_code { Operand, StackFunction, StackOp, target_position }
import ../rules/bytecode { after, offset_of, op_at, operand_at, target_at }
import ./rows { Row, by_opcode, growth, lane_bits, lanes, look_up, opcode, row_at }

// Only a switch's size varies, and its opcode is the last.
const fixed_size_opcodes = Int(StackOp.switch)
const sizes = by_opcode(1, op => 1 + op.operand.size)
const operand_sizes_by_opcode = by_opcode(0, op => op.operand.size)

const operand_masks = masks_by_opcode()

fn masks_by_opcode() -> [u32; lanes] {
  var table = [u32(0); lanes]
  for opcode, op in StackOp.all {
    table[opcode] = u32((1 << (8 * min(op.operand.size, 4))) - 1)
  }

  table
}

// A block's lanes of `starts` may be filled with this, once its instructions are listed.
const no_start: u8 = 255

// It holds one function at a time, and keeps its memory for the next. A *step* is an instruction's
// position in the function.
pub type Scanner {
  pub readonly step_count: Size = 0,
  pub readonly has_switches: Bool = false,

  // These have an item for each step, and room to read two rows more. The opcodes there are traps.
  // An operand is its low 32 bits, or 0 if there's none.
  pub opcodes: List<u8> = [],
  pub operands: List<u32> = [],
  pub readonly offsets: List<u32> = [],

  // The code and then traps, so that a row can be read from any offset.
  pub readonly padded: List<u8> = [],

  // For each 64 bytes, where its instructions start in it, and the step of the first of them.
  starts: List<u8> = [],
  first_steps: List<u32> = [],
}

// It starts with room for typical code of this size, and grows if it has to.
pub fn Scanner.new(code_size: Size = 0) -> Scanner {
  proved require code_size <= max_code_size
  claim never panics
  claim result.is_ready()

  var scanner = Scanner {}
  scanner.padded.reserve_exact(code_size + 2 * lanes)
  scanner.starts.reserve_exact(code_size + lanes)
  scanner.first_steps.reserve_exact(code_size / lanes + 1)
  room = typical_steps(code_size) + 3 * lanes + growth
  scanner.opcodes.reserve_exact(room)
  scanner.operands.reserve_exact(room)
  scanner.offsets.reserve_exact(room)
  scanner
}

// Code seldom has more steps than this.
pub fn typical_steps(code_size: Size) -> Size { code_size / 9 * 4 }

// Returns false if an opcode is unknown, a local is missing, the last instruction is cut short, or
// a switch has a target that's neither a step nor the end of the code.
pub inline fn Scanner.scan(edit self, function: StackFunction) -> Bool {
  proved require @is_ready() and function.code.size <= max_code_size
  claim never panics
  claim terminates
  claim @is_ready()
  claim if result {
    @has_split(function.code) and @has_read(function) and @has_tables(function.code)
  }

  // The first scan doesn't say why it failed, so bad code gets the second too.
  @scan_by_rows(function) or @scan_by_steps(function)
}

// Returns false for bad code, and for any that has a switch.
simd fn Scanner.scan_by_rows(edit self, function: StackFunction) -> Bool {
  proved require @is_ready() and function.code.size <= max_code_size
  claim never panics
  claim @is_ready()
  claim if result {
    @has_split(function.code) and @has_read(function) and @has_tables(function.code)
  }

  size = function.code.size
  block_count = size / lanes + 1
  @start(function.code)

  var step: Size = 0, first = [u8(0); lanes], bad: u64 = 0
  for block in 0..block_count {
    invariant @has_stored(step) and (block == 0 or step + 2 * lanes <= @opcodes.size)

    // `step_at` can find each step in the blocks so far.
    invariant @first_steps.size == block and lists_blocks(@padded, @starts, @first_steps, step)
    invariant step <= block * lanes and every lane in 0..lanes {
      first[lane] < lanes and block * lanes + first[lane] == start_in(@padded, step)
    }

    invariant bad != 0 or every earlier in 0..step {
      is_known(@padded, start_in(@padded, earlier), function.local_count)
    }

    if step + 3 * lanes > @opcodes.size { @make_room(step + 3 * lanes + growth) }

    row = row_at(@padded, block * lanes)
    (starts, count, next_first) = find_starts(row, first)
    proof row_starts_are_block_starts(@padded, block, step, row, first[0], starts, count)
    (opcodes, parts, bad_lanes) = read_row(@padded, block * lanes, starts, function.local_count)
    bad |= bad_lanes

    // The lanes after the count are overwritten by the next block.
    proof block_is_listed(@padded, @starts, @first_steps, u32(step), starts, count)
    @first_steps.push(u32(step))
    @starts.extend(starts)
    @store_row(step, block, starts, opcodes, parts, proof_only(count))
    step += count
    first = next_first
  }

  @step_count = @find_step(u32(size)) else return false
  proof blocks_are_indexed(@padded, @starts, @first_steps, @offsets, step, @step_count)
  spec stored = self
  @opcodes[@step_count..][..2 * lanes].fill(opcode(:trap))
  proof if bad == 0 { stored_steps_are_read(stored, function, step) }
  bad == 0
}

// It's slower, but it can step over a switch's table. Returns false for bad code.
simd fn Scanner.scan_by_steps(edit self, function: StackFunction) -> Bool {
  proved require @is_ready() and function.code.size <= max_code_size
  claim never panics
  claim terminates
  claim @is_ready()
  claim if result {
    @has_split(function.code) and @has_read(function) and @has_tables(function.code)
  }

  @start(function.code)
  if not @read_steps(function) { return false }
  @index_steps()
  for step, byte in @opcodes[..@step_count] {
    if byte != opcode(:switch) { continue }
    @has_switches = true
    if @find_arms(step, proof_only(function.code)) is none { return false }
  }

  true
}

inline fn Scanner.read_steps(edit self, function: StackFunction) -> Bool {
  spec code = function.code
  proved require @is_ready() and code.size <= max_code_size and is_padded(@padded, code)
  claim never panics
  claim terminates
  claim @is_ready()
  claim if result {
    @has_read(function)
      and @step_count <= code.size
      and offset_of(code, @step_count) == code.size
      and every step in 0..@step_count + 1 { @offsets[step] == offset_of(code, step) }
  }

  var step: Size = 0, offset: Size = 0
  while offset < function.code.size {
    invariant @is_ready() and step <= @opcodes.size and step <= code.size
    invariant offset == offset_of(code, step) or offset > code.size
    invariant offset > code.size or every earlier in 0..step {
      @offsets[earlier] == offset_of(code, earlier)
        and is_scanned(function, @offsets[earlier], @opcodes[earlier], @operands[earlier])
    }

    decreases code.size - offset

    if step >= @opcodes.size { @make_room(step + growth) }
    byte = @padded[offset]
    operand = operand_of(byte, @padded.load_le32(offset + 1))
    proof word_has_operand(@padded, offset, operand)
    has_local = (byte == opcode(:get)) | (byte == opcode(:set))
    if (byte > opcode(:switch)) | (has_local & (operand >= function.local_count)) { return false }

    proof lone_step_is_read(@padded, function, offset, operand)
    (@opcodes[step], @operands[step], @offsets[step]) = (byte, operand, u32(offset))
    step += 1
    if byte == opcode(:switch) {
      offset = target_position(offset, Int(operand) + 1)
    } else {
      offset += sizes[byte]
    }
  }

  if offset > function.code.size { return false }
  @make_room(step + 2 * lanes)
  @opcodes[step..][..2 * lanes].fill(opcode(:trap))
  (@step_count, @operands[step], @offsets[step]) = (step, 0, u32(offset))
  true
}

// `word` is the four bytes after the opcode.
inline fn operand_of(byte: u8, word: u32) -> u32 {
  if byte == opcode(:push8) { u32.wrap(i8.wrap(word)) } else { word & operand_masks[byte % lanes] }
}

// A block that's all inside a table has no steps.
inline fn Scanner.index_steps(edit self) {
  proved require @starts.is_empty() and @first_steps.is_empty() and @step_count < @offsets.size
  proved require @offsets[@step_count] <= max_code_size and are_rising(@offsets, @step_count)
  claim never panics
  claim terminates
  claim are_indexed(@starts, @first_steps, @offsets, @step_count)

  for step, offset in @offsets[..=@step_count] {
    invariant lists_steps(@starts, @first_steps, @offsets, step)
    invariant if step == 0 {
      @first_steps.is_empty()
    } else {
      @first_steps.size == @offsets[step - 1] / lanes + 1
    }

    block = offset / lanes
    while @first_steps.size <= block {
      decreases block + 1 - @first_steps.size

      @first_steps.push(u32(step))
      @starts.extend([no_start; lanes])
    }

    proof step_is_listed(@starts, @first_steps, @offsets, step, @step_count)
    @starts[block * lanes + step - @first_steps[block]] = u8(offset % lanes)
  }
}

// Returns the steps that a switch's entries and its default lead to.
pub inline fn Scanner.arms_of(
  self,
  switch: Size,
  code: ProofOnly<[u8]>,
  steps: ProofOnly<[Step]>,
) -> List<u32> {
  proved require @shows_arms(code, steps) and steps.get(switch)?.op == :switch
  claim never panics
  claim result == arms_at(code, steps[switch].offset) and every arm in result { arm <= steps.size }

  @find_arms(switch, code) else panic("the scan checked its targets")
}

inline fn Scanner.find_arms(self, switch: Size, code: ProofOnly<[u8]>) -> List<u32>? {
  proved require @has_split(code)
    and switch < @step_count
    and op_at(code, @offsets[switch]) == :switch
  claim never panics
  claim (result is not none) == has_arms(code, @offsets[switch], @step_count)
  claim if result is some(arms) {
    arms == arms_at(code, @offsets[switch]) and every arm in arms { arm <= @step_count }
  }

  offset = @offsets[switch]
  count = Int(@padded.load_le16(offset + 1)) + 1
  spec expected = arms_at(code, offset)
  prove after(code, offset) == offset_of(code, switch + 1) <= code.size and count == expected.size
  var arms = List<u32>()
  arms.reserve_exact(count)
  for place in 0..count {
    invariant arms.size == place and every done, arm in arms {
      arm == expected[done]
        and arm <= @step_count
        and offset_of(code, arm) == target_at(code, offset, done)
    }

    target = @padded.load_le32(target_position(offset, place))
    prove target == target_at(code, offset, place)
    prove not has_arms(code, offset, @step_count)
      or (0 <= expected[place] <= @step_count and @offsets[expected[place]] == target <= code.size)
    if target > @offsets[@step_count] { return none }
    arm = try @step_at(target)
    proof arm_is_found(code, offset, place, arm)
    arms.push(arm)
  }

  arms
}

// Returns the opcodes at these lanes of a block, each byte of their operands, and a bit for each
// that has an unknown opcode or local.
inline fn read_row(
  padded: [u8],
  block_offset: Size,
  starts: Row,
  local_count: u16,
) -> (Row, [Row; 4], u64) {
  proved require block_offset + lanes + 4 <= padded.size
    and every lane in 0..lanes { starts[lane] < lanes }
  claim never panics
  claim every lane in 0..lanes {
    offset = block_offset + starts[lane]
    result.0[lane] == padded[offset]
      and word_of(result.1, lane) == operand_in(padded, offset)
      and (result.2 != 0 or is_known(padded, offset, local_count))
  }

  bytes = padded[block_offset..][..lanes + 4]
  opcodes = look_up(row_at(bytes, 0), starts)
  operand_sizes = look_up(operand_sizes_by_opcode, opcodes)
  var parts = [[u8(0); lanes]; 4]
  for part in 0..4 { parts[part] = look_up(row_at(bytes, 1 + part), starts) }
  prove every lane in 0..lanes, part in 0..4 {
    parts[part][lane] == padded[block_offset + starts[lane] + 1 + part]
  }

  spec raw = parts
  for lane in 0..lanes {
    invariant every other in 0..lanes, part in 0..4 {
      parts[part][other]
        == if other < lane {
          operand_byte(padded, block_offset + starts[other], part)
        } else {
          raw[part][other]
        }
    }

    is_negative = (opcodes[lane] == opcode(:push8)) & (parts[0][lane] >= 128)
    filler: u8 = if is_negative { 255 } else { 0 }
    for part in 0..4 {
      parts[part][lane] = if operand_sizes[lane] > part { parts[part][lane] } else { filler }
    }
  }

  prove every lane in 0..lanes {
    word_of(parts, lane) == operand_in(padded, block_offset + starts[lane])
  }

  unknown = masks.bitmask_x64(lane => opcodes[lane] >= fixed_size_opcodes)
  has_local = masks.bitmask_x64(lane => operand_sizes[lane] == Operand.local.size)
  too_high = at_least(parts[0], parts[1], local_count)
  bad = unknown | (has_local & too_high)

  (opcodes, parts, bad)
}

inline fn Scanner.store_row(
  edit self,
  step: Size,
  block: Size,
  starts: Row,
  opcodes: Row,
  parts: [Row; 4],
  count: ProofOnly<Int>,
) {
  proved require @has_stored(step)
    and step + lanes <= @opcodes.size
    and block * lanes <= max_code_size
  proved require are_block_starts(@padded, block, step, starts, count)
  proved require every lane in 0..lanes {
    @padded.get(block * lanes + starts[lane]) == opcodes[lane]
      and word_of(parts, lane) == operand_in(@padded, block * lanes + starts[lane])
  }

  claim never panics
  claim @has_stored(step + count) and @opcodes.size == old @opcodes.size

  @opcodes[step..][..lanes].copy_from(opcodes)
  edit operands = @operands[step..][..lanes]
  for lane in 0..lanes {
    invariant every earlier in 0..lane { operands[earlier] == word_of(parts, earlier) }

    operands[lane] = u32(parts[0][lane])
      | (u32(parts[1][lane]) << 8)
      | (u32(parts[2][lane]) << 16)
      | (u32(parts[3][lane]) << 24)
  }

  edit offsets = @offsets[step..][..lanes]
  block_offset = u32(block * lanes)
  for lane in 0..lanes {
    invariant every earlier in 0..lane { offsets[earlier] == block_offset + starts[earlier] }

    offsets[lane] = block_offset | u32(starts[lane])
  }
}

fn Scanner.start(edit self, code: [u8]) {
  proved require code.size <= max_code_size
  claim is_padded(@padded, code) and @starts.is_empty() and @first_steps.is_empty()

  @padded.clear()
  @padded.reserve(code.size + 2 * lanes)
  @padded.extend(code)
  @padded.extend([opcode(:trap); 2 * lanes])
  @starts.clear()
  @first_steps.clear()
  @has_switches = false
}

fn Scanner.make_room(edit self, size: Size) {
  @opcodes.grow_to(size, 0)
  @operands.grow_to(size, 0)
  @offsets.grow_to(size, 0)
}

// Given the lane of a row's first instruction, returns the lanes of them all, how many there are,
// and the lane of the next row's first. The last of the lanes is repeated to fill its row, as a
// first lane is.
inline fn find_starts(row: Row, first: Row) -> (Row, Size, Row) {
  proved require every lane in 0..lanes { first[lane] == first[0] < lanes }
  claim never panics
  claim are_starts(row, first[0], result.0, result.1)
  claim every lane in 0..lanes {
    result.2[lane] == end_in(row, result.0[result.1 - 1]) - lanes
  }

  // From each lane, where the next instruction would start if one started there.
  var ends = look_up(sizes, row), leap = [u8(0); lanes]
  for lane in 0..lanes {
    invariant every other in 0..lanes {
      ends[other] == end_in(row, other) - if other < lane { 0 } else { other }
    }

    ends[lane] += u8(lane)
    leap[lane] = if ends[lane] < lanes { ends[lane] } else { u8(lane) }
  }

  // Lane n moves on by n instructions, with a leap for each bit of n.
  var starts = first
  for bit in 0..lane_bits {
    invariant every lane in 0..lanes { leap[lane] == hop(row, lane, 1 << bit) }
    invariant every lane in 0..lanes { starts[lane] == hop(row, first[0], lane % (1 << bit)) }

    moved = look_up(leap, starts)
    prove every lane in 0..lanes {
      moved[lane] == hop(row, first[0], lane % (1 << bit) + (1 << bit))
    } by {
      hops_add_up(row, first[0], lane % (1 << bit), 1 << bit)
    }

    prove every lane in 0..lanes {
      lane % (1 << (bit + 1))
        == lane % (1 << bit) + if lane & (1 << bit) != 0 { 1 << bit } else { 0 }
    }

    for lane in 0..lanes {
      starts[lane] = if lane & (1 << bit) != 0 { moved[lane] } else { starts[lane] }
    }

    prove every lane in 0..lanes { leap[leap[lane]] == hop(row, lane, 1 << (bit + 1)) } by {
      hops_add_up(row, lane, 1 << bit, 1 << bit)
    }

    leap = look_up(leap, leap)
  }

  own_ends = look_up(ends, starts)
  prove own_ends[lanes - 1] >= lanes
  count = masks.first_set_bit(masks.bitmask_x64(lane => own_ends[lane] >= lanes)) + 1
  prove every later in count - 1..lanes + 1 { hop(row, first[0], later) == starts[count - 1] }

  // By now a leap goes all the way, so the next row needn't wait for this one's starts.
  var next_firsts = look_up(ends, leap)
  for lane in 0..lanes { next_firsts[lane] &= lanes - 1 }
  (starts, count, look_up(next_firsts, first))
}

// Returns a bit for each lane whose two bytes make a number that's at least the limit.
inline fn at_least(low: Row, high: Row, limit: u16) -> u64 {
  claim every lane in 0..lanes {
    has_bit(result, lane) == (low[lane] + 256 * high[lane] >= limit)
  }

  (low_limit, high_limit) = (u8(limit & 255), u8(limit >> 8))
  masks.bitmask_x64(lane => high[lane] > high_limit)
    | (masks.bitmask_x64(lane => high[lane] == high_limit)
      & masks.bitmask_x64(lane => low[lane] >= low_limit))
}

// Returns the step that starts at an offset, which is at most the code's size.
pub inline fn Scanner.step_at(self, offset: u32) -> u32? {
  proved require @can_find(offset)
  claim never panics
  claim if result is some(step) {
    @position_of(offset) == Int(step)
  } else {
    @position_of(offset) is none
  }

  @find_step(offset)
}

inline fn Scanner.find_step(self, offset: u32) -> u32? {
  spec block = offset / lanes
  proved require block < @first_steps.size and @starts.size == @first_steps.size * lanes
  proved require @first_steps[block] <= 2 * max_code_size
  claim never panics
  claim if result is some(step) {
    place = block * lanes + step - @first_steps[block]
    0 <= step - @first_steps[block] < lanes
      and @starts[place] == offset % lanes
      and (place % lanes == 0 or @starts[place - 1] != @starts[place])
  } else {
    every place in block * lanes..block * lanes + lanes { @starts[place] != offset % lanes }
  }

  starts = row_at(@starts, offset & ~u32(lanes - 1))
  wanted = u8(offset & (lanes - 1))
  found = masks.bitmask_x64(lane => starts[lane] == wanted)

  if found == 0 {
    none
  } else {
    @first_steps[offset / lanes] + u32(masks.first_set_bit(found))
  }
}
