// Splits a function's bytes into instructions, 64 bytes at a time and without branching on any.
import masks
import ../core/stack_code { Operand, StackFunction, StackOp }
import ./rows { Row, by_opcode, growth, lanes, look_up, opcode, row_at }

const opcode_count = StackOp.all.size
const sizes = by_opcode(1, op => 1 + op.operand.size)
const operand_sizes_by_opcode = by_opcode(0, op => op.operand.size)

// It holds one function at a time, and keeps its memory for the next. A *step* is an instruction's
// position in the function.
pub type Scanner {
  pub readonly step_count: Size = 0,

  // These have an item for each step, and room to read two rows more. The opcodes there are traps.
  // An operand is its low 32 bits, or 0 if there's none.
  pub opcodes: List<u8> = [],
  pub operands: List<u32> = [],
  pub readonly offsets: List<u32> = [],

  // The code and then traps, so that a row can be read from any offset.
  pub readonly padded: List<u8> = [],

  // For each 64 bytes, where its instructions start in it, and the step of the first of them.
  starts: List<u8> = [],
  first_steps: List<u32> = [],
}

// It starts with room for typical code of this size, and grows if it has to.
pub fn Scanner.new(code_size: Size = 0) -> Scanner {
  var scanner = Scanner {}
  scanner.padded.reserve_exact(code_size + 2 * lanes)
  scanner.starts.reserve_exact(code_size + lanes)
  scanner.first_steps.reserve_exact(code_size / lanes + 1)
  room = typical_steps(code_size) + 3 * lanes + growth
  scanner.opcodes.reserve_exact(room)
  scanner.operands.reserve_exact(room)
  scanner.offsets.reserve_exact(room)
  scanner
}

// Code seldom has more steps than this.
pub fn typical_steps(code_size: Size) -> Size { code_size / 9 * 4 }

// Returns false if an opcode is unknown, a local is missing or the last instruction is cut short.
pub simd fn Scanner.scan(edit self, function: StackFunction) -> Bool {
  size = function.code.size
  block_count = size / lanes + 1
  @start(function.code)

  var step: Size = 0, first = [u8(0); lanes], bad: u64 = 0
  for block in 0..block_count {
    if step + 3 * lanes > @opcodes.size { @make_room(step + 3 * lanes + growth) }

    bytes = @padded[block * lanes..][..lanes + 4]
    row = row_at(bytes, 0)
    (starts, count, next_first) = find_starts(row, first)
    opcodes = look_up(row, starts)
    operand_sizes = look_up(operand_sizes_by_opcode, opcodes)
    var parts = [[u8(0); lanes]; 4]
    for part in 0..4 { parts[part] = look_up(row_at(bytes, 1 + part), starts) }
    for lane in 0..lanes {
      is_negative = (opcodes[lane] == opcode(:push8)) & (parts[0][lane] >= 128)
      filler: u8 = if is_negative { 255 } else { 0 }
      for part in 0..4 {
        parts[part][lane] = if operand_sizes[lane] > part { parts[part][lane] } else { filler }
      }
    }

    bad |= masks.bitmask_x64(lane => opcodes[lane] >= opcode_count)
    bad |= masks.bitmask_x64(lane => operand_sizes[lane] == Operand.local.size)
      & at_least(parts[0], parts[1], function.local_count)

    // The lanes after the count are overwritten by the next block.
    @first_steps.push(u32(step))
    @starts.extend(starts)
    @opcodes[step..][..lanes].copy_from(opcodes)
    edit operands = @operands[step..][..lanes]
    for lane in 0..lanes {
      operands[lane] = u32(parts[0][lane])
        | (u32(parts[1][lane]) << 8)
        | (u32(parts[2][lane]) << 16)
        | (u32(parts[3][lane]) << 24)
    }

    edit offsets = @offsets[step..][..lanes]
    block_offset = u32(block * lanes)
    for lane in 0..lanes { offsets[lane] = block_offset | u32(starts[lane]) }
    step += count
    first = next_first
  }

  @step_count = @step_at(u32(size)) else return false
  @opcodes[@step_count..][..2 * lanes].fill(opcode(:trap))
  bad == 0
}

fn Scanner.start(edit self, code: [u8]) {
  @padded.clear()
  @padded.reserve(code.size + 2 * lanes)
  @padded.extend(code)
  @padded.extend([opcode(:trap); 2 * lanes])
  @starts.clear()
  @first_steps.clear()
}

fn Scanner.make_room(edit self, size: Size) {
  @opcodes.grow_to(size, 0)
  @operands.grow_to(size, 0)
  @offsets.grow_to(size, 0)
}

// Given the lane of a row's first instruction, returns the lanes of them all, how many there are,
// and the lane of the next row's first. The last of the lanes is repeated to fill its row, as a
// first lane is.
inline fn find_starts(row: Row, first: Row) -> (Row, Size, Row) {
  // From each lane, where the next instruction would start if one started there.
  var ends = look_up(sizes, row), leap = [u8(0); lanes]
  for lane in 0..lanes {
    ends[lane] += u8(lane)
    leap[lane] = if ends[lane] < lanes { ends[lane] } else { u8(lane) }
  }

  // Lane n moves on by n instructions, with a leap for each bit of n.
  var starts = first
  for bit in 0..6 {
    moved = look_up(leap, starts)
    for lane in 0..lanes {
      starts[lane] = if lane & (1 << bit) != 0 { moved[lane] } else { starts[lane] }
    }

    leap = look_up(leap, leap)
  }

  own_ends = look_up(ends, starts)
  count = masks.first_set_bit(masks.bitmask_x64(lane => own_ends[lane] >= lanes)) + 1

  // By now a leap goes all the way, so the next row needn't wait for this one's starts.
  var next_firsts = look_up(ends, leap)
  for lane in 0..lanes { next_firsts[lane] &= lanes - 1 }
  (starts, count, look_up(next_firsts, first))
}

// Returns a bit for each lane whose two bytes make a number that's at least the limit.
inline fn at_least(low: Row, high: Row, limit: u16) -> u64 {
  (low_limit, high_limit) = (u8(limit & 255), u8(limit >> 8))
  masks.bitmask_x64(lane => high[lane] > high_limit)
    | (masks.bitmask_x64(lane => high[lane] == high_limit)
      & masks.bitmask_x64(lane => low[lane] >= low_limit))
}

// Returns the step that starts at an offset, which is at most the code's size.
pub inline fn Scanner.step_at(self, offset: u32) -> u32? {
  starts = row_at(@starts, offset & ~u32(lanes - 1))
  wanted = u8(offset & (lanes - 1))
  found = masks.bitmask_x64(lane => starts[lane] == wanted)
  if found == 0 { none } else { @first_steps[offset >> 6] + u32(masks.first_set_bit(found)) }
}
