// A row is 64 bytes that the processor works on together, with a lane for each.
import ../core/stack_code { StackOp }

pub const lane_bits = 6
pub const lanes = 1 << lane_bits

// Long lists grow by this many items at a time, so that the zeros that they're filled with are
// still in the cache when they're overwritten, and room that isn't needed is never touched.
pub const growth = 4 * lanes

pub type Row = [u8; lanes]

// Makes a table for `look_up`, with a lane for each opcode and `otherwise` in the rest.
pub fn by_opcode(otherwise: u8, entry: fn(StackOp) -> Int) -> Row {
  var table = [otherwise; lanes]
  for opcode, op in StackOp.all { table[opcode] = u8(entry(op)) }
  table
}

pub inline fn row_at(bytes: [u8], start: Int) -> Row {
  proved require 0 <= start <= bytes.size - lanes
  claim every lane in 0..lanes { result[lane] == bytes[start + lane] }

  part = bytes[start..][..lanes]
  var row = [u8(0); lanes]
  for lane in 0..lanes { row[lane] = part[lane] }
  row
}

// An index wraps around, as it does in the processor's shuffle. Only an unknown opcode is that
// large, and the scanner refuses it.
pub inline fn look_up(table: Row, indexes: Row) -> Row {
  claim every lane in 0..lanes { result[lane] == table[indexes[lane] % lanes] }

  var row = table
  for lane in 0..lanes { row[lane] = table[indexes[lane] % lanes] }
  row
}

// A `proved require`, and any spec function that one reaches, has to write `Int(StackOp.trap)` and
// not `opcode(:trap)`. An importer can't say `must not panic` if they call an ordinary function.
pub inline fn opcode(op: StackOp) -> u8 { u8(Int(op)) }

// Returns a bit for each of the first few lanes, or for all of them.
pub inline fn first_lanes(count: Int) -> u64 {
  proved require count > 0
  claim never panics
  claim every lane in 0..lanes { has_bit(result, lane) == (lane < count) }

  u64.max_value() >> max(0, lanes - count)
}
