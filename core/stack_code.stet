// The stack machine's bytecode. An instruction is one byte of opcode and then its operand, if it
// has one, in little-endian order. Every value is a signed 64-bit integer.
import ../rules/bytecode { after, op_at, operand_at, table_size, target_at }

// The parameters are the first locals, and the other locals start at 0.
pub data StackFunction { parameter_count: u8, local_count: u16, code: List<u8> }

// What follows an opcode, and how many bytes it takes.
pub table Operand | size: Size {
  nothing         | 0
  int8            | 1
  int32           | 4
  int64           | 8
  local           | 2
  target          | 4  // This is an offset from the start of the function's code.
  function        | 4  // This is a position in the module's list of functions.
  entry_count     | 2  // That many entries follow it, and then a default. Each is a target.
}

pub const max_entries = 65_535

// An opcode is its row's position, so a new row has to go at the end. In the stack pictures, the
// top is on the right.
pub table StackOp | operand: Operand | pops: u8 | pushes: u8 | falls_through: Bool = true {
  push8           | :int8            | 0        | 1
  push32          | :int32           | 0        | 1
  push64          | :int64           | 0        | 1
  get             | :local           | 0        | 1
  set             | :local           | 1        | 0
  drop            | :nothing         | 1        | 0
  dup             | :nothing         | 1        | 2  // a -> a a
  swap            | :nothing         | 2        | 2  // a b -> b a
  over            | :nothing         | 2        | 3  // a b -> a b a
  rot             | :nothing         | 3        | 3  // a b c -> b c a
  add             | :nothing         | 2        | 1
  sub             | :nothing         | 2        | 1  // a b -> a - b
  mul             | :nothing         | 2        | 1
  div             | :nothing         | 2        | 1
  rem             | :nothing         | 2        | 1
  bit_and         | :nothing         | 2        | 1
  bit_or          | :nothing         | 2        | 1
  bit_xor         | :nothing         | 2        | 1
  shl             | :nothing         | 2        | 1
  shr             | :nothing         | 2        | 1
  eq              | :nothing         | 2        | 1
  ne              | :nothing         | 2        | 1
  lt              | :nothing         | 2        | 1
  le              | :nothing         | 2        | 1
  gt              | :nothing         | 2        | 1
  ge              | :nothing         | 2        | 1
  neg             | :nothing         | 1        | 1
  is_zero         | :nothing         | 1        | 1
  load            | :nothing         | 1        | 1  // address -> value
  store           | :nothing         | 2        | 0  // address value ->
  jump            | :target          | 0        | 0          | false
  jump_if         | :target          | 1        | 0
  jump_unless     | :target          | 1        | 0
  call            | :function        | 0        | 1  // It also pops one value for each of the callee's parameters.
  ret             | :nothing         | 1        | 0          | false
  trap            | :nothing         | 0        | 0          | false
  switch          | :entry_count     | 1        | 0          | false
}

// One number isn't enough for a switch, which is written by `append_switch`.
pub fn Operand.can_hold(self, number: Int) -> Bool {
  match self {
    :nothing => number == 0
    :int8 => -128 <= number < 128
    :int32 => -(1 << 31) <= number < 1 << 31
    :int64 => true
    :local => 0 <= number < 1 << 16
    :target | :function => 0 <= number < 1 << 32
    :entry_count => false
  }
}

// Returns the shortest instruction that pushes this number.
pub fn StackOp.for_constant(number: Int) -> StackOp {
  claim result is :push8 | :push32 | :push64 and result.operand.can_hold(number)

  if Operand.int8.can_hold(number) { return :push8 }
  if Operand.int32.can_hold(number) { :push32 } else { :push64 }
}

// Adds an instruction to the end of a function's code.
pub fn StackOp.append_to(self, edit code: List<u8>, operand: Int = 0) {
  require @operand.can_hold(operand)

  // The instruction reads back as it was given, and the code before it is left alone.
  spec offset = old code.size
  claim code.size == after(code, offset) and code[..offset] == old code
  claim op_at(code, offset) == self and operand_at(code, offset) == operand

  code.push(u8(Int(self)))
  code.extend(u64.wrap(operand).le_bytes()[..@operand.size])
}

// Adds a switch to the end of a function's code. If its targets aren't known yet, give it any, and
// call `store_switch` once they are.
pub fn StackOp.append_switch(edit code: List<u8>, entries: [u32], default: u32) {
  require entries.size <= max_entries

  spec offset = old code.size
  claim code.size == after(code, offset) and code[..offset] == old code
  claim is_switch_to(code, offset, entries, default)

  start = code.size
  code.push(u8(Int(StackOp.switch)))
  code.put_le16(u16(entries.size))
  code.grow_to(target_position(start, entries.size + 1), 0)
  StackOp.store_switch(edit code, start, entries, default)
}

// Replaces the targets of the switch at an offset, which has to have as many entries. It can't tell
// a switch from an operand that looks like one.
pub fn StackOp.store_switch(edit code: [u8], offset: Size, entries: [u32], default: u32) {
  require entries.size <= max_entries and target_position(offset, entries.size + 1) <= code.size
  require code[offset] == Int(StackOp.switch) and code.load_le16(offset + 1) == entries.size

  // The switch reads back as it was given.
  claim is_switch_to(code, offset, entries, default)

  // No byte changes but the targets of a switch that was already there.
  claim every other, byte in old code {
    offset + 3 <= other < offset + 3 + 4 * table_size(old code, offset) or code[other] == byte
  }

  for place in 0..entries.size + 1 {
    invariant every done in 0..place {
      target_at(code, offset, done) == (entries.get(done) else default)
    }

    code.store_le32(target_position(offset, place), entries.get(place) else default)
  }
}

// Where one of a switch's targets is in the code. The default's place is after the entries'.
pub inline fn target_position(switch_offset: Size, place: Size) -> Int {
  switch_offset + 3 + 4 * place
}

pub spec fn is_switch_to(code: [u8], offset: Int, entries: [u32], default: u32) -> Bool {
  op_at(code, offset) == :switch
    and operand_at(code, offset) == entries.size
    and (every place, entry in entries { target_at(code, offset, place) == entry })
    and target_at(code, offset, entries.size) == default
}
