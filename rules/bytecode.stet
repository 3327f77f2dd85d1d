// How claims read stack code. None of this is compiled, so it can be slow and obvious.
import ../core/stack_code { StackOp }

// This is none past the end of the code, and for an unknown opcode.
pub spec fn op_at(code: [u8], offset: Int) -> StackOp? { StackOp.all.get(try code.get(offset)) }

// Where the instruction at this offset ends.
pub spec fn after(code: [u8], offset: Int) -> Int {
  claim offset < result <= offset + 9 + 4 * table_size(code, offset)

  op = op_at(code, offset) else return offset + 1
  offset + 1 + op.operand.size + 4 * table_size(code, offset)
}

// How many targets a switch has, counting its default. Other instructions have no table.
pub spec fn table_size(code: [u8], offset: Int) -> Int {
  claim 0 <= result <= 65_536

  if op_at(code, offset) == :switch { operand_at(code, offset) + 1 } else { 0 }
}

// One of the targets in a switch's table.
pub spec fn target_at(code: [u8], offset: Int, place: Int) -> Int {
  code.le32(offset + 3 + 4 * place) else 0
}

// The instruction at this offset is a jump or a switch, and this is one of its targets.
pub spec fn has_target_at(code: [u8], offset: Int, target: Int) -> Bool {
  (op_at(code, offset) is some(:jump | :jump_if | :jump_unless)
      and operand_at(code, offset) == target)
    or any place in 0..table_size(code, offset) { target_at(code, offset, place) == target }
}

// Where the instruction with this many before it starts.
pub spec fn offset_of(code: [u8], position: Int) -> Int {
  claim result >= max(position, 0)

  if position <= 0 { 0 } else { after(code, offset_of(code, position - 1)) }
}

// An instruction starts here, so this isn't the inside of an operand.
pub spec fn is_start(code: [u8], offset: Int) -> Bool {
  offset < code.size and any position in 0..code.size { offset_of(code, position) == offset }
}

// The operand of the instruction at this offset. It's 0 if there's none, or if it's cut short.
pub spec fn operand_at(code: [u8], offset: Int) -> Int {
  op = op_at(code, offset) else return 0
  match op.operand {
    :nothing => 0
    :int8 => i8.wrap(code.get(offset + 1) else 0)
    :int32 => i32.wrap(code.le32(offset + 1) else 0)
    :int64 => Int.wrap(code.le64(offset + 1) else 0)
    :local | :entry_count => code.le16(offset + 1) else 0
    :target | :function => code.le32(offset + 1) else 0
  }
}

pub proof fn offsets_rise(code: [u8], earlier: Int, later: Int) {
  about offset_of(code, earlier), offset_of(code, later)

  require 0 <= earlier < later

  claim offset_of(code, earlier + 1) <= offset_of(code, later)
  claim offset_of(code, earlier) < offset_of(code, later)
}
