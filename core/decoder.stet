// The first pass, which reads a function's bytes into steps of one size and checks each operand.
import ./stack_code { StackFunction, StackOp }

// This limit keeps every register number, address and argument position of the output within
// 32 bits. A byte of input makes fewer than 64 of any of them.
pub const max_code_size = 1 << 26

// Says which function was refused, by its position in the module, and where in its code.
pub data BadCode { function: Int, offset: Int, problem: Problem }

pub table Problem     | message: Str {
  too_large           | "the code is longer than 64 MiB"
  too_many_parameters | "there are more parameters than locals"
  unknown_opcode      | "no instruction has this opcode"
  truncated           | "the code ends in the middle of this instruction"
  no_such_local       | "the function has no such local"
  no_such_function    | "the module has no such function"
  bad_target          | "the jump doesn't lead to the start of an instruction"
  stack_underflow     | "the stack has too few values for this instruction"
  depth_mismatch      | "two paths get here with different numbers of values on the stack"
  runs_off_end        | "a path runs past the end of the code"
}

pub BadCode is Shown {
  fn text(self) -> Text { "function {@function}, offset {@offset}: {@problem.message}" }
}

// One instruction. The operand of a push is its constant's register, and a jump's is a step. The
// second pass fills in how it's reached, and the depth of the stack before it.
pub data Step { op: StackOp, entry: Entry = :unreached, offset: u32, operand: u32, depth: u32 = 0 }

pub type Entry =
  | unreached
  | in_order  // Its only way in is from the step before, or from the caller.
  | by_jump   // Its only way in is one jump, from an earlier step.
  | join      // It has several ways in, or a jump leads back to it.

// Whether it's this instruction, and can be combined with the step before, as no jump leads to it.
pub fn Step.is_plain(self, op: StackOp) -> Bool { @op == op and @entry is :in_order }

// It holds one function at a time, and keeps its memory for the next.
pub type Decoder {
  pub steps: List<Step> = [],
  pub readonly constants: List<Int> = [],
  constant_registers: Map<Int, u32> = Map(),
  jumps: List<u32> = [],

  // The step at each offset. It's never cleared, so an entry counts only if its step agrees.
  step_at: List<u32> = [],
}

pub fn Decoder.new() -> Decoder { Decoder {} }

pub fn Decoder.decode(edit self, functions: [StackFunction], function: Size) fails BadCode {
  StackFunction { parameter_count, local_count, code } = functions[function]
  if code.size > max_code_size { fail BadCode { function, offset: 0, problem: :too_large } }
  if parameter_count > local_count {
    fail BadCode { function, offset: 0, problem: :too_many_parameters }
  }

  @steps.clear()
  @constants.clear()
  @constant_registers = Map()
  @jumps.clear()
  @step_at.grow_to(code.size, 0)

  var offset: Size = 0
  while offset < code.size {
    op = StackOp.all.get(code[offset])
      else fail BadCode { function, offset, problem: :unknown_opcode }

    next = offset + 1 + op.operand.size
    if next > code.size { fail BadCode { function, offset, problem: :truncated } }

    operand: u32 = match op.operand {
      :nothing => 0
      :int8 => @constant_register(i8.wrap(code[offset + 1]), local_count)
      :int32 => @constant_register(i32.wrap(code.load_le32(offset + 1)), local_count)
      :int64 => @constant_register(Int.wrap(code.load_le64(offset + 1)), local_count)
      :local => {
        local = code.load_le16(offset + 1)
        if local >= local_count { fail BadCode { function, offset, problem: :no_such_local } }
        local
      }
      :target => {
        @jumps.push(u32(@steps.size))
        code.load_le32(offset + 1)
      }
      :function => {
        callee = code.load_le32(offset + 1)
        if callee >= functions.size {
          fail BadCode { function, offset, problem: :no_such_function }
        }

        callee
      }
    }

    @step_at[offset] = u32(@steps.size)
    @steps.push(Step { op, offset: u32(offset), operand })
    offset = next
  }

  for index in @jumps {
    jump = @steps[index]
    @steps[index].operand = @find_step(jump.operand)
      else fail BadCode { function, offset: jump.offset, problem: :bad_target }
  }
}

// The constants' registers follow the locals', and equal constants share one.
fn Decoder.constant_register(edit self, number: Int, local_count: u16) -> u32 {
  unused = u32(local_count + @constants.size)
  register = @constant_registers.get_or_insert(number, unused)
  if register == unused { @constants.push(number) }
  register
}

fn Decoder.find_step(self, offset: u32) -> u32? {
  claim if result is some(index) { index < @steps.size and @steps[index].offset == offset }

  index = try @step_at.get(offset)
  if (try @steps.get(index)).offset == offset { index } else { none }
}
