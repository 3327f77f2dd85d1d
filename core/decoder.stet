// The first pass, which reads a function's bytes into steps of one size and checks each operand.
part proofs/decoder

import ../rules/bytecode {
  after, has_target_at, is_start, offset_of, op_at, operand_at, table_size, target_at,
}
import ../rules/faults { has_fault, misreading }
import ./stack_code { Operand, StackFunction, StackOp, target_position }

// This limit keeps every register number, address and argument position of the output within
// 32 bits. A byte of input makes fewer than 64 of any of them.
pub const max_code_size = 1 << 26

// Says which function was refused, by its position in the module, and where in its code.
pub data BadCode { function: Int, offset: Int, problem: Problem }

pub table Problem     | message: Str {
  too_large           | "the code is longer than 64 MiB"
  too_many_parameters | "there are more parameters than locals"
  unknown_opcode      | "no instruction has this opcode"
  truncated           | "the code ends in the middle of this instruction"
  no_such_local       | "the function has no such local"
  no_such_function    | "the module has no such function"
  bad_target          | "the jump doesn't lead to the start of an instruction"
  stack_underflow     | "the stack has too few values for this instruction"
  depth_mismatch      | "two paths get here with different numbers of values on the stack"
  runs_off_end        | "a path runs past the end of the code"
}

pub BadCode is Shown {
  fn text(self) -> Text { "function {@function}, offset {@offset}: {@problem.message}" }
}

// One instruction. The operand of a push is its constant's register. A jump's is a step, or the
// number of steps if it leads to the end of the code. A switch's is its number of entries. The
// second pass fills in how it's reached, and the depth of the stack before it.
pub data Step { op: StackOp, entry: Entry = :unreached, offset: u32, operand: u32, depth: u32 = 0 }

pub type Entry =
  | unreached
  | in_order  // Its only way in is from the step before, or from the caller.
  | by_jump   // Its only way in is one jump or switch, from an earlier step.
  | join      // It has several ways in, or a jump or switch leads back to it.

// Whether it's this instruction, and can be combined with the step before, as no jump leads to it.
pub fn Step.is_plain(self, op: StackOp) -> Bool { @op == op and @entry is :in_order }

const operand_kinds = Operand.all.size

// An opcode's row of StackOp, in the form that the hot loop needs.
data Format {
  op: StackOp,
  kind: Operand,
  size: u8,
  is_push: Bool,
  is_jump_or_switch: Bool,
  mask: u32,
}

const formats: List<Format> = StackOp.all.map(op => Format {
  op,
  kind: op.operand,
  size: u8(1 + op.operand.size),
  is_push: op.operand is :int8 | :int32 | :int64,
  is_jump_or_switch: op.operand is :target | :entry_count,
  mask: u32((1 << (8 * min(op.operand.size, 4))) - 1),
})

// It holds one function at a time, and keeps its memory for the next.
pub type Decoder {
  pub steps: List<Step> = [],
  pub readonly constants: List<Int> = [],

  // The code and eight more bytes, so that a word can be read after any opcode.
  padded: List<u8> = [],

  // The steps that push a constant, and those that jump or switch. Only the start of each list is
  // in use.
  pushes: List<u32> = [],
  jumps: List<u32> = [],

  // The step at each offset, and the position of each constant that fits in a byte. These are never
  // cleared, so an entry counts only if what it points to agrees.
  pub readonly step_at: List<u32> = [],
  small_constants: [u32; 256] = [0; 256],
  large_constants: Map<Int, u32> = Map(),
}

pub fn Decoder.new() -> Decoder { Decoder {} }

pub fn Decoder.decode(edit self, functions: [StackFunction], function: Size) fails BadCode {
  require function < functions.size
  claim never panics
  claim terminates
  claim if succeeds {
    is_decoded(functions, functions[function], @steps, @constants)
  }

  claim if succeeds { finds_arms(@step_at, functions[function].code, @steps) }
  claim if succeeds {
    every step in @steps { step.entry is :unreached }
  }

  claim if fails refusal {
    refusal.function == function
      and has_fault(functions, functions[function], refusal.offset, refusal.problem)
  }

  StackFunction { parameter_count, local_count, code } = functions[function]
  if code.size > max_code_size { fail BadCode { function, offset: 0, problem: :too_large } }
  if parameter_count > local_count {
    fail BadCode { function, offset: 0, problem: :too_many_parameters }
  }

  @start(code)
  (push_count, jump_count) = @read_steps(functions, function)
  spec read = @steps

  // The constants' registers follow the locals'.
  for index in 0..push_count {
    invariant keeps_places(read, @steps) and @constants.size <= index
    invariant @large_constants.size <= index
    invariant every place in 0..index {
      has_register(functions[function], @steps[@pushes[place]], @constants)
    }

    invariant every at, step in @steps { is_push(step.op) or step.operand == read[at].operand }

    step = @steps[@pushes[index]]
    position = @find_or_add_constant(constant_at(@padded, step, proof_only(code)))
    @steps[@pushes[index]].operand = local_count + position
  }

  spec with_registers = @steps
  for place, index in @jumps[..jump_count] {
    invariant keeps_places(read, @steps)
    invariant every done in 0..place { has_resolved_jump(code, @steps[@jumps[done]], @steps.size) }
    invariant every done in 0..place {
      step = read[@jumps[done]]
      step.op is not :switch
        or (has_arms(code, step.offset, @steps.size)
          and finds_arms_at(@step_at, code, step.offset, step.operand))
    }

    invariant every left in place..jump_count {
      @steps[@jumps[left]].operand == read[@jumps[left]].operand
    }

    invariant every at, step in @steps {
      is_jump(step.op) or step.operand == with_registers[at].operand
    }

    jump = @steps[index]
    refusal = BadCode { function, offset: jump.offset, problem: :bad_target }
    if jump.op is :switch {
      if not @has_good_table(code, jump) { fail refusal }
    } else {
      @steps[index].operand = @find_target(jump.operand, code) else fail refusal
    }
  }
}

fn Decoder.has_good_table(self, code: [u8], switch: Step) -> Bool {
  proved require @can_find_targets(code) and after(code, switch.offset) <= code.size
  proved require op_at(code, switch.offset) == :switch
    and switch.operand == operand_at(code, switch.offset)
  claim never panics
  claim if result {
    has_arms(code, switch.offset, @steps.size)
      and finds_arms_at(@step_at, code, switch.offset, switch.operand)
  } else {
    any target: u32 {
      has_target_at(code, switch.offset, target)
        and not is_start(code, target)
        and target != code.size
    }
  }

  spec arms = arms_at(code, switch.offset)
  for place in 0..Int(switch.operand) + 1 {
    invariant every done in 0..place {
      target = target_at(code, switch.offset, done)
      0 <= arms[done] <= @steps.size and offset_of(code, arms[done]) == target
    }

    target = code.load_le32(target_position(switch.offset, place))
    arm = @find_target(target, code) else return false
    proof arm_is_found(code, switch.offset, place, arm)
  }

  true
}

// Returns a switch's *arms*, which are the steps that its entries and its default lead to.
pub fn arms_of(switch: Step, code: [u8], step_at: [u32]) -> List<u32> {
  proved require finds_arms_at(step_at, code, switch.offset, switch.operand)
  claim never panics
  claim result == arms_at(code, switch.offset) and result.size == switch.operand + 1

  List.filled_by(Int(switch.operand) + 1, place => {
    step_at[code.load_le32(target_position(switch.offset, place))]
  })
}

inline fn constant_at(padded: [u8], push: Step, code: ProofOnly<[u8]>) -> Int {
  proved require is_padded(padded, code)
    and is_push(push.op)
    and op_at(code, push.offset) == push.op
  proved require push.offset + push.op.operand.size < code.size
  claim result == operand_at(code, push.offset)

  unused_bits = 64 - 8 * push.op.operand.size
  Int.wrap(padded.load_le64(push.offset + 1) <<% unused_bits) >> unused_bits
}

fn Decoder.start(edit self, code: [u8]) {
  proved require code.size <= max_code_size
  claim @steps.is_empty() and @constants.is_empty() and @large_constants.is_empty()
  claim is_padded(@padded, code) and @step_at.size > code.size
  claim @pushes.size > code.size / 2 and @jumps.size > code.size / 5

  @steps.clear()
  @constants.clear()
  @padded.clear()
  @padded.extend(code)
  @padded.put_le64(0)
  @step_at.grow_to(code.size + 1, 0)

  // A push takes at least two bytes, and a jump or a switch five.
  @pushes.grow_to(code.size / 2 + 1, 0)
  @jumps.grow_to(code.size / 5 + 1, 0)

  // Clearing would cost each later function as much as the one with the most constants.
  if not @large_constants.is_empty() { @large_constants = Map() }
}

// Returns how many pushes there are, and how many jumps and switches. The next opcode is hard to
// predict, so this loop treats them all alike, and only branches on a switch and on bad code.
fn Decoder.read_steps(edit self, functions: [StackFunction], function: Size) -> (Size, Size)
    fails BadCode {
  spec bytes = functions[function].code
  require function < functions.size
  proved require bytes.size <= max_code_size and is_padded(@padded, bytes) and @steps.is_empty()
  proved require @step_at.size > bytes.size
  proved require @pushes.size > bytes.size / 2 and @jumps.size > bytes.size / 5
  claim never panics
  claim if succeeds {
    are_read(functions, functions[function], @steps)
      and offset_of(bytes, @steps.size) == bytes.size
      and finds_steps(@step_at, bytes, @steps.size + 1)
      and lists_all(@pushes, result.0, @steps, false)
      and lists_all(@jumps, result.1, @steps, true)
  }

  claim if fails refusal {
    refusal.function == function
      and has_fault(functions, functions[function], refusal.offset, refusal.problem)
  }

  size = functions[function].code.size

  // An operand has to be below the limit for its kind. Most kinds have one that's out of reach.
  var limits = [1 << 32; operand_kinds]
  limits[Int(Operand.local)] = functions[function].local_count
  limits[Int(Operand.function)] = functions.size

  code = @padded[..]
  edit step_at = @step_at[..=size]
  edit pushes = @pushes[..]
  edit jumps = @jumps[..]
  var steps = @steps.take(), offset: Size = 0, push_count: Size = 0, jump_count: Size = 0
  while offset < size {
    invariant offset <= size and offset == offset_of(bytes, steps.size)
    invariant 2 * push_count <= offset and 5 * jump_count <= offset
    invariant are_read(functions, functions[function], steps)
    invariant finds_steps(step_at, bytes, steps.size)
    invariant lists_all(pushes, push_count, steps, false)
    invariant lists_all(jumps, jump_count, steps, true)

    format = formats.get(code[offset])
      else fail BadCode { function, offset, problem: :unknown_opcode }

    if offset + format.size > size { fail BadCode { function, offset, problem: :truncated } }
    operand = code.load_le32(offset + 1) & format.mask
    if operand >= limits[Int(format.kind)] {
      problem: Problem = if format.kind is :local { :no_such_local } else { :no_such_function }
      fail BadCode { function, offset, problem }
    }

    index = u32(steps.size)
    step_at[offset] = index
    pushes[push_count] = index
    push_count += Int(format.is_push)
    jumps[jump_count] = index
    jump_count += Int(format.is_jump_or_switch)
    steps.push(Step { op: format.op, offset: u32(offset), operand })
    if format.op is :switch {
      end = target_position(offset, Int(operand) + 1)
      if end > size { fail BadCode { function, offset, problem: :truncated } }
      offset = end
    } else {
      offset += format.size
    }
  }

  step_at[size] = u32(steps.size)
  @steps = steps
  (push_count, jump_count)
}

fn Decoder.find_or_add_constant(edit self, number: Int) -> u32 {
  proved require @constants.size < max_code_size and @large_constants.size < max_code_size
  claim @constants.get(result) == number
  claim @constants == old @constants or @constants == old @constants + [number]
  claim @large_constants.size <= old @large_constants.size + 1

  unused = u32(@constants.size)
  edit position = if -128 <= number < 128 {
    @small_constants[number + 128]
  } else {
    @large_constants.get_or_insert(number, unused)
  }

  if @constants.get(position) != number {
    position = unused
    @constants.push(number)
  }

  position
}

// A jump to the end is only bad if a path reaches it, which the second pass finds out.
inline fn Decoder.find_target(self, offset: u32, code: [u8]) -> u32? {
  proved require @can_find_targets(code)
  claim never panics
  claim if result is some(index) {
    index <= @steps.size and offset_of(code, index) == offset
  } else {
    offset != code.size and not is_start(code, offset)
  }

  if offset == code.size { u32(@steps.size) } else { @find_step(offset) }
}

fn Decoder.find_step(self, offset: u32) -> u32? {
  claim if result is some(index) { index < @steps.size and @steps[index].offset == offset }

  index = try @step_at.get(offset)
  if (try @steps.get(index)).offset == offset { index } else { none }
}
