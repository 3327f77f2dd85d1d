// The register machine's bytecode. A call has a frame of registers, which are its locals, then its
// constants, and then its temporaries.

// An instruction writes the register a, or jumps to the address a, and reads the registers b and
// c. It reads before it writes, and a field that it doesn't use is 0.
pub data Instruction { op: RegisterOp, a: u32, b: u32, c: u32 }

// Which of an instruction's fields it uses, and what for.
pub type Shape =
  | unary    // a = op b
  | binary   // a = b op c
  | store    // memory[b] = c
  | jump     // Go to a.
  | branch   // Go to a, depending on b.
  | compare  // Go to a, depending on how b compares with c.
  | call     // a = what function number b returns. `arguments_of` finds its arguments from c.
  | ret      // Return b.
  | trap
  | switch  // Go where `target_for` says for b. There are a entries, from `targets[c]` on.

// Each does what the stack instruction of the same name does, if there is one. jump_lt and the like
// are a comparison and a jump_if in one.
pub table RegisterOp | shape: Shape {
  move               | :unary
  add                | :binary
  sub                | :binary
  mul                | :binary
  div                | :binary
  rem                | :binary
  bit_and            | :binary
  bit_or             | :binary
  bit_xor            | :binary
  shl                | :binary
  shr                | :binary
  eq                 | :binary
  ne                 | :binary
  lt                 | :binary
  le                 | :binary
  gt                 | :binary
  ge                 | :binary
  neg                | :unary
  is_zero            | :unary
  load               | :unary
  store              | :store
  jump               | :jump
  jump_if            | :branch
  jump_unless        | :branch
  jump_eq            | :compare
  jump_ne            | :compare
  jump_lt            | :compare
  jump_le            | :compare
  jump_gt            | :compare
  jump_ge            | :compare
  call               | :call
  ret                | :ret
  trap               | :trap
  switch             | :switch
}

pub type ConditionalJump = RegisterOp where it.shape is :branch | :compare

// Returns the jump that's taken exactly when this one isn't.
pub fn opposite(jump: ConditionalJump) -> ConditionalJump {
  claim result.shape == jump.shape
  claim every b: Int, c: Int { is_taken(result, b, c) != is_taken(jump, b, c) }

  match jump {
    :jump_if => :jump_unless
    :jump_unless => :jump_if
    :jump_eq => :jump_ne
    :jump_ne => :jump_eq
    :jump_lt => :jump_ge
    :jump_le => :jump_gt
    :jump_gt => :jump_le
    :jump_ge => :jump_lt
    else => panic("the type allows no other")
  }
}

pub spec fn is_taken(op: RegisterOp, b: Int, c: Int) -> Bool {
  match op {
    :jump_if => b != 0
    :jump_unless => b == 0
    :jump_eq => b == c
    :jump_ne => b != c
    :jump_lt => b < c
    :jump_le => b <= c
    :jump_gt => b > c
    :jump_ge => b >= c
    else => op is :jump
  }
}

pub data RegisterFunction {
  parameter_count: u8,
  local_count: u16,

  // These are the contents of the registers after the locals, which no instruction writes.
  constants: List<Int>,

  // This counts the temporaries too. Each is written before it's read, so they needn't be cleared.
  register_count: u32,

  // An address is a position in this list, and a call starts at 0.
  instructions: List<Instruction>,

  // For each address, the offset of the stack instruction that it came from.
  offsets: List<u32>,

  // For each call, the number of its arguments and then their registers.
  arguments: List<u32>,

  // For each switch, the addresses of its entries and then that of its default.
  targets: List<u32> = [],
}

pub fn RegisterFunction.first_temporary(self) -> Int { @local_count + @constants.size }

// Returns the registers that one of this function's calls passes, first parameter first.
pub fn RegisterFunction.arguments_of(self, call: Instruction) -> [u32] {
  require call.op is :call and @has_arguments_for(call)
  claim result.size == @arguments[call.c]
  claim every place, register in result { register == @arguments[call.c + 1 + place] }

  @arguments[Int(call.c) + 1..][..@arguments[call.c]]
}

// This is true of each instruction that `translate` gave the function, and of any but a call.
pub fn RegisterFunction.has_arguments_for(self, instruction: Instruction) -> Bool {
  instruction.op is not :call
    or (@arguments.get(instruction.c) is some(count) and count < @arguments.size - instruction.c)
}

// Returns the addresses of one of this function's switches, with the default's last.
pub fn RegisterFunction.targets_of(self, switch: Instruction) -> [u32] {
  require switch.op is :switch and @has_targets_for(switch)
  claim result.size == switch.a + 1
  claim every place, address in result { address == @targets[switch.c + place] }

  @targets[switch.c..][..=switch.a]
}

// Returns the address that one of this function's switches goes to, when its b holds this value.
pub inline fn RegisterFunction.target_for(self, switch: Instruction, value: Int) -> u32 {
  require switch.op is :switch and @has_targets_for(switch)
  claim result == @targets[switch.c + if 0 <= value < switch.a { value } else { switch.a }]

  @targets_of(switch)[if 0 <= value < switch.a { value } else { switch.a }]
}

// This is true of each instruction that `translate` gave the function, and of any but a switch.
pub fn RegisterFunction.has_targets_for(self, instruction: Instruction) -> Bool {
  instruction.op is not :switch or Int(instruction.c) + instruction.a < @targets.size
}

// Returns a line for each instruction, with its address and its original offset.
pub fn RegisterFunction.listing(self) -> Text {
  require @offsets.size == @instructions.size
  require @instructions.all(instruction => @has_arguments_for(instruction))
  require @instructions.all(instruction => @has_targets_for(instruction))

  var lines = ""
  for address, instruction in @instructions {
    text = @describe(instruction)
    lines.add("{"{address}".pad_start(4)}  {text.pad_end(24)}  @{@offsets[address]}\n")
  }

  lines
}

// Locals are shown as l0, l1 and so on, temporaries as t0, t1, and constants as #5.
pub fn RegisterFunction.describe(self, instruction: Instruction) -> Text {
  require @has_arguments_for(instruction) and @has_targets_for(instruction)

  Instruction { op, a, b, c } = instruction
  match op.shape {
    :unary => "{@name_of(a)} = {op.name} {@name_of(b)}"
    :binary => "{@name_of(a)} = {op.name} {@name_of(b)} {@name_of(c)}"
    :store => "store {@name_of(b)} {@name_of(c)}"
    :jump => "jump -> {a}"
    :branch => "{op.name} {@name_of(b)} -> {a}"
    :compare => "{op.name} {@name_of(b)} {@name_of(c)} -> {a}"
    :call => {
      passed = @arguments_of(instruction).map(register => @name_of(register))
      "{@name_of(a)} = call {b}({passed.join(" ")})"
    }
    :ret => "ret {@name_of(b)}"
    :trap => "trap"
    :switch => {
      targets = @targets_of(instruction)
      entries = targets[..a].map(address => "{address} ")
      "switch {@name_of(b)} -> {entries.join("")}else {targets[a]}"
    }
  }
}

fn RegisterFunction.name_of(self, register: u32) -> Text {
  if register < @local_count { return "l{register}" }
  if register >= @first_temporary() { return "t{register - @first_temporary()}" }
  "#{@constants[register - @local_count]}"
}
