import random
import ../core/assembler { assemble }

fn function_of(code: [u8], local_count: u16 = 300) -> StackFunction {
  StackFunction { parameter_count: 0, local_count, code }
}

fn is_accepted(code: [u8], local_count: u16 = 300) -> Bool {
  var scanner = Scanner()
  scanner.scan(function_of(code, local_count))
}

// One scanner serves every size, so something left over from a function would show in the next.
test "it finds the instructions that were written, and no others" (seed: u64) {
  var rng = random.new(seed), scanner = Scanner()
  for _ in 0..4 {
    var code = List<u8>(), offsets = List<u32>(), operands = List<u32>()
    for _ in 0..rng.below(200) {
      op = StackOp.all[rng.below(1 + rng.below(opcode_count))]
      operand = match op.operand {
        :nothing => 0
        :int8 => rng.between(-128, 127)
        :int32 => Int.wrap(rng.next()) >> 32
        :int64 => Int.wrap(rng.next())
        :local | :entry_count => rng.below(300)
        :target | :function => rng.below(1 << 32)
      }

      offsets.push(u32(code.size))
      operands.push(u32.wrap(operand))
      op.append_to(edit code, operand)
    }

    expect scanner.scan(function_of(code))
    count = scanner.step_count
    expect scanner.offsets[..count] == offsets and scanner.operands[..count] == operands
    expect scanner.opcodes[..count] == offsets.map(offset => code[offset])
    for offset in 0..code.size {
      expect scanner.step_at(u32(offset)) == offsets.find(u32(offset)).map(step => u32(step))
    }
  }
}

test "a bad instruction is found in any lane" {
  for before in 0..130 {
    start = assemble("neg; ".repeat(before))
    for bad in [36, 64, 74, 255] { expect not is_accepted(start + [u8(bad)]) }
    expect is_accepted(start + assemble("get 299")) and not is_accepted(start + assemble("set 300"))
    push = assemble("push64 -1")
    for size in 1..=push.size {
      expect is_accepted(start + push[..size]) == (size == push.size)
    }
  }
}

test "a local has to be below the count" {
  limits = [0, 1, 255, 256, 257, 512, 65_535]
  (local, count) = (each(limits), each(limits))
  expect is_accepted(assemble("get {local}"), u16(count)) == (local < count)
}
