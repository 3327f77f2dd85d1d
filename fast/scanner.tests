import random
import ../bench/application { compile_module }
import ../bench/functions { function_of, function_with }
import ../core/assembler { assemble }
import ../tests/programs { damage }

const many_locals = 300

fn is_accepted(code: [u8], local_count: u16 = many_locals) -> Bool {
  var scanner = Scanner()
  scanner.scan_by_rows(function_with(code, 0, local_count))
}

// One scanner serves every size, so something left over from a function would show in the next.
test "it finds the instructions that were written, and no others" (seed: u64) {
  var rng = random.new(seed), scanner = Scanner()
  for _ in 0..4 {
    var code = List<u8>(), offsets = List<u32>(), operands = List<u32>()
    for _ in 0..rng.below(200) {
      op = StackOp.all[rng.below(1 + rng.below(fixed_size_opcodes))]
      operand = match op.operand {
        :nothing => 0
        :int8 => rng.between(-128, 127)
        :int32 => Int.wrap(rng.next()) >> 32
        :int64 => Int.wrap(rng.next())
        :local | :entry_count => rng.below(many_locals)
        :target | :function => rng.below(1 << 32)
      }

      offsets.push(u32(code.size))
      operands.push(u32.wrap(operand))
      op.append_to(edit code, operand)
    }

    expect scanner.scan_by_rows(function_with(code, 0, many_locals))
    count = scanner.step_count
    expect scanner.offsets[..count] == offsets and scanner.operands[..count] == operands
    expect scanner.opcodes[..count] == offsets.map(offset => code[offset])
    for offset in 0..code.size {
      expect scanner.step_at(u32(offset)) == offsets.find(u32(offset)).map(step => u32(step))
    }
  }
}

test "an instruction at a time, it finds the same" (seed: u32) {
  var rng = random.new(seed), by_rows = Scanner(), by_steps = Scanner()
  for function in compile_module(seed, 3, 0) {
    var changed = copy function
    if rng.below(2) == 0 { damage(edit rng, edit changed) }
    if not by_rows.scan_by_rows(changed) {
      expect not by_steps.scan_by_steps(changed) or changed.code.has(opcode(:switch))
      continue
    }

    expect by_steps.scan_by_steps(changed) and by_steps.step_count == by_rows.step_count
    end = by_rows.step_count + 1
    expect by_steps.opcodes[..end] == by_rows.opcodes[..end]
    expect by_steps.operands[..end] == by_rows.operands[..end]
    for offset in 0..=changed.code.size {
      expect by_steps.step_at(u32(offset)) == by_rows.step_at(u32(offset))
    }
  }
}

test "it steps over a table of any size, wherever in a block that starts" {
  var scanner = Scanner()
  count = each(0, 1, 14, 15, 16, 50)
  for before in 0..70 {
    code = assemble("a:; {"neg; ".repeat(before)}switch {"a ".repeat(count)}end; trap; end:")
    expect scanner.scan_by_steps(function_with(code))
    expect scanner.find_arms(before, proof_only(code))
      == List.filled(count, u32(0)) + [u32(before + 2)]
    for offset in before + 1..code.size - 1 { expect scanner.step_at(u32(offset)) is none }
    expect scanner.step_at(u32(code.size - 1)) == u32(before + 1)
    expect not scanner.scan_by_steps(function_with(code[..code.size - 2]))
  }
}

test "a bad instruction is found in any lane" {
  for before in 0..130 {
    start = assemble("neg; ".repeat(before))
    for bad in [36, 37, 64, 74, 255] { expect not is_accepted(start + [u8(bad)]) }
    expect is_accepted(start + assemble("get 299")) and not is_accepted(start + assemble("set 300"))
    push = assemble("push64 -1")
    for size in 1..=push.size {
      expect is_accepted(start + push[..size]) == (size == push.size)
    }
  }
}

test "a local has to be below the count" {
  limits = [0, 1, 255, 256, 257, 512, 65_535]
  (local, count) = (each(limits), each(limits))
  expect is_accepted(assemble("get {local}"), u16(count)) == (local < count)
}

test "it says whether the latest function has a switch, and isn't misled by an operand" {
  var scanner = Scanner()
  expect scanner.scan(function_of("a:; get 0; switch a")) and scanner.has_switches
  expect scanner.scan(function_of("push 36; ret")) and not scanner.has_switches
  expect not scanner.scan(function_with([200])) and not scanner.has_switches
}
