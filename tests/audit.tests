// Checks a translation against the rules in NOTES.md. It reads the stack code for itself, and takes
// nothing from the translator but its output.
import regcode { RegisterFunction, StackFunction }
import ../bench/functions { function_of }
import ./copies { audit_copies }
import ./faults { first_fault }
import ./paths { Ways, comparison_before, greatest_depth, is_absorbed, op_at, ways_in }
import ./runs { Subject, audit_run, sources }

// Runs the last function on both machines, once for each list of arguments.
pub fn audit(original: [StackFunction], runs: [List<Int>]) {
  translated = regcode.translate(original)
  ways = original.map(function => ways_in(function.code))
  for index, function in original {
    audit_work(function.code, translated[index], ways[index])
    audit_copies(original, index, translated[index], ways[index])
    audit_targets(translated[index])
    audit_frame(translated[index], greatest_depth(original, function.code, ways[index]))
    expect first_unwritten_read(translated[index]) is none
  }

  for arguments in runs { audit_run(Subject { original, translated, ways }, arguments) }
}

// A module is either refused for its first fault, or audited. Returns whether it's valid.
pub fn audit_or_refusal(functions: [StackFunction], runs: [List<Int>]) -> Bool {
  if first_fault(functions) is some(fault) {
    expect regcode.translate(functions) fails (fault)
    return false
  }

  audit(functions, runs)
  true
}

// Each instruction that does work is there exactly once.
fn audit_work(code: [u8], output: RegisterFunction, ways: Ways) {
  var working = List<Int>()
  for address, instruction in output.instructions {
    if instruction.op is :move { continue }
    offset = Int(output.offsets[address])
    expect ways.has(offset)
    expect instruction.op.name == op_at(code, offset).name
      or comparison_before(code, ways, offset) is not none

    working.push(offset)
  }

  expect working == ways.keys().filter(offset => not is_absorbed(code, ways, offset)).sorted()
}

// No target is left at a plain jump, unless that jump leads to itself.
fn audit_targets(output: RegisterFunction) {
  jumps =
    output.instructions.filter(instruction => instruction.op.shape is :jump | :branch | :compare)
  for target in jumps.map(jump => jump.a) + output.targets {
    expect output.instructions[target].op is not :jump or output.instructions[target].a == target
  }
}

// Each call pays for the frame. A slot of the stack needs a temporary, and at most one spare.
fn audit_frame(output: RegisterFunction, deepest: Int) {
  expect output.register_count - output.first_temporary() <= 2 * deepest
  expect Set.of(output.constants).size == output.constants.size
}

// Returns an address that reads a temporary which some path there hasn't written. It takes every
// branch both ways, so it also sees the paths that no run takes.
fn first_unwritten_read(output: RegisterFunction) -> Int? {
  var written = Map<Int, List<u32>>(), waiting: List<(Int, List<u32>)> = [(0, [])]
  while waiting.pop() is some((address, arriving)) {
    var known = arriving.filter(register => written.get(address)?.has(register) else true)
    if written.get(address)?.size == known.size { continue }
    written[address] = copy known

    instruction = output.instructions[address]
    for register in sources(output, instruction) {
      if register >= output.first_temporary() and not known.has(register) { return address }
    }

    shape = instruction.op.shape
    if shape is :unary | :binary | :call and not known.has(instruction.a) {
      known.push(instruction.a)
    }

    if shape is :jump | :branch | :compare { waiting.push((instruction.a, copy known)) }
    if shape is :switch {
      for target in output.targets_of(instruction) { waiting.push((target, copy known)) }
    } else if shape is not (:jump | :ret | :trap) {
      waiting.push((address + 1, known))
    }
  }

  none
}

test "the audit sees a temporary that only one path writes" {
  function = function_of("get 0; jump_if a; push 1; jump b; a:; push 2; b:; ret")
  var output = copy regcode.translate([function])[0]
  expect first_unwritten_read(output) is none

  // Each arm has a move to the temporary that's returned.
  output.instructions[each(1, 3)].a = 0
  expect first_unwritten_read(output) == 4
}
