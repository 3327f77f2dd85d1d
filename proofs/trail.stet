// A *trail* is the evidence that a translation is right. It lists *points*, each of which pairs a
// step of the stack code with an address of the register code, and says which register has each
// value on the stack there. Each translator proves that it leaves a trail, and simulation.stet
// proves what follows from one.
import ../core/decoder { Step, arms_at, is_jump, is_label }
import ../core/flow { pops_of }
import ../core/register_code { Instruction }
import ../core/stack_code { StackFunction, StackOp }
import ../rules/machines { counterpart, source_at, source_count }
import ../rules/output { combination }

// The function that's being translated.
pub spec data Setting {
  functions: List<StackFunction>,
  code: List<u8>,
  steps: List<Step>,
  local_count: Int,
  first_temporary: Int,
}

// The output so far. A jump's address and the targets aren't final, and `spare` may stand for a
// register that has no number yet.
pub spec data Draft {
  instructions: List<Instruction>,
  offsets: List<u32>,
  arguments: List<u32>,
  targets: List<u32> = [],
  register_count: Int,
  spare: Int = -1,
}

// A point isn't live if the step before it doesn't fall through. It still has the stack that a jump
// or a switch takes along.
pub spec data Point {
  step: Int,
  address: Int,
  slots: List<Int>,
  is_live: Bool = true,
  has_jumped: Bool = false,
}

pub spec fn is_trail(setting: Setting, draft: Draft, trail: [Point]) -> Bool {
  opaque

  trail.first() == Point { step: 0, address: 0, slots: [] }
    and every place in 1..trail.size { follows(setting, draft, trail[place - 1], trail[place]) }
}

pub spec fn follows(setting: Setting, draft: Draft, from: Point, to: Point) -> Bool {
  if not from.is_live {
    return from.step <= to.step <= setting.steps.size
      and to == Point { step: to.step, address: from.address, slots: to.slots }
  }

  if to.step == from.step {
    return to.is_live and not to.has_jumped and settles(setting, draft, from, to)
  }

  last = setting.steps.get(to.step - 1) else return false
  to.is_live == last.op.falls_through
    and to.has_jumped == is_jump(last.op)
    and (absorbs(setting, from, to) or performs(setting, draft, from, to))
}

// Nothing comes between the points but any copies on the way into a label.
pub spec fn settles(setting: Setting, draft: Draft, from: Point, to: Point) -> Bool {
  opaque

  is_span(draft, from.address, to.address)
    and (from.address == to.address or is_label(setting.code, setting.steps, from.step))
    and to.slots.size == from.slots.size
    and (every address in from.address..to.address {
      is_copy(setting, draft, draft.instructions[address])
        and setting.steps.get(from.step - 1)?.offset == draft.offsets[address]
    })
    and carries(draft, from, to, to.address, to.slots.size)
}

// One step comes between the points, and it needs no instruction.
pub spec fn absorbs(setting: Setting, from: Point, to: Point) -> Bool {
  opaque

  Step { op, operand, .. } = setting.steps.get(from.step) else return false
  depth = from.slots.size
  to.step == from.step + 1
    and to.address == from.address
    and (counterpart(op) is none or (op is :set and from.slots.last() == operand))
    and depth >= op.pops
    and to.slots.size == depth - op.pops + op.pushes
    and every slot, register in to.slots {
      register == (from.slots.get(shuffled_from(op, depth, slot)) else operand)
    }
}

// Where a slot's value was before a shuffle, on a stack that had this depth.
pub spec fn shuffled_from(op: StackOp, depth: Int, slot: Int) -> Int {
  if slot < depth - op.pops { return slot }
  match op {
    :dup => depth - 1
    :over => if slot == depth { depth - 2 } else { slot }
    :swap | :rot => if slot == depth - 1 { depth - op.pops } else { slot + 1 }
    else => slot
  }
}

// One step comes between the points, or a comparison and its branch. They become some copies and
// then one instruction.
pub spec fn performs(setting: Setting, draft: Draft, from: Point, to: Point) -> Bool {
  opaque

  first = setting.steps.get(from.step) else return false
  last = setting.steps.get(to.step - 1) else return false
  end = to.address - 1
  if not (from.address <= end and is_span(draft, from.address, to.address)) { return false }

  work = draft.instructions[end]
  pops = pops_of(setting.functions, first)
  kept = from.slots.size - pops
  is_alone = to.step == from.step + 1 and counterpart(first.op) == work.op
  is_combined = to.step == from.step + 2 and combination(first.op, last.op) == work.op
  (is_alone or is_combined)
    and draft.offsets[end] == last.offset
    and is_well_formed(draft, work, first.operand, pops)
    and kept >= 0
    and to.slots.size == kept + last.op.pushes
    and (every address in from.address..end {
      is_copy(setting, draft, draft.instructions[address])
        and has_reason(
          setting.steps,
          to.step - 1,
          draft.instructions[address],
          draft.offsets[address],
        )
    })
    and carries(draft, from, to, end, kept)
    and (every place in 0..pops {
      register = source_at(work, draft.arguments, place)
      is_register(draft, register)
        and origin(draft.instructions[from.address..end], register) == from.slots[kept + place]
    })
    and (work.op.shape is not (:unary | :binary | :call)
      or writes_safely(setting, draft, to, work.a))
}

// The instruction has its operands, and 0 in the fields that it doesn't use.
pub spec fn is_well_formed(draft: Draft, work: Instruction, operand: Int, pops: Int) -> Bool {
  source_count(work, draft.arguments) == pops
    and (work.op.shape is not (:store | :ret | :trap) or work.a == 0)
    and if work.op is :call {
      work.b == operand and work.c + pops < draft.arguments.size
    } else if work.op is :switch {
      work.a == operand
    } else {
      (pops >= 1 or work.b == 0) and (pops == 2 or work.c == 0)
    }
}

// No value that stays on the stack is overwritten, and a local is only written for its `set`.
pub spec fn writes_safely(setting: Setting, draft: Draft, to: Point, register: Int) -> Bool {
  step = setting.steps.get(to.step - 1) else return false
  kept = to.slots.size - step.op.pushes
  is_register(draft, register)
    and (every slot, other in to.slots { (other == register) == (slot == kept) })
    and if step.op is :set {
      register == step.operand
    } else {
      register >= setting.first_temporary or is_about_to_set(setting.steps, to.step, register)
    }
}

// The next thing that happens is "set" or "dup; set" of this local, so its value isn't needed.
pub spec fn is_about_to_set(steps: [Step], index: Int, local: Int) -> Bool {
  next_set(steps, index) is some(set) and set.operand == local
}

pub spec fn next_set(steps: [Step], index: Int) -> Step? {
  next = try steps.get(index)
  set = if next.op is :dup { try steps.get(index + 1) } else { next }
  if set.op is :set { set } else { none }
}

// A copy before a step's own instruction is for its jump or switch, or saves the local that it
// overwrites.
pub spec fn has_reason(steps: [Step], index: Int, move: Instruction, offset: Int) -> Bool {
  step = steps.get(index) else return false
  if is_jump(step.op) or step.op is :switch { return offset == step.offset }
  set = next_set(steps, if step.op is :set { index } else { index + 1 }) else return false
  offset == set.offset and move.b == set.operand
}

pub spec fn is_span(draft: Draft, start: Int, end: Int) -> Bool {
  0 <= start <= end <= draft.instructions.size and end <= draft.offsets.size
}

pub spec fn is_register(draft: Draft, register: Int) -> Bool {
  0 <= register and (register < draft.register_count or register == draft.spare)
}

pub spec fn is_copy(setting: Setting, draft: Draft, instruction: Instruction) -> Bool {
  Instruction { op, a, b, c } = instruction
  op is :move
    and a >= setting.first_temporary
    and is_register(draft, a)
    and is_register(draft, b)
    and c == 0
}

// After the copies up to `end`, the lowest slots have the values that they had.
pub spec fn carries(draft: Draft, from: Point, to: Point, end: Int, count: Int) -> Bool {
  0 <= from.address <= end <= draft.instructions.size
    and count <= min(from.slots.size, to.slots.size)
    and every slot in 0..count {
      is_register(draft, to.slots[slot])
        and origin(draft.instructions[from.address..end], to.slots[slot]) == from.slots[slot]
    }
}

// The register that had, before some copies, the value that this one has after them.
pub spec fn origin(copies: [Instruction], register: Int) -> Int {
  last = copies.last() else return register
  origin(copies[..copies.size - 1], if last.a == register { last.b } else { register })
}

// The trail ends with the code, and each jump or switch leads to points that have the stack it
// takes along.
pub spec fn is_complete(setting: Setting, draft: Draft, trail: [Point]) -> Bool {
  is_trail(setting, draft, trail)
    and trail.last() is some(last)
    and not last.is_live
    and last.address == draft.instructions.size == draft.offsets.size
    and (every point in trail { not point.has_jumped or lands(setting, draft, trail, point) })
    and switches_land(setting, draft, trail)
}

pub spec fn has_switched(setting: Setting, point: Point) -> Bool {
  not point.is_live and setting.steps.get(point.step - 1) is some(step) and step.op is :switch
}

pub spec fn switches_land(setting: Setting, draft: Draft, trail: [Point]) -> Bool {
  opaque

  every point in trail {
    not has_switched(setting, point) or every place in 0..arms_before(setting, point).size {
      any target in trail { is_arm_landing(setting, draft, point, place, target) }
    }
  }
}

// The arms of the switch that a point follows.
pub spec fn arms_before(setting: Setting, point: Point) -> List<Int> {
  arms_at(setting.code, setting.steps.get(point.step - 1)?.offset else 0)
}

pub spec fn is_arm_landing(
  setting: Setting,
  draft: Draft,
  switched: Point,
  place: Int,
  target: Point,
) -> Bool {
  switch = draft.instructions.get(switched.address - 1) else return false
  address = draft.targets.get(switch.c + place) else return false
  target.is_live
    and arms_before(setting, switched).get(place) == target.step
    and target.address == address
    and target.slots == switched.slots
}

pub spec fn lands(setting: Setting, draft: Draft, trail: [Point], jumped: Point) -> Bool {
  any target in trail { is_landing(setting, draft, jumped, target) }
}

pub spec fn is_landing(setting: Setting, draft: Draft, jumped: Point, target: Point) -> Bool {
  step = setting.steps.get(jumped.step - 1) else return false
  jump = draft.instructions.get(jumped.address - 1) else return false
  target.is_live
    and target.step == step.operand
    and target.address == jump.a
    and target.slots == jumped.slots
}

// The point that a step, or a comparison and its branch, leads to.
pub spec fn point_after(setting: Setting, step: Int, address: Int, slots: [Int]) -> Point {
  last = setting.steps.get(step - 1) else return Point { step, address, slots }
  Point { step, address, slots, is_live: last.op.falls_through, has_jumped: is_jump(last.op) }
}

// More has been added, and nothing has changed.
pub spec fn adds_to(before: Draft, now: Draft) -> Bool {
  adds_to_all_but_instructions(before, now) and every address, instruction in before.instructions {
    now.instructions[address] == instruction
  }
}

// Only the jumps' addresses have changed.
pub spec fn links(before: Draft, now: Draft) -> Bool {
  adds_to_all_but_instructions(before, now) and every address, instruction in before.instructions {
    linked = now.instructions[address]
    linked == instruction
      or (instruction.op.shape is :jump | :branch | :compare
        and linked == Instruction { ..instruction, a: linked.a })
  }
}

spec fn adds_to_all_but_instructions(before: Draft, now: Draft) -> Bool {
  (before.spare < 0 or now.spare == before.spare)
    and now.register_count >= before.register_count
    and now.instructions.size >= before.instructions.size
    and now.offsets.size >= before.offsets.size
    and now.arguments.size >= before.arguments.size
    and (every address, offset in before.offsets { now.offsets[address] == offset })
    and every position, register in before.arguments { now.arguments[position] == register }
}

pub proof fn trail_starts(setting: Setting, draft: Draft) {
  claim is_trail(setting, draft, [Point { step: 0, address: 0, slots: [] }])
}

pub proof fn trail_goes_on(
  setting: Setting,
  before: Draft,
  now: Draft,
  trail: [Point],
  point: Point,
) {
  require is_trail(setting, before, trail), adds_to(before, now)
  require trail.last() is some(last) and follows(setting, now, last, point)
  claim is_trail(setting, now, trail + [point])

  trail_stays(setting, before, now, trail)
}

pub proof fn trail_stays(setting: Setting, before: Draft, now: Draft, trail: [Point]) {
  require is_trail(setting, before, trail), links(before, now)
  claim is_trail(setting, now, trail)

  prove every place in 1..trail.size { follows(setting, now, trail[place - 1], trail[place]) } by {
    (from, to) = (trail[place - 1], trail[place])
    if settles(setting, before, from, to) { settling_stays(setting, before, now, from, to) }
    if performs(setting, before, from, to) { performing_stays(setting, before, now, from, to) }
  }
}

proof fn settling_stays(setting: Setting, before: Draft, now: Draft, from: Point, to: Point) {
  require settles(setting, before, from, to), links(before, now)
  claim settles(setting, now, from, to)
}

proof fn performing_stays(setting: Setting, before: Draft, now: Draft, from: Point, to: Point) {
  require performs(setting, before, from, to), links(before, now)
  claim performs(setting, now, from, to)
}

pub spec fn bytes_before(steps: [Step], index: Int) -> Int {
  step = steps.get(index - 1) else return 0
  step.offset
    + 1
    + step.op.operand.size
    + if step.op is :switch { 4 * (step.operand + 1) } else { 0 }
}

pub spec data Trail { points: List<Point> }

pub spec fn has_trail(setting: Setting, draft: Draft) -> Bool {
  opaque

  any trail: Trail { is_complete(setting, draft, trail.points) }
}
