// Proves that a translation with a complete trail does the same as its original.
import ../core/decoder {
  Step, has_arms, has_own_operand, has_register, is_decoded, is_jump, is_resolved,
}
import ../core/flow { pops_of }
import ../core/register_code { Instruction, RegisterFunction }
import ../core/stack_code { StackFunction }
import ../rules/bytecode { after, offset_of, op_at }
import ../rules/faults { pops_at }
import ../rules/machines {
  RegisterState, Run, StackState, register_event, register_events, register_step, source_at,
  stack_event, stack_events, stack_step, value_at, with_value,
}
import ./trail {
  Draft, Point, Setting, absorbs, arms_before, follows, is_about_to_set, is_arm_landing,
  switches_land, is_complete, is_copy, is_landing, is_trail, lands, origin, performs, settles,
}

// A function, its steps and its finished output.
pub spec data Translation {
  functions: List<StackFunction>,
  function: StackFunction,
  steps: List<Step>,
  output: RegisterFunction,
}

pub spec fn Translation.setting(self) -> Setting {
  Setting {
    functions: @functions,
    code: @function.code,
    steps: @steps,
    local_count: @function.local_count,
    first_temporary: @function.local_count + @output.constants.size,
  }
}

pub spec fn Translation.draft(self) -> Draft {
  RegisterFunction { instructions, offsets, arguments, targets, register_count, .. } = @output
  Draft { instructions, offsets, arguments, targets, register_count }
}

pub spec fn Translation.is_set_up(self) -> Bool {
  is_decoded(@functions, @function, @steps, @output.constants)
    and @output.parameter_count == @function.parameter_count
    and @output.local_count == @function.local_count
    and @setting().first_temporary <= @output.register_count
}

// The registers have the constants, the locals that are needed, and the stack's values in these
// slots.
spec fn Translation.agrees(
  self,
  step: Int,
  slots: [Int],
  state: StackState,
  registers: [Int],
) -> Bool {
  local_count = @function.local_count
  state.offset == offset_of(@function.code, step)
    and state.locals.size == local_count
    and state.stack.size == slots.size
    and registers.size == @output.register_count
    and (every local in 0..local_count {
      value_at(registers, local) == state.locals[local] or is_about_to_set(@steps, step, local)
    })
    and (every register in local_count..local_count + @output.constants.size {
      value_at(registers, register) == @output.constants[register - local_count]
    })
    and every slot in 0..slots.size { value_at(registers, slots[slot]) == state.stack[slot] }
}

// What the stack machine sees at a step.
pub proof fn step_is_read(translation: Translation, index: Int) {
  require translation.is_set_up(), 0 <= index < translation.steps.size

  spec code = translation.function.code
  spec step = translation.steps[index]
  claim step.offset == offset_of(code, index) and op_at(code, step.offset) == step.op
  claim after(code, step.offset) == offset_of(code, index + 1)
  claim pops_at(translation.functions, code, step.offset) == pops_of(translation.functions, step)
  claim has_register(translation.function, step, translation.output.constants)
  claim is_resolved(code, step, translation.steps.size) and has_own_operand(code, step)
  claim if step.op is :get | :set { step.operand < translation.function.local_count }
  claim if step.op is :call { step.operand < translation.functions.size }
}

spec fn copied(copies: [Instruction], registers: [Int]) -> List<Int> {
  claim result.size == registers.size

  last = copies.last() else return registers
  before = copied(copies[..copies.size - 1], registers)
  with_value(before, last.a, value_at(before, last.b))
}

proof fn others_stay(copies: [Instruction], register: Int) {
  require every move in copies { move.a != register }
  claim origin(copies, register) == register
}

proof fn copies_are_silent(
  output: RegisterFunction,
  start: Int,
  end: Int,
  registers: [Int],
  answers: [Int],
) {
  require 0 <= start <= end <= output.instructions.size
  require every address in start..end { output.instructions[address].op is :move }
  decreases end - start
  claim register_events(output, RegisterState { address: start, registers }, answers)
    == register_events(
      output,
      RegisterState { address: end, registers: copied(output.instructions[start..end], registers) },
      answers,
    )

  if start < end {
    copies_are_silent(output, start, end - 1, registers, answers)
  }
}

proof fn run_copies(
  translation: Translation,
  start: Int,
  end: Int,
  registers: [Int],
  answers: [Int],
) {
  require 0 <= start <= end <= translation.output.instructions.size
  require registers.size == translation.output.register_count
  require every address in start..end {
    is_copy(translation.setting(), translation.draft(), translation.output.instructions[address])
  }

  spec copies = translation.output.instructions[start..end]
  spec moved = copied(copies, registers)
  claim register_events(translation.output, RegisterState { address: start, registers }, answers)
    == register_events(
      translation.output,
      RegisterState { address: end, registers: moved },
      answers,
    )
  claim every register in 0..registers.size {
    value_at(moved, register) == value_at(registers, origin(copies, register))
  }

  claim every register in 0..translation.setting().first_temporary {
    value_at(moved, register) == value_at(registers, register)
  } by {
    others_stay(copies, register)
  }

  copies_are_silent(translation.output, start, end, registers, answers)
}

proof fn absorbed_step_agrees(
  translation: Translation,
  from: Point,
  to: Point,
  state: StackState,
  registers: [Int],
  answer: Int,
) {
  require translation.is_set_up(), absorbs(translation.setting(), from, to)
  require translation.agrees(from.step, from.slots, state, registers)

  spec code = translation.function.code
  claim stack_event(translation.functions, code, state) is none
  claim stack_step(translation.functions, code, state, answer) is some(next)
    and translation.agrees(to.step, to.slots, next, registers)
}

// The machines are just before a step's own instruction, with the copies made.
spec fn Translation.is_poised(
  self,
  from: Point,
  to: Point,
  state: StackState,
  moved: [Int],
) -> Bool {
  @is_set_up()
    and performs(@setting(), @draft(), from, to)
    and 0 <= from.step < @steps.size
    and 0 < to.address <= @output.instructions.size
    and @agrees(from.step, @slots_before(from, to), state, moved)
}

spec fn Translation.slots_before(self, from: Point, to: Point) -> List<Int> {
  require 0 <= from.step < @steps.size and 0 < to.address <= @output.instructions.size

  kept = from.slots.size - pops_of(@functions, @steps[from.step])
  range_list(0, from.slots.size).map(slot => {
    if slot < kept {
      value_at(to.slots, slot)
    } else {
      source_at(@output.instructions[to.address - 1], @output.arguments, slot - kept)
    }
  })
}

// After the instruction, they're at the next point or have both jumped, or else both have ended.
spec fn Translation.go_on_together(
  self,
  to: Point,
  next: StackState?,
  moved: RegisterState?,
) -> Bool {
  state = next else return moved is none
  RegisterState { address, registers } = moved else return false
  last = @steps.get(to.step - 1) else return false
  work = @output.instructions.get(to.address - 1) else return false
  (last.op.falls_through and address == to.address and @agrees(to.step, to.slots, state, registers))
    or (is_jump(last.op)
      and address == work.a
      and @agrees(last.operand, to.slots, state, registers))
}

proof fn lone_step_agrees(
  translation: Translation,
  from: Point,
  to: Point,
  state: StackState,
  registers: [Int],
  answer: Int,
) {
  require translation.is_poised(from, to, state, registers), to.step == from.step + 1
  require translation.steps[from.step].op is not :switch

  spec code = translation.function.code
  spec machine = RegisterState { address: to.address - 1, registers }
  claim stack_event(translation.functions, code, state)
    == register_event(translation.output, machine)
  claim not is_jump(translation.steps[from.step].op)
    or stack_event(translation.functions, code, state) is not none
  claim translation.go_on_together(
    to,
    stack_step(translation.functions, code, state, answer),
    register_step(translation.output, machine, answer),
  )

  step_is_read(translation, from.step)
}

// Which of a switch's targets the value on top of the stack chooses.
spec fn Translation.choice_at(self, from: Point, state: StackState) -> Int {
  (value, count) = (state.stack.last() else 0, @steps.get(from.step)?.operand else 0)
  if 0 <= value < count { value } else { count }
}

// Both machines take the same arm, so their runs are the same if they are from there.
proof fn switch_agrees(
  translation: Translation,
  from: Point,
  to: Point,
  state: StackState,
  registers: [Int],
  answers: [Int],
) {
  require translation.is_poised(from, to, state, registers), answers.size > 0
  require translation.steps[from.step].op is :switch

  spec code = translation.function.code
  spec choice = translation.choice_at(from, state)
  spec work = translation.output.instructions[to.address - 1]
  spec address = Int(translation.output.targets.get(work.c + choice) else 0)
  claim to.step == from.step + 1
  claim arms_before(translation.setting(), to).get(choice) is some(arm)
    and stack_step(translation.functions, code, state, answers[0]) is some(next)
    and translation.agrees(arm, to.slots, next, registers)
    and (not translation.have_same_events(address, next, registers, answers[1..])
      or translation.have_same_events(to.address - 1, state, registers, answers))

  step_is_read(translation, from.step)
  unfold performs(translation.setting(), translation.draft(), from, to)
  unfold has_arms(code, state.offset, translation.steps.size)
  machine = RegisterState { address: to.address - 1, registers }
  prove work.op is :switch and state.stack.last() == value_at(registers, work.b)
  prove register_step(translation.output, machine, answers[0])
    == RegisterState { address, registers }
  prove stack_event(translation.functions, code, state)
    == register_event(translation.output, machine)
  prove register_event(translation.output, machine) is not none
}

proof fn combined_steps_agree(
  translation: Translation,
  from: Point,
  to: Point,
  state: StackState,
  registers: [Int],
  answer: Int,
) {
  require translation.is_poised(from, to, state, registers), to.step != from.step + 1

  spec code = translation.function.code
  spec machine = RegisterState { address: to.address - 1, registers }
  claim stack_event(translation.functions, code, state) is none
  claim register_event(translation.output, machine) is not none
  claim stack_step(translation.functions, code, state, answer) is some(compared)
    and stack_event(translation.functions, code, compared)
      == register_event(translation.output, machine)
    and translation.go_on_together(
      to,
      stack_step(translation.functions, code, compared, answer),
      register_step(translation.output, machine, answer),
    )
}

spec fn Translation.have_same_events(
  self,
  address: Int,
  state: StackState,
  registers: [Int],
  answers: [Int],
) -> Bool {
  stack_events(@functions, @function.code, state, answers)
    == register_events(@output, RegisterState { address, registers }, answers)
}

proof fn runs_agree(
  translation: Translation,
  trail: [Point],
  place: Int,
  state: StackState,
  registers: [Int],
  answers: [Int],
) {
  require translation.is_set_up(), is_complete(translation.setting(), translation.draft(), trail)
  require 0 <= place < trail.size, trail[place].is_live
  require translation.agrees(trail[place].step, trail[place].slots, state, registers)
  decreases (answers.size, trail.size - place)
  claim translation.have_same_events(trail[place].address, state, registers, answers)

  if answers.is_empty() { return }
  Translation { functions, function, output, .. } = translation
  (setting, draft) = (translation.setting(), translation.draft())
  (from, to, answer) = (trail[place], trail[place + 1], answers[0])
  prove follows(setting, draft, from, to) by { unfold is_trail(setting, draft, trail) }
  if to.step == from.step {
    settled_stack_agrees(translation, from, to, state, registers, answers)
    moved = copied(output.instructions[from.address..to.address], registers)
    runs_agree(translation, trail, place + 1, state, moved, answers)
  } else if absorbs(setting, from, to) {
    absorbed_step_agrees(translation, from, to, state, registers, answer)
    if stack_step(functions, function.code, state, answer) is some(next) {
      runs_agree(translation, trail, place + 1, next, registers, answers)
    }
  } else if translation.steps[from.step].op is :switch {
    copies_get_ready(translation, from, to, state, registers, answers)
    moved = copied(output.instructions[from.address..to.address - 1], registers)
    switch_agrees(translation, from, to, state, moved, answers)
    choice = translation.choice_at(from, state)
    if stack_step(functions, function.code, state, answer) is some(next) {
      prove any target in trail { is_arm_landing(setting, draft, to, choice, target) } by {
        unfold switches_land(setting, draft, trail)
      }

      prove every target in 0..trail.size {
        if is_arm_landing(setting, draft, to, choice, trail[target]) {
          translation.have_same_events(to.address - 1, state, moved, answers)
        }
      } by {
        runs_agree(translation, trail, target, next, moved, answers[1..])
      }
    }
  } else {
    copies_get_ready(translation, from, to, state, registers, answers)
    moved = copied(output.instructions[from.address..to.address - 1], registers)
    acting = state_at_work(translation, from, to, state, answer)
    work_agrees(translation, from, to, state, moved, answers)
    machine = RegisterState { address: to.address - 1, registers: moved }
    left = answers[Int(register_event(output, machine) is not none)..]
    if stack_step(functions, function.code, acting, answer) is some(next)
        and register_step(output, machine, answer) is some(landed) {
      if to.is_live
          and landed.address == to.address
          and translation.agrees(to.step, to.slots, next, landed.registers) {
        runs_agree(translation, trail, place + 1, next, landed.registers, left)
      } else {
        prove lands(setting, draft, trail, to)
        prove every target in 0..trail.size {
          if is_landing(setting, draft, to, trail[target]) {
            translation.have_same_events(landed.address, next, landed.registers, left)
          }
        } by {
          runs_agree(translation, trail, target, next, landed.registers, left)
        }
      }
    }
  }
}

proof fn settled_stack_agrees(
  translation: Translation,
  from: Point,
  to: Point,
  state: StackState,
  registers: [Int],
  answers: [Int],
) {
  require translation.is_set_up(), settles(translation.setting(), translation.draft(), from, to)
  require translation.agrees(from.step, from.slots, state, registers)
  claim 0 <= from.address <= to.address <= translation.output.instructions.size

  spec moved = copied(translation.output.instructions[from.address..to.address], registers)
  claim translation.agrees(from.step, to.slots, state, moved)
  claim register_events(
    translation.output,
    RegisterState { address: from.address, registers },
    answers,
  )
    == register_events(
      translation.output,
      RegisterState { address: to.address, registers: moved },
      answers,
    )

  run_copies(translation, from.address, to.address, registers, answers)
}

proof fn copies_get_ready(
  translation: Translation,
  from: Point,
  to: Point,
  state: StackState,
  registers: [Int],
  answers: [Int],
) {
  require translation.is_set_up(), performs(translation.setting(), translation.draft(), from, to)
  require translation.agrees(from.step, from.slots, state, registers)
  claim 0 <= from.address < to.address <= translation.output.instructions.size

  spec moved = copied(translation.output.instructions[from.address..to.address - 1], registers)
  claim translation.is_poised(from, to, state, moved)
  claim register_events(
    translation.output,
    RegisterState { address: from.address, registers },
    answers,
  )
    == register_events(
      translation.output,
      RegisterState { address: to.address - 1, registers: moved },
      answers,
    )

  run_copies(translation, from.address, to.address - 1, registers, answers)
}

// The stack machine's state once it's run any comparison that's combined with a branch.
spec fn state_at_work(
  translation: Translation,
  from: Point,
  to: Point,
  state: StackState,
  answer: Int,
) -> StackState {
  if to.step == from.step + 1 { return state }
  stack_step(translation.functions, translation.function.code, state, answer) else state
}

proof fn work_agrees(
  translation: Translation,
  from: Point,
  to: Point,
  state: StackState,
  registers: [Int],
  answers: [Int],
) {
  require translation.is_poised(from, to, state, registers), answers.size > 0
  require translation.steps[from.step].op is not :switch

  spec functions = translation.functions
  spec code = translation.function.code
  spec machine = RegisterState { address: to.address - 1, registers }
  spec acting = state_at_work(translation, from, to, state, answers[0])
  claim stack_events(functions, code, state, answers)
    == stack_events(functions, code, acting, answers)
  claim stack_event(functions, code, acting) == register_event(translation.output, machine)
  claim translation.steps.get(to.step - 1) is some(last)
    and (not is_jump(last.op) or register_event(translation.output, machine) is not none)
  claim translation.go_on_together(
    to,
    stack_step(functions, code, acting, answers[0]),
    register_step(translation.output, machine, answers[0]),
  )

  if to.step == from.step + 1 {
    lone_step_agrees(translation, from, to, state, registers, answers[0])
  } else {
    combined_steps_agree(translation, from, to, state, registers, answers[0])
  }
}

// Both have exactly the same events, since no jump has been passed over yet. A run's answers can be
// longer than any real list.
pub spec fn has_every_event(
  functions: [StackFunction],
  function: StackFunction,
  output: RegisterFunction,
) -> Bool {
  opaque

  every locals: List<Int>, temporaries: List<Int>, run: Run {
    registers = locals + output.constants + temporaries
    locals.size != function.local_count
      or registers.size != output.register_count
      or stack_events(
        functions,
        function.code,
        StackState { offset: 0, locals, stack: [] },
        run.answers,
      ) == register_events(output, RegisterState { address: 0, registers }, run.answers)
  }
}

pub proof fn trail_shows_same_behavior(translation: Translation, trail: [Point]) {
  require translation.is_set_up(), is_complete(translation.setting(), translation.draft(), trail)
  claim has_every_event(translation.functions, translation.function, translation.output)

  output = translation.output

  prove every locals: List<Int>, temporaries: List<Int>, run: Run {
    if locals.size == output.local_count
        and locals.size + output.constants.size + temporaries.size == output.register_count {
      translation.have_same_events(
        0,
        StackState { offset: 0, locals, stack: [] },
        locals + output.constants + temporaries,
        run.answers,
      )
    }
  } by {
    runs_agree(
      translation,
      trail,
      0,
      StackState { offset: 0, locals, stack: [] },
      locals + output.constants + temporaries,
      run.answers,
    )
  }
}
