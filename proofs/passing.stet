// Proves that a literal translation keeps its promises when its targets pass over plain jumps.
import ../core/register_code { Instruction, RegisterFunction }
import ../core/stack_code { StackFunction }
import ../rules/machines {
  Event, RegisterState, Run, does_the_same, is_stack_run, passes_over_jumps, register_event,
  register_events, register_run, register_step,
}
import ../rules/output { goes_straight, has_target, is_contained, is_translation }
import ./consequences { is_literal_translation }
import ./simulation { has_every_event }

// Nothing has changed but the targets, and plain jumps led from each old one to the new one.
pub spec fn only_shortens(before: RegisterFunction, now: RegisterFunction) -> Bool {
  now == RegisterFunction { ..before, instructions: now.instructions, targets: now.targets }
    and shortens_jumps(before.instructions, now.instructions)
    and now.targets.size == before.targets.size
    and every place, target in before.targets {
      jumps_lead(before.instructions, target, now.targets[place])
    }
}

pub spec fn shortens_jumps(before: [Instruction], now: [Instruction]) -> Bool {
  now.size == before.size and every address, instruction in before {
    a = now[address].a
    now[address] == Instruction { ..instruction, a }
      and if has_target(instruction.op) {
        jumps_lead(before, instruction.a, a)
      } else {
        a == instruction.a
      }
  }
}

spec data Hops { count: Int }

// Any number of plain jumps, or none, lead from one address to the other.
pub spec fn jumps_lead(instructions: [Instruction], from: Int, to: Int) -> Bool {
  opaque

  from == to or any hops: Hops { after_hops(instructions, from, hops.count) == to }
}

spec fn after_hops(instructions: [Instruction], from: Int, count: Int) -> Int {
  if count <= 0 { from } else { hop(instructions, after_hops(instructions, from, count - 1)) }
}

spec fn hop(instructions: [Instruction], from: Int) -> Int {
  if instructions.get(from) is some(jump) and jump.op is :jump { jump.a } else { from }
}

proof fn hops_lead(instructions: [Instruction], from: Int, hops: Hops) {
  claim jumps_lead(instructions, from, after_hops(instructions, from, hops.count))
}

proof fn hops_add_up(instructions: [Instruction], from: Int, first: Int, second: Int) {
  require first >= 0, second >= 0
  decreases second
  claim after_hops(instructions, after_hops(instructions, from, first), second)
    == after_hops(instructions, from, first + second)

  if second > 0 { hops_add_up(instructions, from, first, second - 1) }
}

pub proof fn ways_join(instructions: [Instruction], from: Int, middle: Int, to: Int) {
  require jumps_lead(instructions, from, middle), jumps_lead(instructions, middle, to)
  claim jumps_lead(instructions, from, to)

  prove every first: Hops, second: Hops {
    if after_hops(instructions, from, first.count) == middle
        and after_hops(instructions, middle, second.count) == to {
      jumps_lead(instructions, from, to)
    }
  } by {
    hops_add_up(instructions, from, max(first.count, 0), max(second.count, 0))
  }
}

// A way that comes to a plain jump goes on to wherever that jump's target leads.
pub proof fn way_goes_on(instructions: [Instruction], from: Int, jump: Int, to: Int) {
  require instructions.get(jump) is some(instruction)
    and instruction.op is :jump
    and jumps_lead(instructions, instruction.a, to)
  require jumps_lead(instructions, from, jump)
  claim jumps_lead(instructions, from, to)

  hops_lead(instructions, jump, Hops { count: 1 })
  ways_join(instructions, from, jump, instructions[jump].a)
  ways_join(instructions, from, instructions[jump].a, to)
}

// The code has a run from this state which is the short one, but for jumps that are passed over.
spec fn has_longer_run(
  code: RegisterFunction,
  state: RegisterState,
  short: Run,
  has_jumped: Bool,
) -> Bool {
  opaque

  any full: Run { is_longer_run(code, state, full, short, has_jumped) }
}

spec fn is_longer_run(
  code: RegisterFunction,
  state: RegisterState,
  full: Run,
  short: Run,
  has_jumped: Bool,
) -> Bool {
  full.events == register_events(code, state, full.answers)
    and passes_over_jumps(full, short, has_jumped)
}

proof fn found_longer_run(
  code: RegisterFunction,
  state: RegisterState,
  full: Run,
  short: Run,
  has_jumped: Bool,
) {
  require is_longer_run(code, state, full, short, has_jumped)
  claim has_longer_run(code, state, short, has_jumped)
}

spec fn preceded(event: Event, answer: Int, run: Run) -> Run {
  claim result.rest() == run

  Run { events: [event] + run.events, answers: [answer] + run.answers }
}

proof fn event_comes_first(
  code: RegisterFunction,
  state: RegisterState,
  next: RegisterState,
  event: Event,
  answer: Int,
  run: Run,
) {
  require register_event(code, state) == event, register_step(code, state, answer) == next
  require run.events == register_events(code, next, run.answers)

  spec longer = preceded(event, answer, run)
  claim longer.events == register_events(code, state, longer.answers)
}

proof fn jumps_are_passed_over(
  code: RegisterFunction,
  from: Int,
  count: Int,
  registers: [Int],
  short: Run,
) {
  require has_longer_run(
    code,
    RegisterState { address: after_hops(code.instructions, from, count), registers },
    short,
    true,
  )
  decreases count
  claim has_longer_run(code, RegisterState { address: from, registers }, short, true)

  if count <= 0 { return }
  state = RegisterState { address: after_hops(code.instructions, from, count - 1), registers }
  next = RegisterState { address: after_hops(code.instructions, from, count), registers }
  if state != next {
    event = Event { offset: code.offsets.get(state.address) else 0, op: :jump }
    prove every full: Run {
      if is_longer_run(code, next, full, short, true) { has_longer_run(code, state, short, true) }
    } by {
      event_comes_first(code, state, next, event, 0, full)
      found_longer_run(code, state, preceded(event, 0, full), short, true)
    }
  }

  jumps_are_passed_over(code, from, count - 1, registers, short)
}

proof fn target_is_passed_over(
  code: RegisterFunction,
  from: RegisterState,
  to: RegisterState,
  short: Run,
) {
  require jumps_lead(code.instructions, from.address, to.address), from.registers == to.registers
  require has_longer_run(code, to, short, true)
  claim has_longer_run(code, from, short, true)

  prove every hops: Hops {
    if after_hops(code.instructions, from.address, hops.count) == to.address {
      has_longer_run(code, from, short, true)
    }
  } by {
    jumps_are_passed_over(code, from.address, hops.count, from.registers, short)
  }
}

proof fn event_is_kept(
  code: RegisterFunction,
  state: RegisterState,
  next: RegisterState,
  event: Event,
  answer: Int,
  short: Run,
  has_jumped: Bool,
) {
  require register_event(code, state) == event, register_step(code, state, answer) == next
  require has_longer_run(code, next, short, event.goes_to_a_target())
  claim has_longer_run(code, state, preceded(event, answer, short), has_jumped)

  prove every full: Run {
    if is_longer_run(code, next, full, short, event.goes_to_a_target()) {
      has_longer_run(code, state, preceded(event, answer, short), has_jumped)
    }
  } by {
    event_comes_first(code, state, next, event, answer, full)
    found_longer_run(
      code,
      state,
      preceded(event, answer, full),
      preceded(event, answer, short),
      has_jumped,
    )
  }
}

// A copy or a comparison has no use for its answer.
proof fn step_is_silent(
  code: RegisterFunction,
  state: RegisterState,
  next: RegisterState,
  answer: Int,
  short: Run,
  has_jumped: Bool,
) {
  require register_event(code, state) is none, register_step(code, state, answer) == next
  require has_longer_run(code, next, short, has_jumped)
  claim has_longer_run(code, state, short, has_jumped)
}

// An instruction does what it did, but if it jumps, it may land further on.
proof fn steps_agree(
  before: RegisterFunction,
  now: RegisterFunction,
  state: RegisterState,
  answer: Int,
) {
  require only_shortens(before, now)

  spec event = register_event(now, state)
  claim register_event(before, state) == event
  claim (register_step(before, state, answer) is none)
    == (register_step(now, state, answer) is none)
  claim if register_step(before, state, answer) is some(from)
      and register_step(now, state, answer) is some(to) {
    from.registers == to.registers
      and if event is some(jump) and jump.goes_to_a_target() {
        jumps_lead(before.instructions, from.address, to.address)
      } else {
        from.address == to.address == state.address + 1 and to.address <= now.instructions.size
      }
  }
}

proof fn runs_agree(
  before: RegisterFunction,
  now: RegisterFunction,
  state: RegisterState,
  answers: [Int],
  has_jumped: Bool,
) {
  require only_shortens(before, now)
  decreases (answers.size, now.instructions.size - state.address)

  spec short = register_run(now, state, answers)
  claim has_longer_run(before, state, short, has_jumped)

  if answers.is_empty() { return }

  answer = answers[0]
  steps_agree(before, now, state, answer)
  if register_step(before, state, answer) is some(from)
      and register_step(now, state, answer) is some(to) {
    if register_event(now, state) is some(event) {
      rest = register_run(now, to, answers[1..])
      runs_agree(before, now, to, answers[1..], event.goes_to_a_target())
      if event.goes_to_a_target() { target_is_passed_over(before, from, to, rest) }
      event_is_kept(before, state, from, event, answer, rest, has_jumped)
    } else {
      runs_agree(before, now, to, answers, has_jumped)
      step_is_silent(before, state, from, answer, short, has_jumped)
    }
  }
}

proof fn shortcuts_do_the_same(
  functions: [StackFunction],
  function: StackFunction,
  before: RegisterFunction,
  now: RegisterFunction,
) {
  require has_every_event(functions, function, before), only_shortens(before, now)
  claim does_the_same(functions, function, now)

  prove every locals: List<Int>, temporaries: List<Int>, answers: List<Int> {
    if locals.size == function.local_count
        and (locals + now.constants + temporaries).size == now.register_count {
      any full: Run {
        is_stack_run(functions, function.code, locals, full)
          and passes_over_jumps(
            full,
            register_run(
              now,
              RegisterState { address: 0, registers: locals + now.constants + temporaries },
              answers,
            ),
            false,
          )
      }
    }
  } by {
    start = RegisterState { address: 0, registers: locals + now.constants + temporaries }
    runs_agree(before, now, start, answers, false)
  }
}

proof fn shortcuts_are_contained(
  functions: [StackFunction],
  before: RegisterFunction,
  now: RegisterFunction,
) {
  require is_contained(before, functions), only_shortens(before, now)
  claim is_contained(now, functions)

  size = before.instructions.size
  prove every from: u32, to: u32 {
    if from < size and jumps_lead(before.instructions, from, to) { to < size }
  } by {
    prove every hops: Hops { after_hops(before.instructions, from, hops.count) < size }
  }
}

pub proof fn shortcuts_finish_translation(
  functions: [StackFunction],
  function: StackFunction,
  before: RegisterFunction,
  now: RegisterFunction,
) {
  require is_literal_translation(functions, function, before),
    only_shortens(before, now),
    goes_straight(now)
  claim is_translation(functions, function, now)

  shortcuts_do_the_same(functions, function, before, now)
  shortcuts_are_contained(functions, before, now)
}
