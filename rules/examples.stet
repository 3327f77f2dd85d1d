// The claims on `translate` are only as good as the definitions in this folder. These examples show
// that they give the answers that a person would, and that they rule out the usual mistakes.
import ../core/register_code { Instruction, RegisterFunction }
import ../core/stack_code { StackFunction }
import ./bytecode { has_target_at }
import ./faults { can_reach, has_fault, is_valid }
import ./machines {
  Event, RegisterState, Run, StackState, does_the_same, is_stack_run, passes_over_jumps,
  register_run, stack_events,
}
import ./output { comes_from }

// get 0; push 5; set 0; ret
const overwrites: List<u8> = [3, 0, 0, 0, 5, 4, 0, 0, 34]

// get 0; get 1; lt; jump_if end; get 0; get 1; div; ret; end:; trap
const branches: List<u8> = [3, 0, 0, 3, 1, 0, 22, 31, 20, 0, 0, 0, 3, 0, 0, 3, 1, 0, 13, 34, 35]

// get 0; get 1; get 2; rot; swap; over; dup; drop; store; store; trap
const shuffles: List<u8> = [3, 0, 0, 3, 1, 0, 3, 2, 0, 9, 7, 8, 6, 5, 29, 29, 35]

// get 0; switch a b other; a:; trap; b:; trap; other:; trap
const switches: List<u8> = [3, 0, 0, 36, 2, 0, 18, 0, 0, 0, 19, 0, 0, 0, 20, 0, 0, 0, 35, 35, 35]

spec fn events_from(
  code: [u8],
  offset: Int,
  locals: [Int],
  stack: [Int],
  answers: [Int],
) -> List<Event> {
  stack_events([], code, StackState { offset, locals, stack }, answers)
}

pub proof fn a_pushed_local_keeps_its_old_contents(x: Int, answers: [Int]) {
  require answers.size > 0
  claim events_from(overwrites, 0, [x], [], answers)
    == [Event { offset: 8, op: :ret, operands: [x] }]

  prove events_from(overwrites, 8, [5], [x], answers)
    == [Event { offset: 8, op: :ret, operands: [x] }]
  prove events_from(overwrites, 5, [x], [x, 5], answers)
    == events_from(overwrites, 8, [5], [x], answers)
  prove events_from(overwrites, 3, [x], [x], answers)
    == events_from(overwrites, 5, [x], [x, 5], answers)
}

pub proof fn a_branch_decides_what_happens(x: Int, y: Int, quotient: Int) {
  claim events_from(branches, 0, [x, y], [], [0, quotient, 0])
    == if x < y {
      [Event { offset: 7, op: :jump_if, operands: [1] }, Event { offset: 20, op: :trap }]
    } else {
      [
        Event { offset: 7, op: :jump_if, operands: [0] },
        Event { offset: 18, op: :div, operands: [x, y] },
        Event { offset: 19, op: :ret, operands: [quotient] },
      ]
    }
}

pub proof fn a_switch_takes_its_default_for_any_value_but_an_entry(x: Int) {
  spec arm = if x == 0 { 18 } else if x == 1 { 19 } else { 20 }
  claim events_from(switches, 0, [x], [], [0, 0])
    == [Event { offset: 3, op: :switch, operands: [x] }, Event { offset: arm, op: :trap }]

  prove events_from(switches, arm, [x], [], [0]) == [Event { offset: arm, op: :trap }]
  prove events_from(switches, 0, [x], [], [0, 0]) == events_from(switches, 3, [x], [x], [0, 0])
}

pub proof fn shuffles_are_as_in_forth(a: Int, b: Int, c: Int) {
  claim events_from(shuffles, 0, [a, b, c], [], [0, 0]) == [
    Event { offset: 14, op: :store, operands: [c, a] },
    Event { offset: 15, op: :store, operands: [b, a] },
  ]
}

// l0 = move #5; ret REGISTER. That's the new value, or a temporary that nothing has written.
pub proof fn returning_anything_but_the_old_value_is_ruled_out(register: u32) {
  require register < 3
  claim not does_the_same(
    [],
    StackFunction { parameter_count: 1, local_count: 1, code: overwrites },
    careless(register),
  )

  output = careless(register)
  short =
    register_run(output, RegisterState { address: 0, registers: [7] + output.constants + [9] }, [0])
  prove every full: Run {
    if is_stack_run([], overwrites, [7], full) { not passes_over_jumps(full, short, false) }
  } by {
    if full.answers.size > 0 { a_pushed_local_keeps_its_old_contents(7, full.answers) }
  }
}

spec fn careless(register: u32) -> RegisterFunction {
  RegisterFunction {
    parameter_count: 1,
    local_count: 1,
    constants: [5],
    register_count: 3,
    instructions: [
      Instruction { op: :move, a: 0, b: 1, c: 0 },
      Instruction { op: :ret, a: 0, b: register, c: 0 },
    ],
    offsets: [5, 8],
    arguments: [],
  }
}

pub proof fn only_a_plain_jump_that_is_jumped_to_is_passed_over(first: Event, second: Event) {
  spec last = Event { offset: 20, op: :trap }
  claim passes_over_jumps(
    Run { events: [first, second, last], answers: [1, 2, 3] },
    Run { events: [first, last], answers: [1, 3] },
    false,
  )
    == (second.op is :jump
      and (first.op is :jump | :switch or (first.op is :jump_if and first.operands == [1])))
}

// a:; jump a
const spins: List<u8> = [30, 0, 0, 0, 0]

// However many of a loop's jumps are passed over, the output can't get out of it.
pub proof fn leaving_an_endless_loop_is_ruled_out(full: Run, short: Run, has_jumped: Bool) {
  require is_stack_run([], spins, [], full), passes_over_jumps(full, short, has_jumped)
  decreases full.answers.size
  claim short.events.size == short.answers.size
    and every event in short.events { event.op is :jump }

  if full.answers.is_empty() { return }
  if passes_over_jumps(full.rest(), short, true) {
    leaving_an_endless_loop_is_ruled_out(full.rest(), short, true)
  } else {
    leaving_an_endless_loop_is_ruled_out(full.rest(), short.rest(), true)
  }
}

// push 34; ret. The constant is the opcode of `ret`.
pub proof fn an_offset_inside_an_operand_is_ruled_out() {
  claim not comes_from(Instruction { op: :ret, a: 0, b: 0, c: 0 }, [0, 34, 34], 1)
  claim comes_from(Instruction { op: :ret, a: 0, b: 0, c: 0 }, [0, 34, 34], 2)
}

// push 34; ret. So a translator that refused everything would break its claim.
pub proof fn sound_code_has_no_fault() {
  claim is_valid([], StackFunction { parameter_count: 0, local_count: 0, code: [0, 34, 34] })

  function = StackFunction { parameter_count: 0, local_count: 0, code: [0, 34, 34] }

  prove every offset: Int, depth: Int {
    not can_reach([], function.code, offset, depth) or (offset, depth) is (0, 0) | (2, 1)
  }
}

// ret
pub proof fn popping_an_empty_stack_is_a_fault() {
  claim has_fault(
    [],
    StackFunction { parameter_count: 0, local_count: 0, code: [34] },
    0,
    :stack_underflow,
  )
}

// trap; jump 6, which is the end. No path reaches the jump.
pub proof fn a_dead_jump_to_the_end_is_no_fault() {
  claim is_valid([], StackFunction {
    parameter_count: 0,
    local_count: 0,
    code: [35, 30, 6, 0, 0, 0],
  })

  code: List<u8> = [35, 30, 6, 0, 0, 0]

  prove every offset: Int, depth: Int {
    not can_reach([], code, offset, depth) or (offset, depth) is (0, 0)
  }
}

// jump 5, which is the end.
pub proof fn a_reached_jump_to_the_end_is_a_fault() {
  claim has_fault(
    [],
    StackFunction { parameter_count: 0, local_count: 0, code: [30, 5, 0, 0, 0] },
    0,
    :bad_target,
  )

  prove has_target_at([30, 5, 0, 0, 0], 0, u32(5))
}

// trap; jump 7
pub proof fn a_dead_jump_past_the_end_is_a_fault() {
  claim has_fault(
    [],
    StackFunction { parameter_count: 0, local_count: 0, code: [35, 30, 7, 0, 0, 0] },
    1,
    :bad_target,
  )

  prove has_target_at([35, 30, 7, 0, 0, 0], 1, u32(7))
}

// trap; switch 4, which is inside its own table.
pub proof fn a_dead_switch_into_a_table_is_a_fault() {
  spec function = StackFunction {
    parameter_count: 0,
    local_count: 0,
    code: [35, 36, 0, 0, 4, 0, 0, 0],
  }

  claim has_fault([], function, 1, :bad_target)
}

// The switch has room for its one entry, but not for its default.
pub proof fn a_switch_without_its_default_is_a_fault() {
  claim has_fault(
    [],
    StackFunction { parameter_count: 0, local_count: 0, code: [36, 1, 0, 0, 0, 0, 0] },
    0,
    :truncated,
  )
}
